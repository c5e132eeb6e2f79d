// The office's rules, and the deadlines that follow from them.
import json { Json }
import time { Date, DayNumber, TimeOfDay }
import ./calendar { Calendar, Weekday, last_day, working_days }
import ./topic { Synonyms }

type WorkingDays = Int where it >= 1
type Workdays = List<Weekday> where not it.is_empty(), "needs at least one day"

// The rules file, as README.md describes it.
data Rules {
  answer_days: WorkingDays = 20,
  forwarded_days: WorkingDays = 10,
  urgent_days: WorkingDays = 3,
  copy_days: WorkingDays = 5,
  workdays: Workdays = [:monday, :tuesday, :wednesday, :thursday, :friday],
  holidays: List<Date> = [],
  cutoff: TimeOfDay? = none,
  synonyms: List<List<Text>> = [],
}

Rules is Json

pub type Office { rules: Rules, pub readonly calendar: Calendar, pub readonly synonyms: Synonyms }
  // The calendar is the one in the rules.
  claim @calendar.workdays == @rules.workdays
  claim every day: Int {
    @calendar.holidays.has(day) == any date in @rules.holidays { date.day_number() == day }
  }

pub type Duty = answer | forwarded_answer | urgent_answer | send_copy

pub data NoDeadline { start: Date }

pub NoDeadline is Shown {
  fn text(self) -> Text {
    "a deadline counted from {@start} would be after the year 9999"
  }
}

fn Office.of(take rules: Rules) -> Office {
  claim result.rules == rules

  holidays = Set.of(rules.holidays.map(date => Int(date.day_number())))
  calendar = Calendar { workdays: rules.workdays, holidays }
  Office { calendar, synonyms: Synonyms(rules.synonyms), rules }
}

pub fn Office.standard() -> Office { Office.of(Rules {}) }

// A misspelled rule is refused, since ignoring it would move deadlines.
pub fn Office.parse(text: Str) -> Office { Office.of(json.decode_strict<Rules>(text)) }

fn Office.days_for(self, duty: Duty) -> WorkingDays {
  match duty {
    :answer => @rules.answer_days
    :forwarded_answer => @rules.forwarded_days
    :urgent_answer => @rules.urgent_days
    :send_copy => @rules.copy_days
  }
}

// An urgent letter keeps its usual days if they're fewer.
pub fn Office.duty_to_answer(self, is_forwarded: Bool, is_urgent: Bool) -> Duty {
  usual: Duty = if is_forwarded { :forwarded_answer } else { :answer }
  if is_urgent and @days_for(:urgent_answer) < @days_for(usual) { :urgent_answer } else { usual }
}

// With a cutoff, what comes while the office is closed counts as coming on its next working day.
fn Office.day_counted(self, start: Moment) -> DayNumber? {
  day = time.date(start).day_number()
  cutoff = @rules.cutoff else return day
  is_open = @calendar.is_working(day) and time.time_of_day(start) <= cutoff
  if is_open { day } else { @calendar.advance(day, 1) }
}

spec fn day_of(moment: Moment) -> DayNumber { time.date(moment).day_number() }

// How many working days a duty may take, after the day on which it arose. Missing the cutoff gives
// it one more.
pub spec fn Office.allowance(self, duty: Duty, start: Moment) -> Int {
  days = if duty == :answer {
    @rules.answer_days
  } else if duty == :forwarded_answer {
    @rules.forwarded_days
  } else if duty == :urgent_answer {
    @rules.urgent_days
  } else {
    @rules.copy_days
  }

  cutoff = @rules.cutoff else return days
  is_closed = not @calendar.is_working(day_of(start)) or time.time_of_day(start) > cutoff
  if is_closed { days + 1 } else { days }
}

// Whether `due` is the very working day that uses up the allowance.
pub spec fn Office.is_deadline(self, duty: Duty, start: Moment, due: DayNumber) -> Bool {
  due > day_of(start)
    and @calendar.is_working(due)
    and working_days(@calendar, day_of(start), due) == @allowance(duty, start)
}

// Whether `day` is a working day that's no later than the deadline.
pub spec fn Office.is_in_time(self, duty: Duty, start: Moment, day: DayNumber) -> Bool {
  @calendar.is_working(day)
    and working_days(@calendar, day_of(start), day) <= @allowance(duty, start)
}

pub proof fn deadline_is_last_day_in_time(
  office: Office,
  duty: Duty,
  start: Moment,
  due: DayNumber,
  day: DayNumber,
) {
  require office.is_deadline(duty, start, due), office.is_in_time(duty, start, day)
  claim day <= due

  if due < day {
    calendar.working_days_add_up(office.calendar, day_of(start), due, day)
  }
}

// What arose earlier is never due later, whatever the cutoff and the holidays.
pub proof fn earlier_is_due_first(
  office: Office,
  duty: Duty,
  early: Moment,
  late: Moment,
  due: DayNumber,
) {
  require early <= late, office.is_deadline(duty, early, due)
  claim office.is_in_time(duty, late, due)

  if day_of(late) <= due {
    calendar.working_days_add_up(office.calendar, day_of(early), day_of(late), due)
  }
}

// The last day on which a duty that arose at `start` is still on time.
pub fn Office.deadline(self, duty: Duty, start: Moment) -> DayNumber {
  claim if succeeds { @is_deadline(duty, start, result) }

  // It's refused only if the dates run out.
  claim if fails {
    working_days(@calendar, day_of(start), last_day) < @allowance(duty, start)
  }

  day = @day_counted(start) else fail NoDeadline { start: time.date(start) }
  prove every end in day..=last_day {
    working_days(@calendar, day_of(start), end)
      == working_days(@calendar, day_of(start), day) + working_days(@calendar, day, end)
  }

  @calendar.advance(day, @days_for(duty)) else fail NoDeadline { start: time.date(start) }
}
