// The office's rules, and the deadlines that follow from them.
import json { Json }
import time { Date, DayNumber, TimeOfDay }
import ./calendar { Calendar, Weekday }
import ./topic { Synonyms }

type WorkingDays = Int where it >= 1
type Workdays = List<Weekday> where not it.is_empty(), "needs at least one day"

// The rules file, as README.md describes it.
data Rules {
  answer_days: WorkingDays = 20,
  forwarded_days: WorkingDays = 10,
  copy_days: WorkingDays = 5,
  workdays: Workdays = [:monday, :tuesday, :wednesday, :thursday, :friday],
  holidays: List<Date> = [],
  cutoff: TimeOfDay? = none,
  synonyms: List<List<Text>> = [],
}

Rules is Json

pub type Office { rules: Rules, pub readonly calendar: Calendar, pub readonly synonyms: Synonyms }
pub type Duty = answer | forwarded_answer | send_copy

pub data NoDeadline { start: Date }

pub NoDeadline is Shown {
  fn text(self) -> Text {
    "a deadline counted from {@start} would be after the year 9999"
  }
}

fn Office.of(take rules: Rules) -> Office {
  holidays = Set.of(rules.holidays.map(date => Int(date.day_number())))
  calendar = Calendar { workdays: rules.workdays, holidays }
  Office { calendar, synonyms: Synonyms(rules.synonyms), rules }
}

pub fn Office.standard() -> Office { Office.of(Rules {}) }

// A misspelled rule is refused, since ignoring it would move deadlines.
pub fn Office.parse(text: Str) -> Office { Office.of(json.decode_strict<Rules>(text)) }

fn Office.days_for(self, duty: Duty) -> WorkingDays {
  match duty {
    :answer => @rules.answer_days
    :forwarded_answer => @rules.forwarded_days
    :send_copy => @rules.copy_days
  }
}

// With a cutoff, what comes while the office is closed counts as coming on its next working day.
fn Office.day_counted(self, start: Moment) -> DayNumber? {
  day = time.date(start).day_number()
  cutoff = @rules.cutoff else return day
  is_open = @calendar.is_working(day) and time.time_of_day(start) <= cutoff
  if is_open { day } else { @calendar.advance(day, 1) }
}

// The last day on which a duty that arose at `start` is still on time.
pub fn Office.deadline(self, duty: Duty, start: Moment) -> DayNumber {
  claim if succeeds {
    @calendar.is_working(result) and result > time.date(start).day_number()
  }

  day = @day_counted(start) else fail NoDeadline { start: time.date(start) }
  @calendar.advance(day, @days_for(duty)) else fail NoDeadline { start: time.date(start) }
}
