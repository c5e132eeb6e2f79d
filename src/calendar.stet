// Counts the days on which the office works.
import json { Json }
import time { Date, DayNumber }

pub type Weekday = monday | tuesday | wednesday | thursday | friday | saturday | sunday
pub Weekday is Json

pub data Calendar { workdays: List<Weekday>, holidays: Set<Int> }

pub const last_day = 2_932_896  // 9999-12-31, the last date that can be written

fn weekday(day: Int) -> Weekday {
  Weekday.all[(day.floor_mod(7) + 3) % 7]  // Day 0 was a Thursday.
}

pub proof fn weekday_is_the_dates(date: Date) {
  claim Int(weekday(date.day_number())) + 1 == date.weekday()
}

pub fn Calendar.is_working(self, day: Int) -> Bool {
  @workdays.has(weekday(day)) and not @holidays.has(day)
}

// How many working days come after `start`, up to and including `end`.
pub spec fn working_days(calendar: Calendar, start: DayNumber, end: DayNumber) -> Int {
  decreases max(end - start, 0)
  claim result >= 0

  if end <= start { return 0 }
  working_days(calendar, start, end - 1) + if calendar.is_working(end) { 1 } else { 0 }
}

pub proof fn working_days_add_up(
  calendar: Calendar,
  start: DayNumber,
  middle: DayNumber,
  end: DayNumber,
) {
  require start <= middle <= end
  claim working_days(calendar, start, end)
    == working_days(calendar, start, middle) + working_days(calendar, middle, end)
}

// Returns the last of the `count` working days that follow `start`, or none if the dates run out.
pub fn Calendar.advance(self, start: DayNumber, count: Int) -> DayNumber? {
  require count >= 1
  claim match result {
    some(end) => end > start and @is_working(end) and working_days(self, start, end) == count
    none => working_days(self, start, last_day) < count
  }

  var day = start, counted = 0
  while day < last_day {
    day += 1
    if @is_working(day) { counted += 1 }
    if counted == count { return day }
  }

  none
}

// Counts the working days after `start`, up to and including `end`. It goes by whole weeks, so that
// a mistyped year costs no time.
pub fn Calendar.count_between(self, start: DayNumber, end: DayNumber) -> Int {
  require start <= end

  weeks = (end - start) / 7
  var count = weeks * Weekday.all.count(day => @workdays.has(day))
  for day in start + weeks * 7 + 1..=end {
    if @workdays.has(weekday(day)) { count += 1 }
  }

  count - @holidays.count(day => start < day <= end and @workdays.has(weekday(day)))
}
