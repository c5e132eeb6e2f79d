import time { Date }

type NearDay = Int where -30 <= it <= 30

fn day(text: Str) -> DayNumber { (Date.parse(text) else panic("that's a date")).day_number() }

fn weekdays_except(holidays: [Str]) -> Calendar {
  Calendar {
    workdays: [:monday, :tuesday, :wednesday, :thursday, :friday],
    holidays: Set.of(holidays.map(text => Int(day(text)))),
  }
}

test "a deadline skips weekends and holidays" {
  expect weekdays_except([]).advance(day("2027-01-15"), 1) == day("2027-01-18")
  expect weekdays_except([]).advance(day("2027-01-16"), 5) == day("2027-01-22")
  expect weekdays_except(["2027-01-18"]).advance(day("2027-01-15"), 1) == day("2027-01-19")
  expect weekdays_except(["2027-01-17"]).advance(day("2027-01-15"), 1) == day("2027-01-18")
}

test "there's no deadline after the last date" {
  expect weekdays_except([]).advance(day("9999-12-30"), 1) == day("9999-12-31")
  expect weekdays_except([]).advance(day("9999-12-30"), 2) is none
}

test "weekdays agree with the library's" (date: Date) {
  expect Int(weekday(date.day_number())) + 1 == date.weekday()
}

test "counting by weeks agrees with counting by days" (
  workdays: List<Weekday>,
  holidays: List<NearDay>,
  start: NearDay,
  length: u8,
) {
  calendar = Calendar { workdays, holidays: Set.of(holidays.map(holiday => Int(holiday))) }
  var expected = 0
  for passed in 1..=Int(length) {
    if calendar.is_working(start + passed) { expected += 1 }
  }

  expect calendar.count_between(start, start + length) == expected
}
