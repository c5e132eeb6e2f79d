fn due(rules: Str, duty: Duty, start: Str) -> Text {
  moment = time.parse("{start}:00Z") else panic("that's a time")
  "{Date.from_day_number(Office.parse(rules).deadline(duty, moment))}"
}

test "each duty has its own number of working days" {
  expect due(`{}`, :answer, "2027-01-04T09:00") == "2027-02-01"
  expect due(`{}`, :forwarded_answer, "2027-01-04T09:00") == "2027-01-18"
  expect due(`{}`, :urgent_answer, "2027-01-04T09:00") == "2027-01-07"
  expect due(`{}`, :send_copy, "2027-01-04T23:00") == "2027-01-11"
}

test "an office has its own week and holidays" {
  rules = `{"answer_days": 2, "workdays": ["sunday", "monday"], "holidays": ["2027-01-10"]}`
  expect due(rules, :answer, "2027-01-04T09:00") == "2027-01-17"
}

test "mail that misses the cutoff counts from the next working day" {
  rules = `{"answer_days": 1, "cutoff": "17:00"}`
  expect due(rules, :answer, "2027-01-08T17:00") == "2027-01-11"
  expect due(rules, :answer, "2027-01-08T17:01") == "2027-01-12"
  expect due(rules, :answer, "2027-01-09T09:00") == "2027-01-12"
  expect due(`{"answer_days": 1}`, :answer, "2027-01-09T09:00") == "2027-01-11"
}

test "rules that make no sense are refused" {
  rules = each(`{"answer_day": 5}`, `{"copy_days": 0}`, `{"workdays": []}`, `{"holidays": ["May"]}`)
  expect Office.parse(rules) fails json.Error { .. }
}

test "a deadline that can't be written is refused" {
  expect due(`{}`, :answer, "9999-12-30T09:00") fails NoDeadline { .. }
}
