fn compare(a: Str, b: Str) -> Overlap {
  expect parse(a).overlap(parse(b)) == parse(b).overlap(parse(a))
  parse(a).overlap(parse(b))
}

test "prefixes, filler, plurals and word order don't matter" {
  reworded = each(
    "RE: Fwd: delays in my pension",
    "A delay in a pension",
    "Second request - pension delay",
    "Your letter of 4th January 2027 about the pension delay",
    "Pension delay (letter dated 2027-01-04)",
  )
  expect compare("Pension delay", reworded) == :same
  expect compare("Taxes and penalties", "Tax penalty") == :same
}

test "a subject may say more than another, but not something else" {
  expect compare("Pension delay", "Decision on your pension delay") == :close
  expect compare("Large pothole on Elm Street", "Large pothole on Oak Street") == :related
  expect compare("Claim 1234", "Claim 5678") == :related
  expect compare("May 4th request", "May 5th request") == :related
  expect compare("Invoice for March", "Invoice for April") == :related
  expect compare("When was it stopped?", "Why was it stopped?") == :related
  expect compare("Pension delay", "Parking permit") == :apart
}

test "a subject with no key words matches nothing" {
  expect compare(each("", "Your letter of 4 May", "Reminder"), each("", "Pension")) == :blank
}

test "a vague subject doesn't link two precise ones" {
  wordings = [parse("Permit"), parse("Parking permit")]
  expect parse("Building permit").overlap_with_all(wordings) == :related
  expect parse("Parking permit decision").overlap_with_all(wordings) == :close
}

test "a synonym replaces its phrase and leaves the other words" {
  synonyms = Synonyms([["Wolf plan", "Save the wolves", "the"], []])
  expect Topic("Save our wolves in Idaho!", synonyms) == parse("Idaho wolf plan")
  expect Topic("Save the library", synonyms) == parse("Save the library")
}

test "a reminder says so at the start of its subject" {
  expect announces_reminder(each("Reminder", "Re: SECOND REQUEST: pension", "Follow-up on pension"))
  expect not announces_reminder(each("", "Re:", "Wrong tax reminder", "Second home"))
}

test "any text is the same as itself, unless it's blank" (text: Text) {
  expect compare(text, text) == if parse(text).is_blank() { :blank } else { :same }
}

test "any later reminder or request is one, and adds nothing to the subject" {
  count = each("Second", "Third", "Fourth", "Fifth", "Tenth", "2nd", "3rd", "4th", "12th", "21st")
  phrase = "{count} {each("reminder", "request")}"
  expect announces_reminder("{phrase}: pension")
    and compare("{phrase}: pension", "Pension") == :same
  expect not announces_reminder(each("{count} floor request", "First request", "1st request"))
}

test "subjects with different labels never match, whichever letters they are" {
  layout = each(
    "Medicare Part X",
    "Part X premium",
    "Schedule X deduction",
    "Title X funds",
    "Hepatitis X",
  )
  labels = ["A", "B", "I", "II", "S", "1"]
  (one, other) = (each(labels), each(labels))
  expect compare(layout.replace("X", one), layout.replace("X", other))
    == if one == other { :same } else { :related }
}

test "calling any reminder urgent changes neither that it's one, nor what it's about" {
  phrase = each(reminder_phrases.map(each => each.join(" ")) + ["Second reminder", "3rd request"])
  (start, subject) = (each("", "Re: Fwd: "), each("", ": pension", ": urgent care"))
  expect announces_reminder("{start}URGENT - {phrase}{subject}")
  expect parse("{start}URGENT - {phrase}{subject}") == parse(subject)
  last = "{start}{each("", "Urgent ")}{phrase} (urgent!)"
  expect announces_reminder(last) and parse(last).is_blank()
}

test "a count may come before an urgent reminder" {
  subject = "{each("Second", "Final")} urgent reminder"
  expect announces_reminder(subject) and parse(subject).is_blank()
}

test "anywhere else, \"urgent\" is a key word and marks no reminder" {
  subject = each(
    "Urgent",
    "Urgent care",
    "Urgent request",
    "Urgent tax reminder",
    "Tax: urgent",
    "Care: urgent follow-up",
  )
  expect parse(subject).key_words.has("urgent") and not announces_reminder(subject)
  expect parse(each("Reminder: urgent care", "Reminder: care urgent")) == parse("Urgent care")
}
