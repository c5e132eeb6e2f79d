import ./samples

// Describes each matter by its letters, and then each doubt, as in "L1+L2, L3; L3 letter_may_belong
// L1".
fn Docket.summary(self) -> Text {
  var text =
    @matters.map(matter => matter.entries.map(entry => entry.letter.id).join("+")).join(", ")
  for doubt in @doubts {
    text.add("; {doubt.id} {doubt.concern.name}")
    for matter in doubt.matters { text.add(" {@matters[matter].first_letter().id}") }
  }

  text
}

fn sorted_out(letters: [Str]) -> Text { Docket(samples.letters(letters)).summary() }

test "a second letter, a reminder and a forwarded copy join the first letter" {
  expect sorted_out([
    "L4,12,Ann Lee,Constituent Ann Lee: pension delay,Sen. Ortiz",
    "L3,11,Ann Lee,Second request",
    "L2,06,Mrs Ann Lee,Delays in my state pension",
    "L1,04,Ann Lee <4 Elm St>,Pension delay",
  ]) == "L1+L2+L3+L4"
}

test "other people and other subjects have their own matters" {
  expect sorted_out(["L1,04,Ann Lee,Tax", "L2,04,Al Lee,Tax", "L3,04,Ann Lee,Pension"])
    == "L1, L2, L3"
}

test "a near match is kept apart and reported" {
  second =
    each("A. Lee,Parking permit", "Ann Lee <9 Oak Rd>,Parking permit", "Ann Lee,Building permit")
  expect sorted_out(["L1,04,Ann Lee <4 Elm St>,Parking permit", "L2,05,{second}"])
    == "L1, L2; L2 letter_may_belong L1"
}

test "a reminder that fits no matter, or two, has its own" {
  expect sorted_out(["L1,04,Al,Reminder: tax"]) == "L1; L1 reminder_of_nothing"
  expect sorted_out(["L1,04,Al,Tax", "L2,04,Al,Pension", "L3,11,Al,Reminder"])
    == "L1, L2, L3; L3 letter_fits_several L1 L2"
}

test "a letter's id outweighs a new subject and address, but not a different name" {
  first = "L1,04,Ann Lee <4 Elm St>,Tax"
  expect sorted_out([first, "L2,05,A. Lee <9 Oak Rd>,I moved,,,l1"]) == "L1+L2"
  expect sorted_out([first, "L2,05,Bo Lee,Tax,,,L1"]) == "L1, L2"
  expect sorted_out([first, "L2,05,Ann Lee,Tax,,,L2"]) == "L1+L2"
}

test "a case number keeps cases apart, and doesn't merge subjects or namesakes" {
  first = "L1,04,Ann Lee <4 Elm St>,Claim,,,C1"
  expect sorted_out([first, "L2,05,Ms Lee,Claim,,,C1"]) == "L1+L2"
  expect sorted_out([first, "L2,05,Ann Lee,Rude staff,,,C1"]) == "L1, L2"
  expect sorted_out([
    first,
    each("L2,05,Ann Lee,Claim,,,C2", "L2,05,Ann Lee <9 Oak Rd>,Claim,,,C1"),
  ]) == "L1, L2; L2 letter_may_belong L1"
}
