import ./samples { docket_of }

fn describe(debt: Debt) -> Text {
  person: Text = if debt.party is :forwarder(forwarder) { forwarder.name } else { "writer" }
  item: Text = match debt.item {
    :answer(question, _) => question
    :copy_of(answer) => answer.id
  }

  "{item} to {person} by {samples.date(debt.due)}"
}

fn debts(letters: [Str], replies: [Str]) -> Text {
  matters = docket_of(letters, replies).matters
  expect matters.size == 1
  (answers(matters[0]) + copies(matters[0], Office.standard()))
    .map(debt => describe(debt))
    .join(", ")
}

test "a partial answer leaves a question, and a copy for the legislator" {
  expect debts(["L1,04,Al,Tax,Sen. Ortiz,Why?; When?"], ["R1,06,answer,Al,Tax,,why"])
    == "When? to writer by 2027-01-18, R1 to Sen. Ortiz by 2027-01-13"
}

test "the writer is owed a copy of an answer that only the legislator got" {
  expect debts(["L1,04,Al,Tax,Sen. Ortiz"], ["R1,06,answer,Sen. Ortiz,Tax"])
    == "R1 to writer by 2027-01-13"
}

test "a copy is counted from the first letter after the answer, and is owed once" {
  first = "L1,04,Al,Tax"
  replies = ["R1,06,answer,Al,Tax"]
  expect debts([first], replies) == ""
  expect debts([first, "L2,08,Al,Reminder", "L3,20,Al,Reminder"], replies)
    == "R1 to writer by 2027-01-15"
  expect debts([first, "L2,08,Al,Tax,Sen. Ortiz", "L3,20,Al,Tax,Senator M. Ortiz"], replies)
    == "R1 to Sen. Ortiz by 2027-01-15"
}

test "a legislator is owed the answer to a later question, unless their letter listed its own" {
  later = "L2,05,Al,Tax,,Why?"
  replies = ["R1,07,answer,Al,Tax,Sen. Ortiz,tax", "R2,08,answer,Al,Tax,,why"]
  expect debts(["L1,04,Al,Tax,Sen. Ortiz", later], replies) == "R2 to Sen. Ortiz by 2027-01-15"
  expect debts(["L1,04,Al,Tax,Sen. Ortiz,Tax", later], replies) == ""
}

test "a copy of a copy, or of a resent answer, is a copy of that answer alone" {
  again = each("copy,Al,Tax,,,R1", "answer,Al,Tax,,why")
  expect debts(
    ["L1,04,Al,Tax,Sen. Ortiz,Why?; When?"],
    [
      "R1,05,answer,Al,Tax,,why",
      "R2,06,answer,Al,Tax,,when",
      "R3,07,{again}",
      "R4,08,copy,Sen. Ortiz,Tax,,,R3",
    ],
  ) == "R2 to Sen. Ortiz by 2027-01-13"
}

test "an answer that has no time isn't taken to have missed the cutoff" {
  office = Office.parse(`{"cutoff": "17:00"}`)
  (sent, due) = each(("05", "2027-01-12"), ("05 17:00", "2027-01-12"), ("05 17:01", "2027-01-13"))
  docket = docket_of(["L1,04,Al,Tax,Sen. Ortiz"], ["R1,{sent},answer,Al,Tax"])
  expect copies(docket.matters[0], office).map(debt => samples.date(debt.due)) == [due]
}

const two_questions = ["L1,04,Al,Tax,Sen. Ortiz,Why?; When?", "L2,05,Al,Tax,Rep. Hale"]
const two_answers = ["R1,06,answer,Al,Tax,Rep. Hale,why", "R2,07,answer,Al,Tax,,when"]

test "a copy that doesn't say which answer it is serves once the other has been sent" {
  first = each("Tax,,,R1", "Tax,,why")
  expect debts(
    two_questions,
    two_answers + ["C1,08,copy,Sen. Ortiz,{first}"[..], "C2,11,copy,Sen. Ortiz,Tax"],
  ) == "R2 to Rep. Hale by 2027-01-14"
}

test "a copy of such a copy is of the answer that it was taken for, if any" {
  (first, second) = ("R1 to Sen. Ortiz by 2027-01-13", "R2 to Sen. Ortiz by 2027-01-14")
  again = "C2,11,copy,Sen. Ortiz; Rep. Hale,Tax,,,C1"
  expect debts(two_questions, two_answers + ["C1,08,copy,Rep. Hale,Tax", again]) == first
  expect debts(two_questions, two_answers + ["C1,08,copy,Sen. Ortiz,Tax", again])
    == "{first}, {second}, R2 to Rep. Hale by 2027-01-14"
}

test "one answer to two questions needs only one copy, whatever the copy says" {
  expect debts(two_questions[..1], ["R1,06,answer,Al,Tax", "C1,08,copy,Sen. Ortiz,Tax"]) == ""
}
