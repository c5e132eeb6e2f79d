import csv
import time { Date }
import ./docket { Docket }
import ./office { Office }
import ./report
import ./samples { docket_of, mail_in }

// Returns these columns of a table, with "; " between its rows.
fn brief(shown: report.Table, columns: [Int]) -> Text {
  rows = shown.as_csv().lines()[1..].map(line => csv.rows(line, ',')[0])
  rows.map(row => columns.map(at => row[at]).join(" ")).join("; ")
}

// As in "L1 Al answer: Tax".
fn owed(docket: Docket) -> Text {
  brief(report.waiting(docket, Office.standard(), Date { year: 2027, month: 1, day: 31 }), [
    2, 3, 5,
  ])
}

fn doubted(docket: Docket) -> Text { brief(report.doubts(docket), [0, 1]) }
fn doubts(docket: Docket) -> Text { brief(report.doubts(docket), [0, 2]) }

test "checked hides an entry's doubts, or one person's, and changes nothing that's owed" {
  (letters, replies) = (["L1,04,Al,Reminder: tax"], ["F1,05,form,Bo; Cy,Wolves"])
  (decision, left) = each(
    ("06,checked,l1", "F1 Bo; F1 Cy"),
    ("06,checked,F1", "L1 Al"),
    ("06,checked,F1,BO", "L1 Al; F1 Cy"),
    ("06,checked,F1,Al", "L1 Al; F1 Bo; F1 Cy"),
  )
  docket = docket_of(letters, replies, [decision])
  expect doubted(docket) == left and owed(docket) == "L1 Al answer: Reminder: tax"
}

test "checked covers only the rows that are dated no later" {
  replies = ["F1,05 09:00,form,Al,Tax", "F1,05 09:01,form,Bo,Tax", "F1,05,form,Cy,Tax"]
  expect doubted(docket_of([], replies, ["05 09:00,checked,F1"])) == "F1 Bo; F1 Cy"
  expect doubted(docket_of([], replies, ["05,checked,F1"])) == ""
  expect doubted(docket_of(["7,06,Al,Reminder"], ["7,05,ack,Bo,Tax"], ["05,checked,7"])) == "7 Al"
}

test "decisions with no such entry are listed last, in line order, and can't be hidden" {
  docket =
    docket_of(["L1,06,Al,Reminder"], [], ["08,checked,L9", "05,checked,L1", "09,checked,L1,Bo"])
  expect doubted(docket) == "L1 Al; L9 ; L1 "
  expect doubts(docket_of(["L1,06,Al,Tax"], [], ["05,checked,L1", "09,checked,L1"]))
    == "L1 decision on line 2 not applied: no such entry"
}

// As in "L1 closed L1; L1 closed L2".
fn states(docket: Docket) -> Text { brief(report.matters(docket), [0, 1, 2]) }

test "a closing covers the letters up to its date, and the later note wins" {
  letters = ["L1,04,Al,Tax", "L2,06 09:00,Al,Tax,Sen. Ortiz"]
  expect states(docket_of(letters, [], ["07,close,L2,,b", "07,close,L1,,c", "06,close,L1,,a"]))
    == "L1 closed: c L1; L1 closed: c L2"
  expect owed(docket_of(letters, [], ["06 09:00,close,L1,,gone"])) == ""
  expect owed(docket_of(letters, [], ["06 08:59,close,L1,,gone"])) == "L1 Al answer: Tax"
}

test "a later letter that joins a closed matter brings back all that was owed" {
  first = "L1,04,Al,Tax,Sen. Ortiz,Why?; When?"
  later = each("L2,12,Al,Reminder", "L2,12,Al,Tax,Rep. Hale", "L2,12,Al,Rent,,,L1")
  reply = each("R1,05,answer,Al,Tax,,why", "R1,11,answer,Al,Tax,,why")
  docket = docket_of([first, later], [reply], ["06,close,L1,,gone"])
  expect docket.matters == docket_of([first, later], [reply], []).matters
}

test "a closed matter loses a later tie, but not an earlier one" {
  letters = ["L1,04,Al,Tax refund", "L2,04,Al,Tax appeal"]
  closing = ["06,close,L1,,gone"]
  expect owed(docket_of(letters, ["R1,07,answer,Al,Tax"], closing)) == ""
  expect owed(docket_of(letters, ["R1,06,answer,Al,Tax"], closing)) == "L2 Al answer: Tax appeal"
  expect states(docket_of(letters + ["L3,07,Al,Reminder"], [], closing))
    == "L1 closed: gone L1; L2 unanswered L2; L2 unanswered L3"
  forwarded = ["L1,04,Al,Tax,Sen. Ortiz", "L2,04,Bo,Tax,Sen. Ortiz"]
  expect owed(docket_of(forwarded, ["F1,07,form,Sen. Ortiz,Tax"], closing)) == "L2 Bo copy of F1"
  expect grouped(docket_of(forwarded, ["F1,07,form,Sen. Ortiz,Tax"], closing)) == "L1, L2+F1"

  // But it still ties for an answer to a legislator.
  expect owed(docket_of(forwarded, ["R1,07,answer,Sen. Ortiz,Tax"], closing)) == "L2 Bo answer: Tax"
}

test "only a letter that had come can be closed" {
  decision = each("05,close,R1,,gone", "03,close,L1,,gone")
  docket = docket_of(["L1,04,Al,Tax"], ["R1,04,ack,Al,Tax"], [decision])
  expect doubts(docket).ends_with("no such entry") and owed(docket) == "L1 Al answer: Tax"
}

// As in "L1+L2+R1, L3".
fn grouped(docket: Docket) -> Text { docket.matters.map(matter => mail_in(matter)).join(", ") }

test "the later letter joins the earlier one's matter, as if it cited it" {
  second = each("L2,06,A. Lee <9 Oak Rd>,Rent,,,", "L2,04,Ann Lee,Reminder: rent,,,")
  decision = each("07,join,L1,L2", "07,join,l2,l1")
  (first, replies) = ("L1,04,Ann Lee <4 Elm St>,Tax", ["R1,05,answer,Ann Lee,Tax"])
  (joined, cited) =
    (docket_of([first, second], replies, [decision]), docket_of([first, "{second}L1"], replies, []))
  expect grouped(joined) == "L1+L2+R1" and doubts(joined) == ""
  expect (owed(joined), states(joined)) == (owed(cited), states(cited))
}

test "but a joined letter doesn't add its subject to an open matter, even if it cites it too" {
  (first, second) = ("L1,04,Al,Tax", "L2,06,Al,Rent,,,")
  expect owed(docket_of([first, "{second}L1"], [], [])) == "L1 Al answer: Tax; L1 Al answer: Rent"
  expect owed(docket_of([first, "{second}{each("", "L1")}"], [], ["07,join,L2,L1"]))
    == "L1 Al answer: Tax"
}

test "a separated letter opens its own matter, whatever it cites or nearly fits" {
  second = each("Ann Lee,Tax", "A. Lee,Tax", "Ann Lee,Tax,,,L1")
  docket = docket_of(["L1,04,Ann Lee,Tax", "L2,05,{second}"], [], ["06,separate,L2"])
  expect grouped(docket) == "L1, L2" and doubts(docket) == ""
  expect doubted(docket_of(["L1,04,Al,Tax", "L2,05,Al,Reminder"], [], ["06,separate,L2"]))
    == "L2 Al"
}

test "of the decisions on one letter, the later date wins, and then the later line" {
  letters = ["L1,04,Al,Tax", "L2,05,Al,Rent", "L3,06,Al,Tax"]
  expect grouped(docket_of(letters, [], ["08,join,L3,L2", "07,separate,L3"])) == "L1, L2+L3"
  expect grouped(docket_of(letters, [], ["07,join,L3,L2", "07,separate,L3"])) == "L1, L2, L3"
  expect grouped(docket_of(letters, [], ["07,join,L1,L3", "07,join,L2,L3"])) == "L1, L2+L3"
  expect grouped(docket_of(letters, [], ["07,join,L2,L3", "08,separate,L2"])) == "L1, L2+L3"
}

test "a join that can't be applied overrules nothing" {
  letters = ["L1,04,Ann Lee <4 Elm St>,Tax", "L2,05,A. Lee <4 Elm St>,Tax", "L3,06,Al Lee,Rent"]
  (decision, reason) = each(
    ("08,join,L3,L2", "the names don't fit"),
    ("05,join,L2,L3", "no such entry"),
    ("08,join,L3,R1", "no such entry"),
    ("08,join,L3,L3", "no such entry"),
  )
  docket = docket_of(
    letters + ["L0,04,Al Lee,Pension"],
    ["R1,05,ack,Ann Lee,Tax"],
    ["07,join,L0,L3", decision],
  )
  expect grouped(docket) == "L0+L3, L1+L2+R1"
  expect doubts(docket)[3..] == "decision on line 3 not applied: {reason}"
}

test "a letter that's joined to a matter after its closing undoes it" {
  letters = ["L1,04,Al,Tax", "L2,07,Al,Rent"]
  expect owed(docket_of(letters, [], ["05,close,L1,,gone", "08,join,L1,L2"])) == "L1 Al answer: Tax"
}

test "a paired reply reaches each recipient who wrote or forwarded, whatever it says" {
  letters = ["L1,04,Ann Lee <4 Elm St>,Tax,Sen. Ortiz", "L2,04,Bo Ray,Rent"]
  (reply, left, listed) = each(
    ("A. Lee <9 Oak Rd>,Rent,Sen. Ortiz,,L2", "", ""),
    ("Ann Lee; Cy Diaz,Fees", "L1 Sen. Ortiz copy of R1, about Ann Lee; ", "R1 Cy Diaz"),
    ("Cy Diaz,Bo Ray: rent,Sen. Ortiz", "L1 Ann Lee copy of R1; ", "R1 Cy Diaz"),
  )
  docket = docket_of(letters, ["R1,05,answer,{reply}"], ["06,pair,R1,L1"])
  expect owed(docket) == "{left}L2 Bo Ray answer: Rent" and doubted(docket) == listed
}

test "a paired reply covers only what its kind would" {
  (reply, left) = each(
    ("ack,Al,Fees", "L1 Al answer: Why?; L1 Al answer: When?"),
    ("form,Al,Fees", "L1 Al answer: Why?; L1 Al answer: When?"),
    ("copy,Al,Fees", "L1 Al answer: Why?; L1 Al answer: When?"),
    ("answer,Al,Fees,,why", "L1 Al answer: When?"),
    ("answer,Al,Fees", ""),
  )
  docket = docket_of(["L1,04,Al,Tax,,Why?; When?"], ["R1,05,{reply}"], ["06,pair,R1,L1"])
  expect owed(docket) == left and grouped(docket) == "L1+R1"
}

test "a pair settles a tie, and reaches a legislator's own letter" {
  letters = ["L1,04,Al,Tax,Sen. Ortiz", "L2,04,Bo,Tax,Sen. Ortiz"]
  docket = docket_of(letters, ["R1,05,answer,Sen. Ortiz,Tax"], ["06,pair,R1,L2"])
  expect grouped(docket) == "L1, L2+R1" and doubts(docket) == ""
  expect grouped(
    docket_of(
      letters + ["L3,04,Sen. Ortiz,Tax"],
      ["R1,05,answer,Sen. Ortiz,Al: tax"],
      ["06,pair,R1,L3"],
    )
  ) == "L3+R1, L1+R1, L2"
}

test "a pair is applied to the rows of a mail merge that it covers and fits" {
  letters = ["L1,04,Al,Wolves,Sen. Ortiz"]
  replies = ["F1,05,form,Bo,Hunt", "F1,05,form,Al,Hunt", "F1,07,form,Sen. Ortiz,Hunt"]
  docket = docket_of(letters, replies, ["06,pair,F1,L1"])
  expect owed(docket) == "L1 Sen. Ortiz copy of F1, about Al"
  expect doubted(docket) == "F1 Bo; F1 Sen. Ortiz"
}

test "a pair doesn't take one name for two senators" {
  second = each("L2,04,Al,Tax,Sen. Juan Ortiz", "L2,04,Bo,Rent,Sen. Juan Ortiz")
  docket = docket_of(
    ["L1,04,Al,Tax,Sen. Maria Ortiz", second],
    ["R1,05,answer,Sen. Ortiz,Tax"],
    ["06,pair,R1,L2"],
  )
  expect docket.matters.last() is some(matter) and matter.replies.is_empty()
  expect doubts(docket).starts_with("R1 reply not paired, since the name fits several legislators")
}

test "a matter doesn't gain the case number of a reply that was paired in spite of it" {
  letters = ["L1,04,Al,Tax,,,K1", "L2,04,Al,Rent,,,K2"]
  replies = ["A1,05,ack,Al,Rent,,,K2", "R1,07,answer,Al,Your case,,,K2"]
  expect grouped(docket_of(letters, replies, ["06,pair,A1,L1"])) == "L1+A1, L2+A1+R1"
}

test "a pair that can't be applied says why, and changes nothing" {
  letters = ["L1,04,Al,Tax", "L2,06,Al,Reminder", "L3,08,Al,Tax,Sen. Ortiz"]
  (to, decision, reason) = each(
    ("Al", "09,pair,L2,L1", "no such entry"),
    ("Al", "09,pair,R1,R1", "no such entry"),
    ("Al", "04,pair,R1,L1", "no such entry"),
    ("Al", "05,pair,R1,L2", "no such entry"),
    ("Bo", "09,pair,R1,L1", "the names don't fit"),
    ("Bo", "09,pair,R1,L2", "the names don't fit"),
    ("Sen. Ortiz", "09,pair,R1,L1", "the names don't fit"),
    ("Sen. Ortiz", "07,pair,R1,L2", "the names don't fit"),
    ("Sen. Ortiz", "09,pair,R1,L3", "the reply was sent too early"),
    ("Al", "09,pair,R1,L2", "the reply was sent too early"),
  )
  reply = "R1,05,answer,{to},Fees"
  (docket, usual) = (docket_of(letters, [reply], [decision]), docket_of(letters, [reply], []))
  expect docket.matters == usual.matters and docket.doubts == usual.doubts
  expect doubts(docket).ends_with("decision on line 2 not applied: {reason}")
}

test "an unpaired reply is paired as if that matter didn't fit" {
  (first, second, to) = each(
    ("Al,Tax refund", "Al,Tax appeal", "Al"),
    ("Al,Tax", "Al,Tax appeal,,,K1", "Al"),
    ("Al,Tax,Sen. Ortiz", "Bo,Tax,Sen. Ortiz", "Sen. Ortiz"),
    ("Sen. Ortiz,Tax", "Bo,Tax,Sen. Ortiz", "Sen. Ortiz"),
  )
  letters = ["L1,04,{first}", "L2,04,{second}"]
  docket = docket_of(letters, ["R1,05,answer,{to},Tax"], ["06,separate,L2", "06,unpair,R1,L1"])
  expect grouped(docket) == "L1, L2+R1" and doubts(docket) == ""
}

test "no doubt names a matter that the reply was unpaired from" {
  (letter, reply) = each(
    ("Al,Tax refund", "Al,Tax appeal"),
    ("Al,Tax", "Al,Tax,,,L1"),
    ("Al,Tax,Sen. Ortiz", "Sen. Ortiz,Al: rent"),
    ("Al,Tax,Sen. Ortiz", "Sen. Ortiz,Tax,Al,,L1"),
    ("Sen. Ortiz,Tax", "Sen. Ortiz,Bo: tax"),
  )
  docket =
    docket_of(["L1,04,{letter}", "L2,05,Bo,Fees"], ["R1,05,answer,{reply}"], ["06,unpair,R1,L1"])
  expect grouped(docket) == "L1, L2"
  expect doubts(docket) == "R1 reply fits no letter that had arrived when it was sent"
}

test "a reply that's unpaired from its constituent's matter doesn't go to another's" {
  letters = ["L1,04,Bo Ray,Tax,Sen. Ortiz,,K1", "L2,04,Ann Lee,Tax,Sen. Ortiz"]
  reply = each("Bo Ray: tax", "Tax,Bo Ray", "Tax,Mr Ray,,K1")
  expect grouped(docket_of(letters, ["R1,05,answer,Sen. Ortiz,{reply}"], ["06,unpair,R1,L1"]))
    == "L1, L2"
}

test "of a pair and an unpair in one matter, the later wins if it can be applied" {
  (letters, replies) =
    (["L1,04,Al,Tax", "L2,05,Al,Tax", "L3,07,Al,Tax,,,L1"], ["R1,06,answer,Al,Fees"])
  (second, is_paired) = each(
    ("09,unpair,R1,L2", false),
    ("08,unpair,R1,L2", false),
    ("07,unpair,R1,L2", true),
    ("09,unpair,R1,L3", true),
  )
  docket = docket_of(letters, replies, ["08,pair,R1,L1", second])
  expect grouped(docket) == if is_paired { "L1+L2+L3+R1" } else { "L1+L2+L3" }
  expect docket.refusals.size == Int(second.ends_with("L3"))
  expect grouped(docket_of(letters, ["R1,06,answer,Al,Tax"], ["08,unpair,R1,L1", "09,pair,R1,L3"]))
    == "L1+L2+L3"
}

// Sen. Ortiz is owed copies of R1 and R2, which answered Al after A1 acknowledged him.
fn with_copies(copies: [Str], decided: [Str]) -> Docket {
  docket_of(
    ["L1,04,Al,Tax,Sen. Ortiz,Why?; When?"],
    ["A1,04,ack,Al,Tax", "R1,05,answer,Al,Tax,,why", "R2,06,answer,Al,Tax,,when"] + copies,
    decided,
  )
}

// As in "R1 R2".
fn copies_owed(docket: Docket) -> Text {
  ["R1", "R2", "R3"].filter(id => owed(docket).contains("copy of {id}")).join(" ")
}

test "a copy is a copy of each reply that it's paired with, and of the one that it cites" {
  subject = each("Tax", "Fees")
  (reference, paired, left) = each(
    ("", "R2", "R1"),
    ("", "R1 R2", ""),
    ("R1", "R2", ""),
    ("R1", "L1", "R2"),
    ("A1", "R1", "R2"),
  )
  decided = paired.words().map(id => "08,pair,C1,{id}")
  docket = with_copies(["C1,07,copy,Sen. Ortiz,{subject},,,{reference}"], decided)
  expect copies_owed(docket) == left and doubts(docket) == ""
}

test "a letter's id doesn't say which answer a copy is, and nor does a copy that didn't" {
  docket = with_copies(["C1,07,copy,Sen. Ortiz,Fees"], ["08,pair,C1,L1"])
  expect doubts(docket) == "C1 reply not paired, since it may be a copy of several answers: R1, R2"
  copies = ["C1,07,copy,Sen. Ortiz,Tax", "C2,08,copy,Sen. Ortiz,Tax,,,C1"]
  expect copies_owed(with_copies(copies, ["08,pair,C2,C1"])) == "R1 R2"
  expect copies_owed(with_copies(copies, ["08,pair,C2,R2"])) == "R1"
}

test "no pair lets a copy of an acknowledgment, or of another matter's reply, end a wait" {
  letters = ["L1,04,Al,Tax,Sen. Ortiz", "L2,04,Bo,Rent,Sen. Ortiz"]
  replies = ["R1,05,answer,Al,Tax", "A1,05,ack,Al,Tax", "A2,05,ack,Bo,Rent", "R9,05,answer,Cy,Fees"]
  (sent, paired) =
    each(("Tax", "A1"), ("Tax", "A2"), ("Fees", "A2 L1"), ("Tax,,,A2", "L1"), ("Tax,,,R9", "L1"))
  decided = paired.words().map(id => "08,pair,C1,{id}")
  copies = ["C1,07,copy,Sen. Ortiz,{sent}", "C2,08,copy,Sen. Ortiz,Tax,,,C1"]
  docket = docket_of(letters, replies[..] + copies, decided)
  expect copies_owed(docket) == "R1"
  expect doubts(docket).contains("C1 reply paired with L1, where it settles nothing")
}

test "a later unpair overrules a copy's pairing with a reply in that matter" {
  copies = ["C1,07,copy,Sen. Ortiz,Tax"]
  expect copies_owed(with_copies(copies, ["08,pair,C1,R1", "09,unpair,C1,L1"])) == "R1 R2"
  expect copies_owed(with_copies(copies, ["09,pair,C1,R1", "08,unpair,C1,L1"])) == "R2"
}

test "a copy of a form goes wherever its recipient is waiting for that form" {
  docket = docket_of(
    ["L1,04,Al,Hunt,Sen. Ortiz", "L2,04,Bo,Hunt,Sen. Ortiz", "L3,04,Cy,Hunt,Sen. Ortiz"],
    ["F1,05,form,Al; Bo,Hunt", "F1,05,form,Cy,Hunt,Sen. Ortiz", "C1,07,copy,Sen. Ortiz,Wolves"],
    ["06,close,L1,,gone", "08,pair,C1,F1"],
  )
  expect grouped(docket) == "L1+F1+C1, L2+F1+C1, L3+F1" and doubts(docket) == ""
}

test "a copy that can't be paired with a reply says why" {
  (sent, decision, reason) = each(
    ("07,answer,Sen. Ortiz", "08,pair,C1,R1", "no such entry"),
    ("07,copy,Sen. Ortiz", "08,unpair,C1,R1", "no such entry"),
    ("05,copy,Sen. Ortiz", "05,pair,C1,R2", "no such entry"),
    ("05,copy,Rep. Hale", "08,pair,C1,R2", "the names don't fit"),
    ("05,copy,Sen. Ortiz", "08,pair,C1,R2", "the reply was sent too early"),
  )
  docket = with_copies(["C1,{sent},Fees"], [decision])
  expect copies_owed(docket) == "R1 R2" and doubts(docket).ends_with("not applied: {reason}")
}

test "an id that both logs use means the letter, unless the copy is in the reply's matter" {
  letters = ["1,04,Al,Tax,Sen. Ortiz", "2,04,Bo,Rent,Sen. Ortiz"]
  replies = ["2,05,answer,Al,Tax", "1,05,answer,Bo,Rent"]
  (subject, left) =
    each(("Fees", "2 Sen. Ortiz copy of 1, about Bo"), ("Rent", "1 Sen. Ortiz copy of 2, about Al"))
  expect owed(docket_of(letters, replies + ["3,07,copy,Sen. Ortiz,{subject}"], ["08,pair,3,1"]))
    == left
}

test "a name is replaced in every column, whatever the row's date" {
  docket = docket_of(
    ["L1,11,AL WUU <4 Elm St>,Tax,Sen. Ortis", "L2,11,Bo Ray,Rent,Sen. Ortis"],
    ["R1,12,answer,al wuu,Tax,sen. ortis"],
    ["04,name,Al Wuu,Al Wu <9 Oak Rd>", "04,name,Sen. Ortis,Sen. Ortiz"],
  )
  expect docket.matters[0].is_settled() and doubts(docket) == ""
  expect brief(report.matters(docket), [4, 5])
    == "Al Wu letter via Sen. Ortiz; Bo Ray letter via Sen. Ortiz"
  expect docket.matters[0].first_letter().writer.address == "4 Elm St"
}

test "a name is replaced once at most, by the later decision" {
  letters = ["L1,04,Al,Tax", "L2,04,Bo,Rent"]
  expect owed(docket_of(letters, [], ["05,name,Al,Bo", "06,name,Bo,Cy"]))
    == "L1 Bo answer: Tax; L2 Cy answer: Rent"
  expect owed(docket_of(letters, [], ["06,name,Al,Cy", "06,name,al,Di", "05,name,Al,Ed"]))
    == "L1 Di answer: Tax; L2 Bo answer: Rent"
  expect doubts(docket_of(letters, [], ["05,name,Al,Cy", "06,name,Cy,Di"]))
    == "Cy decision on line 3 not applied: no such entry"
}

test "in a subject, either name names that person" {
  logged = each("Ann Thomson", "Ann Thompson", "Mrs Ann Thompson", "A. Thompson")
  named = each("Ann Thomson", "Ann Thompson", "Mrs Thomson", "A. Thomson", "Thomson's Ann")
  docket = docket_of(
    ["L1,04,Bo Ray,Tax,Sen. Ortiz", "L2,04,{logged},Tax,Sen. Ortiz"],
    ["R1,05,answer,Sen. Ortiz,{named}: tax", "R2,05,ack,Ann Thomson,Tax,,,L2"],
    ["06,name,Ann Thomson,Ann Thompson"],
  )
  expect grouped(docket) == "L1, L2+R2+R1" and doubts(docket) == ""
}

test "a name that's misspelt only in a subject can be replaced too" {
  letters = ["L1,04,Bo Ray,Tax,Sen. Ortiz", "L2,04,Ann Lee,Rent,Sen. Ortiz"]
  replies = ["R1,05,answer,Sen. Ortiz,Anne Lea's tax"]
  expect doubts(docket_of(letters, replies, ["06,name,Anne Lea,Ann Lee"]))
    == "R1 reply not paired, but it may belong with L2"
  expect doubts(docket_of(letters, replies, ["06,name,Ann Lea,Ann Lee"])).ends_with("no such entry")
}

test "either name is left out of a subject" {
  (cover, heading) = (each("", "Ann Park: ", "Ann Parks: "), each("Ann Park", "Ann Parks"))
  answered = each("park closure", "road closure")
  docket = docket_of(
    ["L1,04,Ann Park,{cover}Park closure,Sen. Ortiz"],
    ["R1,05,answer,Ann Park,{heading}: {answered}"],
    ["06,name,Ann Park,Ann Parks"],
  )
  expect docket.matters[0].is_answered() == (answered == "park closure")
}

test "an old name in a legislator's own letter names that constituent" {
  docket = docket_of(
    ["L1,04,Rep. Hale,Bob Ray: tax", "L2,04,Bob Ray,Rent"],
    ["R1,05,answer,Rep. Hale,Tax,Robert Ray"],
    ["06,name,Bob Ray,Robert Ray"],
  )
  expect grouped(docket) == "L1+R1, L2"
}

test "one person's old name that's another's new one names both" {
  letters = ["L1,04,Al Wu,Tax,Sen. Ortiz", "L2,04,Bo Ray,Tax,Sen. Ortiz"]
  decided = ["06,name,Al Wu,Bo Ray", "06,name,Bo Ray,Cy Diaz"]
  expect grouped(docket_of(letters, ["R1,05,answer,Sen. Ortiz,Al Wu: tax"], decided)) == "L1+R1, L2"
  expect doubts(docket_of(letters, ["R1,05,answer,Sen. Ortiz,Bo Ray: tax"], decided))
    == "R1 reply not paired, since it fits several matters: L1, L2"
}
