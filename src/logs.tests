fn letters(text: Str) -> List<Letter> { read_letters(text, Office.standard()) }
fn replies(text: Str) -> List<Reply> { read_replies(text, Office.standard()) }

fn letter_problem(rows: Str) -> Text {
  _ = letters("id,received,from,subject,kind\n{rows}") catch e { return "{e.line}: {e.problem}" }
  "accepted"
}

fn reply_problem(rows: Str) -> Text {
  _ = replies("id,sent,kind,to,address,subject\n{rows}") catch e { return "{e.line}: {e.problem}" }
  "accepted"
}

test "a spreadsheet's export is read, whatever its columns' order and case" {
  found = letters(
    "\u{feff}Subject, ID ,Desk,From,Received,Via,Questions\r\n"
      + "Reminder: tax,L1,7,\"Lee, Ann\",2027-01-04 14:30,Sen. Ortiz,Why?; When?;\r\n,,,,,,\r\n"
  )
  expect found.size == 1
  expect found[0].writer.name == "Lee, Ann" and found[0].forwarder?.name == "Sen. Ortiz"
  expect found[0].received == time.parse("2027-01-04T14:30:00Z")
  expect "{Date.from_day_number(found[0].due)}" == "2027-01-18"
  expect found[0].questions.map(question => question.text).join("|") == "Why?|When?"
  expect found[0].is_reminder
}

test "the kind of a letter overrides its subject" {
  found = letters(
    "id;received;from;subject;kind\n1;2027-01-04;Al;Reminder fee;letter\n2;2027-01-04;Al;Fee;Reminder"
  )
  expect not found[0].is_reminder and found[1].is_reminder
}

test "only a yes in its column makes a letter urgent" {
  header = "id,received,from,subject,urgent\nL1,2027-01-04,Al,Urgent: tax"
  expect letters("{header},{each("yes", "YES", " Yes ")}")[0].is_urgent
  expect not letters("{header},{each("no", "No", "", " ")}")[0].is_urgent
  expect not letters("id,received,from,subject\nL1,2027-01-04,Al,Urgent")[0].is_urgent
  mark = each("very", "y", "true", "n/a", "-")
  expect letters("{header},{mark}") fails BadRow { line: 2, .. }
}

test "an urgent letter has the urgent days, or its usual ones if they're fewer" {
  (rules, via, due) = each(
    (`{}`, "", "2027-01-07"),
    (`{}`, "Sen. Ortiz", "2027-01-07"),
    (`{"answer_days": 2}`, "", "2027-01-06"),
    (`{"answer_days": 2}`, "Sen. Ortiz", "2027-01-07"),
    (`{"forwarded_days": 2}`, "", "2027-01-07"),
    (`{"forwarded_days": 2}`, "Sen. Ortiz", "2027-01-06"),
    (`{"urgent_days": 1000000000}`, "", "2027-02-01"),
  )
  log = "id,received,from,via,subject,urgent\nL1,2027-01-04,Al,{via},Tax,yes"
  expect "{Date.from_day_number(read_letters(log, Office.parse(rules))[0].due)}" == due
}

test "a reply lists its recipients, each with an address" {
  found = replies(
    "id,sent,kind,to,subject,reference\nR1,2027-01-05,Form,Ann Lee <4 Elm St>; Bo Ray,Tax,N/A"
  )
  expect found[0].to.map(each => "{each.name}/{each.address}").join("|")
    == "Ann Lee/4 Elm St|Bo Ray/"
  expect found[0].mailing.kind == :form and found[0].reference is none
}

test "a letter that can't be read is refused with its line" {
  expect letter_problem("L1,2027-02-30,Al,Tax,")
    == "2: 'received' should be like 2027-01-31 or 2027-01-31 14:30, not '2027-02-30'"
  expect letter_problem("L1,2027-01-04,Al,Tax,\nl1,2027-01-04,Bo,Tax,")
    == "3: the id 'l1' is used twice"
  expect letter_problem(",2027-01-04,Al,Tax,") == "2: 'id' is blank"
  expect letter_problem("L1,2027-01-04,,Tax,") == "2: 'from' should name one person"
  expect letter_problem("L1,2027-01-04,?,Tax,") == "2: 'from' has no name in '?'"
  expect letter_problem("L1,2027-01-04,Al,Tax,memo")
    == "2: 'kind' should be letter, reminder or blank, not 'memo'"
  expect letter_problem("L1,9999-12-31,Al,Tax,")
    == "2: a deadline counted from 9999-12-31 would be after the year 9999"
  expect letter_problem("L1,2027-01-04").starts_with("2: ")
  expect letters("id,from,subject\n") fails BadRow {
    line: 1,
    problem: "there's no column 'received'",
  }
}

test "a reply that can't be read is refused with its line" {
  expect reply_problem("R1,2027-01-05,,Al,,Tax") == "2: 'kind' is blank"
  expect reply_problem("R1,2027-01-05,memo,Al,,Tax")
    == "2: 'kind' should be answer, form, copy or acknowledgment, not 'memo'"
  expect reply_problem("R1,2027-01-05,ack,;,,Tax") == "2: 'to' is blank"
  expect reply_problem("R1,2027-01-05,ack,Al <4 Elm; Dover>,,Tax")
    == "2: 'to' lacks a > at the end of 'Al <4 Elm'"
  expect reply_problem("R1,2027-01-05,form,Al; Bo,4 Elm St,Tax")
    == "2: 'to' names several people, but 'address' is for one"
}

test "a damaged log is read or refused, and never panics" (position: u8, inserted: Text) {
  var text = "id,received,from,subject,via\nL1,2027-01-04 09:00,Al <1 Elm>,letter of 4 May,Sen. Bo"
  text.insert(Int(position) % text.size, inserted)
  _ = letters(text) catch e { expect e.line >= 1 }
}

test "a time may follow a T, and a second legislator is refused and not dropped" {
  header = "id,received,from,subject,via\n"
  expect letters("{header}L1,2027-01-04T14:30,Al,Tax,")[0].received
    == time.parse("2027-01-04T14:30:00Z")
  expect letters("{header}L1,2027-01-04,Al,Tax,Sen. Ortiz; Rep. Fox") fails BadRow {
    line: 2,
    problem: "'via' should name one person at most",
  }
}

test "a reference or an address that says there's none is read as a blank one" {
  mark =
    each("-", "--", "—", "?", ".", "n/a", "N/A", "NA", "N.A.", "None", "(none)", "NULL", "Unknown")
  marked_letters = "id,received,from,address,subject,reference\nL1,2027-01-04,Al,MARK,Tax,MARK"
  marked_replies =
    "id,sent,kind,to,address,cc,subject,reference\nR1,2027-01-05,ack,Al;Bo,MARK,Cy <MARK>,Tax,MARK"
  expect letters(marked_letters.replace("MARK", mark))
    == letters(marked_letters.replace("MARK", ""))
  expect replies(marked_replies.replace("MARK", mark))
    == replies(marked_replies.replace("MARK", ""))
}

test "anything with a digit in it is a real reference" (before: Text, digit: u8) {
  reference = "{before}{digit}".replace("\"", "")
  found = letters("id,received,from,subject,reference\nL1,2027-01-04,Al,Tax,\"{reference}\"")
  expect found[0].reference is not none
}

test "a column is found though a no-break space follows its name" {
  found = letters("id,received,from,subject,via\u{a0}\nL1,2027-01-04,Al,Tax,Sen. Ortiz")
  expect found[0].forwarder?.name == "Sen. Ortiz"
}

fn decision_problem(rows: Str) -> Text {
  _ = read_decisions("date,decision,entry,with,note\n{rows}") catch e {
    return "{e.line}: {e.problem}"
  }

  "accepted"
}

test "a decision is read like a reply, with its line" {
  found =
    read_decisions("Entry; Date ;Decision\nL1;2027-01-04;Checked\n\nL2;2027-01-04 09:30;checked")
  expect found.map(each => "{each.line} {each.entry} {each.date}").join(", ")
    == "2 L1 2027-01-04T23:59:59.999Z, 4 L2 2027-01-04T09:30:00.000Z"
}

test "a decision that can't be read is refused with its line" {
  expect decision_problem("2027-01-32,checked,L1,,")
    == "2: 'date' should be like 2027-01-31 or 2027-01-31 14:30, not '2027-01-32'"
  expect decision_problem("2027-01-04,checked,,,") == "2: 'entry' is blank"
  expect decision_problem("2027-01-04,{each("pair", "unpair", "join", "name")},L1,,")
    == "2: 'with' is blank"
  expect decision_problem("2027-01-04,name,Al,?,") == "2: 'with' has no name in '?'"
  expect decision_problem("2027-01-04,name,Al,Bo; Cy,") == "2: 'with' should name one person"
  expect decision_problem("2027-01-04,,L1,,") == "2: 'decision' is blank"
  expect decision_problem("2027-01-04,ignore,L1,,").starts_with("2: 'decision' should be ")
  expect read_decisions("date,entry\n") fails BadRow { line: 1, .. }
}

test "a decisions file needs no `with` column" {
  decisions = read_decisions("date,decision,entry,note\n2027-01-05,close,L1,withdrawn\n")
  expect decisions.map(each => each.action) == [Action.close("withdrawn")]
}
