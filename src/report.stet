// Puts a docket into words.
import csv
import time { Date, DayNumber }
import unicode
import ./calendar { Calendar }
import ./decisions { Reason }
import ./docket { Docket, Doubt }
import ./mail { Letter }
import ./matter { Matter }
import ./office { Office }
import ./owed { Debt }

type Row = List<Text>
pub type Table { title: Text, columns: Row, rows: List<Row> }

pub fn Table.as_text(self) -> Text {
  if @rows.is_empty() { return "{@title}: none\n" }
  "{@title}: {@rows.size.with_commas()}\n" + unicode.format_table([@columns] + @rows, [])
}

// Subjects come from the public, so none may run as a formula in a spreadsheet.
pub fn Table.as_csv(self) -> Text {
  var writer = csv.Writer.for_people(',')
  writer.write_row(@columns)
  for row in @rows { writer.write_row(row) }
  writer.take_text()
}

fn status(calendar: Calendar, due: DayNumber, today: DayNumber) -> Text {
  if due == today { return "due today" }
  if due > today { return "{calendar.count_between(today, due)} left" }

  // On the Saturday after a Friday's deadline, no working day has been lost yet.
  days_late = calendar.count_between(due, today)
  if days_late == 0 { "late" } else { "{days_late} late" }
}

// Whether the row gives the debt's deadline, its matter, whom it's owed to and what it is.
spec fn shows(row: Row, matter: Matter, debt: Debt) -> Bool {
  first = matter.entries.first()?.letter else return false
  row.size == 6
    and Date.parse(row[0]) == Date.from_day_number(debt.due)
    and row[2] == first.id
    and row[3] == (if debt.party is :forwarder(person) { person.name } else { first.writer.name })
    and match debt.item {
      :answer(question, is_urgent) => row[5]
        == (if is_urgent { "urgent answer: " } else { "answer: " })
          + (if question.is_empty() { "(no subject)" } else { question[..] })
      :copy_of(answer) => row[5] == "copy of " + answer.id
        or ("copy of " + answer.id + ", about ").is_prefix_of(row[5])
    }
}

fn debt_row(matter: Matter, debt: Debt, calendar: Calendar, today: Date) -> Row {
  claim shows(result, matter, debt)

  // A later letter may give a new address, or the only one.
  writer = matter.first_letter().writer
  located = matter.entries.last_where(entry => not entry.letter.writer.address.is_empty())
  (name, address) = match debt.party {
    :writer => (writer.name, located?.letter.writer.address else writer.address)
    :forwarder(person) => (person.name, person.address)
  }

  item: Text = match debt.item {
    :answer(question, is_urgent) => {
      label = if is_urgent { "urgent answer" } else { "answer" }
      "{label}: {if question.is_empty() { "(no subject)" } else { question }}"
    }
    :copy_of(answer) if debt.party == :writer => "copy of {answer.id}"
    :copy_of(answer) => "copy of {answer.id}, about {writer.name}"
  }

  due = "{Date.from_day_number(debt.due)}"
  [
    due,
    status(calendar, debt.due, today.day_number()),
    matter.first_letter().id,
    name,
    address,
    item,
  ]
}

// Lists every unanswered question and every copy that's owed, with the earliest deadline first.
pub fn waiting(docket: Docket, office: Office, today: Date) -> Table {
  // It has one row for each debt, in their order.
  claim if succeeds {
    owed.in_all(docket.matters, office) returns debts
      and result.rows.size == debts.size
      and every at, each in debts { shows(result.rows[at], docket.matters[each.0], each.1) }
  }

  debts = owed.in_all(docket.matters, office)
  Table {
    title: "Answers and copies owed on {today}",
    columns: ["Due", "Working days", "Matter", "Owed to", "Address", "What"],
    rows: debts.map(((at, debt)) => debt_row(docket.matters[at], debt, office.calendar, today)),
  }
}

fn explain(doubt: Doubt, matters: Str) -> Text {
  match doubt.concern {
    :letter_fits_several => "letter kept apart, since it fits several matters: {matters}"
    :letter_may_belong => "letter kept apart, but it may belong with {matters}"
    :reminder_of_nothing => "reminder with no earlier letter, so its real deadline may be sooner"
    :reply_fits_several => "reply not paired, since it fits several matters: {matters}"
    :reply_fits_several_people =>
      "reply not paired, since the name fits several legislators in {matters}"
    :reply_fits_several_answers =>
      "reply not paired, since it may be a copy of several answers: {doubt.answers.join(", ")}"
    :reply_may_belong => "reply not paired, but it may belong with {matters}"
    :reply_to_nothing => "reply fits no letter that had arrived when it was sent"
    :reply_settles_nothing => "reply paired with {matters}, where it settles nothing"
  }
}

table why_not(reason: Reason) -> Str {
  :no_such_entry  => "no such entry"
  :names_dont_fit => "the names don't fit"
  :too_early      => "the reply was sent too early"
}

pub fn doubts(docket: Docket) -> Table {
  // Each doubt that's still open has a row, with its entry and its person. So has each refusal.
  claim result.rows.size == docket.open_doubts().size + docket.refusals.size
  claim every at, doubt in docket.open_doubts() {
    result.rows[at].size == 3
      and result.rows[at][0] == doubt.id
      and result.rows[at][1] == doubt.person
  }

  var rows = List<Row>()
  for doubt in docket.open_doubts() {
    named = doubt.matters.last_items(5)  // A legislator may have forwarded thousands.
    var matters = named.map(at => docket.matters[at].first_letter().id).join(", ")
    if named.size < doubt.matters.size {
      matters.add(" and {doubt.matters.size - named.size} more")
    }

    rows.push([doubt.id, doubt.person, explain(doubt, matters)])
  }

  for each in docket.refusals {
    rows.push([each.entry, "", "decision on line {each.line} not applied: {why_not(each.reason)}"])
  }

  Table { title: "Entries to check", columns: ["Entry", "Person", "Doubt"], rows }
}

fn role(letter: Letter) -> Text {
  kind: Text = if letter.is_reminder { "reminder" } else { "letter" }
  if letter.forwarder is some(person) { "{kind} via {person.name}" } else { kind }
}

// The table says "closed" both for a settled matter and, with a note, for one that a clerk closed.
fn state(matter: Matter) -> Text {
  if matter.closing is some(closing) { return "closed: {closing.note}" }
  if matter.is_settled() { return "closed" }
  if matter.is_answered() { return "copy owed" }
  if matter.questions.any(question => question.answer is not none) { return "partly answered" }
  if matter.replies.any(reply => reply.kind == :acknowledgment) {
    "acknowledged"
  } else {
    "unanswered"
  }
}

// Lists every letter under its matter, so that a clerk can check the grouping and the pairing.
pub fn matters(docket: Docket) -> Table {
  var rows = List<Row>()
  for matter in docket.matters {
    matter_state = state(matter)
    for entry in matter.entries {
      letter = entry.letter
      replies = Set.of(entry.waits.filter_map(wait => wait.ended_by?.id)).keys()
      rows.push([
        matter.first_letter().id,
        matter_state,
        letter.id,
        "{time.date(letter.received)}",
        letter.writer.name,
        role(letter),
        replies.join(", "),
        letter.subject.text,
      ])
    }
  }

  Table {
    title: "Letters in {docket.matters.size.with_noun("matter", "matters")}",
    columns: ["Matter", "State", "Letter", "Received", "From", "Kind", "Answered by", "Subject"],
    rows,
  }
}
