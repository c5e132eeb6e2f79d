// Reads the two logs, and the clerk's decisions. A row that can't be read stops the run, since
// skipping it could hide someone who is waiting.
import csv
import time { Date, TimeOfDay }
import unicode
import ./decisions { Action, Decision, Renaming }
import ./mail { Letter, Mailing, Reference, Reply, ReplyKind, Wording }
import ./office { Duty, Office }
import ./person { Person }
import ./topic { Topic }
import ./words

pub data BadRow { line: Int, problem: Text }

fn bad_row(row: csv.Reader, problem: Str) -> BadRow { BadRow { line: row.line, problem } }

// An optional column that the log doesn't have reads as blank.
fn cell(row: csv.Reader, column: Str) -> Text { unicode.trim(row.get(column) else "") }

// Two rows that both say "n/a" have neither an address nor a case number in common.
fn means_blank(text: Str) -> Bool {
  words.of(text).join("") is "" | "na" | "none" | "null" | "unknown"
}

fn required_cell(row: csv.Reader, column: Str) -> Text {
  text = cell(row, column)
  if text.is_empty() { fail bad_row(row, "'{column}' is blank") }
  text
}

fn listed(row: csv.Reader, column: Str) -> List<Text> {
  text = cell(row, column)
  text.split(';').map(item => "{unicode.trim(item)}").filter(item => not item.is_empty())
}

fn for_each_row(text: Str, required: [Str], handle: fn(csv.Reader) fails BadRow) {
  {
    var row = csv.named_reader(text, csv.guess_separator(text.cut('\n').0))
    row.rename_columns(name => unicode.trim(name).lower_ascii())
    for column in required {
      if not row.names.has(column) { fail bad_row(row, "there's no column '{column}'") }
    }

    while row.next() {
      if not row.row.all(each => each.is_blank()) { handle(row) }
    }
  } catch csv.ParseError(e) {
    fail BadRow { line: e.line, problem: "{e.kind.message()}" }
  }
}

// Where a log gives no time, a day's letters go before its replies.
const start_of_day = TimeOfDay { hour: 0, minute: 0, second: 0, ms: 0 }
const end_of_day = TimeOfDay { hour: 23, minute: 59, second: 59, ms: 999 }

fn parse_moment(text: Str, usual_time: TimeOfDay) -> Moment? {
  (date_text, time_text) = if text.has('T') { text.cut('T') } else { text.cut(' ') }
  date = try Date.parse(date_text)
  date.at(if time_text is some(given) { try TimeOfDay.parse(given) } else { usual_time })
}

fn read_moment(row: csv.Reader, column: Str, usual_time: TimeOfDay) -> Moment {
  text = required_cell(row, column)
  parse_moment(text, usual_time)
    else fail bad_row(row, "'{column}' should be like 2027-01-31 or 2027-01-31 14:30, not '{text}'")
}

// Reads a cell such as "Ann Lee <4 Elm St>; Bo Ray". `address` is for a name that has none.
fn read_people(row: csv.Reader, column: Str, address: Str = "") -> List<Person> {
  entries = listed(row, column)
  if entries.size > 1 and not means_blank(address) {
    fail bad_row(row, "'{column}' names several people, but 'address' is for one")
  }

  var people = List<Person>()
  for entry in entries {
    (name, bracketed) = entry.cut('<')
    if bracketed is some(rest) and not rest.ends_with(">") {
      fail bad_row(row, "'{column}' lacks a > at the end of '{entry}'")
    }

    place = (bracketed else address).trim_suffix(">").trim()
    person = Person.parse(name.trim(), if means_blank(place) { "" } else { place })
      else fail bad_row(row, "'{column}' has no name in '{entry}'")
    people.push(person)
  }

  people
}

fn wording(text: Str, office: Office) -> Wording {
  Wording { text, topic: Topic(text, office.synonyms) }
}

fn read_reference(row: csv.Reader) -> Reference? {
  text = cell(row, "reference")
  if means_blank(text) { none } else { Reference(text) }
}

// Some logs repeat a row's own id as its reference.
fn is_own_id(reference: Reference?, row: csv.Reader) -> Bool {
  reference is some(cited) and cited == Reference(cell(row, "id"))
}

fn read_is_reminder(row: csv.Reader) -> Bool {
  kind = cell(row, "kind")
  match kind.lower_ascii() {
    "" => topic.announces_reminder(cell(row, "subject"))
    "letter" => false
    "reminder" => true
    else => fail bad_row(row, "'kind' should be letter, reminder or blank, not '{kind}'")
  }
}

fn read_is_urgent(row: csv.Reader) -> Bool {
  mark = cell(row, "urgent")
  match mark.lower_ascii() {
    "yes" => true
    "no" | "" => false
    else => fail bad_row(row, "'urgent' should be yes, no or blank, not '{mark}'")
  }
}

// A letter's own deadline counts from its arrival, and is the shorter one if it was forwarded. An
// urgent letter's is the sooner of that and the urgent one.
pub spec fn has_own_deadline(letter: Letter, office: Office) -> Bool {
  (came, due) = (letter.received, letter.due)
  usual: Duty = if letter.forwarder is none { :answer } else { :forwarded_answer }
  if not letter.is_urgent { return office.is_deadline(usual, came, due) }
  office.is_in_time(usual, came, due)
    and office.is_in_time(:urgent_answer, came, due)
    and (office.is_deadline(usual, came, due) or office.is_deadline(:urgent_answer, came, due))
}

fn read_letter(row: csv.Reader, office: Office) -> Letter {
  claim if succeeds { has_own_deadline(result, office) }

  received = read_moment(row, "received", start_of_day)
  [writer] = read_people(row, "from", cell(row, "address"))
    else fail bad_row(row, "'from' should name one person")
  forwarders = read_people(row, "via")
  if forwarders.size > 1 { fail bad_row(row, "'via' should name one person at most") }

  is_urgent = read_is_urgent(row)
  duty = office.duty_to_answer(is_forwarded: not forwarders.is_empty(), is_urgent: is_urgent)
  due = office.deadline(duty, received) catch e { fail bad_row(row, "{e}") }
  reference = read_reference(row)

  Letter {
    id: required_cell(row, "id"),
    received,
    due,
    writer,
    forwarder: forwarders.first(),
    subject: wording(cell(row, "subject"), office),
    questions: listed(row, "questions").map(text => wording(text, office)),
    reference: if is_own_id(reference, row) { none } else { reference },
    is_reminder: read_is_reminder(row),
    is_urgent,
  }
}

pub fn read_letters(text: Str, office: Office) -> List<Letter> {
  claim if succeeds {
    every letter in result { has_own_deadline(letter, office) }
  }

  var letters = List<Letter>(), ids = Set<Reference>()
  for_each_row(text, ["id", "received", "from", "subject"], row => {
    letter = read_letter(row, office)
    if not ids.add(Reference(letter.id)) { fail bad_row(row, "the id '{letter.id}' is used twice") }
    letters.push(letter)
  })

  letters
}

table reply_kind(word: Str) -> ReplyKind? {
  "answer" => :answer
  "form"   => :form
  "copy"   => :copy_of_answer
  "acknowledgment" or "acknowledgement" or "ack" => :acknowledgment
  else     => none
}

fn read_reply(row: csv.Reader, office: Office) -> Reply {
  // The kind is never guessed, since an acknowledgment taken for an answer would close its matter.
  kind_text = required_cell(row, "kind")
  kind = reply_kind(kind_text.lower_ascii()) else fail bad_row(
    row,
    "'kind' should be answer, form, copy or acknowledgment, not '{kind_text}'",
  )
  to = read_people(row, "to", cell(row, "address"))
  if to.is_empty() { fail bad_row(row, "'to' is blank") }
  reference = read_reference(row)
  cites_own_id = is_own_id(reference, row)

  Reply {
    mailing: Mailing {
      id: required_cell(row, "id"),
      sent: read_moment(row, "sent", end_of_day),
      earliest_sent: read_moment(row, "sent", start_of_day),
      kind,
    },
    to,
    cc: read_people(row, "cc"),
    subject: wording(cell(row, "subject"), office),
    answers: listed(row, "answers").map(text => wording(text, office)),
    reference,
    cites_own_id,
  }
}

// Rows may share an id, as when a mail merge logs a form reply once for each recipient.
pub fn read_replies(text: Str, office: Office) -> List<Reply> {
  var replies = List<Reply>()
  for_each_row(text, ["id", "sent", "kind", "to", "subject"], row => {
    replies.push(read_reply(row, office))
  })

  replies
}

fn read_action(row: csv.Reader) -> Action {
  word = required_cell(row, "decision")
  match word.lower_ascii() {
    "pair" => :pair(Reference(required_cell(row, "with")))
    "unpair" => :unpair(Reference(required_cell(row, "with")))
    "join" => :join(Reference(required_cell(row, "with")))
    "separate" => :separate
    "name" => {
      _ = required_cell(row, "with")
      [new_name] = read_people(row, "with") else fail bad_row(row, "'with' should name one person")
      :name(Renaming { old_name: Person.parse(cell(row, "entry")), new_name })
    }
    "close" => :close(required_cell(row, "note"))
    "checked" => :checked(if cell(row, "with").is_empty() { none } else { cell(row, "with") })
    else => fail bad_row(
      row,
      "'decision' should be pair, unpair, join, separate, name, close or checked, not '{word}'",
    )
  }
}

pub fn read_decisions(text: Str) -> List<Decision> {
  var decisions = List<Decision>()
  for_each_row(text, ["date", "decision", "entry"], row => {
    decisions.push(Decision {
      line: row.line,
      date: read_moment(row, "date", end_of_day),
      entry: required_cell(row, "entry"),
      action: read_action(row),
    })
  })

  decisions
}
