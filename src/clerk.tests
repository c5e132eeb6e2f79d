// A slow, plain clerk who follows README.md and NOTES.md, and shares no code with the program. It's
// told who and what each row means, so it has no text to parse and keeps no index.
import csv
import time { Date }
import ./docket { Docket }
import ./drawn { Hour, Incoming, Mail, Who }
import ./logs
import ./office { Office }
import ./report

fn is_working(day: Int) -> Bool { day % 7 is not 2 | 3 and day != 12 }

fn due_day(day: Int, is_after_cutoff: Bool, days: Int) -> Int {
  skipped = Int(is_after_cutoff or not is_working(day))
  List.filled_by(20, at => day + 1 + at).filter(each => is_working(each))[skipped + days - 1]
}

type Likeness = different | namesake | same_initial | same_name | same_address

fn names_fit(a: Who, b: Who) -> Bool {
  a.surname == b.surname and (a.first == b.first or a.first == "A" or b.first == "A")
}

fn likeness(person: Who, writer: [Who]) -> Likeness {
  if not writer.all(each => names_fit(person, each)) { return :different }
  if not person.address.is_empty() {
    if writer.any(each => each.address == person.address) { return :same_address }
    if writer.any(each => not each.address.is_empty()) { return :namesake }
  }

  if writer.any(each => each.first == person.first) { :same_name } else { :same_initial }
}

type Overlap = apart | blank | related | close | same

fn overlap(subject: Str, others: [Text]) -> Overlap {
  ours = subject.words().list()
  theirs = others.filter(other => not other.is_empty())
  if ours.is_empty() or theirs.is_empty() { return :blank }
  if theirs.any(other => other == subject) { return :same }
  common = theirs.map(
    other => (
      other.words().list().count(word => ours.has(word)),
      min(ours.size, other.words().count()),
    )
  )
  if common.all(((count, shorter)) => count == shorter) { return :close }
  if common.any(((count, shorter)) => 2 * count >= shorter) { :related } else { :apart }
}

data Filed { id: Text, letter: Incoming }
data Question { text: Text, due: Int }
data Matter { due: Int, letters: List<Filed> = [], questions: List<Question> = [] }

fn Matter.id(self) -> Text { @letters[0].id }
fn Matter.writer(self) -> List<Who> { @letters.map(each => each.letter.from) }

fn Matter.subjects(self) -> List<Text> {
  @letters
    .filter(each => each.id == @id() or not each.letter.is_reminder)
    .map(each => "{each.letter.subject.logged}")
}

fn Matter.add_letter(edit self, filed: Filed, due: Int) {
  letter = filed.letter
  if letter.via is not none {
    @due = min(@due, due)
    for edit question in @questions { question.due = min(question.due, due) }
  }

  var fresh =
    letter.questions.items().filter(text => not @questions.any(old_one => old_one.text == text))
  if @questions.is_empty() and fresh.is_empty() { fresh.push(letter.subject.logged) }
  for text in fresh {
    @questions.push(Question { text, due: if letter.is_reminder { @due } else { due } })
  }

  @letters.push(filed)
}

type Citation = elsewhere | nothing | number | letter

type Verdict = no | near | sure

fn verdict(citation: Citation, subject: Overlap, person: Likeness) -> Verdict {
  if person == :different { return :no }
  if citation == :letter or (citation == :number and person != :namesake) { return :sure }
  if citation == :number { return :near }
  if subject == :apart { return :no }
  fits = citation == :nothing and subject is :close | :same and person is :same_name | :same_address
  if fits { :sure } else { :near }
}

data Fit { matter: Int, verdict: Verdict, rank: List<Int> }
data Choice { best: List<Int>, near: List<Int> }

fn choose(fits: [Fit]) -> Choice {
  sure = fits.filter(fit => fit.verdict == :sure)
  Choice {
    best: sure.filter(fit => sure.all(other => other.rank <= fit.rank)).map(fit => fit.matter),
    near: fits.filter(fit => fit.verdict == :near).map(fit => fit.matter),
  }
}

data Clerk { letter_ids: List<Text>, matters: List<Matter> = [], doubts: List<Text> = [] }

fn Clerk.citation(self, matter: Matter, cited: Str) -> Citation {
  if cited.is_empty() { return :nothing }
  if matter.letters.any(each => each.id == cited) { return :letter }
  if matter.letters.any(each => each.letter.cites.logged() == cited) { return :number }
  first = matter.letters[0].letter.cites.logged()
  has_number = not first.is_empty() and not @letter_ids.has(first)
  if has_number or @letter_ids.has(cited) { :elsewhere } else { :nothing }
}

fn Clerk.names(self, matters: [Int]) -> Text {
  more: Text = if matters.size > 5 { " and {matters.size - 5} more" } else { "" }
  matters.last_items(5).map(at => @matters[at].id()).join(", ") + more
}

fn Clerk.letter_fit(self, at: Int, filed: Filed) -> Fit {
  (matter, letter) = (@matters[at], filed.letter)
  cited = letter.cites.logged()
  citation = @citation(matter, if cited == filed.id { "" } else { cited })
  subject = overlap(letter.subject.logged, matter.subjects())
  person = likeness(letter.from, matter.writer())
  outcome: Verdict = if citation == :letter or person == :different {
    verdict(citation, subject, person)
  } else if letter.is_reminder {
    verdict(citation, if subject == :blank { :close } else { subject }, person)
  } else if subject == :apart {
    :no
  } else if subject is :blank | :related {
    :near
  } else {
    verdict(citation, subject, person)
  }

  Fit { matter: at, verdict: outcome, rank: [Int(citation), Int(subject), Int(person)] }
}

fn Clerk.file_letter(edit self, filed: Filed) {
  letter = filed.letter
  due = due_day(letter.day, letter.hour == :evening, if letter.via is none { 6 } else { 3 })
  choice = choose(List.filled_by(@matters.size, at => @letter_fit(at, filed)))
  if choice.best is [only] { return @matters[only].add_letter(filed, due) }

  start = "{filed.id}|{letter.from.logged}|"
  if not choice.best.is_empty() {
    @doubts.push("{start}letter kept apart, since it fits several matters: {@names(choice.best)}")
  } else if not choice.near.is_empty() {
    @doubts.push("{start}letter kept apart, but it may belong with {@names(choice.near)}")
  } else if letter.is_reminder {
    @doubts.push("{start}reminder with no earlier letter, so its real deadline may be sooner")
  }

  var matter = Matter { due }
  matter.add_letter(filed, due)
  @matters.push(matter)
}

fn Matter.debts(self) -> List<Text> {
  address = @writer().last_where(each => not each.address.is_empty())?.address else ""
  @questions.map(question => {
    text: Text = if question.text.is_empty() { "(no subject)" } else { question.text }
    "2027-01-{question.due.zero_pad(2)}|{@id()}|{@writer()[0].logged}|{address}|answer: {text}"
  })
}

// The three tables, with each row's cells joined by bars, and the rows sorted.
pub data Tables { waiting: List<Text>, doubts: List<Text>, matters: List<Text> }

pub fn expected(mail: Mail) -> Tables {
  letters = List
    .filled_by(mail.letters.size, row => Filed {
      id: drawn.letter_id(row),
      letter: mail.letters[row],
    })
    .sorted_by(each => (each.letter.is_reminder, each.letter.via is not none))

  var clerk = Clerk { letter_ids: letters.map(each => each.id) }
  for day in 4..=13 {
    for hour in Hour.all {
      for each in letters {
        if each.letter.day == day and each.letter.hour == hour { clerk.file_letter(each) }
      }
    }
  }

  Tables {
    waiting: clerk.matters.flat_map(matter => matter.debts()).sorted(),
    doubts: clerk.doubts.sorted(),
    matters: clerk.matters
      .flat_map(matter => matter.letters.map(each => "{matter.id()}|{each.id}"))
      .sorted(),
  }
}

// Takes the program's three tables, as CSV.
pub fn printed(waiting: Str, doubts: Str, matters: Str) -> Tables {
  expect cells(waiting, [0]).is_sorted()
  Tables {
    waiting: cells(waiting, [0, 2, 3, 4, 5]).sorted(),
    doubts: cells(doubts, [0, 1, 2]).sorted(),
    matters: cells(matters, [0, 2]).sorted(),
  }
}

fn cells(text: Str, columns: [Int]) -> List<Text> {
  csv.rows(text, ',')[1..].map(row => columns.map(at => row[at]).join("|"))
}

fn actual(mail: Mail) -> Tables {
  office = Office.parse(drawn.rules)
  docket = Docket(logs.read_letters(mail.letters_csv(), office), [])
  printed(
    report.waiting(docket, office, Date { year: 2027, month: 1, day: 14 }).as_csv(),
    report.doubts(docket).as_csv(),
    report.matters(docket).as_csv(),
  )
}

// A failure shows the logs too.
fn check(mail: Mail) {
  logged = mail.letters_csv()
  expect (logged, actual(mail)) == (logged, expected(mail))
}

test "the program prints what the clerk would" (mail: Mail) { check(mail) }

test "and does so for busy mail" {
  for seed in 0..1500 { check(drawn.busy_mail(u64(seed), size: 2 + seed / 100)) }
}
