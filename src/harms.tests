// What must never happen to the people who write in, on drawn mail. These tests don't ask the plain
// clerk, who might share a mistake with the program.
import random
import ./docket { Docket }
import ./drawn { Decided, Hour, Incoming, Mail, Outgoing, Subject }
import ./matter { Matter, Question }
import ./office { Office }
import ./owed
import ./report
import ./samples { docket_of }

fn drawn_docket(mail: Mail, decided: [Decided] = []) -> Docket {
  samples.read_docket(
    mail.letters_csv(),
    mail.replies_csv(),
    drawn.decisions_csv(decided),
    Office.parse(drawn.rules),
  )
}

fn for_busy_mail(check: fn(Mail)) {
  for seed in 0..2000 { check(drawn.busy_mail(u64(seed), size: 2 + seed / 200)) }
}

fn Mail.reply_with_id(self, id: Str) -> Outgoing? {
  @replies.get(try (try id.strip_prefix("R")).to_int())
}

// Whether whoever holds this reply could have the answer to this question in their hands.
fn carries_answer(mail: Mail, id: Str, matter: Matter, question: Question) -> Bool {
  mailing = matter.replies.first_where(each => each.id == id) else return false
  reply = mail.reply_with_id(id) else panic("it was logged")
  cited = reply.cites.logged()
  is_named = reply.answers.items().has(question.wording.text)
  mailing.sent >= question.asked and match reply.kind {
    :ack => false
    :form => is_named or question.wording.text is not "why" | "when"
    :resent if cited != id and mail.reply_with_id(cited) is not none =>
      carries_answer(mail, cited, matter, question)
    :answer | :resent => is_named or reply.answers == :unlisted
  }
}

test "whatever ends a wait has the answer in it, or is a copy of something that has" {
  for_busy_mail(mail => {
    for matter in drawn_docket(mail).matters {
      for wait in matter.entries.flat_map(entry => entry.waits) {
        ending = wait.ended_by else continue
        expect carries_answer(mail, ending.id, matter, matter.questions[wait.question])
      }
    }
  })
}

test "a reply that cites a letter is in no matter but that letter's" {
  for_busy_mail(mail => {
    for matter in drawn_docket(mail).matters {
      for mailing in matter.replies {
        reply = mail.reply_with_id(mailing.id) else panic("it was logged")
        if reply.cites is :letter(row) and row < mail.letters.size {
          expect matter.entries.any(entry => entry.letter.id == drawn.letter_id(row))
        }
      }
    }
  })
}

type Shift = Int where 0 <= it <= 2
type CopySent = unsent | citing_letter | citing_answer
data Numbered { is_answered: Bool, copy_sent: CopySent }

test "logs that use the same numbers mix nobody up" (cases: [Numbered; 3], shift: Shift) {
  names = ["Ann Lee", "Bo Ray", "Cy Diaz"]
  var letters = List<Text>(), replies = List<Text>()
  for at, case in cases {
    answer = (at + shift) % 3
    letters.push("{at},04,{names[at]},Tax,Sen. Ortiz")
    if not case.is_answered { continue }
    replies.push("{answer},06,answer,{names[at]},Tax,,,{at}")
    if case.copy_sent == :unsent { continue }
    cited = if case.copy_sent == :citing_letter { at } else { answer }
    replies.push("9{at},07,copy,Sen. Ortiz,{names[at]}: tax,,,{cited}")
  }

  docket = docket_of(letters, replies)
  expect docket.doubts.is_empty()
  for at, case in cases {
    expect docket.matters[at].is_answered() == case.is_answered
    expect docket.matters[at].is_settled() == (case.is_answered and case.copy_sent != :unsent)
  }
}

table Senator  | logged: Str {
  surname_only | "Sen. Ortiz"
  initial      | "Senator M. Ortiz"
  at_capitol   | "Sen. Maria Ortiz <1 Capitol Sq>"
  at_home      | "Sen. Maria Ortiz <2 Main St>"
}

test "a legislator's own letters and their constituents' get the answers that are theirs" (
  wrote_as: Senator,
  forwarded_as: Senator,
  addressed_as: Senator,
  wrote_twice: Bool,
  cites_case: Bool,
) {
  var letters: List<Text> = [
    "L1,04,Ann Lee,Tax,{forwarded_as.logged},,C1",
    "L2,05,{wrote_as.logged},Tax refund",
  ]
  if wrote_twice { letters.push("L3,05,{addressed_as.logged},Tax appeal") }
  reference = if cites_case { "C1" } else { "" }
  docket = docket_of(letters, ["R1,07,answer,{addressed_as.logged},Tax,,,{reference}"])
  expect docket.matters[0].is_answered() == cites_case
  expect docket.matters[1].is_answered() == (not cites_case and not wrote_twice)
  is_told_by_address = addressed_as is :at_capitol | :at_home and addressed_as != wrote_as
  expect docket.doubts.any(doubt => doubt.id == "R1")
    == (not cites_case and wrote_twice and not is_told_by_address)
}

table Ortiz | logged: Str {
  maria     | "Sen. Maria Ortiz"
  juan      | "Sen. Juan Ortiz"
  either    | "Sen. Ortiz"
}

table Role | from: Str {
  for_al   | "Al"
  for_bo   | "Bo"
  own      | ""
}

table Sending | cells: Str {
  form        | "form,Sen. Ortiz,Tax"
  answer      | "answer,Sen. Ortiz,Tax"
  resent      | "copy,Sen. Ortiz,Tax,,,F1"
  form_cc     | "form,Al; Bo,Tax,Sen. Ortiz"
  answer_cc   | "answer,Al,Tax,Sen. Ortiz"
}

test "a reply with one legislator on it never ends the waits of two" (
  letters: [(Ortiz, Role); 3],
  sending: Sending,
  was_answered: Bool,
) {
  rows = List.filled_by(letters.size, at => {
    (who, role) = letters[at]
    if role == :own { "L{at},04,{who.logged},Tax" } else { "L{at},04,{role.from},Tax,{who.logged}" }
  })

  var replies: List<Text> = ["R1,06,{sending.cells}"], served = Set<Text>()
  if was_answered { replies.push("F1,05,form,Al; Bo,Tax") }
  for entry in docket_of(rows, replies).matters.flat_map(matter => matter.entries) {
    sender = entry.letter.forwarder else entry.letter.writer
    if entry.waits[0].ended_by?.id == "R1" { served.add(sender.name) }
  }

  expect not (served.has(Ortiz.maria.logged) and served.has(Ortiz.juan.logged))
}

table Address   | logged: Str {
  unlogged      | ""
  street        | "4 Elm St"
  dover         | "4 Elm Street Dover"
  dover_in_full | "4 Elm St Dover DE"
  boston        | "4 Elm St Boston"
  email         | "ann@example.org"
}

test "without a reference, people in two towns never share a matter or an answer" (
  addresses: [Address; 4],
  answered_at: Address,
) {
  letters =
    List.filled_by(addresses.size, at => "{at},0{4 + at},Ann Lee <{addresses[at].logged}>,Tax")
  docket = docket_of(letters, ["R1,11,answer,Ann Lee <{answered_at.logged}>,Tax"])
  for matter in docket.matters {
    var seen = matter.entries.map(entry => "{entry.letter.writer.address}")
    if matter.is_answered() { seen.push(answered_at.logged) }
    expect not (seen.any(each => each.contains("Dover"))
      and seen.any(each => each.contains("Boston")))
  }
}

table Cover | logged: Str {
  bare      | "Park closure"
  named     | "NAME: park closure"
  owned     | "NAME's letter on the park closure"
}

table Style | logged: Str {
  full      | "Ann SURNAME"
  titled    | "Mrs SURNAME"
  initial   | "J. SURNAME"
}

test "the writer's surname makes no difference, though it's a word of the subject" (
  style: Style,
  cover: Cover,
  is_forwarded: Bool,
  has_neighbor: Bool,
  is_to_writer: Bool,
  is_same_subject: Bool,
) {
  [plain, ambiguous] = ["Diaz", "Park"].map(surname => {
    name = style.logged.replace("SURNAME", surname)
    via = if is_forwarded { "Sen. Ortiz" } else { "" }
    var letters: List<Text> = ["L1,04,{name},{cover.logged.replace("NAME", name)},{via}"]
    if has_neighbor { letters.push("L2,05,Bo Ray,Park closure,Sen. Ortiz") }
    to: Text = if is_to_writer { name } else { "Sen. Ortiz" }
    subject = if is_same_subject { "Park closure" } else { "Road closure" }
    docket_of(letters, ["R1,06,answer,{to},{subject}"]).matters.map(each => each.is_answered())
  }) else panic("there are two")

  expect ambiguous == plain
}

table Heading | logged: Str {
  leading     | "NAME: TOPIC"
  trailing    | "TOPIC (NAME)"
  owned       | "NAME's letter on the TOPIC"
}

table Closure | logged: Str {
  park        | "park closure"
  road        | "road closure"
  any_closure | "closure"
  park_dates  | "park closure dates"
}

test "putting the writer's name in a reply's subject makes no difference to what it answers" (
  style: Style,
  heading: Heading,
  asked: Closure,
  answered: Closure,
  is_forwarded: Bool,
  is_to_writer: Bool,
  has_reminder: Bool,
) {
  name = style.logged.replace("SURNAME", "Park")
  via = if is_forwarded { "Sen. Ortiz" } else { "" }
  var letters: List<Text> = ["L1,04,{name} <4 Elm St>,{asked.logged},{via}"]
  if has_reminder { letters.push("L2,05,Park <4 Elm St>,Reminder") }
  to: Text = if is_to_writer { name } else { "Sen. Ortiz" }
  [named, bare] = [heading.logged, "TOPIC"].map(layout => {
    subject = layout.replace("NAME", name).replace("TOPIC", answered.logged)
    docket = docket_of(letters, ["R1,06,answer,{to},{subject}"])
    (docket.matters[0].is_answered(), docket.doubts.is_empty())
  }) else panic("there are two")

  expect named == bare
}

fn deadlines(mail: Mail) -> List<Int> {
  owed.in_all(drawn_docket(mail).matters, Office.parse(drawn.rules))
    .map(((_, debt)) => Int(debt.due))
}

test "leaving the times out of the logs gains the office no time" {
  for_busy_mail(mail => {
    [untimed, in_office_hours] = [Hour.unlogged, :morning].map(hour => deadlines(Mail {
      letters: mail.letters.map(letter => Incoming { ..letter, hour }),
      replies: mail.replies.map(reply => Outgoing { ..reply, hour }),
    })) else panic("there are two")

    expect untimed == in_office_hours
  })
}

test "without references, a matter never has letters on subjects with nothing in common" {
  for_busy_mail(mail => {
    letters = List.filled_by(mail.letters.size, at => Incoming {
      ..mail.letters[at],
      subject: Subject.all[at % Subject.all.size],
      cites: :nothing,
    })

    for matter in drawn_docket(Mail { ..mail, letters }).matters {
      subjects = matter.entries.map(entry => "{entry.letter.subject.text}")
      expect not (subjects.has("rent") and subjects.any(subject => subject.starts_with("tax")))
    }
  })
}

test "nor does a case number bring such letters together, in either log" {
  for_busy_mail(mail => {
    letters = List.filled_by(mail.letters.size, at => Incoming {
      ..mail.letters[at],
      subject: Subject.all[at % Subject.all.size],
      cites: if mail.letters[at].cites is :letter(_) { :nothing } else { :first_case },
    })

    replies = mail.replies.map(reply => Outgoing { ..reply, cites: :first_case })
    for matter in drawn_docket(Mail { letters, replies }).matters {
      subjects = matter.entries.map(entry => "{entry.letter.subject.text}")
      expect not (subjects.has("rent") and subjects.any(subject => subject.starts_with("tax")))
    }
  })
}

test "a plain letter's complaint is on the list, unless an earlier subject in its matter covers it" {
  for_busy_mail(mail => {
    letters = List.filled_by(mail.letters.size, at => Incoming {
      ..mail.letters[at],
      subject: Subject.all[at % Subject.all.size],
      questions: :unlisted,
    })

    for matter in drawn_docket(Mail { ..mail, letters }).matters {
      var earlier = List<Text>()
      for entry in matter.entries {
        letter = entry.letter
        subject = letter.subject.text
        if subject.is_empty() or (letter.is_reminder and letter != matter.first_letter()) {
          continue
        }

        is_asked = matter.questions.any(
          question => question.wording.text == subject
            and question.asked == letter.received
            and question.due <= letter.due
        )
        expect is_asked
          or earlier.any(other => other.starts_with(subject) or subject.starts_with(other))
        earlier.push(subject)
      }
    }
  })
}

data Link { is_reminder: Bool, is_forwarded: Bool }

test "one day's letters that cite each other make one matter, whatever their ids and kinds" (
  links: [Link; 3],
  seed: u64,
  is_loop: Bool,
) {
  var ids = ["L8", "L9", "L10"], rng = random.new(seed)
  rng.shuffle(edit ids)
  rows = List.filled_by(links.size, at => {
    prefix = if links[at].is_reminder { "Reminder: " } else { "" }
    via = if links[at].is_forwarded { "Sen. Ortiz" } else { "" }
    cited = if at > 0 { ids[at - 1] } else if is_loop { ids[1] } else { "" }
    "{ids[at]},04,Al,{prefix}{["Tax", "Rent", "Pension"][at]},{via},,{cited}"
  })

  expect docket_of(rows, []).matters.size == 1
}

// Who is sent a copy. Sen. Ortiz forwarded each question under another spelling.
table Reader | logged: Str     | waits_as: Str {
  writer     | "Al"            | "Al"
  ortiz      | "Senator Ortiz" | "Ortiz"
  hale       | "Rep. Hale"     | "Hale"
}

// None of these says which answer it's a copy of.
table Unlabelled | logged: Str {
  blank          | ""
  letter         | "L1"
  case_number    | "K7"
  own_id         | "C1"
}

// Returns the answers that each reader is still owed.
fn copies_owed(docket: Docket) -> List<List<Text>> {
  debts = owed.copies(docket.matters[0], Office.standard())
  Reader.all.map(reader => {
    var ids = Set<Text>()
    for debt in debts {
      name = if debt.party is :forwarder(person) { person.name } else { "Al" }
      if name.ends_with(reader.waits_as) and debt.item is :copy_of(answer) { ids.add(answer.id) }
    }

    ids.keys().sorted()
  })
}

// Al's two questions are answered by R2 and then R1, which go to Jo Kim and to those in `had`.
fn two_answers(had: [(Bool, Bool); 3], copies: [Text]) -> Docket {
  first = Reader.all.filter(reader => had[Int(reader)].0).map(reader => reader.logged)
  second = Reader.all.filter(reader => had[Int(reader)].1).map(reader => reader.logged)
  answers: List<Text> = [
    "R2,06,answer,Jo Kim,Tax,{first.join(";")},why",
    "R1,07,answer,Jo Kim,Tax,{second.join(";")},when",
  ]
  docket_of(
    [
      "L1,04,Al,Tax,Jo Kim,why;when",
      "L2,05,Al,Tax,Sen. Maria Ortiz,why",
      "L3,05,Al,Tax,Sen. Ortiz,when",
      "L4,05,Al,Tax,Rep. Hale,,K7",
    ],
    answers + copies,
  )
}

test "a copy that doesn't say what it's of serves just those who are owed one answer" (
  had: [(Bool, Bool); 3],
  sent_to: List<Reader>,
  reference: Unlabelled,
  is_mail_merge: Bool,
) {
  names = Set.of(sent_to).map(reader => "{reader.logged}")
  if names.is_empty() { return }
  lines: List<Text> = if is_mail_merge {
    names
  } else {
    [sent_to.map(each => each.logged).join(";")]
  }

  docket = two_answers(had, lines.map(to => "C1,08,copy,{to},Tax,,,{reference.logged}"))
  (before, after) = (copies_owed(two_answers(had, [])), copies_owed(docket))
  for at, reader in Reader.all {
    is_served = sent_to.has(reader) and before[at].size == 1
    expect after[at] == if is_served { [] } else { before[at] }
    if sent_to.has(reader) and before[at].size > 1 {
      // Another row of a mail merge may settle nothing, and that's listed under the writer.
      rows = docket.doubts.filter(
        doubt => doubt.person == reader.logged
          and not (is_mail_merge and doubt.concern == :reply_settles_nothing)
      )
      expect rows.map(doubt => doubt.answers.join(", ")) == ["R2, R1"]
    }
  }
}

test "nor does a copy of such a copy end anyone's wait for two answers" (
  had: [(Bool, Bool); 3],
  sent_to: [Reader; 2],
  is_mail_merge: Bool,
  then_to: Reader,
) {
  names = sent_to.map(reader => "{reader.logged}")
  lines: List<Text> = if is_mail_merge { names } else { [names.join(";")] }
  first = lines.map(to => "C1,08,copy,{to},Tax")
  before = copies_owed(two_answers(had, first))[Int(then_to)]
  after =
    copies_owed(two_answers(had, first + ["C2,11,copy,{then_to.logged},Tax,,,C1"]))[Int(then_to)]
  expect after.size >= before.size - 1
}

fn for_decided_mail(check: fn(Mail, [Decided])) {
  for seed in 0..2000 {
    mail = drawn.busy_mail(u64(seed), size: 2 + seed / 300)
    check(mail, drawn.busy_decisions(u64(seed), mail))
  }
}

fn applied(decided: [Decided], docket: Docket) -> List<Decided> {
  decided.filter(each => docket.refusals.all(refusal => refusal.line != each.line))
}

test "a letter that comes after all of the decisions is on the list, and its doubts are shown" {
  for_decided_mail((mail, decided) => {
    later = Incoming { ..mail.letters[0], day: 13, hour: :evening }
    replies = mail.replies.filter(reply => reply.day < 13)
    earlier = decided.map(each => Decided { ..each, day: min(each.day, 12) })
    docket = drawn_docket(Mail { letters: mail.letters + [later], replies }, earlier)
    id = drawn.letter_id(mail.letters.size)
    at = docket.matters.find_where(matter => matter.entries.any(entry => entry.letter.id == id))
    expect owed.in_all(docket.matters, Office.standard()).any(each => each.0 == at)
    expect docket.open_doubts().count(each => each.id == id)
      == docket.doubts.count(each => each.id == id)
  })
}

// Whether this reply is an answer or a form, or may be a copy of one.
fn may_have_answer(mail: Mail, decided: [Decided], id: Str, depth: Int) -> Bool {
  reply = mail.reply_with_id(id) else panic("it was logged")
  if reply.kind != :resent or depth == 0 { return reply.kind is :answer | :form }
  theirs = decided.map(each => each.cells()).filter(cells => cells.1 == id)
  paired = theirs.filter(cells => cells.0 == "pair").map(cells => cells.2)
  [cited, given] = [[reply.cites.logged()][..], paired].map(
    ids => ids.filter(other => other != id and mail.reply_with_id(other) is not none)
  ) else panic("there are two")

  is_unlabelled =
    cited.is_empty() and (given.is_empty() or theirs.any(cells => cells.0 == "unpair"))
  is_unlabelled or (cited + given).any(other => may_have_answer(mail, decided, other, depth - 1))
}

test "whatever is decided, only a closing or a real answer takes someone off the list" {
  for_decided_mail((mail, decided) => {
    docket = drawn_docket(mail, decided)
    (standing, debts) = (applied(decided, docket), owed.in_all(docket.matters, Office.standard()))
    for at, matter in docket.matters {
      is_closed = standing.any(
        each => each.cells().0 == "close"
          and matter.entries.any(entry => entry.letter.id == each.cells().1)
      )
      for entry in matter.entries {
        for wait in entry.waits {
          ending = wait.ended_by else {
            expect is_closed or debts.any(each => each.0 == at)
            continue
          }

          reply = mail.reply_with_id(ending.id) else panic("it was logged")
          person = if wait.party is :forwarder(via) { via } else { entry.letter.writer }
          recipients = reply.addressees() + if reply.cc is some(who) { [who] } else { [] }
          expect recipients.any(who => person.name.ends_with(who.surname))
          expect ending.sent >= entry.letter.received
          expect may_have_answer(mail, standing, ending.id, depth: mail.replies.size)
        }
      }
    }
  })
}

test "leaving out the decisions that weren't applied, or that only hide doubts, changes no matter" {
  for_decided_mail((mail, decided) => {
    docket = drawn_docket(mail, decided)
    rest = drawn_docket(mail, applied(decided, docket).filter(each => each.cells().0 != "checked"))
    expect rest.matters == docket.matters and rest.doubts == docket.doubts
    expect rest.refusals.is_empty()
    expect report.doubts(docket).as_text().count("not applied") == docket.refusals.size
  })
}

fn with_urgency(mail: Mail, row: Int, is_urgent: Bool) -> Mail {
  var letters = copy mail.letters
  letters[row].is_urgent = is_urgent
  Mail { ..mail, letters }
}

test "marking a letter urgent only brings its own matter's answers forward, and marks them" {
  office = Office.parse(drawn.rules)
  for_decided_mail((mail, decided) => {
    for row in 0..mail.letters.size {
      before = drawn_docket(with_urgency(mail, row, false), decided)
      after = drawn_docket(with_urgency(mail, row, true), decided)
      expect report.matters(after).as_csv() == report.matters(before).as_csv()
      expect report.doubts(after).as_csv() == report.doubts(before).as_csv()
      for at, matter in after.matters {
        expect matter.closing == before.matters[at].closing
        expect owed.copies(matter, office) == owed.copies(before.matters[at], office)
        (plain, hurried) = (owed.answers(before.matters[at]), owed.answers(matter))
        if not matter.entries.any(entry => entry.letter.id == drawn.letter_id(row)) {
          expect hurried == plain
        }

        expect hurried.size == plain.size
        for each, debt in plain {
          :answer(question, was_urgent) = debt.item else panic("it's an answer")
          expect hurried[each].item is :answer(same, is_urgent)
            and same == question
            and (is_urgent or not was_urgent)
          expect hurried[each].party == debt.party and hurried[each].due <= debt.due
        }
      }
    }
  })
}

test "whatever came before, an urgent letter leaves no answer in its matter unmarked or due later" {
  for_decided_mail((mail, decided) => {
    // It misses Wednesday's cutoff, so its four days end on the next Wednesday.
    last = Incoming { ..mail.letters[0], day: 13, hour: :evening, is_urgent: true }
    docket = drawn_docket(Mail { ..mail, letters: mail.letters + [last] }, decided)
    id = drawn.letter_id(mail.letters.size)
    matter = docket.matters.first_where(
      matter => matter.entries.any(entry => entry.letter.id == id)
    ) else panic("it was filed")
    for debt in owed.answers(matter) {
      expect debt.item is :answer(_, true) and samples.date(debt.due) <= "2027-01-20"
    }
  })
}
