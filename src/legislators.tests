// Draws mail to legislators. The tests know whom each reply is about, and the program has to tell.
import ./docket { Docket }
import ./mail { ReplyKind }
import ./matter { Matter }
import ./samples { docket_of }

// Their names overlap, and a subject doesn't always give one as it was logged.
table Writer | logged: Str               | in_subject: Str {
  ann_lee    | "Ann Lee <4 Elm St>"      | "Ann Lee"
  mary_ann   | "Mary Ann Lee <5 Elm St>" | "Mrs Mary Ann Lee"
  c_lee      | "C. Lee <6 Elm St>"       | "C. Lee"
  ann_ray    | "Ann Ray <7 Elm St>"      | "ANN RAY"
  bo_ray     | "Bo James Ray <8 Elm St>" | "Bo Ray"
  an_wu      | "An Wu <9 Elm St>"        | "An Wu's case"
}

table Via | logged: Str {
  direct  | ""
  ortiz   | "Sen. Ortiz"
  kim     | "Jo Kim"
}

table Subject | logged: Str {
  delay       | "Pension delay"
  late        | "Late pension payments"
}

type Place = subject | to | cc
type Day = Int where 4 <= it <= 7  // of January 2027

data Written { day: Day, via: Via, subject: Subject }
data Sent { day: Day, kind: ReplyKind, subject: Subject, people: List<(Writer, Place)> }

fn letter_row(id: Str, writer: Writer, letter: Written) -> Text {
  "{id},0{letter.day},{writer.logged},{letter.subject.logged},{letter.via.logged}"
}

fn Sent.at(self, place: Place) -> List<Writer> {
  Writer.all.filter(each => @people.has((each, place)))
}

fn Sent.row(self, id: Str, legislators: Str, copied: Str = "") -> Text {
  kind = if @kind == :copy_of_answer { "copy" } else { @kind.name }
  names = @at(:subject).map(writer => writer.in_subject).join(" / ")
  to = @at(:to).map(writer => writer.logged).join(";")
  cc = @at(:cc).map(writer => writer.logged).join(";")
  "{id},0{@day},{kind},{legislators};{to},{names}: {@subject.logged},{cc};{copied}"
}

fn Sent.is_about(self, writer: Writer) -> Bool {
  @people.any(((each, place)) => each == writer and (place == :subject or @kind != :form))
}

// Everyone also writes directly after the last reply, which makes them all constituents.
fn later_letters() -> List<Text> {
  Writer.all.map(writer => "{writer.name},11,{writer.logged},Parking permit")
}

fn is_by(matter: Matter, writer: Writer) -> Bool {
  writer.logged.starts_with("{matter.first_letter().writer.name} <")
}

fn has_reply(matter: Matter, id: Str) -> Bool { matter.replies.any(reply => reply.id == id) }

test "writing to legislators about some constituents never touches another's matter" (
  letters: List<(Writer, Written)>,
  replies: List<Sent>,
) {
  came = List.filled_by(letters.size, at => letter_row("L{at}", letters[at].0, letters[at].1))
  went = List.filled_by(replies.size, at => replies[at].row("R{at}", "Senator Ortiz; Jo Kim"))
  docket = docket_of(came + later_letters(), went)
  for at, sent in replies {
    id = "R{at}"
    paired = docket.matters.filter(matter => has_reply(matter, id))
    if paired.is_empty() {
      listed = docket.doubts.filter(doubt => doubt.id == id).map(doubt => "{doubt.person}")
      expect listed.has("Senator Ortiz") and listed.has("Jo Kim")
    }

    others = Writer.all.filter(writer => not sent.is_about(writer))
    if others.size == Writer.all.size { continue }
    for other in others {
      for matter in paired.filter(each => is_by(each, other)) {
        // Only a form that was sent to them can be here, and it has served no legislator.
        expect sent.at(:to).has(other) or sent.at(:cc).has(other)
        waits = matter.entries.flat_map(entry => entry.waits)
        expect waits.all(wait => wait.party == :writer or wait.ended_by?.id != id)
      }
    }
  }
}

test "a reply about one constituent is paired with their matter, or else shown for checking" (
  letters: [Written; 6],
  day: Day,
  kind: ReplyKind,
  subject: Subject,
  writer: Writer,
  place: Place,
) {
  sent = Sent {
    day,
    kind,
    subject,
    people: [(writer, if kind == :form { :subject } else { place })],
  }

  rows = Writer.all.map(each => letter_row("L{Int(each)}", each, letters[Int(each)]))
  docket = docket_of(rows + later_letters(), [sent.row("R", "Senator Ortiz")])

  letter = letters[Int(writer)]
  was_forwarded = letter.via == :ortiz and letter.day <= day
  doubts = docket.doubts.filter(doubt => doubt.person == "Senator Ortiz").map(doubt => {
    ids = doubt.matters.map(at => docket.matters[at].first_letter().id)
    "{doubt.concern.name}({ids.join(", ")})"
  })

  if was_forwarded and letter.subject == subject {
    paired = docket.matters.filter(matter => has_reply(matter, "R"))
    expect paired.map(matter => "{matter.first_letter().id}") == ["L{Int(writer)}"]
    expect doubts.is_empty()
  } else if was_forwarded {
    expect doubts == ["reply_may_belong(L{Int(writer)})"]
  } else {
    expect doubts == ["reply_to_nothing()"]
  }
}

// Either log may leave a title out.
table Legislator | wrote_as: Str | addressed_as: Str {
  titled         | "Sen. Ortiz"  | "Senator Ortiz"
  untitled       | "Jo Kim"      | "Jo Kim"
  title_dropped  | "Rep. Di Fox" | "Di Fox"
  title_added    | "Di Fox"      | "Rep. Di Fox"
}

fn matter_with(docket: Docket, id: Str) -> Matter {
  docket.matters.first_where(each => each.first_letter().id == id) else panic("it opened one")
}

test "a reply about constituents reaches a legislator's own letter only if one points to the other" (
  letters: [Written; 6],
  sent: Sent,
  legislator: Legislator,
  named: Writer?,
  is_copied: Bool,
  is_cited: Bool,
) {
  // The last of these makes Jo Kim a legislator.
  others = Writer.all.map(each => letter_row("L{Int(each)}", each, letters[Int(each)]))
    + later_letters()
    + ["K,11,Ed Novak,Wolves,Jo Kim"]
  own = "OWN,04,{legislator.wrote_as},{named?.in_subject else ""}: {sent.subject.logged}"
  name = legislator.addressed_as
  row = if is_copied { sent.row("R", "Legal Office", name) } else { sent.row("R", name) }
  reply = "{row},,{if is_cited { "OWN" } else { "" }}"
  docket = docket_of(others + [own], [reply])

  is_reached = has_reply(matter_with(docket, "OWN"), "R")
  in_subject = sent.at(:subject)
  fits = is_cited or in_subject.is_empty() or named is none or in_subject.any(each => each == named)
  about = Writer.all.filter(writer => sent.is_about(writer))
  if is_cited or about.is_empty() or about.any(each => each == named) {
    expect is_reached or not fits
    return
  }

  expect not is_reached
  unwritten = docket_of(others, [reply])
  for matter in unwritten.matters {
    expect matter_with(docket, matter.first_letter().id) == matter
  }

  is_paired = unwritten.matters.any(
    matter => has_reply(matter, "R")
      and about.any(writer => is_by(matter, writer))
      and matter.first_letter().forwarder?.name == legislator.wrote_as
  )
  doubts = docket.doubts.filter(doubt => doubt.person == name)
  if fits and not is_paired {
    [doubt] = doubts else panic("there's one row under their name")
    expect doubt.concern == :reply_may_belong and doubt.matters.is_sorted()
    expect doubt.matters.any(at => docket.matters[at].first_letter().id == "OWN")
  } else if fits {
    expect doubts.is_empty()
  }
}

// How far a forwarded matter has got.
type Progress = unanswered | writer_answered | both_answered | closed_by_clerk

// Each letter is forwarded by Sen. Ortiz, and then gets as far as its progress says. The reply R
// comes last.
fn after_progress(letters: [(Str, Str, Progress)], number: Str, reply: Str) -> Docket {
  var rows = List<Text>(), replies: List<Text> = ["R,08,{reply}"], decided = List<Text>()
  for at, (writer, subject, progress) in letters {
    rows.push("L{at},04,{writer},{subject},Sen. Ortiz,,{number}")
    match progress {
      :unanswered => {}
      :writer_answered => replies.push("R{at},05,answer,{writer},{subject},,,L{at}")
      :both_answered => replies.push("R{at},05,answer,{writer},{subject},Sen. Ortiz,,L{at}")
      :closed_by_clerk => decided.push("05,close,L{at},,withdrawn")
    }
  }

  docket_of(rows, replies, decided)
}

fn matters_with_reply(docket: Docket) -> List<Text> {
  docket.matters
    .filter(matter => has_reply(matter, "R"))
    .map(matter => "{matter.first_letter().id}")
}

test "under one number, a reply on one of a constituent's subjects touches none of the others" (
  writer: Writer,
  progress: [Progress; 3],
  is_named: Bool,
) {
  subjects = ["Parking permit", "Heating cut off", "Parking fine"]
  letters = List.filled_by(subjects.size, at => (writer.logged, subjects[at], progress[at]))
  name = if is_named { writer.in_subject } else { "" }
  for kind in ["answer", "form", "copy", "ack"] {
    for at, subject in subjects {
      reply = "{kind},Sen. Ortiz,{name}: {subject},,,AC-1"
      expect matters_with_reply(after_progress(letters, "AC-1", reply)) == ["L{at}"]
    }
  }
}

// The two Ann Lees are different people, and the last may be either.
table Constituent | logged: Str {
  ann             | "Ann Lee <4 Elm St>"
  namesake        | "Ann Lee <9 Oak Rd>"
  bo              | "Bo Ray"
  either_ann      | "Ann Lee"
}

table Addressing | cells: Str {
  bare           | "Sen. Ortiz,Tax,"
  named          | "Sen. Ortiz,Ann Lee: tax,"
  with_cc        | "Sen. Ortiz,Tax,Ann Lee"
  to_both        | "Ann Lee; Sen. Ortiz,Tax,"
}

test "whoever is still waiting, an answer to a legislator is never for a different constituent" (
  writers: [Constituent; 3],
  progress: Progress,
  addressing: Addressing,
  has_number: Bool,
) {
  subjects = ["Tax refund", "Tax appeal", "Tax code"]
  number = if has_number { "AC-1" } else { "" }
  var credited = Set<Constituent>()
  for waiting in 0..writers.size {
    letters = List.filled_by(
      writers.size,
      at => (
        writers[at].logged,
        subjects[at],
        if at == waiting { Progress.unanswered } else { progress },
      ),
    )
    reached =
      matters_with_reply(after_progress(letters, number, "answer,{addressing.cells},,{number}"))
    for at, writer in writers {
      if reached.has("L{at}") { credited.add(writer) }
    }
  }

  expect not (credited.has(:ann) and credited.has(:namesake))
  expect not (credited.has(:bo) and credited.size > 1)
}
