// Mail for generated tests. There are few people, subjects and days, so that they often collide.
import random { Rng }

pub table Who | logged: Str  | first: Str | surname: Str | address: Str {
  ann         | "Ann Lee"    | "Ann"      | "Lee"        | "4 Elm St"
  namesake    | "Ann Lee"    | "Ann"      | "Lee"        | "9 Oak Rd"
  either_ann  | "Ann Lee"    | "Ann"      | "Lee"        | ""
  ann_or_al   | "A. Lee"     | "A"        | "Lee"        | "4 Elm St"
  al          | "Al Lee"     | "Al"       | "Lee"        | "4 Elm St"
  bo          | "Bo Ray"     | "Bo"       | "Ray"        | ""
  ortiz       | "Sen. Ortiz" | ""         | "Ortiz"      | ""
  kim         | "Jo Kim"     | "Jo"       | "Kim"        | ""
}

pub type Legislator = Who where it is :ortiz | :kim
pub type Named = Who where it is :either_ann | :al | :bo

pub table Subject | logged: Str {
  tax             | "tax"
  refund          | "tax refund"
  appeal          | "tax appeal"
  rent            | "rent"
  blank           | ""
}

pub table Questions | logged: Str {
  unlisted          | ""
  why               | "why"
  when              | "when"
  both              | "why;when"
}

pub table Hour | logged: Str {
  unlogged     | ""
  morning      | " 09:00"
  evening      | " 17:30"
}

pub type Day = Int where 4 <= it <= 13  // of January 2027, whose 9th and 10th were a weekend
type Row = Int where 0 <= it <= 3
pub type Cited = nothing | letter(Row) | reply(Row) | first_case | second_case
pub type Kind = ack | answer | form | resent

pub data Incoming {
  day: Day,
  hour: Hour,
  from: Who,
  via: Legislator?,
  subject: Subject,
  questions: Questions,
  is_reminder: Bool,
  cites: Cited,
  is_urgent: Bool = false,
}

pub data Outgoing {
  day: Day,
  hour: Hour,
  kind: Kind,
  to: Who,
  also_to: Who?,
  cc: Who?,
  named: Named?,  // in the subject
  subject: Subject,
  answers: Questions,
  cites: Cited,
}

pub data Mail { letters: List<Incoming>, replies: List<Outgoing> }

pub const rules = `{"answer_days": 6, "forwarded_days": 3, "urgent_days": 4, "copy_days": 2, "holidays": ["2027-01-12"], "cutoff": "17:00"}`

pub fn letter_id(row: Int) -> Text { "L{row.zero_pad(3)}" }
pub fn reply_id(row: Int) -> Text { "R{row.zero_pad(3)}" }

pub fn Cited.logged(self) -> Text {
  match self {
    :nothing => ""
    :letter(row) => letter_id(row)
    :reply(row) => reply_id(row)
    :first_case => "C1"
    :second_case => "C2"
  }
}

pub fn Questions.items(self) -> List<Text> {
  @logged.split(';').map(item => "{item}").filter(item => not item.is_empty())
}

fn entry(who: Who) -> Text { "{who.logged} <{who.address}>" }

pub fn Mail.letters_csv(self) -> Text {
  var text = "id,received,from,via,subject,questions,kind,reference,urgent\n"
  for row, each in @letters {
    text.add("{letter_id(row)},2027-01-{each.day.zero_pad(2)}{each.hour.logged},")
    text.add("{entry(each.from)},{each.via?.logged else ""},{each.subject.logged},")
    text.add("{each.questions.logged},{if each.is_reminder { "reminder" } else { "letter" }},")
    text.add("{each.cites.logged()},{if each.is_urgent { "yes" } else { "" }}\n")
  }

  text
}

pub fn Outgoing.addressees(self) -> List<Who> {
  if @also_to is some(second) { [@to, second] } else { [@to] }
}

pub fn Outgoing.subject_line(self) -> Text { "{@named?.logged else ""} {@subject.logged}".trim() }

pub fn Mail.replies_csv(self) -> Text {
  var text = "id,sent,kind,to,cc,subject,answers,reference\n"
  for row, each in @replies {
    text.add("{reply_id(row)},2027-01-{each.day.zero_pad(2)}{each.hour.logged},")
    text.add("{if each.kind == :resent { "copy" } else { each.kind.name }},")
    text.add("{each.addressees().map(who => entry(who)).join(";")},")
    text.add("{each.cc.map(who => entry(who)) else ""},{each.subject_line()},")
    text.add("{each.answers.logged},{each.cites.logged()}\n")
  }

  text
}

fn pick<T: Copy>(edit rng: Rng, items: [T]) -> T { items[rng.below(items.size)] }

fn draw_citation(edit rng: Rng) -> Cited {
  if rng.chance(0.65) { return :nothing }
  row = rng.between(0, 3)
  pick(edit rng, [Cited.letter(row), :reply(row), :reply(row), :first_case, :second_case])
}

// Draws mail among three people and two subjects, where far more fits than in generated lists.
pub fn busy_mail(seed: u64, size: Int) -> Mail {
  var rng = random.new(seed), mail = Mail { letters: [], replies: [] }
  people = List.filled_by(3, _ => pick(edit rng, Who.all))
  subjects = List.filled_by(2, _ => pick(edit rng, Subject.all))
  legislators: List<Legislator> = [:ortiz, :ortiz, :kim]
  for _ in 0..size {
    mail.letters.push(Incoming {
      day: rng.between(4, 11),
      hour: pick(edit rng, Hour.all),
      from: pick(edit rng, people),
      via: if rng.chance(0.4) { pick(edit rng, legislators) } else { none },
      subject: pick(edit rng, subjects),
      questions: if rng.chance(0.4) { pick(edit rng, Questions.all) } else { :unlisted },
      is_reminder: rng.chance(0.25),
      cites: draw_citation(edit rng),
    })
  }

  recipients: List<Who> = people + people + [:ortiz, :ortiz, :ortiz, :kim]
  names: List<Named> = [:either_ann, :either_ann, :al, :bo]
  for _ in 0..size {
    mail.replies.push(Outgoing {
      day: rng.between(5, 13),
      hour: pick(edit rng, Hour.all),
      kind: pick(edit rng, Kind.all),
      to: pick(edit rng, recipients),
      also_to: if rng.chance(0.25) { pick(edit rng, recipients) } else { none },
      cc: if rng.chance(0.3) { pick(edit rng, recipients) } else { none },
      named: if rng.chance(0.3) { pick(edit rng, names) } else { none },
      subject: pick(edit rng, subjects),
      answers: if rng.chance(0.3) { pick(edit rng, Questions.all) } else { :unlisted },
      cites: draw_citation(edit rng),
    })
  }

  for edit letter in mail.letters { letter.is_urgent = rng.chance(0.15) }
  mail
}

// Drawn rows of the decisions file, which name the logs' rows by their positions.
pub type Order =
  | pair(reply: Int, letter: Int)
  | pair_copy(reply: Int, original: Int)
  | unpair(reply: Int, letter: Int)
  | join(one: Int, other: Int)
  | separate(letter: Int)
  | close(letter: Int)
  | check_letter(letter: Int)
  | check_reply(reply: Int, person: Who?)

pub data Decided { line: Int, day: Day, hour: Hour, order: Order }

// Returns the cells of `decision`, `entry` and `with`.
pub fn Decided.cells(self) -> (Text, Text, Text) {
  match @order {
    :pair(reply, letter) => ("pair", reply_id(reply), letter_id(letter))
    :pair_copy(reply, original) => ("pair", reply_id(reply), reply_id(original))
    :unpair(reply, letter) => ("unpair", reply_id(reply), letter_id(letter))
    :join(one, other) => ("join", letter_id(one), letter_id(other))
    :separate(letter) => ("separate", letter_id(letter), "")
    :close(letter) => ("close", letter_id(letter), "")
    :check_letter(letter) => ("checked", letter_id(letter), "")
    :check_reply(reply, person) => ("checked", reply_id(reply), person?.logged else "")
  }
}

pub fn decisions_csv(decided: [Decided]) -> Text {
  var text = "date,decision,entry,with,note\n"
  for each in decided {
    (word, entry, other) = each.cells()
    text.add(
      "2027-01-{each.day.zero_pad(2)}{each.hour.logged},{word},{entry},{other},n{each.line}\n"
    )
  }

  text
}

// Draws decisions on busy mail. Most are dated late enough to cover it, and many share a reply.
pub fn busy_decisions(seed: u64, mail: Mail) -> List<Decided> {
  var rng = random.new(seed + 1), reply = 0
  size = mail.letters.size
  copies = List.filled_by(size, at => at).filter(at => mail.replies[at].kind == :resent)
  List.filled_by(rng.between(1, 2 * size), at => {
    if rng.chance(0.5) { reply = rng.below(size) }
    if rng.chance(0.2) and not copies.is_empty() { reply = pick(edit rng, copies) }
    (letter, other) = (rng.below(size), rng.below(size))
    orders: List<Order> = [
      :pair(reply, letter),
      :pair(reply, letter),
      :pair_copy(reply, other),
      :pair_copy(reply, other),
      :unpair(reply, letter),
      :join(letter, other),
      :separate(letter),
      :close(letter),
      :check_letter(letter),
      :check_reply(reply, if rng.chance(0.5) { mail.replies[other].to } else { none }),
    ]
    order = pick(edit rng, orders)
    day = rng.between(if order is :close(_) or rng.chance(0.2) { 5 } else { 12 }, 13)
    Decided { line: at + 2, day, hour: pick(edit rng, Hour.all), order }
  })
}
