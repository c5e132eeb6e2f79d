// A slow, plain clerk who follows README.md and NOTES.md, and shares no code with the program. It's
// told who and what each row means, so it has no text to parse and keeps no index.
import csv
import random { Rng }
import time { Date }
import ./decisions { Decisions }
import ./docket { Docket }
import ./drawn { Decided, Hour, Incoming, Mail, Outgoing, Who }
import ./logs
import ./office { Office }
import ./report

fn is_working(day: Int) -> Bool { day % 7 is not 2 | 3 and day != 12 }

fn due_day(day: Int, is_after_cutoff: Bool, days: Int) -> Int {
  skipped = Int(is_after_cutoff or not is_working(day))
  List.filled_by(20, at => day + 1 + at).filter(each => is_working(each))[skipped + days - 1]
}

type Likeness = different | namesake | same_initial | same_name | same_address

fn names_fit(a: Who, b: Who) -> Bool {
  a.surname == b.surname and (a.first == b.first or a.first == "A" or b.first == "A")
}

fn likeness(person: Who, writer: [Who]) -> Likeness {
  if not writer.all(each => names_fit(person, each)) { return :different }
  if not person.address.is_empty() {
    if writer.any(each => each.address == person.address) { return :same_address }
    if writer.any(each => not each.address.is_empty()) { return :namesake }
  }

  if writer.any(each => each.first == person.first) { :same_name } else { :same_initial }
}

fn is_same_person(person: Who, writer: [Who]) -> Bool {
  likeness(person, writer) is :same_name | :same_address
}

type Overlap = apart | blank | related | close | same

fn overlap(subject: Str, others: [Text]) -> Overlap {
  ours = subject.words().list()
  theirs = others.filter(other => not other.is_empty())
  if ours.is_empty() or theirs.is_empty() { return :blank }
  if theirs.any(other => other == subject) { return :same }
  common = theirs.map(
    other => (
      other.words().list().count(word => ours.has(word)),
      min(ours.size, other.words().count()),
    )
  )
  if common.all(((count, shorter)) => count == shorter) { return :close }
  if common.any(((count, shorter)) => 2 * count >= shorter) { :related } else { :apart }
}

data Filed { id: Text, letter: Incoming }

data Sent {
  id: Text,
  reply: Outgoing,
  originals: List<Text> = [],  // what a decision makes it a copy of
  is_only_paired: Bool = false,
  covered: List<Bool> = [],
  is_unlabelled: Bool = false,
}

data Question { text: Text, is_subject: Bool, due: Int, is_urgent: Bool, answer: Sent? = none }

// A wait that hasn't ended. With no legislator, it's the writer's.
data Wait { legislator: Who?, question: Int, since: Incoming }

data Matter {
  due: Int,
  letters: List<Filed> = [],
  replies: List<Sent> = [],
  questions: List<Question> = [],
  waits: List<Wait> = [],
  note: Text? = none,  // why a decision closed it
}

fn Matter.id(self) -> Text { @letters[0].id }
fn Matter.writer(self) -> List<Who> { @letters.map(each => each.letter.from) }
fn Matter.is_answered(self) -> Bool { @questions.all(each => each.answer is not none) }
fn Matter.is_done(self) -> Bool { @note is not none or @is_answered() }
fn Matter.lacks(self, who: Who?) -> Bool { @waits.any(wait => wait.legislator == who) }
fn Matter.is_waiting(self, who: Who?) -> Bool { @note is none and @lacks(who) }

fn Matter.has_letter(self, row: Int) -> Bool {
  @letters.any(each => each.id == drawn.letter_id(row))
}

fn Matter.has_reply(self, row: Int) -> Bool { @replies.any(each => each.id == drawn.reply_id(row)) }
fn Matter.has_answer(self, id: Str) -> Bool { @questions.any(each => each.answer?.id == id) }

fn Matter.subjects(self) -> List<Text> {
  @letters
    .filter(each => each.id == @id() or not each.letter.is_reminder)
    .map(each => "{each.letter.subject.logged}")
}

// A reply's subject is read without the writer's name. No drawn letter has a name in its subject.
fn Matter.overlap_with(self, reply: Outgoing) -> Overlap {
  is_writers = @writer().any(who => reply.named?.logged == who.logged)
  overlap(if is_writers { "{reply.subject.logged}" } else { reply.subject_line() }, @subjects())
}

fn Matter.add_letter(edit self, filed: Filed, due: Int, is_joined: Bool = false) {
  letter = filed.letter
  is_new_subject = @letters.any(each => each.id == letter.cites.logged())
    and not letter.is_reminder
    and not is_joined
    and letter.subject != :blank
    and @subjects().all(other => overlap(letter.subject.logged, [other]) is not :close | :same)
  @note = none
  if letter.via is not none {
    @due = min(@due, due)
    for edit question in @questions { question.due = min(question.due, due) }
  }

  if letter.is_urgent {
    if due < @due { @due = due }
    for edit question in @questions {
      if question.answer is not none { continue }
      question.is_urgent = true
      if due < question.due { question.due = due }
    }
  }

  listed = letter.questions.items()
  via: Who? = letter.via.map(who => who)
  var chased = List<Text>()
  for at, question in @questions {
    if not listed.is_empty() and not listed.has(question.text) { continue }
    wants_copy =
      via is not none or (letter.is_reminder and (not listed.is_empty() or @is_answered()))
    if question.answer is not none and not wants_copy { continue }
    chased.push(question.text)
    @waits.push(Wait { legislator: via, question: at, since: letter })
  }

  @letters.push(filed)
  is_subject = listed.is_empty() and (chased.is_empty() or is_new_subject)
  fresh: List<Text> = if is_subject {
    [letter.subject.logged]
  } else {
    listed.filter(each => not chased.has(each))
  }

  for text in fresh {
    @waits.push(Wait { legislator: none, question: @questions.size, since: letter })
    for each in @letters {
      if each.letter.via is some(who) and (each == filed or each.letter.questions == :unlisted) {
        @waits.push(Wait { legislator: who, question: @questions.size, since: letter })
      }
    }

    @questions.push(Question {
      text,
      is_subject,
      due: if letter.is_reminder { @due } else { due },
      is_urgent: letter.is_urgent,
    })
  }
}

fn Matter.holds(self, id: Str, at: Int) -> Bool {
  if @has_answer(id) { return @questions[at].answer?.id == id }
  @replies.any(each => each.id == id and each.covered.get(at) == true)
}

fn Matter.has_unlabelled(self, id: Str) -> Bool {
  @replies.any(each => each.id == id and each.is_unlabelled)
}

fn Matter.is_covered(self, at: Int, sent: Sent) -> Bool {
  (question, reply) = (@questions[at], sent.reply)
  is_named = reply.answers.items().has(question.text)
  is_included = is_named or reply.answers == :unlisted
  cited = reply.cites.logged()
  match reply.kind {
    :ack => false
    :answer => is_included
    :form => is_named or question.is_subject
    :resent if not sent.originals.is_empty() =>
      sent.originals.any(id => @holds(id, at)) or (@holds(cited, at) and not @has_unlabelled(cited))
    :resent if @replies.any(each => each.id == cited) => @holds(cited, at)
    :resent => question.answer is not none and is_included
  }
}

// Whether it's a copy that doesn't say which answer it's of, or a copy of one.
fn Matter.is_unlabelled(self, sent: Sent) -> Bool {
  reply = sent.reply
  if reply.kind != :resent { return false }
  if not sent.originals.is_empty() { return sent.originals.any(id => @has_unlabelled(id)) }
  original = @replies.first_where(each => each.id == reply.cites.logged())
  original?.is_unlabelled else (reply.answers == :unlisted)
}

// Returns the answers that a copy may be of, and that any of these are owed.
fn Matter.owed_to(self, parties: [Who?], sent: Sent) -> List<Text> {
  waits = @waits.filter(wait => parties.has(wait.legislator) and @is_covered(wait.question, sent))
  @replies
    .map(each => each.id)
    .filter(id => waits.any(wait => @questions[wait.question].answer?.id == id))
}

// Returns whether it settled anything.
fn Matter.add_reply(edit self, sent: Sent, reached: [Who?]) -> Bool {
  before = copy self
  var covered = List.filled_by(@questions.size, at => @is_covered(at, sent))
  for at, edit question in @questions {
    if covered[at] and question.answer is none { question.answer = sent }
  }

  @waits.retain(wait => not (covered[wait.question] and reached.has(wait.legislator)))
  has_settled = self != before

  // Of several answers, an unlabelled copy is known to hold only those that it was taken for.
  is_unlabelled = before.is_unlabelled(sent)
  possible = @replies.count(
    each => List
      .filled_by(covered.size, at => covered[at] and @questions[at].answer?.id == each.id)
      .has(true)
  )
  if is_unlabelled and possible > 1 {
    taken_for = before.owed_to(reached, sent)
    for at, question in @questions {
      if not taken_for.any(id => question.answer?.id == id) { covered[at] = false }
    }
  }

  @replies.push(Sent { ..sent, covered, is_unlabelled })
  has_settled
}

type Citation = elsewhere | nothing | number | letter

type Verdict = no | near | sure

fn verdict(citation: Citation, subject: Overlap, person: Likeness) -> Verdict {
  if person == :different { return :no }
  if citation == :letter or (citation == :number and person != :namesake) { return :sure }
  if citation == :number { return :near }
  if subject == :apart { return :no }
  fits = citation == :nothing and subject is :close | :same and person is :same_name | :same_address
  if fits { :sure } else { :near }
}

data Fit { matter: Int, verdict: Verdict, rank: List<Int> }
data Choice { best: List<Int>, near: List<Int> }

fn choose(fits: [Fit]) -> Choice {
  sure = fits.filter(fit => fit.verdict == :sure)
  Choice {
    best: sure.filter(fit => sure.all(other => other.rank <= fit.rank)).map(fit => fit.matter),
    near: fits.filter(fit => fit.verdict == :near).map(fit => fit.matter),
  }
}

data Clerk {
  letter_ids: List<Text>,
  replies: List<Sent>,
  legislators: List<Who>,
  constituents: List<Who>,
  mail: Mail,
  decided: List<Decided>,  // those whose entries are there, with the strongest last
  applied: Set<Int> = Set(),
  ruled_out: List<Int> = [],  // the matters that the reply being filed doesn't fit
  matters: List<Matter> = [],
  forwarded: List<(Who, Int)> = [],  // who forwarded which matter, in the order that they did
  doubts: List<Text> = [],
  current: Text = "",  // the id of the reply that's being filed
}

fn Clerk.positions(self) -> List<Int> { List.filled_by(@matters.size, at => at) }

fn Clerk.citation(self, matter: Matter, cited: Str) -> Citation {
  if cited.is_empty() { return :nothing }
  if matter.letters.any(each => each.id == cited) { return :letter }
  if @letter_ids.has(cited) { return :elsewhere }
  if matter.letters.any(each => each.letter.cites.logged() == cited) { return :number }
  if matter.replies.any(each => each.id == cited) { return :number }
  if matter.replies.any(each => each.reply.cites.logged() == cited and not each.is_only_paired) {
    return :number
  }

  first = matter.letters[0].letter.cites.logged()
  has_number = not first.is_empty() and not @letter_ids.has(first)
  if has_number { :elsewhere } else { :nothing }
}

fn Clerk.names(self, matters: [Int]) -> Text {
  more: Text = if matters.size > 5 { " and {matters.size - 5} more" } else { "" }
  matters.last_items(5).map(at => @matters[at].id()).join(", ") + more
}

fn Clerk.letter_fit(self, at: Int, filed: Filed) -> Fit {
  (matter, letter) = (@matters[at], filed.letter)
  cited = letter.cites.logged()
  citation = @citation(matter, if cited == filed.id { "" } else { cited })
  subject = overlap(letter.subject.logged, matter.subjects())
  person = likeness(letter.from, matter.writer())
  cites_reply =
    @replies.any(each => each.id == cited and left(each.reply.day, each.reply.hour) < came(letter))
  is_other_subject = letter.subject != :blank and subject is not :close | :same
  outcome: Verdict = if citation == :letter or person == :different {
    verdict(citation, subject, person)
  } else if letter.is_reminder and citation == :number and is_other_subject and not cites_reply {
    :near
  } else if letter.is_reminder {
    verdict(citation, if letter.subject == :blank { :close } else { subject }, person)
  } else if subject == :apart or (letter.via is none and matter.is_done()) {
    :no
  } else if subject is :blank | :related {
    :near
  } else {
    verdict(citation, subject, person)
  }

  Fit {
    matter: at,
    verdict: outcome,
    rank: [Int(citation), Int(subject), Int(person), Int(not matter.is_done())],
  }
}

fn Clerk.file_letter(edit self, filed: Filed) {
  letter = filed.letter
  days = if letter.via is not none { 3 } else if letter.is_urgent { 4 } else { 6 }
  due = due_day(letter.day, letter.hour == :evening, days)
  var choice = choose(@positions().map(at => @letter_fit(at, filed))), is_joined = false
  for each in copy @decided {
    if each.order is :separate(row) and drawn.letter_id(row) == filed.id {
      choice = Choice { best: [], near: [] }
    }

    :join(one, other) = each.order else continue
    if not [one, other].any(row => drawn.letter_id(row) == filed.id) { continue }
    at = @matters.find_where(matter => matter.has_letter(one) or matter.has_letter(other))
      else continue
    if likeness(letter.from, @matters[at].writer()) == :different { continue }
    choice = Choice { best: [at], near: [] }
    is_joined = true
    @applied.add(each.line)
  }

  if letter.via is some(who) {
    @forwarded.push_unique((who, if choice.best is [only] { only } else { @matters.size }))
  }

  if choice.best is [only] { return @matters[only].add_letter(filed, due, is_joined) }

  start = "{filed.id}|{letter.from.logged}|"
  if not choice.best.is_empty() {
    @doubts.push("{start}letter kept apart, since it fits several matters: {@names(choice.best)}")
  } else if not choice.near.is_empty() {
    @doubts.push("{start}letter kept apart, but it may belong with {@names(choice.near)}")
  } else if letter.is_reminder {
    @doubts.push("{start}reminder with no earlier letter, so its real deadline may be sooner")
  }

  var matter = Matter { due }
  matter.add_letter(filed, due)
  @matters.push(matter)
}

fn Clerk.reply_citation(self, matter: Matter, reply: Outgoing) -> Citation {
  cited = reply.cites.logged()
  is_copy_of_reply =
    reply.kind == :resent and cited != @current and @replies.any(each => each.id == cited)
  if is_copy_of_reply and not matter.replies.any(each => each.id == cited) { return :elsewhere }
  @citation(matter, cited)
}

fn Clerk.written_by(self, who: Who, reply: Outgoing) -> List<Fit> {
  cites_forwarded = @forwarded.any(
    ((via, at)) => via == who and @reply_citation(@matters[at], reply) is :number | :letter
  )
  @positions().map(at => {
    matter = @matters[at]
    var citation = @reply_citation(matter, reply)
    if cites_forwarded and citation == :nothing { citation = :elsewhere }
    subject = matter.overlap_with(reply)
    person = likeness(who, matter.writer())
    urgency = if matter.is_waiting(none) {
      2
    } else {
      Int(matter.note is none and not matter.waits.is_empty())
    }

    Fit {
      matter: at,
      verdict: verdict(citation, subject, person),
      rank: [Int(citation), Int(subject), Int(person), urgency],
    }
  })
}

// Returns a legislator's own matters that a reply fits but doesn't reach, as it's about someone
// else. No drawn letter has a name in its subject.
fn Clerk.barred(self, who: Who, reply: Outgoing, about: [Who]) -> List<Int> {
  if about.is_empty() or not @legislators.has(who) { return [] }
  fitting = @written_by(who, reply).filter(fit => fit.verdict == :sure).map(fit => fit.matter)
  fitting.filter(
    at => not @ruled_out.has(at) and @reply_citation(@matters[at], reply) is not :number | :letter
  )
}

// The last part of a rank says who is waiting. That never picks the constituent for an answer.
fn Clerk.choose_constituent(self, reply: Outgoing, fits: [Fit]) -> Choice {
  blind = choose(fits.map(fit => Fit { ..fit, rank: copy fit.rank[..fit.rank.size - 1] }))
  are_several = blind.best.any(one => blind.best.any(other => not @is_one_person(one, other)))
  if reply.kind == :answer and are_several { blind } else { choose(fits) }
}

fn Clerk.choose_for(self, who: Who, reply: Outgoing, fits: [Fit]) -> Choice {
  is_to_legislator = reply.addressees().any(each => @legislators.has(each))
  if is_to_legislator and not @legislators.has(who) {
    @choose_constituent(reply, fits)
  } else {
    choose(fits)
  }
}

fn Clerk.choose_written_by(self, who: Who, reply: Outgoing, about: [Who]) -> Choice {
  barred = @barred(who, reply, about)
  @choose_for(
    who,
    reply,
    @written_by(who, reply)
      .filter(fit => not barred.has(fit.matter) and not @ruled_out.has(fit.matter)),
  )
}

// Returns the constituents whom a reply is about.
fn Clerk.about(self, reply: Outgoing, recipients: [Who]) -> List<Who> {
  var named = List<Who>()
  if reply.named is some(name) {
    named = @constituents.filter(who => who.logged == name.logged)
    if named.is_empty() { named = @constituents.filter(who => names_fit(who, name)) }
  }

  if reply.kind == :form { return named }
  addressed = recipients.filter(
    who => not @legislators.has(who)
      and (@choose_for(who, reply, @written_by(who, reply)).best.size == 1
        or @constituents.any(each => is_same_person(who, [each])))
  )
  addressed + named.filter(
    who => addressed.all(each => likeness(who, [each]) is :different | :same_initial)
  )
}

fn Clerk.is_theirs(self, at: Int, about: [Who]) -> Bool {
  about.any(who => is_same_person(who, @matters[at].writer()))
}

// Whether two matters are one person's: some name in one is the other's, and none tells against it.
fn Clerk.is_one_person(self, one: Int, other: Int) -> Bool {
  [(one, other), (other, one)].any(((ours, theirs)) => {
    (names, writer) = (@matters[ours].writer(), @matters[theirs].writer())
    names.any(who => is_same_person(who, writer))
      and names.all(who => likeness(who, writer) is not :different | :namesake)
  })
}

// Returns the forwarded matters that a reply fits best.
fn Clerk.choose_forwarded(self, open: [Int], who: Who, reply: Outgoing, about: [Who]) -> List<Int> {
  cited = open.filter(at => @reply_citation(@matters[at], reply) is :number | :letter)
  on_subject = cited.filter(at => @matters[at].overlap_with(reply) is :close | :same)
  rest = open.filter(
    at => not cited.has(at)
      or on_subject.has(at)
      or not on_subject.any(other => @is_one_person(at, other))
  )
  @choose_constituent(reply, rest.map(at => {
    matter = @matters[at]
    citation = @reply_citation(matter, reply)
    Fit {
      matter: at,
      verdict: verdict(citation, matter.overlap_with(reply), :same_name),
      rank: [Int(citation), Int(@is_theirs(at, about)), Int(matter.is_waiting(who))],
    }
  })).best
}

fn Clerk.unpaired(self, choice: Choice) -> Text {
  if not choice.best.is_empty() {
    "reply not paired, since it fits several matters: {@names(choice.best)}"
  } else if not choice.near.is_empty() {
    "reply not paired, but it may belong with {@names(choice.near)}"
  } else {
    "reply fits no letter that had arrived when it was sent"
  }
}

// Orders a day's rows. With no time, a letter comes first, and a reply or a decision last.
fn came(letter: Incoming) -> Int { 4 * letter.day + Int(letter.hour) }

fn left(day: Int, hour: Hour) -> Int {
  4 * day + if hour == :unlogged { 3 } else { Int(hour) }
}

fn everyone_on(reply: Outgoing) -> List<Who> {
  reply.addressees() + if reply.cc is some(who) { [who] } else { [] }
}

// Returns what this person is in a matter, going by its letters up to a decision.
fn Matter.roles(self, who: Who, decision: Decided) -> List<Who?> {
  letters = @letters
    .map(each => each.letter)
    .filter(each => came(each) <= left(decision.day, decision.hour))
  var roles = List<Who?>()
  if not letters.is_empty() and letters.all(each => names_fit(who, each.from)) { roles.push(none) }
  if letters.any(each => each.via == who) { roles.push(who) }
  roles
}

data Paired { matter: Int, who: Who, role: Who?, original: Text? }

// Returns whom a pair or an unpair is about.
fn Clerk.concerned(self, decision: Decided, reply: Outgoing) -> List<Paired> {
  original: Text? = if decision.order is :pair_copy(_, row) { drawn.reply_id(row) } else { none }
  everyone_on(reply).flat_map(who => @positions().flat_map(at => {
    is_there = match decision.order {
      :pair(_, row) | :unpair(_, row) => @matters[at].has_letter(row)
      :pair_copy(_, row) => @matters[at].has_reply(row)
      else => false
    }

    roles = @matters[at].roles(who, decision).filter(_ => is_there)
    roles.map(role => Paired { matter: at, who, role, original })
  }))
}

// Returns where the decisions send a reply, and notes where they don't.
fn Clerk.decide(edit self, sent: Sent) -> List<Paired> {
  var paired = List<Paired>()
  @ruled_out = []
  for each in copy @decided {
    if each.cells().1 != sent.id { continue }
    found = @concerned(each, sent.reply)
    if not found.is_empty() { @applied.add(each.line) }
    for one in found {
      theirs = found.filter(other => other.who == one.who)
      waiting = theirs.filter(other => @matters[other.matter].lacks(other.role))
      wanted: List<Paired> = if waiting.is_empty() { theirs.last_items(1) } else { waiting }
      if each.order is :unpair(_, _) {
        @ruled_out.push(one.matter)
      } else if wanted.any(other => other.matter == one.matter) {
        @ruled_out.retain(at => at != one.matter)
        paired.push(one)
      }
    }
  }

  paired.filter(each => not @ruled_out.has(each.matter))
}

fn Clerk.file_reply(edit self, logged: Sent) {
  reply = logged.reply
  @current = logged.id
  paired = @decide(logged)
  var sent = Sent { ..logged, originals: paired.filter_map(each => each.original) }
  cited = reply.cites.logged()
  is_anothers = reply.kind == :resent
    and cited != sent.id
    and @replies.any(each => each.id == cited)
    and paired.any(each => not @matters[each.matter].replies.any(other => other.id == cited))
  if is_anothers and sent.originals.is_empty() { sent.originals.push(cited) }

  recipients = everyone_on(reply)
  about = @about(reply, recipients)
  in_scope = @positions().filter(
    at => about.is_empty()
      or @is_theirs(at, about)
      or @citation(@matters[at], reply.cites.logged()) is :number | :letter
  )

  // In each matter, whom it reached, and as which legislator unless it's as the writer.
  var reached = List.filled(@matters.size, List<(Who, Who?)>())
  for who in recipients {
    if @choose_written_by(who, reply, about).best is [only] { reached[only].push((who, none)) }
  }

  for place, who in recipients {
    is_addressee = place < reply.addressees().size
    var choice = @choose_written_by(who, reply, about)
    is_writer = choice.best.size == 1
    open = @forwarded
      .filter(((via, at)) => via == who and in_scope.has(at) and not @ruled_out.has(at))
      .map(((_, at)) => at)
    var served = open.filter(at => not reached[at].is_empty())
    if served.is_empty() and is_addressee {
      best = @choose_forwarded(open, who, reply, about)
      is_for_all = reply.kind == :form
        or (reply.kind == :resent and best.all(at => @matters[at].has_answer(reply.cites.logged())))
      if is_for_all {
        served = if best.any(at => @matters[at].is_waiting(who)) {
          best
        } else {
          best.last_items(1)
        }
      } else if not is_writer and (choice.best.is_empty() or not about.is_empty()) {
        if best.size > 1 { choice.best = best } else { served = best }
      }

      if not about.is_empty() and @legislators.has(who) {
        choice.near = open.filter(at => @is_theirs(at, about))
      }
    }

    for at in served { reached[at].push((who, who)) }
    barred = @barred(who, reply, about)
    if not barred.is_empty() {
      if not is_addressee and reply.addressees().has(who) { continue }
      listed = if choice.best.is_empty() { choice.near } else { choice.best }
      choice = Choice {
        best: [],
        near: @positions().filter(at => barred.has(at) or listed.has(at)),
      }
    }

    is_stranger = choice.best.is_empty() and choice.near.is_empty()
    if paired.any(each => each.who == who) { continue }
    if served.is_empty() and not is_writer and (is_addressee or not is_stranger) {
      @doubts.push("{sent.id}|{who.logged}|{@unpaired(choice)}")
    }
  }

  for at, edit matter in @matters {
    sent.is_only_paired = reached[at].is_empty()
    reached[at].append(paired.filter(each => each.matter == at).map(each => (each.who, each.role)))
    if reached[at].is_empty() { continue }
    var unserved = List<Who?>()
    for who in recipients {
      parties = reached[at].filter(each => each.0 == who).map(each => each.1)
      owed = matter.owed_to(parties, sent)
      if not matter.is_unlabelled(sent) or owed.size < 2 { continue }
      if parties.all(party => unserved.has(party)) { continue }
      unserved.append(parties)
      doubt = "reply not paired, since it may be a copy of several answers: {owed.join(", ")}"
      @doubts.push("{sent.id}|{who.logged}|{doubt}")
    }

    served = reached[at].map(each => each.1).filter(party => not unserved.has(party))
    if not matter.add_reply(sent, served) and unserved.is_empty() and reply.kind != :ack {
      writer = matter.writer()[0].logged
      @doubts.push("{sent.id}|{writer}|reply paired with {matter.id()}, where it settles nothing")
    }
  }
}

fn Clerk.file_replies(edit self, replies: [Sent], day: Int, hour: Hour) {
  for each in replies {
    if each.reply.day == day and each.reply.hour == hour { @file_reply(each) }
  }

  for each in @decided {
    if each.day == day and each.hour == hour and each.order is :close(row) {
      edit matter = @matters.first_where(matter => matter.has_letter(row)) else panic("it had come")
      matter.note = "n{each.line}"
    }
  }
}

fn has_entries(mail: Mail, decision: Decided) -> Bool {
  date = left(decision.day, decision.hour)
  letters = mail.letters.map(each => came(each) <= date)
  replies = mail.replies.map(each => left(each.day, each.hour) <= date)
  match decision.order {
    :pair(reply, letter) | :unpair(reply, letter) => replies[reply] and letters[letter]
    :pair_copy(reply, original) =>
      replies[reply] and replies[original] and mail.replies[reply].kind == :resent
    :join(one, other) => letters[one] and letters[other] and one != other
    :separate(letter) | :close(letter) | :check_letter(letter) => letters[letter]
    :check_reply(reply, _) => replies[reply]
  }
}

// Returns why a decision wasn't applied, once all of the mail is filed.
fn Clerk.reason(self, decision: Decided) -> Text? {
  if not @decided.has(decision) { return "no such entry" }
  if @applied.has(decision.line) { return none }
  (row, is_early) = match decision.order {
    :pair(row, letter) | :unpair(row, letter) =>
      (row, left(@mail.replies[row].day, @mail.replies[row].hour) < came(@mail.letters[letter]))
    :pair_copy(row, original) => {
      [ours, theirs] = [row, original].map(at => {
        reply = @mail.replies[at]
        (left(reply.day, reply.hour), Int(reply.kind), at)
      }) else panic("there are two")

      (row, ours <= theirs)
    }
    :join(_, _) => return "the names don't fit"
    else => return none
  }

  has_names = not @concerned(decision, @mail.replies[row]).is_empty()
  if has_names and is_early { "the reply was sent too early" } else { "the names don't fit" }
}

fn Clerk.rows_to_check(self, decided: [Decided]) -> List<Text> {
  var rows = copy @doubts
  for each in @decided {
    (word, entry, person) = each.cells()
    start: Text = if person.is_empty() { "{entry}|" } else { "{entry}|{person}|" }
    if word == "checked" { rows.retain(row => not row.starts_with(start)) }
  }

  rows + decided.filter_map(
    each => "{each.cells().1}||decision on line {each.line} not applied: {try @reason(each)}"
  )
}

fn copy_due(wait: Wait, answer: Outgoing) -> Int {
  max(
    due_day(wait.since.day, wait.since.hour == :evening, 2),
    due_day(answer.day, answer.hour == :evening, 2),
  )
}

fn Matter.debts(self) -> List<Text> {
  if @note is not none { return [] }
  name = @writer()[0].logged
  address = @writer().last_where(each => not each.address.is_empty())?.address else ""
  var debts = List<(Int, Text)>(), copies = Map<Text, Int>()
  for question in @questions {
    text: Text = if question.text.is_empty() { "(no subject)" } else { question.text }
    if question.answer is none {
      mark = if question.is_urgent { "urgent " } else { "" }
      debts.push((question.due, "{name}|{address}|{mark}answer: {text}"))
    }
  }

  for wait in @waits {
    answer = @questions[wait.question].answer else continue
    line: Text = match wait.legislator {
      some(who) => "{who.logged}||copy of {answer.id}, about {name}"
      none => "{name}|{address}|copy of {answer.id}"
    }

    copies[line] = min(copies.get(line) else 99, copy_due(wait, answer.reply))
  }

  (debts + copies.map((line, due) => (due, line))).map(
    ((due, line)) => "2027-01-{due.zero_pad(2)}|{status(due)}|{@id()}|{line}"
  )
}

pub const today = 14

fn status(due: Int) -> Text {
  days = List
    .filled_by((due - today).abs(), at => min(due, today) + 1 + at)
    .count(day => is_working(day))
  if due == today { "due today" } else if due > today { "{days} left" } else { "{days} late" }
}

fn Matter.state(self) -> Text {
  if @note is some(note) { return "closed: {note}" }
  if @waits.is_empty() { return "closed" }
  if @is_answered() { return "copy owed" }
  if @questions.any(each => each.answer is not none) { return "partly answered" }
  if @replies.any(each => each.reply.kind == :ack) { "acknowledged" } else { "unanswered" }
}

// The three tables, with each row's cells joined by bars, and the rows sorted.
pub data Tables { waiting: List<Text>, doubts: List<Text>, matters: List<Text> }

// How many other letters of the same day and hour its references lead to.
fn depth(mail: Mail, filed: Filed) -> Int {
  var passed: List<Text> = [filed.id], letter = filed.letter
  for _ in mail.letters {
    :letter(row) = letter.cites else break
    cited = mail.letters.get(row) else break
    if (cited.day, cited.hour) != (letter.day, letter.hour) { break }
    passed.push_unique(drawn.letter_id(row))
    letter = cited
  }

  passed.size - 1
}

pub fn expected(mail: Mail, decided: [Decided] = []) -> Tables {
  letters = List
    .filled_by(mail.letters.size, row => Filed {
      id: drawn.letter_id(row),
      letter: mail.letters[row],
    })
    .sorted_by(each => (depth(mail, each), each.letter.is_reminder, each.letter.via is not none))

  replies = List
    .filled_by(mail.replies.size, row => Sent { id: drawn.reply_id(row), reply: mail.replies[row] })
    .sorted_by(each => Int(each.reply.kind))

  legislators = Who.all.filter(who => who == :ortiz or mail.letters.any(each => each.via == who))
  var clerk = Clerk {
    letter_ids: letters.map(each => each.id),
    mail,
    decided: decided
      .filter(each => has_entries(mail, each))
      .sorted_by(each => (left(each.day, each.hour), each.line)),
    replies,
    legislators,
    constituents: mail.letters.map(each => each.from).filter(who => not legislators.has(who)),
  }

  for day in 4..=13 {
    for hour in Hour.all {
      for each in letters {
        if each.letter.day == day and each.letter.hour == hour { clerk.file_letter(each) }
      }

      if hour != :unlogged { clerk.file_replies(replies, day, hour) }
    }

    clerk.file_replies(replies, day, :unlogged)
  }

  Tables {
    waiting: clerk.matters.flat_map(matter => matter.debts()).sorted(),
    doubts: clerk.rows_to_check(decided).sorted(),
    matters: clerk.matters
      .flat_map(matter => matter.letters.map(each => "{matter.id()}|{matter.state()}|{each.id}"))
      .sorted(),
  }
}

// Takes the program's three tables, as CSV.
pub fn printed(waiting: Str, doubts: Str, matters: Str) -> Tables {
  expect cells(waiting, [0]).is_sorted()
  Tables {
    waiting: cells(waiting, [0, 1, 2, 3, 4, 5]).sorted(),
    doubts: cells(doubts, [0, 1, 2]).sorted(),
    matters: cells(matters, [0, 1, 2]).sorted(),
  }
}

fn cells(text: Str, columns: [Int]) -> List<Text> {
  csv.rows(text, ',')[1..].map(row => columns.map(at => row[at]).join("|"))
}

fn actual(mail: Mail, decided: [Decided] = []) -> Tables {
  tables_of(mail.letters_csv(), mail.replies_csv(), drawn.decisions_csv(decided))
}

fn tables_of(letter_rows: Str, reply_rows: Str, decision_rows: Str) -> Tables {
  office = Office.parse(drawn.rules)
  var letters = logs.read_letters(letter_rows, office)
  var replies = logs.read_replies(reply_rows, office)
  decisions = Decisions(logs.read_decisions(decision_rows), letters, replies)
  decisions.rename(edit letters, edit replies)
  docket = Docket(letters, replies, decisions: decisions)
  printed(
    report.waiting(docket, office, Date { year: 2027, month: 1, day: today }).as_csv(),
    report.doubts(docket).as_csv(),
    report.matters(docket).as_csv(),
  )
}

// A failure shows the logs too.
fn check(mail: Mail, decided: [Decided] = []) {
  logged = mail.letters_csv() + mail.replies_csv() + drawn.decisions_csv(decided)
  expect (logged, actual(mail, decided)) == (logged, expected(mail, decided))
}

test "the program prints what the clerk would" (mail: Mail) { check(mail) }

test "and does so for busy mail" {
  // The sizes rise, so that the first failure is a small one.
  for seed in 0..6000 { check(drawn.busy_mail(u64(seed), size: 2 + seed / 400)) }
}

test "and follows the same decisions" {
  for seed in 0..4000 {
    mail = drawn.busy_mail(u64(seed), size: 2 + seed / 500)
    check(mail, drawn.busy_decisions(u64(seed), mail))
  }
}

// Replaces some of the places where the text has this name.
fn misspell(text: Str, name: Str, wrong: Str, edit rng: Rng) -> Text {
  pieces = text.split_text(name).list()
  var result = "{pieces[0]}"
  for piece in pieces[1..] {
    result.add("{if rng.chance(0.5) { wrong } else { name }}{piece}")
  }

  result
}

test "with a name decision, misspelling that name anywhere makes no difference" {
  (name, wrong) = each(("Bo Ray", "Rob Wray"), ("Ann Lee", "Anne Lea"), ("Sen. Ortiz", "Ortis"))
  for seed in 0..400 {
    var rng = random.new(u64(seed))
    mail = drawn.busy_mail(u64(seed), size: 2 + seed / 50)
    letters = misspell(mail.letters_csv(), name, wrong, edit rng)
    replies = misspell(mail.replies_csv(), name, wrong, edit rng)
    if not (letters + replies).contains(wrong) { continue }
    decided = "date,decision,entry,with\n2027-01-04,name,{wrong},{name}"
    expect (letters + replies, tables_of(letters, replies, decided))
      == (letters + replies, expected(mail))
  }
}

// Leaves out the address, which a new letter may change.
fn owed_lines(mail: Mail) -> List<(Text, Text)> {
  actual(mail).waiting.map(row => {
    [due, _, matter, name, _, what] = row.split('|').list() else panic("a row has six cells")
    ("{due}", "{matter}|{name}|{what}")
  })
}

// This one doesn't ask the clerk, who might share a mistake with the program.
test "writing again takes nobody off the list, and puts off no deadline" {
  for seed in 0..1000 {
    // A new name, or an id that's cited, would change what earlier rows mean. Rows 0 to 3 are
    // cited.
    var mail = drawn.busy_mail(u64(seed), size: 4 + seed / 100)
    mail.replies.retain(reply => reply.day < 13)
    before = owed_lines(mail)
    mail.letters.push(Incoming { ..mail.letters[0], day: 13, is_reminder: seed % 2 == 0 })
    after = owed_lines(mail)
    for (due, debt) in before {
      marked = if mail.letters[0].is_urgent {
        debt.replace("|answer", "|urgent answer")
      } else {
        debt
      }

      expect after.any(((new_due, same)) => (same == debt or same == marked) and new_due <= due)
    }
  }
}
