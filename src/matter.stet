// One person's business with the office: what they've asked, and who has been sent the answers.
// Whichever letters and replies are brought together here, the rules in NOTES.md hold.
import time { DayNumber }
import ./decisions { Closing }
import ./mail { Letter, Mailing, Reference, Reply, Wording }
import ./person { Person }

pub type Party = writer | forwarder(Person)

// Someone on a reply's `to` or `cc` line, and a party that they're taken for. There may be several.
pub data Recipient { person: Person, party: Party }

// A recipient of a copy that may be of any of these answers, which are in order of sending.
pub data Unclear { person: Person, answers: List<Text> }

pub type Question {
  pub readonly wording: Wording,
  is_subject: Bool,  // Its letter listed no questions, so the subject stands for them.
  pub readonly asked: Moment,
  pub readonly due: DayNumber,
  pub readonly is_urgent: Bool,  // An urgent letter asked it, or has joined its matter since.
  pub readonly answer: Mailing? = none,
}
  claim if @answer is some(reply) { reply.sent >= @asked and reply.kind != :acknowledgment }

// Someone's wait to be sent the answer to one of the matter's questions.
pub data Wait { party: Party, question: Int, ended_by: Mailing? = none }

// A letter, and the waits that it began.
pub type Entry { pub readonly letter: Letter, pub readonly waits: List<Wait> }
  claim @waits.size > 0 and @waits[0].party == sender_of(@letter)
  claim every wait in @waits {
    if wait.ended_by is some(reply) {
      reply.sent >= @letter.received and reply.kind != :acknowledgment
    }
  }

pub type Matter {
  pub readonly due: DayNumber,  // its first letter's, or a forwarded or urgent one's if sooner
  pub readonly entries: List<Entry> = [],
  pub readonly questions: List<Question> = [],
  pub readonly replies: List<Mailing> = [],
  pub readonly closing: Closing? = none,  // The waits are kept, since a later letter undoes it.
  covered_by: Map<Reference, Set<Int>> = Map(),  // each reply's questions, for a copy that cites it
  vague_copies: Set<Reference> = Set(),
}
  // The letters are in order of arrival, so the first is the earliest.
  claim every late in 0..@entries.size {
    every early in 0..late {
      @entries[early].letter.received <= @entries[late].letter.received
    }
  }

  // No closing hides a letter that came after it.
  claim if @closing is some(closed) {
    every entry in @entries { entry.letter.received <= closed.date }
  }

  claim every question in @questions {
    any entry in @entries { entry.letter.received == question.asked }
  }

  claim @entries.is_empty() or is_set_by_a_letter(@due, @entries)
  claim every question in @questions { is_set_by_a_letter(question.due, @entries) }

  claim every question in @questions {
    if question.answer is some(answer) { @replies.has(answer) }
  }

  claim every cited, _ in @covered_by {
    any mailing in @replies { Reference(mailing.id) == cited }
  }

  // Every wait is for one of the questions, and the writer has waited for each of them.
  claim every entry in @entries {
    every wait in entry.waits { 0 <= wait.question < @questions.size }
  }

  claim every at in 0..@questions.size {
    any entry in @entries { has_wait(entry.waits, :writer, at) }
  }

  // An urgent letter's questions, and all that were asked before it came, are marked and due by its
  // deadline. No question is marked unless an urgent letter came with it or after it.
  claim every entry in @entries {
    every at, question in @questions {
      if entry.letter.is_urgent and is_raised_by(entry, at, question) {
        question.is_urgent and question.due <= entry.letter.due
      }
    }
  }

  claim every question in @questions {
    not question.is_urgent or any entry in @entries {
      entry.letter.is_urgent and question.asked <= entry.letter.received
    }
  }

spec fn is_raised_by(entry: Entry, at: Int, question: Question) -> Bool {
  question.asked < entry.letter.received or any wait in entry.waits { wait.question == at }
}

spec fn has_wait(waits: [Wait], party: Party, question: Int) -> Bool {
  any wait in waits { wait.party == party and wait.question == question }
}

// It's some letter's own deadline. A reminder's counts only if it came first, came from a
// legislator or is urgent.
pub spec fn is_set_by_a_letter(due: DayNumber, entries: [Entry]) -> Bool {
  any at, entry in entries {
    entry.letter.due == due
      and (at == 0
        or not entry.letter.is_reminder
        or entry.letter.forwarder is not none
        or entry.letter.is_urgent)
  }
}

pub spec fn Matter.is_no_later_than(self, moment: Moment) -> Bool {
  every entry in @entries { entry.letter.received <= moment }
}

pub fn Matter.new(letter: Letter) -> Matter {
  claim result.entries.size == 1 and result.entries[0].letter == letter
  claim every wait in result.entries[0].waits { wait.ended_by is none }
  claim every question in result.questions { question.answer is none }
  claim result.due == letter.due and result.closing is none
  claim every question in result.questions { question.due == letter.due }

  var matter = Matter { due: letter.due }
  matter.add_letter(letter)
  matter
}

pub fn Matter.first_letter(self) -> read Letter { @entries[0].letter }

pub fn Matter.is_answered(self) -> Bool { @questions.all(question => question.answer is not none) }

// Only a clerk closes a matter. One in which everyone has their answer is "settled".
pub fn Matter.is_closed(self) -> Bool { @closing is not none }

pub fn Matter.owes_an_answer(self) -> Bool { not @is_closed() and not @is_answered() }
pub fn Matter.owes_anything(self) -> Bool { not @is_closed() and not @is_settled() }

pub fn Matter.close(edit self, closing: Closing) {
  proved require @is_no_later_than(closing.date)
  claim identical(self, Matter { ..old self, closing })

  @closing = closing
}

pub spec fn Matter.has_letter_from(self, person: Person, reference: Reference?) -> Bool {
  any entry in @entries {
    person.is_taken_for(entry.letter.writer, reference is not none)
  }
}

pub spec fn Matter.is_written_by(self, person: Person, reference: Reference?) -> Bool {
  @has_letter_from(person, reference)
    and every entry in @entries { not person.contradicts(entry.letter.writer) }
}

pub spec fn Matter.has_letter_via(self, legislator: Person) -> Bool {
  any entry in @entries {
    entry.letter.forwarder is some(forwarder) and forwarder.is_same_legislator(legislator)
  }
}

// Whether mail to this person is mail to this party of the matter.
pub spec fn Matter.is_party(self, party: Party, person: Person, reference: Reference?) -> Bool {
  :forwarder(legislator) = party else return @is_written_by(person, reference)
  legislator.is_same_legislator(person)
    and any entry in @entries { entry.letter.forwarder == legislator }
}

// Returns each way that this person has been logged as forwarding one of the letters.
pub fn Matter.as_forwarder(self, person: Person) -> List<Party> {
  claim every party in result { party != :writer and @is_party(party, person, none) }
  claim result.is_empty() == not @has_letter_via(person)

  forwarders = @entries.filter_map(entry => entry.letter.forwarder)
  forwarders.filter(each => each.is_same_legislator(person)).map(each => Party.forwarder(each))
}

// Whether this person is the writer of these letters, given a reference to back it.
fn may_have_written(person: Person, entries: [Entry]) -> Bool {
  entries.any(entry => person.likeness(entry.letter.writer) != :different)
    and entries.all(entry => not person.contradicts(entry.letter.writer))
}

pub fn Matter.may_be_from(self, person: Person) -> Bool {
  claim every reference: Reference { result == @is_written_by(person, reference) }

  may_have_written(person, @entries)
}

// Whether this person had written or forwarded here by this date, given a reference to back it.
pub fn Matter.involved(self, person: Person, date: Moment) -> Bool {
  by_then = @entries[..@entries.partition_point(entry => entry.letter.received <= date)]
  may_have_written(person, by_then)
    or by_then.any(entry => entry.letter.forwarder is some(via) and via.is_same_legislator(person))
}

// Whether this writer or forwarder lacks an answer, even if a clerk has closed the matter.
pub fn Matter.is_unsent_to(self, person: Person) -> Bool {
  @entries.any(
    entry => entry.waits.any(
      wait => wait.ended_by is none and match wait.party {
        :writer => @may_be_from(person)
        :forwarder(legislator) => legislator.is_same_legislator(person)
      }
    )
  )
}

pub fn Matter.is_waiting(self, party: Party) -> Bool {
  not @is_closed()
    and @entries.any(
      entry => entry.waits.any(wait => wait.party == party and wait.ended_by is none)
    )
}

// Whether every question is answered, and everyone who waited has been sent the answer.
pub fn Matter.is_settled(self) -> Bool {
  // No letter is left in a settled matter without a real reply that was sent after it came.
  claim if result {
    every entry in @entries {
      entry.waits[0].ended_by is some(reply)
        and reply.sent >= entry.letter.received
        and reply.kind != :acknowledgment
    }
  }

  @is_answered() and @entries.all(entry => entry.waits.all(wait => wait.ended_by is not none))
}

// Whether the letter chases this question, as opposed to asking it afresh or not at all.
fn Matter.is_chased(self, question: Question, letter: Letter) -> Bool {
  is_listed = letter.questions.any(wording => wording.is_same_as(question.wording))
  if not is_listed and not letter.questions.is_empty() { return false }

  question.answer is none
    or letter.forwarder is not none
    or (letter.is_reminder and (is_listed or @is_answered()))
}

fn sender_of(letter: Letter) -> Party {
  if letter.forwarder is some(person) { :forwarder(person) } else { :writer }
}

// Who waits for the answer to a new question: whoever sent it in, the writer, and each legislator
// who forwarded the matter as a whole.
fn Matter.audience(self, sender: Party) -> List<Party> {
  claim result.size > 0 and result[0] == sender and result.has(:writer)
  claim every entry in @entries {
    if entry.letter.questions.is_empty() { result.has(sender_of(entry.letter)) }
  }

  var parties: List<Party> = [sender]
  parties.push_unique(:writer)
  for entry in @entries {
    if entry.letter.questions.is_empty() { parties.push_unique(sender_of(entry.letter)) }
  }

  parties
}

// The sender's waits for questions that have been asked already.
fn Matter.waits_chased_by(self, letter: Letter) -> List<Wait> {
  claim every wait in result {
    wait.party == sender_of(letter)
      and 0 <= wait.question < @questions.size
      and wait.ended_by is none
  }

  var waits = List<Wait>()
  for at, question in @questions {
    if @is_chased(question, letter) { waits.push(Wait { party: sender_of(letter), question: at }) }
  }

  waits
}

// Each party's wait for each question from `start` up to `end`.
fn waits_for(parties: [Party], start: Int, end: Int) -> List<Wait> {
  claim every wait in result { start <= wait.question < end and wait.ended_by is none }
  claim every party in parties {
    every at in start..end { has_wait(result, party, at) }
  }

  claim if start < end and parties.size > 0 { result.size > 0 and result[0].party == parties[0] }

  var waits = List<Wait>()
  for question in start..end { waits.append(parties.map(party => Wait { party, question })) }
  waits
}

spec fn is_awaited(wording: Wording, party: Party, waits: [Wait], questions: [Question]) -> Bool {
  any wait in waits {
    wait.party == party
      and 0 <= wait.question < questions.size
      and wording.is_same_as(questions[wait.question].wording)
  }
}

spec fn brought_forward(due: DayNumber, letter: Letter) -> Int {
  if letter.forwarder is none and not letter.is_urgent { due } else { min(due, letter.due) }
}

// A letter that lists no questions asks its subject, if that's new or it chases nothing else.
pub fn Matter.add_letter(edit self, letter: Letter, has_new_subject: Bool = false) {
  proved require @is_no_later_than(letter.received)
  proved require if @entries.is_empty() { @due == letter.due }

  claim @entries.size == old @entries.size + 1
  claim @entries[..old @entries.size] == old @entries
    and @entries[old @entries.size].letter == letter
  claim not @is_settled() and @closing is none

  // No letter puts off a deadline, and a reminder gains no time even for a question that it adds.
  claim @due <= old @due and @questions.size >= old @questions.size
  claim every at, question in old @questions { @questions[at].due <= question.due }
  claim if letter.is_reminder {
    every at in old @questions.size..@questions.size { @questions[at].due <= old @due }
  }

  // Only a forwarded or an urgent letter moves a deadline, and no letter changes an answer.
  claim @due == brought_forward(old @due, letter) and @replies == old @replies
  claim every at, question in old @questions {
    @questions[at].due == brought_forward(question.due, letter)
      and @questions[at].is_urgent == (question.is_urgent or letter.is_urgent)
      and @questions[at].wording == question.wording
      and @questions[at].answer == question.answer
  }

  claim every question in @questions[old @questions.size..] {
    question.answer is none
      and question.asked == letter.received
      and question.is_urgent == letter.is_urgent
      and question.due == if letter.is_reminder { @due } else { letter.due }
  }

  // Its sender waits for every question that it lists, and nobody's wait starts out as ended.
  claim every wording in letter.questions {
    is_awaited(wording, sender_of(letter), @entries[old @entries.size].waits, @questions)
  }

  claim every wait in @entries[old @entries.size].waits { wait.ended_by is none }

  // If it lists none, a new subject is a new question.
  claim if has_new_subject and letter.questions.is_empty() {
    @questions.size == old @questions.size + 1
      and @questions[old @questions.size].wording == letter.subject
  }

  // The writer waits for each new question, as does whoever forwarded the matter as a whole.
  claim every entry in old @entries {
    every at in old @questions.size..@questions.size {
      not entry.letter.questions.is_empty()
        or has_wait(@entries[old @entries.size].waits, sender_of(entry.letter), at)
    }
  }

  @closing = none
  chased = @waits_chased_by(letter)
  is_subject = (has_new_subject or chased.is_empty()) and letter.questions.is_empty()
  var fresh = letter.questions.filter(
    wording => not chased.any(wait => wording.is_same_as(@questions[wait.question].wording))
  )
  if is_subject { fresh.push(letter.subject) }
  added = waits_for(@audience(sender_of(letter)), @questions.size, @questions.size + fresh.size)

  // A legislator's or an urgent letter's shorter deadline covers what's still unanswered.
  if letter.forwarder is not none or letter.is_urgent {
    @due = min(@due, letter.due)
    for edit question in @questions {
      question.due = min(question.due, letter.due)
      question.is_urgent = question.is_urgent or letter.is_urgent
    }
  }

  due = if letter.is_reminder { @due } else { letter.due }
  @questions.append(fresh.map(wording => Question {
    wording,
    is_subject,
    asked: letter.received,
    due,
    is_urgent: letter.is_urgent,
  }))

  prove every at, wording in fresh {
    is_awaited(wording, sender_of(letter), added, @questions)
  } by {
    prove has_wait(added, sender_of(letter), old @questions.size + at)
  }

  @entries.push(Entry { letter, waits: chased + added })
}

// A reply may shorten a question, so long as no other question fits as well.
fn Matter.is_named(self, question: Question, name: Wording) -> Bool {
  if name.is_same_as(question.wording) { return true }
  name.topic.overlap(question.wording.topic) == :close
    and @questions.all(
      other => other.wording.is_same_as(question.wording)
        or name.topic.overlap(other.wording.topic) is not :close | :same
    )
}

fn Matter.is_covered(self, at: Int, reply: Reply) -> Bool {
  question = @questions[at]
  is_named = reply.answers.any(name => @is_named(question, name))
  match reply.mailing.kind {
    :acknowledgment => false
    :answer => is_named or reply.answers.is_empty()
    :form => is_named or question.is_subject
    :copy_of_answer => {
      if question.answer is none { return false }
      if not reply.originals.is_empty() {
        return reply.originals.any(original => @is_in(at, original))
          or (reply.reference is some(cited) and not @is_vague(cited) and @is_in(at, cited))
      }

      if @reply_cited_by(reply) is some(cited) { return @is_in(at, cited) }
      is_named or reply.answers.is_empty()
    }
  }
}

// Whether a copy of the reply with this id has the answer to this question.
fn Matter.is_in(self, at: Int, id: Reference) -> Bool {
  if @has_answer(id) { return @questions[at].has_answer(id) }
  @covered_by.get(id) is some(covered) and covered.has(at)
}

fn Matter.is_vague(self, id: Reference) -> Bool { @vague_copies.has(id) and not @has_answer(id) }

fn Matter.reply_cited_by(self, reply: Reply) -> Reference? {
  cited = try reply.reference
  says_which = reply.cited_original() is not none or not @is_vague(cited)
  if @covered_by.has(cited) and says_which { cited } else { none }
}

// Whether it's a copy that doesn't say which answer it's a copy of, or is a copy of such a copy.
fn Matter.is_vague_copy(self, reply: Reply) -> Bool {
  if not reply.is_copy() { return false }
  if not reply.originals.is_empty() { return reply.originals.any(original => @is_vague(original)) }
  cited = @reply_cited_by(reply) else return reply.answers.is_empty()
  @is_vague(cited)
}

// Whether it's a copy that lists no questions, cites no reply that's in this matter, and that no
// clerk has paired with one.
spec fn Matter.is_unmarked_copy(self, reply: Reply) -> Bool {
  reply.mailing.kind == :copy_of_answer
    and reply.answers.is_empty()
    and reply.originals.is_empty()
    and every mailing in @replies { reply.reference != Reference(mailing.id) }
}

// Whether this person, as any of the parties that they're taken for, is waiting for this answer.
spec fn Matter.owes(self, answer: Text, person: Person, reached: [Recipient]) -> Bool {
  any entry in @entries {
    any wait in entry.waits {
      reached.has(Recipient { person, party: wait.party })
        and wait.ended_by is none
        and @questions.get(wait.question)?.answer?.id == answer
    }
  }
}

// Returns the ids of the answers that these parties are owed and that the copy may be of, in order
// of sending.
fn Matter.answers_owed(self, reply: Reply, parties: [Party]) -> List<Text> {
  claim if @is_unmarked_copy(reply) {
    every entry in @entries {
      every wait in entry.waits {
        if wait.ended_by is none
            and parties.has(wait.party)
            and @questions[wait.question].answer is some(answer) {
          result.has(answer.id)
        }
      }
    }
  }

  var owed = List<Mailing>()
  for at, entry in @entries {
    invariant if @is_unmarked_copy(reply) {
      every done in @entries[..at] { @has_answers_for(done.waits, parties, owed) }
    }

    for next, wait in entry.waits {
      invariant if @is_unmarked_copy(reply) {
        @has_answers_for(entry.waits[..next], parties, owed)
          and every done in @entries[..at] { @has_answers_for(done.waits, parties, owed) }
      }

      if wait.ended_by is not none or not parties.has(wait.party) { continue }
      answer = @questions[wait.question].answer else continue
      if @is_covered(wait.question, reply) { owed.push_unique(answer) }
    }
  }

  ids = @replies.filter(each => owed.has(each)).map(each => each.id)
  prove every answer in owed { not @replies.has(answer) or ids.has(answer.id) }
  once_each = Set.of(ids).keys()
  prove every id in ids { once_each.has(id) }
  once_each
}

spec fn Matter.has_answers_for(self, waits: [Wait], parties: [Party], owed: [Mailing]) -> Bool {
  every wait in waits {
    if wait.ended_by is none
        and parties.has(wait.party)
        and @questions.get(wait.question)?.answer is some(answer) {
      owed.has(answer)
    }
  }
}

spec fn Matter.owes_one_at_most(self, person: Person, reached: [Recipient]) -> Bool {
  every one: Text {
    every other: Text {
      one == other or not @owes(one, person, reached) or not @owes(other, person, reached)
    }
  }
}

fn parties_of(person: Person, reached: [Recipient]) -> List<Party> {
  reached.filter(each => each.person == person).map(each => each.party)
}

// Returns the parties that a reply serves, and the people whom it doesn't, since it's a vague copy
// and they're owed several answers. Someone who is on it twice is listed once.
pub fn Matter.split_recipients(
  self,
  reply: Reply,
  reached: [Recipient],
) -> (List<Party>, List<Unclear>) {
  claim every party in result.0 { parties_in(reached).has(party) }
  claim if reply.mailing.kind != :copy_of_answer { result.0 == parties_in(reached) }
  claim if @is_unmarked_copy(reply) {
    every each in reached {
      not result.0.has(each.party) or @owes_one_at_most(each.person, reached)
    }
  }

  var served = reached.map(each => each.party), unclear = List<Unclear>()
  if not @is_vague_copy(reply) { return (served, unclear) }
  people = Set.of(reached.map(each => each.person))
  for person in people {
    invariant every party in served { parties_in(reached).has(party) }
    invariant if @is_unmarked_copy(reply) {
      every each in reached {
        _rest.has(each.person)
          or not served.has(each.party)
          or @owes_one_at_most(each.person, reached)
      }
    }

    parties = parties_of(person, reached)
    answers = @answers_owed(reply, parties)
    if answers.size > 1 and parties.any(party => served.has(party)) {
      served.retain(party => not parties.has(party))
      unclear.push(Unclear { person, answers })
    }
  }

  (served, unclear)
}

// Returns the questions that a later copy of this reply can cover. Where a vague copy may be of
// several answers, it's known to hold only those that it's taken for.
fn Matter.questions_held_by(self, reply: Reply, served: [Party], is_covered: [Bool]) -> List<Int> {
  covered = List.filled_by(@questions.size, at => at).filter(at => is_covered[at])
  if not @is_vague_copy(reply) { return covered }
  if Set.of(covered.filter_map(at => @questions[at].answer?.id)).size <= 1 { return covered }
  taken_for = @answers_owed(reply, served)
  covered.filter(at => @questions[at].answer is some(answer) and taken_for.has(answer.id))
}

pub fn Matter.has_answer_cited_by(self, reply: Reply) -> Bool {
  reply.reference is some(cited) and @has_answer(cited)
}

fn Matter.has_answer(self, id: Reference) -> Bool {
  @questions.any(question => question.has_answer(id))
}

fn Question.has_answer(self, id: Reference) -> Bool {
  @answer is some(answer) and id == Reference(answer.id)
}

fn Question.answered_by(self, mailing: Mailing) -> Question {
  if @answer is none and mailing.can_answer(@asked) {
    Question { ..self, answer: mailing }
  } else {
    self
  }
}

fn Entry.served_by(self, mailing: Mailing, reached: [Party], is_covered: [Bool]) -> Entry {
  claim result.letter == @letter and ends_only_for(mailing, reached, self, result)

  waits = @waits.map(wait => {
    is_served = wait.ended_by is none
      and mailing.can_answer(@letter.received)
      and reached.has(wait.party)
      and is_covered[wait.question]
    if is_served { Wait { ..wait, ended_by: mailing } } else { wait }
  })

  Entry { letter: @letter, waits }
}

pub spec fn parties_in(reached: [Recipient]) -> [Party] { reached.map(each => each.party) }

// Each wait stays as it was, or else it was open, and this reply to its party has ended it.
pub spec fn ends_only_for(mailing: Mailing, reached: [Party], before: Entry, after: Entry) -> Bool {
  after.waits.size == before.waits.size and every at, wait in before.waits {
    after.waits[at] == wait
      or (reached.has(wait.party)
        and wait.ended_by is none
        and after.waits[at] == Wait { ..wait, ended_by: mailing })
  }
}

// What a full answer does: of all that had come by `sent`, no question is open, and none of these
// parties is waiting.
pub spec fn Matter.is_settled_for(self, parties: [Party], sent: Moment) -> Bool {
  (every question in @questions { question.asked > sent or question.answer is not none })
    and every entry in @entries {
      every wait in entry.waits {
        if parties.has(wait.party) and entry.letter.received <= sent { wait.ended_by is not none }
      }
    }
}

// Whether this person, as any of the parties that they're taken for, no longer waits for this
// answer.
spec fn has_ended(
  answer: Text,
  person: Person,
  reached: [Recipient],
  before: Matter,
  after: Matter,
) -> Bool {
  any at, entry in before.entries {
    any each, wait in entry.waits {
      reached.has(Recipient { person, party: wait.party })
        and before.questions.get(wait.question)?.answer?.id == answer
        and after.entries.get(at)?.waits.get(each) != wait
    }
  }
}

spec fn ends_one_answer_at_most(
  person: Person,
  reached: [Recipient],
  before: Matter,
  after: Matter,
) -> Bool {
  every one: Text {
    every other: Text {
      one == other
        or not has_ended(one, person, reached, before, after)
        or not has_ended(other, person, reached, before, after)
    }
  }
}

// Adds a reply that was sent to `reached`. Returns whether it answered anything or ended any wait.
pub fn Matter.add_reply(edit self, reply: Reply, reached: [Recipient]) -> Bool {
  claim if reply.mailing.kind == :acknowledgment {
    @questions == old @questions and @entries == old @entries
  }

  // The letters and the deadlines stay, and whoever wasn't sent the reply goes on waiting.
  claim @entries.size == old @entries.size and @questions.size == old @questions.size
  claim every at, entry in old @entries {
    @entries[at].letter == entry.letter
      and ends_only_for(reply.mailing, parties_in(reached), entry, @entries[at])
  }

  claim @due == old @due and @closing == old @closing
  claim every at, question in old @questions { @questions[at].due == question.due }

  // An answer is never replaced, and a copy never counts as one.
  claim @replies == old @replies + [reply.mailing]
  claim every at, question in old @questions {
    @questions[at] == question
      or (question.answer is none
        and reply.mailing.kind != :copy_of_answer
        and @questions[at] == Question { ..question, answer: reply.mailing })
  }

  // A copy that doesn't say what it's a copy of never ends one person's wait for two answers.
  claim if (old self).is_unmarked_copy(reply) {
    every each in reached {
      ends_one_answer_at_most(each.person, reached, old self, self)
    }
  }

  claim if reply.mailing.kind == :answer and reply.answers.is_empty() {
    @is_settled_for(parties_in(reached), reply.mailing.sent)
  }

  (served, _) = @split_recipients(reply, reached)
  is_covered = List.filled_by(@questions.size, at => @is_covered(at, reply))
  held = @questions_held_by(reply, served, is_covered)
  if @is_vague_copy(reply) { @vague_copies.add(Reference(reply.mailing.id)) }
  @covered_by.get_or_insert(Reference(reply.mailing.id), Set()).extend(held)
  @replies.push(reply.mailing)

  questions = List.filled_by(@questions.size, at => if is_covered[at] {
    @questions[at].answered_by(reply.mailing)
  } else {
    @questions[at]
  })

  entries = @entries.map(entry => entry.served_by(reply.mailing, served, is_covered))
  has_changed = questions != @questions or entries != @entries
  @questions = questions
  @entries = entries
  has_changed
}
