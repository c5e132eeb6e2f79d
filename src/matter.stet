// One person's business with the office: what they've asked, and who has been sent the answers.
// Whichever letters and replies are brought together here, the rules in NOTES.md hold.
import time { DayNumber }
import ./decisions { Closing }
import ./mail { Letter, Mailing, Reference, Reply, Wording }
import ./person { Person }

part copies

pub type Party = writer | forwarder(Person)

// Someone on a reply's `to` or `cc` line, and a party that they're taken for. There may be several.
pub data Recipient { person: Person, party: Party }

pub type Question {
  pub readonly wording: Wording,
  is_subject: Bool,  // Its letter listed no questions, so the subject stands for them.
  pub readonly asked: Moment,
  pub readonly due: DayNumber,
  pub readonly is_urgent: Bool,  // An urgent letter asked it, or has joined its matter since.
  pub readonly answer: Mailing? = none,
}
  claim if @answer is some(reply) { reply.sent >= @asked and reply.kind != :acknowledgment }

// Someone's wait to be sent the answer to one of the matter's questions.
pub data Wait { party: Party, question: Int, ended_by: Mailing? = none }

// A letter, and the waits that it began.
pub type Entry { pub readonly letter: Letter, pub readonly waits: List<Wait> }
  claim @waits.size > 0 and @waits[0].party == sender_of(@letter)
  claim every wait in @waits {
    if wait.ended_by is some(reply) {
      reply.sent >= @letter.received and reply.kind != :acknowledgment
    }
  }

pub type Matter {
  pub readonly due: DayNumber,  // its first letter's, or a forwarded or urgent one's if sooner
  pub readonly entries: List<Entry> = [],
  pub readonly questions: List<Question> = [],
  pub readonly replies: List<Mailing> = [],
  pub readonly closing: Closing? = none,  // The waits are kept, since a later letter undoes it.
  covered_by: Map<Reference, Set<Int>> = Map(),  // each reply's questions, for a copy that cites it
  unlabelled_copies: Set<Reference> = Set(),  // and copies of them
}
  // The letters are in order of arrival, so the first is the earliest.
  claim every late in 0..@entries.size {
    every early in 0..late {
      @entries[early].letter.received <= @entries[late].letter.received
    }
  }

  // No closing hides a letter that came after it.
  claim if @closing is some(closed) {
    every entry in @entries { entry.letter.received <= closed.date }
  }

  claim every question in @questions {
    any entry in @entries { entry.letter.received == question.asked }
  }

  claim @entries.is_empty() or is_set_by_a_letter(@due, @entries)
  claim every question in @questions { is_set_by_a_letter(question.due, @entries) }

  claim every question in @questions {
    if question.answer is some(answer) { @replies.has(answer) }
  }

  claim every cited, _ in @covered_by {
    any mailing in @replies { Reference(mailing.id) == cited }
  }

  // Every wait is for one of the questions, and the writer has waited for each of them.
  claim every entry in @entries {
    every wait in entry.waits { 0 <= wait.question < @questions.size }
  }

  claim every at in 0..@questions.size {
    any entry in @entries { has_wait(entry.waits, :writer, at) }
  }

  // An urgent letter's questions, and all that were asked before it came, are marked and due by its
  // deadline. No question is marked unless an urgent letter came with it or after it.
  claim every entry in @entries {
    every at, question in @questions {
      if entry.letter.is_urgent and is_raised_by(entry, at, question) {
        question.is_urgent and question.due <= entry.letter.due
      }
    }
  }

  claim every question in @questions {
    not question.is_urgent or any entry in @entries {
      entry.letter.is_urgent and question.asked <= entry.letter.received
    }
  }

spec fn is_raised_by(entry: Entry, at: Int, question: Question) -> Bool {
  question.asked < entry.letter.received or any wait in entry.waits { wait.question == at }
}

spec fn has_wait(waits: [Wait], party: Party, question: Int) -> Bool {
  any wait in waits { wait.party == party and wait.question == question }
}

// It's some letter's own deadline. A reminder's counts only if it came first, came from a
// legislator or is urgent.
pub spec fn is_set_by_a_letter(due: DayNumber, entries: [Entry]) -> Bool {
  any at, entry in entries {
    entry.letter.due == due
      and (at == 0
        or not entry.letter.is_reminder
        or entry.letter.forwarder is not none
        or entry.letter.is_urgent)
  }
}

pub spec fn Matter.is_no_later_than(self, moment: Moment) -> Bool {
  every entry in @entries { entry.letter.received <= moment }
}

pub fn Matter.new(letter: Letter) -> Matter {
  claim result.entries.size == 1 and result.entries[0].letter == letter
  claim every wait in result.entries[0].waits { wait.ended_by is none }
  claim every question in result.questions { question.answer is none }
  claim result.due == letter.due and result.closing is none
  claim every question in result.questions { question.due == letter.due }

  var matter = Matter { due: letter.due }
  matter.add_letter(letter)
  matter
}

pub fn Matter.first_letter(self) -> read Letter { @entries[0].letter }

pub fn Matter.is_answered(self) -> Bool { @questions.all(question => question.answer is not none) }

// Only a clerk closes a matter. One in which everyone has their answer is "settled".
pub fn Matter.is_closed(self) -> Bool { @closing is not none }

pub fn Matter.owes_an_answer(self) -> Bool { not @is_closed() and not @is_answered() }
pub fn Matter.owes_anything(self) -> Bool { not @is_closed() and not @is_settled() }

pub fn Matter.close(edit self, closing: Closing) {
  proved require @is_no_later_than(closing.date)
  claim identical(self, Matter { ..old self, closing })

  @closing = closing
}

pub spec fn Matter.has_letter_from(self, person: Person, reference: Reference?) -> Bool {
  any entry in @entries {
    person.is_taken_for(entry.letter.writer, reference is not none)
  }
}

pub spec fn Matter.is_written_by(self, person: Person, reference: Reference?) -> Bool {
  @has_letter_from(person, reference)
    and every entry in @entries { not person.contradicts(entry.letter.writer) }
}

pub spec fn Matter.has_letter_via(self, legislator: Person) -> Bool {
  any entry in @entries {
    entry.letter.forwarder is some(forwarder) and forwarder.is_same_legislator(legislator)
  }
}

// Whether mail to this person is mail to this party of the matter.
pub spec fn Matter.is_party(self, party: Party, person: Person, reference: Reference?) -> Bool {
  :forwarder(legislator) = party else return @is_written_by(person, reference)
  legislator.is_same_legislator(person)
    and any entry in @entries { entry.letter.forwarder == legislator }
}

// Returns each way that this person has been logged as forwarding one of the letters.
pub fn Matter.as_forwarder(self, person: Person) -> List<Party> {
  claim every party in result { party != :writer and @is_party(party, person, none) }
  claim result.is_empty() == not @has_letter_via(person)

  forwarders = @entries.filter_map(entry => entry.letter.forwarder)
  forwarders.filter(each => each.is_same_legislator(person)).map(each => Party.forwarder(each))
}

// Whether this person is the writer of these letters, given a reference to back it.
fn may_have_written(person: Person, entries: [Entry]) -> Bool {
  entries.any(entry => person.likeness(entry.letter.writer) != :different)
    and entries.all(entry => not person.contradicts(entry.letter.writer))
}

pub fn Matter.may_be_from(self, person: Person) -> Bool {
  claim every reference: Reference { result == @is_written_by(person, reference) }

  may_have_written(person, @entries)
}

// Whether this person had written or forwarded here by this date, given a reference to back it.
pub fn Matter.involved(self, person: Person, date: Moment) -> Bool {
  by_then = @entries[..@entries.partition_point(entry => entry.letter.received <= date)]
  may_have_written(person, by_then)
    or by_then.any(entry => entry.letter.forwarder is some(via) and via.is_same_legislator(person))
}

// Whether this writer or forwarder lacks an answer, even if a clerk has closed the matter.
pub fn Matter.is_unsent_to(self, person: Person) -> Bool {
  @entries.any(
    entry => entry.waits.any(
      wait => wait.ended_by is none and match wait.party {
        :writer => @may_be_from(person)
        :forwarder(legislator) => legislator.is_same_legislator(person)
      }
    )
  )
}

pub fn Matter.is_waiting(self, party: Party) -> Bool {
  not @is_closed()
    and @entries.any(
      entry => entry.waits.any(wait => wait.party == party and wait.ended_by is none)
    )
}

// Whether every question is answered, and everyone who waited has been sent the answer.
pub fn Matter.is_settled(self) -> Bool {
  // No letter is left in a settled matter without a real reply that was sent after it came.
  claim if result {
    every entry in @entries {
      entry.waits[0].ended_by is some(reply)
        and reply.sent >= entry.letter.received
        and reply.kind != :acknowledgment
    }
  }

  @is_answered() and @entries.all(entry => entry.waits.all(wait => wait.ended_by is not none))
}

// Whether the letter chases this question, as opposed to asking it afresh or not at all.
fn Matter.is_chased(self, question: Question, letter: Letter) -> Bool {
  is_listed = letter.questions.any(wording => wording.is_same_as(question.wording))
  if not is_listed and not letter.questions.is_empty() { return false }

  question.answer is none
    or letter.forwarder is not none
    or (letter.is_reminder and (is_listed or @is_answered()))
}

fn sender_of(letter: Letter) -> Party {
  if letter.forwarder is some(person) { :forwarder(person) } else { :writer }
}

// Who waits for the answer to a new question: whoever sent it in, the writer, and each legislator
// who forwarded the matter as a whole.
fn Matter.audience(self, sender: Party) -> List<Party> {
  claim result.size > 0 and result[0] == sender and result.has(:writer)
  claim every entry in @entries {
    if entry.letter.questions.is_empty() { result.has(sender_of(entry.letter)) }
  }

  var parties: List<Party> = [sender]
  parties.push_unique(:writer)
  for entry in @entries {
    if entry.letter.questions.is_empty() { parties.push_unique(sender_of(entry.letter)) }
  }

  parties
}

// The sender's waits for questions that have been asked already.
fn Matter.waits_chased_by(self, letter: Letter) -> List<Wait> {
  claim every wait in result {
    wait.party == sender_of(letter)
      and 0 <= wait.question < @questions.size
      and wait.ended_by is none
  }

  var waits = List<Wait>()
  for at, question in @questions {
    if @is_chased(question, letter) { waits.push(Wait { party: sender_of(letter), question: at }) }
  }

  waits
}

// Each party's wait for each question from `start` up to `end`.
fn waits_for(parties: [Party], start: Int, end: Int) -> List<Wait> {
  claim every wait in result { start <= wait.question < end and wait.ended_by is none }
  claim every party in parties {
    every at in start..end { has_wait(result, party, at) }
  }

  claim if start < end and parties.size > 0 { result.size > 0 and result[0].party == parties[0] }

  var waits = List<Wait>()
  for question in start..end { waits.append(parties.map(party => Wait { party, question })) }
  waits
}

spec fn is_awaited(wording: Wording, party: Party, waits: [Wait], questions: [Question]) -> Bool {
  any wait in waits {
    wait.party == party
      and 0 <= wait.question < questions.size
      and wording.is_same_as(questions[wait.question].wording)
  }
}

spec fn brought_forward(due: DayNumber, letter: Letter) -> Int {
  if letter.forwarder is none and not letter.is_urgent { due } else { min(due, letter.due) }
}

// A letter that lists no questions asks its subject, if that's new or it chases nothing else.
pub fn Matter.add_letter(edit self, letter: Letter, has_new_subject: Bool = false) {
  proved require @is_no_later_than(letter.received)
  proved require if @entries.is_empty() { @due == letter.due }

  claim @entries.size == old @entries.size + 1
  claim @entries[..old @entries.size] == old @entries
    and @entries[old @entries.size].letter == letter
  claim not @is_settled() and @closing is none

  // No letter puts off a deadline, and a reminder gains no time even for a question that it adds.
  claim @due <= old @due and @questions.size >= old @questions.size
  claim every at, question in old @questions { @questions[at].due <= question.due }
  claim if letter.is_reminder {
    every at in old @questions.size..@questions.size { @questions[at].due <= old @due }
  }

  // Only a forwarded or an urgent letter moves a deadline, and no letter changes an answer.
  claim @due == brought_forward(old @due, letter) and @replies == old @replies
  claim every at, question in old @questions {
    @questions[at].due == brought_forward(question.due, letter)
      and @questions[at].is_urgent == (question.is_urgent or letter.is_urgent)
      and @questions[at].wording == question.wording
      and @questions[at].answer == question.answer
  }

  claim every question in @questions[old @questions.size..] {
    question.answer is none
      and question.asked == letter.received
      and question.is_urgent == letter.is_urgent
      and question.due == if letter.is_reminder { @due } else { letter.due }
  }

  // Its sender waits for every question that it lists, and nobody's wait starts out as ended.
  claim every wording in letter.questions {
    is_awaited(wording, sender_of(letter), @entries[old @entries.size].waits, @questions)
  }

  claim every wait in @entries[old @entries.size].waits { wait.ended_by is none }

  // If it lists none, a new subject is a new question.
  claim if has_new_subject and letter.questions.is_empty() {
    @questions.size == old @questions.size + 1
      and @questions[old @questions.size].wording == letter.subject
  }

  // The writer waits for each new question, as does whoever forwarded the matter as a whole.
  claim every entry in old @entries {
    every at in old @questions.size..@questions.size {
      not entry.letter.questions.is_empty()
        or has_wait(@entries[old @entries.size].waits, sender_of(entry.letter), at)
    }
  }

  @closing = none
  chased = @waits_chased_by(letter)
  is_subject = (has_new_subject or chased.is_empty()) and letter.questions.is_empty()
  var fresh = letter.questions.filter(
    wording => not chased.any(wait => wording.is_same_as(@questions[wait.question].wording))
  )
  if is_subject { fresh.push(letter.subject) }
  added = waits_for(@audience(sender_of(letter)), @questions.size, @questions.size + fresh.size)

  // A legislator's or an urgent letter's shorter deadline covers what's still unanswered.
  if letter.forwarder is not none or letter.is_urgent {
    @due = min(@due, letter.due)
    for edit question in @questions {
      question.due = min(question.due, letter.due)
      question.is_urgent = question.is_urgent or letter.is_urgent
    }
  }

  due = if letter.is_reminder { @due } else { letter.due }
  @questions.append(fresh.map(wording => Question {
    wording,
    is_subject,
    asked: letter.received,
    due,
    is_urgent: letter.is_urgent,
  }))

  prove every at, wording in fresh {
    is_awaited(wording, sender_of(letter), added, @questions)
  } by {
    prove has_wait(added, sender_of(letter), old @questions.size + at)
  }

  @entries.push(Entry { letter, waits: chased + added })
}

// A reply may shorten a question, so long as no other question fits as well.
fn Matter.is_named(self, question: Question, name: Wording) -> Bool {
  if name.is_same_as(question.wording) { return true }
  name.topic.overlap(question.wording.topic) == :close
    and @questions.all(
      other => other.wording.is_same_as(question.wording)
        or name.topic.overlap(other.wording.topic) is not :close | :same
    )
}

// Whether a reply has this question's answer. If it's a copy, it has an `original`.
fn Matter.is_covered(self, at: Int, reply: Reply, original: Original?) -> Bool {
  question = @questions[at]
  is_named = reply.answers.any(name => @is_named(question, name))
  if original is some(copied) {
    return question.answer is not none and match copied {
      :replies(ids) => ids.any(id => @is_in(at, id))
      :listed_questions => is_named
      :unlabelled => true
    }
  }

  match reply.mailing.kind {
    :answer => is_named or reply.answers.is_empty()
    :form => is_named or question.is_subject
    :acknowledgment | :copy_of_answer => false
  }
}

fn Question.answered_by(self, mailing: Mailing) -> Question {
  if @answer is none and mailing.can_answer(@asked) {
    Question { ..self, answer: mailing }
  } else {
    self
  }
}

fn Entry.served_by(self, mailing: Mailing, reached: [Party], is_covered: [Bool]) -> Entry {
  claim result.letter == @letter and ends_only_for(mailing, reached, self, result)

  waits = @waits.map(wait => {
    is_served = wait.ended_by is none
      and mailing.can_answer(@letter.received)
      and reached.has(wait.party)
      and is_covered[wait.question]
    if is_served { Wait { ..wait, ended_by: mailing } } else { wait }
  })

  Entry { letter: @letter, waits }
}

pub spec fn parties_in(reached: [Recipient]) -> [Party] { reached.map(each => each.party) }

// Each wait stays as it was, or else it was open, and this reply to its party has ended it.
pub spec fn ends_only_for(mailing: Mailing, reached: [Party], before: Entry, after: Entry) -> Bool {
  after.waits.size == before.waits.size and every at, wait in before.waits {
    after.waits[at] == wait
      or (reached.has(wait.party)
        and wait.ended_by is none
        and after.waits[at] == Wait { ..wait, ended_by: mailing })
  }
}

// What a full answer does: of all that had come by `sent`, no question is open, and none of these
// parties is waiting.
pub spec fn Matter.is_settled_for(self, parties: [Party], sent: Moment) -> Bool {
  (every question in @questions { question.asked > sent or question.answer is not none })
    and every entry in @entries {
      every wait in entry.waits {
        if parties.has(wait.party) and entry.letter.received <= sent { wait.ended_by is not none }
      }
    }
}

// What a reply did in a matter.
pub data Outcome {
  has_settled: Bool,  // It answered a question or ended a wait.
  unserved: List<Unserved>,
}

// Adds a reply that was sent to `reached`.
pub fn Matter.add_reply(
  edit self,
  reply: Reply,
  reached: [Recipient],
  pairing: CopyPairing = :as_logged,
) -> Outcome {
  claim if reply.mailing.kind == :acknowledgment {
    @questions == old @questions and @entries == old @entries
  }

  // The letters and the deadlines stay, and whoever wasn't sent the reply goes on waiting.
  claim @entries.size == old @entries.size and @questions.size == old @questions.size
  claim every at, entry in old @entries {
    @entries[at].letter == entry.letter
      and ends_only_for(reply.mailing, parties_in(reached), entry, @entries[at])
  }

  claim @due == old @due and @closing == old @closing
  claim every at, question in old @questions { @questions[at].due == question.due }

  // An answer is never replaced, and a copy never counts as one.
  claim @replies == old @replies + [reply.mailing]
  claim every at, question in old @questions {
    @questions[at] == question
      or (question.answer is none
        and reply.mailing.kind != :copy_of_answer
        and @questions[at] == Question { ..question, answer: reply.mailing })
  }

  // A copy that doesn't say what it's a copy of never ends one person's wait for two answers.
  claim if (old self).has_no_label(reply, pairing) {
    every each in reached {
      ends_one_answer_at_most(each.person, reached, old self, self)
    }
  }

  claim if reply.mailing.kind == :answer and reply.answers.is_empty() {
    @is_settled_for(parties_in(reached), reply.mailing.sent)
  }

  original = @original_of(reply, pairing)
  is_covered = List.filled_by(@questions.size, at => @is_covered(at, reply, original))
  var served = reached.map(each => each.party), unserved = List<Unserved>()
  var held = List.filled_by(@questions.size, at => at).filter(at => is_covered[at])
  if original is some(copied) and @counts_as_unlabelled(copied) {
    (served, unserved) = @split_recipients(reached, is_covered)
    held = @questions_taken_for(held, served, is_covered)
    @unlabelled_copies.add(Reference(reply.mailing.id))
  }

  @covered_by.get_or_insert(Reference(reply.mailing.id), Set()).extend(held)
  @replies.push(reply.mailing)

  questions = List.filled_by(@questions.size, at => if is_covered[at] {
    @questions[at].answered_by(reply.mailing)
  } else {
    @questions[at]
  })

  entries = @entries.map(entry => entry.served_by(reply.mailing, served, is_covered))
  has_settled = questions != @questions or entries != @entries
  @questions = questions
  @entries = entries
  Outcome { has_settled, unserved }
}
