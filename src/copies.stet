// Works out what a copy is a copy of, and whom it serves if it doesn't say. Such a copy is
// "unlabelled".
part of matter

// What a clerk's decisions say about a copy's original.
pub type CopyPairing =
  | as_logged
  | with_replies(List<Reference>)
  // It's paired with a matter that lacks the reply that it cites, and is still a copy of that
  // reply.
  | away_from_original

// What a copy is a copy of, so far as one matter can tell.
type Original =
  | replies(List<Reference>)
  | listed_questions  // the answers to those under its `answers`
  | unlabelled        // It may be of any answer.

// A recipient whom an unlabelled copy doesn't serve, since they're owed all of these answers.
pub data Unserved { person: Person, answers: List<Text> }

// Returns none if the reply isn't a copy.
fn Matter.original_of(self, reply: Reply, pairing: CopyPairing) -> Original? {
  claim (result is none) == (reply.mailing.kind != :copy_of_answer)
  claim if @has_no_label(reply, pairing) { result is some(:unlabelled) }

  if not reply.is_copy() { return none }
  var ids = List<Reference>()
  if pairing is :with_replies(paired) {
    ids.extend(paired)
  } else if reply.cited_original() is some(cited) {
    if @covered_by.has(cited) or pairing is :away_from_original { ids.push(cited) }
  }

  // A reference always counts if the reply is here and is known to hold certain answers. That may
  // be an earlier row with the copy's own id.
  if reply.reference is some(cited) and @covered_by.has(cited) and not @is_unlabelled(cited) {
    ids.push_unique(cited)
  }

  if not ids.is_empty() { return :replies(ids) }
  if reply.answers.is_empty() { :unlabelled } else { :listed_questions }
}

// Whether the reply with this id is an unlabelled copy. An answer with the same id outweighs that.
fn Matter.is_unlabelled(self, id: Reference) -> Bool {
  @unlabelled_copies.has(id) and not @has_answer(id)
}

// A copy of an unlabelled copy says no more than that one did.
fn Matter.counts_as_unlabelled(self, original: Original) -> Bool {
  match original {
    :replies(ids) => ids.any(id => @is_unlabelled(id))
    :listed_questions => false
    :unlabelled => true
  }
}

// Whether a copy of the reply with this id has the answer to this question.
fn Matter.is_in(self, at: Int, id: Reference) -> Bool {
  if @has_answer(id) { return @questions[at].has_answer(id) }
  @covered_by.get(id) is some(covered) and covered.has(at)
}

pub fn Matter.has_answer_cited_by(self, reply: Reply) -> Bool {
  reply.reference is some(cited) and @has_answer(cited)
}

fn Matter.has_answer(self, id: Reference) -> Bool {
  @questions.any(question => question.has_answer(id))
}

fn Question.has_answer(self, id: Reference) -> Bool {
  @answer is some(answer) and id == Reference(answer.id)
}

// Whether it's a copy that lists no questions, cites no reply that's in this matter, and that no
// clerk has paired with one.
spec fn Matter.has_no_label(self, reply: Reply, pairing: CopyPairing) -> Bool {
  reply.mailing.kind == :copy_of_answer
    and reply.answers.is_empty()
    and pairing is :as_logged
    and every mailing in @replies { reply.reference != Reference(mailing.id) }
}

// Whether a copy is taken to cover every question that has an answer.
spec fn Matter.covers_all_answers(self, is_covered: [Bool]) -> Bool {
  is_covered.size == @questions.size
    and every at, question in @questions { question.answer is none or is_covered[at] }
}

// Whether this person, as any of the parties that they're taken for, is waiting for this answer.
spec fn Matter.owes(self, answer: Text, person: Person, reached: [Recipient]) -> Bool {
  any entry in @entries {
    any wait in entry.waits {
      reached.has(Recipient { person, party: wait.party })
        and wait.ended_by is none
        and @questions.get(wait.question)?.answer?.id == answer
    }
  }
}

// Returns the ids of the answers that these parties are owed and that the copy may be of, in order
// of sending.
fn Matter.answers_owed(self, parties: [Party], is_covered: [Bool]) -> List<Text> {
  claim if @covers_all_answers(is_covered) {
    every entry in @entries {
      every wait in entry.waits {
        if wait.ended_by is none
            and parties.has(wait.party)
            and @questions[wait.question].answer is some(answer) {
          result.has(answer.id)
        }
      }
    }
  }

  var owed = List<Mailing>()
  for at, entry in @entries {
    invariant if @covers_all_answers(is_covered) {
      every done in @entries[..at] { @has_answers_for(done.waits, parties, owed) }
    }

    for next, wait in entry.waits {
      invariant if @covers_all_answers(is_covered) {
        @has_answers_for(entry.waits[..next], parties, owed)
          and every done in @entries[..at] { @has_answers_for(done.waits, parties, owed) }
      }

      if wait.ended_by is not none or not parties.has(wait.party) { continue }
      answer = @questions[wait.question].answer else continue
      if is_covered[wait.question] { owed.push_unique(answer) }
    }
  }

  ids = @replies.filter(each => owed.has(each)).map(each => each.id)
  prove every answer in owed { not @replies.has(answer) or ids.has(answer.id) }
  once_each = Set.of(ids).keys()
  prove every id in ids { once_each.has(id) }
  once_each
}

spec fn Matter.has_answers_for(self, waits: [Wait], parties: [Party], owed: [Mailing]) -> Bool {
  every wait in waits {
    if wait.ended_by is none
        and parties.has(wait.party)
        and @questions.get(wait.question)?.answer is some(answer) {
      owed.has(answer)
    }
  }
}

spec fn Matter.owes_one_at_most(self, person: Person, reached: [Recipient]) -> Bool {
  every one: Text {
    every other: Text {
      one == other or not @owes(one, person, reached) or not @owes(other, person, reached)
    }
  }
}

fn parties_of(person: Person, reached: [Recipient]) -> List<Party> {
  reached.filter(each => each.person == person).map(each => each.party)
}

// Returns the parties that an unlabelled copy serves, and the people whom it doesn't. Someone who
// is on it twice is listed once.
fn Matter.split_recipients(
  self,
  reached: [Recipient],
  is_covered: [Bool],
) -> (List<Party>, List<Unserved>) {
  claim every party in result.0 { parties_in(reached).has(party) }
  claim if @covers_all_answers(is_covered) {
    every each in reached {
      not result.0.has(each.party) or @owes_one_at_most(each.person, reached)
    }
  }

  var served = reached.map(each => each.party), unserved = List<Unserved>()
  people = Set.of(reached.map(each => each.person))
  for person in people {
    invariant every party in served { parties_in(reached).has(party) }
    invariant if @covers_all_answers(is_covered) {
      every each in reached {
        _rest.has(each.person)
          or not served.has(each.party)
          or @owes_one_at_most(each.person, reached)
      }
    }

    parties = parties_of(person, reached)
    answers = @answers_owed(parties, is_covered)
    if answers.size > 1 and parties.any(party => served.has(party)) {
      served.retain(party => not parties.has(party))
      unserved.push(Unserved { person, answers })
    }
  }

  (served, unserved)
}

// Returns the questions that a later copy of an unlabelled one can cover. Where it may be of
// several answers, it's known to hold only those that it's taken for.
fn Matter.questions_taken_for(
  self,
  covered: [Int],
  served: [Party],
  is_covered: [Bool],
) -> List<Int> {
  if Set.of(covered.filter_map(at => @questions[at].answer?.id)).size <= 1 { return covered }
  taken_for = @answers_owed(served, is_covered)
  covered.filter(at => @questions[at].answer is some(answer) and taken_for.has(answer.id))
}

// Whether this person, as any of the parties that they're taken for, no longer waits for this
// answer.
spec fn has_ended(
  answer: Text,
  person: Person,
  reached: [Recipient],
  before: Matter,
  after: Matter,
) -> Bool {
  any at, entry in before.entries {
    any each, wait in entry.waits {
      reached.has(Recipient { person, party: wait.party })
        and before.questions.get(wait.question)?.answer?.id == answer
        and after.entries.get(at)?.waits.get(each) != wait
    }
  }
}

spec fn ends_one_answer_at_most(
  person: Person,
  reached: [Recipient],
  before: Matter,
  after: Matter,
) -> Bool {
  every one: Text {
    every other: Text {
      one == other
        or not has_ended(one, person, reached, before, after)
        or not has_ended(other, person, reached, before, after)
    }
  }
}
