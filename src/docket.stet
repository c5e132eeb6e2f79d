// Goes through the mail in order of time, as a clerk would, and sorts it into matters.
import ./choice { Choice }
import ./decisions { Decisions, Pairing, Refusal }
import ./directory { Directory, letter_keeps_described }
import ./joining { brings_new_subject, matter_for_letter }
import ./mail { Letter, Mailing, Reference, Reply }
import ./routing { Route, are_recipients, decided_route, is_too_early }
import ./matter { Entry, Matter, Outcome, Party, Recipient, Unserved, ends_only_for, parties_in }
import ./person { Person }
import ./topic { Synonyms }

part docket_terms, proofs/docket

pub type Concern =
  | letter_fits_several
  | letter_may_belong
  | reminder_of_nothing
  | reply_fits_several
  | reply_fits_several_people
  | reply_fits_several_answers
  | reply_may_belong
  | reply_to_nothing
  | reply_settles_nothing

// A letter or a reply that a clerk should look at, and the matters that it may belong to.
pub data Doubt {
  concern: Concern,
  id: Text,
  dated: Moment,
  person: Text,
  matters: List<Int>,
  answers: List<Text> = [],  // the ids of those that it may be a copy of
}

pub type Docket {
  pub readonly matters: List<Matter> = [],
  pub readonly doubts: List<Doubt> = [],
  pub readonly refusals: List<Refusal> = [],  // in order of line
  pub readonly decisions: Decisions,
  closings_made: Size = 0,
  paired_lines: Set<Int> = Set(),  // the decisions on replies that were applied to some row
  directory: Directory,
  logged: ProofOnly<List<Reply>>,  // the log of replies, in which a `pair` counts as a reference
}
  claim every matter in @matters { matter.entries.size > 0 }
  claim @directory.describes(@matters)

  // Only a clerk's decision excuses a matter from what it owes.
  claim every matter in @matters {
    if matter.closing is some(closing) { @decisions.closings.has(closing) }
  }

  // Nobody's letter is filed in another's matter, and nobody's wait is ended by another's reply.
  claim every matter in @matters { has_one_writer(matter, @decisions) }
  claim every matter in @matters { was_sent_its_replies(matter, @logged) }

fn Docket.doubt_letter(edit self, concern: Concern, letter: Letter, take matters: List<Int>) {
  @doubts.push(Doubt {
    concern,
    id: letter.id,
    dated: letter.received,
    person: letter.writer.name,
    matters,
  })
}

// Makes the clerk's closings that are dated before this moment, or else all that are left.
fn Docket.close_matters(edit self, before: Moment?) {
  proved require @can_close()
  claim @can_close() and @keeps(old self)
  claim if before is some(moment) { @has_closed_before(moment) }
  claim has_same_letters(old @matters, @matters)

  while @decisions.closings.get(@closings_made) is some(closing) {
    invariant @can_close() and @keeps(old self)

    if before is some(moment) and closing.date >= moment { break }
    matter = @directory.matter_of(closing.letter) else panic("it came before its closing")
    @matters[matter].close(closing)
    @closings_made += 1
  }
}

// Where a letter goes, once the decisions on it are applied.
data Placement { choice: Choice, is_joined_by_clerk: Bool, refusals: List<Refusal> }

// Of the decisions on a letter that can be applied, the last wins.
fn Docket.placement_of(self, letter: Letter) -> Placement {
  claim if result.choice is :one(at) {
    0 <= at < @matters.size
      and @matters[at].is_written_by(letter.writer, @decisions.reference_of(letter))
  }

  var choice = matter_for_letter(@directory, @matters, letter), refusals = List<Refusal>()
  var is_joined_by_clerk = false
  for placing in @decisions.on_letter(letter) {
    invariant if choice is :one(at) {
      0 <= at < @matters.size
        and @matters[at].is_written_by(letter.writer, @decisions.reference_of(letter))
    }

    other = placing.other else {
      choice = :missed(:nothing)
      continue
    }

    matter = @directory.matter_of(other) else continue
    if @matters[matter].may_be_from(letter.writer) {
      choice = :one(matter)
      is_joined_by_clerk = true
    } else {
      refusals.push(placing.decision.refused(:names_dont_fit))
    }
  }

  Placement { choice, is_joined_by_clerk, refusals }
}

fn Docket.file_letter(edit self, letter: Letter) {
  proved require are_no_later_than(@matters, letter.received)
  claim are_no_later_than(@matters, letter.received) and @logged == old @logged
  claim @keeps(old self)
  claim every other: Letter {
    times_filed(@matters, other)
      == times_filed(old @matters, other) + if other == letter { 1 } else { 0 }
  }

  Placement { choice, is_joined_by_clerk, refusals } = @placement_of(letter)
  @refusals.append(refusals)
  match choice {
    :one(matter) => {
      has_new_subject = not is_joined_by_clerk and brings_new_subject(@directory, matter, letter)
      @directory.add_letter(matter, letter)
      spec before = @matters[matter]
      @matters[matter].add_letter(letter, has_new_subject)
      proof letter_keeps_replies_sent(before, @matters[matter], @logged)
      proof letter_keeps_one_writer(before, @matters[matter], @decisions)
      proof letter_keeps_described(
        old @directory,
        @directory,
        old @matters,
        @matters,
        matter,
        letter,
      )
      return
    }
    :missed(:tie(matters) | :several_people(matters)) =>
      @doubt_letter(:letter_fits_several, letter, matters)
    :missed(:near(near)) => @doubt_letter(:letter_may_belong, letter, near)
    :missed(:nothing) => if letter.is_reminder { @doubt_letter(:reminder_of_nothing, letter, []) }
  }

  @directory.add_letter(@matters.size, letter)
  @matters.push(Matter(letter))
  proof letter_keeps_described(
    old @directory,
    @directory,
    old @matters,
    @matters,
    old @matters.size,
    letter,
  )
}

fn Docket.doubt_reply(
  edit self,
  concern: Concern,
  reply: Reply,
  recipient: Person,
  take matters: List<Int>,
) {
  @doubts.push(Doubt {
    concern,
    id: reply.mailing.id,
    dated: reply.mailing.sent,
    person: recipient.name,
    matters,
  })
}

// Lists a copy for each of these people, in the order of its `to` and `cc` lines.
fn Docket.doubt_copy(edit self, reply: Reply, matter: Int, unserved: [Unserved]) {
  in_order = unserved.sorted_by(
    each => reply.to.find(each.person)
      else reply.to.size + (reply.cc.find(each.person) else panic("it reached them"))
  )
  @doubts.append(in_order.map(each => Doubt {
    concern: :reply_fits_several_answers,
    id: reply.mailing.id,
    dated: reply.mailing.sent,
    person: each.person.name,
    matters: [matter],
    answers: each.answers,
  }))
}

fn Docket.file_reply(edit self, reply: Reply) {
  proved require @logged.has(@decisions.backed(reply))
  claim @has_followed(
    decided_route(old @directory, old @matters, reply, @decisions.on_reply(reply)),
    reply,
    old self,
  )
  claim @keeps(old self) and @accounts_for(@decisions.backed(reply))
  claim @logged == old @logged
  claim has_same_letters(old @matters, @matters)

  route = decided_route(@directory, @matters, reply, @decisions.on_reply(reply))
  spec cited = @decisions.backed(reply)
  @paired_lines.extend(route.applied)
  for at, (recipient, miss) in route.unplaced {
    invariant every each in route.unplaced[..at] { is_listed(@doubts, reply, each.0) }

    match miss {
      :tie(matters) => @doubt_reply(:reply_fits_several, reply, recipient, matters)
      :several_people(matters) =>
        @doubt_reply(:reply_fits_several_people, reply, recipient, matters)
      :near(matters) => @doubt_reply(:reply_may_belong, reply, recipient, matters)
      :nothing => @doubt_reply(:reply_to_nothing, reply, recipient, [])
    }
  }

  for matter, reached in route.reached {
    invariant every at in 0..@matters.size {
      if _rest.has(at) {
        @matters[at] == (old @matters)[at]
      } else {
        follows(route, at, reply, (old @matters)[at], @matters[at])
      }
    }

    @directory.add_reply(matter, reply, route.only_paired.has(matter))
    spec before = @matters[matter]
    prove are_recipients(reached, (old @matters)[matter], cited)
    prove before.entries == (old @matters)[matter].entries
    Outcome { has_settled, unserved } =
      @matters[matter].add_reply(reply, reached, route.copy_pairing)
    proof reply_keeps_replies_sent(before, @matters[matter], cited, reached, @logged, @decisions)
    @doubt_copy(reply, matter, unserved)
    if not has_settled and unserved.is_empty() and reply.mailing.kind != :acknowledgment {
      @doubt_reply(:reply_settles_nothing, reply, @matters[matter].first_letter().writer, [matter])
    }
  }

  proof following_accounts_for(old self, self, route, cited)
}

fn Docket.file_replies(edit self, replies: [Reply]) {
  proved require @can_close() and every reply in replies { @logged.has(@decisions.backed(reply)) }
  claim @can_close() and @keeps(old self)
  claim every reply in replies { @accounts_for(@decisions.backed(reply)) }
  claim @logged == old @logged
  claim has_same_letters(old @matters, @matters)

  for reply in replies {
    invariant @can_close() and @keeps(old self)

    spec before = self
    @close_matters(before: reply.mailing.sent)
    @file_reply(reply)
    proof still_accounts_for(before, self)
  }
}

// Returns the decisions on replies that were applied to no row. The reason has to wait until all of
// the mail is filed, since a letter that came too late had no matter to compare the names with.
fn Docket.refused_pairings(self, replies: [Reply]) -> List<Refusal> {
  var early = Set<Int>(), refusals = List<Refusal>()
  for reply in replies {
    for pairing in @decisions.on_reply(reply) {
      line = pairing.decision.line
      if @paired_lines.has(line) or not pairing.decision.covers(reply.mailing.sent) { continue }
      if is_too_early(@directory, @matters, reply, pairing) { early.add(line) }
    }
  }

  for _, pairings in @decisions.pairings {
    for Pairing { decision, .. } in pairings {
      if @paired_lines.has(decision.line) { continue }
      refusals.push(
        decision.refused(if early.has(decision.line) { :too_early } else { :names_dont_fit })
      )
    }
  }

  refusals
}

// Returns the doubts that no clerk has checked.
pub fn Docket.open_doubts(self) -> List<Doubt> {
  // No doubt is hidden by a decision on another entry, or by one that's older than its row.
  claim every doubt in @doubts {
    result.has(doubt) or @decisions.has_check_since(doubt.id, doubt.dated)
  }

  @doubts.filter(doubt => not @decisions.has_checked(doubt.id, doubt.dated, doubt.person))
}

// Counts the letters that came with this one, and that its reference leads back through.
fn citation_depth(letter: Letter, references: Map<(Moment, Reference), Reference?>) -> Int {
  var cited = letter.reference else return 0
  var seen = Set.of([Reference(letter.id)])
  while references.get((letter.received, cited)) is some(next) and seen.add(cited) {
    cited = next else break
  }

  seen.size - 1
}

// Of letters that came together, each goes before those that cite it, and otherwise the original
// goes before its reminders and forwarded copies.
fn in_order_of_arrival(letters: [Letter]) -> List<Letter> {
  claim is_permutation(result, letters)
  claim every at in 1..result.size { result[at - 1].received <= result[at].received }

  references = Map.of(letters, each => ((each.received, Reference(each.id)), each.reference))
  letters.sorted_by(
    each => (
      each.received,
      citation_depth(each, references),
      each.is_reminder,
      each.forwarder is not none,
      each.id[..],
    )
  )
}

// `synonyms` are those with which the logs were read.
pub fn Docket.new(
  letters: [Letter],
  replies: [Reply],
  synonyms: Synonyms = Synonyms([]),
  decisions: Decisions = Decisions([], [], []),
) -> Docket {
  // Each letter is in exactly one matter, and no matter has a letter that wasn't given.
  claim every letter: Letter {
    times_filed(result.matters, letter) == letters.count(each => each == letter)
  }

  // No reply is lost, for anyone that it's addressed to.
  claim result.logged == replies.map(reply => decisions.backed(reply))
  claim every reply in replies { result.accounts_for(decisions.backed(reply)) }

  arrivals = in_order_of_arrival(letters)
  departures =
    replies.sorted_by(each => (each.mailing.sent, Int(each.mailing.kind), each.mailing.id[..]))

  var docket = Docket {
    decisions,
    directory: Directory(letters, replies, synonyms, decisions.renamings.values()),
    logged: proof_only(replies.map(reply => decisions.backed(reply))),
  }

  var next_reply = 0
  for at, letter in arrivals {
    invariant every other: Letter {
      times_filed(docket.matters, other) == arrivals[..at].count(each => each == other)
    }

    invariant at == 0 or are_no_later_than(docket.matters, arrivals[at - 1].received)
    invariant 0 <= next_reply <= departures.size
      and every done in departures[..next_reply] { docket.accounts_for(decisions.backed(done)) }
    invariant at > 0 or docket.matters.is_empty()

    sent_before = departures.partition_point(reply => reply.mailing.sent < letter.received)
    spec before_replies = docket
    docket.file_replies(departures[next_reply..sent_before])
    proof still_accounts_for(before_replies, docket)
    next_reply = sent_before
    spec before_letter = docket
    docket.close_matters(before: letter.received)
    docket.file_letter(letter)
    proof still_accounts_for(before_letter, docket)
  }

  spec before_rest = docket
  docket.file_replies(departures[next_reply..])
  proof still_accounts_for(before_rest, docket)
  spec before_closing = docket
  docket.close_matters(before: none)
  docket.refusals.append(decisions.unknown.map(each => each.refused(:no_such_entry)))
  docket.refusals.append(docket.refused_pairings(replies))
  docket.refusals.sort_by(each => each.line)
  proof still_accounts_for(before_closing, docket)
  docket
}
