// Goes through the mail in order of time, as a clerk would, and sorts it into matters.
import ./mail { Letter, Mailing, Reply }
import ./matching { Directory, Route, are_recipients }
import ./matter { Entry, Matter, Party, ends_only_for }
import ./person { Person }

part proofs/docket

pub type Concern =
  | letter_fits_several
  | letter_may_belong
  | reminder_of_nothing
  | reply_fits_several
  | reply_may_belong
  | reply_to_nothing
  | reply_settles_nothing

// A letter or a reply that a clerk should look at, and the matters that it may belong to.
pub data Doubt { concern: Concern, id: Text, person: Text, matters: List<Int> }

pub type Docket {
  pub readonly matters: List<Matter> = [],
  pub readonly doubts: List<Doubt> = [],
  directory: Directory,
  logged: ProofOnly<List<Reply>>,  // the log of replies
}
  claim every matter in @matters { matter.entries.size > 0 }
  claim @directory.describes(@matters)

  // Nobody's letter is filed in another's matter, and nobody's wait is ended by another's reply.
  claim every matter in @matters { has_one_writer(matter) }
  claim every matter in @matters { was_sent_its_replies(matter, @logged) }

// Each letter is from the writer of an earlier one, and no two of their names contradict.
spec fn has_one_writer(matter: Matter) -> Bool {
  every at in 1..matter.entries.size {
    is_from_writer_of(matter.entries[..at], matter.entries[at].letter)
  }
}

spec fn is_from_writer_of(earlier: [Entry], letter: Letter) -> Bool {
  (any entry in earlier {
    letter.writer.is_taken_for(entry.letter.writer, letter.reference is not none)
  }) and every entry in earlier { not letter.writer.contradicts(entry.letter.writer) }
}

// Whether this person wrote or forwarded one of the matter's letters.
spec fn is_involved(person: Person, matter: Matter, reply: Reply) -> Bool {
  matter.has_letter_from(person, reply.reference) or matter.has_letter_via(person)
}

// Whether the reply went to this party, as one of the matter's letters knows them.
spec fn went_to(party: Party, entry: Entry, matter: Matter, reply: Reply) -> Bool {
  any recipient in reply.to + reply.cc {
    match party {
      :forwarder(legislator) => legislator.is_same_legislator(recipient)
      :writer => matter.has_letter_from(recipient, reply.reference)
        and not recipient.contradicts(entry.letter.writer)
    }
  }
}

spec fn was_sent_its_replies(matter: Matter, logged: [Reply]) -> Bool {
  (every mailing in matter.replies { went_to_someone(mailing, matter, logged) })
    and every entry in matter.entries { ended_rightly(entry, matter, logged) }
}

spec fn went_to_someone(mailing: Mailing, matter: Matter, logged: [Reply]) -> Bool {
  any reply in logged {
    reply.mailing == mailing
      and any recipient in reply.to + reply.cc { is_involved(recipient, matter, reply) }
  }
}

spec fn ended_rightly(entry: Entry, matter: Matter, logged: [Reply]) -> Bool {
  every wait in entry.waits {
    if wait.ended_by is some(mailing) {
      any reply in logged {
        reply.mailing == mailing and went_to(wait.party, entry, matter, reply)
      }
    }
  }
}

spec fn times_filed(matters: [Matter], letter: Letter) -> Int {
  matters.sum(matter => matter.entries.count(entry => entry.letter == letter))
}

spec fn are_no_later_than(matters: [Matter], moment: Moment) -> Bool {
  every matter in matters { matter.is_no_later_than(moment) }
}

// Whether a doubt says that the reply wasn't paired for this recipient.
pub spec fn is_listed(doubts: [Doubt], reply: Reply, recipient: Person) -> Bool {
  any doubt in doubts {
    doubt.id == reply.mailing.id
      and doubt.person == recipient.name
      and doubt.concern is :reply_fits_several | :reply_may_belong | :reply_to_nothing
  }
}

pub spec fn is_paired(matters: [Matter], reply: Reply, recipient: Person) -> Bool {
  any matter in matters {
    matter.replies.has(reply.mailing) and is_involved(recipient, matter, reply)
  }
}

// For each person on its `to` line, the reply is in a matter of theirs, or is listed under their
// name.
spec fn Docket.accounts_for(self, reply: Reply) -> Bool {
  every recipient in reply.to {
    is_paired(@matters, reply, recipient) or is_listed(@doubts, reply, recipient)
  }
}

// Whether it still has every doubt, and every matter still has its letters and replies.
spec fn Docket.keeps(self, before: Docket) -> Bool {
  (every doubt in before.doubts { @doubts.has(doubt) })
    and before.matters.size <= @matters.size
    and every at, matter in before.matters { keeps_mail(matter, @matters[at]) }
}

spec fn keeps_letters(before: Matter, after: Matter) -> Bool {
  before.entries.size <= after.entries.size
    and every at, entry in before.entries { after.entries[at].letter == entry.letter }
}

spec fn keeps_mail(before: Matter, after: Matter) -> Bool {
  keeps_letters(before, after) and every mailing in before.replies { after.replies.has(mailing) }
}

// A matter that isn't on a reply's route is untouched. In one that is, it serves those it reached.
spec fn follows(route: Route, at: Int, reply: Reply, before: Matter, after: Matter) -> Bool {
  parties = route.reached.get(at) else return after == before
  is_full_answer = reply.mailing.kind == :answer and reply.answers.is_empty()
  after.replies == before.replies + [reply.mailing]
    and after.entries.size == before.entries.size
    and (every each, entry in before.entries {
      after.entries[each].letter == entry.letter
        and ends_only_for(reply.mailing, parties, entry, after.entries[each])
    })
    and (not is_full_answer or after.is_settled_for(parties, reply.mailing.sent))
}

spec fn Docket.has_followed(self, route: Route, reply: Reply, before: Docket) -> Bool {
  @matters.size == before.matters.size
    and (every at, matter in before.matters { follows(route, at, reply, matter, @matters[at]) })
    and every each in route.unplaced { is_listed(@doubts, reply, each.0) }
}

fn Docket.doubt_letter(edit self, concern: Concern, letter: Letter, take matters: List<Int>) {
  @doubts.push(Doubt { concern, id: letter.id, person: letter.writer.name, matters })
}

fn Docket.file_letter(edit self, letter: Letter) {
  proved require are_no_later_than(@matters, letter.received)
  claim are_no_later_than(@matters, letter.received) and @logged == old @logged
  claim @keeps(old self)
  claim every other: Letter {
    times_filed(@matters, other)
      == times_filed(old @matters, other) + if other == letter { 1 } else { 0 }
  }

  match @directory.matter_for_letter(@matters, letter) {
    :one(matter) => {
      @directory.add_letter(matter, letter)
      spec before = @matters[matter]
      @matters[matter].add_letter(letter)
      proof letter_keeps_replies_sent(before, @matters[matter], @logged)
      proof letter_keeps_one_writer(before, @matters[matter])
      return
    }
    :missed(:tie(matters)) => @doubt_letter(:letter_fits_several, letter, matters)
    :missed(:near(near)) => @doubt_letter(:letter_may_belong, letter, near)
    :missed(:nothing) => if letter.is_reminder { @doubt_letter(:reminder_of_nothing, letter, []) }
  }

  @directory.add_letter(@matters.size, letter)
  @matters.push(Matter(letter))
}

fn Docket.doubt_reply(
  edit self,
  concern: Concern,
  reply: Reply,
  recipient: Person,
  take matters: List<Int>,
) {
  @doubts.push(Doubt { concern, id: reply.mailing.id, person: recipient.name, matters })
}

fn Docket.file_reply(edit self, reply: Reply) {
  proved require @logged.has(reply)
  claim @has_followed((old @directory).route(old @matters, reply), reply, old self)
  claim @keeps(old self) and @accounts_for(reply)
  claim @logged == old @logged
  claim every letter: Letter {
    times_filed(@matters, letter) == times_filed(old @matters, letter)
  }

  claim every moment: Moment {
    if are_no_later_than(old @matters, moment) { are_no_later_than(@matters, moment) }
  }

  route = @directory.route(@matters, reply)
  for at, (recipient, miss) in route.unplaced {
    invariant @logged == old @logged and @matters == old @matters
    invariant every doubt in old @doubts { @doubts.has(doubt) }
    invariant every each in route.unplaced[..at] { is_listed(@doubts, reply, each.0) }

    match miss {
      :tie(matters) => @doubt_reply(:reply_fits_several, reply, recipient, matters)
      :near(matters) => @doubt_reply(:reply_may_belong, reply, recipient, matters)
      :nothing => @doubt_reply(:reply_to_nothing, reply, recipient, [])
    }
  }

  for matter, parties in route.reached {
    invariant @logged == old @logged and @matters.size == old @matters.size
    invariant every at in 0..@matters.size {
      if _rest.has(at) {
        @matters[at] == (old @matters)[at]
      } else {
        follows(route, at, reply, (old @matters)[at], @matters[at])
      }
    }

    invariant every doubt in old @doubts { @doubts.has(doubt) }
    invariant every each in route.unplaced { is_listed(@doubts, reply, each.0) }

    invariant every letter: Letter {
      times_filed(@matters, letter) == times_filed(old @matters, letter)
    }

    invariant every moment: Moment {
      if are_no_later_than(old @matters, moment) { are_no_later_than(@matters, moment) }
    }

    @directory.add_reply(matter, reply)
    spec before = @matters[matter]
    has_settled = @matters[matter].add_reply(reply, parties)
    proof reply_keeps_replies_sent(before, @matters[matter], reply, parties, @logged)
    if not has_settled and reply.mailing.kind != :acknowledgment {
      @doubt_reply(:reply_settles_nothing, reply, @matters[matter].first_letter().writer, [matter])
    }
  }

  proof following_accounts_for(old self, self, route, reply)
}

fn Docket.file_replies(edit self, replies: [Reply]) {
  proved require every reply in replies { @logged.has(reply) }
  claim @keeps(old self) and every reply in replies { @accounts_for(reply) }
  claim @logged == old @logged
  claim every letter: Letter {
    times_filed(@matters, letter) == times_filed(old @matters, letter)
  }

  claim every moment: Moment {
    if are_no_later_than(old @matters, moment) { are_no_later_than(@matters, moment) }
  }

  for at, reply in replies {
    invariant @keeps(old self) and every done in replies[..at] { @accounts_for(done) }

    spec before = self
    @file_reply(reply)
    proof still_accounts_for(before, self)
  }
}

pub fn Docket.new(letters: [Letter], replies: [Reply]) -> Docket {
  // Each letter is in exactly one matter, and no matter has a letter that wasn't given.
  claim every letter: Letter {
    times_filed(result.matters, letter) == letters.count(each => each == letter)
  }

  // No reply is lost, for anyone that it's addressed to.
  claim result.logged == replies and every reply in replies { result.accounts_for(reply) }

  // Of letters that came together, the original goes before its reminders and forwarded copies.
  arrivals = letters.sorted_by(
    each => (each.received, each.is_reminder, each.forwarder is not none, each.id[..])
  )
  departures =
    replies.sorted_by(each => (each.mailing.sent, Int(each.mailing.kind), each.mailing.id[..]))

  var docket = Docket { directory: Directory(letters), logged: proof_only(replies) }, next_reply = 0
  for at, letter in arrivals {
    invariant every other: Letter {
      times_filed(docket.matters, other) == arrivals[..at].count(each => each == other)
    }

    invariant at == 0 or are_no_later_than(docket.matters, arrivals[at - 1].received)
    invariant 0 <= next_reply <= departures.size
      and every done in departures[..next_reply] { docket.accounts_for(done) }
    invariant at > 0 or docket.matters.is_empty()

    sent_before = departures.partition_point(reply => reply.mailing.sent < letter.received)
    spec before_replies = docket
    docket.file_replies(departures[next_reply..sent_before])
    proof still_accounts_for(before_replies, docket)
    next_reply = sent_before
    spec before_letter = docket
    docket.file_letter(letter)
    proof still_accounts_for(before_letter, docket)
  }

  spec before_rest = docket
  docket.file_replies(departures[next_reply..])
  proof still_accounts_for(before_rest, docket)
  docket
}
