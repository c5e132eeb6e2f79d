// Goes through the mail in order of time, as a clerk would, and sorts it into matters.
import ./mail { Letter, Reply }
import ./matching { Directory }
import ./matter { Matter }
import ./person { Person }

pub type Concern =
  | letter_fits_several
  | letter_may_belong
  | reminder_of_nothing
  | reply_fits_several
  | reply_may_belong
  | reply_to_nothing
  | reply_settles_nothing

// A letter or a reply that a clerk should look at, and the matters that it may belong to.
pub data Doubt { concern: Concern, id: Text, person: Text, matters: List<Int> }

pub type Docket {
  pub readonly matters: List<Matter> = [],
  pub readonly doubts: List<Doubt> = [],
  directory: Directory,
}
  claim every matter in @matters { matter.entries.size > 0 }
  claim @directory.describes(@matters)

spec fn times_filed(matters: [Matter], letter: Letter) -> Int {
  matters.sum(matter => matter.entries.count(entry => entry.letter == letter))
}

spec fn are_no_later_than(matters: [Matter], moment: Moment) -> Bool {
  every matter in matters { matter.is_no_later_than(moment) }
}

fn Docket.doubt_letter(edit self, concern: Concern, letter: Letter, take matters: List<Int>) {
  @doubts.push(Doubt { concern, id: letter.id, person: letter.writer.name, matters })
}

fn Docket.file_letter(edit self, letter: Letter) {
  proved require are_no_later_than(@matters, letter.received)
  claim are_no_later_than(@matters, letter.received)
  claim every other: Letter {
    times_filed(@matters, other)
      == times_filed(old @matters, other) + if other == letter { 1 } else { 0 }
  }

  match @directory.matter_for_letter(@matters, letter) {
    :one(matter) => {
      @directory.add_letter(matter, letter)
      @matters[matter].add_letter(letter)
      return
    }
    :missed(:tie(matters)) => @doubt_letter(:letter_fits_several, letter, matters)
    :missed(:near(near)) => @doubt_letter(:letter_may_belong, letter, near)
    :missed(:nothing) => if letter.is_reminder { @doubt_letter(:reminder_of_nothing, letter, []) }
  }

  @directory.add_letter(@matters.size, letter)
  @matters.push(Matter(letter))
}

fn Docket.doubt_reply(
  edit self,
  concern: Concern,
  reply: Reply,
  recipient: Person,
  take matters: List<Int>,
) {
  @doubts.push(Doubt { concern, id: reply.mailing.id, person: recipient.name, matters })
}

fn Docket.file_reply(edit self, reply: Reply) {
  claim every letter: Letter {
    times_filed(@matters, letter) == times_filed(old @matters, letter)
  }

  claim every moment: Moment {
    if are_no_later_than(old @matters, moment) { are_no_later_than(@matters, moment) }
  }

  route = @directory.route(@matters, reply)
  for (recipient, miss) in route.unplaced {
    match miss {
      :tie(matters) => @doubt_reply(:reply_fits_several, reply, recipient, matters)
      :near(matters) => @doubt_reply(:reply_may_belong, reply, recipient, matters)
      :nothing => @doubt_reply(:reply_to_nothing, reply, recipient, [])
    }
  }

  for matter, parties in route.reached {
    invariant every letter: Letter {
      times_filed(@matters, letter) == times_filed(old @matters, letter)
    }

    invariant every moment: Moment {
      if are_no_later_than(old @matters, moment) { are_no_later_than(@matters, moment) }
    }

    @directory.add_reply(matter, reply)
    has_settled = @matters[matter].add_reply(reply, parties)
    if not has_settled and reply.mailing.kind != :acknowledgment {
      @doubt_reply(:reply_settles_nothing, reply, @matters[matter].first_letter().writer, [matter])
    }
  }
}

fn Docket.file_replies(edit self, replies: [Reply]) {
  claim every letter: Letter {
    times_filed(@matters, letter) == times_filed(old @matters, letter)
  }

  claim every moment: Moment {
    if are_no_later_than(old @matters, moment) { are_no_later_than(@matters, moment) }
  }

  for reply in replies { @file_reply(reply) }
}

pub fn Docket.new(letters: [Letter], replies: [Reply]) -> Docket {
  // Each letter is in exactly one matter, and no matter has a letter that wasn't given.
  claim every letter: Letter {
    times_filed(result.matters, letter) == letters.count(each => each == letter)
  }

  // Of letters that came together, the original goes before its reminders and forwarded copies.
  arrivals = letters.sorted_by(
    each => (each.received, each.is_reminder, each.forwarder is not none, each.id[..])
  )
  departures =
    replies.sorted_by(each => (each.mailing.sent, Int(each.mailing.kind), each.mailing.id[..]))

  var docket = Docket { directory: Directory(letters) }, next_reply = 0
  for at, letter in arrivals {
    invariant every other: Letter {
      times_filed(docket.matters, other) == arrivals[..at].count(each => each == other)
    }

    invariant at == 0 or are_no_later_than(docket.matters, arrivals[at - 1].received)
    invariant at > 0 or docket.matters.is_empty()

    sent_before = departures.partition_point(reply => reply.mailing.sent < letter.received)
    docket.file_replies(departures[next_reply..sent_before])
    next_reply = sent_before
    docket.file_letter(letter)
  }

  docket.file_replies(departures[next_reply..])
  docket
}
