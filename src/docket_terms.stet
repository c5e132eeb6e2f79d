// The terms in which the docket's claims are stated.
part of docket

// Each letter is from the writer of an earlier one, and no two of their names contradict.
spec fn has_one_writer(matter: Matter, decisions: Decisions) -> Bool {
  every at in 1..matter.entries.size {
    is_from_writer_of(matter.entries[..at], matter.entries[at].letter, decisions)
  }
}

spec fn is_from_writer_of(earlier: [Entry], letter: Letter, decisions: Decisions) -> Bool {
  (any entry in earlier {
    letter.writer.is_taken_for(entry.letter.writer, decisions.reference_of(letter) is not none)
  }) and every entry in earlier { not letter.writer.contradicts(entry.letter.writer) }
}

// Whether this person wrote or forwarded one of the matter's letters.
spec fn is_involved(person: Person, matter: Matter, reply: Reply) -> Bool {
  matter.has_letter_from(person, reply.reference) or matter.has_letter_via(person)
}

// Whether the reply went to this party, as one of the matter's letters knows them.
spec fn went_to(party: Party, entry: Entry, matter: Matter, reply: Reply) -> Bool {
  any recipient in reply.to + reply.cc {
    match party {
      :forwarder(legislator) => legislator.is_same_legislator(recipient)
      :writer => matter.has_letter_from(recipient, reply.reference)
        and not recipient.contradicts(entry.letter.writer)
    }
  }
}

spec fn was_sent_its_replies(matter: Matter, logged: [Reply]) -> Bool {
  (every mailing in matter.replies { went_to_someone(mailing, matter, logged) })
    and every entry in matter.entries { ended_rightly(entry, matter, logged) }
}

spec fn went_to_someone(mailing: Mailing, matter: Matter, logged: [Reply]) -> Bool {
  any reply in logged {
    reply.mailing == mailing
      and any recipient in reply.to + reply.cc { is_involved(recipient, matter, reply) }
  }
}

spec fn ended_rightly(entry: Entry, matter: Matter, logged: [Reply]) -> Bool {
  every wait in entry.waits {
    if wait.ended_by is some(mailing) {
      any reply in logged {
        reply.mailing == mailing and went_to(wait.party, entry, matter, reply)
      }
    }
  }
}

spec fn times_filed(matters: [Matter], letter: Letter) -> Int {
  matters.sum(matter => matter.entries.count(entry => entry.letter == letter))
}

spec fn are_no_later_than(matters: [Matter], moment: Moment) -> Bool {
  every matter in matters { matter.is_no_later_than(moment) }
}

// No letter has been filed, lost or repeated, so there's none that's later than before.
spec fn has_same_letters(before: [Matter], after: [Matter]) -> Bool {
  (every letter: Letter { times_filed(after, letter) == times_filed(before, letter) })
    and every moment: Moment {
      if are_no_later_than(before, moment) { are_no_later_than(after, moment) }
    }
}

// Whether a doubt says that the reply wasn't paired for this recipient.
spec fn is_listed(doubts: [Doubt], reply: Reply, recipient: Person) -> Bool {
  any doubt in doubts {
    doubt.id == reply.mailing.id
      and doubt.person == recipient.name
      and doubt.concern is :reply_fits_several | :reply_fits_several_people | :reply_may_belong
        | :reply_to_nothing
  }
}

spec fn is_paired(matters: [Matter], reply: Reply, recipient: Person) -> Bool {
  any matter in matters {
    matter.replies.has(reply.mailing) and is_involved(recipient, matter, reply)
  }
}

// For each person on its `to` line, the reply is in a matter of theirs, or is listed under their
// name.
spec fn Docket.accounts_for(self, reply: Reply) -> Bool {
  every recipient in reply.to {
    is_paired(@matters, reply, recipient) or is_listed(@doubts, reply, recipient)
  }
}

// Whether it still has every doubt, and every matter still has its letters and replies.
spec fn Docket.keeps(self, before: Docket) -> Bool {
  (every doubt in before.doubts { @doubts.has(doubt) })
    and before.matters.size <= @matters.size
    and every at, matter in before.matters { keeps_mail(matter, @matters[at]) }
}

spec fn keeps_letters(before: Matter, after: Matter) -> Bool {
  before.entries.size <= after.entries.size
    and every at, entry in before.entries { after.entries[at].letter == entry.letter }
}

spec fn keeps_mail(before: Matter, after: Matter) -> Bool {
  keeps_letters(before, after) and every mailing in before.replies { after.replies.has(mailing) }
}

// A matter that isn't on a reply's route is untouched. In one that is, it serves those it reached.
spec fn follows(route: Route, at: Int, reply: Reply, before: Matter, after: Matter) -> Bool {
  reached = route.reached.get(at) else return after == before
  parties = parties_in(reached)
  is_full_answer = reply.mailing.kind == :answer and reply.answers.is_empty()
  after.replies == before.replies + [reply.mailing]
    and after.entries.size == before.entries.size
    and (every each, entry in before.entries {
      after.entries[each].letter == entry.letter
        and ends_only_for(reply.mailing, parties, entry, after.entries[each])
    })
    and (not is_full_answer or after.is_settled_for(parties, reply.mailing.sent))
}

spec fn Docket.has_followed(self, route: Route, reply: Reply, before: Docket) -> Bool {
  @matters.size == before.matters.size
    and (every at, matter in before.matters { follows(route, at, reply, matter, @matters[at]) })
    and every each in route.unplaced { is_listed(@doubts, reply, each.0) }
}

// No letter has been filed that's later than the next closing.
spec fn Docket.can_close(self) -> Bool {
  next = @decisions.closings.get(@closings_made) else return true
  are_no_later_than(@matters, next.date)
}

spec fn Docket.has_closed_before(self, moment: Moment) -> Bool {
  next = @decisions.closings.get(@closings_made) else return true
  moment <= next.date
}
