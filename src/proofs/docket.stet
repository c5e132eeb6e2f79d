// Lemmas about what one more letter or reply leaves true.
part of docket

proof fn keeps_people(before: Matter, after: Matter) {
  require keeps_letters(before, after)
  claim every person: Person {
    every reply: Reply {
      if before.has_letter_from(person, reply.reference) {
        after.has_letter_from(person, reply.reference)
      }
    }
  }

  claim every person: Person {
    if before.has_letter_via(person) { after.has_letter_via(person) }
  }
}

proof fn letter_keeps_one_writer(before: Matter, after: Matter, decisions: Decisions) {
  require after.entries.size == before.entries.size + 1
  require after.entries[..before.entries.size] == before.entries
  require has_one_writer(before, decisions)
  require before.is_written_by(
    after.entries[before.entries.size].letter.writer,
    decisions.reference_of(after.entries[before.entries.size].letter),
  )
  claim has_one_writer(after, decisions)
}

proof fn letter_keeps_replies_sent(before: Matter, after: Matter, logged: [Reply]) {
  require after.entries.size == before.entries.size + 1 and after.replies == before.replies
  require after.entries[..before.entries.size] == before.entries
  require every wait in after.entries[before.entries.size].waits { wait.ended_by is none }
  require was_sent_its_replies(before, logged)
  claim was_sent_its_replies(after, logged)
}

proof fn reply_keeps_replies_sent(
  before: Matter,
  after: Matter,
  reply: Reply,
  reached: [Recipient],
  logged: [Reply],
  decisions: Decisions,
) {
  require after.entries.size == before.entries.size and keeps_letters(before, after)
  require after.replies == before.replies + [reply.mailing]
  require every at, entry in before.entries {
    ends_only_for(reply.mailing, parties_in(reached), entry, after.entries[at])
  }

  require logged.has(reply), are_recipients(reached, before, reply)
  require was_sent_its_replies(before, logged), has_one_writer(before, decisions)
  claim was_sent_its_replies(after, logged)
  claim has_one_writer(after, decisions)

  keeps_people(before, after)
  prove went_to_someone(reply.mailing, after, logged)
  prove every party in parties_in(reached) {
    every entry in after.entries { went_to(party, entry, after, reply) }
  }

  prove every at, entry in after.entries { ended_rightly(entry, after, logged) } by {
    prove ended_rightly(before.entries[at], after, logged)
  }
}

proof fn still_accounts_for(before: Docket, after: Docket) {
  require after.keeps(before)
  claim every reply: Reply {
    if before.accounts_for(reply) { after.accounts_for(reply) }
  }
}

proof fn following_accounts_for(before: Docket, after: Docket, route: Route, reply: Reply) {
  require after.has_followed(route, reply, before)
  require every recipient in reply.to { route.accounts_for(recipient, before.matters, reply) }
  claim after.accounts_for(reply)
}
