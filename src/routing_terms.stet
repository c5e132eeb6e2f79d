// The terms in which the claims about a reply's route are stated.
part of routing

// It reaches only those who were sent it, and loses nobody on its `to` line.
pub spec fn is_sound(route: Route, matters: [Matter], reply: Reply) -> Bool {
  reaches_only_recipients(route.reached, matters, reply)
    and every recipient in reply.to { route.accounts_for(recipient, matters, reply) }
}

// Every party that the reply reaches, in every matter, is someone on its `to` or `cc` line.
pub spec fn reaches_only_recipients(
  reached: Map<Int, List<Recipient>>,
  matters: [Matter],
  reply: Reply,
) -> Bool {
  every at, recipients in reached {
    0 <= at < matters.size and are_recipients(recipients, matters[at], reply)
  }
}

pub spec fn are_recipients(recipients: [Recipient], matter: Matter, reply: Reply) -> Bool {
  recipients.size > 0 and every each in recipients {
    (reply.to + reply.cc).has(each.person)
      and matter.is_party(each.party, each.person, reply.reference)
  }
}

// The reply reaches this very recipient in some matter, or else they're marked as unplaced.
pub spec fn Route.accounts_for(self, recipient: Person, matters: [Matter], reply: Reply) -> Bool {
  reaches(@reached, recipient, matters, reply) or any each in @unplaced { each.0 == recipient }
}

pub spec fn reaches(
  reached: Map<Int, List<Recipient>>,
  recipient: Person,
  matters: [Matter],
  reply: Reply,
) -> Bool {
  any at, recipients in reached {
    0 <= at < matters.size
      and any each in recipients { matters[at].is_party(each.party, recipient, reply.reference) }
  }
}

// No reply vanishes: if it reaches no matter, everyone that it's addressed to is reported.
spec fn Route.never_vanishes(self, reply: Reply) -> Bool {
  not @reached.is_empty() or lists_first(@unplaced, reply.to, reply.to.size)
}

spec fn lists_first(unplaced: [(Person, Miss)], people: [Person], count: Int) -> Bool {
  count <= unplaced.size
    and count <= people.size
    and every at in 0..count { unplaced[at].0 == people[at] }
}

// A matter that the reply isn't meant for is reached only if it was sent to that matter's own
// writer, and then it serves no legislator there.
spec fn Router.spares_others(
  self,
  reached: Map<Int, List<Recipient>>,
  addressees: [Addressee],
  scope: Scope,
) -> Bool {
  every matter, recipients in reached {
    is_meant(@directory, matter, @reply, scope)
      or ((any each in addressees { each.as_writer == :one(matter) })
        and every each in recipients { each.party == :writer })
  }
}

spec fn is_own_matter(choice: Choice, matters: [Matter], reply: Reply, recipient: Person) -> Bool {
  :one(at) = choice else return true
  0 <= at < matters.size and matters[at].is_written_by(recipient, reply.reference)
}

spec fn are_own_matters(
  fits: [Candidate],
  matters: [Matter],
  reply: Reply,
  recipient: Person,
) -> Bool {
  every each in fits {
    if each.verdict == :sure {
      0 <= each.matter < matters.size
        and matters[each.matter].is_written_by(recipient, reply.reference)
    }
  }
}

spec fn has_forwarded(legislator: Person, at: Int, matters: [Matter]) -> Bool {
  0 <= at < matters.size and matters[at].has_letter_via(legislator)
}

// Whether everyone who was reached still is.
spec fn keeps_all(before: Map<Int, List<Recipient>>, after: Map<Int, List<Recipient>>) -> Bool {
  every at, recipients in before {
    after.has(at) and every each in recipients { after[at].has(each) }
  }
}

spec fn reaches_writers(reached: Map<Int, List<Recipient>>, addressees: [Addressee]) -> Bool {
  every addressee in addressees {
    if addressee.as_writer is :one(at) {
      reached.get(at) is some(recipients) and any each in recipients { each.party == :writer }
    }
  }
}
