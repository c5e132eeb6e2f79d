// Follows the clerk's decisions on where a reply goes.
part of matching

// What the decisions on one row of a reply come to.
pub data Ruling {
  applied: List<Int> = [],  // their lines, even if a later one overrules them
  paired: Map<Person, Set<Int>> = Map(),
  unpaired: Set<Int> = Set(),  // These overrule `paired`.
}

// Returns the letter's matter, with each recipient who wrote or forwarded there.
fn Directory.found_by_letter(
  self,
  matters: [Matter],
  recipients: [Person],
  letter: Reference,
  date: Moment,
) -> List<(Person, Int)> {
  at = @matter_of(letter) else return []
  recipients.filter(person => matters[at].involved(person, date)).map(person => (person, at))
}

// `pairings` are those with the reply's id, and `matters` are as they were when it was sent.
pub fn Directory.ruling(self, matters: [Matter], reply: Reply, pairings: [Pairing]) -> Ruling {
  var ruling = Ruling {}
  if pairings.is_empty() { return ruling }
  recipients = reply.to + reply.cc
  for pairing in pairings {
    if not pairing.decision.covers(reply.mailing.sent) { continue }
    found = @found_by_letter(matters, recipients, pairing.other, pairing.decision.date)
    if found.is_empty() { continue }
    ruling.applied.push(pairing.decision.line)
    for (person, at) in found {
      if pairing.is_pair() {
        ruling.paired.get_or_insert(person, Set()).add(at)
        ruling.unpaired.swap_remove(at)
      } else {
        ruling.unpaired.add(at)
      }
    }
  }

  ruling
}

// Whether the names on this row would fit, had it not been sent too early. `matters` have all of
// the mail.
pub fn Directory.is_too_early(self, matters: [Matter], reply: Reply, pairing: Pairing) -> Bool {
  date = pairing.decision.date
  @found_by_letter(matters, reply.to + reply.cc, pairing.other, date).any(
    ((_, at)) => matters[at].entries.any(
      entry => Reference(entry.letter.id) == pairing.other
        and reply.mailing.sent < entry.letter.received <= date
    )
  )
}

// Returns the route that a reply would take anyway, along with the matters that it's paired with.
pub fn Directory.decided_route(self, matters: [Matter], reply: Reply, ruling: Ruling) -> Route {
  proved require @describes(matters)

  var route = @route(matters, reply, ruling.unpaired)
  if ruling.paired.is_empty() { return route }
  usual = Set.of(route.reached.keys())
  for recipient in reply.to + reply.cc {
    paired = ruling.paired.get(recipient) else continue
    route.add_paired(paired.difference(ruling.unpaired).keys(), matters, reply, recipient)
  }

  route.only_paired = Set.of(route.reached.keys()).difference(usual)
  route
}

// Takes a reply to a recipient in those of these matters that they wrote or forwarded.
fn Route.add_paired(edit self, paired: [Int], matters: [Matter], reply: Reply, recipient: Person) {
  own = paired.filter(at => matters[at].may_be_from(recipient))
  forwarded = paired.filter(at => not matters[at].as_forwarder(recipient).is_empty())
  if own.is_empty() and forwarded.is_empty() { return }
  @unplaced.retain(each => each.0 != recipient)
  for at in own {
    @reached.get_or_insert(at, []).push(Recipient { person: recipient, party: :writer })
  }

  if forwarded.is_empty() { return }
  if takes_for_several(@reached, forwarded, matters, recipient) {
    @unplaced.push((recipient, :several_people(forwarded)))
  } else {
    add_forwarder(edit @reached, forwarded, matters, reply, recipient)
  }
}

// Whether serving a legislator in these matters too would take them for two people.
fn takes_for_several(
  reached: Map<Int, List<Recipient>>,
  forwarded: [Int],
  matters: [Matter],
  recipient: Person,
) -> Bool {
  var own = List<Int>(), all = copy forwarded
  for at, recipients in reached {
    for each in recipients {
      if each.person != recipient { continue }
      if each.party == :writer { own.push(at) } else { all.push(at) }
    }
  }

  stands_for_several(recipient, own, all, matters)
}
