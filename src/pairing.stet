// Follows the clerk's decisions on where a reply goes.
part of routing

// What the decisions on one row of a reply come to.
data Ruling {
  applied: List<Int> = [],  // their lines, even if a later one overrules them
  paired: Map<Person, Set<Int>> = Map(),
  unpaired: Set<Int> = Set(),  // These overrule `paired`.
  copy_pairing: CopyPairing = :as_logged,
}

// Returns the matter of the decision's letter, with each recipient who wrote or forwarded there.
fn Router.found_by_letter(self, recipients: [Person], pairing: Pairing) -> List<(Person, Int)> {
  at = @directory.matter_of(pairing.other) else return []
  recipients
    .filter(person => @matters[at].involved(person, pairing.decision.date))
    .map(person => (person, at))
}

// Returns the matters that have the decision's reply, with each recipient who wrote or forwarded
// there.
fn Router.found_by_reply(self, recipients: [Person], pairing: Pairing) -> List<(Person, Int)> {
  recipients.flat_map(person => {
    @directory.with_surname_of(person)
      .filter(
        at => @directory.profiles[at].reply_ids.has(pairing.other)
          and @matters[at].involved(person, pairing.decision.date)
      )
      .keys()
      .sorted()
      .map(at => (person, at))
  })
}

// A form may be in thousands of one legislator's matters. As if a copy cited it, the copy goes to
// those where they're waiting, or else to the last.
fn worth_reaching(found: [(Person, Int)], matters: [Matter]) -> List<(Person, Int)> {
  found.chunks_by(each => each.0).flat_map(theirs => {
    waiting = theirs.filter(((person, at)) => matters[at].is_unsent_to(person))
    if waiting.is_empty() { theirs.last_items(1) } else { waiting }
  })
}

// Returns whom a decision is about in which matters, and whether it names a reply and not a letter.
fn Router.found_for(self, recipients: [Person], pairing: Pairing) -> (List<(Person, Int)>, Bool) {
  by_letter = @found_by_letter(recipients, pairing)
  if not @reply.is_copy() or not pairing.is_pair() { return (by_letter, false) }
  by_reply = @found_by_reply(recipients, pairing)
  if by_reply.is_empty() { return (by_letter, false) }

  // Both logs use the id. A clerk who names the reply is saying which answer the copy is of.
  if by_letter.first() is some((_, letters)) {
    usual = @route().reached
    if not by_reply.any(((_, at)) => at == letters or usual.has(at)) { return (by_letter, false) }
  }

  (worth_reaching(by_reply, @matters), true)
}

// `pairings` are those with the reply's id.
fn Router.ruling(self, pairings: [Pairing]) -> Ruling {
  claim result.paired.is_empty()
    or any each in pairings { each.is_pair() and each.decision.covers(@reply.mailing.sent) }

  var ruling = Ruling {}, originals = List<(Reference, Int)>()
  if pairings.is_empty() { return ruling }
  recipients = @reply.to + @reply.cc
  for pairing in pairings {
    if not pairing.decision.covers(@reply.mailing.sent) { continue }
    (found, is_original) = @found_for(recipients, pairing)
    if found.is_empty() { continue }
    ruling.applied.push(pairing.decision.line)
    for (person, at) in found {
      if is_original { originals.push((pairing.other, at)) }
      if pairing.is_pair() {
        ruling.paired.get_or_insert(person, Set()).add(at)
        ruling.unpaired.swap_remove(at)
      } else {
        ruling.unpaired.add(at)
      }
    }
  }

  standing = originals.filter(((_, at)) => not ruling.unpaired.has(at))
  if not standing.is_empty() {
    ruling.copy_pairing = :with_replies(Set.of(standing.map(each => each.0)).keys())
    return ruling
  }

  // Pairing a copy with a letter doesn't make it a copy of that letter's answer.
  cites_anothers = ruling.paired.any(
    (_, paired) => paired.any(
      at => not ruling.unpaired.has(at)
        and @directory.is_copy_of_anothers(@directory.profiles[at], @reply)
    )
  )
  if cites_anothers { ruling.copy_pairing = :away_from_original }
  ruling
}

// Whether the names on this row would fit, had it not been sent too early. `matters` have all of
// the mail.
pub fn is_too_early(
  directory: Directory,
  matters: [Matter],
  reply: Reply,
  pairing: Pairing,
) -> Bool {
  proved require directory.describes(matters)

  router = Router { directory, matters, reply }
  (recipients, sent, date) = (reply.to + reply.cc, reply.mailing.sent, pairing.decision.date)
  is_before_letter = router.found_by_letter(recipients, pairing).any(
    ((_, at)) => matters[at].entries.any(
      entry => Reference(entry.letter.id) == pairing.other and sent < entry.letter.received <= date
    )
  )
  if is_before_letter or not reply.is_copy() or not pairing.is_pair() { return is_before_letter }

  // A copy that left with this one, and wasn't found, was filed after it.
  router.found_by_reply(recipients, pairing).any(
    ((_, at)) => matters[at].replies.first_where(each => Reference(each.id) == pairing.other)
        is some(original)
      and original.sent <= date
      and (original.sent > sent or (original.sent == sent and original.kind == :copy_of_answer))
  )
}

// Returns the route that a reply would take anyway, along with the matters that it's paired with.
pub fn decided_route(
  directory: Directory,
  matters: [Matter],
  reply: Reply,
  pairings: [Pairing],
) -> Route {
  proved require directory.describes(matters)
  claim is_sound(result, matters, with_pairs(reply, pairings))

  ruling = Router { directory, matters, reply }.ruling(pairings)
  var route = Router { directory, matters, reply, unpaired: ruling.unpaired }.route()
  route.copy_pairing = ruling.copy_pairing
  route.applied = ruling.applied
  proof reference_keeps_sound(route, matters, reply, with_pairs(reply, pairings))
  if ruling.paired.is_empty() { return route }

  usual = Set.of(route.reached.keys())
  for recipient in reply.to + reply.cc {
    paired = ruling.paired.get(recipient) else continue
    standing = paired.difference(ruling.unpaired).keys()
    route.add_paired(standing, matters, proof_only(with_pairs(reply, pairings)), recipient)
  }

  route.only_paired = Set.of(route.reached.keys()).difference(usual)
  route
}

// Takes a reply to a recipient in those of these matters that they wrote or forwarded.
fn Route.add_paired(
  edit self,
  paired: [Int],
  matters: [Matter],
  reply: ProofOnly<Reply>,
  recipient: Person,
) {
  proved require (reply.to + reply.cc).has(recipient) and reply.reference is not none
  proved require is_sound(self, matters, reply)
  claim is_sound(self, matters, reply)

  own = paired.filter(at => matters[at].may_be_from(recipient))
  forwarded = paired.filter(at => not matters[at].as_forwarder(recipient).is_empty())
  if own.is_empty() and forwarded.is_empty() { return }
  @unplaced.retain(each => each.0 != recipient)
  add_recipient(edit @reached, recipient, :writer, own, matters, reply)
  if not forwarded.is_empty() and takes_for_several(@reached, forwarded, matters, recipient) {
    @unplaced.push((recipient, :several_people(forwarded)))
  } else {
    add_recipient(edit @reached, recipient, :forwarder, forwarded, matters, reply)
  }

  proof still_reaches(old @reached, @reached, matters, reply)
}

// Whether serving a legislator in these matters too would take them for two people.
fn takes_for_several(
  reached: Map<Int, List<Recipient>>,
  forwarded: [Int],
  matters: [Matter],
  recipient: Person,
) -> Bool {
  var own = List<Int>(), all = copy forwarded
  for at, recipients in reached {
    for each in recipients {
      if each.person != recipient { continue }
      if each.party == :writer { own.push(at) } else { all.push(at) }
    }
  }

  stands_for_several(recipient, own, all, matters)
}
