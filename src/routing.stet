// Guesses which matters a reply belongs to. `Router.route` finds whom it's about,
// `spare_own_letters` chooses each recipient's matter as a writer, and `reach_addressees` adds
// those that they forwarded. The docket comes in by pairing.stet, which applies the clerk's
// decisions around those steps.
import ./aim { Aim, Scope, is_in_scope, is_meant }
import ./choice {
  Candidate, Choice, Miss, Rank, Waiting, best_of, choose, near_miss, sure_matters, verdict,
}
import ./decisions { Pairing, with_pairs }
import ./directory { Directory, Heading }
import ./mail { Reference, Reply }
import ./matter { CopyPairing, Matter, Party, Recipient }
import ./person { Person }

part pairing, routing_terms, proofs/routing

// Where a reply goes: whom it reached in each matter, and the recipients that it couldn't place.
pub data Route {
  reached: Map<Int, List<Recipient>> = Map(),
  unplaced: List<(Person, Miss)> = [],
  only_paired: Set<Int> = Set(),  // the matters that it reached just by a clerk's decision
  copy_pairing: CopyPairing = :as_logged,
  applied: List<Int> = [],  // the lines of the decisions that it followed, or that were overruled
}

// A reply, and the matters as they were when it was sent.
type Router {
  directory: read Directory,
  matters: [Matter],
  reply: read Reply,
  unpaired: Set<Int> = Set(),  // A clerk has ruled these out, which doesn't change whom it's about.
}
  claim @directory.describes(@matters)

// Someone on a reply's `to` or `cc` line, and what it does for them as a writer.
data Addressee {
  person: read Person,
  is_on_cc: Bool,
  as_writer: Choice,
  passed_over: List<Int>,  // their own matters that it fits, but isn't meant for
}

// Returns where the reply goes, but for any matters that a clerk has paired it with.
fn Router.route(self) -> Route {
  claim is_sound(result, @matters, @reply) and result.never_vanishes(@reply)

  recipients = @reply.to + @reply.cc
  fits = recipients.map(recipient => @fits_as_writer(recipient))
  as_writer = List.filled_by(fits.size, at => @choose_as_writer(recipients[at], fits[at]))
  @spare_own_letters(Aim(@directory, @reply, recipients, fits, as_writer), fits)
}

// Routes the reply as if the legislators' own matters that it isn't meant for weren't there.
fn Router.spare_own_letters(self, aim: Aim, fits: [List<Candidate>]) -> Route {
  proved require aim.own_scope == :about_nobody or aim.scope != :about_nobody
  proved require fits.size == @reply.to.size + @reply.cc.size
  proved require every at, recipient in @reply.to + @reply.cc {
    are_own_matters(fits[at], @matters, @reply, recipient)
  }

  // Such a matter isn't reached at all, through its writer or through whoever forwarded it.
  claim every at in aim.own {
    not result.reached.has(at) or is_meant(@directory, at, @reply, aim.own_scope)
  }

  // Any other that it isn't meant for is reached only through its writer.
  claim every at, recipients in result.reached {
    is_meant(@directory, at, @reply, aim.scope)
      or every each in recipients { each.party == :writer }
  }

  claim is_sound(result, @matters, @reply) and result.never_vanishes(@reply)

  barred = aim.own.filter(matter => not is_in_scope(@directory, matter, @reply, aim.own_scope))
  everyone = @reply.to + @reply.cc
  addressees = List.filled_by(fits.size, at => {
    open = fits[at].filter(
      each => not @unpaired.has(each.matter)
        and (each.verdict != :sure or not barred.has(each.matter))
    )
    Addressee {
      person: everyone[at],
      is_on_cc: at >= @reply.to.size,
      as_writer: @choose_as_writer(everyone[at], open),
      passed_over: sure_matters(fits[at])
        .filter(matter => barred.has(matter) and not @unpaired.has(matter)),
    }
  })

  rest: Scope = if aim.scope is :only(theirs) {
    :only(theirs.difference(barred))
  } else {
    aim.scope
  }

  @reach_addressees(addressees, rest)
}

// Takes the reply to each addressee as a writer, and then as a forwarder, and lists those who are
// left.
fn Router.reach_addressees(self, addressees: [Addressee], scope: Scope) -> Route {
  proved require addressees.size == @reply.to.size + @reply.cc.size
  proved require every at, each in addressees {
    each.person == (@reply.to + @reply.cc)[at]
      and each.is_on_cc == (at >= @reply.to.size)
      and is_own_matter(each.as_writer, @matters, @reply, each.person)
  }

  claim @spares_others(result.reached, addressees, scope)
  claim is_sound(result, @matters, @reply) and result.never_vanishes(@reply)

  var route = Route {}
  for at, each in addressees {
    // Each writer who was placed stays reached, so the loop below needn't report them.
    invariant reaches_writers(route.reached, addressees[..at])

    if each.as_writer is :one(matter) {
      route.reached.get_or_insert(matter, [])
        .push(Recipient { person: each.person, party: :writer })
    }
  }

  for at, each in addressees {
    invariant reaches_writers(route.reached, addressees)
    invariant if route.reached.is_empty() {
      lists_first(route.unplaced, @reply.to, min(at, @reply.to.size))
    }

    invariant every done in 0..min(at, @reply.to.size) {
      route.accounts_for(@reply.to[done], @matters, @reply)
    }

    (forwarded, miss) = @choose_as_forwarder(each, scope, route.reached)
    spec before = route.reached
    add_recipient(
      edit route.reached,
      each.person,
      :forwarder,
      forwarded,
      @matters,
      proof_only(@reply),
    )
    proof still_reaches(before, route.reached, @matters, @reply)

    if not forwarded.is_empty() { continue }
    var reason = miss else continue
    if each.as_writer is :missed(_) { reason = reason.along_with(each.passed_over) }

    // Staff are often on the cc line, so a stranger there is no cause for doubt.
    is_repeated = not each.passed_over.is_empty()
      and route.unplaced.any(listed => listed.0.is_same_legislator(each.person))
    if not each.is_on_cc or (reason != :nothing and not is_repeated) {
      route.unplaced.push((each.person, reason))
    }
  }

  route
}

type Role = writer | forwarder

// Adds a recipient to those whom a reply reaches, in the `found` matters, where they have this
// role.
fn add_recipient(
  edit reached: Map<Int, List<Recipient>>,
  recipient: Person,
  role: Role,
  found: [Int],
  matters: [Matter],
  reply: ProofOnly<Reply>,
) {
  proved require (reply.to + reply.cc).has(recipient)
  proved require every at in found {
    0 <= at < matters.size and match role {
      :writer => matters[at].is_written_by(recipient, reply.reference)
      :forwarder => matters[at].has_letter_via(recipient)
    }
  }

  proved require reaches_only_recipients(reached, matters, reply)
  claim reaches_only_recipients(reached, matters, reply) and keeps_all(old reached, reached)
  claim found.is_empty() or reaches(reached, recipient, matters, reply)
  claim every at: Int { found.has(at) or reached.get(at) == (old reached).get(at) }

  claim if found.is_empty() { identical(reached, old reached) }

  for next, at in found {
    invariant reaches_only_recipients(reached, matters, reply) and keeps_all(old reached, reached)
    invariant next == 0 or reaches(reached, recipient, matters, reply)

    parties: List<Party> = match role {
      :writer => [:writer]
      :forwarder => matters[at].as_forwarder(recipient)
    }

    added = parties.map(party => Recipient { person: recipient, party })
    prove every each in added { matters[at].is_party(each.party, recipient, reply.reference) }
    spec first = added[0]
    reached.get_or_insert(at, []).append(added)
    prove reached[at].has(first)
  }
}

// Returns how well a reply fits each matter that this recipient may have written.
fn Router.fits_as_writer(self, recipient: Person) -> List<Candidate> {
  claim are_own_matters(result, @matters, @reply, recipient)

  // The number of a matter that they forwarded beats a letter of their own that doesn't have it.
  cites_forwarded = @reply.reference is not none
    and not @forwarded_where(
      recipient,
      matter => @directory.citation_by(@directory.profiles[matter], @reply).is_match(),
    ).is_empty()
  var heading = Heading(@reply.subject)
  found = @directory.written_by(
    recipient,
    matter => @directory.overlap_of(edit heading, matter),
    profile => {
      citation = @directory.citation_by(profile, @reply)
      if cites_forwarded and citation == :nothing { :another_matter } else { citation }
    },
  )

  found.map(((matter, evidence)) => Candidate {
    matter,
    verdict: evidence.verdict(),
    rank: evidence.rank(),
    waiting: waiting_in(@matters[matter]),
  })
}

// A writer who has their answer may be sent it again, so that their legislator gets it on the `cc`
// line. So a matter in which only others are waiting still goes before one that's settled.
fn waiting_in(matter: Matter) -> Waiting {
  if matter.is_waiting(:writer) { return :this_person }
  if matter.owes_anything() { :only_others } else { :nobody }
}

// Chooses among the matters that a recipient may have written. If it's an answer to a legislator
// too, waiting doesn't say which of two namesakes it's for.
fn Router.choose_as_writer(self, recipient: Person, candidates: [Candidate]) -> Choice {
  claim if result is :one(matter) {
    any each in candidates { each.matter == matter and each.verdict == :sure }
  }

  is_tie = @may_answer_several(candidates)
    and not @directory.people.is_legislator(recipient)
    and @reply.to.any(person => @directory.people.is_legislator(person))
  choose(candidates, by_waiting: not is_tie)
}

// Whether it's an answer that fits several people's matters equally, whoever is still waiting.
fn Router.may_answer_several(self, candidates: [Candidate]) -> Bool {
  if @reply.mailing.kind != :answer or candidates.size < 2 { return false }
  profiles = @directory.profiles
  var seen = List<Int>()
  for at in best_of(candidates, by_waiting: false) {
    if seen.any(other => profiles[other].writer == profiles[at].writer) { continue }
    if not seen.all(other => profiles[other].has_writer_of(profiles[at])) { return true }
    seen.push(at)
  }

  false
}

// Returns the matters in which a reply reaches this recipient as their forwarder. If there are
// none, it also says what missed, unless they got it as a writer.
fn Router.choose_as_forwarder(
  self,
  addressee: Addressee,
  scope: Scope,
  reached: Map<Int, List<Recipient>>,
) -> (List<Int>, Miss?) {
  claim every at in result.0 {
    is_meant(@directory, at, @reply, scope) and has_forwarded(addressee.person, at, @matters)
  }

  claim if addressee.as_writer is :missed(_) { result.1 is not none }

  person = addressee.person
  var miss: Miss? = if addressee.as_writer is :missed(reason) { reason } else { none }
  var forwarded = @forwarded_where(
    person,
    matter => reached.has(matter) and is_in_scope(@directory, matter, @reply, scope),
  )

  // A cc alone doesn't make a reply the answer to something that its recipient forwarded.
  if not addressee.is_on_cc and forwarded.is_empty() {
    is_for_own_letter = miss is none or (miss is some(:tie(_)) and scope == :about_nobody)
    forwarded = @choose_among_forwarded(person, scope, is_for_own_letter) catch reason {
      miss = reason
      []
    }

    // Point the clerk to what they forwarded for the constituents that it's about.
    fits_nothing = forwarded.is_empty() and miss is some(:near(_) | :nothing)
    if fits_nothing and scope is :only(theirs) and @directory.people.is_legislator(person) {
      miss = near_miss(
        @forwarded_where(person, matter => theirs.has(matter) and not @unpaired.has(matter))
      )
    }
  }

  own: List<Int> = if addressee.as_writer is :one(at) { [at] } else { [] }
  if not forwarded.is_empty() and stands_for_several(person, own, forwarded, @matters) {
    return ([], :several_people(forwarded))
  }

  (forwarded, miss)
}

// Returns the matters that this legislator has forwarded so far, if they're `wanted`.
fn Router.forwarded_where(self, legislator: Person, wanted: fn(Int) -> Bool) -> List<Int> {
  claim every at in result { wanted(at) and has_forwarded(legislator, at, @matters) }

  known = @directory.by_forwarder.get(legislator.surname()) else return []
  known
    .filter(matter => wanted(matter) and not @matters[matter].as_forwarder(legislator).is_empty())
    .keys()
}

// Chooses among a legislator's forwarded matters, when the reply hasn't reached one through its
// writer. It has to say which constituent it's about, if more than one would fit.
fn Router.choose_among_forwarded(
  self,
  legislator: Person,
  scope: Scope,
  is_for_own_letter: Bool,
) -> List<Int> {
  claim if succeeds {
    every matter in result {
      is_meant(@directory, matter, @reply, scope) and has_forwarded(legislator, matter, @matters)
    }
  }

  found = @fits_as_forwarder(legislator, scope)
  best = best_of(found, by_waiting: not @may_answer_several(found))
  latest = best.last() else return []
  if is_for_all(@reply, @matters, best) {
    // A mail merge may repeat the row for each constituent, and the first has served them all.
    matter = @matters[latest]
    is_waiting = matter.as_forwarder(legislator).any(party => matter.is_waiting(party))
    return if is_waiting { best } else { [latest] }
  }

  if is_for_own_letter { return [] }
  if best.size > 1 { fail Miss.tie(best) }
  best
}

// Returns the matters that this recipient forwarded, and that the reply surely fits.
fn Router.fits_as_forwarder(self, recipient: Person, scope: Scope) -> List<Candidate> {
  claim every each in result { is_meant(@directory, each.matter, @reply, scope) }
  claim every each in result { has_forwarded(recipient, each.matter, @matters) }

  var found = List<Candidate>(), cited_on_subject = List<Int>(), off_subject = Set<Int>()
  forwarded = @directory.by_forwarder.get(recipient.surname()) else return found
  var heading = Heading(@reply.subject)
  for matter in forwarded {
    if @unpaired.has(matter) or not is_in_scope(@directory, matter, @reply, scope) { continue }
    profile = @directory.profiles[matter]
    citation = @directory.citation_by(profile, @reply)
    overlap = @directory.overlap_of(edit heading, matter)
    if verdict(citation, overlap, :likely) != :sure { continue }
    parties = @matters[matter].as_forwarder(recipient)
    if parties.is_empty() { continue }
    if not overlap.is_match() {
      off_subject.add(matter)
    } else if citation.is_match() {
      cited_on_subject.push(matter)
    }

    // A subject that's about nobody names no constituent, but may name a legislator who wrote.
    names_writer = match scope {
      :only(theirs) => theirs.has(matter)
      :about_nobody => profile.name_as_written(heading.line) is not none
        and profile.writer.any(writer => @directory.people.is_legislator(writer))
    }

    is_waiting = parties.any(party => @matters[matter].is_waiting(party))
    found.push(Candidate {
      matter,
      verdict: :sure,
      rank: Rank.through_legislator(citation, names_writer),
      waiting: if is_waiting { :this_person } else { :nobody },
    })
  }

  // Of one constituent's matters that have the reference, those on the reply's subject go first.
  passed_over = @directory.sharing_writer(off_subject, cited_on_subject)
  found.retain(each => not passed_over.has(each.matter))
  found
}

// Whether it's meant for every matter that fits it: a form, or a copy of a reply that they all got.
fn is_for_all(reply: Reply, matters: [Matter], tied: [Int]) -> Bool {
  match reply.mailing.kind {
    :form => true
    :copy_of_answer => tied.all(matter => matters[matter].has_answer_cited_by(reply))
    :answer | :acknowledgment => false
  }
}

// Whether serving all of these would take one recipient for two people, as "Sen. Ortiz" for both
// Sen. Maria Ortiz and Sen. Juan Ortiz.
fn stands_for_several(recipient: Person, own: [Int], forwarded: [Int], matters: [Matter]) -> Bool {
  var spellings = Set<Person>()
  for at in own {
    for entry in matters[at].entries { spellings.add(entry.letter.writer) }
  }

  for at in forwarded {
    for party in matters[at].as_forwarder(recipient) {
      if party is :forwarder(person) { spellings.add(person) }
    }
  }

  spellings.any(one => spellings.any(other => one.contradicts(other)))
}
