// Works out whom a reply is about, so that it can't reach anyone else's matter through a
// legislator.
import ./choice { Candidate, Choice, sure_matters }
import ./directory { Directory, Profile }
import ./mail { Reply }
import ./person { Person }

// The matters of the constituents that a reply is about. They may have none yet.
pub type Scope = about_nobody | only(Set<Int>)

// Whom a reply is about, and so which matters it may reach by way of a legislator.
pub data Aim {
  scope: Scope,      // those in which it may serve whoever forwarded them
  own: Set<Int>,     // the legislators' own matters that it fits
  own_scope: Scope,  // those of them that it may reach
}

// For each of the `recipients`, `fits` has the matters that they may have written, and `as_writer`
// the choice among those.
pub fn Aim.new(
  directory: Directory,
  reply: Reply,
  recipients: [Person],
  fits: [List<Candidate>],
  as_writer: [Choice],
) -> Aim {
  claim result.own_scope == :about_nobody or result.scope != :about_nobody

  own = legislators_own(directory, recipients, fits)
  has_legislator =
    not own.is_empty() or recipients.any(recipient => directory.people.is_legislator(recipient))
  constituents: List<Person> = if has_legislator {
    constituents_of(directory, reply, recipients, as_writer)
  } else {
    []
  }

  own_scope = scope_among(directory, own, reply, constituents, as_writer)
  Aim { scope: scope_of(directory, constituents), own, own_scope }
}

// Returns the constituents that a reply is about. `as_writer` has each recipient's own matter.
fn constituents_of(
  directory: Directory,
  reply: Reply,
  recipients: [Person],
  as_writer: [Choice],
) -> List<Person> {
  named = directory.people.constituents_in(reply.subject.text).keys()
  if reply.mailing.kind == :form { return named }

  var addressed = List<Person>()
  for at, recipient in recipients {
    if directory.people.is_legislator(recipient) { continue }
    if as_writer[at] is :one(_) or directory.people.is_constituent(recipient) {
      addressed.push(recipient)
    }
  }

  // A recipient stands for their name in the subject, since their address rules out namesakes.
  addressed + named.filter(person => person.likeness_to_all(addressed) is :different | :possible)
}

fn scope_of(directory: Directory, constituents: [Person]) -> Scope {
  // Only their own matters are in it, and it's open to all only if there are no constituents.
  claim (result == :about_nobody) == constituents.is_empty()
  claim if result is :only(theirs) {
    every at in theirs {
      0 <= at < directory.profiles.size and any person in constituents {
        directory.profiles[at].likeness_of(person).is_same_person()
      }
    }
  }

  if constituents.is_empty() { return :about_nobody }
  var theirs = Set<Int>()
  for person in constituents {
    matters = directory.by_writer.get(person.surname()) else continue
    for matter in matters {
      if directory.profiles[matter].likeness_of(person).is_same_person() { theirs.add(matter) }
    }
  }

  :only(theirs)
}

// Whether the reply's reference is this matter's. Quoting a letter's id doesn't make it so.
spec fn is_cited_by(directory: Directory, profile: Profile, reply: Reply) -> Bool {
  cited = reply.reference else return false
  if profile.letter_ids.has(cited) { return true }
  if directory.all_letter_ids.has(cited) {
    return reply.mailing.kind == :copy_of_answer and profile.reply_ids.has(cited)
  }

  profile.reply_ids.has(cited) or profile.other_references.has(cited)
}

// The reply is about nobody, or about this matter's writer, or else its reference is the matter's.
pub spec fn is_meant(directory: Directory, matter: Int, reply: Reply, scope: Scope) -> Bool {
  :only(theirs) = scope else return true
  theirs.has(matter)
    or (directory.profiles.get(matter) is some(profile) and is_cited_by(directory, profile, reply))
}

// Whether a reply may reach this matter through a legislator.
pub fn is_in_scope(directory: Directory, matter: Int, reply: Reply, scope: Scope) -> Bool {
  claim result == is_meant(directory, matter, reply, scope)

  :only(theirs) = scope else return true
  theirs.has(matter)
    or directory.citation(directory.profiles[matter], reply.reference, reply.is_copy()).is_match()
}

// Returns the legislators' own matters that a reply fits. Either log may have left a title out.
fn legislators_own(
  directory: Directory,
  recipients: [Person],
  fits: [List<Candidate>],
) -> Set<Int> {
  var own = Set<Int>()
  for at, recipient in recipients {
    own.extend(
      sure_matters(fits[at]).filter(
        matter => directory.people.is_legislator(recipient)
          or directory.profiles[matter].writer.any(writer => directory.people.is_legislator(writer))
      )
    )
  }

  own
}

// Returns those of the legislators' `own` matters that name a constituent whom the reply is about.
fn scope_among(
  directory: Directory,
  own: Set<Int>,
  reply: Reply,
  constituents: [Person],
  as_writer: [Choice],
) -> Scope {
  // It's open to all only if the reply is about nobody but those legislators.
  claim if result == :about_nobody {
    every person in constituents {
      any matter in own { directory.has_writer(matter, person) }
    }
  }

  claim if constituents.is_empty() { result == :about_nobody }

  // Otherwise each names one of the constituents, or the writer of a matter that it's paired with.
  claim if result is :only(naming) {
    every matter in naming {
      any person in directory.profiles[matter].named {
        (any other in constituents { other.likeness(person).is_same_person() })
          or any choice in as_writer {
            choice is :one(theirs) and directory.has_writer(theirs, person)
          }
      }
    }
  }

  // A legislator who is logged with no title passes for a constituent.
  others =
    constituents.filter(person => not own.any(matter => directory.has_writer(matter, person)))
  if others.is_empty() { return :about_nobody }

  // A reference may have shown that "Mr Ray" is Bo Ray.
  var paired = List<Int>()
  for choice in as_writer {
    invariant every matter in paired { as_writer.has(:one(matter)) }

    if reply.mailing.kind != :form and choice is :one(matter) and not own.has(matter) {
      paired.push(matter)
    }
  }

  :only(
    own.filter(
      matter => directory.profiles[matter].named.any(
        person => others.any(other => other.likeness(person).is_same_person())
          or paired.any(theirs => directory.has_writer(theirs, person))
      )
    )
  )
}
