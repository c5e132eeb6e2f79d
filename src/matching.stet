// Guesses which matter a letter or a reply belongs to. A wrong match hides someone who is waiting,
// so a doubtful one is reported and not made. Matters are known by their positions in the docket.
import ./choice {
  Candidate, Choice, Citation, Evidence, Miss, Rank, Verdict, Waiting, best_of, choose, near_miss,
  sure_matters, verdict,
}
import ./decisions { Pairing, Renaming, first_sent, with_pairs }
import ./mail { Letter, Reference, Reply, Wording }
import ./matter { CopyPairing, Matter, Party, Recipient }
import ./people { People }
import ./person { Likeness, Person }
import ./topic { Overlap, Synonyms, Topic }
import ./words

part pairing

// What a matter can be recognized by.
type Profile {
  writer: List<Person> = [],     // each way that the writer has been logged
  old_names: List<Person> = [],  // A subject may still use these for the writer.
  topics: List<Topic> = [],
  named: Set<Person> = Set(),  // the constituents in its subjects, if it may be a legislator's own
  // the subjects of direct letters that have the writer's surname
  with_surname: List<List<Text>> = [],
  is_named_by_writer: Bool = false,  // One of those has it as a name.
  letter_ids: Set<Reference> = Set(),
  reply_ids: Set<Reference> = Set(),
  other_references: Set<Reference> = Set(),  // Other matters may have these too.
  has_case_number: Bool,
}

// Every spelling has to allow it, or "A. Lee" would link Ann Lee to Al Lee at the same address.
fn Profile.likeness_of(self, person: Person) -> Likeness {
  claim if result != :different {
    (any spelling in @writer { person.likeness(spelling) == result })
      and every spelling in @writer { not person.contradicts(spelling) }
  }

  if @writer.any(spelling => person.contradicts(spelling)) { return :different }
  person.likeness_to_all(@writer)
}

// Whether two matters are one person's. A spelling with no address doesn't link two namesakes.
fn Profile.has_writer_of(self, other: Profile) -> Bool {
  other.is_written_as(@writer) or @is_written_as(other.writer)
}

fn Profile.is_written_as(self, spellings: [Person]) -> Bool {
  likenesses = spellings.map(spelling => @likeness_of(spelling))
  likenesses.any(each => each.is_same_person())
    and not likenesses.any(each => each is :different | :namesake)
}

// Returns the longest form of a writer's name that these words give.
fn longest_name(spellings: [Person], old_names: [Person], line: [Text]) -> List<Text>? {
  found = spellings.filter_map(each => each.name_in(line))
    + old_names.filter_map(each => each.name_in(line))
  found.max_by(name => name.size)
}

fn Profile.name_in(self, line: [Text]) -> List<Text>? { longest_name(@writer, @old_names, line) }

fn Profile.has_surname_in(self, line: [Text]) -> Bool {
  line.has(@writer[0].surname()) or @old_names.any(name => line.has(name.surname()))
}

// Notes whether a direct letter's subject has the writer's name. A later spelling may show that it
// does.
fn Profile.look_for_name(edit self, letter: Letter) {
  if @is_named_by_writer { return }
  line = words.without_possessives(letter.subject.text)
  if letter.forwarder is none and @has_surname_in(line) { @with_surname.push_unique(line) }

  @is_named_by_writer = @with_surname.any(each => @name_in(each) is not none)
}

pub type Directory {
  all_letter_ids: Set<Reference>,
  all_reply_ids: Map<Reference, Moment>,  // with when each was first sent
  people: People,
  legislator_surnames: Set<Text>,  // in either log
  synonyms: Synonyms,
  profiles: List<Profile> = [],
  by_letter: Map<Reference, Int> = Map(),
  by_writer: Map<Text, Set<Int>> = Map(),  // The keys of these two are surnames.
  by_forwarder: Map<Text, Set<Int>> = Map(),
}

// Whether the directory knows each matter's writer by just the spellings in its letters.
pub spec fn Directory.describes(self, matters: [Matter]) -> Bool {
  @profiles.size == matters.size
    and every at, matter in matters { are_writers_of(@profiles[at].writer, matter) }
}

// Whether it's `before` with one more spelling of this matter's writer, and the matter may be new.
pub spec fn Directory.adds_writer(self, before: Directory, matter: Int, writer: Person) -> Bool {
  @profiles.size == max(before.profiles.size, matter + 1) and every at, profile in @profiles {
    every spelling: Person {
      profile.writer.has(spelling)
        == ((at == matter and spelling == writer)
          or (at < before.profiles.size and before.profiles[at].writer.has(spelling)))
    }
  }
}

spec fn are_writers_of(spellings: [Person], matter: Matter) -> Bool {
  (every entry in matter.entries { spellings.has(entry.letter.writer) })
    and every spelling in spellings {
      any entry in matter.entries { entry.letter.writer == spelling }
    }
}

pub proof fn letter_keeps_described(
  before: Directory,
  after: Directory,
  had: [Matter],
  has: [Matter],
  matter: Int,
  letter: Letter,
) {
  require before.describes(had), after.adds_writer(before, matter, letter.writer)
  require 0 <= matter <= had.size, has.size == max(had.size, matter + 1)
  require every at, each in had { at == matter or has[at].entries == each.entries }
  require if matter < had.size {
    has[matter].entries.size == had[matter].entries.size + 1
      and has[matter].entries[..had[matter].entries.size] == had[matter].entries
  } else {
    has[matter].entries.size == 1
  }

  require has[matter].entries[has[matter].entries.size - 1].letter == letter
  claim after.describes(has)

  prove are_writers_of(after.profiles[matter].writer, has[matter])
}

pub fn Directory.new(
  letters: [Letter],
  replies: [Reply],
  synonyms: Synonyms,
  renamings: [Renaming],
) -> Directory {
  people = People(letters, renamings)
  var legislator_surnames = Set<Text>()
  for letter in letters {
    if people.is_legislator(letter.writer) { legislator_surnames.add(letter.writer.surname()) }
  }

  for reply in replies {
    for recipient in reply.to + reply.cc {
      if people.is_legislator(recipient) { legislator_surnames.add(recipient.surname()) }
    }
  }

  Directory {
    all_letter_ids: Set.of(letters.map(letter => Reference(letter.id))),
    all_reply_ids: first_sent(replies.map(reply => reply.mailing)),
    people,
    legislator_surnames,
    synonyms,
  }
}

// A legislator's cover note often puts the writer's name in the subject.
fn Directory.topic_of(self, letter: Letter) -> Topic {
  if letter.forwarder is none { return letter.subject.topic }
  line = words.without_possessives(letter.subject.text)
  name = longest_name([letter.writer], @people.old_names_of(letter.writer), line)
    else return letter.subject.topic
  topic.without_name(letter.subject.text, line, name, @synonyms)
}

// A reply's subject. One writer may have thousands of matters, so it's read just once for each
// writer.
type Heading { subject: Wording, line: List<Text>, topic_for: Map<List<Person>, Topic> = Map() }

fn Heading.new(subject: Wording) -> Heading {
  Heading { subject, line: words.without_possessives(subject.text) }
}

// Compares a reply's subject with a matter's. Its writer's name is left out, unless they put it in
// a subject of their own, where it's part of the topic.
fn Directory.overlap_of(self, edit heading: Heading, matter: Int) -> Overlap {
  profile = @profiles[matter]
  subject = heading.subject
  line = heading.line
  if profile.is_named_by_writer or not profile.has_surname_in(line) {
    return subject.topic.overlap_with_all(profile.topics)
  }

  heading.topic_for
    .get_or_insert_by(profile.writer, () => {
      name = profile.name_in(line) else return subject.topic
      topic.without_name(subject.text, line, name, @synonyms)
    })
    .overlap_with_all(profile.topics)
}

// Records that a letter joined a matter, or opened the next one.
pub fn Directory.add_letter(edit self, matter: Int, letter: Letter) {
  claim @adds_writer(old self, matter, letter.writer)

  is_first = matter == @profiles.size
  if is_first {
    @profiles.push(Profile {
      has_case_number: letter.reference is some(reference) and not @all_letter_ids.has(reference),
    })
  }

  topic = @topic_of(letter)
  edit profile = @profiles[matter]
  profile.writer.push_unique(letter.writer)
  for name in @people.old_names_of(letter.writer) { profile.old_names.push_unique(name) }
  if is_first or not letter.is_reminder { profile.topics.push_unique(topic) }
  profile.look_for_name(letter)
  if @legislator_surnames.has(letter.writer.surname()) {
    profile.named.add_all(@people.named_in(letter.subject.text))
  }

  profile.letter_ids.add(Reference(letter.id))
  if letter.reference is some(reference) { profile.other_references.add(reference) }
  @by_letter[Reference(letter.id)] = matter
  @by_writer.get_or_insert(letter.writer.surname(), Set()).add(matter)
  if letter.forwarder is some(forwarder) {
    @by_forwarder.get_or_insert(forwarder.surname(), Set()).add(matter)
  }
}

// Returns the matter of the letter with this id, if it has come.
pub fn Directory.matter_of(self, letter: Reference) -> Int? { @by_letter.get(letter) }

// Returns the matters that have a writer or a forwarder with this person's surname.
fn Directory.with_surname_of(self, person: Person) -> Set<Int> {
  var known = Set<Int>()
  if @by_writer.get(person.surname()) is some(written) { known.add_all(written) }
  if @by_forwarder.get(person.surname()) is some(forwarded) { known.add_all(forwarded) }
  known
}

// Records that a reply joined a matter, since later mail may quote its id or its number.
pub fn Directory.add_reply(edit self, matter: Int, reply: Reply, is_only_paired: Bool) {
  edit profile = @profiles[matter]
  profile.reply_ids.add(Reference(reply.mailing.id))

  // A clerk may have paired it in spite of its number, which is then no sign of this matter.
  if not is_only_paired and reply.reference is some(reference) {
    profile.other_references.add(reference)
  }
}

// Letters and copies cite replies, so for them a letter's id may be a reply's as well.
fn Directory.citation(
  self,
  profile: Profile,
  reference: Reference?,
  cites_replies: Bool,
) -> Citation {
  cited = reference else return :nothing
  if profile.letter_ids.has(cited) { return :letter_id }
  has_reply = profile.reply_ids.has(cited)
  if @all_letter_ids.has(cited) and not (has_reply and cites_replies) { return :another_matter }
  if has_reply or profile.other_references.has(cited) { return :shared_number }
  if profile.has_case_number { :another_matter } else { :nothing }
}

// A copy belongs only where the reply that it cites went.
fn Directory.citation_by(self, profile: Profile, reply: Reply) -> Citation {
  citation = @citation(profile, reply.reference, cites_replies: reply.is_copy())
  if @is_copy_of_anothers(profile, reply) { :another_matter } else { citation }
}

// Whether it's a copy that cites a logged reply, which this matter doesn't have.
fn Directory.is_copy_of_anothers(self, profile: Profile, reply: Reply) -> Bool {
  reply.cited_original() is some(cited)
    and @all_reply_ids.has(cited)
    and not profile.reply_ids.has(cited)
    and not profile.letter_ids.has(cited)
}

// Returns the matters whose writer may be this person, with the evidence for each.
fn Directory.written_by(
  self,
  person: Person,
  overlap_of: fn(Int) -> Overlap,
  citation_of: fn(Profile) -> Citation,
) -> List<(Int, Evidence)> {
  claim every each in result {
    0 <= each.0 < @profiles.size
      and each.1.likeness == @profiles[each.0].likeness_of(person)
      and each.1.likeness != :different
      and each.1.citation == citation_of(@profiles[each.0])
  }

  // This is apart from the rest, since it's of no use to a caller whose `overlap_of` keeps a cache.
  claim every each in result { each.1.overlap == overlap_of(each.0) }

  var found = List<(Int, Evidence)>()
  matters = @by_writer.get(person.surname()) else return found
  for matter in matters {
    profile = @profiles[matter]
    likeness = profile.likeness_of(person)
    if likeness == :different { continue }
    overlap = overlap_of(matter)
    found.push((matter, Evidence { citation: citation_of(profile), overlap, likeness }))
  }

  found
}

// A letter can't cite a reply that hadn't been sent, so then its reference is only a case number.
fn Directory.cites_reply(self, letter: Letter) -> Bool {
  letter.reference is some(cited)
    and @all_reply_ids.get(cited) is some(sent)
    and sent < letter.received
}

fn Directory.letter_verdict(
  self,
  letter: Letter,
  topic: Topic,
  matter: Matter,
  evidence: Evidence,
) -> Verdict {
  if evidence.citation == :letter_id { return evidence.verdict() }

  // A bare "Reminder" is about whatever its writer is waiting for. One with a subject isn't joined
  // by a number alone.
  if letter.is_reminder {
    if topic.is_blank() { return Evidence { ..evidence, overlap: :close }.verdict() }
    has_only_number = evidence.citation == :shared_number
      and not evidence.overlap.is_match()
      and not @cites_reply(letter)
    return if has_only_number { :near } else { evidence.verdict() }
  }

  // Writing again after an answer is new business. So is a new subject under an old number, which
  // may be only an account number.
  if letter.forwarder is none and not matter.owes_an_answer() { return :no }
  if evidence.overlap == :apart { return :no }
  if evidence.overlap is :blank | :related { :near } else { evidence.verdict() }
}

// The letter is on the matter's subject, or cites one of its letters. Or else it's a reminder that
// has no subject, or that cites a reply.
spec fn Directory.may_join(self, profile: Profile, letter: Letter) -> Bool {
  topic = @topic_of(letter)
  if topic.overlap_with_all(profile.topics).is_match() { return true }
  if letter.is_reminder and topic.is_blank() { return true }
  cited = letter.reference else return false
  profile.letter_ids.has(cited) or (letter.is_reminder and @all_reply_ids.has(cited))
}

pub fn Directory.matter_for_letter(self, matters: [Matter], letter: Letter) -> Choice {
  proved require @describes(matters)
  claim if result is :one(at) {
    0 <= at < matters.size and matters[at].is_written_by(letter.writer, letter.reference)
  }

  // A case number never merges letters on different subjects.
  claim if result is :one(at) { @may_join(@profiles[at], letter) }

  topic = @topic_of(letter)
  found = @written_by(
    letter.writer,
    matter => topic.overlap_with_all(@profiles[matter].topics),
    profile => @citation(profile, letter.reference, cites_replies: true),
  )
  choose(found.map(((matter, evidence)) => Candidate {
    matter,
    verdict: @letter_verdict(letter, topic, matters[matter], evidence),
    rank: evidence.rank(),
    waiting: if matters[matter].owes_an_answer() { :this_person } else { :nobody },
  }))
}

// Whether it's a plain letter that cites one of this matter's, on a subject that none of them has.
pub fn Directory.brings_new_subject(self, matter: Int, letter: Letter) -> Bool {
  profile = @profiles[matter]
  cited = letter.reference else return false
  if letter.is_reminder or not profile.letter_ids.has(cited) { return false }
  topic = @topic_of(letter)
  not topic.is_blank() and not profile.topics.any(other => topic.overlap(other).is_match())
}

// A reply, and the matters as they were when it was sent.
type Router {
  directory: read Directory,
  matters: [Matter],
  reply: read Reply,
  unpaired: Set<Int> = Set(),  // A clerk has ruled these out, which doesn't change whom it's about.
}
  claim @directory.describes(@matters)

spec fn is_own_matter(choice: Choice, matters: [Matter], reply: Reply, recipient: Person) -> Bool {
  :one(at) = choice else return true
  0 <= at < matters.size and matters[at].is_written_by(recipient, reply.reference)
}

spec fn are_own_matters(
  fits: [Candidate],
  matters: [Matter],
  reply: Reply,
  recipient: Person,
) -> Bool {
  every each in fits {
    if each.verdict == :sure {
      0 <= each.matter < matters.size
        and matters[each.matter].is_written_by(recipient, reply.reference)
    }
  }
}

// A writer who has their answer may be sent it again, so that their legislator gets it on the `cc`
// line. So a matter in which only others are waiting still goes before one that's settled.
fn waiting_in(matter: Matter) -> Waiting {
  if matter.is_waiting(:writer) { return :this_person }
  if matter.owes_anything() { :only_others } else { :nobody }
}

// Returns how well a reply fits each matter that this recipient may have written.
fn Router.fits_as_writer(self, recipient: Person) -> List<Candidate> {
  claim are_own_matters(result, @matters, @reply, recipient)

  // The number of a matter that they forwarded beats a letter of their own that doesn't have it.
  cites_forwarded = @reply.reference is not none
    and not @forwarded_where(
      recipient,
      matter => @directory.citation_by(@directory.profiles[matter], @reply).is_match(),
    ).is_empty()
  var heading = Heading(@reply.subject)
  found = @directory.written_by(
    recipient,
    matter => @directory.overlap_of(edit heading, matter),
    profile => {
      citation = @directory.citation_by(profile, @reply)
      if cites_forwarded and citation == :nothing { :another_matter } else { citation }
    },
  )

  found.map(((matter, evidence)) => Candidate {
    matter,
    verdict: evidence.verdict(),
    rank: evidence.rank(),
    waiting: waiting_in(@matters[matter]),
  })
}

// Whether it's an answer that fits several people's matters equally, whoever is still waiting.
fn Router.may_answer_several(self, candidates: [Candidate]) -> Bool {
  if @reply.mailing.kind != :answer or candidates.size < 2 { return false }
  profiles = @directory.profiles
  var seen = List<Int>()
  for at in best_of(candidates, by_waiting: false) {
    if seen.any(other => profiles[other].writer == profiles[at].writer) { continue }
    if not seen.all(other => profiles[other].has_writer_of(profiles[at])) { return true }
    seen.push(at)
  }

  false
}

// Chooses among the matters that a recipient may have written. If it's an answer to a legislator
// too, waiting doesn't say which of two namesakes it's for.
fn Router.choose_as_writer(self, recipient: Person, candidates: [Candidate]) -> Choice {
  claim if result is :one(matter) {
    any each in candidates { each.matter == matter and each.verdict == :sure }
  }

  is_tie = @may_answer_several(candidates)
    and not @directory.people.is_legislator(recipient)
    and @reply.to.any(person => @directory.people.is_legislator(person))
  choose(candidates, by_waiting: not is_tie)
}

// The matters of the constituents that a reply is about. They may have none yet.
type Scope = about_nobody | only(Set<Int>)

// Whom a reply is about, and so which matters it may reach by way of a legislator.
data Aim {
  scope: Scope,      // those in which it may serve whoever forwarded them
  own: Set<Int>,     // the legislators' own matters that it fits
  own_scope: Scope,  // those of them that it may reach
}

// For each of the `recipients`, `fits` has the matters that they may have written, and `as_writer`
// the choice among those.
fn Aim.new(
  directory: Directory,
  reply: Reply,
  recipients: [Person],
  fits: [List<Candidate>],
  as_writer: [Choice],
) -> Aim {
  claim result.own_scope == :about_nobody or result.scope != :about_nobody

  own = directory.legislators_own(recipients, fits)
  has_legislator =
    not own.is_empty() or recipients.any(recipient => directory.people.is_legislator(recipient))
  constituents: List<Person> = if has_legislator {
    directory.constituents_of(reply, recipients, as_writer)
  } else {
    []
  }

  own_scope = directory.scope_among(own, reply, constituents, as_writer)
  Aim { scope: directory.scope_of(constituents), own, own_scope }
}

// Returns the constituents that a reply is about. `as_writer` has each recipient's own matter.
fn Directory.constituents_of(
  self,
  reply: Reply,
  recipients: [Person],
  as_writer: [Choice],
) -> List<Person> {
  named = @people.named_in(reply.subject.text).keys()
  if reply.mailing.kind == :form { return named }

  var addressed = List<Person>()
  for at, recipient in recipients {
    if @people.is_legislator(recipient) { continue }
    if as_writer[at] is :one(_) or @people.is_constituent(recipient) { addressed.push(recipient) }
  }

  // A recipient stands for their name in the subject, since their address rules out namesakes.
  addressed + named.filter(person => person.likeness_to_all(addressed) is :different | :possible)
}

fn Directory.scope_of(self, constituents: [Person]) -> Scope {
  // Only their own matters are in it, and it's open to all only if there are no constituents.
  claim (result == :about_nobody) == constituents.is_empty()
  claim if result is :only(theirs) {
    every at in theirs {
      0 <= at < @profiles.size
        and any person in constituents { @profiles[at].likeness_of(person).is_same_person() }
    }
  }

  if constituents.is_empty() { return :about_nobody }
  var theirs = Set<Int>()
  for person in constituents {
    matters = @by_writer.get(person.surname()) else continue
    for matter in matters {
      if @profiles[matter].likeness_of(person).is_same_person() { theirs.add(matter) }
    }
  }

  :only(theirs)
}

// Whether the reply's reference is this matter's. Quoting a letter's id doesn't make it so.
spec fn Directory.is_cited_by(self, profile: Profile, reply: Reply) -> Bool {
  cited = reply.reference else return false
  if profile.letter_ids.has(cited) { return true }
  if @all_letter_ids.has(cited) {
    return reply.mailing.kind == :copy_of_answer and profile.reply_ids.has(cited)
  }

  profile.reply_ids.has(cited) or profile.other_references.has(cited)
}

// The reply is about nobody, or about this matter's writer, or else its reference is the matter's.
spec fn Directory.is_meant(self, matter: Int, reply: Reply, scope: Scope) -> Bool {
  :only(theirs) = scope else return true
  theirs.has(matter) or (@profiles.get(matter) is some(profile) and @is_cited_by(profile, reply))
}

// Whether a reply may reach this matter through a legislator.
fn Directory.is_in_scope(self, matter: Int, reply: Reply, scope: Scope) -> Bool {
  claim result == @is_meant(matter, reply, scope)

  :only(theirs) = scope else return true
  theirs.has(matter) or @citation(@profiles[matter], reply.reference, reply.is_copy()).is_match()
}

// Returns the legislators' own matters that a reply fits. Either log may have left a title out.
fn Directory.legislators_own(self, recipients: [Person], fits: [List<Candidate>]) -> Set<Int> {
  var own = Set<Int>()
  for at, recipient in recipients {
    own.extend(
      sure_matters(fits[at]).filter(
        matter => @people.is_legislator(recipient)
          or @profiles[matter].writer.any(writer => @people.is_legislator(writer))
      )
    )
  }

  own
}

fn Directory.has_writer(self, matter: Int, person: Person) -> Bool {
  @profiles[matter].likeness_of(person).is_same_person()
}

// Returns those of the legislators' `own` matters that name a constituent whom the reply is about.
fn Directory.scope_among(
  self,
  own: Set<Int>,
  reply: Reply,
  constituents: [Person],
  as_writer: [Choice],
) -> Scope {
  // It's open to all only if the reply is about nobody but those legislators.
  claim if result == :about_nobody {
    every person in constituents {
      any matter in own { @has_writer(matter, person) }
    }
  }

  claim if constituents.is_empty() { result == :about_nobody }

  // Otherwise each names one of the constituents, or the writer of a matter that it's paired with.
  claim if result is :only(naming) {
    every matter in naming {
      any person in @profiles[matter].named {
        (any other in constituents { other.likeness(person).is_same_person() })
          or any choice in as_writer { choice is :one(theirs) and @has_writer(theirs, person) }
      }
    }
  }

  // A legislator who is logged with no title passes for a constituent.
  others = constituents.filter(person => not own.any(matter => @has_writer(matter, person)))
  if others.is_empty() { return :about_nobody }

  // A reference may have shown that "Mr Ray" is Bo Ray.
  var paired = List<Int>()
  for choice in as_writer {
    invariant every matter in paired { as_writer.has(:one(matter)) }

    if reply.mailing.kind != :form and choice is :one(matter) and not own.has(matter) {
      paired.push(matter)
    }
  }

  :only(
    own.filter(
      matter => @profiles[matter].named.any(
        person => others.any(other => other.likeness(person).is_same_person())
          or paired.any(theirs => @has_writer(theirs, person))
      )
    )
  )
}

spec fn has_forwarded(legislator: Person, at: Int, matters: [Matter]) -> Bool {
  0 <= at < matters.size and matters[at].has_letter_via(legislator)
}

// Returns the matters that this legislator has forwarded so far, if they're `wanted`.
fn Router.forwarded_where(self, legislator: Person, wanted: fn(Int) -> Bool) -> List<Int> {
  claim every at in result { wanted(at) and has_forwarded(legislator, at, @matters) }

  known = @directory.by_forwarder.get(legislator.surname()) else return []
  known
    .filter(matter => wanted(matter) and not @matters[matter].as_forwarder(legislator).is_empty())
    .keys()
}

// Returns those of the matters whose writer also has one of the `others`.
fn Directory.sharing_writer(self, matters: Set<Int>, others: [Int]) -> Set<Int> {
  if matters.is_empty() { return matters }
  by_surname = others.group_by(at => "{@profiles[at].writer[0].surname()}")
  matters.filter(
    at => by_surname.get(@profiles[at].writer[0].surname()) is some(alike)
      and alike.any(other => @profiles[at].has_writer_of(@profiles[other]))
  )
}

// Returns the matters that this recipient forwarded, and that the reply surely fits.
fn Router.fits_as_forwarder(self, recipient: Person, scope: Scope) -> List<Candidate> {
  claim every each in result { @directory.is_meant(each.matter, @reply, scope) }
  claim every each in result { has_forwarded(recipient, each.matter, @matters) }

  var found = List<Candidate>(), cited_on_subject = List<Int>(), off_subject = Set<Int>()
  forwarded = @directory.by_forwarder.get(recipient.surname()) else return found
  var heading = Heading(@reply.subject)
  for matter in forwarded {
    if @unpaired.has(matter) or not @directory.is_in_scope(matter, @reply, scope) { continue }
    profile = @directory.profiles[matter]
    citation = @directory.citation_by(profile, @reply)
    overlap = @directory.overlap_of(edit heading, matter)
    if verdict(citation, overlap, :likely) != :sure { continue }
    parties = @matters[matter].as_forwarder(recipient)
    if parties.is_empty() { continue }
    if not overlap.is_match() {
      off_subject.add(matter)
    } else if citation.is_match() {
      cited_on_subject.push(matter)
    }

    // A subject that's about nobody names no constituent, but may name a legislator who wrote.
    names_writer = match scope {
      :only(theirs) => theirs.has(matter)
      :about_nobody => profile.name_in(heading.line) is not none
        and profile.writer.any(writer => @directory.people.is_legislator(writer))
    }

    is_waiting = parties.any(party => @matters[matter].is_waiting(party))
    found.push(Candidate {
      matter,
      verdict: :sure,
      rank: Rank.through_legislator(citation, names_writer),
      waiting: if is_waiting { :this_person } else { :nobody },
    })
  }

  // Of one constituent's matters that have the reference, those on the reply's subject go first.
  passed_over = @directory.sharing_writer(off_subject, cited_on_subject)
  found.retain(each => not passed_over.has(each.matter))
  found
}

// Where a reply goes: whom it reached in each matter, and the recipients that it couldn't place.
pub data Route {
  reached: Map<Int, List<Recipient>> = Map(),
  unplaced: List<(Person, Miss)> = [],
  only_paired: Set<Int> = Set(),  // the matters that it reached just by a clerk's decision
  copy_pairing: CopyPairing = :as_logged,
  applied: List<Int> = [],  // the lines of the decisions that it followed, or that were overruled
}

// Whether it's meant for every matter that fits it: a form, or a copy of a reply that they all got.
fn is_for_all(reply: Reply, matters: [Matter], tied: [Int]) -> Bool {
  match reply.mailing.kind {
    :form => true
    :copy_of_answer => tied.all(matter => matters[matter].has_answer_cited_by(reply))
    :answer | :acknowledgment => false
  }
}

// Chooses among a legislator's forwarded matters, when the reply reached none of their writers. It
// has to say which constituent it's about, if more than one would fit.
fn Router.choose_among_forwarded(
  self,
  legislator: Person,
  scope: Scope,
  is_for_own_letter: Bool,
) -> List<Int> {
  claim if succeeds {
    every matter in result {
      @directory.is_meant(matter, @reply, scope) and has_forwarded(legislator, matter, @matters)
    }
  }

  found = @fits_as_forwarder(legislator, scope)
  best = best_of(found, by_waiting: not @may_answer_several(found))
  latest = best.last() else return []
  if is_for_all(@reply, @matters, best) {
    // A mail merge may repeat the row for each constituent, and the first has served them all.
    matter = @matters[latest]
    is_waiting = matter.as_forwarder(legislator).any(party => matter.is_waiting(party))
    return if is_waiting { best } else { [latest] }
  }

  if is_for_own_letter { return [] }
  if best.size > 1 { fail Miss.tie(best) }
  best
}

// Every party that the reply reaches, in every matter, is someone on its `to` or `cc` line.
pub spec fn reaches_only_recipients(
  reached: Map<Int, List<Recipient>>,
  matters: [Matter],
  reply: Reply,
) -> Bool {
  every at, recipients in reached {
    0 <= at < matters.size and are_recipients(recipients, matters[at], reply)
  }
}

pub spec fn are_recipients(recipients: [Recipient], matter: Matter, reply: Reply) -> Bool {
  recipients.size > 0 and every each in recipients {
    (reply.to + reply.cc).has(each.person)
      and matter.is_party(each.party, each.person, reply.reference)
  }
}

pub spec fn reaches(
  reached: Map<Int, List<Recipient>>,
  recipient: Person,
  matters: [Matter],
  reply: Reply,
) -> Bool {
  any at, recipients in reached {
    0 <= at < matters.size
      and any each in recipients { matters[at].is_party(each.party, recipient, reply.reference) }
  }
}

// The reply reaches this very recipient in some matter, or else they're marked as unplaced.
pub spec fn Route.accounts_for(self, recipient: Person, matters: [Matter], reply: Reply) -> Bool {
  reaches(@reached, recipient, matters, reply) or any each in @unplaced { each.0 == recipient }
}

// No reply vanishes: if it reaches no matter, everyone that it's addressed to is reported.
spec fn Route.never_vanishes(self, reply: Reply) -> Bool {
  not @reached.is_empty() or lists_first(@unplaced, reply.to, reply.to.size)
}

// Returns where the reply goes, but for any matters that a clerk has paired it with.
fn Router.route(self) -> Route {
  claim is_sound(result, @matters, @reply) and result.never_vanishes(@reply)

  recipients = @reply.to + @reply.cc
  fits = recipients.map(recipient => @fits_as_writer(recipient))
  as_writer = List.filled_by(fits.size, at => @choose_as_writer(recipients[at], fits[at]))
  @spare_own_letters(Aim(@directory, @reply, recipients, fits, as_writer), fits)
}

// Someone on a reply's `to` or `cc` line, and what it does for them as a writer.
data Addressee {
  person: Person,
  is_on_cc: Bool,
  as_writer: Choice,
  passed_over: List<Int>,  // their own matters that it fits, but isn't meant for
}

// Routes the reply as if the legislators' own matters that it isn't meant for weren't there.
fn Router.spare_own_letters(self, aim: Aim, fits: [List<Candidate>]) -> Route {
  proved require aim.own_scope == :about_nobody or aim.scope != :about_nobody
  proved require fits.size == @reply.to.size + @reply.cc.size
  proved require every at, recipient in @reply.to + @reply.cc {
    are_own_matters(fits[at], @matters, @reply, recipient)
  }

  // Such a matter isn't reached at all, through its writer or through whoever forwarded it.
  claim every at in aim.own {
    not result.reached.has(at) or @directory.is_meant(at, @reply, aim.own_scope)
  }

  // Any other that it isn't meant for is reached only through its writer.
  claim every at, recipients in result.reached {
    @directory.is_meant(at, @reply, aim.scope) or every each in recipients { each.party == :writer }
  }

  claim is_sound(result, @matters, @reply) and result.never_vanishes(@reply)

  barred = aim.own.filter(matter => not @directory.is_in_scope(matter, @reply, aim.own_scope))
  everyone = @reply.to + @reply.cc
  addressees = List.filled_by(fits.size, at => {
    open = fits[at].filter(
      each => not @unpaired.has(each.matter)
        and (each.verdict != :sure or not barred.has(each.matter))
    )
    Addressee {
      person: everyone[at],
      is_on_cc: at >= @reply.to.size,
      as_writer: @choose_as_writer(everyone[at], open),
      passed_over: sure_matters(fits[at])
        .filter(matter => barred.has(matter) and not @unpaired.has(matter)),
    }
  })

  rest: Scope = if aim.scope is :only(theirs) {
    :only(theirs.difference(barred))
  } else {
    aim.scope
  }

  @reach_addressees(addressees, rest)
}

spec fn lists_first(unplaced: [(Person, Miss)], people: [Person], count: Int) -> Bool {
  count <= unplaced.size
    and count <= people.size
    and every at in 0..count { unplaced[at].0 == people[at] }
}

// A matter that the reply isn't meant for is reached only if it was sent to that matter's own
// writer, and then it serves no legislator there.
spec fn Router.spares_others(
  self,
  reached: Map<Int, List<Recipient>>,
  addressees: [Addressee],
  scope: Scope,
) -> Bool {
  every matter, recipients in reached {
    @directory.is_meant(matter, @reply, scope)
      or ((any each in addressees { each.as_writer == :one(matter) })
        and every each in recipients { each.party == :writer })
  }
}

// Whether serving all of these would take one recipient for two people, as "Sen. Ortiz" for both
// Sen. Maria Ortiz and Sen. Juan Ortiz.
fn stands_for_several(recipient: Person, own: [Int], forwarded: [Int], matters: [Matter]) -> Bool {
  var spellings = Set<Person>()
  for at in own {
    for entry in matters[at].entries { spellings.add(entry.letter.writer) }
  }

  for at in forwarded {
    for party in matters[at].as_forwarder(recipient) {
      if party is :forwarder(person) { spellings.add(person) }
    }
  }

  spellings.any(one => spellings.any(other => one.contradicts(other)))
}

// Returns the matters in which a reply reaches this recipient as their forwarder. If there are
// none, it also says what missed, unless they got it as a writer.
fn Router.choose_as_forwarder(
  self,
  addressee: Addressee,
  scope: Scope,
  reached: Map<Int, List<Recipient>>,
) -> (List<Int>, Miss?) {
  claim every at in result.0 {
    @directory.is_meant(at, @reply, scope) and has_forwarded(addressee.person, at, @matters)
  }

  claim if addressee.as_writer is :missed(_) { result.1 is not none }

  person = addressee.person
  var miss: Miss? = if addressee.as_writer is :missed(reason) { reason } else { none }
  var forwarded = @forwarded_where(
    person,
    matter => reached.has(matter) and @directory.is_in_scope(matter, @reply, scope),
  )

  // A cc alone doesn't make a reply the answer to something that its recipient forwarded.
  if not addressee.is_on_cc and forwarded.is_empty() {
    is_for_own_letter = miss is none or (miss is some(:tie(_)) and scope == :about_nobody)
    forwarded = @choose_among_forwarded(person, scope, is_for_own_letter) catch reason {
      miss = reason
      []
    }

    // Point the clerk to what they forwarded for the constituents that it's about.
    fits_nothing = forwarded.is_empty() and miss is some(:near(_) | :nothing)
    if fits_nothing and scope is :only(theirs) and @directory.people.is_legislator(person) {
      miss = near_miss(
        @forwarded_where(person, matter => theirs.has(matter) and not @unpaired.has(matter))
      )
    }
  }

  own: List<Int> = if addressee.as_writer is :one(at) { [at] } else { [] }
  if not forwarded.is_empty() and stands_for_several(person, own, forwarded, @matters) {
    return ([], :several_people(forwarded))
  }

  (forwarded, miss)
}

// Whether everyone who was reached still is.
spec fn keeps_all(before: Map<Int, List<Recipient>>, after: Map<Int, List<Recipient>>) -> Bool {
  every at, recipients in before {
    after.has(at) and every each in recipients { after[at].has(each) }
  }
}

type Role = writer | forwarder

// Adds a recipient to those whom a reply reaches, in the `found` matters, where they have this
// role.
fn add_recipient(
  edit reached: Map<Int, List<Recipient>>,
  recipient: Person,
  role: Role,
  found: [Int],
  matters: [Matter],
  reply: ProofOnly<Reply>,
) {
  proved require (reply.to + reply.cc).has(recipient)
  proved require every at in found {
    0 <= at < matters.size and match role {
      :writer => matters[at].is_written_by(recipient, reply.reference)
      :forwarder => matters[at].has_letter_via(recipient)
    }
  }

  proved require reaches_only_recipients(reached, matters, reply)
  claim reaches_only_recipients(reached, matters, reply) and keeps_all(old reached, reached)
  claim found.is_empty() or reaches(reached, recipient, matters, reply)
  claim every at: Int { found.has(at) or reached.get(at) == (old reached).get(at) }

  claim if found.is_empty() { identical(reached, old reached) }

  for next, at in found {
    invariant reaches_only_recipients(reached, matters, reply) and keeps_all(old reached, reached)
    invariant next == 0 or reaches(reached, recipient, matters, reply)

    parties: List<Party> = match role {
      :writer => [:writer]
      :forwarder => matters[at].as_forwarder(recipient)
    }

    added = parties.map(party => Recipient { person: recipient, party })
    prove every each in added { matters[at].is_party(each.party, recipient, reply.reference) }
    spec first = added[0]
    reached.get_or_insert(at, []).append(added)
    prove reached[at].has(first)
  }
}

// Takes the reply to each addressee as a writer, and then as a forwarder, and lists those who are
// left.
fn Router.reach_addressees(self, addressees: [Addressee], scope: Scope) -> Route {
  proved require addressees.size == @reply.to.size + @reply.cc.size
  proved require every at, each in addressees {
    each.person == (@reply.to + @reply.cc)[at]
      and each.is_on_cc == (at >= @reply.to.size)
      and is_own_matter(each.as_writer, @matters, @reply, each.person)
  }

  claim @spares_others(result.reached, addressees, scope)
  claim is_sound(result, @matters, @reply) and result.never_vanishes(@reply)

  var route = Route {}
  for at, each in addressees {
    // Each writer who was placed stays reached, so the loop below needn't report them.
    invariant reaches_writers(route.reached, addressees[..at])

    if each.as_writer is :one(matter) {
      route.reached.get_or_insert(matter, [])
        .push(Recipient { person: each.person, party: :writer })
    }
  }

  for at, each in addressees {
    invariant reaches_writers(route.reached, addressees)
    invariant if route.reached.is_empty() {
      lists_first(route.unplaced, @reply.to, min(at, @reply.to.size))
    }

    invariant every done in 0..min(at, @reply.to.size) {
      route.accounts_for(@reply.to[done], @matters, @reply)
    }

    (forwarded, miss) = @choose_as_forwarder(each, scope, route.reached)
    spec before = route.reached
    add_recipient(
      edit route.reached,
      each.person,
      :forwarder,
      forwarded,
      @matters,
      proof_only(@reply),
    )
    proof still_reaches(before, route.reached, @matters, @reply)

    if not forwarded.is_empty() { continue }
    var reason = miss else continue
    if each.as_writer is :missed(_) { reason = reason.along_with(each.passed_over) }

    // Staff are often on the cc line, so a stranger there is no cause for doubt.
    is_repeated = not each.passed_over.is_empty()
      and route.unplaced.any(listed => listed.0.is_same_legislator(each.person))
    if not each.is_on_cc or (reason != :nothing and not is_repeated) {
      route.unplaced.push((each.person, reason))
    }
  }

  route
}

spec fn reaches_writers(reached: Map<Int, List<Recipient>>, addressees: [Addressee]) -> Bool {
  every addressee in addressees {
    if addressee.as_writer is :one(at) {
      reached.get(at) is some(recipients) and any each in recipients { each.party == :writer }
    }
  }
}

proof fn still_reaches(
  before: Map<Int, List<Recipient>>,
  after: Map<Int, List<Recipient>>,
  matters: [Matter],
  reply: Reply,
) {
  require keeps_all(before, after)
  claim every person in reply.to {
    if reaches(before, person, matters, reply) { reaches(after, person, matters, reply) }
  }
}
