// Indexes the matters by their people, subjects and references, and says how well mail fits each.
// Matters are known by their positions in the docket.
import ./choice { Citation, Evidence }
import ./decisions { Renaming, first_sent }
import ./mail { Letter, Reference, Reply, Wording }
import ./matter { Matter }
import ./naming
import ./people { People }
import ./person { Likeness, Person }
import ./topic { Overlap, Synonyms, Topic }
import ./words

// What a matter can be recognized by.
pub type Profile {
  pub readonly writer: List<Person> = [],  // each way that the writer has been logged
  old_names: List<Person> = [],            // A subject may still use these for the writer.
  pub readonly topics: List<Topic> = [],
  // the constituents in its subjects, if it may be a legislator's own
  pub readonly named: Set<Person> = Set(),
  // the subjects of direct letters that have the writer's surname
  with_surname: List<List<Text>> = [],
  is_named_by_writer: Bool = false,  // One of those has it as a name.
  pub readonly letter_ids: Set<Reference> = Set(),
  pub readonly reply_ids: Set<Reference> = Set(),
  pub readonly other_references: Set<Reference> = Set(),  // Other matters may have these too.
  has_case_number: Bool,
}

// Every spelling has to allow it, or "A. Lee" would link Ann Lee to Al Lee at the same address.
pub fn Profile.likeness_of(self, person: Person) -> Likeness {
  claim if result != :different {
    (any spelling in @writer { person.likeness(spelling) == result })
      and every spelling in @writer { not person.contradicts(spelling) }
  }

  if @writer.any(spelling => person.contradicts(spelling)) { return :different }
  person.likeness_to_all(@writer)
}

// Whether two matters are one person's. A spelling with no address doesn't link two namesakes.
pub fn Profile.has_writer_of(self, other: Profile) -> Bool {
  other.is_written_as(@writer) or @is_written_as(other.writer)
}

fn Profile.is_written_as(self, spellings: [Person]) -> Bool {
  likenesses = spellings.map(spelling => @likeness_of(spelling))
  likenesses.any(each => each.is_same_person())
    and not likenesses.any(each => each is :different | :namesake)
}

pub fn Profile.name_as_written(self, line: [Text]) -> List<Text>? {
  naming.name_as_written(@writer, @old_names, line)
}

fn Profile.has_surname_in(self, line: [Text]) -> Bool {
  line.has(@writer[0].surname()) or @old_names.any(name => line.has(name.surname()))
}

// Notes whether a direct letter's subject has the writer's name. A later spelling may show that it
// does.
fn Profile.look_for_name(edit self, letter: Letter) {
  if @is_named_by_writer { return }
  line = words.without_possessives(letter.subject.text)
  if letter.forwarder is none and @has_surname_in(line) { @with_surname.push_unique(line) }

  @is_named_by_writer = @with_surname.any(each => @name_as_written(each) is not none)
}

pub type Directory {
  pub readonly all_letter_ids: Set<Reference>,
  pub readonly all_reply_ids: Map<Reference, Moment>,  // with when each was first sent
  pub readonly people: People,
  legislator_surnames: Set<Text>,  // in either log
  synonyms: Synonyms,
  pub readonly profiles: List<Profile> = [],
  by_letter: Map<Reference, Int> = Map(),
  pub readonly by_writer: Map<Text, Set<Int>> = Map(),  // The keys of these two are surnames.
  pub readonly by_forwarder: Map<Text, Set<Int>> = Map(),
}

// Whether the directory knows each matter's writer by just the spellings in its letters.
pub spec fn Directory.describes(self, matters: [Matter]) -> Bool {
  @profiles.size == matters.size
    and every at, matter in matters { are_writers_of(@profiles[at].writer, matter) }
}

// Whether it's `before` with one more spelling of this matter's writer, and the matter may be new.
pub spec fn Directory.adds_writer(self, before: Directory, matter: Int, writer: Person) -> Bool {
  @profiles.size == max(before.profiles.size, matter + 1) and every at, profile in @profiles {
    every spelling: Person {
      profile.writer.has(spelling)
        == ((at == matter and spelling == writer)
          or (at < before.profiles.size and before.profiles[at].writer.has(spelling)))
    }
  }
}

spec fn are_writers_of(spellings: [Person], matter: Matter) -> Bool {
  (every entry in matter.entries { spellings.has(entry.letter.writer) })
    and every spelling in spellings {
      any entry in matter.entries { entry.letter.writer == spelling }
    }
}

pub proof fn letter_keeps_described(
  before: Directory,
  after: Directory,
  had: [Matter],
  has: [Matter],
  matter: Int,
  letter: Letter,
) {
  require before.describes(had), after.adds_writer(before, matter, letter.writer)
  require 0 <= matter <= had.size, has.size == max(had.size, matter + 1)
  require every at, each in had { at == matter or has[at].entries == each.entries }
  require if matter < had.size {
    has[matter].entries.size == had[matter].entries.size + 1
      and has[matter].entries[..had[matter].entries.size] == had[matter].entries
  } else {
    has[matter].entries.size == 1
  }

  require has[matter].entries[has[matter].entries.size - 1].letter == letter
  claim after.describes(has)

  prove are_writers_of(after.profiles[matter].writer, has[matter])
}

pub fn Directory.new(
  letters: [Letter],
  replies: [Reply],
  synonyms: Synonyms,
  renamings: [Renaming],
) -> Directory {
  people = People(letters, renamings)
  var legislator_surnames = Set<Text>()
  for letter in letters {
    if people.is_legislator(letter.writer) { legislator_surnames.add(letter.writer.surname()) }
  }

  for reply in replies {
    for recipient in reply.to + reply.cc {
      if people.is_legislator(recipient) { legislator_surnames.add(recipient.surname()) }
    }
  }

  Directory {
    all_letter_ids: Set.of(letters.map(letter => Reference(letter.id))),
    all_reply_ids: first_sent(replies.map(reply => reply.mailing)),
    people,
    legislator_surnames,
    synonyms,
  }
}

// A legislator's cover note often puts the writer's name in the subject.
pub fn Directory.topic_of(self, letter: Letter) -> Topic {
  if letter.forwarder is none { return letter.subject.topic }
  line = words.without_possessives(letter.subject.text)
  name = naming.name_as_written([letter.writer], @people.old_names_of(letter.writer), line)
    else return letter.subject.topic
  topic.without_name(letter.subject.text, line, name, @synonyms)
}

// A reply's subject. One writer may have thousands of matters, so it's read just once for each
// writer.
pub type Heading {
  subject: Wording,
  pub readonly line: List<Text>,
  topic_for: Map<List<Person>, Topic> = Map(),
}

pub fn Heading.new(subject: Wording) -> Heading {
  Heading { subject, line: words.without_possessives(subject.text) }
}

// Compares a reply's subject with a matter's. Its writer's name is left out, unless they put it in
// a subject of their own, where it's part of the topic.
pub fn Directory.overlap_of(self, edit heading: Heading, matter: Int) -> Overlap {
  profile = @profiles[matter]
  subject = heading.subject
  line = heading.line
  if profile.is_named_by_writer or not profile.has_surname_in(line) {
    return subject.topic.overlap_with_all(profile.topics)
  }

  heading.topic_for
    .get_or_insert_by(profile.writer, () => {
      name = profile.name_as_written(line) else return subject.topic
      topic.without_name(subject.text, line, name, @synonyms)
    })
    .overlap_with_all(profile.topics)
}

// Records that a letter joined a matter, or opened the next one.
pub fn Directory.add_letter(edit self, matter: Int, letter: Letter) {
  claim @adds_writer(old self, matter, letter.writer)

  is_first = matter == @profiles.size
  if is_first {
    @profiles.push(Profile {
      has_case_number: letter.reference is some(reference) and not @all_letter_ids.has(reference),
    })
  }

  topic = @topic_of(letter)
  edit profile = @profiles[matter]
  profile.writer.push_unique(letter.writer)
  for name in @people.old_names_of(letter.writer) { profile.old_names.push_unique(name) }
  if is_first or not letter.is_reminder { profile.topics.push_unique(topic) }
  profile.look_for_name(letter)
  if @legislator_surnames.has(letter.writer.surname()) {
    profile.named.add_all(@people.constituents_in(letter.subject.text))
  }

  profile.letter_ids.add(Reference(letter.id))
  if letter.reference is some(reference) { profile.other_references.add(reference) }
  @by_letter[Reference(letter.id)] = matter
  @by_writer.get_or_insert(letter.writer.surname(), Set()).add(matter)
  if letter.forwarder is some(forwarder) {
    @by_forwarder.get_or_insert(forwarder.surname(), Set()).add(matter)
  }
}

// Returns the matter of the letter with this id, if it has come.
pub fn Directory.matter_of(self, letter: Reference) -> Int? { @by_letter.get(letter) }

// Returns the matters that have a writer or a forwarder with this person's surname.
pub fn Directory.with_surname_of(self, person: Person) -> Set<Int> {
  var known = Set<Int>()
  if @by_writer.get(person.surname()) is some(written) { known.add_all(written) }
  if @by_forwarder.get(person.surname()) is some(forwarded) { known.add_all(forwarded) }
  known
}

// Records that a reply joined a matter, since later mail may quote its id or its number.
pub fn Directory.add_reply(edit self, matter: Int, reply: Reply, is_only_paired: Bool) {
  edit profile = @profiles[matter]
  profile.reply_ids.add(Reference(reply.mailing.id))

  // A clerk may have paired it in spite of its number, which is then no sign of this matter.
  if not is_only_paired and reply.reference is some(reference) {
    profile.other_references.add(reference)
  }
}

// Letters and copies cite replies, so for them a letter's id may be a reply's as well.
pub fn Directory.citation(
  self,
  profile: Profile,
  reference: Reference?,
  cites_replies: Bool,
) -> Citation {
  cited = reference else return :nothing
  if profile.letter_ids.has(cited) { return :letter_id }
  has_reply = profile.reply_ids.has(cited)
  if @all_letter_ids.has(cited) and not (has_reply and cites_replies) { return :another_matter }
  if has_reply or profile.other_references.has(cited) { return :shared_number }
  if profile.has_case_number { :another_matter } else { :nothing }
}

// A copy belongs only where the reply that it cites went.
pub fn Directory.citation_by(self, profile: Profile, reply: Reply) -> Citation {
  citation = @citation(profile, reply.reference, cites_replies: reply.is_copy())
  if @is_copy_of_anothers(profile, reply) { :another_matter } else { citation }
}

// Whether it's a copy that cites a logged reply, which this matter doesn't have.
pub fn Directory.is_copy_of_anothers(self, profile: Profile, reply: Reply) -> Bool {
  reply.cited_original() is some(cited)
    and @all_reply_ids.has(cited)
    and not profile.reply_ids.has(cited)
    and not profile.letter_ids.has(cited)
}

// Returns the matters whose writer may be this person, with the evidence for each.
pub fn Directory.written_by(
  self,
  person: Person,
  overlap_of: fn(Int) -> Overlap,
  citation_of: fn(Profile) -> Citation,
) -> List<(Int, Evidence)> {
  claim every each in result {
    0 <= each.0 < @profiles.size
      and each.1.likeness == @profiles[each.0].likeness_of(person)
      and each.1.likeness != :different
      and each.1.citation == citation_of(@profiles[each.0])
  }

  // This is apart from the rest, since it's of no use to a caller whose `overlap_of` keeps a cache.
  claim every each in result { each.1.overlap == overlap_of(each.0) }

  var found = List<(Int, Evidence)>()
  matters = @by_writer.get(person.surname()) else return found
  for matter in matters {
    profile = @profiles[matter]
    likeness = profile.likeness_of(person)
    if likeness == :different { continue }
    overlap = overlap_of(matter)
    found.push((matter, Evidence { citation: citation_of(profile), overlap, likeness }))
  }

  found
}

pub fn Directory.has_writer(self, matter: Int, person: Person) -> Bool {
  @profiles[matter].likeness_of(person).is_same_person()
}

// Returns those of the matters whose writer also has one of the `others`.
pub fn Directory.sharing_writer(self, matters: Set<Int>, others: [Int]) -> Set<Int> {
  if matters.is_empty() { return matters }
  by_surname = others.group_by(at => "{@profiles[at].writer[0].surname()}")
  matters.filter(
    at => by_surname.get(@profiles[at].writer[0].surname()) is some(alike)
      and alike.any(other => @profiles[at].has_writer_of(@profiles[other]))
  )
}
