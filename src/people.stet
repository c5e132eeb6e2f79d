// Knows the legislators and the constituents in all of the letters, and finds them in a subject.
import ./decisions { Renaming }
import ./mail { Letter }
import ./person { Person }
import ./phrasing { Word }
import ./words

type BySurname = Map<Text, Set<Person>>

pub type People {
  forwarders: BySurname = Map(),
  constituents: BySurname = Map(),  // under their old names too
  old_names: Map<Person, List<Person>> = Map(),  // those that a clerk has replaced, for each writer
  bearers: Map<Person, Set<Person>> = Map(),  // the constituents that each old name stands for
  subject_words: Set<Text> = Set(),  // what forwarded letters are about, apart from their writers
}

// An old name goes to the writers who have the new one, or else to those that the new one fits.
fn old_names_by_writer(letters: [Letter], renamings: [Renaming]) -> Map<Person, List<Person>> {
  var old_names = Map<Person, List<Person>>(), writers: BySurname = Map()
  if renamings.is_empty() { return old_names }
  for letter in letters {
    writers.get_or_insert(letter.writer.surname(), Set()).add(letter.writer)
  }

  for renaming in renamings {
    old_name = renaming.old_name else continue
    known = writers.get(renaming.new_name.surname()) else continue
    fitting = known.filter(writer => writer.likeness(renaming.new_name) != :different)
    same = fitting.filter(writer => writer.likeness(renaming.new_name).is_same_person())
    for writer in if same.is_empty() { fitting } else { same } {
      old_names.get_or_insert(writer, []).push(old_name)
    }
  }

  old_names
}

pub fn People.new(letters: [Letter], renamings: [Renaming] = []) -> People {
  var people = People { old_names: old_names_by_writer(letters, renamings) }
  for letter in letters {
    forwarder = letter.forwarder else continue
    people.forwarders.get_or_insert(forwarder.surname(), Set()).add(forwarder)
    line = words.without_possessives(letter.subject.text)
    old_surnames = people.old_names_of(letter.writer).map(name => "{name.surname()}")
    people.subject_words.extend(
      line.filter(word => word != letter.writer.surname() and not old_surnames.has(word))
    )
  }

  for letter in letters {
    if people.is_legislator(letter.writer) { continue }
    people.constituents.get_or_insert(letter.writer.surname(), Set()).add(letter.writer)
  }

  people.add_old_names()
  people
}

// Lets a subject name a constituent by an old name, which may be another's new one as well.
fn People.add_old_names(edit self) {
  for writer, names in copy @old_names {
    if @is_legislator(writer) { continue }
    for name in names {
      if @constituents.get_or_insert(name.surname(), Set()).add(name) { @bearers[name] = Set() }
      @bearers.get_or_insert(name, Set.of([name])).add(writer)
    }
  }
}

pub fn People.old_names_of(self, writer: Person) -> [Person] {
  names = @old_names.get(writer) else return []
  names
}

pub fn People.is_legislator(self, person: Person) -> Bool {
  if person.has_title_of_office() { return true }
  known = @forwarders.get(person.surname()) else return false
  known.any(forwarder => forwarder.is_same_legislator(person))
}

pub fn People.is_constituent(self, person: Person) -> Bool {
  known = @constituents.get(person.surname()) else return false
  known.any(constituent => person.likeness(constituent).is_same_person())
}

// Returns the constituents whose first name and surname are both somewhere in the line.
fn People.with_both_names_in(self, line: [Text]) -> List<Person> {
  var candidates = List<Person>()
  for word in Set.of(line) {
    known = @constituents.get(word) else continue
    for person in known {
      first = person.first_name() else continue
      if line.has(first) and person.surname_words().all(each => line.has(each)) {
        candidates.push(person)
      }
    }
  }

  candidates
}

// Returns the candidates whose first name is written with their surname. `line` has the same words
// as `marked`.
fn People.named_in_full(
  self,
  candidates: [Person],
  take marked: List<Word>,
  line: [Text],
) -> List<Person> {
  var named = phrasing.take_full_names(edit marked, candidates)
  for at, word in marked {
    bearers = candidates.filter(person => person.surname() == word.text)
    if bearers.is_empty() { continue }
    named.append(phrasing.listed(marked, at, bearers))
    if word.is_taken { continue }
    leading = phrasing.leading(marked, at, bearers)

    // In "Mrs Lee, May rent", the surname belongs to what's before it.
    is_spoken_for = not leading.is_empty()
      or (phrasing.ends_name(marked, at)
        and @constituents[word.text].any(person => person.hint_after(line[..at]) != :nothing))
    named.append(if is_spoken_for { leading } else { phrasing.following(marked, at, bearers) })
  }

  named
}

// Returns the constituents whom a subject names. It takes the text, since a Topic has lost the
// order of the words, and any name that looks like filler or is part of a synonym.
pub fn People.named_in(self, subject: Str) -> Set<Person> {
  var named = Set<Person>()
  for name in @names_in(subject) {
    if @bearers.get(name) is some(bearers) { named.add_all(bearers) } else { named.add(name) }
  }

  named
}

fn People.names_in(self, subject: Str) -> Set<Person> {
  marked = phrasing.line_of(subject)
  line = marked.map(word => "{word.text}")
  candidates = @with_both_names_in(line)
  in_full = @named_in_full(candidates, marked, line)
  var named = Set.of(in_full), by_initial = Set<Person>(), by_surname = Set<Person>()
  for at, word in line {
    known = @constituents.get(word) else continue
    before = if marked[at].begins_phrase() { line[..0] } else { line[..at] }
    if in_full.any(person => person.accounts_for(word, before)) { continue }
    for person in known {
      match person.hint_after(before) {
        :addressed => named.add(person)
        :initial if not @subject_words.has(word) => by_initial.add(person)
        :surname if not @subject_words.has(word) => by_surname.add(person)
        :initial | :surname | :nothing => {}
      }
    }
  }

  // A weaker sign counts only if there's no better one.
  if not named.is_empty() { return named }
  apart = candidates.filter(person => phrasing.has_bare_surname(marked, person))
  if not apart.is_empty() { return Set.of(apart) }
  if by_initial.is_empty() { by_surname } else { by_initial }
}
