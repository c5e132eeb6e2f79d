// Knows the legislators and the constituents in all of the letters, under their old names too.
import ./decisions { Renaming }
import ./mail { Letter }
import ./naming { BySurname }
import ./person { Person }
import ./words

pub type People {
  forwarders: BySurname = Map(),
  constituents: BySurname = Map(),  // under their old names too
  old_names: Map<Person, List<Person>> = Map(),  // those that a clerk has replaced, for each writer
  bearers: Map<Person, Set<Person>> = Map(),  // the constituents that each old name stands for
  subject_words: Set<Text> = Set(),  // what forwarded letters are about, apart from their writers
}

// An old name goes to the writers who have the new one, or else to those that the new one fits.
fn old_names_by_writer(letters: [Letter], renamings: [Renaming]) -> Map<Person, List<Person>> {
  var old_names = Map<Person, List<Person>>(), writers: BySurname = Map()
  if renamings.is_empty() { return old_names }
  for letter in letters {
    writers.get_or_insert(letter.writer.surname(), Set()).add(letter.writer)
  }

  for renaming in renamings {
    old_name = renaming.old_name else continue
    known = writers.get(renaming.new_name.surname()) else continue
    fitting = known.filter(writer => writer.likeness(renaming.new_name) != :different)
    same = fitting.filter(writer => writer.likeness(renaming.new_name).is_same_person())
    for writer in if same.is_empty() { fitting } else { same } {
      old_names.get_or_insert(writer, []).push(old_name)
    }
  }

  old_names
}

pub fn People.new(letters: [Letter], renamings: [Renaming] = []) -> People {
  var people = People { old_names: old_names_by_writer(letters, renamings) }
  for letter in letters {
    forwarder = letter.forwarder else continue
    people.forwarders.get_or_insert(forwarder.surname(), Set()).add(forwarder)
    line = words.without_possessives(letter.subject.text)
    old_surnames = people.old_names_of(letter.writer).map(name => "{name.surname()}")
    people.subject_words.extend(
      line.filter(word => word != letter.writer.surname() and not old_surnames.has(word))
    )
  }

  for letter in letters {
    if people.is_legislator(letter.writer) { continue }
    people.constituents.get_or_insert(letter.writer.surname(), Set()).add(letter.writer)
  }

  people.add_old_names()
  people
}

// Lets a subject name a constituent by an old name, which may be another's new one as well.
fn People.add_old_names(edit self) {
  for writer, names in copy @old_names {
    if @is_legislator(writer) { continue }
    for name in names {
      if @constituents.get_or_insert(name.surname(), Set()).add(name) { @bearers[name] = Set() }
      @bearers.get_or_insert(name, Set.of([name])).add(writer)
    }
  }
}

pub fn People.old_names_of(self, writer: Person) -> [Person] {
  names = @old_names.get(writer) else return []
  names
}

pub fn People.is_legislator(self, person: Person) -> Bool {
  if person.has_title_of_office() { return true }
  known = @forwarders.get(person.surname()) else return false
  known.any(forwarder => forwarder.is_same_legislator(person))
}

pub fn People.is_constituent(self, person: Person) -> Bool {
  known = @constituents.get(person.surname()) else return false
  known.any(constituent => person.likeness(constituent).is_same_person())
}

// Returns the constituents whom a subject names. It takes the text, since a Topic has lost the
// order of the words, and any name that looks like filler or is part of a synonym.
pub fn People.constituents_in(self, subject: Str) -> Set<Person> {
  var named = Set<Person>()
  for name in naming.who_is_named(subject, @constituents, @subject_words) {
    if @bearers.get(name) is some(bearers) { named.add_all(bearers) } else { named.add(name) }
  }

  named
}
