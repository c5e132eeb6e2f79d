// Knows the legislators and the constituents in all of the letters, and finds them in a subject.
import ./mail { Letter }
import ./person { Person }
import ./words

type BySurname = Map<Text, Set<Person>>

pub type People {
  forwarders: BySurname = Map(),
  constituents: BySurname = Map(),
  subject_words: Set<Text> = Set(),  // what forwarded letters are about, apart from their writers
}

pub fn People.new(letters: [Letter]) -> People {
  var people = People {}
  for letter in letters {
    forwarder = letter.forwarder else continue
    people.forwarders.get_or_insert(forwarder.surname(), Set()).add(forwarder)
    line = words.without_possessives(letter.subject.text)
    people.subject_words.extend(line.filter(word => word != letter.writer.surname()))
  }

  for letter in letters {
    if people.is_legislator(letter.writer) { continue }
    people.constituents.get_or_insert(letter.writer.surname(), Set()).add(letter.writer)
  }

  people
}

pub fn People.is_legislator(self, person: Person) -> Bool {
  if person.has_title_of_office() { return true }
  known = @forwarders.get(person.surname()) else return false
  known.any(forwarder => forwarder.is_same_legislator(person))
}

pub fn People.is_constituent(self, person: Person) -> Bool {
  known = @constituents.get(person.surname()) else return false
  known.any(constituent => person.likeness(constituent).is_same_person())
}

// Returns the constituents whose first name and surname are both in the line. A name that's written
// out keeps its words, so "Mary Ann Lee, Bo Ray" names neither Ann Lee nor Ann Ray.
fn People.named_in_full(self, line: [Text]) -> List<Person> {
  var candidates = List<Person>()
  for word in Set.of(line) {
    known = @constituents.get(word) else continue
    for person in known {
      first = person.first_name() else continue
      if line.has(first) and person.surname_words().all(each => line.has(each)) {
        candidates.push(person)
      }
    }
  }

  var rest = " {line.join(" ")} ", written_out = Set<Text>()
  for name in candidates.flat_map(person => person.full_names()).sorted_by(name => -name.size) {
    if not rest.contains(" {name} ") { continue }
    written_out.add(name)
    rest = rest.replace(" {name} ", " , ")
  }

  candidates.filter(
    person => written_out.has_any(Set.of(person.full_names()))
      or (person.first_name() is some(first) and rest.contains(" {first} "))
  )
}

// Returns the constituents whom a subject names. It takes the text, since a Topic has lost the
// order of the words, and any name that looks like filler or is part of a synonym.
pub fn People.named_in(self, subject: Str) -> Set<Person> {
  line = words.without_possessives(subject)
  in_full = @named_in_full(line)
  var named = Set.of(in_full), by_initial = Set<Person>(), by_surname = Set<Person>()
  for at, word in line {
    known = @constituents.get(word) else continue
    if in_full.any(person => person.accounts_for(word, line[..at])) { continue }
    for person in known {
      match person.hint_after(line[..at]) {
        :addressed => named.add(person)
        :initial if not @subject_words.has(word) => by_initial.add(person)
        :surname if not @subject_words.has(word) => by_surname.add(person)
        :initial | :surname | :nothing => {}
      }
    }
  }

  // A weaker sign counts only if there's no better one.
  if not named.is_empty() { return named }
  if by_initial.is_empty() { by_surname } else { by_initial }
}
