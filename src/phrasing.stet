// Tells which first names go with a surname in a subject. It takes the punctuation to tell "Bill &
// Ann Lee" from "Water bill: Ann Lee".
import unicode
import ./person { Person, is_honorific, is_initial, is_suffix }
import ./topic
import ./words

// What comes before a word. Any mark but a space begins a phrase, and so does the word "and".
type Mark = space | conjunction | slash | comma | stop

pub type Word {
  pub readonly text: Text,
  mark: Mark,
  is_lower_case: Bool,
  pub readonly is_taken: Bool = false,  // It's part of a name that's written out.
}

pub fn Word.begins_phrase(self) -> Bool { @mark != :space }

table mark_of(sign: Str) -> Mark {
  "&" or "+" => :conjunction
  "/"        => :slash
  ","        => :comma
  else       => :stop
}

// Splits a subject into words without possessives, and notes what comes before each.
pub fn line_of(subject: Str) -> List<Word> {
  var spaced = "", line = List<Word>(), mark = Mark.stop
  for c in subject.chars {
    is_sign = unicode.is_punctuation_or_symbol(c) and not words.is_joiner(c) and c != '.'
    if is_sign { spaced.add(" {c} ") } else { spaced.push_char(c) }
  }

  for piece in unicode.words(spaced) {
    found = words.without_possessives(piece)
    last = found.last() else {
      if mark != :stop { mark = mark_of(piece) }
      continue
    }

    for text in found {
      if text is "and" | "or" and mark != :stop { mark = :conjunction }
      line.push(Word { text, mark, is_lower_case: unicode.lower(piece) == piece })
      mark = :space
    }

    if piece.ends_with(".") and last.char_count() > 2 and not is_honorific(last) { mark = :stop }
  }

  line
}

// Takes the words of each name that's written out, longest first, and returns whose they are. So
// "Mary Ann Lee, Bo Ray" names neither Ann Lee nor Ann Ray.
pub fn take_full_names(edit line: List<Word>, people: [Person]) -> List<Person> {
  var written_out = Set<Text>()
  names = people.flat_map(person => person.full_names().map(name => (name, person)))
  for (name, person) in names.sorted_by(each => -each.0.size) {
    parts = name.split(' ').list()
    for start in 0..=line.size - parts.size {
      edit span = line[start..start + parts.size]
      if not spells(span, parts) or is_broken(span, person) { continue }
      written_out.add(name)
      for edit word in span { word.is_taken = true }
    }
  }

  people.filter(person => written_out.has_any(Set.of(person.full_names())))
}

fn spells(span: [Word], parts: [Str]) -> Bool {
  for at, word in span {
    if word.is_taken or word.text != parts[at] { return false }
  }

  true
}

// "Water bill: Lee, Ann" doesn't have Bill Lee's name. But a name may be logged with marks of its
// own, as "Acme (UK) Ltd" is.
fn is_broken(name: [Word], person: Person) -> Bool {
  name[1..].any(word => word.begins_phrase() and not is_suffix(word.text))
    and line_of(person.name)[1..].all(word => word.mark is :space | :comma)
}

fn phrase_start(line: [Word], at: Int) -> Int {
  line[..=at].find_last_where(word => word.begins_phrase()) else panic("a line begins with a stop")
}

fn Word.is_initial_or_title(self) -> Bool {
  is_initial(@text) or (is_honorific(@text) and @text != "the")
}

// Capitals count only in a subject that gives the surname one.
fn Word.has_case_of(self, surname: Word) -> Bool { surname.is_lower_case or not @is_lower_case }

fn Word.may_go_with(self, surname: Word) -> Bool {
  @is_initial_or_title() or (not topic.filler.has(@text) and @has_case_of(surname))
}

// Whether the surname at this position may end someone's name, as in "Cy Lee" but not "the Lee
// family".
pub fn ends_name(line: [Word], at: Int) -> Bool {
  not line[at].begins_phrase() and line[at - 1].may_go_with(line[at])
}

// Whether no other name comes with this person's surname, as it does in "Cy Lee" and "Lee, Cy".
pub fn has_bare_surname(line: [Word], person: Person) -> Bool {
  first_word = person.surname_words()[0]
  for at, word in line {
    if word.text == first_word and ends_name(line, at) { return false }
    is_reversed = line.get(at + 1) is some(next) and next.mark == :comma and next.may_go_with(word)
    if word.text == person.surname() and is_reversed { return false }
  }

  true
}

// Returns how many words that aren't this person's follow their first name in a phrase, and where
// that name is. Those words have to be able to pass for middle names.
fn distance(person: Person, phrase: [Word], surname: Word) -> (Int, Int)? {
  (first, own) = (try person.first_name(), person.name_words())
  at = try phrase.find_last_where(word => word.text == first)
  others = phrase[at..].filter(word => not own.has(word.text) and not word.is_initial_or_title())
  if phrase[at..].any(word => word.is_taken) { return none }
  if others.all(word => word.may_go_with(surname)) { (others.size, at) } else { none }
}

// Returns those whose given names best fit the end of a phrase, and their `distance`.
fn nearest(bearers: [Person], phrase: [Word], surname: Word) -> (List<Person>, (Int, Int))? {
  best = try bearers.filter_map(person => distance(person, phrase, surname)).min()
  (bearers.filter(person => distance(person, phrase, surname) == best), best)
}

// In the next three, `bearers` have the surname that's at this position.

// Returns whose first name leads up to it, as in "Ann J. Lee".
pub fn leading(line: [Word], at: Int, bearers: [Person]) -> List<Person> {
  nearest(bearers, line[phrase_start(line, at)..at], line[at])?.0 else []
}

// Returns whose first names follow it, as in "Lee, Ann" or "Lee, Mrs Ann and Bill".
pub fn following(line: [Word], at: Int, bearers: [Person]) -> List<Person> {
  var found = List<Person>(), is_name_next = true
  for word in line[at + 1..] {
    if word.mark == :stop or word.is_taken { break }
    if word.mark == :conjunction { is_name_next = not found.is_empty() }
    if word.is_initial_or_title() or word.text is "and" | "or" { continue }
    named = bearers.filter(person => person.first_name() == word.text)
    if named.is_empty() or not is_name_next or not word.has_case_of(line[at]) { break }
    found.append(named)
    is_name_next = false
  }

  found
}

// Returns whose first names share it with a later one, as in "Ann, Bill and Cy Lee".
pub fn listed(line: [Word], at: Int, bearers: [Person]) -> List<Person> {
  surname = line[at]
  var found = List<Person>(), start = phrase_start(line, at), end = at
  if line[start].mark == :comma { return found }
  while line[start].mark != :stop {
    later = line[start..end].filter(word => word.text is not "and" | "or")
    is_name = later.all(word => if word.is_taken { end == at } else { word.may_go_with(surname) })
    if later.is_empty() or not is_name { break }
    end = start
    start = phrase_start(line, end - 1)
    phrase = line[start..end]
    some((named, (0, first))) = nearest(bearers, phrase, surname) else continue

    // A comma or a slash may only end a phrase, as in "Road closure in May, Ann and Bill Lee".
    is_in_list = line[end].mark == :conjunction or first == 0 or introduces_name(phrase[first - 1])
    if is_in_list and phrase[first].has_case_of(surname) { found.append(named) }
  }

  found
}

fn introduces_name(word: Word) -> Bool {
  is_honorific(word.text)
    or word.text is "and" | "re" | "for" | "from" | "to" | "by" | "about" | "constituents"
}
