// Finds names in a subject, in two ways that differ on purpose.
//
// `who_is_named` has to pick people out from everyone who wrote, and a wrong pick credits one with
// another's answer. So it reads marked words, since it takes the punctuation to tell "Bill & Ann
// Lee" from "Water bill: Ann Lee". It follows lists of first names, and falls back on weaker signs,
// such as a surname alone.
//
// `name_as_written` is told whose name to look for, and returns its words so that they can be left
// out of a topic. It reads plain words, and takes only a name that's written in one piece. A weaker
// sign would drop the "park" from Mr Park's "Park closure".
//
// Both use `hint_after` for a surname that follows a title or initials.
import unicode
import ./person { Name, Person, is_honorific, is_suffix }
import ./topic
import ./words

pub type BySurname = Map<Text, Set<Person>>

// --- A surname after a title or initials

// What a surname in running text says about someone who has it, from the weakest sign to the best.
type Hint =
  | nothing
  | surname    // They were logged with no first name, so "park closure" may name Mr Park.
  | initial    // The word before it fits their initial, which may be by chance, as in "a park".
  | addressed  // It follows their title or their initials.

fn is_initial(word: Str) -> Bool { word.char_count() == 1 and not word[0].is_digit() }

fn final_initials(line: [Text]) -> [Text] {
  line[(line.find_last_where(word => not is_initial(word)) else -1) + 1..]
}

// `line` is the words that come before the last word of this person's surname.
fn hint_after(line: [Text], person: Person) -> Hint {
  if not words.ends_with(line, person.parts.surname_start) { return :nothing }
  before = line[..line.size - person.parts.surname_start.size]
  initials = final_initials(before)
  lead = (if initials.is_empty() { before.last_items(1) } else { initials }).join(" ")
  written = Name.parse("{lead} {person.surname_words().join("-")}") else return :nothing
  fits = written.fits(person.parts)
  if is_honorific(lead) and lead != "the" {
    return if fits { :addressed } else { :nothing }
  }

  if fits and not written.given.is_empty() and not person.parts.given.is_empty() {
    return if initials.is_empty() or lead == "a" { :initial } else { :addressed }
  }

  if person.first_name() is none { :surname } else { :nothing }
}

// --- One writer's name, in plain words

// Returns the longest form of a writer's name that these words give. A word that merely happens to
// be in their name doesn't count.
pub fn name_as_written(spellings: [Person], old_names: [Person], line: [Text]) -> List<Text>? {
  found = spellings.filter_map(each => written_form(each, line))
    + old_names.filter_map(each => written_form(each, line))
  found.max_by(name => name.size)
}

fn written_form(person: Person, line: [Text]) -> List<Text>? {
  if not line.has(person.surname()) { return none }
  text = " {line.join(" ")} "
  for name in person.full_names() {
    if text.contains(" {name} ") { return words.of(name) }
  }

  for at, word in line {
    if word == person.surname() and hint_after(line[..at], person) == :addressed {
      before = line[..at - person.parts.surname_start.size]
      return final_initials(before).map(initial => "{initial}") + person.surname_words()
    }
  }

  // This is tried last, since "Mr Fox: lane closure" has the words of "Fox, Lane".
  reversed = person.surname_words() + [try person.first_name()]
  if text.contains(" {reversed.join(" ")} ") { reversed } else { none }
}

// --- Anyone's name, in marked words

// Returns those of the `known` people whom a subject names. A surname that's among the
// `topic_words` needs more than a weak sign.
pub fn who_is_named(subject: Str, known: BySurname, topic_words: Set<Text>) -> Set<Person> {
  line = marked_words(subject)
  candidates = with_both_names(line, known)
  in_full = named_in_full(line, candidates, known)
  var named = Set.of(in_full), by_initial = Set<Person>(), by_surname = Set<Person>()
  for at, word in line {
    bearers = known.get(word.text) else continue
    before = words_before(line, at)
    if in_full.any(person => accounts_for(person, word.text, before)) { continue }
    for person in bearers {
      match hint_after(before, person) {
        :addressed => named.add(person)
        :initial if not topic_words.has(word.text) => by_initial.add(person)
        :surname if not topic_words.has(word.text) => by_surname.add(person)
        :initial | :surname | :nothing => {}
      }
    }
  }

  // A weaker sign counts only if there's no better one.
  if not named.is_empty() { return named }
  apart = candidates.filter(person => has_bare_surname(line, person))
  if not apart.is_empty() { return Set.of(apart) }
  if by_initial.is_empty() { by_surname } else { by_initial }
}

// Returns the people whose first name and surname are both somewhere in the line.
fn with_both_names(line: [Word], known: BySurname) -> List<Person> {
  var candidates = List<Person>()
  present = Set.of(line.map(word => "{word.text}"))
  for word in present {
    bearers = known.get(word) else continue
    for person in bearers {
      first = person.first_name() else continue
      if present.has(first) and person.surname_words().all(each => present.has(each)) {
        candidates.push(person)
      }
    }
  }

  candidates
}

// Returns the candidates whose first name is written with their surname.
fn named_in_full(take line: List<Word>, candidates: [Person], known: BySurname) -> List<Person> {
  var named = take_full_names(edit line, candidates)
  for at, word in line {
    bearers = candidates.filter(person => person.surname() == word.text)
    if bearers.is_empty() { continue }
    named.append(listed(line, at, bearers))
    if word.is_taken { continue }
    leaders = leading(line, at, bearers)

    // In "Mrs Lee, May rent", the surname belongs to what's before it.
    is_spoken_for =
      not leaders.is_empty() or (ends_name(line, at) and hints_at_any(line, at, known[word.text]))
    named.append(if is_spoken_for { leaders } else { following(line, at, bearers) })
  }

  named
}

// Returns the plain words that lead up to a surname. There are none if it begins a phrase.
fn words_before(line: [Word], at: Int) -> List<Text> {
  if line[at].begins_phrase() { [] } else { line[..at].map(word => "{word.text}") }
}

fn hints_at_any(line: [Word], at: Int, bearers: Set<Person>) -> Bool {
  before = words_before(line, at)
  bearers.any(person => hint_after(before, person) != :nothing)
}

// Whether a word that comes after `line` may be part of this person's name. The "Lee" of "Ann C.
// Lee" is Ann Lee's, but that of "Ann Lee and C. Lee" isn't.
fn accounts_for(person: Person, word: Str, line: [Text]) -> Bool {
  if word != person.surname() { return person.name_words().has(word) }
  if hint_after(line, person) != :nothing { return true }
  before = line.first_items(max(line.size - person.parts.surname_start.size, 0))
  before[..before.size - final_initials(before).size].last() is some(lead)
    and person.parts.given.has(lead)
}

// What comes before a word. Any mark but a space begins a phrase, and so does the word "and".
type Mark = space | conjunction | slash | comma | stop

type Word {
  text: Text,
  mark: Mark,
  is_lower_case: Bool,
  is_taken: Bool = false,  // It's part of a name that's written out.
}

fn Word.begins_phrase(self) -> Bool { @mark != :space }

table mark_of(sign: Str) -> Mark {
  "&" or "+" => :conjunction
  "/"        => :slash
  ","        => :comma
  else       => :stop
}

// Splits a subject into words without possessives, and notes what comes before each.
fn marked_words(subject: Str) -> List<Word> {
  var spaced = "", line = List<Word>(), mark = Mark.stop
  for c in subject.chars {
    is_sign = unicode.is_punctuation_or_symbol(c) and not words.is_joiner(c) and c != '.'
    if is_sign { spaced.add(" {c} ") } else { spaced.push_char(c) }
  }

  for piece in unicode.words(spaced) {
    found = words.without_possessives(piece)
    last = found.last() else {
      if mark != :stop { mark = mark_of(piece) }
      continue
    }

    for text in found {
      if text is "and" | "or" and mark != :stop { mark = :conjunction }
      line.push(Word { text, mark, is_lower_case: unicode.lower(piece) == piece })
      mark = :space
    }

    if piece.ends_with(".") and last.char_count() > 2 and not is_honorific(last) { mark = :stop }
  }

  line
}

// Takes the words of each name that's written out, longest first, and returns whose they are. So
// "Mary Ann Lee, Bo Ray" names neither Ann Lee nor Ann Ray.
fn take_full_names(edit line: List<Word>, people: [Person]) -> List<Person> {
  var written_out = Set<Text>()
  names = people.flat_map(person => person.full_names().map(name => (name, person)))
  for (name, person) in names.sorted_by(each => -each.0.size) {
    parts = name.split(' ').list()
    for start in 0..=line.size - parts.size {
      edit span = line[start..start + parts.size]
      if not spells(span, parts) or is_broken(span, person) { continue }
      written_out.add(name)
      for edit word in span { word.is_taken = true }
    }
  }

  people.filter(person => written_out.has_any(Set.of(person.full_names())))
}

fn spells(span: [Word], parts: [Str]) -> Bool {
  for at, word in span {
    if word.is_taken or word.text != parts[at] { return false }
  }

  true
}

// "Water bill: Lee, Ann" doesn't have Bill Lee's name. But a name may be logged with marks of its
// own, as "Acme (UK) Ltd" is.
fn is_broken(name: [Word], person: Person) -> Bool {
  name[1..].any(word => word.begins_phrase() and not is_suffix(word.text))
    and marked_words(person.name)[1..].all(word => word.mark is :space | :comma)
}

fn phrase_start(line: [Word], at: Int) -> Int {
  line[..=at].find_last_where(word => word.begins_phrase()) else panic("a line begins with a stop")
}

fn Word.is_initial_or_title(self) -> Bool {
  is_initial(@text) or (is_honorific(@text) and @text != "the")
}

// Capitals count only in a subject that gives the surname one.
fn Word.has_case_of(self, surname: Word) -> Bool { surname.is_lower_case or not @is_lower_case }

fn Word.may_go_with(self, surname: Word) -> Bool {
  @is_initial_or_title() or (not topic.filler.has(@text) and @has_case_of(surname))
}

// Whether the surname at this position may end someone's name, as in "Cy Lee" but not "the Lee
// family".
fn ends_name(line: [Word], at: Int) -> Bool {
  not line[at].begins_phrase() and line[at - 1].may_go_with(line[at])
}

// Whether no other name comes with this person's surname, as it does in "Cy Lee" and "Lee, Cy".
fn has_bare_surname(line: [Word], person: Person) -> Bool {
  first_word = person.surname_words()[0]
  for at, word in line {
    if word.text == first_word and ends_name(line, at) { return false }
    is_reversed = line.get(at + 1) is some(next) and next.mark == :comma and next.may_go_with(word)
    if word.text == person.surname() and is_reversed { return false }
  }

  true
}

// How far a first name is from the end of its phrase. The least is the best fit.
data Distance {
  other_words: Int,    // those after it that aren't this person's
  first_name_at: Int,  // its position in the phrase
}

Distance is Ordered

// Returns none unless the other words could pass for middle names.
fn distance(person: Person, phrase: [Word], surname: Word) -> Distance? {
  (first, own) = (try person.first_name(), person.name_words())
  at = try phrase.find_last_where(word => word.text == first)
  others = phrase[at..].filter(word => not own.has(word.text) and not word.is_initial_or_title())
  if phrase[at..].any(word => word.is_taken) { return none }
  if not others.all(word => word.may_go_with(surname)) { return none }
  Distance { other_words: others.size, first_name_at: at }
}

// Returns those whose given names best fit the end of a phrase, and their distance.
fn nearest(bearers: [Person], phrase: [Word], surname: Word) -> (List<Person>, Distance)? {
  best = try bearers.filter_map(person => distance(person, phrase, surname)).min()
  (bearers.filter(person => distance(person, phrase, surname) == best), best)
}

// In the next three, `bearers` have the surname that's at this position.

// Returns whose first name leads up to it, as in "Ann J. Lee".
fn leading(line: [Word], at: Int, bearers: [Person]) -> List<Person> {
  nearest(bearers, line[phrase_start(line, at)..at], line[at])?.0 else []
}

// Returns whose first names follow it, as in "Lee, Ann" or "Lee, Mrs Ann and Bill".
fn following(line: [Word], at: Int, bearers: [Person]) -> List<Person> {
  var found = List<Person>(), is_name_next = true
  for word in line[at + 1..] {
    if word.mark == :stop or word.is_taken { break }
    if word.mark == :conjunction { is_name_next = not found.is_empty() }
    if word.is_initial_or_title() or word.text is "and" | "or" { continue }
    named = bearers.filter(person => person.first_name() == word.text)
    if named.is_empty() or not is_name_next or not word.has_case_of(line[at]) { break }
    found.append(named)
    is_name_next = false
  }

  found
}

// Returns whose first names share it with a later one, as in "Ann, Bill and Cy Lee".
fn listed(line: [Word], at: Int, bearers: [Person]) -> List<Person> {
  surname = line[at]
  var found = List<Person>(), start = phrase_start(line, at), end = at
  if line[start].mark == :comma { return found }
  while line[start].mark != :stop {
    later = line[start..end].filter(word => word.text is not "and" | "or")
    is_name = later.all(word => if word.is_taken { end == at } else { word.may_go_with(surname) })
    if later.is_empty() or not is_name { break }
    end = start
    start = phrase_start(line, end - 1)
    phrase = line[start..end]
    (named, gap) = nearest(bearers, phrase, surname) else continue
    if gap.other_words > 0 { continue }
    first = gap.first_name_at

    // A comma or a slash may only end a phrase, as in "Road closure in May, Ann and Bill Lee".
    is_in_list = line[end].mark == :conjunction or first == 0 or introduces_name(phrase[first - 1])
    if is_in_list and phrase[first].has_case_of(surname) { found.append(named) }
  }

  found
}

fn introduces_name(word: Word) -> Bool {
  is_honorific(word.text)
    or word.text is "and" | "re" | "for" | "from" | "to" | "by" | "about" | "constituents"
}
