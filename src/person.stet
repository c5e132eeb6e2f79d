// Decides whether two log entries name the same person.
import unicode
import ./words

pub type Person {
  pub readonly name: Text,     // as it was logged
  pub readonly address: Text,  // as it was logged, and may be empty
  pub readonly parts: Name,
  place: Place,
}

// From the weakest evidence to the strongest.
pub type Likeness =
  | different
  | namesake  // The names fit, but the addresses differ.
  | possible  // The names fit, as "A. Lee" fits "Ann Lee", and the addresses can't be compared.
  | likely    // The names are the same and no address differs, or it's one title of office.
  | certain   // The names fit, and the address is the same.

pub type Name {
  title: Title?,
  pub readonly given: List<Text>,
  pub readonly surname_start: List<Text>,  // "smith", in Smith-Lee
  surname: Text,
  suffix: Text?,
}

type Title = mr | ms | senator | representative | councillor
type Place = unknown | postal(List<Text>) | email(Text)

table title_of(word: Str) -> Title? {
  "mr"                                  => :mr
  "mrs" or "ms" or "miss"               => :ms
  "sen" or "senator"                    => :senator
  "rep" or "representative" or "congressman" or "congresswoman" => :representative
  "cllr" or "councillor" or "councilor" => :councillor
  else                                  => none
}

fn Title.is_office(self) -> Bool { self is :senator | :representative | :councillor }

pub fn is_honorific(word: Str) -> Bool {
  title_of(word) is not none
    or word is "the" | "hon" | "honorable" | "honourable" | "dr" | "prof" | "rev" | "mx"
}

pub fn is_suffix(word: Str) -> Bool { word is "jr" | "sr" | "ii" | "iii" }
fn is_credential(word: Str) -> Bool { word is "mp" | "esq" | "phd" }

// Reads "Mrs. Ann Lee" or "Lee, Mrs. Ann". Returns none if there's no name in the text.
pub fn Name.parse(text: Str) -> Name? {
  (before_comma, after_comma) = text.cut(',')
  var groups = words.hyphenated(after_comma else "") + words.hyphenated(before_comma)
  suffix: Text? = groups.flat_map(group => group).first_where(word => is_suffix(word))
  for edit group in groups {
    group.retain(word => not is_suffix(word) and not is_credential(word))
  }

  groups.retain(group => not group.is_empty())

  var surname_start = try groups.pop()
  surname = try surname_start.pop()
  rest = groups.flat_map(group => group)
  title = rest.filter_map(word => title_of(word)).first()
  Name { title, given: rest.filter(word => not is_honorific(word)), surname_start, surname, suffix }
}

fn abbreviated(word: Str) -> Text {
  match word {
    "street" => "st"
    "road" => "rd"
    "avenue" => "ave"
    "drive" => "dr"
    "lane" => "ln"
    "court" => "ct"
    "boulevard" => "blvd"
    "apartment" => "apt"
    "north" | "south" | "east" | "west" => word[..1]
    else => word
  }
}

fn parse_place(address: Str) -> Place {
  if address.has('@') { return :email(unicode.name_key(address)) }
  parts = words.of(address).map(word => abbreviated(word))
  if parts.is_empty() { :unknown } else { :postal(parts) }
}

// Returns none if there's no name in `name`.
pub fn Person.parse(name: Str, address: Str = "") -> Person? {
  Person { name, address, parts: try Name.parse(name), place: parse_place(address) }
}

// Gives this person the other's name. Their address stays.
pub fn Person.rename(edit self, other: Person) {
  @name = other.name
  @parts = other.parts
}

// The surname's last word. People are always `:different` if it differs, so it can key an index.
pub fn Person.surname(self) -> Str { @parts.surname }

pub fn Person.surname_words(self) -> List<Text> { @parts.surname_start + [@parts.surname] }
pub fn Person.name_words(self) -> List<Text> { @parts.given + @surname_words() }

pub fn Person.has_title_of_office(self) -> Bool {
  @parts.title is some(title) and title.is_office()
}

// Returns the first given name that's more than an initial.
pub fn Person.first_name(self) -> Text? { @parts.given.first_where(word => word.char_count() > 1) }

// Returns the ways to write the name out in full, as "bo james ray jr" or "bo ray".
pub fn Person.full_names(self) -> List<Text> {
  first = @first_name() else return []
  names: List<Text> = [@name_words().join(" "), "{first} {@surname_words().join(" ")}"]
  suffix = @parts.suffix else return names
  names + names.map(name => "{name} {suffix}")
}

fn is_initial_of(initial: Str, word: Str) -> Bool {
  initial.char_count() == 1 and word.starts_with(initial)
}

// One of them may have been logged without its hyphen, and so seem to be a middle name.
fn Name.has_same_surname(self, other: Name) -> Bool {
  @surname == other.surname
    and (@surname_start == other.surname_start
      or (@surname_start.is_empty() and words.ends_with(@given, other.surname_start))
      or (other.surname_start.is_empty() and words.ends_with(other.given, @surname_start)))
}

// Whether the two can't be one person's names, as "Mr Lee" and "Mrs Lee" can't.
fn Name.contradicts(self, other: Name) -> Bool {
  if not @has_same_surname(other) { return true }
  if @suffix is some(ours) and other.suffix is some(theirs) and ours != theirs { return true }
  if @title is some(ours) and other.title is some(theirs) {
    if ours != theirs and ours.is_office() == theirs.is_office() { return true }
  }

  for at, ours in @given {
    theirs = other.given.get(at) else break
    if ours != theirs and not is_initial_of(ours, theirs) and not is_initial_of(theirs, ours) {
      return true
    }
  }

  false
}

// "Sen. Lee" isn't taken for a constituent who is also called Lee.
fn Name.office_rules_out(self, other: Name) -> Bool {
  @title is some(title) and title.is_office() and @given.is_empty() and other.title != title
}

pub fn Name.fits(self, other: Name) -> Bool {
  not @contradicts(other) and not @office_rules_out(other) and not other.office_rules_out(self)
}

pub fn Person.contradicts(self, other: Person) -> Bool {
  // Other surnames, and other first names that are written out, always mean other people.
  claim if @surname() != other.surname() { result }
  claim if @parts.given.first() is some(ours) and other.parts.given.first() is some(theirs) {
    result or ours == theirs or ours.char_count() == 1 or theirs.char_count() == 1
  }

  @parts.contradicts(other.parts)
}

// Returns none if the two can't be compared. One log may stop at the street, where the other goes
// on to the town, so a number and a street are enough.
fn is_same_place(a: Place, b: Place) -> Bool? {
  match (a, b) {
    (:email(x), :email(y)) => x == y
    (:postal(x), :postal(y)) => {
      shared_size = min(x.size, y.size)
      x == y or (shared_size >= 3 and x[..shared_size] == y[..shared_size])
    }
    else => none
  }
}

pub fn Person.likeness(self, other: Person) -> Likeness {
  claim if @surname() != other.surname() { result == :different }
  claim if @contradicts(other) { result == :different }

  if not @parts.fits(other.parts) { return :different }
  is_same_address = is_same_place(@place, other.place)
  if is_same_address == true { return :certain }

  // A legislator has several offices, and is often logged by title and surname alone.
  if @has_title_of_office() and other.parts.title == @parts.title { return :likely }
  if is_same_address == false { return :namesake }

  is_same_name =
    @parts.given.first() == other.parts.given.first() and @parts.suffix == other.parts.suffix
  if is_same_name { :likely } else { :possible }
}

// Whether this entry's address is the other's, with its end left off.
fn Person.stops_short_of(self, other: Person) -> Bool {
  (:postal(ours), :postal(theirs)) = (@place, other.place) else return false
  ours.size < theirs.size and theirs[..ours.size] == ours
}

// Compares this person with one who has been logged in several ways. An entry with no address, or
// with only the start of one, doesn't hide the fact that another has a different one.
pub fn Person.likeness_to_all(self, spellings: [Person]) -> Likeness {
  claim result == :different or any spelling in spellings { @likeness(spelling) == result }

  var best = Likeness.different, has_other_address = false
  for spelling in spellings {
    likeness = @likeness(spelling)
    if likeness == :certain {
      is_overruled = spellings.any(
        fuller => spelling.stops_short_of(fuller) and is_same_place(@place, fuller.place) == false
      )
      if is_overruled { continue }
      return :certain
    }

    if likeness == :namesake { has_other_address = true }
    if Int(likeness) > Int(best) { best = likeness }
  }

  if has_other_address { :namesake } else { best }
}

pub fn Likeness.is_same_person(self) -> Bool { self is :likely | :certain }

// With a reference to back it, it's enough that the names fit.
pub spec fn Person.is_taken_for(self, other: Person, has_reference: Bool) -> Bool {
  @likeness(other).is_same_person() or (has_reference and @likeness(other) != :different)
}

pub fn Person.is_same_legislator(self, other: Person) -> Bool {
  claim if result { not @contradicts(other) }

  @likeness(other).is_same_person()
}
