// Reads "name" or "name|address".
fn person(text: Str) -> Person {
  (name, address) = text.cut('|')
  Person.parse(name, address else "") else panic("that's a name")
}

fn compare(a: Str, b: Str) -> Likeness {
  expect person(a).likeness(person(b)) == person(b).likeness(person(a))
  person(a).likeness(person(b))
}

test "a name is the same whatever its order, case, accents and honorifics" {
  expect compare("Ann Lee", each("LEE, Ann", "Mrs. Ann Lee", "Lee, Dr Ann M.", "Ann Lee, PhD"))
    == :likely
  expect compare("José O'Neil", "Jose ONeil") == :likely
  expect compare("Mary-Jo Smith-Lee", "Mary Jo Smith Lee") == :likely
  expect compare("Sen. Maria Ortiz", "The Hon. Maria Ortiz") == :likely
  expect compare("Al Lee, Jr.", "Lee, Al Jr") == :likely
  expect compare("王伟", "王伟") == :likely
}

test "an initial or a bare surname needs an address to confirm it" {
  expect compare("Ann Lee", each("A. Lee", "Ms Lee", "Ann Lee Jr")) == :possible
  expect compare("Ann Lee|4 Elm Street, Dover", "A. Lee|4 elm st.") == :certain
  expect compare("Ann Lee|Ann@example.org", "A. Lee|ann@example.org") == :certain
}

test "a legislator is known by title and surname, at any address" {
  expect compare("Sen. Maria Ortiz|1 Capitol Sq", each("Senator Ortiz", "Sen. M. Ortiz|2 Main St"))
    == :likely
  expect compare("Sen. Maria Ortiz|1 Capitol Sq", "Maria Ortiz|2 Main St") == :namesake
}

test "people who share a home or a surname are told apart" {
  expect compare("Ann Lee|4 Elm St", "Alan Lee|4 Elm St") == :different
  expect compare("Mr Lee|4 Elm St", "Mrs Lee|4 Elm St") == :different
  expect compare("Al Lee Jr|4 Elm St", "Al Lee Sr|4 Elm St") == :different
  expect compare("Ann B. Lee", "Ann C. Lee") == :different
  expect compare("Sen. Lee", each("Ann Lee", "Rep. Lee", "Mrs Lee")) == :different
}

test "addresses tell namesakes apart, if they're of one kind" {
  expect compare("Ann Lee|4 Elm St", "Ann Lee|41 Elm St") == :namesake
  expect compare("Ann Lee|4 Elm St Apt 1", "Ann Lee|4 Elm St Apt 2") == :namesake
  expect compare("Ann Lee|Apt 1", "Ann Lee|Apt 1, 4 Elm St") == :namesake
  expect compare("Ann Lee|4 Elm St", "Ann Lee|ann@example.org") == :likely
}

test "an entry with no address doesn't link two namesakes" {
  spellings = [person("Ann Lee"), person("Ann Lee|4 Elm St")]
  expect person("Ann Lee|9 Oak Rd").likeness_to_all(spellings) == :namesake
  expect person("A Lee|4 Elm St").likeness_to_all(spellings) == :certain
  expect person("Ann Lee").likeness_to_all(spellings) == :likely
}

test "punctuation isn't a name" { expect Person.parse(each("", " ", "?", ", Jr.")) is none }

test "anyone matches their own entry" (name: Text, address: Text) {
  if Person.parse(name, address) is some(anyone) {
    expect anyone.likeness(anyone) is :likely | :certain
  }
}

table Surname | logged: Str {
  lee         | "Lee"
  smith       | "Smith"
  smith_lee   | "Smith-Lee"
  lee_smith   | "Lee-Smith"
  oneil_lee   | "O’Neil‐Lee"
  three_parts | "Ray-Smith-Lee"
}

type Layout = full | reversed | initial | title_only | with_credential

fn written(surname: Surname, layout: Layout) -> Text {
  match layout {
    :full => "Ann {surname.logged}"
    :reversed => "{surname.logged}, Mrs Ann"
    :initial => "A.{surname.logged}"
    :title_only => "Mrs {surname.logged}"
    :with_credential => "Ann {surname.logged}, PhD"
  }
}

test "at one address, Ann is herself under just the same surname, however it's laid out" {
  (ours, theirs) = (each(Surname.all), each(Surname.all))
  (one, other) = (written(ours, each(Layout.all)), written(theirs, each(Layout.all)))
  expect compare("{one}|4 Elm St", "{other}|4 Elm St")
    == if ours == theirs { :certain } else { :different }
}
