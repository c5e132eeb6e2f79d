import random
import ./samples

// Returns which of the writers a reply's subject names. Their own letters' subject is "Park
// closure".
fn named(writers: Str, subject: Str) -> Text {
  rows = writers.split(';').map(writer => "{writer},04,{writer},Park closure,Sen. Ortiz")
  people = People(samples.letters(rows))
  people.constituents_in(subject).map(person => "{person.name}").sorted().join(";")
}

test "a subject names a constituent however the name is written" {
  logged = each("Bo Ray", "Mr Bo James Ray", "B. Ray", "Mr Ray")
  name = each("Bo Ray", "BO RAY’S", "Bo J. Ray", "Bo James Ray", "Mr Ray", "Dr Ray", "B. Ray")
  expect named("Ann Lee;{logged}", "Re: {name} pension delay") == logged
}

test "a name may be reversed, short, or made of filler" {
  expect named("Ann Lee;Bo Ray", "Ray, Bo: tax") == "Bo Ray"
  expect named("An To;Al Wu;Di Jones", "An To's, Al Wu's and Di Jones's tax")
    == "Al Wu;An To;Di Jones"
  expect named("A. J. Ray;J. Ray", "A. J. Ray: tax") == "A. J. Ray"
  expect named("Ann Lee;Bo Lee", "A. Lee: tax") == "Ann Lee"
  expect named("Al;Bo", "Al: tax") == "Al"
  expect named("Ann Lee;Bo Lee;Cy Lee", "Ann and Bo Lee") == "Ann Lee;Bo Lee"
  expect named("Ann Lee;Bo Ray", "Ann Lee and Mr Ray") == "Ann Lee;Bo Ray"
}

test "one constituent's name doesn't name another who shares its words" {
  expect named("Ann Lee;Bo Lee;B. Lee;Mrs Lee;Mr Bo;Lee Bo", "Bo Lee: tax") == "Bo Lee"
  expect named("Ann Lee;Ann Ray;Bo Lee;Bo Ray", "Bo Ray, Ann Lee: tax") == "Ann Lee;Bo Ray"
  expect named("Ann Roberts;Ann Robert", "Ann Roberts: tax") == "Ann Roberts"
  expect named("Ann Lee;Mary Ann Lee", "Mary Ann Lee: tax") == "Mary Ann Lee"
  expect named("Ann Lee;Mary Ann Lee", "Ann Lee: tax") == "Ann Lee"
  expect named("Ann B. Lee;Ann C. Lee", "Ann B. Lee: tax") == "Ann B. Lee"
  expect named("Al Lee Jr;Al Lee Sr", "Al Lee, Jr.: tax") == "Al Lee Jr"
  expect named("B. Ray;C. Ray", "Bo Ray: tax") == "B. Ray"
  expect named("Mr Lee;Mrs Lee", "Mrs Lee: tax") == "Mrs Lee"
}

test "a word isn't a name just because it's someone's surname" {
  expect named("Bo Ray", each("", "Ray of hope", "The Ray Street bridge", "Bo's tax")) == ""
  writers = "Mr Park;Ann Park;Bo Ray;Mr Price"
  expect named(writers, each("Park closure", "Closure of a park")) == ""
  expect named(writers, "Bo Ray: price of stamps") == "Bo Ray"
  expect named("Mr Park;Bo Ray", "Mr Park: park closure") == "Mr Park"
  expect named("Mr Ortiz", "Sen. Ortiz: tax") == ""
}

test "whoever has a title of office or forwards a letter isn't a constituent" {
  people = People(samples.letters([
    "L1,04,Jo Kim,Tax",
    "L2,04,Rep. Di Fox,Tax",
    "L3,05,Al Kim,Tax,Jo Kim",
  ]))
  expect people.constituents_in("Jo Kim, Di Fox and Al Kim").map(person => "{person.name}")
    == ["Al Kim"]
}

test "anyone is named by the name on their letter" (first: Text, surname: Text) {
  writer = Person.parse("{first} {surname}") else return
  if writer.has_title_of_office() { return }
  people = People([Letter { ..samples.letter("L1,04,Al,Tax"), writer }])
  expect people.constituents_in(writer.name_words().join(" ")).has(writer)
}

test "a subject names a hyphenated surname only by all of it" {
  logged = each("Ann Smith-Lee", "A. Smith-Lee", "Mrs Smith-Lee")
  name = each("Ann Smith-Lee's", "Mrs Smith-Lee", "A. Smith-Lee", "Ann Smith Lee")
  expect named(logged, "{name} tax") == logged
  expect named(logged, each("Ann Lee: tax", "Mrs Lee: tax", "Ann Ray-Lee: tax")) == ""
}

test "a name that's written out doesn't hide another with the same surname" {
  expect named("Ann Lee;C. Lee", "Ann Lee / C. Lee: tax") == "Ann Lee;C. Lee"
}

test "two names in one subject name just those whom each names alone" {
  writers = "Mrs Ann Lee;Mr Bo James Lee;Mr C. Lee;Mr D. E. Lee;Mrs Eve Smith-Lee;Mr C. Smith-Lee"
  names = [
    "Ann Lee", "Ann C. Lee", "Bo Lee", "C. Lee", "D. E. Lee", "Eve C. Smith-Lee", "C. Smith-Lee",
  ]
  (first, second) = (each(names), each(names))
  alone = [first, second].flat_map(name => named(writers, name).split(';').map(each => "{each}"))
  expect named(writers, "{first} {each("/", "and")} {second}: tax")
    == Set.of(alone).keys().sorted().join(";")
  expect not named(writers, first).has(';')
}

// The ways to write one Lee's name. The last is nobody's in these letters.
const names_of_a_lee = [
  "Ann Lee", "Ann Lee's", "ANN LEE", "Ann J. Lee", "Ann Marie Lee", "Lee, Ann", "A. Lee", "Mrs Lee",
  "Sen. Di Lee", "Cy Lee",
]

// Each has WORD as an ordinary word, or as part of a third person's name.
const subjects_with_word = [
  "NAME: water WORD",
  "NAME: WORD dispute",
  "NAME - WORD dispute",
  "Water WORD: NAME",
  "Water WORD - NAME",
  "Water WORD, NAME",
  "Water WORD (NAME)",
  "Water WORD / NAME",
  "Water WORD. NAME",
  "Water WORD for NAME",
  "Your letter of 4 WORD: NAME, tax",
  "NAME: tax since WORD, Lee Street",
  "NAME: water WORD at Lee Street",
  "Sen. WORD Ortiz's constituent NAME: tax",
  "WORD and June rent: NAME",
]

test "whatever another Lee is called, a subject about one of them names the same people" {
  (word, plain) = each(("bill", "Zed"), ("May", "Max"))  // Each pair sorts alike.
  logged = each("Ann Lee", "A. Lee", "Mrs Lee")
  for name in names_of_a_lee {
    for layout in subjects_with_word {
      subject = layout.replace("NAME", name).replace("WORD", word)
      with_word = named("{logged};{word} Lee", subject).replace(word, plain)
      with_plain = named("{logged};{plain} Lee", subject)
      expect "{subject} names {with_word}" == "{subject} names {with_plain}"
    }
  }
}

test "nor does it name someone whose first name and surname are both among its other words" {
  layout = each("NAME: water bill for Park Road", "Park closure: NAME, water bill")
  name = each("Ann Lee", "Ann J. Lee", "Lee, Ann", "Mrs Lee")
  expect named("Ann Lee;Bill Park", layout.replace("NAME", name)) == "Ann Lee"
}

test "first names may share a surname" {
  writers = "Ann Lee;Bill Lee;Cy Lee;May Lee"
  both = each(
    "Ann and Bill Lee",
    "ann and bill lee",
    "ANN & BILL LEE'S",
    "Ann/Bill Lee",
    "Bill or Ann Lee",
    "Mrs Ann and Mr Bill Lee",
    "Ann J. and Bill James Lee",
    "Lee, Ann and Bill",
    "Lee, Ann; Lee, Bill",
    "Ann Lee and Bill J. Lee",
    "Ann, Di and Bill Lee",
    "Ann, Bill, and Di Lee",
  )
  layout =
    each("NAMES", "Re: NAMES: road closure in May", "Tax for NAMES", "Letter of 4 May, NAMES")
  expect named(writers, layout.replace("NAMES", both)) == "Ann Lee;Bill Lee"
  expect named(writers, "Tax refund Ann and Bill Lee") == "Ann Lee;Bill Lee"
  expect named(writers, "Water bill and Ann Lee's tax") == "Ann Lee"
  expect named("Ann Lee;C. Lee", each("Ann and C. Lee", "Ann Lee and C. Lee")) == "Ann Lee;C. Lee"
}

test "a name counts beside another, however it's written" {
  (logged, name) = each(
    ("Bo Ray", "Bo J. Ray"),
    ("Bo Ray", "Bo John Paul Ray"),
    ("Bo Ray", "Ray, Bo"),
    ("Bo Ray", "RAY BO"),
    ("Bo Ray Jr", "Bo Ray, Jr."),
    ("Bo Smith-Ray", "Smith-Ray, Bo"),
    ("Mr and Mrs Ray", "Mr and Mrs Ray"),
    ("Bay (UK) Ltd", "Bay (UK) Ltd"),
  )
  expect named("Ann Lee;{logged}", each("Ann Lee / {name}: tax", "{name} and Ann Lee"))
    == "Ann Lee;{logged}"
}

test "a first name and a surname that are apart count if the subject names nobody else" {
  subject = each("The Lee family: Ann's tax", "Ann (Annie) Lee", "Lee: Ann", "Ann's tax, case Lee")
  expect named("Ann Lee;Bo Lee", subject) == "Ann Lee"
}

// README.md gives this limit.
test "a word that's placed and written like a first name is taken for one" {
  subject =
    each("Rent for May and Ann Lee", "Rent for May, Ann and Di Lee", "Ann Lee: May Lee Street fair")
  expect named("Ann Lee;May Lee", subject) == "Ann Lee;May Lee"
}

test "whatever surrounds a name between colons, it names that person" (before: Text, after: Text) {
  expect named("Ann Lee;Bill Lee", "{before}: Ann Lee: {after}").starts_with("Ann Lee")
}

test "a subject may begin with any mark" {
  expect named("Ann Lee;Bill Lee", "{each("/", ",", "&", "and", "-")} Ann Lee") == "Ann Lee"
  expect named("Ann Lee;Bill Lee", "Rent for Bill: / Ann Lee") == "Ann Lee"
}

test "any jumble of names and marks names only those whose surname is in it" {
  pieces = "Ann Bill Lee Lee Smith-Lee Mrs Jr C. and the & / , : . - ( ’s tax".words().list()
  writers = "Ann Lee;Bill Smith-Lee;Mr and Mrs Lee;Ann Bill Lee Jr;Bill (Ann) Ltd"
  var rng = random.new(1)
  for _ in 0..5000 {
    jumble = List.filled_by(rng.below(8), _ => pieces[rng.below(pieces.size)]).join(" ")
    found = named(writers, jumble)
    expect not found.contains("Ltd") and (jumble.contains("Lee") or found.is_empty())
  }
}
