// Decides whether two subject lines, or two questions, are about the same thing.
import ./words

// The words that carry a line's meaning, sorted and without repeats.
pub type Topic { key_words: List<Text> }

// From the weakest evidence to the strongest.
pub type Overlap =
  | apart
  | blank    // One of them has no key words, as with "Your letter".
  | related  // They share half of the shorter one's key words. That's only worth a look.
  | close    // One has all of the other's key words.
  | same

pub fn Overlap.is_match(self) -> Bool { self is :close | :same }

// Phrases that an office uses for the same thing. Each is read as the first of its group.
pub type Synonyms { replacements: List<(Topic, Topic)> }

// Words such as "not", "when" and "why" change a question, so they don't belong here.
pub const filler: Set<Text> = Set.of(
  words.of(
    "a an the of on in at to for from by with and about regarding concerning re fw fwd is are was be "
      + "i my our your you we it its this please thank letter correspondence inquiry enquiry "
      + "constituent behalf mr mrs ms dr reply response answer copy acknowledgment acknowledgement"
  )
)

const labelled: Set<Text> = Set.of(
  words.of(
    "part plan form schedule title section annex appendix exhibit phase class type grade "
      + "block building unit flat apartment lot zone route"
  )
)

const reminder_phrases: List<List<Text>> = [
  ["reminder"],
  ["first", "reminder"],
  ["final", "reminder"],
  ["follow", "up"],
  ["followup"],
  ["still", "waiting"],
]

// Whether it counts a repeat, as "second" and "3rd" do.
fn is_repeat(word: Str) -> Bool {
  if word is "second" | "third" | "fourth" | "fifth" | "sixth" | "seventh" | "eighth" | "ninth"
      | "tenth" {
    return true
  }

  ["st", "nd", "rd", "th"].any(
    ending => word.strip_suffix(ending)?.to_int() is some(count) and count > 1
  )
}

// Counts the words at the start of `line` that say it's a reminder.
fn reminder_size(line: [Text]) -> Size {
  if line is [count, "reminder" | "request", ..] and is_repeat(count) { return 2 }
  reminder_phrases.first_where(phrase => begins(line, phrase))?.size else 0
}

const months: Set<Text> = Set.of(
  words.of(
    "january february march april may june july august september october november december "
      + "jan feb mar apr jun jul aug sep sept oct nov dec"
  )
)

fn begins_as_reminder(line: [Text]) -> Bool {
  start = line.find_where(word => word is not "re" | "fw" | "fwd") else return false
  reminder_size(line[start..]) > 0
}

// Whether this word comes just before a reminder's phrase, or is the only word after one.
fn is_beside_reminder(line: [Text], at: Int) -> Bool {
  if at < line.size - 1 { return reminder_size(line[at + 1..]) > 0 }
  for start in 0..at {
    if reminder_size(line[start..]) == at - start { return true }
  }

  false
}

// Returns a subject's words, without the "urgent" of an "Urgent reminder".
fn words_to_compare(subject: Str) -> List<Text> {
  line = words.of(subject)
  if not line.has("urgent") { return line }
  var rest = List<Text>()
  for at, word in line {
    if word != "urgent" or not is_beside_reminder(line, at) { rest.push(word) }
  }

  if begins_as_reminder(rest) { rest } else { line }
}

// Whether a subject begins like "Re: Second request". A complaint about a tax reminder doesn't.
pub fn announces_reminder(subject: Str) -> Bool { begins_as_reminder(words_to_compare(subject)) }

fn begins(line: [Text], phrase: [Text]) -> Bool { line.first_items(phrase.size) == phrase }

// Counts the words at the start of `line` that only point to an earlier letter, as "second request"
// and "letter of 4 January" do.
fn pointer_size(line: [Text]) -> Size {
  if line is ["letter", "of" | "dated", ..] {
    date = line[2..].first_items(3)
    return 2
      + (date.find_where(word => not word[0].is_digit() and not months.has(word)) else date.size)
  }

  reminder_size(line)
}

fn singular(word: Str) -> Text {
  if word.size <= 3 or word.ends_with("ss") { return word }
  if word.strip_suffix("ies") is some(stem) { return "{stem}y" }
  word.trim_suffix(if word.ends_with("xes") or word.ends_with("sses") { "es" } else { "s" })
}

fn of_words(take key_words: List<Text>) -> Topic {
  key_words.sort()
  key_words.dedup()
  Topic { key_words }
}

// "A" and "I" are labels at the end of a line, or after a word such as "Part".
fn is_filler(line: [Text], at: Int) -> Bool {
  is_label =
    line[at] is "a" | "i" and at > 0 and (at == line.size - 1 or labelled.has(line[at - 1]))
  filler.has(line[at]) and not is_label
}

fn parse(text: Str) -> Topic {
  line = words_to_compare(text)
  var key_words = List<Text>(), at = 0
  while at < line.size {
    is_day_of_month = at > 0 and months.has(line[at - 1]) and line[at][0].is_digit()
    skipped = if is_day_of_month { 0 } else { pointer_size(line[at..]) }
    if skipped == 0 and not is_filler(line, at) { key_words.push(singular(line[at])) }
    at += max(skipped, 1)
  }

  of_words(key_words)
}

pub fn Synonyms.new(groups: [List<Text>]) -> Synonyms {
  var replacements = List<(Topic, Topic)>()
  for group in groups {
    topics = group.map(phrase => parse(phrase)).filter(topic => not topic.is_blank())
    for at in 1..topics.size { replacements.push((topics[at], topics[0])) }
  }

  Synonyms { replacements }
}

fn Synonyms.applied_to(self, take written: Topic) -> Topic {
  var topic = written
  for (phrase, usual) in @replacements {
    if phrase.key_words.all(word => topic.key_words.has(word)) {
      others = topic.key_words.filter(word => not phrase.key_words.has(word))
      topic = of_words(others + usual.key_words)
    }
  }

  topic
}

pub fn Topic.new(text: Str, synonyms: Synonyms) -> Topic { synonyms.applied_to(parse(text)) }

pub fn Topic.is_blank(self) -> Bool { @key_words.is_empty() }

fn times_used(key_word: Str, line: [Text]) -> Int { line.count(word => singular(word) == key_word) }

// Returns the topic of a text, whose words are `line`, without a name. A word that the line uses
// again stays. The name goes first, so that it can't be read as part of a synonym.
pub fn without_name(text: Str, line: [Text], name: [Text], synonyms: Synonyms) -> Topic {
  synonyms.applied_to(Topic {
    key_words: parse(text).key_words.filter(word => {
      in_name = times_used(word, name)
      in_name == 0 or times_used(word, line) > in_name
    }),
  })
}

pub fn Topic.overlap(self, other: Topic) -> Overlap {
  if @is_blank() or other.is_blank() { return :blank }
  if self == other { return :same }

  shared_count = @key_words.count(word => other.key_words.has(word))
  shorter_size = min(@key_words.size, other.key_words.size)
  if shared_count == shorter_size { return :close }
  if shared_count * 2 >= shorter_size { :related } else { :apart }
}

// Compares this topic with one that has been worded in several ways. It has to be close to them
// all, or "Permit" would link "Parking permit" to "Building permit".
pub fn Topic.overlap_with_all(self, wordings: [Topic]) -> Overlap {
  overlaps = wordings.map(wording => @overlap(wording)).filter(overlap => overlap != :blank)
  if overlaps.is_empty() { return :blank }
  if overlaps.has(:same) { return :same }
  if overlaps.all(overlap => overlap == :close) { return :close }
  if overlaps.all(overlap => overlap == :apart) { :apart } else { :related }
}
