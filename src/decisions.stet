// What a clerk has decided, looked up by the rows that each decision covers.
import unicode
import ./mail { Letter, Mailing, Reference, Reply }
import ./person { Person }
import ./words

pub type Action =
  | pair(other: Reference)
  | unpair(other: Reference)
  | join(other: Reference)
  | separate
  | name(Renaming)
  | close(note: Text)
  | checked(person: Text?)

// With no old name, the entry isn't a name at all.
pub data Renaming { old_name: Person?, new_name: Person }

// A row of the decisions file. With no time logged, `date` is the end of the day.
pub data Decision { line: Int, date: Moment, entry: Text, action: Action }

pub data Closing { letter: Reference, date: Moment, note: Text }

// A reply is to reach the matter of `other`, or else to stay out of it. A copy may be paired with a
// reply, and not a letter.
pub data Pairing { decision: Decision, other: Reference }

pub fn Pairing.is_pair(self) -> Bool { @decision.action is :pair(_) }

// A letter is to join the matter of `other`, if that was filed first. With none, it opens its own.
pub data Placing { decision: Decision, other: Reference? }

pub type Reason = no_such_entry | names_dont_fit | too_early

// A decision that can't be applied.
pub data Refusal { line: Int, entry: Text, reason: Reason }

pub fn Decision.covers(self, dated: Moment) -> Bool { dated <= @date }

pub fn Decision.refused(self, reason: Reason) -> Refusal {
  Refusal { line: @line, entry: @entry, reason }
}

// What the logs have: when each id is first used, and the names in lower case.
type Logged {
  letters: Map<Reference, Moment>,
  replies: Map<Reference, Moment>,
  copies: Map<Reference, Moment>,
  names: Set<Text>,
  subjects: Text,  // their words, if a name has to be looked for there
}

fn spaced_words(text: Str) -> Text { " {words.without_possessives(text).join(" ")} " }

fn Logged.new(letters: [Letter], replies: [Reply], decisions: [Decision]) -> Logged {
  var names = Set<Text>()
  for letter in letters {
    names.add(unicode.name_key(letter.writer.name))
    if letter.forwarder is some(forwarder) { names.add(unicode.name_key(forwarder.name)) }
  }

  for reply in replies {
    for recipient in reply.to + reply.cc { names.add(unicode.name_key(recipient.name)) }
  }

  var subjects = ""
  if decisions.any(
    each => each.action is :name(_) and not names.has(unicode.name_key(each.entry))
  ) {
    for letter in letters { subjects.add("{spaced_words(letter.subject.text)},") }
    for reply in replies { subjects.add("{spaced_words(reply.subject.text)},") }
  }

  mailings = replies.map(reply => reply.mailing)
  Logged {
    letters: Map.of(letters, each => (Reference(each.id), each.received)),
    replies: first_sent(mailings),
    copies: first_sent(mailings.filter(each => each.kind == :copy_of_answer)),
    names,
    subjects,
  }
}

// Returns when each id is first used.
pub fn first_sent(mailings: [Mailing]) -> Map<Reference, Moment> {
  var dates = Map<Reference, Moment>()
  for mailing in mailings {
    edit first = dates.get_or_insert(Reference(mailing.id), mailing.sent)
    first = min(first, mailing.sent)
  }

  dates
}

fn Decision.covers_id(self, id: Reference, dates: Map<Reference, Moment>) -> Bool {
  dates.get(id) is some(dated) and @covers(dated)
}

// Whether its ids are of the right sort, and among the rows that it covers.
fn Decision.has_entries(self, logged: Logged) -> Bool {
  entry = Reference(@entry)
  match @action {
    :pair(other) if @covers_id(entry, logged.copies) and @covers_id(other, logged.replies) => true
    :pair(other) | :unpair(other) =>
      @covers_id(entry, logged.replies) and @covers_id(other, logged.letters)
    :join(other) =>
      other != entry and @covers_id(entry, logged.letters) and @covers_id(other, logged.letters)
    :separate | :close(_) => @covers_id(entry, logged.letters)
    :name(renaming) => logged.names.has(unicode.name_key(@entry))
      or (renaming.old_name is not none and logged.subjects.contains(spaced_words(@entry)))
    :checked(_) => @covers_id(entry, logged.letters) or @covers_id(entry, logged.replies)
  }
}

// Each list is in order of date and then of line, so the last to apply wins.
type ById<T> = Map<Reference, List<T>>

pub type Decisions {
  pub readonly unknown: List<Decision> = [],  // those with no such entry
  pub readonly closings: List<Closing> = [],  // in order of date, and then of line
  pub readonly pairings: ById<Pairing> = Map(),
  placings: ById<Placing> = Map(),
  pub readonly renamings: Map<Text, Renaming> = Map(),  // by the old name, in lower case
  checks: ById<Decision> = Map(),
}
  claim every at in 1..@closings.size { @closings[at - 1].date <= @closings[at].date }

pub fn Decisions.new(all: [Decision], letters: [Letter], replies: [Reply]) -> Decisions {
  var decisions = Decisions {}, closings = List<Closing>()
  if all.is_empty() { return decisions }
  logged = Logged(letters, replies, all)
  for decision in all.sorted_by(each => (each.date, each.line)) {
    if not decision.has_entries(logged) {
      decisions.unknown.push(decision)
      continue
    }

    entry = Reference(decision.entry)
    match decision.action {
      :pair(other) | :unpair(other) =>
        decisions.pairings.get_or_insert(entry, []).push(Pairing { decision, other })
      :join(other) => {
        decisions.placings.get_or_insert(entry, []).push(Placing { decision, other })
        decisions.placings.get_or_insert(other, []).push(Placing { decision, other: entry })
      }
      :separate =>
        decisions.placings.get_or_insert(entry, []).push(Placing { decision, other: none })
      :name(renaming) => decisions.renamings[unicode.name_key(decision.entry)] = renaming
      :close(note) => closings.push(Closing { letter: entry, date: decision.date, note })
      :checked(_) => decisions.checks.get_or_insert(entry, []).push(decision)
    }
  }

  decisions.closings = closings.sorted_by(each => each.date)
  decisions
}

fn Decisions.rename_person(self, edit person: Person) {
  renaming = @renamings.get(unicode.name_key(person.name)) else return
  person.rename(renaming.new_name)
}

// Replaces each name once at most, whatever its row's date.
pub fn Decisions.rename(self, edit letters: List<Letter>, edit replies: List<Reply>) {
  if @renamings.is_empty() { return }
  for edit letter in letters {
    @rename_person(edit letter.writer)
    if edit letter.forwarder is some(forwarder) { @rename_person(edit forwarder) }
  }

  for edit reply in replies {
    for edit recipient in reply.to { @rename_person(edit recipient) }
    for edit recipient in reply.cc { @rename_person(edit recipient) }
  }
}

pub fn Decisions.on_letter(self, letter: Letter) -> List<Placing> {
  @placings.get(Reference(letter.id)) else []
}

// These are for all of the rows with its id, so one may be dated too soon to cover this row.
pub fn Decisions.on_reply(self, reply: Reply) -> [Pairing] {
  found = @pairings.get(Reference(reply.mailing.id)) else return []
  found
}

// A `join` counts as a reference, where the letter has none of its own.
pub spec fn Decisions.reference_of(self, letter: Letter) -> Reference? {
  letter.reference else @on_letter(letter).first_where(each => each.other is not none)?.other
}

// So does a `pair` that covers the reply.
pub spec fn with_pairs(reply: Reply, pairings: [Pairing]) -> Reply {
  pair = pairings.first_where(each => each.is_pair() and each.decision.covers(reply.mailing.sent))
  Reply { ..reply, reference: reply.reference else pair?.other }
}

pub spec fn Decisions.backed(self, reply: Reply) -> Reply { with_pairs(reply, @on_reply(reply)) }

// Whether there's a `checked` for this id that's dated no earlier.
pub spec fn Decisions.has_check_since(self, id: Str, dated: Moment) -> Bool {
  checks = @checks.get(Reference(id)) else return false
  any each in checks { each.action is :checked(_) and each.date >= dated }
}

// Whether a clerk has checked the doubts about this person, in a row with this id and date.
pub fn Decisions.has_checked(self, id: Str, dated: Moment, person: Str) -> Bool {
  checks = @checks.get(Reference(id)) else return false
  checks.any(
    each => each.covers(dated)
      and each.action is :checked(only)
      and (only is none or only.map(name => unicode.name_key(name)) == unicode.name_key(person))
  )
}
