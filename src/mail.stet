// What the two logs hold. Times are the office's own, and have no time zone.
import time { DayNumber }
import unicode
import ./person { Person }
import ./topic { Topic }

// A subject or a question, as it was logged and as it's compared.
pub data Wording { text: Text, topic: Topic }

// An id or a case number, in the form in which two of them are compared.
pub type Reference { key: Text }

pub fn Reference.new(text: Str) -> Reference { Reference { key: unicode.name_key(text) } }

pub data Letter {
  id: Text,
  received: Moment,
  due: DayNumber,  // the deadline that it would have by itself
  writer: Person,
  forwarder: Person?,  // the legislator who sent it in for the writer
  subject: Wording,
  questions: List<Wording>,
  reference: Reference?,  // never its own id
  is_reminder: Bool,
  is_urgent: Bool,
}

// Replies that left together are taken in this order, so that a copy follows its answer.
pub type ReplyKind = acknowledgment | answer | form | copy_of_answer

// The part of a reply that each matter keeps, without its hundreds of recipients.
pub data Mailing {
  id: Text,
  sent: Moment,  // With no time logged, it's the end of the day, to follow that day's letters.
  earliest_sent: Moment,  // And this is its start. Deadlines count from here, so none gains a day.
  kind: ReplyKind,
}

pub data Reply {
  mailing: Mailing,
  to: List<Person>,
  cc: List<Person>,
  subject: Wording,
  answers: List<Wording>,  // If there are any, it answers only these questions.
  reference: Reference?,
  // Its own id is kept as its reference, since a letter or another row may have that id too.
  cites_own_id: Bool,
}

pub fn Reply.is_copy(self) -> Bool { @mailing.kind == :copy_of_answer }

// Returns the reference by which a copy may say what it's a copy of.
pub fn Reply.cited_original(self) -> read Reference? {
  if @is_copy() and not @cites_own_id { @reference } else { none }
}

pub fn Mailing.can_answer(self, received: Moment) -> Bool {
  @kind != :acknowledgment and received <= @sent
}

pub fn Wording.is_same_as(self, other: Wording) -> Bool {
  @text == other.text or @topic.overlap(other.topic) == :same
}
