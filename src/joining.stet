// Guesses which matter a letter joins.
import ./choice { Candidate, Choice, Evidence, Verdict, choose }
import ./directory { Directory, Profile }
import ./mail { Letter }
import ./matter { Matter }
import ./topic { Topic }

// A letter can't cite a reply that hadn't been sent, so then its reference is only a case number.
fn cites_reply(directory: Directory, letter: Letter) -> Bool {
  letter.reference is some(cited)
    and directory.all_reply_ids.get(cited) is some(sent)
    and sent < letter.received
}

fn letter_verdict(
  directory: Directory,
  letter: Letter,
  topic: Topic,
  matter: Matter,
  evidence: Evidence,
) -> Verdict {
  if evidence.citation == :letter_id { return evidence.verdict() }

  // A bare "Reminder" is about whatever its writer is waiting for. One with a subject isn't joined
  // by a number alone.
  if letter.is_reminder {
    if topic.is_blank() { return Evidence { ..evidence, overlap: :close }.verdict() }
    has_only_number = evidence.citation == :shared_number
      and not evidence.overlap.is_match()
      and not cites_reply(directory, letter)
    return if has_only_number { :near } else { evidence.verdict() }
  }

  // Writing again after an answer is new business. So is a new subject under an old number, which
  // may be only an account number.
  if letter.forwarder is none and not matter.owes_an_answer() { return :no }
  if evidence.overlap == :apart { return :no }
  if evidence.overlap is :blank | :related { :near } else { evidence.verdict() }
}

// The letter is on the matter's subject, or cites one of its letters. Or else it's a reminder that
// has no subject, or that cites a reply.
spec fn may_join(directory: Directory, profile: Profile, letter: Letter) -> Bool {
  topic = directory.topic_of(letter)
  if topic.overlap_with_all(profile.topics).is_match() { return true }
  if letter.is_reminder and topic.is_blank() { return true }
  cited = letter.reference else return false
  profile.letter_ids.has(cited) or (letter.is_reminder and directory.all_reply_ids.has(cited))
}

pub fn matter_for_letter(directory: Directory, matters: [Matter], letter: Letter) -> Choice {
  proved require directory.describes(matters)
  claim if result is :one(at) {
    0 <= at < matters.size and matters[at].is_written_by(letter.writer, letter.reference)
  }

  // A case number never merges letters on different subjects.
  claim if result is :one(at) { may_join(directory, directory.profiles[at], letter) }

  topic = directory.topic_of(letter)
  found = directory.written_by(
    letter.writer,
    matter => topic.overlap_with_all(directory.profiles[matter].topics),
    profile => directory.citation(profile, letter.reference, cites_replies: true),
  )
  choose(found.map(((matter, evidence)) => Candidate {
    matter,
    verdict: letter_verdict(directory, letter, topic, matters[matter], evidence),
    rank: evidence.rank(),
    waiting: if matters[matter].owes_an_answer() { :this_person } else { :nobody },
  }))
}

// Whether it's a plain letter that cites one of this matter's, on a subject that none of them has.
pub fn brings_new_subject(directory: Directory, matter: Int, letter: Letter) -> Bool {
  profile = directory.profiles[matter]
  cited = letter.reference else return false
  if letter.is_reminder or not profile.letter_ids.has(cited) { return false }
  topic = directory.topic_of(letter)
  not topic.is_blank() and not profile.topics.any(other => topic.overlap(other).is_match())
}
