// What the office still owes in a matter, and by when.
import time { DayNumber }
import ./mail { Letter, Mailing }
import ./matter { Entry, Matter, Party, Wait }
import ./office { Office, deadline_is_last_day_in_time, earlier_is_due_first }

part proofs/owed

pub type Item = answer(question: Text, is_urgent: Bool) | copy_of(answer: Mailing)
pub data Debt { party: Party, item: Item, due: DayNumber }

pub fn answers(matter: Matter) -> List<Debt> {
  claim result.size == matter.questions.count(question => question.answer is none)
  claim every question in matter.questions {
    question.answer is not none or result.has(Debt {
      party: :writer,
      item: :answer(question.wording.text, question.is_urgent),
      due: question.due,
    })
  }

  open = matter.questions.filter(question => question.answer is none)
  open.map(question => Debt {
    party: :writer,
    item: :answer(question.wording.text, question.is_urgent),
    due: question.due,
  })
}

fn is_same_party(a: Party, b: Party) -> Bool {
  a == b or (a is :forwarder(x) and b is :forwarder(y) and x.is_same_legislator(y))
}

fn has_copy(debts: [Debt], party: Party, answer: Mailing) -> Bool {
  debts.any(debt => debt.item == :copy_of(answer) and is_same_party(debt.party, party))
}

// The answer that a wait is still owed a copy of.
spec fn unsent(matter: Matter, wait: Wait) -> Mailing? {
  if wait.ended_by is none { matter.questions.get(wait.question)?.answer } else { none }
}

// A copy's deadline counts from the answer or from the letter, whichever is later.
spec fn copy_start(entry: Entry, answer: Mailing) -> Moment {
  (came, left) = (entry.letter.received, answer.earliest_sent)
  if came > left { came } else { left }
}

// Whether it's the very copy that one of this letter's waits is owed, with its exact deadline.
spec fn comes_from(debt: Debt, entry: Entry, matter: Matter, office: Office) -> Bool {
  debt.item is :copy_of(answer)
    and office.is_deadline(:send_copy, copy_start(entry, answer), debt.due)
    and any wait in entry.waits { wait.party == debt.party and unsent(matter, wait) == answer }
}

spec fn lists_in_time(
  debts: [Debt],
  party: Party,
  answer: Mailing,
  entry: Entry,
  office: Office,
) -> Bool {
  any debt in debts {
    debt.item == :copy_of(answer)
      and is_same_party(debt.party, party)
      and office.is_in_time(:send_copy, copy_start(entry, answer), debt.due)
  }
}

// Whether each of these waits that's owed a copy is listed, by its letter's deadline or sooner.
spec fn lists_all(
  debts: [Debt],
  waits: [Wait],
  entry: Entry,
  matter: Matter,
  office: Office,
) -> Bool {
  every wait in waits {
    if unsent(matter, wait) is some(answer) {
      lists_in_time(debts, wait.party, answer, entry, office)
    }
  }
}

pub fn copies(matter: Matter, office: Office) -> List<Debt> {
  // Whoever is waiting for an answer that exists is listed, and every letter's deadline is kept,
  // not just the latest one's.
  claim if succeeds {
    every entry in matter.entries { lists_all(result, entry.waits, entry, matter, office) }
  }

  // Nothing else is listed, and a settled matter lists nobody.
  claim if succeeds {
    every debt in result {
      any entry in matter.entries { comes_from(debt, entry, matter, office) }
    }
  }

  claim if matter.is_settled() { succeeds and result.is_empty() }

  var debts = List<Debt>()
  for at, entry in matter.entries {
    invariant every debt in debts {
      any done in 0..at { comes_from(debt, matter.entries[done], matter, office) }
    }

    for next, wait in entry.waits {
      invariant every debt in debts {
        any done in 0..at + 1 { comes_from(debt, matter.entries[done], matter, office) }
      }

      invariant every done in matter.entries[..at] {
        lists_all(debts, done.waits, done, matter, office)
      }

      invariant lists_all(debts, entry.waits[..next], entry, matter, office)

      if wait.ended_by is not none { continue }
      answer = matter.questions[wait.question].answer else continue

      // The earliest letter sets the deadline, so a reminder doesn't restart this one either.
      proof earlier_copies_are_in_time(debts, answer, at, matter, office)
      if has_copy(debts, wait.party, answer) { continue }
      due = office.deadline(:send_copy, max(entry.letter.received, answer.earliest_sent))
      debts.push(Debt { party: wait.party, item: :copy_of(answer), due })
    }
  }

  debts
}

spec fn is_kept(debt: Debt, debts: [Debt]) -> Bool {
  any later in debts {
    later.item == debt.item and is_same_party(later.party, debt.party) and later.due <= debt.due
  }
}

// Whatever letter comes next, a reminder included, every copy stays on the list and gains no time.
pub fn letter_keeps_copies(matter: Matter, letter: Letter, office: Office) -> ProofOnly<Bool> {
  proved require matter.entries.size > 0 and matter.is_no_later_than(letter.received)
  claim if succeeds { result }

  var chased = copy matter
  chased.add_letter(letter)
  (before, after) = (copies(matter, office), copies(chased, office))
  prove every debt in before {
    every at, entry in matter.entries {
      if comes_from(debt, entry, matter, office) { is_kept(debt, after) }
    }
  } by {
    prove chased.entries[at] == entry
    stays_listed(debt, after, entry, chased, office)
  }

  proof_only(every debt in before { is_kept(debt, after) })
}

// Whether the list has each unanswered question of this matter, and each copy that it owes, in
// time. Only a clerk's closing lets it off.
spec fn is_complete(debts: [Debt], matter: Matter, office: Office) -> Bool {
  if matter.closing is not none { return true }
  (every question in matter.questions {
    question.answer is not none or debts.has(Debt {
      party: :writer,
      item: :answer(question.wording.text, question.is_urgent),
      due: question.due,
    })
  }) and every entry in matter.entries { lists_all(debts, entry.waits, entry, matter, office) }
}

// Whether the matter really owes this.
spec fn is_owed(debt: Debt, matter: Matter, office: Office) -> Bool {
  if matter.closing is not none { return false }
  if debt.item is :answer(text, is_urgent) {
    debt.party == :writer and any question in matter.questions {
      question.answer is none
        and question.wording.text == text
        and question.is_urgent == is_urgent
        and question.due == debt.due
    }
  } else {
    any entry in matter.entries { comes_from(debt, entry, matter, office) }
  }
}

fn in_matter(matter: Matter, office: Office) -> List<Debt> {
  claim if succeeds {
    is_complete(result, matter, office) and every debt in result { is_owed(debt, matter, office) }
  }

  if matter.is_closed() { return [] }
  answers(matter) + copies(matter, office)
}

spec fn debts_of(at: Int, debts: [(Int, Debt)]) -> [Debt] {
  debts.filter(each => each.0 == at).map(each => each.1)
}

// Returns what all of the matters owe, each with its matter's position, by earliest deadline.
pub fn in_all(matters: [Matter], office: Office) -> List<(Int, Debt)> {
  claim if succeeds {
    every at, matter in matters { is_complete(debts_of(at, result), matter, office) }
  }

  claim if succeeds {
    every each in result {
      0 <= each.0 < matters.size and is_owed(each.1, matters[each.0], office)
    }
  }

  claim if succeeds {
    every at in 1..result.size { result[at - 1].1.due <= result[at].1.due }
  }

  var debts = List<(Int, Debt)>()
  for at, matter in matters {
    invariant every done in 0..at { is_complete(debts_of(done, debts), matters[done], office) }
    invariant every each in debts {
      0 <= each.0 < at and is_owed(each.1, matters[each.0], office)
    }

    debts.append(in_matter(matter, office).map(debt => (at, debt)))
  }

  spec unsorted = debts
  debts.sort_by(((_, debt)) => debt.due)
  prove every at, matter in matters { is_complete(debts_of(at, debts), matter, office) } by {
    reordering_loses_nothing(at, unsorted, debts, matter, office)
  }

  debts
}
