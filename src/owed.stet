// What the office still owes in a matter, and by when.
import time { DayNumber }
import ./mail { Mailing }
import ./matter { Matter, Party }
import ./office { Office }

pub type Item = answer(question: Text) | copy_of(answer: Mailing)
pub data Debt { party: Party, item: Item, due: DayNumber }

pub fn answers(matter: Matter) -> List<Debt> {
  claim result.size == matter.questions.count(question => question.answer is none)
  claim every question in matter.questions {
    question.answer is not none or result.has(Debt {
      party: :writer,
      item: :answer(question.wording.text),
      due: question.due,
    })
  }

  open = matter.questions.filter(question => question.answer is none)
  open.map(question => Debt {
    party: :writer,
    item: :answer(question.wording.text),
    due: question.due,
  })
}

fn is_same_party(a: Party, b: Party) -> Bool {
  a == b or (a is :forwarder(x) and b is :forwarder(y) and x.is_same_legislator(y))
}

fn has_copy(debts: [Debt], party: Party, answer: Mailing) -> Bool {
  debts.any(debt => debt.item == :copy_of(answer) and is_same_party(debt.party, party))
}

pub fn copies(matter: Matter, office: Office) -> List<Debt> {
  // Whoever is waiting for an answer that exists is listed, and a closed matter lists nobody.
  claim if succeeds {
    every entry in matter.entries {
      every wait in entry.waits {
        if wait.ended_by is none and matter.questions.get(wait.question)?.answer is some(answer) {
          has_copy(result, wait.party, answer)
        }
      }
    }
  }

  claim if matter.is_closed() { succeeds and result.is_empty() }

  var debts = List<Debt>()
  for entry in matter.entries {
    for wait in entry.waits {
      if wait.ended_by is not none { continue }
      answer = matter.questions[wait.question].answer else continue

      // The earliest letter sets the deadline, so a reminder doesn't restart this one either.
      if has_copy(debts, wait.party, answer) { continue }
      due = office.deadline(:send_copy, max(entry.letter.received, answer.sent))
      debts.push(Debt { party: wait.party, item: :copy_of(answer), due })
    }
  }

  debts
}
