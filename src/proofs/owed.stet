// Lemmas about the list of what's owed.
part of owed

proof fn earlier_copies_are_in_time(
  debts: [Debt],
  answer: Mailing,
  at: Int,
  matter: Matter,
  office: Office,
) {
  require 0 <= at < matter.entries.size
  require every debt in debts {
    any done in 0..at + 1 { comes_from(debt, matter.entries[done], matter, office) }
  }

  claim every debt in debts {
    if debt.item == :copy_of(answer) {
      office.is_in_time(:send_copy, copy_start(matter.entries[at], answer), debt.due)
    }
  }

  spec late = copy_start(matter.entries[at], answer)
  prove every debt in debts {
    every done in 0..at + 1 {
      if debt.item == :copy_of(answer) and comes_from(debt, matter.entries[done], matter, office) {
        office.is_in_time(:send_copy, late, debt.due)
      }
    }
  } by {
    earlier_is_due_first(
      office,
      :send_copy,
      copy_start(matter.entries[done], answer),
      late,
      debt.due,
    )
  }
}

proof fn stays_listed(debt: Debt, debts: [Debt], entry: Entry, matter: Matter, office: Office) {
  require comes_from(debt, entry, matter, office),
    lists_all(debts, entry.waits, entry, matter, office)
  claim is_kept(debt, debts)

  if debt.item is :copy_of(answer) {
    prove every later in debts {
      if office.is_in_time(:send_copy, copy_start(entry, answer), later.due) {
        later.due <= debt.due
      }
    } by {
      deadline_is_last_day_in_time(
        office,
        :send_copy,
        copy_start(entry, answer),
        debt.due,
        later.due,
      )
    }
  }
}

proof fn reordering_loses_nothing(
  at: Int,
  before: [(Int, Debt)],
  after: [(Int, Debt)],
  matter: Matter,
  office: Office,
) {
  require is_permutation(after, before), is_complete(debts_of(at, before), matter, office)
  claim is_complete(debts_of(at, after), matter, office)

  prove every debt in debts_of(at, before) { debts_of(at, after).has(debt) }
}
