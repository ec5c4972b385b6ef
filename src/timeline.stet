// Chooses which expenses are charged, and in what order.
part timeline_proofs

import ./dates { Date }
import ./grants { Funding }
import ./ledger { Expense, can_charge, charge_all }
import ./money { Amount }

// Returns the expenses up to the end of `as_of`, or all of them, in date order. Those of one day
// keep their order, and so do expenses without dates.
pub fn to_charge(take expenses: List<Expense>, as_of: Date?) -> List<Expense> {
  claim is_by_day(result)
  claim every day: Int {
    is_later = as_of is some(last) and day > last.day_number()
    on_day(result, day) == if is_later { [] } else { on_day(old expenses, day) }
  }

  // These go by the dates themselves, so they'd catch a slip in `day_of`.
  claim result.sorted((a, b) => is_dated_after(b, a.date))
  claim every expense in old expenses {
    if expense.date is not none { result.has(expense) == not is_dated_after(expense, as_of) }
  }

  claim every expense in result { (old expenses).has(expense) }

  expenses.sort_by_int(expense => day_of(expense))
  proof stable_sort_keeps_each_day(expenses, old expenses)
  if as_of is some(day) {
    proof cutting_keeps_earlier_days(expenses, day)
    expenses.retain(expense => not is_after(expense, day))
  }

  expenses
}

// The day that the books were asked for, and the total of the expenses after it.
pub data Cutoff { day: Date, left_out: Amount }

pub fn Cutoff.new(day: Date, expenses: [Expense]) -> Cutoff {
  left_out = expenses.sum(expense => if is_after(expense, day) { expense.amount } else { 0 })
  Cutoff { day, left_out }
}

fn is_after(expense: Expense, day: Date) -> Bool { day_of(expense) > day.day_number() }

// Either every expense has a date or none has, so any one number will do for those without.
fn day_of(expense: Expense) -> Int { expense.date?.day_number() else 0 }
