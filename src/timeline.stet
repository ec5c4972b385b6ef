// Chooses which expenses are charged, and in what order.
import ./dates { Date }
import ./ledger { Expense }
import ./money { Amount }

// Returns the expenses up to the end of `as_of`, or all of them, in date order. Those of one day
// keep their order, and so do expenses without dates.
pub fn to_charge(take expenses: List<Expense>, as_of: Date?) -> List<Expense> {
  expenses.sort_by_int(expense => day_of(expense))
  if as_of is some(day) { expenses.retain(expense => not is_after(expense, day)) }
  expenses
}

// The day that the books were asked for, and the total of the expenses after it.
pub data Cutoff { day: Date, left_out: Amount }

pub fn Cutoff.new(day: Date, expenses: [Expense]) -> Cutoff {
  left_out = expenses.sum(expense => if is_after(expense, day) { expense.amount } else { 0 })
  Cutoff { day, left_out }
}

fn is_after(expense: Expense, day: Date) -> Bool { day_of(expense) > day.day_number() }

// Either every expense has a date or none has, so any one number will do for those without.
fn day_of(expense: Expense) -> Int { expense.date?.day_number() else 0 }
