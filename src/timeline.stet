// Puts expenses in the order that they're charged.
must not panic

import ./ledger { Expense }

// Expenses of one day keep their order, and so do expenses without dates.
pub fn in_date_order(take expenses: List<Expense>) -> List<Expense> {
  expenses.sort_by_int(expense => day_of(expense))
  expenses
}

// Either every expense has a date or none has, so any one number will do for those without.
fn day_of(expense: Expense) -> Int { expense.date?.day_number() else 0 }
