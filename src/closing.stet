// Finds the spending that closes a grant at exactly zero.
//
// The largest expense doesn't always do it. When the next cent of spending would tip the overhead
// over, a cent is left that no expense with overhead can reach.
must not panic

import ./grants { Account, Category, cents_left_after }
import ./money { Amount }
import ./overhead { Terms, cents_due }

// In each case, `expense` is in a category that bears overhead.
pub type Closing =
  | closed
  | exact(expense: Amount, overhead: Amount)
  | with_exempt(expense: Amount, overhead: Amount, category: Category, rest: Amount)
  | with_lower_cap(expense: Amount, cap: Amount, waived: Amount)

pub fn plan(account: Account) -> Closing {
  // Following the plan leaves exactly zero.
  claim match result {
    :closed => cents_left_after(account, 0, 0) == 0
    :exact(expense, overhead) => {
      cents_left_after(account, expense.units, 0) == 0 and expense + overhead == account.balance()
    }
    :with_exempt(expense, overhead, category, rest) => {
      account.grant.exempt.has(category)
        and not account.grant.forbidden.has(category)
        and cents_left_after(account, expense.units, rest.units) == 0
        and expense + overhead + rest == account.balance()
    }
    :with_lower_cap(expense, cap, waived) => {
      base = account.base.units + expense.units
      capped = cents_due(Terms { ..account.grant.terms, cap }, base)
      base + account.exempt.units + capped == account.grant.award.units
        and capped + waived.units == cents_due(account.grant.terms, base)
    }
  }

  // The sponsor is asked to waive overhead only if nothing else would do, and never to give back
  // what it has already kept.
  claim if result is :with_lower_cap(_, cap, _) {
    cap >= account.overhead
      and account.grant.exempt_category() is none
      and every expense: Amount { cents_left_after(account, expense.units, 0) != 0 }
  }

  // Nor is it asked for more than it has to give up: no smaller expense would use up the balance.
  claim if result is :with_lower_cap(expense, _, _) {
    every smaller: Amount {
      if smaller < expense { cents_left_after(account, smaller.units, 0) > 0 }
    }
  }

  // An exempt category gets only what an expense with overhead can't reach.
  claim if result is :with_exempt(expense, _, _, rest) {
    rest > 0 and cents_left_after(account, expense.units + 1, 0) < 0
  }

  if account.balance() == 0 { return :closed }

  expense = account.largest_expense()
  overhead = account.grant.terms.overhead_on(account.base + expense) - account.overhead
  rest = account.balance() - expense - overhead
  if rest == 0 { return :exact(expense, overhead) }
  if account.grant.exempt_category() is some(category) {
    return :with_exempt(expense, overhead, category, rest)
  }

  // Spend one cent more, and cap the overhead at what's left for it.
  larger: Amount = expense + 0.01
  cap = account.grant.award - account.spent() - larger
  :with_lower_cap(larger, cap, account.grant.terms.overhead_on(account.base + larger) - cap)
}
