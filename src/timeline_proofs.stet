// The rules that compare two runs, and the lemmas behind them.
part of timeline

spec fn on_day(expenses: [Expense], day: Int) -> [Expense] {
  expenses.filter(expense => day_of(expense) == day)
}

spec fn is_by_day(expenses: [Expense]) -> Bool { expenses.sorted((a, b) => day_of(a) < day_of(b)) }

spec fn is_dated_after(expense: Expense, day: Date?) -> Bool {
  expense.date is some(date) and day is some(last) and date > last
}

// Every expense that --as-of shows has the same pieces and overhead as without it.
pub proof fn as_of_never_changes_a_charge(funding: Funding, expenses: List<Expense>, day: Date) {
  require expenses.all(expense => can_charge(funding, expense))
  claim if charge_all(funding, to_charge(expenses, none)) returns in_full {
    if charge_all(funding, to_charge(expenses, day)) returns shown {
      shown.entries.is_prefix_of(in_full.entries)
    }
  }

  as_of_only_cuts_short(expenses, day)
  ledger.later_expenses_change_nothing(funding, to_charge(expenses, day), to_charge(expenses, none))
}

// Moving a row past rows of other days leaves each day's rows as they were.
pub proof fn row_order_is_ignored(rows: List<Expense>, moved: List<Expense>, as_of: Date?) {
  require every day: Int { on_day(rows, day) == on_day(moved, day) }
  claim to_charge(rows, as_of) == to_charge(moved, as_of)

  same_days_agree(to_charge(rows, as_of), to_charge(moved, as_of))
}

proof fn as_of_only_cuts_short(expenses: List<Expense>, day: Date) {
  spec shown = to_charge(expenses, day)
  spec in_full = to_charge(expenses, none)
  claim shown.is_prefix_of(in_full)

  spec count = in_full.find_where(expense => is_after(expense, day)) else in_full.size
  prove every other: Int { on_day(shown, other) == on_day(in_full[..count], other) } by {
    if other > day.day_number() {
      filter_none(in_full[..count], expense => day_of(expense) == other)
    } else {
      // Nothing that was cut off is from a day that's shown.
      filter_none(in_full[count..], expense => day_of(expense) == other)
    }
  }

  same_days_agree(shown, in_full[..count])
}

// A list in date order is settled by what it has on each day.
proof fn same_days_agree(a: [Expense], b: [Expense]) {
  require is_by_day(a), is_by_day(b)
  require every day: Int { on_day(a, day) == on_day(b, day) }
  claim a == b

  if a.size > 0 { prove on_day(a, day_of(a[0])).size > 0 }
  if b.size > 0 { prove on_day(b, day_of(b[0])).size > 0 }
  if a.size > 0 and b.size > 0 {
    prove a[0] == b[0]
    same_days_agree(a[1..], b[1..])
  }
}

// An insertion sort, which also says where each expense came from.
spec fn insertion_sort(expenses: [Expense]) -> (List<Expense>, List<Int>) {
  last = expenses.last() else return ([], [])
  (sorted, sources) = insertion_sort(expenses[..expenses.size - 1])
  at = sorted.find_where(expense => day_of(expense) > day_of(last)) else sorted.size
  (
    sorted[..at] + [last] + sorted[at..],
    sources.first_items(at) + [expenses.size - 1] + sources.last_items(sorted.size - at),
  )
}

proof fn insertion_sort_is_stable(expenses: [Expense]) {
  spec sorted = insertion_sort(expenses).0
  spec sources = insertion_sort(expenses).1
  claim is_gathered(sorted, expenses, sources)
  claim is_by_day(sorted)
  claim every j in 0..sorted.size {
    every i in 0..j {
      sources[i] < sources[j] or day_of(sorted[i]) < day_of(sorted[j])
    }
  }

  claim every day: Int { on_day(sorted, day) == on_day(expenses, day) }

  if expenses.last() is some(last) {
    spec earlier = expenses[..expenses.size - 1]
    insertion_sort_is_stable(earlier)
    prove every day: Int { on_day(sorted, day) == on_day(expenses, day) } by {
      inserting_keeps_each_day(insertion_sort(earlier).0, last, day)
      filter_join(earlier, [last], expense => day_of(expense) == day)
    }
  }
}

proof fn inserting_keeps_each_day(sorted: [Expense], last: Expense, day: Int) {
  require is_by_day(sorted)

  spec at = sorted.find_where(expense => day_of(expense) > day_of(last)) else sorted.size
  claim on_day(sorted[..at] + [last] + sorted[at..], day)
    == on_day(sorted, day) + on_day([last], day)

  if day == day_of(last) { filter_none(sorted[at..], expense => day_of(expense) == day) }
}

proof fn cutting_keeps_earlier_days(expenses: [Expense], last: Date) {
  claim every day: Int {
    on_day(expenses.filter(expense => not is_after(expense, last)), day)
      == if day > last.day_number() { [] } else { on_day(expenses, day) }
  }

  if expenses.size > 0 {
    cutting_keeps_earlier_days(expenses[..expenses.size - 1], last)
  }
}

// Only one order is both sorted and stable, so the library's sort does what the insertion sort
// does.
proof fn stable_sort_keeps_each_day(sorted: [Expense], expenses: [Expense]) {
  require is_by_day(sorted), keeps_ties(sorted, expenses, (a, b) => day_of(a) < day_of(b))
  claim every day: Int { on_day(sorted, day) == on_day(expenses, day) }

  spec by_insertion = insertion_sort(expenses)
  insertion_sort_is_stable(expenses)
  keeps_ties_by_indexes(by_insertion.0, expenses, by_insertion.1, (a, b) => day_of(a) < day_of(b))
  stable_sorts_agree(sorted, by_insertion.0, expenses, (a, b) => day_of(a) < day_of(b))
}
