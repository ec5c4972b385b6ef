// Makes the user's files out of a few rows, and reads and charges them, for any module's tests.
import ./dates { Date }
import ./grants { Funding, GrantId }
import ./input
import ./ledger { Ledger }
import ./report
import ./timeline

pub const grants_headings = "grant,award,rate,basis,cap,exempt,forbidden,backups"
pub const expenses_headings = "expense,category,amount,split"

// With dates, each row ends with its start and its end.
pub fn grants_file(rows: Str, has_dates: Bool = false) -> Text {
  "{grants_headings}{if has_dates { ",start,end" } else { "" }}\n{rows}"
}

// With dates, each row begins with its date.
pub fn expenses_file(rows: Str, has_dates: Bool = false) -> Text {
  "{if has_dates { "date," } else { "" }}{expenses_headings}\n{rows}"
}

pub fn ledger_of(
  grant_rows: Str,
  expense_rows: Str,
  has_dates: Bool = false,
  as_of: Date? = none,
  fallback: GrantId? = none,
) -> Ledger {
  file = input.read_grants(grants_file(grant_rows, has_dates), none)
  expenses = input.read_expenses(expenses_file(expense_rows, has_dates), file, none).expenses
  funding = Funding { grants: file.grants, has_dates: file.has_dates, fallback }
  ledger.charge_all(funding, timeline.to_charge(expenses, as_of))
}

pub fn report_of(
  grant_rows: Str,
  expense_rows: Str,
  has_dates: Bool = false,
  fallback: GrantId? = none,
) -> Text {
  report.render(ledger_of(grant_rows, expense_rows, has_dates, fallback: fallback))
}
