// Lays out a ledger for a person to read.
import printf
import unicode { Align }
import ./closing
import ./dates { Date }
import ./grants { Account, Grant, GrantId, unfunded_label }
import ./ledger { Entry, Expense, Ledger, Piece }
import ./money { Amount, Usd, format_amount }
import ./timeline { Cutoff }

// A longer cell would push the rest of every row off the screen.
const max_aligned_chars = 100

pub fn render(ledger: Ledger, cutoff: Cutoff? = none) -> Text {
  day = cutoff?.day else ledger.entries.last()?.expense.date  // The entries are in date order.
  [
    charges(ledger),
    totals(ledger)
      + (cutoff.map(as_of => cutoff_line(as_of)) else "")
      + (ledger.funding.fallback.map(id => fallback_line(ledger, id)) else ""),
    balances(ledger, day),
    closings(ledger.accounts, day),
  ].join("\n")
}

// The columns of CHARGES that describe an expense. Those of its pieces come after them.
table ExpenseColumn | heading: Str | alignment: Align {
  date              | "Date"       | :left
  description       | "Expense"    | :left
  category          | "Category"   | :left
  amount            | "Amount"     | :right
}

fn ExpenseColumn.cell(self, expense: Expense) -> Text {
  match self {
    :date => "{expense.date else panic("with dates, only dated expenses are charged")}"
    :description => expense.description
    :category => Text(expense.category)
    :amount => format_amount(expense.amount)
  }
}

fn charges(ledger: Ledger) -> Text {
  if ledger.entries.is_empty() { return "CHARGES\nThere are no expenses.\n" }

  columns = ExpenseColumn.all.filter(column => column != :date or ledger.funding.has_dates)
  headings = columns.map(column => Text(column.heading)) + ["Paid by", "Piece", "Overhead", "Note"]
  alignments = columns.map(column => column.alignment) + [:left, :right, :right, :left]

  var rows: List<List<Text>> = [headings]
  for entry in ledger.entries { rows.append(entry_rows(entry, columns, ledger.accounts)) }
  "CHARGES\n" + format_table(rows, alignments)
}

// Each piece has a row, and the expense is named on the first.
fn entry_rows(entry: Entry, columns: [ExpenseColumn], accounts: [Account]) -> List<List<Text>> {
  expense_cells = columns.map(column => column.cell(entry.expense))
  if entry.pieces.is_empty() { return [expense_cells] }

  var rows = List<List<Text>>()
  for piece in entry.pieces {
    start: List<Text> = if rows.is_empty() { expense_cells } else { List.filled(columns.size, "") }
    rows.push(start + piece_cells(piece, entry, accounts))
  }

  rows
}

fn piece_cells(piece: Piece, entry: Entry, accounts: [Account]) -> List<Text> {
  agreed = accounts[piece.agreed].grant
  var note = if piece.payer == piece.agreed {
    ""
  } else if agreed.treatment(entry.expense.category) is :forbidden {
    "forbidden on {agreed.name}"
  } else {
    match agreed.phase_on(entry.expense.date) {
      :not_started(_) => "before {agreed.name} starts"
      :ended(_) => "after {agreed.name} ended"
      :running => "excess from {agreed.name}"
    }
  }

  if piece.is_fallback(accounts) { note.add(" (fallback)") }

  amount = format_amount(piece.amount)
  payer = piece.payer else return [unfunded_label, amount, "", note]
  [accounts[payer].grant.name, amount, format_amount(piece.overhead), note]
}

fn totals(ledger: Ledger) -> Text {
  expenses = ledger.entries.sum(entry => entry.expense.amount)
  funded = ledger.accounts.sum(account => account.spent())
  unfunded = sum_of_pieces(ledger, piece => piece.payer is none)
  "Of {dollars(expenses)} in expenses, {dollars(funded)} is funded "
    + "and {dollars(unfunded)} is unfunded.\n"
}

fn cutoff_line(cutoff: Cutoff) -> Text {
  "As of {cutoff.day}, leaving out {dollars(cutoff.left_out)} in later expenses.\n"
}

fn fallback_line(ledger: Ledger, fallback: GrantId) -> Text {
  taken = sum_of_pieces(ledger, piece => piece.is_fallback(ledger.accounts))
  name = printf.replace_control_chars(ledger.accounts[fallback].grant.name)
  "{name} took {dollars(taken)} as the fallback.\n"
}

fn sum_of_pieces(ledger: Ledger, is_counted: fn(Piece) -> Bool) -> Usd {
  ledger.entries.sum(entry => entry.pieces.filter(is_counted).sum(piece => piece.amount))
}

table BalanceColumn | heading: Str      | alignment: Align {
  grant             | "Grant"           | :left
  award             | "Award"           | :right
  spent             | "Spent"           | :right
  overhead          | "Overhead"        | :right
  balance           | "Balance"         | :right
  largest           | "Largest expense" | :right
  if_exempt         | "If exempt"       | :right
  status            | "Status"          | :left
}

fn BalanceColumn.cell(self, account: Account, day: Date?) -> Text {
  match self {
    :grant => account.grant.name
    :award => format_amount(account.grant.award)
    :spent => format_amount(account.spent())
    :overhead => format_amount(account.overhead)
    :balance => format_amount(account.balance())
    :largest => format_amount(account.largest_expense())
    :if_exempt => account.largest_exempt_expense().map(largest => format_amount(largest)) else "-"
    :status => status(account.grant, day)
  }
}

fn balances(ledger: Ledger, day: Date?) -> Text {
  columns = BalanceColumn.all.filter(column => column != :status or ledger.funding.has_dates)
  var rows: List<List<Text>> = [columns.map(column => Text(column.heading))]
  for account in ledger.accounts { rows.push(columns.map(column => column.cell(account, day))) }
  "BALANCES\n" + format_table(rows, columns.map(column => column.alignment))
}

fn status(grant: Grant, day: Date?) -> Text {
  match grant.phase_on(day) {
    :not_started(start) => "starts {start}"
    :ended(end) => "ended {end}"
    :running => if grant.period.end is some(end) { "ends {end}" } else { "open" }
  }
}

fn closings(accounts: [Account], day: Date?) -> Text {
  lines = accounts.map(account => {
    var line = "{account.grant.name}: {closing_advice(account)}"
    if account.grant.phase_on(day) is :ended(end) and account.balance() > 0 {
      line.add(" Only costs dated up to {end} count.")
    }

    printf.replace_control_chars(line)
  })

  "TO CLOSE AT ZERO\n{lines.join("\n")}\n"
}

fn closing_advice(account: Account) -> Text {
  match closing.plan(account) {
    :closed => "already at zero."
    :exact(expense, overhead) => "{spend(expense, overhead)}."
    :with_exempt(expense, overhead, category, rest) => {
      exempt = "{dollars(rest)} on {Str(category)}, which is exempt"
      if expense == 0 { "spend {exempt}." } else { "{spend(expense, overhead)}, and {exempt}." }
    }
    :with_lower_cap(expense, cap, waived) => {
      "rounding skips zero. Spend {dollars(expense)}, if the sponsor waives {dollars(waived)} "
        + "by capping overhead at {dollars(cap)}."
    }
  }
}

fn spend(expense: Amount, overhead: Amount) -> Text {
  "spend {dollars(expense)} (plus {dollars(overhead)} overhead)"
}

fn dollars(amount: Usd) -> Text { "${format_amount(amount)}" }

// Lines up the columns. A row with a very long cell is laid out alone, so that the other rows
// aren't all padded to its width.
fn format_table(take rows: List<List<Text>>, alignments: [Align]) -> Text {
  var long_rows = Map<Int, List<Text>>()
  for at in 0..rows.size {
    if rows[at].any(cell => cell.char_count() > max_aligned_chars) {
      long_rows[at] = replace(edit rows[at], [])
    }
  }

  aligned = unicode.format_table(rows, alignments)
  if long_rows.is_empty() { return aligned }

  var text = ""
  for at, line in aligned.lines() {
    text.add(
      if long_rows.get(at) is some(row) {
        unicode.format_table([row], alignments)
      } else {
        "{line}\n"
      }
    )
  }

  text
}
