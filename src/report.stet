// Lays out a ledger for a person to read.
import printf
import unicode
import ./closing
import ./dates { Date }
import ./grants { Account, Grant, GrantId, unfunded_label }
import ./ledger { Entry, Ledger, Piece }
import ./money { Amount, Usd, format_amount }
import ./timeline { Cutoff }

// A longer cell would push the rest of every row off the screen.
const max_aligned_chars = 100

pub fn render(ledger: Ledger, cutoff: Cutoff? = none) -> Text {
  day = cutoff?.day else ledger.entries.last()?.expense.date  // The entries are in date order.
  [
    charges(ledger),
    totals(ledger)
      + (cutoff.map(as_of => cutoff_line(as_of)) else "")
      + (ledger.funding.fallback.map(id => fallback_line(ledger, id)) else ""),
    balances(ledger.accounts, ledger.funding.has_dates, day),
    closings(ledger.accounts, day),
  ].join("\n")
}

fn charges(ledger: Ledger) -> Text {
  if ledger.entries.is_empty() { return "CHARGES\nThere are no expenses.\n" }

  var rows: List<List<Text>> = [
    ["Expense", "Category", "Amount", "Paid by", "Piece", "Overhead", "Note"],
  ]
  var alignments: List<unicode.Align> = [:left, :left, :right, :left, :right, :right]
  if ledger.funding.has_dates {
    rows[0].insert(0, "Date")
    alignments.insert(0, :left)
  }

  for entry in ledger.entries { rows.append(entry_rows(entry, ledger.accounts)) }

  "CHARGES\n" + format_table(rows, alignments)
}

// Each piece has a row, and the expense is named on the first.
fn entry_rows(entry: Entry, accounts: [Account]) -> List<List<Text>> {
  expense = entry.expense
  var heading: List<Text> = [
    expense.description,
    Text(expense.category),
    format_amount(expense.amount),
  ]
  if expense.date is some(date) { heading.insert(0, "{date}") }
  if entry.pieces.is_empty() { return [heading] }

  var rows = List<List<Text>>()
  for piece in entry.pieces {
    start: List<Text> = if rows.is_empty() { heading } else { List.filled(heading.size, "") }
    rows.push(start + piece_cells(piece, entry, accounts))
  }

  rows
}

fn piece_cells(piece: Piece, entry: Entry, accounts: [Account]) -> List<Text> {
  agreed = accounts[piece.agreed].grant
  var note = if piece.payer == piece.agreed {
    ""
  } else if agreed.treatment(entry.expense.category) is :forbidden {
    "forbidden on {agreed.name}"
  } else {
    match agreed.phase_on(entry.expense.date) {
      :not_started(_) => "before {agreed.name} starts"
      :ended(_) => "after {agreed.name} ended"
      :running => "excess from {agreed.name}"
    }
  }

  if piece.is_fallback(accounts) { note.add(" (fallback)") }

  amount = format_amount(piece.amount)
  payer = piece.payer else return [unfunded_label, amount, "", note]
  [accounts[payer].grant.name, amount, format_amount(piece.overhead), note]
}

fn totals(ledger: Ledger) -> Text {
  expenses = ledger.entries.sum(entry => entry.expense.amount)
  funded = ledger.accounts.sum(account => account.spent())
  unfunded = sum_of_pieces(ledger, piece => piece.payer is none)
  "Of {dollars(expenses)} in expenses, {dollars(funded)} is funded "
    + "and {dollars(unfunded)} is unfunded.\n"
}

fn cutoff_line(cutoff: Cutoff) -> Text {
  "As of {cutoff.day}, leaving out {dollars(cutoff.left_out)} in later expenses.\n"
}

fn fallback_line(ledger: Ledger, fallback: GrantId) -> Text {
  taken = sum_of_pieces(ledger, piece => piece.is_fallback(ledger.accounts))
  name = printf.replace_control_chars(ledger.accounts[fallback].grant.name)
  "{name} took {dollars(taken)} as the fallback.\n"
}

fn sum_of_pieces(ledger: Ledger, is_counted: fn(Piece) -> Bool) -> Usd {
  ledger.entries.sum(entry => entry.pieces.filter(is_counted).sum(piece => piece.amount))
}

fn balances(accounts: [Account], has_dates: Bool, day: Date?) -> Text {
  var rows: List<List<Text>> = [
    ["Grant", "Award", "Spent", "Overhead", "Balance", "Largest expense", "If exempt"],
  ]
  for account in accounts {
    rows.push([
      account.grant.name,
      format_amount(account.grant.award),
      format_amount(account.spent()),
      format_amount(account.overhead),
      format_amount(account.balance()),
      format_amount(account.largest_expense()),
      if account.largest_exempt_expense() is some(largest) { format_amount(largest) } else { "-" },
    ])
  }

  if has_dates {
    rows[0].push("Status")
    for at, account in accounts { rows[at + 1].push(status(account.grant, day)) }
  }

  "BALANCES\n" + format_table(rows, [:left, :right, :right, :right, :right, :right, :right])
}

fn status(grant: Grant, day: Date?) -> Text {
  match grant.phase_on(day) {
    :not_started(start) => "starts {start}"
    :ended(end) => "ended {end}"
    :running => if grant.period.end is some(end) { "ends {end}" } else { "open" }
  }
}

fn closings(accounts: [Account], day: Date?) -> Text {
  lines = accounts.map(account => {
    var line = "{account.grant.name}: {closing_advice(account)}"
    if account.grant.phase_on(day) is :ended(end) and account.balance() > 0 {
      line.add(" Only costs dated up to {end} count.")
    }

    printf.replace_control_chars(line)
  })

  "TO CLOSE AT ZERO\n{lines.join("\n")}\n"
}

fn closing_advice(account: Account) -> Text {
  match closing.plan(account) {
    :closed => "already at zero."
    :exact(expense, overhead) => "{spend(expense, overhead)}."
    :with_exempt(expense, overhead, category, rest) => {
      exempt = "{dollars(rest)} on {Str(category)}, which is exempt"
      if expense == 0 { "spend {exempt}." } else { "{spend(expense, overhead)}, and {exempt}." }
    }
    :with_lower_cap(expense, cap, waived) => {
      "rounding skips zero. Spend {dollars(expense)}, if the sponsor waives {dollars(waived)} "
        + "by capping overhead at {dollars(cap)}."
    }
  }
}

fn spend(expense: Amount, overhead: Amount) -> Text {
  "spend {dollars(expense)} (plus {dollars(overhead)} overhead)"
}

fn dollars(amount: Usd) -> Text { "${format_amount(amount)}" }

// Lines up the columns. A row with a very long cell is laid out alone, so that the other rows
// aren't all padded to its width.
fn format_table(take rows: List<List<Text>>, alignments: [unicode.Align]) -> Text {
  var long_rows = Map<Int, List<Text>>()
  for at in 0..rows.size {
    if rows[at].any(cell => cell.char_count() > max_aligned_chars) {
      long_rows[at] = replace(edit rows[at], [])
    }
  }

  aligned = unicode.format_table(rows, alignments)
  if long_rows.is_empty() { return aligned }

  var text = ""
  for at, line in aligned.lines() {
    text.add(
      if long_rows.get(at) is some(row) {
        unicode.format_table([row], alignments)
      } else {
        "{line}\n"
      }
    )
  }

  text
}
