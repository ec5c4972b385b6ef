// Compares the planner with a slow model that spends one cent at a time. The model is written from
// the rules in SPEC.md and NOTES.md, and shares no arithmetic with the code.
import ./dates
import ./ledger
import ./samples

// Amounts are a few cents, so that grants often run out and rounding always matters.
type Cents = Int where 0 <= it <= 60
type Fund = a | b | c | d | e
type Kind = pay | food | tools

// A percentage with its four decimal places. The parts are drawn separately, since one number of
// millionths would nearly always be tiny.
data Percent { units: Units, places: Places }
type Units = Int where 0 <= it <= 99
type Places = Int where 0 <= it <= 9999

const million = 1_000_000

fn Percent.millionths(self) -> Int { @units * 10_000 + @places }

// A day in January 2026. There are few, so that they often tie or fall on the edge of a period.
type Day = Int where 1 <= it <= 6

data Rules {
  award: Cents,
  rate: Percent,
  is_on_total: Bool,
  cap: Cents?,
  exempt: [Kind?; 2],
  forbidden: [Kind?; 2],
  backups: [Fund?; 3],
  first_day: Day?,
  length: Day?,
}

fn Rules.last_day(self) -> Int? { (@first_day else 1) + (try @length) - 1 }

fn Rules.is_running_on(self, day: Day) -> Bool {
  (@first_day else day) <= day <= (@last_day() else day)
}

fn Rules.backups_of(self, fund: Fund) -> List<Fund> {
  @backups.filter_map(backup => backup).filter(backup => backup != fund)
}

// A split among any of the funds, in any order. Each fund after the first adds a cut in the 100%.
data Agreement { first: Fund, others: [(Fund, Percent)?; 4] }

// Returns each fund with its share, in millionths.
fn Agreement.shares(self) -> List<(Fund, Int)> {
  var funds: List<Fund> = [@first], cuts: List<Int> = [0, million]
  for (fund, cut) in @others.filter_map(other => other) {
    if funds.has(fund) { continue }
    funds.push(fund)
    cuts.push(cut.millionths())
  }

  cuts.sort()
  List.filled_by(funds.size, at => (funds[at], cuts[at + 1] - cuts[at]))
}

data Bill { kind: Kind, cents: Cents, agreement: Agreement, day: Day }

data Pot { rules: Rules, base: Int = 0, exempt: Int = 0 }

// Raises the overhead for as long as another half cent is within the agreed percentage.
fn Pot.overhead(self) -> Int {
  var kept = 0
  while @rules.cap != kept {
    half_cents_kept = 2 * kept + 1
    half_cents_charged_on = 2 * @base + if @rules.is_on_total { half_cents_kept } else { 0 }
    if half_cents_kept * million > half_cents_charged_on * @rules.rate.millionths() { break }
    kept += 1
  }

  kept
}

fn Pot.balance(self) -> Int { @rules.award - @base - @exempt - @overhead() }

// Returns how many of the cents were paid.
fn Pot.pay(edit self, kind: Kind, cents: Int) -> Int {
  if @rules.forbidden.has(kind) { return 0 }
  for paid in 0..cents {
    var next = copy self
    if @rules.exempt.has(kind) { next.exempt += 1 } else { next.base += 1 }
    if next.balance() < 0 { return paid }
    self = next
  }

  cents
}

fn Pot.largest_expense(self) -> Int {
  var more = 0
  while (Pot { ..self, base: @base + more + 1 }).balance() >= 0 { more += 1 }
  more
}

fn Pot.largest_exempt_expense(self) -> Int? {
  kind =
    try Kind.all.first_where(kind => @rules.exempt.has(kind) and not @rules.forbidden.has(kind))
  var trial = copy self
  trial.pay(kind, @rules.award + 1)
}

// Each odd cent goes to the share that's furthest below its exact amount, or the first of those.
fn divide(cents: Int, agreement: Agreement) -> List<Int> {
  exact = agreement.shares().map(((_, millionths)) => i128(cents) * millionths)
  var parts = exact.map(part => Int(part / million))
  while parts.sum() < cents {
    shortfalls = List.filled_by(parts.size, at => exact[at] - i128(parts[at]) * million)
    parts[shortfalls.find_max_by(shortfall => shortfall) else panic("a split has a share")] += 1
  }

  parts
}

data Line { agreed: Int, payer: Int?, cents: Int, overhead: Int = 0, is_marked: Bool = false }

fn pay_line(edit pots: [Pot], bill: Bill, agreed: Fund, payer: Fund, edit owed: Int) -> Line {
  edit pot = pots[Int(payer)]
  kept = pot.overhead()
  cents = if pot.rules.is_running_on(bill.day) { pot.pay(bill.kind, owed) } else { 0 }
  owed -= cents
  Line { agreed: Int(agreed), payer: Int(payer), cents, overhead: pot.overhead() - kept }
}

fn settle(edit pots: [Pot], bill: Bill, fallback: Fund?) -> List<Line> {
  funds = bill.agreement.shares().map(((fund, _)) => fund)
  var lines = List<Line>(), owed = divide(bill.cents, bill.agreement)
  for at, fund in funds {
    lines.push(pay_line(edit pots, bill, fund, fund, edit owed[at]))
  }

  for at, fund in funds {
    for backup in pots[Int(fund)].rules.backups_of(fund) {
      lines.push(pay_line(edit pots, bill, fund, backup, edit owed[at]))
    }

    if fallback is some(general) {
      lines.push(Line {
        ..pay_line(edit pots, bill, fund, general, edit owed[at]),
        is_marked: true,
      })
    }

    lines.push(Line { agreed: Int(fund), payer: none, cents: owed[at] })
  }

  lines.filter(line => line.cents > 0)
}

fn lines_of(books: ledger.Ledger, at: Size) -> List<Line> {
  books.entries[at].pieces.map(piece => Line {
    agreed: piece.agreed,
    payer: piece.payer,
    cents: piece.amount.units,
    overhead: piece.overhead.units,
    is_marked: piece.is_fallback(books.accounts),
  })
}

fn dollars(cents: Int) -> Text { "{cents / 100}.{(cents % 100).zero_pad(2)}" }

fn percentage(millionths: Int) -> Text {
  "{millionths / 10_000}.{(millionths % 10_000).zero_pad(4)}%"
}

fn kinds_cell(kinds: [Kind?]) -> Text { kinds.filter_map(kind => kind?.name).join(";") }

fn date_cell(day: Int?) -> Text {
  if day is some(number) { "2026-01-{number.zero_pad(2)}" } else { "" }
}

fn grant_row(fund: Fund, rules: Rules, has_dates: Bool) -> Text {
  basis = if rules.is_on_total { "total" } else { "direct" }
  cap = rules.cap.map(cents => dollars(cents)) else ""
  backups = rules.backups_of(fund).map(backup => backup.name).join(";")
  period = if has_dates {
    ",{date_cell(rules.first_day)},{date_cell(rules.last_day())}"
  } else {
    ""
  }

  "{fund.name},{dollars(rules.award)},{percentage(rules.rate.millionths())},{basis},{cap},"
    + "{kinds_cell(rules.exempt)},{kinds_cell(rules.forbidden)},{backups}{period}\n"
}

fn expense_row(kind: Kind, cents: Int, agreement: Agreement) -> Text {
  shares = agreement.shares().map(((fund, millionths)) => "{fund.name} {percentage(millionths)}")
  "bill,{kind.name.upper_ascii()},{dollars(cents)},{shares.join("; ")}\n"
}

// What the program makes of the rules and the bills, once they're written out as files.
fn actual_ledger(
  rules: [Rules],
  bills: [Bill],
  fallback: Fund?,
  has_dates: Bool = false,
  as_of: Day? = none,
) -> ledger.Ledger {
  grant_rows = Fund.all.map(fund => grant_row(fund, rules[Int(fund)], has_dates))
  expense_rows = bills.map(bill => {
    date = if has_dates { "{date_cell(bill.day)}," } else { "" }
    "{date}{expense_row(bill.kind, bill.cents, bill.agreement)}"
  })

  samples.ledger_of(
    grant_rows.join(""),
    expense_rows.join(""),
    has_dates,
    dates.parse_date(date_cell(as_of)),
    fallback.map(fund => Int(fund)),
  )
}

fn expect_as_modeled(actual: ledger.Ledger, rules: [Rules], bills: [Bill], fallback: Fund?) {
  var pots = rules.map(each_rules => Pot { rules: each_rules })
  expect actual.entries.size == bills.size
  for at, bill in bills {
    expect lines_of(actual, at) == settle(edit pots, bill, fallback)
  }

  for at, account in actual.accounts {
    expect account.overhead.units == pots[at].overhead()
    expect account.balance().units == pots[at].balance()
    expect account.largest_expense().units == pots[at].largest_expense()
    expect account.largest_exempt_expense()?.units == pots[at].largest_exempt_expense()
  }
}

test "the ledger matches a model that spends a cent at a time" (
  rules: [Rules; 5],
  bills: List<Bill>,
  general: Fund,
) {
  fallback = each(none, general)
  undated = rules.map(own => Rules { ..own, first_day: none, length: none })
  expect_as_modeled(actual_ledger(rules, bills, fallback), undated, bills, fallback)
}

test "with dates, it matches the model as that goes through the calendar" (
  rules: [Rules; 5],
  bills: List<Bill>,
  as_of: Day?,
  general: Fund,
) {
  fallback = each(none, general)
  var by_day = List<Bill>()
  for day in 1..=(as_of else 6) { by_day.append(bills.filter(bill => bill.day == day)) }
  actual = actual_ledger(rules, bills, fallback, has_dates: true, as_of: as_of)
  expect_as_modeled(actual, rules, by_day, fallback)
}

type AnyCents = Int where it >= 0

// The grants have nothing, so each share is one unfunded piece.
test "an expense of any size is divided as the model divides it" (
  drawn: AnyCents,
  agreement: Agreement,
) {
  cents = each(drawn, drawn % 10_000_000, Int.max_value() - drawn)
  grant_rows = Fund.all.map(fund => "{fund.name},0,0%,direct,,,,\n").join("")
  actual = samples.ledger_of(grant_rows, expense_row(:pay, cents, agreement))

  shares = agreement.shares()
  parts = divide(cents, agreement)
  expected = List.filled_by(shares.size, at => {
    Line { agreed: Int(shares[at].0), payer: none, cents: parts[at] }
  })

  expect lines_of(actual, 0) == expected.filter(line => line.cents > 0)
}
