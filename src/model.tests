// Compares the planner with a slow model that spends one cent at a time. The model is written from
// the rules in SPEC.md and NOTES.md, and shares no arithmetic with the code.
import ./input
import ./ledger

// Amounts are a few cents, so that grants often run out and rounding always matters.
type Cents = Int where 0 <= it <= 60
type Percent = Int where 0 <= it <= 99
type Fund = a | b | c
type Kind = pay | food | tools

data Rules {
  award: Cents,
  percent: Percent,
  is_on_total: Bool,
  cap: Cents?,
  exempt: Kind?,
  forbidden: Kind?,
  backups: [Fund?; 2],
}

// The two cuts divide 100% among the three funds.
data Bill { kind: Kind, cents: Cents, cuts: [Percent; 2] }

fn Bill.percents(self) -> [Int; 3] {
  low = min(@cuts[0], @cuts[1])
  high = max(@cuts[0], @cuts[1])
  [low, high - low, 100 - high]
}

fn Rules.backups_of(self, fund: Fund) -> List<Fund> {
  @backups.filter_map(backup => backup).filter(backup => backup != fund)
}

data Pot { rules: Rules, base: Int = 0, exempt: Int = 0 }

// Raises the overhead for as long as another half cent is within the agreed percentage.
fn Pot.overhead(self) -> Int {
  var kept = 0
  while @rules.cap != kept {
    half_cents_kept = 2 * kept + 1
    half_cents_charged_on = 2 * @base + if @rules.is_on_total { half_cents_kept } else { 0 }
    if half_cents_kept * 100 > half_cents_charged_on * @rules.percent { break }
    kept += 1
  }

  kept
}

fn Pot.balance(self) -> Int { @rules.award - @base - @exempt - @overhead() }

// Returns how many of the cents were paid.
fn Pot.pay(edit self, kind: Kind, cents: Int) -> Int {
  if @rules.forbidden == kind { return 0 }
  for paid in 0..cents {
    var next = copy self
    if @rules.exempt == kind { next.exempt += 1 } else { next.base += 1 }
    if next.balance() < 0 { return paid }
    self = next
  }

  cents
}

fn Pot.largest_expense(self) -> Int {
  var more = 0
  while (Pot { ..self, base: @base + more + 1 }).balance() >= 0 { more += 1 }
  more
}

// Each odd cent goes to the share that's furthest below its exact amount, or the first of those.
fn shares_of(bill: Bill) -> List<Int> {
  percents = bill.percents()
  var shares = percents.map(percent => bill.cents * percent / 100)
  while shares.sum() < bill.cents {
    shortfalls = List.filled_by(3, at => bill.cents * percents[at] - shares[at] * 100)
    shares[shortfalls.find_max_by(shortfall => shortfall) else panic("there are three")] += 1
  }

  shares
}

// Returns each piece as (agreed fund, payer, cents).
fn settle(edit pots: [Pot], bill: Bill) -> List<(Int, Int?, Int)> {
  var pieces = List<(Int, Int?, Int)>(), owed = shares_of(bill)
  for at in 0..3 {
    paid = pots[at].pay(bill.kind, owed[at])
    pieces.push((at, at, paid))
    owed[at] -= paid
  }

  for at, fund in Fund.all {
    for backup in pots[at].rules.backups_of(fund) {
      paid = pots[Int(backup)].pay(bill.kind, owed[at])
      pieces.push((at, Int(backup), paid))
      owed[at] -= paid
    }

    pieces.push((at, none, owed[at]))
  }

  pieces.filter(piece => piece.2 > 0)
}

fn dollars(cents: Int) -> Text { "0.{cents.zero_pad(2)}" }

fn grants_csv(all_rules: [Rules]) -> Text {
  var text = "grant,award,rate,basis,cap,exempt,forbidden,backups\n"
  for at, rules in all_rules {
    fund = Fund.all[at]
    basis = if rules.is_on_total { "total" } else { "direct" }
    cap = rules.cap.map(cents => dollars(cents)) else ""
    text.add("{fund.name},{dollars(rules.award)},{rules.percent}%,{basis},{cap},")
    text.add("{rules.exempt?.name else ""},{rules.forbidden?.name else ""},")
    text.add(rules.backups_of(fund).map(backup => backup.name).join(";") + "\n")
  }

  text
}

fn expenses_csv(bills: [Bill]) -> Text {
  var text = "expense,category,amount,split\n"
  for bill in bills {
    [a, b, c] = bill.percents()
    text.add("bill,{bill.kind.name.upper_ascii()},{dollars(bill.cents)},a {a}%; b {b}%; c {c}%\n")
  }

  text
}

test "the ledger matches a model that spends a cent at a time" (
  rules: [Rules; 3],
  bills: List<Bill>,
) {
  grants = input.read_grants(grants_csv(rules))
  actual = ledger.charge_all(grants, input.read_expenses(expenses_csv(bills), grants))

  var pots = rules.map(each_rules => Pot { rules: each_rules })
  expect actual.entries.size == bills.size
  for at, bill in bills {
    pieces: List<(Int, Int?, Int)> =
      actual.entries[at].pieces.map(piece => (piece.agreed, piece.payer, piece.amount.units))
    expect pieces == settle(edit pots, bill)
  }

  for at, account in actual.accounts {
    expect account.overhead.units == pots[at].overhead()
    expect account.balance().units == pots[at].balance()
    expect account.largest_expense().units == pots[at].largest_expense()
  }
}
