import ./dates { Period }
import ./overhead { Terms }

fn grant_of(award: Amount, percent: Int = 0) -> Grant {
  Grant { name: "", award, terms: Terms { rate: percent * 10_000 } }
}

// `percents` has each grant's share, by the grant's position.
fn expense_of(amount: Amount, percents: [Int], category: Category = "salary") -> Expense {
  shares =
    List.filled_by(percents.size, grant => Share { grant, portion: percents[grant] * 10_000 })
  Expense { description: "", category, amount, split: shares }
}

fn pieces_of(grants: [Grant], expense: Expense, fallback: GrantId? = none) -> List<Piece> {
  charge_all(Funding { grants, has_dates: expense.date is not none, fallback }, [
    expense,
  ]).entries[0].pieces
}

fn day(text: Str) -> Date {
  dates.parse_date(text) else panic("the tests' dates are real")
}

fn in_2025(grant: Grant) -> Grant {
  Grant { ..grant, period: Period { start: day("2025-01-01"), end: day("2025-12-31") } }
}

test "each grant pays its share, with its own overhead" {
  expect pieces_of([grant_of(1000, 10), grant_of(1000, 20)], expense_of(500, [60, 40])) == [
    Piece { agreed: 0, payer: 0, amount: 300, overhead: 30 },
    Piece { agreed: 1, payer: 1, amount: 200, overhead: 40 },
  ]
}

test "an odd cent goes to the share that lost the most, or else the first" {
  grants = [grant_of(10), grant_of(10)]
  expect pieces_of(grants, expense_of(1.01, [30, 70])).map(piece => piece.amount) == [0.30, 0.71]
  expect pieces_of(grants, expense_of(1.01, [50, 50])).map(piece => piece.amount) == [0.51, 0.50]
}

test "what a grant can't bear is unfunded" {
  expect pieces_of([grant_of(110, 10)], expense_of(150, [100])) == [
    Piece { agreed: 0, payer: 0, amount: 100, overhead: 10 },
    Piece { agreed: 0, payer: none, amount: 50 },
  ]
}

test "earlier expenses are paid first" {
  ledger =
    charge_all(Funding { grants: [grant_of(100)] }, [expense_of(100, [100]), expense_of(5, [100])])
  expect ledger.accounts[0].balance() == 0
  expect ledger.entries[1].pieces == [Piece { agreed: 0, payer: none, amount: 5 }]
}

test "an expense of nothing has no pieces" {
  expect pieces_of([grant_of(100)], expense_of(0, [100])).is_empty()
}

test "excess goes to the backups in order, and bears their overhead" {
  grants = [Grant { ..grant_of(110, 10), backups: [2, 1] }, grant_of(1000, 20), grant_of(30)]
  expect pieces_of(grants, expense_of(200, [100])) == [
    Piece { agreed: 0, payer: 0, amount: 100, overhead: 10 },
    Piece { agreed: 0, payer: 2, amount: 30 },
    Piece { agreed: 0, payer: 1, amount: 70, overhead: 14 },
  ]
}

test "a forbidden share goes to the first backup that allows it" {
  dry = Grant { ..grant_of(100), forbidden: ["alcohol"] }
  grants = [Grant { ..dry, backups: [1, 2] }, dry, grant_of(100)]
  expect pieces_of(grants, expense_of(40, [100], "alcohol"))
    == [Piece { agreed: 0, payer: 2, amount: 40 }]
}

test "a backup's own backups aren't used, so a cycle is harmless" {
  grants = [
    Grant { ..grant_of(10), backups: [1] },
    Grant { ..grant_of(10), backups: [0, 2] },
    grant_of(100),
  ]
  expect pieces_of(grants, expense_of(50, [100])) == [
    Piece { agreed: 0, payer: 0, amount: 10 },
    Piece { agreed: 0, payer: 1, amount: 10 },
    Piece { agreed: 0, payer: none, amount: 30 },
  ]
}

test "a backup pays its own share before it takes any excess" {
  grants = [Grant { ..grant_of(0), backups: [1] }, grant_of(60)]
  expect pieces_of(grants, expense_of(100, [50, 50])) == [
    Piece { agreed: 1, payer: 1, amount: 50 },
    Piece { agreed: 0, payer: 1, amount: 10 },
    Piece { agreed: 0, payer: none, amount: 40 },
  ]
}

test "a grant with a share of 0% gets no odd cent, even if it's listed first" {
  grants = [grant_of(10), grant_of(10), grant_of(10)]
  expect pieces_of(grants, expense_of(0.01, [0, 50, 50]))
    == [Piece { agreed: 1, payer: 1, amount: 0.01 }]
}

test "two excesses that share a backup reach it in the split's order" {
  grants = [
    Grant { ..grant_of(0), backups: [2, 3] },
    Grant { ..grant_of(0), backups: [2] },
    grant_of(60),
    grant_of(100),
  ]
  expect pieces_of(grants, expense_of(100, [50, 50])) == [
    Piece { agreed: 0, payer: 2, amount: 50 },
    Piece { agreed: 1, payer: 2, amount: 10 },
    Piece { agreed: 1, payer: none, amount: 40 },
  ]
}

test "what's unfunded in one category leaves the last cent for an exempt one" {
  grant = Grant { ..grant_of(110.05, 10), exempt: ["books"] }
  ledger =
    charge_all(Funding { grants: [grant] }, [expense_of(101, [100]), expense_of(1, [100], "books")])
  expect ledger.entries.map(entry => entry.pieces) == [
    [
      Piece { agreed: 0, payer: 0, amount: 100.04, overhead: 10 },
      Piece { agreed: 0, payer: none, amount: 0.96 },
    ],
    [Piece { agreed: 0, payer: 0, amount: 0.01 }, Piece { agreed: 0, payer: none, amount: 0.99 }],
  ]
}

test "a grant pays from its first day to its last, and on no other" {
  (date, is_paid) =
    each(("2024-12-31", false), ("2025-01-01", true), ("2025-12-31", true), ("2026-01-01", false))
  expect pieces_of([in_2025(grant_of(100))], Expense { ..expense_of(5, [100]), date: day(date) })
    == [Piece { agreed: 0, payer: if is_paid { 0 } else { none }, amount: 5 }]
}

test "a share outside its grant's period goes to a backup that's running, and no other share grows" {
  open = grant_of(1000)
  grants = [Grant { ..in_2025(open), backups: [2, 3] }, open, in_2025(open), open]
  date = day(each("1900-01-01", "2026-11-30", "9999-12-31"))
  expect pieces_of(grants, Expense { ..expense_of(100, [60, 40]), date })
    == [Piece { agreed: 1, payer: 1, amount: 40 }, Piece { agreed: 0, payer: 3, amount: 60 }]
}

test "the fallback takes what the grant and its backups leave, and bears its own overhead" {
  grants = [grant_of(1000, 5), Grant { ..grant_of(110, 10), backups: [2] }, grant_of(30)]
  expect pieces_of(grants, expense_of(200, [0, 100]), fallback: 0) == [
    Piece { agreed: 1, payer: 1, amount: 100, overhead: 10 },
    Piece { agreed: 1, payer: 2, amount: 30 },
    Piece { agreed: 1, payer: 0, amount: 70, overhead: 3.50 },
  ]
}

test "what the fallback can't afford is unfunded, and its own backups aren't used" {
  grants = [grant_of(0), Grant { ..grant_of(33, 10), backups: [2] }, grant_of(100)]
  expect pieces_of(grants, expense_of(50, [100]), fallback: 1) == [
    Piece { agreed: 0, payer: 1, amount: 30, overhead: 3 },
    Piece { agreed: 0, payer: none, amount: 20 },
  ]
}

test "the fallback pays nothing that it forbids, or that's outside its period" {
  (category, date, is_paid) = each(
    ("salary", "2025-01-01", true),
    ("salary", "2025-12-31", true),
    ("alcohol", "2025-06-30", false),
    ("salary", "2024-12-31", false),
    ("salary", "2026-01-01", false),
  )
  grants = [in_2025(grant_of(0)), in_2025(Grant { ..grant_of(100), forbidden: ["alcohol"] })]
  expense = Expense { ..expense_of(5, [100], Category(category)), date: day(date) }
  expect pieces_of(grants, expense, fallback: 1)
    == [Piece { agreed: 0, payer: if is_paid { 1 } else { none }, amount: 5 }]
}

test "the fallback pays its own share first, and then picks up in the split's order" {
  grants = [grant_of(0), Grant { ..grant_of(0), backups: [2] }, grant_of(70)]
  expect pieces_of(grants, expense_of(100, [40, 40, 20]), fallback: 2) == [
    Piece { agreed: 2, payer: 2, amount: 20 },
    Piece { agreed: 0, payer: 2, amount: 40 },
    Piece { agreed: 1, payer: 2, amount: 10 },
    Piece { agreed: 1, payer: none, amount: 30 },
  ]
}

test "a fallback that has the share, or is listed as a backup, pays as it would anyway" {
  grants = [Grant { ..grant_of(10), backups: [1, 2] }, grant_of(10), grant_of(10)]
  expense = expense_of(each(5, 15, 25, 35), [100])
  expect pieces_of(grants, expense, fallback: each(0, 1, 2)) == pieces_of(grants, expense)
}
