import ./names
import ./samples { report_of }

test "every piece is shown, with the reason if it left its agreed grant" {
  text = report_of(
    "A,110,10%,direct,,,wine,B\nB,100,20%,total,,books,,",
    "Party,wine,40,A\nPay,salary,200,A\nFree,salary,0,B",
  )
  expect text == """
    CHARGES
    Expense  Category  Amount  Paid by    Piece  Overhead  Note
    Party    wine       40.00  B          40.00     10.00  forbidden on A
    Pay      salary    200.00  A         100.00     10.00
                               B          40.00     10.00  excess from A
                               UNFUNDED   60.00            excess from A
    Free     salary      0.00

    Of $240.00 in expenses, $180.00 is funded and $60.00 is unfunded.

    BALANCES
    Grant   Award   Spent  Overhead  Balance  Largest expense  If exempt
    A      110.00  100.00     10.00     0.00             0.00          -
    B      100.00   80.00     20.00     0.00             0.00       0.00

    TO CLOSE AT ZERO
    A: already at zero.
    B: already at zero.

    """
}

test "every piece of a share outside its period says so, unless the category is forbidden" {
  (date, category, note) = each(
    ("2024-12-31", "pay", "before A starts"),
    ("2026-01-01", "pay", "after A ended"),
    ("2025-06-30", "pay", "excess from A"),
    ("2024-12-31", "wine", "forbidden on A"),
    ("2026-01-01", "wine", "forbidden on A"),
  )
  grants = "A,0,0%,direct,,,wine,B,2025-01-01,2025-12-31\nB,1,0%,direct,,,,,,"
  lines = report_of(grants, "{date},x,{category},3,A", has_dates: true).lines()
  expect names.tidy(lines[2]).ends_with("B 1.00 0.00 {note}")
  expect names.tidy(lines[3]) == "UNFUNDED 2.00 {note}"
}

test "only what the fallback picks up is marked and added up, and what it leaves is unfunded" {
  text = report_of(
    "A,0,0%,direct,,,wine,\nB,0,0%,direct,,,,Fund\nFund,2200,10%,direct,,,,",
    "Party,wine,40,A 50%; B 25%; Fund 25%\nPay,salary,2000,A",
    fallback: 2,
  )
  expect text.starts_with("""
    CHARGES
    Expense  Category    Amount  Paid by      Piece  Overhead  Note
    Party    wine         40.00  Fund         10.00      1.00
                                 Fund         20.00      2.00  forbidden on A (fallback)
                                 Fund         10.00      1.00  excess from B
    Pay      salary    2,000.00  Fund      1,960.00    196.00  excess from A (fallback)
                                 UNFUNDED     40.00            excess from A

    Of $2,040.00 in expenses, $2,000.00 is funded and $40.00 is unfunded.
    Fund took $1,980.00 as the fallback.

    BALANCES
    """)
}

test "the fallback has its line even if there are no expenses" {
  expect report_of("A,1,0%,direct,,,,", "", fallback: 0)
    .contains("is unfunded.\nA took $0.00 as the fallback.\n\nBALANCES")
}

test "a grant's status is for the latest expense's day, if there is one" {
  (expenses, expected) = each(
    ("", ["ends 2025-12-31", "open", "ends 2025-12-31"]),
    ("2024-12-31,x,pay,0,A", ["starts 2025-01-01", "starts 2025-01-01", "ends 2025-12-31"]),
    ("2025-01-01,x,pay,0,A", ["ends 2025-12-31", "open", "ends 2025-12-31"]),
    ("2025-12-31,x,pay,0,A", ["ends 2025-12-31", "open", "ends 2025-12-31"]),
    (
      "2024-12-31,x,pay,0,A\n2026-01-01,x,pay,0,A",
      ["ended 2025-12-31", "open", "ended 2025-12-31"],
    ),
  )
  grants = "A,1,0%,direct,,,,,2025-01-01,2025-12-31\nB,1,0%,direct,,,,,2025-01-01,\n"
    + "C,1,0%,direct,,,,,,2025-12-31"
  sections = report_of(grants, expenses, has_dates: true).split_text("\n\n").list()
  expect sections[2].lines()[1].ends_with("If exempt  Status")
  for at, line in sections[2].lines()[2..] { expect line.ends_with("-  {expected[at]}") }
}

test "each way to close a grant is spelled out" {
  text = report_of(
    "A,1100,10%,direct,,,,\nB,110.05,10%,direct,,books,,\nC,110.05,10%,direct,,,,\nD,0.01,50%,direct,,books,,",
    "",
  )
  expect text == """
    CHARGES
    There are no expenses.

    Of $0.00 in expenses, $0.00 is funded and $0.00 is unfunded.

    BALANCES
    Grant     Award  Spent  Overhead   Balance  Largest expense  If exempt
    A      1,100.00   0.00      0.00  1,100.00         1,000.00          -
    B        110.05   0.00      0.00    110.05           100.04     110.05
    C        110.05   0.00      0.00    110.05           100.04          -
    D          0.01   0.00      0.00      0.01             0.00       0.01

    TO CLOSE AT ZERO
    A: spend $1,000.00 (plus $100.00 overhead).
    B: spend $100.04 (plus $10.00 overhead), and $0.01 on books, which is exempt.
    C: rounding skips zero. Spend $100.05, if the sponsor waives $0.01 by capping overhead at $10.00.
    D: spend $0.01 on books, which is exempt.

    """
}

test "lowering the cap as advised lets a grant take the cent that it had turned down" {
  expenses = "Pay,salary,200,A"
  expect report_of("A,110.05,10%,direct,,,,", expenses).ends_with(
    "A: rounding skips zero. Spend $0.01, if the sponsor waives $0.01 by capping overhead at $10.00.\n"
  )
  expect report_of("A,110.05,10%,direct,10.00,,,", expenses).ends_with("A: already at zero.\n")
}

test "a grant that has ended keeps its plan, with the last day that counts unless it's at zero" {
  grants = [
    "A,1100,10%,direct,,", "B,110.05,10%,direct,,books", "C,110.05,10%,direct,,", "D,0,0%,direct,,",
  ]
    .map(row => "{row},,,2025-01-01,2025-12-31\n")
    .join("")
  (date, more) = each(
    ("2024-12-31", ""),
    ("2025-12-31", ""),
    ("2026-01-01", " Only costs dated up to 2025-12-31 count."),
  )
  expect report_of(grants, "{date},x,pay,0,A", has_dates: true).ends_with("""
    A: spend $1,000.00 (plus $100.00 overhead).{more}
    B: spend $100.04 (plus $10.00 overhead), and $0.01 on books, which is exempt.{more}
    C: rounding skips zero. Spend $100.05, if the sponsor waives $0.01 by capping overhead at $10.00.{more}
    D: already at zero.

    """)
}

test "a name can't send control codes to the terminal" {
  text =
    report_of("A\u{1b}[2J,1,0%,direct,,,,", "\u{1b}x,\u{1b}y,2,A\u{1b}[2J", fallback: each(none, 0))
  expect not text.contains("\u{1b}")
}

test "one long description doesn't make every other row as long" {
  expenses = "{"word ".repeat(4000)},salary,1,A\n" + "Pay,salary,1,A\n".repeat(100)
  expect report_of("A,1000,0%,direct,,,,", expenses).size < 30_000
}

test "a long text in any cell is shown whole, and adds nothing to the lines that don't show it" {
  grants = "GRANT,1,0%,direct,,,,BACKUP\nBACKUP,1,0%,direct,,,,\nA,9,0%,direct,,,,"
  expenses = "Pen,office,1,A\nDESCRIPTION,CATEGORY,3,GRANT\nInk,office,1,A"
  cell = each("GRANT", "BACKUP", "DESCRIPTION", "CATEGORY")
  letter = each("q", "酒")
  (long, longer) = (letter.repeat(500), letter.repeat(1000))
  reports =
    [long, longer].map(text => report_of(grants.replace(cell, text), expenses.replace(cell, text)))
  expect reports[1].contains(longer) and reports[1].replace(longer, long) == reports[0]

  // Apart from its spacing, it's the report that a short text gives.
  short = report_of(grants.replace(cell, letter), expenses.replace(cell, letter))
  expect reports[0].replace(long, letter).lines().map(line => names.tidy(line))
    == short.lines().map(line => names.tidy(line))
}
