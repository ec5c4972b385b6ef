// The option --as-of.
import server/scenarios { CommandResult, run_command, write_file }
import ../main { categories_warning, example_categories, refusal, with_list, with_tool, write_rows }
import ../samples { expenses_file, expenses_headings, grants_file }
import ./periods { DatedExpense, DayIndex, dated_expenses, dated_grants, days, run_dated }

const with_as_of = "grants.csv expenses.csv --as-of"
const expected_date = "expected a real date from 1900 on, written like 2026-03-31"

// The rows of CHARGES, without their padding, which goes by the widest cell that's shown.
fn charges_in(report: Str) -> List<Text> {
  report.cut_text("\n\n").0.lines()[2..].map(line => line.words().list().join(" "))
}

test "--as-of shows the books at the end of its day" with scenarios {
  with_tool(() => {
    write_rows(dated_grants, dated_expenses, has_dates: true)
    stdout = """
      CHARGES
      Date        Expense       Category  Amount  Paid by   Piece  Overhead  Note
      2024-12-31  Deposit       services   30.00  Gifts     30.00      0.00  before Sloan starts
      2025-12-31  December pay  salary    400.00  Sloan    200.00     20.00
                                                  Sloan    200.00     20.00  before NASA starts

      Of $430.00 in expenses, $430.00 is funded and $0.00 is unfunded.
      As of 2025-12-31, leaving out $720.00 in later expenses.

      BALANCES
      Grant     Award   Spent  Overhead  Balance  Largest expense  If exempt  Status
      Sloan  1,100.00  400.00     40.00   660.00           600.00     660.00  ends 2025-12-31
      NASA     550.00    0.00      0.00   550.00           500.00          -  starts 2026-01-01
      Gifts    200.00   30.00      0.00   170.00           170.00          -  open

      TO CLOSE AT ZERO
      Sloan: spend $600.00 (plus $60.00 overhead).
      NASA: spend $500.00 (plus $50.00 overhead).
      Gifts: spend $170.00 (plus $0.00 overhead).

      """
    expect run_command("{with_as_of} 2025-12-31")
      == CommandResult { stdout, stderr: categories_warning }
  })
}

test "--as-of says what it left out, even if that's nothing" with scenarios {
  with_tool(() => {
    write_file(
      "grants.csv",
      grants_file("Sprint,110,10%,direct,,,,,2024-02-29,2024-02-29\n", has_dates: true),
    )
    write_file(
      "expenses.csv",
      """
        {expenses_headings},date
        Taxi,travel,5,Sprint,2024-03-01
        Room,venue,80,Sprint,2024-02-29
        Lunch,meals,30,Sprint,2024-02-29
        """,
    )
    stdout = """
      CHARGES
      Date        Expense  Category  Amount  Paid by   Piece  Overhead  Note
      2024-02-29  Room     venue      80.00  Sprint    80.00      8.00
      2024-02-29  Lunch    meals      30.00  Sprint    20.00      2.00
                                             UNFUNDED  10.00            excess from Sprint
      2024-03-01  Taxi     travel      5.00  UNFUNDED   5.00            after Sprint ended

      Of $115.00 in expenses, $100.00 is funded and $15.00 is unfunded.
      As of 2024-06-30, leaving out $0.00 in later expenses.

      BALANCES
      Grant    Award   Spent  Overhead  Balance  Largest expense  If exempt  Status
      Sprint  110.00  100.00     10.00     0.00             0.00          -  ended 2024-02-29

      TO CLOSE AT ZERO
      Sprint: already at zero.

      """
    expect run_command("{with_as_of} 2024-06-30") == CommandResult { stdout }
  })
}

test "--as-of gives the report its day, even before the first expense" with scenarios {
  with_tool(() => {
    write_rows(dated_grants, dated_expenses, has_dates: true)
    report = run_command("{with_as_of} 1900-01-01").stdout
    expect report.starts_with("""
      CHARGES
      There are no expenses.

      Of $0.00 in expenses, $0.00 is funded and $0.00 is unfunded.
      As of 1900-01-01, leaving out $1,150.00 in later expenses.

      """)
    expect report.contains("starts 2025-01-01")
  })
}

test "--as-of may leave out every expense, and the grants still have a status" with scenarios {
  with_tool(() => {
    write_rows("Sloan,1100,10%,direct,,,,,,", "2026-04-01,Pay,salary,100,Sloan", has_dates: true)
    stdout = """
      CHARGES
      There are no expenses.

      Of $0.00 in expenses, $0.00 is funded and $0.00 is unfunded.
      As of 2026-03-31, leaving out $100.00 in later expenses.

      BALANCES
      Grant     Award  Spent  Overhead   Balance  Largest expense  If exempt  Status
      Sloan  1,100.00   0.00      0.00  1,100.00         1,000.00          -  open

      TO CLOSE AT ZERO
      Sloan: spend $1,000.00 (plus $100.00 overhead).

      """
    expect run_command("{with_as_of} 2026-03-31") == CommandResult { stdout }
  })
}

test "--as-of shows the charges up to its day, and changes none of them" (
  expenses: List<DatedExpense>,
  day: DayIndex,
) with scenarios {
  with_tool(() => {
    in_full = charges_in(run_dated(expenses).stdout)
    first_later = in_full.find_where(row => days[day + 1..].any(later => row.starts_with(later)))
    expect charges_in(run_dated(expenses, "--as-of {days[day]}").stdout)
      == in_full[..first_later else in_full.size]
  })
}

test "an expense that --as-of leaves out is still checked" with scenarios {
  (row, message) = each(
    ("2026-02-29,Pay,salary,10,NASA", "date: {expected_date}, but found \"2026-02-29\""),
    ("2026-02-28,Pay,sallary,10,NASA", `category: "sallary" isn't on the list of categories`),
    ("2026-02-28,Pay,salary,10,NIH", `split: there's no grant called "NIH"`),
  )
  with_tool(() => {
    write_file("list.csv", example_categories)
    write_rows(dated_grants, "2025-06-30,Pay,salary,10,Sloan\n{row}\n", has_dates: true)
    expect run_command("{with_list} --as-of 2025-12-31") == refusal("expenses.csv:3: {message}")
  })
}

test "--as-of is refused if its date is bad" with scenarios {
  date = each("2026-02-29", "1899-12-31", "3/31/2026", "2026-3-31", "")
  with_tool(() => {
    write_rows(dated_grants, dated_expenses, has_dates: true)
    expect run_command("{with_as_of}={date}")
      == refusal("--as-of: {expected_date}, but found \"{date}\"")
  })
}

test "--as-of is refused if the grants have no periods" with scenarios {
  with_tool(() => {
    write_rows("Sloan,1100,10%,direct,,,,", "")
    write_file("expenses.csv", expenses_file("2026-01-02,Pay,salary,100,Sloan\n", has_dates: true))
    expect run_command("{with_as_of} 2026-03-31")
      == refusal("--as-of needs dates; give the grants columns start and end")
  })
}
