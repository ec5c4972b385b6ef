// The grants' periods and the expenses' dates, and what happens when there are none.
import server/scenarios { CommandResult, run_command, write_file }
import ../main { categories_warning, refusal, with_tool, write_rows }
import ../samples { expenses_file, expenses_headings, grants_file, grants_headings }

const dates_warning = "penny-planner: dates were not used; give the grants columns start and end\n"

pub const dated_grants = """
  Sloan,1100,10%,direct,,equipment,alcohol,NASA; Gifts,2025-01-01,2025-12-31
  NASA,550,10%,direct,,,,Sloan; Gifts,2026-01-01,2026-12-31
  Gifts,200,0%,direct,,,,,,
  """

pub const dated_expenses = """
  2026-11-30,November pay,salary,600,NASA
  2026-01-01,Hosting,services,100,Sloan 50%; NASA 50%
  2025-12-31,December pay,salary,400,Sloan 50%; NASA 50%
  2026-01-01,Drinks,alcohol,20,Sloan
  2024-12-31,Deposit,services,30,Sloan
  """

// These are on both sides of where the periods in `dated_grants` start and end.
pub const days: [Str; 5] = ["2024-12-31", "2025-01-01", "2025-12-31", "2026-01-01", "2027-01-01"]
pub type DayIndex = Int where 0 <= it < 5

pub data DatedExpense { day: DayIndex, dollars: u8, is_alcohol: Bool, is_shared: Bool }

fn DatedExpense.row(self) -> Text {
  category = if @is_alcohol { "alcohol" } else { "salary" }
  split = if @is_shared { "Sloan 50%; NASA 50%" } else { "Sloan" }
  "{days[@day]},x,{category},{Int(@dollars) * 3}.01,{split}\n"
}

pub fn run_dated(expenses: [DatedExpense], options: Str = "") -> CommandResult {
  write_rows(dated_grants, expenses.map(expense => expense.row()).join(""), has_dates: true)
  outcome = run_command("grants.csv expenses.csv {options}")
  expect outcome.exit_code == 0
  outcome
}

test "each grant is kept to its dates" with scenarios {
  with_tool(() => {
    write_rows(dated_grants, dated_expenses, has_dates: true)
    stdout = """
      CHARGES
      Date        Expense       Category  Amount  Paid by    Piece  Overhead  Note
      2024-12-31  Deposit       services   30.00  Gifts      30.00      0.00  before Sloan starts
      2025-12-31  December pay  salary    400.00  Sloan     200.00     20.00
                                                  Sloan     200.00     20.00  before NASA starts
      2026-01-01  Hosting       services  100.00  NASA       50.00      5.00
                                                  NASA       50.00      5.00  after Sloan ended
      2026-01-01  Drinks        alcohol    20.00  NASA       20.00      2.00  forbidden on Sloan
      2026-11-30  November pay  salary    600.00  NASA      380.00     38.00
                                                  Gifts     170.00      0.00  excess from NASA
                                                  UNFUNDED   50.00            excess from NASA

      Of $1,150.00 in expenses, $1,100.00 is funded and $50.00 is unfunded.

      BALANCES
      Grant     Award   Spent  Overhead  Balance  Largest expense  If exempt  Status
      Sloan  1,100.00  400.00     40.00   660.00           600.00     660.00  ended 2025-12-31
      NASA     550.00  500.00     50.00     0.00             0.00          -  ends 2026-12-31
      Gifts    200.00  200.00      0.00     0.00             0.00          -  open

      TO CLOSE AT ZERO
      Sloan: spend $600.00 (plus $60.00 overhead). Only costs dated up to 2025-12-31 count.
      NASA: already at zero.
      Gifts: already at zero.

      """
    expect run_command("grants.csv expenses.csv")
      == CommandResult { stdout, stderr: categories_warning }
  })
}

test "expenses are charged and printed by date, and those of one day in the file's order"
    with scenarios {
  with_tool(() => {
    write_rows(
      "A,10,0%,direct,,,,,,",
      "2026-01-02,Late,pay,4,A\n1969-12-31,Zip,pay,6,A\n2025-12-31,Free,pay,0,A\n1969-12-31,Air,pay,5,A",
      has_dates: true,
    )
    expect run_command("grants.csv expenses.csv").stdout.starts_with("""
      CHARGES
      Date        Expense  Category  Amount  Paid by   Piece  Overhead  Note
      1969-12-31  Zip      pay         6.00  A          6.00      0.00
      1969-12-31  Air      pay         5.00  A          4.00      0.00
                                             UNFUNDED   1.00            excess from A
      2025-12-31  Free     pay         0.00
      2026-01-02  Late     pay         4.00  UNFUNDED   4.00            excess from A

      """)
  })
}

test "moving rows past rows of other days never changes the report" (
  expenses: List<DatedExpense>,
  swaps: List<u8>,
) with scenarios {
  var moved = copy expenses
  for swap in swaps {
    at = Int(swap) % max(moved.size, 1)
    if at > 0 and moved[at - 1].day != moved[at].day { moved.swap(at - 1, at) }
  }

  with_tool(() => {
    outcome = run_dated(expenses)
    expect run_dated(moved) == outcome
    expect run_dated(expenses.sorted_by(expense => -expense.day)) == outcome
  })
}

test "a grant that ends before it starts is refused" with scenarios {
  with_tool(() => {
    write_rows("Sloan,1100,10%,direct,,,,,2026-01-01,2025-12-31", "", has_dates: true)
    expect run_command("grants.csv expenses.csv")
      == refusal("grants.csv:2: end: 2025-12-31 is before the start, 2026-01-01")
  })
}

test "grants with periods need expenses with a date column" with scenarios {
  with_tool(() => {
    write_file("grants.csv", grants_file(dated_grants, has_dates: true))
    write_file("expenses.csv", expenses_file("Pay,salary,10,Sloan\n"))
    expect run_command("grants.csv expenses.csv") == refusal(
      `expenses.csv:1: there's no "date" column. The headings have to include: `
        + "expense, category, amount, split, date"
    )
  })
}

test "mistakes are found in the file's order, whatever the dates" with scenarios {
  with_tool(() => {
    write_rows(
      dated_grants,
      "2026-06-30,Pay,salary,1,NIH\n2025-06-30,Pay,salary,1,NSF",
      has_dates: true,
    )
    expect run_command("grants.csv expenses.csv")
      == refusal(`expenses.csv:2: split: there's no grant called "NIH"`)
  })
}

test "without periods, dates are ignored, with a warning" with scenarios {
  with_tool(() => {
    write_rows("Sloan,1100,10%,direct,,,,", "")
    write_file(
      "expenses.csv",
      expenses_file(
        "3/4/2026,Pay,salary,100,Sloan\n1/2/2026,Taxi,travel,20,Sloan\n",
        has_dates: true,
      ),
    )
    stdout = """
      CHARGES
      Expense  Category  Amount  Paid by   Piece  Overhead  Note
      Pay      salary    100.00  Sloan    100.00     10.00
      Taxi     travel     20.00  Sloan     20.00      2.00

      Of $120.00 in expenses, $120.00 is funded and $0.00 is unfunded.

      BALANCES
      Grant     Award   Spent  Overhead  Balance  Largest expense  If exempt
      Sloan  1,100.00  120.00     12.00   968.00           880.00          -

      TO CLOSE AT ZERO
      Sloan: spend $880.00 (plus $88.00 overhead).

      """
    expect run_command("grants.csv expenses.csv") == CommandResult { stdout, stderr: dates_warning }
  })
}

test "the warning about dates comes last, even with no rows, and only after a report"
    with scenarios {
  with_tool(() => {
    write_rows("Sloan,1100,10%,direct,,,alcohol,", "")
    write_file("expenses.csv", "{expenses_headings},{each("date", " DATE", "date,date")}\n")
    expect run_command("grants.csv expenses.csv").stderr == "{categories_warning}{dates_warning}"
    write_file("expenses.csv", expenses_file("2026-01-02,Pay,salary,1,NIH\n", has_dates: true))
    expect run_command("grants.csv expenses.csv")
      == refusal(`expenses.csv:2: split: there's no grant called "NIH"`)
  })
}

test "a period under other headings stops the run, so that an ended grant can't pay"
    with scenarios {
  with_tool(() => {
    write_file(
      "grants.csv",
      """
        {grants_headings},Start date,End date
        Sloan,1000,10%,direct,,,,,2026-01-01,2026-06-30
        """,
    )
    write_file(
      "expenses.csv",
      "Expense date,{expenses_headings}\n2026-12-01,Pay,salary,100,Sloan\n",
    )
    expect run_command("grants.csv expenses.csv") == refusal(
      `grants.csv:1: "Start date" looks like a heading for the grant's period. `
        + `Call the columns "start" and "end", or rename this one if it isn't for the period`
    )
  })
}

test "a heading that has start or end only inside a word is ignored" with scenarios {
  with_tool(() => {
    write_file(
      "grants.csv",
      """
        {grants_headings},Vendor,Spend to date
        Sloan,1000,10%,direct,,,,,Acme,0
        """,
    )
    write_file("expenses.csv", expenses_file("Pay,salary,100,Sloan\n"))
    stdout = """
      CHARGES
      Expense  Category  Amount  Paid by   Piece  Overhead  Note
      Pay      salary    100.00  Sloan    100.00     10.00

      Of $100.00 in expenses, $100.00 is funded and $0.00 is unfunded.

      BALANCES
      Grant     Award   Spent  Overhead  Balance  Largest expense  If exempt
      Sloan  1,000.00  100.00     10.00   890.00           809.09          -

      TO CLOSE AT ZERO
      Sloan: spend $809.09 (plus $80.91 overhead).

      """
    expect run_command("grants.csv expenses.csv") == CommandResult { stdout }
  })
}

test "grants that are separated by semicolons are told which headings to include" with scenarios {
  with_tool(() => {
    with_commas = grants_file("Sloan,1100,10%,direct,,,,,,", has_dates: true)
    write_file("grants.csv", with_commas.replace(",", ";"))
    write_file("expenses.csv", expenses_file("", has_dates: true))
    expect run_command("grants.csv expenses.csv") == refusal(
      `grants.csv:1: there's no "grant" column. The headings have to include: `
        + "grant, award, rate, basis, cap, exempt, forbidden, backups"
    )
  })
}
