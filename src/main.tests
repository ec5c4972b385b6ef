// These tests run the real main on a simulated machine. Those in command/ do too, a subject to a
// file, with the helpers that are here.
import server/scenarios { CommandResult, run_command, start_command, write_file }
import ./samples { expenses_file, grants_file }

const example_grants: [u8] = embed "../example/grants.csv"
const example_expenses: [u8] = embed "../example/expenses.csv"
pub const example_categories: [u8] = embed "../example/categories.csv"
const example_report: [u8] = embed "../example/report.txt"

pub const with_list = "grants.csv expenses.csv --categories list.csv"

pub const categories_warning =
  "penny-planner: category names were not checked; list them with --categories FILE\n"

const three_grants = "A,100,0%,direct,,,,\nB,100,0%,direct,,,,\nC,100,0%,direct,,,,"

pub fn with_tool(scene: fn()) {
  files = [("grants.csv", example_grants), ("expenses.csv", example_expenses)]
  scenarios.run(main, autostart: false, files: files, scene)
}

pub fn refusal(message: Str) -> CommandResult {
  CommandResult { exit_code: 2, stderr: "penny-planner: {message}\n" }
}

pub fn write_rows(grant_rows: Str, expense_rows: Str, has_dates: Bool = false) {
  write_file("grants.csv", grants_file(grant_rows, has_dates))
  write_file("expenses.csv", expenses_file(expense_rows, has_dates))
}

test "the example" with scenarios {
  with_tool(() => {
    write_file("list.csv", example_categories)
    stdout = example_report.utf8_lossy()
    expect run_command(with_list) == CommandResult { stdout }
    expect run_command("grants.csv expenses.csv")
      == CommandResult { stdout, stderr: categories_warning }
  })
}

test "odd cents, a cap and both bases, with overhead rounded on the running total" with scenarios {
  with_tool(() => {
    write_rows(
      "Sloan,1000,10%,direct,25,,,\nCZI,1000,15%,total,,,,\nNASA,1000,10%,direct,,,,",
      """
        Pay,salary,1000.01,CZI 25%; Sloan 50%; NASA 25%
        Pens,office,0.09,NASA 50%; Sloan 50%
        Ink,office,0.05,NASA
        Samples,office,0,CZI
        """,
    )
    stdout = """
      CHARGES
      Expense  Category    Amount  Paid by   Piece  Overhead  Note
      Pay      salary    1,000.01  CZI      250.00     44.12
                                   Sloan    500.01     25.00
                                   NASA     250.00     25.00
      Pens     office        0.09  NASA       0.05      0.01
                                   Sloan      0.04      0.00
      Ink      office        0.05  NASA       0.05      0.00
      Samples  office        0.00

      Of $1,000.15 in expenses, $1,000.15 is funded and $0.00 is unfunded.

      BALANCES
      Grant     Award   Spent  Overhead  Balance  Largest expense  If exempt
      Sloan  1,000.00  500.05     25.00   474.95           474.95          -
      CZI    1,000.00  250.00     44.12   705.88           600.00          -
      NASA   1,000.00  250.10     25.01   724.89           658.99          -

      TO CLOSE AT ZERO
      Sloan: spend $474.95 (plus $0.00 overhead).
      CZI: spend $600.00 (plus $105.88 overhead).
      NASA: spend $658.99 (plus $65.90 overhead).

      """
    expect run_command("grants.csv expenses.csv") == CommandResult { stdout }
  })
}

test "excesses move in the split's order, even if another order would fund more" with scenarios {
  with_tool(() => {
    write_rows(
      "A,0,0%,direct,,,,X; Y\nB,0,0%,direct,,,,X\nX,70,0%,direct,,,,Y\nY,50,0%,direct,,,,",
      "Pay,salary,100,A 40%; B 40%; X 20%",
    )
    stdout = """
      CHARGES
      Expense  Category  Amount  Paid by   Piece  Overhead  Note
      Pay      salary    100.00  X         20.00      0.00
                                 X         40.00      0.00  excess from A
                                 X         10.00      0.00  excess from B
                                 UNFUNDED  30.00            excess from B

      Of $100.00 in expenses, $70.00 is funded and $30.00 is unfunded.

      BALANCES
      Grant  Award  Spent  Overhead  Balance  Largest expense  If exempt
      A       0.00   0.00      0.00     0.00             0.00          -
      B       0.00   0.00      0.00     0.00             0.00          -
      X      70.00  70.00      0.00     0.00             0.00          -
      Y      50.00   0.00      0.00    50.00            50.00          -

      TO CLOSE AT ZERO
      A: already at zero.
      B: already at zero.
      X: already at zero.
      Y: spend $50.00 (plus $0.00 overhead).

      """
    expect run_command("grants.csv expenses.csv") == CommandResult { stdout }
  })
}

test "a closing plan uses the first exempt category that is allowed, or else a cap" with scenarios {
  with_tool(() => {
    write_rows(
      """
        A,1100,10%,direct,,,,
        B,110.05,10%,direct,,wine; books; tools,wine,
        C,110.05,10%,direct,,wine,wine,
        D,110.05,10%,direct,10,,,
        """,
      "",
    )
    stdout = """
      CHARGES
      There are no expenses.

      Of $0.00 in expenses, $0.00 is funded and $0.00 is unfunded.

      BALANCES
      Grant     Award  Spent  Overhead   Balance  Largest expense  If exempt
      A      1,100.00   0.00      0.00  1,100.00         1,000.00          -
      B        110.05   0.00      0.00    110.05           100.04     110.05
      C        110.05   0.00      0.00    110.05           100.04          -
      D        110.05   0.00      0.00    110.05           100.05          -

      TO CLOSE AT ZERO
      A: spend $1,000.00 (plus $100.00 overhead).
      B: spend $100.04 (plus $10.00 overhead), and $0.01 on books, which is exempt.
      C: rounding skips zero. Spend $100.05, if the sponsor waives $0.01 by capping overhead at $10.00.
      D: spend $100.05 (plus $10.00 overhead).

      """
    expect run_command("grants.csv expenses.csv")
      == CommandResult { stdout, stderr: categories_warning }
  })
}

test "both files are required" with scenarios {
  with_tool(() => {
    expect run_command("grants.csv").exit_code == 2
    expect run_command("--help").stdout.contains("GRANTS EXPENSES")
  })
}

test "any option is refused if it's repeated, even with the same value" with scenarios {
  options = [("--categories", "list.csv"), ("--as-of", "2026-06-30"), ("--fallback", "Donations")]
  once = options.map(((name, value)) => "{name} {value}").join(" ")
  (name, value) = each(options)
  again = "{name}{each(" ", "=")}{value}"
  with_tool(() => {
    write_file("list.csv", example_categories)
    expect run_command("grants.csv expenses.csv {once}").exit_code == 0
    expect run_command(
      each("{again} grants.csv expenses.csv {once}", "grants.csv expenses.csv {once} {again}")
    ) == refusal("{name} was given twice (see --help)")
  })
}

test "a file that can't be read is refused" with scenarios {
  with_tool(() => {
    expect run_command("grants.csv x") == refusal("x: no such file or folder")
    write_file("latin1.csv", [u8(0xe9)])
    expect run_command("latin1.csv expenses.csv") == refusal("latin1.csv: it isn't UTF-8 text")
  })
}

test "a mistake names its file and line, and no report is printed" with scenarios {
  with_tool(() => {
    write_file(
      "bad.csv",
      expenses_file("2026-03-31,Pen,office,1,CZI\n2026-03-31,Ink,office,2,NIH\n", has_dates: true),
    )
    expect run_command("grants.csv bad.csv")
      == refusal(`bad.csv:3: split: there's no grant called "NIH"`)
    expect run_command("expenses.csv grants.csv") == refusal(
      `expenses.csv:1: there's no "grant" column. The headings have to include: `
        + "grant, award, rate, basis, cap, exempt, forbidden, backups"
    )
  })
}

test "a bad amount is reported before an earlier row's other mistake" with scenarios {
  with_tool(() => {
    write_rows(three_grants, "Pay,salary,30,NIH\nRefund,salary,-5,A")
    expect run_command("grants.csv expenses.csv") == refusal(
      "expenses.csv:3: amount: expected an amount such as 1,200.50, in whole cents and not "
        + `negative, but found "-5"`
    )
  })
}

test "thirds that fall short of 100% are refused" with scenarios {
  with_tool(() => {
    write_rows(three_grants, "Pay,salary,30,A 33.33%; B 33.33%; C 33.33%")
    expect run_command("grants.csv expenses.csv")
      == refusal("expenses.csv:2: split: the shares add up to 99.99%, not 100%")
  })
}

test "an amount, an award or a cap with a third decimal place is refused" with scenarios {
  (grant, expense, place, found) = each(
    (
      "Sloan,1100,10%,direct,,,alcohol,",
      "Pay,salary,1.200,Sloan",
      "expenses.csv:2: amount",
      "1.200",
    ),
    ("Sloan,20.000,10%,direct,,,,", "Pay,salary,10,Sloan", "grants.csv:2: award", "20.000"),
    ("Sloan,1100,10%,direct,1.500,,,", "Pay,salary,10,Sloan", "grants.csv:2: cap", "1.500"),
  )
  with_tool(() => {
    write_rows(grant, expense)
    expect run_command("grants.csv expenses.csv") == refusal(
      "{place}: expected an amount such as 1,200.50, in whole cents and not negative, "
        + "but found \"{found}\""
    )
  })
}

test "an accent or a prime for an apostrophe doesn't get past a ban" with scenarios {
  with_tool(() => {
    write_rows(
      "Sloan,1000,10%,direct,,,children's events; café,",
      """
        Fair,children´s events,100,Sloan
        Show,Children`s events,20,Sloan
        Camp,children′s events,30,Sloan
        Tea,cafe,10,Sloan
        """,
    )
    stdout = """
      CHARGES
      Expense  Category           Amount  Paid by    Piece  Overhead  Note
      Fair     children's events  100.00  UNFUNDED  100.00            forbidden on Sloan
      Show     children's events   20.00  UNFUNDED   20.00            forbidden on Sloan
      Camp     children's events   30.00  UNFUNDED   30.00            forbidden on Sloan
      Tea      cafe                10.00  Sloan      10.00      1.00

      Of $160.00 in expenses, $10.00 is funded and $150.00 is unfunded.

      BALANCES
      Grant     Award  Spent  Overhead  Balance  Largest expense  If exempt
      Sloan  1,000.00  10.00      1.00   989.00           899.09          -

      TO CLOSE AT ZERO
      Sloan: spend $899.09 (plus $89.91 overhead).

      """
    expect run_command("grants.csv expenses.csv")
      == CommandResult { stdout, stderr: categories_warning }
  })
}

test "a reader that goes away ends the tool with 141" with scenarios {
  with_tool(() => {
    process = start_command("grants.csv expenses.csv")
    process.close_output()
    expect process.wait_for_exit(1m) == 141
  })
}
