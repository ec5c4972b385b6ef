// These tests run the real main on a simulated machine. Those in command/ do too, a subject to a
// file, with the helpers that are here.
import server/scenarios { CommandResult, run_command, start_command, write_file }
import ./samples { expenses_file, grants_file }

const example_grants: [u8] = embed "../example/grants.csv"
const example_expenses: [u8] = embed "../example/expenses.csv"
pub const example_categories: [u8] = embed "../example/categories.csv"
const example_report: [u8] = embed "../example/report.txt"

pub const with_list = "grants.csv expenses.csv --categories list.csv"

pub const categories_warning =
  "penny-planner: category names were not checked; list them with --categories FILE\n"

pub fn with_tool(scene: fn()) {
  files = [("grants.csv", example_grants), ("expenses.csv", example_expenses)]
  scenarios.run(main, autostart: false, files: files, scene)
}

pub fn refusal(message: Str) -> CommandResult {
  CommandResult { exit_code: 2, stderr: "penny-planner: {message}\n" }
}

pub fn write_rows(grant_rows: Str, expense_rows: Str, has_dates: Bool = false) {
  write_file("grants.csv", grants_file(grant_rows, has_dates))
  write_file("expenses.csv", expenses_file(expense_rows, has_dates))
}

test "the example" with scenarios {
  with_tool(() => {
    write_file("list.csv", example_categories)
    stdout = example_report.utf8_lossy()
    expect run_command(with_list) == CommandResult { stdout }
    expect run_command("grants.csv expenses.csv")
      == CommandResult { stdout, stderr: categories_warning }
  })
}

test "both files are required" with scenarios {
  with_tool(() => {
    expect run_command("grants.csv").exit_code == 2
    expect run_command("--help").stdout.contains("GRANTS EXPENSES")
  })
}

test "any option is refused if it's repeated, even with the same value" with scenarios {
  options = [("--categories", "list.csv"), ("--as-of", "2026-06-30"), ("--fallback", "Donations")]
  once = options.map(((name, value)) => "{name} {value}").join(" ")
  (name, value) = each(options)
  again = "{name}{each(" ", "=")}{value}"
  with_tool(() => {
    write_file("list.csv", example_categories)
    expect run_command("grants.csv expenses.csv {once}").exit_code == 0
    expect run_command(
      each("{again} grants.csv expenses.csv {once}", "grants.csv expenses.csv {once} {again}")
    ) == refusal("{name} was given twice (see --help)")
  })
}

test "a file that can't be read is refused" with scenarios {
  with_tool(() => {
    expect run_command("grants.csv x") == refusal("x: no such file or folder")
    write_file("latin1.csv", [u8(0xe9)])
    expect run_command("latin1.csv expenses.csv") == refusal("latin1.csv: it isn't UTF-8 text")
  })
}

test "a mistake names its file and line, and no report is printed" with scenarios {
  with_tool(() => {
    write_file(
      "bad.csv",
      expenses_file("2026-03-31,Pen,office,1,CZI\n2026-03-31,Ink,office,2,NIH\n", has_dates: true),
    )
    expect run_command("grants.csv bad.csv")
      == refusal(`bad.csv:3: split: there's no grant called "NIH"`)
    expect run_command("expenses.csv grants.csv") == refusal(
      `expenses.csv:1: there's no "grant" column. The headings have to include: `
        + "grant, award, rate, basis, cap, exempt, forbidden, backups"
    )
  })
}

test "an amount, an award or a cap with a third decimal place is refused" with scenarios {
  (grant, expense, place, found) = each(
    (
      "Sloan,1100,10%,direct,,,alcohol,",
      "Pay,salary,1.200,Sloan",
      "expenses.csv:2: amount",
      "1.200",
    ),
    ("Sloan,20.000,10%,direct,,,,", "Pay,salary,10,Sloan", "grants.csv:2: award", "20.000"),
    ("Sloan,1100,10%,direct,1.500,,,", "Pay,salary,10,Sloan", "grants.csv:2: cap", "1.500"),
  )
  with_tool(() => {
    write_rows(grant, expense)
    expect run_command("grants.csv expenses.csv") == refusal(
      "{place}: expected an amount such as 1,200.50, in whole cents and not negative, "
        + "but found \"{found}\""
    )
  })
}

test "an accent or a prime for an apostrophe doesn't get past a ban" with scenarios {
  with_tool(() => {
    write_rows(
      "Sloan,1000,10%,direct,,,children's events; café,",
      """
        Fair,children´s events,100,Sloan
        Show,Children`s events,20,Sloan
        Camp,children′s events,30,Sloan
        Tea,cafe,10,Sloan
        """,
    )
    stdout = """
      CHARGES
      Expense  Category           Amount  Paid by    Piece  Overhead  Note
      Fair     children's events  100.00  UNFUNDED  100.00            forbidden on Sloan
      Show     children's events   20.00  UNFUNDED   20.00            forbidden on Sloan
      Camp     children's events   30.00  UNFUNDED   30.00            forbidden on Sloan
      Tea      cafe                10.00  Sloan      10.00      1.00

      Of $160.00 in expenses, $10.00 is funded and $150.00 is unfunded.

      BALANCES
      Grant     Award  Spent  Overhead  Balance  Largest expense  If exempt
      Sloan  1,000.00  10.00      1.00   989.00           899.09          -

      TO CLOSE AT ZERO
      Sloan: spend $899.09 (plus $89.91 overhead).

      """
    expect run_command("grants.csv expenses.csv")
      == CommandResult { stdout, stderr: categories_warning }
  })
}

test "a reader that goes away ends the tool with 141" with scenarios {
  with_tool(() => {
    process = start_command("grants.csv expenses.csv")
    process.close_output()
    expect process.wait_for_exit(1m) == 141
  })
}
