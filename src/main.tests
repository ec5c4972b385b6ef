// These tests run the real main on a simulated machine. Those in command/ do too, a subject to a
// file, with the helpers that are here.
import server/scenarios { CommandResult, run_command, start_command, write_file }
import ./command/fallback { grants_with_gifts }
import ./command/periods { dated_grants }
import ./samples { expenses_file, expenses_headings, grants_file, grants_headings }

const example_grants: [u8] = embed "../example/grants.csv"
const example_expenses: [u8] = embed "../example/expenses.csv"
pub const example_categories: [u8] = embed "../example/categories.csv"
const example_report: [u8] = embed "../example/report.txt"

pub const with_list = "grants.csv expenses.csv --categories list.csv"

pub const categories_warning =
  "penny-planner: category names were not checked; list them with --categories FILE\n"

pub fn with_tool(scene: fn()) {
  files = [("grants.csv", example_grants), ("expenses.csv", example_expenses)]
  scenarios.run(main, autostart: false, files: files, scene)
}

pub fn refusal(message: Str) -> CommandResult {
  CommandResult { exit_code: 2, stderr: "penny-planner: {message}\n" }
}

pub fn write_rows(grant_rows: Str, expense_rows: Str, has_dates: Bool = false) {
  write_file("grants.csv", grants_file(grant_rows, has_dates))
  write_file("expenses.csv", expenses_file(expense_rows, has_dates))
}

test "the example" with scenarios {
  with_tool(() => {
    write_file("list.csv", example_categories)
    stdout = example_report.utf8_lossy()
    expect run_command(with_list) == CommandResult { stdout }
    expect run_command("grants.csv expenses.csv")
      == CommandResult { stdout, stderr: categories_warning }
  })
}

test "a mistake names its file and line, and no report is printed" with scenarios {
  with_tool(() => {
    write_file(
      "bad.csv",
      expenses_file("2026-03-31,Pen,office,1,CZI\n2026-03-31,Ink,office,2,NIH\n", has_dates: true),
    )
    expect run_command("grants.csv bad.csv")
      == refusal(`bad.csv:3: split: there's no grant called "NIH"`)
    expect run_command("expenses.csv grants.csv") == refusal(
      `expenses.csv:1: there's no "grant" column. The headings have to include: `
        + "grant, award, rate, basis, cap, exempt, forbidden, backups"
    )
  })
}

test "a file that can't be read is refused" with scenarios {
  with_tool(() => {
    expect run_command("grants.csv x") == refusal("x: no such file or folder")
    write_file("latin1.csv", [u8(0xe9)])
    expect run_command("latin1.csv expenses.csv") == refusal("latin1.csv: it isn't UTF-8 text")
  })
}

test "both files are required" with scenarios {
  with_tool(() => {
    expect run_command("grants.csv").exit_code == 2
    expect run_command("--help").stdout.contains("GRANTS EXPENSES")
  })
}

test "a reader that goes away ends the tool with 141" with scenarios {
  with_tool(() => {
    process = start_command("grants.csv expenses.csv")
    process.close_output()
    expect process.wait_for_exit(1m) == 141
  })
}

test "an amount, an award or a cap with a third decimal place is refused" with scenarios {
  (grant, expense, place, found) = each(
    (
      "Sloan,1100,10%,direct,,,alcohol,",
      "Pay,salary,1.200,Sloan",
      "expenses.csv:2: amount",
      "1.200",
    ),
    ("Sloan,20.000,10%,direct,,,,", "Pay,salary,10,Sloan", "grants.csv:2: award", "20.000"),
    ("Sloan,1100,10%,direct,1.500,,,", "Pay,salary,10,Sloan", "grants.csv:2: cap", "1.500"),
  )
  with_tool(() => {
    write_rows(grant, expense)
    expect run_command("grants.csv expenses.csv") == refusal(
      "{place}: expected an amount such as 1,200.50, in whole cents and not negative, "
        + "but found \"{found}\""
    )
  })
}

test "an accent or a prime for an apostrophe doesn't get past a ban" with scenarios {
  with_tool(() => {
    write_rows(
      "Sloan,1000,10%,direct,,,children's events; café,",
      """
        Fair,children´s events,100,Sloan
        Show,Children`s events,20,Sloan
        Camp,children′s events,30,Sloan
        Tea,cafe,10,Sloan
        """,
    )
    stdout = """
      CHARGES
      Expense  Category           Amount  Paid by    Piece  Overhead  Note
      Fair     children's events  100.00  UNFUNDED  100.00            forbidden on Sloan
      Show     children's events   20.00  UNFUNDED   20.00            forbidden on Sloan
      Camp     children's events   30.00  UNFUNDED   30.00            forbidden on Sloan
      Tea      cafe                10.00  Sloan      10.00      1.00

      Of $160.00 in expenses, $10.00 is funded and $150.00 is unfunded.

      BALANCES
      Grant     Award  Spent  Overhead  Balance  Largest expense  If exempt
      Sloan  1,000.00  10.00      1.00   989.00           899.09          -

      TO CLOSE AT ZERO
      Sloan: spend $899.09 (plus $89.91 overhead).

      """
    expect run_command("grants.csv expenses.csv")
      == CommandResult { stdout, stderr: categories_warning }
  })
}

test "any option is refused if it's repeated, even with the same value" with scenarios {
  options = [("--categories", "list.csv"), ("--as-of", "2026-06-30"), ("--fallback", "Donations")]
  once = options.map(((name, value)) => "{name} {value}").join(" ")
  (name, value) = each(options)
  again = "{name}{each(" ", "=")}{value}"
  with_tool(() => {
    write_file("list.csv", example_categories)
    expect run_command("grants.csv expenses.csv {once}").exit_code == 0
    expect run_command(
      each("{again} grants.csv expenses.csv {once}", "grants.csv expenses.csv {once} {again}")
    ) == refusal("{name} was given twice (see --help)")
  })
}

test "blank rows are skipped in all three files, even above the headings" with scenarios {
  with_tool(() => {
    write_file(
      "grants.csv",
      ",,,,,,,,,\n{grants_headings},start,end\n \nSloan,1000,10%,direct,,,,,2026-01-01,2026-06-30\n",
    )
    write_file(
      "expenses.csv",
      ",,,,\n\ndate,{expenses_headings}\n2026-03-01,Pay,salary,100,Sloan\n,,\n"
        + "2026-12-01,Trip,travel,50,Sloan\n \n",
    )
    write_file("list.csv", ",\ncategory,notes\nsalary,\n \ntravel,\n")
    stdout = """
      CHARGES
      Date        Expense  Category  Amount  Paid by    Piece  Overhead  Note
      2026-03-01  Pay      salary    100.00  Sloan     100.00     10.00
      2026-12-01  Trip     travel     50.00  UNFUNDED   50.00            after Sloan ended

      Of $150.00 in expenses, $100.00 is funded and $50.00 is unfunded.

      BALANCES
      Grant     Award   Spent  Overhead  Balance  Largest expense  If exempt  Status
      Sloan  1,000.00  100.00     10.00   890.00           809.09          -  ended 2026-06-30

      TO CLOSE AT ZERO
      Sloan: spend $809.09 (plus $80.91 overhead). Only costs dated up to 2026-06-30 count.

      """
    expect run_command(with_list) == CommandResult { stdout }
  })
}

test "a mistake's line counts the blank rows above it" with scenarios {
  with_tool(() => {
    write_file("grants.csv", grants_file("Sloan,1000,10%,direct,,,,\n"))
    write_file(
      "expenses.csv",
      ",,,\n{expenses_headings}\n \nPay,salary,100,Sloan\nTrip,travel,fifty,Sloan\n",
    )
    expect run_command("grants.csv expenses.csv") == refusal(
      "expenses.csv:5: amount: expected an amount such as 1,200.50, in whole cents and not "
        + `negative, but found "fifty"`
    )

    write_file(
      "grants.csv",
      """
        ,,,,,,,,
        {grants_headings},EndDate
        Sloan,1000,10%,direct,,,,,2026-06-30
        """,
    )
    write_file("expenses.csv", expenses_file("Pay,salary,100,Sloan\n"))
    expect run_command("grants.csv expenses.csv") == refusal(
      `grants.csv:2: "EndDate" looks like a heading for the grant's period. `
        + `Call the columns "start" and "end", or rename this one if it isn't for the period`
    )
  })
}

table BlankCell | typed: Str {
  empty         | ""
  space         | " "
  spaces        | "  \t"
  no_break      | "\u{a0}"
  quoted        | `" "`
}

data BlankRow { place: u8, cells: List<BlankCell>, ends_in_cr: Bool }

fn with_blank_rows(file: Str, blanks: [BlankRow]) -> Text {
  var lines = file.lines().map(line => Text(line))
  for blank in blanks {
    row = blank.cells.map(cell => cell.typed).join(",")
    lines.insert(
      Int(blank.place) % (lines.size + 1),
      if blank.ends_in_cr { "{row}\r" } else { row },
    )
  }

  "{lines.join("\n")}\n"
}

test "blank rows of any width, anywhere in any file, change neither the report nor its warnings" (
  in_grants: List<BlankRow>,
  in_expenses: List<BlankRow>,
  in_list: List<BlankRow>,
) with scenarios {
  grants = each(grants_file(dated_grants, has_dates: true), grants_file(grants_with_gifts))
  expenses = expenses_file(
    "2026-01-01,Wine,alcohol,20,Sloan\n2025-06-30,Pay,salary,9,Gifts",
    has_dates: true,
  )
  list = "category,notes\nsalary,\nalcohol,never\nequipment,"
  with_tool(() => {
    write_file("grants.csv", grants)
    write_file("expenses.csv", expenses)
    write_file("list.csv", list)
    outcome = run_command(with_list)
    expect outcome.exit_code == 0

    write_file("grants.csv", with_blank_rows(grants, in_grants))
    write_file("expenses.csv", with_blank_rows(expenses, in_expenses))
    write_file("list.csv", with_blank_rows(list, in_list))
    expect run_command(with_list) == outcome
  })
}

test "blank rows change nothing about a mistake but its line" (blanks: List<BlankRow>)
    with scenarios {
  // Each of these has its mistake on its last line.
  (name, file) = each(
    ("list.csv", "category,notes"),
    ("list.csv", "name,notes"),
    ("list.csv", "category,amount,split"),
    ("list.csv", "category,notes\nsalary,\n,travel"),
    ("grants.csv", grants_file("", has_dates: true)),
    ("grants.csv", "{grants_headings},End date"),
    ("expenses.csv", expenses_file("2026-03-31,Pay,salary,1,CZI\nshort", has_dates: true)),
  )
  padded = with_blank_rows(file, blanks)
  last = padded.lines().find(file.lines()[file.lines().size - 1]) else panic("no line is removed")
  with_tool(() => {
    write_file("list.csv", example_categories)
    write_file(name, file)
    plain = run_command(with_list)
    place = "{name}:{file.lines().size}:"
    expect plain.exit_code == 2 and plain.stderr.contains(place)

    write_file(name, padded)
    expect run_command(with_list)
      == CommandResult { ..plain, stderr: plain.stderr.replace(place, "{name}:{last + 1}:") }
  })
}
