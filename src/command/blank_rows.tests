// Blank rows, in any of the three files.
import server/scenarios { CommandResult, run_command, write_file }
import ../main { example_categories, refusal, with_list, with_tool }
import ../samples { expenses_file, expenses_headings, grants_file, grants_headings }
import ./fallback { grants_with_gifts }
import ./periods { dated_grants }

table BlankCell | typed: Str {
  empty         | ""
  space         | " "
  spaces        | "  \t"
  no_break      | "\u{a0}"
  quoted        | `" "`
}

data BlankRow { place: u8, cells: List<BlankCell>, ends_in_cr: Bool }

fn with_blank_rows(file: Str, blanks: [BlankRow]) -> Text {
  var lines = file.lines().map(line => Text(line))
  for blank in blanks {
    row = blank.cells.map(cell => cell.typed).join(",")
    lines.insert(
      Int(blank.place) % (lines.size + 1),
      if blank.ends_in_cr { "{row}\r" } else { row },
    )
  }

  "{lines.join("\n")}\n"
}

test "blank rows are skipped in all three files, even above the headings" with scenarios {
  with_tool(() => {
    write_file(
      "grants.csv",
      ",,,,,,,,,\n{grants_headings},start,end\n \nSloan,1000,10%,direct,,,,,2026-01-01,2026-06-30\n",
    )
    write_file(
      "expenses.csv",
      ",,,,\n\ndate,{expenses_headings}\n2026-03-01,Pay,salary,100,Sloan\n,,\n"
        + "2026-12-01,Trip,travel,50,Sloan\n \n",
    )
    write_file("list.csv", ",\ncategory,notes\nsalary,\n \ntravel,\n")
    stdout = """
      CHARGES
      Date        Expense  Category  Amount  Paid by    Piece  Overhead  Note
      2026-03-01  Pay      salary    100.00  Sloan     100.00     10.00
      2026-12-01  Trip     travel     50.00  UNFUNDED   50.00            after Sloan ended

      Of $150.00 in expenses, $100.00 is funded and $50.00 is unfunded.

      BALANCES
      Grant     Award   Spent  Overhead  Balance  Largest expense  If exempt  Status
      Sloan  1,000.00  100.00     10.00   890.00           809.09          -  ended 2026-06-30

      TO CLOSE AT ZERO
      Sloan: spend $809.09 (plus $80.91 overhead). Only costs dated up to 2026-06-30 count.

      """
    expect run_command(with_list) == CommandResult { stdout }
  })
}

test "a mistake's line counts the blank rows above it" with scenarios {
  with_tool(() => {
    write_file("grants.csv", grants_file("Sloan,1000,10%,direct,,,,\n"))
    write_file(
      "expenses.csv",
      ",,,\n{expenses_headings}\n \nPay,salary,100,Sloan\nTrip,travel,fifty,Sloan\n",
    )
    expect run_command("grants.csv expenses.csv") == refusal(
      "expenses.csv:5: amount: expected an amount such as 1,200.50, in whole cents and not "
        + `negative, but found "fifty"`
    )

    write_file(
      "grants.csv",
      """
        ,,,,,,,,
        {grants_headings},EndDate
        Sloan,1000,10%,direct,,,,,2026-06-30
        """,
    )
    write_file("expenses.csv", expenses_file("Pay,salary,100,Sloan\n"))
    expect run_command("grants.csv expenses.csv") == refusal(
      `grants.csv:2: "EndDate" looks like a heading for the grant's period. `
        + `Call the columns "start" and "end", or rename this one if it isn't for the period`
    )
  })
}

test "blank rows of any width, anywhere in any file, change neither the report nor its warnings" (
  in_grants: List<BlankRow>,
  in_expenses: List<BlankRow>,
  in_list: List<BlankRow>,
) with scenarios {
  grants = each(grants_file(dated_grants, has_dates: true), grants_file(grants_with_gifts))
  expenses = expenses_file(
    "2026-01-01,Wine,alcohol,20,Sloan\n2025-06-30,Pay,salary,9,Gifts",
    has_dates: true,
  )
  list = "category,notes\nsalary,\nalcohol,never\nequipment,"
  with_tool(() => {
    write_file("grants.csv", grants)
    write_file("expenses.csv", expenses)
    write_file("list.csv", list)
    outcome = run_command(with_list)
    expect outcome.exit_code == 0

    write_file("grants.csv", with_blank_rows(grants, in_grants))
    write_file("expenses.csv", with_blank_rows(expenses, in_expenses))
    write_file("list.csv", with_blank_rows(list, in_list))
    expect run_command(with_list) == outcome
  })
}

test "blank rows change nothing about a mistake but its line" (blanks: List<BlankRow>)
    with scenarios {
  // Each of these has its mistake on its last line.
  (name, file) = each(
    ("list.csv", "category,notes"),
    ("list.csv", "name,notes"),
    ("list.csv", "category,amount,split"),
    ("list.csv", "category,notes\nsalary,\n,travel"),
    ("grants.csv", grants_file("", has_dates: true)),
    ("grants.csv", "{grants_headings},End date"),
    ("expenses.csv", expenses_file("2026-03-31,Pay,salary,1,CZI\nshort", has_dates: true)),
  )
  padded = with_blank_rows(file, blanks)
  last = padded.lines().find(file.lines()[file.lines().size - 1]) else panic("no line is removed")
  with_tool(() => {
    write_file("list.csv", example_categories)
    write_file(name, file)
    plain = run_command(with_list)
    place = "{name}:{file.lines().size}:"
    expect plain.exit_code == 2 and plain.stderr.contains(place)

    write_file(name, padded)
    expect run_command(with_list)
      == CommandResult { ..plain, stderr: plain.stderr.replace(place, "{name}:{last + 1}:") }
  })
}
