// The list of categories, and the warning when there is none.
import server/scenarios { CommandResult, run_command, write_file }
import ../main { categories_warning, refusal, with_list, with_tool, write_rows }

// Some of these are a letter away from another, or part of it.
table Name | on_list: Str     | in_file: Str {
  wine     | "wine"           | "WINE"
  wines    | "Wines"          | "wines"
  gifts    | "ｇｉｆｔｓ"     | "Gifts"
  both     | "wine  /  gifts" | "wine / gifts"
  officers | "officers’ pay"  | "Officers' pay"
}

data DrawnGrant { exempt: [Name?; 2], forbidden: [Name?; 3] }
data DrawnExpense { category: Name, dollars: u8 }

fn cell_of(drawn: [Name?]) -> Text { drawn.filter_map(name => name?.in_file).join("; ") }

// Each use of a name, with its file, line and column, in the order that they're read.
fn uses_in(grants: [DrawnGrant], expenses: [DrawnExpense]) -> List<(Text, Name)> {
  var found = List<(Text, Name)>()
  for at, grant in grants {
    for item in grant.exempt {
      if item is some(name) { found.push(("grants.csv:{at + 2}: exempt", name)) }
    }

    for item in grant.forbidden {
      if item is some(name) { found.push(("grants.csv:{at + 2}: forbidden", name)) }
    }
  }

  for at, expense in expenses {
    found.push(("expenses.csv:{at + 2}: category", expense.category))
  }

  found
}

test "a listed name matches whatever its case or spacing" with scenarios {
  with_tool(() => {
    write_rows(
      `Sloan,"$1,300.50",10.0000%,direct,,Lab Equipment,alcohol,Donations`
        + "\nDonations,220,10%,direct,,,,",
      "Pay,salary,100,Sloan\nServer,lab equipment,200.5,Sloan\nSprint drinks,Alcohol,10.00,Sloan",
    )
    write_file(
      "list.csv",
      "account,Category\n5000,Salary\n5010,salary\n,\n6000,LAB  equipment\n7000,ALCOHOL\n8000,travel\n",
    )
    stdout = """
      CHARGES
      Expense        Category       Amount  Paid by     Piece  Overhead  Note
      Pay            salary         100.00  Sloan      100.00     10.00
      Server         lab equipment  200.50  Sloan      200.50      0.00
      Sprint drinks  alcohol         10.00  Donations   10.00      1.00  forbidden on Sloan

      Of $310.50 in expenses, $310.50 is funded and $0.00 is unfunded.

      BALANCES
      Grant         Award   Spent  Overhead  Balance  Largest expense  If exempt
      Sloan      1,300.50  300.50     10.00   990.00           900.00     990.00
      Donations    220.00   10.00      1.00   209.00           190.00          -

      TO CLOSE AT ZERO
      Sloan: spend $900.00 (plus $90.00 overhead).
      Donations: spend $190.00 (plus $19.00 overhead).

      """
    expect run_command(with_list) == CommandResult { stdout }
  })
}

test "a slip in a category stops the run, and a grant's is found before an expense's"
    with scenarios {
  sloan = "Sloan,1100,10%,direct,,,alcohol,"
  (grants, expenses, message) = each(
    (
      sloan,
      "Pay,salary,100,Sloan\nSprint drinks,alchohol,10.00,Sloan",
      `expenses.csv:3: category: "alchohol"`,
    ),
    (
      "Sloan,1100,10%,direct,,,wine / gifts,",
      "Mugs,gifts,10.00,Sloan",
      `grants.csv:2: forbidden: "wine / gifts"`,
    ),
    (
      "{sloan}\nCZI,500,12%,total,,salary; equipmnet,,",
      "Pay,sallary,100,Sloan",
      `grants.csv:3: exempt: "equipmnet"`,
    ),
    (sloan, "Samples,Wines,0.00,Sloan", `expenses.csv:2: category: "Wines"`),
  )
  with_tool(() => {
    write_file("list.csv", "category\nsalary\nequipment\nalcohol\nwine\ngifts\n")
    write_rows(grants, expenses)
    expect run_command(with_list) == refusal("{message} isn't on the list of categories")
  })
}

test "a list stops the run at the first name that it lacks, or else changes nothing" (
  grants: [DrawnGrant; 3],
  expenses: List<DrawnExpense>,
  left_out: Name?,
) with scenarios {
  // G1 is G0's backup, and nothing is charged to G2.
  grant_rows = List.filled_by(3, at => {
    lists = "{cell_of(grants[at].exempt)},{cell_of(grants[at].forbidden)}"
    "G{at},300,10%,direct,,{lists},{if at == 0 { "G1" } else { "" }}\n"
  })

  expense_rows = expenses.map(expense => "x,{expense.category.in_file},{expense.dollars},G0\n")
  list_rows = Name.all.filter(name => name != left_out).map(name => "{name.on_list}\n")

  with_tool(() => {
    write_rows(grant_rows.join(""), expense_rows.join(""))
    write_file("list.csv", "category\n{list_rows.join("")}")
    unchecked = run_command("grants.csv expenses.csv")
    expect unchecked.exit_code == 0

    places = uses_in(grants, expenses)
    if places.first_where(((_, name)) => name == left_out) is some((place, name)) {
      expect run_command(with_list)
        == refusal("{place}: \"{name.in_file}\" isn't on the list of categories")
    } else {
      expect run_command(with_list) == CommandResult { stdout: unchecked.stdout }
    }
  })
}

test "a list that's missing or empty is refused, before the other files are read" with scenarios {
  with_tool(() => {
    write_rows(each("Sloan,1100,10%,direct,,,,", "broken"), "")
    expect run_command(with_list) == refusal("list.csv: no such file or folder")
    write_file("list.csv", "category\n")
    expect run_command(with_list) == refusal("list.csv:1: there are no categories")
  })
}

test "the expenses are refused as their own list of categories" with scenarios {
  with_tool(() => {
    write_rows("Sloan,1000,10%,direct,,,alcohol,", "Wine,alcohol,10,Sloan\nBeer,alchohol,10,Sloan")
    expect run_command("grants.csv expenses.csv --categories expenses.csv") == refusal(
      "expenses.csv:1: this looks like expenses, not a list of categories: "
        + `it has both an "amount" and a "split" column`
    )
  })
}

test "without a list, any name will do, with a warning" with scenarios {
  with_tool(() => {
    write_rows("Sloan,1100,10%,direct,,,alcohol,", "Stickers,outreach,10.00,Sloan")
    stdout = """
      CHARGES
      Expense   Category  Amount  Paid by  Piece  Overhead  Note
      Stickers  outreach   10.00  Sloan    10.00      1.00

      Of $10.00 in expenses, $10.00 is funded and $0.00 is unfunded.

      BALANCES
      Grant     Award  Spent  Overhead   Balance  Largest expense  If exempt
      Sloan  1,100.00  10.00      1.00  1,089.00           990.00          -

      TO CLOSE AT ZERO
      Sloan: spend $990.00 (plus $99.00 overhead).

      """
    expect run_command("grants.csv expenses.csv")
      == CommandResult { stdout, stderr: categories_warning }
  })
}

test "the warning is given once, and only if a grant has an exempt or forbidden category"
    with scenarios {
  cells = ["", ";", "wine"]
  rows = ["A", "B"].map(name => "{name},1,0%,direct,,{each(cells)},{each(cells)},\n").join("")
  with_tool(() => {
    write_rows(rows, each("", "Party,wine,1,A"))
    outcome = run_command("grants.csv expenses.csv")
    expect outcome.exit_code == 0
    expect outcome.stderr == if rows.contains("wine") { categories_warning } else { "" }
  })
}
