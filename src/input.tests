import ./samples { expenses_file, expenses_headings, grants_file, grants_headings }
import ./sheet { Mistake }

fn grants_in(rows: Str, has_dates: Bool = false) -> GrantsFile {
  read_grants(grants_file(rows, has_dates), none)
}

fn expenses_in(rows: Str) -> List<Expense> {
  grants = grants_in("Sloan,100,10%,direct,,,,\nNSF 2027,100,10%,direct,,,,")
  read_expenses(expenses_file(rows), grants, none).expenses
}

fn split_among(grant_names: [Text], cell: Str) -> Split {
  grants = grants_in(grant_names.map(name => "{name},100,0%,direct,,,,\n").join(""))
  read_expenses(expenses_file("Pen,supplies,1,{cell}"), grants, none).expenses[0].split
}

// The list of categories

test "a list of categories may have repeats, blank rows and other columns" {
  listed = read_categories("account,Category\n5000,Salary\n5010,salary\n,\n\n6000,LAB  equipment\n")
  expect listed == Set.of([Category("salary"), Category("lab equipment")])
}

test "a list with no names is refused" {
  expect read_categories(
    each("category", "category\n\n \n", "account,category\n,\n")
  ) fails Mistake { line: 1, message: "there are no categories" }
  expect read_categories(each("", "salary\ntravel\n")) fails Mistake { line: 1, .. }
}

test "each row of a list holds one name" {
  expect read_categories(
    "account,category\n1,pay\n2,{each("", "\u{200b}", "wine; gifts")}\n"
  ) fails Mistake(mistake)
    and mistake.line == 3
    and mistake.message.starts_with("category: expected one name")
}

table Column  | heading: Str  | shouted: Str | cell: Str {
  expense     | "expense"     | "EXPENSE"    | "Beer"
  amount      | "amount"      | " Amount "   | "10"
  split       | "split"       | "ＳＰＬＩＴ" | "A"
  date        | "date"        | "Date"       | "2026-03-31"
  amount_left | "amount left" | "Amounts"    | "5"
  split_rule  | "split rule"  | "Splits"     | "even"
}

test "a list is refused just if it has both an amount and a split, whatever else it has" (
  others: List<(Column, Bool)>,
  is_category_first: Bool,
) {
  var headings = others.map(((column, is_shouted)) => {
    if is_shouted { column.shouted } else { column.heading }
  })

  var cells = others.map(((column, _)) => column.cell)
  at = if is_category_first { 0 } else { others.size }
  headings.insert(at, "category")
  cells.insert(at, "alchohol")
  text = "{headings.join(",")}\n{cells.join(",")}\n"

  columns = others.map(((column, _)) => column)
  if columns.has(:amount) and columns.has(:split) {
    expect read_categories(text) fails Mistake(mistake)
      and mistake.message.contains("looks like expenses")
  } else {
    expect read_categories(text) == Set.of([Category("alchohol")])
  }
}

// The grants

test "a grant's rules are read, and its backup may come later" {
  expect grants_in(
    `Sloan,"$1,000",12.5%,Total,50,Equipment,"alcohol, gifts",czi` + "\nCZI,5,0%,direct,,,,"
  ).grants
    == [
      Grant {
        name: "Sloan",
        award: 1000,
        terms: Terms { rate: 125_000, basis: :total, cap: 50 },
        exempt: ["equipment"],
        forbidden: ["alcohol", "gifts"],
        backups: [1],
      },
      Grant { name: "CZI", award: 5, terms: Terms { rate: 0 } },
    ]
}

test "every item of a grant's lists is read, in order, however many there are" {
  count = each(1, 3, 300)
  items = List.filled_by(count, at => "n{count - at}")
  list = items.join("; ")
  others = items.reversed().map(name => "{name},1,0%,direct,,,,\n").join("")
  grant = grants_in("A,1,0%,direct,,{list},{list},{list}\n{others}").grants[0]
  expect grant.exempt == items.map(name => Category(name)) and grant.forbidden == grant.exempt
  expect grant.backups.map(id => "n{id}") == items
}

test "a mistake in a grant is refused" {
  (row, message) = each(
    ("a,1,1%,direct,,,,", `grant: "a" is listed twice`),
    ("B,1,1%,,,,,", `basis: expected "direct" or "total", but found nothing`),
    ("B,1,100%,total,,,,", "rate: 100% of the total would leave nothing to spend"),
    ("B,1,1%,direct,,,,C", `backups: there's no grant called "C"`),
    ("B,1,1%,direct,,,,A; b", "backups: a grant can't be its own backup"),
    ("B,92233720368547758.07,1%,direct,,,,", "award: the column's total is too large"),
  )
  expect grants_in("A,1,1%,direct,,,,\n{row}") fails Mistake(mistake)
    and mistake == Mistake { line: 3, message }
}

test "a grant can't be called UNFUNDED" {
  expect grants_in("UNFUNDED,10,0%,direct,,,,") fails Mistake {
    line: 2,
    message: `grant: "UNFUNDED" is the report's word for what no grant pays`,
  }
}

expect grants_in("") fails Mistake { line: 1, message: "there are no grants" }

// A cap is in dollars.
expect grants_in("A,1,1%,direct,10%,,,") fails Mistake { line: 2, .. }

// The grants' periods

test "there are dates if the grants have start and end, even blank, and not otherwise" {
  expect grants_in("A,1,0%,direct,,,,,,", has_dates: true).has_dates
  expect not grants_in("A,1,0%,direct,,,,").has_dates
}

test "a period may be one day long, or blank on either side" {
  (start, end) = (each("", "2024-02-29"), each("", "2024-02-29", "2025-12-31"))
  expect grants_in("A,1,0%,direct,,,,, {start} , {end} ", has_dates: true).grants[0].period
    == Period { start: dates.parse_date(start), end: dates.parse_date(end) }
}

test "start and end are found wherever they stand, whatever their case or spacing" {
  text = each(
    "{grants_headings}, Start,END\nA,1,0%,direct,,,,,2025-01-01,2025-12-31",
    "start,end,{grants_headings}\n2025-01-01,2025-12-31,A,1,0%,direct,,,,",
  )
  expect read_grants(text, none)
    == grants_in("A,1,0%,direct,,,,,2025-01-01,2025-12-31", has_dates: true)
}

test "a mistake in a period is refused" {
  expected = "expected a real date from 1900 on, written like 2026-03-31, but found"
  (cells, message) = each(
    ("1/1/2026,", "start: {expected} \"1/1/2026\""),
    (",1899-12-31", "end: {expected} \"1899-12-31\""),
    ("2026-01-01,2025-12-31", "end: 2025-12-31 is before the start, 2026-01-01"),
  )
  expect grants_in("A,1,0%,direct,,,,,{cells}", has_dates: true) fails Mistake(mistake)
    and mistake == Mistake { line: 2, message }
}

test "with either of start and end, both are needed, once each" {
  (headings, problem) = each(
    ("start,notes", `there's no "end" column`),
    ("finish,end", `there's no "start" column`),
    ("start,end,End", `there's more than one "end" column`),
  )
  text = "{grants_headings},{headings}\n"
  expect read_grants(text, none) fails Mistake(mistake)
    and mistake.line == 1
    and mistake.message.starts_with(problem)
}

// Other headings that may have been meant for a period

table Word  | typed: Str  | is_for_period: Bool {
  start     | "start"     | true
  end       | "End"       | true
  startdate | "StartDate" | true
  enddate   | "ENDDATE"   | true
  wide      | "ｅｎｄ"    | true
  date      | "date"      | false
  vendor    | "Vendor"    | false
  spend     | "Spend"     | false
  ends      | "ends"      | false
  restart   | "restart"   | false
  enddates  | "enddates"  | false
  accented  | "endé"      | false
}

table Gap | typed: Str {
  space   | " "
  spaces  | "  "
  under   | "_"
  dash    | "–"
  digit   | "2"
  bracket | " ("
  comma   | ", "
  line    | "\n"
}

// It has two words at least, so it's never just "start" or "end".
data DrawnHeading { first: Word, gap: Gap, second: Word, third: (Gap, Word)? }

fn DrawnHeading.typed(self) -> Text {
  rest = if @third is some((gap, word)) { "{gap.typed}{word.typed}" } else { "" }
  "{@first.typed}{@gap.typed}{@second.typed}{rest}"
}

fn DrawnHeading.is_for_period(self) -> Bool {
  @first.is_for_period
    or @second.is_for_period
    or (@third is some((_, word)) and word.is_for_period)
}

// One grant, with these other columns ahead of its own.
fn grant_with_columns(others: [Text], has_dates: Bool) -> GrantsFile {
  (period_headings, period) = if has_dates { (",start,end", ",,2026-06-30") } else { ("", "") }
  headings = others.map(heading => "\"{heading}\",").join("")
  read_grants(
    "{headings}{grants_headings}{period_headings}\n"
      + "{"2026-01-01,".repeat(others.size)}A,1,0%,direct,,,,{period}\n",
    none,
  )
}

test "other columns are ignored, unless one may be for a period that the grants would lack" (
  drawn: List<DrawnHeading>,
  has_dates: Bool,
) {
  others = drawn.map(heading => heading.typed())
  if not has_dates and drawn.find_where(heading => heading.is_for_period()) is some(first) {
    expect grant_with_columns(others, has_dates) fails Mistake(mistake)
      and mistake.line == 1
      and mistake.message.starts_with("\"{others[first]}\" looks like a heading for")
  } else {
    expect grant_with_columns(others, has_dates) == grant_with_columns([], has_dates)
  }
}

test "a heading is refused just if it has a word for a period, wherever that stands" {
  word = each(Word.all)
  heading = each("{word.typed}?", " Period {word.typed} ", "{word.typed}_date", "1{word.typed}1")
  if word.is_for_period {
    expect grant_with_columns([heading], false) fails Mistake(mistake)
      and mistake.message.starts_with("\"{heading}\" looks like a heading for")
  } else {
    expect grant_with_columns([heading], false) == grant_with_columns([], false)
  }
}

test "a heading for a period is reported before any row's mistake" {
  text = "{grants_headings},EndDate\n{each("", "short", "\"")}"
  expect read_grants(text, none) fails Mistake(mistake)
    and mistake.line == 1
    and mistake.message.starts_with(`"EndDate" looks like a heading for`)
}

test "a heading for a period is reported before any other mistake in the headings" {
  expect read_grants("grant,{each("", "award,", "grant,")}End date\n", none) fails Mistake(mistake)
    and mistake.message.starts_with(`"End date" looks like a heading for`)
}

test "grants that aren't separated by commas aren't told to rename start and end" {
  text = "grant;award;rate;basis;cap;exempt;forbidden;backups;start;end\n"
  expect read_grants(text, none) fails Mistake(mistake)
    and mistake.message.starts_with(`there's no "grant" column`)
}

// The expenses

test "an expense is read with its split" {
  expect expenses_in("Flight, Air  Travel ,300,nsf 2027 62.5 %; Sloan 37.5%") == [
    Expense {
      description: "Flight",
      category: "air travel",
      amount: 300,
      split: [Share { grant: 1, portion: 625_000 }, Share { grant: 0, portion: 375_000 }],
    },
  ]
}

test "a mistake in an expense is refused" {
  (row, message) = each(
    ("x,food,1,Slone", `split: there's no grant called "Slone"`),
    ("x,food,1,", "split: the shares add up to 0%, not 100%"),
    ("x,food,1,Sloan 60%; NSF 2027 39.99%", "split: the shares add up to 99.99%, not 100%"),
    ("x,food,1,Sloan 60%; NSF 2027 60%", "split: the shares add up to 120%, not 100%"),
    ("x,food,1,Sloan 50%; sloan 50%", `split: "sloan" is listed twice`),
    (
      "x,food,1,Sloan; NSF 2027",
      `split: expected shares such as "Sloan 60%; CZI 40%", but found "Sloan; NSF 2027"`,
    ),
    (
      "x,food; wine,1,Sloan",
      `category: expected one name, with no comma or semicolon, but found "food; wine"`,
    ),
    ("x,food,92233720368547758.07,Sloan", "amount: the column's total is too large"),
  )
  expect expenses_in("Pen,supplies,1,Sloan\n{row}") fails Mistake(mistake)
    and mistake == Mistake { line: 3, message }
}

test "if the grants have start and end, even blank, every expense needs a date" {
  grants = grants_in("A,1,0%,direct,,,,,,", has_dates: true)
  text = "{expenses_headings},Date\nPen,office,1,A,2026-03-31\n"
  expect read_expenses(text, grants, none).expenses[0].date is some(date)
    and "{date}" == "2026-03-31"
  expect read_expenses("{text}Ink,office,1,A, \n", grants, none) fails Mistake {
    line: 3,
    message: "date: expected a real date from 1900 on, written like 2026-03-31, but found nothing",
  }
}

test "if the grants have no start and end, dates aren't read, even from two columns" {
  text = "date,{expenses_headings},date\nsoon,Pen,office,1,A,2026-03-31\n"
  expect read_expenses(text, grants_in("A,1,0%,direct,,,,"), none).expenses[0].date is none
}

// The expenses' splits

test "a grant that's named alone has the whole expense" {
  expect expenses_in("Flight,travel,300,{each("NSF 2027", "NSF 2027 100%")}")[0].split
    == [Share { grant: 1, portion: whole }]
}

test "a grant whose name ends in a percentage isn't taken for a share of another" {
  expect split_among(["Match", "Match 100%"], "Match 100%") fails Mistake {
    line: 2,
    message: `split: "Match 100%" could mean two grants. Write "Match" or "Match 100% 100%"`,
  }
}

test "a grant whose name ends in a percentage can be named alone" {
  expect split_among(["Sloan", "Sloan 15%"], "Sloan 15%") == [Share { grant: 1, portion: whole }]
}

// Some splits between two grants, each with a way to write it.
fn written_splits(grant_names: [Text]) -> List<(Text, Split)> {
  var written = List<(Text, Split)>()
  for grant, name in grant_names {
    for ending in ["", " 100%", " 100 %"] {
      written.push(("{name}{ending}", [Share { grant, portion: whole }]))
    }

    other = 1 - grant
    shares: Split = [Share { grant, portion: 600_000 }, Share { grant: other, portion: 400_000 }]
    written.push(("{name} 60%; {grant_names[other]} 40%", shares))
  }

  written
}

test "whatever the grants are called, a split is read as meant unless it has two meanings" {
  endings = ["", " B", " 60", " 100", " 60%", " 100%", " 100 %", " 100% 100%", "%"]
  grant_names: List<Text> = ["A{each(endings)}", "A{each(endings)}"]
  if grant_names[0] == grant_names[1] { return }

  written = written_splits(grant_names)
  for (cell, meant) in written {
    if written.any(((other_cell, other)) => other_cell == cell and other != meant) {
      expect split_among(grant_names, cell) fails Mistake(mistake)
        and mistake.message.contains("could mean two grants")
    } else {
      expect split_among(grant_names, cell) == meant
    }
  }
}
