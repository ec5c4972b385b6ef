// Turns the user's files into a list of categories, grants and expenses.
import ./dates { Period }
import ./grants { Category, Grant, GrantId, unfunded_label }
import ./ledger { Expense, Share, Split }
import ./money { Amount, Usd, whole }
import ./names
import ./overhead { Basis, Terms }
import ./sheet { Row, Sheet }

// Finds a grant by any spelling of its name.
pub type GrantIds { by_key: Map<Text, GrantId> }

pub fn GrantIds.find(self, name: Str) -> GrantId? { @by_key.get(names.key(name)) }

pub fn read_categories(text: Str) -> Set<Category> {
  var sheet = Sheet(text)

  // The expenses have a category column too, but would list every one of their own slips.
  if sheet.has("amount") and sheet.has("split") {
    reason = `it has both an "amount" and a "split" column`
    fail sheet.mistake("this looks like expenses, not a list of categories: {reason}")
  }

  rows = sheet.read_rows(["category"])
  if rows.is_empty() { fail sheet.mistake("there are no categories") }
  Set.of(rows.map(row => category_named(row.name("category"))))
}

// With no list, any name will do.
pub spec fn is_allowed(category: Category, listed: Set<Category>?) -> Bool {
  if listed is some(categories) { categories.has(category) } else { true }
}

pub spec fn names_only_allowed(grant: Grant, listed: Set<Category>?) -> Bool {
  (every category in grant.exempt { is_allowed(category, listed) })
    and (every category in grant.forbidden { is_allowed(category, listed) })
}

pub data GrantsFile {
  grants: List<Grant>,
  ids: GrantIds,
  has_dates: Bool,  // This goes by the headings, even if every start and end is blank.
}

pub fn read_grants(text: Str, listed: Set<Category>?) -> GrantsFile {
  claim if succeeds {
    every grant in result.grants { names_only_allowed(grant, listed) }
  }

  var sheet = Sheet(text)
  has_dates = sheet.has("start") or sheet.has("end")
  columns = grant_columns(has_dates)

  // The wrong file, or one that isn't separated by commas, is told what it lacks before all else.
  if not sheet.has("grant") { fail sheet.missing("grant", columns) }
  if not has_dates { check_no_period_heading(sheet) }

  rows = sheet.read_rows(columns)
  if rows.is_empty() { fail sheet.mistake("there are no grants") }

  ids = read_grant_ids(rows)  // A backup may be in a later row, so every name is read first.
  check_total(rows, "award")
  GrantsFile { grants: rows.map(row => read_grant(row, ids, listed, has_dates)), ids, has_dates }
}

fn grant_columns(has_dates: Bool) -> List<Str> {
  var columns: List<Str> = [
    "grant", "award", "rate", "basis", "cap", "exempt", "forbidden", "backups",
  ]
  if has_dates { columns.extend(["start", "end"]) }
  columns
}

// If a heading such as "End date" were ignored, a grant would go on paying after it had ended.
fn check_no_period_heading(sheet: Sheet) {
  for heading in sheet.headings {
    if names.words(heading).any(word => word is "start" | "end" | "startdate" | "enddate") {
      advice = `Call the columns "start" and "end", or rename this one if it isn't for the period`
      fail sheet.mistake("\"{heading}\" looks like a heading for the grant's period. {advice}")
    }
  }
}

fn read_grant_ids(rows: [Row]) -> GrantIds {
  var by_key = Map<Text, GrantId>()
  for id, row in rows {
    name = row.name("grant")
    key = names.key(name)
    if key == names.key(unfunded_label) {
      fail row.mistake("grant", "\"{name}\" is the report's word for what no grant pays")
    }

    if by_key.has(key) { fail row.mistake("grant", "\"{name}\" is listed twice") }
    by_key[key] = id
  }

  GrantIds { by_key }
}

fn read_grant(row: Row, ids: GrantIds, listed: Set<Category>?, has_dates: Bool) -> Grant {
  claim if succeeds { names_only_allowed(result, listed) }

  Grant {
    name: row.name("grant"),
    award: row.amount("award"),
    terms: read_terms(row),
    exempt: row.list("exempt").map(name => find_category(row, "exempt", name, listed)),
    forbidden: row.list("forbidden").map(name => find_category(row, "forbidden", name, listed)),
    backups: read_backups(row, ids),
    period: if has_dates { read_period(row) } else { Period {} },
  }
}

fn read_terms(row: Row) -> Terms {
  rate = row.percent("rate")
  basis = Basis.from_name(names.key(row.text("basis")))
    else fail row.unexpected("basis", "\"direct\" or \"total\"")
  if basis == :total and rate == whole {
    fail row.mistake("rate", "100% of the total would leave nothing to spend")
  }

  Terms { rate, basis, cap: if row.text("cap").is_empty() { none } else { row.amount("cap") } }
}

fn read_backups(row: Row, ids: GrantIds) -> List<GrantId> {
  backups = row.list("backups").map(name => find_grant(row, "backups", name, ids))
  if backups.has(find_grant(row, "grant", row.name("grant"), ids)) {
    fail row.mistake("backups", "a grant can't be its own backup")
  }

  backups
}

fn read_period(row: Row) -> Period {
  period = Period {
    start: if row.text("start").is_empty() { none } else { row.date("start") },
    end: if row.text("end").is_empty() { none } else { row.date("end") },
  }

  if period.start is some(start) and period.end is some(end) and end < start {
    fail row.mistake("end", "{end} is before the start, {start}")
  }

  period
}

pub data ExpensesFile {
  expenses: List<Expense>,
  has_unused_dates: Bool,  // whether it has a date column that wasn't read
}

pub fn read_expenses(text: Str, grants_file: GrantsFile, listed: Set<Category>?) -> ExpensesFile {
  claim if succeeds {
    every expense in result.expenses { is_allowed(expense.category, listed) }
  }

  var columns: List<Str> = ["expense", "category", "amount", "split"]
  has_dates = grants_file.has_dates
  if has_dates { columns.push("date") }
  var sheet = Sheet(text)
  rows = sheet.read_rows(columns)
  check_total(rows, "amount")
  ExpensesFile {
    expenses: rows.map(row => read_expense(row, grants_file.ids, listed, has_dates)),
    has_unused_dates: sheet.has("date") and not has_dates,
  }
}

fn read_expense(row: Row, ids: GrantIds, listed: Set<Category>?, has_dates: Bool) -> Expense {
  claim if succeeds { is_allowed(result.category, listed) }

  Expense {
    description: row.text("expense"),
    category: find_category(row, "category", row.name("category"), listed),
    amount: row.amount("amount"),
    split: read_split(row, ids),
    date: if has_dates { row.date("date") } else { none },
  }
}

// Reads "Sloan 60%; CZI 40%", or just "Sloan" for all of it.
fn read_split(row: Row, ids: GrantIds) -> Split {
  items = row.list("split")
  if items is [name] and (not name.ends_with("%") or ids.find(name) is not none) {
    // A grant called "Match 100%" looks just like the whole of one called "Match".
    if parse_share(name) is some((other, portion))
        and portion == whole
        and ids.find(other) is not none {
      advice = "Write \"{other}\" or \"{name} 100%\""
      fail row.mistake("split", "\"{name}\" could mean two grants. {advice}")
    }

    return [Share { grant: find_grant(row, "split", name, ids), portion: whole }]
  }

  var shares = List<Share>(), seen = Set<GrantId>()
  for item in items {
    (name, portion) =
      parse_share(item) else fail row.unexpected("split", "shares such as \"Sloan 60%; CZI 40%\"")
    grant = find_grant(row, "split", name, ids)
    if not seen.add(grant) { fail row.mistake("split", "\"{name}\" is listed twice") }
    shares.push(Share { grant, portion })
  }

  total = shares.sum(share => share.portion)
  if total != whole {
    fail row.mistake("split", "the shares add up to {money.format_percent(total)}, not 100%")
  }

  shares
}

// A name may have spaces and digits, so the percentage is the last word.
fn parse_share(item: Str) -> (Str, money.Portion)? {
  (name, number) = (try item.strip_suffix("%")).trim_end().cut_last(' ')
  (name, try money.parse_percent("{try number}%"))
}

fn find_grant(row: Row, column: Str, name: Str, ids: GrantIds) -> GrantId {
  ids.find(name) else fail row.mistake(column, "there's no grant called \"{name}\"")
}

fn find_category(row: Row, column: Str, name: Str, listed: Set<Category>?) -> Category {
  // The list only lets a name through or stops it, and never turns it into another.
  claim if is_allowed(category_named(name), listed) {
    succeeds and result == category_named(name)
  } else {
    fails
  }

  category = category_named(name)
  if listed is some(categories) and not categories.has(category) {
    fail row.mistake(column, "\"{name}\" isn't on the list of categories")
  }

  category
}

fn category_named(name: Str) -> Category { Category(names.key(name)) }

// The report adds up the awards and the expenses, so each column's total has to be an Amount too.
fn check_total(rows: [Row], column: Str) {
  var room: Amount = Usd.units(Int.max_value())
  for row in rows {
    room = Amount.of(room - row.amount(column))
      else fail row.mistake(column, "the column's total is too large")
  }
}
