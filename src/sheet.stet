// Reads the rows of a CSV file that a person keeps, and says where its mistakes are.
import csv
import ./dates { Date }
import ./money { Amount, Portion }
import ./names

pub data Mistake { line: Size, message: Text }

pub type Row { line: Size, cells: Map<Text, Text> }

// The first row that isn't blank.
pub data Headings { line: Size, as_typed: List<Text> }

pub fn Headings.has(self, column: Str) -> Bool {
  @as_typed.any(heading => names.key(heading) == column)
}

// Returns the rows that aren't blank. Every one of `columns` has to be there, even if it's empty,
// so that a misspelled heading can't switch a rule off. Other columns are ignored.
pub fn read(text: Str, columns: [Str]) -> List<Row> {
  read_rows(text, columns) catch csv.ParseError(e) { fail broken_csv(e) }
}

pub fn headings_of(text: Str) -> Headings {
  var reader = csv.reader(text, ',')
  read_headings(edit reader) catch csv.ParseError(e) { fail broken_csv(e) }
}

fn broken_csv(error: csv.ParseError) -> Mistake {
  Mistake { line: error.line, message: "{error.kind.message()}" }
}

// Moves to the next row that isn't blank, and returns false if there's none.
fn next_row(edit reader: csv.Reader) -> Bool {
  while reader.next() {
    if not reader.row.all(cell => cell.is_blank()) { return true }
  }

  false
}

fn read_headings(edit reader: csv.Reader) -> Headings {
  if not next_row(edit reader) { return Headings { line: 1, as_typed: [] } }
  Headings { line: reader.line, as_typed: reader.row }
}

fn read_rows(text: Str, columns: [Str]) -> List<Row> {
  // A named reader would refuse any repeated heading, even of a column that's ignored.
  var reader = csv.reader(text, ',')
  headings = read_headings(edit reader)
  keys = headings.as_typed.map(heading => names.key(heading))
  positions = columns.map(column => (column, find_column(column, columns, keys, headings.line)))

  var rows = List<Row>()
  while next_row(edit reader) {
    if reader.row.size != keys.size {
      fail csv.ParseError { line: reader.line, kind: :wrong_cell_count }
    }

    cells = Map.of(positions, ((column, at)) => (Text(column), reader.row[at]))
    rows.push(Row { line: reader.line, cells })
  }

  rows
}

fn find_column(column: Str, needed: [Str], headings: [Text], line: Size) -> Size {
  if headings.count(heading => heading == column) > 1 {
    fail Mistake { line, message: "there's more than one \"{column}\" column" }
  }

  headings.find(column) else fail Mistake {
    line,
    message: "there's no \"{column}\" column. The headings have to include: {needed.join(", ")}",
  }
}

fn Row.cell(self, column: Str) -> Str {
  @cells.get(column) else panic("only the columns that were passed to `read` are asked for")
}

pub fn Row.text(self, column: Str) -> Text { names.tidy(@cell(column)) }

pub fn Row.list(self, column: Str) -> List<Text> { names.items(@cell(column)) }

pub fn Row.mistake(self, column: Str, problem: Str) -> Mistake {
  Mistake { line: @line, message: "{column}: {problem}" }
}

// The mistake of a cell that doesn't hold what its column is for.
pub fn Row.unexpected(self, column: Str, expected: Str) -> Mistake {
  text = @text(column)
  found = if text.is_empty() { "nothing" } else { "\"{text}\"" }
  @mistake(column, "expected {expected}, but found {found}")
}

pub fn Row.name(self, column: Str) -> Text {
  [name] = @list(column) else fail @unexpected(column, "one name, with no comma or semicolon")
  name
}

pub fn Row.amount(self, column: Str) -> Amount {
  money.parse_amount(@text(column))
    else fail @unexpected(column, "an amount such as 1,200.50, in whole cents and not negative")
}

pub fn Row.percent(self, column: Str) -> Portion {
  money.parse_percent(@text(column))
    else fail @unexpected(column, "a percentage from 0% to 100%, with its % sign")
}

pub fn Row.date(self, column: Str) -> Date {
  dates.parse_date(@text(column)) else fail @unexpected(column, dates.date_description)
}
