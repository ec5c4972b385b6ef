// Reads the rows of a CSV file that a person keeps, and says where its mistakes are.
import csv
import ./dates { Date }
import ./money { Amount, Portion }
import ./names

pub data Mistake { line: Size, message: Text }

pub type Row { line: Size, cells: Map<Text, Text> }

// A file whose headings have been read, and whose other rows haven't yet.
pub type Sheet {
  pub readonly headings: List<Text>,  // the first row that isn't blank, as it was typed
  keys: List<Text>,                   // the key of each heading
  line: Size,                         // where the headings are
  reader: csv.Reader,
}

pub fn Sheet.new(text: Str) -> Sheet {
  // A named reader would refuse any repeated heading, even of a column that's ignored.
  var reader = csv.reader(text, ',')
  if not next_row(edit reader) { return Sheet { headings: [], keys: [], line: 1, reader } }

  keys = reader.row.map(heading => names.key(heading))
  Sheet { headings: reader.row, keys, line: reader.line, reader }
}

pub fn Sheet.has(self, column: Str) -> Bool { @keys.has(column) }

// A mistake in the file as a whole is reported at its headings.
pub fn Sheet.mistake(self, message: Str) -> Mistake { Mistake { line: @line, message } }

pub fn Sheet.missing(self, column: Str, needed: [Str]) -> Mistake {
  @mistake("there's no \"{column}\" column. The headings have to include: {needed.join(", ")}")
}

// Returns the remaining rows that aren't blank. Every one of `columns` has to be there, even if
// it's empty, so that a misspelled heading can't switch a rule off. Other columns are ignored.
pub fn Sheet.read_rows(edit self, columns: [Str]) -> List<Row> {
  positions = columns.map(column => (column, @find_column(column, columns)))

  var rows = List<Row>()
  while next_row(edit @reader) {
    if @reader.row.size != @keys.size {
      fail broken_csv(csv.ParseError { line: @reader.line, kind: :wrong_cell_count })
    }

    cells = Map.of(positions, ((column, at)) => (Text(column), @reader.row[at]))
    rows.push(Row { line: @reader.line, cells })
  }

  rows
}

fn Sheet.find_column(self, column: Str, needed: [Str]) -> Size {
  if @keys.count(key => key == column) > 1 {
    fail @mistake("there's more than one \"{column}\" column")
  }

  @keys.find(column) else fail @missing(column, needed)
}

// Moves to the next row that isn't blank, and returns false if there's none.
fn next_row(edit reader: csv.Reader) -> Bool {
  while (reader.next() catch e { fail broken_csv(e) }) {
    if not reader.row.all(cell => cell.is_blank()) { return true }
  }

  false
}

fn broken_csv(error: csv.ParseError) -> Mistake {
  Mistake { line: error.line, message: "{error.kind.message()}" }
}

fn Row.cell(self, column: Str) -> Str {
  @cells.get(column) else panic("only the columns that were passed to `read_rows` are asked for")
}

pub fn Row.text(self, column: Str) -> Text { names.tidy(@cell(column)) }

pub fn Row.list(self, column: Str) -> List<Text> { names.items(@cell(column)) }

pub fn Row.mistake(self, column: Str, problem: Str) -> Mistake {
  Mistake { line: @line, message: "{column}: {problem}" }
}

// The mistake of a cell that doesn't hold what its column is for.
pub fn Row.unexpected(self, column: Str, expected: Str) -> Mistake {
  text = @text(column)
  found = if text.is_empty() { "nothing" } else { "\"{text}\"" }
  @mistake(column, "expected {expected}, but found {found}")
}

pub fn Row.name(self, column: Str) -> Text {
  [name] = @list(column) else fail @unexpected(column, "one name, with no comma or semicolon")
  name
}

pub fn Row.amount(self, column: Str) -> Amount {
  money.parse_amount(@text(column))
    else fail @unexpected(column, "an amount such as 1,200.50, in whole cents and not negative")
}

pub fn Row.percent(self, column: Str) -> Portion {
  money.parse_percent(@text(column))
    else fail @unexpected(column, "a percentage from 0% to 100%, with its % sign")
}

pub fn Row.date(self, column: Str) -> Date {
  dates.parse_date(@text(column)) else fail @unexpected(column, dates.date_description)
}
