fn read(text: Str, columns: [Str]) -> List<Row> {
  var sheet = Sheet(text)
  sheet.read_rows(columns)
}

test "columns are found by name, and blank rows and other columns are ignored" {
  rows = read("\u{feff}Date, Cost ,ITEM\r\n,,\r\n\r\n1 May,\" $1,200 \",Pen\r\n", ["item", "cost"])
  expect rows.size == 1
  expect rows[0].name("item") == "Pen" and rows[0].amount("cost") == 1200
}

test "a missing column is a mistake, even with no rows" {
  expect read(each("", "itme,cost\n"), ["item", "cost"]) fails Mistake {
    line: 1,
    message: "there's no \"item\" column. The headings have to include: item, cost",
  }
}

test "broken CSV is a mistake on its line" {
  expect read("item,cost\npen,1,200\n", ["cost"]) fails Mistake { line: 2, .. }
  expect read("item,cost\npen\n", ["cost"]) fails Mistake { line: 2, .. }
  expect read("item,cost\npen,1\n\"ink,2\n", ["cost"]) fails Mistake { line: 3, .. }
  expect read("cost,Cost\n1,2\n", ["cost"]) fails Mistake { line: 1, .. }
}

test "a bad cell is reported with its line and column" {
  row = read("item,tax\n\n,0.15\n", ["item", "tax"])[0]
  expect row.name("item") fails Mistake {
    line: 3,
    message: "item: expected one name, with no comma or semicolon, but found nothing",
  }

  expect row.percent("tax") fails Mistake {
    line: 3,
    message: "tax: expected a percentage from 0% to 100%, with its % sign, but found \"0.15\"",
  }
}

test "two columns that aren't used may have the same heading" {
  expect read("Notes,cost,Notes\nnew,5,paid\n", ["cost"])[0].amount("cost") == 5
}

test "other columns change nothing, unless one has the heading of a column that's used" {
  others = ["", " ", "note", "Note", "costs", " COST"]
  headings: List<Str> = [each(others), "cost", each(others), "item", each(others)]
  text = "{headings.join(",")}\n1,2,3,pen,5\n"
  if headings.has(" COST") {
    expect read(text, ["item", "cost"]) fails Mistake { line: 1, .. }
  } else {
    expect read(text, ["item", "cost"]) == read("item,cost\npen,2\n", ["item", "cost"])
  }
}

test "a file with only blank rows has no columns" {
  expect read(each(",\n", " \n\n,,\n"), ["item"]) fails Mistake {
    line: 1,
    message: "there's no \"item\" column. The headings have to include: item",
  }
}
