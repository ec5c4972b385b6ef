test "case, spacing and invisible characters don't make a different name" {
  expect key(each("Air Travel", " AIR  travel\t", "air\u{a0}travel", "air tra\u{200b}vel \u{feff}"))
    == "air travel"
  expect key("Cafe\u{301}") == key("café")
  expect key("airtravel") != key("air travel")
}

test "a list's items are separated by semicolons, commas or line breaks" {
  expect items("Alcohol; air  travel,lobbying\r\ngifts;")
    == ["Alcohol", "air travel", "lobbying", "gifts"]
  expect items(each("", " ", ";", "\u{200b}")).is_empty()
}

test "every kind of line break separates items, and so do other scripts' commas" {
  separator =
    each("\u{b}\u{c}\u{85}\u{2028}\u{2029}\u{ff0c}\u{ff1b}\u{3001}\u{60c}\u{61b}".char_list())
  expect items("wine{separator}gifts") == ["wine", "gifts"]
}

test "a control character is invisible, unless it's white space" {
  expect key(each("\u{0}wine", "wi\u{1f}ne", "wine\u{7f}", "wine\u{9f}")) == "wine"
  expect key("air\ttravel") == "air travel"
}
