test "case, spacing and invisible characters don't make a different name" {
  expect key(each("Air Travel", " AIR  travel\t", "air\u{a0}travel", "air tra\u{200b}vel \u{feff}"))
    == "air travel"
  expect key("Cafe\u{301}") == key("café")
  expect key("airtravel") != key("air travel")
}

test "a list's items are separated by semicolons, commas or line breaks" {
  expect items("Alcohol; air  travel,lobbying\r\ngifts;")
    == ["Alcohol", "air travel", "lobbying", "gifts"]
  expect items(each("", " ", ";", "\u{200b}")).is_empty()
}
