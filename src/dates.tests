test "a real day from 1900 on is read, and prints as it was written" {
  text = each("1900-01-01", "2000-02-29", "2024-02-29", "2026-03-31", "9999-12-31")
  expect parse_date(text) is some(date) and "{date}" == text
}

test "a day that doesn't exist, or is before 1900, is refused" {
  expect parse_date(
    each(
      "1899-12-31",
      "0026-03-31",
      "1900-02-29",
      "2026-02-29",
      "2026-04-31",
      "2026-13-01",
      "2026-00-10",
      "2026-01-00",
    )
  ) is none
}

test "any other form is refused" {
  expect parse_date(
    each(
      "",
      "3/4/2026",
      "2026/03/04",
      "2026-3-4",
      "2026-03- 4",
      "2026-+3-04",
      "26-03-04",
      "20260304",
      "2026-03",
      "12026-03-04",
      "2026-03-04T00:00",
      "2026\u{2013}03\u{2013}04",
      "２０２６-03-04",
    )
  ) is none
}
