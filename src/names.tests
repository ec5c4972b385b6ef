import ./samples { report_of }
import ./sheet

// Every character that has one of Unicode's properties.
fn chars_with(property: Str) -> List<Char> {
  ranges = unicode.property_ranges(property) else panic("Unicode has this property")
  var chars = List<Char>()
  for range in ranges.chunks(2) {
    for code in range[0]..=range[1] {
      if Char.of(u32(code)) is some(char) { chars.push(char) }
    }
  }

  chars
}

// The other ways to write a text that Unicode counts as the same, apart from case and appearance.
fn respellings(text: Str) -> List<Text> {
  [unicode.nfkc(text), unicode.nfd(text), unicode.upper(text), unicode.lower_simple(text)].filter(
    other => other != text
  )
}

table Apostrophe | typed: Str {
  plain          | "'"
  curly          | "\u{2019}"
  acute          | "\u{b4}"
  grave          | "\u{60}"
  prime          | "\u{2032}"
}

// Keys

test "case, spacing and invisible characters don't make a different name" {
  expect key(each("Air Travel", " AIR  travel\t", "air\u{a0}travel", "air tra\u{200b}vel \u{feff}"))
    == "air travel"
  expect key("Cafe\u{301}") == key("café")
  expect key("airtravel") != key("air travel")
}

test "a control character is invisible, unless it's white space" {
  expect key(each("\u{0}wine", "wi\u{1f}ne", "wine\u{7f}", "wine\u{9f}")) == "wine"
  expect key("air\ttravel") == "air travel"
}

test "every character has the same key in each of its cases and forms" {
  for char in chars_with("Assigned") {
    for other in respellings("{char}") {
      expect key("a{other}z") == key("a{char}z")

      // The report shows a category by its key, so a user may type that back.
      expect key(key("a{char}z")) == key("a{char}z")
    }
  }
}

test "any name has the same key in another form, and so does its key" (name: Text) {
  expect key(each(unicode.nfkc(name), unicode.nfd(name), key(name))) == key(name)
}

test "every dash is the same as a hyphen" {
  for dash in chars_with("Dash") { expect key("a{dash}z") == "a-z" }
}

test "every quotation mark is the same as a straight one" {
  for mark in chars_with("Quotation_Mark") { expect key("a{mark}z") is "a'z" | `a"z` }
  expect key("\u{201c}kids\u{2019}\u{201d} \u{2018}days\u{2bc}") == `"kids'" 'days'`
}

// Otherwise a key that dropped too much would pass, and one category's exemption would cover
// another.
test "letters, digits, accents and other punctuation still make a different name" {
  chars = "abcdefghijklmnopqrstuvwxyz0123456789éèçñ酒アガカ-'\"./&()%".char_list()
  expect Set.of(chars.map(char => key("a{char}z")) + [key("az")]).size == chars.size + 1
}

test "any name has the same key, whichever marks are its apostrophes" (
  start: Text,
  rest: List<(Apostrophe, Text)>,
) {
  typed = rest.map(((mark, text)) => "{mark.typed}{text}").join("")
  plain = rest.map(((_, text)) => "'{text}").join("")
  expect key("{start}{typed}") == key("{start}{plain}")
}

test "an apostrophe becomes the plain one in any form, whatever is beside it" {
  mark = each(Apostrophe.all).typed
  before = each("", "kids", "rock ", "cafe", "café", "'")
  after = each("", "s", " club", "é", "'", "\u{301}", "\u{323}s")
  typed = "{before}{mark}{after}"
  expect key(each(typed, unicode.nfkd(typed))) == "{before}'{after}"
}

test "an accent on a letter isn't an apostrophe" {
  accented = "{each("e", "x", "a x", "x\u{323}")}{each("\u{300}", "\u{301}")}s"
  expect key(accented) == unicode.nfc(accented)
}

// Lists

test "a list's items are separated by semicolons, commas or line breaks" {
  expect items("Alcohol; air  travel,lobbying\r\ngifts;")
    == ["Alcohol", "air travel", "lobbying", "gifts"]
  expect items(each("", " ", ";", "\u{200b}")).is_empty()
}

test "every kind of line break separates items, and so do other scripts' commas" {
  separator =
    each("\u{b}\u{c}\u{85}\u{2028}\u{2029}\u{ff0c}\u{ff1b}\u{3001}\u{60c}\u{61b}".char_list())
  expect items("wine{separator}gifts") == ["wine", "gifts"]
}

test "punctuation separates items just if it's some form of a comma or a semicolon" {
  for mark in chars_with("Punctuation") {
    separates = unicode.nfkc("{mark}") is "," | ";" | "\u{3001}" | "\u{60c}" | "\u{61b}"
    expected: List<Text> = if separates { ["wine", "gifts"] } else { ["wine{mark}gifts"] }
    expect items("wine{mark}gifts") == expected
  }
}

// Names in the files, from reading to the report

test "a ban holds however its list was pasted" {
  list =
    each("wine\u{b}gifts", "gifts\u{2028}wine", "wine\u{ff1b}gifts", "wine\u{1}", " Wi\u{ad}ne")
  expect report_of("A,100,10%,direct,,,{list},", "Party,wine,5,A")
    .contains("$0.00 is funded and $5.00 is unfunded")
}

test "a ban holds when its list has a half-width comma, or a small or Greek semicolon" {
  separator = each("\u{ff64}", "\u{fe54}", "\u{37e}")
  expect report_of("A,100,10%,direct,,,wine{separator}gifts,", "Party,wine,5,A")
    .contains("$0.00 is funded and $5.00 is unfunded")
}

test "a ban holds whichever keyboard or word processor wrote its name" {
  (banned, typed) = each(
    ("alcohol", "ａｌｃｏｈｏｌ"),
    ("アルコール", "ｱﾙｺｰﾙ"),
    ("officers\u{2019} pay", "officers' pay"),
    ("travel \u{2013} foreign", "travel - foreign"),
    ("first\u{2011}class", "first-class"),
    ("İÇKİ", "içki"),
  )
  expect report_of("A,100,10%,direct,,,{banned},", "Party,{typed},5,A")
    .contains("$0.00 is funded and $5.00 is unfunded")
}

test "no grant can have the name that the report gives an unfunded piece, in any spelling" {
  first_piece = report_of("A,0,0%,direct,,,,", "Pay,salary,5,A").lines()[2].words().list()
  label = first_piece[3]
  wide = label.char_list().map(char => "{Char.of(u32(Int(char) + 0xfee0)) else char}").join("")
  name = each(Text(label), label.lower_ascii(), " {label}\u{200e}", wide)
  expect report_of("{name},10,0%,direct,,,,", "") fails sheet.Mistake { line: 2, .. }
}
