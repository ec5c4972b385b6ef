// Names as people type them. A forbidden category mustn't slip through by how it was typed.
import unicode

// Trims a text, and makes each run of white space in it one space.
pub fn tidy(text: Str) -> Text { unicode.words(text).join(" ") }

// Two names are the same if their keys are. A key ignores case, extra spaces, typography and the
// invisible characters that come along with pasted text.
pub fn key(name: Str) -> Text {
  visible = unicode.split_where(name, char => is_invisible(char)).join("")
  var plain = ""
  for char in unicode.fold_full(unicode.nfkd(visible)).chars {
    // Turkish İ has become an i and a separate dot.
    if char == '\u{307}' and plain.ends_with("i") { continue }
    plain.push_char(plain_char(char))
  }

  if plain.contains("\u{301}") { plain = restore_apostrophes(plain) }
  tidy(unicode.nfc(plain))
}

// Returns each whole run of letters in a name's key.
pub fn words(name: Str) -> List<Text> {
  unicode
    .split_where(key(name), char => not unicode.is_letter(char))
    .filter(word => not word.is_empty())
    .map(word => Text(word))
}

// Word processors change quotes and hyphens as they're typed, and spreadsheets mostly don't.
fn plain_char(char: Char) -> Char {
  match char {
    '\u{2018}'..='\u{201b}' | '\u{2bc}' | '‹' | '›' | '`' | '′' => '\''
    '\u{201c}'..='\u{201f}' | '\u{2e42}' | '«' | '»' | '「'..='』' | '\u{301d}'..='\u{301f}' => '"'
    '\u{2053}' | '\u{2212}' => '-'  // the swung dash and the minus sign
    'ı' => 'i'                      // Both have I as their capital.
    else => if unicode.category(char) is :dash_punctuation { '-' } else { char }
  }
}

// Decomposing turns ´ into a space with an acute accent, and may put other accents between the two.
fn restore_apostrophes(decomposed: Str) -> Text {
  parts = unicode.split_where(decomposed, char => char.is_space())
  var restored = Text(parts[0])
  for part in parts[1..] {
    if part.cut_text("\u{301}") is (accents, some(rest)) and accents.chars.all(is_accent) {
      restored.add("'{accents}{rest}")
    } else {
      restored.add(" {part}")
    }
  }

  restored
}

fn is_accent(char: Char) -> Bool { unicode.category(char) is :nonspacing_mark | :spacing_mark }

fn is_invisible(char: Char) -> Bool {
  is_control = char is '\u{0}'..='\u{1f}' | '\u{7f}'..='\u{9f}'
  (is_control and not char.is_space()) or unicode.is_default_ignorable(char)
}

// People separate a list's items by any of these, so none of them can be part of a name. One that
// was missed would join two forbidden categories into one name, and so lift both bans.
fn is_separator(char: Char) -> Bool {
  is_line_break = char is '\n'..='\r' | '\u{85}' | '\u{2028}' | '\u{2029}'

  // Besides the plain ones, there are Arabic, Greek, vertical, small, wide and narrow forms.
  is_comma = char is ',' | '\u{60c}' | '\u{fe10}' | '\u{fe50}' | '\u{ff0c}'
  is_ideographic_comma = char is '\u{3001}' | '\u{fe11}' | '\u{fe51}' | '\u{ff64}'
  is_semicolon = char is ';' | '\u{61b}' | '\u{37e}' | '\u{fe14}' | '\u{fe54}' | '\u{ff1b}'
  is_line_break or is_comma or is_ideographic_comma or is_semicolon
}

// Returns the items of a list that's written in one cell, without the blank ones.
pub fn items(cell: Str) -> List<Text> {
  unicode
    .split_where(cell, char => is_separator(char))
    .map(item => tidy(item))
    .filter(item => not key(item).is_empty())
}
