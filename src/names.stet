// Names as people type them. A forbidden category mustn't slip through by how it was typed.
import unicode

// Trims a text, and makes each run of white space in it one space.
pub fn tidy(text: Str) -> Text { unicode.words(text).join(" ") }

// Two names are the same if their keys are. A key ignores case, extra spaces and the invisible
// characters that come along with pasted text.
pub fn key(name: Str) -> Text {
  visible = unicode.split_where(name, char => unicode.is_default_ignorable(char)).join("")
  unicode.name_key(tidy(visible))
}

// People separate a list's items by any of these, so none of them can be part of a name.
const separators = ascii_set(",;\r\n")

// Returns the items of a list that's written in one cell, without the blank ones.
pub fn items(cell: Str) -> List<Text> {
  cell.split_in(separators).map(item => tidy(item)).filter(item => not key(item).is_empty())
}
