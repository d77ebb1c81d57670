// Some characters can't be seen, and make no difference to what a line means. Text from a web page
// often has them.
import unicode

pub fn has(char: Char) -> Bool {
  char is '\u{ad}' | '\u{200b}'..='\u{200f}' | '\u{2060}' | '\u{feff}'
}

pub fn removed_from(text: Str) -> Text {
  if text.is_ascii() { text } else { unicode.split_where(text, has).join("") }
}

// Trims a title or a note as if they weren't there, but keeps them, unless there's nothing else.
pub fn trimmed(text: Str) -> Text {
  (before, rest) = unicode.split_prefix_where(text, is_unseen)
  if rest.is_empty() { return "" }
  (middle, after) = unicode.split_suffix_where(rest, is_unseen)
  unicode.words(before).join("") + middle + unicode.words(after).join("")
}

pub fn is_unseen(char: Char) -> Bool { has(char) or char.is_space() }
