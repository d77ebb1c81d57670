// Takes apart a line of a dance or a figure file. A line has words, and then a note after any #.
// Its words are an entry if they have a colon, and otherwise a call.
import unicode
import ./figures { name_key }
import ./invisible

// Returns the part of a line that has a meaning.
pub fn words_of(line: Str) -> Text { invisible.removed_from(line.cut('#').0) }

pub fn has_no_words(line: Str) -> Bool { words_of(line).is_blank() }

// Returns "" if the line has no note.
pub fn note_of(line: Str) -> Text { invisible.trimmed(line.cut('#').1 else "") }

// A setting, or a line of a figure's definition, such as "beats: 8". Its key is in lower case.
pub data Entry { line_number: Int, key: Text, value: Text }

pub fn is_entry(line: Str) -> Bool { words_of(line).has(':') }

// Returns none if the line isn't an entry. Rows are counted from 0.
pub fn Entry.parse(row: Size, line: Str) -> Entry? {
  words = words_of(line)
  (key, some(value)) = words.cut(':') else return none
  Entry { line_number: row + 1, key: name_key(key), value: unicode.trim(value) }
}

// Returns an entry's value as it's written, for a title or an author, where a # begins no note.
pub fn free_text_of(line: Str) -> Text { invisible.trimmed(line.cut(':').1 else "") }

// The keys of the entries that follow a figure: line.
pub type BodyKey = beats | from | result | like

pub fn Entry.body_key(self) -> BodyKey? { BodyKey.from_name(@key) }

pub data Mistake { line_number: Int, message: Text }

pub fn Entry.mistake(self, message: Str) -> Mistake {
  Mistake { line_number: @line_number, message }
}
