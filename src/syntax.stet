// Takes apart a line of a dance or a figure file, and spells a call. A line has words, and then a
// note after any #. Its words are an entry if they have a colon, and otherwise a call.
import unicode
import ./figures { Beats, Book, Call, Count, name_key, parse_beats }
import ./invisible

// Returns the part of a line that has a meaning.
pub fn words_of(line: Str) -> Text { invisible.removed_from(line.cut('#').0) }

pub fn has_no_words(line: Str) -> Bool { words_of(line).is_blank() }

// Returns how many of the line's bytes its words take, without any spaces after them.
pub fn words_end(line: Str) -> Size { line.cut('#').0.trim_end().size }

// Whether the line has a note and nothing else, even if that note is empty.
pub fn is_note(line: Str) -> Bool { line.has('#') and has_no_words(line) }

// Returns "" if the line has no note.
pub fn note_of(line: Str) -> Text { invisible.trimmed(line.cut('#').1 else "") }

// A setting, or a line of a figure's definition, such as "beats: 8". Its key is in lower case.
pub data Entry { line_number: Int, key: Text, value: Text }

pub fn is_entry(line: Str) -> Bool { words_of(line).has(':') }

// Returns none if the line isn't an entry. Rows are counted from 0.
pub fn Entry.parse(row: Size, line: Str) -> Entry? {
  words = words_of(line)
  (key, some(value)) = words.cut(':') else return none
  Entry { line_number: row + 1, key: name_key(key), value: unicode.trim(value) }
}

// Returns an entry's value as it's written, for a title or an author, where a # begins no note.
pub fn free_text_of(line: Str) -> Text { invisible.trimmed(line.cut(':').1 else "") }

// The keys of the entries that follow a figure: line.
pub type BodyKey = beats | from | result | like

pub fn Entry.body_key(self) -> BodyKey? { BodyKey.from_name(@key) }

pub data Mistake { line_number: Int, message: Text }

pub fn Entry.mistake(self, message: Str) -> Mistake {
  Mistake { line_number: @line_number, message }
}

// A name ends at a parenthesis, in a figure: line as in a call.
pub fn name_in(words: Str) -> Str { words.cut('(').0 }

// What a call has in parentheses. It's `usual` if there are none.
pub type Length = usual | beats(Beats) | unreadable

// The parts of a call such as "neighbors swing (12) x2".
pub data CallParts {
  // All that comes before any count, which is the name and any length.
  move: Str,
  name: Str,
  length: Length = :usual,
  // What follows the x of any count. That count may not be allowed, as in "x10" or "x".
  number: Str? = none,
}

pub fn CallParts.of(words: Str, book: Book) -> CallParts {
  // A figure's name is taken whole, even if it ends like a count.
  claim if book.look_up(words.cut('(').0) is not none { result.name == words.cut('(').0 }

  name = name_in(words)
  if name.size < words.size {
    (length, number) = cut_count(words[name.size + 1..])
    move = words[..name.size + 1 + length.size]
    return CallParts { move, name, length: parse_length(length), number }
  }

  (move, number) = cut_count(words)
  if number is none or book.look_up(name) is not none { return CallParts { move: name, name } }
  CallParts { move, name: move, number }
}

// Reads what follows an opening parenthesis.
fn parse_length(text: Str) -> Length {
  digits = unicode.trim(text).strip_suffix(")") else return :unreadable
  :beats(parse_beats(digits) else return :unreadable)
}

// A count is a last word, after a space, that has an x and then no letter.
fn cut_count(words: Str) -> (Str, Str?) {
  trimmed = unicode.split_suffix_where(words, char => char.is_space()).0
  (before, last) = unicode.split_suffix_where(trimmed, char => not char.is_space())
  number = last.strip_prefix("x") else last.strip_prefix("X") else return (words, none)
  is_count = not before.is_empty() and not number.chars.any(char => unicode.is_letter(char))
  if is_count { (before, number) } else { (words, none) }
}

pub spec fn spells_count(number: Str, count: Int) -> Bool {
  number.size == 1 and number[0] == '0' + count
}

// Reads what follows the x of a count. A call that's danced once is written with no count.
pub fn parse_count(number: Str) -> Count? {
  claim if result is some(count) { count > 1 and spells_count(number, count) }

  [digit] = number.bytes else return none
  if digit is '2'..='9' { Int(digit - '0') } else { none }
}

// Returns the line that reads back as this call. It has even the usual length if the name and the
// count would otherwise spell another figure's name.
pub fn spell(call: Call, book: Book) -> Text {
  line = spell_move(call) + spell_count(call)
  is_ambiguous = call.count > 1 and book.look_up(line) is not none
  if is_ambiguous { spell_move(call, needs_length: true) + spell_count(call) } else { line }
}

// Returns the figure's name, and the call's length if that isn't the usual one.
pub fn spell_move(call: Call, needs_length: Bool = false) -> Text {
  name = call.figure.name
  if needs_length or not call.is_usual() { "{name} ({call.length})" } else { name }
}

// Returns what goes after the move, which is "" for a call that's danced once.
pub fn spell_count(call: Call) -> Text {
  if call.count == 1 { "" } else { " x{call.count}" }
}
