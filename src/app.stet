// The state of the editor, and what the user can do to it.
import ./check { Review }
import ./dance { Dance }
import ./figures { Book }
import ./sheet { Sheet }

pub data App {
  file_name: Text,
  book: Frozen<Book>,
  sheet: Sheet,
  // The first line that's on the screen.
  top_row: Size = 0,
}

pub fn App.new(file_name: Str, take book: Book, text: Str) -> App {
  App { file_name, book: Frozen.of(book), sheet: Sheet.new(text) }
}

// What the text means, as of now. It's worked out for each frame, so that it's never stale.
pub data Reading { dance: Dance, review: Review, caret_row: Size }

pub fn App.reading(self) -> Reading {
  written = dance.read(@sheet.text(), @book.value)
  Reading { dance: written, review: check.review(written), caret_row: @sheet.caret_row() }
}

pub fn Reading.caret_line(self) -> read dance.Line { @dance.lines[@caret_row] }

pub fn Reading.caret_step(self) -> check.Step { @review.steps[@caret_row] }

// Scrolls as little as it can to show the caret in this many rows, with no spare rows at the end.
pub fn App.scroll_to_caret(edit self, reading: Reading, rows: Size) {
  lowest = reading.caret_row + 1 - rows
  highest = min(reading.caret_row, reading.dance.lines.size - rows)
  @top_row = max(min(max(@top_row, lowest), highest), 0)
}
