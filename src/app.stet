// The state of the editor, and what the user can do to it.
import io
import ./check { Review }
import ./dance { Dance }
import ./figures { Book }
import ./files { ChangedElsewhere, DanceFile }
import ./sheet { Sheet }

const new_dance = "title: A new dance\nformation: improper\ntune: A1 16, A2 16, B1 16, B2 16\n\n"

pub type Mode = writing | confirming_quit | confirming_overwrite(then_quits: Bool) | finished

// A message that stays until the next key.
pub data Notice { text: Text, is_error: Bool = false }

pub data App {
  file: DanceFile,
  book: Frozen<Book>,
  sheet: Sheet,
  mode: Mode = :writing,
  notice: Notice? = none,
  // The first line that's on the screen.
  top_row: Size = 0,
}

pub fn App.new(take file: DanceFile, take book: Book) -> App {
  sheet = Sheet.new(file.text() else new_dance)
  App { file, book: Frozen.of(book), sheet }
}

pub fn App.has_unsaved_changes(self) -> Bool { @sheet.text() != (@file.text() else new_dance) }

pub fn App.save(edit self, then_quits: Bool = false, overwrites: Bool = false) {
  @mode = :writing
  @file.save(@sheet.text(), overwrites) catch e {
    match e {
      ChangedElsewhere(_) => @mode = :confirming_overwrite(then_quits)
      io.Error(reason) => @notice = Notice { text: "Not saved: {reason}", is_error: true }
    }

    return
  }

  @notice = Notice { text: "Saved {@file.name}" }
  if then_quits { @mode = :finished }
}

pub fn App.ask_to_quit(edit self) {
  @mode = if @has_unsaved_changes() { :confirming_quit } else { :finished }
}

// What the text means, as of now. It's worked out for each frame, so that it's never stale.
pub data Reading { dance: Dance, review: Review, caret_row: Size }

pub fn App.reading(self) -> Reading {
  written = dance.read(@sheet.text(), @book.value)
  Reading { dance: written, review: check.review(written), caret_row: @sheet.caret_row() }
}

pub fn Reading.caret_line(self) -> read dance.Line { @dance.lines[@caret_row] }

pub fn Reading.caret_step(self) -> check.Step { @review.steps[@caret_row] }

// Scrolls as little as it can to show the caret in this many rows, with no spare rows at the end.
pub fn App.scroll_to_caret(edit self, reading: Reading, rows: Size) {
  lowest = reading.caret_row + 1 - rows
  highest = min(reading.caret_row, reading.dance.lines.size - rows)
  @top_row = max(min(max(@top_row, lowest), highest), 0)
}
