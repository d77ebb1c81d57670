// The state of the editor, and the commands that write moves and endings into its text.
import ./completion { Moves }
import ./dance
import ./endings { Ending }
import ./figures { Book, Call }
import ./files { DanceFile }
import ./reading { Reading }
import ./sheet { Sheet }
import ./spare { Spare }
import ./syntax

pub const new_dance =
  "title: A new dance\nformation: improper\ntune: A1 16, A2 16, B1 16, B2 16\n\n"

// Why the dance on the screen could be lost if the editor ended.
pub type Risk = unsaved_changes | file_disturbed

pub type Mode =
  | writing
  | choosing_move(selected: Size)
  | choosing_ending(List<Ending>, selected: Size)
  | showing_card
  | confirming_quit(Risk)
  | confirming_overwrite(then_quits: Bool)
  | finished

// A message that stays until the next key.
pub data Notice { text: Text, is_error: Bool = false }

pub data App {
  file: DanceFile,
  spare: Spare,
  // The usual figures. The dance may add to them, or replace them.
  book: Frozen<Book>,
  sheet: Sheet,
  mode: Mode = :writing,
  notice: Notice? = none,
  // The first line that's on the screen.
  top_row: Size = 0,
}

pub fn App.new(take file: DanceFile, take book: Book) -> App {
  sheet = Sheet.new(file.text() else new_dance)
  spare = Spare.new(file.name)
  App { file, spare, book: Frozen.of(book), sheet }
}

pub fn App.tell(edit self, take text: Text) { @notice = Notice { text } }

pub fn App.has_unsaved_changes(self) -> Bool {
  files.plain_text(@sheet.text()) != (@file.text() else new_dance)
}

pub fn App.reading(self) -> Reading {
  claim identical(result.dance, dance.read(@sheet.text(), @book.value))
  claim result.caret_row == @sheet.caret_row() and result.caret_text == @sheet.caret_line()

  Reading.new(@sheet, @book.value)
}

pub fn App.complete(edit self, reading: Reading, moves: Moves) {
  match completion.tab_action(reading, moves) {
    :refuse(why) => @tell(why)
    :write(call) => @use_move(reading, call)
    :choose => @mode = :choosing_move(0)
    :do_nothing => {}
  }
}

pub fn App.use_move(edit self, reading: Reading, call: Call) {
  typed = completion.typed_call(reading) else panic("moves are only chosen on a line for a call")
  @sheet.replace_line_start(typed.size, syntax.spell(call, reading.dance.definitions.book))
  @mode = :writing
}

// Offers endings, or says why there are none.
pub fn App.suggest_endings(edit self, reading: Reading) {
  proved require @mode is :writing
  spec suggested = endings.suggest(reading.dance, reading.dance.repertoire())
  claim (@mode is :choosing_ending(..))
    == (suggested.size > 0 and every step in reading.review.steps { not step.is_flagged })
  claim if @mode is :choosing_ending(offered, _) { identical(offered, suggested) }

  if reading.review.passes { return @tell("The dance is already finished.") }

  // An ending can't make up for a flagged line, and the places below one are only a guess.
  if reading.review.first_flagged_row() is some(row) { return @tell("Fix line {row + 1} first.") }

  left = reading.beats_left()
  if left <= 0 {
    return @tell("No beats are left for an ending. Take out a call first.")
  }

  found = endings.suggest(reading.dance, reading.dance.repertoire())
  if found.is_empty() {
    return @tell(
      "No figures reach the right places in {left.with_noun("beat", "beats")}. Take out a call first."
    )
  }

  @mode = :choosing_ending(found, 0)
}

pub fn App.use_ending(edit self, reading: Reading, ending: Ending) {
  @sheet.append(ending.lines(reading.dance))
  @mode = :writing
}

// Scrolls as little as it can to show the caret in this many rows, with no spare rows at the end.
pub fn App.scroll_to_caret(edit self, reading: Reading, rows: Size) {
  lowest = reading.caret_row + 1 - rows
  highest = min(reading.caret_row, reading.dance.lines.size - rows)
  @top_row = max(min(max(@top_row, lowest), highest), 0)
}
