// The state of the editor, and what the user can do to it.
import io
import ./card
import ./card_file
import ./check { Review }
import ./completion
import ./dance { Dance }
import ./endings { Ending }
import ./figures { Book, Call, Count }
import ./files { ChangedElsewhere, DanceFile }
import ./floor { Lineup }
import ./sheet { Sheet }
import ./spare { Spare }
import ./syntax { CallParts }

const new_dance = "title: A new dance\nformation: improper\ntune: A1 16, A2 16, B1 16, B2 16\n\n"

// Why the dance on the screen could be lost if the editor ended.
pub type Risk = unsaved_changes | file_disturbed

pub type Mode =
  | writing
  | choosing_move(selected: Size)
  | choosing_ending(List<Ending>, selected: Size)
  | showing_card
  | confirming_quit(Risk)
  | confirming_overwrite(then_quits: Bool)
  | finished

// A message that stays until the next key.
pub data Notice { text: Text, is_error: Bool = false }

pub data App {
  file: DanceFile,
  spare: Spare,
  // The usual figures. The dance may add to them, or replace them.
  book: Frozen<Book>,
  sheet: Sheet,
  mode: Mode = :writing,
  notice: Notice? = none,
  // The first line that's on the screen.
  top_row: Size = 0,
}

pub fn App.new(take file: DanceFile, take book: Book) -> App {
  sheet = Sheet.new(file.text() else new_dance)
  spare = Spare.new(file.name)
  App { file, spare, book: Frozen.of(book), sheet }
}

fn App.tell(edit self, take text: Text) { @notice = Notice { text } }

pub fn App.has_unsaved_changes(self) -> Bool {
  files.plain_text(@sheet.text()) != (@file.text() else new_dance)
}

// This reads the file.
pub fn App.risk(self) -> Risk? {
  // There's only no risk if the dance was just found in its file, or is new and untouched.
  spec text = files.plain_text(@sheet.text())
  claim if result is none {
    not @has_unsaved_changes()
      and if @file.text() is none {
        text == new_dance
      } else {
        last files.read_plain returned held and held == text
      }
  }

  if not @file.is_intact() { return :file_disturbed }
  if @has_unsaved_changes() { :unsaved_changes } else { none }
}

// Keeps a spare copy for just as long as the dance is at risk. If that fails, it's tried again next
// time, and a rescue reports it.
pub fn App.update_spare(edit self) {
  claim last App.risk returned none or Spare.keep called
  claim before Spare.keep(_, text) { text == (old @sheet).text() }
  claim before Spare.remove(_) { last App.risk returned none }

  {
    // `risk` covers unsaved changes, but reads the dance's file first. Asking here saves that read
    // at each key.
    if @has_unsaved_changes() or @risk() is not none {
      _ = @spare.keep(@sheet.text())
    } else {
      @spare.remove()
    }
  } catch _ {}
}

pub fn App.save(edit self, then_quits: Bool = false, overwrites: Bool = false) {
  claim before DanceFile.save(_, text, is_forced) {
    text == (old @sheet).text() and is_forced == overwrites
  }

  claim (@mode is :finished) == (then_quits and DanceFile.save returned _)
  claim identical(@sheet, old @sheet)
  claim if DanceFile.save returned _ { not @has_unsaved_changes() }

  @mode = :writing
  @file.save(@sheet.text(), overwrites) catch e {
    match e {
      ChangedElsewhere(_) => @mode = :confirming_overwrite(then_quits)
      io.Error(reason) => @notice = Notice { text: "Not saved: {reason}", is_error: true }
    }

    return
  }

  @tell("Saved {@file.name}")
  if then_quits { @mode = :finished }
}

pub fn App.save_card(edit self, reading: Reading) {
  @mode = :writing
  card_file.save(@file.name, card.text(reading.dance)) catch e {
    @notice = Notice { text: "The card wasn't saved: {e}", is_error: true }
    return
  }

  @tell("The card is ready to print in {card_file.path(@file.name)}")
}

pub fn App.ask_to_quit(edit self) {
  @mode = if @risk() is some(risk) { :confirming_quit(risk) } else { :finished }
}

// What the text means, as of now. It's worked out for each frame, so that it's never stale.
pub type Reading {
  pub readonly dance: Dance,
  pub readonly review: Review,
  pub readonly caret_row: Size,
}
  claim identical(@review, check.review(@dance))

// Where the lines above the caret leave the dancers.
pub spec fn Reading.lineup_at_caret(self) -> Lineup {
  check.standing_after(@dance.formation.start(), @dance.lines[..min(@caret_row, @dance.lines.size)])
}

pub fn App.reading(self) -> Reading {
  claim identical(result.dance, dance.read(@sheet.text(), @book.value))
  claim result.caret_row == @sheet.caret_row()

  written = dance.read(@sheet.text(), @book.value)
  Reading { dance: written, review: check.review(written), caret_row: @sheet.caret_row() }
}

pub fn Reading.caret_line(self) -> read dance.Line { @dance.lines[@caret_row] }

pub fn Reading.beats_left(self) -> Int { @dance.tune.beats() - @review.end.beat }

pub fn Reading.caret_step(self) -> check.Step {
  claim result.before.lineup == @lineup_at_caret()

  @review.steps[@caret_row]
}

// The moves that can be danced at the caret's line, each with the count that's typed there. If none
// match what's typed, it has them all.
pub data Moves { calls: List<Call>, are_matches: Bool }

pub fn App.moves(self, reading: Reading) -> Moves {
  spec lineup = reading.lineup_at_caret()
  claim every call in result.calls { call.outcome(lineup) is not none }

  // A move that can be danced there is only left out in favor of some that match what's typed.
  spec words = if result.are_matches { @typed_call(reading)?.move else "" } else { "" }
  spec times = @typed_call(reading)?.count else 1
  claim if result.are_matches { result.calls.size > 0 }
  claim every call in result.calls { call.count == times }
  claim every call in reading.dance.repertoire() {
    if call.figure.repeated(lineup, times) is not none and completion.matches(call, words) {
      result.calls.has(Call { ..call, count: times })
    }
  }

  typed = @typed_call(reading) else TypedCall {}
  calls = reading.dance.repertoire().map(call => Call { ..call, count: typed.count })
  from = reading.caret_step().before
  matches = completion.complete(calls, reading.dance.tune, from, typed.move)
  if not matches.is_empty() { return Moves { calls: matches, are_matches: true } }
  Moves { calls: completion.complete(calls, reading.dance.tune, from, ""), are_matches: false }
}

// The part of a line that a completion replaces, which is its first `size` bytes.
pub data TypedCall { move: Text = "", count: Count = 1, size: Size = 0 }

// Returns the caret's line without its note, or none if the line isn't one for a call.
pub fn App.typed_call(self, reading: Reading) -> TypedCall? {
  line = @sheet.caret_line()
  if syntax.is_entry(line) or syntax.is_note(line) { return none }
  words = syntax.words_of(line)
  size = syntax.words_end(line)
  parts = CallParts.of(words, reading.dance.definitions.book)
  if parts.number is some(digits) and syntax.parse_count(digits) is some(count) {
    return TypedCall { move: parts.move, count, size }
  }

  // An x with no proper count after it may be the start of a word in a figure's name.
  TypedCall { move: words, size }
}

// Uses the only move that matches, or else starts choosing among them.
pub fn App.complete(edit self, reading: Reading, moves: Moves) {
  if @typed_call(reading) is none {
    @tell("A move goes on a line of its own.")
  } else if reading.dance.definitions.by_row.has(reading.caret_row) {
    @tell("A move here would cut the figure's definition in two.")
  } else if moves.are_matches and moves.calls[..] is [only] {
    @use_move(reading, only)
  } else if not moves.calls.is_empty() {
    @mode = :choosing_move(0)
  }
}

pub fn App.use_move(edit self, reading: Reading, call: Call) {
  typed = @typed_call(reading) else panic("moves are only chosen on a line for a call")
  @sheet.replace_line_start(typed.size, syntax.spell(call, reading.dance.definitions.book))
  @mode = :writing
}

// Offers endings, or says why there are none.
pub fn App.suggest_endings(edit self, reading: Reading) {
  proved require @mode is :writing
  spec suggested = endings.suggest(reading.dance, reading.dance.repertoire())
  claim (@mode is :choosing_ending(..))
    == (suggested.size > 0 and every step in reading.review.steps { not step.is_flagged })
  claim if @mode is :choosing_ending(offered, _) { identical(offered, suggested) }

  if reading.review.passes { return @tell("The dance is already finished.") }

  // An ending can't make up for a flagged line, and the places below one are only a guess.
  if reading.review.steps.find_where(step => step.is_flagged) is some(row) {
    return @tell("Fix line {row + 1} first.")
  }

  left = reading.beats_left()
  if left <= 0 {
    return @tell("No beats are left for an ending. Take out a call first.")
  }

  found = endings.suggest(reading.dance, reading.dance.repertoire())
  if found.is_empty() {
    return @tell(
      "No figures reach the right places in {left.with_noun("beat", "beats")}. Take out a call first."
    )
  }

  @mode = :choosing_ending(found, 0)
}

pub fn App.use_ending(edit self, reading: Reading, ending: Ending) {
  @sheet.append(ending.lines(reading.dance))
  @mode = :writing
}

// Scrolls as little as it can to show the caret in this many rows, with no spare rows at the end.
pub fn App.scroll_to_caret(edit self, reading: Reading, rows: Size) {
  lowest = reading.caret_row + 1 - rows
  highest = min(reading.caret_row, reading.dance.lines.size - rows)
  @top_row = max(min(max(@top_row, lowest), highest), 0)
}
