// barndance DANCE [--figures FILE] [--print]
//
// An editor for the calls of a barn dance.
import cli
import io
import screen_io { ScreenIo }
import system
import terminal
import extra/term_ui as ui
import ./app { App }
import ./card
import ./card_file
import ./check
import ./dance
import ./figure_file
import ./figures { Book }
import ./files { DanceFile }
import ./saving
import ./spare { Spare }
import ./view

// These are the only ways in which a file is changed.
claim never uses files except [
  files.read,
  DanceFile.save,
  card_file.save,
  Spare.keep,
  Spare.remove,
  Spare.rescue,
]

// Edits the barn dance in the file DANCE, and checks it against the music.
data Options {
  dance: cli.File,
  figures: cli.File?,  // use these figures in place of the standard ones
  print: Bool,         // print the caller's card, and exit with 1 if the dance doesn't pass
}

Options is cli.Cli { dance as "DANCE", figures as "--figures FILE" }

// How long the program has to finish after a signal such as SIGTERM.
const time_to_stop = 5s

type Failure { message: LogLine }

fn load_figures(file: cli.File?) -> Book {
  named = file else return figure_file.standard()
  text = files.read_plain(named.path()) catch e {
    fail Failure { message: "can't read the figures: {e}" }
  }

  figure_file.parse(text) catch e {
    fail Failure { message: "{named}, line {e.line_number}: {system.unquoted_line(e.message)}" }
  }
}

fn print_card(file: cli.File, book: Book) -> u8 {
  // The card and the exit code are both those of the dance that was read.
  claim if succeeds {
    any files.read_plain(_) returned text {
      io.printed() == card.text(dance.read(text, book))
        and result == if check.review(dance.read(text, book)).passes { 0 } else { 1 }
    }
  }

  text = files.read_plain(file.path()) catch e {
    fail Failure { message: "can't read the dance: {e}" }
  }

  written = dance.read(text, book)
  io.write_stdout(card.text(written)) catch e {
    fail Failure { message: "can't print the card: {e}" }
  }

  if check.review(written).passes { 0 } else { 1 }
}

fn run_editor(named: cli.File, take book: Book) -> u8 {
  // However the screen ends, unless it's by quitting, any unsaved text is rescued.
  claim after run_on_screen(_) failed _ { rescue_or_remove_spare called }
  claim if succeeds and result != 0 {
    after run_on_screen(_) returned _ { rescue_or_remove_spare called }
  }

  file = DanceFile.open(named.path(), named.text()) catch e {
    fail Failure { message: "can't read the dance: {e}" }
  }

  var state = App.new(file, book)
  run_on_screen(edit state) catch e {
    rescue_or_remove_spare(edit state)
    fail Failure { message: "can't use the terminal: {e}" }
  }

  if state.mode is :finished {
    remove_spare(edit state)
    return 0
  }

  rescue_or_remove_spare(edit state)
  130  // as a shell reports Ctrl-C
}

fn run_on_screen(edit state: App) {
  options = ui.Options { uses_mouse: false }
  (_, received) = terminal.full_screen(time_to_stop, screen => with ScreenIo = screen.io() {
    ui.run(edit state, options, (edit draft, edit provider) => with ui.View = edit provider {
      // The program is killed if it's still computing or drawing once `time_to_stop` is over. So
      // the text is kept before it does either.
      saving.update_spare(edit draft)
      view.show(edit draft)
    })
  })

  // If a signal stopped the program, it exits by that signal once main has returned.
  if received is some(signal) { Signals.exit_with_signal(signal) }
}

// The editor has ended without asking, as when its window is closed. If the dance is at risk, this
// rescues it, and otherwise it removes any spare copy. The dance's own file is left alone, since
// the user may not have wanted these changes.
fn rescue_or_remove_spare(edit state: App) {
  claim (not state.has_unsaved_changes() and last saving.risk returned none)
    or any Spare.rescue(_, text) returned _ { text == state.sheet.text() }
    or any Console.print(text) returned _ { text == state.sheet.text() }
  claim identical(state.sheet, old state.sheet)

  if saving.risk(state) is none { return remove_spare(edit state) }
  path = state.spare.rescue(state.sheet.text()) catch e {
    Log.line("barndance: can't keep your unsaved changes, so here they are: {e}")
    return Console.print(state.sheet.text())
  }

  Log.line("barndance: your unsaved changes are in {path.display()}")
}

fn remove_spare(edit state: App) {
  state.spare.remove() catch e { Log.line("barndance: a spare copy is left behind: {e}") }
}

fn run(options: Options) -> u8 {
  book = load_figures(options.figures)
  if options.print { print_card(options.dance, book) } else { run_editor(options.dance, book) }
}

pub fn main() -> u8 {
  options = cli.read<Options>("barndance") catch e { return cli.report(e) }
  run(options) catch failure { io.report(2, "barndance: {failure.message}") }
}
