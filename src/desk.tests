// Runs the editor's view with no terminal, and reads back what it draws. A test that uses it needs
// a fake disk. In a file that also has scenarios, each such test has to provide its own.
import system { FakeDisk }
import unicode
import extra/term_ui as ui
import extra/tui
import ./app { App }
import ./figure_file { standard }
import ./files { DanceFile }
import ./view

with Fs, Disk, FileInfo, FileControl = FakeDisk.new()

pub data Desk { state: App, session: ui.Session }

// Opens the file "reel", which holds this text.
pub fn Desk.new(text: Str, size: (Int, Int) = (80, 24)) -> Desk {
  Fs.files["reel"] = copy text.bytes
  file = DanceFile.open("reel", "reel")
  var desk = Desk { state: App.new(file, standard()), session: ui.Session.new(size) }
  _ = desk.frame()
  desk
}

pub fn Desk.frame(edit self) -> tui.Frame {
  @session.render((edit provider) => with ui.View = edit provider { view.show(edit @state) })
}

// Reads the text as --figures would.
pub fn Desk.use_figures(edit self, text: Str) {
  Fs.files["figures"] = copy text.bytes
  @state.book = Frozen.of(figure_file.parse(files.read_plain("figures")))
}

// Returns the text on the screen after these keys are typed.
pub fn Desk.press(edit self, typed: Str) -> Text {
  @session.send_keys(typed)
  @frame().text()
}

// Returns the dancers who are drawn on the floor, a row at a time.
pub fn floor_of(screen: Str) -> Text {
  rows = screen.lines().filter(row => row.has('\\'))
  rows.map(row => row.split('\\').filter_map(part => part.cut_last('/').1).join(" ")).join(" / ")
}

// Returns the rows of the panel that lists the moves, without its border.
pub fn moves_of(screen: Str) -> List<Text> {
  rows = screen.lines().map(row => Text(row.trim_prefix(unicode.first_graphemes(row, 48))))
  title = rows.find_where(row => row.contains("an start")) else panic("there's no list of moves")
  rows[title + 1..]
    .filter(row => row.starts_with("│"))
    .map(row => Text(row.replace("│", "").trim()))
    .filter(row => not row.is_empty())
}

// Returns the first rows of the sheet, without its border.
pub fn sheet_of(screen: Str, rows: Size) -> List<Text> {
  screen.lines()[2..2 + rows]
    .map(row => Text(unicode.first_graphemes(row, 47).trim_prefix("│").trim_end()))
}
