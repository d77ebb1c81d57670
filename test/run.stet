// Writes a dance in the built program, PROGRAM, on a terminal of its own: it completes a move,
// takes an ending, saves the card and the dance, and quits.
import exec
import io
import net
import settings
import tasks
import extra/tui

const ctrl_e = "\x05"
const ctrl_p = "\x10"
const ctrl_q = "\x11"
const ctrl_s = "\x13"

// Plays the program's output on `screen`, which is a terminal emulator, until that shows `text`.
fn wait_for(terminal: net.Conn, edit screen: tui.Pane, text: Str) {
  while not screen.frame(0).text().contains(text) {
    output = tasks.limit_waits(10s, () => terminal.next()) catch _ { none }
    _ = screen.push(output else panic("it didn't show {text}, but {screen.frame(0).text()}"))
  }
}

fn main() {
  program = settings.program("PROGRAM") else panic("PROGRAM isn't set")
  options = exec.Start {
    input: :terminal,
    output: :terminal,
    rows: 24,
    columns: 80,
    input_permit: exec.any_input(),
  }

  :started(child) = exec.start("{program} reel.dance", options) else panic("it didn't start")
  terminal = Exec.stream(child, :input) else panic("it has no terminal")
  var screen = tui.Pane.new(80, 24, 0)
  wait_for(terminal, edit screen, "band")
  for (keys, shown) in [
    ("n bal\t", "48 beats short"),
    (ctrl_e, "Endings for the last 48 beats"),
    ("\r", "Passes"),
    (ctrl_p, "Caller's card"),
    ("\r", "ready to print"),
    (ctrl_q, "Save your changes?"),
  ] {
    terminal.add(keys.bytes)
    wait_for(terminal, edit screen, shown)
  }

  terminal.add(ctrl_s.bytes)

  // Read to the end, since it can't end while the terminal's buffer is full.
  while tasks.limit_waits(10s, () => terminal.next()) is not none {}
  if not exec.wait_for_end(child) is :exited(0) { panic("it didn't end cleanly") }
  for saved in [io.read_text("reel.dance"), io.read_text("cards/reel.dance.txt")] {
    if not saved.contains("neighbors balance and swing") { panic("it saved {saved}") }
  }
}
