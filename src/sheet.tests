import system { FakeDisk }
import ./desk { Desk }
import ./keys {
  backspace, ctrl, ctrl_left, delete, down, end, home, left, page_down, page_up, paste, right, up,
}

with Fs, Disk, FileInfo, FileControl = FakeDisk.new()

fn Sheet.type_keys(edit self, typed: Str) {
  var parser = tui.InputParser.new(1000)
  parser.push(typed)
  while parser.next() is some(event) { _ = @handle(event) }
}

// Returns the text, with | at the caret.
fn after(text: Str, typed: Str) -> Text {
  var sheet = Sheet.new(text)
  sheet.type_keys(typed)
  "{sheet.editor.before_cursor}|{sheet.editor.after_cursor}"
}

expect after("", "ab\rc") == "ab\nc|"
expect after("ab\ncd", home) == "ab\n|cd"
expect after("ab\ncd", home + backspace) == "ab|cd"
expect after("ab\ncd", home + up + end + delete) == "ab|cd"
expect after("ab\ncd", home + left + left + right) == "ab|\ncd"
expect after("ab\ncd\nef", up + ctrl('k')) == "ab\n|ef"
expect after("ab\ncd", ctrl('k')) == "ab\n|"
expect after("", paste("a\r\nb")) == "a\nb|"

test "Backspace may arrive as Ctrl-H, and Enter as a line feed" {
  expect after("", "ab" + ctrl('h') + "\nc") == "a\nc|"
}

test "Up and Down keep their column across a short line, and stop at the ends" {
  expect after("abcd\n\nabc", up + up) == "abc|d\n\nabc"
  expect after("abcd\nab\nabc", up + left + up) == "a|bcd\nab\nabc"
  expect after("ab\ncd", page_up + up) == "ab|\ncd"
  expect after("ab\ncd", up + page_down + down) == "ab\ncd|"
  expect after("踊りx\nabc", up) == "踊|りx\nabc"
}

test "Page Up and Page Down move by ten lines, and stop at the first" {
  var desk = Desk(List.filled(25, "# a note").join("\n"))
  for (key, line) in [(page_up, 15), (page_up, 5), (page_up, 1), (page_down, 11)] {
    expect desk.press(key).contains(" Line {line} ")
  }
}

test "Ctrl-Left goes back a word" {
  var desk = Desk("neighbors swing")
  _ = desk.press(ctrl_left + "balance and ")
  expect desk.state.sheet.text() == "neighbors balance and swing"
}

type Typed = letter | wide | enter | erase | erase_line | go_up | go_down | go_left | go_home

table bytes_of(typed: Typed) -> Text {
  :letter     => "a"
  :wide       => "踊"
  :enter      => "\r"
  :erase      => backspace
  :erase_line => ctrl('k')
  :go_up      => up
  :go_down    => down
  :go_left    => left
  :go_home    => home
}

test "any editing can be undone and redone" (steps: List<Typed>) {
  var sheet = Sheet.new("one\ntwo")
  for step in steps { sheet.type_keys(bytes_of(step)) }
  edited = sheet.text()
  for _ in steps { sheet.undo() }
  expect sheet.text() == "one\ntwo"
  for _ in steps { sheet.redo() }
  expect sheet.text() == edited
}

test "editing is the same, whichever way a terminal sends each key" (steps: List<Typed>) {
  typed = steps.map(step => bytes_of(step)).join("")
  for (usual, other) in [
    (backspace, ctrl('h')[..]),
    ("\r", "\n"),
    ("\r", "\x1bOM"),
    ("\x1b[", "\x1bO"),
    (home, "\x1b[1~"),
    (home, "\x1b[7~"),
  ] {
    expect after("one\ntwo", typed.replace(usual, other)) == after("one\ntwo", typed)
  }
}

test "lines are appended below the last one that's written" {
  (text, expected) = each(("", "x\ny"), ("a", "a\nx\ny"), ("a \n\n", "a \nx\ny\n\n"))
  var sheet = Sheet.new(text)
  sheet.append(["x", "y"])
  expect sheet.text() == expected
}
