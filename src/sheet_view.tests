// The dance's text on the screen.
import system { FakeDisk }
import unicode
import ./desk { Desk, sheet_of }
import ./keys { home, page_up }

with Fs, Disk, FileInfo, FileControl = FakeDisk.new()

test "the sheet scrolls to the caret, down and sideways" {
  var desk = Desk("# first\n" + "\n".repeat(40) + "# " + "x".repeat(100) + " last")
  expect desk.press("").contains("x last") and not desk.press("").contains("first")
  expect desk.press(home).contains("# xxx")
  expect desk.press(page_up.repeat(5)).contains("# first")
}

test "a long call scrolls beside its margin" {
  var desk = Desk("")
  _ = desk.press("robins allemande 1 1/2 ")
  for key in "# by the right hand, and look for your partner".chars {
    expect sheet_of(desk.press("{key}"), 1)[0].starts_with("  1 A1┌ 1-8  ")
  }

  expect sheet_of(desk.press(""), 1)[0].ends_with("your partner")
  expect sheet_of(desk.press(home), 1)[0].starts_with("  1 A1┌ 1-8  robins")
}

test "a long title scrolls beside its blank margin" {
  var short = Desk("title: Rose")
  expect sheet_of(short.press(""), 1) == ["  1          title: Rose"]
  var desk = Desk("title: The Baby Rose of Pinewoods Camp, second version")
  expect sheet_of(desk.press(""), 1) == ["  1          f Pinewoods Camp, second version"]
}

table Opener | words: Str {
  call       | "left hand star # "
  flagged    | "robins chain # "
  setting    | "title: "
  note       | "# "
}

table Filler | letters: Str {
  narrow     | "abcdefg"
  spaced     | "a b\t"
  wide       | "踊り"
  accented   | "e\u{301}"
  invisible  | "a\u{200b}\u{ad}\u{200d}"
}

type Fillers = List<Filler> where it.size <= 20
type Columns = Int where 60 <= it <= 100

test "wherever the caret is in a line, the margin is the same and the caret is on its letter" (
  opener: Opener,
  fillers: Fillers,
  columns: Columns,
  has_long_tune: Bool,
) {
  set_time_limit(120s)
  line = opener.words + fillers.map(filler => filler.letters).join("") + "z".repeat(columns - 45)
  var desk =
    Desk((if has_long_tune { "tune: Liberty 999" } else { "" }) + "\n" + line, (columns, 24))
  start = desk.press(home).lines()[3]
  (indent, _) = desk.frame().cursor else panic("there's no caret")
  margin = unicode.first_graphemes(start, indent)
  for letter in unicode.graphemes(line) {
    frame = desk.frame()
    (column, row) = frame.cursor else panic("there's no caret")
    expect frame.text().lines()[row].starts_with(margin) and column >= indent
    if letter.is_ascii() {
      expect letter_at(frame.text().lines()[row], column) == letter.replace("\t", " ")
    }

    desk.session.send_keys(keys.right)
  }
}

fn letter_at(row: Str, column: Int) -> Text? {
  var passed = 0
  for letter in unicode.graphemes(row) {
    if passed == column { return letter }
    passed += tui.display_width(letter)
  }

  none
}

test "a wide screen has everyone's places beside each call that leaves room" {
  var desk = Desk("neighbors swing\nrobins chain # {"x".repeat(32)}", (100, 24))
  rows = desk.press("").lines().map(row => Text(row))
  expect rows[2].contains("L2 R2 / R1 L1 │")
  expect rows[3].contains("x".repeat(32)) and not rows[3].contains(" / ")
}
