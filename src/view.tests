import system { FakeDisk }
import unicode
import ./desk { Desk, floor_of, moves_of, sheet_of }
import ./figure_file { standard }
import ./floor { Formation }
import ./keys { ctrl, home, page_up, paste, up }
import ./samples { baby_rose, cross_and_swing, lakeside, lines_of }

with Fs, Disk, FileInfo, FileControl = FakeDisk.new()

test "the floor shows the dancers before and after the call at the caret" {
  var desk = Desk("\n{baby_rose}")
  expect floor_of(desk.press(page_up)) == "R1 L1 / L2 R2"
  expect floor_of(desk.press(keys.down)) == "R1 L1 L2 R2 / L2 R2 R1 L1"
  expect floor_of(desk.press(keys.down)) == "L2 R2 R2 L1 / R1 L1 L2 R1"
}

test "the verdict follows each edit, and its undoing" {
  var desk = Desk(baby_rose)
  expect desk.press("").contains("✓ Passes")
  expect desk.press(ctrl('k')).contains("Doesn't pass yet: 8 beats short · ends in place")
  expect desk.press(up + ctrl('k')).contains("16 beats short · ends out of place")
  expect desk.press(ctrl('z') + ctrl('z')).contains("✓ Passes")
  expect desk.press(ctrl('y')).contains("8 beats short")
}

test "a wrong start is flagged at its line, and explained when the caret is there" {
  var desk = Desk("left hand star\n")
  screen = desk.press("partners swing")
  expect screen.lines().filter(row => row.contains("│✗")).map(row => row.contains("partners swing"))
    == [true]
  expect screen.contains("Line 2: partners swing needs partners on the same side")
  expect screen.contains("can't start") and screen.contains("fix line 2 ·")
  expect desk.press("\r").contains("Line 3, skipping ✗ lines")
}

// Each `line` picks a call, or a line of another kind. Only a call is repeated.
type Pick { line: u8, repeats: u8 }
type ShortDance = List<Pick> where it.size <= 5

test "at every line, the floor, the flags and the moves agree with a plain walk" (
  formation: Formation,
  picks: ShortDance,
) {
  calls = standard().calls()
  others = ["", "# a note", "moonwalk"]
  choices = picks.map(pick => Int(pick.line) % (calls.size + others.size))
  counts = picks.map(pick => if pick.repeats % 2 == 0 { 1 } else { 2 + Int(pick.repeats) / 2 % 8 })
  lines = List.filled_by(picks.size, row => {
    call = calls.get(choices[row]) else return Text(others[choices[row] - calls.size])
    call.line() + if counts[row] > 1 { " x{counts[row]}" } else { "" }
  })

  var desk = Desk(([Text("formation: {formation.name}")] + lines).join("\n"), (80, 60))
  _ = desk.press(page_up)
  var lineup = formation.start()
  var flags: List<Bool> = [false]  // The first line has the formation.
  for row, at in choices {
    screen = desk.press(keys.down)
    var after: Lineup? = lineup
    for _ in 0..counts[row] {
      after = if after is some(from) { calls.get(at)?.figure.results.get(from) } else { none }
    }

    expect floor_of(screen) == side_by_side(lineup, after)

    is_flagged = if at < calls.size { after is none } else { lines[row] == "moonwalk" }
    flags.push(is_flagged)
    expect sheet_of(screen, flags.size).map(drawn => drawn.starts_with("✗")) == flags

    possible = calls
      .filter(call => call.figure.results.has(lineup))
      .map(call => Text(unicode.first_graphemes("{call.length} {call.figure.name}", 30)))
    listed = moves_of(screen)
    if at >= calls.size {
      expect listed.sorted() == possible.sorted()
    } else {
      expect listed.size > 0 and listed.all(move => possible.has(move))
    }

    lineup = after else lineup
  }
}

// Returns what `floor_of` should find.
fn side_by_side(before: Lineup, after: Lineup?) -> Text {
  shown = if after is some(moved) { [before, moved][..] } else { [before][..] }
  top = shown.map(lineup => "{lineup.top_left.label} {lineup.top_right.label}")
  bottom = shown.map(lineup => "{lineup.bottom_left.label} {lineup.bottom_right.label}")
  "{top.join(" ")} / {bottom.join(" ")}"
}

test "the verdict counts the flagged lines" {
  var desk = Desk("left hand star\nrobins chain\nmoonwalk\npartners swing")
  expect desk.press("").contains("fix line 2 and 2 more ·")
}

test "the sheet scrolls to the caret, down and sideways" {
  var desk = Desk("# first\n" + "\n".repeat(40) + "# " + "x".repeat(100) + " last")
  expect desk.press("").contains("x last") and not desk.press("").contains("first")
  expect desk.press(home).contains("# xxx")
  expect desk.press(page_up.repeat(5)).contains("# first")
}

test "a screen of any size can be drawn" (columns: u8, rows: u8) {
  _ = Desk(baby_rose, (Int(columns), Int(rows)))
}

test "the margin brackets each phrase, and counts its beats" {
  var desk = Desk(baby_rose.replace("places\n", "places\n# smile\n") + "\nbalance the ring")
  screen = desk.press("")
  expect sheet_of(screen, 8) == [
    "  1 A1[ 1-16 neighbors balance and swing",
    "  2 A2┌17-24 circle left 3 places",
    "  3   │      # smile",
    "  4   └25-32 partners do-si-do",
    "  5 B1[33-48 partners balance and swing",
    "  6 B2┌49-56 robins chain",
    "  7   └57-64 left hand star",
    "  8    65-68 balance the ring",
  ]
  expect screen.contains("Line 8: the tune ends before this call does")
}

test "a long call scrolls beside its margin" {
  var desk = Desk("")
  _ = desk.press("robins allemande 1 1/2 ")
  for key in "# by the right hand, and look for your partner".chars {
    expect sheet_of(desk.press("{key}"), 1)[0].starts_with("  1 A1┌ 1-8  ")
  }

  expect sheet_of(desk.press(""), 1)[0].ends_with("your partner")
  expect sheet_of(desk.press(home), 1)[0].starts_with("  1 A1┌ 1-8  robins")
}

test "a long title scrolls beside its blank margin" {
  var short = Desk("title: Rose")
  expect sheet_of(short.press(""), 1) == ["  1          title: Rose"]
  var desk = Desk("title: The Baby Rose of Pinewoods Camp, second version")
  expect sheet_of(desk.press(""), 1) == ["  1          f Pinewoods Camp, second version"]
}

table Opener | words: Str {
  call       | "left hand star # "
  flagged    | "robins chain # "
  setting    | "title: "
  note       | "# "
}

table Filler | letters: Str {
  narrow     | "abcdefg"
  spaced     | "a b\t"
  wide       | "踊り"
  accented   | "e\u{301}"
  invisible  | "a\u{200b}\u{ad}\u{200d}"
}

type Fillers = List<Filler> where it.size <= 20
type Columns = Int where 60 <= it <= 100

test "wherever the caret is in a line, the margin is the same and the caret is on its letter" (
  opener: Opener,
  fillers: Fillers,
  columns: Columns,
  has_long_tune: Bool,
) {
  set_time_limit(120s)
  line = opener.words + fillers.map(filler => filler.letters).join("") + "z".repeat(columns - 45)
  var desk =
    Desk((if has_long_tune { "tune: Liberty 999" } else { "" }) + "\n" + line, (columns, 24))
  start = desk.press(home).lines()[3]
  (indent, _) = desk.frame().cursor else panic("there's no caret")
  margin = unicode.first_graphemes(start, indent)
  for letter in unicode.graphemes(line) {
    frame = desk.frame()
    (column, row) = frame.cursor else panic("there's no caret")
    expect frame.text().lines()[row].starts_with(margin) and column >= indent
    if letter.is_ascii() {
      expect letter_at(frame.text().lines()[row], column) == letter.replace("\t", " ")
    }

    desk.session.send_keys(keys.right)
  }
}

fn letter_at(row: Str, column: Int) -> Text? {
  var passed = 0
  for letter in unicode.graphemes(row) {
    if passed == column { return letter }
    passed += tui.display_width(letter)
  }

  none
}

test "a call that runs over its phrase is marked, and the dance can still pass" {
  var desk = Desk("tune: A 16, B 16\nleft hand star\nneighbors swing (16)\nleft hand star")
  screen = desk.press(up)
  expect sheet_of(screen, 4)[1..] == [
    "  2 A┌ 1-8  left hand star",
    "  3  ~ 9-24 neighbors swing (16)",
    "  4 B└25-32 left hand star",
  ]
  expect screen.contains("Line 3: this runs 8 beats past the end of A")
    and screen.contains("Passes")
}

test "the bar shows how much of the tune is filled, and the caret's call" {
  var desk = Desk("tune: A 8, B 8\nbalance the ring\nleft hand star")
  expect desk.press("").lines()[0].trim() == "A ▄▄▄▄████ B ████····"
}

test "no keys crash the editor, or change the file unless it's saved" (choices: List<u8>) {
  var desk = Desk(baby_rose.lines()[..3].join("\n"))
  others: List<Text> = [
    "s",
    "#",
    ":",
    "(",
    "踊",
    "\r",
    up,
    keys.down,
    home,
    keys.backspace,
    ctrl('k'),
    paste("\t" + ctrl('a')),
  ]
  for choice in choices.first_items(40) {
    if desk.session.has_quit() { break }
    before = copy Fs.files["reel"]
    events = desk.session.active_events()
    if choice % 2 == 0 {
      desk.session.send_event(events[choice / 2 % events.size])
    } else {
      desk.session.send_keys(others[choice / 2 % others.size])
    }

    _ = desk.frame()
    expect Fs.files["reel"] == before or desk.state.notice?.text == "Saved reel"
  }
}

test "a half-typed call gets a hint, and nonsense gets a reason" {
  var desk = Desk("")
  expect desk.press("circ").contains("Tab completes it")
  expect desk.press("us").contains(`there's no figure called "circus"`)
}

test "a phrase with no count is flagged, with how to write it" {
  var desk = Desk("")
  screen = desk.press("tune: A8, B8")
  expect screen.contains(
    "Line 1: give each phrase a name and 1 to 999 beats, as in tune: A 16, B 16"
  )
  expect screen.contains("fix line 1 · 64 beats short")
  expect desk.press(ctrl('k') + "tune: A 8, B 8").contains("yet: 16 beats short")
}

test "a wide screen has everyone's places beside each call that leaves room" {
  var desk = Desk("neighbors swing\nrobins chain # {"x".repeat(32)}", (100, 24))
  rows = desk.press("").lines().map(row => Text(row))
  expect rows[2].contains("L2 R2 / R1 L1 │")
  expect rows[3].contains("x".repeat(32)) and not rows[3].contains(" / ")
}

test "on each line of a sound figure, the floor tries it from where the calls above end" {
  stay = "figure: stay; beats: 4; from: anywhere; result: same places"
  var desk = Desk(lines_of("{cross_and_swing}; neighbors swing; {stay}"))
  for _ in 0..4 {
    expect floor_of(desk.press("")) == "L2 R2 L2 R2 / R1 L1 R1 L1"
    _ = desk.press(up)
  }

  for _ in 0..3 {
    expect floor_of(desk.press(up)) == "R1 L1 L1 R2 / L2 R2 R1 L2"
  }
}

test "a figure that can't start where it's defined says so, and isn't flagged" {
  var desk = Desk(lines_of("circle left 3 places; {cross_and_swing}"))
  screen = desk.press("")
  expect screen.contains("can't start") and not screen.contains("✗")
}

test "the floor tries no figure on a faulty or repeated one's lines, or on a note in one" {
  var desk = Desk(
    lines_of(
      each(
        "figure: a; beats: 0; like: half a hey",
        "figure: a; like: half a hey; figure: a; like: half a hey",
        "figure: a; # slowly; like: half a hey",
      )
    )
  )
  screen = desk.press(up)
  expect floor_of(screen) == "R1 L1 / L2 R2" and not screen.contains("can't start")
}

test "mending a figure mends its calls at once, and undoing that flags both again" {
  chain = "figure: robins chain; beats: 8; from: robins on the right; result: robins fly"
  var desk = Desk(lakeside + lines_of(chain))
  faulty = "fix line 12 and 1 more · 8 beats short"
  screen = desk.press(up.repeat(4) + "\t")
  expect screen.contains(faulty) and screen.contains("Line 12: this figure has a mistake")
  expect screen.contains("No match")
  expect desk.state.moves(desk.state.reading()).calls.all(call => call.line() != "robins chain")

  _ = desk.press(keys.escape)
  expect desk.press(keys.page_down + keys.end + keys.backspace.repeat(3) + "swap")
    .contains("✓ Passes")
  while not desk.state.sheet.text().ends_with("fly") {
    expect not desk.press(ctrl('z')).contains("✓ Passes")
  }

  expect desk.press("").contains(faulty) and not desk.state.has_unsaved_changes()
}

test "a call of a faulty figure names the line to fix, even if other moves match it" {
  var desk = Desk(lines_of("figure: neighbors swing; beats: lots; neighbors swing"))
  screen = desk.press("")
  expect moves_of(screen) == ["16 neighbors balance and swing"]
  expect screen.contains("Line 3: this figure has a mistake, so fix line 2")
}
