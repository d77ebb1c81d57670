// The screen as a whole.
import system { FakeDisk }
import unicode
import ./desk { Desk, floor_of, moves_of, sheet_of }
import ./figure_file { standard }
import ./floor { Formation }
import ./keys { ctrl, home, page_up, paste, up }
import ./syntax
import ./samples { baby_rose }

with Fs, Disk, FileInfo, FileControl = FakeDisk.new()

// The floor and the flags

test "the floor shows the dancers before and after the call at the caret" {
  var desk = Desk("\n{baby_rose}")
  expect floor_of(desk.press(page_up)) == "R1 L1 / L2 R2"
  expect floor_of(desk.press(keys.down)) == "R1 L1 L2 R2 / L2 R2 R1 L1"
  expect floor_of(desk.press(keys.down)) == "L2 R2 R2 L1 / R1 L1 L2 R1"
}

test "a wrong start is flagged at its line, and explained when the caret is there" {
  var desk = Desk("left hand star\n")
  screen = desk.press("partners swing")
  expect screen.lines().filter(row => row.contains("│✗")).map(row => row.contains("partners swing"))
    == [true]
  expect screen.contains("Line 2: partners swing needs partners on the same side")
  expect screen.contains("can't start") and screen.contains("fix line 2 ·")
  expect desk.press("\r").contains("Line 3, skipping ✗ lines")
}

// Each `line` picks a call, or a line of another kind. Only a call is repeated.
type Pick { line: u8, repeats: u8 }
type ShortDance = List<Pick> where it.size <= 5

test "at every line, the floor, the flags and the moves agree with a plain walk" (
  formation: Formation,
  picks: ShortDance,
) {
  calls = standard().calls()
  others = ["", "# a note", "moonwalk"]
  choices = picks.map(pick => Int(pick.line) % (calls.size + others.size))
  counts = picks.map(pick => if pick.repeats % 2 == 0 { 1 } else { 2 + Int(pick.repeats) / 2 % 8 })
  lines = List.filled_by(picks.size, row => {
    call = calls.get(choices[row]) else return Text(others[choices[row] - calls.size])
    syntax.spell_move(call) + if counts[row] > 1 { " x{counts[row]}" } else { "" }
  })

  var desk = Desk(([Text("formation: {formation.name}")] + lines).join("\n"), (80, 60))
  _ = desk.press(page_up)
  var lineup = formation.start()
  var flags: List<Bool> = [false]  // The first line has the formation.
  for row, at in choices {
    screen = desk.press(keys.down)
    var after: Lineup? = lineup
    for _ in 0..counts[row] {
      after = if after is some(from) { calls.get(at)?.figure.results.get(from) } else { none }
    }

    expect floor_of(screen) == side_by_side(lineup, after)

    is_flagged = if at < calls.size { after is none } else { lines[row] == "moonwalk" }
    flags.push(is_flagged)
    expect sheet_of(screen, flags.size).map(drawn => drawn.starts_with("✗")) == flags

    possible = calls
      .filter(call => call.figure.results.has(lineup))
      .map(call => Text(unicode.first_graphemes("{call.length} {call.figure.name}", 30)))
    listed = moves_of(screen)
    if at >= calls.size {
      expect listed.sorted() == possible.sorted()
    } else {
      expect listed.size > 0 and listed.all(move => possible.has(move))
    }

    lineup = after else lineup
  }
}

// Returns what `floor_of` should find.
fn side_by_side(before: Lineup, after: Lineup?) -> Text {
  shown = if after is some(moved) { [before, moved][..] } else { [before][..] }
  top = shown.map(lineup => "{lineup.top_left.label} {lineup.top_right.label}")
  bottom = shown.map(lineup => "{lineup.bottom_left.label} {lineup.bottom_right.label}")
  "{top.join(" ")} / {bottom.join(" ")}"
}

// The message and the verdict

test "a half-typed call gets a hint, and nonsense gets a reason" {
  var desk = Desk("")
  expect desk.press("circ").contains("Tab completes it")
  expect desk.press("us").contains(`there's no figure called "circus"`)
}

test "the verdict follows each edit, and its undoing" {
  var desk = Desk(baby_rose)
  expect desk.press("").contains("✓ Passes")
  expect desk.press(ctrl('k')).contains("Doesn't pass yet: 8 beats short · ends in place")
  expect desk.press(up + ctrl('k')).contains("16 beats short · ends out of place")
  expect desk.press(ctrl('z') + ctrl('z')).contains("✓ Passes")
  expect desk.press(ctrl('y')).contains("8 beats short")
}

test "the verdict counts the flagged lines" {
  var desk = Desk("left hand star\nrobins chain\nmoonwalk\npartners swing")
  expect desk.press("").contains("fix line 2 and 2 more ·")
}

// Any screen, and any keys

test "a screen of any size can be drawn" (columns: u8, rows: u8) {
  _ = Desk(baby_rose, (Int(columns), Int(rows)))
}

test "no keys crash the editor, or change the file unless it's saved" (choices: List<u8>) {
  var desk = Desk(baby_rose.lines()[..3].join("\n"))
  others: List<Text> = [
    "s",
    "#",
    ":",
    "(",
    "踊",
    "\r",
    up,
    keys.down,
    home,
    keys.backspace,
    ctrl('k'),
    paste("\t" + ctrl('a')),
  ]
  for choice in choices.first_items(40) {
    if desk.session.has_quit() { break }
    before = copy Fs.files["reel"]
    events = desk.session.active_events()
    if choice % 2 == 0 {
      desk.session.send_event(events[choice / 2 % events.size])
    } else {
      desk.session.send_keys(others[choice / 2 % others.size])
    }

    _ = desk.frame()
    expect Fs.files["reel"] == before or desk.state.notice?.text == "Saved reel"
  }
}
