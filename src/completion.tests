// The list of moves, and what Tab does with it.
import io
import system { FakeDisk }
import ./dance
import ./desk { Desk, floor_of, moves_of }
import ./figure_file { standard }
import ./floor { Formation }
import ./keys { ctrl, home, up }
import ./samples { cross_and_swing, lines_of, passing, spaces }

with Fs, Disk, FileInfo, FileControl = FakeDisk.new()

// Which moves match, and in what order

fn offered(typed: Str, beat: Int = 0) -> List<Text> {
  from = Position { lineup: Formation.improper.start(), beat }
  complete(standard().calls(), tune.usual(), from, typed).map(call => syntax.spell_move(call))
}

expect offered("N SW 12") == ["neighbors swing (12)"]
expect offered("neighbors swing (12") == ["neighbors swing (12)"]

expect offered("circle l")
  == ["circle left 3 places", "circle left 3 places (6)", "circle left once around"]

test "any kind of space separates the words that are typed" {
  for space in spaces {
    expect offered("n{space}sw{space}12{space}") == ["neighbors swing (12)"]
  }
}

test "a move that can't begin there isn't offered" {
  expect offered("partners sw") == [] and offered("chain") == []
  expect offered("").has("partners do-si-do") and not offered("").has("robins chain")
}

test "what's typed in full comes first, and what runs over the phrase comes last" {
  expect offered("neighbors swing")[0] == "neighbors swing"
  expect offered("n swi", beat: 4) == [
    "neighbors swing",
    "neighbors swing (12)",
    "neighbors balance and swing",
    "neighbors swing (16)",
  ]
}

// The list on the screen

test "the moves that would run past the caret's phrase are dimmed" {
  var desk = Desk("left hand star\nn swi\nleft hand star")
  _ = desk.press(up)
  runs = desk.frame().runs().flat_map(row => row)
  dimmed = runs.filter(run => run.style.dim and run.text.contains("neighbors"))
  expect dimmed.map(run => Text(run.text.trim()))
    == ["16 neighbors balance and swing", "12 neighbors swing", "16 neighbors swing"]
}

test "a move that can't start isn't completed, and the list shows what can" {
  var desk = Desk("chai")
  screen = desk.press("\t")
  expect screen.contains("No match") and not screen.contains("robins chain")
  _ = desk.press(keys.escape)
  expect desk.state.sheet.text() == "chai" and desk.state.mode is :writing
}

test "the list says so if no figure can start" {
  var desk = Desk("")
  desk.use_figures("figure: f\nbeats: 8\nfrom: ones at the bottom\nresult: same places")
  expect desk.press("\t\t").contains("No figure starts") and desk.state.mode is :writing
}

test "a dance's own figure is offered just where it can start" {
  var desk = Desk(lines_of("{cross_and_swing}; "))
  expect moves_of(desk.press("cross")) == ["16 cross and swing"]
  expect floor_of(desk.press("\t")) == "R1 L1 L1 R2 / L2 R2 R1 L2"

  screen = desk.press(ctrl('k') + "circle left 3 places\rcross and swing")
  expect screen.contains("No match") and screen.contains("Line 5: cross and swing needs places")
}

// What Tab writes, and where

test "Tab completes the only move that matches, and keeps the line's note" {
  var desk = Desk("neighbors swing\nchai # by the right")
  _ = desk.press("\t")
  expect desk.state.sheet.text() == "neighbors swing\nrobins chain # by the right"
  _ = desk.press(ctrl('z'))
  expect desk.state.sheet.text() == "neighbors swing\nchai # by the right"
}

test "Tab in the middle of a dance goes by the caret's line, and not by its end" {
  // The robins can chain after the swing, but not after the circle, when the partners can swing.
  (typed, written) = each(("chai", "robins chain"), ("partners bal", "partners bal"))
  var desk = Desk("neighbors swing\n\ncircle left 3 places")
  screen = desk.press(up + typed + "\t")
  expect desk.state.sheet.text() == "neighbors swing\n{written}\ncircle left 3 places"
  expect screen.contains("No match") == (written == typed)
}

test "Tab on a whole call goes by where it begins, and not by where it leaves everyone" {
  var desk = Desk("ones lead down and cast off")
  expect desk.press("\t").contains("Can start here") and desk.state.mode is :writing
}

test "Tab leaves a setting or a note alone" {
  text = each("title: swing", "# swing")
  var desk = Desk(text)
  expect desk.press("\t").contains("a line of its own") and desk.state.sheet.text() == text
}

test "Tab doesn't cut a definition in two, and works again below it" {
  text = lines_of("figure: hop; beats: 4; ; from: anywhere; result: same places; ")
  var desk = Desk(text)
  expect desk.press(up.repeat(3) + "\t").contains("cut the figure's definition in two")
  expect desk.state.mode is :writing and desk.state.sheet.text() == text
  _ = desk.press(keys.page_down + "\t")
  expect desk.state.mode is :choosing_move(_)
}

// Choosing among several moves

test "among several moves, the floor tries each before Enter takes one" {
  var desk = Desk("")
  expect floor_of(desk.press("circle\t")) == "R1 L1 L1 R2 / L2 R2 R1 L2"
  expect floor_of(desk.press(keys.down + keys.down)) == "R1 L1 L2 R1 / L2 R2 R2 L1"
  _ = desk.press("\t\r")
  expect desk.state.sheet.text() == "circle right 3 places (6)"
}

test "each Tab chooses the next move, and goes round to the first" {
  (tabs, chosen) = each((1, "left hand star"), (2, "right hand star"), (3, "left hand star"))
  var desk = Desk("")
  _ = desk.press("hand star" + "\t".repeat(tabs))
  expect desk.state.sheet.text() == "hand star"
  _ = desk.press("\r")
  expect desk.state.sheet.text() == chosen
}

test "typing while choosing narrows the list" {
  var desk = Desk("")
  _ = desk.press("circle\t once\t")
  expect desk.state.sheet.text() == "circle left once around"
}

test "saving and undoing work while a move is being chosen" {
  var desk = Desk("")
  expect desk.press("circle\t" + ctrl('s')).contains("Saved reel") and Fs.files["reel"] == "circle"
  _ = desk.press("\t" + ctrl('z'))
  expect desk.state.sheet.text() == "" and desk.state.mode is :writing
}

// With a count typed

test "Tab completes the move before a count, keeps the count, and is undone in one step" {
  (typed, written) = each(
    ("bal spin x2 # clap", "balance and spin right x2 # clap"),
    ("circ l 3 6 x2", "circle left 3 places (6) x2"),
    ("n sw (12) X9", "neighbors swing (12) x9"),
  )
  var desk = Desk("")
  expect desk.press(typed).contains("Tab completes it")
  _ = desk.press("\t")
  expect desk.state.sheet.text() == written
  _ = desk.press(ctrl('z'))
  expect desk.state.sheet.text() == typed
}

test "Tab leaves the caret after the count, whatever space sets that off" {
  for space in spaces {
    var desk = Desk("bal spin{space}x2")
    _ = desk.press(home + "\t\r")
    expect desk.state.sheet.text() == "balance and spin right x2\n"
  }
}

test "a count is kept when nothing before it matches, or nothing is there" {
  var desk = Desk(each("moonwalk x2", " x2"))
  _ = desk.press("\t\r")
  expect desk.state.sheet.text() == "neighbors swing x2"
}

test "a count that isn't allowed says which are, and Tab doesn't drop it" {
  text = "left hand star " + each("x1", "x10", "x")
  var desk = Desk(text)
  screen = desk.press("\t")
  expect screen.contains("Line 1: a count is from x2 to x9") and screen.contains("64 beats short")
  expect desk.state.sheet.text() == text
}

test "Tab tells a count from the end of a figure's name" {
  (typed, written) = each(
    ("hop x", "hop xmas"),
    ("skip x2", "skip x2"),
    ("skip x2 x3", "skip x2 x3"),
    ("ski x2", "skip (2) x2"),
  )
  var desk = Desk("")
  desk.use_figures(["hop xmas", "skip", "skip x2"].map(name => passing(name, "2")).join("\n"))
  _ = desk.press(typed + "\t")
  if desk.state.mode is :choosing_move(_) { _ = desk.press("\r") }
  expect desk.state.sheet.text() == written
}

test "the moves are listed, dimmed and tried on the floor with the count that's typed" {
  var desk = Desk("n swi x2")
  expect moves_of(desk.press("")) == [
    "8 neighbors swing",
    "16 neighbors balance and swing",
    "12 neighbors swing",
    "16 neighbors swing",
  ]
  runs = desk.frame().runs().flat_map(row => row)
  expect runs.count(run => run.style.dim and run.text.contains("neighbors")) == 3

  expect floor_of(desk.press(ctrl('k') + "circle x2\t")) == "R1 L1 R2 L2 / L2 R2 L1 R1"
  _ = desk.press(keys.down + "\r")
  expect desk.state.sheet.text() == "circle left 3 places (6) x2"
}

test "a move that's typed in full before a count comes first" {
  var desk = Desk("neighbors swing x3")
  expect moves_of(desk.press(""))[0] == "8 neighbors swing"
}

test "with a count, a move is only listed or completed if it can be repeated" {
  var desk = Desk("")
  expect moves_of(desk.press("ones x2")).sorted()
    == ["16 ones swing and face down", "8 ones half figure eight", "8 ones swing and face down"]

  screen = desk.press(ctrl('k') + "ones lead x2")
  expect screen.contains("No match") and not screen.contains("16 ones lead")
  _ = desk.press("\t")
  expect desk.state.sheet.text() == "ones lead x2" and desk.state.mode is :choosing_move(_)

  _ = desk.press(ctrl('k') + "ones lead\t")
  expect desk.state.sheet.text() == "ones lead down and cast off"
}

test "a move that can be danced twice is completed with x2, but not with x3" {
  wheel = "figure: wheel; beats: 4; from: R1 L1 / ? ?; from: L2 R1 / ? ?; result: circle left 1; "
  var desk = Desk(lines_of(wheel))
  screen = desk.press("whe x2\t")
  expect desk.state.sheet.caret_line() == "wheel x2" and not screen.contains("✗")
  expect floor_of(screen) == "R1 L1 R2 L2 / L2 R2 L1 R1"

  expect not desk.press(ctrl('k') + "whe x3").contains(" 4 wheel")
  expect desk.press(ctrl('k') + "wheel x3").contains("fix line 6 · 52 beats short")
}

test "the list says so if no figure can be repeated" {
  var desk = Desk("f x2")
  desk.use_figures("figure: f\nbeats: 8\nfrom: ones at the top\nresult: swap along")
  expect moves_of(desk.press("\t")).join(" ")
    == "No figure starts from these places and can be danced 2 times."
  expect desk.state.mode is :writing and desk.state.sheet.text() == "f x2"
}

type Opening = List<u8> where it.size <= 3

test "with any count, the moves are those that aren't flagged when typed, and so is what Tab writes" (
  opening: Opening,
  count: figures.Count,
  choice: u8,
) {
  book = standard()
  calls = book.calls()
  above = opening.map(pick => syntax.spell_move(calls[pick % calls.size]) + "\n").join("")
  suffix = if count > 1 { " x{count}" } else { Text("") }
  danceable = calls.map(call => syntax.spell_move(call) + suffix).filter(line => {
    steps = check.review(dance.read(above + line, book)).steps
    not steps[opening.size].is_flagged
  })

  var desk = Desk("{above}moonwalk{suffix}")
  listed = moves_at_caret(desk.state.reading()).calls.map(call => syntax.spell(call, book))
  expect listed.sorted() == danceable.sorted()

  _ = desk.press("\t" + keys.down.repeat(choice % listed.size) + "\r")
  expect danceable.has(desk.state.sheet.caret_line())
}

// What's written reads back, whether Tab or Ctrl-E wrote it

// Writes the figure in its second timing, by Tab or as an ending, and then saves and opens the
// dance.
fn check_reads_back(name: Str) {
  var desk = Desk("tune: A 3\n")
  desk.use_figures(passing(name, "2, 3"))
  expect desk.press(each(Text("\t\t\r"), ctrl('e') + "\r") + ctrl('s')).contains("✓ Passes")

  var reopened = Desk(io.read_text("reel"))
  reopened.state.book = desk.state.book
  expect reopened.press("").contains("✓ Passes")
}

test "a move or an ending that's written reads back, whatever its figure is called" (name: Text) {
  Desk("").use_figures(passing(name, "2, 3")) catch syntax.Mistake(_) { return }
  check_reads_back(name)
}

test "a figure's name may have capitals, accents, odd spaces and control characters" {
  check_reads_back(each("İ  ΣΣ", "\u{301}e\u{301}", "a\u{a0}", "a\tb\u{2028}", "\x1b[2J", "踊り 3"))
}

test "a figure's name may end like a count" {
  check_reads_back(each("spin x2", "spin X10", "spin x", "x2"))
}
