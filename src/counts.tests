// A count, such as x2, dances a figure that many times. completion.tests has Tab with a count, and
// endings.tests has the endings after one.
import system { FakeDisk }
import server/scenarios { run_command, write_file }
import ./check { Position }
import ./desk { Desk, floor_of, sheet_of }
import ./figure_file { standard }
import ./figures { Call }
import ./floor
import ./keys { page_up }
import ./machine { on_machine }
import ./outcomes { card_of, figures_on, flagged_lines, meaning, problems_of, review_of }
import ./samples { spin_twice }

// Reading a count

expect meaning("pass through along (4) X3 # keep going") == "pass through along x3|4|keep going"
expect meaning("left hand star x9#") == "left hand star x9|8|"
expect meaning("left hand star # x2") == "left hand star|8|x2"
expect meaning("moonwalk x2") == `there's no figure called "moonwalk"`
expect meaning("left hand star xylophone") == `there's no figure called "left hand star xylophone"`

test "any other number after the x is flagged, with the counts that are allowed" {
  count = each("x1", "x10", "x", "X0", "x02", "x-2", "x+2", "x2.5", "x٢", "x99999999999999999999")
  expect meaning("left hand star {each("", "(8) ")}{count}") == "a count is from x2 to x9"
}

test "a count comes once, after a space and after any length, which is that of one time" {
  expect meaning("left hand star x2 (8)") == `there's no figure called "left hand star x2"`
  expect meaning("left hand star x2 x3") == `there's no figure called "left hand star x2"`
  expect meaning("left hand starx2") == `there's no figure called "left hand starx2"`
  expect meaning("left hand star " + each("(16) x2", "(8)x2")) == "left hand star takes (8) beats"
}

test "a count that's wrong, or wrongly placed, uses no beats" {
  review = review_of("left hand star " + each("x1", "x10", "x", "x2 (8)", "(16) x2"))
  expect review.steps[0].is_flagged and review.end.beat == 0
}

test "a dance's own figure takes a count, and a like: line doesn't" {
  slide = "figure: slide; beats: 4; like: balance and spin right; slide x3"
  expect problems_of(slide)
    == ["52 beats short", "ends L2 R1 / R2 L1, but new neighbors need L2 R2 / R1 L1"]
  expect flagged_lines("figure: a; like: left hand star x2") == [2]
  expect problems_of("figure: left hand star; left hand star x2")
    .has("line 2: this figure has a mistake, so fix line 1")
}

test "a name that ends like a count is still called as it was defined" {
  name = "left hand star " + each("x2", "X2", "x1", "x")
  figure = "figure: {name}; beats: 3, 5; like: pass through along"
  for (rest, beats) in [("", 3), (" (5)", 5), ("(5)", 5), (" x3", 9), (" (5) x3", 15)] {
    expect review_of("tune: A {beats}; {figure}; {name}{rest}").passes
  }

  expect review_of("{figure}; left hand star (8) x2").end.beat == 16
  expect problems_of("figure: {name}; {name}")
    .has("line 2: this figure has a mistake, so fix line 1")
}

// The verdict

test "a call with a count is danced that many times" {
  expect problems_of(spin_twice).is_empty()
  expect problems_of("tune: A 12; pass through along (4) X3 # keep going").is_empty()
  expect problems_of("tune: A 8; pass through along x4")
    == ["ends R1 L1 / L2 R2, but new neighbors need L2 R2 / R1 L1"]
}

test "a call with a count that can't start moves nobody, and uses all its beats" {
  expect problems_of("partners swing x2") == [
    "line 1: partners swing needs partners on the same side",
    "48 beats short",
    "ends R1 L1 / L2 R2, but new neighbors need L2 R2 / R1 L1",
  ]
}

test "so does one whose first time leaves everyone wrong for the second" {
  expect problems_of("tune: A 48; ones lead down and cast off x3") == [
    "line 2: ones lead down and cast off needs ones at the top, so it can't be danced 3 times running",
    "ends R1 L1 / L2 R2, but new neighbors need L2 R2 / R1 L1",
  ]
}

test "a call with a count ends as it would if written out, and is flagged if any of that is" {
  for call in standard().calls() {
    for lineup in floor.lineups {
      start = Position { lineup, beat: 0 }
      var written_out = start, is_flagged = false
      for count in 1..=9 {
        once = check.take_step(written_out, :call(call, ""))
        written_out = once.after
        is_flagged = is_flagged or once.is_flagged

        step = check.take_step(start, :call(Call { ..call, count }, ""))
        expect step.is_flagged == is_flagged and step.after.beat == written_out.beat
        expect step.after.lineup == if is_flagged { lineup } else { written_out.lineup }
      }
    }
  }
}

test "a dance with a count passes, and one with a wrong count is a draft" with scenarios {
  on_machine(() => {
    write_file("good", spin_twice)
    good = run_command("good --print")
    expect good.exit_code == 0 and good.stdout.contains("A1  (16) balance and spin right x2 ")

    write_file("wrong", spin_twice.replace("x2", "x10"))
    wrong = run_command("wrong --print")
    expect wrong.exit_code == 1 and wrong.stdout.contains("line 1: a count is from x2 to x9")
  })
}

// On the screen

test "a line with a count is one call, in the margin and on the floor"
    with Fs, Disk, FileInfo, FileControl = FakeDisk.new() {
  var desk = Desk(spin_twice)
  screen = desk.press(page_up)
  expect sheet_of(screen, 1) == ["  1 A1[ 1-16 balance and spin right x2"]
  expect floor_of(screen) == "R1 L1 R2 L2 / L2 R2 L1 R1" and screen.contains("✓ Passes")
}

test "a call is marked if its count takes it past its phrase"
    with Fs, Disk, FileInfo, FileControl = FakeDisk.new() {
  var desk = Desk("long lines forward and back\nbalance and spin right x2")
  screen = desk.press("")
  expect sheet_of(screen, 2)[1] == "  2   ~ 9-24 balance and spin right x2"
  expect screen.contains("Line 2: this runs 8 beats past the end of A1")
}

test "a call that can begin is flagged if it can't be repeated"
    with Fs, Disk, FileInfo, FileControl = FakeDisk.new() {
  var desk = Desk("ones lead down and cast off x2")
  screen = desk.press("")
  expect screen.contains("times running") and screen.contains("fix line 1 · 32 beats short")
  expect floor_of(screen) == "R1 L1 / L2 R2" and screen.contains("can't start")
}

// On the card

test "a call with a count has one row, with all its beats and a small x" {
  expect card_of(spin_twice).contains("""
    ├────────────────────────────────────────────────┤
    │ A1  (16) balance and spin right x2             │
    │                                                │
    │ A2  (16) neighbors balance and swing           │
    """)
  expect card_of("tune: A 12\npass through along (4) X3 # keep going").contains("""
    │ A  (12) pass through along x3                  │
    │           keep going                           │
    """)
  expect card_of("long lines forward and back\nbalance and spin right x2").contains("""
    │     (16) balance and spin right x2 (over the   │
    │          phrase)                               │
    """)
}

test "calls on separate lines stay on separate rows" {
  expect card_of("left hand star; left hand star; partners swing x2").contains("""
    │ A1   (8) left hand star                        │
    │      (8) left hand star                        │
    │                                                │
    │ A2  (16) partners swing x2                     │
    """)
}

test "a figure that's called with a count is listed once, without it" {
  slide = "figure: slide; beats: 4; like: balance and spin right; slide x3"
  expect card_of(slide).contains("(12) slide x3")
  expect figures_on(slide + each("", "; slide", "; slide x2")) == ["slide"]
}

test "a count can take a call past 999 beats" {
  expect card_of("figure: rest; beats: 999; like: left hand star; rest x9")
    .contains("│ A1 (8991) rest x9 (over the phrase)")
}
