import system { FakeDisk }
import ./desk { Desk }
import ./figure_file { standard }
import ./figures { Figure }
import ./floor { Formation }
import ./keys { ctrl, page_up }
import ./report
import ./samples { baby_rose, lines_of, passing }

with Fs, Disk, FileInfo, FileControl = FakeDisk.new()

// Which endings are found

fn endings_of(text: Str) -> List<Text> {
  book = standard()
  begun = dance.read(text, book)
  suggest(begun, book.calls()).map(ending => ending.lines(begun).join("\n"))
}

test "every ending, written out, makes the dance pass without running over a phrase" {
  begun = baby_rose.lines()[..each(0..6)].join("\n")
  endings = endings_of(begun)
  expect endings.size == max_suggestions
  for ending in endings {
    finished = dance.read("{begun}\n{ending}", standard())
    review = check.review(finished)
    expect review.passes and review.steps.all(step => report.overrun(finished.tune, step) is none)
  }
}

test "a proper dance is brought to its own goal" {
  begun = "formation: proper\nones half figure eight"
  endings = endings_of(begun)
  expect endings.size > 0
  expect endings.all(ending => check.review(dance.read("{begun}\n{ending}", standard())).passes)
}

test "an ending runs over a phrase if nothing else will do" {
  expect endings_of("tune: A 1, B 1") == ["pass through along"]
}

test "there's no ending if the beats or the places can't be met" {
  expect endings_of("tune: A 63") == []
  expect endings_of("tune: A 4\npass through along") == []
  expect endings_of(baby_rose) == [] and endings_of("{baby_rose}\nrobins chain") == []
}

// With so few places and beats, random figures often join up, and often don't.
type FewPlaces = Int where 0 <= it < 4
type FewBeats = Int where 1 <= it <= 5
type ShortPhrase = Int where 1 <= it <= 6
type Sketch { beats: FewBeats, moves: [(FewPlaces, FewPlaces); 3] }

fn place(index: FewPlaces) -> Lineup {
  [
    Formation.improper.start(),
    Formation.improper.goal(),
    Formation.proper.start(),
    Formation.proper.goal(),
  ][index]
}

// Tries every sequence of the sketches. Where a sketch has two moves from a place, the last counts.
fn can_finish(sketches: [Sketch], at: FewPlaces, beats: Int) -> Bool {
  if beats <= 0 { return beats == 0 and at == 1 }
  sketches.any(sketch => {
    sketch.moves.last_where(((from, _)) => from == at) is some((_, to))
      and can_finish(sketches, to, beats - sketch.beats)
  })
}

test "an ending is found whenever there is one" (
  sketches: [Sketch; 3],
  a: ShortPhrase,
  b: ShortPhrase,
) {
  var calls = List<Call>()
  for index, sketch in sketches {
    var results = Map<Lineup, Lineup>()
    for (from, to) in sketch.moves { results[place(from)] = place(to) }
    figure = Figure { name: "figure {index}", timings: [sketch.beats], results, needs: "" }
    calls.push(Call { figure: Frozen.of(figure), length: sketch.beats })
  }

  unwritten = dance.read("tune: A {a}, B {b}", figures.Book.new())
  expect (suggest(unwritten, calls).size > 0) == can_finish(sketches, 0, a + b)
}

test "the endings after a count are those after the calls written out" {
  (line, count) = each(("balance and spin right", 2), ("left hand star", 5), ("half a hey", 3))
  endings = endings_of("{line} x{count}")
  expect endings.size > 0 and endings == endings_of("{line}\n".repeat(count))
}

// Ctrl-E

test "a chosen ending is added below the last call, and undone in one step" {
  begun = baby_rose.lines()[..4].join("\n") + "\n"
  var desk = Desk(begun)
  screen = desk.press(page_up + ctrl('e'))
  expect screen.contains("Endings for the last 16 beats")
  expect screen.contains("2. robins chain · right hand star")
  expect desk.press(keys.down).contains("49-56  L2 R2 / R1 L1  robins chain")
  expect desk.press("").contains("57-64  L2 R2 / R1 L1  right hand star")
  expect desk.press("\r").contains("✓ Passes")
  expect desk.state.sheet.text() == "{begun}robins chain\nright hand star\n"
  _ = desk.press(ctrl('z'))
  expect desk.state.sheet.text() == begun
}

test "a long ending is cut short in the box, and added in full" {
  var desk = Desk("tune: A 48\n")
  desk.use_figures(
    "figure: hop\nbeats: 1\nfrom: anywhere\nresult: same places\n{passing("pass", "1")}"
  )
  expect desk.press(ctrl('e')).contains("more calls")
  expect desk.press("\r").contains("✓ Passes")
}

test "when there are no endings, it says why" {
  (text, why) = each(
    (Text(baby_rose), "already finished"),
    (Text("left hand star\nrobins chain"), "Fix line 2 first"),
    (Text("tune: A 8\nleft hand star"), "No beats are left"),
    (Text("tune: A 9\nleft hand star"), "No figures reach the right places in 1 beat."),
  )
  var desk = Desk(text)
  expect desk.press(ctrl('e')).contains(why) and desk.state.mode is :writing
}

test "an ending can use a figure that has just been defined, and goes below it" {
  var desk = Desk("tune: A 5")
  expect desk.press(ctrl('e')).contains("No figures reach")

  figure = lines_of("; figure: cross over; beats: 5; like: pass through along")
  screen = desk.press(figure.replace("\n", "\r") + ctrl('e'))
  expect screen.contains("1. cross over") and not screen.contains("2. ")
  expect desk.press("\r").contains("✓ Passes")
  expect desk.state.sheet.text() == "tune: A 5{figure}\ncross over"
}

test "an ending doesn't use a usual figure that the dance has replaced" {
  var desk = Desk(lines_of("tune: A 2; figure: pass through along; like: balance the ring"))
  expect desk.press(ctrl('e')).contains("No figures reach")
}

test "an ending has no count, and leaves the one above it alone" {
  var desk = Desk("tune: A 6\npass through along x2")
  screen = desk.press(ctrl('e'))
  expect screen.contains("1. pass through along ") and not screen.contains("2. ")
  expect desk.press("\r").contains("✓ Passes")
  expect desk.state.sheet.text() == "tune: A 6\npass through along x2\npass through along"
}
