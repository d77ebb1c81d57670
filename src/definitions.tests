import system { FakeDisk }
import server/scenarios { read_file, run_command, write_file }
import ./check
import ./completion
import ./dance
import ./desk { Desk, floor_of, moves_of }
import ./figure_file { standard }
import ./floor { Formation }
import ./keys { ctrl, up }
import ./machine { on_machine, open_editor, press }
import ./outcomes { flagged_lines, problems_of, review_of }
import ./pictures
import ./samples {
  airpants, baby_rose, broken_sixpence, changed_swing, cross_and_swing, lakeside, lines_of, spaces,
}

// What a definition means

test "real dances pass with figures of their own, defined above or below" {
  expect review_of(each(airpants, broken_sixpence, changed_swing)).passes
}

test "without beats:, a figure is as long as the one that it's like" {
  expect problems_of(airpants.replace("beats: 8\n", "")) == ["4 beats short"]
}

test "a figure takes the place of a usual one of its name" {
  expect flagged_lines(changed_swing.replace("(10)", "(12)")) == [6, 8]
}

test "a figure that's like two others only starts where both can in turn" {
  cross = "figure: cross and swing; like: larks allemande 1 1/2; like: partners swing"
  end = review_of("{cross}; cross and swing").end
  expect end.beat == 16 and end.lineup.picture() == "L1 R2 / R1 L2"
  expect flagged_lines("{cross}; circle left 3 places; larks allemande 1 1/2") == []
  expect flagged_lines("{cross}; circle left 3 places; cross and swing") == [5]
}

test "a mistake is flagged at its line, and something missing at the figure: line" {
  (text, lines, beats) = each(
    ("figure: a; like: b; figure: b; like: a", [2, 4][..], 0),
    ("figure: a; like: partners swing; like: neighbors swing", [3][..], 0),
    ("figure: a; from: anywhere; result: same places; a", [1, 4][..], 0),
    ("figure: a; like: left hand star; a; beats: 4", [4][..], 8),
    ("figure: a; like: left hand star; figure: A; like: balance the ring; a", [3][..], 8),
    ("figure: a; beats: 0; figure: a; like: left hand star; a", [2, 3, 5][..], 0),
    ("figure: a; like: left hand star; from: anywhere; result: swap along", [2][..], 0),
    ("figure:; like: left hand star; ; # a note", [1][..], 0),
    ("figure: a: b; like: left hand star", [1][..], 0),
  )
  expect flagged_lines(text) == lines and review_of(text).end.beat == beats
}

test "a definition runs on over blanks and notes, and any other line ends it" {
  text = "figure: a; like: left hand star; _; beats: 4; a"
  expect review_of(text.replace("_", each("", " ", "# beats: 2"))).end.beat == 4
  expect problems_of(text.replace("_", each("title: A", "a", "bow", "hands: 2")))
    .has("line 4: a beats: line belongs to a figure, below its figure: line")
}

test "a faulty figure stops a dance from passing, though it's never called" {
  expect problems_of("{baby_rose}; figure: spare; like: moonwalk")
    == [`line 8: there's no figure called "moonwalk" above this one`]
}

test "a call of a faulty figure names the line to fix, and never dances the usual one" {
  call = each("neighbors swing", "Neighbors  swing (12) # now", "neighbors swing (5)")
  expect problems_of("tune: A 8; {call}; figure: neighbors swing; beats: lots")[..3] == [
    "line 2: this figure has a mistake, so fix line 4",
    "line 4: beats are numbers from 1 to 999, as in 8, 12",
    "8 beats short",
  ]
}

test "a figure that's named with a length doesn't let its calls dance the usual one" {
  text = "figure: neighbors swing (12); like: left hand star; neighbors swing (12)"
  expect problems_of(text).has("line 3: this figure has a mistake, so fix line 1")
}

test "like: means a figure from higher up, even a faulty one, or else a usual one" {
  star = "figure: left hand star; beats: 3; like: left hand star"
  mine = "figure: a; like: left hand star"
  expect review_of("{star}; {mine}; a").end.beat == 3
  expect review_of("{mine}; {star}; a").end.beat == 8
  expect flagged_lines("figure: left hand star; {mine}; a") == [1, 3, 4]
  expect problems_of("figure: left hand star; {mine}")
    .has("line 3: that figure has a mistake, so fix line 1")
  expect flagged_lines("{mine}; figure: left hand star; a") == [3]
}

test "a definition means the same in capitals, and with any kind of space" {
  text = "tune: A 3; _FIGURE_:_Go_On_#_; _; _Beats_:_3_; _LIKE_:_Pass_through_along_; go on"
  for space in spaces { expect review_of(text.replace("_", space)).passes }
}

// In the editor

test "on each line of a sound figure, the floor tries it from where the calls above end"
    with Fs, Disk, FileInfo, FileControl = FakeDisk.new() {
  stay = "figure: stay; beats: 4; from: anywhere; result: same places"
  var desk = Desk(lines_of("{cross_and_swing}; neighbors swing; {stay}"))
  for _ in 0..4 {
    expect floor_of(desk.press("")) == "L2 R2 L2 R2 / R1 L1 R1 L1"
    _ = desk.press(up)
  }

  for _ in 0..3 {
    expect floor_of(desk.press(up)) == "R1 L1 L1 R2 / L2 R2 R1 L2"
  }
}

test "a figure that can't start where it's defined says so, and isn't flagged"
    with Fs, Disk, FileInfo, FileControl = FakeDisk.new() {
  var desk = Desk(lines_of("circle left 3 places; {cross_and_swing}"))
  screen = desk.press("")
  expect screen.contains("can't start") and not screen.contains("✗")
}

test "the floor tries no figure on a faulty or repeated one's lines, or on a note in one"
    with Fs, Disk, FileInfo, FileControl = FakeDisk.new() {
  var desk = Desk(
    lines_of(
      each(
        "figure: a; beats: 0; like: half a hey",
        "figure: a; like: half a hey; figure: a; like: half a hey",
        "figure: a; # slowly; like: half a hey",
      )
    )
  )
  screen = desk.press(up)
  expect floor_of(screen) == "R1 L1 / L2 R2" and not screen.contains("can't start")
}

test "mending a figure mends its calls at once, and undoing that flags both again"
    with Fs, Disk, FileInfo, FileControl = FakeDisk.new() {
  chain = "figure: robins chain; beats: 8; from: robins on the right; result: robins fly"
  var desk = Desk(lakeside + lines_of(chain))
  faulty = "fix line 12 and 1 more · 8 beats short"
  screen = desk.press(up.repeat(4) + "\t")
  expect screen.contains(faulty) and screen.contains("Line 12: this figure has a mistake")
  expect screen.contains("No match")
  expect completion.moves_at_caret(desk.state.reading()).calls
    .all(call => syntax.spell_move(call) != "robins chain")

  _ = desk.press(keys.escape)
  expect desk.press(keys.page_down + keys.end + keys.backspace.repeat(3) + "swap")
    .contains("✓ Passes")
  while not desk.state.sheet.text().ends_with("fly") {
    expect not desk.press(ctrl('z')).contains("✓ Passes")
  }

  expect desk.press("").contains(faulty) and not desk.state.has_unsaved_changes()
}

test "a call of a faulty figure names the line to fix, even if other moves match it"
    with Fs, Disk, FileInfo, FileControl = FakeDisk.new() {
  var desk = Desk(lines_of("figure: neighbors swing; beats: lots; neighbors swing"))
  screen = desk.press("")
  expect moves_of(screen) == ["16 neighbors balance and swing"]
  expect screen.contains("Line 3: this figure has a mistake, so fix line 2")
}

test "a dance with a faulty figure is a draft, and opens and saves as ever" with scenarios {
  on_machine(() => {
    chain = "figure: robins chain; beats: 8; from: robins on the right; result: robins fly"
    written = lakeside + lines_of(chain)
    write_file("reel", written)
    printed = run_command("reel --print")
    expect printed.exit_code == 1 and printed.stdout.contains("8 beats short")
    expect printed.stdout.contains("line 12: ") and printed.stdout.contains("line 16: ")

    editor = open_editor("reel")
    press(editor, " # to do" + ctrl('s'), "Saved reel")
    expect read_file("reel") == "{written} # to do"
  })
}

// A plain model

// With so few names, figures often replace, repeat and name each other.
table Name | words: Str {
  hop      | "hop"
  skip     | "skip"
  swing    | "neighbors swing"
  chain    | "robins chain"
  circle   | "circle left 3 places"
}

// `spelled_out` is a from: line and its result: line.
type Piece = like(Name) | beats(Bool) | spelled_out(is_swap: Bool) | note | nonsense
type Pieces = List<Piece> where it.size <= 3
type Times = Int where 1 <= it <= 9
type Item = figure(Name, Pieces) | sound_figure(Name, is_swap: Bool) | call(Name, Times)
type Items = List<Item> where it.size <= 8

fn pieces_of(item: Item) -> List<Piece> {
  match item {
    :figure(_, pieces) => pieces
    :sound_figure(_, is_swap) => [:beats(is_swap), :spelled_out(is_swap)]
    :call(..) => []
  }
}

fn name_of(item: Item) -> Name {
  match item {
    :figure(name, _) | :sound_figure(name, _) | :call(name, _) => name
  }
}

fn spelled(item: Item) -> Text {
  if item is :call(name, times) {
    return name.words + if times > 1 { " x{times}" } else { "" }
  }

  body = pieces_of(item).map(piece => match piece {
    :like(name) => "\nlike: {name.words}"
    :beats(is_long) => "\nbeats: {if is_long { 600 } else { 3 }}"
    :spelled_out(is_swap) => "\nfrom: ones across the set\nresult: {change(is_swap)}"
    :note => Text("\n# like: hop")
    :nonsense => Text("\nbeats: lots")
  })

  "figure: {name_of(item).words}{body.join("")}"
}

fn change(is_swap: Bool) -> Str {
  if is_swap { "swap along" } else { "circle left 1" }
}

// A sound figure's usual length, and where it leads from each picture that it can start from.
type Plain { beats: Int, moves: Map<Text, Text> }

fn plain_of(figure: Frozen<Figure>) -> Plain {
  moves = figure.results.map((start, end) => (start.picture(), end.picture()))
  Plain { beats: figure.timings[0], moves: Map.of_pairs(moves) }
}

// Returns what a name means, given these items, or none if that's unknown or faulty.
fn meaning_of(name: Name, items: [Item], usual: Book) -> Plain? {
  at = items.find_where(item => item is not :call(..) and name_of(item) == name)
    else return plain_of(try usual.find(name.words))

  var beats = List<Int>(), likes = List<Plain>(), changes = Set<Text>()
  for piece in pieces_of(items[at]) {
    match piece {
      :like(other) => likes.push(try meaning_of(other, items[..at], usual))
      :beats(is_long) => beats.push(if is_long { 600 } else { 3 })
      :spelled_out(is_swap) => changes.add(change(is_swap))
      :note => {}
      :nonsense => return none
    }
  }

  if beats.is_empty() and not likes.is_empty() { beats.push(likes.sum(like => like.beats)) }
  if beats.size != 1 or beats[0] > 999 { return none }
  if changes.size != (if likes.is_empty() { 1 } else { 0 }) { return none }
  moves = pictures.all().filter_map(start => {
    var end = copy start
    for like in likes { end = try like.moves.get(end) }
    for words in changes {
      if not pictures.meets(end, "ones across the set") { return none }
      end = pictures.changed(end, words)
    }

    (start, end)
  })

  if moves.is_empty() { none } else { Plain { beats: beats[0], moves: Map.of_pairs(moves) } }
}

test "a dance's figures, flags, beats and places agree with a plain model" (items: Items) {
  usual = standard()
  written = dance.read(items.map(item => spelled(item)).join("\n"), usual)
  for name in Name.all {
    offered = written.repertoire().first_where(call => call.figure.name == name.words)
    expect offered.map(call => plain_of(call.figure)) == meaning_of(name, items, usual)
  }

  steps = check.review(written).steps
  var row = 0, beat = 0, picture = Formation.improper.start().picture()
  for at, item in items {
    figure = meaning_of(name_of(item), items, usual)
    var is_flagged = figure is none
    if item is :call(_, times) {
      var end: Text? = picture
      for _ in 0..times {
        end = if end is some(from) { figure?.moves.get(from) } else { none }
        beat += figure?.beats else 0
      }

      is_flagged = end is none
      picture = end else picture
    } else if items[..at].any(above => above is not :call(..) and name_of(above) == name_of(item)) {
      is_flagged = true
    }

    own_steps = steps[row..row + spelled(item).lines().size]
    expect own_steps.count(step => step.is_flagged) == if is_flagged { 1 } else { 0 }
    expect own_steps.all(step => step.after.beat == beat and step.after.lineup.picture() == picture)
    row += own_steps.size
  }
}
