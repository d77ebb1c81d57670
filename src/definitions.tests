import ./check
import ./dance
import ./figure_file { standard }
import ./report
import ./samples { airpants, baby_rose, broken_sixpence, changed_swing, lines_of, spaces }

fn problems_of(text: Str) -> List<Text> {
  written = dance.read(lines_of(text), standard())
  report.problems(written, check.review(written))
}

fn review_of(text: Str) -> check.Review { check.review(dance.read(lines_of(text), standard())) }

fn flagged_lines(text: Str) -> List<Int> {
  var numbers = List<Int>()
  for row, step in review_of(text).steps {
    if step.is_flagged { numbers.push(row + 1) }
  }

  numbers
}

test "real dances pass with figures of their own, defined above or below" {
  expect review_of(each(airpants, broken_sixpence, changed_swing)).passes
}

test "without beats:, a figure is as long as the one that it's like" {
  expect problems_of(airpants.replace("beats: 8\n", "")) == ["4 beats short"]
}

test "a figure takes the place of a usual one of its name" {
  expect flagged_lines(changed_swing.replace("(10)", "(12)")) == [6, 8]
}

test "a figure that's like two others only starts where both can in turn" {
  cross = "figure: cross and swing; like: larks allemande 1 1/2; like: partners swing"
  end = review_of("{cross}; cross and swing").end
  expect end.beat == 16 and end.lineup.picture() == "L1 R2 / R1 L2"
  expect flagged_lines("{cross}; circle left 3 places; larks allemande 1 1/2") == []
  expect flagged_lines("{cross}; circle left 3 places; cross and swing") == [5]
}

test "a mistake is flagged at its line, and something missing at the figure: line" {
  (text, lines, beats) = each(
    ("figure: a; like: b; figure: b; like: a", [2, 4][..], 0),
    ("figure: a; like: partners swing; like: neighbors swing", [3][..], 0),
    ("figure: a; from: anywhere; result: same places; a", [1, 4][..], 0),
    ("figure: a; like: left hand star; a; beats: 4", [4][..], 8),
    ("figure: a; like: left hand star; figure: A; like: balance the ring; a", [3][..], 8),
    ("figure: a; beats: 0; figure: a; like: left hand star; a", [2, 3, 5][..], 0),
    ("figure: a; like: left hand star; from: anywhere; result: swap along", [2][..], 0),
    ("figure:; like: left hand star; ; # a note", [1][..], 0),
    ("figure: a: b; like: left hand star", [1][..], 0),
  )
  expect flagged_lines(text) == lines and review_of(text).end.beat == beats
}

test "a definition runs on over blanks and notes, and any other line ends it" {
  text = "figure: a; like: left hand star; _; beats: 4; a"
  expect review_of(text.replace("_", each("", " ", "# beats: 2"))).end.beat == 4
  expect problems_of(text.replace("_", each("title: A", "a", "bow", "hands: 2")))
    .has("line 4: a beats: line belongs to a figure, below its figure: line")
}

test "a faulty figure stops a dance from passing, though it's never called" {
  expect problems_of("{baby_rose}; figure: spare; like: moonwalk")
    == [`line 8: there's no figure called "moonwalk" above this one`]
}

test "a call of a faulty figure names the line to fix, and never dances the usual one" {
  call = each("neighbors swing", "Neighbors  swing (12) # now", "neighbors swing (5)")
  expect problems_of("tune: A 8; {call}; figure: neighbors swing; beats: lots")[..3] == [
    "line 2: this figure has a mistake, so fix line 4",
    "line 4: beats are numbers from 1 to 999, as in 8, 12",
    "8 beats short",
  ]
}

test "a figure that's named with a length doesn't let its calls dance the usual one" {
  text = "figure: neighbors swing (12); like: left hand star; neighbors swing (12)"
  expect problems_of(text).has("line 3: this figure has a mistake, so fix line 1")
}

test "like: means a figure from higher up, even a faulty one, or else a usual one" {
  star = "figure: left hand star; beats: 3; like: left hand star"
  mine = "figure: a; like: left hand star"
  expect review_of("{star}; {mine}; a").end.beat == 3
  expect review_of("{mine}; {star}; a").end.beat == 8
  expect flagged_lines("figure: left hand star; {mine}; a") == [1, 3, 4]
  expect problems_of("figure: left hand star; {mine}")
    .has("line 3: that figure has a mistake, so fix line 1")
  expect flagged_lines("{mine}; figure: left hand star; a") == [3]
}

test "a definition means the same in capitals, and with any kind of space" {
  text = "tune: A 3; _FIGURE_:_Go_On_#_; _; _Beats_:_3_; _LIKE_:_Pass_through_along_; go on"
  for space in spaces { expect review_of(text.replace("_", space)).passes }
}
