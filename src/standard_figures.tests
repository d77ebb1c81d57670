// Says where each standard figure can start and where it takes everyone, without using the words of
// figures.txt, and tries that on all 24 lineups. A new figure needs a row here.
import ./figure_file { standard }
import ./floor { lineups }
import ./pictures

// In a pattern, each mark stands for any one of these dancers.
table dancers_of(mark: Str) -> Str {
  "?"  => "L1 R1 L2 R2"
  "L"  => "L1 L2"
  "R"  => "R1 R2"
  "1"  => "L1 R1"
  "2"  => "L2 R2"
  "x"  => "L1 R2"
  "o"  => "L2 R1"
  else => mark
}

const anywhere: [Str] = ["? ? / ? ?"]
const partners_across: [Str] = ["1 1 / 2 2", "2 2 / 1 1"]
const partners_beside: [Str] = ["1 2 / 1 2", "2 1 / 2 1"]
const neighbors_across: [Str] = ["x x / o o", "o o / x x"]
const neighbors_beside: [Str] = ["x o / x o", "o x / o x"]
const robins_on_right: [Str] = ["L R / R L"]
const robins_on_left: [Str] = ["R L / L R"]
const proper_lines: [Str] = ["L R / L R", "R L / R L"]

// Where the dancers end who began at "a b / c d".
const stay = "a b / c d"
const cross_the_set = "b a / d c"
const change_ends = "c d / a b"
const change_corners = "d c / b a"
const one_place_left = "c a / d b"
const one_place_right = "b d / a c"

// From a lineup that fits one of `starts`, and `roles` too, the dancers make this movement.
type Move { starts: List<Text>, roles: Text, movement: Text }
type Expected { beats: List<Int>, moves: List<Move> }

fn from(starts: [Str], movement: Str, roles: Str = "? ? / ? ?") -> List<Move> {
  [Move { starts: starts.map(start => Text(start)), roles, movement }]
}

// Each couple opens out facing across, with the robin on the lark's right.
fn swing(starts: [Str]) -> List<Move> {
  from(starts, stay, roles: "L R / R L")
    + from(starts, "c b / a d", roles: "R R / L L")
    + from(starts, "a d / c b", roles: "L L / R R")
    + from(starts, change_ends, roles: "R L / L R")
}

fn trade(across: [Str], beside: [Str]) -> List<Move> {
  from(across, cross_the_set) + from(beside, change_ends)
}

fn lasting(beats: [Int], take moves: List<Move>) -> Expected {
  Expected { beats: copy beats, moves }
}

fn expected(name: Str) -> Expected {
  match name {
    "neighbors balance and swing" => lasting([16], swing(neighbors_beside))
    "partners balance and swing" => lasting([16], swing(partners_beside))
    "neighbors swing" => lasting([8, 12, 16], swing(neighbors_beside))
    "partners swing" => lasting([8, 12, 16], swing(partners_beside))
    "circle left 3 places" => lasting([8, 6], from(anywhere, one_place_right))
    "circle right 3 places" => lasting([8, 6], from(anywhere, one_place_left))
    "circle left once around" | "long lines forward and back" | "left hand star"
      | "right hand star" => lasting([8], from(anywhere, stay))
    "robins chain" => lasting([8], from(robins_on_right, "a c / b d"))
    "right and left through" => lasting([8], from(robins_on_right + proper_lines, change_corners))
    "neighbors do-si-do" => lasting([8], from(neighbors_across + neighbors_beside, stay))
    "partners do-si-do" => lasting([8], from(partners_across + partners_beside, stay))
    "neighbors allemande 1 1/2" => lasting([8], trade(neighbors_across, neighbors_beside))
    "larks allemande 1 1/2" =>
      lasting([8], from(robins_on_right, "d b / c a") + from(robins_on_left, "a c / b d"))
    "robins allemande 1 1/2" =>
      lasting([8], from(robins_on_right, "a c / b d") + from(robins_on_left, "d b / c a"))
    "swap with your partner" => lasting([4], trade(partners_across, partners_beside))
    "swap with your neighbor" => lasting([4], trade(neighbors_across, neighbors_beside))
    "balance the ring" => lasting([4], from(anywhere, stay))
    "balance and spin right" => lasting([8], from(anywhere, one_place_right))
    "pass through along" => lasting([2, 4], from(anywhere, change_ends))
    "pass through across" => lasting([4], from(anywhere, cross_the_set))
    "half a hey" => lasting([8], from(robins_on_right + robins_on_left, change_corners))
    "hey for four" => lasting([16], from(robins_on_right + robins_on_left, stay))
    "ones half figure eight" =>
      lasting([8], from(["1 1 / 2 2"], "b a / c d") + from(["2 2 / 1 1"], "a b / d c"))
    // Facing down the hall, the lark's right is the left of the picture.
    "ones swing and face down" => lasting(
      [8, 16],
      from(["R1 L1 / 2 2", "2 2 / R1 L1"], stay)
        + from(["L1 R1 / 2 2"], "b a / c d")
        + from(["2 2 / L1 R1"], "a b / d c"),
    )
    "ones lead down and cast off" => lasting([16], from(["1 1 / 2 2"], change_ends))
    else => panic("this test doesn't know what {name} should do")
  }
}

fn fits(picture: Str, pattern: Str) -> Bool {
  marks = pattern.words().list()
  standing = picture.words().list()
  marks.size == standing.size
    and every at in 0..marks.size { dancers_of(marks[at]).contains(standing[at]) }
}

fn Expected.after(self, picture: Str) -> Text? {
  move = try @moves.first_where(move => {
    move.starts.any(start => fits(picture, start)) and fits(picture, move.roles)
  })

  pictures.moved(picture, move.movement)
}

test "each figure has its beats, starts only where it should, and takes everyone to their place" {
  figures = standard().calls().filter(call => call.is_usual())
  expect figures.size == 28
  for call in figures {
    name = call.figure.name
    wanted = expected(name)
    expect (name, call.figure.timings.map(beats => Int(beats))) == (name, wanted.beats)
    for lineup in lineups {
      start = lineup.picture()
      expect (name, start, call.after(lineup)?.picture()) == (name, start, wanted.after(start))
    }
  }
}

// Returns where the calls lead from each lineup in which they can all be danced.
fn danced(calls: Str) -> Map<Text, Text> {
  book = standard()
  Map.of_pairs(lineups.filter_map(start => {
    var lineup = start
    for name in calls.split(',') {
      lineup = try (book.find(name) else panic("there's no {name}")).results.get(lineup)
    }

    (start.picture(), lineup.picture())
  }))
}

// These come from how callers put figures together, and not from the rows above.
test "sequences that a caller treats as equal leave everyone in the same places" {
  for (calls, equal) in [
    ("balance and spin right", "circle left 3 places"),
    ("circle left 3 places, circle right 3 places", "circle left once around"),
    ("balance and spin right, balance and spin right", "pass through across, pass through along"),
    ("half a hey, half a hey", "hey for four"),
    ("half a hey", "robins allemande 1 1/2, larks allemande 1 1/2"),
    ("robins chain", "robins allemande 1 1/2"),
    ("robins chain, robins chain", "hey for four"),
    ("right and left through", "pass through across, pass through along"),
    ("neighbors allemande 1 1/2", "swap with your neighbor"),
    ("swap with your partner, swap with your partner", "partners do-si-do"),
    ("ones half figure eight, ones swing and face down", "ones swing and face down"),
  ] {
    results = danced(calls)
    others = danced(equal)
    expect results.size > 0
    for start, end in results {
      expect (calls, start, others.get(start)) == (calls, start, end)
    }
  }
}
