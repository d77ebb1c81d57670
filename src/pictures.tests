// A plain model of the floor and of a figure file's words, written from the top of figures.txt.
// It works on pictures such as "R1 L1 / L2 R2", and shares no code with the program.

const dancers: [Str] = ["L1", "R1", "L2", "R2"]

const groups: [(Str, [Str])] = [
  ("partners", ["L1 R1", "L2 R2"]),
  ("neighbors", ["L1 R2", "L2 R1"]),
  ("larks", ["L1 L2"]),
  ("robins", ["R1 R2"]),
  ("ones", ["L1 R1"]),
  ("twos", ["L2 R2"]),
]

// Each x is one of the pair.
const places: [(Str, [Str])] = [
  ("across the set", ["x x / . .", ". . / x x"]),
  ("on the same side", ["x . / x .", ". x / . x"]),
  ("on a diagonal", ["x . / . x", ". x / x ."]),
  ("at the top", ["x x / . ."]),
  ("at the bottom", [". . / x x"]),
  ("on the left", ["x . / . x"]),
  ("on the right", [". x / x ."]),
]

// Where each leaves the dancers who began at "a b / c d".
const movements: [(Str, Str)] = [
  ("same places", "a b / c d"),
  ("swap across", "b a / d c"),
  ("swap along", "c d / a b"),
  ("circle left 0", "a b / c d"),
  ("circle left 1", "c a / d b"),
  ("circle left 2", "d c / b a"),
  ("circle left 3", "b d / a c"),
  ("circle left 4", "a b / c d"),
  ("circle left 7", "b d / a c"),
  ("circle right 0", "a b / c d"),
  ("circle right 1", "b d / a c"),
  ("circle right 2", "d c / b a"),
  ("circle right 3", "c a / d b"),
  ("circle right 4", "a b / c d"),
  ("circle right 5", "b d / a c"),
]

fn redrawn(picture: Str, draw: fn(Str) -> Text) -> Text {
  picture.words().map(word => if word == "/" { Text(word) } else { draw(word) }).join(" ")
}

// Returns every picture that can be made of these marks.
fn made_of(marks: [Str]) -> List<Text> {
  rows = marks.flat_map(left => marks.map(right => "{left} {right}"))
  rows.flat_map(top => rows.map(bottom => "{top} / {bottom}"))
}

// The 24 ways that four dancers can stand.
pub fn all() -> List<Text> {
  made_of(dancers).filter(picture => dancers.all(dancer => picture.contains(dancer)))
}

// Every condition that's made of words.
pub fn worded_conditions() -> List<Text> {
  [Text("anywhere")] + groups.flat_map(((who, _)) => places.map(((spots, _)) => "{who} {spots}"))
}

// Every condition, including the pictures that nobody can meet.
pub fn conditions() -> List<Text> { worded_conditions() + made_of(["L1", "R1", "L2", "R2", "?"]) }

pub fn changes() -> List<Text> {
  movements.map(((words, _)) => Text(words))
    + groups.map(((who, _)) => "{who} swap")
    + [Text("larks end on the left")]
    + all()
}

fn look_up(table: [(Str, [Str])], name: Str) -> List<Text> {
  (_, found) = table.first_where(((key, _)) => key == name) else panic("there's no {name}")
  found.map(item => Text(item))
}

pub fn meets(picture: Str, condition: Str) -> Bool {
  if condition == "anywhere" { return true }
  if condition.has('/') { return condition == redrawn_where_open(picture, condition) }

  (who, some(place)) = condition.cut(' ') else panic("{condition} isn't a condition")
  look_up(groups, who).all(pair => {
    look_up(places, place)
      .has(redrawn(picture, dancer => if pair.contains(dancer) { "x" } else { "." }))
  })
}

// Puts a ? in the picture wherever the pattern has one.
fn redrawn_where_open(picture: Str, pattern: Str) -> Text {
  var marks = picture.words().list()
  for at, mark in pattern.words().list() {
    if mark == "?" { marks[at] = "?" }
  }

  marks.join(" ")
}

// Moves the dancers at "a b / c d" to where the movement has those letters.
pub fn moved(picture: Str, movement: Str) -> Text {
  standing = picture.words().filter(word => word != "/")
  redrawn(movement, letter => Text(standing[letter[0] - 'a']))
}

pub fn changed(picture: Str, change: Str) -> Text {
  if change.has('/') { return change }
  if movements.first_where(((words, _)) => words == change) is some((_, movement)) {
    return moved(picture, movement)
  }

  if change.strip_suffix(" swap") is some(who) {
    return redrawn(picture, dancer => {
      pair =
        look_up(groups, who).first_where(pair => pair.contains(dancer)) else return Text(dancer)
      Text(pair.replace(dancer, "").trim())
    })
  }

  if change != "larks end on the left" { panic("{change} isn't a result") }
  match redrawn(picture, dancer => Text(dancer[..1]))[..] {
    "R L / L R" => moved(picture, "c d / a b")
    "R R / L L" => moved(picture, "c b / a d")
    "L L / R R" => moved(picture, "a d / c b")
    else => picture
  }
}
