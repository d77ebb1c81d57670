// Dances that several modules' tests use.

// This is the sequence of David Kaynor's The Baby Rose, which is known to work on a real floor.
pub const baby_rose = """
  neighbors balance and swing
  circle left 3 places
  partners do-si-do
  partners balance and swing
  robins chain
  left hand star
  """

pub const lakeside: Str = embed "../examples/lakeside.dance"

// Every character that Unicode calls a space, apart from those that end a line of a file.
pub const spaces: List<Text> = List
  .filled_by(0x3001, code => u32(code))
  .filter_map(code => Char.of(code))
  .filter(char => char.is_space() and char is not '\n' | '\r')
  .map(char => "{char}")

// The characters that make no difference to what a line means.
pub const invisibles: [Str] = [
  "\u{ad}",
  "\u{200b}",
  "\u{200c}",
  "\u{200d}",
  "\u{200e}",
  "\u{200f}",
  "\u{2060}",
  "\u{feff}",
]

// Lets a short text be written on one line, with "; " for each line break.
pub fn lines_of(text: Str) -> Text { text.replace("; ", "\n") }

pub const airpants = """
  neighbors balance and swing
  long lines forward and back
  robins allemande 1 1/2
  partners balance and swing
  circle left 3 places
  neighbors do-si-do 1 1/2
  figure: neighbors do-si-do 1 1/2 # once round, and pass on
  beats: 8
  like: swap with your neighbor
  """

pub const broken_sixpence = """
  figure: down the hall, turn alone
  beats: 16
  from: ones at the top
  result: swap along
  figure: robins do-si-do
  beats: 8
  from: robins on a diagonal
  result: same places
  figure: larks do-si-do
  like: larks allemande 1 1/2
  like: larks allemande 1 1/2
  beats: 8
  figure: spare
  like: half a hey
  neighbors do-si-do
  larks do-si-do
  robins do-si-do
  ones swing and face down
  down the hall, turn alone
  circle left once around
  left hand star
  """

pub const spin_twice = """
  balance and spin right x2
  neighbors balance and swing
  circle left 3 places
  partners swing
  right and left through
  robins chain
  """

pub const changed_swing = """
  figure: partners swing
  beats: 8, 10
  like: partners swing
  neighbors balance and swing
  circle left 3 places (6)
  partners swing (10)
  long lines forward and back
  robins chain
  left hand star
  right hand star
  """

pub fn without_invisibles(text: Str) -> Text {
  var left = Text(text)
  for mark in invisibles { left = left.replace(mark, "") }
  left
}

// Returns the text with the mark at each place in turn, and then at all of them, once and twice.
pub fn markings(text: Str, mark: Str) -> List<Text> {
  chars = text.chars.map(char => "{char}")
  List.filled_by(chars.size + 1, at => chars[..at].join("") + mark + chars[at..].join(""))
    + [1, 2].map(times => ([Text("")] + chars + [""]).join(mark.repeat(times)))
}

// This has every kind of line that a figure file can have.
pub const small_figures = """
  figure: café hop # mine
  beats: 4, 12

  # Slowly.
  from: ones at the top, R1 L1 / ? ?
  result: circle left 1, larks swap
  figure: skip x2
  like: cafe\u{301} hop
  """

// This has every kind of line that a dance can have, with a mistake of each kind in the last ones.
pub const every_kind_of_line = """
  title: Reel #2
  by: Jo
  formation: improper # as ever
  tune: A1 16, B 8
  #
  {small_figures}
  Café hop (12) # go
  skip x2
  half a hey X2 #
  half a hey (8) x3
  half a hey x10
  half a hey (9)
  moonwalk
  figure: robins chain
  beats: lots
  robins chain
  beats: 8
  tune: A 8
  """

pub const cross_and_swing =
  "figure: cross and swing; like: larks allemande 1 1/2; like: partners swing"

// Returns a figure that takes the couples past each other, from anywhere.
pub fn passing(name: Str, beats: Str) -> Text {
  "figure: {name}\nbeats: {beats}\nfrom: anywhere\nresult: swap along"
}
