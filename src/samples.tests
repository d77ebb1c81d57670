// Dances that several modules' tests use.

// This is the sequence of David Kaynor's The Baby Rose, which is known to work on a real floor.
pub const baby_rose = """
  neighbors balance and swing
  circle left 3 places
  partners do-si-do
  partners balance and swing
  robins chain
  left hand star
  """

// Every character that Unicode calls a space, apart from those that end a line of a file.
pub const spaces: List<Text> = List
  .filled_by(0x3001, code => u32(code))
  .filter_map(code => Char.of(code))
  .filter(char => char.is_space() and char is not '\n' | '\r')
  .map(char => "{char}")
