// What a terminal sends for each key that isn't a character.

pub const up = "\x1b[A"
pub const down = "\x1b[B"
pub const right = "\x1b[C"
pub const left = "\x1b[D"
pub const ctrl_left = "\x1b[1;5D"
pub const home = "\x1b[H"
pub const end = "\x1b[F"
pub const page_up = "\x1b[5~"
pub const page_down = "\x1b[6~"
pub const delete = "\x1b[3~"
pub const backspace = "\x7f"
pub const escape = "\x1b"

pub fn ctrl(letter: u8) -> Text { "{Char(letter & 0x1f)}" }

pub fn paste(text: Str) -> Text { "\x1b[200~{text}\x1b[201~" }

// Every key of one byte, the editing keys, and a paste of each of those bytes.
pub fn every_key() -> List<Text> {
  characters = List.filled_by(128, code => "{Char(u8(code))}")
  others = [up, down, left, right, home, end, delete]
  pastes = characters.map(character => paste(character))
  characters + others.map(key => Text(key)) + pastes
}
