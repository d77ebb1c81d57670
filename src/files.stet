// Reads and writes the user's files.
import io

// Some editors begin a file with a byte-order mark, or end its lines in CR LF.
pub fn plain_text(contents: Str) -> Text { contents.trim_prefix("\u{feff}").replace("\r\n", "\n") }

pub fn read(path: Path) -> Text { plain_text(io.read_text(path)) }
