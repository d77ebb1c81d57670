// Reads a text file, and reads and saves the dance's own.
import io
import unicode

// Some editors begin a file with a byte-order mark, or end its lines in CR LF or CR. A paste can
// bring more marks, and they all go, so that a text that's plain already stays as it is.
pub fn plain_text(contents: Str) -> Text {
  (_, unmarked) = unicode.split_prefix_where(contents, char => char == '\u{feff}')
  unmarked.replace("\r\n", "\n").replace("\r", "\n")
}

pub fn read_plain(path: Path) -> Text { plain_text(io.read_text(path)) }

pub type DanceFile {
  path: Path,
  // The last part of the path.
  pub readonly name: Text,
  // What the file held when it was last read or saved, or none if it didn't exist.
  seen: Text?,
}

// If a pipe has taken a file's place, reading it could wait forever.
pub fn is_file(path: Path) -> Bool { io.stat(path)?.kind == :file }

pub type ChangedElsewhere {}

pub fn DanceFile.open(take path: Path, spelling: Str) -> DanceFile {
  seen: Text? = io.read_text(path) catch io.Error { reason: :missing, .. } { none }
  DanceFile { path, name: spelling.cut_last('/').1 else spelling, seen }
}

pub fn DanceFile.text(self) -> Text? { plain_text(try @seen) }

// Looks at the file again, and says whether it still has the text that was last read or saved. One
// that was never there has nothing to lose.
pub fn DanceFile.is_intact(self) -> Bool {
  known = @text() else return true
  (is_file(@path) and read_plain(@path) == known) catch _ { false }
}

// Unless it `overwrites`, this fails if the file holds something that it hasn't seen.
pub fn DanceFile.save(edit self, text: Str, overwrites: Bool) {
  claim never uses files except [io.update]
  claim if succeeds { io.update returned _ and @seen == text } else { @seen == old @seen }

  io.update(@path, held => {
    claim if succeeds { result == text.bytes }
    claim succeeds
      == (overwrites or held is none or held == (@seen else "").bytes or held == text.bytes)

    is_unseen = held is some(bytes) and bytes.utf8() != (@seen else "") and bytes != text.bytes
    if is_unseen and not overwrites { fail ChangedElsewhere {} }
    copy text.bytes
  })

  @seen = text
}
