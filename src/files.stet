// Reads and writes the user's files.
import io

// Some editors begin a file with a byte-order mark, or end its lines in CR LF or CR.
fn plain_text(contents: Str) -> Text {
  contents.trim_prefix("\u{feff}").replace("\r\n", "\n").replace("\r", "\n")
}

pub fn read_plain(path: Path) -> Text { plain_text(io.read_text(path)) }

pub type DanceFile {
  path: Path,
  // The last part of the path.
  pub readonly name: Text,
  // What the file held when it was last read or saved, or none if it didn't exist.
  seen: Text?,
}

pub type ChangedElsewhere {}

pub fn DanceFile.open(take path: Path, spelling: Str) -> DanceFile {
  seen: Text? = io.read_text(path) catch io.Error { reason: :missing, .. } { none }
  DanceFile { path, name: spelling.cut_last('/').1 else spelling, seen }
}

pub fn DanceFile.text(self) -> Text? { plain_text(try @seen) }

// Looks at the file again, and says whether it still has the text that was last read or saved. One
// that was never there has nothing to lose.
pub fn DanceFile.is_intact(self) -> Bool {
  known = @text() else return true

  // If a pipe has taken the file's place, reading it could wait forever.
  (io.stat(@path)?.kind == :file and read_plain(@path) == known) catch _ { false }
}

// Unless it `overwrites`, this fails if the file holds something that it hasn't seen.
pub fn DanceFile.save(edit self, text: Str, overwrites: Bool) {
  claim never uses files except [io.update]
  claim if succeeds { io.update returned _ and @seen == text } else { @seen == old @seen }

  io.update(@path, held => {
    claim if succeeds { result == text.bytes }
    claim succeeds
      == (overwrites or held is none or held == (@seen else "").bytes or held == text.bytes)

    is_unseen = held is some(bytes) and bytes.utf8() != (@seen else "") and bytes != text.bytes
    if is_unseen and not overwrites { fail ChangedElsewhere {} }
    copy text.bytes
  })

  @seen = text
}

pub fn DanceFile.card_name(self) -> Text { "cards/{@name}.txt" }

// Saves a card in place of any earlier one.
pub fn DanceFile.save_card(self, card: Str) {
  claim never uses files except [io.make_folders, io.save]
  claim before io.save(_, saved, _) { saved == card.bytes }
  claim if succeeds { io.save returned _ }

  io.make_folders("cards")
  io.save("cards/{@name}.txt", card)
}

// Keeps unsaved text in a new file, and returns that file's name.
pub fn DanceFile.rescue(self, text: Str) -> Text {
  claim never uses files except [io.make_folders, io.save_new]
  claim if succeeds {
    any io.save_new(_, saved) returned _ { saved == text.bytes }
  }

  io.make_folders("unsaved")
  var number = 1
  loop {
    name = "{@name}.{number}"
    io.save_new("unsaved/{name}", text) catch io.Error { reason: :exists, .. } {
      number += 1
      continue
    }

    return "unsaved/{name}"
  }
}
