// Reads and writes the user's files.
import io
import unicode

// Some editors begin a file with a byte-order mark, or end its lines in CR LF or CR. A paste can
// bring more marks, and they all go, so that a text that's plain already stays as it is.
pub fn plain_text(contents: Str) -> Text {
  (_, unmarked) = unicode.split_prefix_where(contents, char => char == '\u{feff}')
  unmarked.replace("\r\n", "\n").replace("\r", "\n")
}

pub fn read_plain(path: Path) -> Text { plain_text(io.read_text(path)) }

pub type DanceFile {
  path: Path,
  // The last part of the path.
  pub readonly name: Text,
  // What the file held when it was last read or saved, or none if it didn't exist.
  seen: Text?,
  spare: Spare? = none,
}

// A copy of the editor's text in unsaved/, and what was last written to it.
type Spare { name: Text, text: Text }

// If not, the user or another editor has removed the file or taken it over, and it's left alone.
fn Spare.is_intact(self) -> Bool {
  path: Path = "unsaved/{@name}"
  (is_file(path) and io.read_text(path) == @text) catch _ { false }
}

// If a pipe has taken a file's place, reading it could wait forever.
fn is_file(path: Path) -> Bool { io.stat(path)?.kind == :file }

// Whether the last file that was read held this text.
spec fn was_found(text: Str) -> Bool { last io.read_text returned held and held == text }

// Whether the text has been written to a file, or found in one.
spec fn is_kept(text: Str) -> Bool {
  was_found(text)
    or any io.save(_, saved, _) returned _ { saved == text.bytes }
    or any io.Folder.save_new(_, _, saved) returned _ { saved == text.bytes }
}

pub type ChangedElsewhere {}

pub fn DanceFile.open(take path: Path, spelling: Str) -> DanceFile {
  seen: Text? = io.read_text(path) catch io.Error { reason: :missing, .. } { none }
  DanceFile { path, name: spelling.cut_last('/').1 else spelling, seen }
}

pub fn DanceFile.text(self) -> Text? { plain_text(try @seen) }

// Looks at the file again, and says whether it still has the text that was last read or saved. One
// that was never there has nothing to lose.
pub fn DanceFile.is_intact(self) -> Bool {
  known = @text() else return true
  (is_file(@path) and read_plain(@path) == known) catch _ { false }
}

// Unless it `overwrites`, this fails if the file holds something that it hasn't seen.
pub fn DanceFile.save(edit self, text: Str, overwrites: Bool) {
  claim never uses files except [io.update]
  claim if succeeds { io.update returned _ and @seen == text } else { @seen == old @seen }

  io.update(@path, held => {
    claim if succeeds { result == text.bytes }
    claim succeeds
      == (overwrites or held is none or held == (@seen else "").bytes or held == text.bytes)

    is_unseen = held is some(bytes) and bytes.utf8() != (@seen else "") and bytes != text.bytes
    if is_unseen and not overwrites { fail ChangedElsewhere {} }
    copy text.bytes
  })

  @seen = text
}

pub fn DanceFile.card_name(self) -> Text { "cards/{@name}.txt" }

// Saves a card in place of any earlier one.
pub fn DanceFile.save_card(self, card: Str) {
  claim never uses files except [io.make_folders, io.save]
  claim before io.save(_, saved, _) { saved == card.bytes }
  claim if succeeds { io.save returned _ }

  io.make_folders("cards")
  io.save("cards/{@name}.txt", card)
}

// Puts the text in this editor's spare, and returns that file's name. It's quick enough for every
// key, since it doesn't wait for the disk.
pub fn DanceFile.keep_spare(edit self, text: Str) -> Text {
  claim never uses files except [files.read, io.save, save_in_new_file]
  claim before io.save(_, _, _) { old @spare is some(spare) and was_found(spare.text) }
  claim if succeeds { is_kept(text) and @spare?.text == text }

  name = if @spare is some(spare) and spare.is_intact() {
    if spare.text != text { io.save("unsaved/{spare.name}", text, durable: false) }
    copy spare.name
  } else {
    save_in_new_file(@name, text)
  }

  @spare = Spare { name, text }
  name
}

// Returns the name of the file in unsaved/, which ends in the first number that's free.
fn save_in_new_file(dance_name: Str, text: Str) -> Text {
  claim never uses files except [io.make_folders, io.Folder.open_to_edit, io.Folder.save_new]
  claim if succeeds { is_kept(text) }

  io.make_folders("unsaved", durable: false)
  folder = io.Folder.open_to_edit("unsaved")
  var number = 1
  loop {
    name = "{dance_name}.{number}"
    folder.save_new(name, text, durable: false) catch io.Error { reason: :exists | :busy, .. } {
      number += 1
      continue
    }

    return name
  }
}

pub fn DanceFile.remove_spare(edit self) {
  claim never uses files except [files.read, io.remove]
  claim before io.remove(_, _) { old @spare is some(spare) and was_found(spare.text) }

  if @spare is some(spare) and spare.is_intact() {
    io.remove("unsaved/{spare.name}", durable: false)
  }

  @spare = none
}

// Leaves the text in the spare for good, and returns that file's path.
pub fn DanceFile.rescue(edit self, text: Str) -> Text {
  claim never uses files except [io.make_folders, DanceFile.keep_spare, io.sync]
  claim if succeeds { is_kept(text) }

  io.make_folders("unsaved")
  name = @keep_spare(text)
  io.sync("unsaved/{name}")
  io.sync("unsaved")
  "unsaved/{name}"
}
