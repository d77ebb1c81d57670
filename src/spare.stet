// The spare copy of the editor's text, in unsaved/. It's kept up to date while the dance is at
// risk, so that the text outlives an editor that's stopped without warning.
import io
import ./files

const folder: Path = "unsaved"

pub type Spare { dance_name: Text, file: SpareFile? = none }

// A file that this editor has made, and what was last written to it.
type SpareFile { path: Path, text: Text }

// There's no file until some text is kept.
pub fn Spare.new(dance_name: Str) -> Spare { Spare { dance_name } }

// If not, the user or another editor has removed the file or taken it over, and it's left alone.
fn SpareFile.is_intact(self) -> Bool {
  (files.is_file(@path) and io.read_text(@path) == @text) catch _ { false }
}

// Whether the last file that was read held this text.
spec fn was_found(text: Str) -> Bool { last io.read_text returned held and held == text }

// Whether the text has been written to a file, or found in one.
spec fn is_kept(text: Str) -> Bool {
  was_found(text)
    or any io.save(_, saved, _) returned _ { saved == text.bytes }
    or any io.Folder.save_new(_, _, saved) returned _ { saved == text.bytes }
}

// Puts the text in the spare, and returns its path. It's quick enough for every key, since it
// doesn't wait for the disk.
pub fn Spare.keep(edit self, text: Str) -> Path {
  claim never uses files except [files.read, io.save, save_in_new_file]
  claim before io.save(_, _, _) { old @file is some(file) and was_found(file.text) }
  claim if succeeds { is_kept(text) and @file?.text == text }

  path = if @file is some(file) and file.is_intact() {
    if file.text != text { io.save(file.path, text, durable: false) }
    copy file.path
  } else {
    save_in_new_file(@dance_name, text)
  }

  @file = SpareFile { path, text }
  path
}

// Returns the file's path, which ends in the first number that's free.
fn save_in_new_file(dance_name: Str, text: Str) -> Path {
  claim never uses files except [io.make_folders, io.Folder.open_to_edit, io.Folder.save_new]
  claim if succeeds { is_kept(text) }

  io.make_folders(folder, durable: false)
  opened = io.Folder.open_to_edit(folder)
  var number = 1
  loop {
    name = "{dance_name}.{number}"
    opened.save_new(name, text, durable: false) catch io.Error { reason: :exists | :busy, .. } {
      number += 1
      continue
    }

    return "{folder}/{name}"
  }
}

pub fn Spare.remove(edit self) {
  claim never uses files except [files.read, io.remove]
  claim before io.remove(_, _) { old @file is some(file) and was_found(file.text) }

  if @file is some(file) and file.is_intact() { io.remove(file.path, durable: false) }
  @file = none
}

// Leaves the text in the spare for good, so that it outlasts a power cut, and returns its path.
pub fn Spare.rescue(edit self, text: Str) -> Path {
  claim never uses files except [io.make_folders, Spare.keep, io.sync]
  claim if succeeds { is_kept(text) }

  // `keep` makes the folder too, but doesn't wait for it to reach the disk.
  io.make_folders(folder)
  path = @keep(text)
  io.sync(path)
  io.sync(folder)
  path
}
