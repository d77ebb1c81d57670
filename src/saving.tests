// Ctrl-S, and what counts as saved. quitting.tests has a plain model of saving and quitting
// together.
import io
import system { FakeDisk }
import tasks
import server/scenarios { becomes_true, read_file, run_command, write_file }
import ./dance
import ./desk { Desk }
import ./figure_file { standard }
import ./files
import ./keys { ctrl, escape, home, page_up, paste }
import ./machine { on_machine, open_editor, press, rescued_names, screen }
import ./samples { baby_rose }

// What counts as saved

test "a new dance makes no file until it's saved" with scenarios {
  on_machine(() => {
    looker = open_editor("reel")
    looker.type_text(ctrl('q'))
    expect looker.wait_for_exit(1s) == 0 and read_file("reel") is none

    writer = open_editor("reel")
    press(writer, baby_rose.replace("\n", "\r"), "Passes")
    press(writer, ctrl('s'), "Saved reel")
    writer.type_text(ctrl('q'))
    expect writer.wait_for_exit(1s) == 0 and run_command("reel --print").exit_code == 0
  })
}

test "a file with other line endings is unchanged when it's opened, and once it's saved"
    with Fs, Disk, FileInfo, FileControl = FakeDisk.new() {
  var desk = Desk(baby_rose.replace("\n", each("\r\n", "\r", "\r\r\n")))
  expect desk.press("").contains("✓ Passes") and not desk.state.has_unsaved_changes()
  expect desk.press(" " + ctrl('s')).contains("Saved reel") and not desk.state.has_unsaved_changes()
}

table Scrap | text: Str {
  mark      | "\u{feff}"
  gap       | "\u{200b}"
  cr        | "\r"
  lf        | "\n"
  tune      | "tune: A 8"
  call      | "neighbors swing"
}

type Scraps = List<Scrap> where it.size <= 6

test "any text counts as saved once it's opened or saved, and reads the same from its file" (
  opened: Scraps,
  pasted: Scraps,
) with Fs, Disk, FileInfo, FileControl = FakeDisk.new() {
  var desk = Desk(opened.map(scrap => scrap.text).join(""))
  expect not desk.press(page_up + home).contains("(not saved)")

  scraps = pasted.map(scrap => scrap.text).join("")
  expect not desk.press(paste(scraps) + ctrl('s')).contains("(not saved)")
  expect dance.read(files.read_plain("reel"), standard()) == desk.state.reading().dance
  _ = desk.press(ctrl('q'))
  expect desk.session.has_quit()
}

test "a dance that's pasted with a byte-order mark passes, and counts as saved" with scenarios {
  on_machine(() => {
    write_file("reel", "")
    editor = open_editor("reel")
    marks = "\u{feff}".repeat(each(1, 2))
    press(editor, paste("{marks}tune: A 8\rneighbors swing"), "✓ Passes")
    press(editor, ctrl('p'), "Untitled")
    expect not screen(editor).contains("DRAFT")

    press(editor, escape, "ctrl+s save")
    press(editor, ctrl('s'), "Saved reel")
    expect not screen(editor).contains("(not saved)")
    editor.type_text(ctrl('q'))
    expect editor.wait_for_exit(1s) == 0 and run_command("reel --print").exit_code == 0
    expect rescued_names() == []
  })
}

// A failing disk

test "a save that fails says so, and doesn't quit"
    with Fs, Disk, FileInfo, FileControl = FakeDisk.new() {
  var desk = Desk("old")
  Fs.free_bytes = 0
  screen = desk.press("er" + ctrl('q') + ctrl('s'))
  expect screen.contains("Not saved: ") and screen.contains("older")
  expect not desk.session.has_quit() and Fs.files["reel"] == "old"

  Fs.free_bytes = 1 << 20
  expect not desk.press(keys.left).contains("Not saved: ")
  _ = desk.press(ctrl('q') + ctrl('s'))
  expect desk.session.has_quit() and Fs.files["reel"] == "older"
}

test "a power cut during a save leaves the old dance or the new one"
    with Fs, Disk, FileInfo, FileControl = FakeDisk.new() {
  var desk = Desk("old")
  Disk.power_loss_after = each(0..10)
  is_saved = desk.press("er" + ctrl('s')).contains("Saved reel")
  Disk.restart(each(0..4))
  expect Fs.files["reel"] == "older" or (Fs.files["reel"] == "old" and not is_saved)
}

test "whichever step of a save fails, the editor only quits once the text is on the disk"
    with Fs, Disk, FileInfo, FileControl = FakeDisk.new() {
  var desk = Desk("old")
  Fs.failing_changes = [Fs.changes_tried + each(0..10)]
  screen = desk.press("er" + ctrl('q') + ctrl('s'))
  if desk.session.has_quit() {
    Disk.restart(each(0..4))
    expect Fs.files["reel"] == "older"
  } else {
    expect screen.contains("Not saved: ") and screen.contains("reel (not saved)")
    expect Fs.files["reel"] == "old" or Fs.files["reel"] == "older"
  }
}

// A file that something else has changed

test "a file that has been removed is saved again without a question"
    with Fs, Disk, FileInfo, FileControl = FakeDisk.new() {
  var desk = Desk("old")
  io.remove("reel")
  expect desk.press(ctrl('s')).contains("Saved reel") and Fs.files["reel"] == "old"
}

test "a file that has been emptied, or is no longer text, is only overwritten at Ctrl-O"
    with Fs, Disk, FileInfo, FileControl = FakeDisk.new() {
  var desk = Desk("old")
  elsewhere: List<u8> = if each(true, false) { [] } else { [0xff, 0xd8] }
  Fs.files["reel"] = elsewhere
  expect desk.press("er" + ctrl('q') + ctrl('s')).contains("Overwrite the file?")
  expect desk.press("n\r").contains("Overwrite the file?") and Fs.files["reel"] == elsewhere
  _ = desk.press(ctrl('o'))
  expect desk.session.has_quit() and Fs.files["reel"] == "older"
}

test "typing on after a save doesn't overwrite someone else's changes"
    with Fs, Disk, FileInfo, FileControl = FakeDisk.new() {
  var desk = Desk("old")
  Fs.files["reel"] = copy "theirs".bytes
  screen =
    desk.press("er" + each(ctrl('s') + "\rhalf a hey", ctrl('q') + ctrl('s').repeat(2) + "y"))
  expect Fs.files["reel"] == "theirs" and screen.contains("Overwrite the file?")
}

test "one editor doesn't overwrite another's save without asking" with scenarios {
  on_machine(() => {
    if each(true, false) { write_file("reel", "") }
    first = open_editor("reel")
    second = open_editor("reel")
    press(first, "# first" + ctrl('s'), "Saved reel")
    press(second, "# second" + ctrl('s'), "has been changed")
    press(second, escape, "reel (not saved)")
    expect read_file("reel")?.ends_with("# first") == true

    press(second, ctrl('s') + ctrl('o'), "Saved reel")
    expect read_file("reel")?.ends_with("# second") == true
  })
}

test "of two editors that save at the same time, one is asked" with scenarios {
  on_machine(() => {
    write_file("reel", "")
    editors = [open_editor("reel"), open_editor("reel")]
    for index, editor in editors { editor.type_text("# {index}" + ctrl('s')) }
    expect becomes_true(
      1s,
      () => editors.any(editor => screen(editor).contains("has been changed")),
    )
    winner = editors.find_where(editor => screen(editor).contains("Saved reel"))
    expect winner is some(index) and read_file("reel") == "# {index}"
  })
}

test "Ctrl-Z in a dialog only suspends the editor, and its question still stands" with scenarios {
  on_machine(() => {
    editor = open_editor("reel")
    write_file("reel", "# theirs")
    press(editor, "# mine" + ctrl('s'), "Overwrite the file?")
    editor.type_text(ctrl('z'))
    _ = tasks.sleep(1s)
    editor.signal(:cont)
    press(editor, "", "Overwrite the file?")
    press(editor, escape, "# mine")
    expect becomes_true(1s, () => not screen(editor).contains("Overwrite the file?"))
    expect read_file("reel") == "# theirs"
  })
}
