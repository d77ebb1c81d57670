// Ctrl-Q, and the questions that stand between a key and lost writing.
import file_details
import io
import system { FakeDisk }
import tasks
import server/scenarios { becomes_true, read_file, remove_file, write_file }
import ./desk { Desk }
import ./keys { ctrl, escape, every_key, home, up }
import ./machine { editor_of_removed_dance, on_machine, open_editor, press, screen }

// When quitting asks

test "Ctrl-Q quits at once, and writes nothing, if nothing would be lost" with scenarios {
  on_machine(() => {
    marked = "\u{feff}neighbors swing\r\nleft hand star\r\n"
    write_file("marked", marked)
    looker = open_editor("marked")
    looker.type_text(ctrl('q'))
    expect looker.wait_for_exit(1s) == 0 and read_file("marked") == marked

    writer = open_editor("reel")
    press(writer, "neighbors swing" + ctrl('s'), "Saved reel")
    saved = read_file("reel") else panic("it was saved")
    again = each(saved, "\u{feff}" + saved.replace("\n", "\r\n"))
    remove_file("reel")
    write_file("reel", again)
    writer.type_text(ctrl('q'))
    expect writer.wait_for_exit(1s) == 0 and read_file("reel") == again

    // This dance is new and untouched, so a file that turns up under its name is none of its own.
    idler = open_editor("jig")
    write_file("jig", "partners swing")
    idler.type_text(ctrl('q'))
    expect idler.wait_for_exit(1s) == 0 and read_file("jig") == "partners swing"
    expect ["marked", "reel", "jig"].all(name => read_file("unsaved/{name}.1") is none)
  })
}

test "quitting asks about unsaved changes, and Esc goes back to them"
    with Fs, Disk, FileInfo, FileControl = FakeDisk.new() {
  var desk = Desk("")
  expect desk.press("x" + ctrl(each('q', 'c'))).contains("Save your changes?")
  expect desk.press(keys.escape).contains("reel (not saved)") and not desk.session.has_quit()
  _ = desk.press(ctrl('q') + ctrl('d'))
  expect desk.session.has_quit() and Fs.files["reel"] == ""
}

test "quitting asks if the file has been removed, and Ctrl-S puts it back" with scenarios {
  on_machine(() => {
    editor = editor_of_removed_dance()
    press(editor, ctrl('q'), "Something happened to the file")
    editor.type_text(ctrl('s'))
    expect editor.wait_for_exit(1s) == 0
    expect read_file("reel.dance")?.ends_with("\nneighbors swing") == true
  })
}

test "quitting asks if the file has been replaced, though nothing was typed" with scenarios {
  on_machine(() => {
    write_file("reel.dance", "neighbors swing")
    editor = open_editor("reel.dance")
    write_file("reel.dance", "partners swing")
    press(editor, ctrl('q'), "Something happened to the file")
    if each(true, false) {
      editor.type_text(ctrl('d'))
      expect editor.wait_for_exit(1s) == 0 and read_file("reel.dance") == "partners swing"
    } else {
      press(editor, ctrl('s'), "Overwrite the file?")
      expect read_file("reel.dance") == "partners swing"
      editor.type_text(ctrl('o'))
      expect editor.wait_for_exit(1s) == 0 and read_file("reel.dance") == "neighbors swing"
    }

    expect read_file("unsaved/reel.dance.1") is none
  })
}

test "quitting asks if the file can't be read, and a save that then fails doesn't quit"
    with Fs, Disk, FileInfo, FileControl = FakeDisk.new() {
  var desk = Desk("old")
  obstacle = each("denied", "folder", "pipe")
  if obstacle == "denied" { Fs.denied = ["reel"] } else { io.remove("reel") }
  if obstacle == "folder" { io.make_folders("reel") }
  if obstacle == "pipe" { file_details.make_pipe("reel", 0x180) }

  expect desk.press(ctrl('q')).contains("Something happened to the file")
  expect desk.press(ctrl('s')).contains("Not saved: ") and not desk.session.has_quit()
}

// Which keys answer a question

test "in the quit box, Ctrl-S saves and Ctrl-D doesn't" with scenarios {
  on_machine(() => {
    (answer, kept) = each(('s', "neighbors swing\nleft hand star"), ('d', "neighbors swing"))
    write_file("reel.dance", "neighbors swing")
    editor = open_editor("reel.dance")
    press(editor, "\r" + ctrl('d') + "left hand star", "48 beats short")
    editor.type_text(ctrl('q') + ctrl(u8(answer)))
    expect editor.wait_for_exit(1s) == 0 and read_file("reel.dance") == kept
    expect read_file("unsaved/reel.dance.1") is none
  })
}

test "typing on after a stray Ctrl-Q or Ctrl-C answers nothing" with scenarios {
  on_machine(() => {
    editor = open_editor("reel.dance")
    press(editor, "long lines forward and back\r", "Line 6")
    before = screen(editor)
    press(editor, ctrl(each('q', 'c')), "Save your changes?")
    editor.type_text("neighbors swing\rhalf a hey\t" + ctrl('q'))
    _ = tasks.sleep(1s)
    expect screen(editor).contains("Save your changes?") and read_file("reel.dance") is none

    editor.type_text(escape)
    expect becomes_true(1s, () => screen(editor) == before)
  })
}

test "the quit box shows its keys, and others neither answer it nor reach the dance"
    with Fs, Disk, FileInfo, FileControl = FakeDisk.new() {
  var desk = Desk("old")
  box = desk.press("er" + ctrl('q'))
  expect box.contains("ctrl+s save and quit") and box.contains("ctrl+d quit without saving")
  expect box.contains("escape go back")

  // Ctrl-C stops the editor, and Ctrl-Z suspends it.
  answers = [ctrl('s'), ctrl('d'), Text(keys.escape), ctrl('c'), ctrl('z')]
  for key in every_key().filter(key => not answers.has(key)) {
    expect desk.press(key) == box and not desk.session.has_quit()
  }

  expect desk.state.sheet.text() == "older" and Fs.files["reel"] == "old"
}

test "Ctrl-D does nothing outside the quit box"
    with Fs, Disk, FileInfo, FileControl = FakeDisk.new() {
  var desk = Desk("# old\n" + "left hand star\n".repeat(7))
  Fs.files["reel"] = copy "theirs".bytes
  before = desk.press(each(up + up + home, Text("\t"), ctrl('e'), ctrl('p'), ctrl('s')))
  expect desk.press(ctrl('d')) == before and not desk.session.has_quit()
  expect Fs.files["reel"] == "theirs"
}

// Whether the key does anything after one of these keys, or while writing if that's "".
fn has_a_use(key: Str, openings: [Str]) -> Bool {
  openings.any(opening => {
    var desk = Desk("tune: A 8\n")
    before = desk.press(" " + opening)
    desk.press(key) != before or desk.session.has_quit()
  })
}

// Nobody expects that question, so the next keys may well be meant for something else.
test "no key that has another use can overwrite someone else's changes"
    with Fs, Disk, FileInfo, FileControl = FakeDisk.new() {
  for key in every_key() {
    var desk = Desk("old")
    Fs.files["reel"] = copy "theirs".bytes
    expect desk.press("er" + ctrl('s')).contains("Overwrite the file?")
    _ = desk.press(key)
    if Fs.files["reel"] != "theirs" {
      expect not has_a_use(key, ["", "\t", ctrl('e'), ctrl('p'), ctrl('q')])
    }
  }
}

// A slip of the finger can open any box, so the next keys may well be meant for the dance.
test "in any box, no key that's used in writing ends the editor or changes the dance's file"
    with Fs, Disk, FileInfo, FileControl = FakeDisk.new() {
  opening = ctrl(each('q', 'c', 's', 'p', 'e'))
  for key in every_key() {
    var desk = Desk("# old")
    if opening == ctrl('s') { Fs.files["reel"] = copy "theirs".bytes }
    held = copy Fs.files["reel"]
    expect desk.press("er" + opening).contains("go back")
    _ = desk.press(key)

    // These two lose nothing. Ctrl-S saves as it does while writing, and main rescues at Ctrl-C.
    if key == ctrl('s') and held == "# old" and Fs.files["reel"] == "# older" { continue }
    if key == ctrl('c') and desk.state.mode is not :finished and Fs.files["reel"] == held {
      continue
    }

    if desk.session.has_quit() or Fs.files["reel"] != held {
      expect not has_a_use(key, ["", "\t", ctrl('e'), ctrl('p')])
    }
  }
}

// A plain model of saving and quitting

type Action =
  | write
  | undo
  | save
  | quit
  | yes
  | no
  | discard
  | overwrite
  | go_back
  | change_elsewhere
  | remove_elsewhere
  | restore_elsewhere
  | toggle_full_disk

type Actions = List<Action> where it.size <= 16
type Question = nothing | quitting(is_file_disturbed: Bool) | overwriting(then_quits: Bool)

// What the user expects of saving and quitting.
type Keeper {
  saved: Text,
  on_disk: Text?,
  question: Question = :nothing,
  is_disk_full: Bool = false,
  has_quit: Bool = false,
}

fn Keeper.save(edit self, text: Str, then_quits: Bool) {
  is_in_the_way = @on_disk is not none and @on_disk != @saved and @on_disk != text
  if is_in_the_way and @question is not :overwriting(_) {
    @question = :overwriting(then_quits)
    return
  }

  @question = :nothing
  if @is_disk_full and @on_disk != text { return }
  (@saved, @on_disk, @has_quit) = (Text(text), Text(text), then_quits)
}

fn Keeper.follow(edit self, action: Action, text: Str) {
  match (@question, action) {
    (:nothing, :save) => @save(text, false)
    (:nothing, :quit) => if text == @saved and @on_disk == text {
      @has_quit = true
    } else {
      @question = :quitting(@on_disk != @saved)
    }
    (:quitting(_), :save) => @save(text, true)
    (:quitting(_), :discard) => @has_quit = true
    (:overwriting(then_quits), :overwrite) => @save(text, then_quits)
    (_, :go_back) => @question = :nothing
    else => {}
  }
}

test "saving and quitting agree with a plain model, while the file changes and the disk fills" (
  actions: Actions,
) with Fs, Disk, FileInfo, FileControl = FakeDisk.new() {
  var desk = Desk("old"), keeper = Keeper { saved: "old", on_disk: "old" }
  for at, action in actions {
    // In a dialog Ctrl-Z suspends the program, and a Session can't be resumed. saving.tests
    // covers it.
    if action is :undo and keeper.question is not :nothing { continue }
    keeper.follow(action, desk.state.sheet.text())
    var typed = ""
    match action {
      :write => typed = "x"
      :undo => typed = ctrl('z')
      :save => typed = ctrl('s')
      :quit => typed = ctrl('q')
      :yes => typed = "y"
      :no => typed = "n"
      :discard => typed = ctrl('d')
      :overwrite => typed = ctrl('o')
      :go_back => typed = keys.escape
      :change_elsewhere | :restore_elsewhere => {
        written = if action is :restore_elsewhere { keeper.saved } else { "theirs {at}" }
        keeper.on_disk = written
        Fs.files["reel"] = copy written.bytes
      }
      :remove_elsewhere => {
        keeper.on_disk = none
        _ = Fs.files.swap_remove("reel")
      }
      :toggle_full_disk => keeper.is_disk_full = not keeper.is_disk_full
    }

    Fs.free_bytes = if keeper.is_disk_full { 0 } else { 1 << 20 }
    screen = desk.press(typed)
    expect Fs.files.get("reel")?.utf8() == keeper.on_disk
      and desk.session.has_quit() == keeper.has_quit
    if keeper.has_quit { return }
    expect screen.contains("Save your changes?") == (keeper.question is :quitting(_))
    expect screen.contains("Something happened") == (keeper.question is :quitting(true))
    expect screen.contains("Overwrite the file?") == (keeper.question is :overwriting(_))
    expect screen.contains("(not saved)") == (desk.state.sheet.text() != keeper.saved)
  }
}
