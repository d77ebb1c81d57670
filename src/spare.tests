// The spare copy in unsaved/, and the rescue of a dance when the editor ends without asking.
import tasks
import server/scenarios {
  HostProcess, becomes_true, main_host, read_file, read_file_bytes, remove_file, write_file,
}
import ./keys { backspace, ctrl, end, escape, paste }
import ./machine { editor_of_removed_dance, on_machine, open_editor, press, rescued_names, screen }

// When a dance is rescued

test "unsaved changes outlive a signal, each in a file of their own" with scenarios {
  on_machine(() => {
    write_file("dances/reel", "# saved")
    for number in 1..=2 {
      editor = open_editor("dances/reel")
      press(editor, " {number}", "(not saved)")
      editor.signal(if number == 1 { :term } else { :hup })
      _ = editor.wait_for_exit(10s)
    }

    expect read_file("dances/reel") == "# saved"
    expect read_file("unsaved/reel.1") == "# saved 1" and read_file("unsaved/reel.2") == "# saved 2"
  })
}

test "closing the window rescues a dance whose file has been removed" with scenarios {
  on_machine(() => {
    editor = editor_of_removed_dance()
    editor.signal(:hup)
    _ = editor.wait_for_exit(10s)
    expect read_file("unsaved/reel.dance.1")?.ends_with("\nneighbors swing") == true
    expect read_file("reel.dance") is none
  })
}

test "Ctrl-C in a dialog keeps the unsaved text, and leaves the dance alone" with scenarios {
  on_machine(() => {
    write_file("reel", "# saved")
    editor = open_editor("reel")
    press(editor, " more" + ctrl(each('q', 'p', 'e')), "go back")
    editor.type_text(ctrl('c'))
    expect editor.wait_for_exit(10s) == 130
    expect read_file("reel") == "# saved" and read_file("unsaved/reel.1") == "# saved more"
  })
}

test "when a save keeps failing, Ctrl-Q and Ctrl-C leave a copy in unsaved/" with scenarios {
  on_machine(() => {
    write_file("reel", "# saved")
    editor = open_editor("reel")
    main_host().edit_disk(disk => { disk.denied = ["reel"] })
    press(editor, " more" + ctrl('s'), "Not saved: ")
    editor.type_text(ctrl('q') + ctrl('c'))
    expect editor.wait_for_exit(10s) == 130 and read_file("unsaved/reel.1") == "# saved more"
  })
}

test "nothing is rescued if it was saved or discarded" with scenarios {
  on_machine(() => {
    editor = open_editor("reel")
    if each(true, false) {
      press(editor, "# mine" + ctrl('s'), "Saved reel")
      editor.signal(:term)
    } else {
      editor.type_text("# mine" + ctrl('q') + ctrl('d'))
    }

    _ = editor.wait_for_exit(10s)
    expect read_file("unsaved/reel.1") is none
  })
}

type Mishap = nothing | rewritten | removed | replaced | emptied | garbled | locked_away

// Something else does this to the file "reel", which holds two lines.
fn Mishap.befall(self) {
  match self {
    :nothing => {}
    :rewritten => write_file("reel", "\u{feff}# one\r\n# two")
    :removed => remove_file("reel")
    :replaced => write_file("reel", "# one\n# six")
    :emptied => write_file("reel", "")
    :garbled => write_file("reel", [0xff, 0xd8])
    :locked_away => main_host().edit_disk(disk => { disk.denied = ["reel"] })
  }
}

type Stop = quit | interrupt_in_card | hang_up | terminate | end_input

// Ends the editor without choosing to save or to discard anything.
fn Stop.end(self, editor: HostProcess) {
  match self {
    :quit => editor.type_text(ctrl('q') + ctrl('c'))
    :interrupt_in_card => editor.type_text(ctrl('p') + ctrl('c'))
    :hang_up => editor.signal(:hup)
    :terminate => editor.signal(:term)
    :end_input => editor.close_input()
  }

  expect editor.wait_for_exit(10s) is not none
}

test "however the editor ends, the dance is rescued just if it isn't in its file" with scenarios {
  on_machine(() => {
    (opened, typed, is_changed) = each(
      ("# one\n# two", Text(""), false),
      ("# one", "\r# two" + ctrl('s'), false),
      ("# one\n# two", Text(" more"), true),
    )
    write_file("reel", opened)
    editor = open_editor("reel")
    press(editor, typed, if is_changed { "# two more" } else { "# two" })
    expect becomes_true(1s, () => read_file("reel") == "# one\n# two")

    mishap = each(Mishap.all)
    mishap.befall()
    held = read_file_bytes("reel")
    each(Stop.all).end(editor)

    expected: Text? = if is_changed {
      "# one\n# two more"
    } else if mishap is :nothing | :rewritten {
      none
    } else {
      "# one\n# two"
    }

    expect read_file("unsaved/reel.1") == expected and read_file_bytes("reel") == held
  })
}

// A rescue that meets trouble

test "a rescue outlasts a power cut" with scenarios {
  on_machine(() => {
    editor = open_editor("reel")
    press(editor, "# mine", "# mine")
    Stop.hang_up.end(editor)
    survivors = each(0..4)
    main_host().edit_disk(disk => disk.restart(survivors))
    expect read_file("unsaved/reel.1")?.ends_with("\n# mine") == true
  })
}

test "unsaved text that can't be kept in a file is printed" with scenarios {
  on_machine(() => {
    write_file("reel", "# saved")
    write_file("unsaved", "a file, where the folder should be")
    editor = open_editor("reel")
    press(editor, " more", "(not saved)")
    editor.signal(:term)
    _ = editor.wait_for_exit(10s)
    expect screen(editor).contains("# saved more") and not screen(editor).contains("band")
    expect read_file("reel") == "# saved"
  })
}

test "two editors that are stopped at the same time both keep their text" with scenarios {
  on_machine(() => {
    write_file("reel", "")
    editors = [open_editor("reel"), open_editor("reel")]
    for index, editor in editors { press(editor, "# {index}", "(not saved)") }
    simulate(only: [], () => {
      for editor in editors { editor.signal(:hup) }
      for editor in editors { _ = editor.wait_for_exit(10s) }
    })

    kept = [read_file("unsaved/reel.1"), read_file("unsaved/reel.2")].filter_map(text => text)
    expect kept.sorted() == ["# 0", "# 1"]
  })
}

// The spare copy, while the editor runs

test "the spare takes the first free number, for just as long as there are changes" with scenarios {
  on_machine(() => {
    others = [("reel", "neighbors swing"), ("unsaved/reel.1", "# 1"), ("unsaved/reel.3", "# 3")]
    for (path, text) in others { write_file(path, text) }
    editor = open_editor("reel")
    expect rescued_names().size == 2

    for (key, has_spare) in [(Text("\r"), true), (ctrl('z'), false), (ctrl('y'), true)] {
      editor.type_text(key)
      expect becomes_true(1s, () => (read_file("unsaved/reel.2") is not none) == has_spare)
    }

    Stop.terminate.end(editor)
    expect screen(editor).contains("barndance: your unsaved changes are in unsaved/reel.2")
    expect read_file("unsaved/reel.2") == "neighbors swing\n" and rescued_names().size == 3
    for (path, text) in others { expect read_file(path) == text }
  })
}

test "an editor leaves a file in unsaved/ alone once it holds someone else's text" with scenarios {
  on_machine(() => {
    write_file("reel", "")
    editor = open_editor("reel")
    press(editor, "# mine", "# mine")
    expect read_file("unsaved/reel.1") == "# mine"

    write_file("unsaved/reel.1", "# theirs")
    if each(true, false) {
      editor.type_text(" too" + ctrl('q') + each(ctrl('s'), ctrl('d')))
      expect editor.wait_for_exit(1s) == 0 and rescued_names().size == 1
    } else {
      Stop.hang_up.end(editor)
      expect read_file("unsaved/reel.2") == "# mine"
    }

    expect read_file("unsaved/reel.1") == "# theirs"
  })
}

type Deed = keys(Keys) | remove_dance | replace_dance | remove_copy
type Deeds = List<Deed> where it.size <= 10

type Keys = letter | enter | paste | erase | complete | ending | undo | save | card

fn Keys.typed(self) -> Text {
  match self {
    :letter => "n"
    :enter => "\r"
    :paste => paste("left hand star\r")
    :erase => backspace
    :complete => "\t\r"
    :ending => ctrl('e') + "\r"
    :undo => ctrl('z')
    :save => ctrl('s')
    :card => ctrl('p')
  }
}

// Returns the editor once these have been done, and a last key has been pressed.
fn editor_after(deeds: Deeds, name: Str, is_new: Bool) -> HostProcess {
  if not is_new { write_file(name, "tune: A 16\n") }
  editor = open_editor(name)
  for deed in deeds {
    match deed {
      // Esc closes any box, where Ctrl-Z would suspend the editor.
      :keys(keys) => editor.type_text(keys.typed() + escape)
      :remove_dance => if read_file(name) is not none { remove_file(name) }
      :replace_dance => write_file(name, "# theirs")
      :remove_copy => if read_file("unsaved/{name}.1") is not none {
        remove_file("unsaved/{name}.1")
      }
    }

    _ = tasks.sleep(1s)
  }

  editor.type_text(end)
  _ = tasks.sleep(1s)
  editor
}

// A kill stands for anything that holds the editor up, since it then gets no chance to act.
test "an editor that's stopped dead leaves just what one with time to stop does" (
  deeds: Deeds,
  is_new: Bool,
) with scenarios {
  on_machine(() => {
    Stop.terminate.end(editor_after(deeds, "idle", is_new))
    busy = editor_after(deeds, "busy", is_new)
    busy.signal(:kill)
    _ = busy.wait_for_exit(1s)

    rescued = read_file("unsaved/idle.1")
    expect read_file("unsaved/busy.1") == rescued and read_file("busy") == read_file("idle")
    expect rescued_names().size == if rescued is none { 0 } else { 2 }
  })
}

test "quitting leaves nothing in unsaved/, whatever came before" (deeds: Deeds, is_new: Bool)
    with scenarios {
  on_machine(() => {
    editor = editor_after(deeds, "reel", is_new)
    editor.type_text(each(ctrl('q') + ctrl('d'), ctrl('s') + ctrl('o') + ctrl('q')))
    expect editor.wait_for_exit(1s) == 0 and rescued_names() == []
  })
}
