// Runs the real main on a simulated machine. A test that uses it needs `with scenarios`.
import extra/tui
import server/scenarios { HostProcess, becomes_true, main_host, remove_file, start_command }
import ./keys { ctrl }
import ./main

pub fn on_machine(scene: fn()) { scenarios.run(main.main, autostart: false, scene) }

pub fn screen(app: HostProcess) -> Text {
  var pane = tui.Pane.new(80, 24, 0)
  _ = pane.push(app.terminal_output().bytes)
  pane.frame(0).text()
}

// Types the keys, and waits for the screen to show the text.
pub fn press(app: HostProcess, keys: Str, expected: Str) {
  app.type_text(keys)
  expect becomes_true(1s, () => screen(app).contains(expected))
}

pub fn open_editor(arguments: Str) -> HostProcess {
  app = start_command(arguments, has_terminal: true)
  press(app, "", "band")
  app
}

// Returns the names of the files in unsaved/.
pub fn rescued_names() -> List<Text> {
  main_host()
    .edit_disk(disk => disk.files.keys().filter(name => name.contains("unsaved/")).sorted())
}

// Saves a new dance of one call, which something else then removes.
pub fn editor_of_removed_dance() -> HostProcess {
  editor = open_editor("reel.dance")
  press(editor, "neighbors swing" + ctrl('s'), "Saved reel.dance")
  remove_file("reel.dance")
  editor
}
