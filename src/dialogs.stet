// The boxes that open over the editor. Esc closes each of them.
import extra/term_ui as ui
import ./app { App }

fn footer(edit state: App) {
  if ui.is_pressed(:escape, help: "go back") { state.mode = :writing }
  ui.key_help()
}

pub fn confirm_quit(edit state: App) {
  ui.dialog("quit", "Save your changes?", () => {
    if ui.is_pressed(:char('y'), help: "save") { state.save(then_quits: true) }
    if ui.is_pressed(:char('n'), help: "discard them") { state.mode = :finished }
    footer(edit state)
  })
}

pub fn confirm_overwrite(edit state: App, then_quits: Bool) {
  ui.dialog("overwrite", "Overwrite the file?", gap: 1, () => {
    ui.text("It has been changed by something else since you opened or saved it.")
    if ui.is_pressed(:char('y'), help: "overwrite") { state.save(then_quits, overwrites: true) }
    footer(edit state)
  })
}
