// What the screen shows, and what each key does.
import extra/term_ui as ui
import ./floor { Formation }
import ./floor_view { draw_lineup }

pub fn show(formation: Formation) {
  ui.panel("At the start", height: :fill, () => {
    ui.canvas((edit frame) => draw_lineup(edit frame, 1, 0, formation.start()))
  })

  if ui.is_pressed(:char('q'), mods: :ctrl, help: "quit") { ui.quit() }
  ui.key_help()
}
