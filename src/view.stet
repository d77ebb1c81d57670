// What the screen shows, and what each key does.
import extra/term_ui as ui
import extra/tui { Style }
import ./app { App, Reading }
import ./dialogs
import ./floor_view { Scene }
import ./report
import ./sheet_view
import ./tune_view

const side_columns = 32

pub fn show(edit state: App) {
  ui.intercept_keys(_ => {
    state.notice = none
    false
  })

  reading = state.reading()
  title = state.file.name + if state.has_unsaved_changes() { " (not saved)" } else { "" }
  tune_view.bar(reading)
  ui.row(height: :fill, () => {
    ui.panel(title, width: :fill, () => sheet_view.show(edit state, reading))
    ui.column(width: :fixed(side_columns), () => floor_panel(reading))
  })

  message_line(state, reading)
  verdict_line(reading)
  ui.key_help()

  // The keys come last, since `reading` is out of date once one has changed the text.
  match state.mode {
    :writing => editing_keys(edit state)
    :confirming_quit => dialogs.confirm_quit(edit state)
    :confirming_overwrite(then_quits) => dialogs.confirm_overwrite(edit state, then_quits)
    :finished => {}
  }

  if state.mode is :finished { ui.quit() }
}

fn floor_panel(reading: Reading) {
  step = reading.caret_step()
  scene: Scene = match reading.caret_line() {
    :call(..) if step.is_flagged => :stuck(step.before.lineup)
    :call(..) => :moving(step.before.lineup, step.after.lineup)
    :blank | :setting | :note(_) | :mistake(_) => :standing(step.before.lineup)
  }

  // Below a flagged line, the dancers' places are only a guess.
  is_sure = not reading.review.steps[..reading.caret_row].any(above => above.is_flagged)
  title = "Line {reading.caret_row + 1}{if is_sure { "" } else { ", skipping ✗ lines" }}"
  floor_view.show(title, scene, reading.dance.formation.goal())
}

fn message_line(state: App, reading: Reading) {
  if state.notice is some(notice) {
    return ui.text(notice.text, style: Style { color: if notice.is_error { :red } else { :usual } })
  }

  step = reading.caret_step()
  heading = "Line {reading.caret_row + 1}:"
  if report.flag(reading.caret_line(), step) is some(why) {
    ui.text("{heading} {why}", style: Style { color: :red })
  } else if report.overrun(reading.dance.tune, step) is some(why) {
    ui.text("{heading} {why}", style: Style { color: :yellow })
  } else {
    ui.label("")
  }
}

fn verdict_line(reading: Reading) {
  color: tui.Color = if reading.review.passes { :green } else { :yellow }
  ui.text(report.verdict(reading.dance, reading.review), style: Style { color, bold: true })
}

fn editing_keys(edit state: App) {
  if ui.is_pressed(:char('s'), mods: :ctrl, help: "save") { state.save() }
  if ui.is_pressed(:char('z'), mods: :ctrl, help: "undo") { state.sheet.undo() }
  if ui.is_pressed(:char('y'), mods: :ctrl) { state.sheet.redo() }
  if ui.is_pressed(:char('q'), mods: :ctrl, help: "quit") { state.ask_to_quit() }
  if ui.is_pressed(:char('c'), mods: :ctrl) { state.ask_to_quit() }
  ui.on_event(event => state.sheet.handle(event))
}
