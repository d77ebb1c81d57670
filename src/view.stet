// What the screen shows, and what each key does.
import extra/term_ui as ui
import extra/tui { Style }
import ./app { App }
import ./card
import ./card_file
import ./completion { Moves }
import ./dialogs
import ./figures { Figure }
import ./files { DanceFile }
import ./floor { Lineup }
import ./floor_view { Scene }
import ./moves_view
import ./reading { Reading }
import ./report
import ./saving
import ./sheet_view
import ./tune_view

const side_columns = 32

pub fn show(edit state: App) {
  // Whichever key asks for it, a move is only written where all its times can be danced.
  claim before App.use_move(_, _, call) {
    last App.reading returned reading and call.outcome(reading.lineup_at_caret()) is not none
  }

  // The card that's saved is that of the text as it stands.
  claim before card_file.save(_, saved) {
    last App.reading returned reading and saved == card.text(reading.dance)
  }

  // Someone else's changes are only overwritten at Ctrl-O, in answer to that question.
  claim before DanceFile.save(_, _, overwrites) {
    if overwrites {
      old state.mode is :confirming_overwrite(_) and dialogs.is_answer('o')
    }
  }

  // The editor only ends if the text is safe, it's been saved, or the user says to discard it.
  claim before ui.quit() {
    old state.mode is :finished
      or last saving.risk returned none
      or DanceFile.save returned _
      or (old state.mode is :confirming_quit(_) and dialogs.is_answer('d'))
  }

  ui.intercept_keys(_ => {
    state.notice = none
    false
  })

  reading = state.reading()
  moves = completion.moves_at_caret(reading)
  title = state.file.name + if state.has_unsaved_changes() { " (not saved)" } else { "" }
  tune_view.bar(reading)
  ui.row(height: :fill, () => {
    ui.panel(title, width: :fill, () => sheet_view.show(edit state, reading))
    ui.column(width: :fixed(side_columns), () => {
      floor_panel(state, reading, moves)
      moves_view.show(edit state, reading, moves)
    })
  })

  message_line(state, reading, moves)
  verdict_line(reading)
  ui.key_help()

  prove (state.mode is :finished) == (old state.mode is :finished)
  prove (state.mode is :confirming_quit(_)) == (old state.mode is :confirming_quit(_))

  // The keys come last, since `reading` is out of date once one has changed the text.
  match state.mode {
    :writing => {
      if ui.is_pressed(:tab, help: "complete") { state.complete(reading, moves) }
      editing_keys(edit state, reading)
    }
    :choosing_move(selected) => {
      moves_view.choosing_keys(edit state, reading, moves, selected)
      editing_keys(edit state, reading)
    }
    :choosing_ending(endings, selected) =>
      dialogs.choose_ending(edit state, reading, endings, selected)
    :showing_card => dialogs.show_card(edit state, reading)
    :confirming_quit(risk) => dialogs.confirm_quit(edit state, risk)
    :confirming_overwrite(then_quits) => dialogs.confirm_overwrite(edit state, then_quits)
    :finished => {}
  }

  if state.mode is :finished { ui.quit() }
}

// Whether the scene has the dancers at `from`, and shows what the figure, if any, does from there
// when it's danced so many times.
spec fn depicts(scene: Scene, from: Lineup, shown: Frozen<Figure>?, times: Size) -> Bool {
  figure = shown else return scene == :standing(from)
  to = figure.repeated(from, times) else return scene == :stuck(from)
  scene == :moving(from, to)
}

// The floor tries out the move that's being chosen, and otherwise shows the caret's line.
fn floor_panel(state: App, reading: Reading, moves: Moves) {
  claim floor_view.show called
  claim before floor_view.show(_, scene, goal) {
    goal == reading.dance.formation.goal()
      and if state.mode is :choosing_move(selected) {
        moves.calls.get(selected) is some(move)
          and depicts(scene, reading.lineup_at_caret(), move.figure, move.count)
      } else if reading.dance.lines.get(reading.caret_row) is some(:call(call, _)) {
        depicts(scene, reading.lineup_at_caret(), call.figure, call.count)
      } else if reading.dance.lines.get(reading.caret_row) is some(:definition(figure)) {
        depicts(scene, reading.lineup_at_caret(), figure, 1)
      } else {
        depicts(scene, reading.lineup_at_caret(), none, 0)
      }
  }

  before = reading.caret_step().before.lineup
  scene: Scene = if state.mode is :choosing_move(selected) {
    scene_of(before, moves.calls[selected].after(before))
  } else if reading.caret_line() is :call(call, _) {
    scene_of(before, call.after(before))
  } else if reading.caret_line() is :definition(some(figure)) {
    scene_of(before, figure.results.get(before))
  } else {
    :standing(before)
  }

  // Below a flagged line, the dancers' places are only a guess.
  is_sure = not (reading.review.first_flagged_row() is some(row) and row < reading.caret_row)
  title = "Line {reading.caret_row + 1}{if is_sure { "" } else { ", skipping ✗ lines" }}"
  floor_view.show(title, scene, reading.dance.formation.goal())
}

fn scene_of(before: Lineup, outcome: Lineup?) -> Scene {
  if outcome is some(after) { :moving(before, after) } else { :stuck(before) }
}

fn message_line(state: App, reading: Reading, moves: Moves) {
  if state.notice is some(notice) {
    return ui.text(notice.text, style: Style { color: if notice.is_error { :red } else { :usual } })
  }

  step = reading.caret_step()
  heading = "Line {reading.caret_row + 1}:"
  if reading.caret_line() is :mistake(_)
      and moves.are_matches
      and completion.typed_call(reading) is not none {
    ui.text("{heading} this isn't a whole call yet, and Tab completes it")
  } else if report.flag(reading.caret_line(), step) is some(why) {
    ui.text("{heading} {why}", style: Style { color: :red })
  } else if report.overrun(reading.dance.tune, step) is some(why) {
    ui.text("{heading} {why}", style: Style { color: :yellow })
  } else {
    ui.label("")
  }
}

fn verdict_line(reading: Reading) {
  color: tui.Color = if reading.review.passes { :green } else { :yellow }
  ui.text(report.verdict(reading.dance, reading.review), style: Style { color, bold: true })
}

// Each is Ctrl and a letter.
table Shortcut | letter: Char | help: Str {
  endings      | 'e'          | "endings"
  card         | 'p'          | "card"
  save         | 's'          | "save"
  undo         | 'z'          | "undo"
  redo         | 'y'          | ""
  quit         | 'q'          | "quit"
  interrupt    | 'c'          | ""
}

// These also work while a move is being chosen, and close that list.
fn editing_keys(edit state: App, reading: Reading) {
  proved require state.mode is not :finished
  claim if state.mode is :finished { last saving.risk returned none }

  for shortcut in Shortcut.all {
    invariant if state.mode is :finished { last saving.risk returned none }

    help = if state.mode is :writing { shortcut.help } else { "" }
    if not ui.is_pressed(:char(shortcut.letter), mods: :ctrl, help: help) { continue }
    state.mode = :writing
    match shortcut {
      :endings => state.suggest_endings(reading)
      :card => state.mode = :showing_card
      :save => saving.save(edit state)
      :undo => state.sheet.undo()
      :redo => state.sheet.redo()
      :quit | :interrupt => saving.ask_to_quit(edit state)
    }
  }

  ui.on_event(event => {
    is_edit = state.sheet.handle(event)
    if is_edit { state.mode = :writing }
    is_edit
  })
}
