// Lists the moves that can begin at the caret's line, and lets the user choose one.
import extra/term_ui as ui
import extra/tui { Style }
import ./app { App }
import ./completion { Moves }
import ./figures { Call }
import ./reading { Reading }

pub fn show(edit state: App, reading: Reading, moves: Moves) {
  title = if moves.are_matches { "Can start here" } else { "No match. These can start" }
  ui.panel(title, height: :fill, () => {
    if moves.calls.is_empty() {
      count = completion.typed_call(reading)?.count else 1
      times = if count > 1 { " and can be danced {count} times" } else { "" }
      return ui.text("No figure starts from these places{times}.")
    }

    if state.mode is :choosing_move(selected) {
      chosen = ui.list("moves", moves.calls.size, selected, takes_focus: false, index => {
        move_row(moves.calls[index], reading)
      })

      state.mode = :choosing_move(chosen)
    } else {
      ui.with_size((_, rows) => {
        for call in moves.calls.first_items(rows) { move_row(call, reading) }
      })
    }
  })
}

fn move_row(call: Call, reading: Reading) {
  style = Style { dim: not completion.fits(call, reading.dance.tune, reading.caret_step().before) }
  ui.label("{"{call.length}".pad_start(2)} {call.figure.name}", style: style)
}

pub fn choosing_keys(edit state: App, reading: Reading, moves: Moves, selected: Size) {
  if ui.is_pressed(:enter, help: "use this move") { state.use_move(reading, moves.calls[selected]) }
  if ui.is_pressed(:tab, help: "next") {
    state.mode = :choosing_move((selected + 1) % moves.calls.size)
  }

  if ui.is_pressed(:escape, help: "go back") { state.mode = :writing }
}
