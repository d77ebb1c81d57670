// The boxes that open over the editor. Esc closes each of them.
import extra/term_ui as ui
import extra/tui { Frame, Style }
import ./app { App, Risk }
import ./card
import ./card_file
import ./check { Position }
import ./endings { Ending }
import ./files { DanceFile }
import ./reading { Reading }
import ./saving

fn footer(edit state: App) {
  if ui.is_pressed(:escape, help: "go back") { state.mode = :writing }
  ui.key_help()
}

// Whether the user has pressed Ctrl and this letter.
pub spec fn is_answer(letter: Char) -> Bool {
  any ui.is_pressed(key, held, _) returned is_hit {
    is_hit and key == :char(letter) and held == :ctrl
  }
}

pub fn confirm_quit(edit state: App, risk: Risk) {
  claim if state.mode is :finished {
    old state.mode is :finished or DanceFile.save returned _ or is_answer('d')
  }

  ui.dialog("quit", "Save your changes?", width: :fixed(72), gap: 1, () => {
    if risk is :file_disturbed {
      ui.text("Something happened to the file: it's gone, changed or unreadable.")
    }

    // A slip can open this box while the user is typing, so no plain key answers it.
    if ui.is_pressed(:char('s'), mods: :ctrl, help: "save and quit") {
      saving.save(edit state, then_quits: true)
    }

    if ui.is_pressed(:char('d'), mods: :ctrl, help: "quit without saving") {
      state.mode = :finished
    }

    footer(edit state)
  })
}

pub fn confirm_overwrite(edit state: App, then_quits: Bool) {
  claim if state.mode is :finished { old state.mode is :finished or DanceFile.save returned _ }

  ui.dialog("overwrite", "Overwrite the file?", gap: 1, () => {
    ui.text("It has been changed by something else since you opened or saved it.")

    // This box opens unasked, maybe while the user is typing on, so its key has no other use.
    if ui.is_pressed(:char('o'), mods: :ctrl, help: "overwrite") {
      saving.save(edit state, then_quits, overwrites: true)
    }

    footer(edit state)
  })
}

pub fn choose_ending(edit state: App, reading: Reading, endings: [Ending], selected: Size) {
  claim if state.mode is :finished { old state.mode is :finished }

  title = "Endings for the last {reading.beats_left().with_noun("beat", "beats")}"
  ui.dialog("endings", title, width: :fixed(72), height: :percent(85), gap: 1, () => {
    chosen = ui.list("endings", endings.size, selected, height: :fixed(endings.size), index => {
      ui.label("{index + 1}. {endings[index].lines(reading.dance).join(" · ")}")
    })

    ui.canvas((edit frame) => draw_ending(edit frame, endings[chosen], reading.review.end))
    state.mode = :choosing_ending(copy endings, chosen)
    if ui.is_pressed(:enter, help: "add it to the dance") {
      state.use_ending(reading, endings[chosen])
    }

    footer(edit state)
  })
}

// Lists the ending's calls, each with its beats and where it leaves everyone.
fn draw_ending(edit frame: Frame, ending: Ending, from: Position) {
  var position = from
  for row, call in ending.calls {
    if row == frame.rows - 1 and row < ending.calls.size - 1 {
      return frame.put(0, row, "and {ending.calls.size - row} more calls", Style { dim: true })
    }

    step = check.take_step(position, :call(call, ""))
    beats = "{step.before.beat + 1}-{step.after.beat}".pad_start(5)
    frame.put(0, row, "{beats}  {step.after.lineup.picture()}  {call.figure.name}", Style {})
    position = step.after
  }
}

pub fn show_card(edit state: App, reading: Reading) {
  claim if state.mode is :finished { old state.mode is :finished }

  text = card.text(reading.dance)
  lines = text.lines()
  ui.dialog("card", "Caller's card", width: :fixed(56), height: :percent(100), () => {
    ui.scroll_list("card", lines.size, index => ui.label(lines[index]))
    ui.text("Saving replaces any earlier {card_file.path(state.file.name)}")
    if ui.is_pressed(:enter, help: "save it to print") { saving.save_card(edit state, reading) }
    footer(edit state)
  })
}
