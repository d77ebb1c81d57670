// Saving and quitting, and keeping the dance safe until it's saved.
import io
import ./app { App, Notice, Risk }
import ./card
import ./card_file
import ./files { ChangedElsewhere, DanceFile }
import ./reading { Reading }
import ./spare { Spare }

// Returns why the dance on the screen could be lost, if it could. This reads its file.
pub fn risk(state: App) -> Risk? {
  // There's only no risk if the dance was just found in its file, or is new and untouched.
  spec text = files.plain_text(state.sheet.text())
  claim if result is none {
    not state.has_unsaved_changes()
      and if state.file.text() is none {
        text == app.new_dance
      } else {
        last files.read_plain returned held and held == text
      }
  }

  if not state.file.is_intact() { return :file_disturbed }
  if state.has_unsaved_changes() { :unsaved_changes } else { none }
}

pub fn save(edit state: App, then_quits: Bool = false, overwrites: Bool = false) {
  claim before DanceFile.save(_, text, is_forced) {
    text == (old state.sheet).text() and is_forced == overwrites
  }

  claim (state.mode is :finished) == (then_quits and DanceFile.save returned _)
  claim identical(state.sheet, old state.sheet)
  claim if DanceFile.save returned _ { not state.has_unsaved_changes() }

  state.mode = :writing
  state.file.save(state.sheet.text(), overwrites) catch e {
    match e {
      ChangedElsewhere(_) => state.mode = :confirming_overwrite(then_quits)
      io.Error(reason) => state.notice = Notice { text: "Not saved: {reason}", is_error: true }
    }

    return
  }

  state.tell("Saved {state.file.name}")
  if then_quits { state.mode = :finished }
}

pub fn ask_to_quit(edit state: App) {
  state.mode = if risk(state) is some(found) { :confirming_quit(found) } else { :finished }
}

// Keeps a spare copy for just as long as the dance is at risk. If that fails, it's tried again next
// time, and a rescue reports it.
pub fn update_spare(edit state: App) {
  claim last risk returned none or Spare.keep called
  claim before Spare.keep(_, text) { text == (old state.sheet).text() }
  claim before Spare.remove(_) { last risk returned none }

  {
    // `risk` covers unsaved changes, but reads the dance's file first. Asking here saves that read
    // at each key.
    if state.has_unsaved_changes() or risk(state) is not none {
      _ = state.spare.keep(state.sheet.text())
    } else {
      state.spare.remove()
    }
  } catch _ {}
}

pub fn save_card(edit state: App, reading: Reading) {
  state.mode = :writing
  card_file.save(state.file.name, card.text(reading.dance)) catch e {
    state.notice = Notice { text: "The card wasn't saved: {e}", is_error: true }
    return
  }

  state.tell("The card is ready to print in {card_file.path(state.file.name)}")
}
