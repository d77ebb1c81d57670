// Draws the dance's text, with a margin that says how each line fares.
import extra/term_ui as ui
import extra/tui { Frame, Run, Style }
import ./app { App }
import ./dance { Line }
import ./reading { Reading }
import ./sheet
import ./tune_view

// With this much room for text, each call also shows where it leaves everyone.
const columns_for_places = 44

pub fn show(edit state: App, reading: Reading) {
  ui.with_size((_, rows) => {
    state.scroll_to_caret(reading, rows)
    ui.canvas((edit frame) => draw(edit frame, state, reading))
  })
}

fn draw(edit frame: Frame, state: App, reading: Reading) {
  text = state.sheet.text()
  lines = text.split('\n').list()
  for row in state.top_row..min(state.top_row + frame.rows, lines.size) {
    screen_row = row - state.top_row
    marks = margin(reading, row)
    indent = tui.row_width(marks)

    // Only the caret's line scrolls sideways.
    var start: Int = indent
    if row == reading.caret_row {
      column = state.sheet.caret_column()
      start = min(indent, frame.columns - 1 - column)
      frame.cursor = (start + column, screen_row)
    }

    step = reading.review.steps[row]
    style = line_style(reading.dance.lines[row], step.is_flagged)

    // The text has a frame of its own, so that none of it can reach the margin.
    var beside = Frame.new((frame.columns - indent, 1))
    beside.put(start - indent, 0, sheet.drawn(lines[row]), style)
    frame.put_frame(indent, screen_row, beside)
    frame.put_row(0, screen_row, marks)

    text_end = start + sheet.width(lines[row])
    if step.is_call() and not step.is_flagged and frame.columns - indent >= columns_for_places {
      places = step.after.lineup.picture()
      left = frame.columns - places.size - 1
      if text_end < left { frame.put(left, screen_row, places, Style { dim: true }) }
    }
  }
}

fn line_style(line: Line, is_flagged: Bool) -> Style {
  if is_flagged { return Style { color: :red } }
  match line {
    :setting | :definition(_) => Style { bold: true }
    :note(_) => Style { dim: true }
    :blank | :call(..) | :faulty_call(_) | :mistake(_) => Style {}
  }
}

fn margin(reading: Reading, row: Size) -> List<Run> {
  digits = max("{reading.dance.lines.size}".size, 2)
  is_flagged = reading.review.steps[row].is_flagged
  [
    Run { text: if is_flagged { "✗" } else { " " }, style: Style { color: :red, bold: true } },
    Run {
      text: "{row + 1}".pad_start(digits) + " ",
      style: Style { dim: row != reading.caret_row },
    },
  ] + tune_view.marks(reading, row)
}
