// Shows the music: a bar of the whole tune, and the phrase marks beside each line.
import extra/term_ui as ui
import extra/tui { Run, Style }
import ./check { Step }
import ./reading { Reading }
import ./tune { Span, Tune }

const max_label_columns = 6

fn phrase_style(index: Size) -> Style {
  Style { color: if index % 2 == 0 { :green } else { :blue } }
}

// The bar fills up with the calls, and the one at the caret stands out.
pub fn bar(reading: Reading) {
  ui.with_size(height: :fixed(1), (columns, _) => {
    ui.styled_text(bar_runs(reading, columns), wraps: false)
  })
}

fn bar_runs(reading: Reading, columns: Size) -> List<Run> {
  music = reading.dance.tune
  label_room = music.phrases.sum(phrase => tui.display_width(phrase.name) + 2) - 1
  beats_per_cell = music.beats().ceil_div(max(columns - label_room, 1))
  caret = reading.caret_step()
  var runs = List<Run>(), start = 0
  for index, phrase in music.phrases {
    var text = "{if index > 0 { " " } else { "" }}{phrase.name} "
    end = start + phrase.beats
    for beat in start..end by beats_per_cell {
      cell_end = min(beat + beats_per_cell, end)
      is_at_caret = max(beat, caret.before.beat) < min(cell_end, caret.after.beat)
      text.add(if is_at_caret { "█" } else if beat < reading.review.end.beat { "▄" } else { "·" })
    }

    runs.push(Run { text, style: phrase_style(index) })
    start = end
  }

  runs
}

// Returns a line's phrase, its part of the bracket around that phrase, and its beats, as in
// "A2┌17-24".
pub fn marks(reading: Reading, row: Size) -> List<Run> {
  music = reading.dance.tune
  step = reading.review.steps[row]
  digits = "{max(music.beats(), reading.review.end.beat)}".size
  var beats = " ".repeat(2 * digits + 1), style = Style { dim: true }
  if step.is_call() {
    beats = "{step.before.beat + 1}".pad_start(digits) + "-" + "{step.after.beat}".pad_end(digits)
    if step.outlasts(music) { style = Style { color: :red } }
  }

  [phrase_mark(music, step, opens_phrase(reading, row)), Run { text: beats + " ", style }]
}

// Whether this line is the first call that begins in its phrase.
fn opens_phrase(reading: Reading, row: Size) -> Bool {
  steps = reading.review.steps
  span = reading.dance.tune.span_at(steps[row].before.beat) else return false
  previous = steps[..row].last_where(step => step.is_call())
  steps[row].is_call() and not (previous is some(call) and call.before.beat >= span.start)
}

fn phrase_mark(music: Tune, step: Step, is_named: Bool) -> Run {
  columns = min(music.label_columns(), max_label_columns)
  span = music.span_at(step.before.beat) else return Run { text: " ".repeat(columns + 1) }
  name = if is_named { tui.truncate(music.phrases[span.index].name, columns) } else { "" }
  label = name + " ".repeat(columns - tui.display_width(name))
  if step.runs_over_phrase(music) {
    return Run { text: label + "~", style: Style { color: :yellow } }
  }

  Run { text: label + bracket(span, step), style: phrase_style(span.index) }
}

// Returns the part of the bracket for a line that keeps within its phrase.
fn bracket(span: Span, step: Step) -> Str {
  begins = step.before.beat == span.start
  if not step.is_call() {
    return if begins { " " } else { "│" }
  }

  if step.after.beat == span.end {
    return if begins { "[" } else { "└" }
  }

  if begins { "┌" } else { "│" }
}
