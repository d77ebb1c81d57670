// What becomes of a dance's text, with the standard figures, or of a figure file's text.
// In a dance, "; " stands for a line break.
import ./card
import ./check { Review }
import ./dance { Dance }
import ./figure_file { standard }
import ./report
import ./samples { lines_of }
import ./syntax

fn dance_of(text: Str) -> Dance { dance.read(lines_of(text), standard()) }

pub fn review_of(text: Str) -> Review { check.review(dance_of(text)) }

// Also checks that a dance passes just when there's nothing to report.
pub fn problems_of(text: Str) -> List<Text> {
  written = dance_of(text)
  review = check.review(written)
  found = report.problems(written, review)
  expect review.passes == found.is_empty()
  found
}

pub fn flagged_lines(text: Str) -> List<Int> {
  var numbers = List<Int>()
  for row, step in review_of(text).steps {
    if step.is_flagged { numbers.push(row + 1) }
  }

  numbers
}

pub fn card_of(text: Str) -> Text { card.text(dance_of(text)) }

// Returns what's inside the card's border, without the spaces and line breaks.
pub fn letters_of(card: Str) -> Text {
  inside = card.lines().filter_map(line => line.strip_prefix("│")?.strip_suffix("│"))
  inside.join("").replace(" ", "")
}

// Returns why a figure file is refused, with the line's number, or else "accepted".
pub fn refusal(text: Str) -> Text {
  _ = figure_file.parse(text) catch e { return "{e.line_number}: {e.message}" }
  "accepted"
}

// Sums up what the last line was read as.
pub fn meaning(text: Str) -> Text {
  match dance_of(text).lines.last() else panic("there's always a line") {
    :blank => "blank"
    :setting => "setting"
    :note(note) => "note {note}"
    :call(call, note) => "{call.figure.name}{syntax.spell_count(call)}|{call.length}|{note}"
    :definition(_) => "definition"
    :faulty_call(line_to_fix) => "fix line {line_to_fix}"
    :mistake(message) => message
  }
}

// Returns the rows below the heading of the dance's own figures, or none if there's no such part.
pub fn figures_on(written: Str) -> List<Text>? {
  below = try card_of(written).cut_text("│ Figures of this dance").1
  below.lines()[1..]
    .filter_map(line => Text((try line.strip_prefix("│")?.strip_suffix("│")).trim()))
}
