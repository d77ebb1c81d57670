// What becomes of a dance's text, with the standard figures. In all of these, "; " stands for a
// line break.
import ./card
import ./check { Review }
import ./dance { Dance }
import ./figure_file { standard }
import ./report
import ./samples { lines_of }

fn dance_of(text: Str) -> Dance { dance.read(lines_of(text), standard()) }

pub fn review_of(text: Str) -> Review { check.review(dance_of(text)) }

// Also checks that a dance passes just when there's nothing to report.
pub fn problems_of(text: Str) -> List<Text> {
  written = dance_of(text)
  review = check.review(written)
  found = report.problems(written, review)
  expect review.passes == found.is_empty()
  found
}

pub fn flagged_lines(text: Str) -> List<Int> {
  var numbers = List<Int>()
  for row, step in review_of(text).steps {
    if step.is_flagged { numbers.push(row + 1) }
  }

  numbers
}

pub fn card_of(text: Str) -> Text { card.text(dance_of(text)) }
