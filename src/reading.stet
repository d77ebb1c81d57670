// What the editor's text means, as of now. It's worked out for each frame, so that it's never
// stale.
import ./check { Review }
import ./dance { Dance }
import ./figures { Book }
import ./floor { Lineup }
import ./sheet { Sheet }

pub type Reading {
  pub readonly dance: Dance,
  pub readonly review: Review,
  pub readonly caret_row: Size,
  pub readonly caret_text: Text,
}
  claim identical(@review, check.review(@dance))

pub fn Reading.new(sheet: Sheet, usual: Book) -> Reading {
  written = dance.read(sheet.text(), usual)
  review = check.review(written)
  Reading { dance: written, review, caret_row: sheet.caret_row(), caret_text: sheet.caret_line() }
}

// Where the lines above the caret leave the dancers.
pub spec fn Reading.lineup_at_caret(self) -> Lineup {
  check.standing_after(@dance.formation.start(), @dance.lines[..min(@caret_row, @dance.lines.size)])
}

pub fn Reading.caret_line(self) -> read dance.Line { @dance.lines[@caret_row] }

pub fn Reading.beats_left(self) -> Int { @review.beats_left(@dance.tune) }

pub fn Reading.caret_step(self) -> check.Step {
  claim result.before.lineup == @lineup_at_caret()

  @review.steps[@caret_row]
}
