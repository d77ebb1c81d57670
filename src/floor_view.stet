// Draws the four dancers.
import extra/tui { Frame, Style }
import ./floor { Dancer, Lineup, Spot }

pub const lineup_columns = 12
pub const lineup_rows = 5

table offset(spot: Spot) -> (Int, Int) {
  :top_left     => (0, 1)
  :top_right    => (8, 1)
  :bottom_left  => (0, 3)
  :bottom_right => (8, 3)
}

pub fn dancer_style(dancer: Dancer) -> Style {
  Style { color: if dancer.is_one { :cyan } else { :magenta }, bold: dancer.is_lark }
}

// Draws the band and the dancers, with their top left corner at this column and row.
pub fn draw_lineup(edit frame: Frame, column: Int, row: Int, lineup: Lineup) {
  frame.put(column + 2, row, "♪ band ♪", Style { dim: true })
  for spot in Spot.all {
    dancer = lineup.at(spot)
    (right, down) = offset(spot)
    frame.put(column + right, row + down, " () ", dancer_style(dancer))
    frame.put(column + right, row + down + 1, "/{dancer.label}\\", dancer_style(dancer))
  }
}
