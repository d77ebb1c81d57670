// Draws the four dancers.
import extra/term_ui as ui
import extra/tui { Frame, Style }
import ./floor { Dancer, Lineup, Spot }

const lineup_columns = 12
const lineup_rows = 5
const gap_columns = 4

// What the floor shows: the dancers standing, moving, or unable to begin a figure.
pub type Scene = standing(Lineup) | moving(before: Lineup, after: Lineup) | stuck(Lineup)

pub fn show(title: Str, scene: Scene, goal: Lineup) {
  ui.panel(title, () => {
    ui.canvas(height: :fixed(lineup_rows), (edit frame) => draw_scene(edit frame, scene))
    ui.label("Finish at {goal.picture()}", style: Style { dim: true }, align: :center)
  })
}

fn draw_scene(edit frame: Frame, scene: Scene) {
  middle = frame.columns / 2
  left = middle - gap_columns / 2 - lineup_columns
  right = middle + gap_columns / 2
  match scene {
    :standing(lineup) => draw_lineup(edit frame, middle - lineup_columns / 2, lineup)
    :moving(before, after) => {
      draw_lineup(edit frame, left, before)
      frame.put(middle - 1, 2, "─▶", Style { bold: true })
      draw_lineup(edit frame, right, after)
    }
    :stuck(lineup) => {
      draw_lineup(edit frame, left, lineup)
      frame.put(right, 2, "can't start", Style { color: :red })
      frame.put(right, 3, "from here", Style { color: :red })
    }
  }
}

table offset(spot: Spot) -> (Int, Int) {
  :top_left     => (1, 1)
  :top_right    => (7, 1)
  :bottom_left  => (1, 3)
  :bottom_right => (7, 3)
}

fn dancer_style(dancer: Dancer) -> Style {
  Style { color: if dancer.is_one { :cyan } else { :magenta }, bold: dancer.is_lark }
}

fn draw_lineup(edit frame: Frame, column: Int, lineup: Lineup) {
  frame.put(column + 2, 0, "♪ band ♪", Style { dim: true })
  for spot in Spot.all {
    dancer = lineup.at(spot)
    (right, row) = offset(spot)
    frame.put(column + right, row, " () ", dancer_style(dancer))
    frame.put(column + right, row + 1, "/{dancer.label}\\", dancer_style(dancer))
  }
}
