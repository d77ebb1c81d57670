// The four dancers and where they stand. The floor is always seen from above, with the band at the
// top, so the two couples' lines run up and down its sides.

pub table Dancer | label: Str | is_lark: Bool | is_one: Bool {
  lark_one       | "L1"       | true          | true
  robin_one      | "R1"       | false         | true
  lark_two       | "L2"       | true          | false
  robin_two      | "R2"       | false         | false
}

pub table Spot | is_top: Bool | is_left: Bool {
  top_left     | true         | true
  top_right    | true         | false
  bottom_left  | false        | true
  bottom_right | false        | false
}

// Who stands in each spot.
pub type Lineup {
  pub readonly top_left: Dancer,
  pub readonly top_right: Dancer,
  pub readonly bottom_left: Dancer,
  pub readonly bottom_right: Dancer,
}
  // Nobody is in two spots, so nobody is missing.
  claim @top_left != @top_right and @top_left != @bottom_left and @top_left != @bottom_right
  claim @top_right != @bottom_left and @top_right != @bottom_right and @bottom_left != @bottom_right

// Takes the dancers in the order of `Spot.all`. Returns none unless each is there once.
pub fn Lineup.of(dancers: [Dancer]) -> Lineup? {
  [a, b, c, d] = dancers else return none
  if a == b or a == c or a == d or b == c or b == d or c == d { return none }
  Lineup { top_left: a, top_right: b, bottom_left: c, bottom_right: d }
}

// The 24 ways that four dancers can stand.
pub const lineups: List<Lineup> = Dancer.all.flat_map(a => Dancer.all.flat_map(b => {
  Dancer.all.flat_map(c => Dancer.all.filter_map(d => Lineup.of([a, b, c, d])))
}))

pub proof fn is_listed(lineup: Lineup) { claim lineups.has(lineup) }

pub fn Lineup.at(self, spot: Spot) -> Dancer {
  match spot {
    :top_left => @top_left
    :top_right => @top_right
    :bottom_left => @bottom_left
    :bottom_right => @bottom_right
  }
}

pub fn Lineup.spot_of(self, dancer: Dancer) -> Spot {
  claim @at(result) == dancer

  if dancer == @top_left { return :top_left }
  if dancer == @top_right { return :top_right }
  if dancer == @bottom_left { :bottom_left } else { :bottom_right }
}

// Returns the top row and then the bottom one, as in "R1 L1 / L2 R2".
pub fn Lineup.picture(self) -> Text {
  "{@top_left.label} {@top_right.label} / {@bottom_left.label} {@bottom_right.label}"
}

// Everyone changes places with the dancer on their own side of the set.
pub fn Lineup.swapped_along(self) -> Lineup {
  Lineup {
    top_left: @bottom_left,
    top_right: @bottom_right,
    bottom_left: @top_left,
    bottom_right: @top_right,
  }
}

// These two change places, and the others stay.
pub fn Lineup.swapped(self, first: Dancer, second: Dancer) -> Lineup {
  Lineup {
    top_left: other_of(@top_left, first, second),
    top_right: other_of(@top_right, first, second),
    bottom_left: other_of(@bottom_left, first, second),
    bottom_right: other_of(@bottom_right, first, second),
  }
}

fn other_of(dancer: Dancer, first: Dancer, second: Dancer) -> Dancer {
  if dancer == first { second } else if dancer == second { first } else { dancer }
}

// Everyone moves one place to their left around the ring, which is clockwise from above.
pub fn Lineup.circled_left(self) -> Lineup {
  Lineup {
    top_left: @bottom_left,
    top_right: @top_left,
    bottom_left: @bottom_right,
    bottom_right: @top_right,
  }
}

// Everyone changes places with the dancer who is straight across the set.
pub fn Lineup.swapped_across(self) -> Lineup {
  Lineup {
    top_left: @top_right,
    top_right: @top_left,
    bottom_left: @bottom_right,
    bottom_right: @bottom_left,
  }
}

// In a proper set the larks are all on one side. In an improper one, the ones have crossed over.
pub type Formation = improper | proper

pub fn Formation.start(self) -> Lineup {
  claim result.top_left.is_one and result.top_right.is_one

  (top_left, top_right) = match self {
    :improper => (Dancer.robin_one, Dancer.lark_one)
    :proper => (Dancer.lark_one, Dancer.robin_one)
  }

  Lineup { top_left, top_right, bottom_left: :lark_two, bottom_right: :robin_two }
}

// Returns where everyone has to end, to be ready for new neighbors.
pub fn Formation.goal(self) -> Lineup {
  // The ones have moved down the hall and the twos up it, and nobody has changed sides.
  claim result.bottom_left == @start().top_left and result.bottom_right == @start().top_right
  claim result.top_left == @start().bottom_left and result.top_right == @start().bottom_right

  @start().swapped_along()
}

expect lineups.size == 24 and Set.of(lineups).size == 24
expect Formation.improper.start().picture() == "R1 L1 / L2 R2"
expect Formation.improper.goal().picture() == "L2 R2 / R1 L1"
expect Formation.proper.start().picture() == "L1 R1 / L2 R2"
expect Formation.proper.goal().picture() == "L2 R2 / L1 R1"
