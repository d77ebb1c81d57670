// The words that a figure file uses for starting positions and results.
import ./floor { Dancer, Lineup, Spot }

pub table Group | pairs: [(Dancer, Dancer)] {
  partners      | [(:lark_one, :robin_one), (:lark_two, :robin_two)]
  neighbors     | [(:lark_one, :robin_two), (:lark_two, :robin_one)]
  larks         | [(:lark_one, :lark_two)]
  robins        | [(:robin_one, :robin_two)]
  ones          | [(:lark_one, :robin_one)]
  twos          | [(:lark_two, :robin_two)]
}

// Where the two dancers of a pair stand. Left and right are their own, as they face across the set.
pub table Place | words: Str {
  across        | "across the set"
  along         | "on the same side"
  diagonal      | "on a diagonal"
  top           | "at the top"
  bottom        | "at the bottom"
  left          | "on the left"
  right         | "on the right"
}

fn Place.holds(self, first: Spot, second: Spot) -> Bool {
  match self {
    :across => first.is_top == second.is_top
    :along => first.is_left == second.is_left
    :diagonal => first.is_top != second.is_top and first.is_left != second.is_left
    :top => first.is_top and second.is_top
    :bottom => not first.is_top and not second.is_top
    :left => is_left_hand(first) and is_left_hand(second)
    :right => not is_left_hand(first) and not is_left_hand(second)
  }
}

// Whether someone who faces across the set from this spot is the left one of their side's pair.
fn is_left_hand(spot: Spot) -> Bool { spot.is_top == spot.is_left }

// A picture has a dancer for each of `Spot.all`, or none where anyone will do.
pub type Condition = anywhere | stand(Group, Place) | picture([Dancer?; 4])

pub fn Condition.parse(text: Str) -> Condition? {
  if text == "anywhere" { return :anywhere }
  if parse_picture(text) is some(dancers) { return :picture(dancers) }
  (who, where) = text.cut(' ')
  words = try where
  :stand(try Group.from_name(who), try Place.all.first_where(place => place.words == words))
}

pub fn Condition.holds(self, lineup: Lineup) -> Bool {
  match self {
    :anywhere => true
    :stand(group, place) => group.pairs.all(((first, second)) => {
      place.holds(lineup.spot_of(first), lineup.spot_of(second))
    })
    :picture(dancers) => Spot.all.all(spot => {
      dancers[Int(spot)] is none or dancers[Int(spot)] == lineup.at(spot)
    })
  }
}

pub type Change =
  | stay
  | swap(Group)
  | swap_across
  | swap_along
  | circle_left(places: Size)
  | larks_to_left
  | go_to(Lineup)

pub fn Change.parse(text: Str) -> Change? {
  if parse_picture(text) is some(dancers) {
    return :go_to(try Lineup.of(dancers.filter_map(dancer => dancer)))
  }

  match text.words().list()[..] {
    ["same", "places"] => :stay
    [who, "swap"] => :swap(try Group.from_name(who))
    ["swap", "across"] => :swap_across
    ["swap", "along"] => :swap_along
    ["circle", "left", places] => :circle_left(Size(try places.parse_digits(10) % 4))
    ["circle", "right", places] => :circle_left(Size(4 - try places.parse_digits(10) % 4))
    ["larks", "end", "on", "the", "left"] => :larks_to_left
    else => none
  }
}

pub fn Change.applied_to(self, before: Lineup) -> Lineup {
  var lineup = before
  match self {
    :stay => {}
    :swap(group) => for (first, second) in group.pairs { lineup = lineup.swapped(first, second) }
    :swap_across => lineup = lineup.swapped_across()
    :swap_along => lineup = lineup.swapped_along()
    :circle_left(places) => for _ in 0..places { lineup = lineup.circled_left() }
    :larks_to_left => {
      sides = [(before.top_left, before.bottom_left), (before.bottom_right, before.top_right)]
      for (left, right) in sides {
        if right.is_lark and not left.is_lark { lineup = lineup.swapped(left, right) }
      }
    }
    :go_to(result) => lineup = result
  }

  lineup
}

// Reads a picture such as "R1 L1 / ? ?".
fn parse_picture(text: Str) -> [Dancer?; 4]? {
  [a, b, "/", c, d] = text.words().list()[..] else return none
  var dancers: [Dancer?; 4] = [none; 4]
  for at, word in [a, b, c, d] {
    if word == "?" { continue }
    dancers[at] = try Dancer.all.first_where(dancer => dancer.label.equals_no_case_ascii(word))
  }

  dancers
}
