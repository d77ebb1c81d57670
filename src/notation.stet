// The words that a figure file uses for starting positions and results.
import ./floor { Dancer, Lineup, Spot }

pub table Group | pairs: [(Dancer, Dancer)] {
  partners      | [(:lark_one, :robin_one), (:lark_two, :robin_two)]
  neighbors     | [(:lark_one, :robin_two), (:lark_two, :robin_one)]
  larks         | [(:lark_one, :lark_two)]
  robins        | [(:robin_one, :robin_two)]
  ones          | [(:lark_one, :robin_one)]
  twos          | [(:lark_two, :robin_two)]
}

// Whether these two are a pair of the group, in either order.
spec fn Group.has_pair(self, a: Dancer, b: Dancer) -> Bool {
  a != b and match self {
    :partners => a.is_one == b.is_one
    :neighbors => a.is_one != b.is_one and a.is_lark != b.is_lark
    :larks => a.is_lark and b.is_lark
    :robins => not a.is_lark and not b.is_lark
    :ones => a.is_one and b.is_one
    :twos => not a.is_one and not b.is_one
  }
}

// Where the two dancers of a pair stand. Left and right are their own, as they face across the set.
pub table Place | words: Str {
  across        | "across the set"
  along         | "on the same side"
  diagonal      | "on a diagonal"
  top           | "at the top"
  bottom        | "at the bottom"
  left          | "on the left"
  right         | "on the right"
}

// The pairs of spots that each place means. A pair may stand in them either way round.
spec fn Place.has_spots(self, a: Spot, b: Spot) -> Bool {
  match self {
    :across => are(a, b, :top_left, :top_right) or are(a, b, :bottom_left, :bottom_right)
    :along => are(a, b, :top_left, :bottom_left) or are(a, b, :top_right, :bottom_right)
    :diagonal => are(a, b, :top_left, :bottom_right) or are(a, b, :top_right, :bottom_left)
    :top => are(a, b, :top_left, :top_right)
    :bottom => are(a, b, :bottom_left, :bottom_right)
    :left => are(a, b, :top_left, :bottom_right)
    :right => are(a, b, :top_right, :bottom_left)
  }
}

spec fn are(a: Spot, b: Spot, one: Spot, other: Spot) -> Bool {
  (a == one and b == other) or (a == other and b == one)
}

fn Place.holds(self, first: Spot, second: Spot) -> Bool {
  claim if first != second { result == @has_spots(first, second) }

  match self {
    :across => first.is_top == second.is_top
    :along => first.is_left == second.is_left
    :diagonal => first.is_top != second.is_top and first.is_left != second.is_left
    :top => first.is_top and second.is_top
    :bottom => not first.is_top and not second.is_top
    :left => is_left_hand(first) and is_left_hand(second)
    :right => not is_left_hand(first) and not is_left_hand(second)
  }
}

// Whether someone who faces across the set from this spot is the left one of their side's pair.
fn is_left_hand(spot: Spot) -> Bool { spot.is_top == spot.is_left }

// A picture has a dancer for each of `Spot.all`, or none where anyone will do.
pub type Condition = anywhere | stand(Group, Place) | picture([Dancer?; 4])

pub fn Condition.parse(text: Str) -> Condition? {
  if text == "anywhere" { return :anywhere }
  if parse_picture(text) is some(dancers) { return :picture(dancers) }
  (who, where) = text.cut(' ')
  words = try where
  :stand(try Group.from_name(who), try Place.all.first_where(place => place.words == words))
}

pub fn Condition.holds(self, lineup: Lineup) -> Bool {
  claim if self is :anywhere { result }
  claim if self is :stand(group, place) {
    result == every a in Spot.all {
      every b in Spot.all {
        if group.has_pair(lineup.at(a), lineup.at(b)) { place.has_spots(a, b) }
      }
    }
  }

  claim if self is :picture([a, b, c, d]) {
    result
      == (shows(a, lineup.top_left)
        and shows(b, lineup.top_right)
        and shows(c, lineup.bottom_left)
        and shows(d, lineup.bottom_right))
  }

  match self {
    :anywhere => true
    :stand(group, place) => group.pairs.all(((first, second)) => {
      place.holds(lineup.spot_of(first), lineup.spot_of(second))
    })
    :picture(dancers) => Spot.all.all(spot => {
      dancers[Int(spot)] is none or dancers[Int(spot)] == lineup.at(spot)
    })
  }
}

spec fn shows(pictured: Dancer?, dancer: Dancer) -> Bool { (pictured else dancer) == dancer }

pub type Change =
  | stay
  | swap(Group)
  | swap_across
  | swap_along
  | circle_left(places: Size)
  | larks_to_left
  | go_to(Lineup)

pub fn Change.parse(text: Str) -> Change? {
  if parse_picture(text) is some(dancers) {
    return :go_to(try Lineup.of(dancers.filter_map(dancer => dancer)))
  }

  match text.words().list()[..] {
    ["same", "places"] => :stay
    [who, "swap"] => :swap(try Group.from_name(who))
    ["swap", "across"] => :swap_across
    ["swap", "along"] => :swap_along
    ["circle", "left", places] => :circle_left(Size(try places.parse_digits(10) % 4))
    ["circle", "right", places] => :circle_left(Size(4 - try places.parse_digits(10) % 4))
    ["larks", "end", "on", "the", "left"] => :larks_to_left
    else => none
  }
}

// The dancers clockwise from the top left, so that each has the next on their left in a ring.
spec fn ring(lineup: Lineup) -> [Dancer] {
  [lineup.top_left, lineup.top_right, lineup.bottom_right, lineup.bottom_left]
}

// Two dancers who are side by side, as they stand once any lark with a robin is on the left.
spec fn lark_first(left: Dancer, right: Dancer) -> (Dancer, Dancer) {
  if left.is_lark == right.is_lark or left.is_lark { (left, right) } else { (right, left) }
}

spec fn swapped_pairs(before: Lineup, pairs: [(Dancer, Dancer)]) -> Lineup {
  (a, b) = pairs.last() else return before
  swapped_pairs(before, pairs[..pairs.size - 1]).swapped(a, b)
}

pub fn Change.applied_to(self, before: Lineup) -> Lineup {
  claim if self is :stay { result == before }
  claim if self is :go_to(pictured) { result == pictured }

  // Each of the group takes the place of the other in their pair, and nobody else moves.
  claim if self is :swap(group) {
    every spot in Spot.all {
      if any other in Dancer.all { group.has_pair(before.at(spot), other) } {
        group.has_pair(before.at(spot), result.at(spot))
      } else {
        result.at(spot) == before.at(spot)
      }
    }
  }

  claim every dancer: Dancer {
    if self is :swap_across {
      Place.across.has_spots(before.spot_of(dancer), result.spot_of(dancer))
    }
  }

  claim every dancer: Dancer {
    if self is :swap_along {
      Place.along.has_spots(before.spot_of(dancer), result.spot_of(dancer))
    }
  }

  claim if self is :circle_left(places) {
    every at in 0..4 { ring(result)[(at + places) % 4] == ring(before)[at] }
  }

  claim if self is :larks_to_left {
    (result.top_left, result.bottom_left) == lark_first(before.top_left, before.bottom_left)
      and (result.bottom_right, result.top_right)
        == lark_first(before.bottom_right, before.top_right)
  }

  var lineup = before
  match self {
    :stay => {}
    :swap(group) => for done, (first, second) in group.pairs {
      invariant lineup == swapped_pairs(before, group.pairs[..done])

      lineup = lineup.swapped(first, second)
    }
    :swap_across => lineup = lineup.swapped_across()
    :swap_along => lineup = lineup.swapped_along()
    :circle_left(places) => for _ in 0..places { lineup = lineup.circled_left() }
    :larks_to_left => {
      sides = [(before.top_left, before.bottom_left), (before.bottom_right, before.top_right)]
      for (left, right) in sides {
        if right.is_lark and not left.is_lark { lineup = lineup.swapped(left, right) }
      }
    }
    :go_to(result) => lineup = result
  }

  lineup
}

// Reads a picture such as "R1 L1 / ? ?".
fn parse_picture(text: Str) -> [Dancer?; 4]? {
  [a, b, "/", c, d] = text.words().list()[..] else return none
  var dancers: [Dancer?; 4] = [none; 4]
  for at, word in [a, b, c, d] {
    if word == "?" { continue }
    dancers[at] = try Dancer.all.first_where(dancer => dancer.label.equals_no_case_ascii(word))
  }

  dancers
}
