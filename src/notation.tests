import ./floor { lineups }
import ./pictures

fn lineup_of(picture: Str) -> Lineup {
  lineups.first_where(lineup => lineup.picture() == picture) else panic("not a lineup")
}

fn holds(condition: Str, picture: Str) -> Bool {
  (Condition.parse(condition) else panic("not a condition")).holds(lineup_of(picture))
}

fn after(change: Str, picture: Str) -> Text {
  (Change.parse(change) else panic("not a change")).applied_to(lineup_of(picture)).picture()
}

test "an improper set has partners across, neighbors beside, and robins on the left" {
  var facts = List<Text>()
  for group in Group.all {
    for place in Place.all {
      fact = "{group.name} {place.words}"
      if holds(fact, "R1 L1 / L2 R2") { facts.push(fact) }
    }
  }

  expect facts == [
    "partners across the set",
    "neighbors on the same side",
    "larks on a diagonal",
    "larks on the right",
    "robins on a diagonal",
    "robins on the left",
    "ones across the set",
    "ones at the top",
    "twos across the set",
    "twos at the bottom",
  ]
}

test "a picture may leave spots open" {
  expect holds("r1 l1 / ? ?", "R1 L1 / R2 L2") and holds("r1 l1 / ? ?", "R1 L1 / L2 R2")
  expect not holds("r1 l1 / ? ?", "L1 R1 / L2 R2")
}

expect after("same places", "R1 L1 / L2 R2") == "R1 L1 / L2 R2"
expect after("circle left 1", "R1 L1 / L2 R2") == "L2 R1 / R2 L1"
expect after("circle left 3", "R1 L1 / L2 R2") == "L1 R2 / R1 L2"
expect after("circle right 1", "R1 L1 / L2 R2") == "L1 R2 / R1 L2"
expect after("circle left 5", "R1 L1 / L2 R2") == "L2 R1 / R2 L1"
expect after("partners swap", "R1 L1 / L2 R2") == "L1 R1 / R2 L2"
expect after("robins swap", "R1 L1 / L2 R2") == "R2 L1 / L2 R1"
expect after("swap across", "L1 R1 / L2 R2") == "R1 L1 / R2 L2"
expect after("swap along", "L1 R1 / L2 R2") == "L2 R2 / L1 R1"
expect after("larks end on the left", "R1 L1 / L2 R2") == "L2 R2 / R1 L1"
expect after("larks end on the left", "L1 L2 / R1 R2") == "L1 R2 / R1 L2"
expect after("larks end on the left", "L1 R1 / L2 R2") == "L1 R1 / L2 R2"
expect after("l2 r2 / r1 l1", "L1 R1 / L2 R2") == "L2 R2 / R1 L1"

test "every starting position means the same as in the plain model, in all 24 lineups" {
  for words in pictures.conditions() {
    expect (words, pictures.all().filter(picture => holds(words.lower_ascii(), picture)))
      == (words, pictures.all().filter(picture => pictures.meets(picture, words)))
  }
}

test "every result means the same as in the plain model, from all 24 lineups" {
  for words in pictures.changes() {
    expect (words, pictures.all().map(picture => after(words.lower_ascii(), picture)))
      == (words, pictures.all().map(picture => pictures.changed(picture, words)))
  }
}

test "the plain model knows every group, place and lineup" {
  for group in Group.all {
    for place in Place.all {
      expect pictures.conditions().has("{group.name} {place.words}")
    }
  }

  expect pictures.all().sorted() == lineups.map(lineup => lineup.picture()).sorted()
}

test "other words are refused" {
  expect Condition.parse(each("", "partners", "cousins at the top", "l1 l3 / ? ?")) is none
}

test "a result can't lose a dancer, or leave one's place open" {
  expect Change.parse(each("l1 l1 / l2 r2", "l1 r1 / ? ?", "circle left -1", "swap")) is none
}
