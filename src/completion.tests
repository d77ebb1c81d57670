import ./figure_file { standard }
import ./floor { Formation }
import ./samples { spaces }

fn offered(typed: Str, beat: Int = 0) -> List<Text> {
  from = Position { lineup: Formation.improper.start(), beat }
  complete(standard().calls(), tune.usual(), from, typed).map(call => call.line())
}

expect offered("N SW 12") == ["neighbors swing (12)"]
expect offered("neighbors swing (12") == ["neighbors swing (12)"]

expect offered("circle l")
  == ["circle left 3 places", "circle left 3 places (6)", "circle left once around"]

test "any kind of space separates the words that are typed" {
  for space in spaces {
    expect offered("n{space}sw{space}12{space}") == ["neighbors swing (12)"]
  }
}

test "a move that can't begin there isn't offered" {
  expect offered("partners sw") == [] and offered("chain") == []
  expect offered("").has("partners do-si-do") and not offered("").has("robins chain")
}

test "what's typed in full comes first, and what runs over the phrase comes last" {
  expect offered("neighbors swing")[0] == "neighbors swing"
  expect offered("n swi", beat: 4) == [
    "neighbors swing",
    "neighbors swing (12)",
    "neighbors balance and swing",
    "neighbors swing (16)",
  ]
}
