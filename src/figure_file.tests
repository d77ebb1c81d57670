import ./floor { Formation }
import ./outcomes { refusal }
import ./pictures
import ./samples { spaces }

const swap = "figure: Swap\nbeats: 4, 2\nfrom: partners across the set\nresult: partners swap\n"

test "a figure has its beats, its starting positions and its result" {
  figure = parse("# A comment\n\n{swap}").find("  SWAP ") else panic("not found")
  expect figure.name == "Swap" and figure.timings == [4, 2]
  expect figure.needs == "partners across the set" and figure.results.size == 8
  expect figure.results.get(Formation.improper.start())?.picture() == "L1 R1 / R2 L2"
}

test "a figure that can start in several ways names them all" {
  figure = parse("{swap}from: partners on the same side\nresult: swap along").find("swap")
  expect figure?.needs == "partners across the set, or partners on the same side"
}

test "every condition has to hold, and changes are made in order" {
  book = parse(
    "figure: f\nbeats: 8\nfrom: ones at the top, larks on the right\nresult: circle left 1, swap along"
  )
  figure = book.find("f") else panic("not found")
  expect figure.results.map((start, end) => "{start.picture()} > {end.picture()}")
    == ["R1 L1 / L2 R2 > R2 L1 / L2 R1"]
}

// Each number picks a condition or a change.
type Picks = List<u8> where 1 <= it.size <= 2
type FromLines = List<Picks> where 1 <= it.size <= 2
type Variant { from_lines: FromLines, result_line: Picks }
type Variants = List<Variant> where 1 <= it.size <= 3

const conditions: List<Text> = pictures.worded_conditions() + ["R1 L1 / ? ?", "? L2 / ? R1"]

const changes: List<Text> =
  pictures.changes().filter(words => not words.has('/')) + ["L2 R2 / R1 L1"]

const all_pictures: List<Text> = pictures.all()

fn picked(choices: [Text], picks: Picks) -> List<Text> {
  picks.map(pick => choices[pick % choices.size])
}

test "a figure's lines add up to the same results as in the plain model" (variants: Variants) {
  var text = "figure: f\nbeats: 8\n", expected = Map<Text, Text>(), is_possible = true
  for variant in variants {
    result = picked(changes, variant.result_line)
    for picks in variant.from_lines {
      from = picked(conditions, picks)
      text.add("from: {from.join(", ")}\n")
      starts = all_pictures.filter(start => from.all(words => pictures.meets(start, words)))
      if starts.is_empty() { is_possible = false }
      for start in starts {
        var end = copy start
        for words in result { end = pictures.changed(end, words) }
        if expected.put(start, end) is some(earlier) and earlier != end { is_possible = false }
      }
    }

    text.add("result: {result.join(", ")}\n")
  }

  expect (refusal(text) == "accepted") == is_possible
  if not is_possible { return }
  figure = parse(text).find("f") else panic("not found")
  expect Map.of_pairs(figure.results.map((start, end) => (start.picture(), end.picture())))
    == expected
}

test "a mistake is reported with its line" {
  expect refusal("# Nothing") == "1: there are no figures"
  expect refusal("beats: 8") == "1: expected figure: and a name"
  expect refusal("{swap}oops") == "5: expected a line such as beats: 8"
  expect refusal("{swap}hands: 2") == "5: expected figure:, beats:, from:, result: or like:"
  expect refusal("{swap}beats: 2") == "5: this figure already has its beats"
  expect refusal(swap + swap.lower_ascii()) == "5: that name is already taken"
  expect refusal("{swap}result: same places") == "5: a result needs a from: line above it"
  expect refusal("{swap}from: by the door") == `5: "by the door" isn't a starting position`
  expect refusal("{swap}from: anywhere\nresult: fly") == `6: "fly" isn't a result`
  expect refusal("{swap}from: partners at the top") == "5: four dancers can't stand like that"
  expect refusal(swap.replace("beats", "#")) == "1: this figure needs a beats: line"
}

test "a figure with a start that has no result is refused" {
  expect refusal("{swap}from: anywhere")
    == "1: this figure needs a from: line, and a result: line after it"
}

test "a figure that doesn't say how it moves is refused" {
  expect refusal("figure: f\nbeats: 8")
    == "1: this figure needs a like: line, or a from: and a result: line"
}

test "a figure can't have two results from one lineup" {
  expect refusal("{swap}from: R1 L1 / L2 R2\nresult: same places")
    == "6: an earlier line gives another result from R1 L1 / L2 R2"
  expect refusal("{swap}from: R1 L1 / L2 R2\nresult: swap across") == "accepted"
}

test "beats are checked" {
  expect refusal(swap.replace("4, 2", each("", "0", "-4", "1000", "4,", "99999999999999999999")))
    == "2: beats are numbers from 1 to 999, as in 8, 12"
}

test "a name that a dance couldn't call is refused" {
  expect refusal(swap.replace("Swap", each("", "swap (8)", "tune: swap")))
    == "1: a figure needs a name, without parentheses or a colon"
}

test "any text is read or refused" (before: Text, after: Text) {
  _ = refusal(before + swap + after)
}

test "the standard figures can be read" { expect standard().find("robins chain") is not none }

// A dance would take a call of it for a blank line.
test "a name that's blank is refused" {
  expect refusal(swap.replace("Swap", each("\u{a0}", "\u{200b}")))
    == "1: a figure needs a name, without parentheses or a colon"
}

test "the standard figures mean the same with any kind of space" {
  expected = standard().calls()
  for space in spaces {
    calls = parse(standard_text.replace(" ", space).replace("\n", "{space}\n{space}")).calls()
    expect calls.map(call => (syntax.spell_move(call), call.length, call.figure.results))
      == expected.map(call => (syntax.spell_move(call), call.length, call.figure.results))
  }
}

// Returns a figure with these lines, from a file that has the standard figures above it.
fn figure_of(body: Str) -> Frozen<Figure> {
  parse("{standard_text}figure: f\n{body}").find("f") else panic("not found")
}

test "a figure that's like others takes the sum of their usual lengths, unless it has its own" {
  likes = "like: Circle  left 3 places # or so\nlike: pass through along\n"
  expect figure_of(likes).timings == [10]
  expect figure_of(each("beats: 8, 12\n{likes}", "{likes}beats: 8, 12")).timings == [8, 12]
}

test "a figure that's like others says what it needs" {
  expect figure_of("like: robins chain").needs == "robins on the right"
  expect figure_of("like: half a hey\nlike: robins chain").needs
    == "places that allow half a hey, then robins chain"
}

test "a figure that would add up to more than 999 beats needs its own" {
  long = swap.replace("4, 2", "333") + "figure: f\n" + "like: swap\n".repeat(3)
  expect parse(long).find("f")?.timings == [999]
  expect refusal("{long}like: swap")
    == "5: this figure needs a beats: line, since 1332 is more than 999"
  expect refusal("{long}like: swap\nbeats: 8") == "accepted"
}

test "like: only names a figure that's higher up in the same file" {
  name = each("f", "later", "robins chain", "swap (2)", "swap, swap", "")
  expect refusal("{swap}figure: f\nlike: {name}\nfigure: later\nlike: swap")
    == "6: there's no figure called \"{name}\" above this one"
}

test "a like: that can never follow the others is refused at its line" {
  down = "figure: down\nbeats: 8\nfrom: ones at the top\nresult: swap along\n"
  expect refusal("{down}figure: f\nlike: down\nlike: down\nlike: down")
    == "7: down can never follow the like: lines above it"
}

test "a like: that's mixed with from: or result: is refused at its line" {
  (body, line) = each(
    ("like: swap\nfrom: anywhere\nresult: same places", 6),
    ("like: swap\nresult: same places", 6),
    ("from: anywhere\nlike: swap", 7),
    ("from: anywhere\nresult: same places\nlike: swap", 8),
  )
  expect refusal("{swap}figure: f\n{body}") == "{line}: like: can't be mixed with from: or result:"
}

type Likes = List<u8> where 1 <= it.size <= 4

test "a figure that's like others starts and ends as they do in turn, or is refused" (
  likes: Likes,
) {
  calls = standard().calls()
  models = likes.map(pick => calls[pick % calls.size].figure)
  expected = Map.of_pairs(lineups.filter_map(start => {
    var lineup = start
    for model in models { lineup = try model.results.get(lineup) }
    (start, lineup)
  }))

  body = models.map(model => "like: {model.name}").join("\n")
  if expected.is_empty() {
    expect refusal("{standard_text}figure: f\n{body}").contains("can never follow")
  } else {
    expect figure_of(body).results == expected
  }
}
