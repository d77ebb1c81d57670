// Reads a figure file. figures.txt describes the format, and has the standard figures.
import unicode
import ./figures { Beats, Book, Figure, Timings, name_key, parse_beats }
import ./floor { Lineup, lineups }
import ./notation { Change, Condition }
import ./syntax { Entry, Mistake }

const standard_text: Str = embed "../figures.txt"

pub fn standard() -> Book {
  parse(standard_text) catch e { panic("figures.txt, line {e.line_number}: {e.message}") }
}

pub fn parse(text: Str) -> Book {
  entries = read_entries(text)
  if entries.is_empty() {
    fail Mistake { line_number: 1, message: "there are no figures" }
  }

  var book = Book.new(), rest = entries[..]
  while rest.size > 0 {
    heading = rest[0]
    size = rest[1..].find_where(entry => entry.key == "figure") else rest.size - 1
    figure = read_figure(heading, rest[1..1 + size], book)
    if book.find(figure.name) is not none { fail heading.mistake("that name is already taken") }
    book.put(figure.name, :sound(Frozen.of(figure)))
    rest = rest[1 + size..]
  }

  book
}

fn read_entries(text: Str) -> List<Entry> {
  var entries = List<Entry>()
  for index, line in text.lines() {
    if syntax.has_no_words(line) { continue }
    entry = Entry.parse(index, line)
      else fail Mistake { line_number: index + 1, message: "expected a line such as beats: 8" }

    entries.push(entry)
  }

  entries
}

// Where the figures that the like: lines name leave the dancers, or none if one of them can't
// start.
spec fn danced_in_turn(start: Lineup, body: [Entry], known: Book) -> Lineup? {
  last = body.last() else return start
  from = danced_in_turn(start, body[..body.size - 1], known) else return none
  if last.key != "like" { return from }
  known.find(last.value)?.results.get(from)
}

// `known` has the figures that a like: line may name.
pub fn read_figure(heading: Entry, body: [Entry], known: Book) -> Figure {
  // A figure that's like others starts and ends exactly as they would.
  claim if succeeds and any entry in body { entry.key == "like" } {
    every start: Lineup {
      result.results.get(start) == danced_in_turn(start, body, known)
    }
  }

  name = read_name(heading)
  is_spelled_out = body.any(entry => entry.key == "from" or entry.key == "result")
  var timings: Timings? = none, results = Map<Lineup, Lineup>(), needs = List<Text>()
  var starts = List<Lineup>()  // These are still waiting for their result.
  var likeness = Likeness.new()
  for done, entry in body {
    invariant if is_spelled_out {
      every earlier in body[..done] { earlier.key != "like" }
    }

    invariant every start: Lineup {
      likeness.results.get(start) == danced_in_turn(start, body[..done], known)
    }

    key = entry.body_key()
      else fail entry.mistake("expected figure:, beats:, from:, result: or like:")

    match key {
      :beats if timings is none => timings = read_timings(entry)
      :beats => fail entry.mistake("this figure already has its beats")
      :from => {
        starts.append(read_starts(entry))
        needs.push(entry.value)
      }
      :result => {
        if starts.is_empty() { fail entry.mistake("a result needs a from: line above it") }
        add_results(edit results, starts, read_changes(entry), entry)
        starts.clear()
      }
      :like if is_spelled_out => fail entry.mistake("like: can't be mixed with from: or result:")
      :like => likeness.add(entry, known)
    }
  }

  if not is_spelled_out { return likeness.figure(heading, name, timings) }
  if results.is_empty() or not starts.is_empty() {
    fail heading.mistake("this figure needs a from: line, and a result: line after it")
  }

  Figure {
    name,
    timings: timings else fail heading.mistake("this figure needs a beats: line"),
    results,
    needs: needs.join(", or "),
  }
}

// The figures that like: lines have named so far, and where they lead if they're danced in turn.
type Likeness { models: List<Frozen<Figure>>, results: Map<Lineup, Lineup> }

fn Likeness.new() -> Likeness {
  claim every start: Lineup { result.results.get(start) == start }

  prove every lineup: Lineup { lineups.has(lineup) }
  Likeness { models: [], results: Map.of(lineups, lineup => (lineup, lineup)) }
}

fn Likeness.add(edit self, entry: Entry, known: Book) {
  claim if succeeds {
    known.find(entry.value) is some(model) and every start: Lineup {
      @results.get(start)
        == if (old @results).get(start) is some(middle) { model.results.get(middle) } else { none }
    }
  }

  model = match known.look_up(entry.value) {
    some(:sound(figure)) => figure
    some(:faulty(line)) => fail entry.mistake("that figure has a mistake, so fix line {line}")
    none => fail entry.mistake("there's no figure called \"{entry.value}\" above this one")
  }

  var results = Map<Lineup, Lineup>()
  for start, middle in @results {
    if model.results.get(middle) is some(end) { results[start] = end }
  }

  if results.is_empty() {
    fail entry.mistake("{model.name} can never follow the like: lines above it")
  }

  @results = results
  @models.push(model)
}

fn Likeness.figure(self, heading: Entry, name: Str, timings: Timings?) -> Figure {
  needs = match @models[..] {
    [] => fail heading.mistake("this figure needs a like: line, or a from: and a result: line")
    [only] => only.needs
    else => "places that allow {@models.map(model => model.name).join(", then ")}"
  }

  Figure { name, timings: timings else [@usual_beats(heading)], results: @results, needs }
}

fn Likeness.usual_beats(self, heading: Entry) -> Beats {
  total = @models.sum(model => Int(model.timings[0]))
  Beats.of(total)
    else fail heading.mistake("this figure needs a beats: line, since {total} is more than 999")
}

fn read_name(heading: Entry) -> Text {
  if heading.key != "figure" { fail heading.mistake("expected figure: and a name") }

  // A dance gives these characters other meanings, so it couldn't call such a figure.
  name = unicode.words(heading.value).join(" ")
  if name.is_blank() or name.chars.any(char => char is '(' | ')' | ':') {
    fail heading.mistake("a figure needs a name, without parentheses or a colon")
  }

  name
}

fn read_timings(entry: Entry) -> Timings {
  var timings = List<Beats>()
  for count in entry.value.split(',') {
    timings.push_unique(
      parse_beats(count) else fail entry.mistake("beats are numbers from 1 to 999, as in 8, 12")
    )
  }

  timings
}

fn read_starts(entry: Entry) -> List<Lineup> {
  var conditions = List<Condition>()
  for words in entry.value.split(',') {
    conditions.push(
      Condition.parse(name_key(words))
        else fail entry.mistake("\"{unicode.trim(words)}\" isn't a starting position")
    )
  }

  starts = lineups_that_meet(conditions)
  if starts.is_empty() { fail entry.mistake("four dancers can't stand like that") }
  starts
}

fn lineups_that_meet(conditions: [Condition]) -> List<Lineup> {
  claim every lineup: Lineup {
    result.has(lineup) == conditions.all(condition => condition.holds(lineup))
  }

  prove every lineup: Lineup { lineups.has(lineup) } by { floor.is_listed(lineup) }
  lineups.filter(lineup => conditions.all(condition => condition.holds(lineup)))
}

fn read_changes(entry: Entry) -> List<Change> {
  var changes = List<Change>()
  for words in entry.value.split(',') {
    changes.push(
      Change.parse(name_key(words))
        else fail entry.mistake("\"{unicode.trim(words)}\" isn't a result")
    )
  }

  changes
}

spec fn changed(start: Lineup, changes: [Change]) -> Lineup {
  last = changes.last() else return start
  last.applied_to(changed(start, changes[..changes.size - 1]))
}

fn add_results(
  edit results: Map<Lineup, Lineup>,
  starts: [Lineup],
  changes: [Change],
  entry: Entry,
) {
  // Each start leads to where the changes, in order, leave the dancers. Other lineups keep what
  // they had.
  claim if succeeds {
    every lineup: Lineup {
      results.get(lineup)
        == if starts.has(lineup) { changed(lineup, changes) } else { (old results).get(lineup) }
    }
  }

  claim fails == any start in starts {
    (old results).get(start) is some(end) and end != changed(start, changes)
  }

  for done, start in starts {
    invariant every lineup: Lineup {
      results.get(lineup)
        == if starts[..done].has(lineup) {
          changed(lineup, changes)
        } else {
          (old results).get(lineup)
        }
    }

    var end = start
    for made, change in changes {
      invariant end == changed(start, changes[..made])

      end = change.applied_to(end)
    }

    if results.get_or_insert(start, end) != end {
      fail entry.mistake("an earlier line gives another result from {start.picture()}")
    }
  }
}
