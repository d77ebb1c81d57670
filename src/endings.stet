// Suggests calls that would finish a dance. It first works back from the end of the tune, to chart
// the places from which the dancers can still finish. Then it walks forward through those places.
import ./check
import ./dance { Dance, Line }
import ./figures { Call }
import ./floor { Lineup }
import ./syntax
import ./tune { Tune }

const max_suggestions = 8

// These costs only rank the endings. The best suit the phrases, and have a few varied calls.
const call_cost = 10
const unusual_timing_cost = 12
const staying_put_cost = 5
const repeated_word_cost = 8
const overrun_cost = 1000

pub data Ending { calls: List<Call>, cost: Int }

// Returns the ending as it would be written in this dance.
pub fn Ending.lines(self, dance: Dance) -> List<Text> {
  @calls.map(call => syntax.spell(call, dance.definitions.book))
}

// Where the calls leave the dancers, or none if one of them can't start.
spec fn danced(start: Lineup, calls: [Call]) -> Lineup? {
  last = calls.last() else return start
  from = danced(start, calls[..calls.size - 1]) else return none
  last.outcome(from)
}

spec fn finishes(calls: [Call], start: Lineup, beats: Int, goal: Lineup) -> Bool {
  calls.sum(call => call.beats()) == beats and danced(start, calls) == goal
}

// Whether some sequence of the calls leads from `from` to `goal` in exactly this many beats.
spec fn can_reach(calls: [Call], from: Lineup, beats: Int, goal: Lineup) -> Bool {
  decreases max(beats, 0)

  if beats <= 0 { return beats == 0 and from == goal }
  any call in calls {
    call.outcome(from) is some(next) and can_reach(calls, next, beats - call.beats(), goal)
  }
}

// Returns the best endings first. There are none only if no calls can finish the dance.
pub fn suggest(dance: Dance, calls: [Call]) -> List<Ending> {
  spec end = check.review(dance).end
  spec beats_left = dance.tune.phrases.sum(phrase => phrase.beats) - end.beat
  claim every ending in result {
    finishes(ending.calls, end.lineup, beats_left, dance.formation.goal())
  }

  claim (result.size > 0)
    == (beats_left > 0 and can_reach(calls, end.lineup, beats_left, dance.formation.goal()))

  review = check.review(dance)
  from = review.end
  left = review.beats_left(dance.tune)
  if left <= 0 { return [] }

  chart = Chart.new(calls, dance.tune, left, dance.formation.goal())
  repeats = Repeats.of(dance)
  var endings = List<Ending>()
  for tried, first in calls {
    invariant (endings.size > 0)
      == any call in calls[..tried] { chart.leads_on(call, from.lineup, left) }

    if chart.cost_through(first, from.lineup, left) is not none {
      endings.push(chart.walk(calls, first, from.lineup, left, repeats))
    }
  }

  best_of(endings, dance)
}

// Whether `lines` are those of `begun`, followed by a line for each of the calls.
spec fn is_continued(lines: [Line], begun: [Line], calls: [Call]) -> Bool {
  lines.size == begun.size + calls.size
    and identical(lines[..begun.size], begun)
    and every i, call in calls {
      lines[begun.size + i] is :call(written, _) and identical(written, call)
    }
}

// Whoever takes an ending, with no line flagged, has a dance that passes.
pub proof fn any_ending_passes(begun: Dance, calls: [Call], choice: Size, finished: Dance) {
  require every step in check.review(begun).steps { not step.is_flagged }
  require finished.formation == begun.formation and finished.tune == begun.tune
  require suggest(begun, calls).get(choice) is some(ending)
    and is_continued(finished.lines, begun.lines, ending.calls)
  claim check.review(finished).passes

  continuing(
    begun.formation.start(),
    finished.lines,
    begun.lines,
    suggest(begun, calls)[choice].calls,
  )
}

proof fn continuing(start: Lineup, lines: [Line], begun: [Line], calls: [Call]) {
  require is_continued(lines, begun, calls)
  claim check.total_beats(lines) == check.total_beats(begun) + calls.sum(call => call.beats())
  claim if check.danced(start, begun) is some(from) {
    check.danced(start, lines) == danced(from, calls)
  }

  if calls.size > 0 {
    continuing(start, lines[..lines.size - 1], begun, calls[..calls.size - 1])
  }
}

// Counts the words in the names of the figures so far. That makes a second swing or circle a
// repeat, even if it's a different figure.
type Repeats { counts: Map<Text, Int> = Map() }

fn Repeats.of(dance: Dance) -> Repeats {
  var repeats = Repeats {}
  for line in dance.lines {
    if line is :call(call, _) { repeats.add(call) }
  }

  repeats
}

fn Repeats.add(edit self, call: Call) {
  for word in call.figure.name.words() { @counts.get_or_insert(word, 0) += call.count }
}

fn Repeats.cost_of(self, call: Call) -> Int {
  repeated_word_cost * call.figure.name.words().list().sum(word => @counts.get(word) else 0)
}

// Leaves out an ending that only reorders a better one.
fn best_of(endings: [Ending], dance: Dance) -> List<Ending> {
  claim every ending in result {
    any given in endings { identical(given, ending) }
  }

  claim result.is_empty() == endings.is_empty()

  var best = List<Ending>(), seen = Set<List<Text>>()
  for tried, ending in endings.sorted_by(ending => ending.cost) {
    invariant best.is_empty() == (tried == 0) and seen.is_empty() == (tried == 0)

    lines = ending.lines(dance).sorted()
    if best.size < max_suggestions and not seen.has(lines) {
      seen.add(lines)
      best.push(ending)
    }
  }

  best
}

// What's known about a moment, some number of beats before the tune ends.
type Stage {
  // The beats until the phrase ends. They're kept here, since `Tune.runs_over` would search the
  // phrases again for every call.
  room: Int,
  // Each lineup that can still finish, and the least that it costs to.
  costs: Map<Lineup, Int>,
}

fn Stage.cost_of(self, call: Call, from: Lineup) -> Int {
  timing = if call.is_usual() { 0 } else { unusual_timing_cost }
  staying = if call.after(from) == from { staying_put_cost } else { 0 }
  overrun = if call.beats() > @room { overrun_cost } else { 0 }
  call_cost + timing + staying + overrun
}

// `stages` is indexed by the number of beats that are left.
type Chart { goal: Lineup, stages: List<Stage> }
  // When the music stops, only the goal will do.
  claim @stages.size > 0
  claim every lineup, _ in @stages[0].costs { lineup == @goal }

// Whether each stage has just the lineups that can still finish.
spec fn Chart.is_exact(self, calls: [Call]) -> Bool {
  every left, stage in @stages {
    every lineup: Lineup {
      stage.costs.has(lineup) == can_reach(calls, lineup, left, @goal)
    }
  }
}

fn Chart.new(calls: [Call], tune: Tune, beats: Size, goal: Lineup) -> Chart {
  claim result.goal == goal
  claim result.stages.size == beats + 1 and result.is_exact(calls)

  var chart = Chart { goal, stages: [Stage { room: 0, costs: Map.of_pairs([(goal, 0)]) }] }
  total = tune.beats()
  for left in 1..beats + 1 {
    invariant chart.goal == goal and chart.stages.size == left and chart.is_exact(calls)

    span = tune.span_at(total - left) else panic("some of the tune is left")
    chart.stages.push(Stage { room: span.end - (total - left), costs: Map() })
    var costs = Map<Lineup, Int>()
    for tried, lineup in floor.lineups {
      invariant every other: Lineup {
        costs.has(other)
          == (floor.lineups[..tried].has(other) and can_reach(calls, other, left, goal))
      }

      prove every call in calls {
        chart.leads_on(call, lineup, left)
          == (call.outcome(lineup) is some(next)
            and can_reach(calls, next, left - call.beats(), goal))
      }

      cheapest = calls.filter_map(call => chart.cost_through(call, lineup, left)).min()
      prove (cheapest is not none) == can_reach(calls, lineup, left, goal)
      if cheapest is some(cost) { costs[lineup] = cost }
    }

    prove every lineup: Lineup { floor.lineups.has(lineup) } by { floor.is_listed(lineup) }
    chart.stages[left].costs = costs
  }

  chart
}

spec fn Chart.leads_on(self, call: Call, from: Lineup, left: Int) -> Bool {
  0 <= left - call.beats() < @stages.size
    and call.outcome(from) is some(next)
    and @stages[left - call.beats()].costs.has(next)
}

// Returns the least cost of finishing by this call, or none if that can't be done.
fn Chart.cost_through(self, call: Call, from: Lineup, left: Size) -> Int? {
  claim (result is not none) == @leads_on(call, from, left)

  if call.beats() > left { return none }
  rest = try @stages[left - call.beats()].costs.get(try call.after(from))
  @stages[left].cost_of(call, from) + rest
}

// Finishes the dance from `first` on, taking the best call at each step.
fn Chart.walk(
  self,
  calls: [Call],
  first: Call,
  start: Lineup,
  beats: Size,
  earlier: Repeats,
) -> Ending {
  proved require @leads_on(first, start, beats)
  claim finishes(result.calls, start, beats, @goal)

  var ending = Ending { calls: [], cost: 0 }, repeats = copy earlier
  var call = first, lineup = start, left = beats
  loop {
    // The next call never strands the dancers, so there's always one after it.
    invariant @leads_on(call, lineup, left)
    invariant finishes(ending.calls, start, beats - left, lineup)

    ending.cost += @stages[left].cost_of(call, lineup) + repeats.cost_of(call)
    ending.calls.push(call)
    repeats.add(call)
    lineup = call.after(lineup) else panic("the chart only has calls that can start")
    left -= call.beats()
    if left == 0 { return ending }
    call = @best_call(calls, lineup, left, repeats)
  }
}

fn Chart.best_call(self, calls: [Call], from: Lineup, left: Size, repeats: Repeats) -> Call {
  claim @leads_on(result, from, left)

  var best: (Call, Int)? = none
  for call in calls {
    cost = (@cost_through(call, from, left) else continue) + repeats.cost_of(call)
    if not (best is some((_, least)) and least <= cost) { best = (call, cost) }
  }

  (best else panic("a lineup is only charted if some call leads on from it")).0
}
