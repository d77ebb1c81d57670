// Follows the dancers through a dance, flags the lines that can't be danced, and gives the verdict.
import ./dance { Dance, Line }
import ./figures { Call }
import ./floor { Lineup }
import ./tune { Tune }

// Where everyone stands, and how many beats have gone by.
pub data Position { lineup: Lineup, beat: Int }

// What one line does. A flagged line moves nobody, so that the lines below can still be checked.
pub data Step { before: Position, after: Position, is_flagged: Bool }

pub fn Step.is_call(self) -> Bool { @after.beat > @before.beat }

pub fn Step.runs_over_phrase(self, tune: Tune) -> Bool {
  tune.runs_over(@before.beat, @after.beat - @before.beat)
}

// Whether the tune has ended before this step does.
pub fn Step.outlasts(self, tune: Tune) -> Bool { @after.beat > tune.beats() }

pub data Review { steps: List<Step>, end: Position, passes: Bool }

// This is negative if the calls take more beats than the tune has.
pub fn Review.beats_left(self, tune: Tune) -> Int { tune.beats() - @end.beat }

pub fn Review.first_flagged_row(self) -> Size? { @steps.find_where(step => step.is_flagged) }

pub spec fn total_beats(lines: [Line]) -> Int {
  lines.sum(line => if line is :call(call, _) { call.beats() } else { 0 })
}

// Where one line leaves the dancers, or none if they can't dance it.
spec fn danced_line(from: Lineup, line: Line) -> Lineup? {
  match line {
    :call(call, _) => call.outcome(from)
    :faulty_call(_) | :mistake(_) => none
    :blank | :setting | :note(_) | :definition(_) => from
  }
}

// Where the lines leave the dancers, or none if there's one that they can't dance.
pub spec fn danced(start: Lineup, lines: [Line]) -> Lineup? {
  last = lines.last() else return start
  from = danced(start, lines[..lines.size - 1]) else return none
  danced_line(from, last)
}

// Where the lines leave the dancers, if those that they can't dance are skipped.
pub spec fn standing_after(start: Lineup, lines: [Line]) -> Lineup {
  last = lines.last() else return start
  from = standing_after(start, lines[..lines.size - 1])
  danced_line(from, last) else from
}

// A call with a count takes the beats of that many lines without one, and can start and ends just
// where they do.
pub proof fn count_is_repetition(start: Lineup, call: Call, lines: [Line]) {
  require lines.size == call.count and repeats(lines, call)
  claim total_beats([:call(call, "")]) == total_beats(lines)
  claim danced_line(start, :call(call, "")) == danced(start, lines)

  repeating(start, call, lines)
}

spec fn repeats(lines: [Line], call: Call) -> Bool {
  every line in lines {
    line is :call(once, _) and identical(once, Call { ..call, count: 1 })
  }
}

proof fn repeating(start: Lineup, call: Call, lines: [Line]) {
  require repeats(lines, call) and lines.size <= call.count
  claim total_beats(lines) == lines.size * call.length
  claim danced(start, lines) == call.figure.repeated(start, lines.size)

  if lines.size > 0 { repeating(start, call, lines[..lines.size - 1]) }
}

spec fn describes(step: Step, line: Line) -> Bool {
  outcome = danced_line(step.before.lineup, line)
  step.is_flagged == (outcome is none)
    and step.after.lineup == (outcome else step.before.lineup)
    and step.after.beat
      == step.before.beat + (if line is :call(call, _) { call.beats() } else { 0 })
}

pub fn take_step(before: Position, line: Line) -> Step {
  claim result.before == before and describes(result, line)

  :call(call, _) = line
    else return Step { before, after: before, is_flagged: line is :faulty_call(_) | :mistake(_) }

  outcome = call.after(before.lineup)
  after = Position { lineup: outcome else before.lineup, beat: before.beat + call.beats() }
  Step { before, after, is_flagged: outcome is none }
}

pub fn review(dance: Dance) -> Review {
  spec start = dance.formation.start()

  // Each line is judged from where the one above it left the dancers.
  claim result.steps.size == dance.lines.size
  claim every i in 0..dance.lines.size { describes(result.steps[i], dance.lines[i]) }
  claim every i in 1..dance.lines.size { result.steps[i].before == result.steps[i - 1].after }
  claim if result.steps.first() is some(first) {
    first.before.lineup == start and first.before.beat == 0
  }

  claim if result.steps.last() is some(last) { result.end == last.after }

  // So each line begins, and the dance ends, where all the calls above have put them.
  claim every i in 0..dance.lines.size {
    result.steps[i].before.lineup == standing_after(start, dance.lines[..i])
      and result.steps[i].before.beat == total_beats(dance.lines[..i])
  }

  claim result.end.lineup == standing_after(start, dance.lines)
  claim result.end.beat == total_beats(dance.lines)

  claim result.passes
    == (total_beats(dance.lines) == dance.tune.phrases.sum(phrase => phrase.beats)
      and danced(start, dance.lines) == dance.formation.goal())

  claim (danced(start, dance.lines) is not none)
    == every step in result.steps { not step.is_flagged }
  claim if danced(start, dance.lines) is some(lineup) { result.end.lineup == lineup }

  // Dancers who trust a pass never stop at a flagged line, or meet the same neighbors again.
  claim if result.passes {
    every step in result.steps { not step.is_flagged }
  }

  claim if result.passes {
    result.end.lineup.bottom_left.is_one and result.end.lineup.bottom_right.is_one
  }

  var steps = List<Step>(), is_clean = true
  var position = Position { lineup: dance.formation.start(), beat: 0 }
  for index, line in dance.lines {
    invariant position.lineup == standing_after(start, dance.lines[..index])
    invariant position.beat == total_beats(dance.lines[..index])
    invariant every i in 0..index {
      steps[i].before.lineup == standing_after(start, dance.lines[..i])
        and steps[i].before.beat == total_beats(dance.lines[..i])
    }

    invariant is_clean == (danced(start, dance.lines[..index]) is not none)
    invariant if is_clean { danced(start, dance.lines[..index]) == position.lineup }
    invariant is_clean == every done in steps { not done.is_flagged }

    step = take_step(position, line)
    if step.is_flagged { is_clean = false }
    position = step.after
    steps.push(step)
  }

  passes =
    is_clean and position.beat == dance.tune.beats() and position.lineup == dance.formation.goal()
  Review { steps, end: position, passes }
}
