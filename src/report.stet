// Puts a review into words.
import ./check { Review, Step }
import ./dance { Dance, Line }
import ./figures { Call }
import ./floor { Lineup }
import ./tune { Tune }

// Returns why a line is flagged, or none if it isn't.
pub fn flag(line: Line, step: Step) -> Text? {
  if not step.is_flagged { return none }
  match line {
    :mistake(message) => message
    :call(call, _) => wrong_start(call, step.before.lineup)
    :faulty_call(line_to_fix) => "this figure has a mistake, so fix line {line_to_fix}"
    :blank | :setting | :note(_) | :definition(_) => panic("only a call or a mistake is flagged")
  }
}

fn wrong_start(call: Call, from: Lineup) -> Text {
  needs = "{call.figure.name} needs {call.figure.needs}"
  if not call.figure.results.has(from) { return needs }
  "{needs}, so it can't be danced {call.count} times running"
}

// Says so if a call goes on past the end of its phrase, or of the tune.
pub fn overrun(tune: Tune, step: Step) -> Text? {
  if not step.is_call() { return none }
  if step.outlasts(tune) { return "the tune ends before this call does" }
  if not step.runs_over_phrase(tune) { return none }
  span = try tune.span_at(step.before.beat)
  over = (step.after.beat - span.end).with_noun("beat", "beats")
  "this runs {over} past the end of {tune.phrases[span.index].name}"
}

fn beats_problem(dance: Dance, review: Review) -> Text? {
  left = review.beats_left(dance.tune)
  if left == 0 { return none }
  "{left.abs().with_noun("beat", "beats")} {if left > 0 { "short" } else { "over" }}"
}

fn places_problem(dance: Dance, review: Review) -> Text? {
  goal = dance.formation.goal()
  if review.end.lineup == goal { return none }
  "ends {review.end.lineup.picture()}, but new neighbors need {goal.picture()}"
}

// Returns everything that keeps the dance from passing.
pub fn problems(dance: Dance, review: Review) -> List<Text> {
  claim result.is_empty()
    == (review.end.beat == dance.tune.phrases.sum(phrase => phrase.beats)
      and review.end.lineup == dance.formation.goal()
      and every i in 0..dance.lines.size { not review.steps[i].is_flagged })

  var found = List<Text>()
  for index, line in dance.lines {
    if flag(line, review.steps[index]) is some(why) { found.push("line {index + 1}: {why}") }
  }

  if beats_problem(dance, review) is some(problem) { found.push(problem) }
  if places_problem(dance, review) is some(problem) { found.push(problem) }
  found
}

// Sums up the review in a line.
pub fn verdict(dance: Dance, review: Review) -> Text {
  claim result.starts_with(if review.passes { "✓ Passes" } else { "Doesn't pass" })

  if review.passes {
    return "✓ Passes: it fills the tune, and the couples are ready for new neighbors"
  }

  var parts = List<Text>()
  if review.first_flagged_row() is some(first) {
    more = review.steps.count(step => step.is_flagged) - 1
    parts.push(
      if more == 0 { "fix line {first + 1}" } else { "fix line {first + 1} and {more} more" }
    )
  }

  parts.push(beats_problem(dance, review) else "fills the tune")
  is_in_place = review.end.lineup == dance.formation.goal()
  parts.push(if is_in_place { "ends in place" } else { "ends out of place" })
  "Doesn't pass yet: {parts.join(" · ")}"
}
