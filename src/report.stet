// Puts a review into words.
import ./check { Review, Step }
import ./dance { Dance, Line }

// Returns why a line is flagged, or none if it isn't.
pub fn flag(line: Line, step: Step) -> Text? {
  if not step.is_flagged { return none }
  match line {
    :mistake(message) => message
    :call(call, _) => "{call.figure.name} needs {call.figure.needs}"
    :blank | :setting | :note(_) => panic("only a call or a mistake is flagged")
  }
}

pub fn beats_problem(dance: Dance, review: Review) -> Text? {
  left = dance.tune.beats() - review.end.beat
  if left == 0 { return none }
  "{left.abs().with_noun("beat", "beats")} {if left > 0 { "short" } else { "over" }}"
}

pub fn places_problem(dance: Dance, review: Review) -> Text? {
  goal = dance.formation.goal()
  if review.end.lineup == goal { return none }
  "ends {review.end.lineup.picture()}, but new neighbors need {goal.picture()}"
}

// Returns everything that keeps the dance from passing.
pub fn problems(dance: Dance, review: Review) -> List<Text> {
  var found = List<Text>()
  for index, line in dance.lines {
    if flag(line, review.steps[index]) is some(why) { found.push("line {index + 1}: {why}") }
  }

  if beats_problem(dance, review) is some(problem) { found.push(problem) }
  if places_problem(dance, review) is some(problem) { found.push(problem) }
  found
}
