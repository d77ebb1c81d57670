// Finds the moves that can begin from where the dancers stand.
import ./check { Position }
import ./figures { Call, name_key }
import ./syntax
import ./tune { Tune }

// Returns the calls that can be danced at `from`, with all their times, and match what's typed,
// which has no count. One that's typed in full comes first, and those that would run over the
// phrase come last.
pub fn complete(calls: [Call], tune: Tune, from: Position, typed: Str) -> List<Call> {
  claim every call in result { call.outcome(from.lineup) is not none }
  claim every call in calls {
    if call.outcome(from.lineup) is not none and matches(call, typed) { result.has(call) }
  }

  calls
    .filter(call => call.after(from.lineup) is not none and matches(call, typed))
    .sorted_by(
      call => (name_key(syntax.spell_move(call)) != name_key(typed), not fits(call, tune, from))
    )
}

// Whether the call would end within the phrase that it begins in.
pub fn fits(call: Call, tune: Tune, from: Position) -> Bool {
  from.beat < tune.beats() and not tune.runs_over(from.beat, call.beats())
}

// Each typed word has to begin one of the call's words, so "n sw 12" is "neighbors swing (12)".
pub fn matches(call: Call, typed: Str) -> Bool {
  spelled = name_key("{call.figure.name} {call.length}")
  wanted = name_key(typed.replace("(", " ").replace(")", " "))
  wanted.words().all(start => spelled.words().any(word => word.starts_with(start)))
}
