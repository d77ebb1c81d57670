// Finds the moves that can begin from where the dancers stand, and decides what Tab does with them.
import ./check { Position }
import ./figures { Call, Count, name_key }
import ./reading { Reading }
import ./syntax { CallParts }
import ./tune { Tune }

// The part of a line that a completion replaces, which is its first `size` bytes.
pub data TypedCall { move: Text = "", count: Count = 1, size: Size = 0 }

// Returns the caret's line without its note, or none if the line isn't one for a call.
pub fn typed_call(reading: Reading) -> TypedCall? {
  line = reading.caret_text
  if syntax.is_entry(line) or syntax.is_note(line) { return none }
  words = syntax.words_of(line)
  size = syntax.words_end(line)
  parts = CallParts.of(words, reading.dance.definitions.book)
  if parts.number is some(digits) and syntax.parse_count(digits) is some(count) {
    return TypedCall { move: parts.move, count, size }
  }

  // An x with no proper count after it may be the start of a word in a figure's name.
  TypedCall { move: words, size }
}

// The moves that can be danced at the caret's line, each with the count that's typed there. If none
// match what's typed, it has them all.
pub data Moves { calls: List<Call>, are_matches: Bool }

pub fn moves_at_caret(reading: Reading) -> Moves {
  spec lineup = reading.lineup_at_caret()
  claim every call in result.calls { call.outcome(lineup) is not none }

  // A move that can be danced there is only left out in favor of some that match what's typed.
  spec words = if result.are_matches { typed_call(reading)?.move else "" } else { "" }
  spec times = typed_call(reading)?.count else 1
  claim if result.are_matches { result.calls.size > 0 }
  claim every call in result.calls { call.count == times }
  claim every call in reading.dance.repertoire() {
    if call.figure.repeated(lineup, times) is not none and matches(call, words) {
      result.calls.has(Call { ..call, count: times })
    }
  }

  typed = typed_call(reading) else TypedCall {}
  calls = reading.dance.repertoire().map(call => Call { ..call, count: typed.count })
  from = reading.caret_step().before
  found = complete(calls, reading.dance.tune, from, typed.move)
  if not found.is_empty() { return Moves { calls: found, are_matches: true } }
  Moves { calls: complete(calls, reading.dance.tune, from, ""), are_matches: false }
}

pub type TabAction = refuse(why: Text) | write(Call) | choose | do_nothing

// Tab writes the only move that matches, or else starts choosing among them.
pub fn tab_action(reading: Reading, moves: Moves) -> TabAction {
  if typed_call(reading) is none { return :refuse("A move goes on a line of its own.") }
  if reading.dance.definitions.by_row.has(reading.caret_row) {
    return :refuse("A move here would cut the figure's definition in two.")
  }

  match moves.calls[..] {
    [] => :do_nothing
    [only] if moves.are_matches => :write(only)
    else => :choose
  }
}

// Returns the calls that can be danced at `from`, with all their times, and match what's typed,
// which has no count. One that's typed in full comes first, and those that would run over the
// phrase come last.
fn complete(calls: [Call], tune: Tune, from: Position, typed: Str) -> List<Call> {
  claim every call in result { call.outcome(from.lineup) is not none }
  claim every call in calls {
    if call.outcome(from.lineup) is not none and matches(call, typed) { result.has(call) }
  }

  calls
    .filter(call => call.after(from.lineup) is not none and matches(call, typed))
    .sorted_by(
      call => (name_key(syntax.spell_move(call)) != name_key(typed), not fits(call, tune, from))
    )
}

// Whether the call would end within the phrase that it begins in.
pub fn fits(call: Call, tune: Tune, from: Position) -> Bool {
  from.beat < tune.beats() and not tune.runs_over(from.beat, call.beats())
}

// Each typed word has to begin one of the call's words, so "n sw 12" is "neighbors swing (12)".
fn matches(call: Call, typed: Str) -> Bool {
  spelled = name_key("{call.figure.name} {call.length}")
  wanted = name_key(typed.replace("(", " ").replace(")", " "))
  wanted.words().all(start => spelled.words().any(word => word.starts_with(start)))
}
