// Lays out the caller's card.
import extra/tui { Run }
import ./check { Review }
import ./dance { Dance, Line }
import ./figures { Call }
import ./invisible
import ./report
import ./syntax

// With its border, a card is five inches wide at ten characters to the inch.
const text_columns = 46
const draft_warning = "DRAFT: this dance doesn't pass yet"

// A call is drawn like any text. It has a case of its own so that no title or note can pass for
// one.
type Row = rule | gap | text(margin: Text, words: Text) | call(margin: Text, words: Text)

spec fn calls_in(lines: [Line]) -> [Call] {
  lines.filter_map(line => if line is :call(call, _) { call } else { none })
}

spec fn calls_among(rows: [Row]) -> [Row] { rows.filter(row => row is :call(..)) }

spec fn spells(row: Row, call: Call) -> Bool {
  name = if call.count > 1 { "{call.figure.name} x{call.count}" } else { call.figure.name }
  row is :call(margin, words)
    and margin.ends_with("({call.count * call.length}) ")
    and (words == name or words == name + " (over the phrase)")
}

// Whether the rows have every call once and in order, with its beats and any count, and no
// other call.
spec fn lists_calls(rows: [Row], lines: [Line]) -> Bool {
  calls_among(rows).size == calls_in(lines).size
    and every i, call in calls_in(lines) { spells(calls_among(rows)[i], call) }
}

pub fn text(dance: Dance) -> Text {
  edge = "─".repeat(text_columns + 2)
  var card = "┌{edge}┐\n"
  for row in rows(dance) {
    match row {
      :rule => card.add("├{edge}┤\n")
      :gap => card.add("│ {padded("", text_columns)} │\n")
      :text(margin, words) | :call(margin, words) => for line in wrapped(margin, words) {
        card.add("│ {line} │\n")
      }
    }
  }

  card + "└{edge}┘\n"
}

fn plain(words: Str) -> Row { :text("", words) }

fn rows(dance: Dance) -> List<Row> {
  // A dance that doesn't pass says so before anything else.
  claim result.size > 0
  claim if not check.review(dance).passes { result[0] == :text("", draft_warning) }

  // One that passes begins with its title.
  spec title = if dance.title == "" { "Untitled" } else { dance.title }
  claim if check.review(dance).passes { result[0] is :text("", words) and words == title }

  claim lists_calls(result, dance.lines)

  review = check.review(dance)
  body = heading_rows(dance) + call_rows(dance, review) + figure_rows(dance) + note_rows(dance)
  if review.passes { return body }

  var warning: List<Row> = [plain(draft_warning)]
  for problem in report.problems(dance, review) { warning.push(:text("- ", problem)) }
  warning.push(:rule)
  warning + body
}

fn heading_rows(dance: Dance) -> List<Row> {
  var found: List<Row> = [plain(if dance.title.is_empty() { "Untitled" } else { dance.title })]
  if not dance.author.is_empty() { found.push(plain("by {dance.author}")) }
  found.push(
    plain("Longways, {dance.formation.name}, {dance.tune.beats().with_noun("beat", "beats")}")
  )
  found.push(:rule)
  found
}

fn call_rows(dance: Dance, review: Review) -> List<Row> {
  claim lists_calls(result, dance.lines)

  label_columns = dance.tune.label_columns()
  var found = List<Row>(), last_phrase: Size? = none
  for index, line in dance.lines {
    invariant lists_calls(found, dance.lines[..index])

    :call(call, note) = line else continue
    step = review.steps[index]
    phrase = dance.tune.span_at(step.before.beat)?.index
    var label = ""
    if phrase != last_phrase {
      if not found.is_empty() { found.push(:gap) }
      label = if phrase is some(at) { dance.tune.phrases[at].name } else { "+" }
    }

    last_phrase = phrase
    margin = padded(label, label_columns) + " ({call.beats()}) ".pad_start(7)
    over = if step.runs_over_phrase(dance.tune) { " (over the phrase)" } else { "" }
    found.push(:call(margin, call.figure.name + syntax.spell_count(call) + over))
    if not note.is_empty() {
      found.push(:text(padded("", tui.display_width(margin) + 2), note))
    }
  }

  found
}

// Lists the dance's own figures, in order of first call.
fn figure_rows(dance: Dance) -> List<Row> {
  claim calls_among(result).is_empty()

  var found = List<Row>(), listed = Set<Text>()
  for line in dance.lines {
    :call(call, _) = line else continue
    :own(note, is_changed) = call.figure.origin else continue
    if listed.has(call.figure.name) { continue }
    listed.add(call.figure.name)

    if found.is_empty() { found = [:rule, plain("Figures of this dance")] }
    found.push(:text("  ", call.figure.name + if is_changed { " (changed)" } else { "" }))
    if not note.is_empty() { found.push(:text("    ", note)) }
  }

  found
}

fn note_rows(dance: Dance) -> List<Row> {
  claim calls_among(result).is_empty()

  var found = List<Row>()
  for line in dance.lines {
    :note(note) = line else continue
    if found.is_empty() { found.push(:rule) }
    found.push(plain(note))
  }

  found
}

// Wraps the words beside the margin, or after it if it would leave them too little room.
fn wrapped(margin: Str, words: Str) -> List<Text> {
  indent = tui.display_width(margin)
  if indent > text_columns / 2 { return wrapped("", "{margin}{words}".trim()) }

  // A soft hyphen takes a column, but `wrap` leaves it none. So a control character stands in.
  text = printable(words).replace("\u{ad}", "\x01")
  lines = tui.wrap([Run { text }], text_columns - indent)
  var found = List<Text>()
  for index, runs in lines {
    left = if index == 0 { printable(margin) } else { padded("", indent) }
    right = runs.map(run => run.text).join("").replace("\x01", "\u{ad}")
    found.push(padded(left + right.trim_end(), text_columns))
  }

  found
}

// A dance may come from someone else, and its text mustn't send commands to a terminal.
fn printable(words: Str) -> Text {
  var safe = ""
  for char in words.replace("\t", " ").chars {
    safe.push_char(
      if char.is_unsafe_to_print() and not invisible.has(char) { '\u{fffd}' } else { char }
    )
  }

  safe
}

fn padded(words: Str, columns: Size) -> Text {
  words + " ".repeat(max(columns - tui.display_width(words), 0))
}
