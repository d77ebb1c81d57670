// A tune is a row of named phrases. Beats are counted from 0 here, and from 1 on the screen.
import unicode
import extra/tui
import ./figures { Beats, parse_beats }

const usual_phrase_beats = 16

pub data Phrase { name: Text, beats: Beats }
pub data Tune { phrases: List<Phrase> } where phrases.size > 0

// The phrase at this index of a tune, which covers `start..end`.
pub data Span { index: Size, start: Int, end: Int }

pub fn usual() -> Tune {
  Tune { phrases: ["A1", "A2", "B1", "B2"].map(name => Phrase { name, beats: usual_phrase_beats }) }
}

// Reads a list such as "A 16, B 16, C 8".
pub fn parse(text: Str) -> Tune? {
  // No phrase is left out, and each has the count that's written after its name.
  claim if result is some(tune) {
    tune.phrases.size == text.parts(',').size and every at, part in text.split(',').list() {
      unicode.words(part)[..] is [_, count] and parse_beats(count) == tune.phrases[at].beats
    }
  }

  var phrases = List<Phrase>()
  for part in text.split(',') {
    [name, count] = unicode.words(part)[..] else return none
    if name[0].is_digit() { return none }
    phrases.push(Phrase { name, beats: try parse_beats(count) })
  }

  Tune { phrases }
}

pub fn Tune.beats(self) -> Int { @phrases.sum(phrase => phrase.beats) }

// Returns the width of the widest phrase name.
pub fn Tune.label_columns(self) -> Size {
  @phrases.map(phrase => tui.display_width(phrase.name)).max() else panic("a tune has a phrase")
}

// Returns none for a beat after the tune has ended.
pub fn Tune.span_at(self, beat: Int) -> Span? {
  var start = 0
  for index, phrase in @phrases {
    end = start + phrase.beats
    if beat < end { return Span { index, start, end } }
    start = end
  }

  none
}

// Whether a call that begins at `start` is still going when its phrase ends.
pub fn Tune.runs_over(self, start: Int, beats: Int) -> Bool {
  @span_at(start) is some(span) and start + beats > span.end
}
