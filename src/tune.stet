// A tune is a row of named phrases. Beats are counted from 0 here, and from 1 on the screen.
import unicode
import extra/tui
import ./figures { Beats, parse_beats }

const usual_phrase_beats = 16

pub data Phrase { name: Text, beats: Beats }
pub data Tune { phrases: List<Phrase> } where phrases.size > 0

// The phrase at this index of a tune, which covers `start..end`.
pub data Span { index: Size, start: Int, end: Int }

pub fn usual() -> Tune {
  Tune { phrases: ["A1", "A2", "B1", "B2"].map(name => Phrase { name, beats: usual_phrase_beats }) }
}

// Reads a list such as "A 16, B 16, C 8".
pub fn parse(text: Str) -> Tune? {
  // No phrase is left out, and each has the count that's written after its name.
  claim if result is some(tune) {
    tune.phrases.size == text.parts(',').size and every at, part in text.split(',').list() {
      unicode.words(part)[..] is [_, count] and parse_beats(count) == tune.phrases[at].beats
    }
  }

  var phrases = List<Phrase>()
  for part in text.split(',') {
    [name, count] = unicode.words(part)[..] else return none
    if name[0].is_digit() { return none }
    phrases.push(Phrase { name, beats: try parse_beats(count) })
  }

  Tune { phrases }
}

pub fn Tune.beats(self) -> Int { @phrases.sum(phrase => phrase.beats) }

// Returns the width of the widest phrase name.
pub fn Tune.label_columns(self) -> Size {
  @phrases.map(phrase => tui.display_width(phrase.name)).max() else panic("a tune has a phrase")
}

// Returns none for a beat after the tune has ended.
pub fn Tune.span_at(self, beat: Int) -> Span? {
  var start = 0
  for index, phrase in @phrases {
    end = start + phrase.beats
    if beat < end { return Span { index, start, end } }
    start = end
  }

  none
}

// Whether a call that begins at `start` is still going when its phrase ends.
pub fn Tune.runs_over(self, start: Int, beats: Int) -> Bool {
  @span_at(start) is some(span) and start + beats > span.end
}

expect usual().beats() == 64
expect parse("A 16, B 8 ,Tag 4")?.beats() == 28
expect parse("A1 16, A' 16, Lead-in 16, A-2 8")?.beats() == 56
expect usual().span_at(15) == Span { index: 0, start: 0, end: 16 }
expect usual().span_at(16) == Span { index: 1, start: 16, end: 32 }
expect usual().span_at(64) is none
expect not usual().runs_over(8, 8) and usual().runs_over(9, 8)

test "a tune that could be misread is refused" {
  expect parse(each("", "A 8,", "A 8,\u{200b}", "A B", "A 0", "A 16 B 16", "32", "16, 16", "2A 8"))
    is none
}

test "a count is used or refused, whatever sets it off from the name" {
  for code in 0..0x3001 {
    mark = Char.of(u32(code)) else continue
    if unicode.is_letter(mark) or unicode.is_digit(mark) { continue }
    for text in ["A{mark}8", "B2{mark}8{mark}", "{mark}8"] {
      if parse(text) is some(tune) { expect tune.beats() == 8 }
    }
  }
}

type Spelling = spaced | joined | bracketed | name_alone | count_alone
type Written { name: u8, beats: Beats, spelling: Spelling }
type WrittenTune = List<Written> where 1 <= it.size <= 4

test "a tune has the counts that were written, each after a space, or it's refused" (
  written: WrittenTune,
) {
  names = ["A", "B2", "A8", "AABB", "Liberty", "Lead-in", "A'", "踊り"]
  phrases = written.map(one => Phrase { name: names[Int(one.name) % names.size], beats: one.beats })
  var parts = List<Text>()
  for at, phrase in phrases {
    parts.push(match written[at].spelling {
      :spaced => "{phrase.name} {phrase.beats}"
      :joined => "{phrase.name}{phrase.beats}"
      :bracketed => "{phrase.name}({phrase.beats})"
      :name_alone => phrase.name
      :count_alone => "{phrase.beats}"
    })
  }

  is_clear = written.all(one => one.spelling is :spaced)
  expect parse(parts.join(", ")) == if is_clear { Tune { phrases } } else { none }
}
