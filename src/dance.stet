// Reads the text of a dance. Any text can be read, since it may be half typed: a line that makes no
// sense becomes a mistake.
import unicode
import ./figures { Book, Call, name_key, parse_beats }
import ./floor { Formation }
import ./tune { Tune }

pub type Line = blank | setting | note(Text) | call(Call, note: Text) | mistake(message: Text)

pub data Dance {
  title: Text = "",
  author: Text = "",
  formation: Formation = :improper,
  tune: Tune,
  // One for each line of the text, including an empty one after a final line break.
  lines: List<Line> = [],
}

type Setting = title | by | formation | tune

// A line with words before its note is never passed over, and a call has one of its figure's
// lengths.
spec fn is_read_as(line: Str, meaning: Line) -> Bool {
  match meaning {
    :blank | :note(_) => has_no_words(line)
    :setting => is_setting(line)
    :call(call, _) => not is_setting(line) and call.figure.timings.has(call.beats)
    :mistake(_) => true
  }
}

spec fn has_no_words(line: Str) -> Bool { line.cut('#').0.is_blank() }

pub fn read(text: Str, book: Book) -> Dance {
  // Each line of the text has one meaning, so a flag is never put on the wrong line.
  claim result.lines.size == text.parts('\n').size
  claim every at, line in text.split('\n').list() { is_read_as(line, result.lines[at]) }

  var dance = Dance { tune: tune.usual() }, seen = List<Setting>()
  for line in text.split('\n') {
    meaning = if is_setting(line) {
      dance.read_setting(line, edit seen)
    } else {
      read_call(line, book)
    }

    dance.lines.push(meaning)
  }

  dance
}

// A colon in a note doesn't make a setting, and a # in a title doesn't begin a note.
pub fn is_setting(line: Str) -> Bool { line.cut('#').0.has(':') }

fn Dance.read_setting(edit self, line: Str, edit seen: List<Setting>) -> Line {
  claim result is :setting | :mistake(_)
  claim identical(@lines, old @lines)

  (key, some(value)) = line.cut(':') else panic("a setting has a colon")
  setting = Setting.from_name(name_key(key))
    else return :mistake("the settings are title:, by:, formation: and tune:")
  if seen.has(setting) { return :mistake("there's already a {setting.name}: line") }
  seen.push(setting)

  words = value.cut('#').0
  match setting {
    :title => @title = unicode.trim(value)
    :by => @author = unicode.trim(value)
    :formation => {
      @formation = Formation.from_name(name_key(words))
        else return :mistake("a formation is improper or proper")
    }
    :tune => {
      @tune = tune.parse(words)
        else return :mistake("give each phrase a name and 1 to 999 beats, as in tune: A 16, B 16")
    }
  }

  :setting
}

fn read_call(line: Str, book: Book) -> Line {
  claim if not is_setting(line) { is_read_as(line, result) }

  (words, comment) = line.cut('#')
  note = unicode.trim(comment else "")
  if words.is_blank() {
    return if note.is_empty() { :blank } else { :note(note) }
  }

  (name, count) = words.cut('(')
  figure = book.find(name) else return :mistake("there's no figure called \"{unicode.trim(name)}\"")
  written = count else return :call(Call { figure, beats: figure.timings[0] }, note)
  if unicode.trim(written).strip_suffix(")") is some(digits)
      and parse_beats(digits) is some(beats)
      and figure.timings.has(beats) {
    return :call(Call { figure, beats }, note)
  }

  choices = figure.timings.map(beats => "({beats})").join(" or ")
  :mistake("{figure.name} takes {choices} beats")
}
