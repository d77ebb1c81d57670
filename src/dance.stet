// Reads the text of a dance. Any text can be read, since it may be half typed: a line that makes no
// sense becomes a mistake.
import unicode
import ./definitions { Definition, Definitions }
import ./figures { Book, Call, Count, Figure, name_key }
import ./floor { Formation }
import ./invisible
import ./syntax { CallParts, Entry, is_entry }
import ./tune { Tune }

pub type Line =
  | blank
  | setting
  | note(Text)
  | call(Call, note: Text)
  // A line of a definition. It has no figure if another of that definition's lines is a mistake.
  | definition(Frozen<Figure>?)
  | faulty_call(line_to_fix: Int)
  | mistake(message: Text)

pub data Dance {
  title: Text = "",
  author: Text = "",
  formation: Formation = :improper,
  tune: Tune,
  definitions: Definitions,
  // One for each line of the text, including an empty one after a final line break.
  lines: List<Line> = [],
}

// Returns every call that this dance could make.
pub fn Dance.repertoire(self) -> List<Call> { @definitions.book.calls() }

type Setting = title | by | formation | tune

// A line with words before its note is never passed over, and a call has one of its figure's
// lengths.
spec fn is_read_as(line: Str, meaning: Line) -> Bool {
  match meaning {
    :blank | :note(_) => has_no_words(line)
    :setting | :definition(_) => is_entry(line)
    :call(call, _) => not is_entry(line) and call.figure.timings.has(call.length)
    :faulty_call(_) | :mistake(_) => true
  }
}

spec fn visible_words(line: Str) -> Str { invisible.removed_from(line.cut('#').0) }

spec fn has_no_words(line: Str) -> Bool { visible_words(line).is_blank() }

spec fn whole_name(line: Str) -> Str { visible_words(line).cut('(').0 }

spec fn called_name(line: Str, book: Book) -> Str { CallParts.of(visible_words(line), book).name }

// Whether the call has the count that's written on its line, or is danced once if there's none.
spec fn has_written_count(call: Call, line: Str, book: Book) -> Bool {
  number = CallParts.of(visible_words(line), book).number else return call.count == 1
  call.count > 1 and syntax.spells_count(number, call.count)
}

pub fn read(text: Str, usual: Book) -> Dance {
  // Each line of the text has one meaning, so a flag is never put on the wrong line.
  claim result.lines.size == text.parts('\n').size
  claim every at, line in text.split('\n').list() { is_read_as(line, result.lines[at]) }

  // A call of a name that the dance defines has the figure of its first definition. Only other
  // names reach the usual figures.
  spec written = text.split('\n').list()
  spec book = definitions.read(written, usual).book
  claim every at, line in written {
    if result.lines[at] is :call(call, _) {
      if definitions.first_definition(written, written.size, name_key(called_name(line, book)))
          is some(row) {
        result.lines[row] is :definition(some(figure)) and identical(call.figure, figure)
      } else {
        usual.find(called_name(line, book)) is some(figure) and identical(call.figure, figure)
      }
    }
  }

  // No part of a name that the dance defines is taken for a count.
  claim every at, line in written {
    if result.lines[at] is :call(call, _)
        and definitions.first_definition(written, written.size, name_key(whole_name(line)))
          is some(row) {
      result.lines[row] is :definition(some(figure)) and identical(call.figure, figure)
    }
  }

  claim every at, line in written {
    if result.lines[at] is :call(call, _) { has_written_count(call, line, book) }
  }

  lines = text.split('\n').list()
  var dance = Dance { tune: tune.usual(), definitions: definitions.read(lines, usual) }
  var seen = List<Setting>()
  for row, line in lines {
    invariant identical(dance.definitions, definitions.read(lines, usual))
    invariant every at in 0..row {
      if dance.lines[at] is :call(call, _) {
        dance.definitions.book.find(called_name(lines[at], book)) is some(figure)
          and identical(call.figure, figure)
          and has_written_count(call, lines[at], book)
          and if book.look_up(whole_name(lines[at])) is not none {
            called_name(lines[at], book) == whole_name(lines[at])
          }
      }
    }

    invariant every at in 0..row {
      if is_entry(lines[at]) and dance.definitions.by_row.get(at) is some(:sound(figure)) {
        dance.lines[at] is :definition(some(shown)) and identical(shown, figure)
      }
    }

    meaning = if not is_entry(line) {
      read_call(line, dance.definitions.book)
    } else if dance.definitions.by_row.get(row) is some(definition) {
      line_of(definition, row)
    } else {
      dance.read_setting(row, line, edit seen)
    }

    dance.lines.push(meaning)
  }

  dance
}

fn line_of(definition: Definition, row: Size) -> Line {
  match definition {
    :sound(figure) => :definition(figure)
    :faulty(mistake) if mistake.line_number == row + 1 => :mistake(mistake.message)
    :faulty(_) => :definition(none)
  }
}

fn Dance.read_setting(edit self, row: Size, line: Str, edit seen: List<Setting>) -> Line {
  claim result is :setting | :mistake(_)
  claim identical(@lines, old @lines) and identical(@definitions, old @definitions)

  entry = Entry.parse(row, line) else panic("a setting is an entry")
  if entry.body_key() is not none {
    return :mistake("a {entry.key}: line belongs to a figure, below its figure: line")
  }

  setting = Setting.from_name(entry.key)
    else return :mistake("the settings are title:, by:, formation: and tune:")
  if seen.has(setting) { return :mistake("there's already a {setting.name}: line") }
  seen.push(setting)

  match setting {
    :title => @title = syntax.free_text_of(line)
    :by => @author = syntax.free_text_of(line)
    :formation => {
      @formation = Formation.from_name(name_key(entry.value))
        else return :mistake("a formation is improper or proper")
    }
    :tune => {
      @tune = tune.parse(entry.value)
        else return :mistake("give each phrase a name and 1 to 999 beats, as in tune: A 16, B 16")
    }
  }

  :setting
}

fn read_call(line: Str, book: Book) -> Line {
  claim if not is_entry(line) { is_read_as(line, result) }
  claim if result is :call(call, _) {
    book.find(called_name(line, book)) is some(figure) and identical(call.figure, figure)
  }

  claim if result is :call(call, _) { has_written_count(call, line, book) }
  claim if result is :call(..) and book.look_up(whole_name(line)) is not none {
    called_name(line, book) == whole_name(line)
  }

  words = syntax.words_of(line)
  note = syntax.note_of(line)
  if words.is_blank() {
    return if note.is_empty() { :blank } else { :note(note) }
  }

  parts = CallParts.of(words, book)
  var count: Count = 1
  if parts.number is some(digits) {
    count = syntax.parse_count(digits) else return :mistake("a count is from x2 to x9")
  }

  figure = match book.look_up(parts.name) {
    some(:sound(found)) => found
    some(:faulty(line_to_fix)) => return :faulty_call(line_to_fix)
    none => return :mistake("there's no figure called \"{unicode.trim(parts.name)}\"")
  }

  match parts.length {
    :usual => :call(Call { figure, length: figure.timings[0], count }, note)
    :beats(length) if figure.timings.has(length) => :call(Call { figure, length, count }, note)
    :beats(_) | :unreadable => {
      choices = figure.timings.map(beats => "({beats})").join(" or ")
      :mistake("{figure.name} takes {choices} beats")
    }
  }
}
