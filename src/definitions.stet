// Finds the figures that a dance defines for itself. They're read before its calls, which may stand
// above them.
import ./figure_file
import ./figures { Book, Figure, Listing, Origin, name_key }
import ./syntax { Entry, Mistake }

pub type Definition = sound(Frozen<Figure>) | faulty(Frozen<Mistake>)

pub data Definitions {
  // The figures that the dance can call: the usual ones, with its own added or in their place.
  book: Book,
  // Has each row from a figure: line to that figure's last line, with any blanks and notes between.
  by_row: Map<Size, Definition> = Map(),
}

// Whether this row is a figure: line for the name with this `name_key`.
pub spec fn defines(lines: [Str], row: Size, key: Str) -> Bool {
  lines.get(row) is some(line)
    and Entry.parse(row, line) is some(heading)
    and heading.key == "figure"
    and name_key(heading.value.cut('(').0) == key
}

// Whether a name with this listing stands for just what the definition made of it.
spec fn is_listed_as(definition: Definition, listing: Listing?) -> Bool {
  match definition {
    :sound(figure) => listing is some(:sound(listed)) and identical(listed, figure)
    :faulty(mistake) => listing is some(:faulty(line)) and line == mistake.line_number
  }
}

// Whether the name means its first definition in these rows, or the usual figure if they have none.
pub spec fn Definitions.resolves(self, key: Str, lines: [Str], rows: Size, usual: Book) -> Bool {
  if first_definition(lines, rows, key) is some(row) {
    @by_row.get(row) is some(definition) and is_listed_as(definition, @book.listing(key))
  } else {
    identical(@book.listing(key), usual.listing(key))
  }
}

pub spec fn first_definition(lines: [Str], rows: Size, key: Str) -> Size? {
  claim if result is some(row) { row < rows and defines(lines, row, key) }

  if rows == 0 { return none }
  first_definition(lines, rows - 1, key)
    else if defines(lines, rows - 1, key) { rows - 1 } else { none }
}

pub fn read(lines: [Str], usual: Book) -> Definitions {
  claim every key: Text { result.resolves(key, lines, lines.size, usual) }

  var found = Definitions { book: usual }, first_lines = Map<Text, Int>()
  for row, line in lines {
    invariant every key: Text { found.resolves(key, lines, row, usual) }
    invariant every key: Text {
      if first_definition(lines, row, key) is some(first) {
        first_lines.get(key) == first + 1
      } else {
        not first_lines.has(key)
      }
    }

    heading = Entry.parse(row, line) else continue
    if heading.key != "figure" { continue }
    body = body_below(row, lines)

    // A parenthesis makes the figure faulty, and calls of what's before it must still not reach a
    // usual figure.
    name = syntax.name_in(heading.value)
    first_line = first_lines.get_or_insert(name_key(name), heading.line_number)
    definition: Definition = if first_line == heading.line_number {
      note = syntax.note_of(line)
      define(edit found.book, name, heading, body, :own(note, usual.find(name) is not none))
    } else {
      :faulty(Frozen.of(heading.mistake("that name is already taken, on line {first_line}")))
    }

    end = body.last()?.line_number else heading.line_number
    cover(edit found.by_row, row, end, definition)
  }

  found
}

fn cover(edit by_row: Map<Size, Definition>, first: Size, end: Int, definition: Definition) {
  claim every row: Size {
    identical(by_row.get(row), if first <= row < end { definition } else { (old by_row).get(row) })
  }

  for row in first..end { by_row[row] = definition }
}

fn body_below(heading_row: Size, lines: [Str]) -> List<Entry> {
  claim every entry in result { entry.line_number > heading_row }

  var body = List<Entry>()
  for row in heading_row + 1..lines.size {
    if syntax.has_no_words(lines[row]) { continue }
    entry = Entry.parse(row, lines[row]) else break
    if entry.body_key() is none { break }
    body.push(entry)
  }

  body
}

// A faulty figure takes its name too, so that no call or like: can fall back on a usual one.
fn define(edit book: Book, name: Str, heading: Entry, body: [Entry], origin: Origin) -> Definition {
  claim every key: Text {
    if key == name_key(name) {
      is_listed_as(result, book.listing(key))
    } else {
      identical(book.listing(key), (old book).listing(key))
    }
  }

  figure = figure_file.read_figure(heading, body, book) catch mistake {
    book.put(name, :faulty(mistake.line_number))
    return :faulty(Frozen.of(mistake))
  }

  shared_figure = Frozen.of(Figure { ..figure, origin })
  book.put(name, :sound(shared_figure))
  :sound(shared_figure)
}
