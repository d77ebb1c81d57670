// Finds the figures that a dance defines for itself. They're read before its calls, which may stand
// above them.
import unicode
import ./figure_file { Entry, Mistake }
import ./figures { Book, Figure, Origin, name_key }

pub type Definition = sound(Frozen<Figure>) | faulty(Frozen<Mistake>)

pub data Definitions {
  // The figures that the dance can call: the usual ones, with its own added or in their place.
  book: Book,
  // Has each row from a figure: line to that figure's last line, with any blanks and notes between.
  by_row: Map<Size, Definition> = Map(),
}

pub fn read(lines: [Str], usual: Book) -> Definitions {
  var found = Definitions { book: usual }, first_lines = Map<Text, Int>()
  for row, line in lines {
    heading = Entry.parse(row, line) else continue
    if heading.key != "figure" { continue }
    body = body_below(row, lines)

    // A call's name ends at a parenthesis. If one is written here, calls of what's before it must
    // not reach a usual figure.
    name = heading.value.cut('(').0
    first_line = first_lines.get_or_insert(name_key(name), heading.line_number)
    definition: Definition = if first_line == heading.line_number {
      note = unicode.trim(line.cut('#').1 else "")
      define(edit found.book, name, heading, body, :own(note, usual.find(name) is not none))
    } else {
      :faulty(Frozen.of(heading.mistake("that name is already taken, on line {first_line}")))
    }

    end = body.last()?.line_number else heading.line_number
    for covered in row..end { found.by_row[covered] = definition }
  }

  found
}

// Whether this is one of the lines that follow a figure: line.
pub fn is_body_key(key: Str) -> Bool { key is "beats" | "from" | "result" | "like" }

fn body_below(heading_row: Size, lines: [Str]) -> List<Entry> {
  var body = List<Entry>()
  for row in heading_row + 1..lines.size {
    if figure_file.has_no_words(lines[row]) { continue }
    entry = Entry.parse(row, lines[row]) else break
    if not is_body_key(entry.key) { break }
    body.push(entry)
  }

  body
}

// A faulty figure takes its name too, so that no call or like: can fall back on a usual one.
fn define(edit book: Book, name: Str, heading: Entry, body: [Entry], origin: Origin) -> Definition {
  figure = figure_file.read_figure(heading, body, book) catch mistake {
    book.put(name, :faulty(mistake.line_number))
    return :faulty(Frozen.of(mistake))
  }

  shared_figure = Frozen.of(Figure { ..figure, origin })
  book.put(name, :sound(shared_figure))
  :sound(shared_figure)
}
