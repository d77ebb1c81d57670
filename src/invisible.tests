// The invisible characters make no difference to what a line means, and are kept.
import system { FakeDisk }
import extra/tui
import server/scenarios { run_command, write_file }
import ./dance { Dance, Line }
import ./definitions { Definitions }
import ./desk { Desk }
import ./figure_file { standard }
import ./figures { Book, Call, Figure }
import ./keys { ctrl, paste }
import ./machine { on_machine, open_editor, screen }
import ./outcomes { card_of, letters_of, refusal }
import ./samples {
  every_kind_of_line, invisibles, lines_of, markings, small_figures, without_invisibles,
}

// In a dance or a figure file

// Returns the dance, without any invisible characters in its title, its author or its notes.
fn as_seen(written: Dance) -> Dance {
  lines = written.lines.map(line => match line {
    :note(note) => Line.note(without_invisibles(note))
    :call(call, note) =>
      :call(Call { ..call, figure: figure_as_seen(call.figure) }, without_invisibles(note))
    :definition(some(figure)) => :definition(figure_as_seen(figure))
    else => line
  })

  var book = Book.new()
  for call in written.repertoire() {
    book.put(call.figure.name, :sound(figure_as_seen(call.figure)))
  }

  Dance {
    ..written,
    title: without_invisibles(written.title),
    author: without_invisibles(written.author),
    definitions: Definitions { book },
    lines,
  }
}

fn figure_as_seen(figure: Frozen<Figure>) -> Frozen<Figure> {
  :own(note, is_changed) = figure.origin else return figure
  Frozen.of(Figure { ..figure.value, origin: :own(without_invisibles(note), is_changed) })
}

test "a dance means the same with an invisible character at any place" {
  book = standard()
  text = each(Text(every_kind_of_line), Text("title:\nby: \nhalf a hey # "))
  expected = as_seen(dance.read(text, book))
  for marked in markings(text, each(invisibles)) {
    expect as_seen(dance.read(marked, book)) == expected
  }
}

test "a note of invisible characters alone is no note, and the same goes for a title" {
  mark = each(invisibles)
  expect dance.read("title: _\nby: _ _\n# _\nhalf a hey #_".replace("_", mark), standard())
    == dance.read("title:\nby:\n#\nhalf a hey", standard())
}

test "no other character is passed over in a name" {
  book = standard()
  for code in 0x80..0x10000 {
    mark = "{Char.of(u32(code)) else continue}"
    expect (dance.read("half a h{mark}ey", book).lines[0] is :call(..)) == invisibles.has(mark)
  }
}

test "a figure file means the same with an invisible character at any place" {
  expected = figure_file.parse(small_figures)
  for marked in markings(small_figures, each(invisibles)) {
    expect refusal(marked) == "accepted" and figure_file.parse(marked) == expected
    expect refusal("{marked}\nbeats: 0") == "9: beats are numbers from 1 to 999, as in 8, 12"
  }
}

test "a figure is danced as it's defined, with an invisible character after its name"
    with scenarios {
  on_machine(() => {
    swing =
      "figure: neighbors swing{each(invisibles)}; beats: 8; from: anywhere; result: same places"
    write_file("reel", lines_of("tune: A 8; {swing}; neighbors swing"))
    printed = run_command("reel --print")
    expect printed.exit_code == 1 and printed.stdout.contains("neighbors swing (changed)")
    expect printed.stdout.contains("ends R1 L1 / L2 R2") and not printed.stdout.contains("line ")
    expect screen(open_editor("reel")).contains("yet: fills the tune · ends out of place")
  })
}

// On the card

test "an invisible character doesn't spoil a setting, a name or a count, or separate words" {
  card = card_of("\u{200e}tune: A 16\u{2060}\nneigh\u{ad}bors swing x2\u{200b}")
  expect card == card_of("tune: A 16\nneighbors swing x2") and not card.contains("DRAFT")
  expect card.contains("A  (16) neighbors swing x2 ")
  expect card_of("tune: A 8\nneighbors\u{200b}swing").contains("- line 2: ")
}

test "the title, the author and the notes keep their invisible characters" {
  mark = each(invisibles)
  card = card_of(
    lines_of("title: a_b; by: _c_; # d_e; figure: f # g_; like: neighbors swing; f # _h; tune: A 8")
      .replace("_", mark)
  )
  for kept in ["│ a_b ", "│ by _c_ ", "│ d_e ", " g_ ", " _h "] {
    expect card.contains(kept.replace("_", mark))
  }

  expect card.lines().all(line => tui.display_width(line) == 50)
}

test "a note that fills its row stays inside the border, with an invisible character at any place" {
  note = "{"x".repeat(40)} yyyyy  zz"
  mark = each(invisibles)
  for marked in markings(note, mark) {
    card = card_of("# {marked}")
    expect card.lines().all(line => tui.display_width(line) == 50)
    expect letters_of(card).ends_with(marked.replace(" ", ""))
  }
}

// In the editor

test "Tab and Ctrl-E write the same with an invisible character at any place"
    with Fs, Disk, FileInfo, FileControl = FakeDisk.new() {
  (text, typed) = each(
    ("bal spin x2", Text("\t")),
    ("n sw (12)", Text("\t")),
    (" # chain", Text("\t")),
    ("tune: A 8\n\n", ctrl('e') + "\r"),
  )
  var plain = Desk(text)
  _ = plain.press(typed)
  for marked in markings(text, each(invisibles)) {
    var desk = Desk(marked)
    _ = desk.press(typed)
    expect without_invisibles(desk.state.sheet.text()) == plain.state.sheet.text()
  }
}

test "a save keeps the invisible characters that were opened, typed or pasted"
    with Fs, Disk, FileInfo, FileControl = FakeDisk.new() {
  mark = each(invisibles)
  var desk = Desk("tune: A{mark} 8\n")
  screen = desk.press("neigh{mark}bors " + paste("swing{mark}") + ctrl('s'))
  expect Fs.files["reel"] == "tune: A{mark} 8\nneigh{mark}bors swing{mark}".bytes
  expect screen.contains("✓ Passes") and not screen.contains("(not saved)")
}
