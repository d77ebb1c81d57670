import system { FakeDisk }
import server/scenarios { run_command, write_file }
import ./desk { Desk }
import ./keys { ctrl }
import ./machine { on_machine }
import ./outcomes { review_of }
import ./samples { lakeside }

expect usual().beats() == 64
expect parse("A 16, B 8 ,Tag 4")?.beats() == 28
expect parse("A1 16, A' 16, Lead-in 16, A-2 8")?.beats() == 56
expect usual().span_at(15) == Span { index: 0, start: 0, end: 16 }
expect usual().span_at(16) == Span { index: 1, start: 16, end: 32 }
expect usual().span_at(64) is none
expect not usual().runs_over(8, 8) and usual().runs_over(9, 8)

test "a tune that could be misread is refused" {
  expect parse(each("", "A 8,", "A 8,\u{200b}", "A B", "A 0", "A 16 B 16", "32", "16, 16", "2A 8"))
    is none
}

test "a count is used or refused, whatever sets it off from the name" {
  for code in 0..0x3001 {
    mark = Char.of(u32(code)) else continue
    if unicode.is_letter(mark) or unicode.is_digit(mark) { continue }
    for text in ["A{mark}8", "B2{mark}8{mark}", "{mark}8"] {
      if parse(text) is some(tune) { expect tune.beats() == 8 }
    }
  }
}

type Spelling = spaced | joined | bracketed | name_alone | count_alone
type Written { name: u8, beats: Beats, spelling: Spelling }
type WrittenTune = List<Written> where 1 <= it.size <= 4

test "a tune has the counts that were written, each after a space, or it's refused" (
  written: WrittenTune,
) {
  names = ["A", "B2", "A8", "AABB", "Liberty", "Lead-in", "A'", "踊り"]
  phrases = written.map(one => Phrase { name: names[Int(one.name) % names.size], beats: one.beats })
  var parts = List<Text>()
  for at, phrase in phrases {
    parts.push(match written[at].spelling {
      :spaced => "{phrase.name} {phrase.beats}"
      :joined => "{phrase.name}{phrase.beats}"
      :bracketed => "{phrase.name}({phrase.beats})"
      :name_alone => phrase.name
      :count_alone => "{phrase.beats}"
    })
  }

  is_clear = written.all(one => one.spelling is :spaced)
  expect parse(parts.join(", ")) == if is_clear { Tune { phrases } } else { none }
}

// In a dance

test "a dance passes if each phrase has its count, or there's no tune: line" with scenarios {
  on_machine(() => {
    write_file(
      "reel",
      each(
        Text("tune: Liberty 16\nneighbors balance and swing"),
        Text("tune: A1 8, A2 8\nneighbors balance and swing"),
        lakeside.lines().filter(line => not line.starts_with("tune:")).join("\n"),
      ),
    )
    expect run_command("reel --print").exit_code == 0
  })
}

test "a tune with a phrase that has no count is flagged, and the usual one applies" with scenarios {
  on_machine(() => {
    phrases = each("Liberty", "AABB", "A8, B8", "A, B", "A 8, B")
    write_file("reel", "tune: {phrases}\nneighbors balance and swing")
    printed = run_command("reel --print")
    expect printed.exit_code == 1 and printed.stdout.contains("DRAFT")
    expect printed.stdout.contains("line 1: ") and printed.stdout.contains("48 beats short")
  })
}

test "a dance doesn't pass for a tune whose counts were taken for names" {
  calls = "neighbors balance and swing\nlong lines forward and back\nleft hand star"
  expect not review_of("tune: A(8), B(8)\n{calls}").passes
}

test "a phrase with no count is flagged, with how to write it"
    with Fs, Disk, FileInfo, FileControl = FakeDisk.new() {
  var desk = Desk("")
  screen = desk.press("tune: A8, B8")
  expect screen.contains(
    "Line 1: give each phrase a name and 1 to 999 beats, as in tune: A 16, B 16"
  )
  expect screen.contains("fix line 1 · 64 beats short")
  expect desk.press(ctrl('k') + "tune: A 8, B 8").contains("yet: 16 beats short")
}
