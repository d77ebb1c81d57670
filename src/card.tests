import io
import system { FakeDisk }
import server/scenarios { read_file, run_command, write_file }
import ./desk { Desk }
import ./figure_file
import ./floor { Formation }
import ./keys { ctrl }
import ./machine { on_machine, open_editor, press }
import ./outcomes { card_of, figures_on, letters_of }
import ./samples { airpants, baby_rose, broken_sixpence, changed_swing, lakeside }

// The layout

test "a card has the title, the calls by phrase, and the notes" {
  calls = baby_rose.replace("star", "star # look for new neighbors")
  expect card_of("title: The Baby Rose\nby: David Kaynor\n# A good first dance.\n{calls}") == """
    ┌────────────────────────────────────────────────┐
    │ The Baby Rose                                  │
    │ by David Kaynor                                │
    │ Longways, improper, 64 beats                   │
    ├────────────────────────────────────────────────┤
    │ A1  (16) neighbors balance and swing           │
    │                                                │
    │ A2   (8) circle left 3 places                  │
    │      (8) partners do-si-do                     │
    │                                                │
    │ B1  (16) partners balance and swing            │
    │                                                │
    │ B2   (8) robins chain                          │
    │      (8) left hand star                        │
    │            look for new neighbors              │
    ├────────────────────────────────────────────────┤
    │ A good first dance.                            │
    └────────────────────────────────────────────────┘

    """
}

test "a dance that doesn't pass is a draft, with its problems first" {
  expect card_of("tune: A 4\nrobins chain\nbalance the ring") == """
    ┌────────────────────────────────────────────────┐
    │ DRAFT: this dance doesn't pass yet             │
    │ - line 2: robins chain needs robins on the     │
    │   right                                        │
    │ - 8 beats over                                 │
    │ - ends R1 L1 / L2 R2, but new neighbors need   │
    │   L2 R2 / R1 L1                                │
    ├────────────────────────────────────────────────┤
    │ Untitled                                       │
    │ Longways, improper, 4 beats                    │
    ├────────────────────────────────────────────────┤
    │ A   (8) robins chain (over the phrase)         │
    │                                                │
    │ +   (4) balance the ring                       │
    └────────────────────────────────────────────────┘

    """
}

test "long, wide and unprintable text stays inside the border" {
  words = each("x".repeat(200), "踊り ".repeat(40), Text("a\tb\x1b[2J"), Text("a\u{2028}b"))
  card = card_of(
    "title: {words}\ntune: {words.replace(" ", "").replace("\t", "").replace("\u{2028}", "")} 16\nleft hand star # {words}"
  )
  expect card.lines().all(line => tui.display_width(line) == 50) and not card.contains("\x1b")
}

// This figure can finish any improper dance, and its name takes more than one row.
const homing = "find your own way to the places where you will meet your new neighbors"
const standard_text: Str = embed "../figures.txt"

type Pick { call: u8, has_note: Bool, repeats: u8 }
type Picks = List<Pick> where it.size <= 8

test "the printed card has every call once, in order, under its phrase" (
  picks: Picks,
  first_beats: u8,
  has_long_label: Bool,
  is_short: Bool,
) {
  book = figure_file.parse(
    "{standard_text}figure: {homing}\nbeats: 300\nfrom: anywhere\nresult: L2 R2 / R1 L1"
  )

  label = if has_long_label { "A".repeat(30) } else { Text("A") }
  boundary = Int(first_beats) + 1
  var lineup = Formation.improper.start(), beat = 0, written = "", body = "", is_in_b = false
  for at in 0..=picks.size {
    possible = book.calls().filter(call => call.figure.results.has(lineup))
    pick = picks.get(at)
    call =
      possible[if pick is some(one) { one.call % (possible.size - 1) } else { possible.size - 1 }]
    note = if pick?.has_note == true { "note {at}" } else { Text("") }

    // Repeats stop where the call can't start, or while phrase B can still have under 999 beats.
    wanted = if beat < 400 { 1 + (pick?.repeats else 0) % 9 } else { 1 }
    var times = 0, beats = 0
    while times < wanted and call.figure.results.has(lineup) {
      lineup = call.figure.results[lineup]
      beats += call.length
      times += 1
    }

    count = if times > 1 { " x{times}" } else { Text("") }
    written.add("{syntax.spell_move(call)}{count} # {note}\n")

    if beat == 0 { body.add(label) }
    if beat >= boundary and not is_in_b { body.add("B") }
    is_in_b = beat >= boundary
    body.add("({beats}) {call.figure.name}{count}")
    if beat < boundary < beat + beats { body.add("(over the phrase)") }
    body.add(note)
    beat += beats
  }

  total = if is_short { beat + 1 } else { beat }
  card = text(dance.read("tune: {label} {boundary}, B {total - boundary}\n{written}", book))
  warning = if is_short { "DRAFT: this dance doesn't pass yet - 1 beat short" } else { "" }
  expect letters_of(card)
    == "{warning} Untitled Longways, improper, {total} beats {body}".replace(" ", "")
}

test "the example dance passes" {
  expect card_of(lakeside).lines()[1].contains("Lakeside Reel")
}

const example_with_figure: Str = embed "../examples/airpants.dance"

test "the example with a figure of its own passes" {
  expect card_of(example_with_figure).lines()[1].contains("Airpants")
}

// The dance's own figures

test "a dance's own figures come between the calls and the notes, wherever they're defined" {
  lines = airpants.lines()
  written = each(Text(airpants), (copy lines[6..] + lines[..6]).join("\n"))
  expect card_of("# Smile.\n{written}").ends_with("""
    │      (8) neighbors do-si-do 1 1/2              │
    ├────────────────────────────────────────────────┤
    │ Figures of this dance                          │
    │   neighbors do-si-do 1 1/2                     │
    │     once round, and pass on                    │
    ├────────────────────────────────────────────────┤
    │ Smile.                                         │
    └────────────────────────────────────────────────┘

    """)
  expect card_of(written) == card_of(airpants)
}

test "the card lists the figures that are called, once each, in order of first call" {
  expect figures_on(each(Text(broken_sixpence), "{broken_sixpence}\nLarks do-si-do"))
    == ["larks do-si-do", "robins do-si-do", "down the hall, turn alone"]
}

test "of the notes in a definition, the card has the figure's own and any on a line to itself" {
  cross = "figure: cross # walk; # inside; beats: 8 # slow; like: pass through along # by the right"
  card = card_of("tune: A 8; {cross}; cross")
  expect not ["DRAFT", "slow", "by the right"].any(words => card.contains(words))
  expect card.ends_with("""
    │ Figures of this dance                          │
    │   cross                                        │
    │     walk                                       │
    ├────────────────────────────────────────────────┤
    │ inside                                         │
    └────────────────────────────────────────────────┘

    """)
}

test "a figure that replaces a usual one is marked as changed" {
  expect figures_on(changed_swing) == ["partners swing (changed)"]
  expect figures_on("figure: Half  a Hey; like: robins chain; half a hey")
    == ["Half a Hey (changed)"]
}

test "a figure isn't listed for being like a called one, or with another figure's note" {
  expect figures_on("figure: a # one; like: half a hey; figure: b; like: a; figure: b # two; b")
    == ["b"]
}

test "there's no part for figures if no sound one is called" {
  expect figures_on(
    each(
      Text(baby_rose),
      "{baby_rose}; figure: spare; like: half a hey",
      "{baby_rose}; figure: robins chain; like: moonwalk",
    )
  ) is none
}

test "a figure's name and note stay inside the border" {
  words = each("x".repeat(200), "踊り ".repeat(40), Text("a\tb\x1b[2J"))
  card = card_of("figure: {words} # {words}\nlike: half a hey\n{words}")
  expect card.contains("Figures of this dance") and not card.contains("\x1b")
  expect card.lines().all(line => tui.display_width(line) == 50)
}

// Ctrl-P

test "the card is shown, and saved only at Enter, as the text stands now"
    with Fs, Disk, FileInfo, FileControl = FakeDisk.new() {
  var desk = Desk(baby_rose)
  expect desk.press(ctrl('p')).contains("B2   (8) robins chain")
  _ = desk.press(keys.escape)
  expect not Fs.files.has("cards/reel.txt")

  expect desk.press(ctrl('k') + ctrl('p') + "\r").contains("ready to print in cards/reel.txt")
  saved = io.read_text("cards/reel.txt")
  expect saved.contains("DRAFT") and saved.contains("8 beats short")
}

test "a card that can't be saved says so" with Fs, Disk, FileInfo, FileControl = FakeDisk.new() {
  var desk = Desk(baby_rose)
  Fs.free_bytes = 0
  expect desk.press(ctrl('p') + "\r").contains("The card wasn't saved")
}

test "the card is saved under the working folder, just as --print prints it" with scenarios {
  on_machine(() => {
    write_file("dances/reel.dance", "tune: A 8\nneighbors swing")
    editor = open_editor("dances/reel.dance")
    press(editor, ctrl('p') + "\r", "The card is ready to print in cards/reel.dance.txt")
    expect read_file("cards/reel.dance.txt") == run_command("dances/reel.dance --print").stdout
  })
}
