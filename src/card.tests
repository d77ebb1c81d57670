import ./figure_file { standard }
import ./samples { baby_rose }

fn card_of(written: Str) -> Text { text(dance.read(written, standard())) }

test "a card has the title, the calls by phrase, and the notes" {
  calls = baby_rose.replace("star", "star # look for new neighbors")
  expect card_of("title: The Baby Rose\nby: David Kaynor\n# A good first dance.\n{calls}") == """
    ┌────────────────────────────────────────────────┐
    │ The Baby Rose                                  │
    │ by David Kaynor                                │
    │ Longways, improper, 64 beats                   │
    ├────────────────────────────────────────────────┤
    │ A1  (16) neighbors balance and swing           │
    │                                                │
    │ A2   (8) circle left 3 places                  │
    │      (8) partners do-si-do                     │
    │                                                │
    │ B1  (16) partners balance and swing            │
    │                                                │
    │ B2   (8) robins chain                          │
    │      (8) left hand star                        │
    │            look for new neighbors              │
    ├────────────────────────────────────────────────┤
    │ A good first dance.                            │
    └────────────────────────────────────────────────┘

    """
}

test "a dance that doesn't pass is a draft, with its problems first" {
  expect card_of("tune: A 4\nrobins chain\nbalance the ring") == """
    ┌────────────────────────────────────────────────┐
    │ DRAFT: this dance doesn't pass yet             │
    │ - line 2: robins chain needs robins on the     │
    │   right                                        │
    │ - 8 beats over                                 │
    │ - ends R1 L1 / L2 R2, but new neighbors need   │
    │   L2 R2 / R1 L1                                │
    ├────────────────────────────────────────────────┤
    │ Untitled                                       │
    │ Longways, improper, 4 beats                    │
    ├────────────────────────────────────────────────┤
    │ A   (8) robins chain (over the phrase)         │
    │                                                │
    │ +   (4) balance the ring                       │
    └────────────────────────────────────────────────┘

    """
}

test "long, wide and unprintable text stays inside the border" {
  words = each("x".repeat(200), "踊り ".repeat(40), Text("a\tb\x1b[2J"), Text("a\u{2028}b"))
  card = card_of(
    "title: {words}\ntune: {words.replace(" ", "").replace("\t", "")}\nleft hand star # {words}"
  )
  expect card.lines().all(line => tui.display_width(line) == 50) and not card.contains("\x1b")
}

const example: Str = embed "../examples/lakeside.dance"

test "the example dance passes" { expect card_of(example).lines()[1].contains("Lakeside Reel") }
