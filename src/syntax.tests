import ./figure_file { standard }

test "a call comes apart into its move, its name, its length and its count" {
  book = standard()
  expect CallParts.of("half a hey", book) == CallParts { move: "half a hey", name: "half a hey" }
  expect CallParts.of("hey x2", book) == CallParts { move: "hey ", name: "hey ", number: "2" }
  expect CallParts.of("hey ( 8 ) X10", book)
    == CallParts { move: "hey ( 8 ) ", name: "hey ", length: :beats(8), number: "10" }
  expect CallParts.of("hey (8 x2", book)
    == CallParts { move: "hey (8 ", name: "hey ", length: :unreadable, number: "2" }
}

test "a colon in a note doesn't make an entry, and a # in free text doesn't begin a note" {
  expect not is_entry("half a hey # cue: now") and is_note(" # cue: now") and is_note("#")
  expect Entry.parse(0, "Title : Reel #2") == Entry { line_number: 1, key: "title", value: "Reel" }
  expect free_text_of("Title : Reel #2") == "Reel #2"
}
