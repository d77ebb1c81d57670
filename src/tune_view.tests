// The bar, and the phrase marks in the margin.
import system { FakeDisk }
import ./desk { Desk, sheet_of }
import ./keys { up }
import ./outcomes { card_of }
import ./samples { baby_rose }

with Fs, Disk, FileInfo, FileControl = FakeDisk.new()

test "the bar shows how much of the tune is filled, and the caret's call" {
  var desk = Desk("tune: A 8, B 8\nbalance the ring\nleft hand star")
  expect desk.press("").lines()[0].trim() == "A ▄▄▄▄████ B ████····"
}

test "a tune that's too long for the bar has several beats to a cell" {
  var desk = Desk("tune: A 64, B 64\nneighbors balance and swing\nleft hand star")
  expect desk.press("").lines()[0].trim()
    == "A {"▄".repeat(8)}{"█".repeat(4)}{"·".repeat(20)} B {"·".repeat(32)}"
}

test "the margin brackets each phrase, and counts its beats" {
  var desk = Desk(baby_rose.replace("places\n", "places\n# smile\n") + "\nbalance the ring")
  screen = desk.press("")
  expect sheet_of(screen, 8) == [
    "  1 A1[ 1-16 neighbors balance and swing",
    "  2 A2┌17-24 circle left 3 places",
    "  3   │      # smile",
    "  4   └25-32 partners do-si-do",
    "  5 B1[33-48 partners balance and swing",
    "  6 B2┌49-56 robins chain",
    "  7   └57-64 left hand star",
    "  8    65-68 balance the ring",
  ]
  expect screen.contains("Line 8: the tune ends before this call does")
}

test "a call that runs over its phrase is marked, and the dance can still pass" {
  var desk = Desk("tune: A 16, B 16\nleft hand star\nneighbors swing (16)\nleft hand star")
  screen = desk.press(up)
  expect sheet_of(screen, 4)[1..] == [
    "  2 A┌ 1-8  left hand star",
    "  3  ~ 9-24 neighbors swing (16)",
    "  4 B└25-32 left hand star",
  ]
  expect screen.contains("Line 3: this runs 8 beats past the end of A")
    and screen.contains("Passes")
}

test "a phrase's long name is cut short in the margin, but not in the bar or on the card" {
  text = "tune: Introduction 8, B 8\nneighbors swing\nleft hand star"
  var desk = Desk(text)
  screen = desk.press("")
  expect sheet_of(screen, 2)[1] == "  2 Intro…[ 1-8  neighbors swing"
  expect screen.lines()[0].contains("Introduction") and card_of(text).contains("Introduction")
}
