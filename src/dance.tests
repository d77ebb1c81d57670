import server/scenarios { run_command, write_file }
import ./figure_file { standard }
import ./machine { on_machine }
import ./outcomes { meaning, problems_of }
import ./samples { lines_of, spaces }

test "a dance is improper and 64 beats long unless it says otherwise" {
  dance = read("", standard())
  expect dance.formation == :improper and dance.tune.beats() == 64 and dance.lines.size == 1
}

test "settings are read" {
  dance =
    read("Title: Reel #2: Again\nby: Jo\nformation: Proper # old\ntune: A 16, B 8", standard())
  expect dance.title == "Reel #2: Again" and dance.author == "Jo"
  expect dance.formation == :proper and dance.tune.beats() == 24
  expect dance.lines.all(line => line is :setting)
}

test "a setting that's flagged has no effect, and still rules out a second one" with scenarios {
  on_machine(() => {
    text = "formation: square; formation: proper; tune: A 8; neighbors swing"
    expect problems_of(text)
      == ["line 1: a formation is improper or proper", "line 2: there's already a formation: line"]

    write_file("reel", lines_of(text))
    printed = run_command("reel --print")
    expect printed.exit_code == 1 and printed.stdout.contains("Longways, improper, 8 beats")
    expect printed.stdout.count("│ - ") == 2
  })
}

expect meaning("  Partners   SWING ") == "partners swing|8|"
expect meaning("partners swing ( 12 ) # cue: (now)") == "partners swing|12|cue: (now)"
expect meaning("# Teach: slowly") == "note Teach: slowly"
expect meaning("robins chain\n") == "blank"
expect meaning("moonwalk (8)") == `there's no figure called "moonwalk"`
expect meaning("formation: square") == "a formation is improper or proper"
expect meaning("tune: A B") == "give each phrase a name and 1 to 999 beats, as in tune: A 16, B 16"
expect meaning("tune: A 16\ntune: B 16") == "there's already a tune: line"
expect meaning("A1: robins chain") == "the settings are title:, by:, formation: and tune:"

test "a figure can only be danced in its own timings" {
  expect meaning("partners swing " + each("(10)", "(0)", "(12", "()", "(12) twice"))
    == "partners swing takes (8) or (12) or (16) beats"
}

test "every call reads back as it's spelled" {
  book = standard()
  for once in book.calls() {
    for count in 1..=9 {
      call = Call { ..once, count }
      expect read(syntax.spell(call, book), book).lines == [:call(call, "")]
    }
  }
}

test "any text has one meaning for each line" (text: Text) {
  expect read(text, Book.new()).lines.size == text.count("\n") + 1
}

test "a no-break space, as in text from a web page, is read as a space" {
  expect read("tune: A\u{a0}8, B\u{a0}8", standard()).tune.beats() == 16
  expect meaning("partners\u{a0}swing\u{a0}(12)\u{a0}") == "partners swing|12|"
}

// Each _ is a place where a space may go.
const spaced_dance = """
  _title_:_Reel_
  _by_:_Jo_
  _formation_:_proper_#_
  _tune_:_A_8_,_B_16_,_Tag_4_
  _
  _#_
  _#_Smile_
  _circle_left_3_places_(_6_)_#_Quickly_
  _left_hand_star_
  _left_hand_star_x2_
  _pass_through_along_(_4_)_X3_#_Keep going_
  _moonwalk_
  """

test "a dance means the same with any kind of space" {
  book = standard()
  expected = read(spaced_dance.replace("_", " "), book)
  expect expected.lines.count(line => line is :mistake(_)) == 1
  for space in spaces {
    expect read(spaced_dance.replace("_", space), book) == expected
  }
}
