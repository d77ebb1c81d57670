// The command line: --print, --figures, and the files that the program can't use.
import server/scenarios { CommandResult, run_command, start_command, write_file }
import ./machine { on_machine }
import ./samples { baby_rose, lines_of }

test "--print prints the card, and its exit code is the verdict" with scenarios {
  on_machine(() => {
    write_file("good", "\u{feff}title: Rose\r\n{baby_rose.replace("\n", "\r\n")}")
    good = run_command("good --print")
    expect good.exit_code == 0
      and good.stdout.contains("│ Rose ")
      and not good.stdout.contains("DRAFT")

    write_file("short", "neighbors swing")
    short = run_command("short --print")
    expect short.exit_code == 1 and short.stdout.contains("56 beats short")
  })
}

test "--figures takes the place of the standard figures" with scenarios {
  on_machine(() => {
    write_file("own", "figure: gallop\nbeats: 64\nfrom: anywhere\nresult: swap along")
    write_file("gallop", "gallop")
    write_file("rose", baby_rose)
    expect run_command("gallop --print --figures own").exit_code == 0
    expect run_command("rose --print --figures own").exit_code == 1
  })
}

test "a dance's figures can be like those of --figures, and only its own are listed"
    with scenarios {
  on_machine(() => {
    cross = "figure: cross; beats: 4; from: anywhere; result: swap along"
    write_file("own", lines_of("{cross}; figure: there and back; like: cross; like: cross"))
    three = "figure: three crossings; like: there and back; like: cross"
    write_file("reel", lines_of("tune: A 12; {three}; three crossings"))
    printed = run_command("reel --print --figures own")
    listed = printed.stdout.cut_text("Figures of this dance").1 else panic("nothing is listed")
    expect printed.exit_code == 0 and listed.lines().size == 3
    expect listed.contains("three crossings") and not listed.contains("(changed)")

    write_file("own", lines_of("{cross}; figure: there and back; like: cross; like: robins chain"))
    expect run_command("reel --print --figures own") == CommandResult {
      exit_code: 2,
      stderr: "barndance: own, line 7: there's no figure called \"robins chain\" above this one\n",
    }
  })
}

test "a file that can't be used is named" with scenarios {
  on_machine(() => {
    write_file("own", "figure: gallop\nbeats: lots")
    expect run_command("reel --figures own") == CommandResult {
      exit_code: 2,
      stderr: "barndance: own, line 2: beats are numbers from 1 to 999, as in 8, 12\n",
    }

    expect run_command("reel --figures lost") == CommandResult {
      exit_code: 2,
      stderr: "barndance: can't read the figures: \"lost\": no such file or folder\n",
    }

    expect run_command("reel --print") == CommandResult {
      exit_code: 2,
      stderr: "barndance: can't read the dance: \"reel\": no such file or folder\n",
    }
  })
}

test "a file that isn't text isn't opened" with scenarios {
  on_machine(() => {
    write_file("photo", [0xff, 0xd8])
    expect start_command("photo", has_terminal: true).wait_for_exit(1s) == 2
  })
}

test "it says so if there's no terminal" with scenarios {
  on_machine(() => {
    result = run_command("reel")
    expect result.exit_code == 2 and result.stderr.contains("can't use the terminal")
  })
}
