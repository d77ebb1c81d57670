// These tests run the real main on a simulated machine.
import extra/tui
import server/scenarios {
  CommandResult, HostProcess, becomes_true, run_command, start_command, write_file,
}
import ./samples { baby_rose }

fn screen(app: HostProcess) -> Text {
  var pane = tui.Pane.new(80, 24, 0)
  _ = pane.push(app.terminal_output().bytes)
  pane.frame(0).text()
}

// Types the keys, and waits for the screen to show the text.
fn press(app: HostProcess, keys: Str, expected: Str) {
  app.type_text(keys)
  expect becomes_true(1s, () => screen(app).contains(expected))
}

fn open_editor(arguments: Str) -> HostProcess {
  app = start_command(arguments, has_terminal: true)
  press(app, "", "band")
  app
}

test "--print prints the card, and its exit code is the verdict" with scenarios {
  scenarios.run(main, autostart: false, () => {
    write_file("good", "\u{feff}title: Rose\r\n{baby_rose.replace("\n", "\r\n")}")
    good = run_command("good --print")
    expect good.exit_code == 0
      and good.stdout.contains("│ Rose ")
      and not good.stdout.contains("DRAFT")

    write_file("short", "neighbors swing")
    short = run_command("short --print")
    expect short.exit_code == 1 and short.stdout.contains("56 beats short")
  })
}

test "--figures takes the place of the standard figures" with scenarios {
  scenarios.run(main, autostart: false, () => {
    write_file("own", "figure: gallop\nbeats: 64\nfrom: anywhere\nresult: swap along")
    write_file("gallop", "gallop")
    write_file("rose", baby_rose)
    expect run_command("gallop --print --figures own").exit_code == 0
    expect run_command("rose --print --figures own").exit_code == 1
  })
}

test "a file that can't be used is named" with scenarios {
  scenarios.run(main, autostart: false, () => {
    write_file("own", "figure: gallop\nbeats: lots")
    expect run_command("reel --figures own") == CommandResult {
      exit_code: 2,
      stderr: "barndance: own, line 2: beats are numbers from 1 to 999, as in 8, 12\n",
    }

    expect run_command("reel --print") == CommandResult {
      exit_code: 2,
      stderr: "barndance: can't read the dance: \"reel\": no such file or folder\n",
    }
  })
}

test "Ctrl-Q quits" with scenarios {
  scenarios.run(main, autostart: false, () => {
    app = open_editor("reel")
    app.type_text("\x11")
    expect app.wait_for_exit(1s) == 0
  })
}

test "it says so if there's no terminal" with scenarios {
  scenarios.run(main, autostart: false, () => {
    result = run_command("reel")
    expect result.exit_code == 2 and result.stderr.contains("can't use the terminal")
  })
}
