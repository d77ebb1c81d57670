// The example in README.md runs as shown.
import server/scenarios { run_command }
import ./keys { ctrl }
import ./machine { on_machine, open_editor, press, screen }

const page: Str = embed "../README.md"

fn is_on_page(lines: [Str]) -> Bool {
  page.lines()
    .map(line => line.trim())
    .join("\n")
    .contains(lines.map(line => line.trim()).join("\n"))
}

test "the README's keys lead from a new dance to its screen and its card" with scenarios {
  on_machine(() => {
    editor = open_editor("reel.dance")
    press(editor, "n bal\t\rlong\t\rlarks\t", "32 beats short")
    expect is_on_page(screen(editor).lines()[..9])

    press(editor, ctrl('e'), "Endings for the last 32 beats")
    press(editor, "\r", "✓ Passes")
    editor.type_text(ctrl('s') + ctrl('q'))
    expect editor.wait_for_exit(1s) == 0

    printed = run_command("reel.dance --print")
    expect printed.exit_code == 0 and is_on_page(printed.stdout.lines())
  })
}
