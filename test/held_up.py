#!/usr/bin/env python3
# Stops the built program, PROGRAM, while it's held up, and looks for the text in unsaved/.
import fcntl, os, pty, select, signal, struct, termios, time
from pathlib import Path

CTRL_E = b"\x05"
NEW_DANCE = "title: A new dance\nformation: improper\ntune: A1 16, A2 16, B1 16, B2 16\n\n"


class Editor:
    """A new dance with one call, in a folder and a terminal of its own."""

    def __init__(self, folder, *options):
        self.folder = Path(folder)
        self.folder.mkdir()
        self.pid, self.terminal = pty.fork()
        if self.pid == 0:
            fcntl.ioctl(0, termios.TIOCSWINSZ, struct.pack("HHHH", 24, 80, 0, 0))
            os.chdir(folder)
            os.execv(os.environ["PROGRAM"], ["barndance", "reel", *options])
        self.wait_for(b"band")
        self.type(b"left hand star")
        self.wait_for(b"56 beats short")

    def wait_for(self, text):
        output = b""
        while text not in output:
            assert select.select([self.terminal], [], [], 30)[0], f"it didn't show {text}"
            output += os.read(self.terminal, 65536)

    def type(self, keys):
        for key in keys:
            os.write(self.terminal, bytes([key]))
            time.sleep(0.002)

    def has_ended(self):
        for _ in range(300):
            if os.waitpid(self.pid, os.WNOHANG)[0]:
                return True
            time.sleep(0.1)
        os.kill(self.pid, signal.SIGKILL)
        return False

    def files(self):
        found = [path for path in self.folder.rglob("*") if path.is_file()]
        return {str(path.relative_to(self.folder)): path.read_text() for path in found}


# With these figures, Ctrl-E takes far longer than the editor is given to stop.
figures = "figure: left hand star\nbeats: 8\nfrom: anywhere\nresult: same places\n"
for number in range(2000):
    figures += f"figure: my own move {number}\nbeats: 8, 2, 4, 6, 12, 16\n"
    figures += "from: anywhere\nresult: swap along\n"
Path("many").write_text(figures)

closed = Editor("closed in a search", "--figures", "../many")
terminated = Editor("terminated in a search", "--figures", "../many")
frozen = Editor("terminated with a frozen terminal")

# No terminal is read from here on.
frozen.type(b"\r# a note" * 60)
closed.type(CTRL_E)
terminated.type(CTRL_E)
time.sleep(0.5)
os.close(closed.terminal)
os.kill(terminated.pid, signal.SIGTERM)
os.kill(frozen.pid, signal.SIGTERM)

editors = [closed, terminated, frozen]
assert all([editor.has_ended() for editor in editors]), "an editor didn't end"
for editor in editors:
    files = editor.files()
    assert list(files) == ["unsaved/reel.1"], f"{editor.folder}: it left {list(files)}"
    assert files["unsaved/reel.1"].startswith(NEW_DANCE + "left hand star"), files
