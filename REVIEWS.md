# Reviews

## 2027-01-09, at 345eaf5
One small bug. No lost writing, panic or wrong pass turned up, beyond the gaps that are listed for the owner.

### What I tried
- `--print` on 4,000 random dances, against a model written apart from the program: the same verdict, flagged lines, final places and rows. They had counts, lengths, `like:` figures, both formations, capitals, odd spaces and CR LF.
- By hand: wrong counts, names that end like a count, control characters, long phrase names, an empty file, one that isn't UTF-8, a card piped back in, and a full output.
- The editor in a terminal: Tab, undo, endings for 2 and for 3,996 beats, and a long card. Then 60 runs of 400 random keys, pastes and resizes.
- Saving through links, into a missing folder, under odd and very long names, and onto a pipe that had replaced the file.
- Closing the window, SIGTERM, SIGHUP, SIGINT and SIGQUIT, and ending a suspended editor. Each rescued the text.

### Bugs
**1. A dance that's pasted with a byte-order mark fails in the editor, passes in `--print`, and never counts as saved.** This is minor, and loses nothing.
- Input: open an empty file, and paste `tune: A 8` and `neighbors swing` on two lines, with U+FEFF before the first. That's the whole text of a file from an editor that writes the mark. Press Ctrl-S, Ctrl-P, Esc and Ctrl-Q, and run `--print` on the file.
- Right answer: the editor and `--print` give one verdict on one text, and quitting straight after a save doesn't ask. README.md says that quitting doesn't ask needlessly, and that a byte-order mark makes no difference.
- What it did: it flagged line 1, which looks right on the screen, with "the settings are title:, by:, formation: and tune:". The verdict was "56 beats short", and the card was a DRAFT. It said "Saved" while the title still said "(not saved)", and Ctrl-Q asked "Save your changes?". `--print` passed that file, and exited with 0.

### For the owner to decide
I saw each of these. Most are known gaps that README.md or NOTES.md names. Those that could hurt most come first.
1. **Should two dances share one card?** Saving the card of `y/reel.dance` replaces that of `x/reel.dance`. The box says "any earlier" card whether or not there is one, and Enter is enough.
2. **Should a `like:` line be flagged if the dance redefines its figure lower down?** With `figure: b` / `like: neighbors swing` above the dance's own `figure: neighbors swing`, `b` is the usual swing, while a call of `neighbors swing` is the dance's. Nothing says so, and the dance can pass.
3. **Is it enough to ignore facing?** `tune: A 6` / `pass through along x3` passes, though dancers who kept going would have passed three couples. The ticket on counts asks for this.
4. **Should a definition be taken wholly on trust?** One of 64 beats with `from: anywhere` and `result: L2 R2 / R1 L1` passes as a whole dance.
5. **Should a figure's name be allowed to end like a count?** This adds to the open question in NOTES.md.
   - With a figure named `petronella x2`, Tab turns `pet x2` into `petronella x2 x2`, which is twice as long as that figure.
   - With figures named `spin` and `spin x2`, the calls `spin x2` and `spin (8) x2` are both "spin x2" on the card.
6. **Should invisible characters count in a name?** If `figure: neighbors swing` ends in a zero-width space, as text from a web page may, a call of `neighbors swing` is the usual figure, with no flag.
7. **Should Tab offer a move that can't be repeated?** It turns `ones lead x2` into `ones lead down and cast off x2`, which is then flagged.
8. **Should a rescue have a second place to go?** If unsaved/ can't be made, closing the window loses the text. So do the rare signals SIGUSR1 and SIGALRM, which end the editor with no rescue.
