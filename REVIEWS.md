# Reviews

## 2027-01-09, at 345eaf5
One small bug. No lost writing, panic or wrong pass turned up, beyond the gaps that are listed for the owner.

### What I tried
- `--print` on 4,000 random dances, against a model written apart from the program: the same verdict, flagged lines, final places and rows. They had counts, lengths, `like:` figures, both formations, capitals, odd spaces and CR LF.
- By hand: wrong counts, names that end like a count, control characters, long phrase names, an empty file, one that isn't UTF-8, a card piped back in, and a full output.
- The editor in a terminal: Tab, undo, endings for 2 and for 3,996 beats, and a long card. Then 60 runs of 400 random keys, pastes and resizes.
- Saving through links, into a missing folder, under odd and very long names, and onto a pipe that had replaced the file.
- Closing the window, SIGTERM, SIGHUP, SIGINT and SIGQUIT, and ending a suspended editor. Each rescued the text.

### Bugs
**1. A dance that's pasted with a byte-order mark fails in the editor, passes in `--print`, and never counts as saved.** This is minor, and loses nothing.
- Input: open an empty file, and paste `tune: A 8` and `neighbors swing` on two lines, with U+FEFF before the first. That's the whole text of a file from an editor that writes the mark. Press Ctrl-S, Ctrl-P, Esc and Ctrl-Q, and run `--print` on the file.
- Right answer: the editor and `--print` give one verdict on one text, and quitting straight after a save doesn't ask. README.md says that quitting doesn't ask needlessly, and that a byte-order mark makes no difference.
- What it did: it flagged line 1, which looks right on the screen, with "the settings are title:, by:, formation: and tune:". The verdict was "56 beats short", and the card was a DRAFT. It said "Saved" while the title still said "(not saved)", and Ctrl-Q asked "Save your changes?". `--print` passed that file, and exited with 0.

### For the owner to decide
I saw each of these. Most are known gaps that README.md or NOTES.md names. Those that could hurt most come first.
1. **Should two dances share one card?** Saving the card of `y/reel.dance` replaces that of `x/reel.dance`. The box says "any earlier" card whether or not there is one, and Enter is enough.
2. **Should a `like:` line be flagged if the dance redefines its figure lower down?** With `figure: b` / `like: neighbors swing` above the dance's own `figure: neighbors swing`, `b` is the usual swing, while a call of `neighbors swing` is the dance's. Nothing says so, and the dance can pass.
3. **Is it enough to ignore facing?** `tune: A 6` / `pass through along x3` passes, though dancers who kept going would have passed three couples. The ticket on counts asks for this.
4. **Should a definition be taken wholly on trust?** One of 64 beats with `from: anywhere` and `result: L2 R2 / R1 L1` passes as a whole dance.
5. **Should a figure's name be allowed to end like a count?** This adds to the open question in NOTES.md.
   - With a figure named `petronella x2`, Tab turns `pet x2` into `petronella x2 x2`, which is twice as long as that figure.
   - With figures named `spin` and `spin x2`, the calls `spin x2` and `spin (8) x2` are both "spin x2" on the card.
6. **Should invisible characters count in a name?** If `figure: neighbors swing` ends in a zero-width space, as text from a web page may, a call of `neighbors swing` is the usual figure, with no flag.
7. **Should Tab offer a move that can't be repeated?** It turns `ones lead x2` into `ones lead down and cast off x2`, which is then flagged.
8. **Should a rescue have a second place to go?** If unsaved/ can't be made, closing the window loses the text. So do the rare signals SIGUSR1 and SIGALRM, which end the editor with no rescue.

## 2027-01-09, again, at 27abdbf
Two bugs: one loses unsaved text but is hard to meet, and one is common but only untidy. No wrong verdict or panic turned up. The code hasn't changed since the review above, so its bug and its questions still stand.

### What I tried
I looked where the review above didn't.
- 120 random figure files of `from:` and `result:` lines, with odd names, and a dance for each, in the editor. The floor, the margin's beats and whether Ctrl-E offers an ending all agreed with a separate model. Each of the 29 endings that I took passed `--print`, and came out with one undo. No move that Tab wrote was flagged.
- 60 runs of 120 editing keys and pastes, against a model of the text, and then undoing and redoing all of them.
- Control characters in an opened file and in a paste, a paste of 300,000 lines, and lines wider than the screen.
- Saving after the dance's folder was renamed, made again or turned into a link, and after its file was emptied, turned into a link or a folder, or its link was pointed elsewhere. The same sort of thing for cards/ and unsaved/, and a card that's a link to the dance.
- Two signals at once, Ctrl-C held down, and closing the window under a shell or in the middle of a paste. Each rescued the text.
- Ctrl-E with 100 to 2,000 figures, and stopping the editor while it's busy.

Neither review tried a file that can't be written for lack of permission.

### Bugs
**1. Unsaved text is lost if the editor is stopped while it's held up for more than about five seconds.** I saw it in two ways, and both are rare.
- Input, with a long search: make a figure file with `left hand star` and 1,000 more figures, `my own move 0` to `my own move 999`. Give each of those `beats: 8, 2, 4, 6, 12, 16`, `from: anywhere` and `result: swap along`. Begin a new dance with `--figures`, type `left hand star`, and press Ctrl-E, which takes 11 seconds. Half a second in, close the window, or send SIGTERM.
- Input, with a frozen terminal and the standard figures: begin a new dance, and have the terminal stop reading the editor's output. Type 20 lines of `# a note`, and send SIGTERM.
- Right answer: the text is in unsaved/. NOTES.md's rule 9 says that the dance is in its file or is rescued when the editor ends, and README.md names only a power cut and `kill -9` as exceptions.
- What it did: it ended by the signal, after about 6 seconds in the first case and 12 in the second, with nothing in unsaved/.
- It did rescue the text when the search took 5.5 seconds or less, when only 10 lines were typed into the frozen terminal, and when that terminal was closed instead. With 300 figures of two lengths, the search takes half a second.

**2. A line that's too long for the screen runs into its margin, and garbles the beats or the line's number.** This only affects the caret's line, and the verdict and the card are right.
- Input: at 80 by 24, type `robins allemande 1 1/2 # by the right hand, and look for your partner` as the first line. Or open a dance whose only line is `title: The Baby Rose of Pinewoods Camp, second version`, with no line break after it.
- Right answer: the margin keeps `1-8` and the space after it, and the text scrolls beside it. The margin is where a user reads a call's beats (NOTES.md's rule 14).
- What it did: from the 33rd character on, the text was drawn over the blank end of the margin. As I typed, the beats read `1-81 1/2 # by`, `1-81/2 # by` and `1-82 # by`. The title's row read `1aby Rose of Pinewoods Camp`.

### For the owner to decide
1. **Should the editor keep a copy as you write?** As README.md says, `kill -9` loses all that's unsaved, and I saw that it does. Bug 1 and question 8 above are losses of the same kind.
2. **Should a save keep a hard link?** If a dance's file has two names, a save changes only the one that was opened. The other keeps the old dance, and nothing says so.
3. **Should a flag quote the whole of a long line?** With the caret on a pasted paragraph of 1,150 characters and no `#`, "there's no figure called" takes 14 of the 24 rows. The list of moves is gone, and five lines of the dance are left, until the `#` is added.
