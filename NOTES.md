# Notes

## Rules that must always hold
1. A dance passes only if its beats exactly fill the tune, everyone ends in the required place and no line is flagged. A dance that does all that passes.
2. A figure that starts from the wrong positions is flagged at that line, and one that starts from the right ones isn't.
3. The floor shows each of the four dancers once, where the calls so far have put them.
4. A suggested ending uses exactly the beats that are left, can be danced from where everyone stands, and leaves them in the required place.
5. A move that's listed or completed can be danced from there, as many times as its count says.
6. A card never passes off a broken dance as a good one.
7. My writing isn't lost or overwritten unless I say so. When the editor ends, the dance on the screen is in its file or is rescued, unless I chose to discard it. That goes for a closed window or SIGTERM too, whatever the editor is busy with. README.md's list of what can still lose text is the limit of this rule.
8. No key that I use in writing a dance can answer a question that discards or overwrites a dance.
9. A phrase in a `tune:` line has the count that I wrote, or the line is flagged.
10. A call of a name that my dance defines is danced as I defined it, or is flagged. It never falls back on another figure of that name. A dance that defines no figure is judged by the usual figures alone.
11. A figure made with `like:` starts and ends exactly as its figures would, danced in turn.
12. A call with a count takes that many times the beats of one, in the margin, in the verdict and on the card. The card shows that count on every call that it lists.
13. A dance gets the same verdict in the editor and from `--print`, with or without the invisible characters that README.md lists.

## Other rules

**Reading a dance**
- A flagged line moves nobody, so that the lines below it can still be checked. A call is flagged if any of its times starts from the wrong places, and still uses the beats of all its times.
- A count is one digit, so `x02` is flagged. A last word of an x and no other letter is taken for a count, and its flag comes before any other on that line.
- A figure named `spin x2` is that figure, danced once. `spin (4) x2` is `spin` twice, and Tab writes it so.
- Capitals and spacing in a figure's name don't matter, and any of Unicode's spaces counts as a space.
- The names of figures and phrases are shown without their invisible characters, and Tab replaces any in what it completes. A title, an author or a note that has nothing else counts as empty.
- A figure or a phrase has 1 to 999 beats, though a call with a count may take more. A figure whose `like:` lines add up to more needs a `beats:` line, and is flagged at `figure:` without one.
- A phrase's name is one word, and can't begin with a digit.
- In `title:` and `by:`, a # is part of the text, and doesn't begin a note.
- A setting applies to the whole dance wherever it stands, and a second one of the same kind is flagged and has no effect.

**Figures**
- A figure file with any mistake is refused, with the line's number.
- A faulty figure gets one flag, at its first mistake. If `like:` is mixed with `from:` or `result:`, the mistake is the first `like:` line.
- The first figure of a name in a dance is the one that counts, even if it's faulty.
- A name ends at a parenthesis, as it does in a call. So `figure: partners swing (12)` is a faulty `partners swing`, and calls of that are flagged.

**Tab and endings**
- Tab writes no move on a blank line in the middle of a definition, since that would cut the figure in two.
- Completions that would run past the phrase are dimmed, and listed last unless typed in full.
- With a count typed, a move is dimmed, and tried on the floor, with the count. Tab writes the x small, and leaves the caret after the count. One that isn't allowed, such as `x10`, is matched like any other word.
- An ending goes below the last line, wherever the caret is. At most eight are shown, and those that keep to the phrases and repeat little come first. A call with a count weighs as that many repeats.

**The card**
- A note on a line of its own goes at the foot of the card even from inside a definition. One on a `beats:`, `from:`, `result:` or `like:` line isn't on the card.
- A call in a length that its figure doesn't have isn't among the card's calls, and doesn't put the figure in "Figures of this dance". One that starts from the wrong places does.
- A saved card takes the place of any earlier one, so dances with the same file name in different folders share a card. The box names the card that it replaces, and Enter is enough to replace it.

**Saving and quitting**
- A dance is saved as UTF-8 with LF line endings, and opening one drops any byte-order marks at its start. Neither those marks nor line endings make a difference to whether it counts as saved.
- A new dance that was neither changed nor saved quits at once, whatever has turned up under its name.
- A save puts back a missing file, and asks before it replaces one that something else has changed. That goes for a save from the quit box too. Ctrl-D leaves the file as it is, and rescues nothing.
- The spare copy is unsaved/NAME.N, with the first number that's free. If something else removes or changes it, the editor leaves that alone and starts another. The folder stays, even if it's empty.

**Keys**
- Ctrl-D and Ctrl-O do nothing outside their boxes. Letters, Enter, Tab, pasted text and Ctrl-Q answer neither question, and don't reach the dance.
- In any dialog, Ctrl-C stops the editor without a question, and a rescue then leaves the dance's own file alone. Ctrl-Z there suspends the program, as it does in a shell, and undoes nothing.
- In the dance's text, Ctrl-H is Backspace and Ctrl-J is Enter, as some terminals send them.
