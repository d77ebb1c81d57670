# Notes

## Open questions about the spec
- **Where is "the required place"?** We take it to be one progression in a longways set: the two couples have changed ends, and everyone is on the side where they began. A set starts improper or proper. Becket dances and double progressions involve a third couple, so they can't be written.
- **Does it matter which way a dancer faces?** The spec speaks only of positions, so facing and hands aren't followed.
- **May a figure run over the end of a phrase?** The spec's conditions for passing don't mention it, so it's marked, and the dance still passes.

## Rules that must always hold
1. A dance passes only if its beats exactly fill the tune, everyone ends in the required place and no line is flagged. A dance that does all that passes.
2. A figure that starts from the wrong positions is flagged at that line, and one that starts from the right ones isn't.
3. The floor shows each of the four dancers once, where the calls so far have put them.
4. A suggested ending uses exactly the beats that are left, can be danced from where everyone stands, and leaves them in the required place.
5. A completion is always a move that can begin from there.
6. A card never passes off a broken dance as a good one.
7. My writing isn't lost or overwritten unless I say so.

## Other rules
