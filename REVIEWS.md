# Reviews

## 2027-01-08, at f00b2ba
One small bug was found. There was none in the light, the dog, corrections or the hints' moves.

### Bug: with two games open, a helped attempt can lose its mark and earn three stars
**Input.** Start with nothing saved.
1. In game A, started with `--room 2`, press `3` and Enter, for a red filter on C8.
2. Start game B. It shows the same room, at 1 turn.
3. In A, press `z`, `u` and `q`. The saved position and its undo are again just what B has.
4. In B, press `h`. It says "Helped", and "Hint: let the dog take its step. Press z."
5. In B, press `n` and `p`.
6. Wait, lift C8, and put a \ mirror on C6 and a prism pointing west on A6.

**The right answer.** After step 5 the room is still helped, and the win earns one star and no best.
Rule 8 in NOTES.md says that leaving a room and coming back doesn't change its mark of help.
README.md says that only `c` removes the mark, and that every hint is kept with two games open.
NOTES.md says that a hint can't wipe out another game's turns, but here there are none to wipe out,
and the hint is the last thing that either game did in the room.

**What it did.** After step 5 the room is at 1 turn, and "Helped" is gone. The win earns three stars
and best 5, which the room keeps. The mark is also lost at 0 turns, and by quitting and starting
again. It's kept if A quits without `z` and `u`.

### For the owner to decide
Each of these was seen, and none is counted as a bug.
- **One key in a forgotten window replaces a whole attempt.** Open two games on room 2, take five
  turns in one and quit it, and press `z` in the other. The room is now at 1 turn, and undo can't
  reach the five. That's README.md's rule, but nothing warns of it.
- **A turn in one game removes the other's mark.** With both on room 2, press `h` in one and then
  `z` in the other. The room is kept as unhelped, even if the second game opened the list between.
- **One damaged bit costs every room and star.** There's no second copy, and the only advice is to
  start afresh. If the damage appears during play, the game still holds everything, but only warns
  that nothing is being saved. It names the damage on quitting, when that copy is lost too.
- **A save that's a link to another folder is refused.** The game exits with 1, after a long message
  about package.stet, and loses nothing. A link in place of the sunbeams folder works.
- **Backspace lifts nothing if the terminal sends it as Ctrl-H.** It works when sent as DEL.
- **After a restart, Enter on the prism just put down swaps in a mirror,** and takes a turn, since
  the first piece is chosen again. Choosing the prism first makes it a correction.

### What was tried
- The built game at 80×24: the ticket's six cases, a correction after undoing a win or a clearing,
  odd numbers in the list, the largest room number, a shrinking window, odd keys and a paste.
- 400 random keys in each of rooms 1 to 12, and 3,000 turns in room 2. Each room came back the same
  after its terminal was closed.
- Saves that were empty, cut in half, doubled, linked, or removed, moved or damaged during play, and
  odd values of XDG_STATE_HOME and HOME. Four games took 100 turns each at once, and lost none.
- A save written by the build from before corrections, midway through room 413's old hints. It
  opened, and its hints won.
- Rooms 10,001 to 50,000, against that build. All have the same window, dog and ornaments, and 106
  have other hints. No solution has a correction to inflate its par. The slowest took 1.8 s to make,
  on a busy machine.
- Following the hints from 23,620 positions in rooms 1 to 999, reached by random puts, corrections,
  lifts and undos. Each was restored exactly and then won, no hint took over a second, and each
  piece did what its hint said. Only two positions had a hint that said to undo, once each.
