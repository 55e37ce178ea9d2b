# Reviews

## 2027-01-08, at f00b2ba
One small bug was found. There was none in the light, the dog, corrections or the hints' moves.

### Bug: with two games open, a helped attempt can lose its mark and earn three stars
**Input.** Start with nothing saved.
1. In game A, started with `--room 2`, press `3` and Enter, for a red filter on C8.
2. Start game B. It shows the same room, at 1 turn.
3. In A, press `z`, `u` and `q`. The saved position and its undo are again just what B has.
4. In B, press `h`. It says "Helped", and "Hint: let the dog take its step. Press z."
5. In B, press `n` and `p`.
6. Wait, lift C8, and put a \ mirror on C6 and a prism pointing west on A6.

**The right answer.** After step 5 the room is still helped, and the win earns one star and no best.
Rule 8 in NOTES.md says that leaving a room and coming back doesn't change its mark of help.
README.md says that only `c` removes the mark, and that every hint is kept with two games open.
NOTES.md says that a hint can't wipe out another game's turns, but here there are none to wipe out,
and the hint is the last thing that either game did in the room.

**What it did.** After step 5 the room is at 1 turn, and "Helped" is gone. The win earns three stars
and best 5, which the room keeps. The mark is also lost at 0 turns, and by quitting and starting
again. It's kept if A quits without `z` and `u`.

### For the owner to decide
Each of these was seen, and none is counted as a bug.
- **One key in a forgotten window replaces a whole attempt.** Open two games on room 2, take five
  turns in one and quit it, and press `z` in the other. The room is now at 1 turn, and undo can't
  reach the five. That's README.md's rule, but nothing warns of it.
- **A turn in one game removes the other's mark.** With both on room 2, press `h` in one and then
  `z` in the other. The room is kept as unhelped, even if the second game opened the list between.
- **One damaged bit costs every room and star.** There's no second copy, and the only advice is to
  start afresh. If the damage appears during play, the game still holds everything, but only warns
  that nothing is being saved. It names the damage on quitting, when that copy is lost too.
- **A save that's a link to another folder is refused.** The game exits with 1, after a long message
  about package.stet, and loses nothing. A link in place of the sunbeams folder works.
- **Backspace lifts nothing if the terminal sends it as Ctrl-H.** It works when sent as DEL.
- **After a restart, Enter on the prism just put down swaps in a mirror,** and takes a turn, since
  the first piece is chosen again. Choosing the prism first makes it a correction.

### What was tried
- The built game at 80×24: the ticket's six cases, a correction after undoing a win or a clearing,
  odd numbers in the list, the largest room number, a shrinking window, odd keys and a paste.
- 400 random keys in each of rooms 1 to 12, and 3,000 turns in room 2. Each room came back the same
  after its terminal was closed.
- Saves that were empty, cut in half, doubled, linked, or removed, moved or damaged during play, and
  odd values of XDG_STATE_HOME and HOME. Four games took 100 turns each at once, and lost none.
- A save written by the build from before corrections, midway through room 413's old hints. It
  opened, and its hints won.
- Rooms 10,001 to 50,000, against that build. All have the same window, dog and ornaments, and 106
  have other hints. No solution has a correction to inflate its par. The slowest took 1.8 s to make,
  on a busy machine.
- Following the hints from 23,620 positions in rooms 1 to 999, reached by random puts, corrections,
  lifts and undos. Each was restored exactly and then won, no hint took over a second, and each
  piece did what its hint said. Only two positions had a hint that said to undo, once each.

## 2027-01-08, a second look, at d64bf10
One more small bug was found, which needs a save from before corrections. The code hasn't changed
since the review above, so its bug is still open.

### Bug: an old win is said to have earned three stars, while the room keeps two
**Input.** Start with nothing saved.
1. In the build from before corrections (d81a387), start with `--room 413`. Its par is 11 there.
2. Wait. Put a prism pointing north on F6, wait twice, and lift F6. Put a prism pointing north on
   F5, and then one pointing south on F5. Put \ mirrors on F8 and K5, a / on D5, a \ on A7 and a /
   on K7. That wins in 12 turns, and earns two stars. Quit.
3. Start today's build on that save, and look at the room and the list.
4. Press `c` and `u`.

**The right answer.** The win's stars and the room's agree. README.md says that a room keeps its
most stars, so it can't have fewer than its win earned. Either the win earned two, as NOTES.md's
"kept stars are as they were" suggests, or it's now within par and the room has three.

**What it did.** At step 3 the line under the board says "This win earned 3 stars", and the panel
says "★★☆  Par 12  Best 12". The list has two stars, and a total of 2. Leaving the room or starting
again changes none of that. Step 4 then raises the room to three stars, with no turn played. Only
room 413 was tried, but NOTES.md counts 15 of the first 10,000 whose par rose.

### For the owner to decide
Each of these was seen, and none is counted as a bug.
- **The dog can lie down where the room can't be won, and nothing says so.** In room 2, put a red
  filter on C5 and a prism pointing north on C7, lift C5, put a / mirror on C6, and lift C7. Put a
  prism pointing west on D6 and a red filter on C7, and wait twice. The dog is on C8, in front of
  the window, so no light can ever draw it away. The panel only says "Next: stays put". Asking `h`
  marks the attempt as helped, and says to take back one turn, without saying why or how many more.
  After ten more waits, it says that 12 times in a row.
- **The list takes some numbers that `--room` refuses,** by dropping a key. `.5` goes to room 5,
  `1e3` to room 13, and `1 5` to room 15. The prompt does show what was kept.
- **Alt-C clears the room, and Alt-Q quits,** since each is read as Esc and a letter. Undo takes
  the clearing back.

### What was tried
- The built game against a separate model, written for this review, in 902 visits to rooms 1 to 30
  and to random numbers of up to 63 bits. Play favored moves that draw the dog, and had 2,963
  corrections and 1,159 restarts. All 155,068 screens agreed on each beam and its color, the dog,
  its next step and its warning, the ornaments, tray, turns, mark of help, stars and best.
- In those visits, the hints took exactly par from the start, and won from all 2,706 other
  positions. None took over 50 ms. From 22 positions they began by undoing, up to 22 times. The dog
  was most often in front of the window, and a random search found no way on from any of them.
- 150 kills during a run of turns, and SIGTERM, SIGINT and SIGQUIT. No turn that had been shown was
  lost, and the next save left no stray file.
- A limit on file size that cut saves short and was then lifted, and an older save put back during
  play. Nothing was lost. A folder in the save's place is refused, and a link to a missing file
  beside it works, as does a path that isn't UTF-8. A named pipe there hangs the start.
- Ctrl-Z and `fg`, piped input and output, windows up to 1000×300, and 300 presses of `n`.
  Room 8 on terminals with 16 colors or none, where only furniture loses its texture. Keypad,
  rxvt, console and mouse sequences, bad UTF-8, and keys that arrive after `q` or Ctrl-C.
