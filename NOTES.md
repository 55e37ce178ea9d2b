# Notes

## Open questions about the spec
None.

## Rules that must always hold
1. An ornament lights only when exactly its colors reach it: none missing, and none extra.
2. However I set the pieces, even in a loop, the light is traced to its end and the game goes on.
3. The dog makes the move that I'm shown: at most one square a turn, toward the nearest warmth, and
   never onto anything.
4. The dog wakes when light hits its face, and only then, and I can't win while it's awake.
5. Every room can be won with the pieces that I'm given, and none without moving the dog.
6. If I keep following the hints, from any position, even a restored one, I win.
7. Leaving a room or quitting, and then coming back, changes nothing about the room, its undo or its
   mark of help, unless another game has played there.
8. No save, whatever is in it, gives a position that legal moves couldn't reach. In a save from
   before there were corrections, a rotation that took a turn counts as that turn.
9. A room's stars never fall and its best never rises, even if its par changes, and play improves
   them only by a win that earned it. The room on my screen has at least the stars that its win, or
   its best, earns by today's par.
10. A correction adds no turn, and leaves only what that one turn could have left in the first
    place. One undo takes back the turn with all its corrections.
11. While saving works, no game replaces a turn or a mark of help that it hasn't shown me, and a
    helped attempt stays helped in every game until a clearing.

## Other rules that a player would notice
**Light and the dog**
- A red patch is a free square whose light adds up to exactly red, so white, yellow and magenta
  don't draw the dog.
- Each of red, green and blue leaves a prism by its own side, whichever side it came in by. So a
  prism also splits mixtures, and can close a loop.
- The dog faces the way that it last stepped. It doesn't feel warmth through furniture, ornaments
  or pieces.
- The dog doesn't avoid a step that puts its face in the light, but the screen warns of one. The
  warning is of what waiting would do, and your move can still prevent that, or cause it.

**Turns and rooms**
- A turn is the move and the dog's step together, and the light is traced once, after both. A room
  is won as soon as every ornament is lit, even if the dog was about to step into a beam.
- Putting a piece on another swaps them, in one turn.
- A turn that a correction has made into a wait can't be corrected, so the next rotation is a turn.
- At 0 turns, `c` is a clearing that can be undone if it removes the mark of help, and otherwise
  does nothing. A win that undo brings back is described by the mark as it then stands.
- Rooms 1 to 4 always have a red filter. Later ones have only the pieces that the ornaments need.
- From room 10 on, rooms are as hard as 6, 7, 8 and 9 in turn. Any room can be played, won or not.

**Hints**
- The hints keep to one plan while you follow them. A new plan that doesn't win at once leads to
  the layout that the room was made from.
- A saved plan from before there were corrections is dropped if it needs a rotation to take a turn.
- A hint may be a correction of my last turn, and is then worded like any other put.
- A hint says that a piece is "for the ornaments" if it's in the room's layout and the plan leaves
  it there, and "to finish" if it wins. Any other is "to coax the dog", even a mere shield for it.

**Keys and messages**
- A win or a woken dog is announced in place of a hint, or of any other message.
- A key that does nothing leaves a message up, unless that hides the warning of a blocked window.
- In the list, `w` and `s` choose too, and `q` quits. Choosing, or a refusal, drops what was typed.
- Ctrl-H is Backspace on every page, so it closes the rules, which no other key with Ctrl does.
- While the terminal is smaller than 80×24, no key plays.

**Saving**
- A game picks up what another has saved when it enters a room, opens the list or gets a key that
  plays. The position on its screen never changes by itself.
- Another game's turn that it then undid, or its hint in an attempt that's already helped, doesn't
  hold up my next key.
- The room that I was last in is where any game last started, went, played or quit. A key that's
  refused, or only shows another game's play, doesn't count.
- While saving fails, only a turn, a correction, an undo or a clearing makes a position the later
  one. So `h` in a game that has fallen behind can't wipe out the other's turns.
- On a full disk, a game that has nothing to save may still see another's turns, and shows them.
- A save that failed is tried again at each change, every second, and on quitting. Quitting waits
  for any other game that's in the middle of a save.
- A save that's intact, but holds moves that a room doesn't allow, is found to be damaged only on
  entering that room, or at a key that plays there.
- Other damage that appears during play counts as a save that fails, so the file is left alone and
  play goes on. If it's still damaged when I quit, the game names it and exits with 1.
