# Notes

## Open questions about the spec
None.

## Rules that must always hold
1. An ornament lights only when exactly its colors reach it: none missing, and none extra.
2. However I set the pieces, even in a loop, the light is traced to its end and the game goes on.
3. The dog moves at most one square a turn, toward the nearest warmth, and never onto anything.
4. The move that I'm shown for the dog is the move that it makes.
5. The dog wakes when light hits its face, and only then, and I can't win while it's awake.
6. Every room can be won with the pieces that I'm given, and none without moving the dog.
7. If I keep following the hints, from any position, even a restored one, I win.
8. Leaving a room or quitting, and then coming back, changes nothing about the room, its undo or its
   mark of help, unless another game has played there.
9. No save, whatever is in it, gives a position that legal moves couldn't reach. A rotation
   that took a turn before there were corrections is still that turn.
10. A room's stars never fall and its best never rises, and play improves them only by a win that
    earned it. Par is what today's hints take, so it may rise, and kept stars still never fall.
11. A correction never adds a turn, and leaves only what that one turn could have left in the first
    place.
12. One undo after any number of corrections gives the room as it was before that turn.
13. While saving works, no game replaces a turn or a mark of help that it hasn't shown me.
14. While saving works, a helped attempt stays helped until a clearing, in every game.
15. The room on my screen never has fewer stars than its win, or its best, earns.

## Other rules that a player would notice
- A red patch is a free square whose light adds up to exactly red, so white, yellow and magenta
  don't draw the dog. Nearby is three steps' walk.
- The dog takes the step that's shown in the same turn as your move, whatever your move does to the
  light. So you can't put a piece on the square that it's about to step on.
- When the dog wakes, play stops until you undo or clear the room. The screen says so, in place of
  a hint.
- While the dog blocks the window, a message hides that warning only until my next key, even one
  that does nothing. Elsewhere such a key leaves the message up.
- Each of red, green and blue leaves a prism by its own side, whichever side it came in by. So a
  prism also splits mixtures, and can close a loop.
- Ornaments are glass, and don't stop light.
- A turn is the move and the dog's step together. The light is traced once, after both.
- The dog faces the way that it last stepped. Between equally near patches it goes straight on, or
  else left, right or back.
- The dog can't walk through furniture, ornaments or pieces, and doesn't feel warmth through them.
- The dog doesn't avoid a step that puts its face in the light, but the screen warns of one. The
  warning is of what waiting would do, and your move can still prevent that, or cause it.
- A room is won as soon as every ornament is lit, even if the dog was about to step into a beam.
- Putting a piece on another swaps them, in one turn. Clearing the room can be undone.
- A correction keeps the mark of help, even if the hint came after the put.
- A turn that a correction has made into a wait can't be corrected, so the next rotation is a turn.
- Rooms 1 to 4 always have a red filter. Later ones have only the pieces that the ornaments need.
- From room 10 on, rooms are as hard as 6, 7, 8 and 9 in turn. Any room can be played, won or not.
- The hints keep to one plan while you follow them. A new plan is a move that wins at once if there
  is one, and otherwise leads to the layout that the room was made from. It needn't be the quickest.
- A hint may be a correction of my last turn, and is then worded like any other put.
- A hint says to undo if it finds no way on, which may rarely be needless.
- A hint says that a piece is "for the ornaments" if it's in the room's layout and the plan leaves
  it there, and "to finish" if it wins. Any other is "to coax the dog", even a mere shield for it.
- The hints' plan is kept with the room, so they carry on where they left off. One from before
  there were corrections is dropped if it needs a rotation to take a turn that it no longer takes.
- `n`, `p` and `q` don't ask first.
- At 0 turns, `c` is a clearing that can be undone if it removes the mark of help, and otherwise
  does nothing. A win that undo brings back is described by the mark as it then stands.
- A game picks up what another has saved when it enters a room, opens the list or gets a key that
  plays. The position on its screen never changes by itself.
- Another game's turn that it then undid, or its hint in an attempt that's already helped, doesn't
  hold up my next key. A win or a woken dog is announced in place of "Another game has played here".
- While saving fails, only a turn, a correction, an undo or a clearing makes a position the later
  one. So `h` in a game that has fallen behind can't wipe out the other's turns.
- On a full disk, a game that has nothing to save may still see another's turns, and shows them.
- The room that I was last in is where any game last started, went, played or quit. A key that's
  refused, or only shows another game's play, doesn't count.
- A save that failed is tried again at each change, every second, and on quitting. Quitting waits
  for any other game that's in the middle of a save.
- Damage to the save is found at the start. But if it's intact and holds moves that a room doesn't
  allow, that's found on entering the room, and the game then names it and exits with 1.
- Damage that appears during play counts as a save that fails, so the file is left alone and play
  goes on under the warning. If it's still damaged when I quit, the game names it and exits with 1.
- In the list, `w` and `s` choose too, and `q` quits. Choosing, or a refusal, drops what was typed.
- Ctrl-H is Backspace on every page, so it closes the rules, which no other key with Ctrl does.
- While the window is smaller than 80×24, no key plays.
