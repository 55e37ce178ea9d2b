# Notes

## Open questions about the spec
SPEC.md is a short brief. These are the readings that were chosen, and the owner may want others.

- **What is a red patch, and what is nearby?** A patch is a free square whose light adds up to
  exactly red, so white, yellow and magenta don't draw the dog. Nearby is three steps' walk.
- **When does the dog move, if its move is always shown?** It takes the step that's shown in the
  same turn as your move, whatever your move does to the light. So you can't put a piece on the
  square that it's about to step on.
- **What follows when the dog wakes?** Play stops until you undo or start the room again.
- **What does a prism do with light that isn't white?** Each of red, green and blue leaves by its
  own side, whichever side it came in by. So a prism also splits mixtures, and can close a loop.
- **Do ornaments stop light?** No, they're glass. One sunbeam could otherwise light only three.
- **Does a useful hint have to be the quickest way?** No. The hints keep to their plan, so in 28 of
  the first 10,000 rooms (486 is one) they pass over a move that would win at once. Each hint could
  look for such a move first.
- **May a hint say to undo when the room can still be won?** Yes, if its search finds no way on, as
  after the first four moves of room 5595's solution, played without hints. With the dog asleep, it
  said to undo in 2 of 10,000 random positions. A wider search would make those hints slower.
- **Should `n`, `p` and `q` ask first?** They don't, so one slip loses a room's turns, though `c`
  can be undone. The game could ask, or remember the rooms that you've left.
- **Does it have to be playable without color?** Only a red beam has a mark of its own. For the
  others you'd have to read the line about the cursor's square. Beams could carry letters.

## Rules that must always hold
1. An ornament lights only when exactly its colors reach it: none missing, and none extra.
2. However I set the pieces, even in a loop, the light is traced to its end and the game goes on.
3. The dog moves at most one square a turn, toward the nearest warmth, and never onto anything.
4. The move that I'm shown for the dog is the move that it makes.
5. The dog wakes when light hits its face, and only then, and I can't win while it's awake.
6. Every room can be won with the pieces that I'm given, and none without moving the dog.
7. If I keep following the hints, from any position, I win.

## Other rules that a player would notice
- A turn is the move and the dog's step together. The light is traced once, after both.
- The dog faces the way that it last stepped. Between equally near patches it goes straight on, or
  else left, right or back.
- The dog can't walk through furniture, ornaments or pieces, and doesn't feel warmth through them.
- The dog doesn't avoid a step that puts its face in the light, but the screen warns of one. The
  warning is of what waiting would do, and your move can still prevent that, or cause it.
- A room is won as soon as every ornament is lit, even if the dog was about to step into a beam.
- Putting a piece on another swaps them, in one turn. Clearing the room can be undone.
- Rooms 1 to 4 always have a red filter. Later ones have only the pieces that the ornaments need.
- From room 10 on, rooms are as hard as 6, 7, 8 and 9 in turn. Any room can be played, won or not.
- The hints keep to one plan while you follow them. A new plan is a move that wins at once if there
  is one, and otherwise leads to the layout that the room was made from. A hint says to undo if the
  dog is awake or it finds no way on.
- A hint says that a piece is "for the ornaments" if it's in the room's layout and the plan leaves
  it there, and "to finish" if it wins. Any other is "to coax the dog", even a mere shield for it.
- Leaving a room forgets its turns.
- While the window is smaller than 80×24, no key plays.
