// One room in play, with the turns so far.
import ./puzzle { Puzzle }
import ./room { Move, Room }

pub type Game {
  pub readonly puzzle: Frozen<Puzzle>,
  pub readonly room: Room,
  // The room before each turn. They're shared, since the screen copies the game at every key.
  past: List<Frozen<Room>> = [],
}

pub fn Game.new(take puzzle: Puzzle) -> Game {
  Game { room: puzzle.start, puzzle: Frozen.of(puzzle) }
}

pub fn Game.turns(self) -> Size { @past.size }

pub fn Game.play(edit self, move: Move) {
  claim if succeeds { @room.sleeper == (old @room).dog_after_turn() }
  claim if fails { identical(self, old self) }

  next = @room.after(move)
  @past.push(Frozen.of(replace(edit @room, next)))
}

// Returns false if there's no turn to take back.
pub fn Game.undo(edit self) -> Bool {
  @room = @past.pop() else return false
  true
}

pub fn Game.restart(edit self) {
  @room = @puzzle.start
  @past.clear()
}
