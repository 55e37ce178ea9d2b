// A room and its last turn, which together say whether a move is a new turn or a correction.
// This is today's rule, which the keys, the hints and the solver's search all play by.
import ./grid { Square }
import ./room { Move, Refusal, Room }

// A move, and the room that it was made in.
pub data Turn { from: Frozen<Room>, move: Move }

// The rooms are shared, since the solver keeps many scenes that lead on from one another.
pub type Scene { pub readonly room: Frozen<Room>, pub readonly last_turn: Turn? }
  claim if @last_turn is some(last) { last.from.leads_to(last.move, @room) }

pub fn Scene.new(take room: Room, take last_turn: Turn? = none) -> Scene {
  proved require if last_turn is some(last) { last.from.leads_to(last.move, room) }

  Scene { room: Frozen.of(room), last_turn }
}

// The same room, with nothing in it to correct.
pub fn Scene.without_last_turn(self) -> Scene { Scene { room: @room, last_turn: none } }

// Whether this move rotates the piece that the last turn put down.
pub fn Scene.is_correction(self, move: Move) -> Bool {
  @last_turn is some(last) and move.rotates(last.move)
}

// The turn that a move amounts to. A correction is the last turn, taken again in another way.
pub fn Scene.turn_for(self, move: Move) -> Turn {
  if @is_correction(move) and @last_turn is some(last) {
    is_as_it_stood = move is :put(square, piece) and last.from.tiles.at(square) == :piece(piece)
    Turn { from: last.from, move: if is_as_it_stood { :wait } else { move } }
  } else {
    Turn { from: @room, move }
  }
}

pub fn Scene.after(self, move: Move) -> Scene {
  claim terminates
  claim never panics except ["deep recursion"]
  claim succeeds == @room.allows(move)
  claim if fails Refusal(reason) { @room.is_true_reason(move, reason) }
  claim if succeeds {
    result.last_turn == @turn_for(move) and result.room.keeps_fixtures_of(@room)
  }

  // A correction rotates its piece, and moves neither the dog nor anything else.
  claim if succeeds {
    result.room.sleeper == if @is_correction(move) { @room.sleeper } else { @room.dog_after_turn() }
  }

  claim if succeeds {
    every square: Square {
      result.room.tiles.at(square) == @room.tile_after(move, square)
    }
  }

  if @room.refusal(move) is some(reason) { fail reason }
  turn = @turn_for(move)
  Scene(turn.from.after(turn.move), turn)
}

// Each of these moves is allowed in its turn, and the room is won after the last.
pub spec fn Scene.is_way_to_win(self, moves: [Move]) -> Bool {
  if moves.is_empty() { return @room.is_won() }
  @after(moves[0]) returns next and next.is_way_to_win(moves[1..])
}

// Returns the scene after all of these moves, or none if one is refused.
pub fn Scene.after_all(self, moves: [Move]) -> Scene? {
  claim (result is some(end) and end.room.is_won()) == @is_way_to_win(moves)
  claim if result is some(end) { end.room.keeps_fixtures_of(@room) }

  var current = self
  for at, move in moves {
    invariant current.is_way_to_win(moves[at..]) == @is_way_to_win(moves)

    current = current.after(move) catch _ { return none }
  }

  current
}

pub fn Scene.is_won_by(self, moves: [Move]) -> Bool {
  claim result == @is_way_to_win(moves)

  @after_all(moves) is some(end) and end.room.is_won()
}

pub proof fn dog_has_moved_in_every_win(start: Scene, moves: [Move], end: Scene) {
  require start.room.has_shut_in_ornament() and start.after_all(moves) == end and end.room.is_won()
  claim end.room.sleeper.square != start.room.sleeper.square

  if end.room.sleeper.square == start.room.sleeper.square {
    room.shut_in_ornament_prevents_win(end.room)
  }
}
