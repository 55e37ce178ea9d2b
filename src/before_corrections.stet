// The rule from before there were corrections, by which every move takes a whole turn, even one
// that rotates the piece just put down. No key or hint plays by it, and today's is in scene.stet.
// It stays for two things:
// - A save from then may hold a plan that only wins by this rule, and that isn't damage.
// - The pars that players know come from pruning each room's solution by this rule first.
import ./room { Move, Room }
import ./scene { Scene }

pub fn after(start: Scene, move: Move) -> Scene { start.without_last_turn().after(move) }

// Returns the room after a whole turn for each of these moves, or none if one is refused.
fn after_all(start: Room, moves: [Move]) -> Room? {
  claim if result is some(end) { end.keeps_fixtures_of(start) }

  var current = start
  for move in moves {
    current = current.after(move) catch _ { return none }
  }

  current
}

pub fn is_won_by(start: Room, moves: [Move]) -> Bool {
  after_all(start, moves) is some(end) and end.is_won()
}
