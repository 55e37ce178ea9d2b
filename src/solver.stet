// Finds the moves that win a room, given a layout that lights it once the dog is out of the way.
// It tries to build that layout, and if the dog prevents that, to lure the dog somewhere else
// first.
import ./before_corrections
import ./dog { Dog }
import ./floor { Kind, Piece, Placement }
import ./grid
import ./lures { Reach }
import ./room { Move, Room }
import ./scene { Scene }

// These bound the search, so that a hint comes at once.
const max_lures = 3
const max_waits = 6

type Rule = today | before_corrections

// Some moves, and the scene that they lead to. Only `pruned` plays any by the old rule.
type Attempt { scene: Scene, moves: List<Move> = [], rule: Rule = :today }

// Returns none if the search finds nothing, which doesn't show that there's no way.
pub fn solve(start: Scene, goal: [Placement], reach: Reach = :around_pieces) -> List<Move>? {
  claim terminates
  claim if result is some(moves) { start.is_way_to_win(moves) }

  moves = pruned(start, try search(start, goal, reach))
  if not start.is_won_by(moves) { panic("the search only plays moves that the rules allow") }
  moves
}

// A solution's length is its room's par, and the pars that players know depend on trying the old
// rule first. Counting each rotation as a turn can open a way to fewer moves, so room 2113's par is
// 14, and would be 17 by today's rule alone.
fn pruned(start: Scene, found: [Move]) -> List<Move> {
  by_old_rule = Attempt { scene: start, rule: :before_corrections }.without_needless_moves(found)

  // With no correction among them, the moves do the same by either rule. With one, the dog would
  // miss a step today.
  if not has_correction(start, by_old_rule) { return by_old_rule }
  Attempt { scene: start }.without_needless_moves(found)
}

fn has_correction(start: Scene, moves: [Move]) -> Bool {
  for at, move in moves {
    previous = if at == 0 { start.last_turn?.move } else { moves[at - 1] }
    if previous is some(last) and move.rotates(last) { return true }
  }

  false
}

// Returns a move that wins at once. A player who has nearly won in a way of their own shouldn't be
// told to take it all apart.
pub fn winning_move(start: Scene) -> Move? {
  claim if result is some(move) { start.is_way_to_win([move]) }
  claim if result is none {
    every move: Move { not start.is_way_to_win([move]) }
  }

  for move in moves_to_try(start.room) {
    if start.is_won_by([move]) { return move }
  }

  none
}

fn moves_to_try(room: Room) -> List<Move> {
  claim every move: Move {
    if room.allows(move) { result.has(move) }
  }

  pieces = pieces_of(room.all_pieces())
  var moves: List<Move> = [:wait]
  for at, square in grid.all_squares {
    invariant moves.has(:wait)
    invariant every done in grid.all_squares[..at] {
      moves.has(:lift(done)) and every piece in pieces { moves.has(:put(done, piece)) }
    }

    moves.push(:lift(square))
    moves.append(pieces.map(piece => Move.put(square, piece)))
  }

  proof grid.lists_every_square()
  prove every square: grid.Square {
    moves.has(:lift(square)) and every piece in pieces { moves.has(:put(square, piece)) }
  }

  prove every move: Move {
    if move is :put(_, piece) and room.allows(move) { pieces.has(piece) }
  }

  moves
}

fn pieces_of(kinds: [Kind]) -> List<Piece> {
  claim every piece: Piece {
    if kinds.has(piece.kind()) { result.has(piece) }
  }

  var pieces = List<Piece>()
  for at, kind in kinds {
    if not kinds[..at].has(kind) { pieces.append(kind.pieces()) }
  }

  pieces
}

fn search(start: Scene, goal: [Placement], reach: Reach) -> List<Move>? {
  var attempts: List<Attempt> = [Attempt { scene: start }], tried = Set.of([start.room.sleeper])
  for lure_count in 0..=max_lures {
    wins =
      attempts.filter_map(attempt => attempt.arranged(goal)).filter(end => end.scene.room.is_won())
    if wins.min_by(win => win.moves.size) is some(best) { return best.moves }
    if lure_count < max_lures { attempts = lured_elsewhere(attempts, reach, edit tried) }
  }

  none
}

// Returns the shortest way, by one more lure, to each place where the dog hasn't yet lain.
fn lured_elsewhere(attempts: [Attempt], reach: Reach, edit tried: Set<Dog>) -> List<Attempt> {
  var shortest = Map<Dog, Attempt>()
  for attempt in attempts {
    // The pieces that are on the floor may be a lure already.
    for lure in [attempt.scene.room.tiles.layout()] + lures.find(attempt.scene.room, reach) {
      lured = attempt.arranged(lure) else continue
      sleeper = lured.scene.room.sleeper
      if tried.has(sleeper) { continue }
      if shortest.get(sleeper) is some(best) and best.moves.size <= lured.moves.size { continue }
      shortest[sleeper] = lured
    }
  }

  tried.extend(shortest.keys())
  shortest.values()
}

// Builds a layout and lets the dog settle, or stops early at a win. Returns none if it can't do
// that with the dog asleep.
fn Attempt.arranged(self, layout: [Placement]) -> Attempt? {
  var current = copy self, waits = 0

  // Each turn makes one of the changes or waits, and one more round finds nothing left to do.
  for _ in 0..=changes_toward(@scene.room, layout).size + max_waits {
    if current.scene.room.is_won() { return current }
    changes = changes_toward(current.scene.room, layout)
    if current.after_gentlest(changes) is some(next) {
      current = next
    } else if current.scene.room.next_step is none {
      return if changes.is_empty() { current } else { none }
    } else {
      // A dog can pace for ever, when its own shadow moves the warmth.
      if waits == max_waits { return none }
      waits += 1
      current = try current.after(:wait)
    }
  }

  none
}

// The pieces that are in the light's way come off first, and the other spare ones last.
fn changes_toward(room: Room, layout: [Placement]) -> List<Move> {
  var first = List<Move>(), last = List<Move>()
  for placed in room.tiles.layout() {
    if layout.any(wanted => wanted.square == placed.square) { continue }
    edit lifts = if room.beams.color_at(placed.square) == :dark { last } else { first }
    lifts.push(:lift(placed.square))
  }

  for wanted in layout {
    if room.tiles.at(wanted.square) != :piece(wanted.piece) {
      first.push(:put(wanted.square, wanted.piece))
    }
  }

  first + last
}

// Plays the first of these moves that leaves the dog still, or else the first that leaves it
// asleep.
fn Attempt.after_gentlest(self, moves: [Move]) -> Attempt? {
  var stirring: Attempt? = none
  for move in moves {
    next = @after(move) else continue
    if next.scene.room.next_step is none { return next }
    if stirring is none { stirring = next }
  }

  stirring
}

fn Attempt.after(self, move: Move) -> Attempt? {
  next = match @rule {
    :today => @scene.after(move)
    :before_corrections => before_corrections.after(@scene, move)
  } catch _ {
    return none
  }

  if next.room.is_dog_awake() { return none }
  Attempt { scene: next, moves: (copy @moves) + [move], rule: @rule }
}

// A wait is less to ask of the player than a lift, and a lift less than a put.
fn effort(moves: [Move]) -> Int {
  moves.sum(move => match move {
    :wait => 1
    :lift(_) => 2
    :put(_, _) => 3
  })
}

// Drops moves until none can be spared, so that a hint never asks for busywork.
fn Attempt.without_needless_moves(self, found: [Move]) -> List<Move> {
  var moves = copy found
  while @easier_win(moves) is some(easier) {
    decreases effort(moves)

    moves = easier
  }

  moves
}

fn Attempt.easier_win(self, moves: [Move]) -> List<Move>? {
  claim if result is some(easier) { effort(easier) < effort(moves) }

  for waits_if_stuck in [false, true] {
    for at, move in moves {
      for instead in stand_ins(move) {
        changed = (copy moves[..at]) + instead + moves[at + 1..]
        replay = @replayed(changed, waits_if_stuck)
        if replay.scene.room.is_won() and effort(replay.moves) < effort(moves) {
          return replay.moves
        }
      }
    }
  }

  none
}

// What might do as well as this move, if it only passes the time or clears a square.
fn stand_ins(move: Move) -> List<List<Move>> {
  match move {
    :put(square, _) => [[], [:wait], [:lift(square)]]
    :lift(_) => [[], [:wait]]
    :wait => [[]]
  }
}

// Skips, or waits out, any move that would wake the dog or can't be made, such as lifting a piece
// that was never put down.
fn Attempt.replayed(self, moves: [Move], waits_if_stuck: Bool) -> Attempt {
  var current = copy self
  for move in moves {
    if current.after(move) is some(next) {
      current = next
    } else if waits_if_stuck and current.after(:wait) is some(next) {
      current = next
    }
  }

  current
}
