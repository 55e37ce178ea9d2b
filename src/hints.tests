// The moves that the hints give. hint_words.tests has what they say.
import random { Rng }
import ./game { Game, Hint }
import ./grid
import ./helpers/moves { follow_hints, follow_solution, put, random_move }
import ./puzzle { Puzzle }
import ./room { Move }
import ./scene { Scene }

test "from the start, the hints are the known solution" {
  var current = Game(Puzzle(each(1..=9)))
  expect follow_hints(edit current) == current.puzzle.solution.map(move => Hint.play(move))
}

test "a hint that's taken and then undone is given again" {
  var current = Game(Puzzle(1))
  some(:play(move)) = current.hint() else panic("a room starts with a move")
  current.play(move)
  expect current.undo() and current.hint() == :play(move)
}

test "following the hints wins after any mix of hints, blunders and undos" (seed: Int) {
  set_time_limit(120s)
  var rng = random.new(seed)
  var current = Game(Puzzle(rng.between(1, 13)))
  for _ in 0..rng.below(40) {
    match rng.below(10) {
      0 => _ = current.undo()
      1..=3 => if current.hint() is some(:play(move)) { current.play(move) }
      else => current.play(random_move(current.room, edit rng)) catch _ {}
    }
  }

  _ = follow_hints(edit current)
}

test "the hints win after any of a solution's pieces is put down the wrong way" {
  set_time_limit(120s)
  var current = Game(Puzzle(each(3, 5, 7, 9, 230, 413)))
  for move in copy current.puzzle.solution {
    if move is :put(square, piece) {
      for wrong in piece.kind().pieces() {
        var astray = copy current
        astray.play(:put(square, wrong)) catch _ { continue }
        _ = follow_hints(edit astray)
      }
    }

    current.play(move)
  }
}

test "the hints keep to their plan, though the game is restored before each" {
  // A new search from four moves into this plan would say to undo the fourth.
  made = Puzzle(5595)
  var current = Game(made)
  for move in made.solution {
    current = Game.restore(made, current.history()) else panic("its own history was refused")
    expect current.hint() == :play(move)
    current.play(move)
  }
}

test "a hint carries on from a stray piece, and doesn't ask to undo it" {
  var current = Game(Puzzle(1))
  current.play(put("L8", :filter(:yellow)))
  expect not follow_hints(edit current).has(:undo)
}

test "a hint finishes the player's own layout, if one move does that" {
  var current = Game(Puzzle(1))
  follow_solution(edit current, current.puzzle.solution.size - 2)

  // The room was made with this filter on E3, and moving it there would take two more turns.
  current.play(put("E2", :filter(:yellow)))
  expect follow_hints(edit current) == [:play(put("E1", :mirror(:rising)))]
}

test "room 55's hints don't put a mirror down in the shade, just to lift it again" {
  var current = Game(Puzzle(55))
  expect not follow_hints(edit current).has(:play(put("C6", :mirror(:falling))))
}

// Each piece has to make a difference, so the moves mustn't win without it, whether its turns are
// skipped, or spent waiting, or on lifting the piece that it would have replaced.
fn check_every_piece_is_useful(start: Scene, moves: [Move]) {
  for at, move in moves {
    :put(square, _) = move else continue
    rest = moves[at + 1..]
    for instead in [List<Move>(), [Move.wait], [Move.lift(square)]] {
      before = (copy moves[..at]) + instead
      expect not start.is_won_by(before + rest)
      if rest.find(:lift(square)) is some(lift) {
        expect not start.is_won_by(before + rest[..lift] + rest[lift + 1..])
        expect not start.is_won_by(before + rest[..lift] + [Move.wait] + rest[lift + 1..])
      }
    }
  }
}

test "every piece in a room's solution is useful" {
  set_time_limit(120s)
  made = Puzzle(each(1..=60))
  check_every_piece_is_useful(Scene(made.start), made.solution)
}

test "every piece in a solution is useful, in two rooms where that's harder to see" {
  // One had a put that only passed the time, and the other one that only displaced a filter.
  made = Puzzle(each(5307, 5595))
  check_every_piece_is_useful(Scene(made.start), made.solution)
}

// A game that's some way into its solution, and has then had a few stray moves.
fn game_astray(edit rng: Rng) -> Game {
  var current = Game(Puzzle(rng.between(1, 1000)))
  follow_solution(edit current, rng.below(current.puzzle.solution.size))
  for _ in 0..rng.below(8) {
    current.play(random_move(current.room, edit rng)) catch _ {}
    if current.room.is_dog_awake() { _ = current.undo() }
  }

  current
}

test "every piece is useful in a plan that's made after stray moves" (seed: Int) {
  set_time_limit(120s)
  var rng = random.new(seed), current = game_astray(edit rng)
  _ = current.hint()
  check_every_piece_is_useful(current.scene(), current.history().plan)
}

test "a dog that's fenced in by the player's pieces is no reason to undo" {
  // These six moves leave the dog on F1, between a mirror on E1 and a prism on F2.
  var current = Game(Puzzle(978))
  follow_solution(edit current, 6)
  expect current.room.tiles.layout().map(placed => placed.square.name()) == ["E1", "F2"]
  expect not follow_hints(edit current).has(:undo)
}

test "a piece beside the dog that can just be lifted again is no reason to undo" {
  set_time_limit(120s)
  var current = Game(Puzzle(each(1..=13)))
  for move in copy current.puzzle.solution {
    // A piece in the shade changes no light, and so a dog that's at rest stays at rest.
    var fenced = copy current
    for side in grid.Heading.all {
      square = fenced.room.sleeper.square.neighbor(side) else continue
      kind = fenced.room.tray.first() else break
      if fenced.room.next_step is none
          and fenced.room.tiles.is_empty(square)
          and fenced.room.beams.color_at(square) == :dark {
        fenced.play(:put(square, kind.pieces()[0]))
      }
    }

    expect fenced.hint() is some(:play(_))
    current.play(move)
  }
}

test "a new plan is found from any position on the way through a room's own solution" {
  set_time_limit(120s)
  var current = Game(Puzzle(each(3, 7, 9, 55, 1908)))
  for move in copy current.puzzle.solution {
    // Only a copy asks, so that no plan is kept for the next position.
    var asking = copy current
    expect asking.hint() is some(:play(_))
    current.play(move)
  }
}
