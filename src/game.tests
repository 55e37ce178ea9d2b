import random { Rng }
import ./helpers/moves { follow_hints, follow_solution, random_move }

test "undo takes back each turn in order, even the winning one" {
  var current = Game(Puzzle(3)), seen = List<Room>()
  for move in copy current.puzzle.solution {
    seen.push(current.room)
    current.play(move)
  }

  expect current.room.is_won() and current.turns == seen.size
  for _, earlier in reverse seen { expect current.undo() and current.room == earlier }
  expect not current.undo()
}

test "a refused move doesn't take a turn" {
  var current = Game(Puzzle(1))
  expect current.play(:lift(current.room.sleeper.square)) fails :nothing_to_lift
  expect current.turns == 0
}

test "clearing puts everything back, and can be undone" {
  var current = Game(Puzzle(3))
  follow_solution(edit current, 5)
  before = copy current.room
  expect current.clear() and not current.clear()
  expect current.room == current.puzzle.start and current.turns == 0
  expect current.undo() and current.room == before and current.turns == 5
}

test "a hint marks the attempt, and no turn or undo removes the mark" {
  var current = Game(Puzzle(2))
  current.play(:wait)
  expect not current.is_helped
  expect current.hint() is not none and current.is_helped
  current.play(:wait)
  while current.undo() { expect current.is_helped }
  expect current.turns == 0 and current.is_helped
}

test "clearing removes the mark, even at 0 turns, and undoing that brings it back" {
  var current = Game(Puzzle(2))
  turns = each(0, 1)
  for _ in 0..turns { current.play(:wait) }
  _ = current.hint()
  expect current.clear() and not current.clear()
  expect not current.is_helped
  expect current.undo() and current.is_helped and current.turns == turns
}

test "a hint after a clearing still counts when the clearing is undone" {
  var current = Game(Puzzle(2))
  current.play(:wait)
  _ = current.clear()
  asks = each(false, true)
  if asks { _ = current.hint() }
  expect current.undo() and current.turns == 1 and current.is_helped == asks
}

// The square where a mirror or a prism has just appeared or rotated, if that's what the turn did.
fn square_just_aimed(before: Room, now: Room) -> grid.Square? {
  grid.all_squares.first_where(
    square => now.tiles.at(square) != before.tiles.at(square)
      and now.tiles.at(square) is :piece(:mirror(_) | :prism(_))
  )
}

test "corrections, undo and clearing agree with a plain list of positions" (seed: Int) {
  var rng = random.new(seed), current = Game(Puzzle(rng.between(1, 2)))
  var positions: List<(Room, Int)> = [(current.room, 0)]
  for _ in 0..40 {
    (room, turns) = positions[positions.size - 1]
    match rng.below(6) {
      0 | 1 => {
        expect current.undo() == (positions.size > 1)
        if positions.size > 1 { _ = positions.pop() }
      }
      2 => {
        _ = current.clear()
        if turns > 0 { positions.push(positions[0]) }
      }
      else => for _ in 0..=rng.below(3) {
        play_beside_model(edit current, edit positions, edit rng)
      }
    }

    expect positions.last() == (current.room, current.turns)
  }
}

fn play_beside_model(edit current: Game, edit positions: List<(Room, Int)>, edit rng: Rng) {
  (room, turns) = positions[positions.size - 1]
  move = random_move(room, edit rng)
  current.play(move) catch _ {}
  if room.refusal(move) is not none { return }
  if turns > 0 and move is :put(square, piece) and room.tiles.at(square).holds(piece.kind()) {
    before = copy positions[positions.size - 2].0
    if square_just_aimed(before, room) == square {
      instead: Move = if before.tiles.at(square) == :piece(piece) { :wait } else { move }
      positions[positions.size - 1] = (before.after(instead), turns)
      return
    }
  }

  positions.push((room.after(move), turns + 1))
}

test "a restored game is the same game, and its hints win" (seed: Int) {
  set_time_limit(120s)
  var rng = random.new(seed)
  made = Puzzle(rng.between(1, 4))
  var current = Game(made)
  for _ in 0..rng.below(40) {
    match rng.below(10) {
      0 | 1 => _ = current.undo()
      2 => _ = current.clear()
      3 | 4 => if current.hint() is some(:play(move)) { current.play(move) }
      else => current.play(random_move(current.room, edit rng)) catch _ {}
    }
  }

  var restored = Game.restore(made, current.history()) else panic("its own history was refused")
  expect restored == current
  _ = follow_hints(edit restored)
}

test "a history is refused if a move isn't allowed, or its plan doesn't win" {
  made = Puzzle(2)
  on_the_dog = Move.put(made.start.sleeper.square, :mirror(:rising))
  history = each(
    History { steps: [:turn(on_the_dog), :clearing(false)] },
    History { steps: made.solution.map(move => Step.turn(move)) + [Step.turn(:wait)] },
    History { is_helped: true, plan: [:wait] },
  )
  expect Game.restore(made, history) is none
}
