test "undo takes back each turn in order, even the winning one" {
  var current = Game(Puzzle(3)), seen = List<Room>()
  for move in copy current.puzzle.solution {
    seen.push(current.room)
    current.play(move)
  }

  expect current.room.is_won() and current.turns() == seen.size
  for _, earlier in reverse seen { expect current.undo() and current.room == earlier }
  expect not current.undo()
}

test "a refused move doesn't take a turn" {
  var current = Game(Puzzle(1))
  expect current.play(:lift(current.room.sleeper.square)) fails :nothing_to_lift
  expect current.turns() == 0
}

test "starting again puts everything back" {
  var current = Game(Puzzle(3))
  for move in copy current.puzzle.solution[..5] { current.play(move) }
  current.restart()
  expect current.room == current.puzzle.start and current.turns() == 0
}
