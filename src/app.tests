test "each kind of piece in a room has one slot, which a digit can choose" {
  app = App(each(1..=13))
  expect app.slots.size <= 9 and app.slots.all(piece => app.game.room.tray.has(piece.kind()))
  expect app.game.room.tray.all(kind => app.slots.count(piece => piece.kind() == kind) == 1)
}

// Plays these moves, wherever the cursor is and whatever is held.
pub fn play_moves(edit app: App, moves: [Move]) {
  for move in moves { expect app.play(move) }
}
