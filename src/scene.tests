import ./helpers/pictures { room_of, square }

const rising: Move = :put(square("C1"), :mirror(:rising))
const falling: Move = :put(square("C1"), :mirror(:falling))

// The dog is two steps from the red beam, and on its way there.
fn dog_on_its_way() -> Scene {
  Scene(room_of(["=r.", ".", "....D", ".G"], [:mirror, :mirror, :prism]))
}

test "a correction gives what the put would have given in the first place" {
  start = dog_on_its_way()
  expect start.after(rising).is_correction(falling)
  expect start.after(rising).after(falling) == start.after(falling)
  expect start.after(rising).after(falling).after(rising) == start.after(rising)
}

test "another square, another kind of piece, a lift and a wait are new turns" {
  put = dog_on_its_way().after(rising)
  move: Move = each(
    Move.put(square("H5"), :mirror(:falling)),
    :put(square("C1"), :prism(:east)),
    :lift(square("C1")),
    :wait,
  )
  expect put.after(move).last_turn == Turn { from: put.room, move }
}

test "rotating an older piece is a turn, and correcting it back makes that a wait" {
  older = dog_on_its_way().after(rising).after(:wait)
  expect not older.is_correction(falling)
  back = older.after(falling).after(rising)
  expect back == older.after(:wait) and not back.is_correction(falling)
}

test "a piece that was swapped in is corrected without bringing the other back" {
  older = dog_on_its_way().after(rising)
  (north, east) = (Move.put(square("C1"), :prism(:north)), Move.put(square("C1"), :prism(:east)))
  expect older.after(north).after(east) == older.after(east)
}

test "a put that wins or wakes the dog can't be corrected" {
  picture = ["=..", "..W", "..D"]
  expect Scene(room_of(picture, [:mirror], :south)).after(falling).after(rising) fails :already_won
  expect Scene(room_of(picture, [:mirror], :north)).after(falling).after(rising) fails :dog_is_awake
}
