import ./helpers/pictures { floor_of, room_of, square }

const red_filter: Piece = :filter(:red)
const falling: Piece = :mirror(:falling)

test "the dog shuffles to the warmth a square at a time, and then blocks the beam" {
  var room = room_of(["=.....R", ".", "...D", ".G"], [:filter(:red)])
  room = room.after(:put(square("B1"), red_filter))
  expect room.sleeper.square == square("D3") and room.next_step == :north
  room = room.after(:wait)
  expect room.sleeper == Dog { square: square("D2"), facing: :north }
  expect room.beams.lights(square("G1"), :red)
  room = room.after(:wait)
  expect room.sleeper.square == square("D1") and room.next_step is none
  expect not room.beams.lights(square("G1"), :red)
}

test "the step that was shown is taken, even by a move that takes the warmth away" {
  room = room_of(["=r", ".", "...D", ".G"], []).after(:lift(square("B1")))
  expect room.sleeper.square == square("D2") and room.next_step is none
  expect room.tray == [:filter(:red)]
}

test "a piece needs a free square, and has to be in the tray" {
  room = room_of(["=r.", "#", "G..D"], [:mirror])
  expect room.after(:put(square(each("A2", "A3")), falling)) fails :square_is_taken
  expect room.after(:put(square("D3"), falling)) fails :dog_is_there
  expect room.after(:put(square("D2"), falling)) fails :dog_is_coming
  expect room.after(:put(square("H5"), red_filter)) fails :none_left
  expect room.after(:lift(square(each("A1", "A2", "A3")))) fails :nothing_to_lift
}

test "a piece can be rotated or swapped where it stands" {
  room = room_of(["=./", "G"], [:prism])
  expect room.after(:put(square("C1"), falling)).tray == [:prism]
  expect room.after(:put(square("C1"), :prism(:east))).tray == [:mirror]
}

test "a piece can't be put where it already stands" {
  expect room_of([`=.\`, "G"], [:mirror]).after(:put(square("C1"), falling)) fails :already_there
}

test "a move changes its own square, and no other" {
  room = room_of([`=.\#`, "G.b"], [:prism])
  expect room.after(:put(square("B1"), :prism(:south))).tiles == floor_of([`=v\#`, "G.b"])
  expect room.after(:put(square("C2"), :prism(:west))).tiles == floor_of([`=.\#`, "G.<"])
  expect room.after(:put(square("C1"), :mirror(:rising))).tiles == floor_of(["=./#", "G.b"])
  expect room.after(:lift(square("C1"))).tiles == floor_of(["=..#", "G.b"])
  expect room.after(:wait) == room
}

test "lighting every ornament wins, unless that wakes the dog" {
  picture = ["=..", "..W", "..D"]
  move: Move = :put(square("C1"), falling)
  won = room_of(picture, [:mirror], facing: :south).after(move)
  expect won.is_won() and won.after(:wait) fails :already_won
  woken = room_of(picture, [:mirror], facing: :north).after(move)
  expect not woken.is_won() and woken.after(:lift(square("C1"))) fails :dog_is_awake
}

test "one dark ornament is enough to keep the room from being won" {
  expect room_of(["=W.W"], []).is_won() and not room_of(["=W.W", "...W"], []).is_won()
}

test "the dog shuts an ornament in only if it closes the last way to it" {
  expect room_of(["=.#", ".DG#", "..#"], []).has_shut_in_ornament()
  expect not room_of(["=.#", ".DG.", "..#"], []).has_shut_in_ornament()
  expect not room_of(["=.#", ".DG/", "..#"], []).has_shut_in_ornament()
}
