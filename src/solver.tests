import ./helpers/pictures { room_of, square }
import ./puzzle

// The dog lies at the end of a passage, in front of the ornament.
const passage: List<Str> = [
  "=.........",
  "..........",
  "..........",
  "....#.#...",
  "....#.#...",
  "....#D#...",
  "....#W#...",
  "....###...",
]

fn mirror_at(name: Str) -> List<Placement> {
  [Placement { square: square(name), piece: :mirror(:falling) }]
}

fn solution(start: Room, goal: [Placement]) -> List<Move> {
  solve(Scene(start), goal) else panic("no solution was found")
}

test "with the dog out of the way, the solver just builds the layout" {
  expect solution(room_of(["=..", "..W"], [:mirror]), mirror_at("C1"))
    == [:put(square("C1"), :mirror(:falling))]
}

test "the solver lifts a piece that's in the way, and leaves one that isn't" {
  start = room_of(["=g.", "..W", "b"], [:mirror])
  expect solution(start, mirror_at("C1"))
    == [:lift(square("B1")), :put(square("C1"), :mirror(:falling))]
}

test "the solver coaxes the dog out of a passage in stages, with a filter or a prism" {
  start = room_of(passage, [:mirror, :mirror, each(floor.Kind.filter(:red), :prism)], :north)
  end = Scene(start).after_all(solution(start, mirror_at("F1"))) else panic("a move was refused")
  expect end.room.is_won() and end.room.sleeper.square.column != 5
}

test "the solver finds nothing if no piece makes red light" {
  expect solve(Scene(room_of(passage, [:mirror, :mirror, :filter(:blue)])), mirror_at("F1")) is none
}

test "the solver gives up on a layout that can't be built" {
  two_on_one_square =
    mirror_at("H5") + [Placement { square: square("H5"), piece: :mirror(:rising) }]
  expect solve(Scene(room_of(["=..", "G"], [:mirror])), two_on_one_square) is none
}

test "a move that wins at once is found, whether it puts or lifts" {
  expect winning_move(Scene(room_of(["=../", "...W"], []))) == :put(square("D1"), :mirror(:falling))
  expect winning_move(Scene(room_of(["=g.W"], []))) == :lift(square("B1"))
  expect winning_move(Scene(room_of(["=...", "...G"], [:mirror]))) is none
}

fn by_each_rule(start: Room) -> Attempt { Attempt { scene: Scene(start), rule: each(Rule.all) } }

test "a piece isn't lifted just to be put back" {
  (first, second) = (square("C1"), square("C2"))
  (put, finish) = (Move.put(first, :mirror(:falling)), Move.put(second, :mirror(:falling)))
  start = room_of(["=..", "...W"], [:mirror, :mirror])
  expect by_each_rule(start).without_needless_moves([put, :lift(first), put, finish])
    == [put, finish]
}

test "a piece isn't put down just to displace another" {
  // The mirror is in the shade, so it only has to go back to the tray.
  start = room_of(["=..", "..W", "/"], [:prism])
  finish = Move.put(square("C1"), :mirror(:falling))
  expect by_each_rule(start).without_needless_moves([:put(square("A3"), :prism(:east)), finish])
    == [:lift(square("A3")), finish]
}

test "room 2113's par of 14 would be 17, if its solution were pruned by today's rule alone" {
  made = puzzle.Puzzle(2113)
  start = Scene(made.start)
  found = search(start, made.goal, :around_pieces) else panic("no solution was found")
  expect pruned(start, found).size == 14
  expect Attempt { scene: start }.without_needless_moves(found).size == 17
}
