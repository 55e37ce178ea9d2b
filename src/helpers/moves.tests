// Moves, and games that have had some played.
import random { Rng }
import ../floor { Piece }
import ../game { Game, Hint }
import ../grid
import ../puzzle { Puzzle, RoomNumber }
import ../room { Move, Room }
import ./pictures

pub fn put(name: Str, piece: Piece) -> Move { :put(pictures.square(name), piece) }

pub fn lift(name: Str) -> Move { :lift(pictures.square(name)) }

// Plays this many moves of the room's solution, from its start.
pub fn follow_solution(edit current: Game, count: Size) {
  for move in copy current.puzzle.solution[..count] { current.play(move) }
}

pub fn won_game(number: RoomNumber) -> Game {
  var current = Game(Puzzle(number))
  follow_solution(edit current, current.puzzle.solution.size)
  current
}

// Follows the hints to a win, and returns them, after the undo that a woken dog calls for.
pub fn follow_hints(edit current: Game) -> List<Hint> {
  var hints = List<Hint>()
  if current.room.is_dog_awake() {
    expect current.hint() is none and current.undo()
    hints.push(:undo)
  }

  while current.hint() is some(hint) {
    expect current.hint() == hint and hints.size < 100
    hints.push(hint)
    match hint {
      :play(move) => {
        // Enter would rotate a piece that's there already, so it couldn't take such a hint.
        if move is :put(square, piece) { expect current.room.tiles.at(square) != :piece(piece) }
        current.play(move)
      }
      :undo => expect current.undo()
    }
  }

  expect current.room.is_won()
  hints
}

// Mostly puts a piece in the light, since one in the shade changes little.
pub fn random_move(room: Room, edit rng: Rng) -> Move {
  if rng.below(4) == 0 { return :wait }
  if rng.below(4) == 0 and rng.choice(room.tiles.layout()) is some(placed) {
    return :lift(placed.square)
  }

  if rng.below(3) == 0 and rng.choice(room.tiles.layout()) is some(placed) {
    return :put(placed.square, rng.choice(placed.piece.kind().pieces()) else panic("no pieces"))
  }

  lit = grid.all_squares.filter(square => room.beams.color_at(square) != :dark)
  square = rng.choice(if rng.below(5) == 0 { grid.all_squares } else { lit }) else panic("no light")
  piece = rng.choice(room.all_pieces().flat_map(kind => kind.pieces())) else panic("no pieces")
  :put(square, piece)
}
