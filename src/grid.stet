// The squares of the living room's floor, and the four ways across it.

pub const columns = 12
pub const rows = 8
pub const square_count = columns * rows

pub type Column = Int where 0 <= it < columns
pub type Row = Int where 0 <= it < rows

// Rows are counted from the top of the screen.
pub data Square { column: Column, row: Row }

pub table Heading | across: Int | down: Int | left: Heading | right: Heading | opposite: Heading {
  north           | 0           | -1        | :west         | :east          | :south
  east            | 1           | 0         | :north        | :south         | :west
  south           | 0           | 1         | :east         | :west          | :north
  west            | -1          | 0         | :south        | :north         | :east
}

// North is up the screen, and the turns are quarter turns as the player sees them.
claim Heading.north.across == 0 and Heading.north.down == -1

claim every heading: Heading {
  heading.right.across == -heading.down
    and heading.right.down == heading.across
    and heading.left.right == heading
    and heading.opposite == heading.right.right
}

pub const all_squares: List<Square> =
  List.filled_by(square_count, index => Square { column: index % columns, row: index / columns })

// The square's position in `all_squares`.
pub fn Square.index(self) -> Int { @row * columns + @column }

pub proof fn lists_every_square() {
  claim every square: Square { all_squares.has(square) } by {
    prove all_squares[square.index()].column == square.index() % columns
  }
}

// Returns the next square that way, or none at a wall.
pub fn Square.neighbor(self, heading: Heading) -> Square? {
  claim if result is some(next) { distance(self, next) == 1 }
  claim every next: Square {
    (result == next)
      == (next.column == @column + heading.across and next.row == @row + heading.down)
  }

  column = try Column.of(@column + heading.across)
  row = try Row.of(@row + heading.down)
  Square { column, row }
}

pub spec fn distance(a: Square, b: Square) -> Int {
  (a.column - b.column).abs() + (a.row - b.row).abs()
}

pub fn column_name(column: Column) -> Char { Char(u8(Int('A') + column)) }

// As on the room's walls, such as "C4".
pub fn Square.name(self) -> Text { "{column_name(@column)}{@row + 1}" }

expect Square { column: 2, row: 3 }.name() == "C4"
expect Square { column: 0, row: 0 }.neighbor(:north) is none
expect Square { column: 11, row: 7 }.neighbor(:east) is none
expect Square { column: 2, row: 3 }.neighbor(:south) == Square { column: 2, row: 4 }

test "turns and steps can be taken back" (square: Square, heading: Heading) {
  expect heading.left.right == heading and heading.left.left == heading.opposite
  if square.neighbor(heading) is some(next) { expect next.neighbor(heading.opposite) == square }
}
