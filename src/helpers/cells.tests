// Reads a drawing back, as a player would. Nothing here comes from the code that draws.
import extra/tui { Frame, Style }
import ../color { Color }
import ../grid { Heading, Square }

pub data Cell { mark: Char, style: Style }

// `top` is the row of the board's north wall.
pub type Cells { rows: List<List<Cell>>, top: Size }

pub fn Cells.new(frame: Frame, top: Size = 0) -> Cells {
  rows = frame.runs().map(runs => runs.flat_map(run => run.text.char_list()
    .map(mark => Cell { mark, style: run.style })))
  Cells { rows, top }
}

// A cell, counted from the middle of a square.
pub fn Cells.at(self, square: Square, across: Int = 0, down: Int = 0) -> Cell {
  @rows[@top + 2 + 2 * square.row + down][4 + 4 * square.column + across]
}

// The cell in the gap on one side of a square.
pub fn Cells.beside(self, square: Square, side: Heading) -> Cell {
  @at(square, 2 * side.across, side.down)
}

pub fn Cells.text_on(self, square: Square) -> Text {
  "{@at(square, -1).mark}{@at(square).mark}{@at(square, 1).mark}"
}

pub fn Cells.dog(self) -> Square {
  [found] =
    grid.all_squares.filter(square => @at(square).mark == '.') else panic("there's not one dog")
  found
}

// Where a player expects the dog after the next turn: on its arrow, which has to point from the dog
// to that square, or else where it is.
pub fn Cells.promised_square(self) -> Square {
  from = @dog()
  arrows = grid.all_squares.filter(square => @at(square).mark is '↑' | '→' | '↓' | '←')
  to = arrows.first() else return from
  expect arrows.size == 1
  expect (@at(to).mark, to.column - from.column, to.row - from.row) is ('↑', 0, -1)
    | ('→', 1, 0)
    | ('↓', 0, 1)
    | ('←', -1, 0)
  to
}

// What a numbered color looks like. Those from 16 to 231 have six levels of each primary.
pub fn hue(ink: tui.Color) -> Color? {
  :numbered(number) = ink else return none
  if number < 16 or number > 231 { return none }
  levels = number - 16
  color.mix(levels / 36 >= 3, levels / 6 % 6 >= 3, levels % 6 >= 3)
}
