// Draws the living room. A square is three cells wide, and there's a gap of one cell between
// squares, across and down.
import extra/tui { Frame }
import ./grid { Square }
import ./palette

const wall_width = 2
pub const width = 4 * grid.columns + 1 + 2 * wall_width
pub const height = 2 * grid.rows + 3

// The column and row of the cell in the middle of a square.
fn center(square: Square) -> (Int, Int) { (wall_width + 2 + 4 * square.column, 2 + 2 * square.row) }

pub fn draw(cursor: Square) -> Frame {
  var frame = Frame.new((width, height))
  draw_walls(edit frame)
  for square in grid.all_squares {
    (x, y) = center(square)
    frame.put(x, y, "·", palette.floor)
  }

  draw_cursor(edit frame, cursor)
  frame
}

fn draw_walls(edit frame: Frame) {
  for y in 0..height { frame.put(0, y, " ".repeat(width), palette.wall) }
  for y in 1..height - 1 {
    frame.put(wall_width, y, " ".repeat(width - 2 * wall_width), palette.floor)
  }

  for square in grid.all_squares {
    (x, y) = center(square)
    if square.row == 0 {
      frame.put(x, 0, "{grid.column_name(square.column)}", palette.wall)
    }

    if square.column == 0 { frame.put(0, y, "{square.row + 1}", palette.wall) }
  }
}

// The brackets go in the gaps, so that they hide nothing that's on the square.
fn draw_cursor(edit frame: Frame, cursor: Square) {
  (x, y) = center(cursor)
  frame.put(x - 2, y, "[", palette.cursor)
  frame.put(x + 2, y, "]", palette.cursor)
}
