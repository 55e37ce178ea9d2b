// Draws the living room. A square is three cells wide, and there's a gap of one cell between
// squares, across and down.
import extra/tui { Frame, Run, Style }
import ./color { Color, Primary }
import ./dog
import ./floor { Furniture, Piece }
import ./grid { Heading, Square }
import ./light { Ray }
import ./palette
import ./room { Room }

const wall_width = 2
pub const width = 4 * grid.columns + 1 + 2 * wall_width
pub const height = 2 * grid.rows + 3

// The column and row of the cell in the middle of a square.
fn center(square: Square) -> (Int, Int) { (wall_width + 2 + 4 * square.column, 2 + 2 * square.row) }

pub fn draw(room: Room, cursor: Square) -> Frame {
  var frame = Frame.new((width, height))
  draw_walls(edit frame)
  draw_window(edit frame, room.sunbeam)
  near_dog = room.sleeper.squares_in_reach(room.tiles)
  for square in grid.all_squares {
    draw_beams(edit frame, room, square)
    match room.tiles.at(square) {
      :empty => draw_empty(edit frame, room, square, near_dog.has(square))
      :furniture(kind) => draw_furniture(edit frame, room, square, kind)
      :ornament(needs) =>
        put_at(edit frame, square, ornament_run(needs, room.beams.lights(square, needs)))
      :piece(piece) => put_at(edit frame, square, piece_run(piece))
    }
  }

  draw_dog(edit frame, room)
  draw_cursor(edit frame, cursor)
  frame
}

// Fills a square's three cells.
fn put_at(edit frame: Frame, square: Square, run: Run) {
  (x, y) = center(square)
  frame.put(x - 1, y, run.text, run.style)
}

fn draw_walls(edit frame: Frame) {
  for y in 0..height { frame.put(0, y, " ".repeat(width), palette.wall) }
  for y in 1..height - 1 {
    frame.put(wall_width, y, " ".repeat(width - 2 * wall_width), palette.bare_floor)
  }

  for square in grid.all_squares {
    (x, y) = center(square)
    if square.row == 0 {
      frame.put(x, 0, "{grid.column_name(square.column)}", palette.wall)
    }

    if square.column == 0 { frame.put(0, y, "{square.row + 1}", palette.wall) }
  }
}

fn draw_window(edit frame: Frame, sunbeam: Ray) {
  (x, y) = center(sunbeam.square)
  letter = grid.column_name(sunbeam.square.column)
  match sunbeam.heading {
    :north => frame.put(x - 1, height - 1, " ☼ ", palette.window)
    :east => frame.put(0, y, "{sunbeam.square.row + 1}☼", palette.window)
    :south => frame.put(x - 1, 0, "☼{letter}☼", palette.window)
    :west => frame.put(width - wall_width, y, "☼ ", palette.window)
  }
}

// The light that passes one side of a square, going in or out.
fn color_on_side(room: Room, square: Square, side: Heading) -> Color {
  color.mix(
    passes_side(room, :red, square, side),
    passes_side(room, :green, square, side),
    passes_side(room, :blue, square, side),
  )
}

fn passes_side(room: Room, primary: Primary, square: Square, side: Heading) -> Bool {
  for ray in room.beams.path(primary) {
    if ray.square != square { continue }
    if ray.heading == side.opposite { return true }
    if square == room.sleeper.square { continue }
    if light.way_out(room.tiles.at(square), primary, ray.heading) == side { return true }
  }

  false
}

// Red beams are drawn double, so that the warm ones stand out without color too.
table beam_mark(is_red: Bool, is_across: Bool, is_down: Bool) -> Str {
  true  | true  | true => "╬"
  true  | true  | _    => "═"
  true  | false | _    => "║"
  false | true  | true => "╋"
  false | true  | _    => "━"
  false | false | _    => "┃"
}

fn draw_beams(edit frame: Frame, room: Room, square: Square) {
  (x, y) = center(square)
  for side in Heading.all {
    shade = color_on_side(room, square, side)
    if shade == :dark { continue }
    mark = beam_mark(shade == :red, side.across != 0, side.down != 0)
    style = Style { color: palette.ink(shade), background: palette.carpet }
    for cells in 1..=2 {
      frame.put(x + cells * side.across, y + side.down, mark, style)
    }
  }
}

fn draw_empty(edit frame: Frame, room: Room, square: Square, is_near_dog: Bool) {
  (x, y) = center(square)
  shade = room.beams.color_at(square)
  if shade == :dark {
    (mark, style) = if is_near_dog { ("•", palette.near_dog) } else { ("·", palette.bare_floor) }
    return frame.put(x, y, mark, style)
  }

  is_across = color_on_side(room, square, :east) != :dark
  is_down = color_on_side(room, square, :north) != :dark
  background = if dog.is_warm(room.beams, square) { palette.red_patch } else { palette.carpet }
  style = Style { color: palette.ink(shade), background }
  frame.put(x, y, beam_mark(shade == :red, is_across, is_down), style)
}

table texture(kind: Furniture) -> Str {
  :sofa      => "▒"
  :shelf     => "≡"
  :table_top => "░"
  :plant     => "♣"
}

// Squares of the same furniture are joined across the gaps.
fn draw_furniture(edit frame: Frame, room: Room, square: Square, kind: Furniture) {
  (x, y) = center(square)
  joins_east = has_furniture(room, square.neighbor(:east), kind)
  joins_south = has_furniture(room, square.neighbor(:south), kind)
  joins_corner = has_furniture(room, square.neighbor(:south)?.neighbor(:east), kind)
  style = palette.upholstery(kind)
  frame.put(x - 1, y, texture(kind).repeat(if joins_east { 4 } else { 3 }), style)
  if joins_south {
    cells = if joins_east and joins_corner { 4 } else { 3 }
    frame.put(x - 1, y + 1, texture(kind).repeat(cells), style)
  }
}

fn has_furniture(room: Room, place: Square?, kind: Furniture) -> Bool {
  place is some(square) and room.tiles.at(square) == :furniture(kind)
}

pub fn ornament_run(needs: Color, is_lit: Bool) -> Run {
  style = Style {
    color: palette.ink(needs),
    background: palette.night,
    bold: true,
    reverse: is_lit,
  }

  Run { text: if is_lit { "*{needs.letter}*" } else { "({needs.letter})" }, style }
}

table pointer(heading: Heading) -> Str {
  :north => "▲"
  :east  => "▶"
  :south => "▼"
  :west  => "◀"
}

table arrow(heading: Heading) -> Str {
  :north => "↑"
  :east  => "→"
  :south => "↓"
  :west  => "←"
}

pub fn piece_run(piece: Piece) -> Run {
  match piece {
    :mirror(:rising) => Run { text: " / ", style: palette.glass }
    :mirror(:falling) => Run { text: ` \ `, style: palette.glass }
    :prism(tip) => Run { text: " {pointer(tip)} ", style: palette.glass }
    :filter(passed) => Run {
      text: "▌{passed.letter.lower_ascii()}▐",
      style: Style { ..palette.glass, color: palette.ink(passed) },
    }
  }
}

// The dog's nose is in the gap on the side that it faces, and its next step is an arrow.
fn draw_dog(edit frame: Frame, room: Room) {
  (x, y) = center(room.sleeper.square)
  facing = room.sleeper.facing
  for ear in [x - 1, x + 1] { frame.put(ear, y - 1, "▄", palette.near_dog) }
  frame.put(x + 2 * facing.across, y + facing.down, "●", palette.nose)
  if room.is_dog_awake() { return frame.put(x - 1, y, "O.O", palette.alarm) }

  frame.put(x - 1, y, "u.u", palette.dog)
  frame.put(x + 2, y - 1, "z", palette.near_dog)
  if room.next_step is some(heading) and not room.is_won() {
    style = if room.will_waiting_wake_dog() { palette.alarm } else { palette.dog }
    run = Run { text: " {arrow(heading)} ", style }
    put_at(edit frame, room.dog_after_turn().square, run)
  }
}

// The corners go where no beam runs, so that they hide nothing that matters.
fn draw_cursor(edit frame: Frame, cursor: Square) {
  (x, y) = center(cursor)
  frame.put(x - 2, y - 1, "╭", palette.cursor)
  frame.put(x + 2, y - 1, "╮", palette.cursor)
  frame.put(x - 2, y + 1, "╰", palette.cursor)
  frame.put(x + 2, y + 1, "╯", palette.cursor)
}
