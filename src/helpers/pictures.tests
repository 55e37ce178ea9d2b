// Tests draw their rooms as text, from the top left corner:
//
//   =  where the sunbeam enters, heading east     /  \     mirrors
//   D  the dog                                    ^ > v <  prisms
//   #  furniture                                  r g y …  filters
//   .  nothing                                    R G Y …  ornaments
import ../color { Color }
import ../dog { Dog }
import ../floor { Floor, Kind, Tile }
import ../grid { Heading, Square }
import ../light { Ray }
import ../room { Room }

pub fn square(name: Str) -> Square {
  grid.all_squares.first_where(each => each.name() == name) else panic("there's no such square")
}

fn tile_of(mark: Char) -> Tile {
  for each in Color.all {
    if mark == each.letter { return :ornament(each) }
    if mark == each.letter.lower_ascii() { return :piece(:filter(each)) }
  }

  match mark {
    '.' | '=' | 'D' => :empty
    '#' => :furniture(:shelf)
    '/' => :piece(:mirror(:rising))
    '\\' => :piece(:mirror(:falling))
    '^' => :piece(:prism(:north))
    '>' => :piece(:prism(:east))
    'v' => :piece(:prism(:south))
    '<' => :piece(:prism(:west))
    else => panic("there's no such mark")
  }
}

pub fn floor_of(picture: [Str]) -> Floor {
  var result = Floor {}
  for row, line in picture {
    for column, mark in line.char_list() { result.set(Square { column, row }, tile_of(mark)) }
  }

  result
}

fn find(picture: [Str], mark: u8) -> Square? {
  for row, line in picture {
    if line.find(mark) is some(column) { return Square { column, row } }
  }

  none
}

pub fn sunbeam_of(picture: [Str]) -> Ray {
  Ray { square: find(picture, '=') else panic("there's no sunbeam"), heading: :east }
}

// A dog that isn't in the picture lies in the far corner.
pub fn dog_square_of(picture: [Str]) -> Square { find(picture, 'D') else square("L8") }

pub fn room_of(picture: [Str], take tray: List<Kind>, facing: Heading = :east) -> Room {
  Room(floor_of(picture), sunbeam_of(picture), Dog { square: dog_square_of(picture), facing }, tray)
}
