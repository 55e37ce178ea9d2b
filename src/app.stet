// What the player is doing, apart from how it's drawn.
import ./grid { Heading, Square }
import ./puzzle { Puzzle }
import ./room { Room }

pub type App { pub readonly room: Room, pub readonly cursor: Square = Square { column: 0, row: 0 } }

pub fn App.new() -> App { App { room: Puzzle(1).start } }

pub fn App.move_cursor(edit self, heading: Heading) {
  if @cursor.neighbor(heading) is some(next) { @cursor = next }
}
