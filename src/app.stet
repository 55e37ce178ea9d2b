// What the player is doing, apart from how it's drawn.
import ./grid { Heading, Square }

pub type App { pub readonly cursor: Square = Square { column: 0, row: 0 } }

pub fn App.new() -> App { App {} }

pub fn App.move_cursor(edit self, heading: Heading) {
  if @cursor.neighbor(heading) is some(next) { @cursor = next }
}
