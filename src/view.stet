// What the screen shows, and what each key does.
import extra/term_ui as ui
import extra/tui { Frame }
import ./app { App }
import ./board
import ./grid { Heading }
import ./palette

table cursor_keys(heading: Heading) -> (tui.Key, tui.Key) {
  :north => (:up, :char('w'))
  :east  => (:right, :char('d'))
  :south => (:down, :char('s'))
  :west  => (:left, :char('a'))
}

// This runs again after every key, so it changes the state only inside a handler.
pub fn show(edit app: App) {
  for heading in Heading.all {
    (arrow, letter) = cursor_keys(heading)
    if ui.is_pressed(arrow) or ui.is_pressed(letter) { app.move_cursor(heading) }
  }

  for slot, digit in "123456789".char_list() {
    if ui.is_pressed(:char(digit)) { app.choose(slot) }
  }

  if ui.is_pressed(:tab) { app.choose_next() }
  if ui.is_pressed(:char('r')) { app.turn_held_piece() }
  if ui.is_pressed(:enter) or ui.is_pressed(:char(' ')) { app.put() }
  if ui.is_pressed(:char('x')) or ui.is_pressed(:backspace) or ui.is_pressed(:delete) { app.lift() }
  if ui.is_pressed(:char('z')) or ui.is_pressed(:char('.')) { app.wait() }
  if ui.is_pressed(:char('u')) { app.undo() }
  if ui.is_pressed(:char('c')) { app.restart() }
  if ui.is_pressed(:char('q')) { ui.quit() }
  ui.canvas((edit frame) => draw(edit frame, app))
}

fn draw(edit frame: Frame, app: App) {
  for y in 0..frame.rows { frame.put(0, y, " ".repeat(frame.columns), palette.plain) }
  frame.put(1, 0, "Sunbeams and a Sleeping Dog", palette.title)
  frame.put_frame(0, 1, board.draw(app.game.room, app.cursor))
  frame.put(1, board.height + 1, app.cursor.name(), palette.plain)
  frame.put(1, board.height + 2, app.notice, palette.title)
}
