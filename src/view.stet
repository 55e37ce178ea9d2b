// What the screen shows, and what each key does.
import extra/term_ui as ui
import extra/tui { Frame }
import ./app { App }
import ./board
import ./game_page
import ./grid { Heading }
import ./guide
import ./list_page
import ./palette
import ./panel
import ./styled { help_line }

const width = board.width + 2 + panel.width
const height = board.height + 5

table cursor_keys(heading: Heading) -> (tui.Key, tui.Key) {
  :north => (:up, :char('w'))
  :east  => (:right, :char('d'))
  :south => (:down, :char('s'))
  :west  => (:left, :char('a'))
}

// This runs again after every key, so it changes the state only inside a handler.
pub fn show(edit app: App) {
  if ui.is_pressed(:char('q')) or app.has_found_damage { ui.quit() }
  if app.save.failure is not none and ui.every("save again", 1s) { app.sync() }
  ui.with_size((columns, rows) => {
    // No turn is played while the dog's next move can't be seen.
    if columns < width or rows < height {
      return ui.text("Please enlarge the window to {width}×{height}, or press q.")
    }

    if app.is_reading_guide {
      handle_guide_keys(edit app)
    } else if app.list is not none {
      handle_list_keys(edit app)
    } else {
      handle_game_keys(edit app)
    }

    ui.canvas((edit frame) => draw_centered(edit frame, app))
  })
}

// Some terminals send Backspace as Ctrl-H.
fn key_of(event: tui.Event) -> (tui.Key, tui.Mods)? {
  match event {
    :key(:char('h'), :ctrl) => (:backspace, :plain)
    :key(key, mods) => (key, mods)
    else => none
  }
}

fn is_backspace_pressed() -> Bool {
  ui.is_pressed(:backspace) or ui.is_pressed(:char('h'), mods: :ctrl)
}

// Keys with Ctrl are left alone, so that Ctrl-C and Ctrl-Z still work.
fn handle_guide_keys(edit app: App) {
  ui.intercept_keys(event => {
    (key, mods) = key_of(event) else return false
    if mods.has_ctrl or (key == :char('q') and mods == :plain) { return false }
    app.is_reading_guide = false
    true
  })
}

fn handle_list_keys(edit app: App) {
  ui.on_event(event => {
    some((key, :plain)) = key_of(event) else return false
    edit list = app.list else return false
    match key {
      :up | :char('w') => list.move_choice(-1)
      :down | :char('s') => list.move_choice(1)
      :enter => if list.submit() is some(number) { app.go_to(number) }
      :escape | :char('l') => app.list = none
      :backspace => list.erase_char()
      :char(char) => list.type_char(char)
      else => return false
    }

    true
  })
}

fn handle_game_keys(edit app: App) {
  // A notice hides the warning of a blocked window only until the next key, whichever that is.
  ui.intercept_keys(event => {
    if event is :key(_, _) and app.game.room.is_window_blocked() { app.clear_notice() }
    false
  })

  for heading in Heading.all {
    (arrow, letter) = cursor_keys(heading)
    if ui.is_pressed(arrow) or ui.is_pressed(letter) { app.move_cursor(heading) }
  }

  for slot, digit in "123456789".char_list() {
    if ui.is_pressed(:char(digit)) { app.choose(slot) }
  }

  if ui.is_pressed(:tab) { app.choose_next() }
  if ui.is_pressed(:char('r')) { app.turn_held_piece() }
  if ui.is_pressed(:enter) or ui.is_pressed(:char(' ')) { app.put() }
  if ui.is_pressed(:char('x')) or is_backspace_pressed() or ui.is_pressed(:delete) { app.lift() }
  if ui.is_pressed(:char('z')) or ui.is_pressed(:char('.')) { app.wait() }
  if ui.is_pressed(:char('h')) { app.show_hint() }
  if ui.is_pressed(:char('u')) { app.undo() }
  if ui.is_pressed(:char('c')) { app.restart() }
  if ui.is_pressed(:char('n')) { app.change_room(1) }
  if ui.is_pressed(:char('p')) { app.change_room(-1) }
  if ui.is_pressed(:char('l')) { app.open_list() }
  if ui.is_pressed(:char('?')) { app.is_reading_guide = true }
}

fn draw_centered(edit frame: Frame, app: App) {
  paint_background(edit frame)

  // Just after the window has shrunk, the frame may be smaller than the game.
  frame.put_frame(max(frame.columns - width, 0) / 2, max(frame.rows - height, 0) / 2, draw(app))
}

fn paint_background(edit frame: Frame) {
  for y in 0..frame.rows { frame.put(0, y, " ".repeat(frame.columns), palette.plain) }
}

fn draw(app: App) -> Frame {
  var frame = Frame.new((width, height))
  paint_background(edit frame)
  frame.put(1, 0, "Sunbeams and a Sleeping Dog", palette.title)
  if app.is_reading_guide {
    for y, runs in guide.lines() { frame.put_row(1, 2 + y, runs) }
  } else if app.list is some(list) {
    for y, runs in list_page.lines(list, app.progress) { frame.put_row(1, 2 + y, runs) }
    frame.put_row(1, height - 1, help_line(list_page.key_help))
  } else {
    game_page.draw(edit frame, app)
  }

  if not app.save.is_working() {
    // Beside the board, it takes the blank line below the score.
    y = if app.is_reading_guide or app.list is not none { 0 } else { 2 }
    frame.put(board.width + 2, y, " Nothing is being saved! ", palette.alarm)
  }

  frame
}
