// Fits the open page to the terminal, and passes the keys on to keys.stet.
import extra/term_ui as ui
import extra/tui { Frame }
import ./app { App }
import ./board
import ./game_page
import ./guide
import ./keys
import ./list_page
import ./palette
import ./panel
import ./styled { help_line }

const width = board.width + 2 + panel.width
const height = board.height + 5

// This runs again after every key, so it changes the state only inside a handler.
pub fn show(edit app: App) {
  if ui.is_pressed(keys.quit) or app.has_found_damage { ui.quit() }
  if app.save.failure is not none and ui.every("save again", 1s) { app.sync() }
  ui.with_size((columns, rows) => {
    // No turn is played while the dog's next move can't be seen.
    if columns < width or rows < height {
      return ui.text("Please enlarge the window to {width}×{height}, or press q.")
    }

    ui.intercept_keys(event => keys.handle(edit app, event))
    ui.canvas((edit frame) => draw_centered(edit frame, app))
  })
}

fn draw_centered(edit frame: Frame, app: App) {
  paint_background(edit frame)

  // Just after the terminal has shrunk, the frame may be smaller than the game.
  frame.put_frame(max(frame.columns - width, 0) / 2, max(frame.rows - height, 0) / 2, draw(app))
}

fn paint_background(edit frame: Frame) {
  for y in 0..frame.rows { frame.put(0, y, " ".repeat(frame.columns), palette.plain) }
}

fn draw(app: App) -> Frame {
  var frame = Frame.new((width, height))
  paint_background(edit frame)
  frame.put(1, 0, "Sunbeams and a Sleeping Dog", palette.title)
  match app.page {
    :game => game_page.draw(edit frame, app)
    :guide => for y, runs in guide.lines() { frame.put_row(1, 2 + y, runs) }
    :list(list) => {
      for y, runs in list_page.lines(list, app.progress) { frame.put_row(1, 2 + y, runs) }
      frame.put_row(1, height - 1, help_line(list_page.key_help))
    }
  }

  if not app.save.is_working() {
    // Beside the board, it takes the blank line below the score.
    y = if app.page is :game { 2 } else { 0 }
    frame.put(board.width + 2, y, " Nothing is being saved! ", palette.alarm)
  }

  frame
}
