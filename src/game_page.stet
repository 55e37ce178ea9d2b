// The page on which a room is played: the board, the panel beside it and the lines under it.
import extra/tui { Frame }
import ./app { App }
import ./board
import ./palette
import ./panel
import ./score
import ./styled { Line, help_line, line }

const key_help: List<List<(Str, Str)>> = [
  [
    ("Arrows", "move"),
    ("1-9", "choose"),
    ("r", "rotate"),
    ("Enter", "put"),
    ("x", "lift"),
    ("z", "wait"),
  ],
  [
    ("h", "hint"),
    ("u", "undo"),
    ("c", "clear"),
    ("n p", "next, previous room"),
    ("l", "list"),
    ("?", "rules"),
    ("q", "quit"),
  ],
]

pub fn draw(edit frame: Frame, app: App) {
  frame.put(board.width + 2, 0, "Room {app.game.puzzle.number}", palette.muted)
  attempt = line(if app.game.is_helped { "Helped  " } else { "" })
    + line(app.game.turns.with_noun("turn", "turns"), palette.muted)
  frame.put_row(board.width - tui.row_width(attempt), 0, attempt)
  frame.put_frame(0, 1, board.draw(app.game.room, app.cursor))
  for y, runs in panel.lines(app) { frame.put_row(board.width + 2, 1 + y, runs) }

  footer = [line(panel.describe(app.game.room, app.cursor)), message_line(app)]
    + key_help.map(keys => help_line(keys))
  for y, runs in footer { frame.put_row(1, 1 + board.height + y, runs) }
}

fn message_line(app: App) -> Line {
  match app.message() {
    :dog_woke =>
      line(" The light woke the dog! Press u to undo, or c to start again. ", palette.alarm)
    :won => {
      stars = score.earned(app.game).stars.with_noun("star", "stars")
      line(
        " Every ornament glows! This win earned {stars}. Press n for the next room. ",
        palette.triumph,
      )
    }
    :window_blocked => line(
      "The dog is blocking the window for good. Press u to undo, or c to clear.",
      palette.title,
    )
    :notice(text) => line(text, palette.title)
  }
}
