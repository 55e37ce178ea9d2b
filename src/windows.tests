// These tests take turns at several games that are open on one room, and share a fake disk.
import system { FakeDisk }
import ./app { App }
import ./game { Game, Step }
import ./save
import ./view { render }

with Fs, Disk, FileInfo, FileControl = FakeDisk.new()

type Window = Int where 0 <= it < 3

table Keys       | typed: Str {
  put            | "\r"
  lift           | "x"
  wait           | "z"
  undo           | "u"
  clear          | "c"
  hint           | "h"
  wait_and_undo  | "zu"
  choose         | "\t"
  move_cursor    | "w"
  see_list       | "ll"
  leave_and_back | "pn"
}

fn open_game() -> App {
  file = save.in_folder("state")
  var opened = App(2, file.load(), file)
  opened.save_visit()
  opened
}

// The steps give the position and its undo.
fn standing(current: Game) -> (List<Step>, Bool) { (current.history().steps, current.is_helped) }

fn saved_standing() -> (List<Step>, Bool) {
  history = save.in_folder("state").load().entry(2).position.history
  (history.steps, history.is_helped)
}

test "a game that shows the room as it's saved has all that it does there saved" (
  steps: List<(Window, Keys)>,
) {
  set_time_limit(120s)
  var games = List.filled(3, open_game())
  for (window, keys) in steps {
    is_current = standing(games[window].game) == saved_standing()
    _ = render(edit games[window], keys.typed)
    if is_current { expect standing(games[window].game) == saved_standing() }
  }
}
