// Drawn keys go to three games that are open on one room, and share a fake disk.
import system { FakeDisk }
import ./app { App }
import ./game { Game, Step }
import ./helpers/screens { caught_up, render }
import ./save

with Fs, Disk, FileInfo, FileControl = FakeDisk.new()

type GameIndex = Int where 0 <= it < 3

table Keys       | typed: Str {
  put            | "\r"
  lift           | "x"
  wait           | "z"
  undo           | "u"
  clear          | "c"
  hint           | "h"
  wait_and_undo  | "zu"
  choose         | "\t"
  move_cursor    | "w"
  see_list       | "ll"
  leave_and_back | "pn"
}

fn open_game() -> App {
  file = save.in_folder("state")
  var opened = App(2, file.load(), file)
  opened.save_visit()
  opened
}

// The steps give the position and its undo.
fn standing(current: Game) -> (List<Step>, Bool) { (current.history().steps, current.is_helped) }

fn saved_standing() -> (List<Step>, Bool) {
  history = save.in_folder("state").load().entry(2).position.history
  (history.steps, history.is_helped)
}

test "a game that shows the room as it's saved has all that it does there saved" (
  steps: List<(GameIndex, Keys)>,
) {
  set_time_limit(120s)
  var games = List.filled(3, open_game())
  for (index, keys) in steps {
    is_current = standing(games[index].game) == saved_standing()
    _ = render(edit games[index], keys.typed)
    if is_current { expect standing(games[index].game) == saved_standing() }
  }
}

const keys_that_play = "\rxzuch"

test "no game replaces what it hasn't shown, and only a clearing removes the mark of help" (
  steps: List<(GameIndex, Keys)>,
) {
  set_time_limit(120s)
  var games = List.filled(3, open_game())
  for (index, keys) in steps {
    for key in keys.typed.bytes {
      (before, saved) = (copy games[index], saved_standing())
      is_behind = standing(before.game) != saved
      screen = render(edit games[index], "{Char(key)}")
      if is_behind { expect saved_standing() == saved }
      if saved.1 and key != 'c' { expect saved_standing().1 }
      if not keys_that_play.has(key) { continue }

      after = games[index]
      is_announcing = after.game.room.is_won() or after.game.room.is_dog_awake()
      expect standing(after.game) == saved_standing()
      expect screen.contains(caught_up) == (is_behind and not is_announcing)
      if is_behind {
        expect after.cursor == before.cursor
        expect after.slots == before.slots and after.chosen_slot == before.chosen_slot
      }
    }
  }
}
