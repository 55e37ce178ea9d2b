// What the hints say, and that the key which each names makes its move.
import ./app { App, play_moves }
import ./floor { Placement }
import ./grid { Square }
import ./helpers/moves { put }
import ./helpers/screens { app_after, hinted_key, line_under_board, render, screen_after }
import ./light { Light }
import ./room { Room }

// Asks for a hint, does what its key does, and returns its words.
fn take_hint(edit app: App) -> Text {
  app.show_hint()
  words = copy app.notice
  match words.cut_text("Press ").1 else "" {
    "Enter." => app.put()
    "x." => app.lift()
    "z." => app.wait()
    "u." => app.undo()
    else => panic("the hint names no key")
  }

  words
}

fn take_hints(edit app: App, count: Size) -> List<Text> {
  List.filled_by(count, _ => take_hint(edit app))
}

test "hints say what to do and why, from the first lure to the last piece" {
  var app = App(2)
  expect take_hints(edit app, 5) == [
    "Hint: put a red filter on C8, to coax the dog. Press Enter.",
    "Hint: let the dog take its step. Press z.",
    "Hint: lift the piece on C8. Press x.",
    `Hint: put a \ mirror on C6, for the ornaments. Press Enter.`,
    "Hint: put a prism pointing west on A6, to finish. Press Enter.",
  ]
  expect app.game.room.is_won()
}

test "a hint's words tell the truth about the move that its key makes" {
  var app = App(each(1..=9))
  solution = copy app.game.puzzle.solution
  for at, move in solution {
    expected = app.game.room.after(move)
    words = take_hint(edit app)
    expect app.game.room == expected and app.notice.is_empty()
    match move {
      :put(place, piece) => {
        is_final = app.game.puzzle.goal.has(Placement { square: place, piece })
          and not solution[at + 1..].any(later => later.changes(place))
        expect words.contains("{piece.title()} on {place.name()}")
        expect words.contains("to finish") == expected.is_won()
        expect words.contains("for the ornaments") == (is_final and not expected.is_won())
        expect words.contains("to coax the dog") == not (is_final or expected.is_won())
      }
      :lift(place) => expect words.contains("lift the piece on {place.name()}")
      :wait => expect words.contains("let the dog take its step")
    }
  }
}

test "a lure isn't said to be for the ornaments, though the same piece ends up there" {
  var app = App(29)
  expect take_hints(edit app, 3) == [
    "Hint: put a prism pointing north on E7, to coax the dog. Press Enter.",
    "Hint: let the dog take its step. Press z.",
    "Hint: lift the piece on E7. Press x.",
  ]
}

test "a piece does what its hint says that it's for" {
  set_time_limit(120s)
  var app = App(each(1..=60)), turns = List<(Text, Square, Room)>()
  while not app.game.room.is_won() {
    words = take_hint(edit app)
    turns.push((words, app.cursor, app.game.room))
  }

  end = app.game.room
  for at, (words, place, then) in turns {
    later = turns[at..].map(turn => turn.2)
    if words.contains("to coax the dog") { expect later.any(each => each.sleeper != then.sleeper) }
    if words.contains("for the ornaments") {
      // It stays to the end, when some ornament needs it.
      expect later.all(each => each.tiles.at(place) == then.tiles.at(place))
      var tiles = copy end.tiles
      tiles.set(place, :empty)
      without = Light(tiles, end.sunbeam, end.sleeper.square)
      expect end.ornaments().any(each => not without.lights(each.square, each.needs))
    }
  }
}

test "when the dog is awake, there's no hint, and asking doesn't count" {
  // The filter draws the dog east, and the mirror sends the beam to meet it.
  var app = App(2)
  play_moves(edit app, [put("C8", :filter(:red))])
  app.wait()
  play_moves(edit app, [put("C4", :mirror(:falling))])
  expect app.game.room.is_dog_awake()
  app.show_hint()
  expect app.notice.is_empty() and not app.game.is_helped
  app.undo()
  expect not app.game.room.is_dog_awake() and app.game.turns == 2
}

test "a hint that finds no way on says to undo, and counts as help" {
  var app = App(5595)
  play_moves(edit app, copy app.game.puzzle.solution[..4])
  expect take_hint(edit app) == "Hint: take back your last turn. Press u."
  expect app.game.turns == 3 and app.game.is_helped
}

test "the hints win in par turns, where they once rotated a piece straight after putting it" {
  set_time_limit(120s)
  var app = App(each(230, 413, 1045, 1433))
  par = app.game.puzzle.par()
  _ = take_hints(edit app, par)
  expect app.game.room.is_won() and app.game.turns == par
}

test "a hint corrects a piece that's rotated the wrong way, on the way or to finish" {
  var app = App(2)
  _ = take_hints(edit app, 3)
  play_moves(edit app, [put("C6", :mirror(:rising))])
  expect take_hint(edit app) == `Hint: put a \ mirror on C6, for the ornaments. Press Enter.`
  expect app.game.turns == 4
  play_moves(edit app, [put("A6", :prism(:north))])
  expect take_hint(edit app) == "Hint: put a prism pointing west on A6, to finish. Press Enter."
  expect app.game.room.is_won() and app.game.turns == 5
}

test "a hint points to a square and says why, and takes no turn" {
  expect screen_after("h").contains("Hint: put a red filter on A5, to coax the dog. Press Enter.")
  expect screen_after("h\rh").contains("C5: the floor")
  expect app_after("hhh").game.turns == 0
}

test "a hint is taken down as soon as its key would do something else" {
  expect screen_after("zh").contains("Hint:")
  expect not screen_after("zh" + each("d", "1", "\t", "r", "\r", "z", "u", "c")).contains("Hint:")
}

test "a key that does nothing leaves a hint up" {
  var app = App.new(2)
  expect line_under_board(render(edit app, "hk"))
    == "Hint: put a red filter on C8, to coax the dog. Press Enter."
  expect line_under_board(render(edit app, "w")) == ""
}

// Presses the key that each hint names, until the room is won.
fn win_by_hints(edit app: App) {
  for _ in 0..200 {
    screen = render(edit app, "h")
    if screen.contains("Every ornament glows") { return }
    _ = render(edit app, hinted_key(screen))
  }

  panic("the hints didn't win")
}

const keys_to_draw = "wasdwasd1234\tr\r\r\r\rxzzuhc"

test "whatever was typed before, doing as the hints say wins" (choices: List<u8>, number: u8) {
  set_time_limit(120s)
  var app = App.new(1 + number % 9), keys = ""
  for choice in choices { keys.push(keys_to_draw[choice % keys_to_draw.size]) }
  _ = render(edit app, keys)
  win_by_hints(edit app)
  expect app.game.room.is_won()
}
