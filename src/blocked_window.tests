// The warning that the dog is asleep on the square where the sunbeam comes in.
import server/scenarios
import ./app { App, play_moves }
import ./floor
import ./helpers/machine { launch, on_machine, play, press, quit }
import ./helpers/moves { lift, put }
import ./helpers/room_two { block_window }
import ./helpers/screens { blocking, caught_up, line_under_board, render, shows }

test "a dog that blocks the window is announced, until that's undone" with scenarios {
  on_machine(() => {
    game = launch("--room 2")
    for (keys, words) in [(block_window, "9 turns"), ("s", "C8: the dog"), ("z", "10 turns")] {
      screen = press(game, keys)
      expect shows(screen, [words, "Asleep"]) and not screen.contains("Helped")
      expect line_under_board(screen) == blocking
    }

    expect quit(game) == 0 and line_under_board(play("")) == blocking
    screen = play("uua")
    expect shows(screen, ["8 turns", "B8: the dog", "Next: east to C8"])
    expect line_under_board(screen) == ""
  })
}

test "a window that another game has blocked is announced at the next key" with scenarios {
  on_machine(() => {
    (first, second) = (launch("--room 2"), launch("--room 2"))
    _ = press(first, block_window)
    screen = press(second, "x")
    expect screen.contains("9 turns") and line_under_board(screen) == caught_up
    expect line_under_board(press(second, "k")) == blocking
  })
}

// Random play hardly ever gets the dog there, so these were found by a search.
fn with_dog_at_window(is_on_north_wall: Bool) -> App {
  (rising, falling) = (floor.Piece.mirror(:rising), floor.Piece.mirror(:falling))
  var playing = App(if is_on_north_wall { 40 } else { 2 })
  if is_on_north_wall {
    play_moves(edit playing, [
      :wait,
      put("G4", :prism(:north)),
      :wait,
      put("I4", rising),
      put("F4", falling),
      put("I3", falling),
      put("F1", falling),
      lift("F1"),
      :wait,
      put("F2", rising),
      put("C3", falling),
    ])
  } else {
    play_moves(edit playing, [
      put("C7", :filter(:red)),
      put("C5", falling),
      put("C7", :prism(:north)),
      lift("C5"),
      lift("C7"),
      put("C8", :prism(:north)),
      :wait,
      lift("C8"),
      put("C7", :prism(:south)),
      lift("C7"),
    ])
  }

  playing
}

// Some of these come back from another page or room, and some do nothing at all.
const any_keys: List<Str> = [
  "w", "a", "s", "\t", "r", "\r", "x", "z", "z", "h", "h", "u", "cu", "ll", "? ", "pn", "k", "\x1b",
]

test "the line says that the window is blocked just when it is, if the last key said nothing" (
  is_on_north_wall: Bool,
  choices: [u8; 6],
) {
  set_time_limit(120s)
  var playing = with_dog_at_window(is_on_north_wall)
  for keys in ["d"] + choices.map(choice => any_keys[choice % any_keys.size]) {
    before = copy playing.game
    said = line_under_board(render(edit playing, keys))
    now = playing.game.room
    is_blocked = now.sleeper.square == now.sunbeam.square and not now.is_dog_awake()

    // A put or a lift that takes no turn says why.
    has_message = keys == "h" or (keys is "\r" | "x" and playing.game.turns == before.turns)
    expect (said == blocking) == (is_blocked and not has_message)
    if is_blocked and keys == "h" { expect said.starts_with("Hint:") }
    if keys != "h" { expect playing.game.is_helped == before.is_helped }
  }
}
