// A room is kept after leaving it, and after quitting.
import server/scenarios { read_file_bytes, write_file }
import ./app { App }
import ./helpers/machine { launch, on_machine, play, press, save_file }
import ./helpers/room_two { prism_on_c5, usual_way, wake_dog }
import ./helpers/screens { app_after, line_under_board, render, screen_after }
import ./main
import ./save

test "a room is as it was left, even if it's helped, cleared or won, or the dog is awake" {
  var app = App.new(2)
  _ = render(edit app, each("3\rz", "zhu", "3\rzhc", wake_dog, "h\rhzhxh\rh\r"))
  left = copy app.game
  _ = render(edit app, each("np", "pzhn"))
  expect app.game == left
}

test "a piece that was left on the floor still has its slot" {
  expect screen_after("2\rnp2").contains(">2 ▌r▐ red filter ×0")
}

test "undo goes back through a clearing, after leaving the room" {
  expect app_after("zzcnpu").game.turns == 2 and app_after("zzcnpunpuu").game.turns == 0
}

fn shows_dog_on_its_way(screen: Str) -> Bool {
  ["2 turns  Room 2", "facing south", "Next: east to B4"].all(words => screen.contains(words))
}

test "a room and its undo are kept after quitting, and the game opens there" with scenarios {
  on_machine(() => {
    expect shows_dog_on_its_way(play("3\rznp", "--room 2"))
    expect shows_dog_on_its_way(play(""))
    expect play("c").contains("0 turns")
    expect shows_dog_on_its_way(play("u"))
    screen = play("uuaawwwww")
    expect screen.contains("0 turns") and screen.contains("A3: the dog")
  })
}

test "the rules come first only if nothing is saved" with scenarios {
  on_machine(() => {
    expect play("").contains("Press any key")
    expect play("nn").contains("Room 3") and play("").contains("Room 3")
  })
}

test "a woken dog is kept, and h doesn't count there" with scenarios {
  on_machine(() => {
    _ = play(prism_on_c5 + "aa1r\rh", "--room 2")
    screen = play("")
    expect screen.contains("Awake!")
      and screen.contains("2 turns")
      and not screen.contains("Helped")
    expect play("uu" + usual_way).contains("★★★  Par 5  Best 5")
  })
}

test "a cleared attempt comes back by undo, from this build's save or an earlier's" with scenarios {
  on_machine(() => {
    if each(false, true) {
      write_file(save_file, save.from_earlier_build())
    } else {
      _ = play("3\rzhc", "--room 2")
    }

    game = launch()
    screen = press(game)
    expect screen.contains("0 turns  Room 2") and not screen.contains("Helped")
    expect press(game, "u").contains("Helped  2 turns")
    expect line_under_board(press(game, "h")) == "Hint: lift the piece on C8. Press x."
  })
}

test "without XDG_STATE_HOME, the game saves under the home folder" with scenarios {
  settings: List<Str> = ["HOME=/home/me", each("LANG=C", "XDG_STATE_HOME=")]
  scenarios.run(main.main, autostart: false, settings: settings, () => {
    _ = play("z", "--room 2")
    expect read_file_bytes("/home/me/.local/state/sunbeams/save") is not none
  })
}
