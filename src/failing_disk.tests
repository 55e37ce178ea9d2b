// Play goes on while saving fails, and what was missed is saved later.
import server/scenarios { set_disk_fault, wait }
import ./helpers/machine { launch, on_machine, play, press, quit, warning }
import ./helpers/room_two { short_way }
import ./helpers/screens { caught_up, shows }
import ./main

test "with nowhere to save, the game warns, and remembers the rooms until it's quit"
    with scenarios {
  scenarios.run(main.main, autostart: false, files: [("/file", "")], () => {
    screen = play("3\rnp", each("--room 2", "XDG_STATE_HOME=/file --room 2"))
    expect screen.contains("1 turn") and screen.contains(warning)
    expect screen.contains("Next: south to A4")
  })
}

test "the game warns until a save succeeds, and that save has all that was missed" with scenarios {
  on_machine(() => {
    game = launch("--room 2")
    expect not press(game, "z").contains(warning)
    set_disk_fault(each(:full, :error))
    expect press(game, "znz").contains(warning) and press(game, "d").contains(warning)
    set_disk_fault(:ok)
    if each(false, true) {
      expect quit(game) == 0
    } else {
      wait(1s)
      expect not press(game).contains(warning)
      game.signal(:kill)
    }

    expect play("").contains("1 turn  Room 3") and play("p").contains("2 turns  Room 2")
  })
}

test "a save that comes late doesn't replace a later position" with scenarios {
  on_machine(() => {
    (first, second) = (launch("--room 2"), launch("--room 2"))
    set_disk_fault(:full)
    expect press(first, short_way).contains(warning)
    set_disk_fault(:ok)
    _ = press(second, "z")
    expect quit(second) == 0 and quit(first) == 0
    screen = play("")
    expect screen.contains("1 turn  Room 2") and screen.contains("★★★  Par 5  Best 4")
  })
}

test "while saving fails, a game that's behind plays on, and its position is kept" with scenarios {
  on_machine(() => {
    (first, second) = (launch("--room 2"), launch("--room 2"))
    _ = press(first, "zzz")
    _ = press(second, each("", "ll"))
    set_disk_fault(:error)
    expect shows(press(second, "z"), ["1 turn ", warning])
    set_disk_fault(:ok)
    expect press(second, "z").contains("2 turns")
    expect shows(press(first, "z"), ["2 turns", caught_up])
  })
}

test "on a full disk, a game that's behind still shows the other's turns" with scenarios {
  on_machine(() => {
    (first, second) = (launch("--room 2"), launch("--room 2"))
    _ = press(first, "zzz")
    set_disk_fault(:full)
    screen = press(second, "z")
    expect shows(screen, ["3 turns", caught_up]) and not screen.contains(warning)
    expect shows(press(second, "z"), ["4 turns", warning])
  })
}

test "whatever fails during a turn, the save opens, and has lost that turn at most" with scenarios {
  set_time_limit(120s)
  on_machine(() => {
    game = launch("--room 2")
    _ = press(game, "z")
    simulate(() => {
      game.type_text("z")
      wait(500ms)
    })

    game.signal(:kill)
    screen = play("")
    expect screen.contains("1 turn  Room 2") or screen.contains("2 turns  Room 2")
  })
}
