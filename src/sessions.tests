// These tests run whole games, as processes that share one simulated disk.
import sim
import server/scenarios { read_file_bytes, set_disk_fault, wait, write_file }
import ./helpers/machine { launch, on_machine, play, press, quit, save_file, warning }
import ./helpers/room_two { prism_on_c5, short_way, usual_way, wake_dog }
import ./helpers/screens { caught_up, line_under_board, rotated, shows }
import ./main
import ./save

fn shows_dog_on_its_way(screen: Str) -> Bool {
  ["2 turns  Room 2", "facing south", "Next: east to B4"].all(words => screen.contains(words))
}

test "a room and its undo are kept after quitting, and the game opens there" with scenarios {
  on_machine(() => {
    expect shows_dog_on_its_way(play("3\rznp", "--room 2"))
    expect shows_dog_on_its_way(play(""))
    expect play("c").contains("0 turns")
    expect shows_dog_on_its_way(play("u"))
    screen = play("uuaawwwww")
    expect screen.contains("0 turns") and screen.contains("A3: the dog")
  })
}

test "the rules come first only if nothing is saved" with scenarios {
  on_machine(() => {
    expect play("").contains("Press any key")
    expect play("nn").contains("Room 3") and play("").contains("Room 3")
  })
}

test "a woken dog is kept, and h doesn't count there" with scenarios {
  on_machine(() => {
    _ = play(prism_on_c5 + "aa1r\rh", "--room 2")
    screen = play("")
    expect screen.contains("Awake!")
      and screen.contains("2 turns")
      and not screen.contains("Helped")
    expect play("uu" + usual_way).contains("★★★  Par 5  Best 5")
  })
}

test "two games that are killed have kept each other's rooms and scores" with scenarios {
  on_machine(() => {
    (first, second) = (launch("--room 2"), launch("--room 2"))
    _ = press(first, short_way + "nz")
    _ = press(second, "zczpzz")
    for game in [first, second] {
      _ = press(game, "d")
      game.signal(:kill)
    }

    expect play("").contains("2 turns  Room 1") and play("nn").contains("1 turn  Room 3")
    screen = play("p")
    expect screen.contains("1 turn  Room 2") and screen.contains("★★★  Par 5  Best 4")
  })
}

test "a game that only looks on overwrites nothing, and picks up the other's play" with scenarios {
  on_machine(() => {
    (player, onlooker) = (launch("--room 2"), launch("--room 2"))
    _ = press(player, short_way)
    expect press(onlooker, each("", "c", "u", "x", "h") + "l").contains("Total: 3 stars")
    _ = press(player, "pz")
    expect press(onlooker, "w\r").contains("1 turn  Room 1")
    expect quit(onlooker) == 0 and play("n").contains("4 turns  Room 2")
  })
}

test "a key in a forgotten window shows the other game's turns, and the next plays" with scenarios {
  on_machine(() => {
    (first, second) = (launch("--room 2"), launch("--room 2"))
    _ = press(first, "3\rzxzz")
    expect quit(first) == 0
    expect shows(press(second, "z"), ["5 turns", caught_up])
    screen = press(second, "z")
    expect screen.contains("6 turns") and not screen.contains(caught_up)
    expect press(second, "awwww").contains("B4: the dog")
    expect shows(press(second, "uuuuussssd"), ["1 turn ", "C8: a filter that passes red"])
  })
}

test "a game that's behind shows the other's mark of help, and its win" with scenarios {
  on_machine(() => {
    (first, second) = (launch("--room 2"), launch("--room 2"))
    _ = press(first, "h")
    expect shows(press(second, "3\r"), ["C8: the floor", "Helped  0 turns", caught_up])
    expect shows(press(second, usual_way), ["earned 1 star.", "★☆☆  Par 5  No best"])
    won = press(first, "c")
    expect shows(won, ["Helped  5 turns", "earned 1 star."]) and not won.contains(caught_up)
    cleared = press(first, "c")
    expect cleared.contains("0 turns") and not cleared.contains("Helped")
  })
}

test "a game that's behind announces a dog that the other woke, and nothing else" with scenarios {
  on_machine(() => {
    (first, second) = (launch("--room 2"), launch("--room 2"))
    _ = press(first, wake_dog)
    screen = press(second, each("u", "h", " ", "\x7f", "."))
    expect shows(screen, ["3 turns", "The light woke the dog!"]) and not screen.contains(caught_up)
    expect press(second, "u").contains("2 turns")
  })
}

test "games in different rooms don't hold each other up" with scenarios {
  on_machine(() => {
    games = [launch("--room 2"), launch("--room 3")]
    for turns in ["1 turn ", "2 turns", "3 turns"] {
      for game in games {
        screen = press(game, "z")
        expect screen.contains(turns) and not screen.contains(caught_up)
      }
    }
  })
}

test "a hint's mark is kept, though another game took a turn there and undid it" with scenarios {
  on_machine(() => {
    first = launch("--room 2")
    _ = press(first, "3\r")
    second = launch()
    _ = press(first, "zu")
    expect quit(first) == 0
    expect press(second, "h").contains("Hint: let the dog take its step. Press z.")
    expect press(second, "np").contains("Helped  1 turn ")
    expect quit(second) == 0 and play("").contains("Helped  1 turn ")
    screen = play("zxww1r\raa2rrr\r")
    expect screen.contains("earned 1 star.") and screen.contains("★☆☆  Par 5  No best")
  })
}

test "a game that's behind shows the other's correction, and can correct it again" with scenarios {
  on_machine(() => {
    first = launch("--room 2")
    _ = press(first, prism_on_c5)
    second = launch()
    _ = press(first, "\r")
    expect shows(press(second, "z"), [caught_up, "1 turn "])
    expect press(second, "www").contains("green east")
    screen = press(second, "2rr\r")
    expect shows(screen, [rotated, "1 turn ", "green south"])
    expect press(second, "aaww").contains("A3: the dog")
    expect shows(press(second, "uddss"), ["0 turns", "C5: the floor"])
  })
}

test "another game's hint in a helped attempt doesn't hold up the next key" with scenarios {
  on_machine(() => {
    first = launch("--room 2")
    _ = press(first, "hz")
    second = launch()
    _ = press(first, "h")
    screen = press(second, "z")
    expect screen.contains("Helped  2 turns") and line_under_board(screen) == ""
  })
}

test "the game opens where a key last played, and a refused key doesn't count" with scenarios {
  on_machine(() => {
    (first, second) = (launch("--room 2"), launch("--room 3"))
    _ = press(second, "z")
    (key, said, title) = each(("u", "There's nothing to undo.", "Room 3"), ("z", "", "Room 2"))
    expect line_under_board(press(first, key)) == said
    for game in [first, second] { game.signal(:kill) }
    expect play("").contains(title)
  })
}

test "a cleared attempt comes back by undo, from this build's save or an earlier's" with scenarios {
  on_machine(() => {
    if each(false, true) {
      write_file(save_file, save.from_earlier_build())
    } else {
      _ = play("3\rzhc", "--room 2")
    }

    game = launch()
    screen = press(game)
    expect screen.contains("0 turns  Room 2") and not screen.contains("Helped")
    expect press(game, "u").contains("Helped  2 turns")
    expect line_under_board(press(game, "h")) == "Hint: lift the piece on C8. Press x."
  })
}

test "without XDG_STATE_HOME, the game saves under the home folder" with scenarios {
  settings: List<Str> = ["HOME=/home/me", each("LANG=C", "XDG_STATE_HOME=")]
  scenarios.run(main.main, autostart: false, settings: settings, () => {
    _ = play("z", "--room 2")
    expect read_file_bytes("/home/me/.local/state/sunbeams/save") is not none
  })
}

test "with nowhere to save, the game warns, and remembers the rooms until it's quit"
    with scenarios {
  scenarios.run(main.main, autostart: false, files: [("/file", "")], () => {
    screen = play("3\rnp", each("--room 2", "XDG_STATE_HOME=/file --room 2"))
    expect screen.contains("1 turn") and screen.contains(warning)
    expect screen.contains("Next: south to A4")
  })
}

test "the game warns until a save succeeds, and that save has all that was missed" with scenarios {
  on_machine(() => {
    game = launch("--room 2")
    expect not press(game, "z").contains(warning)
    set_disk_fault(each(:full, :error))
    expect press(game, "znz").contains(warning) and press(game, "d").contains(warning)
    set_disk_fault(:ok)
    if each(false, true) {
      expect quit(game) == 0
    } else {
      wait(1s)
      expect not press(game).contains(warning)
      game.signal(:kill)
    }

    expect play("").contains("1 turn  Room 3") and play("p").contains("2 turns  Room 2")
  })
}

test "a save that comes late doesn't replace a later position" with scenarios {
  on_machine(() => {
    (first, second) = (launch("--room 2"), launch("--room 2"))
    set_disk_fault(:full)
    expect press(first, short_way).contains(warning)
    set_disk_fault(:ok)
    _ = press(second, "z")
    expect quit(second) == 0 and quit(first) == 0
    screen = play("")
    expect screen.contains("1 turn  Room 2") and screen.contains("★★★  Par 5  Best 4")
  })
}

test "while saving fails, a game that's behind plays on, and its position is kept" with scenarios {
  on_machine(() => {
    (first, second) = (launch("--room 2"), launch("--room 2"))
    _ = press(first, "zzz")
    _ = press(second, each("", "ll"))
    set_disk_fault(:error)
    expect shows(press(second, "z"), ["1 turn ", warning])
    set_disk_fault(:ok)
    expect press(second, "z").contains("2 turns")
    expect shows(press(first, "z"), ["2 turns", caught_up])
  })
}

test "on a full disk, a game that's behind still shows the other's turns" with scenarios {
  on_machine(() => {
    (first, second) = (launch("--room 2"), launch("--room 2"))
    _ = press(first, "zzz")
    set_disk_fault(:full)
    screen = press(second, "z")
    expect shows(screen, ["3 turns", caught_up]) and not screen.contains(warning)
    expect shows(press(second, "z"), ["4 turns", warning])
  })
}

test "quitting waits for another game's slow save" with scenarios {
  on_machine(() => {
    (first, second) = (launch("--room 1"), launch("--room 2"))
    set_disk_fault(:slow(10s))
    _ = press(first, "z")
    wait(10s * each(0..4))  // The first game is held up at each of its syncs in turn.
    set_disk_fault(:ok)
    second.type_text("zzq")
    expect second.wait_for_exit(1m) == 0
    wait(10s)
    expect play("", "--room 2").contains("2 turns") and play("p").contains("1 turn")
  })
}

test "games that save at the same time lose nothing" with scenarios {
  set_time_limit(120s)
  on_machine(() => {
    (first, second) = (launch("--room 1"), launch("--room 2"))
    simulate(only: [], () => {
      first.type_text("zzzq")
      second.type_text("zzq")
      expect first.wait_for_exit(1h) == 0 and second.wait_for_exit(1h) == 0
    })

    expect play("", "--room 1").contains("3 turns") and play("n").contains("2 turns")
  })
}

test "of two keys at the same time in one room, one plays and the other shows that" with scenarios {
  set_time_limit(120s)
  on_machine(() => {
    games = [launch("--room 2"), launch("--room 2")]
    (key, played) = each(("\r", "C8: a / mirror"), ("h", "Helped  0 turns"))
    sim.set_max_delay(20ms)  // A game that's kept waiting for 2 s counts its save as failed.
    simulate(only: [], () => {
      games[0].type_text(key)
      games[1].type_text("z")
      wait(5s)
    })

    screens = games.map(game => press(game)) + [play("")]
    expect screens.count(screen => screen.contains(caught_up)) == 1
    was_key_first = screens[1].contains(caught_up)
    for screen in screens {
      expect screen.contains(played) == was_key_first and not screen.contains(warning)
      expect was_key_first or screen.contains("1 turn ")
    }
  })
}

test "whatever fails during a turn, the save opens, and has lost that turn at most" with scenarios {
  set_time_limit(120s)
  on_machine(() => {
    game = launch("--room 2")
    _ = press(game, "z")
    simulate(() => {
      game.type_text("z")
      wait(500ms)
    })

    game.signal(:kill)
    screen = play("")
    expect screen.contains("1 turn  Room 2") or screen.contains("2 turns  Room 2")
  })
}
