// Two games that are open at once, and share the save.
import sim
import server/scenarios { set_disk_fault, wait }
import ./helpers/machine { launch, on_machine, play, press, quit, warning }
import ./helpers/room_two { prism_on_c5, short_way, usual_way, wake_dog }
import ./helpers/screens { caught_up, line_under_board, rotated, shows }

test "two games that are killed have kept each other's rooms and scores" with scenarios {
  on_machine(() => {
    (first, second) = (launch("--room 2"), launch("--room 2"))
    _ = press(first, short_way + "nz")
    _ = press(second, "zczpzz")
    for game in [first, second] {
      _ = press(game, "d")
      game.signal(:kill)
    }

    expect play("").contains("2 turns  Room 1") and play("nn").contains("1 turn  Room 3")
    screen = play("p")
    expect screen.contains("1 turn  Room 2") and screen.contains("★★★  Par 5  Best 4")
  })
}

test "a game that only looks on overwrites nothing, and picks up the other's play" with scenarios {
  on_machine(() => {
    (player, onlooker) = (launch("--room 2"), launch("--room 2"))
    _ = press(player, short_way)
    expect press(onlooker, each("", "c", "u", "x", "h") + "l").contains("Total: 3 stars")
    _ = press(player, "pz")
    expect press(onlooker, "w\r").contains("1 turn  Room 1")
    expect quit(onlooker) == 0 and play("n").contains("4 turns  Room 2")
  })
}

test "a key in a forgotten game shows the other's turns, and the next key plays" with scenarios {
  on_machine(() => {
    (first, second) = (launch("--room 2"), launch("--room 2"))
    _ = press(first, "3\rzxzz")
    expect quit(first) == 0
    expect shows(press(second, "z"), ["5 turns", caught_up])
    screen = press(second, "z")
    expect screen.contains("6 turns") and not screen.contains(caught_up)
    expect press(second, "awwww").contains("B4: the dog")
    expect shows(press(second, "uuuuussssd"), ["1 turn ", "C8: a filter that passes red"])
  })
}

test "a game that's behind shows the other's mark of help, and its win" with scenarios {
  on_machine(() => {
    (first, second) = (launch("--room 2"), launch("--room 2"))
    _ = press(first, "h")
    expect shows(press(second, "3\r"), ["C8: the floor", "Helped  0 turns", caught_up])
    expect shows(press(second, usual_way), ["earned 1 star.", "★☆☆  Par 5  No best"])
    won = press(first, "c")
    expect shows(won, ["Helped  5 turns", "earned 1 star."]) and not won.contains(caught_up)
    cleared = press(first, "c")
    expect cleared.contains("0 turns") and not cleared.contains("Helped")
  })
}

test "a game that's behind announces a dog that the other woke, and nothing else" with scenarios {
  on_machine(() => {
    (first, second) = (launch("--room 2"), launch("--room 2"))
    _ = press(first, wake_dog)
    screen = press(second, each("u", "h", " ", "\x7f", "."))
    expect shows(screen, ["3 turns", "The light woke the dog!"]) and not screen.contains(caught_up)
    expect press(second, "u").contains("2 turns")
  })
}

test "games in different rooms don't hold each other up" with scenarios {
  on_machine(() => {
    games = [launch("--room 2"), launch("--room 3")]
    for turns in ["1 turn ", "2 turns", "3 turns"] {
      for game in games {
        screen = press(game, "z")
        expect screen.contains(turns) and not screen.contains(caught_up)
      }
    }
  })
}

test "a hint's mark is kept, though another game took a turn there and undid it" with scenarios {
  on_machine(() => {
    first = launch("--room 2")
    _ = press(first, "3\r")
    second = launch()
    _ = press(first, "zu")
    expect quit(first) == 0
    expect press(second, "h").contains("Hint: let the dog take its step. Press z.")
    expect press(second, "np").contains("Helped  1 turn ")
    expect quit(second) == 0 and play("").contains("Helped  1 turn ")
    screen = play("zxww1r\raa2rrr\r")
    expect screen.contains("earned 1 star.") and screen.contains("★☆☆  Par 5  No best")
  })
}

test "a game that's behind shows the other's correction, and can correct it again" with scenarios {
  on_machine(() => {
    first = launch("--room 2")
    _ = press(first, prism_on_c5)
    second = launch()
    _ = press(first, "\r")
    expect shows(press(second, "z"), [caught_up, "1 turn "])
    expect press(second, "www").contains("green east")
    screen = press(second, "2rr\r")
    expect shows(screen, [rotated, "1 turn ", "green south"])
    expect press(second, "aaww").contains("A3: the dog")
    expect shows(press(second, "uddss"), ["0 turns", "C5: the floor"])
  })
}

test "another game's hint in a helped attempt doesn't hold up the next key" with scenarios {
  on_machine(() => {
    first = launch("--room 2")
    _ = press(first, "hz")
    second = launch()
    _ = press(first, "h")
    screen = press(second, "z")
    expect screen.contains("Helped  2 turns") and line_under_board(screen) == ""
  })
}

test "the game opens where a key last played, and a refused key doesn't count" with scenarios {
  on_machine(() => {
    (first, second) = (launch("--room 2"), launch("--room 3"))
    _ = press(second, "z")
    (key, said, title) = each(("u", "There's nothing to undo.", "Room 3"), ("z", "", "Room 2"))
    expect line_under_board(press(first, key)) == said
    for game in [first, second] { game.signal(:kill) }
    expect play("").contains(title)
  })
}

test "quitting waits for another game's slow save" with scenarios {
  on_machine(() => {
    (first, second) = (launch("--room 1"), launch("--room 2"))
    set_disk_fault(:slow(10s))
    _ = press(first, "z")
    wait(10s * each(0..4))  // The first game is held up at each of its syncs in turn.
    set_disk_fault(:ok)
    second.type_text("zzq")
    expect second.wait_for_exit(1m) == 0
    wait(10s)
    expect play("", "--room 2").contains("2 turns") and play("p").contains("1 turn")
  })
}

test "games that save at the same time lose nothing" with scenarios {
  set_time_limit(120s)
  on_machine(() => {
    (first, second) = (launch("--room 1"), launch("--room 2"))
    simulate(only: [], () => {
      first.type_text("zzzq")
      second.type_text("zzq")
      expect first.wait_for_exit(1h) == 0 and second.wait_for_exit(1h) == 0
    })

    expect play("", "--room 1").contains("3 turns") and play("n").contains("2 turns")
  })
}

test "of two keys at the same time in one room, one plays and the other shows that" with scenarios {
  set_time_limit(120s)
  on_machine(() => {
    games = [launch("--room 2"), launch("--room 2")]
    (key, played) = each(("\r", "C8: a / mirror"), ("h", "Helped  0 turns"))
    sim.set_max_delay(20ms)  // A game that's kept waiting for 2 s counts its save as failed.
    simulate(only: [], () => {
      games[0].type_text(key)
      games[1].type_text("z")
      wait(5s)
    })

    screens = games.map(game => press(game)) + [play("")]
    expect screens.count(screen => screen.contains(caught_up)) == 1
    was_key_first = screens[1].contains(caught_up)
    for screen in screens {
      expect screen.contains(played) == was_key_first and not screen.contains(warning)
      expect was_key_first or screen.contains("1 turn ")
    }
  })
}
