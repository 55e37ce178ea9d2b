// Saves that are damaged or can't be read.
import server/scenarios { read_file_bytes, run_command, write_file }
import ./game { History }
import ./helpers/machine { launch, on_machine, play, press, quit, save_file, warning }
import ./helpers/moves { lift }
import ./progress { Entry, Position }
import ./save

test "a damaged save is named and left alone" with scenarios {
  on_machine(() => {
    _ = play("z", "--room 2")
    whole = read_file_bytes(save_file) else panic("nothing was saved")
    half = whole[..whole.size / 2]
    write_file(save_file, half)
    result = run_command(each("", "--room 3"))
    expect result.exit_code == 1 and result.stderr.contains(save_file)
    expect read_file_bytes(save_file) == copy half
  })
}

test "a save that can't be read is named, and the game exits with 1" with scenarios {
  on_machine(() => {
    write_file("{save_file}/folder", "")
    result = run_command("")
    expect result.exit_code == 1 and result.stderr.contains(save_file)
  })
}

// No game could have left room 3 like this, since there's nothing there to lift.
fn forged_save() -> List<u8> {
  history = Frozen.of(History { steps: [:turn(lift("A1"))] })
  position = Position { history, changed_at: Moment.from_seconds(1) }
  save.contents_for(progress.with_only(3, Entry { position }))
}

test "a save with an illegal move is named and left alone, on entering its room" with scenarios {
  on_machine(() => {
    write_file(save_file, forged_save())
    result = run_command("--room 3")
    expect result.exit_code == 1 and result.stderr.contains(save_file)
    expect read_file_bytes(save_file) == forged_save()

    game = launch("--room 2")
    before = read_file_bytes(save_file)
    game.type_text("nz")
    expect game.wait_for_exit(5s) == 1 and game.terminal_output().contains(save_file)
    expect read_file_bytes(save_file) == before
  })
}

test "a save with an illegal move is named when a key finds it in the open room" with scenarios {
  on_machine(() => {
    game = launch("--room 3")
    write_file(save_file, forged_save())
    game.type_text("zz")
    expect game.wait_for_exit(5s) == 1 and game.terminal_output().contains(save_file)
    expect run_command("--room 3").stderr.contains("is damaged")
  })
}

test "a save that's damaged during play is left alone, and named on quitting" with scenarios {
  on_machine(() => {
    game = launch("--room 2")
    write_file(save_file, "")
    screen = press(game, "znp")
    expect screen.contains("1 turn") and screen.contains(warning)
    expect quit(game) == 1 and game.terminal_output().contains(save_file)
    expect read_file_bytes(save_file) is some([])
  })
}
