// What's left from the builds in which every rotation took a turn: their saves, and their pars.
import server/scenarios { write_file }
import ./game { Game, History, Step }
import ./helpers/machine { launch, on_machine, play, press, save_file }
import ./helpers/moves { follow_hints, lift, put }
import ./helpers/screens { shows }
import ./progress { Entry, Position }
import ./puzzle { Puzzle }
import ./save
import ./score { Score }

test "a rotation that took a turn before there were corrections is still that turn" {
  north = put("C5", :prism(:north))
  (east, south) = (put("C5", :prism(:east)), put("C5", :prism(:south)))
  history = History { steps: [:turn(north), :turn(east)] }
  var current = Game.restore(Puzzle(2), history) else panic("an old history was refused")
  expect current.turns == 2 and current.room.sleeper.square.name() == "A4"
  current.play(south)
  expect current.history().steps == [:turn(north), :turn(south)]
  expect current.undo() and current.turns == 1 and current.room.sleeper.square.name() == "A3"
}

// What the hints did in room 413 before there were corrections.
fn old_plan_for_413() -> List<Move> {
  [
    put("F6", :prism(:north)),
    :wait,
    :wait,
    lift("F6"),
    put("F5", :prism(:north)),
    put("F5", :prism(:south)),
    put("F8", :mirror(:falling)),
    put("K5", :mirror(:falling)),
    put("D5", :mirror(:rising)),
    put("A7", :mirror(:falling)),
    put("K7", :mirror(:rising)),
  ]
}

test "a save from any point in a plan from before corrections opens, and its hints win" {
  set_time_limit(120s)
  made = Puzzle(413)
  old_plan = old_plan_for_413()
  for done in 0..=old_plan.size {
    steps = old_plan[..done].map(move => Step.turn(move))
    history = History { steps, is_helped: true, plan: copy old_plan[done..] }
    var current = Game.restore(made, history) else panic("an old history was refused")
    expect current.room == after_all(made.start, old_plan[..done]) and current.turns == done
    expect current.is_helped and current.history().plan == if done < 6 { [] } else { history.plan }
    _ = follow_hints(edit current)
  }
}

// Room 413 won in 12 turns, as it was saved when its par was 11.
fn save_with_old_win(is_cleared: Bool) -> List<u8> {
  var steps = [Step.turn(:wait)] + old_plan_for_413().map(move => Step.turn(move))
  if is_cleared { steps.push(:clearing(false)) }
  position = Position { history: Frozen.of(History { steps }), changed_at: Moment.from_seconds(1) }
  entry = Entry { position, has_had_turn: true, score: Score { stars: 2, best: 12 } }
  save.contents_for(progress.with_only(413, entry))
}

test "a best that's within today's par has three stars on entering, and keeps them" with scenarios {
  set_time_limit(120s)
  on_machine(() => {
    (is_cleared, turns) = each((false, "12 turns"), (true, " 0 turns"))
    write_file(save_file, save_with_old_win(is_cleared))
    (arguments, keys) = each(("--room 413", ""), ("--room 1", "l413\r"))
    game = launch(arguments)
    screen = press(game, keys)
    expect shows(screen, [turns, "★★★  Par 12  Best 12"])
    expect screen.contains("This win earned 3 stars.") == not is_cleared
    game.signal(:kill)
    expect play("l", "--room 1").contains("Total: 3 stars")
  })
}

test "a best that an older build saves in the open room gets its three stars" with scenarios {
  set_time_limit(120s)
  on_machine(() => {
    game = launch("--room 413")
    write_file(save_file, save_with_old_win(each(false, true)))
    expect press(game, each("z", "ll")).contains("★★★  Par 12  Best 12")
    game.signal(:kill)
    expect play("l", "--room 1").contains("Total: 3 stars")
  })
}

test "a room's par stays as it was before corrections, if its hints never needed one" {
  (number, par) = each((2113, 14), (3257, 11))
  expect Puzzle(number).par() == par
}
