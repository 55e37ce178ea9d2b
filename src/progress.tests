import ./helpers/moves { won_game }

fn after_waits(count: Size) -> Game {
  var current = Game(Puzzle(2))
  for _ in 0..count { current.play(:wait) }
  current
}

fn kept_at(current: Game, second: u8) -> Progress {
  var progress = Progress()
  progress.keep(current, Moment.from_seconds(second))
  progress
}

// The order mustn't matter.
fn both(a: Progress, b: Progress) -> Progress {
  var one_way = a, other_way = copy b
  one_way.merge(b)
  other_way.merge(a)
  expect one_way == other_way
  one_way
}

test "the position changed last is kept, with the better score" {
  entry = both(kept_at(won_game(2), 1), kept_at(after_waits(1), 2)).entry(2)
  expect entry.position.history.steps == [:turn(:wait)] and entry.position.is_under_way
  expect entry.score == Score { stars: 3, best: 5 }
}

test "a change replaces the one before it, even if the clock was put back" {
  var earlier = kept_at(after_waits(1), 9)
  earlier.visit(2, Moment.from_seconds(9))
  var later = copy earlier
  later.keep(after_waits(2), Moment.from_seconds(1))
  later.visit(3, Moment.from_seconds(1))
  expect both(earlier, later) == later
}

test "a hint's mark isn't lost to a game that hasn't heard of it" {
  var current = after_waits(each(0, 1))
  unaware = if current.turns == 0 { Progress() } else { kept_at(current, 1) }
  var aware = copy unaware
  _ = current.hint()
  aware.keep_hint(current)
  expect both(aware, unaware).entry(2).position.history.is_helped
}

test "a hint doesn't displace the turns that another game has taken since" {
  var current = after_waits(1), behind = kept_at(current, 1)
  ahead = kept_at(after_waits(2), 2)
  if each(false, true) { behind.merge(ahead) }
  _ = current.hint()
  behind.keep_hint(current)
  expect both(behind, ahead) == ahead
}

// For tests of saves that today's game wouldn't write.
pub fn with_only(number: RoomNumber, take entry: Entry) -> Progress {
  Progress { entries: Map.of_pairs([(number, entry)]) }
}
