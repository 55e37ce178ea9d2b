import ./game { Game }
import ./helpers/moves { won_game }
import ./puzzle { Puzzle }

test "at first the list has rooms 1 to 9 and the current one, which is chosen" {
  list = RoomList(Progress(), 42)
  expect list.numbers == [1, 2, 3, 4, 5, 6, 7, 8, 9, 42] and list.chosen_row == 9
  expect RoomList(Progress(), 9).numbers.size == 9
}

test "a turn lists a room for good, even if it's undone, and a hint alone doesn't" {
  var progress = Progress(), played = Game(Puzzle(11)), hinted = Game(Puzzle(10))
  played.play(:wait)
  progress.keep(played, Clock.now())
  _ = played.undo()
  progress.keep(played, Clock.now())
  _ = hinted.hint()
  progress.keep_hint(hinted)
  expect RoomList(progress, 1).numbers[8..] == [9, 11]
}

test "the lowest room that has never been won is listed" {
  var progress = Progress()
  for number in [12, 10, 1, 2, 3, 4, 5, 6, 7, 8] { progress.keep(won_game(number), Clock.now()) }
  expect RoomList(progress, 1).numbers[8..] == [9, 10, 12]
  progress.keep(won_game(9), Clock.now())
  expect RoomList(progress, 1).numbers[8..] == [9, 10, 11, 12]
}

fn submitted(keys: Str) -> RoomNumber? {
  var list = RoomList(Progress(), 3)
  for char in keys.chars { list.type_char(char) }
  list.submit()
}

test submitted {
  ""                    => 3
  "z. x"                => 3
  "40"                  => 40
  "+007"                => 7
  "9223372036854775807" => 9223372036854775807
  "9223372036854775808" => none
  "0"                   => none
  "-1"                  => none
  "1.5"                 => none
}
