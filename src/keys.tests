import ./floor
import ./helpers/pictures { square }
import ./helpers/room_two { wake_dog }
import ./helpers/screens { app_after, render, screen_after, shows }

fn tile_after(keys: Str, name: Str) -> floor.Tile {
  app_after(keys).game.room.tiles.at(square(name))
}

test "arrows and letters move the cursor, which stops at the walls" {
  expect screen_after("").contains("A5")
  expect screen_after("\x1b[C\x1b[Bds").contains("C7")
  expect screen_after("wwwwwwaas").contains("A2")
}

test "each cursor key moves its own way" {
  (letter, arrow, name) =
    each(("w", "\x1b[A", "B4"), ("d", "\x1b[C", "C5"), ("s", "\x1b[B", "B6"), ("a", "\x1b[D", "A5"))
  expect app_after("d" + each(letter, arrow)).cursor == square(name)
}

test "digits choose a slot, and Tab goes around them all" {
  expect ["1", "2", "3", "34"].map(keys => app_after(keys).chosen_slot) == [0, 1, 2, 2]
  expect ["\t", "\t\t", "\t\t\t"].map(keys => app_after(keys).chosen_slot) == [1, 2, 0]
}

test "a piece is chosen, rotated and put down" {
  expect tile_after(each("d\r", "d ", "d9\r"), "B5") == :piece(:mirror(:rising))
  expect tile_after("dr\r", "B5") == :piece(:mirror(:falling))
  expect tile_after(each("d2\r", "d\t\r"), "B5") == :piece(:filter(:red))
}

test "Enter on the piece that's held rotates it, if it can be rotated" {
  expect tile_after("d\r\r", "B5") == :piece(:mirror(:falling))
  expect app_after("d2\r\r").game.turns == 1
  expect screen_after("d2\r\r").contains("That piece is there already.")
}

test "an Enter that's refused doesn't rotate the piece that's held" {
  var app = App.new(2)
  woken = render(edit app, wake_dog)
  expect woken.contains("The light woke the dog!") and render(edit app, "\r") == woken
}

test "a piece goes back by lifting, undoing or clearing" {
  expect tile_after("d\r" + each("x", "\x7f", "\x1b[3~", "u", "zzc"), "B5") == :empty
}

test "clearing the room can be undone" { expect screen_after("d\rzcu") == screen_after("d\rz") }

test "only putting, lifting and waiting take a turn" {
  expect app_after("d2r1\t\rxz.").game.turns == 4
}

test "a refusal is explained until the next key" {
  expect screen_after("2\rd\r").contains("You have none of those left.")
  expect not screen_after("2\rd\rd").contains("You have none of those left.")
  expect screen_after("u").contains("There's nothing to undo.")
}

test "waking the dog stops play, until it's undone or the room is cleared" {
  var app = App.new(2)
  screen = render(edit app, wake_dog + each("", "z", "x", "d\r"))
  expect screen.contains("The light woke the dog!") and screen.contains("Awake! Woof!")
  expect screen.contains("3 turns") and not screen.contains("Next:")
  (key, words) = each(("u", "Asleep, facing south"), ("c", "Asleep, facing north"))
  expect render(edit app, key).contains(words)
}

test "n and p change rooms, as far as there are any" {
  expect screen_after("\rnnp").contains("Room 2") and app_after("\rn").game.turns == 0
  expect screen_after("p").contains("There's no room beyond this one.")
  var last = App.new(Int.max_value())
  expect render(edit last, "n").contains("There's no room beyond this one.")
}

test "Backspace lifts a piece and erases a digit, when it's sent as Ctrl-H too" {
  var playing = App.new(2)
  screen = render(edit playing, "3\r\x08")
  expect shows(screen, ["C8: the floor", "2 turns"]) and not screen.contains("Helped")
  expect render(edit playing, "l12\x08\r").contains("0 turns  Room 1\n")
}

test "on every page, Backspace does the same however it's sent" (choices: [u8; 8]) {
  set_time_limit(120s)
  some_keys = "\x7f\x7f\x7f\r\rd2hl?"
  var by_del = App.new(1), by_ctrl_h = copy by_del
  for choice in choices {
    key = "{Char(some_keys[choice % some_keys.size])}"
    expect render(edit by_del, key) == render(edit by_ctrl_h, key.replace("\x7f", "\x08"))
  }
}
