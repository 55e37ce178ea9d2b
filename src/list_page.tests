import extra/term_ui as ui
import ./app { App }
import ./helpers/room_two { short_way }
import ./helpers/screens { app_after, frame_of, render, screen_after }

fn listed_rooms(screen: Str) -> List<Text> {
  screen.lines().filter(row => row.contains(" Room ")).map(row => Text(row.trim()))
}

test "the list shows how each room stands" {
  var app = App.new(2)
  screen = render(edit app, short_way + "l40\rznnl")
  expect screen.contains("Total: 3 stars")
  expect listed_rooms(screen) == [
    "Room 1   ☆☆☆  No best",
    "Room 2   ★★★  Best 4",
    "Room 3   ☆☆☆  No best",
    "Room 4   ☆☆☆  No best",
    "Room 5   ☆☆☆  No best",
    "Room 6   ☆☆☆  No best",
    "Room 7   ☆☆☆  No best",
    "Room 8   ☆☆☆  No best",
    "Room 9   ☆☆☆  No best",
    "Room 40  ☆☆☆  No best   Under way",
    "> Room 42  ☆☆☆  No best",
  ]
  expect render(edit app, "0\r").contains("There's no room with that number.")
  expect render(edit app, "z\x1b").contains("0 turns  Room 42")
}

test "a room is under way while it has turns and isn't standing won" {
  expect screen_after("n" + short_way + "ul").contains("> Room 2  ★★★  Best 4    Under way")
  expect not screen_after(each("zul", "zcl", "hl")).contains("Under way")
}

test "up and down choose a room, as far as the ends, or it can be typed and corrected" {
  (keys, number) = each(
    ("", 2),
    ("\x1b[B\x1b[B\x1b[A", 3),
    ("www", 1),
    ("ssssssssss", 9),
    ("17\x7f2", 12),
    ("7\x7f\x7f", 2),
    ("7s", 3),
    ("0\r5", 5),
  )
  app = app_after("nl{keys}\r")
  expect app.game.puzzle.number == number and app.page is :game and app.game.turns == 0
}

test "the list shows what's typed, and Esc or l goes back to the game as it was" {
  expect screen_after("l17\x7f2").contains("Go to room: 12")
  expect screen_after("d2\rls5" + each("\x1b", "l")) == screen_after("d2\r")
}

test "a number with a comma is refused, and Enter then closes the list in the same room" {
  var app = App.new(2)
  expect render(edit app, "l1,000\r").contains("There's no room with that number.")
  expect render(edit app, "\r").contains("0 turns  Room 2\n")
}

test "no key in the list plays, and q quits" (key: tui.Key, mods: tui.Mods) {
  var app = app_after("\r"), session = ui.Session.new((80, 24))
  before = copy app.game
  session.send_keys("l")
  session.send_event(:key(key, mods))
  session.send_keys("q")
  _ = frame_of(edit session, edit app)
  expect app.game == before and session.has_quit()
}

test "a long list scrolls to keep the chosen room in sight" {
  set_time_limit(120s)
  var app = App.new(1)
  expect render(edit app, "zn".repeat(19) + "l").contains("↑ 4 more")
  for number in reverse 1..20 { expect render(edit app, "w").contains("> Room {number} ") }
  screen = render(edit app, "7".repeat(100) + "8")
  expect screen.contains("↓ 4 more") and screen.contains("778") and screen.contains("q quit")
}
