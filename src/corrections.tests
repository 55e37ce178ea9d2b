// Corrections, as a player makes them in room 2. scene.tests has the rule itself.
import server/scenarios
import ./app { App }
import ./helpers/machine { on_machine, play }
import ./helpers/pictures { square }
import ./helpers/room_two { prism_on_c5 }
import ./helpers/screens { render, rotated, screen_after, shows }

fn dog_square(app: App) -> Text { app.game.room.sleeper.square.name() }

test "a prism that was just put down rotates for free, and one undo takes it all back" {
  var app = App.new(2)
  _ = render(edit app, prism_on_c5)
  for (keys, tip, next) in [
    ("\r", "east", "south to A4"),
    ("\r", "south", "stays put"),
    ("\r\r", "north", "south to A4"),
  ] {
    expect shows(render(edit app, keys), [rotated, "1 turn ", "green {tip}", "Next: {next}"])
    expect dog_square(app) == "A3"
  }

  screen = render(edit app, "u")
  expect shows(screen, ["0 turns", "C5: the floor", "prism ×1"]) and not screen.contains(rotated)
}

test "a correction can win, and earns what the put would have" {
  var app = App.new(2)
  expect shows(render(edit app, "3\rzxww1\r\r"), [rotated, "4 turns", `C6: a \ mirror`])
  expect app.game.room.beams.color_at(square("B6")) != :dark
  won = render(edit app, "aa2\r\r\r\r")
  expect shows(won, ["5 turns", "This win earned 3 stars.", "★★★  Par 5  Best 5"])
  expect dog_square(app) == "B4" and not won.contains(rotated)
  expect render(edit app, "\r") == won
}

test "a hint between the put and its correction still counts as help" {
  expect shows(screen_after("n3\rzxww1\r\raa2\rh\r"), ["Helped  5 turns", "earned 1 star."])
}

test "rotating an older piece takes a turn, which becomes a wait if it's corrected back" {
  var app = App.new(2)
  screen = render(edit app, "3\rddddddddd1\r\r")
  expect shows(screen, [`L8: a \ mirror`, "2 turns", "Next: east to B4"])
    and dog_square(app) == "A4"
  expect render(edit app, "z").contains("3 turns") and dog_square(app) == "B4"
  for (mirror, turns, is_free) in [("/", 4, false), (`\`, 4, true), ("/", 5, false)] {
    after = render(edit app, "\r")
    expect shows(after, ["L8: a {mirror} mirror", "{turns} turns"])
    expect after.contains(rotated) == is_free
  }
}

test "a correction can wake the dog" {
  var app = App.new(2)
  _ = render(edit app, prism_on_c5 + "aa1\r")
  expect app.game.room.beams.color_at(square("A8")) != :dark
  woken = render(edit app, "\r")
  expect shows(woken, ["The light woke the dog!", `A5: a \ mirror`, "2 turns"])
  expect dog_square(app) == "A4" and not woken.contains(rotated)
  expect render(edit app, "\r") == woken
  expect shows(render(edit app, "u"), ["1 turn ", "A5: the floor", "Asleep"])
  expect dog_square(app) == "A3"
}

test "r and Space correct too, but swapping in another kind takes a turn" {
  var app = App.new(2)
  expect shows(render(edit app, prism_on_c5 + "darr "), [rotated, "green south", "1 turn "])
  screen = render(edit app, "3\r")
  expect shows(screen, ["2 turns", "C5: a filter", "prism ×1"]) and not screen.contains(rotated)
}

test "there's nothing to correct after a clearing, until that's undone" {
  var app = App.new(2)
  screen = render(edit app, prism_on_c5 + "cr\r")
  expect shows(screen, ["1 turn ", "green east"]) and not screen.contains(rotated)
  expect shows(render(edit app, "uur\r"), [rotated, "1 turn ", "green south"])
}

test "a correction is kept after quitting, and so is the chance to make one" with scenarios {
  on_machine(() => {
    for screen in [play(prism_on_c5 + "zu\r", "--room 2"), play("www")] {
      expect screen.contains("1 turn ") and screen.contains("green east")
    }

    if each(false, true) {
      screen = play("www2rr\r")
      expect screen.contains("1 turn ") and screen.contains("green south")
    }

    screen = play("uwww")
    expect screen.contains("0 turns") and screen.contains("C5: the floor")
  })
}
