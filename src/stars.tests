// Par, the mark of help, and what a win earns, as the screen shows them.
import server/scenarios
import ./app { App }
import ./helpers/machine { on_machine, play }
import ./helpers/room_two { hinted_way, short_way, usual_way }
import ./helpers/screens { render, screen_after }

test "a room shows its par, and at first no stars or best" {
  (keys, par) = each(("", 9), ("n", 5), ("nn", 10))
  expect screen_after(keys).contains("☆☆☆  Par {par}  No best")
}

test "the screen says when the attempt is helped" {
  expect screen_after(each("h", "hd", "zhu", "hcu")).contains("Helped")
  expect not screen_after(each("", "z", "hc", "hzc")).contains("Helped")
}

test "each win says what it earned, and the room keeps its most stars and its best" {
  var app = App.new(2)
  wins: List<(Text, Str, Str)> = [
    (hinted_way, "1 star.", "★☆☆  Par 5  No best"),
    ("cz" + usual_way, "2 stars.", "★★☆  Par 5  Best 6"),
    ("c" + usual_way, "3 stars.", "★★★  Par 5  Best 5"),
    ("c" + short_way, "3 stars.", "★★★  Par 5  Best 4"),
    ("c" + hinted_way, "1 star.", "★★★  Par 5  Best 4"),
    ("cz" + usual_way, "2 stars.", "★★★  Par 5  Best 4"),
  ]
  for (keys, earned, kept) in wins {
    screen = render(edit app, keys)
    expect screen.contains("This win earned {earned} Press n for the next room.")
    expect screen.contains(kept)
  }

  expect render(edit app, "ucnp").contains("★★★  Par 5  Best 4")
}

test "the keys in README.md win room 2, with three stars" {
  var app = App.new(2)
  expect render(edit app, "3\rzxww1r\raa2rrr\r").contains("This win earned 3 stars.")
}

test "asking for a hint in a room that's won doesn't count" {
  screen = screen_after("n" + short_way + "h")
  expect screen.contains("This win earned 3 stars.") and not screen.contains("Helped")
}

test "no undo or clearing turns a helped win into an unhelped one" {
  keys = each("cu", "ccu", "chcuu", "u2rrr\r", "ucu2rrr\r", "cnpu")
  screen = screen_after("n" + hinted_way + keys)
  expect screen.contains("This win earned 1 star.") and screen.contains("★☆☆  Par 5  No best")
}

test "the mark of help is kept after quitting" with scenarios {
  on_machine(() => {
    expect play("zhu", "--room 2").contains("Helped  0 turns")
    expect play(short_way).contains("★☆☆  Par 5  No best")
    expect not play("c").contains("Helped")
    screen = play("u")
    expect screen.contains("Helped") and screen.contains("earned 1 star") and screen.contains("★☆☆")
    expect play("chc" + short_way).contains("★★★  Par 5  Best 4")
  })
}
