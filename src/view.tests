import random
import ./grid
import ./helpers/cells { Cells }
import ./helpers/pictures { square }
import ./helpers/room_two { wake_dog }
import ./helpers/screens { app_after, frame_after, frame_of, hinted_key, render, screen_after }

test "the tray shows what's held and what's left" {
  expect screen_after("").contains(">1  /  mirror ×2")
  expect screen_after("d\r2").contains(" 1  /  mirror ×1")
  expect screen_after("d\r2").contains(">2 ▌r▐ red filter ×1")
}

test "a terminal that's too small says so and takes no turn, whatever its size" {
  var app = App.new(1)
  size = (each(0, 1, 79, 80, 200), each(0, 1, 23, 24, 60))
  screen = render(edit app, "z", size)
  fits = size.0 >= 80 and size.1 >= 24
  expect screen.contains("Sunbeams") == fits and (app.game.turns == 1) == fits
  if size == (79, 24) { expect screen.contains("to 80×24") }
}

test "the game follows the terminal as it shrinks and grows" {
  var app = App.new(1), session = ui.Session.new((80, 24))
  for columns in [80, 40, 100] {
    session.resize((columns, 24))
    frame = frame_of(edit session, edit app)
    expect frame.text().contains("Room 1") == (columns >= 80)
  }
}

table compass_point(across: Int, down: Int) -> Str {
  0  | -1 => "north"
  1  | 0  => "east"
  0  | 1  => "south"
  -1 | 0  => "west"
  _  | _  => "more than a step"
}

// Where the screen says that the dog goes next. The board and the panel have to agree.
fn promised_square(frame: Frame) -> grid.Square {
  seen = Cells(frame, top: 1)
  (from, to) = (seen.dog(), seen.promised_square())
  way = compass_point(to.column - from.column, to.row - from.row)
  words: Text = if to == from { "stays put" } else { "{way} to {to.name()}" }
  expect frame.text().contains("Next: {words}")
  to
}

const stray_keys: List<Str> = ["z", "x", "\r", "d\t\r", "wr"]

test "in play, the dog goes where the screen said, and only when a turn is taken" {
  set_time_limit(120s)
  number = each(1..=9)
  var app = App.new(number), rng = random.new(number), steps = 0
  var frame = frame_after(edit app, "")
  for _ in 0..30 {
    if app.game.room.is_dog_awake() or app.game.room.is_won() { frame = frame_after(edit app, "c") }
    (from, to, turns) = (Cells(frame, top: 1).dog(), promised_square(frame), app.game.turns)

    // Hints set the dog moving, and stray keys change the light while it's on its way.
    keys: Text = if to == from or rng.below(2) == 0 {
      hinted_key(render(edit app, "h"))
    } else {
      stray_keys[rng.below(stray_keys.size)]
    }

    frame = frame_after(edit app, keys)
    if keys == "u" { continue }
    now = Cells(frame, top: 1).dog()
    expect now == if app.game.turns > turns { to } else { from }
    if now != from { steps += 1 }
  }

  expect steps > 0
}

test "the cursor is drawn where the keys put it" {
  var app = App.new(1)
  expect Cells(frame_after(edit app, "dds"), top: 1).at(square("C6"), -2, -1).mark == '╭'
}

test "no mark has the color of what's behind it" {
  var app = App.new(2)
  for runs in frame_after(edit app, each("?", "h\r", wake_dog)).runs() {
    expect runs.all(run => run.text.is_blank() or run.style.color != run.style.background)
  }
}

test "every key is named within the terminal" {
  expect screen_after("").contains("l list   ? rules   q quit")
}

test "the warning that nothing is saved is on every page, and hides nothing" {
  var app = app_after(each("h", "?", "l"))
  expect render(edit app, "").contains("   Nothing is being saved!")
  expect tui.row_width(panel.lines(app)[1]) == 0
}
