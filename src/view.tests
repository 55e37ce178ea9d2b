import random
import ./floor
import ./helpers/cells { Cells }
import ./helpers/moves { lift, put }
import ./helpers/pictures { square }
import ./helpers/room_two { hinted_way, prism_on_c5, short_way, usual_way, wake_dog }
import ./helpers/screens {
  app_after, blocking, frame_after, frame_of, hinted_key, line_under_board, render, rotated,
  screen_after, shows,
}

test "the tray shows what's held and what's left" {
  expect screen_after("").contains(">1  /  mirror ×2")
  expect screen_after("d\r2").contains(" 1  /  mirror ×1")
  expect screen_after("d\r2").contains(">2 ▌r▐ red filter ×1")
}

test "a window that's too small says so and takes no turn, whatever its size" {
  var app = App.new(1)
  size = (each(0, 1, 79, 80, 200), each(0, 1, 23, 24, 60))
  screen = render(edit app, "z", size)
  fits = size.0 >= 80 and size.1 >= 24
  expect screen.contains("Sunbeams") == fits and (app.game.turns == 1) == fits
  if size == (79, 24) { expect screen.contains("to 80×24") }
}

test "a hint points to a square and says why, and takes no turn" {
  expect screen_after("h").contains("Hint: put a red filter on A5, to coax the dog. Press Enter.")
  expect screen_after("h\rh").contains("C5: the floor")
  expect app_after("hhh").game.turns == 0
}

// Presses the key that each hint names, until the room is won.
fn win_by_hints(edit app: App) {
  for _ in 0..200 {
    screen = render(edit app, "h")
    if screen.contains("Every ornament glows") { return }
    _ = render(edit app, hinted_key(screen))
  }

  panic("the hints didn't win")
}

const keys_to_draw = "wasdwasd1234\tr\r\r\r\rxzzuhc"

test "whatever was typed before, doing as the hints say wins" (choices: List<u8>, number: u8) {
  set_time_limit(120s)
  var app = App.new(1 + number % 9), keys = ""
  for choice in choices { keys.push(keys_to_draw[choice % keys_to_draw.size]) }
  _ = render(edit app, keys)
  win_by_hints(edit app)
  expect app.game.room.is_won()
}

test "the game follows the window as it shrinks and grows" {
  var app = App.new(1), session = ui.Session.new((80, 24))
  for columns in [80, 40, 100] {
    session.resize((columns, 24))
    frame = frame_of(edit session, edit app)
    expect frame.text().contains("Room 1") == (columns >= 80)
  }
}

table compass_point(across: Int, down: Int) -> Str {
  0  | -1 => "north"
  1  | 0  => "east"
  0  | 1  => "south"
  -1 | 0  => "west"
  _  | _  => "more than a step"
}

// Where the screen says that the dog goes next. The board and the panel have to agree.
fn promised_square(frame: Frame) -> grid.Square {
  seen = Cells(frame, top: 1)
  (from, to) = (seen.dog(), seen.promised_square())
  way = compass_point(to.column - from.column, to.row - from.row)
  words: Text = if to == from { "stays put" } else { "{way} to {to.name()}" }
  expect frame.text().contains("Next: {words}")
  to
}

const stray_keys: List<Str> = ["z", "x", "\r", "d\t\r", "wr"]

test "in play, the dog goes where the screen said, and only when a turn is taken" {
  set_time_limit(120s)
  number = each(1..=9)
  var app = App.new(number), rng = random.new(number), steps = 0
  var frame = frame_after(edit app, "")
  for _ in 0..30 {
    if app.game.room.is_dog_awake() or app.game.room.is_won() { frame = frame_after(edit app, "c") }
    (from, to, turns) = (Cells(frame, top: 1).dog(), promised_square(frame), app.game.turns)

    // Hints set the dog moving, and stray keys change the light while it's on its way.
    keys: Text = if to == from or rng.below(2) == 0 {
      hinted_key(render(edit app, "h"))
    } else {
      stray_keys[rng.below(stray_keys.size)]
    }

    frame = frame_after(edit app, keys)
    if keys == "u" { continue }
    now = Cells(frame, top: 1).dog()
    expect now == if app.game.turns > turns { to } else { from }
    if now != from { steps += 1 }
  }

  expect steps > 0
}

test "the cursor is drawn where the keys put it" {
  var app = App.new(1)
  expect Cells(frame_after(edit app, "dds"), top: 1).at(square("C6"), -2, -1).mark == '╭'
}

test "a hint is taken down as soon as its key would do something else" {
  expect screen_after("zh").contains("Hint:")
  expect not screen_after("zh" + each("d", "1", "\t", "r", "\r", "z", "u", "c")).contains("Hint:")
}

test "a key that does nothing leaves a hint up" {
  var app = App.new(2)
  expect line_under_board(render(edit app, "hk"))
    == "Hint: put a red filter on C8, to coax the dog. Press Enter."
  expect line_under_board(render(edit app, "w")) == ""
}

test "no mark has the color of what's behind it" {
  var app = App.new(2)
  for runs in frame_after(edit app, each("?", "h\r", wake_dog)).runs() {
    expect runs.all(run => run.text.is_blank() or run.style.color != run.style.background)
  }
}

test "the screen says when the attempt is helped" {
  expect screen_after(each("h", "hd", "zhu", "hcu")).contains("Helped")
  expect not screen_after(each("", "z", "hc", "hzc")).contains("Helped")
}

test "a room is as it was left, even if it's helped, cleared or won, or the dog is awake" {
  var app = App.new(2)
  _ = render(edit app, each("3\rz", "zhu", "3\rzhc", wake_dog, "h\rhzhxh\rh\r"))
  left = copy app.game
  _ = render(edit app, each("np", "pzhn"))
  expect app.game == left
}

test "a piece that was left on the floor still has its slot" {
  expect screen_after("2\rnp2").contains(">2 ▌r▐ red filter ×0")
}

test "undo goes back through a clearing, after leaving the room" {
  expect app_after("zzcnpu").game.turns == 2 and app_after("zzcnpunpuu").game.turns == 0
}

test "a room shows its par, and at first no stars or best" {
  (keys, par) = each(("", 9), ("n", 5), ("nn", 10))
  expect screen_after(keys).contains("☆☆☆  Par {par}  No best")
}

test "each win says what it earned, and the room keeps its most stars and its best" {
  var app = App.new(2)
  wins: List<(Text, Str, Str)> = [
    (hinted_way, "1 star.", "★☆☆  Par 5  No best"),
    ("cz" + usual_way, "2 stars.", "★★☆  Par 5  Best 6"),
    ("c" + usual_way, "3 stars.", "★★★  Par 5  Best 5"),
    ("c" + short_way, "3 stars.", "★★★  Par 5  Best 4"),
    ("c" + hinted_way, "1 star.", "★★★  Par 5  Best 4"),
    ("cz" + usual_way, "2 stars.", "★★★  Par 5  Best 4"),
  ]
  for (keys, earned, kept) in wins {
    screen = render(edit app, keys)
    expect screen.contains("This win earned {earned} Press n for the next room.")
    expect screen.contains(kept)
  }

  expect render(edit app, "ucnp").contains("★★★  Par 5  Best 4")
}

test "asking for a hint in a room that's won doesn't count" {
  screen = screen_after("n" + short_way + "h")
  expect screen.contains("This win earned 3 stars.") and not screen.contains("Helped")
}

test "no undo or clearing turns a helped win into an unhelped one" {
  keys = each("cu", "ccu", "chcuu", "u2rrr\r", "ucu2rrr\r", "cnpu")
  screen = screen_after("n" + hinted_way + keys)
  expect screen.contains("This win earned 1 star.") and screen.contains("★☆☆  Par 5  No best")
}

test "every key is named within the window" {
  expect screen_after("").contains("l list   ? rules   q quit")
}

test "the warning that nothing is saved is on every page, and hides nothing" {
  var app = app_after(each("h", "?", "l"))
  expect render(edit app, "").contains("   Nothing is being saved!")
  expect tui.row_width(panel.lines(app)[1]) == 0
}

fn dog_square(app: App) -> Text { app.game.room.sleeper.square.name() }

test "a prism that was just put down rotates for free, and one undo takes it all back" {
  var app = App.new(2)
  _ = render(edit app, prism_on_c5)
  for (keys, tip, next) in [
    ("\r", "east", "south to A4"),
    ("\r", "south", "stays put"),
    ("\r\r", "north", "south to A4"),
  ] {
    expect shows(render(edit app, keys), [rotated, "1 turn ", "green {tip}", "Next: {next}"])
    expect dog_square(app) == "A3"
  }

  screen = render(edit app, "u")
  expect shows(screen, ["0 turns", "C5: the floor", "prism ×1"]) and not screen.contains(rotated)
}

test "a correction can win, and earns what the put would have" {
  var app = App.new(2)
  expect shows(render(edit app, "3\rzxww1\r\r"), [rotated, "4 turns", `C6: a \ mirror`])
  expect app.game.room.beams.color_at(square("B6")) != :dark
  won = render(edit app, "aa2\r\r\r\r")
  expect shows(won, ["5 turns", "This win earned 3 stars.", "★★★  Par 5  Best 5"])
  expect dog_square(app) == "B4" and not won.contains(rotated)
  expect render(edit app, "\r") == won
}

test "a hint between the put and its correction still counts as help" {
  expect shows(screen_after("n3\rzxww1\r\raa2\rh\r"), ["Helped  5 turns", "earned 1 star."])
}

test "rotating an older piece takes a turn, which becomes a wait if it's corrected back" {
  var app = App.new(2)
  screen = render(edit app, "3\rddddddddd1\r\r")
  expect shows(screen, [`L8: a \ mirror`, "2 turns", "Next: east to B4"])
    and dog_square(app) == "A4"
  expect render(edit app, "z").contains("3 turns") and dog_square(app) == "B4"
  for (mirror, turns, is_free) in [("/", 4, false), (`\`, 4, true), ("/", 5, false)] {
    after = render(edit app, "\r")
    expect shows(after, ["L8: a {mirror} mirror", "{turns} turns"])
    expect after.contains(rotated) == is_free
  }
}

test "a correction can wake the dog" {
  var app = App.new(2)
  _ = render(edit app, prism_on_c5 + "aa1\r")
  expect app.game.room.beams.color_at(square("A8")) != :dark
  woken = render(edit app, "\r")
  expect shows(woken, ["The light woke the dog!", `A5: a \ mirror`, "2 turns"])
  expect dog_square(app) == "A4" and not woken.contains(rotated)
  expect render(edit app, "\r") == woken
  expect shows(render(edit app, "u"), ["1 turn ", "A5: the floor", "Asleep"])
  expect dog_square(app) == "A3"
}

test "r and Space correct too, but swapping in another kind takes a turn" {
  var app = App.new(2)
  expect shows(render(edit app, prism_on_c5 + "darr "), [rotated, "green south", "1 turn "])
  screen = render(edit app, "3\r")
  expect shows(screen, ["2 turns", "C5: a filter", "prism ×1"]) and not screen.contains(rotated)
}

test "there's nothing to correct after a clearing, until that's undone" {
  var app = App.new(2)
  screen = render(edit app, prism_on_c5 + "cr\r")
  expect shows(screen, ["1 turn ", "green east"]) and not screen.contains(rotated)
  expect shows(render(edit app, "uur\r"), [rotated, "1 turn ", "green south"])
}

// Random play hardly ever gets the dog there, so these were found by a search.
fn with_dog_at_window(is_on_north_wall: Bool) -> App {
  (rising, falling) = (floor.Piece.mirror(:rising), floor.Piece.mirror(:falling))
  if is_on_north_wall {
    return app.after_moves(40, [
      :wait,
      put("G4", :prism(:north)),
      :wait,
      put("I4", rising),
      put("F4", falling),
      put("I3", falling),
      put("F1", falling),
      lift("F1"),
      :wait,
      put("F2", rising),
      put("C3", falling),
    ])
  }

  app.after_moves(2, [
    put("C7", :filter(:red)),
    put("C5", falling),
    put("C7", :prism(:north)),
    lift("C5"),
    lift("C7"),
    put("C8", :prism(:north)),
    :wait,
    lift("C8"),
    put("C7", :prism(:south)),
    lift("C7"),
  ])
}

// Some of these come back from another page or room, and some do nothing at all.
const any_keys: List<Str> = [
  "w", "a", "s", "\t", "r", "\r", "x", "z", "z", "h", "h", "u", "cu", "ll", "? ", "pn", "k", "\x1b",
]

test "the line says that the window is blocked just when it is, if the last key said nothing" (
  is_on_north_wall: Bool,
  choices: [u8; 6],
) {
  set_time_limit(120s)
  var playing = with_dog_at_window(is_on_north_wall)
  for keys in ["d"] + choices.map(choice => any_keys[choice % any_keys.size]) {
    before = copy playing.game
    said = line_under_board(render(edit playing, keys))
    now = playing.game.room
    is_blocked = now.sleeper.square == now.sunbeam.square and not now.is_dog_awake()

    // A put or a lift that takes no turn says why.
    has_message = keys == "h" or (keys is "\r" | "x" and playing.game.turns == before.turns)
    expect (said == blocking) == (is_blocked and not has_message)
    if is_blocked and keys == "h" { expect said.starts_with("Hint:") }
    if keys != "h" { expect playing.game.is_helped == before.is_helped }
  }
}
