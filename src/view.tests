// A Session runs the view with no terminal. Room 1's window is at A5, and its dog lies at K1.
import ./floor
import ./pictures { square }

fn render(edit app: App, keys: Str, size: (Int, Int) = (80, 24)) -> Text {
  var session = ui.Session.new(size)
  session.send_keys(keys)
  frame = session.render((edit provider) => with ui.View = edit provider { show(edit app) })
  frame.text()
}

fn screen_after(keys: Str) -> Text {
  var app = App.new(1)
  render(edit app, keys)
}

fn app_after(keys: Str) -> App {
  var app = App.new(1)
  _ = render(edit app, keys)
  app
}

fn tile_after(keys: Str, name: Str) -> floor.Tile {
  app_after(keys).game.room.tiles.at(square(name))
}

test "arrows and letters move the cursor, which stops at the walls" {
  expect screen_after("").contains("A5")
  expect screen_after("\x1b[C\x1b[Bds").contains("C7")
  expect screen_after("wwwwwwaas").contains("A2")
}

test "a piece is chosen, turned and put down" {
  expect tile_after(each("d\r", "d ", "d9\r"), "B5") == :piece(:mirror(:rising))
  expect tile_after("dr\r", "B5") == :piece(:mirror(:falling))
  expect tile_after(each("d2\r", "d\t\r"), "B5") == :piece(:filter(:red))
}

test "Enter on the piece that's held turns it, if it can be turned" {
  expect tile_after("d\r\r", "B5") == :piece(:mirror(:falling))
  expect app_after("d2\r\r").game.turns == 1
}

test "a piece goes back by lifting, undoing or starting again" {
  expect tile_after("d\r" + each("x", "\x7f", "u", "zzc"), "B5") == :empty
}

test "only putting, lifting and waiting take a turn" {
  expect app_after("d2r1\t\rxz.").game.turns == 4
}

test "a refusal is explained until the next key" {
  expect screen_after("2\rd\r").contains("You have none of those left.")
  expect not screen_after("2\rd\rd").contains("You have none of those left.")
  expect screen_after("u").contains("There's nothing to undo.")
}

test "the tray shows what's held and what's left" {
  expect screen_after("").contains(">1  /  mirror ×2")
  expect screen_after("d\r2").contains(" 1  /  mirror ×1")
  expect screen_after("d\r2").contains(">2 ▌r▐ red filter ×1")
}

test "a window that's too small says so and takes no turn, whatever its size" {
  var app = App.new(1)
  size = (each(0, 1, 79, 80, 200), each(0, 1, 23, 24, 60))
  screen = render(edit app, "z", size)
  fits = size.0 >= 80 and size.1 >= 24
  expect screen.contains("Sunbeams") == fits and (app.game.turns == 1) == fits
  if size == (79, 24) { expect screen.contains("to 80×24") }
}

test "a hint points to a square and says why, and takes no turn" {
  expect screen_after("h").contains("Hint: put a red filter on A5, to coax the dog. Press Enter.")
  expect screen_after("h\rh").contains("C5: the floor")
  expect app_after("hhh").game.turns == 0
}

// Presses the key that each hint names, until the room is won.
fn win_by_hints(edit app: App) {
  for _ in 0..200 {
    screen = render(edit app, "h")
    if screen.contains("Every ornament glows") { return }
    (_, some(advice)) = screen.cut_text("Press ") else panic("the hint names no key")
    _ = render(edit app, if advice.starts_with("Enter") { "\r" } else { advice[..1] })
  }

  panic("the hints didn't win")
}

const playing_keys = "wasdwasd1234\tr\r\r\r\rxzzuhc"

test "whatever was typed before, doing as the hints say wins" (choices: List<u8>, number: u8) {
  set_time_limit(120s)
  var app = App.new(1 + number % 9), keys = ""
  for choice in choices { keys.push(playing_keys[choice % playing_keys.size]) }
  _ = render(edit app, keys)
  win_by_hints(edit app)
  expect app.game.room.is_won()
}

test "n and p change rooms, as far as there are any" {
  expect screen_after("\rnnp").contains("Room 2") and app_after("\rn").game.turns == 0
  expect screen_after("p").contains("There's no room beyond this one.")
  var last = App.new(Int.max_value())
  expect render(edit last, "n").contains("There's no room beyond this one.")
}

test "? shows the rules, and the key that closes them does nothing else" {
  expect screen_after("?").contains("Press any key to play.")
  expect screen_after("?" + each("\r", "d", "?", "\x1b")) == screen_after("")
}

test "the game follows the window as it shrinks and grows" {
  var app = App.new(1), session = ui.Session.new((80, 24))
  for columns in [80, 40, 100] {
    session.resize((columns, 24))
    frame = session.render((edit provider) => with ui.View = edit provider { show(edit app) })
    expect frame.text().contains("Room 1") == (columns >= 80)
  }
}
