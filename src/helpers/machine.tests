// Runs whole games, as processes that share one simulated disk.
import extra/tui
import server/scenarios { HostProcess, becomes_true, start_command, wait }
import ../main

pub const save_file = "/state/sunbeams/save"
pub const warning = "Nothing is being saved!"

pub fn on_machine(scene: fn()) {
  scenarios.run(main.main, autostart: false, settings: ["XDG_STATE_HOME=/state"], scene)
}

// Types the keys, and returns the screen once they've had time to act.
pub fn press(game: HostProcess, keys: Str = "") -> Text {
  game.type_text(keys)
  wait(500ms)
  var pane = tui.Pane.new(80, 24, 0)
  _ = pane.push(game.terminal_output().bytes)
  pane.frame(0).text()
}

pub fn launch(arguments: Str = "") -> HostProcess {
  game = start_command(arguments, has_terminal: true)
  expect becomes_true(5s, () => game.terminal_output().contains("Sunbeams"))
  game
}

pub fn quit(game: HostProcess) -> Int? {
  game.type_text("q")
  game.wait_for_exit(5s)
}

// Starts a game, types the keys and quits. Returns the screen before it quit.
pub fn play(keys: Str, arguments: Str = "") -> Text {
  game = launch(arguments)
  screen = press(game, keys)
  expect quit(game) == 0
  screen
}
