// Types keys at the view, with no terminal, and reads the screen.
import extra/term_ui as ui
import extra/tui { Frame }
import ../app { App }
import ../view

pub const caught_up = "Another game has played here. This is the room as it now stands."
pub const rotated = "Rotated. That took no turn."
pub const blocking = "The dog is blocking the window for good. Press u to undo, or c to clear."

pub fn frame_of(edit session: ui.Session, edit app: App) -> Frame {
  session.render((edit provider) => with ui.View = edit provider { view.show(edit app) })
}

pub fn frame_after(edit app: App, keys: Str, size: (Int, Int) = (80, 24)) -> Frame {
  var session = ui.Session.new(size)
  session.send_keys(keys)
  frame_of(edit session, edit app)
}

pub fn render(edit app: App, keys: Str, size: (Int, Int) = (80, 24)) -> Text {
  frame_after(edit app, keys, size).text()
}

// This and `app_after` start in room 1, whose window is at A5, and whose dog lies at K1.
pub fn screen_after(keys: Str) -> Text {
  var app = App.new(1)
  render(edit app, keys)
}

pub fn app_after(keys: Str) -> App {
  var app = App.new(1)
  _ = render(edit app, keys)
  app
}

pub fn shows(screen: Str, phrases: [Str]) -> Bool { phrases.all(words => screen.contains(words)) }

pub fn line_under_board(screen: Str) -> Text { screen.lines()[21].trim() }

pub fn hinted_key(screen: Str) -> Text {
  (_, some(advice)) = screen.cut_text("Press ") else panic("the hint names no key")
  if advice.starts_with("Enter") { "\r" } else { advice[..1] }
}
