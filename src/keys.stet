// What each key does, on each page.
import extra/tui { Event, Key, Mods }
import ./app { App }

pub const quit = Key.char('q')

// Returns false if the event isn't the page's to take. That leaves q to the view, and Ctrl-C and
// Ctrl-Z to the terminal library.
pub fn handle(edit app: App, event: Event) -> Bool {
  (key, mods) = key_of(event) else return false
  if app.page is :game { app.expire_notice() }
  if key == quit and mods == :plain { return false }
  match app.page {
    :game => mods == :plain and handle_in_game(edit app, key)
    :list(_) => mods == :plain and handle_in_list(edit app, key)
    :guide => not mods.has_ctrl and handle_in_guide(edit app)
  }
}

// Some terminals send Backspace as Ctrl-H.
fn key_of(event: Event) -> (Key, Mods)? {
  match event {
    :key(:char('h'), :ctrl) => (:backspace, :plain)
    :key(key, mods) => (key, mods)
    else => none
  }
}

fn handle_in_game(edit app: App, key: Key) -> Bool {
  match key {
    :up | :char('w') => app.move_cursor(:north)
    :right | :char('d') => app.move_cursor(:east)
    :down | :char('s') => app.move_cursor(:south)
    :left | :char('a') => app.move_cursor(:west)
    :char(digit) if digit is '1'..='9' => app.choose(Int(digit) - Int('1'))
    :tab => app.choose_next()
    :char('r') => app.rotate_held_piece()
    :enter | :char(' ') => app.put()
    :char('x') | :backspace | :delete => app.lift()
    :char('z') | :char('.') => app.wait()
    :char('h') => app.show_hint()
    :char('u') => app.undo()
    :char('c') => app.clear_room()
    :char('n') => app.change_room(1)
    :char('p') => app.change_room(-1)
    :char('l') => app.open_list()
    :char('?') => app.page = :guide
    else => return false
  }

  true
}

// Any key closes the rules, and does nothing else.
fn handle_in_guide(edit app: App) -> Bool {
  app.page = :game
  true
}

fn handle_in_list(edit app: App, key: Key) -> Bool {
  :list(list) = edit app.page else return false
  match key {
    :up | :char('w') => list.move_choice(-1)
    :down | :char('s') => list.move_choice(1)
    :enter => if list.submit() is some(number) { app.go_to(number) }
    :escape | :char('l') => app.page = :game
    :backspace => list.erase_char()
    :char(char) => list.type_char(char)
    else => return false
  }

  true
}
