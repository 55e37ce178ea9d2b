// sunbeams
//
// A mirror and prism puzzle, played on the whole terminal.
import cli
import io
import screen_io { ScreenIo }
import terminal
import extra/term_ui as ui
import ./app { App }
import ./puzzle { RoomNumber }
import ./save { Damaged, Save }
import ./view

// Light the ornaments with mirrors, filters and prisms, without waking the dog.
data Options {
  room: RoomNumber?,  // skip the rules, and start in room N
}

Options is cli.Cli {}

// How long the program has to finish after a signal such as SIGTERM.
const time_to_stop = 5s

// The game is played by single keys, so Esc and a letter are two of them.
const screen_options = ui.Options { uses_mouse: false, uses_alt: false }

// Takes over the terminal, runs the view until it ends, and then puts the terminal back.
fn run_on_screen(edit app: App) -> ui.Ending {
  (ending, received) = terminal.full_screen(time_to_stop, screen => with ScreenIo = screen.io() {
    app.save_visit()
    ui.run(edit app, screen_options, (edit draft, edit provider) => with ui.View = edit provider {
      view.show(edit draft)
    })
  })

  // If a signal stopped the program, it exits by that signal once main has returned.
  if received is some(signal) { Signals.exit_with_signal(signal) }
  ending
}

// Without a room that's asked for, it opens the one that the player was last in.
fn open_app(file: Save, asked: RoomNumber?) -> App {
  progress = file.load()
  known = asked else progress.last_visit?.number
  var app = App(known else 1, progress, file)
  if known is none { app.page = :guide }
  app
}

fn report_damage(file: Save) -> u8 {
  io.report(1, "sunbeams: {file.name()} is damaged. To start afresh, move it away.")
}

fn main() -> u8 {
  options = cli.read<Options>("sunbeams") catch e { return cli.report(e) }
  file = Save.locate()
  var app = open_app(file, options.room) catch e {
    return match e {
      Damaged(_) => report_damage(file)
      io.Error(reason) => io.report(1, "sunbeams: can't read the save: {reason}")
    }
  }

  ending = run_on_screen(edit app) catch e {
    return io.report(1, "sunbeams: can't use the terminal: {e}")
  }

  app.save_visit(is_last: true)
  if app.has_found_damage or app.save.failure is some(:damaged) { return report_damage(file) }
  if app.save.failure is some(:disk(reason)) { io.print_error("sunbeams: can't save: {reason}") }
  match ending {
    :quit => {
      Console.print("To come back to that room, add --room {app.game.puzzle.number}")
      0
    }
    :interrupted => 130  // as a shell reports Ctrl-C
  }
}
