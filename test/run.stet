// Types into the built program, PROGRAM, on a terminal of its own, and checks what it draws.
import exec
import net
import tasks
import extra/tui

// Plays the program's output on `screen`, which is a terminal emulator, until that shows `text`.
fn wait_for(terminal: net.Conn, edit screen: tui.Pane, text: Str) {
  while not screen.frame(0).text().contains(text) {
    output = tasks.limit_waits(10s, () => terminal.next()) catch _ { none }
    _ = screen.push(output else panic("it didn't show {text}, but {screen.frame(0).text()}"))
  }
}

const options = exec.Start { input: :terminal, output: :terminal, rows: 24, columns: 80 }

// Each step is some keys, and a text that the screen then has to show.
fn play(command: exec.Command, steps: [(Str, Str)]) {
  :started(child) = exec.start(command, exec.Start { ..options, input_permit: exec.any_input() })
    else panic("it didn't start")
  terminal = Exec.stream(child, :input) else panic("it has no terminal")
  var screen = tui.Pane.new(80, 24, 0)
  wait_for(terminal, edit screen, "Sunbeams")
  for (keys, text) in steps {
    terminal.add(keys.bytes)
    wait_for(terminal, edit screen, text)
  }

  terminal.add("q".bytes)

  // Read to the end, since it can't end while the terminal's buffer is full.
  while tasks.limit_waits(10s, () => terminal.next()) is not none {}
  if not exec.wait_for_end(child) is :exited(0) { panic("it didn't end cleanly") }
}

fn main() {
  program = Env.get("PROGRAM") else panic("PROGRAM isn't set")

  // These keys lure the dog off with a red beam, take the lure apart, and light the ornaments.
  play("{program}", [
    ("", "Press any key"),
    (" ", "0 of 3 lit"),
    ("2\rdd1\rwww\r", "Next: south to K2"),
    ("xsssxaaxdddd\rww3\rww1\r", "Every ornament glows"),
    ("n", "Room 2"),
  ])

  play("{program} --room 9223372036854775807", [
    ("h", "Hint: put"),
    ("\r", "1 turn"),
    ("n", "There's no room beyond this one."),
  ])
}
