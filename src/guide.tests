import extra/term_ui as ui
import ./app { App }
import ./color { Color, Primary }
import ./helpers/screens { frame_of, screen_after }
import ./light

fn page() -> Text {
  lines().map(runs => runs.map(run => run.text).join("")).join("\n")
}

test "the rules page gives the mixtures that the game makes" {
  shade = each(Color.yellow, :cyan, :magenta)
  parts = Primary.all.filter(primary => shade.has(primary)).map(primary => Text(primary.name))
  expect page().contains("{parts.join(" + ")} is {shade.name}")
}

test "the rules page gives the sides that a prism sends red and blue to" {
  sides = [Primary.red, :blue].map(
    primary => if light.way_out(:piece(:prism(:north)), primary, :north) == :west {
      "left"
    } else {
      "right"
    }
  )
  expect page().contains("red to its {sides[0]} and blue to its {sides[1]}")
}

test "the rules explain corrections, and fit the terminal" {
  screen = screen_after("?")
  expect screen.contains("a correction: it takes no turn, and the dog stays.")
  expect screen.contains("Press any key to play.")
}

test "? shows the rules, and the key that closes them does nothing else" {
  expect screen_after("?").contains("Press any key to play.")
  expect screen_after("?" + each("\r", "d", "?", "\x1b")) == screen_after("")
}

test "Shift-Tab and Backspace close the rules, like any other key" {
  expect screen_after("?" + each("\x1b[Z", "\x7f", "\x08")) == screen_after("")
}

test "every key closes the rules, except q and those with Ctrl" (key: tui.Key, mods: tui.Mods) {
  var app = App.new(1), session = ui.Session.new((80, 24))
  session.send_keys("?")
  session.send_event(:key(key, mods))
  _ = frame_of(edit session, edit app)
  is_ctrl_key = mods.has_ctrl and (key, mods) is not (:char('h'), :ctrl)  // That's Backspace.
  expect (app.page is :guide) == (is_ctrl_key or (key, mods) is (:char('q'), :plain))
  expect app.game.turns == 0
}
