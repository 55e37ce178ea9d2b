// The page that explains the game, with the same marks as the board.
import extra/tui { Run, Style }
import ./board
import ./dog
import ./palette
import ./styled { Line, line }

pub fn lines() -> List<Line> {
  red_beam = Style { ..palette.plain, color: palette.ink(:red) }
  [
    line("Light all of the ornaments at once, without waking the dog."),
    line(""),
    entry(
      Run { text: " ☼ ", style: palette.window },
      "White sunlight comes in at the window. Furniture and the dog block it.",
    ),
    entry(
      board.ornament_run(:red, false),
      "An ornament needs exactly its color. It's glass, so light goes through.",
    ),
    entry(
      board.ornament_run(:yellow, true),
      "This one is lit. Beams that cross on it add up: red + green is yellow,",
    ),
    more("green + blue is cyan, red + blue is magenta, and all three are white."),
    entry(board.piece_run(:mirror(:rising)), "A mirror turns a beam, with either side."),
    entry(board.piece_run(:filter(:green)), "A filter lets only its own color through."),
    entry(
      board.piece_run(:prism(:east)),
      "A prism sends green out of its tip, red to its left and blue to its right.",
    ),
    entry(
      Run { text: "u.u", style: palette.dog },
      "The dog wakes if light comes at its nose ●. From other sides, it's safe.",
    ),
    entry(
      Run { text: "═══", style: red_beam },
      "Pure red is warm. The dog shuffles to the nearest patch and lies in it.",
    ),
    entry(
      Run { text: " • ", style: palette.near_dog },
      "It feels warmth this far: {dog.reach} steps. Move the red beam to lead it on.",
    ),
    entry(
      Run { text: " → ", style: palette.dog },
      "The dog takes this step on your next turn, whatever you do.",
    ),
    line(""),
    line("Putting a piece down, lifting one and waiting each take a turn. There's no"),
    line("limit, and undo is free. Putting a piece down again rotates it. If your last"),
    line("turn put it there, that's a correction: it takes no turn, and the dog stays."),
    line(""),
    line("A win earns one star after a hint, two with none, and three if it's also within"),
    line("par, the turns that the hints take. Clear the room to try again without help."),
    line(""),
    line("Press any key to play.", palette.title),
  ]
}

fn entry(take mark: Run, text: Str) -> Line { [mark] + line(" {text}") }

fn more(text: Str) -> Line { line("    {text}") }

expect lines().size <= 22 and lines().all(runs => tui.row_width(runs) <= 79)
