// The words around the board: the ornaments, the tray, the dog, and what's under the cursor.
import extra/tui { Style }
import ./app { App }
import ./board
import ./color { Color, Primary }
import ./dog
import ./grid { Square }
import ./palette
import ./room { Room }
import ./score { Score, Stars }
import ./styled { Line, line }

pub const width = 25

pub fn lines(app: App) -> List<Line> {
  [score_lines(app), dog_lines(app.game.room), tray_lines(app), ornament_lines(app.game.room)].join(
    [line("")]
  )
}

fn score_lines(app: App) -> List<Line> {
  kept = app.progress.entry(app.game.puzzle.number).score
  [star_marks(kept.stars) + line("  Par {app.game.puzzle.par()}  {best_title(kept)}")]
}

pub fn star_marks(stars: Stars) -> Line {
  line("★".repeat(stars), palette.title) + line("☆".repeat(score.max_stars - stars), palette.muted)
}

pub fn best_title(kept: Score) -> Text {
  if kept.best is some(turns) { "Best {turns}" } else { "No best" }
}

// There are always four, so that what's below doesn't jump about.
fn dog_lines(room: Room) -> List<Line> {
  heading = line("The dog", palette.title)
  if room.is_dog_awake() {
    return [heading, line("Awake! Woof!", palette.alarm), line(""), line("")]
  }

  next = if room.next_step is some(way) and not room.is_won() {
    "Next: {way.name} to {room.dog_after_turn().square.name()}"
  } else {
    "Next: stays put"
  }

  mood = if room.will_waiting_wake_dog() {
    line("Light will hit its face!", palette.alarm)
  } else if dog.is_warm(room.beams, room.sleeper.square) {
    line("Basking in the red light", palette.muted)
  } else {
    line("")
  }

  [heading, line("Asleep, facing {room.sleeper.facing.name}"), line(next), mood]
}

fn tray_lines(app: App) -> List<Line> {
  var result: List<Line> = [line("Your pieces", palette.title)]
  for slot, piece in app.slots {
    is_chosen = slot == app.chosen_slot
    left = app.game.room.tray.count(kind => kind == piece.kind())
    style = Style { ..if left == 0 { palette.muted } else { palette.plain }, bold: is_chosen }
    number = line("{if is_chosen { ">" } else { " " }}{slot + 1} ", style)
    result.push(number + [board.piece_run(piece)] + line(" {piece.kind().title()} ×{left}", style))
  }

  result
}

fn ornament_lines(room: Room) -> List<Line> {
  ornaments = room.ornaments()
  lit = ornaments.count(each => room.beams.lights(each.square, each.needs))
  var result: List<Line> = [line("Ornaments: {lit} of {ornaments.size} lit", palette.title)]
  for each in ornaments {
    mark = board.ornament_run(each.needs, room.beams.lights(each.square, each.needs))
    result.push([mark] + line(" {each.square.name()} {each.needs.name}"))
  }

  result
}

// A mixture's name comes with its primaries, as in "cyan (green + blue)".
fn color_title(shade: Color) -> Text {
  primaries = Primary.all.filter(primary => shade.has(primary)).map(primary => Text(primary.name))
  if primaries.size < 2 { shade.name } else { "{shade.name} ({primaries.join(" + ")})" }
}

pub fn describe(room: Room, square: Square) -> Text {
  what: Text = match room.tiles.at(square) {
    :empty if square == room.sleeper.square => "the dog"
    :empty => "the floor"
    :furniture(:table_top) => "a table"
    :furniture(kind) => "a {kind.name}"
    :ornament(needs) => "an ornament that needs {color_title(needs)}"
    :piece(:filter(passed)) => "a filter that passes {color_title(passed)}"
    :piece(:prism(tip)) => "a prism (red {tip.left.name}, green {tip.name}, blue {tip.right.name})"
    :piece(piece) => piece.title()
  }

  shade = room.beams.color_at(square)
  "{square.name()}: {what}, in {if shade == :dark { "shade" } else { "{shade.name} light" }}."
}
