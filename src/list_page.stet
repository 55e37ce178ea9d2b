// The page that lists the rooms.
import extra/tui { Style }
import ./palette
import ./panel
import ./progress { Entry, Progress }
import ./puzzle { RoomNumber }
import ./room_list { RoomList }
import ./styled { Line, line }

pub const key_help: List<(Str, Str)> = [
  ("↑ ↓", "choose"),
  ("0-9", "type any room"),
  ("Enter", "go there"),
  ("Esc l", "back"),
  ("q", "quit"),
]

const visible_rows = 16

// Only the end is shown of a number that's typed on and on.
const visible_digits = 60

pub fn lines(list: RoomList, progress: Progress) -> List<Line> {
  count = list.numbers.size
  first = (list.chosen_row - visible_rows / 2).clamp(0, max(count - visible_rows, 0))
  end = min(first + visible_rows, count)
  digits = "{list.numbers[end - 1]}".size

  var result: List<Line> = [
    line("Total: {progress.total_stars().with_noun("star", "stars")}", palette.title),
    more_line('↑', first),
  ]
  for row in first..end {
    number = list.numbers[row]
    result.push(room_line(number, progress.entry(number), digits, row == list.chosen_row))
  }

  result + [more_line('↓', count - end), prompt(list)]
}

fn more_line(arrow: Char, hidden: Int) -> Line {
  if hidden == 0 { line("") } else { line("  {arrow} {hidden} more", palette.muted) }
}

fn room_line(number: RoomNumber, entry: Entry, digits: Size, is_chosen: Bool) -> Line {
  style = Style { ..palette.plain, bold: is_chosen }
  line("{if is_chosen { ">" } else { " " }} Room {"{number}".pad_end(digits)}  ", style)
    + panel.star_marks(entry.score.stars)
    + line("  {panel.best_title(entry.score).pad_end(8)}", style)
    + line(if entry.position.is_under_way { "  Under way" } else { "" }, style)
}

fn prompt(list: RoomList) -> Line {
  if list.was_refused {
    return line("There's no room with that number.", palette.title)
  }

  if list.typed.is_empty() { return line("") }
  line("Go to room: {list.typed.last_bytes(visible_digits)}", palette.title)
}
