import ./game { Game }
import ./puzzle { Puzzle }

fn sample() -> Progress {
  var progress = Progress(), current = Game(Puzzle(2))
  for move in copy current.puzzle.solution { current.play(move) }
  progress.keep(current, Clock.now())
  _ = current.restart()
  _ = current.hint()
  progress.keep(current, Clock.now())
  progress.visit(2, Clock.now())
  progress
}

test "a save reads back, but not if it's cut short, added to or changed in any bit" {
  progress = sample()
  contents = encode(progress)
  expect decode(contents) == progress
  expect decode(concat([contents, "\n"])) fails Damaged {}
  for at in 0..contents.size {
    expect decode(contents[..at]) fails Damaged {}
    for bit in 0..8 {
      var changed = copy contents
      changed[at] ^= u8(1 << bit)
      expect decode(changed) fails Damaged {}
    }
  }
}

pub fn forged() -> List<u8> { encode(progress.with_impossible_room()) }

pub fn in_folder(take folder: Path) -> Save { Save { folder } }

pub fn with_old_win(is_cleared: Bool) -> List<u8> { encode(progress.with_old_win(is_cleared)) }
