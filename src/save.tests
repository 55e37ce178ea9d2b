import codec
import ./helpers/moves { won_game }

fn sample() -> Progress {
  var progress = Progress(), current = won_game(2)
  progress.keep(current, Clock.now())
  _ = current.clear()
  _ = current.hint()
  progress.keep(current, Clock.now())
  progress.visit(2, Clock.now())
  progress
}

test "a save reads back, but not if it's cut short, added to or changed in any bit" {
  progress = sample()
  contents = encode(progress)
  expect decode(contents) == progress
  expect decode(concat([contents, "\n"])) fails Damaged {}
  for at in 0..contents.size {
    expect decode(contents[..at]) fails Damaged {}
    for bit in 0..8 {
      var changed = copy contents
      changed[at] ^= u8(1 << bit)
      expect decode(changed) fails Damaged {}
    }
  }
}

// What build 9f1af49 saved in room 2, after a red filter on C8, a wait, a hint and a clearing.
pub fn from_earlier_build() -> List<u8> {
  digits = "7b7c775482abed86ff620283ba4245dd97f18238140d62e00083c831aecb22d51ec3a95523906406"
    + "838c2dd970019d006063c13143c29cf082df2775590207c196afc028c0c13143c08ec5c1455c0100"
    + "0182ad42766b1e0c08562390640602"
  codec.from_hex(digits) else panic("that isn't hex")
}

test "a save is written in the very bytes that an earlier build wrote for it" {
  expect encode(decode(from_earlier_build())) == from_earlier_build()
}

pub fn in_folder(take folder: Path) -> Save { Save { folder } }

pub fn contents_for(progress: Progress) -> List<u8> { encode(progress) }
