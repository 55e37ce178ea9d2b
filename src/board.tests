import ./pictures { room_of, square }

// The top left of the drawing, without trailing blanks.
fn corner(shown: Room, lines: Size) -> List<Text> {
  text = draw(shown, square("A1")).text()
  text.lines().first_items(lines).map(line => {
    var start = ""
    for char in line.char_list().first_items(26) { start.push_char(char) }
    Text(start.trim_end())
  })
}

test "beams show where they go, and an ornament is lit only by its own color" {
  expect corner(room_of(["..R.#", "=.>B#", `..\b.`], []), 7) == [
    `    A   B   C   D   E   F`,
    `  ╭   ╮     ║`,
    `1   ·   ·  *R*  ·  ≡≡≡  ·`,
    `  ╰   ╯     ║      ≡≡≡`,
    `2☼━━━━━━━━━ ▶ ━(B)━≡≡≡  ·`,
    `            ┃`,
    `3   ·   ·   \ ━▌b▐━━━━━━━━`,
  ]
}

test "the dog is drawn with its nose, its reach and its next step" {
  expect corner(room_of(["=r.R.##", "..../##", "..D.G"], [], facing: :south), 8) == [
    `    A   B   C   D   E   F`,
    `  ╭   ╮`,
    `1☼━━━━━▌r▐═════*R*═════≡≡≡`,
    `  ╰   ╯                ≡≡≡`,
    `2   •   •   ↑   •   /  ≡≡≡`,
    `           ▄ ▄z`,
    `3   •   •  u.u  •  (G)  ·`,
    `            ●`,
  ]
}

test "a dog that's awake has its eyes open, and still casts a shadow" {
  expect corner(room_of(["=.D"], [], facing: :west), 3)[2] == "1☼━━━━━━━━●O.O  •   •   •"
}
