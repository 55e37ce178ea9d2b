import random
import ./helpers/cells { Cells, hue }
import ./helpers/pictures { room_of, square }

// The top left of the drawing, without trailing blanks.
fn corner(shown: Room, lines: Size) -> List<Text> {
  text = draw(shown, square("A1")).text()
  text.lines().first_items(lines).map(line => {
    var start = ""
    for char in line.char_list().first_items(26) { start.push_char(char) }
    Text(start.trim_end())
  })
}

test "beams show where they go, and an ornament is lit only by its own color" {
  expect corner(room_of(["..R.#", "=.>B#", `..\b.`], []), 7) == [
    `    A   B   C   D   E   F`,
    `  ╭   ╮     ║`,
    `1   ·   ·  *R*  ·  ≡≡≡  ·`,
    `  ╰   ╯     ║      ≡≡≡`,
    `2☼━━━━━━━━━ ▶ ━(B)━≡≡≡  ·`,
    `            ┃`,
    `3   ·   ·   \ ━▌b▐━━━━━━━━`,
  ]
}

test "the dog is drawn with its nose, its reach and its next step" {
  expect corner(room_of(["=r.R.##", "..../##", "..D.G"], [], facing: :south), 8) == [
    `    A   B   C   D   E   F`,
    `  ╭   ╮`,
    `1☼━━━━━▌r▐═════*R*═════≡≡≡`,
    `  ╰   ╯                ≡≡≡`,
    `2   •   •   ↑   •   /  ≡≡≡`,
    `           ▄ ▄z`,
    `3   •   •  u.u  •  (G)  ·`,
    `            ●`,
  ]
}

test "a dog that's awake has its eyes open, and still casts a shadow" {
  expect corner(room_of(["=.D"], [], facing: :west), 3)[2] == "1☼━━━━━━━━●O.O  •   •   •"
}

fn cells_of(shown: Room) -> Cells { Cells(draw(shown, square("L8"))) }

test "the arrow points the way that the dog then steps" {
  (picture, mark, name) = each(
    (["=r..", "....", "..D.", "G"], " ↑ ", "C2"),
    ([`=r.\`, "....", "..D.", "G"], " → ", "D3"),
    (["G...", "....", "..D.", "=r"], " ↓ ", "C4"),
    (["=<..", "....", "..D.", "G"], " ← ", "B3"),
  )
  shown = room_of(picture, [])
  expect cells_of(shown).text_on(square(name)) == mark
  expect cells_of(shown.after(:wait)).dog() == square(name)
}

test "the arrow turns to an alarm if the step would wake the dog" {
  expect cells_of(room_of([`./.\`, ".", "=>.D", "B"], [])).at(square("D2")).style == palette.alarm
  expect cells_of(room_of(["=r", ".", "...D", "B"], [])).at(square("D2")).style != palette.alarm
}

test "no step is shown once play has stopped" {
  shown = each(room_of(["=rR", "...D"], []), room_of([`./.\`, ".", "=>.D", "B"], [], facing: :west))
  expect shown.next_step is not none and cells_of(shown).promised_square() == shown.sleeper.square
}

test "a prism's tip is drawn on the side where green leaves" {
  (picture, mark, side) = each(
    ("=.^", " ▲ ", Heading.north),
    ("=.>", " ▶ ", Heading.east),
    ("=.v", " ▼ ", Heading.south),
    ("=g<", " ◀ ", Heading.west),
  )
  seen = cells_of(room_of([".", picture], []))
  expect seen.text_on(square("C2")) == mark
  expect hue(seen.beside(square("C2"), side).style.color) == :green
}

test "a filter, its light and an ornament have the color and the letter that they're named for" {
  shade = each(Color.all[1..])
  (small, capital) = (shade.name[..1], shade.name[..1].upper_ascii())
  seen = cells_of(room_of(["={small}.{capital}", capital], []))
  expect hue(seen.at(square(each("B1", "C1", "D1", "A2"))).style.color) == shade
  expect seen.text_on(square("B1")) == "▌{small}▐"
  expect seen.text_on(square("D1")) == "*{capital}*" and seen.at(square("D1")).style.reverse
  expect seen.text_on(square("A2")) == "({capital})" and not seen.at(square("A2")).style.reverse
}

test "the window is in the wall where the sunbeam comes in, and the walls name the squares" {
  (name, heading) =
    each(("C8", Heading.north), ("A3", Heading.east), ("C1", Heading.south), ("L3", Heading.west))
  sleeper = dog.Dog { square: square("F6"), facing: :east }
  seen = cells_of(Room(floor.Floor {}, Ray { square: square(name), heading }, sleeper, []))
  across = if heading == :south { 1 } else { -3 * heading.across }
  expect seen.at(square(name), across, -2 * heading.down).mark == '☼'
  for place in grid.all_squares {
    letter = seen.at(place, 0, -2 - 2 * place.row).mark
    digit = seen.at(place, -4 - 4 * place.column).mark
    expect "{letter}{digit}" == place.name()
  }
}

fn crowded_room(seed: Int, sunbeam: Ray, sleeper: dog.Dog) -> Room {
  var rng = random.new(seed), tiles = floor.Floor {}
  for place in grid.all_squares {
    shade = Color.all[rng.between(1, 7)]
    tiles.set(place, match rng.below(30) {
      0..=6 => :piece(:mirror(floor.Slant.all[rng.below(2)]))
      7 | 8 => :piece(:prism(Heading.all[rng.below(4)]))
      9 => :piece(:filter(shade))
      10 | 11 => :ornament(shade)
      12 => :furniture(:sofa)
      else => :empty
    })
  }

  if rng.below(3) == 0 { tiles.set(sunbeam.square, :piece(:filter(:red))) }
  tiles.set(sleeper.square, :empty)
  Room(tiles, sunbeam, sleeper, [])
}

// The mixture of these rays.
fn light_along(shown: Room, rays: [Ray]) -> Color {
  shades = rays.map(ray => shown.beams.color_of(ray))
  color.mix(
    shades.any(shade => shade.has_red),
    shades.any(shade => shade.has_green),
    shades.any(shade => shade.has_blue),
  )
}

// The color of the beam in a cell. A red one is double, and no other is.
fn beam_in(cell: cells.Cell) -> Color? {
  is_double = cell.mark is '═' | '║' | '╬'
  if not is_double and cell.mark is not '━' | '┃' | '╋' { return :dark }
  expect is_double == (hue(cell.style.color) == :red)
  hue(cell.style.color)
}

fn check_gap(shown: Room, seen: Cells, from: Square, side: Heading) {
  to = from.neighbor(side) else return
  crossing = [Ray { square: to, heading: side }, Ray { square: from, heading: side.opposite }]

  // A test's sunbeam may start anywhere, but in a real room it has a wall behind it and not a gap.
  if crossing.has(shown.sunbeam) { return }
  gap = seen.beside(from, side)
  if [(from, side), (to, side.opposite)].has((shown.sleeper.square, shown.sleeper.facing)) {
    expect gap.mark == '●'
  } else {
    expect beam_in(gap) == light_along(shown, crossing)
  }
}

fn check_bare_floor(shown: Room, seen: Cells, place: Square) {
  cell = seen.at(place)
  shade = shown.beams.color_at(place)
  ways =
    Heading.all.filter(heading => shown.beams.color_of(Ray { square: place, heading }) != :dark)
  expect beam_in(cell) == shade
  expect (cell.mark is '═' | '━' | '╬' | '╋') == ways.any(way => way.across != 0)
  expect (cell.mark is '║' | '┃' | '╬' | '╋') == ways.any(way => way.down != 0)
  expect (cell.style.background != palette.carpet) == (shade == :red)
}

test "a crowded room's light and dog can be read back, wherever the cursor is" (
  seed: Int,
  sunbeam: Ray,
  sleeper: dog.Dog,
  cursor: Square,
) {
  shown = crowded_room(seed, sunbeam, sleeper)
  seen = Cells(draw(shown, cursor))
  under_dog_or_arrow = [sleeper.square, seen.promised_square()]
  for place in grid.all_squares {
    check_gap(shown, seen, place, :east)
    check_gap(shown, seen, place, :south)
    if shown.tiles.is_empty(place) and not under_dog_or_arrow.has(place) {
      check_bare_floor(shown, seen, place)
    }

    if shown.tiles.at(place) is :ornament(needs) {
      expect seen.text_on(place).starts_with("*") == (shown.beams.color_at(place) == needs)
    }
  }

  expect seen.at(cursor, -2, -1).mark == '╭' and seen.at(cursor, 2, 1).mark == '╯'
  expect seen.text_on(sleeper.square) == if shown.is_dog_awake() { "O.O" } else { "u.u" }
  next = shown.after(:wait) catch _ { shown }
  expect seen.promised_square() == next.sleeper.square
}
