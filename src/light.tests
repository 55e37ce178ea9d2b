import random
import ./floor { Piece }
import ./helpers/pictures { square }

fn light_of(picture: [Str]) -> Light {
  Light(pictures.floor_of(picture), pictures.sunbeam_of(picture), pictures.dog_square_of(picture))
}

fn colors_at(picture: [Str], names: [Str]) -> List<Color> {
  traced = light_of(picture)
  names.map(name => traced.color_at(square(name)))
}

test "the sunbeam is white, and crosses ornaments to the far wall" {
  expect colors_at(["=.R"], ["A1", "C1", "L1", "A2"]) == [:white, :white, :white, :dark]
}

test "furniture and the dog cast shadows" {
  expect colors_at([each("=.#.", "=.D.")], ["C1", "D1"]) == [:white, :dark]
}

test "mirrors turn the beam, on both of their sides" {
  picture = [`=.\.`, `.//.`, `....`]
  expect colors_at(picture, ["D1", "B3", "A2", "C3"]) == [:dark, :white, :dark, :dark]
  expect colors_at([`=.\.\`, `..\./`], ["D1", "D2", "F1"]) == [:white, :white, :dark]
}

test "filters only take colors away" {
  expect colors_at(["=y.c.r."], ["C1", "E1", "G1"]) == [:yellow, :green, :dark]
}

test "a prism sends red to its left, green from its tip and blue to its right" {
  sides = ["C1", "D2", "C3"]
  expect colors_at(["....", "=.>.", "...."], sides) == [:red, :green, :blue]
  expect colors_at(["....", "=.<.", "...."], sides) == [:blue, :dark, :red]
  expect colors_at(["....", "=y>.", "...."], sides) == [:red, :green, :dark]
}

test "an ornament needs exactly its colors, which may come from different sides" {
  crossing = light_of([`../.\`, `=.>.Y`])
  expect crossing.lights(square("E2"), :yellow)
  expect not crossing.lights(square("E2"), each(:red, :green, :white, :cyan))
}

test "a beam that loops through a prism is traced once" {
  looped = light_of([`.../\`, `=..>/`])
  names = looped.path(:red).map(ray => ray.square.name()).join(" ")
  expect names == "A2 B2 C2 D2 D1 E1 E2 D2"
}

// The model spreads mixtures of light over the whole floor until nothing changes. It writes a
// direction as (across, down), and a mixture as bits: 1 for red, 2 for green and 4 for blue.
table bits_of(shade: Color) -> u8 {
  :dark    => 0
  :red     => 1
  :green   => 2
  :yellow  => 3
  :blue    => 4
  :magenta => 5
  :cyan    => 6
  :white   => 7
}

fn model_outputs(tile: Tile, dx: Int, dy: Int, bits: u8) -> List<(Int, Int, u8)> {
  match tile {
    :empty | :ornament(_) => [(dx, dy, bits)]
    :furniture(_) => []
    :piece(:mirror(:rising)) => [(-dy, -dx, bits)]
    :piece(:mirror(:falling)) => [(dy, dx, bits)]
    :piece(:filter(passed)) => [(dx, dy, bits & bits_of(passed))]
    :piece(:prism(tip)) => [
      (tip.down, -tip.across, bits & 1),
      (tip.across, tip.down, bits & 2),
      (-tip.down, tip.across, bits & 4),
    ]
  }
}

fn model_light(tiles: Floor, sunbeam: Ray, dog: Square) -> Map<(Int, Int, Int, Int), u8> {
  var arriving = Map<(Int, Int, Int, Int), u8>()
  start = sunbeam.square
  arriving[(start.column, start.row, sunbeam.heading.across, sunbeam.heading.down)] = 7
  loop {
    before = copy arriving
    for (x, y, dx, dy), bits in before {
      here = Square { column: x, row: y }
      if here == dog { continue }
      for (across, down, passed) in model_outputs(tiles.at(here), dx, dy, bits) {
        if passed != 0 and 0 <= x + across < 12 and 0 <= y + down < 8 {
          arriving.get_or_insert((x + across, y + down, across, down), 0) |= passed
        }
      }
    }

    if arriving == before { return arriving }
  }
}

test "light agrees with a model, in rooms that are crowded with pieces" (
  seed: Int,
  sunbeam: Ray,
  dog: Square,
  extras: List<(Square, Tile)>,
) {
  var rng = random.new(seed), tiles = Floor {}
  for each in grid.all_squares {
    roll = rng.below(24)
    if roll < 8 { tiles.set(each, :piece(:mirror(Slant.all[roll % 2]))) }
    if roll >= 20 { tiles.set(each, :piece(:prism(Heading.all[roll % 4]))) }
  }

  for (place, tile) in extras { tiles.set(place, tile) }
  traced = Light(tiles, sunbeam, dog)
  model = model_light(tiles, sunbeam, dog)
  for each in grid.all_squares {
    var total = u8(0)
    for heading in Heading.all {
      bits = model.get((each.column, each.row, heading.across, heading.down)) else 0
      expect bits_of(traced.color_of(Ray { square: each, heading })) == bits
      total |= bits
    }

    expect bits_of(traced.color_at(each)) == total
  }
}
