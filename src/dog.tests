import random
import ./floor { Slant }
import ./helpers/pictures

fn scene(picture: [Str], facing: Heading) -> (Dog, Floor, Light) {
  tiles = pictures.floor_of(picture)
  square = pictures.dog_square_of(picture)
  (Dog { square, facing }, tiles, Light(tiles, pictures.sunbeam_of(picture), square))
}

fn step_in(picture: [Str], facing: Heading = :east) -> Heading? {
  (sleeper, tiles, beams) = scene(picture, facing)
  sleeper.step_to_warmth(tiles, beams)
}

test "light of any color wakes the dog, but only from the front" {
  facing = each(Heading.all)
  (sleeper, _, beams) = scene([each("=..D", "=r.D", "=b.D")], facing)
  expect sleeper.is_woken_by(beams) == (facing == :west)
}

test "the dog feels a red patch three steps away, and no further" {
  expect step_in(["=r...", ".", ".", "...D"]) == :north
  expect step_in(["=r...", ".", ".", ".", "...D"]) is none
}

test "mixtures with red in them aren't warm" {
  expect step_in([each("=....", "=y...", "=m..."), "...D"]) is none
}

test "a dog in red light stays there" { expect step_in(["=r.D"]) is none }

test "the dog walks around things, and can't feel through them" {
  expect step_in(["=r...", "...##", "...D."]) == :west
  expect step_in(["=r.....", "..#G/..", "...D..."]) is none
}

test "the nearer of two patches wins, and a tie goes straight on or else left" {
  expect step_in([`=r...\`, ".", "....D"], :north) == :east
  corner = [`=r...\`, "....D"]
  expect step_in(corner, :north) == :north and step_in(corner, :east) == :east
  expect step_in(corner, :south) == :east and step_in(corner, :west) == :north
}

// The length of the shortest walk from one square to each other, by relaxing until it settles.
fn model_distances(tiles: Floor, start: Square) -> List<Int> {
  var steps = grid.all_squares.map(each => if each == start { 0 } else { 99 })
  for _ in 0..4 {
    for to, a in grid.all_squares {
      for from, b in grid.all_squares {
        if (a.column - b.column).abs() + (a.row - b.row).abs() == 1 and tiles.at(a) is :empty {
          steps[to] = min(steps[to], steps[from] + 1)
        }
      }
    }
  }

  steps
}

fn model_steps_to_warmth(tiles: Floor, beams: Light, start: Square) -> Int {
  steps = model_distances(tiles, start)
  var nearest = 99
  for at, each in grid.all_squares {
    if beams.color_at(each) == :red { nearest = min(nearest, steps[at]) }
  }

  nearest
}

test "the dog's step and reach agree with a model" (seed: Int, sleeper: Dog, row: grid.Row) {
  var rng = random.new(seed), tiles = Floor {}
  for each in grid.all_squares {
    if rng.below(5) == 0 { tiles.set(each, :piece(:mirror(Slant.all[rng.below(2)]))) }
  }

  window = Square { column: 0, row }
  tiles.set(window, :piece(:filter(:red)))
  tiles.set(sleeper.square, :empty)
  beams = Light(tiles, Ray { square: window, heading: :east }, sleeper.square)
  nearest = model_steps_to_warmth(tiles, beams, sleeper.square)
  if sleeper.step_to_warmth(tiles, beams) is some(heading) {
    to = sleeper.square.neighbor(heading) else panic("the dog walked into a wall")
    expect nearest <= 3 and model_steps_to_warmth(tiles, beams, to) == nearest - 1
  } else {
    expect nearest == 0 or nearest > 3
  }

  steps = model_distances(tiles, sleeper.square)
  expect sleeper.squares_in_reach(tiles).sorted_by(each => each.index())
    == grid.all_squares.filter(each => steps[each.index()] <= 3)
}
