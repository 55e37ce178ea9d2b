// Designs a room backward from its solution: first the pieces, then ornaments where their light
// falls, then the dog in the way, and last the furniture. Any step may fail on an unlucky draw.
import random { Rng }
import ./color { Color, Primary }
import ./dog { Dog }
import ./floor { Floor, Furniture, Placement, Slant }
import ./grid { Heading, Square }
import ./light { Light, Ray }
import ./room { Ornament }

// What goes into a room, from the easiest to the hardest.
// - `colors` is the fewest different colors among the ornaments.
// - `crossings` is the fewest ornaments that no one beam lights, but only beams that cross there.
// - `passage` is how many squares of the way to one ornament have furniture on both sides. The dog
//   lies on the innermost, and one red patch can't draw it out of a passage of three.
//
// A recipe that's impossible or rare makes the player wait for ever, or for seconds. Filters and
// prisms each narrow a beam, for one thing, and white can only be narrowed twice.
pub table Recipe | mirrors: Size | filters: Size | prisms: Size | ornaments: Size | colors: Size
    | crossings: Size | passage: Size {
  first_filter   | 2 | 1 | 0 | 3 | 2 | 0 | 0
  first_prism    | 1 | 0 | 1 | 3 | 3 | 0 | 1
  first_passage  | 2 | 0 | 1 | 4 | 3 | 0 | 3
  first_crossing | 3 | 0 | 1 | 4 | 4 | 1 | 3
  tinted         | 3 | 1 | 1 | 5 | 4 | 0 | 3
  rainbow        | 4 | 0 | 1 | 5 | 4 | 1 | 3
  winding        | 5 | 2 | 0 | 5 | 3 | 0 | 3
  long_tinted    | 5 | 1 | 1 | 6 | 4 | 0 | 3
  braided        | 5 | 0 | 1 | 6 | 5 | 2 | 3
}

// `tiles` has no pieces on it. With the dog out of the way, `goal` lights every ornament.
pub data Design { tiles: Floor, sunbeam: Ray, sleeper: Dog, goal: List<Placement> }

type Part = mirror | filter | prism

type Draft {
  sunbeam: Ray,
  tiles: Floor = Floor {},
  goal: List<Placement> = [],
  ornaments: List<Ornament> = [],
  dogs_way_out: List<Square> = [],
}

// Each is a kind of furniture, with its length and depth in squares.
const furnishings: List<(Furniture, Int, Int)> = [
  (:sofa, 3, 1),
  (:table_top, 2, 2),
  (:shelf, 2, 1),
  (:plant, 1, 1),
  (:plant, 1, 1),
]

pub fn try_design(recipe: Recipe, edit rng: Rng) -> Design? {
  var draft = Draft { sunbeam: random_window(edit rng) }
  var parts = List.filled(recipe.mirrors, Part.mirror)
    + List.filled(recipe.filters, Part.filter)
    + List.filled(recipe.prisms, Part.prism)
  rng.shuffle(edit parts)
  for part in parts {
    placed = try draft.next_placement(part, edit rng)
    draft.tiles.set(placed.square, :piece(placed.piece))
    draft.goal.push(placed)
  }

  bed = try draft.build_nook(recipe.passage, edit rng)
  if not draft.hang_ornaments(recipe.ornaments, edit rng) { return none }
  if not draft.is_varied_enough(recipe) { return none }
  for (kind, length, depth) in furnishings { draft.furnish(kind, length, depth, edit rng) }
  for placed in draft.goal { draft.tiles.set(placed.square, :empty) }
  sleeper = Dog { square: bed, facing: Heading.all[rng.below(4)] }
  Design { tiles: draft.tiles, sunbeam: draft.sunbeam, sleeper, goal: draft.goal }
}

fn random_window(edit rng: Rng) -> Ray {
  column = rng.between(1, grid.columns - 2)
  row = rng.between(1, grid.rows - 2)
  heading = Heading.all[rng.below(4)]
  square = match heading {
    :north => Square { column, row: grid.rows - 1 }
    :east => Square { column: 0, row }
    :south => Square { column, row: 0 }
    :west => Square { column: grid.columns - 1, row }
  }

  Ray { square, heading }
}

fn Draft.beams(self) -> Light { Light(@tiles, @sunbeam, none) }

// The rays of a random primary, from the last piece that it meets to where it ends.
fn Draft.loose_end(self, edit rng: Rng) -> List<Ray> {
  beams = @beams()
  path = beams.path(Primary.all[rng.below(3)])
  last_piece = path.find_last_where(ray => @tiles.at(ray.square) is :piece(_)) else -1
  copy path[last_piece + 1..]
}

fn Draft.next_placement(self, part: Part, edit rng: Rng) -> Placement? {
  // Pieces keep a square apart, so that the beam between them can be seen.
  loose = @loose_end(edit rng)
  ray = try rng.choice(loose.last_items(max(loose.size - 1, 0)))
  arriving = @beams().color_of(ray)
  if @beams().color_at(ray.square) != arriving { return none }
  narrower = Color.all.filter(
    each => each != :dark
      and each != arriving
      and Primary.all.all(p => arriving.has(p) or not each.has(p))
  )
  if part != :mirror and narrower.is_empty() { return none }
  piece: floor.Piece = match part {
    :mirror => :mirror(Slant.all[rng.below(2)])
    :filter => :filter(try rng.choice(narrower))
    :prism => :prism(ray.heading)
  }

  Placement { square: ray.square, piece }
}

// Hangs an ornament near the end of a beam, and shuts it in on three sides. Returns the square on
// its fourth side, which is the dog's.
fn Draft.build_nook(edit self, passage: Size, edit rng: Rng) -> Square? {
  loose = @loose_end(edit rng)
  depth = max(passage, 1)
  if loose.size <= depth { return none }
  at = rng.between(depth, loose.size - 1)
  Ray { square, heading } = loose[at]
  @dogs_way_out = loose[at - depth..at].map(ray => ray.square)
  @dogs_way_out.push(try loose[at - depth].square.neighbor(heading.opposite))

  var walls: List<(Square?, Furniture)> = [(square.neighbor(heading), :plant)]
  for ray in loose[at - passage..=at] {
    walls.push((ray.square.neighbor(heading.left), :sofa))
    walls.push((ray.square.neighbor(heading.right), :shelf))
  }

  for (beside, kind) in walls {
    wall = beside else continue
    if not @tiles.is_empty(wall) { return none }
    @tiles.set(wall, :furniture(kind))
  }

  needs = @beams().color_at(square)
  if needs == :dark { return none }
  @hang(Ornament { square, needs })
  loose[at - 1].square
}

fn Draft.hang(edit self, ornament: Ornament) {
  @tiles.set(ornament.square, :ornament(ornament.needs))
  @ornaments.push(ornament)
}

// Hangs ornaments so that there are `count`, and taking any piece away puts one of them out.
fn Draft.hang_ornaments(edit self, count: Size, edit rng: Rng) -> Bool {
  for _, placed in reverse copy @goal {
    var tiles = copy @tiles
    tiles.set(placed.square, :empty)
    without = Light(tiles, @sunbeam, none)
    if @ornaments.any(each => not without.lights(each.square, each.needs)) { continue }
    @hang(@best_ornament(without, edit rng) else return false)
  }

  var bare = copy @tiles
  for placed in @goal { bare.set(placed.square, :empty) }
  untouched = Light(bare, @sunbeam, none)
  while @ornaments.size < count { @hang(@best_ornament(untouched, edit rng) else return false) }
  @ornaments.size == count
}

fn Draft.is_varied_enough(self, recipe: Recipe) -> Bool {
  beams = @beams()
  colors = Set.of(@ornaments.map(each => each.needs)).size
  crossings = @ornaments.count(
    each => Heading.all.all(
      heading => beams.color_of(Ray { square: each.square, heading }) != each.needs
    )
  )
  colors >= recipe.colors and crossings >= recipe.crossings
}

// Picks an ornament that the goal lights and `other` doesn't. It favors a color that isn't in the
// room yet, and then a square with no ornament near it.
fn Draft.best_ornament(self, other: Light, edit rng: Rng) -> Ornament? {
  beams = @beams()
  var choices = grid.all_squares
    .filter(square => @is_free(square))
    .map(square => Ornament { square, needs: beams.color_at(square) })
    .filter(each => each.needs != :dark and not other.lights(each.square, each.needs))
  rng.shuffle(edit choices)
  choices.min_by(
    choice => (
      @ornaments.count(each => each.needs == choice.needs),
      @ornaments.count(each => are_near(each.square, choice.square)),
    )
  )
}

fn are_near(a: Square, b: Square) -> Bool {
  (a.column - b.column).abs() <= 2 and (a.row - b.row).abs() <= 2
}

fn Draft.is_free(self, square: Square) -> Bool {
  @tiles.is_empty(square) and not @dogs_way_out.has(square) and square != @sunbeam.square
}

// Puts a piece of furniture where the goal's light doesn't fall, if there's room.
fn Draft.furnish(edit self, kind: Furniture, length: Int, depth: Int, edit rng: Rng) {
  (across, down) = if rng.below(2) == 0 { (length, depth) } else { (depth, length) }
  beams = @beams()
  var spots = List<List<Square>>()
  for top in 0..=grid.rows - down {
    for left in 0..=grid.columns - across {
      covered = List.filled_by(across * down, at => Square {
        column: left + at % across,
        row: top + at / across,
      })

      if covered.all(square => @suits_furniture(square, beams)) { spots.push(covered) }
    }
  }

  for square in rng.choice(spots) else [] { @tiles.set(square, :furniture(kind)) }
}

fn Draft.suits_furniture(self, square: Square, beams: Light) -> Bool {
  @is_free(square)
    and beams.color_at(square) == :dark
    and not Heading.all.any(
      heading => square.neighbor(heading) is some(beside) and @tiles.at(beside) is :furniture(_)
    )
}
