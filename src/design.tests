fn first_design(recipe: Recipe, seed: Int) -> Design {
  var rng = random.new(seed)
  loop {
    if try_design(recipe, edit rng) is some(found) { return found }
  }
}

fn lights_everything(found: Design, layout: [Placement], dog_square: Square?) -> Bool {
  var tiles = copy found.tiles
  for placed in layout { tiles.set(placed.square, :piece(placed.piece)) }
  beams = Light(tiles, found.sunbeam, dog_square)
  grid.all_squares.all(square => if tiles.at(square) is :ornament(needs) {
    beams.lights(square, needs)
  } else {
    true
  })
}

test "a design follows its recipe" (recipe: Recipe, seed: Int) {
  found = first_design(recipe, seed)
  expect found.goal.size == recipe.mirrors + recipe.filters + recipe.prisms
  expect found.tiles.layout().is_empty()
  expect found.tiles.tiles.count(tile => tile is :ornament(_)) == recipe.ornaments
  expect Color.all.count(needs => found.tiles.tiles.has(:ornament(needs))) >= recipe.colors
  expect not found.tiles.tiles.has(:ornament(:dark))
  expect found.tiles.is_empty(found.sleeper.square)
  expect found.sunbeam.square.neighbor(found.sunbeam.heading.opposite) is none
}

test "the goal lights the room, but not with a piece missing or the dog in its bed" (
  recipe: Recipe,
  seed: Int,
) {
  found = first_design(recipe, seed)
  expect lights_everything(found, found.goal, none)
  expect not lights_everything(found, found.goal, found.sleeper.square)
  for missing in found.goal {
    expect not lights_everything(found, found.goal.filter(placed => placed != missing), none)
  }
}
