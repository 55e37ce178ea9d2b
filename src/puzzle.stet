// Makes each numbered room, with the moves that win it.
import random
import ./design { Recipe }
import ./floor { Kind, Placement }
import ./room { Move, Room }
import ./scene { Scene }
import ./solver

pub type RoomNumber = Int where it >= 1, "has to be 1 or more"

pub type Puzzle {
  pub readonly number: RoomNumber,
  pub readonly start: Room,
  // A layout that lights every ornament once the dog is out of the way.
  pub readonly goal: List<Placement>,
  pub readonly solution: List<Move>,
}
  claim Scene(@start).is_way_to_win(@solution)
  claim @start.has_shut_in_ornament()

// The rooms follow the recipes in order, and then this many of the last come around in turn.
const repeated_recipes = 4

fn recipe_for(number: RoomNumber) -> Recipe {
  first_repeated = Recipe.all.size - repeated_recipes
  if number <= first_repeated { return Recipe.all[number - 1] }
  Recipe.all[first_repeated + (number - 1 - first_repeated) % repeated_recipes]
}

// From here on, the only red light for the dog comes from the pieces that the ornaments need.
const first_without_spare_filter = 5

// A number always gives the same room. Designs are drawn until the solver wins one.
pub fn Puzzle.new(number: RoomNumber) -> Puzzle {
  claim result.number == number

  var rng = random.new(number)
  loop {
    drawn = design.try_design(recipe_for(number), edit rng) else continue
    var tray: List<Kind> = drawn.goal.map(placed => placed.piece.kind())
    if number < first_without_spare_filter { tray.push_unique(:filter(:red)) }
    start = Room(drawn.tiles, drawn.sunbeam, drawn.sleeper, tray)
    if start.is_dog_awake() or not start.has_shut_in_ornament() { continue }
    solution = solver.solve(Scene(start), drawn.goal) else continue
    return Puzzle { number, start, goal: drawn.goal, solution }
  }
}

// How many turns the hints take from the start, where their plan is the solution.
pub fn Puzzle.par(self) -> Size { @solution.size }
