// Plays the solution, and returns how many steps the dog takes.
fn dog_steps_in_solution(made: Puzzle) -> Int {
  var current = made.start, steps = 0
  for move in made.solution {
    expect not current.is_won()
    if current.next_step is not none { steps += 1 }
    current = current.after(move)
  }

  expect current.is_won()
  steps
}

fn check_room(number: RoomNumber) {
  made = Puzzle(number)
  expect made.start.tiles.layout().is_empty() and made.start.next_step is none
  expect made.start.ornaments().size >= 3
  if number <= 4 {
    expect made.start.tray.has(:filter(:red))
  } else {
    expect made.start.tray.size == made.goal.size
  }

  // One red patch draws the dog three steps at most.
  expect dog_steps_in_solution(made) >= if number >= 3 { 4 } else { 1 }
}

test "the first rooms are won by their solutions, and from the third on it takes stages" {
  set_time_limit(120s)
  check_room(each(1..=30))
}

test "so are rooms with any number" (number: RoomNumber) {
  set_time_limit(120s)
  check_room(number)
}

test "the last room can be made" { check_room(Int.max_value()) }

test "a number always gives the same room, and another number another" {
  expect Puzzle(6) == Puzzle(6) and Puzzle(6).start != Puzzle(10).start
}

test "the recipes get harder, and then repeat" {
  expect [1, 5, 6, 9, 10, 13].map(number => recipe_for(number))
    == [:first_filter, :tinted, :rainbow, :braided, :rainbow, :braided]
}
