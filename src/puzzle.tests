// Plays the solution, and returns how many steps the dog takes.
fn dog_steps_in_solution(made: Puzzle) -> Int {
  var current = Scene(made.start), steps = 0
  for move in made.solution {
    // Par counts each of these moves as a turn.
    expect not current.room.is_won() and not current.is_correction(move)
    if current.room.next_step is not none { steps += 1 }
    current = current.after(move)
  }

  expect current.room.is_won()
  steps
}

fn check_room(number: RoomNumber) {
  made = Puzzle(number)
  expect made.start.tiles.layout().is_empty() and made.start.next_step is none
  expect made.start.ornaments().size >= 3
  if number <= 4 {
    expect made.start.tray.has(:filter(:red))
  } else {
    expect made.start.tray.size == made.goal.size
  }

  // One red patch draws the dog three steps at most.
  expect dog_steps_in_solution(made) >= if number >= 3 { 4 } else { 1 }
}

test "the first rooms are won by their solutions, and from the third on it takes stages" {
  set_time_limit(120s)
  check_room(each(1..=30))
}

test "a room with any number is won by its solution, and from the third on in stages" (
  number: RoomNumber,
) {
  set_time_limit(120s)
  check_room(number)
}

test "the last room can be made" { check_room(Int.max_value()) }

test "a number always gives the same room, and another number another" {
  expect Puzzle(6) == Puzzle(6) and Puzzle(6).start != Puzzle(10).start
}

// A number is all that a player keeps, and a change to the solver can give it another room.
test "the rooms are the ones that players already know" {
  outlines = List.filled_by(13, at => {
    start = Puzzle(at + 1).start
    ornaments = start.ornaments().map(each => "{each.square.name()}{each.needs.letter}").join(" ")
    "sun {start.sunbeam.square.name()}, dog {start.sleeper.square.name()}, {ornaments}"
  })

  expect outlines == [
    "sun A5, dog K1, F1Y L1Y E4W",
    "sun C8, dog A3, A2B B6W A8R",
    "sun H8, dog D2, C2B H2C H5G C6R",
    "sun E8, dog J7, E1Y K1R E3G J8B",
    "sun L2, dog J8, B4W E4W G7M D8B K8R",
    "sun A4, dog K3, K2R I5W H6B D8G G8C",
    "sun A5, dog K3, F2W K2R E6W H7Y J7R",
    "sun C1, dog H2, G2G K4G D5W F5C I7B J8B",
    "sun A4, dog J8, A2R D2Y E3R D6G E7C K8B",
    "sun G8, dog K7, E1G K2R G4Y F7R L7B",
    "sun D8, dog F1, E1R K2M K3M K6W H7W",
    "sun I1, dog A7, A1B A2B G2W D4M H6M A8R",
    "sun F8, dog L7, I2R I4Y G6B I6M C7R L8G",
  ]
}

test "the recipes get harder, and then repeat" {
  expect [1, 5, 6, 9, 10, 13].map(number => recipe_for(number))
    == [:first_filter, :tinted, :rainbow, :braided, :rainbow, :braided]
}
