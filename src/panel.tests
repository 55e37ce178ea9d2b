import ./helpers/pictures { room_of, square }

fn texts(shown: [Line]) -> List<Text> { shown.map(runs => runs.map(run => run.text).join("")) }

test "the dog's next move is always given, with a warning if it leads into light" {
  expect texts(dog_lines(room_of(["=..", "G.D"], []))[1..])
    == ["Asleep, facing east", "Next: stays put", ""]
  expect texts(dog_lines(room_of(["=r.", "G.D"], []))[2..]) == ["Next: north to C1", ""]
  expect texts(dog_lines(room_of(["=rD", "G"], []))[2..])
    == ["Next: stays put", "Basking in the red light"]

  // The red beam that reaches the dog's flank is the nearest warmth, and the dog turns to face it.
  expect texts(dog_lines(room_of([`./.\`, ".", "=>.D", "B"], [], facing: :east))[2..])
    == ["Next: north to D2", "Light will hit its face!"]
}

test "the dog stays put once the room is won, even with warmth nearby" {
  expect texts(dog_lines(room_of(["=rR", "...D"], [])))[2] == "Next: stays put"
}

test "the ornaments are listed, and the lit ones counted" {
  expect texts(ornament_lines(room_of(["=WR"], [])))
    == ["Ornaments: 1 of 2 lit", "*W* B1 white", "(R) C1 red"]
  expect texts(ornament_lines(room_of(["=WRW"], [])))[0] == "Ornaments: 2 of 3 lit"
}

test "a square is described with the light on it" {
  shown = room_of(["=C>#", "D"], [])
  expect ["B1", "C1", "D1", "A2"].map(name => describe(shown, square(name))) == [
    "B1: an ornament that needs cyan (green + blue), in white light.",
    "C1: a prism (red north, green east, blue south), in white light.",
    "D1: a shelf, in green light.",
    "A2: the dog, in shade.",
  ]
  expect describe(room_of(["=m"], []), square("B1"))
    == "B1: a filter that passes magenta (red + blue), in white light."
}

test "the panel fits beside the board" {
  shown = lines(App(each(1..=13)))
  expect shown.size <= board.height and shown.all(runs => tui.row_width(runs) <= width)
}
