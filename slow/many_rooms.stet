// Takes a turn in each of 500 rooms of the built program, and then starts it again.
import ../test/player { play }

fn main() {
  program = Env.get("PROGRAM") else panic("PROGRAM isn't set")

  // A game that made all of these rooms again, to start or to list them, would run out of time.
  titles = List.filled_by(500, at => "Room {at + 4}")
  play("{program} --room 3", titles.map(title => ("zn", title[..])))
  play("{program}", [("l", "↑ 487 more"), ("250\r", "1 turn  Room 250")])
}
