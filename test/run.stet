// Plays the built program, and comes back to it after a kill.
import ./player { play }

fn main() {
  program = Env.get("PROGRAM") else panic("PROGRAM isn't set")

  // These keys lure the dog off with a red beam, take the lure apart, and light the ornaments.
  play("{program}", [
    ("", "Press any key"),
    (" ", "0 of 3 lit"),
    ("2\rdd1\rwww\r", "Next: south to K2"),
    ("xsssxaaxdddd\rww3\rww1\r", "Every ornament glows"),
    ("n", "Room 2"),
  ])

  play("{program} --room 9223372036854775807", [
    ("h", "Hint: put"),
    ("\r", "1 turn"),
    ("n", "There's no room beyond this one."),
  ])

  play("{program} --room 2", [("3\rz", "2 turns")], is_killed: true)
  play("{program}", [("", "Next: east to B4"), ("p", "★★★  Par 9  Best 9")])
}
