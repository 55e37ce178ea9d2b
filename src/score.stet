// What a win earns, and what a room keeps of its wins.
import ./game { Game }

pub const max_stars = 3

pub type Stars = Int where 0 <= it <= max_stars

// `best` is the fewest turns of an unhelped win.
pub data Score { stars: Stars = 0, best: Size? = none }

// What the game earns as it stands.
pub fn earned(game: Game) -> Score {
  if not game.room.is_won() { return Score {} }
  if game.is_helped { return Score { stars: 1 } }
  Score { stars: if game.turns <= game.puzzle.par() { 3 } else { 2 }, best: game.turns }
}

pub fn better(a: Score, b: Score) -> Score {
  best = match (a.best, b.best) {
    (some(one), some(other)) => some(min(one, other))
    else => a.best else b.best
  }

  Score { stars: max(a.stars, b.stars), best }
}

expect better(Score { stars: 1 }, Score { stars: 2, best: 6 }) == Score { stars: 2, best: 6 }
expect better(Score { stars: 3, best: 4 }, Score { stars: 3, best: 5 }).best == 4
