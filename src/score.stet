// What a win earns, and what a room keeps of its wins.
import ./game { Game }

pub const max_stars = 3

pub type Stars = Int where 0 <= it <= max_stars

// `best` is the fewest turns of an unhelped win.
pub data Score { stars: Stars = 0, best: Size? = none }

// What the game earns as it stands.
pub fn earned(game: Game) -> Score {
  spec is_unhelped_win = game.room.is_won() and not game.is_helped
  claim (result.stars >= 1) == game.room.is_won()
  claim (result.stars >= 2) == is_unhelped_win
  claim (result.stars == 3) == (is_unhelped_win and game.turns <= game.puzzle.solution.size)
  claim if is_unhelped_win { result.best == game.turns } else { result.best is none }

  if not game.room.is_won() { return Score {} }
  if game.is_helped { return Score { stars: 1 } }
  for_unhelped_win(game.turns, game.puzzle.par())
}

fn for_unhelped_win(turns: Size, par: Size) -> Score {
  Score { stars: if turns <= par { 3 } else { 2 }, best: turns }
}

// The stars haven't fallen, and the best hasn't risen or gone.
pub spec fn Score.is_no_worse_than(self, other: Score) -> Bool {
  @stars >= other.stars and if other.best is some(theirs) { @best is some(own) and own <= theirs }
}

// It has the stars that this game's win earns, and those that its own best earns by today's par.
pub spec fn Score.has_stars_due(self, game: Game) -> Bool {
  @stars >= earned(game).stars
    and if @best is some(turns) {
      @stars >= if turns <= game.puzzle.solution.size { 3 } else { 2 }
    }
}

// It has lost nothing of either, and has nothing that neither had.
pub spec fn Score.is_best_of(self, a: Score, b: Score) -> Bool {
  @is_no_worse_than(a)
    and @is_no_worse_than(b)
    and (@stars == a.stars or @stars == b.stars)
    and (@best == a.best or @best == b.best)
}

pub fn better(a: Score, b: Score) -> Score {
  claim result.is_best_of(a, b)

  best = match (a.best, b.best) {
    (some(one), some(other)) => some(min(one, other))
    else => a.best else b.best
  }

  Score { stars: max(a.stars, b.stars), best }
}

// A room's par may have risen since its score was kept, so that its best now earns more.
pub fn reassessed(kept: Score, game: Game) -> Score {
  spec had = better(kept, earned(game))
  claim result.has_stars_due(game) and result.is_no_worse_than(had) and result.best == had.best
  claim if had.has_stars_due(game) { result == had }
  claim if result.stars == 3 and had.stars < 3 {
    had.best is some(turns) and turns <= game.puzzle.solution.size
  }

  score = better(kept, earned(game))
  turns = score.best else return score
  better(score, for_unhelped_win(turns, game.puzzle.par()))
}

expect better(Score { stars: 1 }, Score { stars: 2, best: 6 }) == Score { stars: 2, best: 6 }
expect better(Score { stars: 3, best: 4 }, Score { stars: 3, best: 5 }).best == 4
