// What's remembered of each room.
import ./game { Game, History }
import ./puzzle { RoomNumber }
import ./score { Score }

pub data Entry { history: Frozen<History> = Frozen.of(History {}), score: Score = Score {} }

// The histories are shared, since the screen copies all of this at every key.
pub type Progress { entries: Map<RoomNumber, Entry> }

pub fn Progress.new() -> Progress { Progress { entries: Map() } }

// A room that has never been played has a blank one.
pub fn Progress.entry(self, number: RoomNumber) -> Entry { @entries.get(number) else Entry {} }

pub fn Progress.keep(edit self, game: Game) {
  number = game.puzzle.number
  @entries[number] = Entry {
    history: Frozen.of(game.history()),
    score: score.better(@entry(number).score, score.earned(game)),
  }
}
