// What's remembered of each room.
import ./game { Game, History }
import ./puzzle { RoomNumber }

pub data Entry { history: Frozen<History> = Frozen.of(History {}) }

// The histories are shared, since the screen copies all of this at every key.
pub type Progress { entries: Map<RoomNumber, Entry> }

pub fn Progress.new() -> Progress { Progress { entries: Map() } }

// A room that has never been played has a blank one.
pub fn Progress.entry(self, number: RoomNumber) -> Entry { @entries.get(number) else Entry {} }

pub fn Progress.keep(edit self, game: Game) {
  @entries[game.puzzle.number] = Entry { history: Frozen.of(game.history()) }
}
