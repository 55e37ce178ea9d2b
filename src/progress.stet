// What's remembered of each room.
import ./game { Game, History }
import ./puzzle { RoomNumber }
import ./score { Score }

pub data Entry {
  history: Frozen<History> = Frozen.of(History {}),
  // This follows from the history, but making every room to find out would take too long.
  is_under_way: Bool = false,
  has_had_turn: Bool = false,
  score: Score = Score {},
}

// The histories are shared, since the screen copies all of this at every key.
pub type Progress { entries: Map<RoomNumber, Entry> }

pub fn Progress.new() -> Progress { Progress { entries: Map() } }

// A room that has never been played has a blank one.
pub fn Progress.entry(self, number: RoomNumber) -> Entry { @entries.get(number) else Entry {} }

pub fn Progress.keep(edit self, game: Game) {
  number = game.puzzle.number
  @entries[number] = Entry {
    history: Frozen.of(game.history()),
    is_under_way: game.turns > 0 and not game.room.is_won(),
    has_had_turn: @entry(number).has_had_turn or game.turns > 0,
    score: score.better(@entry(number).score, score.earned(game)),
  }
}

pub fn Progress.played_rooms(self) -> List<RoomNumber> {
  @entries.filter_map((number, entry) => if entry.has_had_turn { number } else { none })
}

pub fn Progress.lowest_unwon_room(self) -> RoomNumber {
  var number: RoomNumber = 1
  while @entry(number).score.stars > 0 { number += 1 }
  number
}

pub fn Progress.total_stars(self) -> Int { @entries.map((_, entry) => entry.score.stars).sum() }
