// What's remembered of each room, and how two games' memories are put together.
import bytes { Bytes }
import ./game { Game, History }
import ./puzzle { Puzzle, RoomNumber }
import ./score { Score }

// A room that has never been played has the earliest of these.
pub type ChangeTime = Moment where it >= Moment.epoch()

// How a room was left.
pub data Position {
  // It's shared, since the screen copies every room's entry at every key.
  history: Frozen<History> = Frozen.of(History {}),
  // This follows from the history, but making every room to find out would take too long.
  is_under_way: Bool = false,
  // The time of the last turn, correction, undo or clearing.
  changed_at: ChangeTime = Moment.epoch(),
}

pub data Entry {
  position: Position = Position {},
  has_had_turn: Bool = false,
  score: Score = Score {},
}

pub data Visit { number: RoomNumber, at: Moment }

pub type Progress { entries: Map<RoomNumber, Entry>, pub readonly last_visit: Visit? = none }
  claim every method {
    every number: RoomNumber {
      @entry(number).score.is_no_worse_than((old self).entry(number).score)
    }
  }

pub Progress is Bytes { is_saved = true }

pub fn Progress.new() -> Progress { Progress { entries: Map() } }

// A room that has never been played has a blank one.
pub fn Progress.entry(self, number: RoomNumber) -> Entry { @entries.get(number) else Entry {} }

pub spec fn Progress.has_stars_due(self, game: Game) -> Bool {
  @entry(game.puzzle.number).score.has_stars_due(game)
}

// A change has to count as later than what it replaces, even if the clock has been put back.
fn time_after(previous: Moment, now: Moment) -> Moment { max(now, previous + 1us) }

pub fn Progress.visit(edit self, number: RoomNumber, now: Moment) {
  @last_visit = Visit { number, at: @last_visit.map(last => time_after(last.at, now)) else now }
}

// The room as it was left, or none if it holds moves that the rules don't allow.
pub fn Progress.resume(edit self, puzzle: Puzzle) -> Game? {
  claim if result is some(game) { @agrees_with(game) and @has_stars_due(game) }
  claim @entry(puzzle.number).position == (old self).entry(puzzle.number).position

  game = try Game.restore(puzzle, @entry(puzzle.number).position.history)
  @award(game)  // Its par may have risen since it was last played.
  game
}

// Whether the room stands as it does in this game: the same position, undo and mark of help.
pub fn Progress.agrees_with(self, game: Game) -> Bool {
  kept = @entry(game.puzzle.number).position.history
  kept.steps == game.history().steps and kept.is_helped == game.is_helped
}

pub type ChangeKind = position | hint

// No key leaves the room, and a hint never comes with a win.
pub spec fn ChangeKind.could_lead(self, from: Game, to: Game) -> Bool {
  to.puzzle == from.puzzle and (self is :position or not to.room.is_won())
}

// What a key has done, and the game as it left it.
pub data Change { kind: ChangeKind, game: Game, at: Moment }

pub fn Progress.record(edit self, change: Change) {
  claim every shown: Game {
    if (old self).has_stars_due(shown) and change.kind.could_lead(shown, change.game) {
      @has_stars_due(change.game)
    }
  }

  match change.kind {
    :position => @keep(change.game, change.at)
    :hint => @keep_hint(change.game)
  }

  @visit(change.game.puzzle.number, change.at)
}

// The progress with a change that was made to the game that's shown. Returns none if that game is
// behind, since the change would replace play that it hasn't shown.
pub fn Progress.after(self, change: read Change?, shown: Game) -> Progress? {
  if not @agrees_with(shown) { return none }
  var changed = copy self
  if change is some(made) { changed.record(made) }
  changed
}

// Keeps the game after a turn, a correction, an undo or a clearing.
pub fn Progress.keep(edit self, game: Game, now: Moment) {
  spec was = (old self).entry(game.puzzle.number)
  claim @entry(game.puzzle.number).position.history.value == game.history()
  claim @entry(game.puzzle.number).score.is_best_of(was.score, score.earned(game))
  claim every other: RoomNumber {
    if other != game.puzzle.number { @entry(other) == (old self).entry(other) }
  }

  number = game.puzzle.number
  earlier = @entry(number)
  @entries[number] = Entry {
    position: Position {
      history: Frozen.of(game.history()),
      is_under_way: game.turns > 0 and not game.room.is_won(),
      changed_at: time_after(earlier.position.changed_at, now),
    },
    has_had_turn: earlier.has_had_turn or game.turns > 0,
    score: score.better(earlier.score, score.earned(game)),
  }
}

// A hint moves nothing, so it doesn't displace what another game played there while saving failed.
pub fn Progress.keep_hint(edit self, game: Game) {
  claim @entry(game.puzzle.number).score == (old self).entry(game.puzzle.number).score
  claim every other: RoomNumber {
    if other != game.puzzle.number { @entry(other) == (old self).entry(other) }
  }

  history = game.history()
  var entry = @entry(game.puzzle.number)
  if entry.position.history.steps != history.steps { return }
  entry.position.history = Frozen.of(history)
  @entries[game.puzzle.number] = entry
}

// Gives this game's room the stars that are due to it by today's par. `keep` does that for a new
// win, so this is only for a score that was read from the save.
fn Progress.award(edit self, game: Game) {
  spec was = (old self).entry(game.puzzle.number)
  claim @entry(game.puzzle.number) == Entry { ..was, score: score.reassessed(was.score, game) }
  claim every other: RoomNumber {
    if other != game.puzzle.number { @entry(other) == (old self).entry(other) }
  }

  entry = @entry(game.puzzle.number)
  due = score.reassessed(entry.score, game)
  if due != entry.score { @entries[game.puzzle.number] = Entry { ..entry, score: due } }
}

spec fn Entry.keeps_both(self, a: Entry, b: Entry) -> Bool {
  @score.is_best_of(a.score, b.score)
    and @has_had_turn == (a.has_had_turn or b.has_had_turn)
    and (@position == a.position or @position == b.position)
    and @position.changed_at == max(a.position.changed_at, b.position.changed_at)
}

fn Progress.merge(edit self, other: Progress) {
  claim every number: RoomNumber {
    @entry(number).keeps_both((old self).entry(number), other.entry(number))
  }

  for number, entry in other.entries { @entries[number] = merged(@entry(number), entry) }
  visit = other.last_visit else return
  if @last_visit is some(own) and own.at >= visit.at { return }
  @last_visit = visit
}

// Takes in what the save holds, while this game is on the screen.
pub fn Progress.take_in(edit self, saved: Progress, shown: Game) {
  claim @has_stars_due(shown)

  @merge(saved)
  @award(shown)  // An older build, with a lower par, may have just saved a win there.
}

fn merged(a: Entry, b: Entry) -> Entry {
  Entry {
    position: if b.position.is_newer_than(a.position) { b.position } else { a.position },
    has_had_turn: a.has_had_turn or b.has_had_turn,
    score: score.better(a.score, b.score),
  }
}

fn Position.is_newer_than(self, other: Position) -> Bool {
  if @changed_at != other.changed_at { return @changed_at > other.changed_at }

  // They differ by a hint at most, and that can only add the mark and a plan.
  (@history.is_helped, @history.plan.size) > (other.history.is_helped, other.history.plan.size)
}

pub fn Progress.played_rooms(self) -> List<RoomNumber> {
  @entries.filter_map((number, entry) => if entry.has_had_turn { number } else { none })
}

pub fn Progress.lowest_unwon_room(self) -> RoomNumber {
  var number: RoomNumber = 1
  while @entry(number).score.stars > 0 { number += 1 }
  number
}

pub fn Progress.total_stars(self) -> Int { @entries.map((_, entry) => entry.score.stars).sum() }
