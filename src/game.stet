// One room in play, with the turns so far.
import ./before_corrections
import ./grid { Square }
import ./puzzle { Puzzle }
import ./room { Move, Refusal, Room }
import ./scene { Scene, Turn }
import ./solver

pub type Hint = play(Move) | undo

// What one undo takes back.
pub type Step = turn(Move) | clearing(was_helped: Bool)

// A position, and the step that led on from it.
type Snapshot { room: Room, turns: Size, step: Step }

spec fn Snapshot.leads_to(self, room: Room, turns: Int, start: Room) -> Bool {
  match @step {
    :turn(move) => @room.leads_to(move, room) and turns == @turns + 1
    :clearing(_) => room == start and turns == 0
  }
}

pub type Game {
  pub readonly puzzle: Frozen<Puzzle>,
  pub readonly room: Room,
  pub readonly turns: Size = 0,
  // A hint has been shown, and no clearing has removed that mark.
  pub readonly is_helped: Bool = false,
  // What each undo goes back to. They're shared, since the screen copies the game at every key.
  past: List<Frozen<Snapshot>> = [],
  // What's left of the moves that the last hint came from. It's kept while the player follows it,
  // so that hints can't go back and forth between two ways of winning.
  plan: List<Move> = [],
}
  // Undoing all the way leads back to the start, and so does any turn count of 0.
  claim if @past.is_empty() { @turns == 0 } else { @past[0].turns == 0 }
  claim if @turns == 0 { @room == @puzzle.start }
  claim every earlier in @past {
    if earlier.turns == 0 { earlier.room == @puzzle.start }
  }
  // Each position came from the one before by a legal move or a clearing, in a restored game too.
  claim every at in 1..@past.size {
    @past[at - 1].leads_to(@past[at].room, @past[at].turns, @puzzle.start)
  }
  claim if @past.last() is some(last) { last.leads_to(@room, @turns, @puzzle.start) }
  claim @plan.is_empty() or scene_of(@room, @past).is_way_to_win(@plan)

// One undo would go back to `earlier`, with all that could be undone from there.
spec fn Game.follows(self, earlier: Game) -> Bool {
  @puzzle == earlier.puzzle
    and @past.last() is some(last)
    and last.room == earlier.room
    and last.turns == earlier.turns
    and @past[..@past.size - 1] == earlier.past
}

spec fn Game.has_just_removed_mark(self) -> Bool {
  @past.last() is some(last) and last.step is :clearing(true)
}

pub fn Game.new(take puzzle: Puzzle) -> Game {
  claim result.room == (old puzzle).start and result.past.is_empty() and not result.is_helped

  Game { room: puzzle.start, puzzle: Frozen.of(puzzle) }
}

// The last turn is the one that undo would take back, so there's none just after a clearing.
fn scene_of(room: Room, past: [Frozen<Snapshot>]) -> Scene {
  proved require if past.last() is some(last) and last.step is :turn(move) {
    last.room.leads_to(move, room)
  }

  if past.last() is some(last) and last.step is :turn(move) {
    Scene(room, Turn { from: Frozen.of(last.room), move })
  } else {
    Scene(room)
  }
}

pub fn Game.scene(self) -> Scene { scene_of(@room, @past) }

// The last turn put a mirror or a prism on a square, and this puts it there rotated another way.
spec fn Game.is_corrected_by(self, move: Move) -> Bool {
  @past.last() is some(last)
    and last.step is :turn(:put(square, was))
    and move is :put(target, piece)
    and target == square
    and piece != was
    and (was, piece) is (:mirror(_), :mirror(_)) | (:prism(_), :prism(_))
}

// The room is what this put would have left, or a wait if the piece stood that way already.
spec fn Game.is_as_if_put(self, move: Move, earlier: Room) -> Bool {
  is_wait = move is :put(square, piece) and earlier.tiles.at(square) == :piece(piece)
  earlier.leads_to(if is_wait { :wait } else { move }, @room)
}

// Takes a turn, or corrects the last one.
pub fn Game.play(edit self, move: Move) {
  spec is_correction = (old self).is_corrected_by(move)
  claim succeeds == (old @room).allows(move)
  claim if succeeds {
    @scene() == (old self).scene().after(move) and @is_helped == old @is_helped
  }

  claim if succeeds and not is_correction {
    @room.sleeper == (old @room).dog_after_turn()
      and @room == (old @room).after(move)
      and @turns == old @turns + 1
      and @follows(old self)
  }

  // A correction adds no turn, the dog stays, and undo goes back to where it would have before.
  claim if succeeds and is_correction {
    @turns == old @turns and @room.sleeper == (old @room).sleeper
  }

  claim if succeeds and is_correction {
    every earlier: Game {
      if (old self).follows(earlier) { @follows(earlier) and @is_as_if_put(move, earlier.room) }
    }
  }

  claim if succeeds and (old @plan).first() == move { @plan == (old @plan)[1..] }
  claim if fails Refusal(reason) { @room.is_true_reason(move, reason) }
  claim if fails { identical(self, old self) }

  before = @scene()
  next = before.after(move)
  rest: List<Move> = if @plan.first() == move { copy @plan[1..] } else { [] }
  if before.is_correction(move) { _ = @undo() }
  @advance(:turn(before.turn_for(move).move), next.room.value, @turns + 1)
  @plan = rest
}

fn Game.advance(edit self, step: Step, take next: Room, turns: Size) {
  proved require Snapshot { room: @room, turns: @turns, step }.leads_to(next, turns, @puzzle.start)

  @past.push(Frozen.of(Snapshot { room: replace(edit @room, next), turns: @turns, step }))
  @turns = turns
  @plan.clear()
}

// Returns false if there's nothing to take back.
pub fn Game.undo(edit self) -> Bool {
  claim result == not (old @past).is_empty()
  claim if result {
    (old self).follows(self)
  } else {
    identical(self, old self) and @room == @puzzle.start
  }

  // It never removes the mark of help, and only brings back one that a clearing removed.
  claim @is_helped == (old @is_helped or (old self).has_just_removed_mark())

  earlier = @past.pop() else return false
  (@room, @turns) = (earlier.room, earlier.turns)
  if earlier.step is :clearing(true) { @is_helped = true }
  @plan.clear()
  true
}

// This can be undone too, since it's only one slip of the finger. Returns false if there's nothing
// to clear.
pub fn Game.clear(edit self) -> Bool {
  claim @room == @puzzle.start and @turns == 0 and not @is_helped
  claim result == (old @turns > 0 or old @is_helped)
  claim if result {
    @follows(old self) and @has_just_removed_mark() == old @is_helped
  } else {
    identical(self, old self)
  }

  if @turns == 0 and not @is_helped { return false }
  @advance(:clearing(@is_helped), @puzzle.start, 0)
  @is_helped = false
  true
}

// All that has to be kept of a game. It holds no position, so only the rules can give one.
pub data History { steps: List<Step> = [], is_helped: Bool = false, plan: List<Move> = [] }

spec fn Game.is_told_by(self, puzzle: Puzzle, history: History) -> Bool {
  @puzzle.value == puzzle
    and @is_helped == history.is_helped
    and @plan == history.plan
    and @past.size == history.steps.size
    and every at in 0..@past.size { @past[at].step == history.steps[at] }
}

// This game's positions so far are the first of `later`'s.
spec fn Game.is_on_way_to(self, later: Game) -> Bool {
  @past.size <= later.past.size
    and (every at in 0..@past.size { @past[at] == later.past[at] })
    and if later.past.get(@past.size) is some(next) {
      @room == next.room and @turns == next.turns
    } else {
      @room == later.room and @turns == later.turns
    }
}

pub fn Game.history(self) -> History {
  claim @is_told_by(@puzzle, result)

  History { steps: @past.map(earlier => earlier.step), is_helped: @is_helped, plan: @plan }
}

// Plays the history out again. Returns none if the rules don't allow it.
pub fn Game.restore(puzzle: Puzzle, history: History) -> Game? {
  claim if result is some(game) {
    game.is_told_by(puzzle, History { ..history, plan: game.plan })
  }

  claim if result is some(game) and game.plan != history.plan {
    game.plan.is_empty() and not game.scene().is_way_to_win(history.plan)
  }

  // Any game comes back from its history just as it was, with its undo, its mark and its plan.
  claim every left: Game {
    if left.is_told_by(puzzle, history) { result == left }
  }

  var game = Game(puzzle)
  for at, step in history.steps {
    invariant game.puzzle.value == puzzle and game.past.size == at
    invariant every done in 0..at { game.past[done].step == history.steps[done] }
    invariant every left: Game {
      if left.is_told_by(puzzle, history) { game.is_on_way_to(left) }
    }

    // A correction leaves no step of its own, so every move here is a whole turn. In a save from
    // before there were corrections, that may be one that rotates the piece just put down.
    match step {
      :turn(move) =>
        game.advance(step, game.room.after(move) catch _ { return none }, game.turns + 1)
      :clearing(_) => game.advance(step, game.puzzle.start, 0)
    }
  }

  game.is_helped = history.is_helped
  game.plan = try game.usable_plan(history.plan)
  game
}

// Returns a saved plan if it wins from here, and none if no build could have made it. One that only
// won before there were corrections is dropped, so that the next hint plans afresh.
fn Game.usable_plan(self, saved: [Move]) -> List<Move>? {
  if saved.is_empty() or @scene().is_won_by(saved) { return copy saved }
  if before_corrections.is_won_by(@room, saved) { [] } else { none }
}

// Returns the first move of a way to win, or says to undo if none is found. Undoing leads back to
// the start, where one is known. Returns none if the room is won or the dog is awake.
pub fn Game.hint(edit self) -> Hint? {
  claim (result is none) == ((old @room).is_won() or (old @room).is_dog_awake())
  claim @is_helped == (old @is_helped or result is not none)
  claim identical(self, Game { ..old self, plan: @plan, is_helped: @is_helped })
  claim if result is some(:play(move)) { @plan.first() == move and @room.allows(move) }
  claim if result is some(:undo) { not @past.is_empty() }

  // Once a turn has been taken, a new plan never overlooks a move that wins at once.
  claim if (old @plan).is_empty() and @turns > 0 {
    every move: Move {
      if @scene().is_way_to_win([move]) { @plan.size == 1 }
    }
  }

  if @room.is_won() or @room.is_dog_awake() { return none }
  @is_helped = true
  if @plan.is_empty() { @plan = @find_plan() else return :undo }
  :play(@plan[0])
}

// Whether a hint after the current one will change this square.
pub fn Game.plans_to_change(self, square: Square) -> Bool {
  @plan.find_last_where(move => move.changes(square)) is some(at) and at > 0
}

fn Game.find_plan(self) -> List<Move>? {
  claim if result is some(moves) { @scene().is_way_to_win(moves) } else { @turns > 0 }

  if @turns == 0 { return @puzzle.solution }
  start = @scene()
  if solver.winning_move(start) is some(move) { return [move] }

  // Neither search finds all that the other does. The second frees a dog that pieces have fenced
  // in, and the generator does without it, since it would change some of the numbered rooms.
  solver.solve(start, @puzzle.goal) else solver.solve(start, @puzzle.goal, :past_pieces)
}

// A player who does as each hint says, from any position. It's here to be proved, and the game
// doesn't call it. The hints undo until they find a plan, and then keep to that.
pub fn Game.win_by_hints(edit self) {
  claim terminates
  claim succeeds and @room.is_won()

  loop {
    decreases (if @plan.is_empty() and not @room.is_won() { 1 + @past.size } else { 0 }, @plan.size)

    // With the dog awake, the screen says to undo without being asked.
    advice = (if @room.is_dog_awake() { some(Hint.undo) } else { @hint() }) else return
    match advice {
      :play(move) => {
        spec planned = @plan.size
        @play(move)
        prove @plan.size == planned - 1
      }
      :undo => _ = @undo()
    }
  }
}
