// What the player is doing, apart from how it's drawn: the open page, the cursor, the hand and the
// message. Each key that plays is carried out here, and saved before it's shown.
import ./floor { Kind, Piece, Placement }
import ./game { Game }
import ./grid { Heading, Square }
import ./progress { Change, ChangeKind, Progress }
import ./puzzle { Puzzle, RoomNumber }
import ./room { Move }
import ./room_list { RoomList }
import ./save { Damaged, Save }

pub type Page = game | guide | list(RoomList)

pub type App {
  pub readonly game: Game,
  pub readonly progress: Progress,
  pub readonly save: Save,
  // The save holds moves that a room doesn't allow, so the game has to stop.
  pub readonly has_found_damage: Bool = false,
  pub readonly cursor: Square,
  // One piece of each kind that this room has, rotated as it would be put down.
  pub readonly slots: List<Piece>,
  pub readonly chosen_slot: Size = 0,
  // A hint, or why the last key took no turn, or else empty.
  pub readonly notice: Text = "",
  pub page: Page = :game,
}
  // The room on the screen never has fewer stars than its win, or its best, earns.
  claim @progress.has_stars_due(@game)

pub fn App.new(
  number: RoomNumber,
  take progress: Progress = Progress(),
  take save: Save = Save.nowhere(),
) -> App {
  game = progress.resume(Puzzle(number)) else fail Damaged {}
  var kinds = game.puzzle.start.tray.sorted_by(tray_order)
  kinds.dedup()
  App {
    cursor: game.room.sunbeam.square,
    slots: kinds.map(kind => kind.pieces()[0]),
    game,
    progress,
    save,
  }
}

fn tray_order(kind: Kind) -> Int {
  match kind {
    :mirror => 0
    :prism => 1
    :filter(passed) => 2 + Int(passed)
  }
}

// Goes this many rooms forward, or back if it's negative.
pub fn App.change_room(edit self, offset: Int) {
  if @game.puzzle.number.checked_add(offset) is some(sum) and RoomNumber.of(sum) is some(number) {
    @go_to(number)
  } else {
    @notice = "There's no room beyond this one."
  }
}

pub fn App.go_to(edit self, number: RoomNumber) {
  @sync()  // Another game may have played there.
  self = App(number, copy @progress, copy @save) catch _ {
    @has_found_damage = true
    return
  }

  @save_visit()
}

// Saves everything, with this room as the one to come back to.
pub fn App.save_visit(edit self, is_last: Bool = false) {
  @progress.visit(@game.puzzle.number, Clock.now())
  @sync(is_last)
}

// Saves everything, and picks up what other games have saved. The position on the screen stays.
pub fn App.sync(edit self, is_last: Bool = false) {
  if not @has_found_damage { _ = @save.sync(edit @progress, @game, is_last: is_last) }
}

pub fn App.open_list(edit self) {
  @sync()
  @page = :list(RoomList(@progress, @game.puzzle.number))
}

pub fn App.held_piece(self) -> Piece { @slots[@chosen_slot] }

// What the line under the board says.
pub type Message = dog_woke | won | window_blocked | notice(Str)

// A notice hides the warning of a blocked window, but `expire_notice` soon takes it down.
pub fn App.message(self) -> Message {
  if @game.room.is_dog_awake() { return :dog_woke }
  if @game.room.is_won() { return :won }
  if @game.room.is_window_blocked() and @notice.is_empty() { return :window_blocked }
  :notice(@notice)
}

// Every key beside the board starts here, so that even one which does nothing shows the warning.
pub fn App.expire_notice(edit self) {
  if @game.room.is_window_blocked() { @notice.clear() }
}

pub fn App.move_cursor(edit self, heading: Heading) {
  @notice.clear()
  if @cursor.neighbor(heading) is some(next) { @cursor = next }
}

pub fn App.choose(edit self, slot: Size) {
  @notice.clear()
  if slot < @slots.size { @chosen_slot = slot }
}

pub fn App.choose_next(edit self) { @choose((@chosen_slot + 1) % @slots.size) }

pub fn App.rotate_held_piece(edit self) {
  @notice.clear()
  @slots[@chosen_slot] = @held_piece().rotated()
}

const caught_up_notice = "Another game has played here. This is the room as it now stands."

// The key played nothing, and either showed the room as another game left it, or found damage.
spec fn App.was_held_back(self, earlier: App) -> Bool {
  (@cursor, @slots, @chosen_slot) == (earlier.cursor, earlier.slots, earlier.chosen_slot)
    and if @has_found_damage {
      @game == earlier.game
    } else {
      @notice == caught_up_notice
        and @save.is_working()
        and @progress.agrees_with(@game)
        and not @progress.agrees_with(earlier.game)
    }
}

// Nothing has changed but the notice and what's known of the save.
spec fn App.kept(self, earlier: App) -> Bool {
  identical(self, App { ..earlier, notice: @notice, progress: @progress, save: @save })
}

spec fn App.took_turn_or_kept(self, earlier: App) -> Bool {
  @game.turns == earlier.game.turns + 1 or @kept(earlier)
}

// The last turn has been taken again, with the piece on the cursor's square rotated another way.
spec fn App.corrected(self, earlier: App) -> Bool {
  move = Move.put(earlier.cursor, @held_piece())
  earlier.game.scene().is_correction(move)
    and earlier.game.scene().after(move) returns next
    and @game.scene() == next
    and @game.turns == earlier.game.turns
}

// Puts the held piece down, or rotates it if it's there already.
pub fn App.put(edit self) {
  claim @took_turn_or_kept(old self) or @corrected(old self) or @was_held_back(old self)

  // An allowed put is played as it is, so a hint only has to ready the cursor and the piece.
  spec readied = Move.put(old @cursor, (old self).held_piece())
  claim if (old @game).room.allows(readied) and not @was_held_back(old self) {
    @game.scene() == (old @game).scene().after(readied)
  }

  held = @held_piece()
  piece = if @game.room.tiles.at(@cursor) == :piece(held) { held.rotated() } else { held }
  if @play(:put(@cursor, piece)) { @slots[@chosen_slot] = piece }
}

pub fn App.lift(edit self) {
  claim @took_turn_or_kept(old self) or @was_held_back(old self)

  _ = @play(:lift(@cursor))
}

pub fn App.wait(edit self) {
  claim @took_turn_or_kept(old self) or @was_held_back(old self)

  _ = @play(:wait)
}

// Returns whether the move was played.
fn App.play(edit self, move: Move) -> Bool {
  claim if result {
    (old @game).scene().after(move) returns next
      and @game.scene() == next
      and @game.turns
        == old @game.turns + if (old @game).scene().is_correction(move) { 0 } else { 1 }
  } else {
    @was_held_back(old self) or (@kept(old self) and not (old @game).room.allows(move))
  }

  var next = copy @game
  next.play(move) catch refusal {
    @refuse(refusal.message)
    return false
  }

  is_correction = @game.scene().is_correction(move)
  if not @commit(:position, next) { return false }
  if is_correction { @notice = "Rotated. That took no turn." }
  true
}

pub fn App.undo(edit self) {
  var next = copy @game
  if next.undo() { _ = @commit(:position, next) } else { @refuse("There's nothing to undo.") }
}

pub fn App.clear_room(edit self) {
  var next = copy @game
  if next.clear() { _ = @commit(:position, next) } else { @refuse() }
}

// A key that plays is tried on a copy of the game, and then ends here or in `refuse`. This saves
// that copy and makes it the game. Returns false if the key was held back instead.
fn App.commit(edit self, kind: ChangeKind, take next: Game) -> Bool {
  proved require kind.could_lead(@game, next)
  claim if result { identical(@game, old next) } else { @was_held_back(old self) }

  if @has_found_damage { return false }
  change = Change { kind, game: next, at: Clock.now() }
  match @save.sync(edit @progress, @game, change) {
    :saved => {}
    :failed => @progress.record(change)  // Play goes on, and a later sync saves it.
    :behind => {
      @catch_up()
      return false
    }
  }

  (@game, @notice) = (change.game, "")
  true
}

// The key changes nothing. But the reason for that may be out of date, if this game is behind.
fn App.refuse(edit self, reason: Str = "") {
  claim @kept(old self) or @was_held_back(old self)

  if @has_found_damage { return }
  if @save.sync(edit @progress, @game) is :behind { @catch_up() } else { @notice = reason }
}

// Shows the room as another game has left it.
fn App.catch_up(edit self) {
  proved require @save.is_working() and not @progress.agrees_with(@game)
  proved require not @has_found_damage
  claim @was_held_back(old self)

  if @progress.resume(@game.puzzle) is some(saved) {
    (@game, @notice) = (saved, caught_up_notice)
  } else {
    @has_found_damage = true
  }
}

// Readies the cursor and the held piece too, so that one key takes the advice.
pub fn App.show_hint(edit self) {
  var next = copy @game
  hint = next.hint() else return @refuse()
  if not @commit(:hint, next) { return }
  advice: Text = match hint {
    :play(:put(square, piece)) => {
      @cursor = square
      @hold(piece)
      "put {piece.title()} on {square.name()}, {@purpose(square, piece)}. Press Enter."
    }
    :play(:lift(square)) => {
      @cursor = square
      "lift the piece on {square.name()}. Press x."
    }
    :play(:wait) => "let the dog take its step. Press z."
    :undo => "take back your last turn. Press u."
  }

  @notice = "Hint: {advice}"
}

fn App.hold(edit self, piece: Piece) {
  slot = @slots.find_where(each => each.kind() == piece.kind())
  @chosen_slot = slot else panic("each of the room's pieces has a slot")
  @slots[@chosen_slot] = piece
}

fn App.purpose(self, square: Square, piece: Piece) -> Str {
  if @game.scene().is_won_by([:put(square, piece)]) { return "to finish" }

  // A lure may stand just where the ornaments will need a piece later.
  is_in_goal = @game.puzzle.goal.has(Placement { square, piece })
  if is_in_goal and not @game.plans_to_change(square) { return "for the ornaments" }
  "to coax the dog"
}
