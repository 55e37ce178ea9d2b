// A living room as it stands between turns, and what a turn does to it.
import ./color { Color, Primary }
import ./dog { Dog }
import ./floor { Floor, Kind, Piece, Tile }
import ./grid { Heading, Square }
import ./light { Light, Ray }

pub type Move =
  | put(Square, Piece)  // Any piece that was there goes back to the tray.
  | lift(Square)
  | wait

pub fn Move.changes(self, square: Square) -> Bool {
  self is :put(target, _) | :lift(target) and target == square
}

// Whether both put the same kind of piece on the same square, rotated different ways.
pub fn Move.rotates(self, other: Move) -> Bool {
  self is :put(square, piece)
    and other is :put(other_square, other_piece)
    and square == other_square
    and piece.kind() == other_piece.kind()
    and piece != other_piece
}

pub table Refusal | message: Str {
  dog_is_awake    | "The dog is awake."
  already_won     | "Every ornament is already lit."
  square_is_taken | "Something is already standing there."
  already_there   | "That piece is there already."
  dog_is_there    | "The dog is lying there."
  dog_is_coming   | "The dog is about to step there."
  none_left       | "You have none of those left. Lift one from the floor first."
  nothing_to_lift | "There's no piece of yours there."
}

pub data Ornament { square: Square, needs: Color }

pub type Room {
  pub readonly tiles: Floor,
  pub readonly sunbeam: Ray,
  pub readonly sleeper: Dog,
  pub readonly tray: List<Kind>,
  pub readonly beams: Light,
  // The screen shows this step, and the next turn takes it.
  pub readonly next_step: Heading?,
}
  claim @tiles.at(@sleeper.square) is :empty
  claim every primary: Primary {
    light.is_whole_path(@beams.path(primary), @tiles, @sunbeam, @sleeper.square, primary)
  }
  claim @next_step == @sleeper.step_to_warmth(@tiles, @beams)

pub fn Room.new(tiles: Floor, sunbeam: Ray, sleeper: Dog, take tray: List<Kind>) -> Room {
  require tiles.is_empty(sleeper.square)

  beams = Light(tiles, sunbeam, sleeper.square)
  next_step = sleeper.step_to_warmth(tiles, beams)
  Room { tiles, sunbeam, sleeper, tray, beams, next_step }
}

pub fn Room.is_dog_awake(self) -> Bool {
  claim result == @sleeper.has_light_in_face(@beams)

  @sleeper.is_woken_by(@beams)
}

// The dog as it will lie after the next turn, whatever move is made.
pub fn Room.dog_after_turn(self) -> Dog {
  claim grid.distance(@sleeper.square, result.square) <= 1 and @tiles.at(result.square) is :empty
  claim match @next_step {
    some(heading) => result.square == @sleeper.square.neighbor(heading) and result.facing == heading
    none => result == @sleeper
  }

  heading = @next_step else return @sleeper
  square = @sleeper.square.neighbor(heading) else panic("the dog only steps onto the floor")
  Dog { square, facing: heading }
}

pub fn Room.ornaments(self) -> List<Ornament> {
  grid.all_squares.filter_map(square => if @tiles.at(square) is :ornament(needs) {
    Ornament { square, needs }
  } else {
    none
  })
}

pub fn Room.is_won(self) -> Bool {
  claim result
    == (not @is_dog_awake() and every square: Square {
      if @tiles.at(square) is :ornament(needs) {
        every primary: Primary { needs.has(primary) == @beams.reaches(primary, square) }
      }
    })

  proof grid.lists_every_square()
  for square in grid.all_squares {
    if @tiles.at(square) is :ornament(needs) and not @beams.lights(square, needs) { return false }
  }

  not @is_dog_awake()
}

// The moves that the player may make.
pub spec fn Room.allows(self, move: Move) -> Bool {
  not @is_dog_awake() and not @is_won() and match move {
    :put(square, piece) => @tiles.at(square) is :empty | :piece(_)
      and @tiles.at(square) != :piece(piece)
      and square != @sleeper.square
      and square != @dog_after_turn().square
      and (@tray.has(piece.kind()) or @tiles.at(square).holds(piece.kind()))
    :lift(square) => @tiles.at(square) is :piece(_)
    :wait => true
  }
}

pub spec fn Room.is_true_reason(self, move: Move, reason: Refusal) -> Bool {
  match reason {
    :dog_is_awake => @is_dog_awake()
    :already_won => @is_won()
    :square_is_taken =>
      move is :put(square, _) and @tiles.at(square) is :furniture(_) | :ornament(_)
    :already_there => move is :put(square, piece) and @tiles.at(square) == :piece(piece)
    :dog_is_there => move is :put(square, _) and square == @sleeper.square
    :dog_is_coming => move is :put(square, _)
      and @next_step is some(heading)
      and @sleeper.square.neighbor(heading) == square
    :none_left => move is :put(_, piece) and not @tray.has(piece.kind())
    :nothing_to_lift => move is :lift(square) and @tiles.at(square) is not :piece(_)
  }
}

pub fn Room.refusal(self, move: Move) -> Refusal? {
  claim (result is none) == @allows(move)
  claim if result is some(reason) { @is_true_reason(move, reason) }

  if @is_dog_awake() { return :dog_is_awake }
  if @is_won() { return :already_won }
  match move {
    :put(square, piece) => {
      tile = @tiles.at(square)
      if tile is :furniture(_) | :ornament(_) { return :square_is_taken }
      if tile == :piece(piece) { return :already_there }
      if square == @sleeper.square { return :dog_is_there }
      if square == @dog_after_turn().square { return :dog_is_coming }
      if not @tray.has(piece.kind()) and not tile.holds(piece.kind()) { return :none_left }
    }
    :lift(square) => if @tiles.at(square) is not :piece(_) { return :nothing_to_lift }
    :wait => {}
  }

  none
}

// The player's pieces, in the tray or on the floor.
pub fn Room.all_pieces(self) -> List<Kind> {
  claim every kind in @tray { result.has(kind) }
  claim every square: Square {
    if @tiles.at(square) is :piece(piece) { result.has(piece.kind()) }
  }

  @tray + @tiles.layout().map(placed => placed.piece.kind())
}

// How many pieces of a kind the player has, in the tray or on the floor.
pub spec fn Room.owned(self, kind: Kind) -> Int { count_of(kind, @tiles, @tray) }

spec fn count_of(kind: Kind, tiles: Floor, tray: [Kind]) -> Int {
  tray.count(each => each == kind) + tiles.tiles.count(tile => tile.holds(kind))
}

// What stands on a square once a move has been made.
pub spec fn Room.tile_after(self, move: Move, square: Square) -> Tile {
  match move {
    :put(target, piece) if target == square => :piece(piece)
    :lift(target) if target == square => :empty
    else => @tiles.at(square)
  }
}

// The window, the furniture and the ornaments are where they were.
pub spec fn Room.keeps_fixtures_of(self, earlier: Room) -> Bool {
  @sunbeam == earlier.sunbeam and every square: Square {
    if earlier.tiles.at(square) is :furniture(_) | :ornament(_) {
      @tiles.at(square) == earlier.tiles.at(square)
    }
  }
}

// Plays one turn. The move and the dog's step happen together, and then the light is traced. A
// player's move goes by `Scene.after`, which first decides whether it's a turn or a correction.
pub fn Room.after(self, move: Move) -> Room {
  claim terminates
  claim never panics except ["deep recursion"]
  claim succeeds == @allows(move)
  claim if fails Refusal(reason) { @is_true_reason(move, reason) }
  claim if succeeds {
    result.sleeper == @dog_after_turn() and result.keeps_fixtures_of(self)
  }

  claim if succeeds {
    every square: Square { result.tiles.at(square) == @tile_after(move, square) }
  }

  claim if succeeds {
    every kind: Kind { result.owned(kind) == @owned(kind) }
  }

  if @refusal(move) is some(reason) { fail reason }
  var tiles = @tiles, tray = copy @tray
  match move {
    :put(square, piece) => {
      return_to_tray(edit tiles, edit tray, square)
      _ = tray.remove(tray.find(piece.kind()) else panic("a piece that's not there is refused"))
      tiles.set(square, :piece(piece))
    }
    :lift(square) => return_to_tray(edit tiles, edit tray, square)
    :wait => {}
  }

  Room(tiles, @sunbeam, @dog_after_turn(), tray)
}

// A turn with this move gives `next`. What that means for the dog and the floor is spelled out, for
// proofs about a turn that was taken earlier.
pub spec fn Room.leads_to(self, move: Move, next: Room) -> Bool {
  @after(move) returns played
    and played == next
    and next.sleeper == @dog_after_turn()
    and next.keeps_fixtures_of(self)
    and every square: Square { next.tiles.at(square) == @tile_after(move, square) }
}

fn return_to_tray(edit tiles: Floor, edit tray: List<Kind>, square: Square) {
  claim every kind: Kind {
    count_of(kind, tiles, tray) == count_of(kind, old tiles, old tray)
  }

  if tiles.at(square) is :piece(piece) {
    tray.push(piece.kind())
    tiles.set(square, :empty)
  }
}

pub fn Room.will_waiting_wake_dog(self) -> Bool {
  next = @after(:wait) catch _ { return false }
  next.is_dog_awake()
}

// Whether some ornament has only walls, furniture and the dog around it.
pub fn Room.has_shut_in_ornament(self) -> Bool {
  claim result == any square: Square { @is_shut_in(square) }

  proof grid.lists_every_square()
  grid.all_squares.any(square => @is_shut_in(square))
}

fn Room.is_shut_in(self, square: Square) -> Bool {
  @tiles.at(square) is :ornament(needs)
    and needs != :dark
    and square != @sunbeam.square
    and @is_closed(square.neighbor(:north))
    and @is_closed(square.neighbor(:east))
    and @is_closed(square.neighbor(:south))
    and @is_closed(square.neighbor(:west))
}

fn Room.is_closed(self, side: Square?) -> Bool {
  square = side else return true
  square == @sleeper.square or @tiles.at(square) is :furniture(_)
}

// No placing of the pieces can stand in for moving the dog.
pub proof fn shut_in_ornament_prevents_win(room: Room) {
  require room.has_shut_in_ornament()
  claim not room.is_won()

  prove every square: Square {
    if room.is_shut_in(square) { room.beams.color_at(square) == :dark }
  } by {
    shut_in_is_dark(room, square)
  }
}

proof fn shut_in_is_dark(room: Room, square: Square) {
  claim if room.is_shut_in(square) { room.beams.color_at(square) == :dark }

  prove every primary: Primary {
    if room.is_shut_in(square) { not room.beams.reaches(primary, square) }
  }
}

// The dog is asleep on the square where the sunbeam comes in.
pub fn Room.is_window_blocked(self) -> Bool {
  @sleeper.square == @sunbeam.square and not @is_dog_awake()
}

// No light gets past the dog, so nothing can draw it away or wake it.
pub proof fn window_stays_blocked(room: Room, move: Move) {
  require room.is_window_blocked()
  claim if room.after(move) returns next { next.is_window_blocked() }

  light_stops_at_window(room)
  prove room.next_step is none
  if room.after(move) returns next { light_stops_at_window(next) }
}

proof fn light_stops_at_window(room: Room) {
  require room.sleeper.square == room.sunbeam.square
  claim every primary: Primary { room.beams.path(primary) == [room.sunbeam] }
  claim every square: Square { room.beams.color_at(square) != :red }
}
