// Lists lures: small layouts that may lay a red patch within the dog's reach. They're only
// proposals, since this follows the red light alone. The solver tries each by playing it.
import ./floor { Kind, Piece, Placement }
import ./grid { Heading, Square }
import ./light { Ray }
import ./room { Room }

// A lure should be simple enough for a player to think of.
const max_bends = 2

// A beam on its way from the window, and the pieces that have brought it this far.
type Route { layout: List<Placement> = [], is_red: Bool = false, bends: Size = 0 }

// Each piece either bends the beam or turns it red.
spec fn Route.pieces_left(self) -> Int {
  max(max_bends - @bends, 0) + if @is_red { 0 } else { 1 }
}

type Search { room: read Room, owned: List<Kind>, near_dog: List<Square> }

// Which squares count as within the dog's reach.
pub type Reach =
  | around_pieces  // Those that it could walk to now.
  | past_pieces    // Those that it could walk to if the pieces were lifted.

// Each lure starts from a floor with no pieces on it.
pub fn find(room: Room, reach: Reach) -> List<List<Placement>> {
  var tiles = copy room.tiles
  if reach == :past_pieces {
    for placed in room.tiles.layout() { tiles.set(placed.square, :empty) }
  }

  search = Search { room, owned: room.all_pieces(), near_dog: room.sleeper.squares_in_reach(tiles) }
  var found = List<List<Placement>>()
  search.follow(room.sunbeam, Route {}, edit found)
  found
}

fn Search.follow(self, start: Ray, route: Route, edit found: List<List<Placement>>) {
  decreases (route.pieces_left(), 1)

  var square = start.square
  while @lets_light_cross(square, route) {
    decreases grid.square_count
      - square.column * start.heading.across
      - square.row * start.heading.down

    if route.is_red and @near_dog.has(square) { return found.push(route.layout) }
    if @room.tiles.at(square) is not :ornament(_) {
      for piece in @useful_pieces(route) {
        @branch(Ray { square, heading: start.heading }, piece, route, edit found)
      }
    }

    square = square.neighbor(start.heading) else return
  }
}

fn Search.lets_light_cross(self, square: Square, route: Route) -> Bool {
  square != @room.sleeper.square
    and @room.tiles.at(square) is not :furniture(_)
    and not route.layout.any(placed => placed.square == square)
}

fn Search.useful_pieces(self, route: Route) -> List<Piece> {
  claim if route.is_red {
    every piece in result { piece is :mirror(_) }
  }

  var pieces: List<Piece> = [:mirror(:rising), :mirror(:falling)]
  if not route.is_red {
    pieces.push(:filter(:red))
    for tip in Heading.all { pieces.push(:prism(tip)) }
  }

  pieces.retain(
    piece => route.layout.count(placed => placed.piece.kind() == piece.kind())
      < @owned.count(kind => kind == piece.kind())
  )
  pieces
}

// Puts a piece in the way of a ray, and follows the red light that leaves it.
fn Search.branch(self, ray: Ray, piece: Piece, route: Route, edit found: List<List<Placement>>) {
  proved require if route.is_red { piece is :mirror(_) }
  decreases (route.pieces_left(), 0)

  heading = light.way_out(:piece(piece), :red, ray.heading) else return
  bends = route.bends + if heading == ray.heading { 0 } else { 1 }
  if bends > max_bends or heading == ray.heading.opposite { return }
  square = ray.square.neighbor(heading) else return
  longer = Route {
    layout: route.layout + [Placement { square: ray.square, piece }],
    is_red: route.is_red or piece is not :mirror(_),
    bends,
  }

  @follow(Ray { square, heading }, longer, edit found)
}
