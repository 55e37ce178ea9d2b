// What stands on the floor: furniture, ornaments and the player's pieces.
import ./color { Color }
import ./grid { Heading, Square }

// A rising mirror looks like /, and a falling one like \.
pub type Slant = rising | falling

pub type Piece =
  | mirror(Slant)
  | filter(Color)   // It passes only this color's primaries.
  | prism(Heading)  // It points the way that green leaves.

pub type Furniture = sofa | shelf | table_top | plant

pub type Tile =
  | empty
  | furniture(Furniture)
  | ornament(Color)  // The color that it needs.
  | piece(Piece)

pub data Floor { tiles: [Tile; grid.square_count] = [:empty; grid.square_count] }

pub fn Floor.at(self, square: Square) -> Tile { @tiles[square.index()] }

pub fn Floor.set(edit self, square: Square, tile: Tile) { @tiles[square.index()] = tile }

pub fn Floor.is_empty(self, square: Square) -> Bool { @at(square) is :empty }

// A piece as it lies in the tray, before it's rotated any way.
pub type Kind = mirror | filter(Color) | prism

pub fn Piece.kind(self) -> Kind {
  match self {
    :mirror(_) => :mirror
    :filter(passed) => :filter(passed)
    :prism(_) => :prism
  }
}

// Each way that a piece of this kind can stand.
pub fn Kind.pieces(self) -> List<Piece> {
  claim every piece: Piece { result.has(piece) == (piece.kind() == self) }

  match self {
    :mirror => Slant.all.map(slant => Piece.mirror(slant))
    :filter(passed) => [:filter(passed)]
    :prism => Heading.all.map(tip => Piece.prism(tip))
  }
}

pub fn Piece.rotated(self) -> Piece {
  match self {
    :mirror(:rising) => :mirror(:falling)
    :mirror(:falling) => :mirror(:rising)
    :filter(_) => self
    :prism(tip) => :prism(tip.right)
  }
}

pub fn Piece.title(self) -> Text {
  match self {
    :mirror(:rising) => "a / mirror"
    :mirror(:falling) => `a \ mirror`
    :filter(passed) => "a {passed.name} filter"
    :prism(tip) => "a prism pointing {tip.name}"
  }
}

pub fn Kind.title(self) -> Text {
  match self {
    :mirror => "mirror"
    :filter(passed) => "{passed.name} filter"
    :prism => "prism"
  }
}

pub fn Tile.holds(self, kind: Kind) -> Bool { self is :piece(piece) and piece.kind() == kind }

pub data Placement { square: Square, piece: Piece }

// Where the pieces stand.
pub fn Floor.layout(self) -> List<Placement> {
  claim every square: Square {
    if @at(square) is :piece(piece) { result.has(Placement { square, piece }) }
  }

  grid.all_squares.filter_map(square => if @at(square) is :piece(piece) {
    Placement { square, piece }
  } else {
    none
  })
}
