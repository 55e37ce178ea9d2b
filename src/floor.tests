test "rotating a piece reaches each way that it can stand, and then comes back" (piece: Piece) {
  ways = piece.kind().pieces()
  var seen: List<Piece> = [piece]
  for at in 0..ways.size { seen.push(seen[at].rotated()) }
  expect Set.of(seen) == Set.of(ways) and seen.last() == piece
}

test "a piece is named for the way that it stands" {
  pieces: List<Piece> = [:mirror(:rising), :mirror(:falling), :filter(:cyan), :prism(:south)]
  expect pieces.map(piece => piece.title())
    == ["a / mirror", `a \ mirror`, "a cyan filter", "a prism pointing south"]
  expect pieces.map(piece => piece.kind().title()) == ["mirror", "mirror", "cyan filter", "prism"]
}
