// The rule that lanes must pay, which is rule 10 in NOTES.md.
part of lots

// How many lots there are, and how many of them are ordinary, which means not oversized.
data Tally { lots: Size, ordinary: Size }

// A lot that was made under other rules is judged by these.
fn tally(pieces: [Piece], rules: Rules) -> Tally {
  Tally {
    lots: lots_among(pieces),
    ordinary: pieces.count(piece => piece.is_lot() and not rules.is_oversized(piece.outline)),
  }
}

// Whether the lanes among the pieces that a call made may be kept. `without` is what the call gives
// with no lanes and no limit, and the limit is only given if it's exceeded.
fn lanes_pay(made: [Piece], without: Tally, exceeded_limit: Size?, rules: Rules) -> Bool {
  tally(made, rules).beats(without, exceeded_limit) and are_lanes_used(made)
}

// More lots are better. Under a limit that's exceeded, so are as many with fewer oversized.
fn Tally.beats(self, other: Tally, exceeded_limit: Size?) -> Bool {
  limit = exceeded_limit else return @lots > other.lots
  (ours, theirs) = (@held_to(limit), other.held_to(limit))
  ours.lots > theirs.lots or (ours.lots == theirs.lots and ours.ordinary > theirs.ordinary)
}

// Returns the most that a limit can keep, since it takes ordinary lots first.
fn Tally.held_to(self, limit: Size) -> Tally {
  Tally { lots: min(@lots, limit), ordinary: min(@ordinary, limit) }
}

// Whether each lane has a lot along it, or another lane that opens onto it.
fn are_lanes_used(pieces: [Piece]) -> Bool {
  var used = Set<PieceId>()
  for piece in pieces {
    if lane_before(piece) is some(id) { used.add(id) }
    if piece.is_lot() { used.extend(lanes_beside(piece)) }
  }

  pieces.all(piece => not piece.is_lane() or used.has(piece.id))
}
