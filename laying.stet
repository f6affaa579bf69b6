// Lays all of a piece's lanes before any of its rows, and keeps them only if they pay.
part of lots

// Returns false if no lanes were laid, and then the pieces and the random numbers are as they were.
fn divide_with_lanes(edit pieces: List<Piece>, at: Size, rules: Rules, edit rng: Rng) -> Bool {
  proved require is_sound(pieces),
    at < pieces.size,
    pieces[at].is_lot() or pieces[at].is_courtyard()
  claim is_sound(pieces)
  claim if result {
    has_divided(old pieces, pieces, at, rules)
  } else {
    identical(pieces, old pieces) and identical(rng, old rng)
  }

  claim if rules.lane_width == 0.0 or rules.min_frontage == 0.0 { not result }
  claim every i in old pieces.size..pieces.size {
    not is_unexplained(pieces[i]) and has_own_reason(pieces[i])
  }

  first = pieces.size
  laying = search.find_lane(pieces[at].outline, PieceId(first), rules) else return false

  // Both ways are tried in place, since the block may be far larger than this piece.
  chosen = copy pieces[at]
  var trial = copy rng
  _ = divide_without_lanes(edit pieces, at, rules, edit trial)
  lots_without = Int(pieces[at].is_lot()) + lot_count(pieces[first..])
  pieces.truncate(first)
  pieces[at] = chosen

  record_cut(edit pieces, at, :beside_lane, laying.division, rules, laying.lane)
  lay_lanes_from(edit pieces, first, rules)
  trial = copy rng
  divide_from(edit pieces, first, rules, edit trial)
  lots_with = lot_count(pieces[first..])
  if lots_with > lots_without and are_lanes_used(pieces[first..]) and rules.allows(lots_with) {
    rng = trial
    return true
  }

  pieces.truncate(first)
  pieces[at] = chosen
  prove identical(pieces, old pieces)
  false
}

// Lays a lane in each piece from this position on that needs one, and then in their parts.
fn lay_lanes_from(edit pieces: List<Piece>, first: Size, rules: Rules) {
  proved require first <= pieces.size, are_made_under(pieces, first, rules), is_sound(pieces)
  proved require every at in first..pieces.size { pieces[at].status is not :oversized_lot(_) }
  claim is_sound(pieces)
  claim pieces.size >= old pieces.size and are_made_under(pieces, first, rules)
  claim every at in 0..first { identical(pieces[at], (old pieces)[at]) }
  claim every at in first..pieces.size { pieces[at].status is not :oversized_lot(_) }

  var at = first
  while at < pieces.size {
    invariant is_sound(pieces)

    if pieces[at].status is :lot
        and search.find_lane(pieces[at].outline, PieceId(pieces.size), rules) is some(laying) {
      record_cut(edit pieces, at, :beside_lane, laying.division, rules, laying.lane)
    }

    at += 1
  }
}

// Whether each lane has a lot along it, or another lane that opens onto it.
fn are_lanes_used(pieces: [Piece]) -> Bool {
  var used = Set<PieceId>()
  for piece in pieces {
    if piece.status is :lane(lane) and lane.opens_onto is :lane(id) { used.add(id) }
    if not piece.is_lot() { continue }

    for edge in piece.outline.edges {
      if edge.border is :lane(id) { used.add(id) }
    }
  }

  pieces.all(piece => not piece.is_lane() or used.has(piece.id))
}
