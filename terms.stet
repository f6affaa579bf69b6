// The terms that the claims about a block use. None of this runs.
part of lots

spec fn is_sound(pieces: [Piece]) -> Bool {
  is_tree(pieces) and is_covered(pieces) and has_true_borders(pieces) and are_lanes_reached(pieces)
}

spec fn has_true_borders(pieces: [Piece]) -> Bool {
  every piece in pieces {
    identical(piece.outline.tolerance, pieces[0].outline.tolerance)
      and every edge in piece.outline.edges { has_true_border(edge, pieces, 2 * pieces.size) }
  }
}

// An edge that's marked as a road, or as an outer edge, is part of that edge of the whole shape.
// One that names a lane lies beside a piece that has that id, and is a lane.
spec fn has_true_border(edge: Edge, pieces: [Piece], trims: Int) -> Bool {
  require pieces.size > 0

  shape = pieces[0].outline
  :lane(id) = edge.border else return comes_from(edge, shape, trims)
  0 <= Int(id) < pieces.size
    and pieces[Int(id)].is_lane()
    and lies_beside(edge, pieces[Int(id)].outline, shape.tolerance, trims)
}

// A lane that doesn't open onto a road opens onto an earlier lane, so they all lead back to a road.
spec fn are_lanes_reached(pieces: [Piece]) -> Bool {
  every at, piece in pieces {
    if piece.status is :lane(lane) and lane.opens_onto is :lane(id) {
      0 <= Int(id) < at and pieces[Int(id)].is_lane()
    }
  }
}

// The lots, courtyards and lanes cover the whole shape.
spec fn is_covered(pieces: [Piece]) -> Bool {
  pieces.size > 0
    and pieces[0].outline.is_closed()
    and covers(undivided_land(pieces), pieces[0].outline)
}

spec fn undivided_land(pieces: [Piece]) -> [Outline] {
  pieces.filter(piece => piece.status is not :divided(_)).map(piece => piece.outline)
}

// Every piece but the first is a part of its parent, and a cut lists each of its parts once.
spec fn is_tree(pieces: [Piece]) -> Bool {
  pieces.size > 0 and every at in 0..pieces.size {
    is_listed_by_parent(pieces, at) and is_parent_of_parts(pieces, at)
  }
}

spec fn is_listed_by_parent(pieces: [Piece], at: Int) -> Bool {
  require 0 <= at < pieces.size

  parent = pieces[at].parent else return at == 0
  0 <= Int(parent) < at
    and pieces[Int(parent)].status is :divided(cut)
    and cut.parts.has(pieces[at].id)
}

spec fn is_parent_of_parts(pieces: [Piece], at: Int) -> Bool {
  require 0 <= at < pieces.size

  :divided(cut) = pieces[at].status else return true
  cut.fences.size > 0 and cut.parts.size == cut.fences.size + 1 and every i, part in cut.parts {
    Int(part) == Int(cut.parts[0]) + i
      and at < Int(part) < pieces.size
      and pieces[Int(part)].parent is some(parent)
      and Int(parent) == at
  }
}

// Whether a lot is too large, and doesn't say why.
spec fn is_unexplained(piece: Piece) -> Bool {
  piece.status is :lot and piece.rules.is_over_max_area(piece.outline)
}

// If the piece is an oversized lot, its reason is what stopped a search of its own land.
spec fn has_own_reason(piece: Piece) -> Bool {
  if piece.status is :oversized_lot(reason) { was_blocked(piece.outline, piece.rules, reason) }
}

spec fn was_blocked(land: Outline, rules: Rules, reason: Obstacle) -> Bool {
  any search.find_cut(searched, under, _) returned :blocked(obstacle) {
    identical(searched, land) and identical(under, rules) and obstacle == reason
  }
}

// Of the pieces that one call made, no more are lots than the limit allows, and none is spare
// unless exactly that many are.
spec fn keeps_limit(made: [Piece], rules: Rules) -> Bool {
  has_spare = any piece in made { is_spare(piece) }
  limit = rules.lot_limit else return not has_spare
  if has_spare { lots_in(made) == limit } else { lots_in(made) <= limit }
}

// A call that made the pieces from `first` on only keeps an oversized lot, while land within the
// areas is spare, if that lot lies along one of its lanes.
spec fn keeps_ordinary_lots_first(pieces: [Piece], first: Int) -> Bool {
  first >= 0 and every kept in first..pieces.size {
    every spared in first..pieces.size {
      if pieces[kept].is_lot() and is_spare(pieces[spared]) {
        may_be_kept_before(pieces[kept], pieces[spared], first)
      }
    }
  }
}

spec fn has_ordinary_first(order: [Int], pieces: [Piece]) -> Bool {
  every at in order { 0 <= at < pieces.size } and every later in 0..order.size {
    every earlier in 0..later {
      if is_too_large(pieces[order[earlier]]) { is_too_large(pieces[order[later]]) }
    }
  }
}

spec fn is_keeping_order(order: [Int], pieces: [Piece], first: Int) -> Bool {
  every at in order { 0 <= at < pieces.size } and every later in 0..order.size {
    every earlier in 0..later {
      may_be_kept_before(pieces[order[earlier]], pieces[order[later]], first)
    }
  }
}

spec fn may_be_kept_before(lot: Piece, other: Piece, first: Int) -> Bool {
  not is_too_large(lot) or is_too_large(other) or is_along_new_lane(lot, first)
}

spec fn is_too_large(piece: Piece) -> Bool { piece.rules.is_over_max_area(piece.outline) }

spec fn is_along_new_lane(piece: Piece, first: Int) -> Bool {
  any edge in piece.outline.edges { edge.border is :lane(id) and Int(id) >= first }
}

spec fn lots_in(pieces: [Piece]) -> Int {
  pieces.count(piece => piece.status is :lot | :oversized_lot(_))
}

// Whether these are the positions of all the lots from `first` on, each once.
spec fn lists_lots(positions: [Int], pieces: [Piece], first: Int) -> Bool {
  0 <= first <= pieces.size
    and positions.size == lots_in(pieces[first..])
    and every at in positions { first <= at < pieces.size and pieces[at].is_lot() }
    and every at in first..pieces.size {
      if pieces[at].is_lot() { positions.has(at) }
    }
    and positions.all_distinct(at => at)
}

spec fn is_spare(piece: Piece) -> Bool { piece.status is :courtyard(:spare) }

// Whether no piece from this position on has yet been labeled oversized or spare. Those labels are
// only given once the lanes are laid, and the piece has had its turn to be cut.
spec fn are_unjudged(pieces: [Piece], first: Size) -> Bool {
  every at in first..pieces.size {
    pieces[at].status is not :oversized_lot(_) | :courtyard(:spare)
  }
}

// Whether nothing has changed, except that lots from this position on may have become spare.
spec fn only_spares(before: [Piece], after: [Piece], first: Int) -> Bool {
  after.size == before.size and every i, piece in before {
    identical(after[i], piece)
      or (i >= first and piece.is_lot() and is_spare(after[i]) and is_same_land(after[i], piece))
  }
}

// Whether two pieces differ in nothing but their status.
spec fn is_same_land(a: Piece, b: Piece) -> Bool {
  a.id == b.id
    and a.parent == b.parent
    and identical(a.outline, b.outline)
    and identical(a.rules, b.rules)
}

// Whether one piece has been divided under these rules, and no other has changed.
spec fn has_divided(before: [Piece], after: [Piece], at: Int, rules: Rules) -> Bool {
  0 <= at < before.size <= after.size
    and is_same_land(after[at], before[at])
    and after[at].is_divided()
    and every i in 0..before.size { i == at or identical(after[i], before[i]) }
    and are_made_under(after, before.size, rules)
}

// Whether the pieces from this position on are numbered in order, and have these rules.
spec fn are_made_under(pieces: [Piece], first: Int, rules: Rules) -> Bool {
  every at, piece in pieces {
    at < first or (Int(piece.id) == at and identical(piece.rules, rules))
  }
}
