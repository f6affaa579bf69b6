// Lays all of a piece's lanes before any of its rows, and keeps them only if they pay.
part of lots

// Returns false if no lanes were laid, and then the pieces and the random numbers are as they were.
fn divide_with_lanes(edit pieces: List<Piece>, at: Size, rules: Rules, edit rng: Rng) -> Bool {
  proved require is_sound(pieces),
    at < pieces.size,
    pieces[at].is_lot() or pieces[at].is_courtyard()
  claim is_sound(pieces)
  claim if result {
    has_divided(old pieces, pieces, at, rules)
  } else {
    identical(pieces, old pieces) and identical(rng, old rng)
  }

  claim if rules.lane_width == 0.0 or rules.min_frontage == 0.0 { not result }
  claim if result { keeps_limit(pieces[old pieces.size..], rules) }
  claim if result { keeps_ordinary_lots_first(pieces, old pieces.size) }
  claim every i in old pieces.size..pieces.size {
    not is_unexplained(pieces[i]) and has_own_reason(pieces[i])
  }

  first = pieces.size
  laying = search.find_lane(pieces[at].outline, PieceId(first), rules) else return false

  // Both ways are tried in place, since the block may be far larger than this piece.
  chosen = copy pieces[at]
  var trial = copy rng
  _ = divide_without_lanes(edit pieces, at, rules, edit trial)
  lots_without = Int(pieces[at].is_lot()) + lot_count(pieces[first..])
  pieces.truncate(first)
  pieces[at] = chosen

  record_cut(edit pieces, at, :beside_lane, laying.division, rules, laying.lane)
  var routes: List<Route> = [laying.route]
  lay_lanes_from(edit pieces, first, rules, edit routes)
  trial = copy rng
  divide_from(edit pieces, first, rules, edit trial)
  lots_with = lot_count(pieces[first..])
  var selections = List<List<Route>>(), usual_area = rules.max_area
  allowed = min(lots_with, rules.lot_limit else lots_with)
  if allowed > lots_without and are_lanes_used(pieces[first..]) {
    if allowed == lots_with {
      rng = trial
      return true
    }

    ranked = nearest_first(pieces, at, first, rules)
    selections = selections_of(routes, pieces, first, ranked, allowed)
    for lot in ranked { usual_area = max(usual_area, pieces[lot].outline.area()) }
  }

  pieces.truncate(first)
  pieces[at] = chosen
  prove identical(pieces, old pieces)

  // A lot may take in the land of a lane that's left out. That's only accepted as a last resort.
  for largest in [usual_area, F64.infinity()] {
    for selection in selections {
      if divide_along(selection, largest, edit pieces, at, rules, edit rng) { return true }
    }
  }

  false
}

// The same with lanes on just these routes, which are kept if they give exactly the limit's lots,
// and no oversized one has more than the largest area.
fn divide_along(
  routes: [Route],
  largest: F64,
  edit pieces: List<Piece>,
  at: Size,
  rules: Rules,
  edit rng: Rng,
) -> Bool {
  proved require is_sound(pieces),
    at < pieces.size,
    pieces[at].is_lot() or pieces[at].is_courtyard()
  claim is_sound(pieces)
  claim if result {
    has_divided(old pieces, pieces, at, rules)
  } else {
    identical(pieces, old pieces) and identical(rng, old rng)
  }

  claim if result {
    rules.lot_limit is some(limit) and lots_in(pieces[old pieces.size..]) == limit
  }

  claim if result { keeps_ordinary_lots_first(pieces, old pieces.size) }
  claim every i in old pieces.size..pieces.size {
    not is_unexplained(pieces[i]) and has_own_reason(pieces[i])
  }

  first = pieces.size
  laying = lanes.lay_again(pieces[at].outline, routes[0], PieceId(first), rules) else return false

  chosen = copy pieces[at]
  record_cut(edit pieces, at, :beside_lane, laying.division, rules, laying.lane)
  for route in routes[1..] { lay_again_from(edit pieces, first, route, rules) }
  var trial = copy rng
  divide_from(edit pieces, first, rules, edit trial)
  spare_extra_lots(edit pieces, at, first, rules)
  if rules.lot_limit == lot_count(pieces[first..])
      and are_lanes_used(pieces[first..])
      and not pieces[first..].any(
        lot => lot.status is :oversized_lot(_) and lot.outline.area() > largest
      ) {
    rng = trial
    return true
  }

  pieces.truncate(first)
  pieces[at] = chosen
  prove identical(pieces, old pieces)
  false
}

// Lays a lane in each piece from this position on that needs one, and then in their parts.
fn lay_lanes_from(edit pieces: List<Piece>, first: Size, rules: Rules, edit routes: List<Route>) {
  proved require first <= pieces.size, are_made_under(pieces, first, rules), is_sound(pieces)
  proved require every at in first..pieces.size {
    pieces[at].status is not :oversized_lot(_) | :courtyard(:spare)
  }

  claim is_sound(pieces)
  claim pieces.size >= old pieces.size and are_made_under(pieces, first, rules)
  claim every at in 0..first { identical(pieces[at], (old pieces)[at]) }
  claim every at in first..pieces.size {
    pieces[at].status is not :oversized_lot(_) | :courtyard(:spare)
  }

  var at = first
  while at < pieces.size {
    invariant is_sound(pieces)

    if pieces[at].status is :lot
        and search.find_lane(pieces[at].outline, PieceId(pieces.size), rules) is some(laying) {
      record_cut(edit pieces, at, :beside_lane, laying.division, rules, laying.lane)
      routes.push(laying.route)
    }

    at += 1
  }
}

// Lays a lane in the piece from this position on that its route runs through, if it's allowed.
fn lay_again_from(edit pieces: List<Piece>, first: Size, route: Route, rules: Rules) {
  proved require first <= pieces.size, are_made_under(pieces, first, rules), is_sound(pieces)
  proved require every at in first..pieces.size {
    pieces[at].status is not :oversized_lot(_) | :courtyard(:spare)
  }

  claim is_sound(pieces)
  claim pieces.size >= old pieces.size and are_made_under(pieces, first, rules)
  claim every at in 0..first { identical(pieces[at], (old pieces)[at]) }
  claim every at in first..pieces.size {
    pieces[at].status is not :oversized_lot(_) | :courtyard(:spare)
  }

  for at in first..pieces.size {
    if pieces[at].status is not :lot { continue }

    laying = lanes.lay_again(pieces[at].outline, route, PieceId(pieces.size), rules) else continue
    record_cut(edit pieces, at, :beside_lane, laying.division, rules, laying.lane)
    return
  }
}

// Whether each lane has a lot along it, or another lane that opens onto it.
fn are_lanes_used(pieces: [Piece]) -> Bool {
  var used = Set<PieceId>()
  for piece in pieces {
    if lane_before(piece) is some(id) { used.add(id) }
    if piece.is_lot() { used.extend(lanes_beside(piece)) }
  }

  pieces.all(piece => not piece.is_lane() or used.has(piece.id))
}

// If the piece is a lane that opens onto another, returns that one.
fn lane_before(piece: Piece) -> PieceId? {
  if piece.status is :lane(lane) and lane.opens_onto is :lane(id) { id } else { none }
}

fn lanes_beside(piece: Piece) -> List<PieceId> {
  piece.outline.edges.filter_map(edge => if edge.border is :lane(id) { id } else { none })
}
