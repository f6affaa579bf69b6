// Lays all of a piece's lanes before any of its rows, and keeps them only if they pay.
part of lots

// How many lots there are, and how many of them are ordinary, which means not oversized.
data Tally { lots: Size, ordinary: Size }

// What it takes to undo a trial at dividing one piece. Trials are made in place, since the block
// may be far larger than that piece.
data Checkpoint { at: Size, piece: Piece, size: Size, rng: Rng }

fn Checkpoint.new(pieces: [Piece], at: Size, rng: Rng) -> Checkpoint {
  Checkpoint { at, piece: pieces[at], size: pieces.size, rng }
}

fn Checkpoint.restore(self, edit pieces: List<Piece>, edit rng: Rng) {
  pieces.truncate(@size)
  pieces[@at] = @piece
  rng = @rng
}

// Returns false if no lanes were laid, and then the pieces and the random numbers are as they were.
fn divide_with_lanes(edit pieces: List<Piece>, at: Size, rules: Rules, edit rng: Rng) -> Bool {
  proved require is_sound(pieces),
    at < pieces.size,
    pieces[at].is_lot() or pieces[at].is_courtyard()
  claim is_sound(pieces)
  claim if result {
    has_divided(old pieces, pieces, at, rules)
  } else {
    identical(pieces, old pieces) and identical(rng, old rng)
  }

  claim if rules.lane_width == 0.0 or rules.min_frontage == 0.0 { not result }
  claim if result { keeps_limit(pieces[old pieces.size..], rules) }
  claim if result { keeps_ordinary_lots_first(pieces, old pieces.size) }
  claim every i in old pieces.size..pieces.size {
    not is_unexplained(pieces[i]) and has_own_reason(pieces[i])
  }

  first = pieces.size
  laying = find_lane(pieces[at].outline, PieceId(first), rules) else return false

  start = Checkpoint.new(pieces, at, rng)
  _ = divide_without_lanes(edit pieces, at, rules, edit rng)
  without = tally(if pieces[at].is_divided() { pieces[first..] } else { pieces[at..at + 1] }, rules)
  start.restore(edit pieces, edit rng)

  record_cut(edit pieces, at, :beside_lane, laying.division, rules, laying.lane)
  var routes: List<Route> = [laying.route]
  lay_lanes_from(edit pieces, first, rules, edit routes)
  divide_from(edit pieces, first, rules, edit rng)
  full = tally(pieces[first..], rules)
  limit = rules.lot_limit else Int.max_value()
  pays_in_full = full.lots > without.lots and are_lanes_used(pieces[first..])
  if pays_in_full and full.lots <= limit { return true }

  var selections = List<List<Route>>(), standards = List<Standard>()
  is_exceeded = pays_in_full or without.lots > limit
  ordinary_to_pay = if without.lots < limit { 0 } else { without.ordinary + 1 }
  if is_exceeded and full.lots >= limit and min(full.ordinary, limit) >= ordinary_to_pay {
    ranked = ranked_lots(pieces, at, first, rules)
    selections = selections_of(routes, pieces, first, ranked, limit)
    standards = standards_for(pieces[first..], limit, ordinary_to_pay, rules)
  }

  start.restore(edit pieces, edit rng)
  prove identical(pieces, old pieces)

  for standard in standards {
    for selection in selections {
      if divide_along(selection, standard, edit pieces, at, rules, edit rng) { return true }
    }
  }

  false
}

// A lot that was made under other rules is judged by these.
fn tally(pieces: [Piece], rules: Rules) -> Tally {
  Tally {
    lots: lots_among(pieces),
    ordinary: pieces.count(piece => piece.is_lot() and not rules.is_oversized(piece.outline)),
  }
}

// Lays a lane in each piece from this position on that needs one, and then in their parts.
fn lay_lanes_from(edit pieces: List<Piece>, first: Size, rules: Rules, edit routes: List<Route>) {
  proved require first <= pieces.size, are_made_under(pieces, first, rules), is_sound(pieces)
  proved require are_unjudged(pieces, first)
  claim is_sound(pieces)
  claim pieces.size >= old pieces.size and are_made_under(pieces, first, rules)
  claim every at in 0..first { identical(pieces[at], (old pieces)[at]) }
  claim are_unjudged(pieces, first)

  var at = first
  while at < pieces.size {
    invariant is_sound(pieces)

    if pieces[at].status is :lot
        and find_lane(pieces[at].outline, PieceId(pieces.size), rules) is some(laying) {
      record_cut(edit pieces, at, :beside_lane, laying.division, rules, laying.lane)
      routes.push(laying.route)
    }

    at += 1
  }
}

// Whether each lane has a lot along it, or another lane that opens onto it.
fn are_lanes_used(pieces: [Piece]) -> Bool {
  var used = Set<PieceId>()
  for piece in pieces {
    if lane_before(piece) is some(id) { used.add(id) }
    if piece.is_lot() { used.extend(lanes_beside(piece)) }
  }

  pieces.all(piece => not piece.is_lane() or used.has(piece.id))
}

// If the piece is a lane that opens onto another, returns that one.
fn lane_before(piece: Piece) -> PieceId? {
  if piece.status is :lane(lane) and lane.opens_onto is :lane(id) { id } else { none }
}

fn lanes_beside(piece: Piece) -> List<PieceId> {
  piece.outline.edges.filter_map(edge => if edge.border is :lane(id) { id } else { none })
}
