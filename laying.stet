// Lays all of a piece's lanes before any of its rows, and keeps them only if they pay.
part of lots

// What it takes to undo a trial at dividing one piece. Trials are made in place, since the block
// may be far larger than that piece.
data Checkpoint { at: Size, piece: Piece, size: Size, rng: Rng }

fn Checkpoint.new(pieces: [Piece], at: Size, rng: Rng) -> Checkpoint {
  Checkpoint { at, piece: pieces[at], size: pieces.size, rng }
}

fn Checkpoint.restore(self, edit pieces: List<Piece>, edit rng: Rng) {
  pieces.truncate(@size)
  pieces[@at] = @piece
  rng = @rng
}

// Returns false if no lanes were laid, and then the pieces and the random numbers are as they were.
fn divide_with_lanes(edit pieces: List<Piece>, at: Size, rules: Rules, edit rng: Rng) -> Bool {
  proved require is_sound(pieces),
    at < pieces.size,
    pieces[at].is_lot() or pieces[at].is_courtyard()
  claim is_sound(pieces)
  claim if result {
    has_divided(old pieces, pieces, at, rules)
  } else {
    identical(pieces, old pieces) and identical(rng, old rng)
  }

  claim if rules.lane_width == 0.0 or rules.min_frontage == 0.0 { not result }
  claim if result { keeps_limit(pieces[old pieces.size..], rules) }
  claim if result { keeps_ordinary_lots_first(pieces, old pieces.size) }
  claim every i in old pieces.size..pieces.size {
    not is_unexplained(pieces[i]) and has_own_reason(pieces[i])
  }

  first = pieces.size
  laying = find_lane(pieces[at].outline, PieceId(first), rules) else return false

  start = Checkpoint.new(pieces, at, rng)
  without = try_without_lanes(edit pieces, at, rules, edit rng)
  start.restore(edit pieces, edit rng)

  routes = try_all_lanes(laying, edit pieces, at, rules, edit rng)
  all_pay = lanes_pay(pieces[first..], without, none, rules)
  unlimited_lots = if all_pay { lots_among(pieces[first..]) } else { without.lots }
  if rules.lot_limit is some(limit) and unlimited_lots > limit {
    plan = Plan.new(routes, without, Size(limit), pieces, at, first, rules)
    start.restore(edit pieces, edit rng)
    return divide_by_plan(plan, edit pieces, at, rules, edit rng)
  }

  if not all_pay { start.restore(edit pieces, edit rng) }

  all_pay
}

// Divides a piece with no lanes and no limit, and counts the lots. If it's left whole, it may be
// one itself.
fn try_without_lanes(edit pieces: List<Piece>, at: Size, rules: Rules, edit rng: Rng) -> Tally {
  proved require is_sound(pieces),
    at < pieces.size,
    pieces[at].is_lot() or pieces[at].is_courtyard()
  claim identical(pieces, old pieces) or has_divided(old pieces, pieces, at, rules)

  first = pieces.size
  _ = divide_without_lanes(edit pieces, at, rules, edit rng)
  tally(if pieces[at].is_divided() { pieces[first..] } else { pieces[at..at + 1] }, rules)
}

// Divides a piece with no limit, after laying this lane and any more that its parts need. Returns
// their routes, in the order that they were laid.
fn try_all_lanes(
  laying: Laying,
  edit pieces: List<Piece>,
  at: Size,
  rules: Rules,
  edit rng: Rng,
) -> List<Route> {
  proved require is_sound(pieces),
    at < pieces.size,
    pieces[at].is_lot() or pieces[at].is_courtyard()
  proved require lays(laying.division, laying.lane, PieceId(pieces.size), pieces[at].outline, rules)
  claim is_sound(pieces) and has_divided(old pieces, pieces, at, rules)
  claim every i in old pieces.size..pieces.size {
    not is_unexplained(pieces[i]) and has_own_reason(pieces[i]) and not is_spare(pieces[i])
  }

  first = pieces.size
  record_cut(edit pieces, at, :beside_lane, laying.division, rules, laying.lane)
  var routes: List<Route> = [laying.route]
  lay_lanes_from(edit pieces, first, rules, edit routes)
  divide_from(edit pieces, first, rules, edit rng)
  routes
}

// Lays a lane in each piece from this position on that needs one, and then in their parts.
fn lay_lanes_from(edit pieces: List<Piece>, first: Size, rules: Rules, edit routes: List<Route>) {
  proved require first <= pieces.size, are_made_under(pieces, first, rules), is_sound(pieces)
  proved require are_unjudged(pieces, first)
  claim is_sound(pieces)
  claim pieces.size >= old pieces.size and are_made_under(pieces, first, rules)
  claim every at in 0..first { identical(pieces[at], (old pieces)[at]) }
  claim are_unjudged(pieces, first)

  var at = first
  while at < pieces.size {
    if pieces[at].status is :lot
        and find_lane(pieces[at].outline, PieceId(pieces.size), rules) is some(laying) {
      record_cut(edit pieces, at, :beside_lane, laying.division, rules, laying.lane)
      routes.push(laying.route)
    }

    at += 1
  }
}

// If the piece is a lane that opens onto another, returns that one.
fn lane_before(piece: Piece) -> PieceId? {
  if piece.status is :lane(lane) and lane.opens_onto is :lane(id) { id } else { none }
}

fn lanes_beside(piece: Piece) -> List<PieceId> {
  piece.outline.edges.filter_map(edge => if edge.border is :lane(id) { id } else { none })
}
