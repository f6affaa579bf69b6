// Chooses which lanes to lay under a limit that's exceeded. Throughout, the call divides the piece
// at `at`, and makes those from `first` on.
part of lots

// What a limit's lots have to be like, for the lanes that give them to be kept.
data Standard { fewest_ordinary: Int, largest_area: F64 }

// Given all of a call's lanes and their routes, returns some selections to lay instead. The first
// is what the nearest lots need. Rows change with the lanes, so it may take more lanes, or fewer.
fn selections_of(
  routes: [Route],
  pieces: [Piece],
  first: Size,
  ranked: [Int],
  limit: Int,
) -> List<List<Route>> {
  laid = pieces[first..].filter(piece => piece.is_lane()).map(lane => lane.id)
  var wanted = Set<PieceId>()
  for lot in ranked[..limit] { add_way_to(pieces[lot], pieces, first, edit wanted) }
  likeliest = wanted.size
  for lot in ranked[limit..] { add_way_to(pieces[lot], pieces, first, edit wanted) }
  wanted.extend(laid)

  // Lanes are laid in their old order, since one may end at an earlier one's side.
  route_of = Map.of_pairs(List.filled_by(laid.size, i => (laid[i], routes[i])))
  order = wanted.keys()
  var selections = counts_around(likeliest, laid.size)
    .map(count => order[..count].sorted_by(id => Int(id)).map(id => route_of[id]))

  // A lane may not be allowed once an earlier one is gone, but the earliest few always are.
  for count in counts_around(1, min(Size(limit), laid.size)) {
    selections.push_unique(copy routes[..count])
  }

  selections
}

// Adds the new lanes that lead to a lot, from the road inward, unless it can be reached already.
fn add_way_to(lot: Piece, pieces: [Piece], first: Size, edit wanted: Set<PieceId>) {
  beside = lanes_beside(lot)
  if lot.outline.edges.any(edge => edge.border is :road(_))
      or beside.any(lane => Int(lane) < first or wanted.has(lane)) {
    return
  }

  var way = List<PieceId>(), next: PieceId? = beside.min_by(lane => Int(lane))
  while next is some(lane) and Int(lane) >= first {
    way.push(lane)
    next = lane_before(pieces[Int(lane)])
  }

  wanted.extend(way.reversed())
}

// Returns counts from 1 to the most, ever farther from the likeliest. Each costs a whole division,
// so the steps double.
fn counts_around(likeliest: Size, most: Size) -> List<Int> {
  var counts = List<Int>(), step = 0
  while step < 2 * most {
    for count in [likeliest + step, likeliest - step] { counts.push_unique(count.clamp(1, most)) }
    step = max(2 * step, 1)
  }

  counts
}

// Given the pieces that all the lanes made, returns the standards for fewer lanes, highest first. A
// lot may take in the land of a lane that's left out, but that's only accepted as a last resort.
fn standards_for(full: [Piece], limit: Int, ordinary_to_pay: Int, rules: Rules) -> List<Standard> {
  var largest_area = rules.max_area
  for piece in full {
    if piece.is_lot() { largest_area = max(largest_area, piece.outline.area()) }
  }

  var standards: List<Standard> = [
    Standard { fewest_ordinary: min(tally(full, rules).ordinary, limit), largest_area },
    Standard { fewest_ordinary: ordinary_to_pay, largest_area },
    Standard { fewest_ordinary: ordinary_to_pay, largest_area: F64.infinity() },
  ]

  standards.dedup()
  standards
}

fn Standard.is_met_by(self, pieces: [Piece], rules: Rules) -> Bool {
  tally(pieces, rules).ordinary >= @fewest_ordinary
    and not pieces.any(
      lot => lot.status is :oversized_lot(_) and lot.outline.area() > @largest_area
    )
}

// Divides with lanes on just these routes, which are kept if they give exactly the limit's lots,
// and those meet the standard.
fn divide_along(
  routes: [Route],
  standard: Standard,
  edit pieces: List<Piece>,
  at: Size,
  rules: Rules,
  edit rng: Rng,
) -> Bool {
  proved require is_sound(pieces),
    at < pieces.size,
    pieces[at].is_lot() or pieces[at].is_courtyard()
  claim is_sound(pieces)
  claim if result {
    has_divided(old pieces, pieces, at, rules)
  } else {
    identical(pieces, old pieces) and identical(rng, old rng)
  }

  claim if result {
    rules.lot_limit is some(limit) and lots_in(pieces[old pieces.size..]) == limit
  }

  claim if result { keeps_ordinary_lots_first(pieces, old pieces.size) }
  claim every i in old pieces.size..pieces.size {
    not is_unexplained(pieces[i]) and has_own_reason(pieces[i])
  }

  first = pieces.size
  laying =
    lanes.lay_selected(pieces[at].outline, routes[0], PieceId(first), rules) else return false

  start = Checkpoint.new(pieces, at, rng)
  record_cut(edit pieces, at, :beside_lane, laying.division, rules, laying.lane)
  for route in routes[1..] { lay_selected_from(edit pieces, first, route, rules) }
  divide_from(edit pieces, first, rules, edit rng)
  spare_extra_lots(edit pieces, at, first, rules)
  if rules.lot_limit == lots_among(pieces[first..])
      and are_lanes_used(pieces[first..])
      and standard.is_met_by(pieces[first..], rules) {
    return true
  }

  start.restore(edit pieces, edit rng)
  prove identical(pieces, old pieces)
  false
}

// Lays a lane in the piece from this position on that its route runs through, if it's allowed.
fn lay_selected_from(edit pieces: List<Piece>, first: Size, route: Route, rules: Rules) {
  proved require first <= pieces.size, are_made_under(pieces, first, rules), is_sound(pieces)
  proved require are_unjudged(pieces, first)
  claim is_sound(pieces)
  claim pieces.size >= old pieces.size and are_made_under(pieces, first, rules)
  claim every at in 0..first { identical(pieces[at], (old pieces)[at]) }
  claim are_unjudged(pieces, first)

  for at in first..pieces.size {
    if pieces[at].status is not :lot { continue }

    laying =
      lanes.lay_selected(pieces[at].outline, route, PieceId(pieces.size), rules) else continue
    record_cut(edit pieces, at, :beside_lane, laying.division, rules, laying.lane)
    return
  }
}
