// Chooses which lanes to lay under a limit that's exceeded. Throughout, the call divides the piece
// at `at`, and makes those from `first` on.
part of lots

// The selections of lanes to try, and what their lots are compared with.
data Plan {
  selections: List<List<Route>>,
  limit: Size,
  without_lanes: Tally,

  // With all the lanes, the best lots that the limit could keep, and the largest area of any lot.
  best: Tally,
  largest_area: F64,
}

// The pieces have been divided with lanes on all these routes, and no limit.
fn Plan.new(
  routes: [Route],
  without_lanes: Tally,
  limit: Size,
  pieces: [Piece],
  at: Size,
  first: Size,
  rules: Rules,
) -> Plan {
  var largest_area = rules.max_area
  for piece in pieces[first..] {
    if piece.is_lot() { largest_area = max(largest_area, piece.outline.area()) }
  }

  // Fewer lanes aren't tried unless the best lots of them all would meet the limit, and pay.
  best = tally(pieces[first..], rules).held_to(limit)
  selections: List<List<Route>> = if best.lots == limit and best.beats(without_lanes, limit) {
    selections_of(routes, pieces, first, ranked_lots(pieces, at, first, rules), limit)
  } else {
    []
  }

  Plan { selections, limit, without_lanes, best, largest_area }
}

// How a selection's lots compare with those of all the lanes, from best to worst.
type Grade =
  | as_good
  | more_oversized
  | grown  // A lot has taken in the land of a lane that was left out.

// Returns none unless the pieces meet the limit exactly, and their lanes pay.
fn Plan.grade(self, made: [Piece], rules: Rules) -> Grade? {
  claim if result is not none { lots_in(made) == @limit }

  if lots_among(made) != @limit or not lanes_pay(made, @without_lanes, @limit, rules) {
    return none
  }

  if made.any(lot => lot.status is :oversized_lot(_) and lot.outline.area() > @largest_area) {
    return :grown
  }

  if tally(made, rules).ordinary < @best.ordinary { :more_oversized } else { :as_good }
}

// Given all of a call's lanes and their routes, returns some selections to lay instead. The first
// is what the nearest lots need. Rows change with the lanes, so it may take more lanes, or fewer.
fn selections_of(
  routes: [Route],
  pieces: [Piece],
  first: Size,
  ranked: [Int],
  limit: Int,
) -> List<List<Route>> {
  laid = pieces[first..].filter(piece => piece.is_lane()).map(lane => lane.id)
  var wanted = Set<PieceId>()
  for lot in ranked[..limit] { add_way_to(pieces[lot], pieces, first, edit wanted) }
  likeliest = wanted.size
  for lot in ranked[limit..] { add_way_to(pieces[lot], pieces, first, edit wanted) }
  wanted.extend(laid)

  // Lanes are laid in their old order, since one may end at an earlier one's side.
  route_of = Map.of_pairs(List.filled_by(laid.size, i => (laid[i], routes[i])))
  order = wanted.keys()
  var selections = counts_around(likeliest, laid.size)
    .map(count => order[..count].sorted_by(id => Int(id)).map(id => route_of[id]))

  // A lane may not be allowed once an earlier one is gone, but the earliest few always are.
  for count in counts_around(1, min(Size(limit), laid.size)) {
    selections.push_unique(copy routes[..count])
  }

  selections
}

// Adds the new lanes that lead to a lot, from the road inward, unless it can be reached already.
fn add_way_to(lot: Piece, pieces: [Piece], first: Size, edit wanted: Set<PieceId>) {
  beside = lanes_beside(lot)
  if lot.outline.edges.any(edge => edge.border is :road(_))
      or beside.any(lane => Int(lane) < first or wanted.has(lane)) {
    return
  }

  var way = List<PieceId>(), next: PieceId? = beside.min_by(lane => Int(lane))
  while next is some(lane) and Int(lane) >= first {
    way.push(lane)
    next = lane_before(pieces[Int(lane)])
  }

  wanted.extend(way.reversed())
}

// Returns counts from 1 to the most, ever farther from the likeliest. Each costs a whole division,
// so the steps double.
fn counts_around(likeliest: Size, most: Size) -> List<Int> {
  var counts = List<Int>(), step = 0
  while step < 2 * most {
    for count in [likeliest + step, likeliest - step] { counts.push_unique(count.clamp(1, most)) }
    step = max(2 * step, 1)
  }

  counts
}

// Divides with the first of the selections that has the best grade. Returns false if none of them
// will do, and then the pieces and the random numbers are as they were.
fn divide_by_plan(
  plan: Plan,
  edit pieces: List<Piece>,
  at: Size,
  rules: Rules,
  edit rng: Rng,
) -> Bool {
  proved require is_sound(pieces),
    at < pieces.size,
    pieces[at].is_lot() or pieces[at].is_courtyard()
  claim is_sound(pieces)
  claim if result {
    has_divided(old pieces, pieces, at, rules)
  } else {
    identical(pieces, old pieces) and identical(rng, old rng)
  }

  claim if result { lots_in(pieces[old pieces.size..]) == plan.limit }
  claim if result { keeps_ordinary_lots_first(pieces, old pieces.size) }
  claim every i in old pieces.size..pieces.size {
    not is_unexplained(pieces[i]) and has_own_reason(pieces[i])
  }

  start = Checkpoint.new(pieces, at, rng)

  // Any selection may have the best grade, until it has been tried. So the first pass tries them
  // all, and a later one only repeats the one that it keeps.
  var grades = List.filled(plan.selections.size, some(Grade.as_good))
  for wanted in Grade.all {
    invariant identical(pieces, old pieces) and identical(rng, old rng)

    for i, selection in plan.selections {
      if grades[i] != wanted { continue }

      is_laid = try_selection(selection, edit pieces, at, rules, edit rng)
      grades[i] = if is_laid { plan.grade(pieces[start.size..], rules) } else { none }
      if grades[i] == wanted { return true }
      start.restore(edit pieces, edit rng)
    }
  }

  false
}

// Divides a piece with lanes on just these routes, and holds it to the limit. Returns false if the
// first of them isn't allowed.
fn try_selection(
  routes: [Route],
  edit pieces: List<Piece>,
  at: Size,
  rules: Rules,
  edit rng: Rng,
) -> Bool {
  proved require is_sound(pieces),
    at < pieces.size,
    pieces[at].is_lot() or pieces[at].is_courtyard()
  claim is_sound(pieces)
  claim if result {
    has_divided(old pieces, pieces, at, rules)
  } else {
    identical(pieces, old pieces)
  }

  claim if result { keeps_ordinary_lots_first(pieces, old pieces.size) }
  claim every i in old pieces.size..pieces.size {
    not is_unexplained(pieces[i]) and has_own_reason(pieces[i])
  }

  first = pieces.size
  laying =
    lanes.lay_selected(pieces[at].outline, routes[0], PieceId(first), rules) else return false

  record_cut(edit pieces, at, :beside_lane, laying.division, rules, laying.lane)
  for route in routes[1..] { lay_selected_from(edit pieces, first, route, rules) }
  divide_from(edit pieces, first, rules, edit rng)
  spare_extra_lots(edit pieces, at, first, rules)
  true
}

// Lays a lane in the piece from this position on that its route runs through, if it's allowed.
fn lay_selected_from(edit pieces: List<Piece>, first: Size, route: Route, rules: Rules) {
  proved require first <= pieces.size, are_made_under(pieces, first, rules), is_sound(pieces)
  proved require are_unjudged(pieces, first)
  claim is_sound(pieces)
  claim pieces.size >= old pieces.size and are_made_under(pieces, first, rules)
  claim every at in 0..first { identical(pieces[at], (old pieces)[at]) }
  claim are_unjudged(pieces, first)

  for at in first..pieces.size {
    if pieces[at].status is not :lot { continue }

    laying =
      lanes.lay_selected(pieces[at].outline, route, PieceId(pieces.size), rules) else continue
    record_cut(edit pieces, at, :beside_lane, laying.division, rules, laying.lane)
    return
  }
}
