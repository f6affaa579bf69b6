// Holds a call to its limit. The land is divided as usual, and then the extra lots become spare.
// Throughout, the call divided the piece at `at`, and made those from `first` on.
part of lots

fn spare_extra_lots(edit pieces: List<Piece>, at: Size, first: Size, rules: Rules) {
  limit = rules.lot_limit else return
  if lot_count(pieces[first..]) <= limit { return }

  ranked = nearest_first(pieces, at, first, rules)
  needed = lots_that_lanes_need(pieces, first, ranked)
  for extra in ranked.sorted_by(lot => not needed.has(lot))[limit..] {
    pieces[extra].status = :courtyard(:spare)
  }
}

fn lot_count(pieces: [Piece]) -> Size { pieces.count(piece => piece.is_lot()) }

// Returns the positions of a call's lots.
fn nearest_first(pieces: [Piece], at: Size, first: Size, rules: Rules) -> List<Int> {
  ranking = Ranking.new(pieces[0].outline, pieces[at].outline, rules.target_area)
  ranks = pieces[first..]
    .filter(piece => piece.is_lot())
    .map(lot => (ranking.rank(lot.outline), Int(lot.id)))
  ranks.sorted().map(((_, position)) => position)
}

// Returns the first lot along each new lane that no other lane opens onto.
fn lots_that_lanes_need(pieces: [Piece], first: Size, ranked: [Int]) -> Set<Int> {
  var used = Set.of(pieces[first..].filter_map(piece => lane_before(piece))), needed = Set<Int>()
  for lot in ranked {
    for lane in lanes_beside(pieces[lot]) {
      if Int(lane) >= first and not used.has(lane) { needed.add(lot) }
      used.add(lane)
    }
  }

  needed
}

// Given all of a call's lanes and their routes, returns some selections to lay instead. The first
// is what the nearest lots need. Rows change with the lanes, so it may take more lanes, or fewer.
fn selections_of(
  routes: [Route],
  pieces: [Piece],
  first: Size,
  ranked: [Int],
  limit: Int,
) -> List<List<Route>> {
  laid = pieces[first..].filter(piece => piece.is_lane()).map(lane => lane.id)
  var wanted = Set<PieceId>()
  for lot in ranked[..limit] { add_way_to(pieces[lot], pieces, first, edit wanted) }
  likeliest = wanted.size
  for lot in ranked[limit..] { add_way_to(pieces[lot], pieces, first, edit wanted) }
  wanted.extend(laid)

  // Lanes are laid in their old order, since one may end at an earlier one's side.
  route_of = Map.of_pairs(List.filled_by(laid.size, i => (laid[i], routes[i])))
  order = wanted.keys()
  counts_around(likeliest, laid.size)
    .map(count => order[..count].sorted_by(id => Int(id)).map(id => route_of[id]))
}

// Adds the new lanes that lead to a lot, from the road inward, unless it can be reached already.
fn add_way_to(lot: Piece, pieces: [Piece], first: Size, edit wanted: Set<PieceId>) {
  beside = lanes_beside(lot)
  if lot.outline.edges.any(edge => edge.border is :road(_))
      or beside.any(lane => Int(lane) < first or wanted.has(lane)) {
    return
  }

  var way = List<PieceId>(), next: PieceId? = beside.min_by(lane => Int(lane))
  while next is some(lane) and Int(lane) >= first {
    way.push(lane)
    next = lane_before(pieces[Int(lane)])
  }

  wanted.extend(way.reversed())
}

// Returns counts from 1 to the most, ever farther from the likeliest. Each costs a whole division,
// so the steps double.
fn counts_around(likeliest: Size, most: Size) -> List<Int> {
  var counts = List<Int>(), step = 0
  while step < 2 * most {
    for count in [likeliest + step, likeliest - step] { counts.push_unique(count.clamp(1, most)) }
    step = max(2 * step, 1)
  }

  counts
}
