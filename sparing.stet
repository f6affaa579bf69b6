// Holds a call to its limit. The land is divided as usual, and then the extra lots become spare.
// Throughout, the call divided the piece at `at`, and made those from `first` on.
part of lots

fn spare_extra_lots(edit pieces: List<Piece>, at: Size, first: Size, rules: Rules) {
  proved require is_sound(pieces), first <= pieces.size
  proved require every i in first..pieces.size { not is_spare(pieces[i]) }
  claim is_sound(pieces)
  claim only_spares(old pieces, pieces, first)
  claim if rules.lot_limit is some(most) and lots_in((old pieces)[first..]) > most {
    lots_in(pieces[first..]) == most
  } else {
    identical(pieces, old pieces)
  }

  claim keeps_ordinary_lots_first(pieces, first)

  limit = rules.lot_limit else return
  if lots_among(pieces[first..]) <= limit { return }

  order = keeping_order(pieces, at, first, rules)
  for rank in Size(limit)..order.size {
    invariant every later in rank..order.size { pieces[order[later]].is_lot() }
    invariant lots_in(pieces[first..]) == limit + order.size - rank

    make_spare(edit pieces, order[rank])
  }

  proof sparing_in_order(old pieces, pieces, first, order, limit)
}

// Returns the positions of a call's lots, with those that it would soonest keep first.
fn keeping_order(pieces: [Piece], at: Size, first: Size, rules: Rules) -> List<Int> {
  proved require first <= pieces.size
  claim lists_lots(result, pieces, first)
  claim is_keeping_order(result, pieces, first)

  var order = ranked_lots(pieces, at, first, rules)
  needed = lots_that_lanes_need(pieces, first, order)
  spec ranked = order
  order.sort_by(lot => not needed.has(lot))
  proof reordering_lists_lots(ranked, order, pieces, first)
  order
}

fn make_spare(edit pieces: List<Piece>, at: Int) {
  proved require is_sound(pieces), 0 <= at < pieces.size, pieces[at].is_lot()
  claim is_sound(pieces)

  pieces[at].status = :courtyard(:spare)
  proof relabeling_keeps_cover(old pieces, at, pieces[at])
}

fn lots_among(pieces: [Piece]) -> Size { pieces.count(piece => piece.is_lot()) }

fn is_oversized(lot: Piece) -> Bool {
  claim result == is_too_large(lot)

  lot.rules.is_oversized(lot.outline)
}

// Returns the positions of a call's lots. Ordinary ones come first, and then it goes by nearness.
fn ranked_lots(pieces: [Piece], at: Size, first: Size, rules: Rules) -> List<Int> {
  proved require first <= pieces.size
  claim lists_lots(result, pieces, first)
  claim has_ordinary_first(result, pieces)

  var ranked = nearest_first(pieces, at, first, rules)
  spec by_nearness = ranked
  ranked.sort_by(lot => is_oversized(pieces[lot]))
  proof reordering_lists_lots(by_nearness, ranked, pieces, first)
  ranked
}

fn nearest_first(pieces: [Piece], at: Size, first: Size, rules: Rules) -> List<Int> {
  proved require first <= pieces.size
  claim lists_lots(result, pieces, first)

  ranking = Ranking.new(pieces[0].outline, pieces[at].outline, rules.target_area)
  var ranks = List<((F64, F64), Int)>()
  for i in first..pieces.size {
    invariant ranks.size == lots_in(pieces[first..i])
    invariant every rank in ranks { first <= rank.1 < i and pieces[rank.1].is_lot() }
    invariant every j in first..i {
      if pieces[j].is_lot() {
        any rank in ranks { rank.1 == j }
      }
    }

    invariant ranks.all_distinct(rank => rank.1)

    if pieces[i].is_lot() { ranks.push((ranking.rank(pieces[i].outline), i)) }
  }

  spec unsorted = ranks
  ranks.sort()
  positions = ranks.map(rank => rank.1)
  proof permutation_map(ranks, unsorted, rank => rank.1)
  proof reordering_lists_lots(unsorted.map(rank => rank.1), positions, pieces, first)
  positions
}

// Returns a lot along each new lane that no other lane opens onto, going by their rank.
fn lots_that_lanes_need(pieces: [Piece], first: Size, ranked: [Int]) -> Set<Int> {
  claim every lot in result {
    0 <= lot < pieces.size and is_along_new_lane(pieces[lot], first)
  }

  var users = Map<PieceId, Int>(), needed = Set<Int>()
  for lane in pieces[first..].filter_map(piece => lane_before(piece)) { users.increment(lane) }
  for lot in ranked {
    beside = new_lanes_beside(pieces[lot], first)
    if beside.all(lane => users.has(lane)) { continue }

    needed.add(lot)
    for lane in beside { users.increment(lane) }
  }

  // A later lot may lie along two lanes, and so stand in for an oversized one.
  for lot in needed.keys() {
    beside = new_lanes_beside(pieces[lot], first)
    if is_oversized(pieces[lot]) and beside.all(lane => users[lane] > 1) {
      _ = needed.swap_remove(lot)
      for lane in beside { users[lane] -= 1 }
    }
  }

  needed
}

fn new_lanes_beside(lot: Piece, first: Size) -> Set<PieceId> {
  Set.of(lanes_beside(lot).filter(lane => Int(lane) >= first))
}
