// The lemmas that carry the cover and the borders through each change to the tree.
part of lots

proof fn relabeling_keeps_cover(pieces: [Piece], at: Int, relabeled: Piece) {
  require 0 <= at < pieces.size, is_covered(pieces), is_same_land(relabeled, pieces[at])
  require not pieces[at].is_divided(), not relabeled.is_divided()
  claim is_covered(pieces.with_item_at(at, relabeled))

  land_around(pieces, at, pieces[at])
  land_around(pieces, at, relabeled)
}

proof fn dividing_keeps_cover(
  pieces: [Piece],
  at: Int,
  divided: Piece,
  added: [Piece],
  parts: [Outline],
) {
  require 0 <= at < pieces.size, is_covered(pieces), is_same_land(divided, pieces[at])
  require not pieces[at].is_divided(), divided.is_divided(), covers(parts, divided.outline)
  require added.size == parts.size
  require every i, piece in added {
    identical(piece.outline, parts[i]) and not piece.is_divided()
  }

  claim is_covered(pieces.with_item_at(at, divided) + added)

  land_around(pieces, at, pieces[at])
  land_around(pieces, at, divided)
  (earlier, later) = (undivided_land(pieces[..at]), undivided_land(pieces[at + 1..]))
  prove identical(undivided_land(added), parts)
  prove identical(undivided_land(pieces), earlier + [divided.outline] + later)
  prove identical(undivided_land(pieces.with_item_at(at, divided) + added), earlier + later + parts)
  cutting_keeps_cover(
    pieces[0].outline,
    earlier + [divided.outline] + later,
    earlier + later + parts,
    divided.outline,
    parts,
  )
}

proof fn land_around(pieces: [Piece], at: Int, piece: Piece) {
  require 0 <= at < pieces.size
  claim identical(
    undivided_land(pieces.with_item_at(at, piece)),
    undivided_land(pieces[..at]) + undivided_land([piece]) + undivided_land(pieces[at + 1..]),
  )
}

proof fn relabeling_keeps_borders(pieces: [Piece], at: Int, relabeled: Piece) {
  require 0 <= at < pieces.size, has_true_borders(pieces), is_same_land(relabeled, pieces[at])
  require not pieces[at].is_lane()
  claim has_true_borders(pieces.with_item_at(at, relabeled))
}

proof fn dividing_keeps_borders(before: [Piece], after: [Piece], at: Int, division: Division) {
  require 0 <= at < before.size, has_true_borders(before), keeps_lanes(before, after)
  require after.size == before.size + division.parts.size,
    division.fences.size < division.parts.size
  require every i in before.size..after.size {
    identical(after[i].outline, division.parts[i - before.size])
  }

  require every part in division.parts {
    identical(part.tolerance, before[at].outline.tolerance) and every edge in part.edges {
      comes_from(edge, before[at].outline, 2 * division.fences.size)
        or is_on_side(edge, after, before.size)
    }
  }

  claim has_true_borders(after)

  prove every piece in before {
    every edge in piece.outline.edges { has_true_border(edge, after, 2 * after.size) }
  } by {
    border_stays_true(edge, before, after, 2 * before.size)
  }

  prove every part in division.parts {
    every edge in part.edges { has_true_border(edge, after, 2 * after.size) }
  } by {
    new_border_is_true(edge, before, after, at, 2 * division.fences.size)
  }
}

// Whether every piece still has its outline, and every lane is still a lane.
spec fn keeps_lanes(before: [Piece], after: [Piece]) -> Bool {
  0 < before.size <= after.size and every i, piece in before {
    identical(after[i].outline, piece.outline) and if piece.is_lane() { after[i].is_lane() }
  }
}

// Whether an edge is a whole side of the lane at this position, and says so.
spec fn is_on_side(edge: Edge, pieces: [Piece], at: Int) -> Bool {
  edge.border is :lane(id)
    and Int(id) == at
    and 0 <= at < pieces.size
    and pieces[at].is_lane()
    and is_side_of(edge.segment, pieces[at].outline)
}

proof fn border_stays_true(edge: Edge, before: [Piece], after: [Piece], trims: Int) {
  require keeps_lanes(before, after), has_true_border(edge, before, trims), trims <= 2 * after.size
  claim has_true_border(edge, after, 2 * after.size)

  parts_allow_more_trims(before[0].outline.tolerance, trims, 2 * after.size)
}

proof fn new_border_is_true(edge: Edge, before: [Piece], after: [Piece], at: Int, trims: Int) {
  require 0 <= at < before.size, has_true_borders(before), keeps_lanes(before, after)
  require 0 <= trims <= 2 * (after.size - before.size)
  require comes_from(edge, before[at].outline, trims) or is_on_side(edge, after, before.size)
  claim has_true_border(edge, after, 2 * after.size)

  tolerance = before[0].outline.tolerance
  if not is_on_side(edge, after, before.size) {
    part_passes_on(edge.segment, tolerance, trims, 2 * before.size)
    border_stays_true(edge, before, after, 2 * before.size + trims)
  }
}

proof fn no_road_is_made_up(pieces: [Piece], roads: [Int]) {
  require pieces.size > 0, has_true_borders(pieces), pieces[0].outline.has_no_roads_but(roads)
  claim every piece in pieces { piece.outline.has_no_roads_but(roads) }
}

// A new lane's mouth is made of edges that its land already had, so it names an earlier lane.
proof fn mouth_is_on_earlier_lane(
  pieces: [Piece],
  at: Int,
  division: Division,
  lane: Lane?,
  new_id: PieceId,
  rules: Rules,
) {
  require 0 <= at < pieces.size, has_true_borders(pieces)
  require if lane is some(laid) { lays(division, laid, new_id, pieces[at].outline, rules) }
  claim if lane is some(laid) and laid.opens_onto is :lane(id) {
    0 <= Int(id) < pieces.size and pieces[Int(id)].is_lane()
  }

  if lane is some(laid) and laid.opens_onto is :lane(id) {
    prove any edge in division.parts[0].edges { edge.border == :lane(id) }
  }
}

proof fn reordering_lists_lots(before: [Int], after: [Int], pieces: [Piece], first: Int) {
  require lists_lots(before, pieces, first), is_permutation(after, before)
  claim lists_lots(after, pieces, first)
}

// Each lot that's kept comes earlier in the order than each that's spared.
proof fn sparing_in_order(before: [Piece], after: [Piece], first: Int, order: [Int], limit: Int) {
  require lists_lots(order, before, first), only_spares(before, after, first)
  require 0 <= limit <= order.size, is_keeping_order(order, before, first)
  require every rank in limit..order.size { is_spare(after[order[rank]]) }
  require every i in first..after.size {
    if is_spare(after[i]) {
      any rank in limit..order.size { order[rank] == i }
    }
  }

  claim keeps_ordinary_lots_first(after, first)

  prove every kept in first..after.size {
    if after[kept].is_lot() {
      any rank in 0..limit { order[rank] == kept }
    }
  }

  prove every kept in first..after.size {
    every spared in first..after.size {
      if after[kept].is_lot() and is_spare(after[spared]) {
        may_be_kept_before(after[kept], after[spared], first)
      }
    }
  } by {
    prove may_be_kept_before(before[kept], before[spared], first)
  }
}
