// The lemmas that carry the cover and the borders through each change to the tree.
part of lots

proof fn relabeling_keeps_cover(pieces: [Piece], at: Int, relabeled: Piece) {
  require 0 <= at < pieces.size, is_covered(pieces), is_same_land(relabeled, pieces[at])
  require not pieces[at].is_divided(), not relabeled.is_divided()
  claim is_covered(pieces.with_item_at(at, relabeled))

  land_around(pieces, at, pieces[at])
  land_around(pieces, at, relabeled)
}

proof fn dividing_keeps_cover(
  pieces: [Piece],
  at: Int,
  divided: Piece,
  added: [Piece],
  parts: [Outline],
) {
  require 0 <= at < pieces.size, is_covered(pieces), is_same_land(divided, pieces[at])
  require not pieces[at].is_divided(), divided.is_divided(), covers(parts, divided.outline)
  require added.size == parts.size
  require every i, piece in added {
    identical(piece.outline, parts[i]) and not piece.is_divided()
  }

  claim is_covered(pieces.with_item_at(at, divided) + added)

  land_around(pieces, at, pieces[at])
  land_around(pieces, at, divided)
  (earlier, later) = (undivided_land(pieces[..at]), undivided_land(pieces[at + 1..]))
  prove identical(pieces.with_item_at(at, pieces[at]), pieces)
  prove identical(undivided_land(added), parts)
  prove identical(undivided_land(pieces), earlier + [divided.outline] + later)
  prove identical(undivided_land(pieces.with_item_at(at, divided) + added), earlier + later + parts)
  cutting_keeps_cover(
    pieces[0].outline,
    earlier + [divided.outline] + later,
    earlier + later + parts,
    divided.outline,
    parts,
  )
}

proof fn land_around(pieces: [Piece], at: Int, piece: Piece) {
  require 0 <= at < pieces.size
  claim identical(
    undivided_land(pieces.with_item_at(at, piece)),
    undivided_land(pieces[..at]) + undivided_land([piece]) + undivided_land(pieces[at + 1..]),
  )
}

proof fn dividing_keeps_borders(before: [Piece], after: [Piece], at: Int, division: Division) {
  require 0 <= at < before.size, has_true_borders(before), division.divides(before[at].outline)
  require after.size == before.size + division.parts.size,
    division.fences.size < division.parts.size
  require every i, piece in after {
    identical(
      piece.outline,
      if i < before.size { before[i].outline } else { division.parts[i - before.size] },
    )
  }

  claim has_true_borders(after)

  (shape, earlier, later) = (before[0].outline, 2 * before.size, 2 * division.fences.size)
  prove every piece in before { keeps_borders(piece.outline, shape, 2 * after.size) } by {
    borders_allow_more_trims(piece.outline, shape, earlier, 2 * after.size)
  }

  prove every part in division.parts { keeps_borders(part, shape, 2 * after.size) } by {
    borders_pass_on(part, before[at].outline, shape, later, earlier)
  }
}
