// The lemmas that carry the cover through each change to the tree.
part of lots

proof fn relabeling_keeps_cover(pieces: [Piece], at: Int, relabeled: Piece) {
  require 0 <= at < pieces.size, is_covered(pieces), is_same_land(relabeled, pieces[at])
  require not pieces[at].is_divided(), not relabeled.is_divided()
  claim is_covered(pieces.with_item_at(at, relabeled))

  land_around(pieces, at, pieces[at])
  land_around(pieces, at, relabeled)
  prove identical(pieces.with_item_at(at, pieces[at]), pieces)
  prove identical(undivided_land(pieces.with_item_at(at, relabeled)), undivided_land(pieces))
}

proof fn dividing_keeps_cover(
  pieces: [Piece],
  at: Int,
  divided: Piece,
  added: [Piece],
  parts: [Outline],
) {
  require 0 <= at < pieces.size, is_covered(pieces), is_same_land(divided, pieces[at])
  require not pieces[at].is_divided(), divided.is_divided(), covers(parts, divided.outline)
  require added.size == parts.size
  require every i, piece in added {
    identical(piece.outline, parts[i]) and not piece.is_divided()
  }

  claim is_covered(pieces.with_item_at(at, divided) + added)

  land_around(pieces, at, pieces[at])
  land_around(pieces, at, divided)
  (earlier, later) = (undivided_land(pieces[..at]), undivided_land(pieces[at + 1..]))
  prove identical(pieces.with_item_at(at, pieces[at]), pieces)
  prove identical(undivided_land(added), parts)
  prove identical(undivided_land(pieces), earlier + [divided.outline] + later)
  prove identical(undivided_land(pieces.with_item_at(at, divided) + added), earlier + later + parts)
  cutting_keeps_cover(
    pieces[0].outline,
    earlier + [divided.outline] + later,
    earlier + later + parts,
    divided.outline,
    parts,
  )
}

proof fn land_around(pieces: [Piece], at: Int, piece: Piece) {
  require 0 <= at < pieces.size
  claim identical(
    undivided_land(pieces.with_item_at(at, piece)),
    undivided_land(pieces[..at]) + undivided_land([piece]) + undivided_land(pieces[at + 1..]),
  )

  prove identical(pieces.with_item_at(at, piece), pieces[..at] + [piece] + pieces[at + 1..])
}
