// Holds a call to its limit. The land is divided as usual, and then the extra lots become spare.
part of lots

// The call divided the piece at `at`, and made those from `first` on.
fn spare_extra_lots(edit pieces: List<Piece>, at: Size, first: Size, rules: Rules) {
  limit = rules.lot_limit else return
  if lot_count(pieces[first..]) <= limit { return }

  ranked = nearest_first(pieces, at, first, rules)
  for extra in ranked[limit..] { pieces[extra].status = :courtyard(:spare) }
}

fn lot_count(pieces: [Piece]) -> Size { pieces.count(piece => piece.is_lot()) }

// Returns the positions of a call's lots.
fn nearest_first(pieces: [Piece], at: Size, first: Size, rules: Rules) -> List<Int> {
  ranking = Ranking.new(pieces[0].outline, pieces[at].outline, rules.target_area)
  ranks = pieces[first..]
    .filter(piece => piece.is_lot())
    .map(lot => (ranking.rank(lot.outline), Int(lot.id)))
  ranks.sorted().map(((_, position)) => position)
}
