// Divides a polygon into lots that face its roads, and keeps the tree of cuts that made them.

pub module

part laying, paying, choosing, sparing, terms, proofs/lots

import random { Rng }
import ./cutting/division { Division }
import ./cutting/fate { fate_of }
import ./cutting/ideas
import ./cutting/lane_search { find_lane }
import ./cutting/lanes { Laying, Route, has_full_mouth, lays }
import ./cutting/search
import ./geometry/borders {
  comes_from, is_part_of, is_side_of, keeps_borders, lies_beside, part_passes_on,
  parts_allow_more_trims,
}
import ./geometry/cover { covers, cutting_keeps_cover }
import ./geometry/nearness { Ranking }
import ./geometry/neighbors
import ./geometry/outline
import ./geometry/plane
import ./rules as rulebook

pub type Outline = outline.Outline
pub type Point = plane.Point
pub type Segment = plane.Segment
pub type Edge = outline.Edge
pub type Border = outline.Border
pub type PieceId = outline.PieceId
pub type ShapeError = outline.ShapeError
pub type Rules = rulebook.Rules
pub type Layout = rulebook.Layout
pub type RulesError = rulebook.RulesError
pub type Shortfall = rulebook.Shortfall
pub type CutKind = ideas.CutKind
pub type Obstacle = ideas.Obstacle
pub type Lane = lanes.Lane
pub type Opening = lanes.Opening

pub data Shape {
  // They may run either way around.
  corners: List<Point>,

  // The edges that face a road. Edge i runs from corner i to the next, and the last closes the
  // shape.
  roads: List<Int>,
}

pub type Status =
  | lot
  | oversized_lot(Obstacle)  // A lot that's larger than max_area, and why it was left whole.
  | courtyard(Shortfall)     // Land that isn't a lot, and why not.
  | divided(Cut)
  | lane(Lane)

pub data Cut {
  kind: CutKind,

  // Each is a path from one side of the piece to another.
  fences: List<List<Point>>,
  parts: List<PieceId>,

  // How many more parts there would have been, if slivers hadn't been merged. Land that would
  // have lacked frontage counts too, however large.
  merged_slivers: Size,
}

// A node in the tree of cuts.
pub type Piece {
  pub readonly id: PieceId,
  pub readonly parent: PieceId?,
  pub readonly outline: Outline,
  pub readonly status: Status,

  // The rules that the piece was made under.
  pub readonly rules: Rules,
}
  // Whatever is labeled a lot has the frontage and the area that its rules ask for. Here and
  // below, each limit has its allowance for rounding.
  claim if @status is :lot | :oversized_lot(_) {
    @rules.has_frontage(@outline) and @rules.has_area(@outline)
  }
  claim if @status is :oversized_lot(_) { @rules.is_over_max_area(@outline) }
  // No lot is a sliver, and nor is any other piece that a cut made, unless it's a lane.
  claim if @status is :lot | :oversized_lot(_)
      or (@parent is not none and @status is not :lane(_)) {
        @rules.has_area_and_width(@outline)
      }
  // A courtyard that says that it lacks area or access does lack it.
  claim if @status is :courtyard(:too_small) { not @rules.has_area(@outline) }
  claim if @status is :courtyard(:no_access) { not @rules.has_frontage(@outline) }
  // Spare land lacks nothing that a lot needs.
  claim if @status is :courtyard(:spare) {
    @rules.has_frontage(@outline) and @rules.has_area_and_width(@outline)
  }
  claim if @status is :lane(lane) { has_full_mouth(@outline, lane.opens_onto, @rules) }

// A shape and all that it has been divided into. The first piece is the whole shape, and a piece
// comes before its parts.
pub type Block { pub readonly pieces: List<Piece> }
  claim every at, piece in @pieces { piece.id == PieceId(at) and not is_unexplained(piece) }
  claim is_tree(@pieces)
  claim is_covered(@pieces)
  claim has_true_borders(@pieces)
  claim are_lanes_reached(@pieces)

// Divides a shape until its lots are near the target area, or can't be cut within the rules. The
// result depends only on the arguments.
pub fn divide(shape: Shape, rules: Rules, edit rng: Rng) -> Block fails ShapeError | RulesError
    uses nothing {
  claim if succeeds {
    result.pieces[0].outline.is_drawn_from(shape.corners, shape.roads)
  }

  claim if succeeds {
    every piece in result.pieces { identical(piece.rules, rules) }
  }

  // No lot gets its frontage from an edge that the caller didn't mark.
  claim if succeeds {
    every piece in result.pieces { piece.outline.has_no_roads_but(shape.roads) }
  }

  claim if succeeds {
    every piece in result.pieces { has_own_reason(piece) }
  }

  claim if succeeds { keeps_limit(result.pieces, rules) }
  claim if succeeds { keeps_ordinary_lots_first(result.pieces, 0) }
  claim if rules.lot_limit is some(limit) and limit < 1 { fails }

  land = Outline.new(shape.corners, shape.roads)
  rules.validate(land.area())

  var pieces: List<Piece> = [new_piece(PieceId(0), none, land, rules)]
  if not divide_with_lanes(edit pieces, 0, rules, edit rng) {
    divide_from(edit pieces, 0, rules, edit rng)
    spare_extra_lots(edit pieces, 0, 0, rules)
  }

  proof no_road_is_made_up(pieces, shape.roads)
  Block { pieces }
}

pub type Redivision =
  | divided(List<PieceId>)  // The new lots, courtyards and lanes.
  | small_enough            // It's already nearer to one lot's area than to two.
  | left_whole(Obstacle)

pub type PieceError = no_such_piece | already_divided | is_a_lane

pub PieceError is Shown {
  fn text(self) -> Text {
    match self {
      :no_such_piece => "the block has no piece with that id"
      :already_divided => "the piece is already divided"
      :is_a_lane => "the piece is a lane, which can't be divided"
    }
  }
}

// Divides one lot or courtyard under new rules. Every other piece stays exactly as it was, and so
// does this one unless it's divided.
pub fn Block.divide_again(edit self, id: PieceId, rules: Rules, edit rng: Rng) -> Redivision
    fails PieceError | RulesError uses nothing {
  // Every piece keeps its id and its outline, and only the chosen one can change at all.
  claim every at, before in old @pieces {
    at < @pieces.size
      and is_same_land(@pieces[at], before)
      and (PieceId(at) == id or identical(@pieces[at], before))
  }

  claim every at in old @pieces.size..@pieces.size { identical(@pieces[at].rules, rules) }
  claim if fails or result is not :divided(_) { identical(self, old self) }

  // Any lot or courtyard may be chosen, and one that's over the maximum is never small enough.
  claim if (old self).get(id) is some(chosen) and (chosen.is_lot() or chosen.is_courtyard()) {
    (succeeds or fails RulesError)
      and if succeeds and result is :small_enough { not rules.is_over_max_area(chosen.outline) }
  } else {
    fails PieceError
  }

  claim (fails PieceError.is_a_lane) == ((old self).get(id) is some(chosen) and chosen.is_lane())

  // The ids are those of all the new lots, courtyards and lanes, which take the chosen piece's
  // place.
  claim if succeeds and result is :divided(ids) {
    ids
        == @pieces[old @pieces.size..]
          .filter(new => new.is_lot() or new.is_courtyard() or new.is_lane())
          .map(new => new.id)
      and @pieces[Int(id)].is_divided()
  }

  // Land that's left whole gives its own reason, whether it's the chosen piece or a new one.
  claim if succeeds and result is :left_whole(reason) {
    was_blocked(@pieces[Int(id)].outline, rules, reason)
  }

  claim every at in old @pieces.size..@pieces.size { has_own_reason(@pieces[at]) }

  claim if succeeds { keeps_limit(@pieces[old @pieces.size..], rules) }
  claim if succeeds { keeps_ordinary_lots_first(@pieces, old @pieces.size) }
  claim if rules.lot_limit is some(limit) and limit < 1 { fails }

  piece = @get(id) else fail PieceError.no_such_piece
  if piece.is_divided() { fail PieceError.already_divided }
  if piece.is_lane() { fail PieceError.is_a_lane }

  rules.validate(piece.outline.area())
  if not rules.needs_dividing(piece.outline) { return :small_enough }

  first = @pieces.size
  if not divide_with_lanes(edit @pieces, Int(id), rules, edit rng) {
    if divide_without_lanes(edit @pieces, Int(id), rules, edit rng) is some(obstacle) {
      return :left_whole(obstacle)
    }

    spare_extra_lots(edit @pieces, Int(id), first, rules)
  }

  :divided(@pieces[first..].filter(new => not new.is_divided()).map(new => new.id))
}

// Returns the lots, including the oversized ones, in the order of their ids.
pub fn Block.lots(self) -> List<Piece> {
  claim identical(result, @pieces.filter(piece => piece.status is :lot | :oversized_lot(_)))

  @pieces.filter(piece => piece.is_lot())
}

pub fn Block.courtyards(self) -> List<Piece> {
  claim identical(result, @pieces.filter(piece => piece.status is :courtyard(_)))

  @pieces.filter(piece => piece.is_courtyard())
}

// Returns the lanes, in the order of their ids.
pub fn Block.lanes(self) -> List<Piece> {
  claim identical(result, @pieces.filter(piece => piece.status is :lane(_)))

  @pieces.filter(piece => piece.is_lane())
}

// A straight length of fence, and the lot or courtyard on each side of it.
pub data SharedBoundary { segment: Segment, left: PieceId, right: PieceId }

// Returns each boundary once. Pieces that only touch at a corner don't share one.
pub fn Block.shared_boundaries(self) -> List<SharedBoundary> {
  leaves = @pieces.filter(piece => piece.is_lot() or piece.is_courtyard())
  neighbors.contacts(leaves.map(piece => piece.outline)).map(contact => SharedBoundary {
    segment: contact.segment,
    left: leaves[contact.left].id,
    right: leaves[contact.right].id,
  })
}

pub fn Block.get(self, id: PieceId) -> read Piece? {
  claim if result is some(piece) {
    piece.id == id
  } else {
    every piece in @pieces { piece.id != id }
  }

  @pieces.get(Int(id))
}

pub fn Piece.is_lot(self) -> Bool { @status is :lot | :oversized_lot(_) }

pub fn Piece.is_courtyard(self) -> Bool { @status is :courtyard(_) }

pub fn Piece.is_lane(self) -> Bool { @status is :lane(_) }

pub fn Piece.is_divided(self) -> Bool { @status is :divided(_) }

fn new_piece(id: PieceId, parent: PieceId?, land: Outline, rules: Rules) -> Piece {
  proved require parent is none or rules.has_area_and_width(land)

  status: Status = if rules.shortfall(land) is some(reason) { :courtyard(reason) } else { :lot }
  Piece { id, parent, outline: land, status, rules }
}

// Divides one piece, whatever its label, and then its parts. If it can't be cut, returns why.
fn divide_without_lanes(
  edit pieces: List<Piece>,
  at: Size,
  rules: Rules,
  edit rng: Rng,
) -> Obstacle? {
  proved require is_sound(pieces),
    at < pieces.size,
    pieces[at].is_lot() or pieces[at].is_courtyard()
  claim is_sound(pieces)
  claim if result is some(obstacle) {
    identical(pieces, old pieces) and was_blocked(pieces[at].outline, rules, obstacle)
  } else {
    has_divided(old pieces, pieces, at, rules)
  }

  claim every i in old pieces.size..pieces.size {
    not is_unexplained(pieces[i]) and has_own_reason(pieces[i]) and not is_spare(pieces[i])
  }

  match search.find_cut(pieces[at].outline, rules, edit rng) {
    :blocked(obstacle) => obstacle
    :cut(kind, division) => {
      first = pieces.size
      record_cut(edit pieces, at, kind, division, rules)
      divide_from(edit pieces, first, rules, edit rng)
      none
    }
  }
}

// Divides the pieces from this position on, and then their parts, which are added at the end.
fn divide_from(edit pieces: List<Piece>, first: Size, rules: Rules, edit rng: Rng) {
  proved require first <= pieces.size, are_made_under(pieces, first, rules), is_sound(pieces)
  proved require are_unjudged(pieces, first)
  claim is_sound(pieces)
  claim pieces.size >= old pieces.size and are_made_under(pieces, first, rules)
  claim every at in 0..first { identical(pieces[at], (old pieces)[at]) }
  claim every at in first..pieces.size { not is_unexplained(pieces[at]) }
  claim every at in first..pieces.size { has_own_reason(pieces[at]) }
  claim every at in first..pieces.size { not is_spare(pieces[at]) }

  var at = first
  while at < pieces.size {
    invariant is_sound(pieces)
    invariant are_made_under(pieces, first, rules)

    // A lot only gets its label in its turn, from the search that has just been made.
    invariant every i in first..at { not is_unexplained(pieces[i]) }
    invariant every i in first..pieces.size { has_own_reason(pieces[i]) }

    land = pieces[at].outline
    if pieces[at].status is :lot {
      match fate_of(land, rules, () => search.find_cut(land, rules, edit rng)) {
        :cut(kind, division) => record_cut(edit pieces, at, kind, division, rules)
        :ordinary => {}
        :oversized(obstacle) => {
          spec before = pieces
          pieces[at].status = :oversized_lot(obstacle)
          proof relabeling_keeps_cover(before, at, pieces[at])
          proof relabeling_keeps_borders(before, at, pieces[at])
        }
      }
    }

    at += 1
  }
}

// If there's a lane, it's the division's first part.
fn record_cut(
  edit pieces: List<Piece>,
  at: Size,
  kind: CutKind,
  division: Division,
  rules: Rules,
  lane: Lane? = none,
) {
  proved require is_sound(pieces),
    at < pieces.size,
    pieces[at].is_lot() or pieces[at].is_courtyard()
  proved require if lane is some(laid) {
    lays(division, laid, PieceId(pieces.size), pieces[at].outline, rules)
  } else {
    division.parts.size > 1 and division.is_allowed(rules) and division.divides(pieces[at].outline)
  }

  claim is_tree(pieces)
  claim is_covered(pieces)
  claim has_true_borders(pieces)
  claim are_lanes_reached(pieces)
  claim has_divided(old pieces, pieces, at, rules)
  claim are_unjudged(pieces, old pieces.size)

  var parts = List<PieceId>()
  for done, land in division.parts {
    invariant pieces.size == old pieces.size + done and parts.size == done
    invariant every i in 0..done {
      identical(pieces[old pieces.size + i].outline, division.parts[i])
        and not pieces[old pieces.size + i].is_divided()
    }

    invariant every i in 0..done {
      if pieces[old pieces.size + i].status is :lane(laid) {
        i == 0 and identical(lane, laid)
      } else {
        i > 0 or lane is none
      }
    }

    invariant every i, part in parts { Int(part) == old pieces.size + i }
    invariant every i in old pieces.size..pieces.size {
      pieces[i].parent == PieceId(at) and parts.has(pieces[i].id)
    }

    id = PieceId(pieces.size)
    parts.push(id)
    if done == 0 and lane is some(laid) {
      pieces.push(Piece { id, parent: PieceId(at), outline: land, status: :lane(laid), rules })
    } else {
      pieces.push(new_piece(id, PieceId(at), land, rules))
    }
  }

  cut = Cut { kind, fences: division.fences, parts, merged_slivers: division.merged_slivers }
  pieces[at].status = :divided(cut)
  spec added = pieces[old pieces.size..]
  prove identical(pieces, (old pieces).with_item_at(at, pieces[at]) + added)
  proof dividing_keeps_cover(old pieces, at, pieces[at], added, division.parts)
  proof dividing_keeps_borders(old pieces, pieces, at, division)
  proof mouth_is_on_earlier_lane(old pieces, at, division, lane, PieceId(old pieces.size), rules)
}
