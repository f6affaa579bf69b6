// Checks a block against the rules in NOTES.md. It's written from the spec's words, and measures
// only the corners that a caller gets, with none of the package's own geometry.
import lots { Block, Cut, Lane, Obstacle, Piece, Point, Rules, Shape, Shortfall }
import random
import vectors { vec2 }

// Allows for rounding in this file's own arithmetic.
const slack = 1e-6

pub fn audit(shape: Shape, block: Block) {
  check_tree(block)
  check_cover(shape.corners, leaves(block).map(piece => piece.outline.corners()))
  for piece in leaves(block) {
    if piece.status is :lane(lane) {
      check_lane(shape, block, piece, lane)
    } else {
      check_piece(shape, piece)
    }
  }

  for piece in block.pieces { check_edges(shape, block, piece) }
  check_boundaries(shape, block)
}

pub fn leaves(block: Block) -> List<Piece> { block.lots() + block.courtyards() + block.lanes() }

fn check_tree(block: Block) {
  for i, piece in block.pieces {
    expect Int(piece.id) == i and (piece.parent is none) == (i == 0)
    if piece.parent is some(parent) {
      expect block.pieces[Int(parent)].status is :divided(cut) and cut.parts.has(piece.id)
    }

    if piece.status is :divided(cut) {
      parts = cut.parts.map(id => block.pieces[Int(id)])
      expect parts.size == cut.fences.size + 1 and parts.all(part => part.parent == piece.id)
      check_areas(piece.outline.corners(), parts.map(part => part.outline.corners()))
      check_fences(piece.outline.corners(), cut, parts)
      for lot in parts.filter(part => part.is_lot() or part.status is :courtyard(:spare)) {
        expect not has_neck(lot.outline.corners(), cut.fences, lot.rules.min_width)
      }

      if parts.any(part => part.is_courtyard() and part.status is not :courtyard(:spare)) {
        expect cut.kind == :behind_row
      }

      for at, part in parts {
        expect part.is_lane() == (at == 0 and cut.kind == :beside_lane)
      }

      if cut.kind == :behind_row { expect parts.all(part => part.rules.layout is :strips(_)) }
    }
  }
}

// Each fence runs through the land from side to side, with parts all along its left and its right.
fn check_fences(land: [Point], cut: Cut, parts: [Piece]) {
  part_sides = parts.flat_map(part => sides(part.outline.corners()))
  for fence in cut.fences {
    expect fence.size >= 2
    for end in [fence[0], fence[fence.size - 1]] {
      expect sides(land).any(((a, b)) => gap(end, a, b) < slack)
    }

    for length in lengths(fence) + lengths(fence.reversed()) {
      expect contains(land, length.0.mix(length.1, 0.5))

      var lined = 0.0
      for (a, b) in part_sides {
        if runs_along(a, b, length) { lined += (b - a).length() }
      }

      expect lined.is_near((length.1 - length.0).length(), 1e-4)
    }
  }
}

// Returns the fences of all the cuts that led to a piece.
fn fences_above(piece: Piece, block: Block) -> List<List<Point>> {
  id = piece.parent else return []
  parent = block.pieces[Int(id)]
  :divided(cut) = parent.status else panic("the tree has been checked")
  cut.fences + fences_above(parent, block)
}

// The edges join up, and each lies on the road, outer edge, fence or lane that its border names.
fn check_edges(shape: Shape, block: Block, piece: Piece) {
  expect piece.outline.edges.map(edge => (edge.segment.from, edge.segment.to))
    == sides(piece.outline.corners())

  outside = sides(shape.corners)
  built = fences_above(piece, block).flat_map(fence => lengths(fence) + lengths(fence.reversed()))
  for edge in piece.outline.edges {
    (a, b) = (edge.segment.from, edge.segment.to)
    match edge.border {
      :road(number) => expect shape.roads.has(number) and lies_on(a, b, outside[number])
      :outer(number) => expect not shape.roads.has(number) and lies_on(a, b, outside[number])
      :lane(id) => expect long_sides(block.pieces[Int(id)]).any(side => runs_along(b, a, side))
      :fence(whole) => {
        expect runs_along(a, b, (whole.from, whole.to))
        expect built.any(
          ((from, to)) => (from - whole.from).length() + (to - whole.to).length() < slack
        )
      }
    }
  }
}

// Returns the edges of a lane that are half its width from its center line.
fn long_sides(piece: Piece) -> List<(Point, Point)> {
  :lane(lane) = piece.status else return []
  half = piece.rules.lane_width / 2.0
  sides(piece.outline.corners()).filter(
    ((a, b)) => [-half, half].any(
      offset => leftward(a, lane).is_near(offset, slack)
        and leftward(b, lane).is_near(offset, slack)
    )
  )
}

// Returns how far a point is to the left of a lane's center line.
fn leftward(point: Point, lane: Lane) -> F64 {
  along = lane.center_line.to - lane.center_line.from
  along.cross(point - lane.center_line.from) / along.length()
}

fn check_lane(shape: Shape, block: Block, piece: Piece, lane: Lane) {
  (corners, width) = (piece.outline.corners(), piece.rules.lane_width)
  expect width > 0.0 and piece.rules.min_frontage > 0.0 and not crosses_itself(corners)

  // It has one unbroken side on each hand, and lies between them.
  expect corners.all(corner => leftward(corner, lane).abs() < width / 2.0 + slack)
  long = long_sides(piece)
  starts = long.map(side => side.0).filter(start => long.all(side => side.1 != start))
  expect starts is [one, other] and leftward(one, lane) * leftward(other, lane) < 0.0

  (start, end) = (lane.center_line.from, lane.center_line.to)
  expect contains(corners, start.mix(end, 0.5))
  expect sides(corners).any(((a, b)) => gap(end, a, b) < slack)

  // A lane only opens onto an earlier one, so following the openings leads to a road.
  outside = sides(shape.corners)
  way_in = match lane.opens_onto {
    :road(number) => {
      expect shape.roads.has(number) and lies_on(start, start, outside[number])
      shape.roads.map(road => outside[road])
    }
    :lane(id) => {
      expect Int(id) < Int(piece.id)
      long_sides(block.pieces[Int(id)])
    }
  }

  // The mouth runs from the left side to the right, through the start of the center line.
  all = sides(corners)
  first = all.find_where(((a, b)) => {
    long.any(side => side.1 == a) and leftward(a, lane) > 0.0 and not long.has((a, b))
  }) else panic("the left side ends somewhere")

  onward = all[first..] + all[..first]
  mouth = onward.split_where(side => long.has(side))[0]
  expect mouth.all(((a, b)) => way_in.any(side => lies_on(a, b, side)))
  expect mouth.any(side => lies_on(start, start, side))
}

// Checks what only holds among the pieces that one call made, when it ends.
pub fn audit_call(pieces: [Piece]) {
  check_new_lanes(pieces)

  has_ordinary_spare = pieces.any(piece => {
    piece.status is :courtyard(:spare) and area(piece.outline.corners()) <= piece.rules.max_area
  })

  for lot in pieces.filter(piece => piece.status is :oversized_lot(_)) {
    expect not has_ordinary_spare or pieces.any(lane => serves_only(lane, lot, pieces))
  }
}

// Whether a piece is a lane that would serve nothing without this lot.
fn serves_only(lane: Piece, lot: Piece, pieces: [Piece]) -> Bool {
  served = pieces.filter(piece => {
    if piece.status is :lane(other) { return other.opens_onto == :lane(lane.id) }
    piece.is_lot() and piece.outline.edges.any(edge => edge.border == :lane(lane.id))
  })

  served is [only] and only.id == lot.id
}

fn check_new_lanes(pieces: [Piece]) {
  for lane in pieces.filter(piece => piece.is_lane()) {
    long = long_sides(lane)
    var is_used = false
    for piece in pieces {
      if piece.status is :lane(other) and other.opens_onto == :lane(lane.id) { is_used = true }
      if not (piece.is_lot() or piece.is_courtyard()) { continue }

      for edge in piece.outline.edges {
        is_beside = long.any(side => runs_along(edge.segment.to, edge.segment.from, side))
        expect is_beside == (edge.border == :lane(lane.id))
        if is_beside and piece.is_lot() { is_used = true }
      }
    }

    expect is_used
  }
}

fn check_areas(whole: [Point], parts: [List<Point>]) {
  var total = 0.0
  for part in parts { total += area(part) }
  expect total.is_near(area(whole).abs(), 1e-4)
}

// The areas add up, and random points are in one piece if they're in the shape, and otherwise none.
pub fn check_cover(whole: [Point], parts: [List<Point>]) {
  check_areas(whole, parts)

  var rng = random.new(1)
  for part in parts {
    for _ in 0..4 {
      nearby = part[rng.below(part.size)] + vec2(rng.normal(), rng.normal()) * 3.0
      expect parts.count(other => contains(other, nearby)) == Int(contains(whole, nearby))
    }
  }
}

// Returns the rules with README.md's allowance for rounding.
fn with_allowance(rules: Rules, shape: Shape, corners: [Point]) -> Rules {
  var largest = 0.0, perimeter = 0.0
  for corner in shape.corners { largest = max(largest, corner.max_abs_component()) }
  for (a, b) in sides(corners) { perimeter += (b - a).length() }

  allowance = 4e-12 * largest
  Rules {
    ..rules,
    min_area: rules.min_area - allowance * perimeter,
    max_area: rules.max_area + allowance * perimeter,
    min_frontage: rules.min_frontage - allowance,
  }
}

fn check_piece(shape: Shape, piece: Piece) {
  corners = piece.outline.corners()
  rules = with_allowance(piece.rules, shape, corners)
  expect not crosses_itself(corners)
  if piece.parent is not none or piece.is_lot() {
    expect area(corners) >= rules.min_area - slack
    expect fits_circle(corners, rules.min_width)
  }

  if piece.is_lot() {
    expect frontage(shape, piece) >= rules.min_frontage - slack
    if piece.status is :lot { expect area(corners) <= rules.max_area + slack }
  }

  if piece.status is :oversized_lot(reason) { check_oversized(corners, rules, reason) }
  if piece.status is :courtyard(reason) { check_courtyard(shape, piece, rules, reason) }
}

// Which cuts were tried can't be seen from here, so this only checks that the reason is possible.
fn check_oversized(corners: [Point], rules: Rules, reason: Obstacle) {
  expect area(corners) > rules.max_area - slack

  has_area_for_two = area(corners) >= 2.0 * rules.min_area - slack
  match reason {
    :would_lose_access => expect has_area_for_two and rules.min_frontage > 0.0
    :would_be_too_narrow => expect has_area_for_two and rules.min_width > 0.0

    // Some fence leaves a third of any polygon on each side, so a search should find a quarter.
    :would_be_too_small => expect area(corners) < 4.0 * rules.min_area
  }
}

// The reason is the first of area, width and frontage that the land lacks. Spare land lacks none.
fn check_courtyard(shape: Shape, piece: Piece, rules: Rules, reason: Shortfall) {
  corners = piece.outline.corners()
  match reason {
    :too_small => expect area(corners) < rules.min_area + slack
    :too_narrow => {
      expect area(corners) >= rules.min_area - slack

      // The package may be 2% too strict, and fits_circle 1% too lenient.
      expect not fits_circle(corners, 1.031 * rules.min_width)
    }
    :no_access => {
      expect area(corners) >= rules.min_area - slack and fits_circle(corners, rules.min_width)
      expect rules.min_frontage > 0.0 and frontage(shape, piece) < rules.min_frontage + slack
    }
    :spare => {
      expect area(corners) >= rules.min_area - slack and fits_circle(corners, rules.min_width)
      expect frontage(shape, piece) >= rules.min_frontage - slack and rules.lot_limit is not none
    }
  }
}

// Each boundary lies on both its pieces, and they account for all of each outline that's inside
// the shape and not along a lane.
fn check_boundaries(shape: Shape, block: Block) {
  var shared = List.filled(block.pieces.size, 0.0)
  for boundary in block.shared_boundaries() {
    (from, to) = (boundary.segment.from, boundary.segment.to)
    expect boundary.left != boundary.right and from != to
    for (id, a, b) in [(boundary.left, from, to), (boundary.right, to, from)] {
      piece = block.pieces[Int(id)]
      expect piece.is_lot() or piece.is_courtyard()
      expect sides(piece.outline.corners()).any(side => runs_along(a, b, side))
      shared[Int(id)] += (b - a).length()
    }
  }

  outside = sides(shape.corners)
  paved = block.lanes().flat_map(lane => sides(lane.outline.corners()))
  for piece in block.lots() + block.courtyards() {
    var inner = 0.0
    for (a, b) in sides(piece.outline.corners()) {
      if not outside.any(side => lies_on(a, b, side)) { inner += (b - a).length() }
      for side in paved { inner -= overlap((a, b), side) }
    }

    expect shared[Int(piece.id)].is_near(inner, 1e-4)
  }
}

fn sides(corners: [Point]) -> List<(Point, Point)> {
  List.filled_by(corners.size, i => (corners[i], corners[(i + 1) % corners.size]))
}

fn lengths(path: [Point]) -> List<(Point, Point)> { sides(path).first_items(path.size - 1) }

fn area(corners: [Point]) -> F64 {
  var total = 0.0
  for (a, b) in sides(corners) {
    total += (a.x - b.x) * (a.y + b.y - 2.0 * corners[0].y) / 2.0
  }

  total
}

fn contains(corners: [Point], point: Point) -> Bool {
  var is_inside = false, a = corners[corners.size - 1]
  for b in corners {
    is_across = (a.x < point.x) != (b.x < point.x)
    if is_across and a.y + (b.y - a.y) * (point.x - a.x) / (b.x - a.x) > point.y {
      is_inside = not is_inside
    }

    a = b
  }

  is_inside
}

fn crosses_itself(corners: [Point]) -> Bool {
  all = sides(corners)
  all.any(((a, b)) => all.any(((c, d)) => cross(a, b, c, d)))
}

fn cross(a: Point, b: Point, c: Point, d: Point) -> Bool {
  straddles(a, b, c, d) and straddles(c, d, a, b)
}

fn straddles(a: Point, b: Point, c: Point, d: Point) -> Bool {
  along = (b - a) / (b - a).length()
  along.cross(c - a) > slack and along.cross(d - a) < -slack
    or along.cross(d - a) > slack and along.cross(c - a) < -slack
}

fn nearest(point: Point, a: Point, b: Point) -> Point {
  if a == b { return a }
  a.mix(b, ((point - a).dot(b - a) / (b - a).length_squared()).clamp(0.0, 1.0))
}

fn gap(point: Point, a: Point, b: Point) -> F64 { (point - nearest(point, a, b)).length() }

fn lies_on(a: Point, b: Point, side: (Point, Point)) -> Bool {
  gap(a, side.0, side.1) < slack and gap(b, side.0, side.1) < slack
}

fn runs_along(a: Point, b: Point, side: (Point, Point)) -> Bool {
  lies_on(a, b, side) and (b - a).dot(side.1 - side.0) > 0.0
}

// Returns the length that two sides have in common.
fn overlap(one: (Point, Point), other: (Point, Point)) -> F64 {
  common = [one.0, one.1].filter(end => gap(end, other.0, other.1) < slack)
    + [other.0, other.1].filter(end => gap(end, one.0, one.1) < slack)
  common.flat_map(a => common.map(b => (b - a).length())).max_by(length => length) else 0.0
}

// Returns the longest run of sides that lie on the shape's roads, or name a lane. check_edges sees
// that those lanes are really there.
fn frontage(shape: Shape, piece: Piece) -> F64 {
  shape_sides = sides(shape.corners)
  all = sides(piece.outline.corners())
  is_road = piece.outline.edges.map(edge => {
    edge.border is :lane(_)
      or shape.roads.any(road => lies_on(edge.segment.from, edge.segment.to, shape_sides[road]))
  })

  var longest = 0.0
  for start in 0..all.size {
    var length = 0.0
    for step in 0..all.size {
      i = (start + step) % all.size
      if not is_road[i] { break }
      length += (all[i].1 - all[i].0).length()
    }

    longest = max(longest, length)
  }

  longest
}

// Whether there's a way across the land, from a fence to a place that's much farther around the
// outline, that's shorter than the width. The shortest way always has a corner at one end.
pub fn has_neck(corners: [Point], fences: [List<Point>], width: F64) -> Bool {
  all = sides(corners)
  var starts = List<F64>(), perimeter = 0.0
  for (a, b) in all {
    starts.push(perimeter)
    perimeter += (b - a).length()
  }

  for i, corner in corners {
    for j, (a, b) in all {
      opposite = nearest(corner, a, b)
      around = (starts[j] + (opposite - a).length() - starts[i]).abs()
      if (opposite - corner).length() < width - slack
          and min(around, perimeter - around) > 4.0 * width
          and fences.any(
            fence => is_partway_along(corner, fence) or is_partway_along(opposite, fence)
          )
          and contains(corners, corner.mix(opposite, 0.5))
          and not all.any(((c, d)) => cross(corner, opposite, c, d)) {
        return true
      }
    }
  }

  false
}

// A fence's ends were on the outline already, so it didn't make any neck that's measured from one.
fn is_partway_along(point: Point, fence: [Point]) -> Bool {
  lengths(fence).any(((a, b)) => gap(point, a, b) < slack)
    and [fence[0], fence[fence.size - 1]].all(end => (point - end).length() > slack)
}

// Looks for the center by quartering a square, as long as it's near enough to a place with room.
fn fits_circle(corners: [Point], diameter: F64) -> Bool {
  all = sides(corners)
  size = corners.map(corner => (corner - corners[0]).length()).max_by(length => length) else 0.0
  var squares: List<(Point, F64)> = [(corners[0], size)]
  while squares.pop() is some((center, half)) {
    var room = F64.infinity()
    for (a, b) in all { room = min(room, gap(center, a, b)) }
    if not contains(corners, center) { room = -room }
    if room >= 0.495 * diameter { return true }
    if room + 1.5 * half < 0.5 * diameter { continue }

    for quarter in [vec2(-0.5, -0.5), vec2(0.5, -0.5), vec2(-0.5, 0.5), vec2(0.5, 0.5)] {
      squares.push((center + quarter * half, half / 2.0))
    }
  }

  false
}
