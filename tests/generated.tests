// Divides generated shapes under generated rules, and audits the results.
import lots { Block, Piece, Point, Rules, Shape }
import random { Rng }
import vectors { vec2 }
import ../geometry/shapes { oval, rectangle, turned }
import ./audit { audit, audit_call, check_cover, leaves }
import ./samples { pitches, rows }

type Family = star | skyline | oval | band | rough

fn between(low: F64, high: F64, edit rng: Rng) -> F64 { low + (high - low) * rng.float() }

// Spiky, with no two edges in line.
fn star(edit rng: Rng) -> List<Point> {
  count = rng.between(3, 14)
  oval(2, 2, count).map(corner => corner * between(15.0, 90.0, edit rng))
}

// Columns on a grid, so that cuts run through corners and along edges, and limits are met exactly.
fn skyline(edit rng: Rng) -> List<Point> {
  count = rng.between(1, 7)
  var corners: List<Point> = [vec2(0.0, 0.0), vec2(20.0 * F64(count), 0.0)]
  for column in reverse 0..count {
    height = 10.0 * F64(rng.between(1, 12))
    corners.extend([vec2(20.0 * F64(column + 1), height), vec2(20.0 * F64(column), height)])
  }

  corners
}

// Land between two winding roads.
fn band(edit rng: Rng) -> List<Point> {
  (swing, width) = (between(0.0, 30.0, edit rng), between(9.0, 100.0, edit rng))
  south = List.filled_by(13, i => vec2(12.0 * F64(i), swing * (F64(i) / 2.0).sin()))
  south + south.reversed().map(corner => corner + vec2(0.0, width))
}

// Round, with the jagged edge of a traced map.
fn rough(radius: F64, edit rng: Rng) -> List<Point> {
  roughness = between(0.5, 8.0, edit rng)
  oval(2, 2, rng.between(40, 120))
    .map(corner => corner * (radius + between(0.0, roughness, edit rng)))
}

fn random_shape(family: Family, edit rng: Rng) -> Shape {
  var corners = match family {
    :star => star(edit rng)
    :skyline => skyline(edit rng)
    :oval => oval(rng.between(30, 160), rng.between(30, 130), rng.between(3, 30))
    :band => band(edit rng)
    :rough => rough(between(30.0, 80.0, edit rng), edit rng)
  }

  if rng.chance(0.5) { corners = turned(corners, rng.below(360)) }
  if rng.chance(0.2) { corners = corners.map(corner => corner + 500_000.0) }
  if rng.chance(0.5) { corners.reverse() }

  road_chance = [0.2, 0.6, 0.9, 1.0][rng.below(4)]
  Shape {
    corners,
    roads: List.filled_by(corners.size, i => i).filter(_ => rng.chance(road_chance)),
  }
}

fn random_rules(edit rng: Rng) -> Rules {
  target_area = 100.0 * F64(rng.between(2, 9))
  Rules {
    target_area,
    min_area: target_area * [0.1, 0.5, 1.0][rng.below(3)],
    max_area: target_area * [1.0, 1.5, 3.0][rng.below(3)],
    min_frontage: 5.0 * F64(rng.below(5)),
    min_width: 5.0 * F64(rng.below(4)),
    layout: if rng.chance(0.7) { :strips(5.0 * F64(rng.between(1, 9))) } else { :across },
    variation: 0.5 * F64(rng.below(3)),
  }
}

fn random_lane_rules(edit rng: Rng) -> Rules {
  target_area = 50.0 * F64(rng.between(2, 6))
  Rules {
    target_area,
    min_area: target_area * [0.1, 0.5, 1.0][rng.below(3)],
    max_area: target_area * [1.0, 1.5, 3.0][rng.below(3)],
    min_frontage: [1.0, 5.0, 10.0, 25.0][rng.below(4)],
    min_width: 2.5 * F64(rng.below(5)),
    layout: :strips(2.5 * F64(rng.between(2, 9))),
    variation: 0.5 * F64(rng.below(3)),
    lane_width: [0.5, 2.5, 5.0, 10.0, 20.0][rng.below(5)],
  }
}

test "every block keeps the rules" (family: Family, seed: u32) {
  set_time_limit(120s)
  var rng = random.new(seed)
  shape = random_shape(family, edit rng)
  rules = random_rules(edit rng)
  block = lots.divide(shape, rules, edit rng)
  audit(shape, block)
  expect block.pieces.all(piece => piece.rules == rules)
}

test "dividing pieces again keeps the rules, and leaves the others alone" (
  family: Family,
  seed: u32,
) {
  set_time_limit(120s)
  var rng = random.new(seed)
  shape = random_shape(family, edit rng)
  var block = lots.divide(shape, random_rules(edit rng), edit rng)
  for _ in 0..4 {
    before = block
    chosen = rng.choice(leaves(block)) else panic("a block has a piece")
    rules = Rules { ..random_rules(edit rng), min_area: 40.0, target_area: 120.0, max_area: 200.0 }
    if block.divide_again(chosen.id, rules, edit rng) is :divided(ids) {
      expect before.pieces.all(piece => piece == chosen or block.get(piece.id) == piece)
      expect block.get(chosen.id)?.outline == chosen.outline
      expect leaves(block).size == leaves(before).size - 1 + ids.size
      expect ids.all(id => before.get(id) is none and block.get(id)?.rules == rules)
    } else {
      expect block == before
    }
  }

  audit(shape, block)
}

fn check_lanes(family: Family, seed: u32) {
  var rng = random.new(seed)
  shape = random_shape(family, edit rng)
  rules = random_lane_rules(edit rng)
  var same_rng = copy rng
  block = lots.divide(shape, rules, edit rng)
  without = lots.divide(shape, Rules { ..rules, lane_width: 0.0 }, edit same_rng)
  audit(shape, block)
  check_lanes_pay(block, without, 0)
  if block.lanes().is_empty() { expect rng.float() == same_rng.float() }
}

// Compares a call's result with that of a lane width of 0. The call made the pieces from `first`
// on.
fn check_lanes_pay(block: Block, without: Block, first: Size, is_exceeded: Bool = false) {
  audit_call(block.pieces[first..])
  if block.pieces[first..].any(piece => piece.is_lane()) {
    rules = block.pieces[first].rules
    expect block.lots().size > without.lots().size
      or (is_exceeded
        and block.lots().size == without.lots().size
        and oversized_count(block, first, rules) < oversized_count(without, first, rules))
  } else {
    expect block.pieces.map(piece => (piece.outline, piece.status))
      == without.pieces.map(piece => (piece.outline, piece.status))
  }
}

// Lots from before the call are judged by its maximum.
fn oversized_count(block: Block, first: Size, rules: Rules) -> Size {
  block.pieces[..first].count(piece => piece.is_lot() and piece.outline.area() > rules.max_area)
    + block.pieces[first..].count(piece => piece.status is :oversized_lot(_))
}

test "lanes keep the rules, and either pay or change nothing" (family: Family, seed: u32) {
  set_time_limit(120s)
  check_lanes(family, seed)
}

test "lanes are taken up again if they give no more lots" {
  check_lanes(:rough, 39)
  check_lanes(:star, 2563)  // This one is a tie.
}

test "lanes are taken up again if one of them serves nothing" {
  check_lanes(:skyline, each(3588, 4864, 7199, 12203))
}

fn random_estates(edit rng: Rng) -> Rules {
  Rules {
    ..random_lane_rules(edit rng),
    target_area: 1500.0,
    max_area: 3000.0,
    layout: :strips(30.0),
  }
}

fn check_lanes_again(family: Family, seed: u32) {
  var rng = random.new(seed)
  shape = random_shape(family, edit rng)
  estates = random_estates(edit rng)
  var block = lots.divide(shape, estates, edit rng)
  for _ in 0..4 {
    before = block
    choices = block.lots() + block.courtyards()
    chosen = choices[rng.below(choices.size)]
    rules = random_lane_rules(edit rng)
    var without = copy block, same_rng = copy rng
    _ = block.divide_again(chosen.id, rules, edit rng)
    _ = without.divide_again(chosen.id, Rules { ..rules, lane_width: 0.0 }, edit same_rng)
    expect before.pieces.all(piece => piece == chosen or block.get(piece.id) == piece)
    check_lanes_pay(block, without, before.pieces.size)
  }

  audit(shape, block)
}

test "so do the lanes of pieces that are divided again" (family: Family, seed: u32) {
  set_time_limit(120s)
  check_lanes_again(family, seed)
}

// Returns a limit that's low, near the number of lots with lanes or without, or anywhere up to it.
fn random_limit(full: Size, without_lanes: Size, edit rng: Rng) -> Int {
  max([1, without_lanes, full, rng.below(full + 1)][rng.below(4)] + rng.below(4) - 1, 1)
}

fn new_lots(block: Block, first: Size) -> List<Piece> {
  block.pieces[first..].filter(piece => piece.is_lot())
}

// Compares a call's result with that of no limit.
fn check_limit_met(block: Block, full: Block, first: Size, limit: Int) {
  if new_lots(full, first).size > limit {
    expect new_lots(block, first).size == limit
  } else {
    expect block.pieces.map(piece => (piece.id, piece.outline, piece.status))
      == full.pieces.map(piece => (piece.id, piece.outline, piece.status))
  }
}

fn check_limit(family: Family, seed: u32) {
  var rng = random.new(seed)
  shape = random_shape(family, edit rng)
  rules = if each(false, true) { random_lane_rules(edit rng) } else { random_rules(edit rng) }
  var full_rng = copy rng, plain_rng = copy rng, limited_rng = copy rng, same_rng = copy rng
  full = lots.divide(shape, rules, edit full_rng)
  without_lanes = lots.divide(shape, Rules { ..rules, lane_width: 0.0 }, edit plain_rng).lots().size

  limit = random_limit(full.lots().size, without_lanes, edit rng)
  block = lots.divide(shape, Rules { ..rules, lot_limit: limit }, edit limited_rng)
  audit(shape, block)
  check_limit_met(block, full, 0, limit)
  without = lots.divide(shape, Rules { ..rules, lane_width: 0.0, lot_limit: limit }, edit same_rng)
  check_lanes_pay(block, without, 0, full.lots().size > limit)
  if limit >= full.lots().size { expect limited_rng.float() == full_rng.float() }
  if full.lanes().is_empty() and block.lanes().is_empty() {
    expect block.pieces.map(piece => piece.outline) == full.pieces.map(piece => piece.outline)
  }
}

test "a limit is met exactly, or else changes nothing" (family: Family, seed: u32) {
  set_time_limit(120s)
  check_limit(family, seed)
}

test "lanes can pay under a limit, though they wouldn't without one" { check_limit(:band, 100042) }

// Some of its sides have a gate that's too narrow for a pitch, at a corner or anywhere between.
// The gates are at the ends of drives of this length.
fn gated_field(drive: F64, edit rng: Rng) -> Shape {
  field = rectangle(10 * rng.between(4, 10), 10 * rng.between(4, 10))
  var shape = Shape { corners: [], roads: [] }
  for i, corner in field {
    shape.corners.push(corner)
    if rng.chance(0.5) { continue }

    side = field[(i + 1) % 4] - corner
    width = [4.0, 5.0][rng.below(2)]
    start = ((side.length() - width) * between(-0.5, 1.5, edit rng).clamp(0.0, 1.0)).round()
    along = side / side.length()
    (near, far) = (corner + along * start, corner + along * (start + width))
    outward = vec2(along.y, -along.x) * drive
    shape.roads.push(shape.corners.size + 1)
    shape.corners.extend([near, near + outward, far + outward, far])
  }

  shape
}

test "a small limit is met behind any gates" {
  set_time_limit(120s)
  var rng = random.new(each(0..2000))
  (shape, limit) = (gated_field(0.0, edit rng), each(1, 2))
  var full_rng = copy rng
  block = lots.divide(shape, Rules { ..pitches, lot_limit: limit }, edit rng)
  audit_call(block.pieces)
  check_limit_met(block, lots.divide(shape, pitches, edit full_rng), 0, limit)
}

test "a small limit keeps no oversized lot if there would be enough others without it" (seed: u32) {
  set_time_limit(120s)
  var rng = random.new(seed)
  (shape, limit) = (gated_field(each(0.0, 30.0), edit rng), rng.between(1, 6))

  // Each gate is now enough for a lot, which could take in the whole field.
  rules = Rules { ..pitches, min_frontage: 4.0 }
  var full_rng = copy rng
  if lots.divide(shape, rules, edit full_rng).lots().count(lot => lot.status is :lot) >= limit {
    kept = lots.divide(shape, Rules { ..rules, lot_limit: limit }, edit rng).lots()
    expect kept.size == limit and kept.all(lot => lot.status is :lot)
  }
}

fn check_limit_again(family: Family, seed: u32) {
  var rng = random.new(seed)
  shape = random_shape(family, edit rng)
  estates = Rules { ..random_estates(edit rng), lot_limit: 1 + rng.below(8) }
  var block = lots.divide(shape, estates, edit rng)
  for _ in 0..4 {
    (before, first) = (block, block.pieces.size)
    choices = block.lots() + block.courtyards()
    chosen = choices[rng.below(choices.size)]
    rules = if rng.chance(0.7) { random_lane_rules(edit rng) } else { random_rules(edit rng) }
    limit = 1 + rng.below(12)
    limited = Rules { ..rules, lot_limit: limit }

    var full = copy block, without = copy block, full_rng = copy rng, plain_rng = copy rng
    _ = full.divide_again(chosen.id, rules, edit full_rng)
    _ = without.divide_again(chosen.id, Rules { ..limited, lane_width: 0.0 }, edit plain_rng)
    _ = block.divide_again(chosen.id, limited, edit rng)
    expect before.pieces.all(piece => piece == chosen or block.get(piece.id) == piece)
    check_lanes_pay(block, without, first, new_lots(full, first).size > limit)

    // Lanes have to pay, and turning one lot into one lot only does if that mends an oversized one.
    can_mend = chosen.outline.area() > rules.max_area + 1e-3
      and new_lots(full, first).size > limit
      and new_lots(full, first).any(lot => lot.status is :lot)
    if limit == 1 and chosen.is_lot() and without == before and not can_mend {
      expect block == before
    } else {
      check_limit_met(block, full, first, limit)
    }
  }

  audit(shape, block)
}

test "so is the limit on a piece that's divided again" (family: Family, seed: u32) {
  set_time_limit(120s)
  check_limit_again(family, seed)
}

test "lanes pay by mending a lot that's barely oversized" { check_limit_again(:band, 100499) }

test "no lot grows to take in the land of a lane that the limit left out" {
  (seed, limit) = each((345, 107), (1083, 29), (1743, 5), (2253, 40))
  var rng = random.new(seed)
  shape = random_shape(:rough, edit rng)
  _ = random_lane_rules(edit rng)  // The cases were found with the generator in this state.
  block = lots.divide(shape, Rules { ..pitches, lot_limit: limit }, edit rng)
  expect block.lots().size == limit and block.lots().all(lot => lot.status is :lot)
}

test "a blind lane that ends within rounding of the outline can be laid again under a limit" {
  var rng = random.new(1679)
  shape = random_shape(:skyline, edit rng)
  limit = each(3, 4, 5)
  rules = Rules {
    target_area: 300.0,
    min_area: 300.0,
    max_area: 1e300,
    min_frontage: 1.0,
    min_width: 30.0,
    layout: :strips(8.0),
    variation: 1.0,
    lane_width: 1e-9,
    lot_limit: limit,
  }

  expect lots.divide(shape, rules, edit rng).lots().size == limit
}

// Laying no lane would pass the audit too.
test "lanes from one road usually leave little courtyard, and few lots oversized" {
  set_time_limit(120s)
  var rng = random.new(1), missed = 0, lot_count = 0, oversized = 0
  for i in 0..400 {
    corners = random_shape(Family.all[i % 4], edit rng).corners
    block = lots.divide(Shape { corners, roads: [rng.below(corners.size)] }, pitches, edit rng)
    var courtyard = 0.0
    for yard in block.courtyards() { courtyard += yard.outline.area() }
    if courtyard > 0.2 * block.pieces[0].outline.area() { missed += 1 }
    lot_count += block.lots().size
    oversized += block.lots().count(lot => lot.status is :oversized_lot(_))
  }

  expect missed < 40 and oversized < lot_count / 200
}

// Leaving every shape whole would pass the audit, so this checks that the lots are good ones.
test "most lots in strips are near the target, and few are oversized" {
  set_time_limit(120s)
  var rng = random.new(1), areas = List<F64>(), oversized = 0, courtyards = 0
  for i in 0..400 {
    corners = random_shape(Family.all[i % 4], edit rng).corners
    shape = Shape { corners, roads: List.filled_by(corners.size, road => road) }
    block = lots.divide(shape, rows, edit rng)
    areas.extend(block.lots().map(lot => lot.outline.area()))
    oversized += block.lots().count(lot => lot.status is :oversized_lot(_))
    courtyards += block.courtyards().size
  }

  expect oversized < areas.size / 200 and courtyards < 250
  expect areas.count(area => 300.0 <= area <= 500.0) > areas.size * 8 / 10
}

test "a jagged ring road seldom leaves a huge lot, or slices up its courtyard" {
  set_time_limit(120s)
  var rng = random.new(1), huge = 0, courtyards = 0
  for _ in 0..100 {
    corners = rough(120.0, edit rng)
    block =
      lots.divide(Shape { corners, roads: List.filled_by(corners.size, i => i) }, rows, edit rng)
    huge += block.lots().count(lot => lot.outline.area() > 2.0 * rows.max_area)
    courtyards += block.courtyards().size
  }

  expect huge <= 2 and courtyards < 250
}

test "the unit of length makes no difference" (family: Family, seed: u32) {
  set_time_limit(120s)
  var rng = random.new(seed)
  shape = random_shape(family, edit rng)
  rules = if each(false, true) { random_lane_rules(edit rng) } else { random_rules(edit rng) }

  // Multiplying by a power of two doesn't round.
  scale = 1.0.ldexp([-100, -10, 10, 100][rng.below(4)])
  scaled_shape = Shape { ..shape, corners: shape.corners.map(corner => corner * scale) }
  scaled_rules = Rules {
    target_area: rules.target_area * scale * scale,
    min_area: rules.min_area * scale * scale,
    max_area: rules.max_area * scale * scale,
    min_frontage: rules.min_frontage * scale,
    min_width: rules.min_width * scale,
    layout: if rules.layout is :strips(depth) { :strips(depth * scale) } else { :across },
    variation: rules.variation,
    lane_width: rules.lane_width * scale,
  }

  var same_rng = copy rng
  plain = lots.divide(shape, rules, edit rng)
  scaled = lots.divide(scaled_shape, scaled_rules, edit same_rng)
  expect scaled.pieces.map(piece => piece.outline.corners())
    == plain.pieces.map(piece => piece.outline.corners().map(corner => corner * scale))
}

fn check_extreme_rules(family: Family, seed: u32) {
  var rng = random.new(seed)
  shape = random_shape(family, edit rng)
  lengths = [1e-300, 1e-9, 0.01, 1.0, 30.0, 1e300]
  target_area = [300.0, 5000.0, 1e300][rng.below(3)]
  rules = Rules {
    target_area,
    min_area: [1e-300, target_area][rng.below(2)],
    max_area: [target_area, F64.max_value()][rng.below(2)],
    min_frontage: lengths[rng.below(6)],
    min_width: lengths[rng.below(6)],
    layout: if rng.chance(0.7) { :strips(lengths[rng.below(6)]) } else { :across },
    variation: 1.0,
  }

  check_no_flood(shape, rules, edit rng)
  if rules.layout is :strips(_) {
    lane_width = lengths[rng.below(6)]
    check_no_flood(shape, Rules { ..rules, lane_width }, edit rng)
    check_no_flood(shape, Rules { ..rules, lane_width, lot_limit: 3 }, edit rng)
  }
}

fn check_no_flood(shape: Shape, rules: Rules, edit rng: Rng) {
  block = lots.divide(shape, rules, edit rng)
  expect block.pieces.size < 2_000
  check_cover(shape.corners, leaves(block).map(piece => piece.outline.corners()))
}

test "extreme rules lose no land, and make no flood of pieces" (family: Family, seed: u32) {
  set_time_limit(120s)
  check_extreme_rules(family, seed)
}

test "a lot that's barely oversized isn't shaved again and again" {
  check_extreme_rules(:band, 3790080739)
}

test "a very shallow row doesn't weave across its road" { check_extreme_rules(:rough, 2883592428) }

type Coordinate = Int where 0 <= it <= 5
type Scribble = List<(Coordinate, Coordinate, Bool)> where it.size <= 8

// Points on so small a grid often repeat, line up or cross.
test "any corners are either refused or divided by the rules" (scribble: Scribble, seed: u32) {
  set_time_limit(120s)
  var rng = random.new(seed)
  shape = Shape {
    corners: scribble.map(((x, y, _)) => vec2(F64(x), F64(y)) * 25.0),
    roads: List.filled_by(scribble.size, i => i).filter(i => scribble[i].2),
  }

  rules = if each(false, true) { random_lane_rules(edit rng) } else { random_rules(edit rng) }
  block = lots.divide(shape, rules, edit rng) catch lots.ShapeError(_) { return }
  audit(shape, block)
}
