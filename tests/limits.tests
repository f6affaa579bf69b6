// Checks that a call stops at its limit on lots, and leaves the land at the back spare.
import lots { Block, Piece, PieceId, Rules, RulesError, Shape }
import random
import ../geometry/shapes { points }
import ./audit { audit, audit_call, leaves }
import ./blocks { block_of }
import ./samples { even_houses, halves, houses, limited, pitches }
import ./sites { bent_field, campsite, field, gated_field, rectangular }

const tenths = Rules { ..halves, target_area: 1500.0, min_area: 1000.0, max_area: 2000.0 }

const plots = Rules {
  target_area: 625.0,
  min_area: 300.0,
  max_area: 900.0,
  min_frontage: 0.0,
  min_width: 8.0,
  variation: 0.0,
}

fn plan_of(block: Block) -> List<(PieceId, lots.Outline, lots.Status)> {
  block.pieces.map(piece => (piece.id, piece.outline, piece.status))
}

fn are_lots_of(pieces: [Piece], count: Int, area: F64) -> Bool {
  found = pieces.filter(piece => piece.is_lot())
  found.size == count and found.all(lot => lot.outline.area().is_near(area, 1e-6))
}

// Whether the courtyards are all spare, and add up to this area.
fn leave_spare(pieces: [Piece], area: F64) -> Bool {
  yards = pieces.filter(piece => piece.is_courtyard())
  yards.all(yard => yard.status is :courtyard(:spare))
    and yards.sum(yard => yard.outline.area()).is_near(area, 1e-6)
}

fn is_on_road(piece: Piece) -> Bool { piece.outline.edges.any(edge => edge.border is :road(_)) }

test "a street stops at its limit, with its lots together at one end" {
  street = rectangular(200, 20)
  full = block_of(street, even_houses)
  expect full.lots().size == 10
    and plan_of(block_of(street, limited(even_houses, each(10, 11)))) == plan_of(full)

  block = block_of(street, limited(even_houses, 4))
  expect are_lots_of(block.pieces, 4, 400.0) and leave_spare(block.pieces, 2400.0)
  expect block.lots().all(lot => lot.outline.corners().all(corner => corner.x < 80.001))
  expect block_of(street, limited(even_houses, 0)) fails RulesError.bad_lot_limit
}

test "spare land has shared boundaries, just as lots do" {
  boundaries = block_of(rectangular(200, 20), limited(even_houses, 4)).shared_boundaries()
  expect boundaries.map(boundary => boundary.segment.length()) == List.filled(9, 20.0)
}

test "each spare piece is small enough already, under the rules that made it" {
  before = block_of(rectangular(200, 20), limited(even_houses, 4))
  var block = copy before, rng = random.new(1)
  spare = before.courtyards()[each(0..6)]
  expect block.divide_again(spare.id, even_houses, edit rng) == :small_enough and block == before
}

test "a limit doesn't excuse a target that asks for too many lots" {
  specks = Rules {
    target_area: 1.0,
    min_area: 1.0,
    max_area: 2.0,
    min_frontage: 0.0,
    min_width: 0.0,
    variation: 0.0,
    lot_limit: 1,
  }

  expect block_of(rectangular(100_000, 100_000), specks) fails RulesError.too_many_lots
}

test "fields that need no road are still kept beside one" {
  square = rectangular(100, 100, roads: [each(0..4)])
  expect block_of(square, plots).lots().size == 16

  block = block_of(square, limited(plots, 4))
  expect are_lots_of(block.pieces, 4, 625.0) and block.lots().all(is_on_road)
}

test "with no road at all, they're kept around a corner" {
  block = block_of(rectangular(100, 100, roads: []), limited(plots, 4))
  expect are_lots_of(block.pieces, 4, 625.0)
  expect block.lots().all(lot => lot.outline.corners().all(at => max(at.x, at.y) < 50.001))
}

test "land with no access keeps that reason, beside land that's spare" {
  rules = Rules { ..pitches, lane_width: 0.0 }
  expect block_of(campsite, rules).lots().size == 18

  statuses = leaves(block_of(campsite, limited(rules, 12))).map(piece => piece.status)
  expect statuses.size == 19 and statuses.count(status => status is :lot) == 12
  expect statuses.count(status => status is :courtyard(:spare)) == 6
  expect statuses.has(:courtyard(:no_access))
}

test "without lanes, a higher limit keeps the lots of a lower one" {
  (rules, limit) = (each(plots, Rules { ..pitches, lane_width: 0.0 }), each(1..18))
  more = block_of(campsite, limited(rules, limit + 1)).lots().map(lot => (lot.id, lot.outline))
  expect block_of(campsite, limited(rules, limit))
    .lots()
    .all(lot => more.has((lot.id, lot.outline)))
}

test "oversized lots count toward the limit" {
  expect block_of(field, houses).lots().size > 3
  expect block_of(field, limited(houses, 3)).lots().map(lot => lot.status)
    == List.filled(3, lots.Status.oversized_lot(:would_lose_access))
}

test "dividing again counts only the new lots, against the new limit" {
  before = block_of(field, limited(halves, 2))
  expect before.lots().size == 2

  var block = copy before, rng = random.new(1)
  chosen = before.lots()[each(0, 1)]
  outcome = block.divide_again(chosen.id, Rules { ..tenths, lot_limit: 3 }, edit rng)
  new = block.pieces[before.pieces.size..].filter(piece => piece.is_lot() or piece.is_courtyard())
  expect outcome == :divided(new.map(piece => piece.id))
  expect are_lots_of(new, 3, 1500.0) and leave_spare(new, 3000.0) and block.lots().size == 4
  audit(field, block)
}

test "spare land can be divided again" {
  var block = block_of(field, limited(halves, 1)), rng = random.new(1)
  expect are_lots_of(block.pieces, 1, 7500.0) and leave_spare(block.pieces, 7500.0)

  first = block.pieces.size
  expect block.divide_again(block.courtyards()[0].id, tenths, edit rng) is :divided(_)
  expect are_lots_of(block.pieces[first..], 5, 1500.0) and block.lots().size == 6
  audit(field, block)
}

test "a piece at the back keeps the new lots that are nearest the shape's road" {
  shape = rectangular(100, 200, roads: [each(0, 2)])
  var block = block_of(shape, Rules { ..plots, target_area: 1e4, max_area: 1e4, lot_limit: 1 })
  var rng = random.new(1)
  first = block.pieces.size
  _ = block.divide_again(block.courtyards()[0].id, Rules { ..plots, lot_limit: 4 }, edit rng)
  expect are_lots_of(block.pieces[first..], 4, 625.0)
  expect block.lots().all(lot => lot.outline.corners().any(corner => corner.y == 100.0))
}

test "a campsite's lanes and lots are as they were, until its limit is exceeded" {
  full = block_of(campsite, pitches)
  expect full.lots().size == 142 and block_of(campsite, limited(pitches, 141)).lots().size == 141
  expect plan_of(block_of(campsite, limited(pitches, each(142, 1000)))) == plan_of(full)
}

test "no lane is laid if the road alone has room for the limit" {
  limit = each(1..=18)
  expect plan_of(block_of(campsite, limited(pitches, limit)))
    == plan_of(block_of(campsite, Rules { ..pitches, lane_width: 0.0, lot_limit: limit }))
}

test "every limit is met exactly, by lots of the usual size, and leaves no lane unused" {
  set_time_limit(120s)
  shape = each(campsite, gated_field(), bent_field)
  for limit in 1..block_of(shape, pitches).lots().size {
    block = block_of(shape, limited(pitches, limit))
    expect block.lots().size == limit and block.lots().all(lot => lot.status is :lot)
  }
}

test "lots along lanes stay near the road, with the spare land behind them" {
  (limit, depth) = each((20, 30.0), (40, 45.0), (80, 70.0))
  block = block_of(campsite, limited(pitches, limit))
  expect block.lots().all(lot => lot.outline.corners().all(corner => corner.y < depth))
  expect not block.pieces.any(piece => piece.status is :courtyard(:spare) and is_on_road(piece))
}

test "lots behind a gate stay near it, and lanes aren't laid for the far land" {
  shape = Shape {
    corners: points([(-300, 0), (-2, 0), (2, 0), (300, 0), (300, 600), (-300, 600)]),
    roads: [1],
  }

  block = block_of(shape, limited(pitches, 60))
  expect block.lots().size == 60 and block.lanes().size < 10
  expect block.lots().all(lot => lot.outline.corners().all(corner => corner.length() < 90.0))
}

const wide_gated = Shape {
  corners: points([(0, 0), (146, 0), (154, 0), (300, 0), (300, 200), (0, 200)]),
  roads: [1],
}

const estate = Rules { ..halves, target_area: 60_000.0, min_area: 100.0, max_area: 90_000.0 }

test "lanes don't divide one lot just to make one lot" {
  var block = block_of(wide_gated, estate), rng = random.new(1)
  rules = Rules { ..pitches, max_area: 60_000.0, min_frontage: 9.0, lot_limit: 1 }
  expect block.lots().map(lot => lot.id) == [PieceId(0)]
  expect block.divide_again(PieceId(0), rules, edit rng) == :left_whole(:would_lose_access)
  expect block.divide_again(PieceId(0), Rules { ..rules, lot_limit: 2 }, edit rng) is :divided(_)
  expect block.lots().size == 2
}

test "but they do if it's over the new maximum" {
  set_time_limit(120s)
  var block = block_of(wide_gated, estate), rng = random.new(each(1..=20))
  rules = Rules { ..pitches, min_frontage: 9.0, lot_limit: 1 }
  expect block.pieces is [whole] and whole.status is :lot
  expect block.divide_again(PieceId(0), rules, edit rng) is :divided(_)
  expect block.lots() is [lot] and 60.0 <= lot.outline.area() <= 160.0
  audit(wide_gated, block)
  audit_call(block.pieces[1..])
}

// Checks that there are exactly the limit's lots, and that none is oversized.
fn check_ordinary_lots(shape: Shape, rules: Rules, limit: Size) {
  expect block_of(shape, limited(rules, limit), each(1..=20)).lots().map(lot => lot.status)
    == List.filled(limit, lots.Status.lot)
}

const ragged = Shape {
  corners: points([(0, -30), (5, -30), (5, -60), (11, -60), (11, 0), (17, 0), (17, -60), (67, -60)])
    + points([(67, 150), (17, 150), (17, 40), (11, 40), (11, 100), (5, 100), (5, 10), (0, 10)]),
  roads: [0, 2, 11],
}

test "ordinary lots are kept before a huge one that's nearer the start of the road" {
  check_ordinary_lots(ragged, Rules { ..pitches, lane_width: each(0.0, 4.0) }, 3)
}

test "a lane is laid once the roads' ordinary lots run out" {
  set_time_limit(120s)
  check_ordinary_lots(ragged, pitches, each(1..=6))
}

test "a lane is laid if huge lots would meet the limit without one" {
  drives = [30, 110].flat_map(x => points([(x, 0), (x, -30), (x + 4, -30), (x + 4, 0)]))
  corners = points([(0, 0)]) + drives + points([(150, 0), (150, 100), (0, 100)])
  rules = Rules { ..pitches, min_frontage: 4.0 }
  check_ordinary_lots(Shape { corners, roads: [2, 6] }, rules, each(1, 2))
}

test "so it is if they would only be a little oversized" {
  wedge = Shape { corners: points([(40, 0), (50, 0), (110, 80), (0, 80)]), roads: [0] }
  plot = Shape {
    corners: points([(0, 0), (10, 0), (26, 0), (30, 0), (30, 40), (0, 40)]),
    roads: [1],
  }

  check_ordinary_lots(each(wedge, plot), pitches, each(1, 2))
}

test "a field with two gates meets a small limit" {
  set_time_limit(120s)
  wide = points([(0, 0), (20, 0), (25, 0), (100, 0), (100, 70), (0, 70), (0, 65)])
  tall = points([(0, 0), (4, 0), (70, 0), (70, 20), (70, 24), (70, 100), (0, 100)])
  shape = each(Shape { corners: wide, roads: [1, 5] }, Shape { corners: tall, roads: [0, 3] })
  check_ordinary_lots(shape, pitches, each(1..=5))
}
