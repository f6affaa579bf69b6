// Checks that lanes open up deep land.
import lots { Block, Lane, Piece, PieceError, Rules, RulesError, Shape }
import random
import ../geometry/shapes { oval, points, rectangle, turned }
import ./audit { audit, audit_call, leaves }
import ./blocks { block_of }
import ./samples { halves, houses, pitches }
import ./sites {
  Place, bent_field, campsite, far_away, field, gated_field, placed, placed_points, rectangular,
  with_roads_all_around,
}

const rows_with_lanes = Rules { ..houses, layout: :strips(28.0), lane_width: 8.0 }

fn near_and_far() -> Place { each(Place {}, Place { degrees: 30, offset: far_away }) }

fn share_of(pieces: [Piece], block: Block) -> F64 {
  var area = 0.0
  for piece in pieces { area += piece.outline.area() }
  area / block.pieces[0].outline.area()
}

fn lanes_of(block: Block) -> List<Lane> {
  block.lanes().map(piece => if piece.status is :lane(lane) { lane } else { panic("it's a lane") })
}

fn check_filled(block: Block, fewest_lots: Int) {
  expect block.lots().size >= fewest_lots and block.lots().all(lot => lot.status is :lot)
  expect share_of(block.courtyards(), block) <= 0.15 and share_of(block.lanes(), block) <= 0.2
}

test "lanes fill a campsite with one road" {
  set_time_limit(120s)
  check_filled(block_of(placed(campsite, near_and_far()), pitches, each(1..=20)), 115)
}

test "lanes fill a large block with roads all round" {
  set_time_limit(120s)
  shape = placed(with_roads_all_around(rectangle(400, 300)), near_and_far())
  check_filled(block_of(shape, rows_with_lanes, each(1..=20)), 220)
}

test "a block that's two rows deep gets no lane" {
  shape = placed(with_roads_all_around(rectangle(200, 60)), near_and_far())
  block = block_of(shape, rows_with_lanes, each(1..=20))
  expect block.lots().size == 30 and block.lanes().is_empty()
}

test "at any depth, lanes are only laid if they give more lots" {
  set_time_limit(120s)
  (seed, place) = (each(1..=20), near_and_far())
  for depth in 30..=200 {
    shape = placed(with_roads_all_around(rectangle(200, depth)), place)
    var rng = random.new(seed), same_rng = random.new(seed)
    block = lots.divide(shape, rows_with_lanes, edit rng)
    without = lots.divide(shape, Rules { ..rows_with_lanes, lane_width: 0.0 }, edit same_rng)
    expect block.lots().size >= without.lots().size + Int(not block.lanes().is_empty())
  }
}

test "one lane enters by a gate, and the others branch from it" {
  set_time_limit(120s)
  place = near_and_far()
  block = block_of(placed(gated_field(), place), pitches, each(1..=20))
  middle = placed_points(points([(72, 0)]), place)[0]
  expect block.lots().size >= 90

  // The audit has followed each of the others back to a road.
  expect lanes_of(block).filter(lane => lane.opens_onto is :road(_)) is [entry]
    and entry.opens_onto == :road(1)
    and (entry.center_line.from - middle).length() < 1e-6
}

test "a gate that's just too narrow lets no lane in" {
  block = block_of(placed(gated_field(70.0, 73.99), near_and_far()), pitches, each(1..=20))
  expect block.pieces.map(piece => piece.status) == [:courtyard(:no_access)]
}

test "a gate may be short by four roundings, and no more" {
  roundings = each(-4.5, -3.5, -2.0, -1.0, 1.0, 2.0, 3.5, 4.5)
  block = block_of(gated_field(70.0, 74.0 + roundings * 150e-12), pitches)
  expect block.lanes().is_empty() == (roundings < -4.0)
}

test "lanes reach around a corner" {
  set_time_limit(120s)
  place = near_and_far()
  block = block_of(placed(bent_field, place), pitches, each(1..=20))
  line = placed_points(points([(170, 0), (170, 200)]), place)
  expect block.lots().size >= 130
  expect block.lots().any(
    lot => lot.outline.corners().all(corner => (line[1] - line[0]).cross(corner - line[0]) < 0.0)
  )
}

test "lanes open onto a curved road whose edges are shorter than they're wide" {
  check_filled(block_of(with_roads_all_around(oval(180, 180, 200)), pitches), 200)
}

// The drive's sides are at 70 and at `east`, and its far end is the gate.
fn field_with_drive(east: Int) -> Shape {
  drive = points([(70, 0), (70, -30), (east, -30), (east, 0)])
  Shape { corners: drive + points([(150, 0), (150, 100), (0, 100), (0, 0)]), roads: [1] }
}

test "a lane leaves a gate that's at a corner, near one, or at the end of a drive" {
  shape = each(gated_field(0.0, 4.0), gated_field(3.0, 9.0), field_with_drive(74))
  expect block_of(placed(shape, near_and_far()), pitches).lots().size >= 90
}

test "a drive gets a lane unless that would leave a sliver beside it" {
  x = each(74..=95)
  block = block_of(placed(field_with_drive(x), near_and_far()), pitches)
  expect if 74 < x < 80 { block.lanes().is_empty() } else { block.lots().size >= 90 }
}

test "a field is reached if its drive is left out, and the place where they meet is a road" {
  shape = placed(gated_field(70.0, F64(each(74..=80))), near_and_far())
  expect block_of(shape, pitches).lots().size >= 90
}

test "lanes stop short of the sides of a field that tapers" {
  corners = points([(0, 0), (150, 0), (60, each(200, 400))])
  block = block_of(Shape { corners, roads: [0] }, pitches)
  expect share_of(block.lots().filter(lot => lot.status is :lot), block) > 0.65
}

test "a field that's just too wide for one lane's rows gets two lanes" {
  shape = placed(rectangular(40, 200), near_and_far())
  block = block_of(shape, pitches)
  expect block.lanes().size == 2 and block.courtyards().is_empty()
}

test "no lane is laid with a lane width or a frontage of 0" {
  block = block_of(campsite, Rules { ..pitches, lane_width: 0.0 })
  expect block.lots().size == 18 and block.courtyards().size == 1 and block.lanes().is_empty()
  expect block_of(campsite, Rules { ..pitches, min_frontage: 0.0 }).lanes().is_empty()
}

test "a bad lane width is refused" {
  lane_width = each(-1.0, F64.infinity(), F64.nan())
  across = Rules { ..pitches, layout: :across }
  expect block_of(campsite, Rules { ..pitches, lane_width }) fails RulesError.bad_lane_width
  expect block_of(campsite, across) fails RulesError.lanes_need_strips
}

test "a lot that's divided again gets lanes, and its neighbor stays as it was" {
  before = block_of(field, halves)
  expect before.lots().size == 2

  which = each(0, 1)
  (chosen, other) = (before.lots()[which], before.lots()[1 - which])
  var block = copy before, rng = random.new(1)
  :divided(ids) = block.divide_again(chosen.id, pitches, edit rng) else panic("it's large")
  expect Set.of(ids + [other.id]) == Set.of(leaves(block).map(piece => piece.id))
  expect ids.size == leaves(block).size - 1 and block.lots().size >= 1 + 45
  expect block.get(other.id) == other and other.outline.frontage() == 75.0
  audit(field, block)
  audit_call(block.pieces[before.pieces.size..])
}

test "a lane can't be divided" {
  var block = block_of(field, halves), rng = random.new(1)
  _ = block.divide_again(block.lots()[0].id, pitches, edit rng)
  before = block
  expect block.divide_again(block.lanes()[0].id, pitches, edit rng) fails PieceError.is_a_lane
  expect block == before
}

test "the parts of a pitch front its lane, under rules that ask for no lanes" {
  var block = block_of(field, halves), rng = random.new(1)
  _ = block.divide_again(block.lots()[0].id, pitches, edit rng)
  lane = block.lanes()[0].id
  all = block.lots()
  pitch = all.first_where(lot => {
    roads = lot.outline.edges.filter(edge => edge.is_road())
    lot.outline.edges.size == 4 and roads.map(edge => edge.border) == [:lane(lane)]
  }) else panic("pitches line the lane")

  tents = Rules {
    target_area: 40.0,
    min_area: 15.0,
    max_area: 80.0,
    min_frontage: 2.0,
    min_width: 2.0,
  }

  :divided(ids) = block.divide_again(pitch.id, tents, edit rng) else panic("it's large")
  for part in ids.map(id => block.pieces[Int(id)]) {
    expect part.is_lot() and part.outline.edges.any(edge => edge.border == :lane(lane))
  }

  audit(field, block)
}

test "a courtyard with no road can't be given lanes" {
  var block = block_of(campsite, Rules { ..pitches, lane_width: 0.0 }), rng = random.new(1)
  expect block.divide_again(block.courtyards()[0].id, pitches, edit rng)
    == :left_whole(:would_lose_access)
}

test "a courtyard with a gate can be given lanes" {
  var block = block_of(gated_field(), Rules { ..pitches, lane_width: 0.0 }), rng = random.new(1)
  expect block.divide_again(block.courtyards()[0].id, pitches, edit rng) is :divided(_)
  expect block.lots() == block_of(gated_field(), pitches).lots()
}

test "a gate that's a little wider than the lane survives having its corners rounded off" {
  corners = turned(gated_field(70.0, 75.0).corners, each(1..90))
  rounded = corners.map(corner => corner.map(x => x.round_to(3)))
  expect block_of(Shape { corners: rounded, roads: [1] }, pitches).lots().size >= 90
}
