// Checks that lanes open up deep land.
import lots { Block, Lane, Piece, Point, Rules, RulesError, Shape }
import random
import vectors { vec2 }
import ../geometry/shapes { oval, points, rectangle, turned }
import ./audit { audit, audit_new_lanes }
import ./samples { pitches }

const houses = Rules { ..samples.houses, layout: :strips(28.0), lane_width: 8.0 }
const campsite = points([(0, 0), (150, 0), (160, 110), (-5, 100)])
const far_away = vec2(500_000.0, 4_000_000.0)

data Trial { seed: Int = 1, is_far: Bool = false }

fn each_trial() -> Trial { Trial { seed: each(1..=20), is_far: each(false, true) } }

fn Trial.placed(self, corners: [Point]) -> List<Point> {
  if @is_far { turned(corners, 30).map(corner => corner + far_away) } else { copy corners }
}

// Divides a shape, and audits the result.
fn block_of(corners: [Point], roads: List<Int>, rules: Rules, trial: Trial = Trial {}) -> Block {
  var rng = random.new(trial.seed)
  shape = Shape { corners: trial.placed(corners), roads }
  block = lots.divide(shape, rules, edit rng)
  audit(shape, block)
  audit_new_lanes(block.pieces)
  block
}

fn share_of(pieces: [Piece], block: Block) -> F64 {
  var area = 0.0
  for piece in pieces { area += piece.outline.area() }
  area / block.pieces[0].outline.area()
}

fn lanes_of(block: Block) -> List<Lane> {
  block.lanes().map(piece => if piece.status is :lane(lane) { lane } else { panic("it's a lane") })
}

fn check_filled(block: Block, fewest_lots: Int) {
  expect block.lots().size >= fewest_lots and block.lots().all(lot => lot.status is :lot)
  expect share_of(block.courtyards(), block) <= 0.15 and share_of(block.lanes(), block) <= 0.2
}

test "lanes fill a campsite with one road" {
  set_time_limit(120s)
  check_filled(block_of(campsite, [0], pitches, each_trial()), 115)
}

test "lanes fill a large block with roads all round" {
  set_time_limit(120s)
  check_filled(block_of(rectangle(400, 300), [0, 1, 2, 3], houses, each_trial()), 220)
}

test "a block that's two rows deep gets no lane" {
  block = block_of(rectangle(200, 60), [0, 1, 2, 3], houses, each_trial())
  expect block.lots().size == 30 and block.lanes().is_empty()
}

test "at any depth, lanes are only laid if they give more lots" {
  set_time_limit(120s)
  trial = each_trial()
  for depth in 30..=200 {
    shape = Shape { corners: trial.placed(rectangle(200, depth)), roads: [0, 1, 2, 3] }
    var rng = random.new(trial.seed), same_rng = random.new(trial.seed)
    block = lots.divide(shape, houses, edit rng)
    without = lots.divide(shape, Rules { ..houses, lane_width: 0.0 }, edit same_rng)
    expect block.lots().size >= without.lots().size + Int(not block.lanes().is_empty())
  }
}

// The gate is edge 1.
fn field_with_gate(west: F64, east: F64) -> List<Point> {
  [vec2(0.0, 0.0), vec2(west, 0.0), vec2(east, 0.0)] + points([(150, 0), (150, 100), (0, 100)])
}

test "one lane enters by a gate, and the others branch from it" {
  set_time_limit(120s)
  trial = each_trial()
  block = block_of(field_with_gate(70.0, 74.0), [1], pitches, trial)
  middle = trial.placed(points([(72, 0)]))[0]
  expect block.lots().size >= 90

  // The audit has followed each of the others back to a road.
  expect lanes_of(block).filter(lane => lane.opens_onto is :road(_)) is [entry]
    and entry.opens_onto == :road(1)
    and (entry.center_line.from - middle).length() < 1e-6
}

test "a gate that's just too narrow lets no lane in" {
  block = block_of(field_with_gate(70.0, 73.99), [1], pitches, each_trial())
  expect block.pieces.map(piece => piece.status) == [:courtyard(:no_access)]
}

test "a gate may be short by four roundings, and no more" {
  roundings = each(-4.5, -3.5, -2.0, -1.0, 1.0, 2.0, 3.5, 4.5)
  block = block_of(field_with_gate(70.0, 74.0 + roundings * 150e-12), [1], pitches)
  expect block.lanes().is_empty() == (roundings < -4.0)
}

test "lanes reach around a corner" {
  set_time_limit(120s)
  trial = each_trial()
  corners = points([(0, 0), (60, 0), (60, 140), (200, 140), (200, 200), (0, 200)])
  block = block_of(corners, [0], pitches, trial)
  line = trial.placed(points([(170, 0), (170, 200)]))
  expect block.lots().size >= 130
  expect block.lots().any(
    lot => lot.outline.corners().all(corner => (line[1] - line[0]).cross(corner - line[0]) < 0.0)
  )
}

test "lanes open onto a curved road whose edges are shorter than they're wide" {
  check_filled(block_of(oval(180, 180, 200), List.filled_by(200, i => i), pitches), 200)
}

test "no lane is laid with a lane width or a frontage of 0" {
  block = block_of(campsite, [0], Rules { ..pitches, lane_width: 0.0 })
  expect block.lots().size == 18 and block.courtyards().size == 1 and block.lanes().is_empty()
  expect block_of(campsite, [0], Rules { ..pitches, min_frontage: 0.0 }).lanes().is_empty()
}

test "a bad lane width is refused" {
  lane_width = each(-1.0, F64.infinity(), F64.nan())
  across = Rules { ..pitches, layout: :across }
  expect block_of(campsite, [0], Rules { ..pitches, lane_width }) fails RulesError.bad_lane_width
  expect block_of(campsite, [0], across) fails RulesError.lanes_need_strips
}
