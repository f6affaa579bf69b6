// Divides generated shapes under generated rules, and audits the results.
import lots { Point, Rules, Shape }
import random { Rng }
import vectors { vec2 }
import ../geometry/shapes { oval, turned }
import ./audit { audit, leaves }
import ./samples { rows }

type Family = star | skyline | oval | band | rough

fn between(low: F64, high: F64, edit rng: Rng) -> F64 { low + (high - low) * rng.float() }

// Spiky, with no two edges in line.
fn star(edit rng: Rng) -> List<Point> {
  count = rng.between(3, 14)
  oval(2, 2, count).map(corner => corner * between(15.0, 90.0, edit rng))
}

// Columns on a grid, so that cuts run through corners and along edges, and limits are met exactly.
fn skyline(edit rng: Rng) -> List<Point> {
  count = rng.between(1, 7)
  var corners: List<Point> = [vec2(0.0, 0.0), vec2(20.0 * F64(count), 0.0)]
  for column in reverse 0..count {
    height = 10.0 * F64(rng.between(1, 12))
    corners.extend([vec2(20.0 * F64(column + 1), height), vec2(20.0 * F64(column), height)])
  }

  corners
}

// Land between two winding roads.
fn band(edit rng: Rng) -> List<Point> {
  (swing, width) = (between(0.0, 30.0, edit rng), between(9.0, 100.0, edit rng))
  south = List.filled_by(13, i => vec2(12.0 * F64(i), swing * (F64(i) / 2.0).sin()))
  south + south.reversed().map(corner => corner + vec2(0.0, width))
}

// Round, with the jagged edge of a traced map.
fn rough(radius: F64, edit rng: Rng) -> List<Point> {
  roughness = between(0.5, 8.0, edit rng)
  oval(2, 2, rng.between(40, 120))
    .map(corner => corner * (radius + between(0.0, roughness, edit rng)))
}

fn random_shape(family: Family, edit rng: Rng) -> Shape {
  var corners = match family {
    :star => star(edit rng)
    :skyline => skyline(edit rng)
    :oval => oval(rng.between(30, 160), rng.between(30, 130), rng.between(3, 30))
    :band => band(edit rng)
    :rough => rough(between(30.0, 80.0, edit rng), edit rng)
  }

  if rng.chance(0.5) { corners = turned(corners, rng.below(360)) }
  if rng.chance(0.2) { corners = corners.map(corner => corner + 500_000.0) }
  if rng.chance(0.5) { corners.reverse() }

  road_chance = [0.2, 0.6, 0.9, 1.0][rng.below(4)]
  Shape {
    corners,
    roads: List.filled_by(corners.size, i => i).filter(_ => rng.chance(road_chance)),
  }
}

fn random_rules(edit rng: Rng) -> Rules {
  target_area = 100.0 * F64(rng.between(2, 9))
  Rules {
    target_area,
    min_area: target_area * [0.1, 0.5, 1.0][rng.below(3)],
    max_area: target_area * [1.0, 1.5, 3.0][rng.below(3)],
    min_frontage: 5.0 * F64(rng.below(5)),
    min_width: 5.0 * F64(rng.below(4)),
    layout: if rng.chance(0.7) { :strips(5.0 * F64(rng.between(1, 9))) } else { :across },
    variation: 0.5 * F64(rng.below(3)),
  }
}

test "every block keeps the rules" (family: Family, seed: u32) {
  set_time_limit(120s)
  var rng = random.new(seed)
  shape = random_shape(family, edit rng)
  rules = random_rules(edit rng)
  block = lots.divide(shape, rules, edit rng)
  audit(shape, block)
  expect block.pieces.all(piece => piece.rules == rules)
}

test "dividing pieces again keeps the rules, and leaves the others alone" (
  family: Family,
  seed: u32,
) {
  set_time_limit(120s)
  var rng = random.new(seed)
  shape = random_shape(family, edit rng)
  var block = lots.divide(shape, random_rules(edit rng), edit rng)
  for _ in 0..4 {
    before = block
    chosen = rng.choice(leaves(block)) else panic("a block has a piece")
    rules = Rules { ..random_rules(edit rng), min_area: 40.0, target_area: 120.0, max_area: 200.0 }
    if block.divide_again(chosen.id, rules, edit rng) is :divided(ids) {
      expect before.pieces.all(piece => piece == chosen or block.get(piece.id) == piece)
      expect block.get(chosen.id)?.outline == chosen.outline
      expect leaves(block).size == leaves(before).size - 1 + ids.size
      expect ids.all(id => before.get(id) is none and block.get(id)?.rules == rules)
    } else {
      expect block == before
    }
  }

  audit(shape, block)
}

// Leaving every shape whole would pass the audit, so this checks that the lots are good ones.
test "most lots in strips are near the target, and few are oversized" {
  set_time_limit(120s)
  var rng = random.new(1), areas = List<F64>(), oversized = 0, courtyards = 0
  for i in 0..400 {
    corners = random_shape(Family.all[i % 4], edit rng).corners
    shape = Shape { corners, roads: List.filled_by(corners.size, road => road) }
    block = lots.divide(shape, rows, edit rng)
    areas.extend(block.lots().map(lot => lot.outline.area()))
    oversized += block.lots().count(lot => lot.status is :oversized_lot(_))
    courtyards += block.courtyards().size
  }

  expect oversized < areas.size / 200 and courtyards < 250
  expect areas.count(area => 300.0 <= area <= 500.0) > areas.size * 8 / 10
}

test "a jagged ring road seldom leaves a huge lot, or slices up its courtyard" {
  set_time_limit(120s)
  var rng = random.new(1), huge = 0, courtyards = 0
  for _ in 0..100 {
    corners = rough(120.0, edit rng)
    block =
      lots.divide(Shape { corners, roads: List.filled_by(corners.size, i => i) }, rows, edit rng)
    huge += block.lots().count(lot => lot.outline.area() > 2.0 * rows.max_area)
    courtyards += block.courtyards().size
  }

  expect huge <= 2 and courtyards < 250
}
