// Divides generated shapes at extreme scales and under extreme rules, and scribbled ones too.
import lots { Rules, Shape }
import random { Rng }
import vectors { vec2 }
import ./audit { audit, check_cover, leaves }
import ./generators { Family, each_kind_of_rules, random_shape }

test "the unit of length makes no difference" (family: Family, seed: u32) {
  set_time_limit(120s)
  var rng = random.new(seed)
  shape = random_shape(family, edit rng)
  rules = each_kind_of_rules(edit rng)

  // Multiplying by a power of two doesn't round.
  scale = 1.0.ldexp([-100, -10, 10, 100][rng.below(4)])
  scaled_shape = Shape { ..shape, corners: shape.corners.map(corner => corner * scale) }
  scaled_rules = Rules {
    target_area: rules.target_area * scale * scale,
    min_area: rules.min_area * scale * scale,
    max_area: rules.max_area * scale * scale,
    min_frontage: rules.min_frontage * scale,
    min_width: rules.min_width * scale,
    layout: if rules.layout is :strips(depth) { :strips(depth * scale) } else { :across },
    variation: rules.variation,
    lane_width: rules.lane_width * scale,
  }

  var same_rng = copy rng
  plain = lots.divide(shape, rules, edit rng)
  scaled = lots.divide(scaled_shape, scaled_rules, edit same_rng)
  expect scaled.pieces.map(piece => piece.outline.corners())
    == plain.pieces.map(piece => piece.outline.corners().map(corner => corner * scale))
}

fn check_extreme_rules(family: Family, seed: u32) {
  var rng = random.new(seed)
  shape = random_shape(family, edit rng)
  lengths = [1e-300, 1e-9, 0.01, 1.0, 30.0, 1e300]
  target_area = [300.0, 5000.0, 1e300][rng.below(3)]
  rules = Rules {
    target_area,
    min_area: [1e-300, target_area][rng.below(2)],
    max_area: [target_area, F64.max_value()][rng.below(2)],
    min_frontage: lengths[rng.below(6)],
    min_width: lengths[rng.below(6)],
    layout: if rng.chance(0.7) { :strips(lengths[rng.below(6)]) } else { :across },
    variation: 1.0,
  }

  check_no_flood(shape, rules, edit rng)
  if rules.layout is :strips(_) {
    lane_width = lengths[rng.below(6)]
    check_no_flood(shape, Rules { ..rules, lane_width }, edit rng)
    check_no_flood(shape, Rules { ..rules, lane_width, lot_limit: 3 }, edit rng)
  }
}

fn check_no_flood(shape: Shape, rules: Rules, edit rng: Rng) {
  block = lots.divide(shape, rules, edit rng)
  expect block.pieces.size < 2_000
  check_cover(shape.corners, leaves(block).map(piece => piece.outline.corners()))
}

test "extreme rules lose no land, and make no flood of pieces" (family: Family, seed: u32) {
  set_time_limit(120s)
  check_extreme_rules(family, seed)
}

test "a lot that's barely oversized isn't shaved again and again" {
  check_extreme_rules(:band, 3790080739)
}

test "a very shallow row doesn't weave across its road" { check_extreme_rules(:rough, 2883592428) }

type Coordinate = Int where 0 <= it <= 5
type Scribble = List<(Coordinate, Coordinate, Bool)> where it.size <= 8

// Points on so small a grid often repeat, line up or cross.
test "any corners are either refused or divided by the rules" (scribble: Scribble, seed: u32) {
  set_time_limit(120s)
  var rng = random.new(seed)
  shape = Shape {
    corners: scribble.map(((x, y, _)) => vec2(F64(x), F64(y)) * 25.0),
    roads: List.filled_by(scribble.size, i => i).filter(i => scribble[i].2),
  }

  rules = each_kind_of_rules(edit rng)
  block = lots.divide(shape, rules, edit rng) catch lots.ShapeError(_) { return }
  audit(shape, block)
}
