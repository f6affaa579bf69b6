// Checks that land is divided even if no square cut suits it.
import lots { Block, Point, Rules, Shape }
import random
import vectors { vec2 }
import ../geometry/shapes { points, turned }
import ./audit { audit, audit_call }
import ./samples

const houses = Rules { ..samples.houses, target_area: 420.0, max_area: 750.0 }

// Divides a shape, and audits the result.
fn block_of(shape: Shape, rules: Rules, seed: Int) -> Block {
  var rng = random.new(seed)
  block = lots.divide(shape, rules, edit rng)
  audit(shape, block)
  audit_call(block.pieces)
  block
}

fn far_away(corners: [Point]) -> List<Point> {
  turned(corners, 37).map(corner => corner + vec2(500_000.0, 5_000_000.0))
}

test "a plain triangle is divided, wherever it lies" {
  (corners, road) =
    each((points([(0, 0), (160, 0), (80, 160)]), 0), (points([(0, 0), (140, 0), (43, 110)]), 2))

  shape = Shape {
    corners: if each(false, true) { far_away(corners) } else { corners },
    roads: [road],
  }

  expect block_of(shape, houses, each(1..=20)).lots().size >= 6
}

test "any triangle gets over a third of the lots that its road and area allow" (seed: u32) {
  set_time_limit(120s)
  var rng = random.new(seed)
  base = F64(rng.between(60, 250))
  tip = vec2(1.8 * rng.float() - 0.4, 2.2 * rng.float() + 0.3) * base
  corners = turned([vec2(0.0, 0.0), vec2(base, 0.0), tip], rng.below(360))
  room = min(base / houses.min_frontage, base * tip.y / 2.0 / houses.target_area).floor()
  expect F64(block_of(Shape { corners, roads: [0] }, houses, seed).lots().size) > room / 3.0
}
