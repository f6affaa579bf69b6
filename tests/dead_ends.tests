// Checks that a stub of road doesn't turn the land behind the rows into a lot.
import lots { Block, Point, Rules, Shape }
import random { Rng }
import vectors { vec2 }
import ../geometry/shapes { points, turned }
import ./audit { audit }
import ./blocks { block_of }
import ./samples { even_houses, houses }

const even_rows = Rules { ..even_houses, layout: :strips(28.0) }

// A field of 160 by 130, with a dead end that leaves the middle of the road on its south side.
fn field_with_dead_end(width: Int, length: Int, degrees: Int = 0) -> Shape {
  (west, east) = (80 - width / 2, 80 + width / 2)
  road = points([(0, 0), (west, 0), (west, length), (east, length), (east, 0), (160, 0)])
  Shape { corners: turned(road + points([(160, 130), (0, 130)]), degrees), roads: [0, 1, 2, 3, 4] }
}

fn oversized_areas(block: Block) -> List<F64> {
  block.lots().filter(lot => lot.status is :oversized_lot(_)).map(lot => lot.outline.area())
}

test "the land behind a dead end that just passes the row is a courtyard" {
  block = block_of(field_with_dead_end(8, 30), even_rows)
  expect oversized_areas(block) == [] and block.lots().size >= 10
  expect block.courtyards() is [yard] and yard.outline.area() > 14_000.0
}

test "a dead end of any length leaves no lot oversized" {
  shape = field_with_dead_end(each(4, 6, 8, 12), each(1..=90), each(0, 30))
  expect oversized_areas(block_of(shape, even_rows)) == []
}

fn hundredths(low: Int, high: Int, edit rng: Rng) -> F64 {
  F64(rng.between(100 * low, 100 * high)) / 100.0
}

// It ends near the back of the row or past it, may lean, and has a square, pointed or blunt tip.
fn random_dead_end(x: F64, row_depth: F64, edit rng: Rng) -> List<Point> {
  half = hundredths(1, 7, edit rng)
  end = vec2(x + hundredths(-8, 8, edit rng), row_depth + hundredths(-2, 14, edit rng))
  tips: List<List<Point>> = [[], [vec2(0.0, 1.0)], [vec2(-0.5, 0.9), vec2(0.5, 0.9)]]
  tip = [vec2(-1.0, 0.0)] + tips[rng.below(3)] + [vec2(1.0, 0.0)]
  [vec2(x - half, 0.0)] + tip.map(corner => end + corner * half) + [vec2(x + half, 0.0)]
}

test "whatever pokes through a row, the land behind it is courtyard" (seed: u32) {
  set_time_limit(120s)
  var rng = random.new(seed), road = points([(0, 0)])
  (width, depth) = (90 * rng.between(1, 4), hundredths(18, 45, edit rng))
  for x in 0..width by 90 {
    road.append(random_dead_end(hundredths(x + 25, x + 65, edit rng), depth, edit rng))
  }

  shape = Shape {
    corners: turned(road + points([(width, 0), (width, 160), (0, 160)]), rng.below(360)),
    roads: List.filled_by(road.size, i => i),
  }

  rules = Rules {
    ..houses,
    min_frontage: hundredths(5, 12, edit rng),
    layout: :strips(depth),
    variation: rng.float(),
  }

  block = lots.divide(shape, rules, edit rng)
  audit(shape, block)

  // A lot that wraps around a dead end can be a little oversized, and too narrow to cut.
  expect oversized_areas(block).filter(area => area > 2.0 * rules.max_area) == []

  // No road reaches past 66, and this leaves room for a row beyond that.
  var courtyard = 0.0
  for yard in block.courtyards() { courtyard += yard.outline.area() }
  expect courtyard > F64(width) * (160.0 - 66.0 - depth)
}
