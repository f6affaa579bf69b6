// Checks that land is divided even if no square cut suits it.
import lots { Block, Point, Rules, Shape }
import random { Rng }
import vectors { vec2 }
import ../geometry/shapes { points, stepped, turned }
import ./blocks { block_of }
import ./samples { houses, pitches }
import ./sites { Place, placed }

const large_houses = Rules { ..houses, target_area: 420.0, max_area: 750.0 }
const large_rows = Rules { ..large_houses, layout: :strips(28.0) }

const fields = Rules {
  target_area: 1100.0,
  min_area: 400.0,
  max_area: 2000.0,
  min_frontage: 0.0,
  min_width: 15.0,
}

const askew = Place { degrees: 37, offset: vec2(500_000.0, 5_000_000.0) }

test "a plain triangle is divided, wherever it lies" {
  (corners, road) =
    each((points([(0, 0), (160, 0), (80, 160)]), 0), (points([(0, 0), (140, 0), (43, 110)]), 2))

  shape = placed(Shape { corners, roads: [road] }, each(Place {}, askew))
  expect block_of(shape, large_houses, each(1..=20)).lots().size >= 6
}

test "any triangle gets over a third of the lots that its road and area allow" (seed: u32) {
  set_time_limit(120s)
  var rng = random.new(seed)
  base = F64(rng.between(60, 250))
  tip = vec2(1.8 * rng.float() - 0.4, 2.2 * rng.float() + 0.3) * base
  corners = turned([vec2(0.0, 0.0), vec2(base, 0.0), tip], rng.below(360))
  room =
    min(base / large_houses.min_frontage, base * tip.y / 2.0 / large_houses.target_area).floor()
  expect F64(block_of(Shape { corners, roads: [0] }, large_houses, seed).lots().size) > room / 3.0
}

fn stepped_road(steps: Size, rise: Int, top: Int) -> Shape {
  Shape { corners: stepped(steps, rise, top), roads: List.filled_by(2 * steps - 1, i => i) }
}

fn has_lot_over(area: F64, block: Block) -> Bool {
  block.lots().any(lot => lot.outline.area() > area)
}

test "fields along a stepped edge are divided" {
  block = block_of(Shape { corners: stepped(29, 10, 520), roads: [] }, fields, each(1..=20))
  expect block.lots().size >= 85 and not has_lot_over(4000.0, block)
}

test "a row follows a stepped road" {
  block = block_of(stepped_road(26, 8, 340), large_rows, each(1..=20))
  expect block.lots().size >= 12 and not has_lot_over(1500.0, block)
}

test "houses line a stepped road" {
  expect block_of(stepped_road(37, 8, 398), large_houses, each(1..=20)).lots().size >= 15
}

test "lanes leave a stepped road" {
  set_time_limit(120s)
  expect block_of(stepped_road(60, 4, 486), pitches, each(1..=20)).lots().size >= 600
}

// Returns a field with a slanted road that's traced from tiles, and the field that was traced.
fn traced_and_straight(tile: F64, columns: Size, edit rng: Rng) -> (Shape, Shape) {
  slope = if rng.chance(0.5) { 1.0 } else { 0.1 + 1.4 * rng.float() }
  var road = List<Point>()
  for column in 0..columns {
    y = (slope * F64(column)).round()
    road.extend([vec2(F64(column), y) * tile, vec2(F64(column + 1), y) * tile])
  }

  end = road[road.size - 1]
  top = end.y + end.x * (0.4 + 0.4 * rng.float())
  back: List<Point> = [vec2(end.x, top), vec2(0.0, top)]
  place = if rng.chance(0.3) { askew } else { Place {} }
  traced = Shape { corners: road + back, roads: List.filled_by(road.size - 1, i => i) }
  (placed(traced, place), Shape { corners: [road[0], end] + back, roads: [0] })
}

fn check_traced(seed: u32) {
  var rng = random.new(seed)
  rules = [fields, large_houses, large_rows, pitches][rng.below(4)]
  side = rules.target_area.sqrt()
  tile = (side * (0.1 + 0.5 * rng.float())).round()
  columns = (side * F64(rng.between(8, 14)) / tile).round().to_int() else panic("it's finite")
  (traced, straight) = traced_and_straight(tile, Size(columns), edit rng)

  // Houses all have the least frontage here, so any place where a fence can't end costs lots.
  share = if rules == large_houses { 15.0 / 31.0 } else { 0.6 }
  block = block_of(traced, rules, seed)
  expect F64(block.lots().size) > share * F64(lots.divide(straight, rules, edit rng).lots().size)

  // Houses get all the land behind them, however deep it is.
  expect rules == large_houses or not has_lot_over(2.0 * rules.max_area, block)
}

test "land that's traced from tiles is divided about as well as the land itself" (seed: u32) {
  set_time_limit(120s)
  check_traced(seed)
}

test "houses get about half their lots if the steps are just under their width" {
  check_traced(102250)
}
