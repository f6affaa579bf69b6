// Divides large and awkward shapes, and checks that no land is lost.
import lots { Point, Rules, Shape }
import random

const houses = Rules {
  target_area: 420.0,
  min_area: 200.0,
  max_area: 750.0,
  min_frontage: 10.0,
  min_width: 8.0,
}

const rows = Rules { ..houses, layout: :strips(28.0) }
const laned = Rules { ..rows, lane_width: 8.0 }
const fields = Rules { ..houses, min_frontage: 0.0 }

data BadBlock { name: Text }

// A circle whose corners are moved in or out by up to the roughness.
fn island(radius: F64, corner_count: Size, roughness: F64) -> List<Point> {
  var rng = random.new(1)
  List.filled_by(corner_count, i => {
    angle = (360.0 * F64(i) / F64(corner_count)).to_radians()
    Point { x: angle.cos(), y: angle.sin() } * (radius + roughness * rng.float())
  })
}

fn winding_street(corner_count: Size, width: F64) -> List<Point> {
  south = List.filled_by(corner_count / 2, i => Point {
    x: 5.0 * F64(i),
    y: 40.0 * (F64(i) / 20.0).sin(),
  })

  south + south.reversed().map(corner => corner + Point { x: 0.0, y: width })
}

fn comb(teeth: Size) -> List<Point> {
  var corners: List<Point> = [Point { x: 60.0 * F64(teeth), y: -40.0 }, Point { x: 0.0, y: -40.0 }]
  for tooth in 0..teeth {
    for (x, y) in [(0.0, 200.0), (40.0, 200.0), (40.0, 0.0), (60.0, 0.0)] {
      corners.push(Point { x: 60.0 * F64(tooth) + x, y })
    }
  }

  corners
}

// A square that stands on one corner, traced from tiles.
fn diamond(steps: Size, tile: F64) -> List<Point> {
  var corners = List<Point>()
  var side = List.filled_by(2 * steps, i => Point { x: F64(steps - i / 2), y: F64((i + 1) / 2) })
  for _ in 0..4 {
    corners.extend(side)
    side = side.map(corner => Point { x: -corner.y, y: corner.x })
  }

  corners.map(corner => corner * tile)
}

fn run(name: Str, corners: List<Point>, rules: Rules, fewest_lots: Size) {
  var rng = random.new(1)
  start = Clock.monotonic()
  block =
    lots.divide(Shape { corners, roads: List.filled_by(corners.size, i => i) }, rules, edit rng)
  boundaries = block.shared_boundaries()
  lot_count = block.lots().size
  Console.print(
    "{name}: {lot_count} lots, {boundaries.size} boundaries, {Clock.monotonic() - start}"
  )

  var area = 0.0
  for piece in block.lots() + block.courtyards() + block.lanes() { area += piece.outline.area() }
  if lot_count < fewest_lots or not (area / block.pieces[0].outline.area()).is_near(1.0, 1e-9) {
    fail BadBlock { name }
  }
}

fn run_campsite(lot_limit: Int? = none) {
  pitches = Rules {
    target_area: 100.0,
    min_area: 60.0,
    max_area: 160.0,
    min_frontage: 6.0,
    min_width: 6.0,
    layout: :strips(12.0),
    lane_width: 4.0,
    lot_limit,
  }

  square = [(0.0, 0.0), (2000.0, 0.0), (2000.0, 2000.0), (0.0, 2000.0)]
  shape = Shape { corners: square.map(((x, y)) => Point { x, y }), roads: [0] }
  var rng = random.new(1)
  start = Clock.monotonic()
  lot_count = lots.divide(shape, pitches, edit rng).lots().size
  time = Clock.monotonic() - start
  Console.print("campsite: {lot_count} lots, {time}")
  is_right = if lot_limit is some(limit) { lot_count == limit } else { lot_count >= 28_000 }
  if not is_right or time > 10s { fail BadBlock { name: "campsite" } }
}

fn main() {
  run("farmland", island(3700.0, 100, 50.0), fields, 95_000)
  run("smooth island in strips", island(5000.0, 10_000, 0.0), rows, 1_900)
  run("rough island in strips", island(5000.0, 10_000, 3.0), rows, 1_900)
  run("rough island in halves", island(5000.0, 10_000, 3.0), houses, 1_000)
  run("winding street", winding_street(10_000, 90.0), rows, 3_000)
  run("street that's just too narrow", winding_street(2_000, 7.9), rows, 0)
  run("comb in strips", comb(500), rows, 9_000)
  run("comb in halves", comb(500), houses, 9_000)
  run("smooth island with lanes", island(2000.0, 4_000, 0.0), laned, 24_000)
  run("rough island with lanes", island(1000.0, 2_000, 3.0), laned, 6_000)
  run("winding street with lanes", winding_street(4_000, 300.0), laned, 5_500)
  run("stepped farmland", diamond(600, 5.0), fields, 40_000)
  run("stepped island in strips", diamond(1_250, 8.0), rows, 3_400)
  run("stepped island with lanes", diamond(250, 8.0), laned, 15_000)
  run_campsite()
  for limit in [1, 300, 28_000] { run_campsite(limit) }
  run(
    "farmland with a limit",
    island(3700.0, 10_000, 3.0),
    Rules { ..fields, lot_limit: 50_000 },
    50_000,
  )
}
