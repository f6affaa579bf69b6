// Divides a few blocks, and prints a map of them as SVG. A number as the argument gives another
// map.
import lots { Block, Point, Rules, Shape }
import random
import ./map

const houses = Rules {
  target_area: 420.0,
  min_area: 200.0,
  max_area: 750.0,
  min_frontage: 10.0,
  min_width: 8.0,
}

const rows = Rules { ..houses, layout: :strips(28.0) }

const townhouses = Rules {
  target_area: 160.0,
  min_area: 100.0,
  max_area: 300.0,
  min_frontage: 4.0,
  min_width: 4.0,
}

const pitches = Rules {
  target_area: 100.0,
  min_area: 60.0,
  max_area: 160.0,
  min_frontage: 6.0,
  min_width: 6.0,
  layout: :strips(12.0),
  lane_width: 4.0,
}

// Fields need no road.
const fields = Rules {
  target_area: 1100.0,
  min_area: 400.0,
  max_area: 2000.0,
  min_frontage: 0.0,
  min_width: 15.0,
  variation: 1.0,
}

fn polygon(corners: [(Int, Int)]) -> List<Point> {
  corners.map(((x, y)) => Point { x: F64(x), y: F64(y) })
}

fn with_roads_all_around(take corners: List<Point>) -> Shape {
  Shape { roads: List.filled_by(corners.size, i => i), corners }
}

fn arc(center: Point, radius: F64, degrees: Int) -> List<Point> {
  List.filled_by(degrees / 6 + 1, i => {
    angle = F64(6 * i).to_radians()
    center + Point { x: angle.cos(), y: angle.sin() } * radius
  })
}

fn town() -> List<(Shape, Rules)> {
  downtown = polygon([(0, 0), (190, 0), (190, 110), (0, 110)])
  wedge = polygon([(205, 0), (440, 0), (440, 18), (205, 110)])
  corner = polygon([(455, 0), (640, 0), (640, 190), (575, 190), (575, 62), (455, 62)])
  lane = polygon([(0, 125), (190, 125), (200, 175), (120, 200), (0, 180)])
  farm = polygon([(0, 195), (118, 215), (205, 188), (235, 280), (190, 350), (0, 350)])
  circus = arc(Point { x: 478.0, y: 152.0 }, 76.0, 354)
  village = polygon([(415, 245), (640, 245), (625, 350), (250, 350), (250, 308), (400, 308)])
  center = Point { x: 315.0, y: 205.0 }
  crescent = arc(center, 85.0, 180) + arc(center, 32.0, 180).reversed()
  campsite = polygon([(5, 365), (220, 365), (235, 545), (0, 530)])
  estate = polygon([(250, 365), (625, 365), (640, 545), (250, 545)])

  [
    (with_roads_all_around(downtown), rows),
    (with_roads_all_around(wedge), rows),
    (with_roads_all_around(corner), rows),
    (Shape { corners: lane, roads: [0] }, houses),
    (Shape { corners: farm, roads: [] }, fields),
    (with_roads_all_around(circus), rows),
    (with_roads_all_around(crescent), rows),
    (with_roads_all_around(village), houses),
    (Shape { corners: campsite, roads: [0] }, Rules { ..pitches, lot_limit: 200 }),
    (with_roads_all_around(estate), Rules { ..rows, lane_width: 8.0 }),
  ]
}

fn seed_argument() -> Int? {
  match Env.args() {
    [] => 1
    [argument] => argument.to_int()
    else => none
  }
}

fn main() -> u8 {
  seed = seed_argument() else {
    Log.line("usage: demo [SEED] > map.svg")
    return 2
  }

  var rng = random.new(seed), blocks = List<Block>()
  for (shape, rules) in town() { blocks.push(lots.divide(shape, rules, edit rng)) }

  // Later, a builder buys the largest lot downtown. Its neighbors aren't disturbed.
  if blocks[0].lots().max_by(lot => lot.outline.area()) is some(largest) {
    _ = blocks[0].divide_again(largest.id, townhouses, edit rng)
  }

  Console.print(map.draw(blocks).text())
  0
}
