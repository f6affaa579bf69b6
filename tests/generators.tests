// Generates shapes and rules. Some tests pin an old bug by its seed, so a change to what's drawn
// here, or to its order, loses their inputs.
import lots { Point, Rules, Shape }
import random { Rng }
import vectors { vec2 }
import ../geometry/shapes { oval, rectangle, turned }

pub type Family = star | skyline | oval | band | rough

fn between(low: F64, high: F64, edit rng: Rng) -> F64 { low + (high - low) * rng.float() }

// Spiky, with no two edges in line.
fn star(edit rng: Rng) -> List<Point> {
  count = rng.between(3, 14)
  oval(2, 2, count).map(corner => corner * between(15.0, 90.0, edit rng))
}

// Columns on a grid, so that cuts run through corners and along edges, and limits are met exactly.
fn skyline(edit rng: Rng) -> List<Point> {
  count = rng.between(1, 7)
  var corners: List<Point> = [vec2(0.0, 0.0), vec2(20.0 * F64(count), 0.0)]
  for column in reverse 0..count {
    height = 10.0 * F64(rng.between(1, 12))
    corners.extend([vec2(20.0 * F64(column + 1), height), vec2(20.0 * F64(column), height)])
  }

  corners
}

// Land between two winding roads.
fn band(edit rng: Rng) -> List<Point> {
  (swing, width) = (between(0.0, 30.0, edit rng), between(9.0, 100.0, edit rng))
  south = List.filled_by(13, i => vec2(12.0 * F64(i), swing * (F64(i) / 2.0).sin()))
  south + south.reversed().map(corner => corner + vec2(0.0, width))
}

// Round, with the jagged edge of a traced map.
pub fn rough(radius: F64, edit rng: Rng) -> List<Point> {
  roughness = between(0.5, 8.0, edit rng)
  oval(2, 2, rng.between(40, 120))
    .map(corner => corner * (radius + between(0.0, roughness, edit rng)))
}

pub fn random_shape(family: Family, edit rng: Rng) -> Shape {
  var corners = match family {
    :star => star(edit rng)
    :skyline => skyline(edit rng)
    :oval => oval(rng.between(30, 160), rng.between(30, 130), rng.between(3, 30))
    :band => band(edit rng)
    :rough => rough(between(30.0, 80.0, edit rng), edit rng)
  }

  if rng.chance(0.5) { corners = turned(corners, rng.below(360)) }
  if rng.chance(0.2) { corners = corners.map(corner => corner + 500_000.0) }
  if rng.chance(0.5) { corners.reverse() }

  road_chance = [0.2, 0.6, 0.9, 1.0][rng.below(4)]
  Shape {
    corners,
    roads: List.filled_by(corners.size, i => i).filter(_ => rng.chance(road_chance)),
  }
}

// Some of its sides have a gate that's too narrow for a pitch, at a corner or anywhere between.
// The gates are at the ends of drives of this length.
pub fn random_gated_field(drive: F64, edit rng: Rng) -> Shape {
  field = rectangle(10 * rng.between(4, 10), 10 * rng.between(4, 10))
  var shape = Shape { corners: [], roads: [] }
  for i, corner in field {
    shape.corners.push(corner)
    if rng.chance(0.5) { continue }

    side = field[(i + 1) % 4] - corner
    width = [4.0, 5.0][rng.below(2)]
    start = ((side.length() - width) * between(-0.5, 1.5, edit rng).clamp(0.0, 1.0)).round()
    along = side / side.length()
    (near, far) = (corner + along * start, corner + along * (start + width))
    outward = vec2(along.y, -along.x) * drive
    shape.roads.push(shape.corners.size + 1)
    shape.corners.extend([near, near + outward, far + outward, far])
  }

  shape
}

pub fn random_rules(edit rng: Rng) -> Rules {
  target_area = 100.0 * F64(rng.between(2, 9))
  Rules {
    target_area,
    min_area: target_area * [0.1, 0.5, 1.0][rng.below(3)],
    max_area: target_area * [1.0, 1.5, 3.0][rng.below(3)],
    min_frontage: 5.0 * F64(rng.below(5)),
    min_width: 5.0 * F64(rng.below(4)),
    layout: if rng.chance(0.7) { :strips(5.0 * F64(rng.between(1, 9))) } else { :across },
    variation: 0.5 * F64(rng.below(3)),
  }
}

pub fn random_lane_rules(edit rng: Rng) -> Rules {
  target_area = 50.0 * F64(rng.between(2, 6))
  Rules {
    target_area,
    min_area: target_area * [0.1, 0.5, 1.0][rng.below(3)],
    max_area: target_area * [1.0, 1.5, 3.0][rng.below(3)],
    min_frontage: [1.0, 5.0, 10.0, 25.0][rng.below(4)],
    min_width: 2.5 * F64(rng.below(5)),
    layout: :strips(2.5 * F64(rng.between(2, 9))),
    variation: 0.5 * F64(rng.below(3)),
    lane_width: [0.5, 2.5, 5.0, 10.0, 20.0][rng.below(5)],
  }
}

pub fn random_estates(edit rng: Rng) -> Rules {
  Rules {
    ..random_lane_rules(edit rng),
    target_area: 1500.0,
    max_area: 3000.0,
    layout: :strips(30.0),
  }
}

// The test runs twice, without lanes and with them.
pub fn each_kind_of_rules(edit rng: Rng) -> Rules {
  if each(false, true) { random_lane_rules(edit rng) } else { random_rules(edit rng) }
}
