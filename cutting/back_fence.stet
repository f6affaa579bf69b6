// Proposes the fence behind a row of lots, which follows their road.
import ../geometry/course { Course }
import ../geometry/fences { Fence, along_path, nearest_along_line }
import ../geometry/outline { Outline, juts_after }
import ../geometry/plane { Point, Segment, distance, left_of }
import ../rules { Rules }
import ./fronts { fence_from }

// How deep the row should be at a position along its front.
data Sounding { position: F64, depth: F64 }

const sounding_count = 7

// A row that tapers may get this many times as deep as the strips.
pub const deepest_row = 1.5

// Returns a cut that follows the road closely, and then one that follows it loosely. Their fences
// have the row on their right. There are none if the land is only one row deep.
pub fn propose(land: Outline, front: Course, depth: F64, rules: Rules) -> List<List<Fence>> {
  soundings = take_soundings(land, front, depth, rules)
  if soundings.is_empty() { return [] }

  (at_start, at_end) = fit_depths(soundings, front.length, depth)
  [
    following(land, front, at_start, at_end),
    following(land, front.simplified(depth / 6.0), at_start, at_end),
  ]
}

fn following(land: Outline, front: Course, at_start: F64, at_end: F64) -> List<Fence> {
  back = offset(front, at_start, at_end)
  if back.size < 2 { return [] }

  last = back.size - 1
  opening = ending(land, Segment { from: back[1], to: back[0] }, front.point_at(0.0), at_start)
  closing = ending(
    land,
    Segment { from: back[last - 1], to: back[last] },
    front.point_at(front.length),
    at_end,
  )
  along_path(land, opening.reversed() + back[1..last] + closing)
}

// Whether most of the front's row would leave land behind it.
pub fn is_deep(land: Outline, front: Course, depth: F64, rules: Rules) -> Bool {
  2 * take_soundings(land, front, depth, rules).size > sounding_count
}

// A row takes in the land behind it if that's thinner than this.
pub fn thinnest_back_land(depth: F64, rules: Rules) -> F64 { max(rules.min_width, depth / 3.0) }

// Only has the places where the row would leave land behind it.
fn take_soundings(land: Outline, front: Course, depth: F64, rules: Rules) -> List<Sounding> {
  List.filled_by(sounding_count, i => F64(i) + 0.5).filter_map(step => {
    position = front.length * step / F64(sounding_count)
    fence = try fence_from(land, front, position, rules)
    across = Segment { from: fence[0], to: fence[1] }
    thinnest = thinnest_back_land(depth, rules) - land.tolerance
    Sounding {
      position,
      depth: try row_depth(across.length(), ends_at_road(land, across), depth, thinnest),
    }
  })
}

// Returns how much of the room the row should take, or none for all of it. Land behind the rows
// that's thinner than `thinnest` would be a sliver, so it's merged with them.
fn row_depth(room: F64, has_road_behind: Bool, depth: F64, thinnest: F64) -> F64? {
  if room < depth + thinnest { return none }
  if has_road_behind and room < 2.0 * depth + thinnest { room / 2.0 } else { depth }
}

// Whether a line ends at a road that faces back along it, so that another row will come to meet it.
fn ends_at_road(land: Outline, line: Segment) -> Bool {
  edge = land.edges.min_by(edge => edge.segment.distance_to(line.to)) else panic("it has edges")
  edge.is_road() and line.direction().cross(edge.segment.direction()) > 0.7
}

// Returns the depths at each end of a steady taper. Medians let it ignore a few odd soundings, as
// where the land turns a corner (Theil-Sen).
fn fit_depths(soundings: [Sounding], length: F64, depth: F64) -> (F64, F64) {
  var slopes: List<F64> = [0.0]
  for i, a in soundings {
    for b in soundings[i + 1..] { slopes.push((b.depth - a.depth) / (b.position - a.position)) }
  }

  slope = median(slopes)
  at_start = median(soundings.map(sounding => sounding.depth - slope * sounding.position))
  (low, high) = (depth / 2.0, depth * deepest_row)
  (at_start.clamp(low, high), (at_start + slope * length).clamp(low, high))
}

// Of two middle values, it takes the one that's nearer to 0.
fn median(values: [F64]) -> F64 {
  sorted = values.sorted_by(value => value)
  (low, high) = (sorted[(sorted.size - 1) / 2], sorted[sorted.size / 2])
  if low.abs() < high.abs() { low } else { high }
}

// Returns a path that runs beside the front, without the points that would loop inside a tight
// bend.
fn offset(front: Course, at_start: F64, at_end: F64) -> List<Point> {
  var path = List<Point>()
  for position in front.starts + [front.length] {
    depth = at_start + (at_end - at_start) * position / front.length
    heading = front.heading_at(position, depth / 2.0) else continue

    // At a bend, the point is farther in, so that it's the right depth from the road on both sides.
    half_turn = min(front.turn_at(position, depth / 2.0).abs(), 60.0).to_radians() / 2.0
    point = front.point_at(position) + left_of(heading) * depth / half_turn.cos()

    is_backward = path.last() is some(last) and heading.dot(point - last) <= 0.0
    is_shallow = front.segments.any(segment => segment.distance_to(point) < 0.9 * depth)
    if not is_backward and not is_shallow { path.push(point) }
  }

  path
}

// Returns the points that take the place of the fence's tip, and bring it to the outline. The gate
// is where the front ends.
fn ending(land: Outline, tip: Segment, gate: Point, depth: F64) -> List<Point> {
  // Joining the corner of an earlier row avoids passing just beside it.
  if nearest_row_corner(land, tip.to) is some(corner) and distance(corner, tip.to) < depth / 3.0 {
    return [corner]
  }

  if land.clearance(tip.to) <= land.tolerance { return [tip.to] }

  // Otherwise the fence runs on to the next edge if that's near, or else turns back to the road.
  onward = nearest_along_line(land, tip.to, tip.direction())
  if onward is some([_, hit]) and distance(tip.to, hit) <= 1.5 * depth { return [hit] }
  [tip.to, gate + (gate - tip.to) / 10.0]
}

// Looks for a corner between two fences that juts into the land.
fn nearest_row_corner(land: Outline, point: Point) -> Point? {
  var corners = List<Point>()
  for i, edge in land.edges {
    next = land.edges[(i + 1) % land.edges.size]
    if juts_after(land, i) and edge.border is :fence(_) and next.border is :fence(_) {
      corners.push(edge.segment.to)
    }
  }

  try corners.min_by(corner => distance(corner, point))
}
