// Measures which way a piece of land lies, and how wide it is.
import ./course { Course }
import ./outline { Outline }
import ./plane { Point, Segment, distance, left_of, segments_along, simplified }

// How far the land reaches along a direction, measured from one of its corners.
pub data Span { origin: Point, direction: Point, low: F64, high: F64 }

pub fn Span.length(self) -> F64 { @high - @low }

pub fn Span.reversed(self) -> Span {
  Span { origin: @origin, direction: -@direction, low: -@high, high: -@low }
}

// Returns the point that's this far from the span's low end.
pub fn Span.point_at(self, offset: F64) -> Point { @origin + @direction * (@low + offset) }

// The sides of a tight rectangle around the land.
pub data Axes { long: Span, short: Span }

pub fn axes(land: Outline) -> Axes {
  // A curve has no long edges of its own, but its simplified outline does.
  corners = land.corners()
  ring = corners + [corners[0]]
  directions = main_directions(ring) + main_directions(simplified(ring, land.area().sqrt() / 20.0))

  boxes = directions.map(direction => (span(corners, direction), span(corners, left_of(direction))))
  (a, b) = boxes.min_by(((a, b)) => a.length() * b.length()) else panic("an outline has edges")
  if a.length() >= b.length() { Axes { long: a, short: b } } else { Axes { long: b, short: a } }
}

fn main_directions(path: [Point]) -> List<Point> {
  segments = segments_along(path).filter(segment => segment.length() > 0.0)
  segments
    .sorted_by(segment => -segment.length())
    .first_items(4)
    .map(segment => segment.direction())
}

fn span(corners: [Point], direction: Point) -> Span {
  origin = corners[0]
  var low = 0.0, high = 0.0
  for corner in corners {
    low = min(low, direction.dot(corner - origin))
    high = max(high, direction.dot(corner - origin))
  }

  Span { origin, direction, low, high }
}

// A square in which to look for a circle's center, and the most clearance that any of it could
// have.
data Cell { center: Point, half_side: F64, best_clearance: F64 }

// Returns the center of a circle with this diameter that fits inside the land. The search may miss
// one that has less than 2% to spare.
pub fn find_circle(land: Outline, diameter: F64) -> Point? {
  claim if result is some(center) { land.clearance(center) >= diameter / 2.0 - land.tolerance }

  needed = diameter / 2.0 - land.tolerance
  Axes { long, short } = axes(land)
  if short.length() / 2.0 < needed { return none }

  middle = long.point_at(long.length() / 2.0) + short.direction * ((short.low + short.high) / 2.0)
  if land.clearance(middle) >= needed { return middle }

  // The most promising cell is quartered, until none is left that could hold the center.
  var cells = Heap<Cell>()
  cells.push(Cell { center: middle, half_side: long.length(), best_clearance: needed }, is_better)
  while cells.pop(is_better) is some(cell) {
    half_side = cell.half_side / 2.0
    reach = half_side * 2.0.sqrt()
    for (x, y) in [(-1.0, -1.0), (1.0, -1.0), (-1.0, 1.0), (1.0, 1.0)] {
      center = cell.center + Point { x, y } * half_side
      clearance = land.clearance(center)
      if clearance >= needed { return center }
      if clearance + reach < needed or reach <= max(diameter / 100.0, land.tolerance) { continue }

      // A circle that fits can slide until it touches a corner, or two edges that meet at 60
      // degrees or more. Its center is then within a diameter of a corner, so the long stretches
      // between corners needn't be searched.
      if land.edges.any(edge => distance(edge.segment.from, center) <= reach + 2.0 * diameter) {
        cells.push(Cell { center, half_side, best_clearance: clearance + reach }, is_better)
      }
    }
  }

  none
}

fn is_better(a: Cell, b: Cell) -> Bool { a.best_clearance > b.best_clearance }

// Whether a fence, which is the outline's first few edges, leaves a neck or a spike that's narrower
// than the width. That's a place where the outline comes close to a part of itself that's a long
// way around, which an ordinary corner doesn't.
pub fn is_pinched(land: Outline, fence_edges: Size, width: F64) -> Bool {
  corners = land.corners()
  ring = Course.new(corners + [corners[0]])

  // A fence that meets the outline at less than 30 degrees is still too close two widths later.
  fence_length = ring.starts[fence_edges]
  near_ends = [2.0 * width, fence_length - 2.0 * width].filter(at => 0.0 < at < fence_length)
  on_fence = ring.starts[..fence_edges + 1] + near_ends
  bends = ring.starts[1..fence_edges]
  gap = width - land.tolerance

  on_fence.any(position => faces_far_edge(ring, position, ring.segments.size, gap))
    or ring.starts.any(position => faces_far_edge(ring, position, fence_edges, gap))
    or bends.any(position => faces_far_corner(ring, position, gap))
}

// Whether the point at a position is less than the gap in front of one of the first few edges, but
// much farther from it around the ring.
fn faces_far_edge(ring: Course, position: F64, edge_count: Size, gap: F64) -> Bool {
  point = ring.point_at(position)
  for i, edge in ring.segments[..edge_count] {
    if edge.is_well_apart_from(Segment { from: point, to: point }, gap) { continue }

    along = edge.direction().dot(point - edge.from)
    ahead = edge.direction().cross(point - edge.from)
    is_facing = 0.0 <= along <= edge.length() and ahead > 0.0
    if is_facing and is_neck(ring, position, ring.starts[i] + along, ahead, gap) { return true }
  }

  false
}

// The same for a corner that juts into the land. A point that's past the ends of both its edges is
// in front of neither, however close it is.
fn faces_far_corner(ring: Course, position: F64, gap: F64) -> Bool {
  point = ring.point_at(position)
  for i, edge in ring.segments {
    away = point - edge.from
    if not is_neck(ring, position, ring.starts[i], away.length(), gap) { continue }

    arriving = ring.segments[(i - 1).floor_mod(ring.segments.size)].direction()
    is_past_both = arriving.dot(away) >= 0.0 and edge.direction().dot(away) <= 0.0
    is_inland = (arriving + edge.direction()).cross(away) > 0.0
    if is_past_both and is_inland { return true }
  }

  false
}

// Whether two positions are less than the gap apart across the land, but much farther around it.
fn is_neck(ring: Course, first: F64, second: F64, across: F64, gap: F64) -> Bool {
  around = (second - first).abs()
  across < gap and min(around, ring.length - around) > max(3.0 * across, gap)
}
