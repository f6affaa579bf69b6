// Points and line segments. "Left" and "counterclockwise" are as seen with y pointing up.
import vectors { Vec2 }

pub type Point = Vec2<F64>

pub data Segment { from: Point, to: Point }

pub fn distance(a: Point, b: Point) -> F64 { (b - a).length() }

// Turns a direction by a right angle, to the left.
pub fn left_of(direction: Point) -> Point { Point { x: -direction.y, y: direction.x } }

// Returns how far b is turned to the left of a, in degrees.
pub fn angle_between(a: Point, b: Point) -> F64 { a.cross(b).atan2(a.dot(b)).to_degrees() }

// Returns the segments that join each point to the next.
pub fn segments_along(path: [Point]) -> List<Segment> {
  List.filled_by(max(path.size - 1, 0), i => Segment { from: path[i], to: path[i + 1] })
}

pub fn Segment.length(self) -> F64 { distance(@from, @to) }

pub fn Segment.reversed(self) -> Segment { Segment { from: @to, to: @from } }

pub fn Segment.middle(self) -> Point { @from.mix(@to, 0.5) }

// Returns the direction as a vector of length 1.
pub fn Segment.direction(self) -> Point { (@to - @from) / @length() }

// Is positive for a point to the left of the segment's line, and negative for one to its right.
pub fn Segment.side_of(self, point: Point) -> F64 { (@to - @from).cross(point - @from) }

// Returns how far a point is along the segment from its start, as x, and to its left, as y.
pub fn Segment.coordinates_of(self, point: Point) -> Point {
  direction = @direction()
  Point { x: direction.dot(point - @from), y: direction.cross(point - @from) }
}

pub fn Segment.nearest_to(self, point: Point) -> Point {
  span = @to - @from
  along = span.dot(point - @from)
  if along <= 0.0 { return @from }
  if along >= span.length_squared() { return @to }
  @from + span * along / span.length_squared()
}

pub fn Segment.distance_to(self, point: Point) -> F64 { distance(point, @nearest_to(point)) }

// Returns the point where the segment crosses an endless line.
pub fn Segment.crossing_with_line(self, through: Point, direction: Point) -> Point? {
  (first, second) = (direction.cross(@from - through), direction.cross(@to - through))
  if (first > 0.0) == (second > 0.0) { return none }

  // Multiplying before dividing keeps round numbers exact.
  @from + (@to - @from) * first / (first - second)
}

// Whether the segments cross, or come within the tolerance of each other.
pub fn Segment.touches(self, other: Segment, tolerance: F64) -> Bool {
  if @is_well_apart_from(other, tolerance) { return false }

  (@separates_ends_of(other, tolerance) and other.separates_ends_of(self, tolerance))
    or @distance_to(other.from) <= tolerance
    or @distance_to(other.to) <= tolerance
    or other.distance_to(@from) <= tolerance
    or other.distance_to(@to) <= tolerance
}

// Whether a segment that starts at this one's end runs back over it.
pub fn Segment.folds_with(self, next: Segment, tolerance: F64) -> Bool {
  @distance_to(next.to) <= tolerance or next.distance_to(@from) <= tolerance
}

// A quick test, which only compares bounding boxes.
pub fn Segment.is_well_apart_from(self, other: Segment, gap: F64) -> Bool {
  before = other.from.min(other.to) - @from.max(@to)
  after = @from.min(@to) - other.from.max(other.to)
  before.x > gap or before.y > gap or after.x > gap or after.y > gap
}

// The margin keeps rounding from making two segments on one line seem to cross.
fn Segment.separates_ends_of(self, other: Segment, tolerance: F64) -> Bool {
  margin = tolerance * @length() / 16.0
  (first, second) = (@side_of(other.from), @side_of(other.to))
  min(first, second) < -margin and max(first, second) > margin
}

// Leaves out points of a path that change its course by less than the tolerance
// (Douglas-Peucker). The ends are always kept.
pub fn simplified(path: [Point], tolerance: F64) -> List<Point> {
  require path.size >= 2

  var kept: List<Point> = [path[0]], start = 0, ends: List<Int> = [path.size - 1]
  while ends.last() is some(end) {
    shortcut = Segment { from: path[start], to: path[end] }
    if path[start + 1..end].any(point => shortcut.distance_to(point) > tolerance) {
      // A long stretch is split somewhere near its middle, or a zigzag would take quadratic time.
      margin = if end - start > 64 { (end - start) / 4 } else { 0 }
      first = start + 1 + margin
      farthest = path[first..end - margin].find_max_by(point => shortcut.distance_to(point))
      ends.push(first + (farthest else panic("a point was skipped")))
    } else {
      kept.push(path[end])
      start = end
      _ = ends.pop()
    }
  }

  kept
}
