// A path whose points are found by their distance along it, which is called a position.
import ./plane { Point, Segment, angle_between, segments_along, simplified }

pub type Course {
  pub readonly segments: List<Segment>,

  // Where each segment starts.
  pub readonly starts: List<F64>,
  pub readonly length: F64,
}

pub fn Course.new(path: [Point]) -> Course {
  require path.size >= 2

  segments = segments_along(path)
  var starts = List<F64>(), length = 0.0
  for segment in segments {
    starts.push(length)
    length += segment.length()
  }

  Course { segments, starts, length }
}

// Beyond either end, the course carries straight on.
pub fn Course.point_at(self, position: F64) -> Point {
  i = @starts[1..].partition_point(start => start <= position)
  @segments[i].from + @segments[i].direction() * (position - @starts[i])
}

// Returns the way that the course runs over a stretch around a position, which evens out its bends.
pub fn Course.heading_at(self, position: F64, reach: F64) -> Point? {
  (@point_at(min(position + reach, @length)) - @point_at(max(position - reach, 0.0))).normalize()
}

// Returns how far the course turns to the left over a stretch around a position, in degrees.
pub fn Course.turn_at(self, position: F64, reach: F64) -> F64 {
  before = @point_at(position) - @point_at(position - reach)
  after = @point_at(position + reach) - @point_at(position)
  angle_between(before, after)
}

pub fn Course.simplified(self, tolerance: F64) -> Course {
  path = [@segments[0].from] + @segments.map(segment => segment.to)
  Course.new(simplified(path, tolerance))
}
