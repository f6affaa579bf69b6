// The outline of a piece of land, whose edges know what lies beyond them.
import ./plane { Point, Segment, distance }

// Identifies a piece within its block. It's the piece's position in `Block.pieces`.
pub type PieceId = distinct Int

pub type Border =
  | road(Size)      // Part of the shape's edge with this number, which faces a road.
  | outer(Size)     // Part of the shape's edge with this number, which doesn't.
  | fence(Segment)  // Part of this straight length of a cut, which runs the same way as the edge.
  | lane(PieceId)   // Part of a side of this lane. It counts as road.

pub data Edge { segment: Segment, border: Border }

// A polygon that doesn't touch itself. Its edges run counterclockwise, so the land is on their
// left.
pub data Outline {
  edges: List<Edge>,

  // Points that are closer than this count as one. It's far more than any rounding error.
  tolerance: F64,
}

pub type ShapeError = bad_corner(Size) | no_such_edge(Int) | no_area | edges_touch(Size, Size)

pub ShapeError is Shown {
  fn text(self) -> Text {
    match self {
      :bad_corner(i) => "corner {i} isn't a finite point within 1e50 of the origin"
      :no_such_edge(i) => "edge {i} is marked as a road, but the shape has no such edge"
      :no_area => "the shape encloses no area"
      :edges_touch(i, j) => "edges {i} and {j} cross or touch"
    }
  }
}

// Products of several coordinates have to stay within the range of a float.
const max_coordinate = 1e50

// The tolerance as a share of the largest coordinate. It's some thousands of rounding errors.
const relative_tolerance = 1e-12

// Edge i runs from corner i to the next. The corners may run either way around, and a corner that
// repeats the one before it is ignored.
pub fn Outline.new(corners: [Point], roads: [Int]) -> Outline fails ShapeError {
  claim if succeeds { result.is_drawn_from(corners, roads) }
  claim if succeeds { result.has_no_roads_but(roads) }
  claim if succeeds {
    every edge in result.edges { edge.border is not :lane(_) }
  }

  var extent = 1.0 / max_coordinate
  for i, corner in corners {
    invariant identical(extent, 1.0 / max_coordinate)
      or any far in corners { identical(extent, far.max_abs_component()) }

    if not (corner.is_finite() and corner.max_abs_component() <= max_coordinate) {
      fail :bad_corner(i)
    }

    extent = max(extent, corner.max_abs_component())
  }

  if roads.first_where(i => not 0 <= i < corners.size) is some(i) { fail :no_such_edge(i) }

  tolerance = extent * relative_tolerance
  prove tolerance <= 1e-61
    or any corner in corners { tolerance <= corner.max_abs_component() * 1e-12 }
  numbers = edges_with_length(corners, tolerance)
  if numbers.size < 3 { fail :no_area }

  road_numbers = Set.of(roads)
  var edges = List<Edge>()
  for i, number in numbers {
    invariant edges.size == i
    invariant every j, edge in edges { is_edge_number(edge, numbers[j], corners, roads) }
    invariant every j, edge in edges {
      identical(edge.segment.to, corners[numbers[if j + 1 < numbers.size { j + 1 } else { 0 }]])
    }

    edges.push(Edge {
      segment: Segment { from: corners[number], to: corners[numbers[(i + 1) % numbers.size]] },
      border: if road_numbers.has(number) { :road(number) } else { :outer(number) },
    })
  }

  prove joins(edges, corners, distinct_corners(corners, tolerance), roads)
  prove identical(reversed_path(edges).reversed().map(edge => edge.reversed()), edges)
  outline = Outline { edges, tolerance }
  prove outline.is_closed()
  if outline.find_clash() is some((i, j)) { fail :edges_touch(numbers[i], numbers[j]) }
  if outline.area() > 0.0 { outline } else { Outline { edges: reversed_path(edges), tolerance } }
}

// Whether this is the shape that the caller gave, with a road on just the edges that they marked.
pub spec fn Outline.is_drawn_from(self, corners: [Point], roads: [Int]) -> Bool {
  kept = distinct_corners(corners, @tolerance)
  @is_closed()
    and (@tolerance <= 1e-61
      or any corner in corners { @tolerance <= corner.max_abs_component() * 1e-12 })
    and (joins(@edges, corners, kept, roads)
      or joins(@edges.reversed().map(edge => edge.reversed()), corners, kept, roads))
}

spec fn distinct_corners(corners: [Point], tolerance: F64) -> [Int] {
  range_list(0, corners.size)
    .filter(i => distance(corners[i], corners[(i + 1) % corners.size]) > tolerance)
}

// Whether an edge starts at each of the kept corners, in order.
spec fn joins(edges: [Edge], corners: [Point], kept: [Int], roads: [Int]) -> Bool {
  edges.size == kept.size
    and every i, edge in edges { is_edge_number(edge, kept[i], corners, roads) }
}

spec fn is_edge_number(edge: Edge, number: Int, corners: [Point], roads: [Int]) -> Bool {
  corners.get(number) is some(corner)
    and identical(edge.segment.from, corner)
    and match edge.border {
      :road(named) => named == number and roads.has(number)
      :outer(named) => named == number and not roads.has(number)
      :fence(_) | :lane(_) => false
    }
}

pub spec fn Outline.has_no_roads_but(self, roads: [Int]) -> Bool {
  every edge in @edges {
    if edge.border is :road(number) { roads.has(number) }
  }
}

// Whether each edge starts exactly where the one before it ends, all the way around.
pub spec fn Outline.is_closed(self) -> Bool {
  @edges.size > 0 and leads(@edges, @edges[0].segment.from, @edges[0].segment.from)
}

// Whether the edges are an unbroken path from one point to another.
pub spec fn leads(edges: [Edge], from: Point, to: Point) -> Bool {
  edges.size > 0
    and identical(edges[0].segment.from, from)
    and identical(edges[edges.size - 1].segment.to, to)
    and every i in 1..edges.size { identical(edges[i - 1].segment.to, edges[i].segment.from) }
}

fn edges_with_length(corners: [Point], tolerance: F64) -> List<Size> {
  claim result.map(number => Int(number)) == distinct_corners(corners, tolerance)

  var numbers = List<Size>()
  for i, corner in corners {
    if distance(corner, corners[(i + 1) % corners.size]) > tolerance { numbers.push(i) }
  }

  numbers
}

// Returns two edges that clash. Each is only compared with those that overlap it in x.
fn Outline.find_clash(self) -> (Size, Size)? {
  starts = @edges.map(edge => min(edge.segment.from.x, edge.segment.to.x))
  order = List.filled_by(@edges.size, i => Size(i)).sorted_by(i => starts[i])
  for rank, i in order {
    end = max(@edges[i].segment.from.x, @edges[i].segment.to.x) + @tolerance
    for j in order[rank + 1..] {
      if starts[j] > end { break }
      if @edges_clash(i, j) { return (min(i, j), max(i, j)) }
    }
  }

  none
}

// Whether two different edges meet anywhere but at a corner between them.
internal fn Outline.edges_clash(self, i: Size, j: Size) -> Bool {
  (first, second) = (@edges[i].segment, @edges[j].segment)
  if (i + 1) % @edges.size == j { return first.folds_with(second, @tolerance) }
  if (j + 1) % @edges.size == i { return second.folds_with(first, @tolerance) }
  first.touches(second, @tolerance)
}

pub fn Edge.is_road(self) -> Bool { @border is :road(_) | :lane(_) }

// Returns the edge as it's seen from its other side.
pub fn Edge.reversed(self) -> Edge {
  Edge {
    segment: @segment.reversed(),
    border: if @border is :fence(whole) { :fence(whole.reversed()) } else { @border },
  }
}

pub fn reversed_path(edges: [Edge]) -> List<Edge> { edges.reversed().map(edge => edge.reversed()) }

pub fn length_of(edges: [Edge]) -> F64 {
  var length = 0.0
  for edge in edges { length += edge.segment.length() }
  length
}

// Counts every road and lane, whether or not they join up.
pub fn road_length(land: Outline) -> F64 { length_of(land.edges.filter(edge => edge.is_road())) }

// Whether the corner at an edge's end juts sharply into the land.
pub fn juts_after(land: Outline, edge: Size) -> Bool {
  next = land.edges[(edge + 1) % land.edges.size]
  land.edges[edge].segment.direction().cross(next.segment.direction()) < -0.7
}

// Returns the area on the left of a path, once a straight line has closed it.
pub fn area_of(edges: [Edge]) -> F64 {
  // Measuring from a corner keeps the precision of a small shape that's far from the origin.
  origin = edges[0].segment.from
  var doubled = 0.0
  for edge in edges { doubled += edge.segment.side_of(origin) }
  doubled / 2.0
}

pub fn Outline.corners(self) -> List<Point> { @edges.map(edge => edge.segment.from) }

// Is negative if the edges run clockwise.
pub fn Outline.area(self) -> F64 { area_of(@edges) }

// Returns the distance from a point to the outline, which is negative if the point is outside.
pub fn Outline.clearance(self, point: Point) -> F64 {
  var nearest = F64.infinity(), is_inside = false
  for edge in @edges {
    nearest = min(nearest, edge.segment.distance_to(point))
    crossing = edge.segment.crossing_with_line(point, Point { x: 1.0, y: 0.0 }) else continue
    if crossing.x > point.x { is_inside = not is_inside }
  }

  if is_inside { nearest } else { -nearest }
}

// Returns each unbroken stretch of edges that face a road or a lane.
pub fn Outline.road_stretches(self) -> List<List<Edge>> {
  claim every stretch in result {
    every edge in stretch { edge.border is :road(_) | :lane(_) }
  }

  // A stretch skips no edge and counts none twice, though it may run past the end of the list.
  claim every stretch in result {
    is_run_of(stretch, @edges + @edges) and stretch.size <= @edges.size
  }

  // Starting at an edge with no road keeps a stretch from being broken where the list ends.
  start = @edges.find_where(edge => not edge.is_road()) else 0
  around = @edges[start..] + @edges[..start]
  proof splitting_makes_runs(around, @edges + @edges, start, edge => not edge.is_road())
  around
    .split_where(edge => not edge.is_road())
    .filter(run => not run.is_empty())
    .map(run => copy run)
}

// Whether some edges come one after another in a list.
spec fn is_run_of(run: [Edge], edges: [Edge]) -> Bool {
  any start in 0..=edges.size - run.size { identical(run, edges[start..start + run.size]) }
}

// Returns the length of the longest unbroken stretch of road.
pub fn Outline.frontage(self) -> F64 {
  claim result == 0.0 or any stretch in @road_stretches() { identical(result, length_of(stretch)) }
  claim every stretch in @road_stretches() { not length_of(stretch) > result }

  var longest = 0.0
  for stretch in @road_stretches() {
    length = length_of(stretch)
    if length > longest { longest = length }
  }

  longest
}

proof fn splitting_makes_runs(run: [Edge], edges: [Edge], start: Int, is_break: fn(Edge) -> Bool) {
  require 0 <= start <= edges.size - run.size, identical(run, edges[start..start + run.size])
  claim every part in run.split_where(is_break) { is_run_of(part, edges) }
  decreases run.size

  if run.find_where(is_break) is some(end) {
    splitting_makes_runs(run[end + 1..], edges, start + end + 1, is_break)
  }
}
