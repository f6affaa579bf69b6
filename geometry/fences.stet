// A fence is a path that runs through a piece of land, from one point of its outline to another.
import ./borders { borders_pass_on, is_part_of, keeps_borders }
import ./cover { Hairline, cover_passes_on, covers, has_corner, is_corner, winding }
import ./outline { Edge, Outline, leads, reversed_path }
import ./plane { Point, Segment, distance, segments_along }

pub type Fence = List<Point>

// The land on each side of a fence. In both outlines, the fence's edges come first.
pub data Sides { left: Outline, right: Outline }

// A place where a path meets an outline, at some distance along one of the path's segments.
data Meeting { segment: Size, along: F64, point: Point }

// Returns the parts of a path that cross the land, in the path's order.
pub fn along_path(land: Outline, path: [Point]) -> List<Fence> {
  sections(land, path).filter(section => is_inside(section, land))
}

// Returns the parts of an endless line that cross the land. The direction has a length of 1.
pub fn along_line(land: Outline, through: Point, direction: Point) -> List<Fence> {
  along_path(land, line_past(land, through, direction))
}

// Returns just the part of that line that's nearest to the point that it runs through.
pub fn nearest_along_line(land: Outline, through: Point, direction: Point) -> Fence? {
  var parts = sections(land, line_past(land, through, direction))
  parts.sort_by(part => Segment { from: part[0], to: part[1] }.distance_to(through))
  try parts.first_where(part => is_inside(part, land))
}

fn line_past(land: Outline, through: Point, direction: Point) -> List<Point> {
  var reach = 0.0
  for edge in land.edges {
    reach = max(reach, 2.0 * distance(through, edge.segment.from))
  }

  [through - direction * reach, through + direction * reach]
}

// Returns the parts of a path between the places where it meets the outline.
fn sections(land: Outline, path: [Point]) -> List<List<Point>> {
  meetings = meetings_with(land, path)
  List.filled_by(max(meetings.size - 1, 0), i => {
    (start, end) = (meetings[i], meetings[i + 1])
    bends = path[start.segment + 1..end.segment + 1].filter(
      bend => min(distance(bend, start.point), distance(bend, end.point)) > land.tolerance
    )

    [start.point] + bends + [end.point]
  })
}

fn is_inside(section: [Point], land: Outline) -> Bool {
  land.clearance(section[0].mix(section[1], 0.5)) > land.tolerance
}

fn meetings_with(land: Outline, path: [Point]) -> List<Meeting> {
  var meetings = List<Meeting>()
  for i, segment in segments_along(path) {
    for edge in land.edges {
      if segment.is_well_apart_from(edge.segment, land.tolerance) { continue }
      point = meeting_point(segment, edge.segment, land.tolerance) else continue
      meetings.push(Meeting { segment: i, along: distance(segment.from, point), point })
    }
  }

  meetings.sort_by(meeting => (meeting.segment, meeting.along))
  meetings
}

// A meeting at the edge's last point is left for the next edge to report.
fn meeting_point(segment: Segment, edge: Segment, tolerance: F64) -> Point? {
  if segment.distance_to(edge.from) <= tolerance { return edge.from }
  if segment.distance_to(edge.to) <= tolerance { return none }

  point = try edge.crossing_with_line(segment.from, segment.direction())
  if segment.distance_to(point) <= tolerance { point } else { none }
}

// Splits the land in two. Returns none unless the fence starts and ends on the outline, and runs
// inside it without touching it or itself.
pub fn split(land: Outline, fence: [Point]) -> Sides? {
  require fence.size >= 2
  claim if result is some(sides) { covers([sides.left, sides.right], land) }
  claim if result is some(sides) {
    keeps_borders(sides.left, land, 2) and keeps_borders(sides.right, land, 2)
  }

  // Covering the land only rules out an overlap if neither side crosses itself or is inside out.
  claim if result is some(sides) {
    is_clear_of_fence(sides.left, fence.size - 1) and is_clear_of_fence(sides.right, fence.size - 1)
  }

  var around = copy land
  start = try add_corner(edit around, fence[0])
  spec with_start = around
  around = starting_at(around, start)
  spec turned = around
  end = try add_corner(edit around, fence[fence.size - 1])
  if end == 0 { return none }

  (first, last) = (around.edges[0].segment.from, around.edges[end].segment.from)
  new_edges = edges_along([first] + fence[1..fence.size - 1] + [last])
  sides = sides_of(around, end, new_edges)

  // Each of the four steps covers what the one before it made.
  prove covers([sides.left, sides.right], land) by {
    cover_passes_on([turned], with_start, land)
    cover_passes_on([around], turned, land)
    cover_passes_on([sides.left, sides.right], around, land)
  }

  // Only the two steps that add a corner trim an edge.
  prove keeps_borders(sides.left, land, 2) and keeps_borders(sides.right, land, 2) by {
    borders_pass_on(turned, with_start, land, 0, 1)
    borders_pass_on(around, turned, land, 1, 1)
    borders_pass_on(sides.left, around, land, 0, 2)
    borders_pass_on(sides.right, around, land, 0, 2)
  }

  if is_polygon(sides.left, new_edges.size) and is_polygon(sides.right, new_edges.size) {
    sides
  } else {
    none
  }
}

fn starting_at(land: Outline, corner: Size) -> Outline {
  claim covers([result], land) and keeps_borders(result, land, 0)

  Outline { edges: land.edges[corner..] + land.edges[..corner], tolerance: land.tolerance }
}

fn edges_along(fence: [Point]) -> List<Edge> {
  claim if fence.size >= 2 { leads(result, fence[0], fence[fence.size - 1]) }
  claim is_new_fence(result)

  segments_along(fence).map(segment => Edge { segment, border: :fence(segment) })
}

// The fence runs from the land's first corner to the one at `end`.
fn sides_of(land: Outline, end: Size, fence: [Edge]) -> Sides {
  proved require 0 < end < land.edges.size, is_new_fence(fence)
  proved require leads(fence, land.edges[0].segment.from, land.edges[end].segment.from)

  // A point that's in the land once is in one side and not the other, and any other is in neither.
  claim every point: Point {
    winding(result.left.edges, point) + winding(result.right.edges, point)
      == winding(land.edges, point)
  }

  claim covers([result.left, result.right], land)
  claim keeps_borders(result.left, land, 0) and keeps_borders(result.right, land, 0)

  prove is_new_fence(reversed_path(fence))
  prove leads(reversed_path(fence), land.edges[end].segment.from, land.edges[0].segment.from)
  prove every point: Point {
    winding(reversed_path(fence), point) == -winding(fence, point)
  } by {
    going_back_cancels(fence, point)
  }

  Sides {
    left: Outline { ..land, edges: fence + land.edges[end..] },
    right: Outline { ..land, edges: reversed_path(fence) + land.edges[..end] },
  }
}

// Makes sure that there's a corner at the point, and returns its position. Returns none if the
// point isn't on any edge.
fn add_corner(edit land: Outline, point: Point) -> Size? {
  claim covers([land], old land) and keeps_borders(land, old land, 1)

  nearby = land.edges.find_where(edge => distance(edge.segment.from, point) <= land.tolerance)
  if nearby is some(at) { return at }

  at = try land.edges.find_where(edge => edge.segment.distance_to(point) <= land.tolerance)
  Edge { segment, border } = land.edges[at]
  land.edges[at] = Edge { segment: Segment { from: segment.from, to: point }, border }
  land.edges.insert(at + 1, Edge { segment: Segment { from: point, to: segment.to }, border })

  prove is_part_of(land.edges[at].segment, segment, land.tolerance, 1)
  prove is_part_of(land.edges[at + 1].segment, segment, land.tolerance, 1)
  prove every corner: Point {
    if has_corner(old land, corner) { has_corner(land, corner) }
  }

  prove is_corner(segment.from, [land])
    and is_corner(point, [land])
    and is_corner(segment.to, [land])

  // This is the only place where land is gained or lost.
  spec hairline = Hairline { base: segment, tip: point }
  prove every other: Point {
    winding(land.edges, other) == winding((old land).edges, other)
      or hairline.has(other, land.tolerance)
  }

  at + 1
}

// Whether an outline that starts with some new edges is still a polygon that doesn't touch itself.
// A fence that runs outside the land leaves one of its sides clockwise.
fn is_polygon(side: Outline, new_count: Size) -> Bool {
  claim if result { is_clear_of_fence(side, new_count) }

  for i in 0..new_count {
    for j in i + 1..side.edges.size {
      if side.edges_clash(i, j) { return false }
    }
  }

  side.area() > 0.0
}

// Whether an outline runs counterclockwise, and no edge of its fence crosses or touches another.
spec fn is_clear_of_fence(side: Outline, fence_edges: Int) -> Bool {
  side.area() > 0.0 and every later in 0..side.edges.size {
    every earlier in 0..min(later, fence_edges) { not side.edges_clash(earlier, later) }
  }
}

// Whether each edge is marked as a whole length of fence.
spec fn is_new_fence(edges: [Edge]) -> Bool {
  every edge in edges {
    edge.border is :fence(whole) and identical(whole, edge.segment)
  }
}

proof fn going_back_cancels(edges: [Edge], point: Point) {
  claim winding(edges.reversed().map(edge => edge.reversed()), point) == -winding(edges, point)
}
