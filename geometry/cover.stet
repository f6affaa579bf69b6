// What claims mean when they say that some parts cover a piece of land. None of this runs.
import ./outline { Edge, Outline }
import ./plane { Point, Segment }

// Together, the parts go around each point just as often as the whole does, up to rounding. So if
// they're simple polygons, a point of the land is in one of them, and any other point is in none.
pub spec fn covers(parts: [Outline], whole: Outline) -> Bool {
  every part in parts { identical(part.tolerance, whole.tolerance) }
    and if whole.is_closed() {
      every part in parts { part.is_closed() }
    }
    and every corner: Point {
      if has_corner(whole, corner) { is_corner(corner, parts) }
    }
    and every point: Point {
      layers(parts, point) == winding(whole.edges, point)
        or is_in_hairline(point, parts, whole.tolerance)
    }
}

// How many of the parts a point is in.
pub spec fn layers(parts: [Outline], point: Point) -> Int {
  parts.sum(part => winding(part.edges, point))
}

// How many times some edges go counterclockwise around a point. For an outline, that's 1 inside it
// and 0 outside.
pub spec fn winding(edges: [Edge], point: Point) -> Int {
  edges.sum(edge => passes(edge.segment.from, edge.segment.to, point))
}

// Is 1 if the way from a to b passes upward on the point's right, -1 if it passes downward there,
// and otherwise 0.
pub spec fn passes(a: Point, b: Point, point: Point) -> Int {
  Int(rises_past(a, b, point)) - Int(rises_past(b, a, point))
}

spec fn rises_past(a: Point, b: Point, point: Point) -> Bool {
  opaque
  a.y <= point.y < b.y and (b.x - a.x) * (point.y - a.y) > (b.y - a.y) * (point.x - a.x)
}

// Rounding can put the end of a fence just beside the edge that it meets, which bends that edge.
// This is the triangle between the straight edge and the bent one.
pub data Hairline { base: Segment, tip: Point }

pub spec fn Hairline.has(self, point: Point, tolerance: F64) -> Bool {
  @base.distance_to(@tip) <= tolerance
    and passes(@base.from, @tip, point) + passes(@tip, @base.to, point)
      != passes(@base.from, @base.to, point)
}

// Only a hairline between three of the parts' own corners counts, since every point is in some
// thin triangle.
pub spec fn is_in_hairline(point: Point, parts: [Outline], tolerance: F64) -> Bool {
  any hairline: Hairline {
    hairline.has(point, tolerance)
      and is_corner(hairline.base.from, parts)
      and is_corner(hairline.tip, parts)
      and is_corner(hairline.base.to, parts)
  }
}

pub spec fn is_corner(point: Point, parts: [Outline]) -> Bool {
  any part in parts { has_corner(part, point) }
}

pub spec fn has_corner(land: Outline, point: Point) -> Bool {
  any edge in land.edges {
    identical(edge.segment.from, point) or identical(edge.segment.to, point)
  }
}

// The whole is still covered after one of its parts gives way to smaller ones that cover that part.
pub proof fn cutting_keeps_cover(
  whole: Outline,
  before: [Outline],
  after: [Outline],
  cut: Outline,
  smaller: [Outline],
) {
  require covers(before, whole), covers(smaller, cut), any part in before { identical(part, cut) }
  require every part in after {
    any source in before + smaller { identical(part, source) }
  }

  require every corner: Point {
    if is_corner(corner, smaller) or (is_corner(corner, before) and not has_corner(cut, corner)) {
      is_corner(corner, after)
    }
  }

  require every point: Point {
    layers(after, point)
      == layers(before, point) - winding(cut.edges, point) + layers(smaller, point)
  }

  claim covers(after, whole)
}

pub proof fn cover_passes_on(parts: [Outline], middle: Outline, whole: Outline) {
  require covers(parts, middle), covers([middle], whole)
  claim covers(parts, whole)
}

// The cover doesn't depend on what the edges' borders are.
pub proof fn borders_dont_change_cover(before: [Outline], after: [Outline], whole: Outline) {
  require covers(before, whole), after.size == before.size
  require every i in 0..before.size { has_same_segments(after[i], before[i]) }
  claim covers(after, whole)

  prove every point: Point { layers(after, point) == layers(before, point) }

  prove every corner: Point {
    if is_corner(corner, before) { is_corner(corner, after) }
  }
}

pub spec fn has_same_segments(a: Outline, b: Outline) -> Bool {
  identical(a.tolerance, b.tolerance)
    and a.edges.size == b.edges.size
    and every i in 0..a.edges.size { identical(a.edges[i].segment, b.edges[i].segment) }
}
