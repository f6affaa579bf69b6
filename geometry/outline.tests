import vectors { vec2 }
import ./shapes { points, rectangle }

test "a clockwise shape is turned around, and keeps its roads" {
  outline = Outline.new(points([(0, 0), (0, 20), (30, 20), (30, 0)]), [1])
  expect outline.area() == 600.0
  expect outline.edges.filter(edge => edge.is_road())
    == [Edge { segment: Segment { from: vec2(30.0, 20.0), to: vec2(0.0, 20.0) }, border: :road(1) }]
}

test "repeated corners are ignored, and the edges keep their numbers" {
  outline = Outline.new(points([(0, 0), (30, 0), (30, 0), (30, 20), (0, 0)]), [2])
  expect outline.edges.map(edge => edge.border) == [:outer(0), :road(2), :outer(3)]
}

test "frontage is the longest unbroken stretch of road" {
  expect Outline.new(rectangle(30, 20), []).frontage() == 0.0
  expect Outline.new(rectangle(30, 20), [1, 3]).frontage() == 20.0
  expect Outline.new(rectangle(30, 20), [3, 0]).frontage() == 50.0
  expect Outline.new(rectangle(30, 20), [0, 1, 2, 3]).frontage() == 100.0
}

test "a small shape far from the origin has the right area" {
  expect Outline.new(rectangle(3, 2).map(corner => corner + 1e9), []).area() == 6.0
}

test "a shape that isn't a simple polygon is refused" {
  expect Outline.new([], []) fails :no_area
  expect Outline.new(points([(0, 0), (5, 5), (5, 5)]), []) fails :no_area
  expect Outline.new(points([(0, 0), (5, 0), (9, 0)]), []) fails :edges_touch(0, 2)
  expect Outline.new(points([(0, 0), (9, 9), (9, 0), (0, 9)]), []) fails :edges_touch(0, 2)
  expect Outline.new(points([(0, 0), (8, 0), (8, 8), (4, 0), (0, 8)]), []) fails :edges_touch(0, 3)
}

type Coordinate = Int where 0 <= it <= 5
type Scribble = List<(Coordinate, Coordinate)> where it.size <= 7

// These are exact for small whole numbers.
fn is_between(point: Point, a: Point, b: Point) -> Bool {
  (a - point).cross(b - point) == 0.0 and (a - point).dot(b - point) <= 0.0
}

fn separates(a: Point, b: Point, c: Point, d: Point) -> Bool {
  (b - a).cross(c - a) * (b - a).cross(d - a) < 0.0
}

fn is_simple(corners: [Point]) -> Bool {
  for i, a in corners {
    next = (i + 1) % corners.size
    for j, c in corners {
      (b, d) = (corners[next], corners[(j + 1) % corners.size])
      if j != i and j != next and is_between(c, a, b) { return false }
      if separates(a, b, c, d) and separates(c, d, a, b) { return false }
    }
  }

  corners.size >= 3
}

// The proof that pieces don't overlap takes this for granted.
test "a shape is accepted exactly when it's a simple polygon" (scribble: Scribble) {
  corners = scribble.map(((x, y)) => vec2(F64(x), F64(y)))
  var kept = copy corners
  kept.dedup()
  if kept.first() == kept.last() { _ = kept.pop() }

  if is_simple(kept) {
    expect Outline.new(corners, []).area() > 0.0
  } else {
    expect Outline.new(corners, []) fails :no_area | :edges_touch(_, _)
  }
}

test "edges count as touching if they're within the tolerance, and not beyond it" {
  (gap, is_refused) = each((5e-11, true), (2e-10, false))
  corners = points([(0, 0), (100, 0)]) + [vec2(gap, 50.0)] + points([(100, 100), (0, 100)])
  if is_refused {
    expect Outline.new(corners, []) fails :edges_touch(1, 4)
  } else {
    expect Outline.new(corners, []) succeeds
  }
}

test "bad numbers are refused" {
  bad = vec2(0.0, each(F64.nan(), F64.infinity(), -1e51))
  expect Outline.new(rectangle(3, 2) + [bad], []) fails :bad_corner(4)
  expect Outline.new(rectangle(3, 2), [0, 4]) fails :no_such_edge(4)
  expect Outline.new(rectangle(3, 2), [-1]) fails :no_such_edge(-1)
}
