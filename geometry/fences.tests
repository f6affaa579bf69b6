import vectors { vec2 }
import ./shapes { points, rectangle, u_shape }

test "a line across both arms of a U makes two fences" {
  expect along_line(Outline.new(u_shape(), []), vec2(45.0, 40.0), vec2(1.0, 0.0))
    == [points([(0, 40), (30, 40)]), points([(60, 40), (90, 40)])]
}

test "a line that runs along an edge makes no fence there" {
  expect along_line(Outline.new(u_shape(), []), vec2(45.0, 20.0), vec2(1.0, 0.0))
    == [points([(0, 20), (30, 20)]), points([(60, 20), (90, 20)])]
}

test "a fence keeps the bends of its path" {
  land = Outline.new(rectangle(30, 20), [])
  expect along_path(land, points([(10, -5), (10, 0), (10, 10), (40, 10), (40, 50)]))
    == [points([(10, 0), (10, 10), (30, 10)])]
}

test "both sides of a fence keep their share of the road" {
  land = Outline.new(rectangle(30, 20), [0])
  sides = split(land, points([(10, 0), (10, 20)])) else panic("it's a good fence")
  expect sides.left.corners() == points([(10, 0), (10, 20), (0, 20), (0, 0)])
  expect sides.right.corners() == points([(10, 20), (10, 0), (30, 0), (30, 20)])
  expect sides.left.frontage() == 10.0 and sides.right.frontage() == 20.0
}

test "a fence can start and end on one edge" {
  land = Outline.new(rectangle(30, 20), [0])
  sides = split(land, points([(5, 0), (5, 8), (15, 8), (15, 0)])) else panic("it's a good fence")
  expect sides.left.area() == 520.0 and sides.right.area() == 80.0
}

test "a fence can end on its edge before the place where it started" {
  land = Outline.new(rectangle(30, 20), [0])
  sides = split(land, points([(15, 0), (15, 8), (5, 8), (5, 0)])) else panic("it's a good fence")
  expect sides.left.area() == 80.0 and sides.right.area() == 520.0
}

test "a fence that ends within rounding of a corner ends at that corner" {
  land = Outline.new(rectangle(30, 20), [0])
  sides = split(land, [vec2(1e-12, 0.0), vec2(30.0, 20.0 - 1e-12)]) else panic("it's a good fence")
  expect sides.left.corners() == points([(0, 0), (30, 20), (0, 20)])
  expect sides.right.corners() == points([(30, 20), (0, 0), (30, 0)])
}

test "a fence that doesn't run cleanly through the land is refused" {
  land = Outline.new(u_shape(), [])
  expect split(land, points([(30, 40), (60, 40)])) is none  // It's outside.
  expect split(land, points([(0, 40), (90, 40)])) is none  // It leaves and comes back.
  expect split(land, points([(10, 0), (20, 0)])) is none  // It lies on an edge.
  expect split(land, points([(10, 0), (10, 30)])) is none  // It stops short.
  expect split(land, points([(0, 50), (50, 0)])) is none  // It grazes a corner.
  expect split(land, points([(10, 0), (10, 9), (20, 9), (10, 0)])) is none  // It's a loop.
  expect split(land, points([(10, 0), (20, 9), (10, 9), (20, 0)])) is none  // It crosses itself.
}

test "a fence is refused if only its middle leaves the land" {
  land = Outline.new(u_shape(), [])
  expect split(land, points([(10, 0), (10, 15), (80, 15), (80, 0)])) is not none
  expect split(land, points([(10, 0), (10, 25), (80, 25), (80, 0)])) is none
}
