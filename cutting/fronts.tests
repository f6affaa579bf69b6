import ../geometry/shapes { oval, points, rectangle, u_shape }
import ../tests/samples { houses }

fn lengths(corners: [Point], roads: [Int]) -> List<F64> {
  main_fronts(Outline.new(corners, roads), houses).map(front => front.length.round())
}

test "a street corner ends a front, and a point along a straight road doesn't" {
  expect lengths(rectangle(90, 40), [0, 1, 2]) == [90.0, 90.0, 40.0]
  expect lengths(u_shape(), [3, 4, 5]) == [40.0, 40.0, 30.0]
  expect lengths(points([(30, 0), (90, 0), (90, 40), (0, 40), (0, 0)]), [0, 1, 2, 3, 4])
    == [90.0, 90.0, 40.0, 40.0]
}

test "a front follows a curve, but only about halfway around a ring" {
  expect lengths(oval(200, 200, 36), List.filled_by(18, i => i)) == [314.0]
  expect lengths(oval(200, 200, 35), List.filled_by(35, i => i)) == [323.0, 305.0]
}

test "a fence from the road stops at the first edge that it meets" {
  land = Outline.new(u_shape(), [1])
  expect fence_from(land, main_fronts(land, houses)[0], 40.0, houses)
    == points([(90, 40), (60, 40)])
}

test "a ring road that's tiny beside a lot has no front" {
  land = Outline.new(rectangle(1, 1), [0, 1, 2, 3])
  expect main_fronts(land, Rules { ..houses, target_area: 1e6, max_area: 1e6 }).is_empty()
}
