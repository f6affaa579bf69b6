import ./shapes { points }

test "positions are measured around the bends and past the ends" {
  course = Course.new(points([(0, 0), (10, 0), (10, 5)]))
  expect course.length == 15.0
  expect [-1.0, 4.0, 10.0, 12.0, 16.0].map(position => course.point_at(position))
    == points([(-1, 0), (4, 0), (10, 0), (10, 2), (10, 6)])
}
