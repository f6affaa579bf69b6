import ./shapes { points }

test "positions are measured around the bends and past the ends" {
  course = Course.new(points([(0, 0), (10, 0), (10, 5)]))
  expect course.length == 15.0
  expect [-1.0, 4.0, 10.0, 12.0, 16.0].map(position => course.point_at(position))
    == points([(-1, 0), (4, 0), (10, 0), (10, 2), (10, 6)])
}

test "a bend is measured over a stretch" {
  course = Course.new(points([(0, 0), (10, 0), (10, 5)]))
  expect course.turn_at(10.0, 2.0) == 90.0 and course.turn_at(5.0, 2.0) == 0.0
  expect course.heading_at(10.0, 2.0) is some(heading) and heading.x == heading.y
}
