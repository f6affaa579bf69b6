import ../geometry/plane { segments_along }
import ../geometry/shapes { points }

// The roads are the south and east sides of a square of 100.
fn beyond(from: (Int, Int), to: (Int, Int)) -> F64 {
  roads = segments_along(points([(0, 0), (100, 0), (100, 100)]))
  length_beyond_rows(segments_along(points([from, to]))[0], roads, 10.0)
}

test "each row that a line crosses takes its share" {
  expect beyond((50, 0), (50, 100)).is_near(90.0, 1e-9)
  expect beyond((40, 0), (100, 80)).is_near(100.0 - 10.0 / 0.8 - 10.0 / 0.6, 1e-9)
}

test "land that's in two rows is only taken once" { expect beyond((95, 0), (95, 100)) == 0.0 }

test "a row is only in front of its road" {
  expect beyond((-5, 0), (-5, 100)) == 100.0 and beyond((0, -5), (100, -5)) == 100.0
}
