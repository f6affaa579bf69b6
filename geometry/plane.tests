import vectors { vec2 }

fn segment(x1: F64, y1: F64, x2: F64, y2: F64) -> Segment {
  Segment { from: vec2(x1, y1), to: vec2(x2, y2) }
}

test "the distance to a segment is to its nearest point" {
  base = segment(0.0, 0.0, 10.0, 0.0)
  expect base.distance_to(vec2(4.0, -2.0)) == 2.0
  expect base.distance_to(vec2(-3.0, 4.0)) == 5.0
  expect base.distance_to(vec2(13.0, 4.0)) == 5.0
}

test "segments touch if they cross, meet or nearly meet" {
  base = segment(0.0, 0.0, 10.0, 0.0)
  expect base.touches(segment(5.0, -1.0, 6.0, 1.0), 0.01)
  expect base.touches(segment(5.0, 0.005, 5.0, 1.0), 0.01)
  expect base.touches(segment(8.0, 0.0, 12.0, 0.0), 0.01)
  expect not base.touches(segment(5.0, 0.02, 5.0, 1.0), 0.01)
  expect not base.touches(segment(9.0, 2.0, 12.0, -1.0), 0.01)
}

test "a path folds if it turns right back" {
  base = segment(0.0, 0.0, 10.0, 0.0)
  expect base.folds_with(segment(10.0, 0.0, each(5.0, -5.0), 0.0), 0.01)
  expect not base.folds_with(segment(10.0, 0.0, each(5.0, 15.0), 1.0), 0.01)
}

test "simplifying a path keeps its corners and drops its wobbles" {
  path = [vec2(0.0, 0.0), vec2(5.0, 0.2), vec2(10.0, 0.0), vec2(9.9, 4.0), vec2(10.0, 9.0)]
  expect simplified(path, 0.5) == [path[0], path[2], path[4]]
  expect simplified(path, 0.01) == path
}

test "a long zigzag keeps every point, and doesn't take long" {
  path = List.filled_by(50_000, i => vec2(F64(i), F64(i % 2)))
  expect simplified(path, 0.1) == path
}
