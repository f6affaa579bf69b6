import ./shapes { points }

const flight = points([(0, 0), (8, 0), (8, 8), (16, 8), (16, 16), (24, 16)])

test "a staircase becomes the line through its middle" {
  expect without_stairs(flight, 10.0) == points([(4, 0), (20, 16)])
}

test "a straight road keeps its course up to a staircase" {
  expect without_stairs(points([(-92, 0)]) + flight[1..], 10.0).first_items(2)
    == points([(-92, 0), (-42, 0)])
}

test "two staircases meet at a tip" {
  back = points([(24, 24), (16, 24), (16, 32), (8, 32)])
  expect without_stairs(flight + back, 10.0) == points([(4, 0), (24, 20), (12, 32)])
}

test "high steps, a single jog and a dead end are left alone" {
  jog = points([(0, 0), (30, 0), (30, 4), (60, 4)])
  dead_end = points([(0, 0), (30, 0), (30, 4), (34, 4), (34, 0), (60, 0)])
  path = each(flight, jog, dead_end)
  expect without_stairs(path, 7.0) == path
}
