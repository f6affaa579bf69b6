import ../geometry/shapes { points, rectangle }
import ../tests/samples { rows }

fn behind_dead_end() -> Outline {
  corners = points([(0, 0), (76, 0), (76, 2), (84, 2), (84, 0), (160, 0), (160, 99), (0, 99)])
  Outline.new(corners, [1, 2, 3])
}

test "the first fence around a stub makes the lot that's nearest to the target" {
  expect propose(behind_dead_end(), 30.0, rows).first() is some([fence])
    and split(behind_dead_end(), fence) is some(sides)
    and sides.right.area().is_near(384.0, 1e-9)
    and sides.left.frontage() == 0.0
}

test "a road that runs along a whole row, or all around the land, is no stub" {
  expect propose(Outline.new(rectangle(19, 39), [0]), 30.0, rows).is_empty()
  expect propose(Outline.new(rectangle(90, 90), [0, 1, 2, 3]), 30.0, rows).is_empty()
}

test "a stub is left alone unless it's what makes an oversized lot" {
  rules = each(Rules { ..rows, min_frontage: 0.0 }, Rules { ..rows, max_area: 20_000.0 })
  expect propose(behind_dead_end(), 30.0, rules).is_empty()
}
