import ../geometry/shapes { points }
import ../tests/samples { rows }

test "an alley is closed at its mouth" {
  corners = points([(0, 30), (44, 30), (44, 0), (56, 0), (56, 30), (100, 30), (100, 99), (0, 99)])
  expect propose(Outline.new(corners, [2]), rows) == [[points([(44, 30), (56, 30)])]]
}
