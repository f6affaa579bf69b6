import ../geometry/fences { split }
import ../geometry/shapes { points }
import ../tests/samples { rows }

test "an alley is closed at its mouth" {
  corners = points([(0, 30), (44, 30), (44, 0), (56, 0), (56, 30), (100, 30), (100, 99), (0, 99)])
  land = Outline.new(corners, [2])
  expect propose(land, rows).filter(cut => split(land, cut[0]) is not none)
    == [[points([(44, 30), (56, 30)])]]
}
