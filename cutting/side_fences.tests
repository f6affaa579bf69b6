import random
import ../geometry/shapes { points, rectangle }
import ../tests/samples { houses }
import ./fronts { main_fronts }

// Returns where each fence leaves a road that runs along the x axis.
fn gates(land: Outline, variation: F64 = 0.0) -> List<F64> {
  var rng = random.new(1)
  rules = Rules { ..houses, variation }
  propose(land, main_fronts(land, rules)[0], rules, edit rng).map(fence => fence[0].x.round_to(6))
}

test "a short row is cut into all its lots at once, and a long one is halved" {
  expect gates(Outline.new(rectangle(60, 20), [0])) == [20.0, 40.0]
  expect gates(Outline.new(rectangle(400, 20), [0])) == [200.0]
}

test "lots are wider where the row is shallower" {
  expect gates(Outline.new(points([(0, 0), (60, 0), (60, 10), (0, 30)]), [0])) is [a, b]
    and a < b - a < 60.0 - b
}

test "a deep row gets only as many lots as its road has room for" {
  expect gates(Outline.new(rectangle(40, 200), [0]), 1.0) == [10.0, 20.0, 30.0]
  expect gates(Outline.new(rectangle(19, 200), [0])).is_empty()
}
