import ../geometry/shapes { points }
import ../tests/samples { houses }

test "shallow land is a row even if its road is broken into short fronts, and deep land isn't" {
  road = [0, 40, 80].flat_map(x => points([(x, 0), (x + 20, 0), (x + 20, 10), (x + 40, 10)]))
  (depth, count) = each((45, some(12.0)), (75, none))
  land = Outline.new(road + points([(120, depth), (0, depth)]), List.filled_by(11, i => i))
  expect row_to_vary(land, houses)?.lots == count
}
