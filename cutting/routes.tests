import ../geometry/shapes { points, rectangle }
import ../tests/samples { pitches }

fn routes_for(corners: [Point], roads: [Int]) -> List<Route> {
  propose(Outline.new(corners, roads), 12.0, pitches)
}

// Returns the ends of the best route, to the nearest whole number.
fn best(corners: [Point], roads: [Int]) -> List<Point> {
  line = routes_for(corners, roads)[0].center_line
  [line.from, line.to].map(end => end.map(x => x.round()))
}

test "land that the rows take in needs no lane" {
  expect routes_for(rectangle(200, 17), [0]) == []
  expect routes_for(rectangle(200, 29), [0, 1, 2, 3]) == []
}

test "the best route leaves room for a whole number of lanes on each side" {
  expect best(rectangle(84, 100), [0]) == points([(42, 0), (42, 100)])
  expect best(rectangle(112, 100), [0]) == points([(70, 0), (70, 100)])
}

test "a side road keeps its own row" {
  expect best(rectangle(40, 100), [0, 3]) == points([(26, 0), (26, 100)])
}

test "a route finds the one deep arm of a shallow street" {
  street =
    points([(0, 0), (300, 0), (300, 12), (250, 12), (250, 90), (222, 90), (222, 12), (0, 12)])
  expect best(street, [0]) == points([(236, 0), (236, 90)])
}

test "a route follows a long field that leans" {
  expect best(points([(0, 0), (40, 0), (340, 300), (300, 300)]), [0])
    == points([(20, 0), (320, 300)])
}

test "a gate has to be as wide as a lane" {
  expect best(points([(0, 0), (70, 0), (74, 0), (150, 0), (150, 100), (0, 100)]), [1])
    == points([(72, 0), (72, 100)])
  expect routes_for(points([(0, 0), (70, 0), (73, 0), (150, 0), (150, 100), (0, 100)]), [1]) == []
}

test "a long thread of land isn't sounded all along" {
  thread = rectangle(100_000_000, 1).map(corner => Point { ..corner, y: corner.y / 1000.0 })
  expect routes_for(thread, [0]) == []
}
