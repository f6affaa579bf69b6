import ../geometry/shapes { points, rectangle }
import ../tests/samples { houses }
import ./fronts { main_fronts }

// Returns the best cut behind the row that faces the shape's first edge.
fn fences_of(corners: [Point], roads: [Int]) -> List<Fence> {
  land = Outline.new(corners, roads)
  front = main_fronts(land, houses).first_where(front => front.point_at(0.0) == corners[0])
  propose(land, front else panic("the first edge is a road"), 30.0, houses).first() else []
}

test "a row takes its depth from deep land" {
  expect fences_of(rectangle(200, each(40, 100)), [0]) == [points([(0, 30), (200, 30)])]
  expect fences_of(rectangle(200, 70), [0, 2]) == [points([(0, 30), (200, 30)])]
}

test "a sliver behind a row is merged with it" {
  expect fences_of(rectangle(200, 39), [0]).is_empty()
}

test "two rows with no room for a courtyard meet in the middle" {
  expect fences_of(rectangle(200, 68), [0, 2]) == [points([(0, 34), (200, 34)])]
  expect fences_of(rectangle(200, 44), [0, 2]) == [points([(0, 22), (200, 22)])]
}

test "the fence runs on to a nearby edge, or else turns back to the road" {
  corners = points([(0, 0), (100, 0), (300, 0), (300, 90), (-30, 90)])
  expect fences_of(corners, [0]) == [points([(-10, 30), (100, 30), (100, 0)])]
}

test "a row follows a taper, but not one odd sounding" {
  taper = [0.0, 10.0, 20.0].map(position => Sounding { position, depth: 20.0 + position / 2.0 })
  expect fit_depths(taper, 30.0, 30.0) == (20.0, 35.0)

  level = [0.0, 10.0, 20.0].map(position => Sounding { position, depth: 25.0 })
  expect fit_depths(level + [Sounding { position: 30.0, depth: 30.0 }], 30.0, 30.0) == (25.0, 25.0)
}
