import ../geometry/shapes { points, rectangle, u_shape }
import ../tests/samples { pitches }

const id = PieceId(1)

fn route(from: (Int, Int), to: (Int, Int), stops_short: Bool = false) -> Route {
  ends = points([from, to])
  Route { center_line: Segment { from: ends[0], to: ends[1] }, stops_short, width: 4.0 }
}

fn laid(corners: [Point], roads: [Int], along: Route) -> Laying? {
  lay(Outline.new(corners, roads), along, id, pitches)
}

fn Laying.areas(self) -> List<F64> { @division.parts.map(part => part.area()) }

test "a lane that runs through gives frontage to the land on each side" {
  laying = laid(rectangle(40, 100), [0], route((14, 0), (14, 100))) else panic("it fits")
  expect laying.lane.opens_onto == :road(0) and laying.areas() == [400.0, 1200.0, 2400.0]
  expect laying.division.parts[1..].map(part => part.frontage()) == [112.0, 124.0]
}

test "a blind end isn't road" {
  laying = laid(rectangle(40, 100), [0], route((20, 0), (20, 80), true)) else panic("it fits")
  expect laying.areas() == [320.0, 3680.0] and laying.division.parts[1].frontage() == 98.0
}

test "a lane can open onto another" {
  first = laid(rectangle(90, 100), [0], route((14, 0), (14, 100))) else panic("it fits")
  branch = lay(first.division.parts[2], route((16, 50), (90, 50)), PieceId(4), pitches)
  expect branch?.lane.opens_onto == :lane(id)
}

test "a lane can run along the outline, but leaves no sliver beside it" {
  expect laid(rectangle(40, 100), [0], route((2, 0), (2, 100)))?.areas() == [400.0, 3600.0]
  x = each(3..8)
  expect laid(rectangle(40, 100), [0], route((x, 0), (x, 100))) is none
}

test "all of a mouth has to be on a road" {
  field = points([(0, 0), (18, 0), (22, 0), (40, 0), (40, 100), (0, 100)])
  expect laid(field, [1], route((20, 0), (20, 100)))?.lane.opens_onto == :road(1)
  expect laid(field, [1], route((21, 0), (21, 100))) is none
  expect laid(field, [1, 2], route((21, 0), (21, 100)))?.lane.opens_onto == :road(1)
  expect laid(field, [4], route((20, 0), (20, 100))) is none
}

test "a lane doesn't narrow as it passes a corner or a spike" {
  expect laid(u_shape(), [0], route((31, 0), (31, 20))) is none
  expect laid(u_shape(), [0], route((29, 0), (29, 60))) is none

  spiked = points([(0, 0), (60, 0), (60, 45), (31, 50), (60, 55), (60, 100), (0, 100)])
  expect laid(spiked, [0], route((30, 0), (30, 100))) is none
}

test "a lane leaves no neck beside it" {
  spiked = points([(0, 0), (60, 0), (60, 45), (35, 50), (60, 55), (60, 100), (0, 100)])
  expect laid(spiked, [0], route((30, 0), (30, 100))) is none
  expect laid(spiked, [0], route((26, 0), (26, 100))) is not none
}

test "land just past a lane's end isn't cut" {
  slotted = points([(0, 0), (60, 0), (60, 50), (10, 50), (10, 52), (60, 52), (60, 90), (0, 90)])
  expect laid(slotted, [0], route((30, 0), (30, 50)))?.areas() == [200.0, 3700.0, 1400.0]
}
