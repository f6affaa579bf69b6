// Shapes with their roads, and places to put them, for tests.
import lots { Point, Shape }
import vectors { vec2 }
import ../geometry/shapes { points, rectangle, turned }

pub const campsite = Shape {
  corners: points([(0, 0), (150, 0), (160, 110), (-5, 100)]),
  roads: [0],
}

pub fn rectangular(width: Int, height: Int, roads: List<Int> = [0]) -> Shape {
  Shape { corners: rectangle(width, height), roads }
}

pub const field = rectangular(150, 100)

// The same field, whose only road is a gate in its south side. The gate is edge 1.
pub fn gated_field(west: F64 = 70.0, east: F64 = 74.0) -> Shape {
  gate: List<Point> = [vec2(west, 0.0), vec2(east, 0.0)]
  Shape { corners: field.corners[..1] + gate + field.corners[1..], roads: [1] }
}

pub const bent_field = Shape {
  corners: points([(0, 0), (60, 0), (60, 140), (200, 140), (200, 200), (0, 200)]),
  roads: [0],
}

pub fn with_roads_all_around(corners: [Point]) -> Shape {
  Shape { corners, roads: List.filled_by(corners.size, i => i) }
}

// Land is turned around the origin, and then moved by the offset. Both round its corners.
pub data Place { degrees: Int = 0, offset: Point = origin }

pub const origin = vec2(0.0, 0.0)

// Where a town might be on a map's grid.
pub const far_away = vec2(500_000.0, 4_000_000.0)

pub fn placed(shape: Shape, place: Place) -> Shape {
  Shape { ..shape, corners: placed_points(shape.corners, place) }
}

pub fn placed_points(corners: [Point], place: Place) -> List<Point> {
  turned(corners, place.degrees).map(corner => corner + place.offset)
}
