// Shapes for tests.
import vectors { vec2 }
import ./plane { Point }

pub fn points(pairs: [(Int, Int)]) -> List<Point> { pairs.map(((x, y)) => vec2(F64(x), F64(y))) }

// Its edges are the south, east, north and west sides, in that order.
pub fn rectangle(width: Int, height: Int) -> List<Point> {
  points([(0, 0), (width, 0), (width, height), (0, height)])
}
