// Shapes for tests.
import vectors { vec2 }
import ./plane { Point }

pub fn points(pairs: [(Int, Int)]) -> List<Point> { pairs.map(((x, y)) => vec2(F64(x), F64(y))) }

// Its edges are the south, east, north and west sides, in that order.
pub fn rectangle(width: Int, height: Int) -> List<Point> {
  points([(0, 0), (width, 0), (width, height), (0, height)])
}

// A 90 by 60 rectangle with a notch, 30 wide and 40 deep, in its north side. Edge 0 is the south.
pub fn u_shape() -> List<Point> {
  points([(0, 0), (90, 0), (90, 60), (60, 60), (60, 20), (30, 20), (30, 60), (0, 60)])
}
