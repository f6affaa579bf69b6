// Shapes for tests.
import vectors { vec2 }
import ./plane { Point }

pub fn points(pairs: [(Int, Int)]) -> List<Point> { pairs.map(((x, y)) => vec2(F64(x), F64(y))) }

// Its edges are the south, east, north and west sides, in that order.
pub fn rectangle(width: Int, height: Int) -> List<Point> {
  points([(0, 0), (width, 0), (width, height), (0, height)])
}

// A 90 by 60 rectangle with a notch, 30 wide and 40 deep, in its north side. Edge 0 is the south.
pub fn u_shape() -> List<Point> {
  points([(0, 0), (90, 0), (90, 60), (60, 60), (60, 20), (30, 20), (30, 60), (0, 60)])
}

pub fn turned(corners: [Point], degrees: Int) -> List<Point> {
  (sin, cos) = (F64(degrees).to_radians().sin(), F64(degrees).to_radians().cos())
  corners.map(corner => vec2(corner.x * cos - corner.y * sin, corner.x * sin + corner.y * cos))
}

pub fn oval(width: Int, height: Int, corner_count: Size) -> List<Point> {
  List.filled_by(corner_count, i => {
    angle = (360.0 * F64(i) / F64(corner_count)).to_radians()
    vec2(F64(width) * angle.cos(), F64(height) * angle.sin()) / 2.0
  })
}

// A field whose south side is a staircase, which is its edges from 0 to 2 * steps - 2.
pub fn stepped(steps: Size, rise: Int, top: Int) -> List<Point> {
  stairs = List.filled_by(2 * steps, i => ((i + 1) / 2 * rise, i / 2 * rise))
  points(stairs + [(steps * rise, top), (0, top)])
}
