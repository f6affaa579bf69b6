// A front is a length of road between two street corners, which a row of lots can face. It's
// smoothed, so it may stray a little from the outline. The land is on its left.
import ../geometry/course { Course }
import ../geometry/fences { Fence, nearest_along_line }
import ../geometry/outline { Edge, Outline }
import ../geometry/plane { Point, angle_between, distance, left_of, simplified }
import ../geometry/stairs { without_stairs }
import ../rules { Rules }

// A row follows its road through any bend up to this, in degrees.
const sharpest_bend = 40.0

// A row can't close on itself, so one ends when its road has curved this far around the land.
const longest_curve = 180.0

// Returns the longest few fronts, longest first. Shorter ones get their turn in the land's parts.
pub fn main_fronts(land: Outline, rules: Rules, most: Size = 4) -> List<Course> {
  var fronts = List<Course>()
  for stretch in land.road_stretches() {
    path = simplified(path_of(stretch), lot_size(rules) / 50.0)
    if path.size == 2 and path[0] == path[1] { continue }  // It's a tiny loop.
    fronts.append(between_corners(without_stairs(path, highest_step(rules)), rules))
  }

  fronts.sort_by(front => -front.length)
  fronts.truncate(most)
  fronts
}

fn path_of(stretch: [Edge]) -> List<Point> {
  points = stretch.map(edge => edge.segment.from)
  end = stretch[stretch.size - 1].segment.to
  if end != points[0] { return points + [end] }

  // A ring road is opened at a far point, which is likely to be a street corner anyway.
  start = points.find_max_by(point => distance(point, end)) else panic("it has edges")
  points[start..] + points[..start + 1]
}

fn between_corners(path: [Point], rules: Rules) -> List<Course> {
  road = Course.new(path)
  var fronts = List<Course>(), start = 0, curve = 0.0
  for i in 1..path.size - 1 {
    curve += angle_between(path[i] - path[i - 1], path[i + 1] - path[i])
    is_corner = road.turn_at(road.starts[i], smoothing(rules)).abs() > sharpest_bend
    if not is_corner and curve < longest_curve { continue }

    fronts.push(Course.new(path[start..i + 1]))
    (start, curve) = (i, 0.0)
  }

  fronts + [Course.new(path[start..])]
}

// Returns the fence that leaves the road at a right angle, and runs to the land's far side.
pub fn fence_from(land: Outline, front: Course, position: F64, rules: Rules) -> Fence? {
  gate = front.point_at(position)
  inward = left_of(try front.heading_at(position, smoothing(rules)))
  nearest_along_line(land, gate, inward)
}

// The scale that a road's details are judged on. If a front strayed by more than a row's depth, its
// back fence would weave across the road.
fn lot_size(rules: Rules) -> F64 {
  side = rules.target_area.sqrt()
  if rules.layout is :strips(depth) { min(side, depth) } else { side }
}

fn smoothing(rules: Rules) -> F64 { lot_size(rules) / 3.0 }

// A step that rises by more has room for a row of its own.
fn highest_step(rules: Rules) -> F64 { 1.25 * lot_size(rules) }
