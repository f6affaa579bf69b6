// Proposes fences around a stub of road, such as the tip of a dead end that pokes through a row.
// Each of its sides is too short for a row, but together they would make all the land behind into
// one huge lot.
import ../geometry/fences { Fence, along_path, split }
import ../geometry/outline { Outline, length_of }
import ../geometry/plane { Point, Segment, left_of }
import ../rules { Rules }
import ./shares { is_nearly_all }

// The widths and depths to try, in sides of a square lot.
const sizes = [0.5, 0.7, 1.0, 1.4, 2.0, 2.8]

// Returns cuts that have a lot on their right. Those that aren't oversized come first, and then
// those nearest to the target.
pub fn propose(land: Outline, row_depth: F64, rules: Rules) -> List<List<Fence>> {
  base = base_of_stub(land, row_depth, rules) else return []

  var options = List<(Bool, F64, Fence)>()
  for fence in fences_around(base, land, rules.target_area.sqrt()) {
    sides = split(land, fence) else continue
    area = sides.right.area()
    if is_nearly_all(area, land) { continue }

    options.push((rules.is_oversized(sides.right), (area - rules.target_area).abs(), fence))
  }

  options
    .sorted_by(((is_oversized, error, _)) => (is_oversized, error))
    .map(((_, _, fence)) => List.filled(1, fence))
}

// Returns the line between the ends of an oversized lot's longest road, if that's a stub. It isn't
// if a row along that line would be half of the land or more.
fn base_of_stub(land: Outline, row_depth: F64, rules: Rules) -> Segment? {
  if rules.min_frontage == 0.0 or not rules.is_oversized(land) { return none }

  stretches = land.road_stretches()
  road = try stretches.max_by(stretch => length_of(stretch))
  if road.size == land.edges.size { return none }  // A ring road has no ends.

  base = Segment { from: road[0].segment.from, to: road[road.size - 1].segment.to }
  if base.length() * row_depth < land.area() / 2.0 { base } else { none }
}

// Returns the fences that follow some rectangles. Each is centered on the base, or is flush with
// one of its ends, which leaves that side of a long stub out of the lot.
fn fences_around(base: Segment, land: Outline, side: F64) -> List<Fence> {
  var fences = List<Fence>()
  for width in sizes {
    for depth in sizes {
      along = base.direction() * side * width / 2.0
      inward = left_of(base.direction()) * side * depth
      for center in [base.middle(), base.from + along, base.to - along] {
        fences.append(along_path(land, path_around(center, along, inward)))
      }
    }
  }

  fences
}

// Goes clockwise around a rectangle. The side behind the road comes first and last, since a fence
// may start and end there.
fn path_around(center: Point, along: Point, inward: Point) -> List<Point> {
  behind: List<Point> = [center + along - inward, center - along - inward]
  behind + [center - along + inward, center + along + inward] + behind
}
