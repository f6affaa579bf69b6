// Proposes fences at a slant, for oversized land that every square cut would leave with a neck or a
// thin tip.
import ../geometry/course { Course }
import ../geometry/extent { Span }
import ../geometry/fences { Fence, nearest_along_line }
import ../geometry/outline { Outline, juts_after, length_of }
import ../geometry/plane { Point, left_of }
import ../rules { Rules }

// How far from square a fence may be, in degrees.
const leans = [0.0, 15.0, -15.0, 30.0, -30.0, 45.0, -45.0]

const corners_to_try = 4

// Returns cuts from the longest road, working outward from its middle.
pub fn from_road(land: Outline, rules: Rules) -> List<List<Fence>> {
  if not is_worth_trying(land, rules) { return [] }

  stretches = land.road_stretches()
  stretch = stretches.max_by(stretch => length_of(stretch)) else return []
  road = Course.new([stretch[0].segment.from] + stretch.map(edge => edge.segment.to))

  // The first place leaves each side a whole number of lots.
  count = max(min(rules.frontage_count(road.length, land), rules.rough_area_count(land)), 2.0)
  var cuts = List<List<Fence>>()
  for share in [(count / 2.0).floor() / count, 0.55, 0.45, 0.65, 0.35, 0.8, 0.2] {
    position = road.length * share
    heading = road.heading_at(position, rules.target_area.sqrt()) else continue
    for lean in leans {
      cuts.push(cut_across(heading, road.point_at(position), lean, land))
    }
  }

  cuts
}

// Returns cuts across an axis, from the corners that jut into the land nearest its middle. Along a
// stepped edge, a fence that ends anywhere else leaves a neck beside the next step.
pub fn from_corners(land: Outline, axis: Span, rules: Rules) -> List<List<Fence>> {
  if not is_worth_trying(land, rules) { return [] }

  var corners = List<Point>()
  for i, edge in land.edges {
    if juts_after(land, i) { corners.push(edge.segment.to) }
  }

  middle = axis.point_at(axis.length() / 2.0)
  corners.sort_by(corner => axis.direction.dot(corner - middle).abs())
  corners.truncate(corners_to_try)
  leans.flat_map(lean => corners.map(corner => cut_across(axis.direction, corner, lean, land)))
}

// Most land that's left oversized plainly lacks the area or the road for two lots.
fn is_worth_trying(land: Outline, rules: Rules) -> Bool {
  rules.is_oversized(land) and rules.has_area_for_two(land) and rules.roadside_count(land) >= 2.0
}

fn cut_across(heading: Point, through: Point, lean: F64, land: Outline) -> List<Fence> {
  direction = left_of(heading) * lean.to_radians().cos() - heading * lean.to_radians().sin()
  if nearest_along_line(land, through, direction) is some(fence) { [fence] } else { [] }
}
