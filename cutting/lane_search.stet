// Looks for a lane into land that the rows won't reach, by trying the routes from the best down.
import ../geometry/outline { Outline, PieceId }
import ../rules { Rules }
import ./lanes { Laying, lays }
import ./routes

// The id is the one that the lane will have.
pub fn find_lane(land: Outline, id: PieceId, rules: Rules) -> Laying? {
  claim if result is some(laying) { lays(laying.division, laying.lane, id, land, rules) }
  claim if rules.lane_width == 0.0 or rules.min_frontage == 0.0 { result is none }

  :strips(depth) = rules.layout else return none
  if rules.lane_width == 0.0 or rules.min_frontage == 0.0 { return none }
  if not rules.needs_dividing(land) { return none }

  // Land with too little road for a lot may still have enough for a lane.
  if rules.fault(land) is some(:too_small | :too_narrow) { return none }

  for route in routes.propose(land, depth, rules) {
    if lanes.lay(land, route, id, rules) is some(laying) { return laying }
  }

  none
}
