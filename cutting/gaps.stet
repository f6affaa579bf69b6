// Proposes fences that close off an alley between two rows. If it stayed open, its bit of road
// would make all the land behind the rows into one huge lot.
import ../geometry/fences { Fence, split }
import ../geometry/outline { Outline }
import ../rules { Rules }

// How many corners to try on each side of the road.
const corners_to_try = 5

// Returns cuts from corner to corner that have a lot on their right, nearest to the target first.
pub fn propose(land: Outline, rules: Rules) -> List<List<Fence>> {
  if land.area() < 3.0 * rules.max_area { return [] }

  corners = land.corners()
  var options = List<(F64, Fence)>()
  for stretch in land.road_stretches() {
    first = land.edges.find(stretch[0]) else panic("a stretch is made of the land's edges")
    for back in 1..=corners_to_try {
      for on in 1..=corners_to_try {
        if back + stretch.size + on >= corners.size { break }

        fence: Fence =
          [first - back, first + stretch.size + on].map(i => corners[i.floor_mod(corners.size)])
        area = split(land, fence)?.right.area() else continue
        if area <= 2.0 * rules.max_area { options.push(((area - rules.target_area).abs(), fence)) }
      }
    }
  }

  options.sorted_by(((error, _)) => error).map(((_, fence)) => List.filled(1, fence))
}
