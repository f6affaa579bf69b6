// Proposes fences that close off an alley between two rows. If it stayed open, its bit of road
// would make all the land behind the rows into one huge lot.
import ../geometry/fences { Fence }
import ../geometry/outline { Outline, area_of, length_of }
import ../rules { Rules }

// How many corners to try on each side of the road.
const corners_to_try = 5

// A search only makes one cut, so trying every road in each would take cubic time. Shorter roads
// get their turn in the land's parts.
const roads_to_try = 24

// Returns cuts from corner to corner that have a lot on their right, nearest to the target first.
pub fn propose(land: Outline, rules: Rules) -> List<List<Fence>> {
  if land.area() < 3.0 * rules.max_area { return [] }

  stretches = land.road_stretches().sorted_by(stretch => -length_of(stretch))
  var options = List<(F64, Fence)>()
  for stretch in stretches.first_items(roads_to_try) {
    first = land.edges.find(stretch[0]) else panic("a stretch is made of the land's edges")
    for back in 1..=corners_to_try {
      for on in 1..=corners_to_try {
        count = back + stretch.size + on
        if count >= land.edges.size { break }

        edges =
          List.filled_by(count, i => land.edges[(first - back + i).floor_mod(land.edges.size)])
        area = area_of(edges)
        if not 0.0 < area <= 2.0 * rules.max_area { continue }

        fence: Fence = [edges[0].segment.from, edges[count - 1].segment.to]
        options.push(((area - rules.target_area).abs(), fence))
      }
    }
  }

  options.sorted_by(((error, _)) => error).map(((_, fence)) => List.filled(1, fence))
}
