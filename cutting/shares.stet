// Works out how much land should go to each side of a cut, and where that puts it.
import random { Rng }
import ../geometry/outline { Outline }
import ../rules { Rules }

// The area that would lie before a fence at some position.
pub data Station { position: F64, area: F64 }

// Returns about half of a number of lots, but at least one, and leaving at least one.
pub fn about_half(count: F64, rules: Rules, edit rng: Rng) -> F64 {
  require count >= 2.0

  half = (count * (0.5 + 0.2 * rules.variation * wobble(edit rng))).round()
  min(max(half, 1.0), count - 1.0)
}

// Some land that's meant for a number of lots.
pub data Share { area: F64, count: F64 }

// Returns the area that goes to the first few lots. It's out by up to 0.3 of a lot, so long as both
// sides keep room for their lots. The length is what they would share if they stood side by side.
pub fn Share.area_for(self, first: F64, length: F64, rules: Rules, edit rng: Rng) -> F64 {
  narrowest = max(rules.min_frontage, rules.min_width)
  fit_side_by_side = (@count - 0.5) * narrowest < length
  smallest = max(rules.min_area, if fit_side_by_side { @area * narrowest / length } else { 0.0 })

  before = Share { area: @area * (first / @count), count: first }
  after = Share { area: @area - before.area, count: @count - first }
  swing = wobble(edit rng)
  (gainer, loser) = if swing > 0.0 { (before, after) } else { (after, before) }

  // Some room is held back, since a fence's position is only an estimate.
  room = 0.9 * max(min(gainer.room_to_grow(rules), loser.room_to_shrink(smallest, rules)), 0.0)
  before.area + swing * min(0.3 * rules.variation * @area / @count, room)
}

// With any more, a lot would be oversized, or Rules.lot_count would ask for another.
fn Share.room_to_grow(self, rules: Rules) -> F64 {
  min(@count * rules.max_area, (@count + 0.5) * rules.target_area) - @area
}

// With any less, a lot would be too small, or Rules.lot_count would ask for one fewer.
fn Share.room_to_shrink(self, smallest: F64, rules: Rules) -> F64 {
  for_fewer = min((@count - 1.0) * rules.max_area, (@count - 0.5) * rules.target_area)
  @area - max(@count * smallest, for_fewer)
}

fn wobble(edit rng: Rng) -> F64 { 2.0 * rng.float() - 1.0 }

// Whether a cut that leaves this area in one part would barely trim the land. Positions are only
// estimates, so such a cut could be needed endlessly.
pub fn is_nearly_all(area: F64, land: Outline) -> Bool { area > 0.96 * land.area() }

// Estimates the position that has this much land before it. The first station has less, and the
// last has at least that much.
pub fn position_of(area: F64, stations: [Station]) -> F64 {
  require stations.size >= 2

  next = stations[1..].find_where(station => station.area >= area) else panic("it's a share")
  (low, high) = (stations[next], stations[next + 1])
  low.position + (high.position - low.position) * (area - low.area) / (high.area - low.area)
}
