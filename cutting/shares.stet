// Works out how much land should go to each side of a cut, and where that puts it.
import random { Rng }
import ../rules { Rules }

// The area that would lie before a fence at some position.
pub data Station { position: F64, area: F64 }

// Returns about half of a number of lots, but at least one, and leaving at least one.
pub fn about_half(count: F64, rules: Rules, edit rng: Rng) -> F64 {
  require count >= 2.0

  half = (count * (0.5 + 0.2 * wobble(rules, edit rng))).round()
  min(max(half, 1.0), count - 1.0)
}

// Returns the share of the land that goes to the first few lots. It's out by up to 0.3 of a lot.
pub fn share_of(first: F64, count: F64, rules: Rules, edit rng: Rng) -> F64 {
  (first + 0.3 * wobble(rules, edit rng)) / count
}

fn wobble(rules: Rules, edit rng: Rng) -> F64 { rules.variation * (2.0 * rng.float() - 1.0) }

// Estimates the position that has this much land before it. The first station has less, and the
// last has at least that much.
pub fn position_of(area: F64, stations: [Station]) -> F64 {
  require stations.size >= 2

  next = stations[1..].find_where(station => station.area >= area) else panic("it's a share")
  (low, high) = (stations[next], stations[next + 1])
  low.position + (high.position - low.position) * (area - low.area) / (high.area - low.area)
}
