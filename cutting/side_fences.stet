// Proposes the fences between the lots of a row, which leave the road at right angles.
import random { Rng }
import ../geometry/course { Course }
import ../geometry/fences { Fence, split }
import ../geometry/outline { Outline }
import ../rules { Rules }
import ./fronts { fence_from }
import ./shares { Share, Station, about_half, position_of }

// Land for more lots than this is halved first, which keeps the work and the tree's depth small.
const most_at_once = 6.0

// Returns the fences for as many lots as the area and the front have room for.
pub fn propose(land: Outline, front: Course, rules: Rules, edit rng: Rng) -> List<Fence> {
  side_by_side =
    min(rules.frontage_count(front.length, land), rules.width_count(front.length, land))
  count = min(rules.area_count(land), side_by_side)
  if count < 2.0 { return [] }

  // Each number says how many lots come before a fence.
  marks: List<F64> = if count > most_at_once {
    [about_half(count, rules, edit rng)]
  } else {
    [1.0, 2.0, 3.0, 4.0, 5.0].filter(mark => mark < count)
  }

  // Where there's room, a margin keeps a bend or rounding from leaving a lot just short.
  narrowest = max(rules.min_frontage, rules.min_width)
  spacing = min(narrowest * 1.02, front.length / count)
  stations = survey(land, front, rules)
  var fences = List<Fence>(), last_mark = 0.0, last_position = 0.0, taken = 0.0
  for mark in marks {
    rest = Share { area: land.area() - taken, count: count - last_mark }
    taken += rest.area_for(mark - last_mark, front.length - last_position, rules, edit rng)

    // A fence goes where it shares out the area, unless that takes frontage that a lot needs.
    by_area = position_of(taken, stations)
    earliest = last_position + (mark - last_mark) * spacing
    latest = front.length - (count - mark) * spacing
    position = min(max(by_area, earliest), latest)
    if fence_from(land, front, position, rules) is some(fence) { fences.push(fence) }
    (last_mark, last_position) = (mark, position)
  }

  fences
}

// Measures the area that a fence would cut off, at several places along the front.
fn survey(land: Outline, front: Course, rules: Rules) -> List<Station> {
  var stations: List<Station> = [Station { position: 0.0, area: 0.0 }]
  end = Station { position: front.length, area: land.area() }
  if is_rectangle_on(front, land) { return stations + [end] }

  for twelfths in 1..12 {
    position = front.length * F64(twelfths) / 12.0
    fence = fence_from(land, front, position, rules) else continue
    sides = split(land, fence) else continue
    stations.push(Station { position, area: sides.left.area() })
  }

  stations + [end]
}

fn is_rectangle_on(front: Course, land: Outline) -> Bool {
  [road] = front.segments else return false
  corners = land.corners().map(corner => road.coordinates_of(corner))
  (depth, slack) = (land.area() / front.length, land.tolerance)
  corners.all(at => -slack <= at.x <= front.length + slack and -slack <= at.y <= depth + slack)
}
