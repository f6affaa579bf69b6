// Tries to lay a lane along a proposed route, and decides whether the result is allowed.
import ../geometry/borders {
  borders_allow_more_trims, borders_pass_on, comes_from, is_side_of, keeps_borders,
}
import ../geometry/cover {
  borders_dont_change_cover, covers, cutting_keeps_cover, has_same_segments,
}
import ../geometry/fences { Fence, along_path, split }
import ../geometry/outline { Edge, Outline, PieceId, length_of }
import ../geometry/plane { Point, Segment, left_of }
import ../rules { Rules, length_allowance }
import ./division { Division, fault_of }

pub type Opening =
  | road(Size)  // The shape's edge with this number, on which the center line starts.
  | lane(PieceId)

pub data Lane {
  // It runs from the lane's mouth to its far end.
  center_line: Segment,
  opens_onto: Opening,
}

pub data Route {
  // It starts on the land's outline, and ends there too unless it stops short.
  center_line: Segment,
  stops_short: Bool = false,

  // This only differs from the lane width by rounding, to fit a gate.
  width: F64,
}

// The division's first part is the lane, and each of the others is on the left of one fence.
pub data Laying { route: Route, lane: Lane, division: Division }

// How far a lane's end may reach along it from the center line's end, in widths. Beyond that it
// would be a thin tail, and not an end.
const longest_slant = 2.0

// Returns none unless the lane has a full mouth and two straight sides, and all the land beside it
// is fit to be a lot. The id is the one that the lane will have.
pub fn lay(land: Outline, route: Route, id: PieceId, rules: Rules) -> Laying? {
  claim if result is some(laying) { lays(laying.division, laying.lane, id, land, rules) }

  carved = try carve(land, fences_beside(land, route))
  paved = carved.parts[0]
  (mouth, opens_onto) = try find_mouth(paved, route.center_line.from, rules)
  if not is_straight(paved, mouth, route.center_line, rules) { return none }

  sides = paved.edges.filter(
    edge => role_of(edge, paved, route.center_line, rules) is some(:left_side | :right_side)
  )

  beside = carved.parts[1..].map(part => facing(part, sides, id))
  prove every side in sides {
    any edge in paved.edges { identical(edge, side) }
  }

  prove every part in beside {
    every edge in part.edges {
      comes_from(edge, land, 2 * carved.fences.size)
        or (edge.border == :lane(id) and is_side_of(edge.segment, paved))
    }
  }

  for i, part in beside {
    invariant every j in 0..i { rules.has_area_and_width(beside[j]) }

    if not part.edges.any(edge => edge.border == :lane(id)) { return none }
    if fault_of(part, :lots, carved.fences[i], rules) is not none { return none }
  }

  proof borders_dont_change_cover(carved.parts, [paved] + beside, land)
  Laying {
    route,
    lane: Lane { center_line: route.center_line, opens_onto },
    division: Division { fences: carved.fences, parts: [paved] + beside },
  }
}

// The same for a route that was selected from a larger set of lanes. It ends blind if it ran up to
// one that was left out.
pub fn lay_selected(land: Outline, route: Route, id: PieceId, rules: Rules) -> Laying? {
  claim if result is some(laying) { lays(laying.division, laying.lane, id, land, rules) }

  if land.clearance(route.center_line.middle()) <= 0.0 { return none }

  stops_short = route.stops_short or land.clearance(route.center_line.to) > length_allowance(land)
  lay(land, Route { ..route, stops_short }, id, rules)
}

// The fences have the lane on their right. A side that runs along the outline needs none.
fn fences_beside(land: Outline, route: Route) -> List<Fence> {
  line = route.center_line

  // This is more than an end may slant, so that a tail is refused and not just cut short.
  overshoot = line.direction() * (longest_slant + 1.0) * route.width
  start = line.from - overshoot
  end = if route.stops_short { line.to } else { line.to + overshoot }
  left = left_of(line.direction()) * route.width / 2.0

  // The overshoot may cross other parts of the land, which aren't to be cut.
  along_path(land, [start + left, end + left, end - left, start - left]).filter(fence => {
    fence.any(point => line.coordinates_of(point).x > 0.0)
      and fence.any(point => line.coordinates_of(point).x < line.length())
  })
}

fn carve(land: Outline, fences: [Fence]) -> Division? {
  claim if result is some(carved) {
    carved.parts.size == carved.fences.size + 1 and carved.parts.size > 1 and carved.divides(land)
  }

  var division = Division { parts: [land] }
  for fence in fences {
    sides = try split(division.parts[0], fence)
    spec before = division
    spec both = [sides.left, sides.right]
    division.fences.push(fence)
    division.parts[0] = sides.right
    division.parts.push(sides.left)
    prove division.divides(land) by {
      cutting_keeps_cover(land, before.parts, division.parts, before.parts[0], both)

      // Both sides take their borders from the part that was split.
      trims = 2 * before.fences.size
      borders_pass_on(both[0], before.parts[0], land, 2, trims)
      borders_pass_on(both[1], before.parts[0], land, 2, trims)
      prove every part in before.parts { keeps_borders(part, land, trims + 2) } by {
        borders_allow_more_trims(part, land, trims, trims + 2)
      }
    }
  }

  if division.parts.size > 1 { division } else { none }
}

// A mouth may span several of the shape's roads, as on a curve, but not a road and a lane, or two
// lanes.
fn find_mouth(paved: Outline, start: Point, rules: Rules) -> (List<Edge>, Opening)? {
  claim if result is some((_, opening)) { has_full_mouth(paved, opening, rules) }

  for mouth in paved.road_stretches() {
    gate = mouth.first_where(edge => edge.segment.distance_to(start) <= length_allowance(paved))
      else continue
    opening: Opening = match gate.border {
      :road(number) => :road(number)
      :lane(id) => :lane(id)
      :outer(_) | :fence(_) => panic("a stretch is all road")
    }

    is_wide_enough = length_of(mouth) >= rules.lane_width - length_allowance(paved)
    if is_wide_enough and mouth.all(edge => leads_to(edge, opening)) { return (mouth, opening) }
  }

  none
}

fn leads_to(edge: Edge, opening: Opening) -> Bool {
  match opening {
    :road(_) => edge.border is :road(_)
    :lane(id) => edge.border == :lane(id)
  }
}

type Role = right_side | far_end | left_side

// Whether the outline goes from its mouth up one side, across the far end and down the other side.
fn is_straight(paved: Outline, mouth: [Edge], line: Segment, rules: Rules) -> Bool {
  first = paved.edges.find(mouth[0]) else panic("a mouth is made of the lane's edges")
  around = paved.edges[first..] + paved.edges[..first]
  var roles = around[mouth.size..].map(edge => role_of(edge, paved, line, rules))
  roles.dedup()
  roles is [some(:right_side), some(:far_end), some(:left_side)]
    and mouth.all(edge => role_of(edge, paved, line.reversed(), rules) == :far_end)
}

// Returns none for an edge that has no place in a lane with this center line.
fn role_of(edge: Edge, paved: Outline, line: Segment, rules: Rules) -> Role? {
  (half, slack) = (rules.lane_width / 2.0, length_allowance(paved) / 2.0)
  ends = [line.coordinates_of(edge.segment.from), line.coordinates_of(edge.segment.to)]
  if ends.all(end => (end.y + half).abs() <= slack) { return :right_side }
  if ends.all(end => (end.y - half).abs() <= slack) { return :left_side }
  if ends.any(end => end.y.abs() > half + slack) { return none }

  slant = longest_slant * rules.lane_width
  if ends.all(end => (end.x - line.length()).abs() <= slant) { :far_end } else { none }
}

// Marks the edges that run along a lane's sides.
fn facing(part: Outline, sides: [Edge], id: PieceId) -> Outline {
  claim has_same_segments(result, part)
  claim every i, edge in result.edges {
    identical(edge, part.edges[i])
      or (edge.border == :lane(id)
        and any side in sides { side.segment.reversed() == edge.segment })
  }

  edges = part.edges.map(edge => {
    is_beside = sides.any(side => side.segment.reversed() == edge.segment)
    Edge { ..edge, border: if is_beside { :lane(id) } else { edge.border } }
  })

  Outline { ..part, edges }
}

// The parts cover the land. The first is a lane with a full mouth, and the others are no slivers.
// Their roads are the land's roads, or lie beside the new lane.
pub spec fn lays(division: Division, lane: Lane, id: PieceId, land: Outline, rules: Rules) -> Bool {
  (parts, trims) = (division.parts, 2 * division.fences.size)
  parts.size == division.fences.size + 1
    and parts.size > 1
    and covers(parts, land)
    and keeps_borders(parts[0], land, trims)
    and has_full_mouth(parts[0], lane.opens_onto, rules)
    and every i in 1..parts.size { rules.has_area_and_width(parts[i]) }
    and every part in parts {
      every edge in part.edges {
        comes_from(edge, land, trims)
          or (edge.border == :lane(id) and is_side_of(edge.segment, parts[0]))
      }
    }
}

// It spells out README.md's allowance, so that the code can't widen it unnoticed.
pub spec fn has_full_mouth(paved: Outline, opening: Opening, rules: Rules) -> Bool {
  any mouth in paved.road_stretches() {
    length_of(mouth) >= rules.lane_width - 4.0 * paved.tolerance and match opening {
      :road(number) => every edge in mouth { edge.border is :road(_) }
        and any edge in mouth { edge.border == :road(number) }
      :lane(id) => mouth.size > 0 and every edge in mouth { edge.border == :lane(id) }
    }
  }
}
