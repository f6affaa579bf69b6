// Proposes straight cuts at right angles to one of the land's axes.
import random { Rng }
import ../geometry/extent { Axes, Span, axes }
import ../geometry/fences { Fence, along_line }
import ../geometry/outline { Outline }
import ../geometry/plane { Point, Segment, left_of }
import ../rules { Rules }
import ./shares { Share, Station, about_half, is_nearly_all, position_of }

// Returns the cut near the middle that leaves room for a whole number of lots on each side. Large
// land also gets a cut to each side of that, in case the first one only grazes a corner.
pub fn balanced(land: Outline, axis: Span, rules: Rules, edit rng: Rng) -> List<List<Fence>> {
  count = rules.area_count(land)
  half = about_half(count, rules, edit rng)
  step = (count / 8.0).floor()
  marks: List<F64> = if step > 0.0 { [half, half - step, half + step] } else { [half] }
  marks.map(mark => {
    area = Share { area: land.area(), count }.area_for(mark, axis.length(), rules, edit rng)
    by_area = position_with(area, land, axis)
    cut_at(land, axis, at_whole_frontages(by_area, axis.length(), count, land, rules))
  })
}

// If there's no frontage for another lot, a cut is moved to leave a whole number of frontages.
fn at_whole_frontages(position: F64, length: F64, count: F64, land: Outline, rules: Rules) -> F64 {
  frontages = rules.frontage_count(length, land)
  if not 2.0 <= frontages <= count { return position }

  whole = length * (frontages * position / length).round().clamp(1.0, frontages - 1.0) / frontages
  if frontages < count { return whole }

  // Lots that just fit side by side can still vary, by the frontage that each has over the minimum.
  leeway = rules.variation * max(length / count - rules.min_frontage, 0.0)
  position.clamp(whole - leeway, whole + leeway)
}

// Returns cuts all along the axis, from the middle outward.
pub fn anywhere(land: Outline, axis: Span) -> List<List<Fence>> {
  [10, 9, 11, 8, 12, 7, 13, 6, 14, 5, 15, 4, 16, 2, 18].map(
    twentieths => cut_at(land, axis, axis.length() * F64(twentieths) / 20.0)
  )
}

// Returns cuts that take a little off one end of the land, and leave it on their right. The
// smallest come first, which make a single lot.
pub fn trims(land: Outline, rules: Rules) -> List<List<Fence>> {
  Axes { long, short } = axes(land)
  var cuts = List<List<Fence>>()
  for area in [rules.target_area, 0.95 * rules.max_area, 2.0 * rules.max_area] {
    if is_nearly_all(area, land) { continue }

    for axis in [long, long.reversed(), short, short.reversed()] {
      cuts.push(cut_at(land, axis, position_with(land.area() - area, land, axis)))
    }
  }

  cuts
}

// Estimates the position along the axis that has this much land before it.
fn position_with(area: F64, land: Outline, axis: Span) -> F64 {
  var low = Station { position: 0.0, area: 0.0 }
  var high = Station { position: axis.length(), area: land.area() }
  for _ in 0..6 {
    position = (low.position + high.position) / 2.0
    middle = Station { position, area: area_before(land, axis.point_at(position), axis.direction) }
    if middle.area < area { low = middle } else { high = middle }
  }

  position_of(area, [low, high])
}

fn cut_at(land: Outline, axis: Span, position: F64) -> List<Fence> {
  along_line(land, axis.point_at(position), left_of(axis.direction))
}

// Returns the area of the land that's behind a point, for someone who faces in this direction.
fn area_before(land: Outline, point: Point, direction: Point) -> F64 {
  // The edges that the cut would add run through the point, so they add nothing to this sum.
  var doubled = 0.0
  for edge in land.edges {
    Segment { from, to } = edge.segment
    is_from_behind = direction.dot(from - point) < 0.0
    if edge.segment.crossing_with_line(point, left_of(direction)) is some(crossing) {
      part = if is_from_behind {
        Segment { from, to: crossing }
      } else {
        Segment { from: crossing, to }
      }

      doubled += part.side_of(point)
    } else if direction.dot(edge.segment.middle() - point) < 0.0 {
      doubled += edge.segment.side_of(point)
    }
  }

  doubled / 2.0
}
