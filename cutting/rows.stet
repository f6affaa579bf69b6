// Estimates which land the rows will take, before any of them is fenced.
import ../geometry/plane { Segment }

// Part of a line, as shares of its length.
data Interval { start: F64, end: F64 }

// Returns how much of a line is in no row, taking each row as a rectangle on its road's left.
pub fn length_beyond_rows(line: Segment, roads: [Segment], depth: F64) -> F64 {
  var beyond = 0.0, reached = 0.0
  for part in roads
      .filter_map(road => part_in_row(line, road, depth))
      .sorted_by(part => part.start) {
    beyond += max(part.start - reached, 0.0)
    reached = max(reached, part.end)
  }

  (beyond + 1.0 - reached) * line.length()
}

fn part_in_row(line: Segment, road: Segment, depth: F64) -> Interval? {
  if line.is_well_apart_from(road, depth) { return none }

  (from, to) = (road.coordinates_of(line.from), road.coordinates_of(line.to))
  along = try part_between(from.x, to.x, road.length())
  inward = try part_between(from.y, to.y, depth)
  (start, end) = (max(along.start, inward.start), min(along.end, inward.end))
  if start < end { Interval { start, end } } else { none }
}

// Returns where a value that changes steadily along a line is from 0 to the limit.
fn part_between(first: F64, last: F64, limit: F64) -> Interval? {
  if max(first, last) < 0.0 or min(first, last) > limit { return none }
  if first == last { return Interval { start: 0.0, end: 1.0 } }

  (at_zero, at_limit) = (first / (first - last), (first - limit) / (first - last))
  Interval { start: max(min(at_zero, at_limit), 0.0), end: min(max(at_zero, at_limit), 1.0) }
}
