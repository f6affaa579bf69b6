// Recovers the slanted lines that were traced as staircases, as they are on a tile map.
import ./plane { Point, Segment, segments_along, simplified }

// Returns the path with a line through the middle of each staircase. That's two or more steps in a
// row, none of which rises by more than the highest.
pub fn without_stairs(path: [Point], highest: F64) -> List<Point> {
  edges = segments_along(path)
  var smooth = List<Point>(), next = 0
  for (first, end) in staircases(edges, highest) {
    // If the path starts or ends on a step, keeping that corner would leave a kink.
    if first == 0 and edges[0].length() <= highest { next = 1 }
    smooth.extend(path[next..first + 1])
    smooth.append(middle_line(edges[first..end]))
    next = if end == edges.size and edges[end - 1].length() <= highest { end + 1 } else { end }
  }

  smooth.extend(path[next..])
  smooth.dedup()
  smooth
}

// Returns ranges of the edges. Two staircases share an edge where they meet at a tip.
fn staircases(edges: [Segment], highest: F64) -> List<(Int, Int)> {
  var found = List<(Int, Int)>(), first = 0
  for last in 1..edges.size {
    if last + 1 < edges.size and is_step(edges[last - 1], edges[last], edges[last + 1], highest) {
      continue
    }

    if last - first > 2 { found.push((first, last + 1)) }
    first = last
  }

  found
}

// Whether a path turns sharply onto an edge, and then turns back. An edge that's much longer than
// the highest rise is a straight stretch in its own right.
fn is_step(before: Segment, edge: Segment, after: Segment, highest: F64) -> Bool {
  edge.length() <= 4.0 * highest
    and min(edge.length(), max(before.length(), after.length())) <= highest
    and before.direction().dot(edge.direction()) < 0.75
    and before.direction().dot(after.direction()) > 0.99
}

// The edges' middles stray from the traced line by up to half a rise, which is evened out too.
fn middle_line(stairs: [Segment]) -> List<Point> {
  var rise = 0.0
  for i in 1..stairs.size {
    rise = max(rise, min(stairs[i - 1].length(), stairs[i].length()))
  }

  simplified(stairs.map(edge => edge.middle()), 0.6 * rise)
}
