// Proposes routes for a lane into the land that the rows don't reach. It plans a set of parallel
// lanes but only needs one of them, since the land on each side of that gets a plan of its own.
import ../geometry/course { Course }
import ../geometry/extent { axes }
import ../geometry/fences { nearest_along_line }
import ../geometry/outline { Outline, length_of }
import ../geometry/plane { Point, Segment, left_of }
import ../rules { Rules, length_allowance }
import ./back_fence
import ./fronts { main_fronts }
import ./lanes { Route }
import ./rows { length_beyond_rows }

// Trying every road in each search would take cubic time.
const fronts_to_try = 24

// What's known of the land before a direction is chosen.
data Site {
  land: read Outline,
  rules: Rules,

  // The roads and lanes that will have rows, and how deep those are.
  roads: List<Segment>,
  depth: F64,
}

// The lanes that could leave a front in one direction. Each is known by its offset, which is how
// far it is to the right of the front's start.
data Approach { front: read Course, direction: Point }

// A range of offsets whose lanes would all pay, and how good the middle one is.
data Band { approach: Approach, low: F64, high: F64, merit: F64 }

// Returns the best routes first, and none if the land isn't deep.
pub fn propose(land: Outline, row_depth: F64, rules: Rules) -> List<Route> {
  roads = land.road_stretches()
    .filter(stretch => length_of(stretch) >= rules.min_frontage - length_allowance(land))
    .flat_map(stretch => stretch.map(edge => edge.segment))
  site = Site { land, rules, roads, depth: max(row_depth, rules.min_width) }

  fronts = main_fronts(land, rules, fronts_to_try)
  site.bands(fronts).sorted_by(band => -band.merit).flat_map(band => site.routes_in(band))
}

fn Site.bands(self, fronts: [Course]) -> List<Band> {
  main = fronts.first() else return []

  // Lanes keep square to each other, or the rows between them would taper. Another direction has
  // to be much better.
  lane_sides = @land.edges.filter(edge => edge.border is :lane(_)).map(edge => edge.segment)
  grain = (lane_sides.max_by(side => side.length()) else chord_of(main)).direction()
  lengthwise = axes(@land).long.direction
  var bands = List<Band>()
  for front in fronts {
    chord = chord_of(front).direction()
    var tried = List<Point>()
    var lines: List<(Point, F64)> = [
      (left_of(grain), 1.0),
      (grain, 0.9),
      (left_of(chord), 0.4),
      (lengthwise, 0.4),
    ]

    // From a gate that's close to a side of the land, a lane may have to lean away from that side.
    if lane_sides.is_empty() and front.length < @rules.lane_width + 2.0 * @rules.min_width {
      for lean in [-0.6, 0.6] { lines.push((left_of(chord) * 0.8 + chord * lean, 0.1)) }
    }

    for (line, weight) in lines {
      // A lane meets its road at 30 degrees or more.
      direction = if chord.cross(line) > 0.0 { line } else { -line }
      if chord.cross(direction) < 0.5 or tried.any(other => other.dot(direction) > 1.0 - 1e-15) {
        continue
      }

      tried.push(direction)
      bands.append(@bands_of(Approach { front, direction }, weight))
    }
  }

  bands
}

fn chord_of(front: Course) -> Segment {
  Segment { from: front.segments[0].from, to: front.segments[front.segments.size - 1].to }
}

fn Approach.breadth(self) -> F64 {
  chord = chord_of(@front)
  (chord.to - chord.from).cross(@direction)
}

// Sounds the land about twice for each lot's side, and joins up the places where it's deep.
fn Site.bands_of(self, approach: Approach, weight: F64) -> List<Band> {
  breadth = approach.breadth()
  if not breadth >= @rules.lane_width - length_allowance(@land) { return [] }

  // A thread of land can be far longer than its lots would be, side by side.
  lot_sides = breadth / max(@depth, @rules.target_area.sqrt())
  step = breadth / (2.0 * min(lot_sides, @rules.rough_area_count(@land))).ceil()
  var bands = List<Band>(), offset = step / 2.0
  while offset < breadth {
    if @pays_at(approach, offset) {
      low = @end_of_band(approach, offset, max(offset - step, 0.0))
      while offset + step < breadth and @pays_at(approach, offset + step) { offset += step }
      high = @end_of_band(approach, offset, min(offset + step, breadth))
      merit = weight * @gain_at(approach, (low + high) / 2.0)
      bands.push(Band { approach, low, high, merit })
    }

    offset += step
  }

  // A thin band is left to the rows beside it, unless it's only thin because it's a gate.
  thinnest = max(@thinnest_back_land(), 2.0 * @rules.lane_width)
  bands.retain(band => band.high - band.low >= min(thinnest, breadth))

  // The middle bands are favored, since working from one end of a long road would take cubic time.
  count = bands.size
  for i in 0..count {
    bands[i].merit *= F64(min(i + 1, count - i)) / F64((count + 1) / 2)
  }

  bands
}

fn Site.end_of_band(self, approach: Approach, inside: F64, outside: F64) -> F64 {
  var near = inside, far = outside
  for _ in 0..6 {
    middle = (near + far) / 2.0
    if @pays_at(approach, middle) { near = middle } else { far = middle }
  }

  far
}

fn Site.pays_at(self, approach: Approach, offset: F64) -> Bool {
  @gain_at(approach, offset) >= @rules.target_area
}

fn Site.gain_at(self, approach: Approach, offset: F64) -> F64 {
  if @line_at(approach, offset) is some(line) { @gain_of(line) } else { 0.0 }
}

// Estimates the area that a lane's two rows would add, less what the lane takes from other rows.
fn Site.gain_of(self, line: Segment) -> F64 {
  beyond = length_beyond_rows(line, @roads, @depth)
  if beyond < @thinnest_back_land() or line.length() < @rules.min_frontage { return 0.0 }
  beyond * 2.0 * @depth - (line.length() - beyond) * @rules.lane_width
}

// Returns the line from the road to the land's far side.
fn Site.line_at(self, approach: Approach, offset: F64) -> Segment? {
  Approach { front, direction } = approach
  through = front.segments[0].from - left_of(direction) * offset
  for segment in front.segments {
    gate = segment.crossing_with_line(through, direction) else continue
    line = try nearest_along_line(@land, gate, direction)
    return Segment { from: line[0], to: line[1] }
  }

  none
}

fn Site.thinnest_back_land(self) -> F64 {
  back_fence.thinnest_back_land(@depth, @rules) - length_allowance(@land)
}

// A lane runs through if it can, and otherwise stops short of the far side.
fn Site.routes_in(self, band: Band) -> List<Route> {
  breadth = band.high - band.low
  is_snug = (breadth - @rules.lane_width).abs() <= length_allowance(@land)
  width = if is_snug { breadth } else { @rules.lane_width }

  lines = @offsets_in(band, width).filter_map(offset => @line_at(band.approach, offset))
  shortened = lines.flat_map(line => @shortenings(line)).sorted_by(line => -@gain_of(line))
  lines.map(center_line => Route { center_line, width })
    + shortened.map(center_line => Route { center_line, width, stops_short: true })
}

// The more sharply a lane would meet the far side, the sooner it has to stop.
fn Site.shortenings(self, line: Segment) -> List<Segment> {
  [1.0, 1.5, 2.0, 3.0, 4.0, 6.0, 9.0, 16.0]
    .map(rows => line.length() - rows * @depth)
    .filter(length => length > @depth)
    .map(length => Segment { ..line, to: line.from + line.direction() * length })
    .filter(shorter => @gain_of(shorter) >= @rules.target_area)
}

// Returns the middle few lanes of the plan, then places beside those, and then the band's middle
// and ends.
fn Site.offsets_in(self, band: Band, width: F64) -> List<F64> {
  // There are enough lanes for the rows to take in all the land between them.
  (breadth, period) = (band.high - band.low, 2.0 * @depth + width)
  fewest = ((breadth - @thinnest_back_land()) / (period + @thinnest_back_land())).ceil()
  count = max(max((breadth / period).round(), fewest), 1.0)

  middle = (count / 2.0).floor()
  planned = [middle, middle - 1.0, middle + 1.0]
    .filter(i => 0.0 <= i < count)
    .map(i => band.low + breadth * (i + 0.5) / count)

  (first, last) = (band.low + width / 2.0, band.high - width / 2.0)
  nudged = planned.flat_map(offset => [offset - @depth / 4.0, offset + @depth / 4.0])
  planned + nudged.filter(offset => first < offset < last) + [(first + last) / 2.0, first, last]
}
