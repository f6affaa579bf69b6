// Ranks lots by how near they are to the marked roads.
import ./outline { Outline }
import ./plane { Point, Segment, distance }

pub type Ranking {
  roads: List<Segment>,

  // Of lots that are equally near a road, those nearer this point come first, and so stay together.
  start: Point,

  // Distances are counted in whole steps, or rounding would shuffle the lots of one row.
  step: F64,
}

// The land is the part of the shape that the lots are in.
pub fn Ranking.new(shape: Outline, land: Outline, lot_area: F64) -> Ranking {
  front = land.road_stretches().first() else land.edges
  Ranking {
    roads: marked_roads(shape),
    start: front[0].segment.from,
    step: lot_area.sqrt() / 1024.0,
  }
}

// Returns a key to sort by. Lots on a road come first, and the others follow by their centers.
pub fn Ranking.rank(self, lot: Outline) -> (F64, F64) {
  if marked_roads(lot).map(road => road.distance_to(@start)).min() is some(along) {
    return (-1.0, along)
  }

  center = center_of(lot)
  ((@distance_to_road(center) / @step).round(), distance(center, @start))
}

// Is infinite if there's no road.
fn Ranking.distance_to_road(self, point: Point) -> F64 {
  var nearest = F64.infinity()
  for road in @roads { nearest = min(nearest, road.distance_to(point)) }
  nearest
}

fn marked_roads(land: Outline) -> List<Segment> {
  land.edges.filter(edge => edge.border is :road(_)).map(edge => edge.segment)
}

// Returns the center of gravity.
fn center_of(land: Outline) -> Point {
  origin = land.edges[0].segment.from
  var moment = Point { x: 0.0, y: 0.0 }
  for edge in land.edges {
    Segment { from, to } = edge.segment
    moment += ((from - origin) + (to - origin)) * edge.segment.side_of(origin)
  }

  origin + moment / (6.0 * land.area())
}
