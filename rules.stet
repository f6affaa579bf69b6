// What the caller asks of a lot.
import ./geometry/extent { find_circle }
import ./geometry/outline { Outline, length_of, road_length }
import ./geometry/plane { Point }

pub type Layout =
  | across       // Land is halved across its long direction, again and again.
  | strips(F64)  // Rows of lots about this deep line the roads, with courtyards behind them.

// Lengths are in the unit of the shape's coordinates, and areas in its square.
pub data Rules {
  // The area to aim for.
  target_area: F64,

  // A piece that would be smaller is a sliver, and is merged with its neighbor.
  min_area: F64,

  // A lot that's larger is oversized, and says why it was left whole.
  max_area: F64,

  // Each lot has an unbroken stretch of road or lane that's this long. With 0, lots need no road.
  min_frontage: F64,

  // A circle this wide fits inside each piece but a lane.
  min_width: F64,

  layout: Layout = :across,

  // How much the lots differ in size, from 0 for as little as possible to 1. It stays within the
  // areas.
  variation: F64 = 0.5,

  // With strips, lanes this wide are laid into land that the rows can't reach. With 0, none are.
  lane_width: F64 = 0.0,

  // The most lots that one call may make. Those within the areas are kept first, nearest the roads
  // first, and the rest are spare.
  lot_limit: Int? = none,
}

pub type RulesError =
  | bad_areas
  | bad_frontage
  | bad_width
  | bad_depth
  | bad_variation
  | too_many_lots
  | bad_lane_width
  | lanes_need_strips
  | bad_lot_limit

pub RulesError is Shown {
  fn text(self) -> Text {
    match self {
      :bad_areas => "the areas must be finite, with 0 < min_area <= target_area <= max_area"
      :bad_frontage => "min_frontage must be finite, and 0 or more"
      :bad_width => "min_width must be finite, and 0 or more"
      :bad_depth => "the depth of strips must be finite, and more than 0"
      :bad_variation => "variation must be from 0 to 1"
      :too_many_lots => "target_area asks for over 2^32 lots, which wouldn't fit in memory"
      :bad_lane_width => "lane_width must be finite, and 0 or more"
      :lanes_need_strips => "lanes need strips, so lane_width must be 0 with the across layout"
      :bad_lot_limit => "lot_limit must be 1 or more, or none for no limit"
    }
  }
}

const max_lots = 4_294_967_296.0

// Checks that the rules make sense for dividing this much land.
pub fn Rules.validate(self, area: F64) fails RulesError {
  if not 0.0 < @min_area <= @target_area <= @max_area < F64.infinity() { fail :bad_areas }
  if not 0.0 <= @min_frontage < F64.infinity() { fail :bad_frontage }
  if not 0.0 <= @min_width < F64.infinity() { fail :bad_width }
  if @layout is :strips(depth) and not 0.0 < depth < F64.infinity() { fail :bad_depth }
  if not 0.0 <= @variation <= 1.0 { fail :bad_variation }
  if area / @target_area > max_lots { fail :too_many_lots }
  if not 0.0 <= @lane_width < F64.infinity() { fail :bad_lane_width }
  if @lane_width > 0.0 and @layout is :across { fail :lanes_need_strips }
  if @lot_limit is some(limit) and limit < 1 { fail :bad_lot_limit }
}

// How far a frontage may fall short. Each of its ends can be moved by the tolerance, onto a corner,
// and this is twice what that can take.
pub fn length_allowance(land: Outline) -> F64 { 4.0 * land.tolerance }

// How far an area may be under the minimum, or over the maximum. Other modules get it by passing
// their land to a method of Rules.
fn area_allowance(land: Outline) -> F64 { length_allowance(land) * length_of(land.edges) }

// Why some land isn't a lot.
pub type Shortfall =
  | too_small
  | too_narrow
  | no_access
  | spare  // It's fit to be a lot, and lacks only a place within lot_limit.

// What makes land unfit to be a lot. They're in the order that they're tested, so a later one is a
// nearer miss.
internal table Fault | shortfall: Shortfall {
  too_small          | :too_small
  too_narrow         | :too_narrow
  no_access          | :no_access
}

// Returns none if the land is fit to be a lot.
pub fn Rules.shortfall(self, land: Outline) -> Shortfall? {
  claim if result is none | some(:no_access) { @has_area_and_width(land) }

  @fault(land)?.shortfall
}

internal fn Rules.fault(self, land: Outline) -> Fault? {
  claim if result is none | some(:no_access) { @has_area_and_width(land) }

  if not land.area() >= @min_area - area_allowance(land) { return :too_small }
  if @min_width > 0.0 and find_circle(land, @min_width) is none { return :too_narrow }
  if @has_access(land) { none } else { :no_access }
}

internal fn Rules.has_access(self, land: Outline) -> Bool {
  // The allowance may be more than all the frontage that's asked for.
  frontage = land.frontage()
  if @min_frontage > 0.0 and not frontage > 0.0 { return false }
  frontage >= @min_frontage - length_allowance(land)
}

internal fn Rules.is_oversized(self, land: Outline) -> Bool {
  land.area() > @max_area + area_allowance(land)
}

// Whether the land is too large for this many lots, even if they all have the largest area.
internal fn Rules.is_oversized_for(self, count: F64, land: Outline) -> Bool {
  land.area() > count * (@max_area + area_allowance(land))
}

// Whether both halves of the land would have the smallest area.
internal fn Rules.has_area_for_two(self, land: Outline) -> Bool {
  land.area() / 2.0 >= @min_area - area_allowance(land)
}

// Returns the whole number of lots that comes nearest to the target, and leaves none of them too
// large. The allowance is how far rounding may have changed the area.
pub fn Rules.lot_count(self, area: F64, allowance: F64 = 0.0) -> F64 {
  max(((area + allowance) / @target_area).round(), (area / (@max_area + allowance)).ceil())
}

pub fn Rules.has_room_for_more(self, area: F64, allowance: F64 = 0.0) -> Bool {
  area > @max_area + allowance or @lot_count(area, allowance) >= 2.0
}

// Whether the land should be more than one lot.
internal fn Rules.needs_dividing(self, land: Outline) -> Bool {
  @has_room_for_more(land.area(), area_allowance(land))
}

// Returns how many lots the land should be, going by its area.
internal fn Rules.area_count(self, land: Outline) -> F64 {
  @lot_count(land.area(), area_allowance(land))
}

// The same without the allowance, so rounding may put it out by one. That will do for choosing
// which cuts to try, but not for sharing out land. Using area_count instead would move some fences.
internal fn Rules.rough_area_count(self, land: Outline) -> F64 { @lot_count(land.area()) }

// Returns how many lots could get their frontage from a length of the land. That's infinite if any
// frontage will do.
internal fn Rules.frontage_count(self, length: F64, land: Outline) -> F64 {
  (length / max(@min_frontage - length_allowance(land), 0.0)).floor()
}

// The same for their width, which a neck may fall short of by the tolerance.
internal fn Rules.width_count(self, length: F64, land: Outline) -> F64 {
  (length / max(@min_width - land.tolerance, 0.0)).floor()
}

// The same for both at once, along all of the land's roads. That's infinite if lots need no road.
internal fn Rules.roadside_count(self, land: Outline) -> F64 {
  if @min_frontage == 0.0 { return F64.infinity() }

  road = road_length(land)
  min(@frontage_count(road, land), @width_count(road, land))
}

// The rest are terms for claims. They spell out README.md's allowance, so that the code can't widen
// it unnoticed.
spec fn stated_area_allowance(land: Outline) -> F64 { 4.0 * land.tolerance * length_of(land.edges) }

internal spec fn Rules.has_frontage(self, land: Outline) -> Bool {
  land.frontage() >= @min_frontage - 4.0 * land.tolerance
    and if @min_frontage > 0.0 { land.frontage() > 0.0 }
}

internal spec fn Rules.has_area(self, land: Outline) -> Bool {
  land.area() >= @min_area - stated_area_allowance(land)
}

internal spec fn Rules.is_over_max_area(self, land: Outline) -> Bool {
  land.area() > @max_area + stated_area_allowance(land)
}

// Whether the land is no sliver.
internal spec fn Rules.has_area_and_width(self, land: Outline) -> Bool {
  @has_area(land)
    and if @min_width > 0.0 {
      any center: Point { land.clearance(center) >= @min_width / 2.0 - land.tolerance }
    }
}
