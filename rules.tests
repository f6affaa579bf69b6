import ./geometry/shapes { rectangle }
import ./tests/samples { houses, rows }

test "land is fit for a lot right at the limits, and not below them" {
  expect houses.shortfall(Outline.new(rectangle(10, 20), [0])) is none
  expect houses.shortfall(Outline.new(rectangle(25, 8), [0])) is none
  expect houses.shortfall(Outline.new(rectangle(10, 19), [0])) == :too_small
  expect houses.shortfall(Outline.new(rectangle(50, 7), [0])) == :too_narrow
  expect houses.shortfall(Outline.new(rectangle(9, 50), [0, 2])) == :no_access
}

test "the number of lots is nearest to the target, unless they would be oversized" {
  expect houses.lot_count(590.0) == 1.0 and houses.lot_count(610.0) == 2.0
  expect Rules { ..houses, max_area: 500.0 }.lot_count(590.0) == 2.0
}

test "land that's a hair short of one and a half lots counts as two, unless the count is rough" {
  land = Outline.new(rectangle(30, 20).map(corner => corner * (1.0 - 1e-14)), [0])
  expect houses.needs_dividing(land) and houses.area_count(land) == 2.0
  expect houses.rough_area_count(land) == 1.0
}

test "rules that make no sense are refused" {
  bad = each(-1.0, F64.nan(), F64.infinity())
  expect houses.validate(1000.0) succeeds
  expect houses.validate(1e15) fails :too_many_lots
  expect Rules { ..houses, min_area: 0.0 }.validate(1000.0) fails :bad_areas
  expect Rules { ..houses, min_area: bad }.validate(1000.0) fails :bad_areas
  expect Rules { ..houses, target_area: bad }.validate(1000.0) fails :bad_areas
  expect Rules { ..houses, max_area: bad }.validate(1000.0) fails :bad_areas
  expect Rules { ..houses, min_frontage: bad }.validate(1000.0) fails :bad_frontage
  expect Rules { ..houses, min_width: bad }.validate(1000.0) fails :bad_width
  expect Rules { ..houses, layout: :strips(bad) }.validate(1000.0) fails :bad_depth
  expect Rules { ..houses, variation: bad }.validate(1000.0) fails :bad_variation
}

test "a lane width has to be a length, and needs strips unless it's 0" {
  bad = each(-1.0, F64.nan(), F64.infinity())
  expect Rules { ..rows, lane_width: 4.0 }.validate(1000.0) succeeds
  expect Rules { ..rows, lane_width: bad }.validate(1000.0) fails :bad_lane_width
  expect Rules { ..houses, lane_width: 4.0 }.validate(1000.0) fails :lanes_need_strips
}

test "there's no limit on lots by default, and one under 1 is refused" {
  expect houses.lot_limit is none
  expect Rules { ..houses, lot_limit: each(1, Int.max_value()) }.validate(1000.0) succeeds

  bad = each(0, -1, Int.min_value())
  expect Rules { ..houses, lot_limit: bad }.validate(1000.0) fails :bad_lot_limit
}
