import random
import vectors { vec2 }
import ../geometry/shapes { points, rectangle, turned, u_shape }
import ../tests/audit { has_neck }
import ../tests/samples { houses }

fn fences_at(xs: [Int]) -> List<Fence> { xs.map(x => points([(x, 0), (x, 30)])) }

test "slivers are merged with their neighbors" {
  land = Outline.new(rectangle(50, 30), [0])
  division = divide(land, fences_at([3, 15, 17, 30, 48]), houses)
  expect division.fences == fences_at([15, 30]) and division.merged_slivers == 3
  expect division.parts.map(part => part.area()) == [450.0, 450.0, 600.0]
}

test "a fence that would take away a part's road isn't built" {
  land = Outline.new(rectangle(50, 30), [0])
  division = divide(land, [points([(0, 15), (50, 15)])] + fences_at([2]), houses)
  expect division.parts == [land] and division.nearest_miss == :no_access
}

test "a fence that would leave a lot with a thin neck isn't built" {
  land = Outline.new(u_shape(), [0, 1, 2, 3, 4, 5, 6, 7])
  expect divide(land, [points([(0, 18), (90, 18)])], houses).nearest_miss == :too_narrow
  expect divide(land, [points([(0, 10), (90, 10)])], houses).parts.size == 2
}

test "land on the left of a back fence can be a courtyard, unless it's a sliver" {
  land = Outline.new(rectangle(50, 30), [0])
  expect divide(land, [points([(0, 15), (50, 15)])], houses, :lots_or_courtyard).parts.size == 2
  expect divide(land, [points([(50, 15), (0, 15)])], houses, :lots_or_courtyard).parts.size == 1
  expect divide(land, [points([(0, 25), (50, 25)])], houses, :lots_or_courtyard).parts.size == 1
}

test "a neck counts along any length of a bent fence" {
  land = Outline.new(u_shape(), [0, 1, 2, 3, 4, 5, 6, 7])
  expect divide(land, [points([(15, 0), (15, 18), (75, 18), (75, 0)])], houses).nearest_miss
    == :too_narrow
  expect divide(land, [points([(15, 0), (15, 10), (75, 10), (75, 0)])], houses).parts.size == 2
}

test "a part with a neck and no road lacks more than access" {
  land = Outline.new(u_shape(), [0])
  expect divide(land, [points([(0, 18), (90, 18)])], houses).nearest_miss == :too_narrow
}

test "a neck counts between a bend of the fence and a corner of the land" {
  notched = points([(0, 0), (100, 0), (100, 80), (70, 80), (50, 40), (30, 80), (0, 80)])
  land = Outline.new(notched, [0])
  expect divide(land, [points([(30, 0), (50, 39), (70, 0)])], houses).nearest_miss == :too_narrow
  expect divide(land, [points([(30, 0), (50, 32), (70, 0)])], houses).parts.size == 2
}

// Whole blocks seldom bring a fence near a corner, so this draws the two close together.
test "a fence near a notch is refused exactly when it would leave a neck" (seed: u32) {
  var rng = random.new(seed)
  tip = vec2(42.0 + 16.0 * rng.float(), 40.0)
  bend = vec2(50.0, 29.0 + 10.0 * rng.float())
  foot = 20.0 + 8.0 * rng.float()
  degrees = rng.below(360)

  notched = points([(0, 0), (100, 0), (100, 80), (70, 80)]) + [tip] + points([(30, 80), (0, 80)])
  land = Outline.new(turned(notched, degrees), [0])
  fence = turned([vec2(foot, 0.0), bend, vec2(100.0 - foot, 0.0)], degrees)
  sides = split(land, fence) else panic("the fence stays below the notch")
  expect divide(land, [fence], houses).fences.is_empty()
    == has_neck(sides.left.corners(), [fence], houses.min_width)
}
