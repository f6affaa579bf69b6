// Checks that variation changes the sizes of lots, without costing any or making them oversized.
import lots { Layout, Rules, Segment, Shape }
import random { Rng }
import vectors { vec2 }
import ../geometry/shapes { rectangle, turned }
import ./blocks { block_of }
import ./samples { houses }
import ./sites { rectangular }

fn street_areas(min_area: F64, max_area: F64) -> List<F64> {
  rules = Rules {
    target_area: 400.0,
    min_area,
    max_area,
    min_frontage: 8.0,
    min_width: 8.0,
    layout: each(Layout.across, :strips(40.0)),
    variation: each(0.5, 1.0),
  }

  row = block_of(rectangular(100, 40), rules, each(1..=200)).lots()
  expect row.size == 10 and row.all(lot => lot.status is :lot)
  row.map(lot => lot.outline.area()).sorted_by(area => area)
}

test "a street's ten lots differ in size, within my areas" {
  areas = street_areas(350.0, 450.0)
  expect areas[9] - areas[0] >= 10.0
}

test "they're all the same if my areas leave no room" {
  expect street_areas(400.0, 400.0).all(area => area.is_near(400.0, 1e-6))
}

test "a long row is halved evenly, and then its lots vary" {
  block = block_of(rectangular(400, 20), Rules { ..houses, variation: 1.0 }, each(1..=20))
  row = block.lots()
  expect row.size == 20 and row.all(lot => lot.status is :lot)
  expect row.any(lot => not lot.outline.area().is_near(400.0, 1.0))

  middle = Segment { from: vec2(200.0, 0.0), to: vec2(200.0, 20.0) }
  fences = block.shared_boundaries().map(boundary => boundary.segment)
  expect fences.has(middle) or fences.has(middle.reversed())
}

type Form = plain | tapered | slanted | curved | before_courtyard

fn random_row(form: Form, length: F64, depth: F64, edit rng: Rng) -> Shape {
  (one, other) = (rng.float() - 0.5, rng.float() - 0.5)
  road = if form == :curved {
    List.filled_by(13, i => vec2(F64(i) / 12.0, 0.3 * one * (F64(i) / 4.0).sin()) * length)
  } else {
    List.filled_by(2, i => vec2(F64(i) * length, 0.0))
  }

  back: List<lots.Point> = match form {
    :plain | :curved => road.reversed().map(corner => corner + vec2(0.0, depth))
    :tapered => [vec2(length, depth * (1.0 + 0.5 * one)), vec2(0.0, depth)]
    :slanted => [vec2(length + 12.0 * one, depth), vec2(12.0 * other, depth)]
    :before_courtyard => [vec2(length, 3.0 * depth), vec2(0.0, 3.0 * depth)]
  }

  Shape {
    corners: turned(road + back, rng.below(360)),
    roads: List.filled_by(road.size - 1, i => i),
  }
}

fn check_row(form: Form, seed: u32) {
  var rng = random.new(seed)
  depth = F64(rng.between(15, 45))
  width = 400.0 / depth
  shape = random_row(form, width * F64(rng.between(8, 120)) / 4.0, depth, edit rng)
  shares = [0.0, 0.3, 0.6, 0.8, 0.95, 1.0]
  rules = Rules {
    target_area: 400.0,
    min_area: [100.0, 300.0, 390.0, 400.0][rng.below(4)],
    max_area: [400.0, 410.0, 450.0, 700.0, 1200.0][rng.below(5)],
    min_frontage: width * shares[rng.between(1, 5)],
    min_width: min(width, depth) * shares[rng.below(6)],
    layout: if rng.chance(0.5) { :strips(depth) } else { :across },
    variation: 0.0,
  }

  even = block_of(shape, rules, seed).lots().map(lot => lot.status)
  if even.all(status => status is :lot) {
    varied = block_of(shape, Rules { ..rules, variation: each(0.1, 0.5, 1.0) }, seed).lots()
    expect varied.map(lot => lot.status) == even
  }
}

test "a row with no oversized lot has as many, and none oversized, at any variation" (
  form: Form,
  seed: u32,
) {
  check_row(form, seed)
}

test "so does one that has to shed some land as courtyard" { check_row(:curved, 102265) }

test "fields stay within my areas too" (seed: u32) {
  var rng = random.new(seed)
  shape = Shape { corners: rectangle(20 * rng.between(2, 12), 20 * rng.between(1, 12)), roads: [] }
  rules = Rules {
    target_area: 400.0,
    min_area: 400.0 - 100.0 * rng.float(),
    max_area: 400.0 + 100.0 * rng.float(),
    min_frontage: 0.0,
    min_width: 5.0,
    variation: rng.float(),
  }

  expect block_of(shape, rules, seed).lots().all(lot => lot.status is :lot)
}
