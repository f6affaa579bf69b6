// Checks that the lots are good ones, on average over many generated shapes.
import lots { Shape }
import random
import ./generators { Family, random_shape, rough }
import ./samples { pitches, rows }
import ./sites { with_roads_all_around }

// Laying no lane would pass the audit too.
test "lanes from one road usually leave little courtyard, and few lots oversized" {
  set_time_limit(120s)
  var rng = random.new(1), missed = 0, all_lots = 0, oversized = 0
  for i in 0..400 {
    corners = random_shape(Family.all[i % 4], edit rng).corners
    block = lots.divide(Shape { corners, roads: [rng.below(corners.size)] }, pitches, edit rng)
    var courtyard = 0.0
    for yard in block.courtyards() { courtyard += yard.outline.area() }
    if courtyard > 0.2 * block.pieces[0].outline.area() { missed += 1 }
    all_lots += block.lots().size
    oversized += block.lots().count(lot => lot.status is :oversized_lot(_))
  }

  expect missed < 40 and oversized < all_lots / 200
}

// Leaving every shape whole would pass the audit, so this checks that the lots are good ones.
test "most lots in strips are near the target, and few are oversized" {
  set_time_limit(120s)
  var rng = random.new(1), areas = List<F64>(), oversized = 0, courtyards = 0
  for i in 0..400 {
    corners = random_shape(Family.all[i % 4], edit rng).corners
    block = lots.divide(with_roads_all_around(corners), rows, edit rng)
    areas.extend(block.lots().map(lot => lot.outline.area()))
    oversized += block.lots().count(lot => lot.status is :oversized_lot(_))
    courtyards += block.courtyards().size
  }

  expect oversized < areas.size / 200 and courtyards < 250
  expect areas.count(area => 300.0 <= area <= 500.0) > areas.size * 8 / 10
}

test "a jagged ring road seldom leaves a huge lot, or slices up its courtyard" {
  set_time_limit(120s)
  var rng = random.new(1), huge = 0, courtyards = 0
  for _ in 0..100 {
    block = lots.divide(with_roads_all_around(rough(120.0, edit rng)), rows, edit rng)
    huge += block.lots().count(lot => lot.outline.area() > 2.0 * rows.max_area)
    courtyards += block.courtyards().size
  }

  expect huge <= 2 and courtyards < 250
}
