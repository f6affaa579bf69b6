// Checks that variation changes the sizes of lots, without costing any or making them oversized.
import lots { Layout, Piece, Rules, Shape }
import random
import ../geometry/shapes { rectangle }

fn lots_of(shape: Shape, rules: Rules, seed: Int) -> List<Piece> {
  var rng = random.new(seed)
  lots.divide(shape, rules, edit rng).lots()
}

fn street_areas(min_area: F64, max_area: F64) -> List<F64> {
  rules = Rules {
    target_area: 400.0,
    min_area,
    max_area,
    min_frontage: 8.0,
    min_width: 8.0,
    layout: each(Layout.across, :strips(40.0)),
    variation: each(0.5, 1.0),
  }

  row = lots_of(Shape { corners: rectangle(100, 40), roads: [0] }, rules, each(1..=200))
  expect row.size == 10 and row.all(lot => lot.status is :lot)
  row.map(lot => lot.outline.area()).sorted_by(area => area)
}

test "a street's ten lots differ in size, within my areas" {
  areas = street_areas(350.0, 450.0)
  expect areas[9] - areas[0] >= 10.0
}

test "they're all the same if my areas leave no room" {
  expect street_areas(400.0, 400.0).all(area => area.is_near(400.0, 1e-6))
}
