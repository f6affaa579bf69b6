import vectors { vec2 }
import ./shapes { points, rectangle, turned, u_shape }

// A 10 by 10 lot with its southwest corner at this point, before it's turned.
fn lot_at(x: Int, y: Int, roads: List<Int>, degrees: Int) -> Outline {
  Outline.new(turned(points([(x, y), (x + 10, y), (x + 10, y + 10), (x, y + 10)]), degrees), roads)
}

test "rows are ranked from the road back, and each from the road's start, however they're turned" {
  degrees = each(0..90)
  field = Outline.new(turned(rectangle(40, 30), degrees), [0])
  ranking = Ranking.new(field, field, 100.0)
  ranks = List.filled_by(12, i => {
    ranking.rank(lot_at(10 * (i % 4), 10 * (i / 4), if i < 4 { [0] } else { [] }, degrees))
  })

  for i in 1..ranks.size { expect ranks[i - 1] < ranks[i] }
}

test "with no road, lots are ranked from a corner" {
  field = Outline.new(rectangle(40, 30), [])
  ranking = Ranking.new(field, field, 100.0)
  expect ranking.rank(lot_at(10, 10, [], 0)) < ranking.rank(lot_at(20, 0, [], 0))
}

test "a center is weighed by area, and not by corners" {
  center = center_of(Outline.new(u_shape(), []))
  expect distance(center, vec2(45.0, (5400.0 * 30.0 - 1200.0 * 40.0) / 4200.0)) < 1e-9
}
