import ../geometry/shapes { points }
import ../tests/blocks { block_of }
import ../tests/generators { Family, random_rules, random_shape }
import ../tests/samples { houses }

test "shallow land is a row even if its road is broken into short fronts, and deep land isn't" {
  road = [0, 40, 80].flat_map(x => points([(x, 0), (x + 20, 0), (x + 20, 10), (x + 40, 10)]))
  (depth, count) = each((45, some(12.0)), (75, none))
  land = Outline.new(road + points([(120, depth), (0, depth)]), List.filled_by(11, i => i))
  expect row_to_vary(land, houses)?.lots == count
}

test "a forecast agrees with what dividing gives, from any seed" (family: Family, seed: u32) {
  set_time_limit(120s)
  var rng = random.new(seed)
  shape = random_shape(family, edit rng)
  rules = random_rules(edit rng)
  block = block_of(shape, without_variation(rules), seed)
  :divided(cut) = block.pieces[0].status else return

  division = Division { parts: cut.parts.map(id => block.pieces[Int(id)].outline) }
  made = block.lots()
  expected: Int? = if made.all(lot => lot.status is :lot) { made.size } else { none }
  expect ordinary_lots_from(division, rules) == expected
}
