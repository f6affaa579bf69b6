// Divides generated shapes under generated rules, and audits the results.
import lots { Rules }
import random
import ./audit { audit, leaves }
import ./generators { Family, random_rules, random_shape }

test "every block keeps the rules" (family: Family, seed: u32) {
  set_time_limit(120s)
  var rng = random.new(seed)
  shape = random_shape(family, edit rng)
  rules = random_rules(edit rng)
  block = lots.divide(shape, rules, edit rng)
  audit(shape, block)
  expect block.pieces.all(piece => piece.rules == rules)
}

test "dividing pieces again keeps the rules, and leaves the others alone" (
  family: Family,
  seed: u32,
) {
  set_time_limit(120s)
  var rng = random.new(seed)
  shape = random_shape(family, edit rng)
  var block = lots.divide(shape, random_rules(edit rng), edit rng)
  for _ in 0..4 {
    before = block
    chosen = rng.choice(leaves(block)) else panic("a block has a piece")
    rules = Rules { ..random_rules(edit rng), min_area: 40.0, target_area: 120.0, max_area: 200.0 }
    if block.divide_again(chosen.id, rules, edit rng) is :divided(ids) {
      expect before.pieces.all(piece => piece == chosen or block.get(piece.id) == piece)
      expect block.get(chosen.id)?.outline == chosen.outline
      expect leaves(block).size == leaves(before).size - 1 + ids.size
      expect ids.all(id => before.get(id) is none and block.get(id)?.rules == rules)
    } else {
      expect block == before
    }
  }

  audit(shape, block)
}
