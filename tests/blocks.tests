// Divides shapes for tests.
import lots { Block, Rules, Shape }
import random
import ./audit { audit, audit_call }

// Divides a shape, and audits the result.
pub fn block_of(shape: Shape, rules: Rules, seed: Int = 1) -> Block {
  block = unaudited_block_of(shape, rules, seed)
  audit(shape, block)
  audit_call(block.pieces)
  block
}

// This is for land that's beyond the audit's own arithmetic, or that it would take too long over.
pub fn unaudited_block_of(shape: Shape, rules: Rules, seed: Int = 1) -> Block {
  var rng = random.new(seed)
  lots.divide(shape, rules, edit rng)
}
