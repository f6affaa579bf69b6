// Checks that lanes pay, by dividing generated shapes with and without them.
import lots { Block, Rules }
import random
import ./audit { audit, audit_call }
import ./generators { Family, random_estates, random_lane_rules, random_shape }

fn check_lanes(family: Family, seed: u32) {
  var rng = random.new(seed)
  shape = random_shape(family, edit rng)
  rules = random_lane_rules(edit rng)
  var same_rng = copy rng
  block = lots.divide(shape, rules, edit rng)
  without = lots.divide(shape, Rules { ..rules, lane_width: 0.0 }, edit same_rng)
  audit(shape, block)
  check_lanes_pay(block, without, 0)
  if block.lanes().is_empty() { expect rng.float() == same_rng.float() }
}

// Compares a call's result with that of a lane width of 0. The call made the pieces from `first`
// on.
pub fn check_lanes_pay(block: Block, without: Block, first: Size, is_exceeded: Bool = false) {
  audit_call(block.pieces[first..])
  if block.pieces[first..].any(piece => piece.is_lane()) {
    rules = block.pieces[first].rules
    expect block.lots().size > without.lots().size
      or (is_exceeded
        and block.lots().size == without.lots().size
        and oversized_count(block, first, rules) < oversized_count(without, first, rules))
  } else {
    expect block.pieces.map(piece => (piece.outline, piece.status))
      == without.pieces.map(piece => (piece.outline, piece.status))
  }
}

// Lots from before the call are judged by its maximum.
fn oversized_count(block: Block, first: Size, rules: Rules) -> Size {
  block.pieces[..first].count(piece => piece.is_lot() and piece.outline.area() > rules.max_area)
    + block.pieces[first..].count(piece => piece.status is :oversized_lot(_))
}

test "lanes keep the rules, and either pay or change nothing" (family: Family, seed: u32) {
  set_time_limit(120s)
  check_lanes(family, seed)
}

test "lanes are taken up again if they give no more lots" {
  check_lanes(:rough, 39)
  check_lanes(:star, 2563)  // This one is a tie.
}

test "lanes are taken up again if one of them serves nothing" {
  check_lanes(:skyline, each(3588, 4864, 7199, 12203))
}

fn check_lanes_again(family: Family, seed: u32) {
  var rng = random.new(seed)
  shape = random_shape(family, edit rng)
  estates = random_estates(edit rng)
  var block = lots.divide(shape, estates, edit rng)
  for _ in 0..4 {
    before = block
    choices = block.lots() + block.courtyards()
    chosen = choices[rng.below(choices.size)]
    rules = random_lane_rules(edit rng)
    var without = copy block, same_rng = copy rng
    _ = block.divide_again(chosen.id, rules, edit rng)
    _ = without.divide_again(chosen.id, Rules { ..rules, lane_width: 0.0 }, edit same_rng)
    expect before.pieces.all(piece => piece == chosen or block.get(piece.id) == piece)
    check_lanes_pay(block, without, before.pieces.size)
  }

  audit(shape, block)
}

test "so do the lanes of pieces that are divided again" (family: Family, seed: u32) {
  set_time_limit(120s)
  check_lanes_again(family, seed)
}
