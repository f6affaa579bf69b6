// Checks that limits are met, by dividing generated shapes with and without them.
import lots { Block, Piece, Rules }
import random { Rng }
import ./audit { audit, audit_call }
import ./blocks { block_of }
import ./generated_lanes { check_lanes_pay }
import ./generators {
  Family, each_kind_of_rules, random_estates, random_gated_field, random_lane_rules, random_rules,
  random_shape,
}
import ./samples { limited, pitches }

// Returns a limit that's low, near the number of lots with lanes or without, or anywhere up to it.
fn random_limit(full: Size, without_lanes: Size, edit rng: Rng) -> Int {
  max([1, without_lanes, full, rng.below(full + 1)][rng.below(4)] + rng.below(4) - 1, 1)
}

fn new_lots(block: Block, first: Size) -> List<Piece> {
  block.pieces[first..].filter(piece => piece.is_lot())
}

// Compares a call's result with that of no limit.
fn check_limit_met(block: Block, full: Block, first: Size, limit: Int) {
  if new_lots(full, first).size > limit {
    expect new_lots(block, first).size == limit
  } else {
    expect block.pieces.map(piece => (piece.id, piece.outline, piece.status))
      == full.pieces.map(piece => (piece.id, piece.outline, piece.status))
  }
}

fn check_limit(family: Family, seed: u32) {
  var rng = random.new(seed)
  shape = random_shape(family, edit rng)
  rules = each_kind_of_rules(edit rng)
  var full_rng = copy rng, plain_rng = copy rng, limited_rng = copy rng, same_rng = copy rng
  full = lots.divide(shape, rules, edit full_rng)
  without_lanes = lots.divide(shape, Rules { ..rules, lane_width: 0.0 }, edit plain_rng).lots().size

  limit = random_limit(full.lots().size, without_lanes, edit rng)
  block = lots.divide(shape, limited(rules, limit), edit limited_rng)
  audit(shape, block)
  check_limit_met(block, full, 0, limit)
  without = lots.divide(shape, Rules { ..rules, lane_width: 0.0, lot_limit: limit }, edit same_rng)
  check_lanes_pay(block, without, 0, full.lots().size > limit)
  if limit >= full.lots().size { expect limited_rng.float() == full_rng.float() }
  if full.lanes().is_empty() and block.lanes().is_empty() {
    expect block.pieces.map(piece => piece.outline) == full.pieces.map(piece => piece.outline)
  }
}

test "a limit is met exactly, or else changes nothing" (family: Family, seed: u32) {
  set_time_limit(120s)
  check_limit(family, seed)
}

test "lanes can pay under a limit, though they wouldn't without one" { check_limit(:band, 100042) }

test "a small limit is met behind any gates" {
  set_time_limit(120s)
  var rng = random.new(each(0..2000))
  (shape, limit) = (random_gated_field(0.0, edit rng), each(1, 2))
  var full_rng = copy rng
  block = lots.divide(shape, limited(pitches, limit), edit rng)
  audit_call(block.pieces)
  check_limit_met(block, lots.divide(shape, pitches, edit full_rng), 0, limit)
}

test "a small limit keeps no oversized lot if there would be enough others without it" (seed: u32) {
  set_time_limit(120s)
  var rng = random.new(seed)
  (shape, limit) = (random_gated_field(each(0.0, 30.0), edit rng), rng.between(1, 6))

  // Each gate is now enough for a lot, which could take in the whole field.
  rules = Rules { ..pitches, min_frontage: 4.0 }
  var full_rng = copy rng
  if lots.divide(shape, rules, edit full_rng).lots().count(lot => lot.status is :lot) >= limit {
    kept = lots.divide(shape, limited(rules, limit), edit rng).lots()
    expect kept.size == limit and kept.all(lot => lot.status is :lot)
  }
}

fn check_limit_again(family: Family, seed: u32) {
  var rng = random.new(seed)
  shape = random_shape(family, edit rng)
  estates = Rules { ..random_estates(edit rng), lot_limit: 1 + rng.below(8) }
  var block = lots.divide(shape, estates, edit rng)
  for _ in 0..4 {
    (before, first) = (block, block.pieces.size)
    choices = block.lots() + block.courtyards()
    chosen = choices[rng.below(choices.size)]
    rules = if rng.chance(0.7) { random_lane_rules(edit rng) } else { random_rules(edit rng) }
    limit = 1 + rng.below(12)
    with_limit = limited(rules, limit)

    var full = copy block, without = copy block, full_rng = copy rng, plain_rng = copy rng
    _ = full.divide_again(chosen.id, rules, edit full_rng)
    _ = without.divide_again(chosen.id, Rules { ..with_limit, lane_width: 0.0 }, edit plain_rng)
    _ = block.divide_again(chosen.id, with_limit, edit rng)
    expect before.pieces.all(piece => piece == chosen or block.get(piece.id) == piece)
    check_lanes_pay(block, without, first, new_lots(full, first).size > limit)

    // Lanes have to pay, and turning one lot into one lot only does if that mends an oversized one.
    can_mend = chosen.outline.area() > rules.max_area + 1e-3
      and new_lots(full, first).size > limit
      and new_lots(full, first).any(lot => lot.status is :lot)
    if limit == 1 and chosen.is_lot() and without == before and not can_mend {
      expect block == before
    } else {
      check_limit_met(block, full, first, limit)
    }
  }

  audit(shape, block)
}

test "so is the limit on a piece that's divided again" (family: Family, seed: u32) {
  set_time_limit(120s)
  check_limit_again(family, seed)
}

test "lanes pay by mending a lot that's barely oversized" { check_limit_again(:band, 100499) }

test "no lot grows to take in the land of a lane that the limit left out" {
  (seed, limit) = each((345, 107), (1083, 29), (1743, 5), (2253, 40))
  var rng = random.new(seed)
  shape = random_shape(:rough, edit rng)
  for _ in 0..8 { _ = rng.next() }  // The cases were found with the generator this far along.
  block = lots.divide(shape, limited(pitches, limit), edit rng)
  expect block.lots().size == limit and block.lots().all(lot => lot.status is :lot)
}

test "a limit is still met if fewer lanes give more oversized lots, or a larger one" {
  (seed, limit) = each((194, 2), (2764, 1))
  var rng = random.new(seed)
  shape = random_shape(:rough, edit rng)
  expect block_of(shape, limited(random_lane_rules(edit rng), limit)).lots().size == limit
}

test "but a larger one is the last resort" {
  var rng = random.new(3767)
  shape = random_shape(:oval, edit rng)
  rules = random_lane_rules(edit rng)
  largest =
    block_of(shape, rules).lots().map(lot => lot.outline.area()).max() else panic("it has lots")
  kept = block_of(shape, limited(rules, 2)).lots()
  expect kept.size == 2 and kept.all(lot => lot.outline.area() <= largest)
}

test "a blind lane that ends within rounding of the outline can be selected under a limit" {
  var rng = random.new(1679)
  shape = random_shape(:skyline, edit rng)
  limit = each(3, 4, 5)
  rules = Rules {
    target_area: 300.0,
    min_area: 300.0,
    max_area: 1e300,
    min_frontage: 1.0,
    min_width: 30.0,
    layout: :strips(8.0),
    variation: 1.0,
    lane_width: 1e-9,
    lot_limit: limit,
  }

  expect lots.divide(shape, rules, edit rng).lots().size == limit
}
