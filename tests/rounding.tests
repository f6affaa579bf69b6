// Checks that land which meets a limit exactly still does once its corners have been rounded.
import lots { Layout, PieceId, Point, Rules, Shape, Status }
import random { Rng }
import vectors { vec2 }
import ./blocks { block_of, unaudited_block_of }
import ./samples { even_houses }
import ./sites { Place, far_away, origin, placed }

fn anywhere() -> Place {
  Place { degrees: each(0..360), offset: each(origin, far_away) }
}

fn street(width: F64, depth: F64, place: Place) -> Shape {
  corners: List<Point> = [vec2(0.0, 0.0), vec2(width, 0.0), vec2(width, depth), vec2(0.0, depth)]
  placed(Shape { corners, roads: [0] }, place)
}

// Returns the status of each lot and courtyard.
fn labels(shape: Shape, rules: Rules) -> List<Status> {
  block_of(shape, rules).pieces.filter(piece => not piece.is_divided()).map(piece => piece.status)
}

const ten_lots = List.filled(10, Status.lot)

test "a street of ten frontages has ten lots, anywhere" {
  rules = Rules {
    ..even_houses,
    layout: each(Layout.across, :strips(40.0)),
    variation: each(0.0, 0.5),
  }

  expect labels(street(100.0, 40.0, anywhere()), rules) == ten_lots
}

test "a frontage that a float can't hold still fits ten times, anywhere" {
  rules = Rules {
    ..even_houses,
    target_area: 183.0,
    min_area: 100.0,
    max_area: 300.0,
    min_frontage: 6.1,
    min_width: 5.0,
  }

  expect labels(street(61.0, 30.0, anywhere()), rules) == ten_lots
}

test "lots can have exactly the smallest or the largest area, anywhere" {
  (min_area, max_area) = each((400.0, 700.0), (200.0, 400.0), (400.0, 400.0))
  rules = Rules { ..even_houses, min_area, max_area, min_frontage: 8.0 }
  expect labels(street(100.0, 40.0, anywhere()), rules) == ten_lots
}

test "a shape that meets every limit exactly is one lot, and stays one, anywhere" {
  rules = Rules { ..even_houses, min_area: 400.0, max_area: 400.0 }
  var block = block_of(street(10.0, 40.0, anywhere()), rules), rng = random.new(1)
  expect block.pieces is [only] and only.status == :lot
  expect block.divide_again(PieceId(0), rules, edit rng) == :small_enough
}

test "a real miss still counts, anywhere" {
  place = anywhere()
  expect labels(street(9.999, 40.0, place), even_houses) == [:courtyard(:no_access)]
  expect block_of(street(99.99, 40.0, place), even_houses).lots().size == 9
  expect labels(street(10.0, 39.99, place), Rules { ..even_houses, min_area: 400.0 })
    == [:courtyard(:too_small)]

  expect labels(street(10.0, 40.01, place), Rules { ..even_houses, max_area: 400.0 })
    is [:oversized_lot(_)]
}

test "the allowance is four roundings, and the measures don't include it" {
  place = Place { degrees: 15 * each(0..24), offset: far_away }
  (roundings, is_allowed) = each((3.9, true), (4.1, false))
  miss = roundings * 1e-12 * far_away.y

  short = street(10.0 - miss, 40.0, place)
  expect (labels(short, even_houses) == [:lot]) == is_allowed
  expect (labels(street(10.0 * (10.0 - miss), 40.0, place), even_houses) == ten_lots) == is_allowed
  expect block_of(short, even_houses).pieces[0].outline.frontage().is_near(10.0 - miss, 1e-8)

  exact = Rules { ..even_houses, min_area: 400.0, max_area: 400.0 }
  perimeter = 100.0
  area = 400.0 + each(-miss, miss) * perimeter
  plot = street(10.0, area / 10.0, place)
  expect (labels(plot, exact) == [:lot]) == is_allowed
  expect block_of(plot, exact).pieces[0].outline.area().is_near(area, 1e-6)
}

test "land with no road is no lot, however little frontage is asked for, anywhere" {
  field = Shape { ..street(10.0, 40.0, anywhere()), roads: [] }
  block = unaudited_block_of(field, Rules { ..even_houses, min_frontage: 1e-15 })
  expect block.pieces is [only] and only.status == :courtyard(:no_access)
}

// A street that's a whole number of equal lots, and rules whose target is one of them.
data ExactStreet { shape: Shape, rules: Rules, count: Size }

// Each limit is either met exactly, or with plenty to spare.
fn exact_street(edit rng: Rng) -> ExactStreet {
  count = rng.between(1, 25)
  (width, depth) = (F64(rng.between(30, 300)) / 10.0, F64(rng.between(30, 600)) / 10.0)
  area = width * depth
  rules = Rules {
    target_area: area,
    min_area: area * [1.0, 0.5][rng.below(2)],
    max_area: area * [1.0, 1.75][rng.below(2)],
    min_frontage: width * [1.0, 0.6][rng.below(2)],
    min_width: min(width, depth) * [1.0, 0.6][rng.below(2)],
    layout: if rng.chance(0.5) { :strips(depth) } else { :across },
    variation: 0.0,
  }

  place = Place { degrees: rng.below(360), offset: if rng.chance(0.5) { far_away } else { origin } }
  ExactStreet { shape: street(F64(count) * width, depth, place), rules, count }
}

test "land that meets any of its limits exactly gets all its lots" (seed: u32) {
  var rng = random.new(seed)
  ExactStreet { shape, rules, count } = exact_street(edit rng)
  expect labels(shape, rules) == List.filled(count, Status.lot)
}

test "dividing again finds the same exact lots, and then leaves them alone" (seed: u32) {
  var rng = random.new(seed)
  ExactStreet { shape, rules, count } = exact_street(edit rng)
  var block = block_of(shape, Rules { ..rules, target_area: 1e6, max_area: 1e6 })
  _ = block.divide_again(PieceId(0), rules, edit rng)
  expect block.lots().map(lot => lot.status) == List.filled(count, Status.lot)
  for lot in block.lots() {
    expect block.divide_again(lot.id, rules, edit rng) == :small_enough
  }
}

test "room for exactly one and a half lots makes two, anywhere" {
  expect labels(street(30.0, 20.0, anywhere()), even_houses) == [:lot, :lot]
}

test "land behind a row that has exactly the smallest width is a courtyard, anywhere" {
  block = block_of(street(100.0, 28.0, anywhere()), Rules { ..even_houses, layout: :strips(20.0) })
  expect block.lots().size == 5 and block.courtyards().size == 1
}
