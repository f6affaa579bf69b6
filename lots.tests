import random
import ./geometry/shapes { oval, points, rectangle, turned }
import ./tests/blocks { block_of, unaudited_block_of }
import ./tests/samples { even_houses, houses, rows }
import ./tests/sites { rectangular, with_roads_all_around }

fn statuses(block: Block) -> List<Status> { block.pieces.map(piece => piece.status) }

test "with no variation, a street is divided into equal lots" {
  block = block_of(rectangular(140, 20), even_houses)
  expect block.lots().size == 7 and block.courtyards().is_empty()
  expect block.lots().all(lot => lot.outline.area().is_near(400.0, 1e-9))
}

test "the tree records each cut and its parts" {
  block = block_of(rectangular(40, 20), even_houses)
  parts = [PieceId(1), PieceId(2)]
  cut = Cut { kind: :across, fences: [points([(20, 0), (20, 20)])], parts, merged_slivers: 0 }
  expect statuses(block) == [:divided(cut), :lot, :lot]
  expect block.get(PieceId(2))?.parent == PieceId(0) and block.get(PieceId(3)) is none
}

test "a cut that would clip the tip of a hook merges it instead" {
  hook = points([(0, 0), (100, 0), (100, 50), (48, 50), (48, 40), (90, 40), (90, 30), (0, 30)])
  block = block_of(
    Shape { corners: hook, roads: [0] },
    Rules { ..houses, target_area: 1800.0, max_area: 2500.0 },
  )
  expect block.pieces[0].status is :divided(cut) and cut.merged_slivers == 1
  expect block.lots().size == 2 and block.courtyards().is_empty()
}

test "an oversized lot says why it was left whole" {
  expect statuses(block_of(rectangular(19, 60), houses)) == [:oversized_lot(:would_lose_access)]
}

// No cut of a rectangle leaves more area or width on both sides than one of its halvings does.
test "an oversized rectangle names the first rule that both ways of halving it break" {
  rules = Rules { ..houses, min_area: 350.0, max_area: 400.0, min_frontage: 17.0, min_width: 16.0 }
  (width, height) = (each(17, 25, 31, 32, 33), each(24, 27, 28, 31, 32, 41, 42, 90))
  reason: Obstacle = if width * height < 2 * 350 {
    :would_be_too_small
  } else if max(width, height) < 2 * 16 {
    :would_be_too_narrow
  } else {
    :would_lose_access
  }

  expect statuses(block_of(rectangular(width, height), rules)) == [:oversized_lot(reason)]
}

test "an oversized part gives its own reason" {
  rules = Rules { ..houses, min_area: 100.0, min_frontage: 5.0, min_width: 22.0, variation: 0.0 }
  expect block_of(rectangular(60, 30), rules).lots().map(lot => lot.status)
    == [:oversized_lot(:would_be_too_narrow), :oversized_lot(:would_be_too_narrow)]
}

test "a little extra frontage gives a slanted street all its lots" {
  (count, layout) = (each(1, 2, 4, 10), each(Layout.across, :strips(40.0)))
  street = turned(rectangle(10 * count, 60), 7 * each(0..13))
  expect block_of(
    Shape { corners: street, roads: [0] },
    Rules { ..houses, min_frontage: 9.999, layout },
  ).lots().size == count
}

test "a lot that can't be cut isn't oversized at exactly the largest area" {
  expect statuses(block_of(rectangular(14, 50), houses)) == [:lot]
}

test "a shape that can't be a lot is a courtyard" {
  expect statuses(block_of(rectangular(90, 90, roads: []), houses)) == [:courtyard(:no_access)]
  expect statuses(block_of(rectangular(90, 5), houses)) == [:courtyard(:too_narrow)]
  expect statuses(block_of(rectangular(12, 12), houses)) == [:courtyard(:too_small)]
}

test "a long, bent sliver is found to be too narrow without searching all along it" {
  far = 10_000_000_000
  sliver = points([(0, 0), (far, 0), (far, 5), (5, 5), (5, far), (0, far)])
  expect statuses(unaudited_block_of(Shape { corners: sliver, roads: [0] }, houses))
    == [:courtyard(:too_narrow)]
}

test "a curved row that's thinner than a tiny width is given up" {
  rules = Rules { ..houses, min_area: 1e-9, min_width: 2e-7, layout: :strips(1e-7) }
  expect unaudited_block_of(with_roads_all_around(oval(80, 80, 30)), rules).lots().size > 8
}

test "fields need no road if no frontage is asked for" {
  block = block_of(rectangular(200, 200, roads: []), Rules { ..houses, min_frontage: 0.0 })
  expect 90 <= block.lots().size <= 110 and block.lots().all(lot => lot.status is :lot)
}

test "strips line the roads, and leave a courtyard in the middle" {
  block = block_of(rectangular(200, 120, roads: [0, 1, 2, 3]), rows)
  expect block.courtyards() is [yard] and yard.outline.area().is_near(140.0 * 60.0, 1e-6)
  expect 37 <= block.lots().size <= 41 and block.lots().all(lot => lot.status is :lot)
}

// Returns the status and area of each lot, and then of each courtyard.
fn land_use(block: Block) -> List<(Status, F64)> {
  (block.lots() + block.courtyards()).map(piece => (piece.status, piece.outline.area().round_to(6)))
}

fn lots_of_400(count: Size) -> List<(Status, F64)> { List.filled(count, (Status.lot, 400.0)) }

test "strips that are shallower than the smallest width aren't refused" {
  block = block_of(rectangular(200, 20), Rules { ..even_houses, layout: :strips(5.0) })
  expect land_use(block) == lots_of_400(10)
}

test "the land behind a row is a courtyard, unless lots need no road" {
  rules = Rules { ..even_houses, layout: :strips(20.0) }
  expect land_use(block_of(rectangular(100, 60), rules))
    == lots_of_400(5) + [(Status.courtyard(:no_access), 4000.0)]

  expect land_use(block_of(rectangular(100, 60), Rules { ..rules, min_frontage: 0.0 }))
    == lots_of_400(15)
}

test "frontage may turn a corner, but roads on opposite sides don't add up" {
  rules = Rules { ..even_houses, min_frontage: 40.0 }
  expect statuses(block_of(rectangular(20, 20, roads: [0, 1]), rules)) == [:lot]
  expect statuses(block_of(rectangular(20, 20, roads: [0, 2]), rules)) == [:courtyard(:no_access)]
}

test "strips follow a ring road" {
  block = block_of(with_roads_all_around(oval(200, 200, 60)), rows)
  expect block.courtyards() is [yard]
    and yard.outline.corners().all(corner => corner.length().is_near(70.0, 1.0))

  expect block.lots().all(lot => lot.status is :lot)
}

test "land behind an inner corner becomes a courtyard, and not part of a huge lot" {
  corners = points([(0, 0), (185, 0), (185, 190), (120, 190), (120, 62), (0, 62)])
  block = block_of(with_roads_all_around(corners), rows)
  expect block.courtyards().size == 1 and block.lots().all(lot => lot.status is :lot)
}

test "hundreds of alleys each become a lot, and it doesn't take long" {
  var corners = points([(18_000, 30), (18_000, 200), (0, 200), (0, 30)]), roads = List<Int>()
  for x in 0..18_000 by 60 {
    roads.push(corners.size + 1)
    corners.append(points([(x + 24, 30), (x + 24, 0), (x + 36, 0), (x + 36, 30)]))
  }

  block = block_of(Shape { corners, roads }, Rules { ..houses, layout: :strips(15.0) })
  expect block.lots().size == 300 and block.courtyards().size == 1
}

test "the same random numbers give the same lots, and others give others" {
  first = block_of(rectangular(300, 50, roads: [0, 2]), houses, 7)
  expect block_of(rectangular(300, 50, roads: [0, 2]), houses, 7) == first
  expect block_of(rectangular(300, 50, roads: [0, 2]), houses, 8) != first
}

test "a bad shape or bad rules are refused" {
  expect block_of(rectangular(90, 90, roads: [4]), houses) fails ShapeError.no_such_edge(4)
  expect block_of(rectangular(90, 90), Rules {
    ..houses,
    min_area: 500.0,
  }) fails RulesError.bad_areas
}

test "an error's text names what to mend" {
  expect "{ShapeError.edges_touch(0, 2)}" == "edges 0 and 2 cross or touch"
  expect "{ShapeError.bad_corner(3)}".starts_with("corner 3 ")
  expect "{ShapeError.no_such_edge(-1)}".starts_with("edge -1 ")
  expect "{ShapeError.no_area}".contains("no area")
  expect "{PieceError.no_such_piece}".contains("no piece")
  expect "{PieceError.already_divided}".contains("already divided")
  expect "{PieceError.is_a_lane}".contains("lane")

  fields = [
    "min_area",
    "min_frontage",
    "min_width",
    "depth",
    "variation",
    "target_area",
    "lane_width",
    "across",
    "lot_limit must be 1 or more",
  ]
  for i, error in RulesError.all { expect "{error}".contains(fields[i]) }
}

const townhouses = Rules {
  target_area: 140.0,
  min_area: 100.0,
  max_area: 200.0,
  min_frontage: 5.0,
  min_width: 5.0,
}

test "one lot is divided again, and its neighbor stays as it was" {
  var block = block_of(rectangular(40, 20), houses), rng = random.new(1)
  neighbor = block.pieces[2]
  expect block.divide_again(PieceId(1), townhouses, edit rng) is :divided(ids)
    and ids.size == 3
    and block.lots().map(lot => lot.id) == [PieceId(2)] + ids

  expect block.pieces[2] == neighbor
}

test "a courtyard can be divided into gardens that need no road" {
  var block = block_of(rectangular(20, 14, roads: []), houses), rng = random.new(1)
  expect block.divide_again(PieceId(0), townhouses, edit rng) == :left_whole(:would_lose_access)
  expect block.divide_again(PieceId(0), Rules { ..townhouses, min_frontage: 0.0 }, edit rng)
    == :divided([PieceId(1), PieceId(2)])
}

test "a request that divides nothing changes nothing" {
  before = block_of(rectangular(40, 20), houses)
  var block = copy before, rng = random.new(1)
  expect block.divide_again(PieceId(1), houses, edit rng) == :small_enough
  expect block.divide_again(PieceId(1), Rules { ..townhouses, min_frontage: 15.0 }, edit rng)
    == :left_whole(:would_lose_access)

  expect block.divide_again(PieceId(0), townhouses, edit rng) fails PieceError.already_divided
  expect block.divide_again(
    PieceId(each(-1, 3)),
    townhouses,
    edit rng,
  ) fails PieceError.no_such_piece
  expect block.divide_again(
    PieceId(1),
    Rules { ..townhouses, min_width: -1.0 },
    edit rng,
  ) fails RulesError.bad_width
  expect block == before
}

test "a piece that can't be divided again says which of the new rules stopped it" {
  var block = block_of(rectangular(20, 14), houses), rng = random.new(1)
  expect block.divide_again(PieceId(0), Rules { ..townhouses, min_width: 11.0 }, edit rng)
    == :left_whole(:would_be_too_narrow)

  larger = Rules { ..townhouses, min_area: 150.0, target_area: 150.0 }
  expect block.divide_again(PieceId(0), larger, edit rng) == :left_whole(:would_be_too_small)
}

test "a shared boundary names the pieces on its left and right" {
  block = block_of(rectangular(40, 20), even_houses)
  segment = Segment { from: Point { x: 20.0, y: 0.0 }, to: Point { x: 20.0, y: 20.0 } }
  expect block.shared_boundaries()
    == [SharedBoundary { segment, left: PieceId(1), right: PieceId(2) }]
  expect block.pieces[1].outline.corners().all(corner => corner.x <= 20.0)
}

test "lots that only touch at a corner share no boundary" {
  block = block_of(rectangular(40, 40, roads: [0, 2]), even_houses)
  expect block.lots().size == 4 and block.shared_boundaries().size == 4
}

test "rounding doesn't turn the corner between slanted fields into a boundary" {
  fields = Rules { ..houses, min_frontage: 0.0, variation: 0.0 }
  block = block_of(Shape { corners: turned(rectangle(40, 40), each(0..90)), roads: [] }, fields)
  expect block.lots().size == 4 and block.shared_boundaries().size == 4
}
