// Checks that a stub of road doesn't turn the land behind the rows into a lot.
import lots { Block, Rules, Shape }
import random
import ../geometry/shapes { points, turned }
import ./audit { audit }
import ./samples { houses }

const rows = Rules { ..houses, layout: :strips(28.0), variation: 0.0 }

// A field of 160 by 130, with a dead end that leaves the middle of the road on its south side.
fn field(width: Int, length: Int, degrees: Int = 0) -> Shape {
  (west, east) = (80 - width / 2, 80 + width / 2)
  road = points([(0, 0), (west, 0), (west, length), (east, length), (east, 0), (160, 0)])
  Shape { corners: turned(road + points([(160, 130), (0, 130)]), degrees), roads: [0, 1, 2, 3, 4] }
}

fn oversized_areas(block: Block) -> List<F64> {
  block.lots().filter(lot => lot.status is :oversized_lot(_)).map(lot => lot.outline.area())
}

test "the land behind a dead end that just passes the row is a courtyard" {
  var rng = random.new(1)
  shape = field(8, 30)
  block = lots.divide(shape, rows, edit rng)
  expect oversized_areas(block) == [] and block.lots().size >= 10
  expect block.courtyards() is [yard] and yard.outline.area() > 14_000.0
  audit(shape, block)
}

test "a dead end of any length leaves no lot oversized" {
  var rng = random.new(1)
  shape = field(each(4, 6, 8, 12), each(1..=90), each(0, 30))
  expect oversized_areas(lots.divide(shape, rows, edit rng)) == []
}
