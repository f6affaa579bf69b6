# lots
A package that divides polygons into believable lots, for town generators, campsite sketches and
farmland backdrops. You give it a shape, the edges that face a road, some rules and random numbers.
It returns lots, courtyards, shared boundaries and the tree of cuts that made them.

Add it with `stet add PATH_TO_THIS_FOLDER town/lots`, and then:

```stet
import random
import town/lots { Point, Rules, Shape }

fn main() {
  shape = Shape {
    corners: [(0.0, 0.0), (120.0, 0.0), (130.0, 90.0), (0.0, 80.0)].map(((x, y)) => Point { x, y }),
    roads: [0, 1],  // Edge i runs from corner i to the next.
  }

  rules = Rules {
    target_area: 400.0,
    min_area: 150.0,
    max_area: 700.0,
    min_frontage: 8.0,
    min_width: 6.0,
    layout: :strips(28.0),
  }

  var rng = random.new(1)
  var block = lots.divide(shape, rules, edit rng)
  for lot in block.lots() {
    Console.print("lot {Int(lot.id)} has the corners {lot.outline.corners()}")
    if lot.status is :oversized_lot(reason) { Console.print("  It was left whole: {reason}") }
  }

  for yard in block.courtyards() { Console.print("a courtyard of {yard.outline.area().round()}") }
  for boundary in block.shared_boundaries() {
    Console.print("{Int(boundary.left)} borders {Int(boundary.right)}")
  }

  // Divide one lot again. No other piece changes.
  smaller = Rules { ..rules, target_area: 200.0, min_frontage: 6.0 }
  match block.divide_again(block.lots()[0].id, smaller, edit rng) {
    :divided(ids) => Console.print("it became {ids.size} pieces")
    :small_enough => Console.print("it's small enough already")
    :left_whole(reason) => Console.print("it was left whole: {reason}")
  }
}
```

Call `divide` once for each polygon. A polygon may be concave, and run either way around, but it
can't touch itself. The demo draws a small town, and takes a number to draw another:

    stet build demo/main.stet -o tmp/demo && tmp/demo > tmp/town.svg

## Rules
Use any unit of length.

| Field | What it means |
|-|-|
| `target_area` | The area to aim for. |
| `min_area` | A piece that would be smaller is a sliver, and is merged with its neighbor. |
| `max_area` | A lot that's larger is oversized, and says why it was left whole. |
| `min_frontage` | Each lot has an unbroken stretch of road this long. Use 0 for fields that need no road. |
| `min_width` | A circle this wide fits in each piece. A narrower one is a sliver too. |
| `layout` | `:across`, the default, halves land across its long direction. `:strips(depth)` lines the roads with rows about that deep, and leaves courtyards behind them. |
| `variation` | How much the lots differ in size, from 0 to 1. The default is 0.5. |

In either layout, other cuts are tried when a piece would lose its road.

## The result
`block.pieces` is the tree. Its first piece is the whole shape, and `block.get(id)` finds any other.
A piece has an `id`, a `parent`, the `rules` that it was made under, an `outline` and a `status`.

| Status | What it means |
|-|-|
| `:lot` | A lot. |
| `:oversized_lot(reason)` | A lot too, but the cuts that were tried `:would_lose_access`, `:would_be_too_narrow` or `:would_be_too_small`. |
| `:courtyard(reason)` | Land with `:no_access`, or a whole shape that's `:too_small` or `:too_narrow` for a lot. |
| `:divided(cut)` | The cut has its `kind`, `fences` and `parts`, and a count of `merged_slivers`. |

An outline has `corners()`, `area()`, `frontage()` and `edges`, each of which says whether it's on a
road, on another edge of your shape or on a fence. Outlines run counterclockwise, with y pointing up.

It makes 100,000 fields in about a second. Strips around a jagged outline of 10,000 corners take
several seconds.

## What's proved, and what's tested
These are proved, for every call that returns:
- Dividing a piece again changes no other piece, and keeps that piece's own id and outline. A call
  that fails or divides nothing leaves the block as it was.
- Every piece labeled a lot has the frontage and the minimum area of the rules that it was made
  under, as `frontage()` and `area()` measure them. Frontage only counts edges that are marked as
  road. That the marks follow your roads through the cuts, that the stretch is unbroken, and that
  lengths and areas are measured correctly are only tested.
- A lot is labeled oversized, with a reason, exactly when it's over `max_area`. That it's the right
  reason is only tested.
- When an outline is split between two of its corners, the two sides together wind around each point
  as often as the outline did. That's one step toward covering the shape.

These are checked on every cut: the fence runs inside the piece without touching its outline or
itself, and both sides have the minimum area and width.

These are only tested, on generated shapes and rules, by geometry that's written separately
(tests/audit.tests): lots and courtyards cover the whole shape without overlap, the tree is
consistent, and the shared boundaries are right and complete. So are that the same random numbers
give the same lots, that most lots come out near the target, and that calls end without a panic.
