# lots
A package that divides polygons into believable lots, for town generators, campsite sketches and
farmland backdrops. You give it a shape, the edges that face a road, some rules and random numbers.
It returns lots, courtyards, shared boundaries and the tree of cuts that made them.

Add it with `stet add PATH_TO_THIS_FOLDER town/lots`, and then:

```stet
import random
import town/lots { Point, Rules, Shape }

fn main() {
  shape = Shape {
    corners: [(0.0, 0.0), (120.0, 0.0), (130.0, 90.0), (0.0, 80.0)].map(((x, y)) => Point { x, y }),
    roads: [0, 1],  // Edge i runs from corner i to the next.
  }

  rules = Rules {
    target_area: 400.0,
    min_area: 150.0,
    max_area: 700.0,
    min_frontage: 8.0,
    min_width: 6.0,
    layout: :strips(28.0),
  }

  var rng = random.new(1)
  var block = lots.divide(shape, rules, edit rng)
  for lot in block.lots() {
    Console.print("lot {Int(lot.id)} has the corners {lot.outline.corners()}")
    if lot.status is :oversized_lot(reason) { Console.print("  It was left whole: {reason}") }
  }

  for yard in block.courtyards() { Console.print("a courtyard of {yard.outline.area().round()}") }
  for boundary in block.shared_boundaries() {
    Console.print("{Int(boundary.left)} borders {Int(boundary.right)}")
  }

  // Divide one lot again. No other piece changes.
  smaller = Rules { ..rules, target_area: 200.0, min_frontage: 6.0 }
  match block.divide_again(block.lots()[0].id, smaller, edit rng) {
    :divided(ids) => Console.print("it became {ids.size} pieces")
    :small_enough => Console.print("it's small enough already")
    :left_whole(reason) => Console.print("it was left whole: {reason}")
  }
}
```

Call `divide` once for each polygon. A polygon may be concave, and run either way around, but it
can't touch itself or have holes. Each is a block of its own, so a boundary that two of them share
isn't reported. The demo draws a small town, and takes a number to draw another:

    stet build demo/main.stet -o tmp/demo && tmp/demo > tmp/town.svg

## Rules
Use any unit of length.

| Field | What it means |
|-|-|
| `target_area` | The area to aim for. |
| `min_area` | A piece that would be smaller is a sliver, and is merged with its neighbor. |
| `max_area` | A lot that's larger is oversized, and says why it was left whole. |
| `min_frontage` | Each lot has one unbroken stretch of road this long, which may turn a corner. Use 0 for fields that need no road. |
| `min_width` | A circle this wide fits in each piece. A narrower one is a sliver too. |
| `layout` | `:across`, the default, halves land across its long direction. `:strips(depth)` lines the roads with rows about that deep, and leaves courtyards behind them. |
| `variation` | How much the lots differ in size, from 0 to 1. The default is 0.5. |

In either layout, other cuts are tried when a piece would lose its road. With strips, a stub of road
that pokes through a row, such as the tip of a dead end, gets a lot around it, and the rest of the
land behind is courtyard. That lot can itself be oversized if the rules leave little room for one.

The search tries a limited number of cuts, and misses some that a person would see. `:across` leaves
a square of 200 whole if its road runs 15 each way from a corner, with a frontage of 10, though the
diagonal would do. A very spiky shape can be left whole too. Each is labeled oversized.

Land that meets a limit exactly still meets it when it's turned or moved, because there's an
allowance for rounding. A "rounding" is a distance of 1e-12 of the shape's largest coordinate.

- Frontage may be short by four roundings. But if you ask for any, a lot always has some road.
- An area may be under `min_area` or over `max_area` by four roundings times the piece's perimeter.

Cuts, labels, reasons, the number of lots and dividing again all use that allowance. `area()` and
`frontage()` report what they measure, so they can be a hair outside your limits.

## The result
`block.pieces` is the tree. Its first piece is the whole shape, and `block.get(id)` finds any other.
A piece has an `id`, a `parent`, the `rules` that it was made under, an `outline` and a `status`.

| Status | What it means |
|-|-|
| `:lot` | A lot. |
| `:oversized_lot(reason)` | A lot too, but the cuts that were tried `:would_lose_access`, `:would_be_too_narrow` or `:would_be_too_small`. |
| `:courtyard(reason)` | Land with `:no_access`, or a whole shape that's `:too_small` or `:too_narrow` for a lot. |
| `:divided(cut)` | The cut has its `kind`, `fences` and `parts`, and a count of `merged_slivers`. |

An outline has `corners()`, `area()`, `frontage()` and `edges`, each of which says whether it's on a
road, on another edge of your shape or on a fence. Outlines run counterclockwise, with y pointing up.

It makes 100,000 fields in about a second. Strips around a jagged outline of 10,000 corners take
several seconds. With strips, time and memory can grow as the square of a shape's separate roads: 400
alleys take under a second, and 2,000 take 20 seconds and 800 MB.

## What's proved, and what's tested
These are proved, for every call that returns, however often a block's pieces are divided again.
Frontage and areas are judged with the allowance above, and no more.

- **The first piece is your shape,** without its repeated corners, and with a road on just the edges
  that you marked.
- **Lots and courtyards cover it.** Their outlines are closed, and together they wind around each
  point exactly as often as the shape does. The exception is a point in a hairline: a triangle of
  three of their corners that are in line up to rounding. That rules out gaps and overlaps as long
  as no outline crosses itself or is inside out, which is checked at run time (below).
- **Every lot has its frontage,** along one unbroken stretch of its own road edges. Each road edge
  is part of the edge of your shape that it names, give or take two roundings for each piece in the
  block, so a fence is never a road. That no road is lost by being marked as a fence is only tested.
- **No cut leaves a sliver.** Every lot, and every other piece that a cut made, has the minimum area
  and room for a circle of the minimum width, less rounding, under the rules that it was made with.
- **Dividing a piece again changes no other piece,** and keeps that piece's own id and outline. It
  returns the ids of exactly the new lots and courtyards. A call that fails or divides nothing
  leaves the block as it was. An id is refused exactly when it isn't a lot's or a courtyard's, and
  land that's over `max_area` is never called `:small_enough`.
- **The tree is consistent.** Every piece but the first has an earlier piece as its parent. A cut's
  `parts` are exactly the pieces with that parent, each once, and there's one more than its fences.
  `get` returns the piece with the id that you ask for, if there is one.
- **A lot is labeled oversized exactly when it's over `max_area`.** The search for a cut only gives
  up if every cut that it tried was refused, and then reports the nearest miss among them. An oversized
  lot, wherever it is in the tree, gives the reason from the search of its own land under its own
  rules, and so does `:left_whole`. That each miss is judged rightly is only tested.
- **A courtyard that's `:too_small` or has `:no_access` does lack that area or frontage.** That a
  `:too_narrow` one lacks the width, and that no stretch of road is overlooked, are only tested.

The proofs take lengths, areas, distances and crossings as the package measures them, and those
measures are only tested. The compiler checks that dividing uses no clock, file or random numbers
but yours.

These are checked at run time: your shape doesn't touch itself, and each fence runs inside its piece
without touching the outline or itself. It's proved that no split skips that check of its fence.

These are only tested, on generated shapes and rules, by geometry that's written separately
(tests/audit.tests): a cut's `fences` lie between its parts, an edge on a fence names the right one,
only strips make courtyards, no fence leaves a lot with a thin neck, and the shared boundaries are
right and complete. That audit also measures the cover, frontage, slivers and borders again, and
checks each reason against its land.

Other tests cover that good shapes and rules are accepted and divided, that most lots come out near
the target, that thin tails are refused, that calls end without a panic, and how their time grows.
It's also only tested that land which meets a limit exactly gets all its lots wherever it lies, and
that the land behind a dead end is courtyard.
