# lots
This package divides a polygon into believable lots, for town generators, campsite sketches and farmland
backdrops. You give it a shape, the edges that face a road, some rules and random numbers. It returns
the lots, the land that's left over, the boundaries between them and the tree of cuts that made them.

## Dividing a shape
Add the package to your project with `stet add PATH_TO_THIS_FOLDER town/lots`. Then put this program in
src/main.stet, and run it with `stet run src/main.stet`.

```stet
import random
import town/lots { Point, Rules, Shape }

fn main() {
  // The field is 100 by 60. Edge i runs from corner i to the next, so the road is its south side.
  shape = Shape {
    corners: [(0.0, 0.0), (100.0, 0.0), (100.0, 60.0), (0.0, 60.0)].map(((x, y)) => Point { x, y }),
    roads: [0],
  }

  rules = Rules {
    target_area: 400.0,
    min_area: 200.0,
    max_area: 700.0,
    min_frontage: 10.0,
    min_width: 8.0,
    layout: :strips(20.0),
  }

  var rng = random.new(1)
  block = lots.divide(shape, rules, edit rng)
  for lot in block.lots() { Console.print("a lot of {lot.outline.area().round()}") }
  for yard in block.courtyards() { Console.print("a courtyard of {yard.outline.area().round()}") }
}
```

It prints this:

```text
a lot of 424
a lot of 352
a lot of 356
a lot of 419
a lot of 450
a courtyard of 4000
```

Five lots line the road, in a row that's 20 deep. The land behind them has no road, so it's a courtyard.
The same random numbers always give the same lots.

Call `divide` once for each polygon. A polygon may be concave, and run either way around, but it can't
touch itself or have holes. To see a picture, run the demo in this folder. It draws a small town, and
takes a number to draw another:

    stet build demo/main.stet -o tmp/demo && tmp/demo > tmp/town.svg

## The result
`divide` returns a block, which is your shape and all the pieces that it was cut into.

- `block.lots()` returns the pieces that have the frontage, area and width that you asked for.
- `block.courtyards()` returns the land that's left over.
- `block.lanes()` returns the new roads that lead into deep land, if you asked for any.
- `block.shared_boundaries()` returns each straight fence, with the lot or courtyard on each side of it.
  Lanes have none, and a boundary between two blocks isn't reported.
- `block.pieces` is the tree of cuts. Its first piece is the whole shape, and `block.get(id)` finds any
  other.

A piece has an `id`, a `parent`, the `rules` that it was made under, an `outline` and a `status`.

| Status | What it means |
|-|-|
| `:lot` | A lot. |
| `:oversized_lot(reason)` | A lot too, but the cuts that were tried `:would_lose_access`, `:would_be_too_narrow` or `:would_be_too_small`. |
| `:courtyard(reason)` | Land with `:no_access`, land that's fit to be a lot but is `:spare` under your limit, or a whole shape that's `:too_small` or `:too_narrow` for a lot. |
| `:lane(lane)` | A lane, with its `center_line` and what it `opens_onto`. The limits on lots don't apply to it. |
| `:divided(cut)` | The cut has its `kind`, `fences` and `parts`, and a count of `merged_slivers`. |

An outline has `corners()`, `area()`, `frontage()` and `edges`. Each edge says whether it's on a road,
on another edge of your shape, on a fence or beside a lane, and which one. Outlines run
counterclockwise, with y pointing up.

## The rules
Use any unit of length.

| Field | What it means |
|-|-|
| `target_area` | The area to aim for. |
| `min_area` | A piece that would be smaller is a sliver, and is merged with its neighbor. |
| `max_area` | A lot that's larger is oversized, and says why it was left whole. |
| `min_frontage` | Each lot has one unbroken stretch of road this long, which may turn a corner. Use 0 for fields that need no road. |
| `min_width` | A circle this wide fits in each lot and courtyard. A narrower one is a sliver too. |
| `layout` | `:across`, the default, halves land across its long direction. `:strips(depth)` lines the roads with rows about that deep, and leaves courtyards behind them. |
| `variation` | How much the lots differ in size, from 0 to 1, as far as your areas leave room. The default is 0.5. |
| `lane_width` | With strips, lanes this wide are laid into land that the rows can't reach. The default, 0, lays none. |
| `lot_limit` | The most lots that one call may make, oversized ones included. It has to be 1 or more. The default is `none`. |

### Dividing a piece again
`divide_again` divides one lot or courtyard under new rules, and changes no other piece. The piece keeps
its id and stays in the tree, and its parts get new ids. To try it, declare the example's block with
`var`, and add these lines. They print `it became 2 pieces`.

```stet
smaller = Rules { ..rules, target_area: 200.0, min_area: 100.0, min_frontage: 8.0 }
match block.divide_again(block.lots()[0].id, smaller, edit rng) {
  :divided(ids) => Console.print("it became {ids.size} pieces")
  :small_enough => Console.print("it's small enough already")
  :left_whole(reason) => Console.print("it was left whole: {reason}")
}
```

### Lanes
Without lanes, only land beside a road gets lots. If you add `lane_width: 6.0` to the example's rules,
it gets two lanes and 12 lots.

A lane is straight. It opens onto `:road(edge)` or `:lane(id)` by a mouth that's at least as long as the
lane is wide, and it runs through or ends blind. Its sides count as road, and a blind end doesn't.

Lanes have to pay. A call divides the land both ways, and keeps its lanes only if they give more
lots or, under a limit that's exceeded, as many with fewer oversized. Each also has to have a lot along
it or a lane that opens onto it. Otherwise the call gives what a lane width of 0 would. With a
`min_frontage` of 0 no lane is laid, and with `:across` a lane width is refused.

`divide_again` may lay lanes too, inside the chosen piece and from its own roads and lanes. A
neighbor gains no frontage from them. A lane itself can't be divided.

### A limit on lots
If you add `lot_limit: 3` to the example's rules, it keeps three of its five lots. The other two become
spare land, whose status is `:courtyard(:spare)`. The land is cut as usual, and the lots nearest the
roads are kept, with oversized ones last. A limit that isn't exceeded changes nothing.

`divide_again` uses only the new rules' limit, and counts only the new lots. Spare land can be
divided again like any courtyard, but each piece is one lot's size, so that takes a smaller target.
For more lots of the same size, divide the shape afresh with a higher limit. With the same random
numbers and no lanes, the lots that you had keep their ids and outlines.

## What's proved, and what's tested
It's proved that no land is lost and that every lot has its frontage, both up to rounding, and that
dividing one piece again leaves the others alone. That the lots are good ones is only tested.

### Proved
These hold for every call that returns, however often a block's pieces are divided again. Each piece
is judged by the rules that it was made under, with the allowance for rounding below and no more.

- **The first piece is your shape,** without its repeated corners, and with a road on just the edges
  that you marked.
- **Lots, courtyards and lanes cover it,** with no gap or overlap but hairlines left by rounding. The
  proof assumes that no outline crosses itself or is inside out, which is checked on every call.
- **Every lot has its frontage,** in one unbroken stretch along roads that you marked or along lanes.
  An edge that names a road or a lane really lies on it, give or take two roundings for each piece in
  the block.
- **Every lane leads back to a road that you marked.** It has one unbroken mouth, at least as long as
  the lane width, that opens onto your roads or onto an earlier lane.
- **No cut leaves a sliver.** Every lot, and every courtyard that a cut made, has the minimum area and
  room for a circle of the minimum width.
- **Dividing a piece again changes no other piece,** and keeps that piece's own id and outline. It
  returns the ids of exactly the new lots, courtyards and lanes. A call that fails or divides nothing
  leaves the block as it was. An id is refused exactly when it isn't a lot's or a courtyard's, and
  land that's over the new `max_area` is never called `:small_enough`.
- **The tree is consistent.** Every piece but the first has an earlier piece as its parent. A cut's
  `parts` are exactly the pieces with that parent, each once, and there's one more than its fences.
  `get` returns the piece with the id that you ask for, if there is one.
- **A lot is labeled oversized exactly when it's over `max_area`.** Every cut that was tried on it was
  refused, and its reason is what stopped the one that came nearest. So is the reason in `:left_whole`.
- **A courtyard that's `:too_small` or has `:no_access` does lack that area or frontage.** One that's
  `:spare` has a lot's frontage, area and width.
- **A call never makes more lots than your limit,** and refuses a limit under 1. If it leaves any land
  spare, it has made exactly that many.
- **If a call leaves land within your areas spare, each oversized lot that it keeps lies along one of
  its new lanes.** That the lane would otherwise serve nothing is only tested.

The compiler also checks that dividing uses no clock, file or random numbers but yours.

### Checked on every call
- Your shape doesn't touch itself.
- Each fence runs inside its piece, without touching the outline or itself. It's proved that no cut
  skips this check.
- Each lane has two straight sides the lane width apart, and its mouth runs from one to the other.
- A call keeps its lanes only if they pay.

### Only tested
The proofs don't say that land gets divided well, or at all. They also take lengths, areas, distances
and crossings as the package measures them. So those measures are only tested, and so are these:

- **Good lots.** Good shapes and rules are accepted and divided, most lots come out near the target,
  and no fence leaves a lot with a thin neck or tail. Land that meets your frontage and areas exactly
  gets all its lots, wherever it lies.
- **Awkward land.** Triangles and land along stepped edges are divided.
- **Variation.** It stays within your areas, changes the sizes of lots, and costs a single row none.
- **Limits.** A limit that isn't exceeded changes nothing. One that is exceeded is met exactly, by lots
  of the usual size that are near the roads, behind any number of gates.
- **Roads and lanes.** No stretch of road is overlooked or marked as a fence, and a lane's blind end
  isn't road. A center line runs down its lane from the mouth, and lanes reach most deep land.
- **Reasons.** Each refused cut is blamed on the right thing, and a `:too_narrow` courtyard does lack
  the width.
- **Courtyards.** Only strips and a limit make them, and the land behind a dead end is one.
- **Fences and boundaries.** A cut's `fences` lie between its parts, an edge on a fence names the right
  one, and the shared boundaries are right and complete.
- **Running.** Calls end without a panic, and in reasonable time on large shapes.

Many of these tests use generated shapes and rules, and geometry that's written separately
(tests/audit.tests). That also measures the cover, frontage, slivers and lanes again.

## What the search can miss
The search tries up to a few hundred cuts of each piece, and misses some that a person would see.
All that's proved above still holds when it does.

### Cuts
- **A grid of lots that fits exactly** may be missed, and a very spiky shape may be left whole. Such
  land is labeled oversized.
- **A fence can't end just beside a step** in a road, since that would leave a neck. Where lots are
  barely wide enough, as when `:across` cuts deep land, that can cost up to half of them.
- **A high step gets a row of its own,** and such rows can have a third fewer lots. A step is high if it
  rises by over 1.25 times the side of a square lot, or the depth of the strips if that's less.
- **The lot around a dead end's tip** can be oversized, if the rules leave little room for one.
- **Variation** can give land that isn't a single row an awkward shape, which may cost a lot or make one
  oversized. In a strip with no road, it changes the number of lots about once in 1,000 calls.

### Lanes
Lanes can miss land in these places. It's left as it would be without lanes, which is usually as
courtyard.

- **Behind a gate that's narrower than a lane.** Two roads that meet at a corner aren't one gate.
- **Where a lane would leave a strip beside it that's thinner than `min_width`.** So a drive has to
  be exactly as wide as the lane, or wider by `min_width`. A tight gate can fail in the same way if
  it's close to a corner without being at it, or on a jagged outline. This can cost a whole field.
- **Behind a gate or drive that's exactly as wide as the lane, once its corners are rounded off.** Even
  six decimal places lose more than the allowance for rounding.
- **Along a winding arm, or past a neck,** that's only a row or two wide.
- **Where no road faces it.** Each lane has to reach about a lot's worth of new land by itself, so
  none is laid just to turn a corner.
- **In tips and wedges, past a blind end, and in bands** that are too thin to pay for a lane.
- **Behind a short road,** if the same land has 24 longer ones and no lane can leave any of those.
- **Rarely, all of it,** since one lane that ends up serving nothing has the others taken up too.

So make a gate a little wider than the lane, and keep it away from corners. Leave any drive out of the
shape, and mark the place where it meets the field as the gate.

### Lanes under a limit
- Very rarely, every set of lanes that's tried gives more oversized lots than the best lots of a call
  with no limit would, or a larger one.
- If none of the sets that are tried can meet the limit with each lane in use, no lane is laid, and the
  call may fall short of the limit.

## The fine print
### Awkward land
In either layout, other cuts are tried when a piece would lose its road. If no square cut of oversized
land is allowed, as in a tall triangle, fences are tried at a slant, as a last resort.

With strips, a stub of road that pokes through a row, such as the tip of a dead end, gets a lot around
it, and the rest of the land behind is courtyard. `:across` gives all the land to lots, however deep
they get.

A road that's a staircase, as on a tile map, counts as one slanted road, which rows follow and lanes
leave. Its frontage is still measured along the steps. Apart from the misses above, stepped land is
divided about as well as straight land.

### Variation
A single row along a road that has no oversized lot at a variation of 0 has as many lots, and none
oversized, at any variation. Elsewhere, variation only makes sure that each part has the area for its
lots.

### Which lots a limit keeps
Lots are kept in this order:

1. For each new lane that no other opens onto, the lot along it that the rest of this list puts first.
   An oversized one only counts here if its lane would serve nothing without it.
2. Lots within your areas that have an edge on a road that you marked. They're kept together, outward
   from one end of a road.
3. The others within your areas, by the straight distance from their centers to the nearest marked
   road. With no road at all, they gather around one corner.
4. Oversized lots, in the order of 2 and 3.

Lanes still have to pay, so none is laid if lots within your areas meet your limit without them. If not,
the call lays just those of its lanes that lead to the nearest lots, and cuts the rows afresh. If
that would miss the limit, leave a lane unused or make a lot grow, it tries more lanes or fewer. A
lane keeps its full length, so it may run on through spare land, and land whose lane is left out has
`:no_access`.

A call would sooner fall short than lay lanes that don't pay. So under a limit of 1, a lot that only
lanes could divide is left whole, unless it's over the new maximum.

### Rounding
Land that meets a limit exactly still meets it when it's turned or moved, because there's an
allowance for rounding. A "rounding" is a distance of 1e-12 of the shape's largest coordinate.

- Frontage may be short by four roundings. But if you ask for any, a lot always has some road.
- A lane's width may be out by four roundings, and its mouth short by as much.
- An area may be under `min_area` or over `max_area` by four roundings times the piece's perimeter.

Cuts, labels, reasons, the number of lots and dividing again all use that allowance. `area()` and
`frontage()` report what they measure, so they can be a hair outside your limits.

### Speed
The package makes 100,000 fields in about a second. Strips around a jagged outline of 10,000 corners take
several seconds. With strips, time and memory can grow as the square of a shape's separate roads: 400
alleys take under a second, and 2,000 take 20 seconds and 800 MB. With lanes, 34,000 pitches in a
square take under a second, and 160,000 lots in an outline of 10,000 corners take up to a minute.

A limit saves no time, since all the land is divided first. With lanes it can double the time, or
more if several sets are tried. Ranking 100,000 lots against 10,000 road edges adds a few seconds.
