# Notes

## Open questions
- Is a strip with no road a "single row"? Rule 16 says no. Variation still leaves such land the area
  for its lots, but about once in 1,000 calls it changes their number. Ruling that out would slow all
  farmland.

## Rules that must always hold
1. Lots, courtyards and lanes cover my shape, with no gap and no overlap, up to rounding.
2. Every piece that's labeled a lot has the road frontage that I asked for, up to README.md's
   allowance, along marked roads or lanes that really lie beside it. If I asked for any, land with
   neither is never a lot.
3. Dividing one lot again leaves every other piece's id and outline exactly as they were.
4. No cut leaves a sliver: every piece but a lane has my minimum area, up to the allowance, and my
   width.
5. A lot that's over my maximum by more than the allowance gives its own reason for being left whole,
   wherever it is in the tree.
6. The same shape, rules and random numbers give the same lots.
7. Land that meets my frontage and areas exactly is never refused, or called oversized, because of
   rounding.
8. Every lane can be reached from a road that I marked, through lanes alone. Each is entered by one
   unbroken mouth that's as long as the lane is wide, up to frontage's allowance.
9. A lane is straight, and its sides are the lane width apart, up to the same allowance.
10. A call that lays lanes gives more lots than it would without them or, under a limit that's
    exceeded, as many with fewer oversized. When it ends, each of them has a lot along it, or another
    lane that opens onto it.
11. No lane is laid with a lane width of 0, or a frontage of 0. A lane is never divided.
12. A call never makes more lots than my limit. It makes exactly that many whenever it would make
    more without one, unless that would break rule 10.
13. A limit that isn't exceeded changes no piece's id, outline or status.
14. A courtyard is spare exactly when it's fit to be a lot.
15. No call keeps an oversized lot while it leaves land within my areas spare, unless a new lane
    would otherwise serve nothing.
16. A single row along a road that has no oversized lot at a variation of 0 has as many lots, and none
    oversized, at any variation.

## Other rules
- Rule 4 is about cuts. A whole shape that's too small, too narrow or too far from a road comes back
  as one courtyard, and doesn't fail.
- Land is divided if it's over `max_area`, or has room for one and a half target lots.
- A long row is first cut evenly, into parts of a few lots, so those fences are the same for every seed.
- A lot is left whole when none of up to a few hundred cuts is allowed, so a cleverer cut may exist. Its
  reason comes from the nearest miss: access if that was all that a cut lacked, then width, then area.
- A fence only leans if its land is oversized, and no other cut is allowed. Its kind is `:from_road`,
  or `:across` or `:lengthwise` if it starts at a corner.
- A single jog in a road isn't a staircase, and nor are steps that are over five lots' sides apart.
- A cut is also refused if it would leave a lot with a neck or a tail that's narrower than
  `min_width`, which includes meeting an edge at under about 30 degrees. Courtyards may have those,
  and a lot may keep one that its land had before the cut.
- The test of width may refuse land that has less than 2% to spare, unless it's a rectangle.
- A cut's `merged_slivers` also counts land that was merged for lack of frontage, however large.
- Strips that are shallower than `min_width` aren't refused. Other cuts divide the land instead.
- Only strips and a limit make courtyards. `:across` otherwise gives all the land to lots, however
  deep they get. With a `min_frontage` of 0, the land behind strips is divided into lots too.
- A row takes in the land behind it if that's thinner than a third of its depth, or than
  `min_width`. Two rows with too little between them meet in the middle.
- With strips, an oversized lot's longest road is a stub if a row between its ends would be under
  half of the lot. If no other cut is allowed, a lot is fenced around the stub by a `:behind_row`
  cut, and may be deeper than a row. The courtyard may keep a bit of road that's too short for a lot.
- Courtyards that different cuts made stay separate pieces, even if they touch.
- Where a fence ends on a neighbor's side, the neighbor gets no new corner.
- A piece that's divided again keeps its id and stays in the tree, and its parts get new ids. A
  courtyard can be divided again too. An id only means something in its own block.
- A lane width that's negative or not finite is refused, and so is a positive one with `:across`.
- An edge along a lane's side names the lane and counts as road, even under later rules that ask for
  no lanes. But a neighbor of a piece that's divided again gains nothing from a new lane.
- A lane has no shared boundaries.
- A mouth may span several marked edges, as on a curve. The lane then names the one that its center
  line starts on. A mouth never spans a road and a lane, or two lanes.
- Each lane is the first part of its own `:beside_lane` cut, whose other parts are all fit to be lots.
  In the lane's own outline, the sides that the cut made are fences.
- Each end of a lane stays within two widths of its center line's end.
- Lanes use no random numbers, and ones that don't pay leave the generator as a width of 0 would.
- Rows between lanes are made shallower or deeper than the strips, to share out the land.
- Rule 10 compares two calls with the same limit. A piece that's divided again, and would be left
  whole without lanes, is oversized if it's over the new maximum.
- A lane that would have run up to another ends blind there, if a limit leaves the other out.
- Spare land stays in pieces of one lot's size, and there are no verges beside lanes.
- A limit doesn't excuse a target that asks for too many lots (below).
- Points count as one if they're closer than 1e-12 of the largest coordinate. A repeated corner is
  ignored, and edges that come that close are refused as touching.
- Coordinates beyond 1e50 are refused, since products of them would overflow, and so is a target
  that asks for over 2^32 lots.
