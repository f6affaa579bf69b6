# Notes

## Rules that must always hold
Each length and area here has README.md's allowance for rounding.

1. Lots, courtyards and lanes cover my shape, with no gap and no overlap, up to rounding.
2. Every piece that's labeled a lot has the road frontage that I asked for, along marked roads or lanes
   that really lie beside it. If I asked for any, land with neither is never a lot.
3. Dividing one lot again leaves every other piece's id and outline exactly as they were.
4. No cut leaves a sliver: each of its parts but a lane has my minimum area and width. A whole shape
   that's too small, too narrow or too far from a road comes back as one courtyard, and doesn't fail.
5. A lot that's over my maximum gives its own reason for being left whole, wherever it is in the tree.
6. The same shape, rules and random numbers give the same lots.
7. Land that meets my frontage and areas exactly is never refused, or called oversized, because of
   rounding.
8. Every lane can be reached from a road that I marked, through lanes alone. Each is entered by one
   unbroken mouth that's as long as the lane is wide.
9. A lane is straight, its sides are the lane width apart, and it's never divided. None is laid with a
   lane width of 0, or a frontage of 0.
10. Lanes must pay. A call that lays them gives more lots than it would without them, under the same
    limit. If that limit is exceeded, it may instead give as many with fewer oversized, where a lot that
    would be left whole by dividing it again is judged by the new maximum. When the call ends, each of
    its lanes has a lot along it, or another lane that opens onto it.
11. A call never makes more lots than my limit. It makes exactly that many whenever it would make more
    without one, unless that would break rule 10. A limit that isn't exceeded changes no piece's id,
    outline or status.
12. A courtyard is spare exactly when it's fit to be a lot.
13. No call keeps an oversized lot while it leaves land within my areas spare, unless a new lane would
    otherwise serve nothing.
14. A single row along a road that has no oversized lot at a variation of 0 has as many lots, and none
    oversized, at any variation. A strip with no road isn't a single row.

## Other rules
### Cuts
- Land is divided if it's over `max_area`, or has room for one and a half target lots.
- A long row is first cut evenly, into parts of a few lots, so those fences are the same for every seed.
- The cut that came nearest is one that lacked only access, then one that lacked width, and then area.
- A fence that leans has the kind `:from_road`, or `:across` or `:lengthwise` if it starts at a corner.
- A cut is refused if it would leave a lot with a neck or a tail that's narrower than `min_width`, which
  includes meeting an edge at under about 30 degrees. Courtyards may have those, and a lot may keep one
  that its land had before the cut.
- The test of width may refuse land that's less than 2% wider than it has to be, unless it's a rectangle.
- A cut's `merged_slivers` also counts land that was merged for lack of frontage, however large.
- Where a fence ends on a neighbor's side, the neighbor gets no new corner.

### Rows and courtyards
- Strips that are shallower than `min_width` aren't refused. Other cuts divide the land instead.
- With a `min_frontage` of 0, the land behind strips is divided into lots too.
- A row takes in the land behind it if that's thinner than a third of its depth, or than `min_width`.
  Two rows with too little between them meet in the middle.
- A single jog in a road isn't a staircase, and nor are steps that are over five lots' sides apart.
- An oversized lot's longest road is a stub if a row between its ends would be under half of the lot.
  The cut around it is a late resort, and has the kind `:behind_row`. Its lot may be deeper than a row,
  and the courtyard may keep a bit of road that's too short for a lot.
- Courtyards that different cuts made stay separate pieces, even if they touch.

### Lanes
- A lane's sides count as road even under later rules that ask for no lanes.
- A mouth may span several marked edges, as on a curve. The lane then names the one that its center
  line starts on. A mouth never spans a road and a lane, or two lanes.
- Each lane is the first part of its own `:beside_lane` cut, whose other parts are all fit to be lots,
  so there are no verges. In the lane's own outline, the sides that the cut made are fences.
- Each end of a lane stays within two widths of its center line's end.
- Lanes use no random numbers, and ones that don't pay leave the generator as a width of 0 would.
- Rows between lanes are made shallower or deeper than the strips, to share out the land.
- A lane that would have run up to another ends blind there, if a limit leaves the other out.

### Input
- An id only means something in its own block.
- A lane width that's negative or not finite is refused.
- Points count as one if they're within a rounding of each other. Edges that come that close are
  refused as touching.
- Coordinates beyond 1e50 are refused, since products of them would overflow.
- A target that asks for over 2^32 lots is refused, even under a limit.
