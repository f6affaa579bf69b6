# Notes

## Open questions
- **What is "the required road frontage"?** It's taken to be one unbroken stretch of road, which may
  turn a corner. Two short stretches on different sides of a lot don't add up.
- **Do polygons know about each other?** No. Each one becomes a block of its own, so a boundary that
  two of them share isn't reported, and a polygon has no holes.

## Rules that must always hold
1. Lots and courtyards cover my shape, with no gap and no overlap, up to rounding.
2. Every piece that's labeled a lot has the road frontage that I asked for.
3. Dividing one lot again leaves every other piece's id and outline exactly as they were.
4. No cut leaves a sliver: every piece has my minimum area and width.
5. A lot that's larger than my maximum says why it was left whole.
6. The same shape, rules and random numbers give the same lots.
