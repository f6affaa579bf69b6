# Reviews

## 2027-01-08, after the limit on lots (55b07b1)
"Pitches" means a target of 100, areas from 60 to 160, frontage 6, width 6, strips of 12, variation
0.5 and lanes of 4. The seed is 1.

### What was tried
A caller that isn't committed made about 860,000 calls with a limit, and compared each with the same
call without one. The shapes were fields with one to three gates, drives, wedges, L and U shapes, stars
and stepped outlines. Some were turned or moved to 5,000,000, and some calls were `divide_again`.
It also tried limits of 0, -1 and the largest Int, and timed limits on six sites of 10,000 to 34,000
lots (3 s at most) and one of a million (7 s).

Nothing panicked or went over its limit. Where these were compared, no land was lost, a limit that
wasn't exceeded changed nothing, dividing again changed no other piece, and without lanes a higher
limit kept the lots of a lower one.

### Bugs
**1. A field with two gates gets no lots at all under a small limit.**
- Input: (0,0) (20,0) (25,0) (100,0) (100,70) (0,70) (0,65), with roads on edges 1 and 5, in pitches,
  with a limit of 1, 2 or 3.
- Right answer: exactly that many lots. With no limit it has 56, and the ticket says that a call "makes
  exactly that many whenever it would make more without one". Rule 10 in NOTES.md is no excuse, since
  one lane from edge 1 is enough. The package lays that lane, and meets all three limits, if only
  edge 1 is marked.
- What it did: it returned 0 lots and no error. The whole field is one `:no_access` courtyard. That's
  so for each seed from 1 to 50. Limits of 4 and 5 are met.
- Another: (0,0) (4,0) (70,0) (70,20) (70,24) (70,100) (0,100), with roads on edges 0 and 3, in
  pitches, has 56 lots, and 0 under a limit of 2. In all, 167 different calls on rectangles with two or
  three gates did this, all with limits of 1 to 3.

**2. Under a small limit, lots grow to use up the whole field.**
- Input: a field of 150 by 100 with two drives as wide as a lane, (0,0) (30,0) (30,-30) (34,-30) (34,0)
  (110,0) (110,-30) (114,-30) (114,0) (150,0) (150,100) (0,100), with roads on edges 2 and 6, in
  pitches but with a frontage of 4, and a limit of 2.
- Right answer: two lots of 60 to 160, and the rest courtyard and lane. The ticket says that the lots
  are "of the usual size, and don't grow to use up the land". With no limit it has 121 lots, the
  largest of 128, and with a limit of 3 it has three of about 90.
- What it did: it returned two oversized lots, of 7,012 and 8,228, and no courtyard. With a limit of 1,
  it returned the lot of 7,012.
- Another, in plain pitches: (0,-30) (5,-30) (5,-60) (11,-60) (11,0) (17,0) (17,-60) (67,-60) (67,150)
  (17,150) (17,40) (11,40) (11,100) (5,100) (5,10) (0,10), with roads on edges 0, 2 and 11, has 97 lots,
  the largest of 126. A limit of 3 gives lots of 72, 72 and 11,504, and leaves three of the usual size
  spare.
- Milder cases are common. (40,0) (50,0) (110,80) (0,80), with a road on edge 0, in pitches, has 39
  lots and none oversized, but a limit of 1 gives an oversized lot of 210. About 1,500 of 240,000 calls
  had a lot that was over the maximum, and larger than any that they made with no limit.
- README.md does say that no lane is laid if the limit can be met without, and that lots are kept
  "whatever their size". The ticket makes no such exception.

### For the owner to decide
README.md or NOTES.md names each of these, and each was seen.

- **May lanes be laid just to meet a limit with lots of the usual size?** This is the open question in
  NOTES.md, and the first input of bug 2 may turn on it. Today, a field of 300 by 200 that's one lot,
  with a gate of 8, is `:left_whole(:would_lose_access)` if it's divided again in pitches with a
  frontage of 9 and a limit of 1. A limit of 2 gives two lots.
- **Land that's left over can't be given more lots of the same size.** The ticket's campsite in pitches
  with a limit of 12 has six spare pieces, and `divide_again` in pitches calls each `:small_enough`. Its
  other 14,715 has no access, and is left whole. A user whose license grows has to start afresh, and if
  that takes lanes, the pitches that they had aren't kept.
- **Lanes run on through spare land.** With a limit of 19, that campsite gets five lanes of full length,
  which pave 2,097 to serve 1,911 of pitches. With 18 it gets none.
- **A drive that's a little wider than the lane still costs the whole field.** Behind a drive of 4 or
  10, a field of 150 by 100 gets over 120 pitches. Behind one of 5 it gets none, and behind one of 9 it
  gets one. The ticket has settled this (no verges), so it's only listed as still so.

## 2027-01-08, a second look, mostly without a limit (ab95417)
The seed is 1, and the variation is 0.5 unless stated. "Pitches" is as above, with lanes of 4.

- "Houses": a target of 420, areas from 200 to 750, frontage 10 and width 8, divided across.
- "Rows": the same in strips of 28.
- "Fields": a target of 1,100, areas from 400 to 2,000, frontage 0 and width 15, divided across.
- "N steps of S, up to T": a field with one diagonal side, as it would be traced from a tile map. Its
  corners are (0,0) (S,0) (S,S) (2S,S) (2S,2S) and so on to (NS,NS-S), and then (NS,T) (0,T). Its road
  is the steps, edges 0 to 2N-2. Its "straight twin" is (0,0) (NS,NS) (NS,T) (0,T), with a road on edge 0.

### What was tried
A caller that isn't committed made about 400,000 calls. The shapes were rectangles, triangles, L, T and
U shapes, rounded corners, turning circles, crescents, wavy and jittered roads, and outlines traced from
tiles, of up to 3,200 corners (5 s at most). Some were built from a known grid of lots. Others were
compared with themselves scaled, mirrored, reversed, turned, rounded, or with extra corners. 40,000 had
extreme rules, and were then divided again three times. README.md's example was run from a new project,
and a few limits were drawn to see which lots they keep.

Nothing panicked or hung. Where these were compared, no land was lost, dividing again changed no other
piece, and without lanes the shared boundaries added up to each piece's fences, up to rounding.

### Bugs
**1. Land along a stepped edge is left as one huge lot.**
- Input: 29 steps of 10, up to 520, in fields, with no road marked.
- Right answer: lots of 400 to 2,000, or near that. The spec is to divide large shapes into plausible
  plots, and these need no road. The straight twin has 99 lots, the largest of 1,370.
- What it did: it made 55 lots, and one of them is 50,685, which is nearly half of the land. That lot is
  290 across, and its reason is `:would_be_too_narrow`.
- Another, in rows: 26 steps of 8, up to 340, has 8 lots. One is 9,792, has 272 of road and is also
  `:would_be_too_narrow`. That's so for 37 of the seeds from 1 to 50. The twin has 20 lots, the largest
  of 678.
- Another, in houses: 37 steps of 8, up to 398, isn't cut at all, for any of those seeds. It's one lot
  of 75,184 with 584 of road, and says that a cut `:would_lose_access`. But the package's own check of a
  cut allows a fence from (152,152) to (0,304), which leaves frontages of 304 and 280. The twin has 31 lots.
- It's common where the edge runs at about 45 degrees. Of 300 turned rectangles that were traced from
  tiles of 3 to 5, with roads all around, 43 had a lot of over twice the maximum in pitches, and the
  worst was 2,155. None of them had one before it was traced.
- README.md does say that the search misses some cuts, and that a "very spiky" shape can be left whole.
  These aren't spiky, and a town generator on a grid makes them wherever a road runs diagonally.

### For the owner to decide
README.md or NOTES.md names the gap behind each of these, and each was seen.

- **A long stepped road can get no lanes.** In pitches, 60 steps of 4, up to 486, has 476 of road. It
  gets 20 lots and no lane, and 86,256 has no access. Its twin gets 748 lots. Steps of 3 fail too, though
  steps of 1, 2 and 5 get lanes. README.md only warns of narrow gates, and of tight ones on jagged outlines.
- **A drive that's drawn at the lane's width, as README.md advises, fails once its corners are rounded.**
  (0,0) (70,0) (70,-30) (74,-30) (74,0) (150,0) (150,100) (0,100), with a road on edge 2, has 121
  pitches. Turned by 30 degrees and rounded to three places, it has none. It loses the field at every
  whole angle from 1 to 89, and also with six places or 32-bit floats. Leaving the drive out and marking
  a gate of 4 fails at over half of those angles. A gate of 5 fails at none, unless it's at a corner
  (38 of 89), and one of 6 at a corner is safe. Should users be told to draw gates wider than the lane?
- **A plain triangle can be left whole.** In houses, (0,0) (160,0) (80,160), with a road on edge 0, is
  one lot of 12,800 that `:would_lose_access`. A fence from (80,0) to (120,80) is allowed, and leaves
  each part 80 of road. (0,0) (140,0) (43,110), with a road on edge 2, is one lot too, but is nine if
  it's turned by 37 degrees and moved to (500000,5000000).
- **A grid that fits exactly can be missed.** These are divided across, with a target of 400 and variation
  0. A 60 by 60 field, with areas from 200 to 700, frontage 0 and width 18, gets five lots, three of them
  oversized, where nine squares fit. A 60 by 40 block with roads on edges 0 and 2, areas of exactly 400
  and width 14, gets its six lots with a frontage of 20. With the easier frontage of 10, it gets four
  oversized ones.
