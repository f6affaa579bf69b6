# Reviews

## 2027-01-08, after the limit on lots (55b07b1)
"Pitches" means a target of 100, areas from 60 to 160, frontage 6, width 6, strips of 12, variation
0.5 and lanes of 4. The seed is 1.

### What was tried
A caller that isn't committed made about 860,000 calls with a limit, and compared each with the same
call without one. The shapes were fields with one to three gates, drives, wedges, L and U shapes, stars
and stepped outlines. Some were turned or moved to 5,000,000, and some calls were `divide_again`.
It also tried limits of 0, -1 and the largest Int, and timed limits on six sites of 10,000 to 34,000
lots (3 s at most) and one of a million (7 s).

Nothing panicked or went over its limit. Where these were compared, no land was lost, a limit that
wasn't exceeded changed nothing, dividing again changed no other piece, and without lanes a higher
limit kept the lots of a lower one.

### Bugs
**1. A field with two gates gets no lots at all under a small limit.**
- Input: (0,0) (20,0) (25,0) (100,0) (100,70) (0,70) (0,65), with roads on edges 1 and 5, in pitches,
  with a limit of 1, 2 or 3.
- Right answer: exactly that many lots. With no limit it has 56, and the ticket says that a call "makes
  exactly that many whenever it would make more without one". Rule 10 in NOTES.md is no excuse, since
  one lane from edge 1 is enough. The package lays that lane, and meets all three limits, if only
  edge 1 is marked.
- What it did: it returned 0 lots and no error. The whole field is one `:no_access` courtyard. That's
  so for each seed from 1 to 50. Limits of 4 and 5 are met.
- Another: (0,0) (4,0) (70,0) (70,20) (70,24) (70,100) (0,100), with roads on edges 0 and 3, in
  pitches, has 56 lots, and 0 under a limit of 2. In all, 167 different calls on rectangles with two or
  three gates did this, all with limits of 1 to 3.

**2. Under a small limit, lots grow to use up the whole field.**
- Input: a field of 150 by 100 with two drives as wide as a lane, (0,0) (30,0) (30,-30) (34,-30) (34,0)
  (110,0) (110,-30) (114,-30) (114,0) (150,0) (150,100) (0,100), with roads on edges 2 and 6, in
  pitches but with a frontage of 4, and a limit of 2.
- Right answer: two lots of 60 to 160, and the rest courtyard and lane. The ticket says that the lots
  are "of the usual size, and don't grow to use up the land". With no limit it has 121 lots, the
  largest of 128, and with a limit of 3 it has three of about 90.
- What it did: it returned two oversized lots, of 7,012 and 8,228, and no courtyard. With a limit of 1,
  it returned the lot of 7,012.
- Another, in plain pitches: (0,-30) (5,-30) (5,-60) (11,-60) (11,0) (17,0) (17,-60) (67,-60) (67,150)
  (17,150) (17,40) (11,40) (11,100) (5,100) (5,10) (0,10), with roads on edges 0, 2 and 11, has 97 lots,
  the largest of 126. A limit of 3 gives lots of 72, 72 and 11,504, and leaves three of the usual size
  spare.
- Milder cases are common. (40,0) (50,0) (110,80) (0,80), with a road on edge 0, in pitches, has 39
  lots and none oversized, but a limit of 1 gives an oversized lot of 210. About 1,500 of 240,000 calls
  had a lot that was over the maximum, and larger than any that they made with no limit.
- README.md does say that no lane is laid if the limit can be met without, and that lots are kept
  "whatever their size". The ticket makes no such exception.

### For the owner to decide
README.md or NOTES.md names each of these, and each was seen.

- **May lanes be laid just to meet a limit with lots of the usual size?** This is the open question in
  NOTES.md, and the first input of bug 2 may turn on it. Today, a field of 300 by 200 that's one lot,
  with a gate of 8, is `:left_whole(:would_lose_access)` if it's divided again in pitches with a
  frontage of 9 and a limit of 1. A limit of 2 gives two lots.
- **Land that's left over can't be given more lots of the same size.** The ticket's campsite in pitches
  with a limit of 12 has six spare pieces, and `divide_again` in pitches calls each `:small_enough`. Its
  other 14,715 has no access, and is left whole. A user whose license grows has to start afresh, and if
  that takes lanes, the pitches that they had aren't kept.
- **Lanes run on through spare land.** With a limit of 19, that campsite gets five lanes of full length,
  which pave 2,097 to serve 1,911 of pitches. With 18 it gets none.
- **A drive that's a little wider than the lane still costs the whole field.** Behind a drive of 4 or
  10, a field of 150 by 100 gets over 120 pitches. Behind one of 5 it gets none, and behind one of 9 it
  gets one. The ticket has settled this (no verges), so it's only listed as still so.
