// Finds where outlines meet. An edge knows which fence it's part of, so only the edges on the two
// sides of one fence are compared, and no guess is made about which edges are in line.
import ./outline { Outline }
import ./plane { Segment }

// The numbers are positions in the list of outlines.
pub data Contact { segment: Segment, left: Size, right: Size }

// One outline's part of a fence. Both segments run in the fence's standard direction.
data Reach { fence: Segment, part: Segment, owner: Size, is_on_left: Bool }

// The outlines have to come from cutting up one piece of land.
pub fn contacts(outlines: [Outline]) -> List<Contact> {
  var reaches = List<Reach>()
  for owner, outline in outlines {
    for edge in outline.edges {
      :fence(fence) = edge.border else continue
      reaches.push(
        if (fence.from.x, fence.from.y) < (fence.to.x, fence.to.y) {
          Reach { fence, part: edge.segment, owner, is_on_left: true }
        } else {
          Reach { fence: fence.reversed(), part: edge.segment.reversed(), owner, is_on_left: false }
        }
      )
    }
  }

  reaches.sort_by(reach => {
    Segment { from, to } = reach.fence
    (from.x, from.y, to.x, to.y, reach.start())
  })

  reaches.chunks_by(reach => reach.fence).flat_map(along => pair_up(along, outlines[0].tolerance))
}

// Walks along both sides of one fence together.
fn pair_up(reaches: [Reach], tolerance: F64) -> List<Contact> {
  lefts = reaches.filter(reach => reach.is_on_left)
  rights = reaches.filter(reach => not reach.is_on_left)
  var found = List<Contact>(), i = 0, j = 0
  while i < lefts.size and j < rights.size {
    (left, right) = (lefts[i], rights[j])
    last_to_start = if left.start() > right.start() { left } else { right }
    first_to_end = if left.end() < right.end() { left } else { right }
    if first_to_end.end() - last_to_start.start() > tolerance {
      segment = Segment { from: last_to_start.part.from, to: first_to_end.part.to }
      found.push(Contact { segment, left: left.owner, right: right.owner })
    }

    if first_to_end.is_on_left { i += 1 } else { j += 1 }
  }

  found
}

fn Reach.start(self) -> F64 { @fence.direction().dot(@part.from - @fence.from) }

fn Reach.end(self) -> F64 { @fence.direction().dot(@part.to - @fence.from) }
