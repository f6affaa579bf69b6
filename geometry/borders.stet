// What claims mean when they say that an edge keeps its border through cuts. None of this runs.
import ./outline { Edge, Outline }
import ./plane { Segment }

// Every edge of the part lies on what its border names. Each fence can trim an edge twice, and each
// trim can stray by the tolerance, so `trims` limits how far an edge may have strayed.
pub spec fn keeps_borders(part: Outline, whole: Outline, trims: Int) -> Bool {
  identical(part.tolerance, whole.tolerance)
    and every edge in part.edges { comes_from(edge, whole, trims) }
}

// An edge is part of one of the whole's edges and has that edge's border, or else it's marked as
// part of a fence.
pub spec fn comes_from(edge: Edge, whole: Outline, trims: Int) -> Bool {
  (edge.border is :fence(fence) and is_part_of(edge.segment, fence, whole.tolerance, trims))
    or any source in whole.edges {
      identical(edge.border, source.border)
        and is_part_of(edge.segment, source.segment, whole.tolerance, trims)
    }
}

// Whether an edge is part of one of a lane's edges, as that's seen from outside the lane.
pub spec fn lies_beside(edge: Edge, lane: Outline, tolerance: F64, trims: Int) -> Bool {
  any whole: Segment {
    is_side_of(whole, lane) and is_part_of(edge.segment, whole, tolerance, trims)
  }
}

pub spec fn is_side_of(segment: Segment, lane: Outline) -> Bool {
  any side in lane.edges { side.segment.reversed() == segment }
}

// Whether the part is what's left of the whole after at most this many trims.
pub spec fn is_part_of(part: Segment, whole: Segment, tolerance: F64, trims: Int) -> Bool {
  identical(part, whole)
    or (trims > 0 and any longer: Segment {
      is_trim_of(part, longer, tolerance) and is_part_of(longer, whole, tolerance, trims - 1)
    })
}

// A trim moves one end of a segment to a point on it.
pub spec fn is_trim_of(part: Segment, longer: Segment, tolerance: F64) -> Bool {
  (identical(part.from, longer.from) and longer.distance_to(part.to) <= tolerance)
    or (identical(part.to, longer.to) and longer.distance_to(part.from) <= tolerance)
}

pub proof fn borders_pass_on(
  part: Outline,
  middle: Outline,
  whole: Outline,
  later: Int,
  earlier: Int,
) {
  require later >= 0, earlier >= 0
  require keeps_borders(part, middle, later), keeps_borders(middle, whole, earlier)
  claim keeps_borders(part, whole, earlier + later)

  prove every edge in part.edges { comes_from(edge, whole, earlier + later) } by {
    edge_passes_on(edge, middle, whole, later, earlier)
  }
}

pub proof fn borders_allow_more_trims(part: Outline, whole: Outline, trims: Int, more: Int) {
  require trims <= more, keeps_borders(part, whole, trims)
  claim keeps_borders(part, whole, more)

  parts_allow_more_trims(whole.tolerance, trims, more)
}

proof fn edge_passes_on(edge: Edge, middle: Outline, whole: Outline, later: Int, earlier: Int) {
  require later >= 0, earlier >= 0
  require comes_from(edge, middle, later), keeps_borders(middle, whole, earlier)
  claim comes_from(edge, whole, earlier + later)

  part_passes_on(edge.segment, whole.tolerance, later, earlier)
}

pub proof fn part_passes_on(part: Segment, tolerance: F64, later: Int, earlier: Int) {
  require later >= 0, earlier >= 0
  claim every longer: Segment {
    every longest: Segment {
      if is_part_of(part, longer, tolerance, later)
          and is_part_of(longer, longest, tolerance, earlier) {
        is_part_of(part, longest, tolerance, earlier + later)
      }
    }
  } by {
    trims_add_up(part, longer, longest, tolerance, later, earlier)
  }
}

pub proof fn parts_allow_more_trims(tolerance: F64, trims: Int, more: Int) {
  require trims <= more
  claim every part: Segment {
    every whole: Segment {
      if is_part_of(part, whole, tolerance, trims) { is_part_of(part, whole, tolerance, more) }
    }
  }

  if trims > 0 { parts_allow_more_trims(tolerance, trims - 1, more - 1) }
}

proof fn trims_add_up(
  part: Segment,
  middle: Segment,
  whole: Segment,
  tolerance: F64,
  later: Int,
  earlier: Int,
) {
  require later >= 0, is_part_of(part, middle, tolerance, later)
  require earlier >= 0, is_part_of(middle, whole, tolerance, earlier)
  claim is_part_of(part, whole, tolerance, earlier + later)
  decreases later

  if identical(part, middle) {
    parts_allow_more_trims(tolerance, earlier, earlier + later)
  } else {
    prove every longer: Segment {
      if is_part_of(longer, middle, tolerance, later - 1) {
        is_part_of(longer, whole, tolerance, earlier + later - 1)
      }
    } by {
      trims_add_up(longer, middle, whole, tolerance, later - 1, earlier)
    }
  }
}
