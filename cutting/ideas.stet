// Tries the ways to cut some land, from the most natural to the least, until one is allowed.
import random { Rng }
import ../geometry/course { Course }
import ../geometry/extent { axes }
import ../geometry/fences { Fence }
import ../geometry/outline { Outline }
import ../rules { Fault, Rules }
import ./back_fence
import ./division { Division, Purpose, divide, nearer_miss }
import ./fronts { main_fronts }
import ./gaps
import ./side_fences
import ./slants
import ./straight
import ./stubs

pub type CutKind =
  | across       // Across the land's long direction.
  | lengthwise   // Along it.
  | from_road    // Between the lots that face a road, and usually at right angles to it.
  | behind_row   // Behind the lots that face a road. Only this kind leaves land with no access.
  | beside_lane  // Along the sides of a new lane, which is the first of the parts.

// Why no cut was made. It's what stopped the cut that came nearest to being allowed.
pub type Obstacle =
  | would_lose_access  // A part would have had too little frontage.
  | would_be_too_narrow
  | would_be_too_small

pub type Outcome = cut(CutKind, Division) | blocked(Obstacle)

// A way to cut the land. Its fences aren't worked out unless the ideas before it have failed. A
// number is the depth of the strips.
pub type Idea =
  | balanced_across
  | balanced_lengthwise
  | anywhere_across
  | anywhere_lengthwise
  | corner_across
  | corner_lengthwise
  | behind_main_front(F64)
  | behind_other_fronts(F64)
  | close_gap
  | trim
  | around_stub(F64)
  | from_main_front
  | from_other_fronts
  | leaning_from_road

pub fn Idea.kind(self) -> CutKind {
  match self {
    :balanced_across | :anywhere_across | :corner_across => :across
    :balanced_lengthwise | :anywhere_lengthwise | :corner_lengthwise => :lengthwise
    :behind_main_front(_) | :behind_other_fronts(_) => :behind_row
    :close_gap | :trim | :around_stub(_) => :behind_row
    :from_main_front | :from_other_fronts | :leaning_from_road => :from_road
  }
}

const ideas_for_halving: List<Idea> = [
  :balanced_across,
  :balanced_lengthwise,
  :from_main_front,
  :from_other_fronts,
  :anywhere_across,
  :anywhere_lengthwise,
  :corner_across,
  :corner_lengthwise,
  :leaning_from_road,
]

// Fences from the road come after all the rows, or they would slice up the courtyard. A lot
// around a stub has an odd shape, so only the slanted cuts come after it.
fn ideas_for_strips(depth: F64) -> List<Idea> {
  [
    :behind_main_front(depth),
    :behind_other_fronts(depth),
    :close_gap,
    :from_main_front,
    :from_other_fronts,
    :balanced_across,
    :balanced_lengthwise,
    :trim,
    :anywhere_across,
    :anywhere_lengthwise,
    :around_stub(depth),
    :corner_across,
    :corner_lengthwise,
    :leaning_from_road,
  ]
}

pub fn ideas_for(land: Outline, rules: Rules) -> List<Idea> {
  :strips(depth) = rules.layout else return ideas_for_halving
  fronts = main_fronts(land, rules)
  main = fronts.first() else return ideas_for_halving
  if back_fence.is_deep(land, main, depth, rules) { return ideas_for_strips(depth) }

  // The land is mostly one row deep, so it's sliced before its side roads get rows of their own.
  first: List<Idea> = [:behind_main_front(depth), :from_main_front]
  first + ideas_for_strips(depth).filter(idea => not first.has(idea))
}

pub fn first_cut(ideas: [Idea], land: Outline, rules: Rules, edit rng: Rng) -> Outcome {
  claim if result is :cut(_, division) {
    division.parts.size > 1 and division.is_allowed(rules) and division.divides(land)
  }

  // Land is only left whole if every cut that was tried was refused.
  claim if result is :blocked(_) {
    every divide(_, _, _, _) returned tried { tried.fences.is_empty() }
  }

  // The reason is access if that was all that a cut lacked, then width, and then area.
  claim if result is :blocked(obstacle) {
    match obstacle {
      :would_lose_access => has_missed_by(:no_access)
      :would_be_too_narrow => is_nearest_miss(:too_narrow) or is_nearest_miss(none)
      :would_be_too_small => is_nearest_miss(:too_small)
    }
  }

  var nearest_miss: Fault? = none
  for idea in ideas {
    invariant is_nearest_miss(nearest_miss)

    left: Purpose = if idea.kind() == :behind_row { :lots_or_courtyard } else { :lots }
    for fences in proposals(idea, land, rules, edit rng) {
      division = divide(land, fences, rules, left)
      if division.parts.size > 1 { return :cut(idea.kind(), division) }
      if division.nearest_miss is some(miss) { nearest_miss = nearer_miss(nearest_miss, miss) }
    }
  }

  :blocked(obstacle_of(nearest_miss))
}

// These are about the cuts that have been tried so far.
pub spec fn is_nearest_miss(miss: Fault?) -> Bool {
  if has_missed_by(:no_access) {
    miss == :no_access
  } else if has_missed_by(:too_narrow) {
    miss == :too_narrow
  } else if has_missed_by(:too_small) {
    miss == :too_small
  } else {
    miss is none
  }
}

pub spec fn has_missed_by(miss: Fault) -> Bool {
  any divide(_, _, _, _) returned tried { tried.nearest_miss == miss }
}

fn proposals(idea: Idea, land: Outline, rules: Rules, edit rng: Rng) -> List<List<Fence>> {
  match idea {
    :balanced_across => straight.balanced(land, axes(land).long, rules, edit rng)
    :balanced_lengthwise => straight.balanced(land, axes(land).short, rules, edit rng)
    :anywhere_across => straight.anywhere(land, axes(land).long)
    :anywhere_lengthwise => straight.anywhere(land, axes(land).short)
    :corner_across => slants.from_corners(land, axes(land).long, rules)
    :corner_lengthwise => slants.from_corners(land, axes(land).short, rules)
    :behind_main_front(depth) | :behind_other_fronts(depth) =>
      fronts_for(idea, land, rules).flat_map(front => back_fence.propose(land, front, depth, rules))
    :leaning_from_road => slants.from_road(land, rules)
    :close_gap => gaps.propose(land, rules)
    :trim => if rules.is_oversized(land) { straight.trims(land, rules) } else { [] }
    :around_stub(depth) => stubs.propose(land, depth, rules)
    :from_main_front | :from_other_fronts =>
      fronts_for(idea, land, rules).map(front => side_fences.propose(land, front, rules, edit rng))
  }
}

fn fronts_for(idea: Idea, land: Outline, rules: Rules) -> List<Course> {
  var fronts = main_fronts(land, rules)
  others = fronts.split_off(min(fronts.size, 1))
  if idea is :behind_main_front(_) | :from_main_front { fronts } else { others }
}

// If no fence could even be drawn, the land is no wider than rounding can tell.
table obstacle_of(nearest_miss: Fault?) -> Obstacle {
  some(:no_access)          => :would_lose_access
  some(:too_narrow) or none => :would_be_too_narrow
  some(:too_small)          => :would_be_too_small
}
