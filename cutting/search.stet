// Looks for a cut, by trying the proposals from the most natural to the least.
import random { Rng }
import ../geometry/course { Course }
import ../geometry/extent { axes }
import ../geometry/fences { Fence }
import ../geometry/outline { Outline }
import ../rules { Fault, Rules }
import ./back_fence
import ./division { Division, Purpose, divide, nearer_miss }
import ./fronts { lots_in_row, main_fronts }
import ./gaps
import ./side_fences
import ./slants
import ./straight
import ./stubs

pub type CutKind =
  | across       // Across the land's long direction.
  | lengthwise   // Along it.
  | from_road    // Between the lots that face a road, and usually at right angles to it.
  | behind_row   // Behind the lots that face a road. Only this kind leaves land with no access.
  | beside_lane  // Along the sides of a new lane, which is the first of the parts.

// Why no cut was made. It's what stopped the cut that came nearest to being allowed.
pub type Obstacle =
  | would_lose_access  // A part would have had too little frontage.
  | would_be_too_narrow
  | would_be_too_small

pub type Outcome = cut(CutKind, Division) | blocked(Obstacle)

// A way to cut the land. Its fences aren't worked out unless the ideas before it have failed. A
// number is the depth of the strips.
type Idea =
  | balanced_across
  | balanced_lengthwise
  | anywhere_across
  | anywhere_lengthwise
  | corner_across
  | corner_lengthwise
  | behind_main_front(F64)
  | behind_other_fronts(F64)
  | close_gap
  | trim
  | around_stub(F64)
  | from_main_front
  | from_other_fronts
  | leaning_from_road

fn Idea.kind(self) -> CutKind {
  match self {
    :balanced_across | :anywhere_across | :corner_across => :across
    :balanced_lengthwise | :anywhere_lengthwise | :corner_lengthwise => :lengthwise
    :behind_main_front(_) | :behind_other_fronts(_) => :behind_row
    :close_gap | :trim | :around_stub(_) => :behind_row
    :from_main_front | :from_other_fronts | :leaning_from_road => :from_road
  }
}

const ideas_for_halving: List<Idea> = [
  :balanced_across,
  :balanced_lengthwise,
  :from_main_front,
  :from_other_fronts,
  :anywhere_across,
  :anywhere_lengthwise,
  :corner_across,
  :corner_lengthwise,
  :leaning_from_road,
]

// Fences from the road come after all the rows, or they would slice up the courtyard. A lot
// around a stub has an odd shape, so only the slanted cuts come after it.
fn ideas_for_strips(depth: F64) -> List<Idea> {
  [
    :behind_main_front(depth),
    :behind_other_fronts(depth),
    :close_gap,
    :from_main_front,
    :from_other_fronts,
    :balanced_across,
    :balanced_lengthwise,
    :trim,
    :anywhere_across,
    :anywhere_lengthwise,
    :around_stub(depth),
    :corner_across,
    :corner_lengthwise,
    :leaning_from_road,
  ]
}

fn ideas_for(land: Outline, rules: Rules) -> List<Idea> {
  :strips(depth) = rules.layout else return ideas_for_halving
  fronts = main_fronts(land, rules)
  main = fronts.first() else return ideas_for_halving
  if back_fence.is_deep(land, main, depth, rules) { return ideas_for_strips(depth) }

  // The land is mostly one row deep, so it's sliced before its side roads get rows of their own.
  first: List<Idea> = [:behind_main_front(depth), :from_main_front]
  first + ideas_for_strips(depth).filter(idea => not first.has(idea))
}

// The land has to be large enough for two lots or more.
pub fn find_cut(land: Outline, rules: Rules, edit rng: Rng) -> Outcome {
  claim if result is :cut(_, division) {
    division.parts.size > 1 and division.is_allowed(rules) and division.divides(land)
  }

  // Land is only left whole if every cut that was tried was refused.
  claim if result is :blocked(_) {
    every divide(_, _, _, _) returned tried { tried.fences.is_empty() }
  }

  // The reason is access if that was all that a cut lacked, then width, and then area.
  claim if result is :blocked(obstacle) {
    match obstacle {
      :would_lose_access => has_missed_by(:no_access)
      :would_be_too_narrow => is_nearest_miss(:too_narrow) or is_nearest_miss(none)
      :would_be_too_small => is_nearest_miss(:too_small)
    }
  }

  ideas = ideas_for(land, rules)
  if rules.variation == 0.0 { return first_cut(ideas, land, rules, edit rng) }
  count = lots_in_row(land, rules) else return first_cut(ideas, land, rules, edit rng)

  even = first_cut(ideas, land, Rules { ..rules, variation: 0.0 }, edit rng)
  :cut(kind, division) = even else return even

  // Checking a varied cut means dividing its parts, so a long row is cut evenly, and only its short
  // parts are varied. A fence behind a row never varies.
  if count >= 2.0 * F64(division.parts.size) or kind == :behind_row { return even }

  :cut(kind, varied(division, ideas.filter(idea => idea.kind() == kind), land, rules, edit rng))
}

// Returns a cut of a row that comes out as well as the even one, with as much variation as it can.
fn varied(even: Division, ideas: [Idea], land: Outline, rules: Rules, edit rng: Rng) -> Division {
  proved require even.parts.size > 1, even.is_allowed(rules), even.divides(land)
  claim result.parts.size > 1 and result.is_allowed(rules) and result.divides(land)

  goal = ordinary_lots_from(even, rules)
  for variation in [rules.variation, rules.variation / 2.0, rules.variation / 8.0] {
    :cut(_, division) = first_cut(ideas, land, Rules { ..rules, variation }, edit rng) else continue
    if goal is none or ordinary_lots_from(division, rules) == goal { return division }
  }

  even
}

// Returns how many lots the parts would give with no variation, or none if any would be oversized.
fn ordinary_lots_from(division: Division, rules: Rules) -> Int? {
  even = Rules { ..rules, variation: 0.0 }
  var count = 0, waiting = copy division.parts, unused = random.new(0)
  while waiting.pop() is some(land) {
    if not rules.has_access(land) { continue }

    if rules.needs_dividing(land)
        and first_cut(ideas_for(land, even), land, even, edit unused) is :cut(_, further) {
      waiting.extend(further.parts)
    } else if rules.is_oversized(land) {
      return none
    } else {
      count += 1
    }
  }

  count
}

fn first_cut(ideas: [Idea], land: Outline, rules: Rules, edit rng: Rng) -> Outcome {
  claim if result is :cut(_, division) {
    division.parts.size > 1 and division.is_allowed(rules) and division.divides(land)
  }

  // Land is only left whole if every cut that was tried was refused.
  claim if result is :blocked(_) {
    every divide(_, _, _, _) returned tried { tried.fences.is_empty() }
  }

  // The reason is access if that was all that a cut lacked, then width, and then area.
  claim if result is :blocked(obstacle) {
    match obstacle {
      :would_lose_access => has_missed_by(:no_access)
      :would_be_too_narrow => is_nearest_miss(:too_narrow) or is_nearest_miss(none)
      :would_be_too_small => is_nearest_miss(:too_small)
    }
  }

  var nearest_miss: Fault? = none
  for idea in ideas {
    invariant is_nearest_miss(nearest_miss)

    left: Purpose = if idea.kind() == :behind_row { :lots_or_courtyard } else { :lots }
    for fences in proposals(idea, land, rules, edit rng) {
      division = divide(land, fences, rules, left)
      if division.parts.size > 1 { return :cut(idea.kind(), division) }
      if division.nearest_miss is some(miss) { nearest_miss = nearer_miss(nearest_miss, miss) }
    }
  }

  :blocked(obstacle_of(nearest_miss))
}

// These are about the cuts that have been tried so far.
spec fn is_nearest_miss(miss: Fault?) -> Bool {
  if has_missed_by(:no_access) {
    miss == :no_access
  } else if has_missed_by(:too_narrow) {
    miss == :too_narrow
  } else if has_missed_by(:too_small) {
    miss == :too_small
  } else {
    miss is none
  }
}

spec fn has_missed_by(miss: Fault) -> Bool {
  any divide(_, _, _, _) returned tried { tried.nearest_miss == miss }
}

fn proposals(idea: Idea, land: Outline, rules: Rules, edit rng: Rng) -> List<List<Fence>> {
  match idea {
    :balanced_across => straight.balanced(land, axes(land).long, rules, edit rng)
    :balanced_lengthwise => straight.balanced(land, axes(land).short, rules, edit rng)
    :anywhere_across => straight.anywhere(land, axes(land).long)
    :anywhere_lengthwise => straight.anywhere(land, axes(land).short)
    :corner_across => slants.from_corners(land, axes(land).long, rules)
    :corner_lengthwise => slants.from_corners(land, axes(land).short, rules)
    :behind_main_front(depth) | :behind_other_fronts(depth) =>
      fronts_for(idea, land, rules).flat_map(front => back_fence.propose(land, front, depth, rules))
    :leaning_from_road => slants.from_road(land, rules)
    :close_gap => gaps.propose(land, rules)
    :trim => if rules.is_oversized(land) { straight.trims(land, rules) } else { [] }
    :around_stub(depth) => stubs.propose(land, depth, rules)
    :from_main_front | :from_other_fronts =>
      fronts_for(idea, land, rules).map(front => side_fences.propose(land, front, rules, edit rng))
  }
}

fn fronts_for(idea: Idea, land: Outline, rules: Rules) -> List<Course> {
  var fronts = main_fronts(land, rules)
  others = fronts.split_off(min(fronts.size, 1))
  if idea is :behind_main_front(_) | :from_main_front { fronts } else { others }
}

// If no fence could even be drawn, the land is no wider than rounding can tell.
table obstacle_of(nearest_miss: Fault?) -> Obstacle {
  some(:no_access)          => :would_lose_access
  some(:too_narrow) or none => :would_be_too_narrow
  some(:too_small)          => :would_be_too_small
}
