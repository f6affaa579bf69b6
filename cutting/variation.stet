// Varies the lots of a single row, without costing it a lot or making one oversized.
import random { Rng }
import ../geometry/extent { axes }
import ../geometry/outline { Outline, road_length }
import ../rules { Rules }
import ./back_fence { deepest_row }
import ./division { Division }
import ./fate { fate_of }
import ./fronts { main_fronts }
import ./ideas { CutKind, Idea, Outcome, first_cut, ideas_for }

// How deep a lot might be, in sides of a square lot. Such a lot is nine times as deep as it's wide,
// so deeper land is taken to have one lot behind another.
const deepest_lot = 3.0

// Land whose lots stand side by side along a road, and about how many it has room for.
pub type Row { land: read Outline, lots: F64 }

// Returns none unless there's variation, and the land is a single row that might have no oversized
// lot.
pub fn row_to_vary(land: Outline, rules: Rules) -> Row? {
  if rules.variation == 0.0 or lacks_road(land, rules) or not is_single_row(land, rules) {
    return none
  }

  Row { land, lots: min(rules.rough_area_count(land), rules.roadside_count(land)) }
}

// Whether so few lots can have frontage that some must be oversized. That's never so with strips,
// which can leave land as courtyard.
fn lacks_road(land: Outline, rules: Rules) -> Bool {
  rules.layout is :across
    and rules.is_oversized_for(rules.frontage_count(road_length(land), land), land)
}

// Land with a road is a single row if all its lots need the same front, or if it's shallow. Its
// depth is taken as its area over its length, along either its main front or its long direction.
fn is_single_row(land: Outline, rules: Rules) -> Bool {
  fronts = main_fronts(land, rules)
  main = fronts.first() else return false
  if fronts.size == 1 and rules.min_frontage > 0.0 { return true }

  shortest = land.area() / greatest_depth(rules)
  main.length >= shortest or axes(land).long.length() >= shortest
}

fn greatest_depth(rules: Rules) -> F64 {
  of_lot = deepest_lot * rules.target_area.sqrt()
  if rules.layout is :strips(depth) { max(of_lot, deepest_row * depth) } else { of_lot }
}

pub fn without_variation(rules: Rules) -> Rules { Rules { ..rules, variation: 0.0 } }

// Returns a cut of the same kind that comes out as well as the even one, with as much variation as
// it can have.
pub fn Row.vary(
  self,
  take even: Division,
  kind: CutKind,
  choices: [Idea],
  rules: Rules,
  edit rng: Rng,
) -> Division {
  proved require even.parts.size > 1, even.is_allowed(rules), even.divides(@land)
  claim result.parts.size > 1 and result.is_allowed(rules) and result.divides(@land)

  // Checking a varied cut means dividing its parts, so a long row is cut evenly, and only its short
  // parts are varied. A fence behind a row never varies.
  is_long = @lots >= 2.0 * F64(even.parts.size)
  if is_long or kind == :behind_row { return even }

  alike = choices.filter(idea => idea.kind() == kind)
  goal = ordinary_lots_from(even, rules)
  for variation in [rules.variation, rules.variation / 2.0, rules.variation / 8.0] {
    :cut(_, varied) = first_cut(alike, @land, Rules { ..rules, variation }, edit rng) else continue
    if goal is none or ordinary_lots_from(varied, rules) == goal { return varied }
  }

  even
}

// Forecasts how many lots the parts would give with no variation, or returns none if any would be
// oversized. It has to agree with divide_from in lots.stet, which makes those lots.
fn ordinary_lots_from(division: Division, rules: Rules) -> Int? {
  var count = 0, waiting = copy division.parts
  while waiting.pop() is some(land) {
    if not rules.has_access(land) { continue }  // It's a courtyard.

    match fate_of(land, rules, () => even_cut(land, rules)) {
      :cut(_, further) => waiting.extend(further.parts)
      :ordinary => count += 1
      :oversized(_) => return none
    }
  }

  count
}

// With no variation, random numbers are drawn but move no fence. So any generator will do, and a
// forecast uses none of the caller's numbers.
fn even_cut(land: Outline, rules: Rules) -> Outcome {
  var rng = random.new(0)
  first_cut(ideas_for(land, rules), land, without_variation(rules), edit rng)
}
