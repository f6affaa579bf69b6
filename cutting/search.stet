// Finds the cut to make. That's the first that's allowed, unless the land is a single row, whose
// cut may only vary as far as costs it no lot.
import random { Rng }
import ../geometry/outline { Outline }
import ../rules { Rules }
import ./division { divide }
import ./ideas { Outcome, first_cut, has_missed_by, ideas_for, is_nearest_miss }
import ./variation { row_to_vary, without_variation }

// The land has to be large enough for two lots or more.
pub fn find_cut(land: Outline, rules: Rules, edit rng: Rng) -> Outcome {
  claim if result is :cut(_, division) {
    division.parts.size > 1 and division.is_allowed(rules) and division.divides(land)
  }

  // Land is only left whole if every cut that was tried was refused.
  claim if result is :blocked(_) {
    every divide(_, _, _, _) returned tried { tried.fences.is_empty() }
  }

  // The reason is access if that was all that a cut lacked, then width, and then area.
  claim if result is :blocked(obstacle) {
    match obstacle {
      :would_lose_access => has_missed_by(:no_access)
      :would_be_too_narrow => is_nearest_miss(:too_narrow) or is_nearest_miss(none)
      :would_be_too_small => is_nearest_miss(:too_small)
    }
  }

  choices = ideas_for(land, rules)
  row = row_to_vary(land, rules) else return first_cut(choices, land, rules, edit rng)
  match first_cut(choices, land, without_variation(rules), edit rng) {
    :cut(kind, even) => :cut(kind, row.vary(even, kind, choices, rules, edit rng))
    :blocked(obstacle) => :blocked(obstacle)
  }
}
