// Looks for a cut, by trying the proposals from the most natural to the least.
import random { Rng }
import ../geometry/extent { axes }
import ../geometry/fences { Fence }
import ../geometry/outline { Outline }
import ../rules { Rules, Shortfall }
import ./division { Division, divide, nearer_miss }
import ./fronts { main_fronts }
import ./side_fences
import ./straight

pub type CutKind =
  | across      // Across the land's long direction.
  | lengthwise  // Along it.
  | from_road   // At right angles to a road, between the lots that face it.

// Why no cut was made. It's what stopped the cut that came nearest to being allowed.
pub type Obstacle =
  | would_lose_access  // A part would have had too little frontage.
  | would_be_too_narrow
  | would_be_too_small

pub type Outcome = cut(CutKind, Division) | blocked(Obstacle)

table Idea            | kind: CutKind {
  balanced_across     | :across
  balanced_lengthwise | :lengthwise
  side_fences         | :from_road
  anywhere_across     | :across
  anywhere_lengthwise | :lengthwise
}

// The land has to be large enough for two lots or more.
pub fn find_cut(land: Outline, rules: Rules, edit rng: Rng) -> Outcome {
  var nearest_miss: Shortfall? = none
  for idea in Idea.all {
    for fences in proposals(idea, land, rules, edit rng) {
      division = divide(land, fences, rules)
      if division.parts.size > 1 { return :cut(idea.kind, division) }
      if division.nearest_miss is some(miss) { nearest_miss = nearer_miss(nearest_miss, miss) }
    }
  }

  :blocked(obstacle_of(nearest_miss))
}

fn proposals(idea: Idea, land: Outline, rules: Rules, edit rng: Rng) -> List<List<Fence>> {
  match idea {
    :balanced_across => [straight.balanced(land, axes(land).long, rules, edit rng)]
    :side_fences =>
      main_fronts(land, rules).map(front => side_fences.propose(land, front, rules, edit rng))
    :balanced_lengthwise => [straight.balanced(land, axes(land).short, rules, edit rng)]
    :anywhere_across => straight.anywhere(land, axes(land).long)
    :anywhere_lengthwise => straight.anywhere(land, axes(land).short)
  }
}

// If no fence could even be drawn, the land is no wider than rounding can tell.
table obstacle_of(nearest_miss: Shortfall?) -> Obstacle {
  some(:no_access)          => :would_lose_access
  some(:too_narrow) or none => :would_be_too_narrow
  some(:too_small)          => :would_be_too_small
}
