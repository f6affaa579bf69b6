// Decides what becomes of a lot. Dividing a block and forecasting a row's lots both go by this,
// since variation could cost a row a lot if they disagreed.
import ../geometry/outline { Outline }
import ../rules { Rules }
import ./division { Division }
import ./ideas { CutKind, Obstacle, Outcome }

pub type Fate = cut(CutKind, Division) | ordinary | oversized(Obstacle)

// The search is only made if the lot needs dividing.
pub inline fn fate_of(lot: Outline, rules: Rules, search: fn() -> Outcome) -> Fate {
  if not rules.needs_dividing(lot) { return :ordinary }

  match search() {
    :cut(kind, division) => :cut(kind, division)
    :blocked(obstacle) => if rules.is_oversized(lot) { :oversized(obstacle) } else { :ordinary }
  }
}
