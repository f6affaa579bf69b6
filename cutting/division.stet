// Tries a proposed cut. This module and lanes.stet decide what's allowed, and the others here only
// propose.
import ../geometry/borders { borders_allow_more_trims, borders_pass_on, keeps_borders }
import ../geometry/cover { covers, cutting_keeps_cover }
import ../geometry/extent { is_pinched }
import ../geometry/fences { Fence, split }
import ../geometry/outline { Outline }
import ../rules { Fault, Rules }

// The fences that were built, and the parts that they make.
pub data Division {
  fences: List<Fence> = [],
  parts: List<Outline>,
  merged_slivers: Size = 0,

  // Of the fences that were left out, what was wrong with the one that came nearest.
  nearest_miss: Fault? = none,
}

pub type Purpose = lots | lots_or_courtyard

// Builds the fences in order. One that would cut off land that's unfit to be a lot is left out,
// which merges that sliver with the land on the fence's other side. Only land on a fence's left can
// become a courtyard.
pub fn divide(land: Outline, proposed: [Fence], rules: Rules, left: Purpose = :lots) -> Division {
  claim result.is_allowed(rules) and result.divides(land)

  var division = Division { parts: [land] }
  for fence in proposed { division.try_fence(fence, rules, left) }

  division
}

fn Division.try_fence(edit self, fence: Fence, rules: Rules, left: Purpose) {
  proved require @is_allowed(rules)
  claim @is_allowed(rules)
  claim every land: Outline {
    if (old self).divides(land) { @divides(land) }
  }

  for i in 0..@parts.size {
    sides = split(@parts[i], fence) else continue
    faults = [fault_of(sides.left, left, fence, rules), fault_of(sides.right, :lots, fence, rules)]
    if faults.filter_map(fault => fault).min_by(fault => Int(fault)) is some(worst) {
      @merged_slivers += 1
      @nearest_miss = nearer_miss(@nearest_miss, worst)
    } else {
      spec both = [sides.left, sides.right]
      @fences.push(fence)
      @parts[i] = sides.left
      @parts.insert(i + 1, sides.right)
      prove every land: Outline {
        if (old self).divides(land) { @divides(land) }
      } by {
        cutting_keeps_cover(land, old @parts, @parts, (old @parts)[i], both)
        trims = 2 * old @fences.size
        borders_pass_on(both[0], (old @parts)[i], land, 2, trims)
        borders_pass_on(both[1], (old @parts)[i], land, 2, trims)
        prove every part in old @parts { keeps_borders(part, land, trims + 2) } by {
          borders_allow_more_trims(part, land, trims, trims + 2)
        }
      }
    }

    return
  }
}

// The side's first edges are the fence's.
pub fn fault_of(side: Outline, purpose: Purpose, fence: Fence, rules: Rules) -> Fault? {
  fault = rules.fault(side)
  if fault == :no_access and purpose == :lots_or_courtyard { return none }
  if fault != :too_small and is_pinched(side, fence.size - 1, rules.min_width) {
    return :too_narrow
  }

  fault
}

pub fn nearer_miss(so_far: Fault?, miss: Fault) -> Fault {
  if so_far is some(earlier) and Int(earlier) > Int(miss) { earlier } else { miss }
}

// Each fence adds a part, and leaves no sliver. Land that wasn't cut may have been one already.
pub spec fn Division.is_allowed(self, rules: Rules) -> Bool {
  @parts.size == @fences.size + 1
    and (@parts.size == 1 or every part in @parts { rules.has_area_and_width(part) })
}

// The parts cover the land, and their roads are its roads.
pub spec fn Division.divides(self, land: Outline) -> Bool {
  covers(@parts, land) and every part in @parts { keeps_borders(part, land, 2 * @fences.size) }
}
