// Checks that the time to divide a shape grows no faster than about the square of its corners,
// whatever its roads and layout.
import lots { Point, Rules, Shape }
import random

const houses = Rules {
  target_area: 400.0,
  min_area: 200.0,
  max_area: 700.0,
  min_frontage: 10.0,
  min_width: 8.0,
}

// For eight times the corners, the square would be 64 times as slow, and the cube 512 times.
const most_slowdown = 200

type Motif = alley | gate | dead_end | stub | tooth | arm

data GrowsTooFast { motif: Motif }

// Returns the corners, and whether a road starts at each.
fn corners_of(motif: Motif) -> List<(Int, Int, Bool)> {
  match motif {
    :alley => [(24, 30, false), (24, 0, true), (36, 0, false), (36, 30, false)]
    :gate => [(24, 30, true), (36, 30, false)]
    :dead_end => [(24, 30, true), (24, 45, true), (36, 45, true), (36, 30, false)]
    :stub => [(24, 30, true), (24, 32, true), (32, 32, true), (32, 30, false)]
    :tooth => [(24, 30, true), (30, 20, false), (36, 30, false)]
    :arm => [(4, 170, false), (4, 0, false), (56, 0, false), (56, 170, false)]
  }
}

// A long field with the motif repeated along its south side. Arms are reached from its north side.
fn field(motif: Motif, repeats: Size) -> Shape {
  var shape = Shape { corners: [], roads: [] }
  for i in 0..repeats {
    for (x, y, is_road) in corners_of(motif) {
      if is_road { shape.roads.push(shape.corners.size) }
      shape.corners.push(Point { x: F64(60 * i + x), y: F64(y) })
    }
  }

  for (x, y) in [(60 * repeats, 30), (60 * repeats, 200), (0, 200), (0, 30)] {
    shape.corners.push(Point { x: F64(x), y: F64(y) })
  }

  if motif == :arm { shape.roads.push(shape.corners.size - 3) }
  shape
}

// Takes the best of a few runs, since the machine may be busy.
fn time_to_divide(shape: Shape, rules: Rules) -> Duration {
  var best = 1h
  for _ in 0..3 {
    var rng = random.new(1)
    start = Clock.monotonic()
    _ = lots.divide(shape, rules, edit rng)
    best = min(best, Clock.monotonic() - start)
  }

  best
}

fn main() {
  layouts = [lots.Layout.across, :strips(30.0), :strips(15.0), :strips(5.0)]
  with_lanes = Rules { ..houses, layout: :strips(30.0), lane_width: 8.0 }
  all_rules = layouts.map(layout => Rules { ..houses, layout }) + [with_lanes]
  for motif in Motif.all {
    for rules in all_rules {
      small = time_to_divide(field(motif, 25), rules)
      large = time_to_divide(field(motif, 8 * 25), rules)
      Console.print(
        "{motif}, {rules.layout}, lanes of {rules.lane_width}: {small}, and then {large}"
      )
      if large > small * most_slowdown { fail GrowsTooFast { motif } }
    }
  }
}
