// Rules for tests. A file that needs a variant of one gives it a name of its own.
import ../rules { Rules }

pub const houses = Rules {
  target_area: 400.0,
  min_area: 200.0,
  max_area: 700.0,
  min_frontage: 10.0,
  min_width: 8.0,
}

pub const even_houses = Rules { ..houses, variation: 0.0 }

pub const rows = Rules { ..houses, layout: :strips(30.0) }

pub const pitches = Rules {
  target_area: 100.0,
  min_area: 60.0,
  max_area: 160.0,
  min_frontage: 6.0,
  min_width: 6.0,
  layout: :strips(12.0),
  lane_width: 4.0,
}

// These cut a field of 150 by 100 in two.
pub const halves = Rules {
  target_area: 7500.0,
  min_area: 5000.0,
  max_area: 10_000.0,
  min_frontage: 6.0,
  min_width: 6.0,
  variation: 0.0,
}

pub fn limited(rules: Rules, limit: Int) -> Rules { Rules { ..rules, lot_limit: limit } }
