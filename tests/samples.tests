// Rules for tests.
import ../rules { Rules }

pub const houses = Rules {
  target_area: 400.0,
  min_area: 200.0,
  max_area: 700.0,
  min_frontage: 10.0,
  min_width: 8.0,
}

pub const rows = Rules { ..houses, layout: :strips(30.0) }
