// How far the path may move from one sample to the next.

import vectors { vec2 }
import ../fixes { Fix }

// Every step is short. `scale` is the map units that one covers at 1 m/s.
pub spec fn never_jumps(
  east: [i32],
  north: [i32],
  accepted: [Fix],
  speed: [F32],
  scale: F64,
) -> Bool {
  count = speed.size
  east.size == count and north.size == count and every section in 0..=accepted.size {
    (from, to) =
      (section_start(section, accepted, count), section_start(section + 1, accepted, count))
    allowed = slack(section, accepted, count)
    every i in max(0, from)..min(to, count - 1) {
      is_short(east[i], north[i], east[i + 1], north[i + 1], speed[i], scale, allowed)
    }
  }
}

// Section 0 leads to the first fix, and the last section follows the last fix.
pub spec fn section_start(section: Int, accepted: [Fix], count: Int) -> Int {
  if section <= 0 {
    0
  } else if section <= accepted.size {
    accepted[section - 1].sample
  } else {
    count
  }
}

// Along each axis, a step is no longer than about twice the distance walked in it, plus the slack.
// One of a single map unit is always allowed.
pub spec fn is_short(
  east: i32,
  north: i32,
  next_east: i32,
  next_north: i32,
  speed: F32,
  scale: F64,
  slack: F64,
) -> Bool {
  opaque
  if -1 <= next_east - east <= 1 and -1 <= next_north - north <= 1 { return true }
  walked = F64(if speed.is_nan() { 0.0 } else { speed }) * scale
  (F64(next_east) - F64(east)).abs() <= 2.001 * walked + slack
    and (F64(next_north) - F64(north)).abs() <= 2.001 * walked + slack
}

// An even share of the way between a section's fixes if it has two, and a little for rounding.
pub spec fn slack(section: Int, accepted: [Fix], count: Int) -> F64 {
  opaque
  samples =
    F64(section_start(section + 1, accepted, count) - section_start(section, accepted, count))
  between = if 0 < section < accepted.size {
    distance(accepted[section - 1], accepted[section]) / samples
  } else {
    0.0
  }

  between + 1.1 + samples / 1e6
}

spec fn distance(from: Fix, to: Fix) -> F64 {
  vec2(F64(to.east) - F64(from.east), F64(to.north) - F64(from.north)).length()
}
