// How a thinned path has to match the full one.

import ../fixes { Fix }
import ../thinning { Point }

// The points go forward in time, from the first of `count` samples to the last.
pub spec fn spans(points: [Point], count: Int) -> Bool {
  points.size > 0
    and points[0].sample == 0
    and points[points.size - 1].sample == count - 1
    and every n in 1..points.size { points[n - 1].sample < points[n].sample }
}

pub spec fn is_on_path(point: Point, east: [i32], north: [i32]) -> Bool {
  0 <= point.sample < min(east.size, north.size)
    and point.east == east[point.sample]
    and point.north == north[point.sample]
}

pub spec fn has_fix(points: [Point], fix: Fix) -> Bool {
  points.has(Point { sample: fix.sample, east: fix.east, north: fix.north })
}

// At every sample, the line between the points on either side is near the full path.
pub spec fn stays_near(points: [Point], east: [i32], north: [i32], tolerance: F64) -> Bool {
  every n in 1..points.size {
    line_stays_near(points[n - 1], points[n], east, north, tolerance)
  }
}

pub spec fn line_stays_near(
  from: Point,
  to: Point,
  east: [i32],
  north: [i32],
  tolerance: F64,
) -> Bool {
  if not (0 <= from.sample < to.sample < min(east.size, north.size)) { return false }
  (start, end, steps) = ((from.east, from.north), (to.east, to.north), to.sample - from.sample)
  every sample in from.sample..=to.sample {
    is_near(start, end, sample - from.sample, steps, (east[sample], north[sample]), tolerance)
  }
}

// An animal that has taken some of the equal steps from one place to another is within the
// tolerance of `full`, in a straight line. A thousandth of a map unit is allowed for rounding.
pub spec fn is_near(
  from: (i32, i32),
  to: (i32, i32),
  taken: Int,
  steps: Int,
  full: (i32, i32),
  tolerance: F64,
) -> Bool {
  opaque
  x = along(from.0, to.0, taken, steps) - F64(full.0)
  y = along(from.1, to.1, taken, steps) - F64(full.1)
  (x * x + y * y).sqrt() <= tolerance + 0.001
}

pub spec fn along(from: i32, to: i32, taken: Int, steps: Int) -> F64 {
  F64(from) + (F64(to) - F64(from)) * (F64(taken) / F64(steps))
}
