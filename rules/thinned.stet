// How a thinned path has to match the full one.

import ../thinning { Point }

// The points go forward in time, from the first of `count` samples to the last.
pub spec fn spans(points: [Point], count: Int) -> Bool {
  points.size > 0
    and points[0].sample == 0
    and points[points.size - 1].sample == count - 1
    and every n in 1..points.size { points[n - 1].sample < points[n].sample }
}

pub spec fn is_on_path(point: Point, east: [i32], north: [i32]) -> Bool {
  0 <= point.sample < min(east.size, north.size)
    and point.east == east[point.sample]
    and point.north == north[point.sample]
}
