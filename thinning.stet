// Thins a path to a few points, with a straight line at a steady speed from each to the next.

part proofs/thinning

import cpu/simd512
import ./fixes { Fix }
import ./rules/thinned
import ./settings { NotNegative }

// Where the full path is at a sample, in whole map units.
pub data Point { sample: Int, east: i32, north: i32 }

// No line goes past a fix, so there's a point at the sample of each.
pub fn thin(east: [i32], north: [i32], fixes: [Fix], tolerance: NotNegative) -> List<Point> {
  require east.size > 0, north.size == east.size
  proved require every fix in fixes { 0 <= fix.sample < east.size }
  proved require every i in 1..fixes.size { fixes[i - 1].sample < fixes[i].sample }
  claim thinned.spans(result, east.size)
  claim every point in result { thinned.is_on_path(point, east, north) }
  claim every fix in fixes {
    any point in result { point.sample == fix.sample }
  }

  claim thinned.stays_near(result, east, north, tolerance)

  var points: List<Point> = [Point { sample: 0, east: east[0], north: north[0] }]
  for fix in fixes { add_lines(edit points, east, north, fix.sample, tolerance) }

  add_lines(edit points, east, north, east.size - 1, tolerance)
  points
}

// Adds lines from the last of the points to the sample `stop`.
fn add_lines(
  edit points: List<Point>,
  east: [i32],
  north: [i32],
  stop: Size,
  tolerance: NotNegative,
) {
  require stop < east.size, north.size == east.size
  proved require points.last() is some(last) and 0 <= last.sample <= stop

  var at = points[points.size - 1].sample
  while at < stop {
    decreases stop - at

    end = line_end(east[at..stop + 1], north[at..stop + 1], tolerance)
    proof line_joins(east, north, at, at + end, tolerance)
    at += end
    points.push(Point { sample: at, east: east[at], north: north[at] })
  }
}

// Returns the end of a line from the first sample that fits, and can't be made one sample longer.
// It doubles the line and then bisects, so each sample is only looked at a few dozen times at
// worst. Splitting at the furthest sample, as is usual, is quadratic for an animal that paces.
fn line_end(east: [i32], north: [i32], tolerance: NotNegative) -> Size {
  require east.size > 1, north.size == east.size
  claim 0 < result < east.size
  claim fits(east[..result + 1], north[..result + 1], tolerance)

  var near = 1, far = east.size
  while near + 1 < far {
    // A longer line can fit where a shorter one doesn't, so only one that was tested is returned.
    invariant 0 < near < far <= east.size and fits(east[..near + 1], north[..near + 1], tolerance)

    end = if far == east.size { min(2 * near, far - 1) } else { (near + far) / 2 }
    if line_fits(east[..end + 1], north[..end + 1], tolerance) { near = end } else { far = end }
  }

  near
}

// A line that doesn't fit is given up within this many samples of where it strays.
const block_size = 256

// Whether a line from the first position to the last is within the tolerance at every sample.
simd fn line_fits(east: [i32], north: [i32], tolerance: NotNegative) -> Bool {
  require east.size > 1, north.size == east.size
  claim if result { fits(east, north, tolerance) }

  simd512.enable()
  last = east.size - 1
  for at in 1..last by block_size {
    // A loop that could stop at a stray sample wouldn't be vectorized, so this one only notes it.
    var strays: u64 = 0
    for i in at..min(at + block_size, last) {
      invariant if strays == 0 { fits_up_to(i, east, north, tolerance) }

      (x, y) = (miss(east, i), miss(north, i))
      proof small_misses_are_near(east, north, i, tolerance)
      strays |= u64(x * x + y * y > tolerance * tolerance)
    }

    if strays != 0 { return false }
  }

  true
}

// How far one column of a path is from the line between its ends, at sample i.
inline fn miss(column: [i32], i: Size) -> F64 {
  require i < column.size

  (start, last) = (F64(column[0]), column.size - 1)
  pace = (F64(column[last]) - start) / F64(last)
  (F64(column[i]) - start) - pace * F64(i)
}
