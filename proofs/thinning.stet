// Why a line that passes the code's test is near the path, whatever the floats have rounded.

part of thinning

// The line between the columns' ends is near the path at each sample between them.
spec fn fits(east: [i32], north: [i32], tolerance: F64) -> Bool {
  fits_up_to(east.size - 1, east, north, tolerance)
}

spec fn fits_up_to(end: Int, east: [i32], north: [i32], tolerance: F64) -> Bool {
  every i in 1..end { is_near_at(i, east, north, tolerance) }
}

spec fn is_near_at(i: Int, east: [i32], north: [i32], tolerance: F64) -> Bool {
  last = east.size - 1
  if not (north.size == east.size and 0 <= i <= last) { return false }
  (from, to) = ((east[0], north[0]), (east[last], north[last]))
  thinned.is_near(from, to, i, last, (east[i], north[i]), tolerance)
}

// A line that fits is near the path at its two ends as well.
proof fn line_joins(east: [i32], north: [i32], from: Size, to: Size, tolerance: NotNegative) {
  require from < to < east.size, north.size == east.size, east.size <= 1 << 56
  require fits(east[from..to + 1], north[from..to + 1], tolerance)

  spec start = Point { sample: from, east: east[from], north: north[from] }
  spec end = Point { sample: to, east: east[to], north: north[to] }
  claim thinned.line_stays_near(start, end, east, north, tolerance)

  ends_are_near((east[from], north[from]), (east[to], north[to]), to - from, tolerance)
}

proof fn ends_are_near(from: (i32, i32), to: (i32, i32), steps: Size, tolerance: NotNegative) {
  require steps > 0
  claim thinned.is_near(from, to, 0, steps, from, tolerance)
  claim thinned.is_near(from, to, steps, steps, to, tolerance)

  x = thinned.along(from.0, to.0, 0, steps) - F64(from.0)
  y = thinned.along(from.1, to.1, 0, steps) - F64(from.1)
  lengths_match(0.0, 0.0, x, y, tolerance)
  u = thinned.along(from.0, to.0, steps, steps) - F64(to.0)
  v = thinned.along(from.1, to.1, steps, steps) - F64(to.1)
  lengths_match(0.0, 0.0, u, v, tolerance)
}

proof fn small_misses_are_near(east: [i32], north: [i32], i: Size, tolerance: NotNegative) {
  require 0 < i < east.size, north.size == east.size, east.size <= 1 << 56

  spec x = miss(east, i)
  spec y = miss(north, i)
  claim x * x + y * y > tolerance * tolerance or is_near_at(i, east, north, tolerance)

  last = east.size - 1
  u = thinned.along(east[0], east[last], i, last) - F64(east[i])
  v = thinned.along(north[0], north[last], i, last) - F64(north[i])
  misses_match(east, i)
  misses_match(north, i)
  lengths_match(x, y, u, v, tolerance)
}

// Along one axis, the code and the rule find nearly the same distance, with opposite signs.
proof fn misses_match(column: [i32], i: Size) {
  require 0 < i < column.size, column.size <= 1 << 56

  spec last = column.size - 1
  spec by_rule = thinned.along(column[0], column[last], i, last) - F64(column[i])
  claim is_match(miss(column, i), by_rule)
}

spec fn is_match(x: F64, u: F64) -> Bool {
  x.abs() <= 1e10 and u.abs() <= 1e10 and (x + u).abs() <= 2e-5
}

// The triangle inequality, with room for rounding.
proof fn lengths_match(x: F64, y: F64, u: F64, v: F64, tolerance: NotNegative) {
  require is_match(x, u), is_match(y, v)
  claim x * x + y * y > tolerance * tolerance or (u * u + v * v).sqrt() <= tolerance + 0.001

  // No two places on the map are this far apart.
  if tolerance > 2e10 {
    prove (u * u + v * v).sqrt() <= 2e10
    prove 2e10 <= tolerance + 0.001
  } else if x * x + y * y <= tolerance * tolerance {
    squares_match(x, y, u, tolerance)
    squares_match(y, x, v, tolerance)
    prove u * u + v * v <= (tolerance + 0.0005) * (tolerance + 0.0005)
  }
}

proof fn squares_match(x: F64, y: F64, u: F64, tolerance: F64) {
  require is_match(x, u), y.abs() <= 1e10, 0.0 <= tolerance <= 2e10
  require x * x + y * y <= tolerance * tolerance
  claim u * u <= x * x + 1e-4 * tolerance + 1e-7

  prove x.abs() <= (x * x + y * y).sqrt() + 1e-4
  prove x.abs() <= tolerance + 3e-4
}
