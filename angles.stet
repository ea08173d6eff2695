// Trigonometry in degrees for vector loops. These are polynomials with no branches or tables, since
// a call of the library's `atan2` or `sin` would keep a loop from being vectorized. Each polynomial
// interpolates its function at Chebyshev nodes.

// Returns the angle from the x axis to the point (x, y), from -180 to 180, to within 0.0001°. The
// origin has no angle, and gives NaN.
pub inline fn atan2(y: F32, x: F32) -> F32 {
  spec has_angle = x.is_finite() and y.is_finite() and (x != 0.0 or y != 0.0)
  claim if has_angle { result.abs() <= 180.0 }
  claim result.is_nan() or result.abs() <= 180.0

  is_steep = y.abs() > x.abs()
  shorter = if is_steep { x.abs() } else { y.abs() }
  longer = if is_steep { y.abs() } else { x.abs() }
  slope = shorter / longer
  prove if has_angle { 0.0 <= slope <= 1.001 }
  prove slope.is_nan() or 0.0 <= slope <= 1.001
  in_octant = slope * polynomial(slope * slope, atan_terms)
  prove if 0.0 <= slope <= 1.001 { 0.0 <= in_octant <= 90.0 }
  in_quadrant = if is_steep { 90.0 - in_octant } else { in_octant }
  in_half = if x < 0.0 { 180.0 - in_quadrant } else { in_quadrant }
  if y < 0.0 { -in_half } else { in_half }
}

// Returns the sine and the cosine of an angle from -360 to 360, to within a millionth.
pub inline fn sin_cos(degrees: F32) -> (F32, F32) {
  half_turns = degrees * (1.0 / 180.0)
  whole = half_turns.round_half_even()
  rest = half_turns - whole
  sign: F32 = if whole.abs() == 1.0 { -1.0 } else { 1.0 }
  square = rest * rest
  (sign * rest * polynomial(square, sin_terms), sign * polynomial(square, cos_terms))
}

// Turns an angle from -360 to 360 into the same one from 0 to under 360.
pub inline fn wrap_to_360(degrees: F32) -> F32 {
  claim if degrees >= -360.0 { 0.0 <= result < 360.0 }

  positive = if degrees < 0.0 { degrees + 360.0 } else { degrees }

  // Adding 360 to a tiny negative angle rounds up to 360.
  if positive >= 360.0 { 0.0 } else { positive }
}

// The highest power comes first in each of these.
const atan_terms: [F32; 7] = [
  0.4382184, -2.0832992, 4.762795, -7.7050585, 11.38584, -19.094207, 57.295735,
]

const sin_terms: [F32; 5] = [0.07765591, -0.5982904, 2.5500774, -5.16771, 3.1415926]
const cos_terms: [F32; 5] = [0.21968242, -1.331873, 4.058411, -4.934793, 0.99999995]

inline fn polynomial<n>(x: F32, terms: [F32; n]) -> F32 {
  require n > 0

  var sum = terms[0]
  for i in 1..n { sum = sum.mul_add(x, terms[i]) }
  sum
}
