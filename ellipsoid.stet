// Fits an ellipsoid to points, by least squares.

import math { tau }
import vectors { Vec3, vec3 }
import extra/space { Mat3 }

pub data Ellipsoid {
  center: Vec3<F64>,

  // Takes an offset from the center to the unit sphere. It's symmetric, so it stretches space
  // without turning it, as a turn would add an error to every heading.
  to_sphere: Mat3<F64>,

  // The longest axis divided by the shortest.
  stretch: F64,
}

// Returns where a point is once the ellipsoid has been made the unit sphere.
pub fn Ellipsoid.to_unit(self, point: Vec3<F64>) -> Vec3<F64> { @to_sphere.apply(point - @center) }

const unknowns = 9

// Each row has a weight for each unknown, and then their weighted sum.
type Equations = [[F64; unknowns + 1]; unknowns]

// Returns none if the points don't single out one surface, or if that isn't an ellipsoid.
pub fn fit(points: [Vec3<F64>]) -> Ellipsoid? {
  // Centering and scaling the points keeps their fourth powers near 1, whatever their unit.
  middle = mean(points)
  var squares = 0.0
  for point in points { squares += (point - middle).length_squared() }
  scale = (squares / F64(points.size)).sqrt()

  var equations: Equations = [[0.0; unknowns + 1]; unknowns]
  for point in points {
    add_point(edit equations, (point - middle) / scale, F64(points.size))
  }

  fitted = try from_solution(try solve(equations))
  Ellipsoid {
    center: middle + fitted.center * scale,
    to_sphere: fitted.to_sphere / scale,
    stretch: fitted.stretch,
  }
}

pub fn mean(points: [Vec3<F64>]) -> Vec3<F64> {
  var sum = Vec3<F64>.zero()
  for point in points { sum += point }
  sum / F64(points.size)
}

// The surface is |p|² = a weighted sum of the first nine terms below. Unlike the usual form, which
// sets the sum to 1, this one fits equally well wherever the origin is.
fn add_point(edit equations: Equations, point: Vec3<F64>, count: F64) {
  (x, y, z) = (point.x, point.y, point.z)
  terms = [
    x * x - z * z,
    y * y - z * z,
    2.0 * x * y,
    2.0 * x * z,
    2.0 * y * z,
    2.0 * x,
    2.0 * y,
    2.0 * z,
    1.0,
    point.length_squared(),
  ]

  for row in 0..unknowns {
    share = terms[row] / count
    for column in 0..=unknowns { equations[row][column] += share * terms[column] }
  }
}

// Normal equations need no pivoting, and a pivot that's only rounding error means that they have
// many solutions.
fn solve(take equations: Equations) -> [F64; unknowns]? {
  for at in 0..unknowns {
    pivot = equations[at]
    if not (pivot[at] > 1e-10) { return none }
    for row in 0..unknowns {
      if row == at { continue }
      factor = equations[row][at] / pivot[at]
      for column in 0..=unknowns { equations[row][column] -= factor * pivot[column] }
    }
  }

  var solution = [0.0; unknowns]
  for at in 0..unknowns { solution[at] = equations[at][unknowns] / equations[at][at] }
  solution
}

// Rewrites the surface as (p - center) · shape (p - center) = 1.
fn from_solution(weights: [F64; unknowns]) -> Ellipsoid? {
  [xx, yy, xy, xz, yz, x, y, z, constant] = weights
  quadratic = Mat3 {
    x: vec3(1.0 - xx, -xy, -xz),
    y: vec3(-xy, 1.0 - yy, -yz),
    z: vec3(-xz, -yz, 1.0 + xx + yy),
  }

  linear = vec3(x, y, z)
  center = (try quadratic.inverse()).apply(linear)
  shape = quadratic / (constant + linear.dot(center))
  (least, middle, most) = eigenvalues(shape)
  if not (least > 0.0) { return none }

  to_sphere = square_root(shape, least.sqrt(), middle.sqrt(), most.sqrt())
  Ellipsoid { center, to_sphere, stretch: (most / least).sqrt() }
}

// Returns a symmetric matrix's eigenvalues in rising order, by the trigonometric solution of their
// cubic.
fn eigenvalues(matrix: Mat3<F64>) -> (F64, F64, F64) {
  average = (matrix.x.x + matrix.y.y + matrix.z.z) / 3.0
  rest = matrix - Mat3<F64>.identity() * average
  squares = rest.x.length_squared() + rest.y.length_squared() + rest.z.length_squared()
  spread = (squares / 6.0).sqrt()
  if spread == 0.0 { return (average, average, average) }

  // Rounding can take this cosine just out of range.
  angle = ((rest / spread).determinant() / 2.0).clamp(-1.0, 1.0).acos() / 3.0
  most = average + 2.0 * spread * angle.cos()
  least = average + 2.0 * spread * (angle + tau / 3.0).cos()
  (least, 3.0 * average - most - least, most)
}

// Returns the symmetric square root of a matrix, given that root's eigenvalues. The formula follows
// from the Cayley-Hamilton theorem, and holds even if some of them are equal.
fn square_root(matrix: Mat3<F64>, a: F64, b: F64, c: F64) -> Mat3<F64> {
  (sum, pairs, product) = (a + b + c, a * b + b * c + c * a, a * b * c)
  lower_powers = matrix * (sum * sum - pairs) + Mat3<F64>.identity() * (sum * product)
  (lower_powers - matrix.times(matrix)) / (sum * pairs - product)
}
