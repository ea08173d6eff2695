// Calibrates the compass. As a collar turns, the Earth's field traces a sphere in its readings, and
// the metal in the collar shifts that sphere (hard iron) and stretches it (soft iron).

import math { pi }
import vectors { Vec3, vec3 }
import extra/space { Mat3 }
import ./ellipsoid
import ./readings { Axes }

// The fields are public so that a calibration can be stored, or come from the collar's maker.
pub data Calibration { offset: Vec3<F64>, matrix: Mat3<F64> }

// Returns the field in the collar's axes, scaled so that the Earth's has a strength of 1.
pub fn Calibration.correct(self, reading: Vec3<F64>) -> Vec3<F64> {
  @matrix.apply(reading - @offset)
}

pub data FitLimits {
  // The root mean square of the readings' distances from the sphere, as a part of its radius.
  max_scatter: F64 = 0.03,

  // The ellipsoid's longest axis divided by its shortest. With no limit, a noisy ring of readings
  // could be stretched into a sphere.
  max_stretch: F64 = 2.0,
}

pub type CalibrationError = not_finite(Size) | too_few_directions | poor_fit

pub CalibrationError is Shown {
  fn text(self) -> Text {
    match self {
      :not_finite(sample) => "compass reading {sample} isn't finite"
      :too_few_directions => "the readings cover too few directions, so turn the collar every way"
      :poor_fit => "the readings don't lie on an ellipsoid within max_scatter and max_stretch, "
        + "so the collar was held still or something magnetic was near it"
    }
  }
}

// Works out a calibration from compass readings, in any unit, that were taken while the collar was
// turned every way.
pub fn calibrate(field: Axes, limits: FitLimits = FitLimits {}) -> Calibration {
  // No direction is far from all of the calibrated readings.
  claim if succeeds {
    every target in probes {
      any sample in 0..field.size() {
        result.correct(field.at(sample)).normalize_or_zero().dot(target) >= min_closeness
      }
    }
  }

  points = List.filled_by(field.size(), sample => field.at(sample))
  if points.find_where(point => not point.is_finite()) is some(sample) {
    fail CalibrationError.not_finite(sample)
  }

  calibration = close_fit(points, limits) else fail reason_for_no_fit(points)
  if not covers_sphere(points.map(point => calibration.correct(point))) {
    fail CalibrationError.too_few_directions
  }

  calibration
}

fn close_fit(points: [Vec3<F64>], limits: FitLimits) -> Calibration? {
  fitted = try ellipsoid.fit(points)
  calibration = Calibration { offset: fitted.center, matrix: fitted.to_sphere }
  var squares = 0.0
  for point in points {
    squares += (calibration.correct(point).length() - 1.0).powi(2)
  }

  scatter = (squares / F64(points.size)).sqrt()
  if scatter <= limits.max_scatter and fitted.stretch <= limits.max_stretch {
    calibration
  } else {
    none
  }
}

// Without a fit, the readings' mean is the best guess at their center.
fn reason_for_no_fit(points: [Vec3<F64>]) -> CalibrationError {
  middle = ellipsoid.mean(points)
  if covers_sphere(points.map(point => point - middle)) { :poor_fit } else { :too_few_directions }
}

// Readings that two different ellipsoids pass through, such as any two circles, always leave some
// direction at least 45° from them all. Full turns about three axes leave 35.3° at best. This limit
// allows those, and leaves a margin below 45° for noise and for the space between the probes.
const max_gap_degrees = 38.0
const min_closeness = max_gap_degrees.to_radians().cos()

// Directions that are spread evenly along a spiral. Every direction is within 4° of one.
const probe_count = 2000
const probes: List<Vec3<F64>> = List.filled_by(probe_count, probe)

fn probe(number: Int) -> Vec3<F64> {
  z = 1.0 - (2.0 * F64(number) + 1.0) / F64(probe_count)
  radius = (1.0 - z * z).sqrt()
  golden_angle = pi * (3.0 - 5.0.sqrt())
  angle = F64(number) * golden_angle
  vec3(radius * angle.cos(), radius * angle.sin(), z)
}

fn covers_sphere(fields: [Vec3<F64>]) -> Bool {
  directions = fields.map(field => field.normalize_or_zero())
  probes.all(target => directions.any(direction => direction.dot(target) >= min_closeness))
}
