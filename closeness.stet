// Decides whether the compass's readings lie close enough to their fit.

import vectors { Vec3 }
import ./calibration { Calibration }
import ./fitting
import ./rules/coverage
import ./spikes
import ./waits

// With any more scatter, a fit can stretch a band of readings, or mere noise, over the whole
// sphere.
pub const most_scatter = 0.1

// A caller's `max_scatter` once it has been capped. It may be NaN, which refuses every fit.
pub type ScatterLimit = F64 where not (it > most_scatter)

pub fn capped(max_scatter: F64) -> ScatterLimit {
  if max_scatter > most_scatter { most_scatter } else { max_scatter }
}

// A calibration, the fields that it makes of the readings, and their `tumble_noise`.
pub data CloseFit { calibration: Calibration, fields: List<Vec3<F64>>, noise: F64 }

// Returns none if there's no fit within the limits. One that's returned may still rest on too few
// directions.
pub fn close_fit(points: [Vec3<F64>], max_scatter: ScatterLimit, max_stretch: F64) -> CloseFit? {
  claim if result is some(found) {
    identical(found.fields, coverage.calibrated(points, found.calibration))
      and identical(found.noise, tumble_noise(found.fields, max_scatter))
      and is_within(found.fields, max_scatter)
  }

  claim if fitting.fit(points, max_scatter) is some(fitted) and fitted.stretch <= max_stretch {
    calibration = Calibration { offset: fitted.center, matrix: fitted.to_sphere }
    if is_within(coverage.calibrated(points, calibration), max_scatter) {
      result is some(found) and identical(found.calibration, calibration)
    }
  }

  fitted = try fitting.fit(points, max_scatter)
  calibration = Calibration { offset: fitted.center, matrix: fitted.to_sphere }
  fields = points.map(point => calibration.correct(point))
  if not (fitted.stretch <= max_stretch and scatter(counted(fields)) <= max_scatter) { return none }
  noise = tumble_noise(fields, max_scatter)
  if noise <= max_scatter { CloseFit { calibration, fields, noise } } else { none }
}

// Unlike those in rules/, this calls real code, since nothing is proved about the waits.
spec fn is_within(fields: [Vec3<F64>], max_scatter: ScatterLimit) -> Bool {
  coverage.scatter(coverage.counted(fields)) <= max_scatter
    and tumble_noise(fields, max_scatter) <= max_scatter
}

// Returns the fields that count in the scatter.
fn counted(fields: [Vec3<F64>]) -> List<Vec3<F64>> {
  claim identical(result, coverage.counted(fields))

  if not spikes.are_few(fields.count(field => spikes.is_spike(field)), fields.size) {
    return fields
  }

  fields.filter(field => not spikes.is_spike(field))
}

pub fn scatter(fields: [Vec3<F64>]) -> F64 {
  claim identical(result, coverage.scatter(fields))

  var squares = 0.0
  for at, field in fields {
    invariant identical(squares, coverage.squared_misses(fields[..at]))

    squares += (field.length() - 1.0).powi(2)
  }

  (squares / F64(fields.size)).sqrt()
}

// A long wait in a quiet pose would hide a noisy tumble in the scatter of all the readings. This
// cuts the waits short, and leaves out the junk that the fit does.
pub fn tumble_noise(fields: [Vec3<F64>], max_scatter: ScatterLimit) -> F64 {
  scatter(waits.shortened(fields.filter(field => fitting.is_close(field, max_scatter))))
}
