// What a caller gives to the compass's calibration, and gets back from it.

import vectors { Vec3 }
import extra/space { Mat3 }

// The fields are public so that a calibration can be stored, or come from the collar's maker.
pub data Calibration { offset: Vec3<F64>, matrix: Mat3<F64> }

// Returns the field in the collar's axes, scaled so that the Earth's has a strength of 1.
pub fn Calibration.correct(self, reading: Vec3<F64>) -> Vec3<F64> {
  @matrix.apply(reading - @offset)
}

pub data FitLimits {
  // The root mean square of the readings' distances from the sphere, as a part of its radius.
  // Those that are over 50% off are left out, if they're no more than 1 in 200. A limit of over
  // 0.1 counts as 0.1.
  max_scatter: F64 = 0.03,

  // The ellipsoid's longest axis divided by its shortest. With no limit, a noisy ring of readings
  // could be stretched into a sphere.
  max_stretch: F64 = 2.0,
}

pub type CalibrationError = not_finite(Size) | too_few_directions | poor_fit

pub CalibrationError is Shown {
  fn text(self) -> Text {
    match self {
      :not_finite(sample) => "compass reading {sample} isn't finite"
      :too_few_directions => "the readings cover too few directions, so turn the collar every way"
      :poor_fit => "the readings don't lie on an ellipsoid within max_scatter and max_stretch, "
        + "so the collar was held still or something magnetic was near it"
    }
  }
}
