// A collar's readings, with a column for each axis so that a vector loop can load them directly.

import vectors { Vec3, vec3 }

// One sensor's readings along the collar's own axes, which have to be right-handed.
pub data Axes { x: [F32], y: [F32], z: [F32] } where y.size == x.size and z.size == x.size

pub fn Axes.size(self) -> Size { @x.size }

pub fn Axes.at(self, sample: Size) -> Vec3<F64> {
  require sample < @x.size

  vec3(F64(@x[sample]), F64(@y[sample]), F64(@z[sample]))
}

// The samples of a recording, or of one batch of it.
pub data Readings {
  // The slow part of the acceleration, in g. It points up, as an accelerometer at rest reports it.
  gravity: Axes,

  // What's left of the acceleration, in g.
  movement: Axes,

  // The compass, in the unit that it was calibrated in.
  field: Axes,
} where movement.x.size == gravity.x.size and field.x.size == gravity.x.size

pub fn Readings.size(self) -> Size { @gravity.x.size }

fn Axes.between(self, from: Size, to: Size) -> Axes {
  require from <= to <= @x.size

  Axes { x: @x[from..to], y: @y[from..to], z: @z[from..to] }
}

pub fn Readings.between(self, from: Size, to: Size) -> Readings {
  require from <= to <= @size()

  Readings {
    gravity: @gravity.between(from, to),
    movement: @movement.between(from, to),
    field: @field.between(from, to),
  }
}
