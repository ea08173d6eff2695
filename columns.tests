// Helps tests to build readings a sample at a time.

import vectors { Vec3 }
import ./readings { Axes }

pub data Columns { x: List<F32> = [], y: List<F32> = [], z: List<F32> = [] }

pub fn Columns.of(vectors: [Vec3<F64>]) -> Columns {
  Columns {
    x: vectors.map(v => F32(v.x)),
    y: vectors.map(v => F32(v.y)),
    z: vectors.map(v => F32(v.z)),
  }
}

pub fn Columns.axes(self) -> Axes { Axes { x: @x, y: @y, z: @z } }
