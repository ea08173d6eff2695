// Finds where the collar lay in one pose. A long wait has so many readings that the fringe of its
// noise outnumbers a tumble. If one axis is noisier, or the counts are coarse, that fringe also
// lies to one side of the sphere, so it mustn't be judged apart from the rest of the wait.

import vectors { Vec3 }
import ./ellipsoid

// Readings are looked at this many at a time, so that their mean is well within their noise.
pub const block_size = 32

// Turns each calibrated field of a wait to that wait's direction, and leaves its strength as it is.
pub fn settled(fields: [Vec3<F64>]) -> List<Vec3<F64>> {
  directions = fields.map(field => field.normalize_or_zero())
  var turned = copy fields
  for wait in find(directions) {
    direction = wait.pose.normalize_or_zero()
    for i in wait.from..wait.to {
      if wait.has(directions[i]) { turned[i] = direction * fields[i].length() }
    }
  }

  turned
}

// Cuts each wait down to its first `length` readings. They needn't be calibrated.
pub fn shortened(readings: [Vec3<F64>], length: Size = block_size) -> List<Vec3<F64>> {
  claim every kept in result {
    any reading in readings { identical(kept, reading) }
  }

  var is_cut = List.filled(readings.size, false)
  for wait in find(readings) {
    for i in wait.from + length..wait.to { is_cut[i] = wait.has(readings[i]) }
  }

  var rest = List<Vec3<F64>>()
  for i, reading in readings {
    if not is_cut[i] { rest.push(reading) }
  }

  rest
}

// The readings in from..to that are within `reach` of the pose. Others, such as junk, aren't part
// of it.
data Wait { from: Size, to: Size, pose: Vec3<F64>, reach: F64 }

fn Wait.has(self, reading: Vec3<F64>) -> Bool { (reading - @pose).length() <= @reach }

// Readings that can be calibrated have neither noise nor steps between whole counts that are as
// large as this part of their radius.
const most_noise = 0.25

// A block of mere noise begins a wait, if the next block stays where it is.
fn find(readings: [Vec3<F64>]) -> List<Wait> {
  limit = most_noise * radius_of(readings)
  var waits = List<Wait>()
  for from in 0..readings.size by block_size {
    to = min(from + block_size, readings.size)
    block = readings[from..to]
    if edit waits.last() is some(wait) and wait.to == from and wait.lasts(block, limit) {
      wait.to = to
    } else if spread(block) <= limit and is_noise(block) {
      reach = max(4.0 * spread(block), limit)
      waits.push(Wait { from, to, pose: ellipsoid.mean(block), reach })
    }
  }

  waits.filter(wait => wait.to - wait.from > block_size)
}

// Whether most of the block is within reach, and has moved by no more than its own noise.
fn Wait.lasts(self, block: [Vec3<F64>], max_spread: F64) -> Bool {
  near = block.filter(reading => @has(reading))
  4 * near.size >= 3 * block.size
    and (ellipsoid.mean(near) - @pose).length() <= spread(near) <= max_spread
}

// Beside a huge spike, even a whole tumble is small. But a tumble is hollow, where noise has
// readings near its middle, or else flips among a few whole counts.
fn is_noise(block: [Vec3<F64>]) -> Bool {
  (middle, near) = (ellipsoid.mean(block), spread(block) / 2.0)
  block.any(reading => (reading - middle).length() <= near)
    or 2 * block.count(reading => block.count(other => other == reading) > 1) > block.size
}

// The root mean square of the readings' distances from their mean.
fn spread(readings: [Vec3<F64>]) -> F64 {
  middle = ellipsoid.mean(readings)
  var squares = 0.0
  for reading in readings { squares += (reading - middle).length_squared() }
  (squares / F64(readings.size)).sqrt()
}

// Half of the longest side of the box around the readings.
fn radius_of(readings: [Vec3<F64>]) -> F64 {
  first = readings.first() else return 0.0
  var low = first, high = first
  for reading in readings { (low, high) = (low.min(reading), high.max(reading)) }
  (high - low).max_abs_component() / 2.0
}
