// Tells a compass's glitches from its readings of the field.

import vectors { Vec3 }
import ./ellipsoid

// Whether a calibrated field's strength is more than 50% off.
pub fn is_spike(field: Vec3<F64>) -> Bool { (field.length() - 1.0).abs() > 0.5 }

// Whether this many spikes may be left out of that many readings.
pub fn are_few(count: Int, total: Size) -> Bool { 200 * count <= total }

// Returns the readings that are less than two thirds as far from their mean as the furthest is.
// That needs no calibration, and doing it repeatedly drops large spikes before any good reading.
pub fn peeled(readings: [Vec3<F64>]) -> List<Vec3<F64>> {
  claim readings.is_empty() or result.size < readings.size

  middle = ellipsoid.mean(readings)
  furthest = readings.max_by(reading => (reading - middle).length()) else return []
  limit = (furthest - middle).length() / 1.5
  prove not ((furthest - middle).length() < limit)
  readings.filter(reading => (reading - middle).length() < limit)
}

// Peels off as much as could be a few spikes.
pub fn without_far_ones(readings: [Vec3<F64>]) -> List<Vec3<F64>> {
  var kept = copy readings
  loop {
    decreases kept.size

    inner = peeled(kept)
    if inner.is_empty() or not are_few(readings.size - inner.size, readings.size) { return kept }
    kept = inner
  }
}
