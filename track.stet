// The posture of every sample so far.

import ./posture { Model }
import ./readings { Readings }
import ./settings { Settings }

// Sample i was taken i / samples_per_second seconds after the first. A column has NaN where a
// sample supplies no value. Angles are in degrees.
pub type Track {
  pub readonly settings: Settings,

  // From -90 to 90, with the nose up positive.
  pub readonly pitch: List<F32> = [],

  // From -180 to 180, with the right side down positive.
  pub readonly roll: List<F32> = [],

  // From 0 to under 360, clockwise from the map's north.
  pub readonly heading: List<F32> = [],

  // In meters a second.
  pub readonly speed: List<F32> = [],
} where roll.size == pitch.size and heading.size == pitch.size and speed.size == pitch.size

// One sample of a Track.
pub data Posture { pitch: F32?, roll: F32?, heading: F32?, speed: F32? }

pub fn Track.new(settings: Settings) -> Track { Track { settings } }

pub fn Track.size(self) -> Size { @pitch.size }

// Measures the next batch of samples. The results don't depend on where the batches are cut.
pub fn Track.add(edit self, readings: Readings) {
  claim @size() == old @size() + readings.size()
  claim identical(@heading[..old @size()], old @heading)
  claim every i in 0..readings.size() {
    @heading[old @size() + i].is_nan()
      or posture.has_plausible_field(Model.new(@settings), readings, i)
  }

  start = @pitch.size
  @pitch.grow_by(readings.size(), 0.0)
  @roll.grow_by(readings.size(), 0.0)
  @heading.grow_by(readings.size(), 0.0)
  @speed.grow_by(readings.size(), 0.0)
  posture.measure(
    Model.new(@settings),
    readings,
    edit @pitch[start..],
    edit @roll[start..],
    edit @heading[start..],
    edit @speed[start..],
  )
}

pub fn Track.at(self, sample: Size) -> Posture {
  require sample < @size()

  Posture {
    pitch: known(@pitch[sample]),
    roll: known(@roll[sample]),
    heading: known(@heading[sample]),
    speed: known(@speed[sample]),
  }
}

fn known(value: F32) -> F32? {
  if value.is_nan() { none } else { value }
}
