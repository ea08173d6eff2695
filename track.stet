// The posture of every sample so far.

import parallel
import ./correction { Correction }
import ./posture { Model }
import ./readings { Readings }
import ./rules/corrected
import ./rules/field
import ./settings { Settings }

// Sample i was taken i / samples_per_second seconds after the first. A column has NaN where a
// sample supplies no value. Angles are in degrees.
pub type Track {
  pub readonly settings: Settings,

  // From -90 to 90, with the nose up positive.
  pub readonly pitch: List<F32> = [],

  // From -180 to 180, with the right side down positive.
  pub readonly roll: List<F32> = [],

  // From 0 to under 360, clockwise from the map's north.
  pub readonly heading: List<F32> = [],

  // In meters a second.
  pub readonly speed: List<F32> = [],

  // What the headings and speeds have been corrected by, in order.
  pub readonly corrections: List<Correction> = [],
} where roll.size == pitch.size and heading.size == pitch.size and speed.size == pitch.size

// One sample of a Track.
pub data Posture { pitch: F32?, roll: F32?, heading: F32?, speed: F32? }

pub fn Track.new(settings: Settings) -> Track {
  claim identical(result.settings, settings) and result.pitch.size == 0
  claim result.corrections.is_empty()

  Track { settings }
}

pub fn Track.size(self) -> Size {
  claim result == @pitch.size

  @pitch.size
}

// Measures the next batch of samples. The results don't depend on where the batches are cut.
pub fn Track.add(edit self, readings: Readings) {
  spec before = old @pitch.size
  spec count = readings.gravity.x.size

  // Each reading adds a sample, and nothing else changes.
  claim @pitch.size == before + count and identical(@settings, old @settings)
  claim identical(@pitch[..before], old @pitch) and identical(@roll[..before], old @roll)
  claim identical(@heading[..before], old @heading) and identical(@speed[..before], old @speed)
  claim identical(@corrections, old @corrections)

  // A sample's values come from its own readings and the corrections alone, however the work is
  // divided.
  claim every i in 0..count {
    posture.is_tilt(@pitch[before + i], @roll[before + i], Model.new(@settings), readings, i)
  }

  claim every i in 0..count {
    measured = posture.motion_of(Model.new(@settings), readings, i)
    identical(
      (@heading[before + i], @speed[before + i]),
      correction.after_all(measured, @corrections, @settings.gait.top_speed),
    )
  }

  // A sample has no heading if its field is implausible, and otherwise has one wherever it can.
  claim every i in 0..count { field.suits(@heading[before + i], @settings, readings, i) } by {
    measured = posture.motion_of(Model.new(@settings), readings, i)
    posture.heading_follows_rules(measured.0, measured.1, @settings, readings, i)
  }

  start = @pitch.size
  grow(edit @pitch, edit @roll, edit @heading, edit @speed, readings.size())
  measure_in_parts(
    Model.new(@settings),
    readings,
    edit @pitch[start..],
    edit @roll[start..],
    edit @heading[start..],
    edit @speed[start..],
  )

  top_speed = @settings.gait.top_speed
  correction.apply_all(@corrections, top_speed, edit @heading[start..], edit @speed[start..])
}

// Multiplies each speed by the factor, up to the top speed, and turns each heading clockwise.
// That's on top of any earlier correction, and goes for the samples that are added later too.
pub fn Track.correct(edit self, change: Correction) {
  claim identical(@pitch, old @pitch) and identical(@roll, old @roll)
  claim identical(@settings, old @settings) and identical(@corrections, old @corrections + [change])
  claim every i in 0..@pitch.size {
    corrected.is_turned(@heading[i], (old @heading)[i], change.turn)
  }

  claim every i in 0..@pitch.size {
    corrected.is_scaled(@speed[i], (old @speed)[i], change.factor, @settings.gait.top_speed)
  }

  change.apply(@settings.gait.top_speed, edit @heading, edit @speed)
  @corrections.push(change)
}

// A smaller batch is done sooner on one core than it can be shared out.
const min_shared_batch = 8192
const part_size = 2048

// Getting fresh memory from the system takes about as long as measuring does, so each column gets
// its own on a separate core.
fn grow(
  edit pitch: List<F32>,
  edit roll: List<F32>,
  edit heading: List<F32>,
  edit speed: List<F32>,
  count: Size,
) {
  claim has_grown(pitch, old pitch, count), has_grown(roll, old roll, count)
  claim has_grown(heading, old heading, count), has_grown(speed, old speed, count)

  var columns = [pitch.take(), roll.take(), heading.take(), speed.take()]
  if count < min_shared_batch {
    for edit column in columns { grow_column(edit column, count) }
  } else {
    columns.parallel_each((_, edit column) => grow_column(edit column, count))
  }

  (pitch, roll) = (columns[0].take(), columns[1].take())
  (heading, speed) = (columns[2].take(), columns[3].take())
}

spec fn has_grown(column: [F32], before: [F32], count: Size) -> Bool {
  column.size == before.size + count and identical(column[..before.size], before)
}

// The allocator leaves room after a list of 8 MB, so that it then grows without being copied. A
// column that keeps growing skips to that size. Memory isn't taken up until it's written.
const long_column = 1 << 18
const roomy_column = 1 << 21

fn grow_column(edit column: List<F32>, count: Size) {
  claim has_grown(column, old column, count)

  if column.size > 0 and long_column < column.size + count < roomy_column {
    column.reserve_exact(roomy_column - column.size)
  }

  column.grow_by(count, 0.0)
}

fn measure_in_parts(
  model: Model,
  readings: Readings,
  edit pitch: [F32],
  edit roll: [F32],
  edit heading: [F32],
  edit speed: [F32],
) {
  require pitch.size == readings.size(), roll.size == pitch.size
  require heading.size == pitch.size, speed.size == pitch.size
  claim every i in 0..pitch.size { posture.is_tilt(pitch[i], roll[i], model, readings, i) }
  claim every i in 0..pitch.size { posture.is_motion(heading[i], speed[i], model, readings, i) }

  count = readings.size()
  if count < min_shared_batch {
    posture.measure(model, readings, edit pitch, edit roll, edit heading, edit speed)
    return
  }

  parallel.each_index(count.ceil_div(part_size), part => {
    posture.measure(
      model,
      readings.between(part * part_size, min((part + 1) * part_size, count)),
      edit pitch.chunk_up_to(part, part_size),
      edit roll.chunk_up_to(part, part_size),
      edit heading.chunk_up_to(part, part_size),
      edit speed.chunk_up_to(part, part_size),
    )
  })
}

pub fn Track.at(self, sample: Size) -> Posture {
  require sample < @size()
  claim shows(result.pitch, @pitch[sample]), shows(result.roll, @roll[sample])
  claim shows(result.heading, @heading[sample]), shows(result.speed, @speed[sample])

  Posture {
    pitch: known(@pitch[sample]),
    roll: known(@roll[sample]),
    heading: known(@heading[sample]),
    speed: known(@speed[sample]),
  }
}

spec fn shows(shown: F32?, held: F32) -> Bool {
  match shown {
    some(value) => not held.is_nan() and identical(value, held)
    none => held.is_nan()
  }
}

fn known(value: F32) -> F32? {
  if value.is_nan() { none } else { value }
}
