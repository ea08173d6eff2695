// Finds stretches where the collar seems to have turned around the neck. An animal may rest on its
// side but it walks upright, so only samples in which it's moving count as evidence.

import cpu/simd512
import ./angles
import ./settings { NotNegative, Positive }
import ./track { Track }

pub type RollLimit = F64 where 0.0 < it < 180.0

pub data SlipSettings {
  // The most degrees that an animal rolls, on average, as it moves.
  max_roll: RollLimit = 30.0,

  // Roll is averaged over this much movement at a time, so that it takes in a few strides. A slip's
  // ends are only known to within this.
  window_seconds: Positive = 5.0,

  // The least movement that a slip has to last through.
  min_seconds: NotNegative = 60.0,
}

pub data Slip {
  // The samples from..to, which begin and end with the animal moving.
  from: Size,
  to: Size,

  // The mean roll of the moving samples among those, in degrees.
  roll: F64,
}

// Returns the slips in order of time.
pub fn find_slips(track: Track, settings: SlipSettings = SlipSettings {}) -> List<Slip> {
  rate = track.settings.samples_per_second
  min_cosine = settings.max_roll.to_radians().cos()
  var slips = List<Slip>(), askew: Stretch? = none
  for window in windows(track.roll, track.speed, settings.window_seconds * rate) {
    // The mean cosine is low both for a collar that's askew and for one that's spinning freely.
    if window.cosines < min_cosine * F64(window.moving) {
      askew = if askew is some(earlier) { earlier.through(window) } else { window }
    } else if askew.take() is some(ended) {
      report(edit slips, ended, settings.min_seconds * rate)
    }
  }

  if askew is some(last) { report(edit slips, last, settings.min_seconds * rate) }
  slips
}

fn report(edit slips: List<Slip>, stretch: Stretch, min_samples: F64) {
  if F64(stretch.moving) < min_samples { return }
  roll = stretch.sines.atan2(stretch.cosines).to_degrees()
  slips.push(Slip { from: stretch.from, to: stretch.to, roll })
}

// The moving samples in from..to. Summing sines and cosines makes 179° and -179° average to 180°.
data Stretch { from: Size = 0, to: Size = 0, moving: Int = 0, sines: F64 = 0.0, cosines: F64 = 0.0 }

fn Stretch.through(self, later: Stretch) -> Stretch {
  Stretch {
    from: @from,
    to: later.to,
    moving: @moving + later.moving,
    sines: @sines + later.sines,
    cosines: @cosines + later.cosines,
  }
}

const block_size = 256

// Groups the moving samples into windows of at least `size`, apart from the last.
simd fn windows(roll: [F32], speed: [F32], size: F64) -> List<Stretch> {
  require speed.size == roll.size

  simd512.enable()
  var found = List<Stretch>(), window = Stretch {}
  var sines = [F32(0); block_size], cosines = [F32(0); block_size]
  for at in 0..roll.size by block_size {
    count = min(block_size, roll.size - at)
    for i in 0..count {
      (sines[i], cosines[i]) =
        angles.sin_cos(if speed[at + i] > 0.0 { roll[at + i] } else { F32.nan() })
    }

    for i in 0..count {
      if sines[i].is_nan() { continue }
      if window.moving == 0 { window.from = at + i }
      window.to = at + i + 1
      window.moving += 1
      window.sines += F64(sines[i])
      window.cosines += F64(cosines[i])
      if F64(window.moving) >= size { found.push(replace(edit window, Stretch {})) }
    }
  }

  if window.moving > 0 { found.push(window) }
  found
}
