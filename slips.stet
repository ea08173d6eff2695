// Finds stretches where the collar seems to have turned around the neck. An animal may rest on its
// side but it walks upright, so only samples in which it's moving count as evidence. Twitches and
// steep postures don't.

import ./bouts { BoutLimits }
import ./neck { Neck }
import ./rules/upright
import ./settings { NotNegative, Positive }
import ./track { Track }
import ./windows { Samples, Stretch }

pub type RollLimit = F64 where 0.0 < it < 180.0
pub type NeckPitch = F64 where -90.0 <= it <= 90.0
pub type PitchLimit = F64 where 0.0 <= it <= 90.0

pub data SlipSettings {
  // The most degrees that an animal rolls, on average, as it moves.
  max_roll: RollLimit = 30.0,

  // Roll is averaged over this much movement at a time, so that it takes in a few strides. A slip's
  // ends are only known to within this.
  window_seconds: Positive = 5.0,

  // The least movement that a slip has to last through.
  min_seconds: NotNegative = 60.0,

  // A bout of movement ends at a pause of over `max_pause_seconds`. One with less movement than
  // `min_bout_seconds` is a twitch, and counts as rest.
  max_pause_seconds: NotNegative = 1.0,
  min_bout_seconds: NotNegative = 5.0,

  // The degrees by which the neck rises above the animal's forward axis. A collar turns about the
  // neck, so that's the axis of every roll here.
  neck_pitch: NeckPitch = 0.0,

  // Near the vertical, a small sway is a large roll. So a sample counts as rest if the neck points
  // more steeply than this many degrees, up or down.
  max_pitch: PitchLimit = 70.0,
}

pub data Slip {
  // The samples from..to, which begin and end with the animal moving.
  from: Size,
  to: Size,

  // The mean roll about the neck of the moving samples among those, in degrees.
  roll: F64,
}

// Returns the slips in order of time.
pub fn find_slips(track: Track, settings: SlipSettings = SlipSettings {}) -> List<Slip> {
  claim if moves_upright(track, settings) { result.is_empty() }

  rate = track.settings.samples_per_second
  min_cosine = settings.max_roll.to_radians().cos()
  samples = Samples {
    pitch: track.pitch,
    roll: track.roll,
    speed: track.speed,
    neck: Neck.new(settings.neck_pitch),
    max_pitch: F32(settings.max_pitch),
  }

  bout = BoutLimits {
    max_pause: settings.max_pause_seconds * rate,
    min_size: settings.min_bout_seconds * rate,
  }

  var slips = List<Slip>(), askew: Stretch? = none, next_number = 0
  for run in windows.find_askew(samples, bout, settings.window_seconds * rate, min_cosine) {
    for window in run {
      if window.number != next_number and askew.take() is some(ended) {
        report(edit slips, ended, settings.min_seconds * rate)
      }

      askew = if askew is some(earlier) { earlier.through(window.sums) } else { window.sums }
      next_number = window.number + 1
    }
  }

  if askew is some(last) { report(edit slips, last, settings.min_seconds * rate) }
  slips
}

// Unlike those in rules/, this calls real code, since the neck's angles are only tested.
pub spec fn moves_upright(track: Track, settings: SlipSettings) -> Bool {
  safe_roll = upright.safe_roll(settings.max_roll)
  every i in 0..track.pitch.size {
    tilt = Neck.new(settings.neck_pitch).tilt(track.pitch[i], track.roll[i])
    not upright.leans(tilt, track.speed[i], F32(settings.max_pitch), safe_roll)
  }
}

fn report(edit slips: List<Slip>, stretch: Stretch, min_samples: F64) {
  if F64(stretch.count) < min_samples { return }
  roll = stretch.sines.atan2(stretch.cosines).to_degrees()
  slips.push(Slip { from: stretch.from, to: stretch.to, roll })
}
