// The flat map that the fixes and the path are on, and why a track may not fit on it.

import ./settings { NotNegative, Positive }
import ./track { Track }

pub data MapSettings {
  units_per_meter: Positive = 1.0,

  // How many meters a good fix may be from where the animal really was. On a coarse map, include
  // its rounding to whole units.
  fix_error: NotNegative = 50.0,

  // Between two fixes, a sample allows `creep_speed`, in meters a second, plus `speed_margin` times
  // its own speed, up to the top speed. With a margin of none, each sample allows the top speed,
  // which suits an animal that's carried or drifts.
  creep_speed: NotNegative = 0.25,
  speed_margin: NotNegative? = 4.0,
}

// The map units that one of the track's steps covers at 1 m/s.
pub fn step_scale(track: Track, map: MapSettings) -> F64 {
  map.units_per_meter / track.settings.samples_per_second
}

pub type PathError = no_fix | off_map

pub PathError is Shown {
  fn text(self) -> Text {
    match self {
      :no_fix => "no fix falls within the recording"
      :off_map => "the path leaves the range of an i32, so lower units_per_meter or move the origin"
    }
  }
}
