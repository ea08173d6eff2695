// Turns an animal collar's motion and compass readings into posture and heading, and sketches its
// path between occasional position fixes.
//
//     calibration = collar.calibrate(turned_every_way)
//     var track = collar.Track.new(collar.Settings { samples_per_second: 25.0, calibration })
//     track.add(readings)
//     track.correct(collar.learn_correction(track, fixes).correction)
//     path = collar.sketch_path(track, fixes)
//     points = collar.thin_path(path, 5.0)
//     slips = collar.find_slips(track)

pub module

import ./calibration
import ./compass
import ./correction
import ./fixes
import ./learning
import ./legs
import ./maps
import ./mounting
import ./path
import ./readings
import ./rules/agreement
import ./rules/coverage
import ./rules/pace
import ./rules/route
import ./rules/thinned
import ./rules/upright
import ./settings
import ./slips
import ./thinning
import ./track

pub type Axes = readings.Axes
pub type Readings = readings.Readings

pub type Calibration = calibration.Calibration
pub type CalibrationError = calibration.CalibrationError
pub type FitLimits = calibration.FitLimits

pub type Settings = settings.Settings
pub type Mounting = mounting.Mounting
pub type Site = settings.Site
pub type Gait = settings.Gait
pub type Track = track.Track
pub type Posture = track.Posture
pub type Correction = correction.Correction

pub type Fix = fixes.Fix
pub type Rejection = fixes.Rejection
pub type Reason = fixes.Reason
pub type MapSettings = maps.MapSettings
pub type Path = path.Path
pub type PathError = maps.PathError
pub type Point = thinning.Point

pub type Slip = slips.Slip
pub type SlipSettings = slips.SlipSettings

pub type Leg = legs.Leg
pub type Verdict = legs.Verdict
pub type LegReport = legs.LegReport
pub type LegSettings = legs.LegSettings
pub type Learned = learning.Learned
pub type LearningError = learning.LearningError

// A setting outside its range panics, so test one that comes from a file, as in `Positive.of(x)`.
pub type Positive = settings.Positive
pub type NotNegative = settings.NotNegative
pub type Fraction = settings.Fraction
pub type Declination = settings.Declination
pub type Dip = settings.Dip
pub type Degrees = mounting.Degrees
pub type RollLimit = slips.RollLimit
pub type NeckPitch = slips.NeckPitch
pub type PitchLimit = slips.PitchLimit
pub type BlindLimit = legs.BlindLimit
pub type LegCount = legs.LegCount
pub type Turn = correction.Turn

// Works out a calibration from compass readings, in any unit, that were taken while the collar was
// turned every way. It's refused if they cover too few directions.
pub fn calibrate(field: Axes, limits: FitLimits = FitLimits {}) -> Calibration
    fails CalibrationError {
  // The calibrated readings are close to the sphere, but for a few spikes, and all around it.
  claim if succeeds {
    coverage.is_supported(result, coverage.points(field), limits)
  }

  // Most of those near each direction are on the sphere, where a wait's all have its direction.
  claim if succeeds {
    compass.is_mostly_on_sphere(result, coverage.points(field), limits)
  }

  // Finite readings aren't refused if their fit is like that. The fit itself is only tested.
  claim if compass.is_acceptable(coverage.points(field), limits) { succeeds }

  compass.calibrate(field, limits)
}

// Returns a position for each sample, passing exactly through each fix that it accepts. The fixes
// may be in any order.
pub fn sketch_path(measured: Track, given: [Fix], map: MapSettings = MapSettings {}) -> Path
    fails PathError {
  spec count = measured.pitch.size
  spec reach = route.reach(measured, map)

  // There's a position for each sample. Path's own claim puts the accepted fixes among them.
  claim if succeeds { result.east.size == count and result.north.size == count }

  // Going by its collar's speeds, the animal could have visited the accepted fixes in turn, and no
  // larger set of those given.
  claim if succeeds { route.is_route(result.accepted, given, count, reach) }
  claim if succeeds { route.is_longest(result.accepted, given, count, reach) }

  // Each fix is either accepted or rejected, with a reason that's true.
  claim if succeeds { route.lists_each(given, result.accepted, result.rejected) }
  claim if succeeds {
    every rejection in result.rejected { route.has_right_reason(rejection, result.accepted, count) }
  }

  // The path never jumps, even to reach a fix. That's checked on every call.
  spec scale = map.units_per_meter / measured.settings.samples_per_second
  claim if succeeds {
    pace.never_jumps(result.east, result.north, result.accepted, measured.speed, scale)
  }

  // One fix within the recording is enough.
  claim (fails :no_fix) == not given.any(fix => 0 <= fix.sample < count)

  path.sketch(measured, given, map)
}

// Returns a few of the path's positions, from its first sample to its last, which include every
// accepted fix. An animal that went straight from each to the next, at a steady speed, would be
// within `tolerance` map units of the full path at every sample.
pub fn thin_path(full: Path, tolerance: NotNegative) -> List<Point> {
  // The points go from the first sample to the last, and each is exactly where the full path is.
  claim thinned.spans(result, full.east.size)
  claim every point in result { thinned.is_on_path(point, full.east, full.north) }

  // Every accepted fix is one of the points.
  claim every fix in full.accepted { thinned.has_fix(result, fix) }

  // The thinned path is never further than the tolerance from the full one, but for rounding.
  claim thinned.stays_near(result, full.east, full.north, tolerance)

  // Any path can be thinned.
  claim never panics
  claim terminates

  thinning.thin(full.east, full.north, full.accepted, tolerance)
}

// Returns the stretches where the collar seems to have turned around the neck, in order of time.
pub fn find_slips(measured: Track, limits: SlipSettings = SlipSettings {}) -> List<Slip> {
  // An animal that moves upright has no slips, however it lies at rest or rolls while it's steep.
  claim if slips.moves_upright(measured, limits) { result.is_empty() }

  // On a level neck, that goes by the track's own angles.
  spec safe_roll = upright.safe_roll(limits.max_roll)
  claim if limits.neck_pitch == 0.0 and every i in 0..measured.pitch.size {
    tilt = (measured.pitch[i], measured.roll[i])
    not upright.leans(tilt, measured.speed[i], F32(limits.max_pitch), safe_roll)
  } {
    result.is_empty()
  }

  slips.find_slips(measured, limits)
}

// Compares the steps with the fixes, for each leg from one accepted fix to the next. The fixes are
// screened as for a path, and the only failure is `:no_fix`.
pub fn report_legs(
  measured: Track,
  given: [Fix],
  map: MapSettings = MapSettings {},
  slip_limits: SlipSettings = SlipSettings {},
  limits: LegSettings = LegSettings {},
) -> LegReport fails PathError {
  spec count = measured.pitch.size
  spec reach = route.reach(measured, map)

  // The legs join the accepted fixes in turn.
  claim if succeeds { result.legs.size == result.accepted.size - 1 }
  claim if succeeds {
    every i, leg in result.legs {
      leg.from == result.accepted[i] and leg.to == result.accepted[i + 1]
    }
  }

  // The rules for fixes are those of a path.
  claim if succeeds { route.is_route(result.accepted, given, count, reach) }
  claim if succeeds { route.is_longest(result.accepted, given, count, reach) }
  claim if succeeds { route.lists_each(given, result.accepted, result.rejected) }
  claim if succeeds {
    every rejection in result.rejected { route.has_right_reason(rejection, result.accepted, count) }
  }

  claim if given.any(fix => 0 <= fix.sample < count) { succeeds } else { fails :no_fix }

  legs.report(measured, given, map, slip_limits, limits)
}

// Learns how far out the track's speeds and headings are, from the legs that `report_legs` finds
// usable. Pass the correction to `Track.correct`.
pub fn learn_correction(
  measured: Track,
  given: [Fix],
  map: MapSettings = MapSettings {},
  slip_limits: SlipSettings = SlipSettings {},
  limits: LegSettings = LegSettings {},
) -> Learned fails PathError | LearningError {
  claim (fails :no_fix) == not given.any(fix => 0 <= fix.sample < measured.pitch.size)
  claim if report_legs(measured, given, map, slip_limits, limits) returns report {
    usable = agreement.usable(report.legs)
    (fails :too_few_legs) == (usable.size < limits.min_legs)
  }

  // The counts are right, and more than half of the usable legs agree. That's checked on every
  // call.
  claim if succeeds { 2 * result.agreeing > result.usable }
  claim if succeeds and report_legs(measured, given, map, slip_limits, limits) returns report {
    usable = agreement.usable(report.legs)
    result.usable == usable.size
      and result.agreeing == usable.count(leg => {
        agreement.agrees(leg, result.correction, map.units_per_meter, limits.max_miss)
      })
  }

  // No fix is dropped without the caller's being told.
  claim if succeeds and report_legs(measured, given, map, slip_limits, limits) returns report {
    result.rejected == report.rejected
  }

  learning.learn(report_legs(measured, given, map, slip_limits, limits), map, limits)
}
