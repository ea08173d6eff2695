// Claims that take more than one call of the package, or that are about a particular input.

import vectors { vec3 }
import ./collar { Axes, Correction, Fix, LegSettings, MapSettings, Readings, Settings }
import ./collar { SlipSettings, Track }
import ./rules/agreement
import ./rules/field as field_rules

// Swapping any implausible fields for other implausible ones changes nothing in the track, and so
// nothing in the path, whatever came before them.
pub fn implausible_fields_never_steer(
  earlier: Track,
  readings: Readings,
  swapped: Axes,
  fixes: [Fix],
  map: MapSettings,
) -> ProofOnly<Bool> {
  require swapped.x.size == readings.field.x.size
  spec is_fair = differs_only_where_implausible(swapped, readings, earlier.settings)
  claim if is_fair { result }

  var one = copy earlier, other = copy earlier
  one.add(readings)
  other.add(Readings { ..readings, field: swapped })
  spec before = earlier.pitch.size
  prove if is_fair {
    every i in 0..swapped.x.size {
      identical(one.pitch[before + i], other.pitch[before + i])
        and identical(one.roll[before + i], other.roll[before + i])
        and identical(one.heading[before + i], other.heading[before + i])
        and identical(one.speed[before + i], other.speed[before + i])
    }
  }

  (path, other_path) = (path_of(one, fixes, map), path_of(other, fixes, map))
  proof_only(identical(one, other) and identical(path, other_path))
}

fn path_of(track: Track, fixes: [Fix], map: MapSettings) -> collar.Path? {
  collar.sketch_path(track, fixes, map) catch _ { none }
}

spec fn differs_only_where_implausible(
  swapped: Axes,
  readings: Readings,
  settings: Settings,
) -> Bool {
  if swapped.x.size != readings.field.x.size { return false }
  other = Readings { ..readings, field: swapped }
  every i in 0..swapped.x.size {
    identical(field_rules.reading(readings.field, i), field_rules.reading(swapped, i))
      or not (field_rules.is_plausible(settings, readings, i)
        or field_rules.is_plausible(settings, other, i))
  }
}

// A batch gives exactly the same track whether it's added before a correction or after.
pub fn later_samples_are_corrected_alike(
  earlier: Track,
  readings: Readings,
  change: Correction,
) -> ProofOnly<Bool> {
  claim result

  var one = copy earlier, other = copy earlier
  one.add(readings)
  one.correct(change)
  other.correct(change)
  other.add(readings)
  proof_only(identical(one, other))
}

// The report accepts and rejects the very fixes that the path does.
pub fn legs_are_screened_as_paths_are(
  track: Track,
  fixes: [Fix],
  map: MapSettings,
  slips: SlipSettings,
  limits: LegSettings,
) -> Bool {
  claim if succeeds { result }

  path = collar.sketch_path(track, fixes, map)
  report = collar.report_legs(track, fixes, map, slips, limits)
  report.accepted == path.accepted and report.rejected == path.rejected
}

// Two recordings with the same usable legs teach the same, whatever other legs they have.
pub fn only_usable_legs_have_a_say(
  one: Track,
  fixes: [Fix],
  other: Track,
  other_fixes: [Fix],
  map: MapSettings,
  slips: SlipSettings,
  limits: LegSettings,
) -> ProofOnly<Bool> {
  claim if succeeds { result }

  legs = collar.report_legs(one, fixes, map, slips, limits).legs
  other_legs = collar.report_legs(other, other_fixes, map, slips, limits).legs
  lesson = lesson_of(one, fixes, map, slips, limits)
  other_lesson = lesson_of(other, other_fixes, map, slips, limits)
  spec is_fair = identical(agreement.usable(legs), agreement.usable(other_legs))
  proof_only(not is_fair or identical(lesson, other_lesson))
}

fn lesson_of(
  track: Track,
  fixes: [Fix],
  map: MapSettings,
  slips: SlipSettings,
  limits: LegSettings,
) -> Correction? {
  collar.learn_correction(track, fixes, map, slips, limits).correction catch _ { none }
}

// The claims on `calibrate` would let its fit find nothing, ever. So the build tries it on full
// turns about three axes, with a compass that's shifted and stretched.
claim three_turns_are_accepted

const three_turns_are_accepted: Bool = calibrates_three_turns()

fn calibrates_three_turns() -> Bool {
  directions = List.filled_by(108, i => {
    angle = F64(10 * i).to_radians()
    (sin, cos) = (angle.sin(), angle.cos())
    match i / 36 {
      0 => vec3(0.0, sin, cos)
      1 => vec3(cos, 0.0, sin)
      else => vec3(sin, cos, 0.0)
    }
  })

  x = directions.map(direction => F32(54.0 * direction.x + 31.0))
  y = directions.map(direction => F32(45.0 * direction.y - 12.0))
  z = directions.map(direction => F32(49.0 * direction.z + 70.0))
  field = Axes { x, y, z }
  calibration = collar.calibrate(field) catch _ { return false }
  every i, direction in directions {
    (calibration.correct(field.at(i)) - direction).length() < 1e-5
  }
}
