import random { Rng }
import ./correction { Correction }
import ./draws { pick }
import ./path
import ./settings { Settings }
import ./world { Truth, fix_at, track_of, usual }

const disturbed = Truth { strength: 2.0 }
const lost = Truth { effort: F64.nan() }

fn legs_of(
  measured: Track,
  given: [Fix],
  map: MapSettings = MapSettings {},
  limits: LegSettings = LegSettings {},
) -> List<Leg> {
  report(measured, given, map, SlipSettings {}, limits).legs
}

test "each leg has its fixes, and its steps and miss in meters" {
  (units, rate) = (each(i32(1), i32(10)), each(1, 10))
  settings = Settings { ..usual, samples_per_second: F64(rate) }
  given = [
    fix_at(0, 0, 0),
    fix_at(500 * rate, 300 * units, 400 * units),
    fix_at(1000 * rate, 300 * units, 900 * units),
  ]

  measured = track_of(List.filled(1000 * rate + 1, Truth {}), settings)
  found = legs_of(measured, given, MapSettings { units_per_meter: F64(units) })
  expect found.map(leg => (leg.from, leg.to)) == [(given[0], given[1]), (given[1], given[2])]
  expect found[0].miss.is_near(316.2, 0.1) and found[1].miss.is_near(0.0, 0.1)
  for leg in found {
    expect leg.verdict == :usable and leg.east.is_near(0.0, 0.1) and leg.north.is_near(500.0, 0.1)
    expect leg.walked == 500.0 and leg.walked_without_heading == 0.0
    expect leg.samples_without_speed == 0
  }
}

test "one accepted fix gives no legs, and none is a failure" {
  measured = track_of(List.filled(1001, Truth {}))
  expect legs_of(measured, [fix_at(0, 0, 0)]) == []
  expect legs_of(measured, [fix_at(0, 0, 0), fix_at(500, 15_000, 0)]) == []
  expect legs_of(measured, []) fails :no_fix
  expect legs_of(measured, [fix_at(1001, 0, 0)]) fails :no_fix
}

// A leg of 200 samples that begins with these, and walks north for the rest.
fn leg_after(first: [Truth], north: i32 = 200, limits: LegSettings = LegSettings {}) -> Leg {
  measured = track_of(first + List.filled(201 - first.size, Truth {}))
  legs_of(measured, [fix_at(0, 0, 0), fix_at(200, 0, north)], limits: limits)[0]
}

test "a leg is blind if over a tenth of its distance has no heading" {
  leg = leg_after(List.filled(19, disturbed))
  expect leg.verdict == :usable and leg.walked == 200.0 and leg.walked_without_heading == 19.0
  expect leg.miss.is_near(19.0, 0.1)
  expect leg_after(List.filled(20, disturbed)).verdict == :usable
  expect leg_after(List.filled(21, disturbed)).verdict == :blind
  expect leg_after(List.filled(50, Truth { ..disturbed, effort: 0.0 })).verdict == :usable
}

test "a gap in headings makes its leg blind, and moves the rest of that leg too" {
  measured = track_of(List.filled(1000, Truth { heading: 90.0 }) + List.filled(1001, disturbed))
  given = [fix_at(0, 0, 0), fix_at(2000, 1000, 1000)]
  sketched = path.sketch(measured, given)
  expect sketched.east[1000] == 1000 and sketched.north[1000] == 500
  expect sketched.east[1500] == 1000 and sketched.north[1500] == 750

  [leg] = legs_of(measured, given) else panic("there should be one leg")
  expect leg.verdict == :blind and leg.walked.is_near(2000.0, 0.1)
  expect leg.walked_without_heading.is_near(1000.0, 0.1) and leg.miss.is_near(1000.0, 0.1)
}

test "a leg is blind if over a tenth of its samples have no speed" {
  leg = leg_after(List.filled(19, lost))
  expect leg.verdict == :usable and leg.walked == 181.0 and leg.samples_without_speed == 19
  expect leg_after(List.filled(20, lost)).verdict == :usable
  expect leg_after(List.filled(21, lost)).verdict == :blind
}

test "a leg may be exactly at any limit, from 0 to 1" {
  (gap, percent) = (each(disturbed, lost), each(0, 29, 57, 100))
  limits = LegSettings { max_blind: F64(percent) / 100.0 }
  expect leg_after(List.filled(2 * percent, gap), limits: limits).verdict != :blind
  if percent < 100 {
    expect leg_after(List.filled(2 * percent + 1, gap), limits: limits).verdict == :blind
  }
}

test "slipped comes before blind, and blind before short" {
  (gap, count) = (each(disturbed, lost), each(0, 21))
  rolled = List.filled_by(201, i => Truth { ..if i < count { gap } else { Truth {} }, roll: 70.0 })
  expect leg_after(rolled, north: each(i32(200), i32(99))).verdict == :slipped
  expect leg_after(List.filled(21, gap), north: 99).verdict == :blind
}

test "a leg is short if its fixes or the ends of its steps are within twice the error" {
  expect leg_after([], north: each(i32(99), i32(100))).verdict == :short
  expect leg_after([], north: 101).verdict == :usable
  there_and_back = List.filled(100, Truth {}) + List.filled(100, Truth { heading: 180.0 })
  expect leg_after(there_and_back).verdict == :short
  expect leg_after(List.filled(200, Truth { effort: 0.0 }), north: 140).verdict == :short
}

test "steps of exactly twice the error are short in any direction" {
  measured = track_of(List.filled(102, Truth { heading: F64(each(0..360)) }))
  expect legs_of(measured, [fix_at(0, 0, 0), fix_at(100, 0, 200)])[0].verdict == :short
  expect legs_of(measured, [fix_at(0, 0, 0), fix_at(101, 0, 200)])[0].verdict == :usable
}

test "a slip reaches only the legs that have one of its samples" {
  upright = List.filled(100, Truth {})
  measured = track_of(upright + List.filled(100, Truth { roll: 70.0 }) + upright)
  expect slips.find_slips(measured) is [Slip { from: 100, to: 200, .. }]
  given = [0, 100, 101, 199, 200, 299].map(sample => fix_at(sample, 0, i32(sample)))
  expect legs_of(measured, given).map(leg => leg.verdict)
    == [:short, :slipped, :slipped, :slipped, :short]
}

// Spells of walking, rest, slipping and bad readings, some of which are longer than a block.
fn any_spells(edit rng: Rng) -> Track {
  var truths = List<Truth>()
  for _ in 0..12 {
    truths += List.filled(1 + rng.below(if rng.chance(0.1) { 700 } else { 80 }), Truth {
      heading: 360.0 * rng.float(),
      roll: if rng.chance(0.15) { 70.0 } else { 0.0 },
      effort: pick(edit rng, [0.0, 0.06, 0.25, 0.25, 0.7, 0.7, F64.nan()]),
      strength: if rng.chance(0.15) { 2.0 } else { 1.0 },
    })
  }

  var measured =
    track_of(truths, Settings { ..usual, samples_per_second: pick(edit rng, [0.5, 4.0]) })
  if rng.chance(0.5) { measured.correct(Correction { factor: 1.5, turn: -40.0 }) }
  measured
}

// Goes a sample at a time, with the library's trigonometry.
fn plain_leg(
  measured: Track,
  from: Fix,
  to: Fix,
  all_slips: [Slip],
  map: MapSettings,
  max_blind: F64,
) -> Leg {
  var walked = 0.0, walked_without_heading = 0.0, samples_without_speed = 0
  var east = 0.0, north = 0.0, is_slipped = false
  for sample in from.sample..to.sample {
    if all_slips.any(slip => slip.from <= sample < slip.to) { is_slipped = true }
    posture = measured.at(sample)
    if posture.speed is none { samples_without_speed += 1 }
    meters = F64(posture.speed else 0.0) / measured.settings.samples_per_second
    walked += meters
    if posture.heading is some(heading) {
      east += meters * F64(heading).to_radians().sin()
      north += meters * F64(heading).to_radians().cos()
    } else {
      walked_without_heading += meters
    }
  }

  eastward = F64(to.east - from.east) / map.units_per_meter
  northward = F64(to.north - from.north) / map.units_per_meter
  verdict: Verdict = if is_slipped {
    :slipped
  } else if walked_without_heading > max_blind * walked
      or F64(samples_without_speed) > max_blind * F64(to.sample - from.sample) {
    :blind
  } else if min(eastward.hypot(northward), east.hypot(north)) <= 2.0 * map.fix_error + 1e-9 {
    :short
  } else {
    :usable
  }

  miss = (eastward - east).hypot(northward - north)
  Leg {
    from,
    to,
    walked,
    walked_without_heading,
    samples_without_speed,
    east,
    north,
    miss,
    verdict,
  }
}

test "the legs match a plain version, and the fixes are screened as for a path" (seed: u64) {
  var rng = random.new(seed)
  measured = any_spells(edit rng)
  given = List.filled_by(1 + rng.below(12), _ => {
    fix_at(rng.below(measured.size()), i32(rng.below(300)), i32(rng.below(300)))
  })

  map = MapSettings {
    units_per_meter: pick(edit rng, [0.5, 1.0, 10.0]),
    fix_error: pick(edit rng, [0.0, 3.0, 50.0]),
  }

  slip_limits = SlipSettings { min_seconds: pick(edit rng, [0.0, 60.0]) }
  max_blind = pick(edit rng, [0.0, 0.125, 0.5, 1.0])
  found = report(measured, given, map, slip_limits, LegSettings { max_blind })
  sketched = path.sketch(measured, given, map)
  expect found.accepted == sketched.accepted and found.rejected == sketched.rejected
  expect found.legs.size == sketched.accepted.size - 1

  all_slips = slips.find_slips(measured, slip_limits)
  for i, leg in found.legs {
    (from, to) = (sketched.accepted[i], sketched.accepted[i + 1])
    plain = plain_leg(measured, from, to, all_slips, map, max_blind)
    expect leg == Leg { ..plain, east: leg.east, north: leg.north, miss: leg.miss }
    expect leg.east.is_near(plain.east, 0.01) and leg.north.is_near(plain.north, 0.01)
    expect leg.miss.is_near(plain.miss, 0.01)
  }
}
