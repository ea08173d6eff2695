import random { Rng }
import ./draws { pick }
import ./settings { Gait, NotNegative, Settings }
import ./stepwise
import ./world { Truth, fix_at, track_of, usual }

const eastward = Truth { heading: 90.0 }
const resting = Truth { effort: 0.0 }

test "with one fix, the steps run backward and forward from it" {
  path = sketch(track_of(List.filled(5, eastward)), [fix_at(2, 100, 7)])
  expect path.east == [98, 99, 100, 101, 102] and path.north == [7, 7, 7, 7, 7]
}

test "the sample rate and the map's unit set a step's length" {
  track = track_of(List.filled(3, eastward), Settings { ..usual, samples_per_second: 4.0 })
  expect sketch(track, [fix_at(0, 0, 0)], MapSettings { units_per_meter: 100.0 }).east
    == [0, 25, 50]
}

test "the miss is made up while the animal walks, and not while it rests" {
  track = track_of([eastward, eastward, resting, resting, eastward, eastward, eastward, resting])
  path = sketch(track, [fix_at(0, 0, 0), fix_at(6, 48, 20)], MapSettings { units_per_meter: 10.0 })
  expect path.east == [0, 12, 24, 24, 24, 36, 48, 58]
  expect path.north == [0, 5, 10, 10, 10, 15, 20, 20]
}

test "a gap that the animal didn't walk is crossed at an even pace" {
  fixes_apart = [fix_at(0, 0, 0), fix_at(4, 42, 0)]
  expect sketch(track_of(List.filled(5, resting)), [fix_at(0, 0, 0), fix_at(4, 40, 0)]).east
    == [0, 10, 20, 30, 40]
  twitch = track_of([resting, eastward, resting, resting, resting])
  expect sketch(twitch, fixes_apart).east == [0, 10, 22, 32, 42]
  expect sketch(twitch, [fix_at(2, 5, 5), fix_at(4, 5, 5)]).east == [4, 4, 5, 5, 5]
}

test "an implausible field doesn't steer the path" {
  heading = each(0.0, 90.0, 200.0)
  disturbed = each(Truth { heading, strength: 1.5 }, Truth { heading, dip: 20.0 })
  path = sketch(track_of([eastward, disturbed, disturbed, eastward, eastward]), [fix_at(0, 0, 0)])
  expect path.east == [0, 1, 1, 1, 2] and path.north == [0, 0, 0, 0, 0]
}

test "with no margin, a fix is too far once it's beyond the top speed and both fixes' errors" {
  track = track_of(List.filled(9, resting), Settings { ..usual, samples_per_second: 4.0 })
  map = MapSettings { units_per_meter: 10.0, fix_error: 5.0, speed_margin: none }
  expect sketch(track, [fix_at(0, 0, 0), fix_at(8, 300, 400)], map).rejected == []
  far = fix_at(8, 300, 401)
  path = sketch(track, [fix_at(0, 0, 0), far], map)
  expect path.rejected == [Rejection { fix: far, reason: :too_far }] and path.north[8] == 0
}

test "a sleeping animal doesn't travel 15 km to a wild fix and back" {
  wild = fix_at(900, 15_000, 0)
  given = [fix_at(0, 0, 0), wild, fix_at(1800, 10, 0)]
  track = track_of(List.filled(1801, resting))
  path = sketch(track, given)
  expect path.rejected == [Rejection { fix: wild, reason: :too_far }]
  expect path.east.all(east => 0 <= east <= 10)
  expect sketch(track, given, MapSettings { speed_margin: none }).accepted == given
}

test "each hop in a burst of fixes is allowed both fixes' errors afresh" {
  track = track_of(List.filled(11, resting))
  near = List.filled_by(11, i => fix_at(i, i32(100 * i), 0))
  expect sketch(track, near).accepted == near

  far = List.filled_by(11, i => fix_at(i, i32(101 * i), 0))
  path = sketch(track, far)
  expect path.accepted == [far[0]]
  expect path.rejected == far[1..].map(fix => Rejection { fix, reason: :too_far })
}

test "failed fixes at the origin win if they're the majority" {
  track = track_of(List.filled(401, Truth {}))
  good: List<Fix> = [fix_at(100, 0, 5_000_100), fix_at(300, 0, 5_000_300)]
  failed = fix_at(200, 0, 0)
  outvoted = sketch(track, [fix_at(0, 0, 0), good[0], failed, good[1], fix_at(400, 0, 0)])
  expect outvoted.rejected.map(rejection => rejection.fix) == good

  path = sketch(track, [good[0], failed, good[1]])
  expect path.accepted == good and path.rejected == [Rejection { fix: failed, reason: :too_far }]
}

test "a wild fix that makes a shorter route costs one good fix" {
  truths = List.filled(1800, Truth {}) + List.filled(1800, resting) + List.filled(3601, eastward)
  (good, wild) = (fix_at(1800, 0, 1800), fix_at(3600, 0, 1000))
  given = [fix_at(0, 0, 0), good, wild, fix_at(5400, 1800, 1800), fix_at(7200, 3600, 1800)]
  expect sketch(track_of(truths), given).rejected == [Rejection { fix: good, reason: :too_far }]
}

test "of two equally long routes the earlier wins, but a millimeter longer it loses" {
  track = track_of(List.filled(1001, Truth { heading: 45.0 }))
  (first, late, last) = (fix_at(0, 0, 0), fix_at(501, 750, 750), fix_at(1000, 770, 770))
  (on_line, beside) = (fix_at(500, 350, 350), fix_at(500, 351, 350))
  expect sketch(track, [first, on_line, late, last]).rejected
    == [Rejection { fix: late, reason: :too_far }]
  expect sketch(track, [first, beside, late, last]).rejected
    == [Rejection { fix: beside, reason: :too_far }]
}

// Returns what's rejected of a fix at the origin and a later one.
fn rejected_east(
  track: Track,
  sample: Int,
  east: i32,
  map: MapSettings = MapSettings {},
) -> List<i32> {
  given = [fix_at(0, 0, 0), fix_at(sample, east, 0)]
  sketch(track, given, map).rejected.map(rejection => rejection.fix.east)
}

test "an animal at rest may creep, at any sample rate and in any unit" {
  rate = each(1, 10, 25)
  track = track_of(List.filled(1800 * rate + 1, resting), Settings {
    ..usual,
    samples_per_second: F64(rate),
  })

  expect rejected_east(track, 900 * rate, 324) == [] and rejected_east(track, 900 * rate, 325) == []
  expect rejected_east(track, 900 * rate, 326) == [326]
  fine = MapSettings { units_per_meter: 10.0 }
  expect rejected_east(track, 900 * rate, 3240, fine) == []
  expect rejected_east(track, 900 * rate, 3260, fine) == [3260]
}

test "a sample allows four times its speed, up to the top speed, whatever its heading" {
  (effort, near) = each((0.25, i32(4340)), (F64.nan(), i32(20_090)), (2.0, i32(20_090)))
  track = track_of(List.filled(1001, Truth { effort, strength: each(1.0, 2.0) }))
  expect rejected_east(track, 1000, near) == []
  expect rejected_east(track, 1000, near + 20) == [near + 20]
}

test "the earlier fix's own sample counts, and the later one's doesn't" {
  (running, exact) = (Truth { effort: 2.0 }, MapSettings { fix_error: 0.0 })
  expect rejected_east(track_of([running, resting]), 1, 20, exact) == []
  expect rejected_east(track_of([resting, running]), 1, 1, exact) == [1]
}

test "a lost reading with no limit on speed doesn't upset the fixes after it" {
  unlimited = Settings { ..usual, gait: Gait { top_speed: F64.max_value() } }
  track = track_of([Truth { effort: F64.nan() }] + List.filled(1801, resting), unlimited)
  good = [fix_at(0, -2_000_000_000, 0), fix_at(1, 0, 0), fix_at(1801, 540, 0)]
  expect sketch(track, good + [fix_at(900, 0, 15_000)]).accepted == good
}

// The map units by which fixes at these two samples may be apart.
fn plain_reach(track: Track, map: MapSettings, from: Int, to: Int) -> F64 {
  top = track.settings.gait.top_speed
  var meters = 2.0 * map.fix_error
  for sample in from..to {
    allowed = match (map.speed_margin, track.at(sample).speed) {
      (some(margin), some(speed)) => min(map.creep_speed + margin * F64(speed), top)
      else => top
    }

    meters += allowed / track.settings.samples_per_second
  }

  meters * map.units_per_meter
}

fn is_possible(stops: [Fix], track: Track, map: MapSettings, rounding: F64) -> Bool {
  every i in 1..stops.size {
    (a, b) = (stops[i - 1], stops[i])
    a.sample < b.sample
      and (position(b) - position(a)).length()
        <= plain_reach(track, map, a.sample, b.sample) + rounding
  }
}

// Spells of rest, walking, running and lost readings, with or without headings.
fn any_spells(edit rng: Rng) -> Track {
  var truths = List<Truth>()
  for _ in 0..6 {
    effort = pick(edit rng, [0.0, 0.0, 0.0, 0.06, 0.25, 2.0, F64.nan()])
    truth = Truth { heading: 360.0 * rng.float(), effort, strength: pick(edit rng, [1.0, 2.0]) }
    truths += List.filled(1 + rng.below(if rng.chance(0.1) { 2500 } else { 60 }), truth)
  }

  gait = Gait { top_speed: pick(edit rng, [0.1, 3.0, 20.0, 20.0, F64.max_value()]) }
  track_of(truths, Settings { ..usual, gait, samples_per_second: pick(edit rng, [0.5, 1.0, 25.0]) })
}

test "the collar's speeds allow the accepted fixes, and no larger set" (seed: u64) {
  var rng = random.new(seed)
  track = any_spells(edit rng)
  margin: NotNegative? = if rng.chance(0.2) { none } else { pick(edit rng, [0.0, 1.1, 4.0]) }
  map = MapSettings {
    units_per_meter: pick(edit rng, [0.1, 1.0, 100.0]),
    fix_error: pick(edit rng, [0.0, 3.0, 50.0]),
    creep_speed: pick(edit rng, [0.0, 0.25, 1.3]),
    speed_margin: margin,
  }

  // Most fixes are just within reach of an earlier one, or just beyond it.
  var given = List<Fix>()
  for sample in List.filled_by(6, _ => rng.below(track.size())).sorted() {
    from = rng.choice(given) else fix_at(0, 0, 0)
    reach = min(plain_reach(track, map, from.sample, sample), 1e7)
    hop = (reach * pick(edit rng, [0.5, 1.0, 1.0, -1.0, 3.0])).to_int() else panic("no reach")
    given.push(fix_at(sample, i32(from.east + hop + rng.below(2)), 0))
  }

  accepted = sketch(track, given, map).accepted
  expect is_possible(accepted, track, map, 0.01)
  for choice in 0..1 << given.size {
    var stops = List<Fix>()
    for i, fix in given {
      if ((choice >> i) & 1) == 1 { stops.push(fix) }
    }

    expect stops.size <= accepted.size or not is_possible(stops, track, map, -1e-6)
  }
}

test "a path needs a fix, and has to fit on the map" {
  track = track_of([eastward, eastward])
  expect sketch(track, []) fails :no_fix
  expect sketch(track, [fix_at(2, 0, 0)]) fails :no_fix
  expect sketch(track_of([]), [fix_at(0, 0, 0)]) fails :no_fix
  expect sketch(track, [fix_at(0, i32.max_value(), 0)]) fails :off_map
  expect sketch(track, [fix_at(1, i32.min_value(), 0)]) fails :off_map
}

// A wandering track with rests and bad readings, and some fixes that have nothing to do with it.
fn any_outing(seed: u64, min_size: Size = 1) -> (Track, List<Fix>) {
  var rng = random.new(seed), heading = 0.0
  truths = List.filled_by(min_size + rng.below(700), _ => {
    heading += 10.0 * rng.normal()
    effort = pick(edit rng, [0.0, 0.0, 0.1, 0.25, 1.0, F64.nan()])
    Truth { heading, effort, strength: if rng.chance(0.1) { 2.0 } else { 1.0 } }
  })

  given = List.filled_by(1 + rng.below(6), _ => {
    fix_at(rng.below(truths.size), i32(rng.below(20_000)), i32(rng.below(20_000) - 2_000_000_000))
  })

  (track_of(truths), given)
}

// With no margin, even a fix that's far from where the steps lead has to be reached.
const centimeters = MapSettings { units_per_meter: 100.0, speed_margin: none }

fn point(path: Path, sample: Int) -> Vec2<F64> {
  vec2(F64(path.east[sample]), F64(path.north[sample]))
}

fn walked(track: Track, sample: Int) -> F64 { 100.0 * F64(track.at(sample).speed else 0.0) }

test "the path meets every accepted fix, without a jump" (seed: u64) {
  (track, given) = any_outing(seed)
  path = sketch(track, given, centimeters)
  expect path.accepted.all(fix => point(path, fix.sample) == position(fix))
  for i in 1..path.accepted.size {
    (a, b) = (path.accepted[i - 1], path.accepted[i])
    even_pace = (position(b) - position(a)).length() / F64(b.sample - a.sample)
    for sample in a.sample..b.sample {
      moved = (point(path, sample + 1) - point(path, sample)).length()
      expect moved <= 2.0 * walked(track, sample) + even_pace + 1.42
    }
  }
}

// The plain version adds up the whole track first, and then shifts each point.
test "the path matches a plain version" (seed: u64) {
  (track, given) = any_outing(seed)
  path = sketch(track, given, centimeters)
  var points: List<Vec2<F64>> = [vec2(0.0, 0.0)], odometer: List<F64> = [0.0]
  for i in 0..track.size() {
    angle = track.at(i).heading.map(heading => F64(heading).to_radians())
    direction = angle.map(a => vec2(a.sin(), a.cos())) else vec2(0.0, 0.0)
    points.push(points[i] + direction * walked(track, i))
    odometer.push(odometer[i] + walked(track, i))
  }

  for i in 0..track.size() {
    a = path.accepted.last_where(fix => fix.sample <= i) else path.accepted[0]
    var expected = position(a) + points[i] - points[a.sample]
    if a.sample < i and path.accepted.first_where(fix => fix.sample > i) is some(b) {
      miss = position(b) - (position(a) + points[b.sample] - points[a.sample])
      length = odometer[b.sample] - odometer[a.sample]
      by_time = F64(i - a.sample) / F64(b.sample - a.sample)
      by_distance = if length > 0.0 { (odometer[i] - odometer[a.sample]) / length } else { 0.0 }
      walkable = if length >= miss.length() { 1.0 } else { length / miss.length() }
      expected += miss * (walkable * by_distance + (1.0 - walkable) * by_time)
    }

    expect (point(path, i) - expected).max_abs_component() <= 0.55
  }
}

fn compare_with_stepwise(track: Track, given: [Fix]) {
  path = sketch(track, given, centimeters)
  all = Steps { heading: track.heading, speed: track.speed, scale: 100.0 }
  lead_in = all.between(0, path.accepted[0].sample)
  start = position(path.accepted[0]) - stepwise.total(lead_in).offset
  var expected = stepwise.walk(lead_in, start, no_drift) else panic("off the map")
  for at, fix in path.accepted {
    next = path.accepted.get(at + 1)
    section = all.between(fix.sample, next?.sample else track.size())
    drift = match next {
      some(goal) =>
        drift_to(position(goal) - position(fix), stepwise.total(section), section.speed.size)
      none => no_drift
    }

    expected += stepwise.walk(section, position(fix), drift) else panic("off the map")
  }

  expect List.filled_by(track.size(), i => (path.east[i], path.north[i])) == expected
}

test "the path is exactly that of walking each section in turn" (seed: u64) {
  (track, given) = any_outing(seed)
  compare_with_stepwise(track, given)
}

test "a path that's shared among cores is exactly that of going a sample at a time" {
  (track, _) = any_outing(1, min_size: min_share + 1)
  last = track.size() - 1
  cuts: List<List<Int>> = [[0], [last], [0, last], [9, 10, 5000, 20_000, 32_000], [1, 2, 3, 4]]
  for samples in cuts {
    compare_with_stepwise(track, samples.map(at => fix_at(at, i32(at), i32(at % 7))))
  }
}

test "a path is refused whichever core's share leaves the map" {
  track = track_of(List.filled(min_share + 1, eastward))
  (top, bottom) = (i32.max_value(), i32.min_value())
  expect sketch(track, [fix_at(9, bottom, 0), fix_at(min_share, bottom + 9, 0)]) fails :off_map
  expect sketch(track, [fix_at(0, top - 9, 0), fix_at(min_share - 9, top, 0)]) fails :off_map
}

test "a jump is noticed anywhere in a section, even on the last step to a fix" {
  (heading, speed) = ([F32(0); 40], [F32(0); 40])
  (size, at, is_eastward) =
    (each(i32(-3), i32(3), i32.min_value()), each(1..=40), each(true, false))
  stops: List<Fix> = [fix_at(40, 0, 0)]
  sections = Sections { steps: Steps { heading, speed, scale: 1.0 }, stops }
  (still, jumping) =
    (List.filled(40, i32(0)), List.filled_by(40, i => if i < at { size } else { 0 }))
  expect sections.is_smooth(0, sections.steps, still, still)
  (east, north) = if is_eastward { (jumping, still) } else { (still, jumping) }
  expect not sections.is_smooth(0, sections.steps, east, north)
}

// Straight lines are the worst case for the sines' errors, and a fix right behind the animal is the
// worst for the drift.
fn any_straight_outing(edit rng: Rng, reach: i32) -> (Track, List<Fix>) {
  heading = if rng.chance(0.5) { F64(90 * rng.below(4)) } else { 360.0 * rng.float() }
  moving = pick(edit rng, [0.0, 0.01, 0.5, 1.0])
  truths = List.filled_by(1 + rng.below(pick(edit rng, [4, 900])), _ => {
    effort = if rng.chance(moving) { 5.0 * rng.float() } else { 0.0 }
    Truth { heading, effort, strength: if rng.chance(0.01) { 2.0 } else { 1.0 } }
  })

  given = List.filled_by(1 + rng.below(4), _ => {
    along = F64(reach) * pick(edit rng, [0.0, 0.0, -1.0, 1.0, rng.float()])
    (east, north) = (along * heading.to_radians().sin(), along * heading.to_radians().cos())
    fix_at(rng.below(truths.size), i32(east.to_int_clamped()), i32(north.to_int_clamped()))
  })

  (track_of(truths), given)
}

test "the check for jumps refuses no path that fits on the map" (seed: u64) {
  var rng = random.new(seed)
  (track, given) = any_straight_outing(edit rng, each(i32(3), i32(5000), i32(2_000_000_000)))
  for units_per_meter in [1e-300, 0.001, 0.3, 1.0, 100.0, 1000.0] {
    expect sketch(track, given, MapSettings { units_per_meter, fix_error: 1e300 }) succeeds
  }
}

test "steps that are too long to place are refused, and never panic" (seed: u64) {
  var rng = random.new(seed)
  (track, given) = any_straight_outing(edit rng, each(i32(3), i32(2_000_000_000)))
  speed_margin: NotNegative? = each(none, 4.0)
  for units_per_meter in [1e5, 1e7, 1e9, 1e17, 1e300, F64.max_value()] {
    map = MapSettings { units_per_meter, speed_margin }
    _ = sketch(track, given, map) catch :off_map { continue }
  }
}

test "an infinite step between two fixes in a row is refused" {
  track = track_of([resting, resting], Settings { ..usual, samples_per_second: 0.5 })
  map = MapSettings { units_per_meter: F64.max_value() }
  expect sketch(track, [fix_at(0, 0, 0), fix_at(1, 5, 0)], map) fails :off_map
}
