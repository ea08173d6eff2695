import random { Rng }
import ./collar { Fix, SlipSettings, Track, learn_correction, report_legs, sketch_path }
import ./settings { Settings }
import ./world { Truth, fix_at, is_near_angle, track_of, usual }

fn Learned.is_near(self, factor: F64, turn: F64) -> Bool {
  @correction.factor.is_near(factor, 0.001) and is_near_angle(F32(@correction.turn), turn)
}

// North for 100 samples and east for 100, by turns. The fixes say twice as far, and to the right.
fn zigzag() -> (Track, List<Fix>) {
  truths = List.filled_by(2001, i => Truth { heading: F64(90 * (i / 100 % 2)) })
  (track_of(truths), List.filled_by(11, k => fix_at(200 * k, i32(200 * k), i32(-200 * k))))
}

// Fixes that are 200 samples apart, and move by these from one to the next.
fn fixes_after(moves: [(i32, i32)]) -> List<Fix> {
  var given: List<Fix> = [fix_at(0, 0, 0)]
  for i, (east, north) in moves {
    given.push(fix_at(200 * (i + 1), given[i].east + east, given[i].north + north))
  }

  given
}

// The animal walks 200 m north in each leg.
fn learned_from(moves: [(i32, i32)], limits: LegSettings = LegSettings {}) -> Learned {
  measured = track_of(List.filled(200 * moves.size + 1, Truth {}))
  learn_correction(measured, fixes_after(moves), limits: limits)
}

fn repeated(count: Size, east: i32, north: i32) -> List<(i32, i32)> {
  List.filled(count, (east, north))
}

test "a learned correction brings the steps to the fixes" {
  (measured, given) = zigzag()
  learned = learn_correction(measured, given)
  expect learned.is_near(2.0, 90.0) and learned.usable == 10 and learned.agreeing == 10
  before = sketch_path(measured, given)
  expect before.east[100] == 50 and before.north[100] == -50

  var corrected = copy measured
  corrected.correct(learned.correction)
  after = sketch_path(corrected, given)
  expect after.east[100] == 200 and after.north[100] == 0
  expect report_legs(corrected, given).legs.count(leg => leg.miss < 0.1) == 10
  expect learn_correction(corrected, given).is_near(1.0, 0.0)
}

test "learning needs a fix, and enough usable legs" {
  (measured, given) = zigzag()
  expect learn_correction(measured, []) fails :no_fix
  expect learn_correction(measured, given[..each(1, 10)]) fails :too_few_legs
  two_legs = [fix_at(0, 0, 0), fix_at(500, 300, 400), fix_at(1000, 300, 900)]
  expect learn_correction(track_of(List.filled(1001, Truth {})), two_legs) fails :too_few_legs
  expect learned_from(repeated(9, 0, 200) + repeated(3, 0, 50)) fails :too_few_legs
}

test "a bad fix that's accepted doesn't pull the correction" {
  (measured, given) = zigzag()
  var moved = copy given
  moved[5].east = 1300
  learned = learn_correction(measured, moved)
  expect learned.is_near(2.0, 90.0) and learned.usable == 10 and learned.agreeing == 8
  expect learned.rejected == []
}

test "a wild fix is reported, and its two legs become one" {
  (measured, given) = zigzag()
  var moved = copy given
  moved[5].east = 16_000
  expect learn_correction(measured, moved) fails :too_few_legs
  learned = learn_correction(measured, moved, limits: LegSettings { min_legs: 9 })
  expect learned.is_near(2.0, 90.0) and learned.usable == 9 and learned.agreeing == 9
  expect learned.rejected == [Rejection { fix: moved[5], reason: :too_far }]
}

test "angles on either side of 180° have their median there" {
  learned = learned_from(List.filled_by(10, k => (i32(35 - 70 * (k % 2)), i32(-197))))
  expect learned.is_near(1.0, 180.0) and learned.usable == 10 and learned.agreeing == 10
}

test "more than half of the legs have to agree" {
  expect learned_from(repeated(5, 0, 200) + repeated(5, 200, 0)) fails :legs_disagree
  expect learned_from(
    repeated(2, 0, 110) + repeated(5, 0, 300) + repeated(3, 0, 800)
  ) fails :legs_disagree
  learned = learned_from(repeated(6, 0, 200) + repeated(4, 200, 0))
  expect learned.is_near(1.0, 0.0) and learned.usable == 10 and learned.agreeing == 6
}

test "the median of an even count is halfway between the middle two" {
  moves = repeated(4, 0, 200) + repeated(1, 0, 220) + repeated(5, 300, 0)
  expect learned_from(moves, LegSettings { max_miss: 1.1 }).is_near(1.3, 45.0)
}

test "angles that cancel are taken within 180° of 0" {
  // Taken about the direction that rounding leaves, these could have a median of 90° or 180°.
  moves: List<(i32, i32)> = [(120, 160), (-120, 160), (120, -160), (-120, -160)]
  heading = F64(each(0..4) * 90)
  turned = moves.map(((east, north)) => {
    (x, y) = world.turn(F64(east), F64(north), -heading)
    (i32(x.round().to_int_clamped()), i32(y.round().to_int_clamped()))
  })

  measured = track_of(List.filled(801, Truth { heading }))
  limits = LegSettings { min_legs: 1, max_miss: 2.0 }
  expect learn_correction(measured, fixes_after(turned), limits: limits).is_near(1.0, 0.0)
}

test "legs that aren't usable have no say, however many there are" {
  (unusable, east) = each(
    (Truth { roll: 70.0 }, i32(700)),
    (Truth { strength: 2.0 }, i32(700)),
    (Truth { effort: F64.nan() }, i32(700)),
    (Truth { effort: 0.1 }, i32(300)),
    (Truth {}, i32(90)),
  )

  good = repeated(5, 20, 300) + repeated(5, 40, 320)
  measured = track_of(List.filled(2000, Truth {}) + List.filled(3001, unusable))
  expect learn_correction(measured, fixes_after(good + repeated(15, east, 0))) == learned_from(good)
}

test "the caller's slip settings decide which legs have slipped" {
  measured = track_of(List.filled(2001, Truth { roll: 40.0 }))
  given = fixes_after(repeated(10, 0, 200))
  expect learn_correction(measured, given) fails :too_few_legs
  expect learn_correction(measured, given, slip_limits: SlipSettings { max_roll: 50.0 }) succeeds
}

test "steps whose length overflows give no correction, however much they may miss" {
  measured = track_of(List.filled(2001, Truth {}), Settings { ..usual, samples_per_second: 1e-200 })
  (given, limits) = (fixes_after(repeated(10, 0, 200)), LegSettings { max_miss: F64.max_value() })
  expect learn_correction(measured, given, limits: limits) fails :legs_disagree
}

fn plain_median(values: [F64]) -> F64 {
  in_order = values.sorted()
  (in_order[(values.size - 1) / 2] + in_order[values.size / 2]) / 2.0
}

// This works in lengths and angles, and finds each miss by the law of cosines.
fn plain_learning(usable: [Leg], units_per_meter: F64, max_miss: F64) -> (F64, F64, Int) {
  var ratios = List<F64>(), angles = List<F64>()
  for leg in usable {
    (east, north) = (F64(leg.to.east - leg.from.east), F64(leg.to.north - leg.from.north))
    ratios.push(east.hypot(north) / units_per_meter / leg.east.hypot(leg.north))
    angles.push((east * leg.north - north * leg.east).atan2(east * leg.east + north * leg.north))
  }

  mean = angles.sum(angle => angle.sin()).atan2(angles.sum(angle => angle.cos()))
  factor = plain_median(ratios)
  turn = plain_median(angles.map(angle => mean + (angle - mean).sin().atan2((angle - mean).cos())))
  var agreeing = 0
  for i, ratio in ratios {
    length = factor / ratio
    squared = 1.0 + length * length - 2.0 * length * (angles[i] - turn).cos()
    if squared <= max_miss * max_miss { agreeing += 1 }
  }

  (factor, turn.to_degrees(), agreeing)
}

// The animal really goes some factor further and some way to the side, and fixes scatter about
// that.
fn any_outing(edit rng: Rng, units_per_meter: F64) -> (Track, List<Fix>) {
  (factor, turn, scatter) = (0.6 + 2.0 * rng.float(), 360.0 * rng.float(), 0.8 * rng.float())
  var truths = List<Truth>(), moves = List<(i32, i32)>()
  for _ in 0..3 + rng.below(12) {
    heading = 360.0 * rng.float()
    truths += List.filled(200, Truth { heading, strength: if rng.chance(0.1) { 2.0 } else { 1.0 } })
    length = 200.0 * units_per_meter * factor * (scatter * (rng.float() - 0.5)).exp()
    angle = (heading + turn).to_radians() + scatter * rng.normal()
    moves.push(
      (i32((length * angle.sin()).to_int_clamped()), i32((length * angle.cos()).to_int_clamped()))
    )
  }

  (track_of(truths + [Truth {}]), fixes_after(moves))
}

test "learning matches a plain version, and the corrected track bears it out" (seed: u64) {
  var rng = random.new(seed)
  map = MapSettings { units_per_meter: if rng.chance(0.5) { 1.0 } else { 10.0 } }
  limits = LegSettings { min_legs: 1 + rng.below(5), max_miss: 0.05 + 0.6 * rng.float() }
  (measured, given) = any_outing(edit rng, map.units_per_meter)
  all = report_legs(measured, given, map).legs
  usable = all.filter(leg => leg.verdict == :usable)
  if usable.size < limits.min_legs {
    expect learn_correction(measured, given, map, limits: limits) fails :too_few_legs
    return
  }

  (factor, turn, agreeing) = plain_learning(usable, map.units_per_meter, limits.max_miss)
  if agreeing <= usable.size / 2 {
    expect learn_correction(measured, given, map, limits: limits) fails :legs_disagree
    return
  }

  learned = learn_correction(measured, given, map, limits: limits)
  expect learned.is_near(factor, turn)
  expect learned.usable == usable.size and learned.agreeing == agreeing

  // Most of the same legs really do end near their fixes.
  var corrected = copy measured, near = 0
  corrected.correct(learned.correction)
  for leg in usable {
    again = report_legs(corrected, [leg.from, leg.to], MapSettings { ..map, speed_margin: none })
    apart = legs.way(leg.from, leg.to, map).length()
    if again.legs[0].miss <= limits.max_miss * apart + 0.01 { near += 1 }
  }

  expect 2 * near > usable.size
}
