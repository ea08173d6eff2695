import random { Rng }
import vectors { Vec3, vec3 }
import ./angles
import ./demo/sensors { noise }
import ./draws { pick }
import ./mounting { Mounting }
import ./settings { Settings }
import ./world { Sample, Truth, add_samples, is_near_angle, sense, track_of, usual }

// The usual collar takes one sample a second.
fn walk(samples: Size, roll: F64 = 0.0) -> List<Truth> { List.filled(samples, Truth { roll }) }

fn rest(samples: Size, roll: F64) -> List<Truth> {
  List.filled(samples, Truth { roll, effort: 0.0 })
}

fn slips_of(truths: [Truth], settings: SlipSettings = SlipSettings {}) -> List<(Size, Size, F64)> {
  find_slips(track_of(truths), settings).map(slip => (slip.from, slip.to, slip.roll.round()))
}

test "each slip is reported with its ends and its angle" {
  truths = walk(60, 35.0) + walk(200) + walk(100, -120.0) + walk(50, 25.0) + walk(63, 90.0)
  expect slips_of(truths) == [(0, 60, 35.0), (260, 360, -120.0), (410, 473, 90.0)]
}

test "lying down, a short roll, a swaying gait and missing angles aren't slips" {
  expect slips_of([]) == []
  expect slips_of(walk(100) + rest(1000, 90.0) + walk(100)) == []
  expect slips_of(walk(100) + walk(55, 170.0) + walk(100)) == []
  expect slips_of(List.filled_by(300, i => Truth { roll: 35.0 * F64(i).sin() })) == []
  expect slips_of(List.filled(300, Truth { pitch: -90.0 })) == []
  expect slips_of(List.filled(300, Truth { roll: 90.0, effort: F64.nan() })) == []
}

test "a slip lasts through a rest, however the animal lies" {
  truths =
    rest(7, 0.0) + walk(32, 90.0) + rest(500, each(0.0, -90.0)) + walk(28, 90.0) + rest(9, 90.0)
  expect slips_of(truths) == [(7, 567, 90.0)]
}

test "an animal that twitches as it sleeps on its side hasn't slipped its collar" {
  // It stirs for a second in every two minutes, for four hours.
  sleep = List.filled_by(4 * 3600, i => {
    Truth { roll: 85.0, effort: if i % 120 == 60 { 0.08 } else { 0.01 } }
  })

  expect slips_of(walk(300) + sleep + walk(300)) == []
}

test "a sleeper's scratches make a slip once they add up to a minute" {
  nap = rest(2395, 90.0) + walk(5, 90.0)
  expect find_slips(track_of(List.filled(12, nap).join([])))
      is [Slip { from: 2395, to: 28_800, roll }]
    and roll.is_near(90.0, 0.01)
  expect find_slips(track_of(List.filled(11, nap).join([]))) == []
}

// Walks, with the collar straight or not, and rests in any position. A twitch lasts up to 3
// seconds, and has at least 2 still ones on each side. The seed gives the same outing for any
// `twitch`.
fn any_walks_and_rests(seed: u64, rate: Size, twitch: F64) -> Track {
  var rng = random.new(seed), truths = List<Truth>()
  for _ in 0..4 {
    slip = pick(edit rng, [0.0, 0.0, 60.0, -120.0])
    truths += walk(10 * rate + rng.below(100 * rate), slip)
    lying = pick(edit rng, [0.0, 85.0, -85.0, 180.0])
    for _ in 0..rng.below(60) {
      truths += rest(2 * rate + rng.below(5 * rate), lying)
      truths += List.filled(1 + rng.below(3 * rate), Truth { roll: lying, effort: twitch })
    }

    truths += rest(2 * rate, lying)
  }

  track_of(truths, Settings { ..usual, samples_per_second: F64(rate) })
}

test "twitches in a rest never make, end, stretch or turn a slip" (seed: u64) {
  rate = each(1, 10)
  still = find_slips(any_walks_and_rests(seed, rate, 0.0))
  expect find_slips(any_walks_and_rests(seed, rate, 0.5)) == still
}

test "a slip is found on an animal that stops and starts, in a gait that's uneven" (seed: u64) {
  var rng = random.new(seed), truths = List<Truth>()
  for _ in 0..15 {
    // For 10 seconds, its effort only shows in a part of each stride.
    stride = 2 + rng.below(9)
    truths += List.filled_by(100, i => {
      Truth { roll: 70.0, effort: if i % stride <= stride / 2 { 0.25 } else { 0.0 } }
    })

    truths += rest(rng.below(300), 0.0)
  }

  [slip] = find_slips(track_of(truths, Settings { ..usual, samples_per_second: 10.0 }))
    else panic("there should be one slip")
  expect slip.from == 0 and slip.to > truths.size - 310 and slip.roll.round() == 70.0
}

test "a collar that's upside down or spinning has slipped" {
  upside_down = List.filled_by(100, i => Truth { roll: if i % 2 == 0 { 172.0 } else { -176.0 } })
  expect slips_of(upside_down) == [(0, 100, 178.0)]
  expect slips_of(List.filled_by(100, i => Truth { roll: 72.0 * F64(i) })) is [(0, 100, _)]
}

test "the limits are in seconds and degrees, at any sample rate" {
  fast = Settings { ..usual, samples_per_second: 10.0 }
  track = track_of(walk(100) + walk(300, 20.0) + walk(10) + walk(290, 20.0), fast)
  strict = SlipSettings { max_roll: 15.0, window_seconds: 1.0, min_seconds: 30.0 }
  expect find_slips(track) == []
  expect find_slips(track, strict) is [Slip { from: 100, to: 400, .. }]
  wide = SlipSettings { ..strict, window_seconds: 5.0 }
  expect find_slips(track, wide) is [Slip { from: 100, to: 700, .. }]
}

test "a slip's ends are found to within a window" (before: u8, extra: u8, after: u8, angle: u8) {
  (from, to) = (Int(before), Int(before) + 70 + extra)
  truths = walk(before) + walk(to - from, 50.0 + F64(angle)) + walk(after)
  [slip] = find_slips(track_of(truths)) else panic("there should be one slip")
  expect (slip.from - from).abs() < 5 and (slip.to - to).abs() < 5
}

test "the limits on a bout are in seconds too" {
  fast = Settings { ..usual, samples_per_second: 10.0 }
  (size, pause) = (each(49, 50), each(10, 11))
  track = track_of(walk(20, 90.0) + rest(pause, 90.0) + walk(size - 20, 90.0), fast)
  brief = SlipSettings { min_seconds: 0.0 }
  expect find_slips(track, brief).size == Int(size == 50 and pause == 10)
  expect find_slips(track, SlipSettings { ..brief, max_pause_seconds: 2.0 }).size == Int(size == 50)
  expect find_slips(track, SlipSettings { ..brief, min_bout_seconds: 0.0 }).size == 1
}

// Two minutes of walking, with a collar that sits on a neck that rises at 60°.
fn on_rising_neck(gravity: Vec3<F64>) -> Track {
  mounting = Mounting { pitch: 60.0 }
  var track = Track.new(Settings { ..usual, samples_per_second: 10.0, mounting })
  add_samples(edit track, List.filled(1200, Sample { ..sense(Truth {}), gravity }))
  track
}

test "a slip is found on a neck that rises" {
  turned = on_rising_neck(vec3(0.866, 0.470, 0.171))
  upside_down = on_rising_neck(vec3(0.866, 0.0, -0.5))
  straight = on_rising_neck(vec3(0.866, 0.0, 0.5))
  rising = SlipSettings { neck_pitch: 60.0 }
  expect find_slips(turned, rising) is [Slip { from: 0, to: 1200, roll }]
    and roll.is_near(70.0, 0.1)
  expect find_slips(upside_down, rising) is [Slip { from: 0, to: 1200, roll }]
    and roll.abs().is_near(180.0, 0.001)
  expect find_slips(straight, rising) == []
  expect [turned, upside_down, straight].all(track => find_slips(track) == [])
}

// The truths are the neck's own angles, and the collar is mounted along the neck.
fn track_of_neck(truths: [Truth], neck_pitch: NeckPitch) -> Track {
  var track = Track.new(Settings { ..usual, mounting: Mounting { pitch: neck_pitch } })
  along_neck = Settings { ..usual, mounting: Mounting {} }
  add_samples(edit track, truths.map(truth => sense(truth, along_neck)))
  track
}

fn any_neck_pitch(edit rng: Rng) -> NeckPitch {
  pick(edit rng, [0.0, 90.0, -90.0, 180.0 * rng.float() - 90.0, 90.0 * rng.float()])
}

test "a turn about any neck is found with its angle, however the head is held" (seed: u64) {
  var rng = random.new(seed)
  (neck_pitch, turn) = (any_neck_pitch(edit rng), 31.0 + 298.0 * rng.float())
  truths = List.filled_by(300, i => {
    roll = if 100 <= i < 200 { turn } else { 58.0 * rng.float() - 29.0 }
    Truth { pitch: 130.0 * rng.float() - 65.0, roll }
  })

  // A sample has no roll if the animal's forward axis happens to be vertical.
  track = track_of_neck(truths, neck_pitch)
  turned = List.filled_by(100, i => 100 + i).filter(i => track.at(i).roll is not none)
  [slip] = find_slips(track, SlipSettings { neck_pitch, window_seconds: 1.0 })
    else panic("there should be one slip")
  expect turned.first() == slip.from and turned.last() == slip.to - 1
  expect is_near_angle(F32(slip.roll), turn)
}

const straight_at_10_hz = Settings { ..usual, samples_per_second: 10.0, mounting: Mounting {} }

test "an animal that grazes with its collar 80° down hasn't slipped it" {
  var rng = random.new(1), track = Track.new(straight_at_10_hz)
  grazing = sense(Truth { pitch: -80.0 }, straight_at_10_hz)

  // For 20 minutes, it sways by about 8° each way.
  add_samples(edit track, List.filled_by(12_000, _ => {
    sway = noise(edit rng) * 8.0.to_radians()
    Sample { ..grazing, gravity: grazing.gravity + sway }
  }))

  expect find_slips(track) == []
}

test "only postures that are steeper than the limit are left out" {
  swinging =
    List.filled_by(1200, i => Truth { pitch: -80.0, roll: if i % 2 == 0 { 60.0 } else { -60.0 } })
  steep = track_of(swinging, straight_at_10_hz)
  expect find_slips(steep) == []
  expect find_slips(steep, SlipSettings { max_pitch: 90.0 }) is [Slip { from: 0, to: 1200, .. }]
  lowered = track_of(List.filled(1200, Truth { pitch: -65.0, roll: 60.0 }), straight_at_10_hz)
  expect find_slips(lowered) is [Slip { from: 0, to: 1200, roll }] and roll.is_near(60.0, 0.01)
}

test "a slip lasts through grazing" {
  truths = walk(400, 70.0) + List.filled(1000, Truth { pitch: -80.0 }) + walk(400, 70.0)
  slips = find_slips(track_of(truths, straight_at_10_hz))
  expect slips is [Slip { from: 0, to: 1800, roll }] and roll.is_near(70.0, 0.01)
}

test "a steep posture is the same as a rest, however either is rolled" (seed: u64) {
  var rng = random.new(seed), with_steep = List<Truth>(), with_rests = List<Truth>()
  (neck_pitch, max_pitch) = (any_neck_pitch(edit rng), 1.0 + 88.0 * rng.float())
  for _ in 0..40 {
    // Some spells are short enough to be a twitch, or a pause within a bout.
    (size, kind) = (1 + rng.below(if rng.chance(0.5) { 4 } else { 40 }), rng.below(3))
    for _ in 0..size {
      (sign, roll) = (if rng.chance(0.5) { 1.0 } else { -1.0 }, 360.0 * rng.float())
      if kind == 0 {
        pitch = sign * (90.0 - (89.99 - max_pitch) * rng.float())
        with_steep.push(Truth { pitch, roll })
        with_rests.push(Truth { roll: 360.0 * rng.float(), effort: 0.0 })
      } else {
        pitch = sign * (max_pitch - 0.01) * rng.float()
        with_steep.push(Truth { pitch, roll: if kind == 1 { 70.0 } else { 0.0 } })
        with_rests.push(with_steep[with_steep.size - 1])
      }
    }
  }

  // The rests need no limit on pitch, so no other sample may be left out.
  settings = SlipSettings { neck_pitch, max_pitch, min_seconds: 5.0 }
  expect find_slips(track_of_neck(with_steep, neck_pitch), settings)
    == find_slips(track_of_neck(with_rests, neck_pitch), SlipSettings {
      ..settings,
      max_pitch: 90.0,
    })
}

fn tilt_at(track: Track, settings: SlipSettings, sample: Int) -> (F32, F32) {
  Neck.new(settings.neck_pitch).tilt(track.pitch[sample], track.roll[sample])
}

fn plain_moving(track: Track, settings: SlipSettings) -> List<Int> {
  rate = track.settings.samples_per_second
  var groups = List<List<Int>>(), last = 0
  for i in 0..track.size() {
    (pitch, roll) = tilt_at(track, settings, i)
    if F64(pitch).abs() > settings.max_pitch { continue }
    if not (track.speed[i] > 0.0) or track.roll[i].is_nan() or roll.is_nan() { continue }
    if groups.is_empty() or F64(i - last - 1) > settings.max_pause_seconds * rate {
      groups.push([])
    }

    groups[groups.size - 1].push(i)
    last = i
  }

  groups.filter(group => F64(group.size) >= settings.min_bout_seconds * rate).join([])
}

// The plain version looks at every sample, and judges each window as it fills.
fn plain_slips(track: Track, settings: SlipSettings) -> List<Slip> {
  rate = track.settings.samples_per_second
  moving = plain_moving(track, settings)
  var stretches = List<Stretch>(), window = List<Int>(), was_askew = false
  for n, sample in moving {
    window.push(sample)
    if F64(window.size) < settings.window_seconds * rate and n + 1 < moving.size { continue }
    var sums = Stretch {
      from: window[0],
      to: sample + 1,
      count: window.size,
      sines: 0.0,
      cosines: 0.0,
    }

    for i in window.take() {
      (sin, cos) = angles.sin_cos(tilt_at(track, settings, i).1)
      (sums.sines, sums.cosines) = (sums.sines + F64(sin), sums.cosines + F64(cos))
    }

    is_askew = sums.cosines < settings.max_roll.to_radians().cos() * F64(sums.count)
    if is_askew and was_askew and stretches.pop() is some(earlier) { sums = earlier.through(sums) }
    if is_askew { stretches.push(sums) }
    was_askew = is_askew
  }

  stretches.filter(s => F64(s.count) >= settings.min_seconds * rate).map(s => {
    Slip { from: s.from, to: s.to, roll: s.sines.atan2(s.cosines).to_degrees() }
  })
}

// Bouts of rest, of walking upright, askew or right at the usual limit, and of fidgeting.
fn any_bouts(seed: u64, count: Size) -> Track {
  var rng = random.new(seed), truths = List<Truth>()
  for _ in 0..count {
    roll = pick(edit rng, [0.0, 0.0, 29.99, 30.0, -30.001, 70.0, 180.0])
    sway = pick(edit rng, [0.0, 0.0, 5.0, 40.0])
    moving = pick(edit rng, [0.0, 0.003, 0.5, 1.0, 1.0])
    for _ in 0..rng.below(2500) {
      truths.push(Truth {
        pitch: if rng.chance(0.01) { 90.0 } else { 0.0 },
        roll: roll + sway * rng.normal(),
        effort: if rng.chance(moving) { 0.25 } else if rng.chance(0.1) { F64.nan() } else { 0.0 },
      })
    }
  }

  track_of(truths)
}

fn compare_with_plain(track: Track) {
  for window_seconds in [1e-300, 2.5, 125.0, 1024.0, 3000.0, F64.max_value()] {
    for max_roll in [0.001, 30.0, 179.99] {
      settings = SlipSettings { max_roll, window_seconds, min_seconds: 2.0, min_bout_seconds: 0.0 }
      expect find_slips(track, settings) == plain_slips(track, settings)
    }
  }

  for max_pause_seconds in [0.0, 1.0, 200.0, F64.max_value()] {
    for min_bout_seconds in [5.0, 1500.0] {
      settings = SlipSettings { min_seconds: 2.0, max_pause_seconds, min_bout_seconds }
      expect find_slips(track, settings) == plain_slips(track, settings)
    }
  }

  for neck_pitch in [0.0, -90.0, 25.0, 60.0] {
    for max_pitch in [0.0, 45.0, 90.0] {
      settings = SlipSettings { min_seconds: 2.0, neck_pitch, max_pitch }
      expect find_slips(track, settings) == plain_slips(track, settings)
    }
  }
}

test "the slips are exactly the plain version's" (seed: u64) {
  compare_with_plain(any_bouts(seed, 4))
}

test "a search that's shared among cores finds exactly the plain version's slips" {
  track = any_bouts(1, 60)
  expect track.size() > 60_000 and find_slips(track).size > 5
  compare_with_plain(track)
}
