import ./settings { Settings }
import ./world { Truth, track_of, usual }

// The usual collar takes one sample a second.
fn walk(samples: Size, roll: F64 = 0.0) -> List<Truth> { List.filled(samples, Truth { roll }) }

fn rest(samples: Size, roll: F64) -> List<Truth> {
  List.filled(samples, Truth { roll, effort: 0.0 })
}

fn slips_of(truths: [Truth], settings: SlipSettings = SlipSettings {}) -> List<(Size, Size, F64)> {
  find_slips(track_of(truths), settings).map(slip => (slip.from, slip.to, slip.roll.round()))
}

test "each slip is reported with its ends and its angle" {
  truths = walk(60, 35.0) + walk(200) + walk(100, -120.0) + walk(50, 25.0) + walk(63, 90.0)
  expect slips_of(truths) == [(0, 60, 35.0), (260, 360, -120.0), (410, 473, 90.0)]
}

test "lying down, a short roll, a swaying gait and missing angles aren't slips" {
  expect slips_of([]) == []
  expect slips_of(walk(100) + rest(1000, 90.0) + walk(100)) == []
  expect slips_of(walk(100) + walk(55, 170.0) + walk(100)) == []
  expect slips_of(List.filled_by(300, i => Truth { roll: 35.0 * F64(i).sin() })) == []
  expect slips_of(List.filled(300, Truth { pitch: -90.0 })) == []
  expect slips_of(List.filled(300, Truth { roll: 90.0, effort: F64.nan() })) == []
}

test "a slip lasts through a rest, however the animal lies" {
  truths =
    rest(7, 0.0) + walk(32, 90.0) + rest(500, each(0.0, -90.0)) + walk(28, 90.0) + rest(9, 90.0)
  expect slips_of(truths) == [(7, 567, 90.0)]
}

test "a collar that's upside down or spinning has slipped" {
  upside_down = List.filled_by(100, i => Truth { roll: if i % 2 == 0 { 172.0 } else { -176.0 } })
  expect slips_of(upside_down) == [(0, 100, 178.0)]
  expect slips_of(List.filled_by(100, i => Truth { roll: 72.0 * F64(i) })) is [(0, 100, _)]
}

test "the limits are in seconds and degrees, at any sample rate" {
  fast = Settings { ..usual, samples_per_second: 10.0 }
  track = track_of(walk(100) + walk(300, 20.0) + walk(10) + walk(290, 20.0), fast)
  strict = SlipSettings { max_roll: 15.0, window_seconds: 1.0, min_seconds: 30.0 }
  expect find_slips(track) == []
  expect find_slips(track, strict) is [Slip { from: 100, to: 400, .. }]
  wide = SlipSettings { ..strict, window_seconds: 5.0 }
  expect find_slips(track, wide) is [Slip { from: 100, to: 700, .. }]
}

test "a slip's ends are found to within a window" (before: u8, extra: u8, after: u8, angle: u8) {
  (from, to) = (Int(before), Int(before) + 70 + extra)
  truths = walk(before) + walk(to - from, 50.0 + F64(angle)) + walk(after)
  [slip] = find_slips(track_of(truths)) else panic("there should be one slip")
  expect (slip.from - from).abs() < 5 and (slip.to - to).abs() < 5
}
