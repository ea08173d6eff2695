import random { Rng }
import ./draws { pick }
import ./fixes { Fix }
import ./maps { MapSettings }
import ./path
import ./settings { Gait, Settings }
import ./slips
import ./track { Track }
import ./world { Truth, add_samples, is_near_angle, sense, track_of, usual }

fn speeds_of(measured: Track) -> List<F32?> {
  List.filled_by(measured.size(), i => measured.at(i).speed)
}

fn bits_of(values: [F32]) -> List<u32> { values.map(value => value.bits()) }

test "a correction scales speeds and turns headings, for later samples too" {
  truths = [
    Truth { heading: 350.0 },
    Truth { heading: 350.0, effort: 2.0 },
    Truth { heading: 350.0, effort: 0.0, strength: 2.0 },
    Truth { heading: 350.0, effort: F64.nan() },
  ]

  var measured = track_of(truths)
  measured.correct(Correction { factor: 3.0, turn: 20.0 })
  add_samples(edit measured, truths.map(truth => sense(truth)))
  expect speeds_of(measured) == [3.0, 20.0, 0.0, none, 3.0, 20.0, 0.0, none]
  for i in 0..8 {
    heading = measured.at(i).heading
    expect if i % 4 == 2 { heading is none } else { is_near_angle(heading, 10.0) }
  }

  measured.correct(Correction { factor: 0.5, turn: -30.0 })
  add_samples(edit measured, truths.map(truth => sense(truth)))
  for i in [0, 4, 8] {
    expect measured.at(i).speed == 1.5 and is_near_angle(measured.at(i).heading, 340.0)
    expect measured.at(i + 1).speed == 10.0
  }
}

test "a heading stays from 0 to under 360" {
  heading: F32 = each(0.0, 1e-6, 179.99998, 180.0, 270.0, 359.99997)
  turn = each(-180.0, -1e-5, -1e-300, 0.0, 2e-5, 90.0, 180.0)
  turned = Correction { factor: 1.0, turn }.turned(heading)
  expect 0.0 <= turned < 360.0 and is_near_angle(turned, F64(heading) + turn)
}

test "fixes are screened by the corrected speeds" {
  var measured = track_of(List.filled(1001, Truth {}))
  origin = Fix { sample: 0, east: 0, north: 0 }
  near = Fix { sample: 1000, east: 8340, north: 0 }
  expect path.sketch(measured, [origin, near]).accepted == [origin]
  measured.correct(Correction { factor: 2.0, turn: 0.0 })
  expect path.sketch(measured, [origin, near]).accepted == [origin, near]
  expect path.sketch(measured, [origin, Fix { ..near, east: 8360 }]).accepted == [origin]
}

fn any_truth(edit rng: Rng) -> Truth {
  Truth {
    heading: 360.0 * rng.float(),
    effort: pick(edit rng, [0.0, 0.06, 0.25, 2.0, 9.0, F64.nan()]),
    strength: pick(edit rng, [1.0, 1.0, 2.0]),
  }
}

fn check_against_truth(truths: [Truth], changes: [Correction]) {
  var before = track_of(truths), after = Track.new(usual)
  for change in changes {
    before.correct(change)
    after.correct(change)
  }

  add_samples(edit after, truths.map(truth => sense(truth)))
  expect bits_of(before.heading + before.speed) == bits_of(after.heading + after.speed)
  for i, truth in truths {
    var heading = truth.heading, speed = min(4.0 * truth.effort, 20.0)
    for change in changes {
      (heading, speed) = (heading + change.turn, min(speed * change.factor, 20.0))
    }

    found = after.at(i)
    expect if truth.strength == 1.0 {
      is_near_angle(found.heading, heading)
    } else {
      found.heading is none
    }

    expect if truth.effort.is_nan() {
      found.speed is none
    } else {
      F64(after.speed[i]).is_near(speed, 1e-5 * speed)
    }
  }
}

fn any_correction(edit rng: Rng) -> Correction {
  Correction { factor: rng.normal().exp(), turn: 360.0 * rng.float() - 180.0 }
}

test "corrections work in turn, whether a batch comes before them or after" (seed: u64, count: u8) {
  var rng = random.new(seed)
  truths = List.filled_by(count, _ => any_truth(edit rng))
  check_against_truth(truths, List.filled_by(rng.below(5), _ => any_correction(edit rng)))
}

test "corrections work in turn on a track that's shared among cores" {
  var rng = random.new(1)
  truths = List.filled_by(min_shared_samples + each(0, 1), _ => any_truth(edit rng))
  check_against_truth(truths, [any_correction(edit rng), any_correction(edit rng)])
}

test "no factor changes a rest, a missing speed, a tilt or a slip, or breaks a path" {
  rolled = Truth { roll: 70.0, pitch: 10.0 }
  truths = [Truth { effort: 0.0 }, Truth { effort: F64.nan() }] + List.filled(100, rolled)
  top_speed = each(20.0, F64.max_value())
  measured = track_of(truths, Settings { ..usual, gait: Gait { top_speed } })
  expect slips.find_slips(measured).size == 1

  var changed = copy measured
  given = [Fix { sample: 0, east: 0, north: 0 }, Fix { sample: 101, east: 30, north: 40 }]
  for _ in 0..2 {
    factor = each(F64.from_bits(1), 1e-46, 0.5, 1e39, F64.max_value())
    changed.correct(Correction { factor, turn: 40.0 })
    expect speeds_of(changed)[..2] == [0.0, none]
    expect changed.speed[2..].all(speed => 0.0 < F64(speed) <= top_speed)
    expect changed.pitch == measured.pitch and changed.roll == measured.roll
    expect slips.find_slips(changed) == slips.find_slips(measured)
    sketched = path.sketch(changed, given, MapSettings {}) catch :off_map {
      expect changed.speed[2] > 1e6
      continue
    }

    expect sketched.east[101] == 30 and sketched.north[101] == 40
  }
}
