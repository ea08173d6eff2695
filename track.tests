import ./settings { Gait, Site }
import ./world { Truth, add_samples, is_near_angle, sense, track_of, usual }

fn posture_of(truth: Truth, settings: Settings = usual) -> Posture {
  track_of([truth], settings).at(0)
}

test "the animal's own angles come back through the mounting and the collar's metal" {
  truth = Truth {
    heading: each(0.0, 45.0, 180.0, 270.0, 359.9),
    pitch: each(-85.0, 0.0, 30.0),
    roll: each(-100.0, 0.0, 20.0, 180.0),
  }

  found = posture_of(truth)
  expect is_near_angle(found.pitch, truth.pitch) and is_near_angle(found.roll, truth.roll)
  expect is_near_angle(found.heading, truth.heading)
}

test "a field of the wrong strength gives no heading, and leaves the rest" {
  expect posture_of(Truth { strength: each(0.86, 1.14) }).heading is not none
  found = posture_of(Truth { strength: each(0.0, 0.84, 1.16, 1e30, F64.infinity(), F64.nan()) })
  expect found.heading is none
  expect is_near_angle(found.pitch, 0.0) and is_near_angle(found.roll, 0.0) and found.speed == 1.0
}

test "a field of the wrong dip gives no heading, if the site's is known" {
  expect posture_of(Truth { dip: each(51.0, 69.0) }).heading is not none
  wrong = Truth { dip: each(-60.0, 49.0, 71.0) }
  expect posture_of(wrong).heading is none
  expect posture_of(wrong, Settings { ..usual, site: Site {} }).heading is not none
}

test "near a magnetic pole, the tolerance for dip reaches the vertical" {
  sign = each(1.0, -1.0)
  polar = Settings { ..usual, site: Site { dip: 86.0 * sign } }
  expect is_near_angle(posture_of(Truth { dip: 89.0 * sign }, polar).heading, 0.0)
  expect posture_of(Truth { dip: 90.0 * sign }, polar).heading is none
}

test "an animal that points straight down has only a pitch" {
  found = posture_of(Truth { pitch: -90.0 })
  expect is_near_angle(found.pitch, -90.0) and found.roll is none and found.heading is none
}

test "without gravity there are no angles" {
  var sample = sense(Truth {}), track = Track.new(usual)
  sample.gravity = sample.gravity * each(0.0, 0.2, 9.8, F64.infinity(), F64.nan())
  add_samples(edit track, [sample])
  expect track.at(0) == Posture { pitch: none, roll: none, heading: none, speed: 1.0 }
}

test "speed follows effort, from rest to the top speed" {
  gait = Gait { min_effort: 0.125, base_speed: 0.5, speed_per_g: 2.0, top_speed: 6.0 }
  efforts = [0.0, 0.12, 0.125, 1.0, 50.0, F64.infinity(), F64.nan()]
  track = track_of(efforts.map(effort => Truth { effort }), Settings { ..usual, gait })
  speeds: List<F32?> = [0.0, 0.0, 0.75, 2.5, 6.0, none, none]
  expect List.filled_by(track.size(), i => track.at(i).speed) == speeds
}

test "a track is the same wherever its batches are cut" (sizes: List<u8>) {
  var cut = Track.new(usual), all = List<Truth>()
  for size in sizes.first_items(6) {
    batch = List.filled_by(size, i => Truth { heading: F64(i), roll: F64(all.size + i) })
    add_samples(edit cut, batch.map(truth => sense(truth)))
    all.extend(batch)
  }

  whole = track_of(all)
  expect cut.size() == all.size
  for i in 0..all.size { expect cut.at(i) == whole.at(i) }
}

fn bits_of(track: Track) -> List<u32> {
  (track.pitch + track.roll + track.heading + track.speed).map(value => value.bits())
}

test "a batch that's shared among cores gives what its samples do one at a time" {
  samples = List.filled_by(min_shared_batch + each(0, 1, part_size - 1) + 3, i => {
    strength = if i % 50 == 0 { 2.0 } else { 1.0 }
    sense(Truth { heading: F64(i), roll: 0.3 * F64(i), effort: F64(i % 7) / 20.0, strength })
  })

  var shared = Track.new(usual), single = Track.new(usual)
  add_samples(edit shared, samples[..3])
  add_samples(edit shared, samples[3..])
  for sample in samples { add_samples(edit single, [sample]) }
  expect bits_of(shared) == bits_of(single)
}

test "a column keeps its values as it skips to a roomy size" {
  var column = List.filled(long_column, F32(1.0))
  grow_column(edit column, 2)
  expect column.size == long_column + 2 and column.count(value => value == 1.0) == long_column
}
