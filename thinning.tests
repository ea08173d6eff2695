import random { Rng }
import sim
import tasks
import ./collar { Fix, MapSettings, Path, Track }
import ./draws { pick }
import ./world { Truth, fix_at, track_of }

const northward = Truth { heading: 0.0 }
const eastward = Truth { heading: 90.0 }
const southward = Truth { heading: 180.0 }
const resting = Truth { effort: 0.0 }
const origin = Fix { sample: 0, east: 0, north: 0 }

fn walk(spells: [(Int, Truth)]) -> Track {
  track_of(spells.flat_map(((count, truth)) => List.filled(count, truth)))
}

// Thins a path as a caller does, and checks the rules that always hold.
fn points_of(path: Path, tolerance: NotNegative) -> List<(Int, i32, i32)> {
  points = collar.thin_path(path, tolerance)
  expect_rules(points, path.east, path.north, tolerance)
  points.map(point => (point.sample, point.east, point.north))
}

fn expect_rules(points: [Point], east: [i32], north: [i32], tolerance: F64) {
  expect points[0].sample == 0 and points[points.size - 1].sample == east.size - 1
  expect points.all(point => point.east == east[point.sample])
  expect points.all(point => point.north == north[point.sample])
  for i in 1..points.size {
    (from, to) = (points[i - 1].sample, points[i].sample)
    expect from < to
    expect worst_distance(east, north, from, to) <= tolerance + 0.001
  }
}

// How far a steady line between two samples gets from the path. The distance along each axis is
// worked out in whole numbers, so this rounds far less than the code does.
fn worst_distance(east: [i32], north: [i32], from: Int, to: Int) -> F64 {
  var worst = 0.0
  for i in from..to {
    x = F64(Int(east[from]) * (to - i) + Int(east[to]) * (i - from) - Int(east[i]) * (to - from))
    y = F64(Int(north[from]) * (to - i) + Int(north[to]) * (i - from) - Int(north[i]) * (to - from))
    worst = max(worst, (x * x + y * y).sqrt() / F64(to - from))
  }

  worst
}

test "a straight walk keeps its two ends, and one sample gives one point" {
  tolerance = each(0.0, 5.0)
  path = collar.sketch_path(walk([(1001, northward)]), [origin])
  expect points_of(path, tolerance) == [(0, 0, 0), (1000, 0, 1000)]
  expect points_of(collar.sketch_path(walk([(1, northward)]), [origin]), tolerance) == [(0, 0, 0)]
}

test "a corner is only cut by as much as the tolerance" {
  path = collar.sketch_path(walk([(500, northward), (501, eastward)]), [origin])
  expect points_of(path, 0.0) == [(0, 0, 0), (500, 0, 500), (1000, 500, 500)]
  expect points_of(path, 353.0).size >= 3
  expect points_of(path, 1000.0) == [(0, 0, 0), (1000, 500, 500)]
}

test "a rest still shows, although the whole path lies on one line" {
  path = collar.sketch_path(walk([(100, northward), (800, resting), (101, northward)]), [origin])
  expect points_of(path, 0.0) == [(0, 0, 0), (100, 0, 100), (900, 0, 100), (1000, 0, 200)]
  expect 4 <= points_of(path, 5.0).size <= 6
}

test "a walk there and back keeps its far end" {
  points = points_of(collar.sketch_path(walk([(500, northward), (501, southward)]), [origin]), 5.0)
  expect 3 <= points.size <= 4 and points.any(((_, _, north)) => north >= 495)
}

test "a straight walk that's pinned to a second fix keeps its two ends" {
  fixes = [origin, Fix { sample: 1000, east: 300, north: 1000 }]
  path = collar.sketch_path(walk([(1001, northward)]), fixes)
  expect points_of(path, 5.0) == [(0, 0, 0), (1000, 300, 1000)]
}

test "a fix is kept, although the tolerance would allow a line past it" {
  fixes = [origin, fix_at(500, 40, 500), fix_at(1000, 0, 1000)]
  path = collar.sketch_path(walk([(1001, northward)]), fixes)
  expect points_of(path, each(50.0, 1e6)) == [(0, 0, 0), (500, 40, 500), (1000, 0, 1000)]
}

test "fixes in a row are kept, even on a straight walk" {
  fixes = [fix_at(500, 0, 500), fix_at(501, 0, 501)]
  path = collar.sketch_path(walk([(1001, northward)]), fixes)
  expect points_of(path, each(0.0, 5.0))
    == [(0, 0, 0), (500, 0, 500), (501, 0, 501), (1000, 0, 1000)]
}

test "a rejected fix adds no point" {
  wild = fix_at(250, 15_000, 0)
  fixes = [origin, wild, fix_at(500, 30, 0), fix_at(1000, 0, 0)]
  path = collar.sketch_path(walk([(1001, resting)]), fixes)
  expect path.rejected.map(rejection => rejection.fix) == [wild]
  expect points_of(path, 50.0) == [(0, 0, 0), (500, 30, 0), (1000, 0, 0)]
}

test "a corrected track's path is thinned to its ends and its fix" {
  var track = walk([(1001, northward)])
  track.correct(collar.Correction { factor: 2.0, turn: 90.0 })
  path = collar.sketch_path(track, [fix_at(500, 0, 0)])
  expect points_of(path, 5.0) == [(0, -1000, 0), (500, 0, 0), (1000, 1000, 0)]
}

test "a circle takes few points, in any unit and anywhere on the map" {
  track = track_of(List.filled_by(6284, i => Truth { heading: (F64(i) / 1000.0).to_degrees() }))
  fix = each(origin, Fix { sample: 0, east: 2_000_000_000, north: -2_000_000_000 })
  expect points_of(collar.sketch_path(track, [fix]), 5.0).size <= 80
  fine = MapSettings { units_per_meter: 10.0 }
  expect points_of(collar.sketch_path(track, [fix], fine), 50.0).size <= 80
}

// One column of a path: spells of rest, steady movement and jitter, from a crawl up to steps that
// cross the whole map. It stays at the map's edge if it gets there.
fn any_column(edit rng: Rng, size: Size) -> List<i32> {
  var place = pick(edit rng, [0.0, 2e9, -2e9]), pace = 0.0, jitter = 0.0
  change = pick(edit rng, [0.002, 0.05, 0.5])
  List.filled_by(size, i => {
    if i == 0 or rng.chance(change) {
      pace = pick(edit rng, [0.0, 0.0, 0.04, 1.0, 30.0, 1e6]) * rng.normal()
      jitter = pick(edit rng, [0.0, 0.0, 0.0, 0.0, 0.0, 1.0, 3.0, 4e9])
    }

    place += pace
    i32((place + jitter * rng.normal()).to_int_clamped(i32.min_value(), i32.max_value()))
  })
}

const tolerances = [0.0, 1e-300, 0.5, 1.0, 5.0, 300.0, 4e9, 1e200, F64.max_value()]

test "any path is thinned within any tolerance" (seed: u64) {
  var rng = random.new(seed)
  size = 1 + rng.below(if rng.chance(0.5) { 20 } else { 1500 })
  (east, north) = (any_column(edit rng, size), any_column(edit rng, size))
  for tolerance in tolerances {
    expect_rules(thin(east, north, [], tolerance), east, north, tolerance)
  }
}

test "one stray sample is kept, wherever it is" {
  (still, at) = (List.filled(600, i32.max_value()), each(1..599))
  var stray = copy still
  stray[at] -= 1
  expect thin(stray, still, [], 0.4).any(point => point.sample == at)
  expect thin(still, stray, [], 0.4).any(point => point.sample == at)
}

test "distance is in a straight line, and may equal the tolerance" {
  expect thin([0, 3, 0], [0, 4, 0], [], 5.0).size == 2
  expect thin([0, 3, 0], [0, 4, 0], [], 4.998).size == 3
  (low, high) = (i32.min_value(), i32.max_value())
  expect thin([low, high, low], [high, low, high], [], 6_074_000_998.54).size == 2
  expect thin([low, high, low], [high, low, high], [], 6_074_000_998.53).size == 3
}

// The fewest points that would do, found by trying every line.
fn fewest_points(east: [i32], north: [i32], tolerance: F64) -> Int {
  var fewest = List.filled_by(east.size, i => i + 1)
  for to in 1..east.size {
    for from in 0..to {
      if fewest[from] + 1 < fewest[to] and worst_distance(east, north, from, to) <= tolerance {
        fewest[to] = fewest[from] + 1
      }
    }
  }

  fewest[east.size - 1]
}

test "there are no more points than the fewest for half the tolerance" (seed: u64) {
  var rng = random.new(seed)
  size = 1 + rng.below(80)
  (east, north) = (any_column(edit rng, size), any_column(edit rng, size))
  tolerance = pick(edit rng, [1.0, 5.0, 300.0, 4e9]) * rng.float()
  expect thin(east, north, [], tolerance).size <= fewest_points(east, north, tolerance / 2.0)
}

test "each stretch between fixes or ends keeps both, and few points between them" (seed: u64) {
  var rng = random.new(seed)
  track = walk(List.filled_by(1 + rng.below(8), _ => {
    (1 + rng.below(20), Truth { heading: 360.0 * rng.float(), effort: pick(edit rng, [0.0, 1.0]) })
  }))

  // Some of these are rejected, as repeated, too far or outside the recording.
  given = [fix_at(rng.below(track.size()), 0, 0)] + List.filled_by(rng.below(12), _ => {
    fix_at(rng.below(track.size() + 2) - 1, i32(rng.below(200)), i32(rng.below(200)))
  })

  path = collar.sketch_path(track, given)
  tolerance = pick(edit rng, [0.0, 1.0, 5.0, 300.0, 4e9]) * rng.float()
  kept = points_of(path, tolerance).map(((sample, _, _)) => sample)
  stops = [0] + path.accepted.map(fix => fix.sample) + [track.size() - 1]
  for i in 1..stops.size {
    (from, to) = (stops[i - 1], stops[i])
    expect kept.has(from) and kept.has(to)
    fewest = fewest_points(path.east[from..to + 1], path.north[from..to + 1], tolerance / 2.0)
    expect kept.count(sample => from <= sample <= to) <= fewest
  }
}

test "a tolerance of 0 keeps the ends and each change of step" (seed: u64) {
  var rng = random.new(seed)
  size = 1 + rng.below(600)
  (east, north) = (any_column(edit rng, size), any_column(edit rng, size))
  corners = List.filled_by(size, i => i).filter(i => {
    i == 0 or i == size - 1 or worst_distance(east, north, i - 1, i + 1) > 0.0
  })

  expect thin(east, north, [], 0.0).map(point => point.sample) == corners
}

test "a tolerance outside its range panics, like any other bad setting" {
  sim.allow_panics(1)
  path = collar.sketch_path(walk([(2, northward)]), [origin])
  tolerance = each(-1e-300, F64.nan(), F64.infinity())
  expect tasks.isolated(() => collar.thin_path(path, tolerance)) fails tasks.StopReport { .. }
}
