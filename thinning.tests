import ./collar { Fix, MapSettings, Path, Track }
import ./world { Truth, track_of }

const northward = Truth { heading: 0.0 }
const eastward = Truth { heading: 90.0 }
const southward = Truth { heading: 180.0 }
const resting = Truth { effort: 0.0 }
const origin = Fix { sample: 0, east: 0, north: 0 }

fn walk(spells: [(Int, Truth)]) -> Track {
  track_of(spells.flat_map(((count, truth)) => List.filled(count, truth)))
}

// Thins a path as a caller does, and checks the rules that always hold.
fn thinned(path: Path, tolerance: NotNegative) -> List<(Int, i32, i32)> {
  points = collar.thin_path(path, tolerance)
  expect_rules(points, path.east, path.north, tolerance)
  points.map(point => (point.sample, point.east, point.north))
}

fn expect_rules(points: [Point], east: [i32], north: [i32], tolerance: F64) {
  expect points[0].sample == 0 and points[points.size - 1].sample == east.size - 1
  expect points.all(point => point.east == east[point.sample])
  expect points.all(point => point.north == north[point.sample])
  for i in 1..points.size {
    (from, to) = (points[i - 1].sample, points[i].sample)
    expect from < to
    expect worst_distance(east, north, from, to) <= tolerance + 0.001
  }
}

// How far a steady line between two samples gets from the path. The distance along each axis is
// worked out in whole numbers, so this rounds far less than the code does.
fn worst_distance(east: [i32], north: [i32], from: Int, to: Int) -> F64 {
  var worst = 0.0
  for i in from..to {
    x = F64(Int(east[from]) * (to - i) + Int(east[to]) * (i - from) - Int(east[i]) * (to - from))
    y = F64(Int(north[from]) * (to - i) + Int(north[to]) * (i - from) - Int(north[i]) * (to - from))
    worst = max(worst, (x * x + y * y).sqrt() / F64(to - from))
  }

  worst
}

test "a straight walk keeps its two ends, and one sample gives one point" {
  tolerance = each(0.0, 5.0)
  path = collar.sketch_path(walk([(1001, northward)]), [origin])
  expect thinned(path, tolerance) == [(0, 0, 0), (1000, 0, 1000)]
  expect thinned(collar.sketch_path(walk([(1, northward)]), [origin]), tolerance) == [(0, 0, 0)]
}

test "a corner is only cut by as much as the tolerance" {
  path = collar.sketch_path(walk([(500, northward), (501, eastward)]), [origin])
  expect thinned(path, 0.0) == [(0, 0, 0), (500, 0, 500), (1000, 500, 500)]
  expect thinned(path, 353.0).size >= 3
  expect thinned(path, 1000.0) == [(0, 0, 0), (1000, 500, 500)]
}

test "a rest still shows, although the whole path lies on one line" {
  path = collar.sketch_path(walk([(100, northward), (800, resting), (101, northward)]), [origin])
  expect thinned(path, 0.0) == [(0, 0, 0), (100, 0, 100), (900, 0, 100), (1000, 0, 200)]
  expect 4 <= thinned(path, 5.0).size <= 6
}

test "a walk there and back keeps its far end" {
  points = thinned(collar.sketch_path(walk([(500, northward), (501, southward)]), [origin]), 5.0)
  expect 3 <= points.size <= 4 and points.any(((_, _, north)) => north >= 495)
}

test "a straight walk that's pinned to a second fix keeps its two ends" {
  fixes = [origin, Fix { sample: 1000, east: 300, north: 1000 }]
  path = collar.sketch_path(walk([(1001, northward)]), fixes)
  expect thinned(path, 5.0) == [(0, 0, 0), (1000, 300, 1000)]
}

test "a circle takes few points, in any unit and anywhere on the map" {
  track = track_of(List.filled_by(6284, i => Truth { heading: (F64(i) / 1000.0).to_degrees() }))
  fix = each(origin, Fix { sample: 0, east: 2_000_000_000, north: -2_000_000_000 })
  expect thinned(collar.sketch_path(track, [fix]), 5.0).size <= 80
  fine = MapSettings { units_per_meter: 10.0 }
  expect thinned(collar.sketch_path(track, [fix], fine), 50.0).size <= 80
}
