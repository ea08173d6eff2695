// Thins long paths, checks the points and prints the time that each took. Those at 25 Hz last for
// a month.

import collar { Axes, Calibration, Fix, MapSettings, Path, Point, Readings, Settings, Track }
import vectors { vec3 }
import extra/space { Mat3 }
import ../test/support/scripts { check }

const month = 30 * 24 * 3600 * 25
const origin = [Fix { sample: 0, east: 0, north: 0 }]

fn main() {
  paced = thin("pacing at 1 Hz", walk(1.0, 10_000_001, 200, i => F64(i / 100 * 180)), 5.0, 2s)
  check(100_001 <= paced.size <= 200_000, "the number of points for pacing")
  rested = thin("resting at 1 Hz", walk(1.0, 10_000_001, 200, _ => none), 5.0, 2s)
  check(rested.size == 2, "the number of points for a rest")

  // The longest lines take the most bisecting, and the shortest make the most points.
  straight = thin("a straight month", walk(25.0, month, 1, _ => 30.0), 5.0, 5s)
  check(straight.size == 2, "the number of points for a straight walk")
  one_turn = walk(25.0, month, month, i => if i < month - 1000 { 0.0 } else { 90.0 })
  check(thin("a month with one turn", one_turn, 5.0, 5s).size == 3, "the points for one turn")
  pacing = walk(25.0, month, 5000, i => F64(i / 2500 * 180 + 30))
  check(thin("a month of pacing", pacing, 5.0, 5s).size <= 2 * month / 2500, "a month's pacing")
  _ = thin("the same with no tolerance", pacing, 0.0, 5s)
  fine = MapSettings { units_per_meter: 1000.0 }
  shaking = walk(25.0, month, 2, i => F64(i * 180), fine)
  check(thin("a turn at each sample", shaking, 0.0, 5s).size == month, "a point for each turn")
  fixes = List.filled_by(month / 25, second => Fix { sample: 25 * second, east: 0, north: 0 })
  pinned = walk(25.0, month, 1, _ => none, fixes: fixes)
  check(thin("a fix each second", pinned, 5.0, 5s).size == fixes.size + 1, "a point for each fix")
}

// The path of a level animal that goes at 1 m/s, or rests where it has no heading. Its headings
// repeat after `period` samples.
fn walk(
  samples_per_second: collar.Positive,
  count: Size,
  period: Size,
  heading_at: fn(Int) -> F64?,
  map: MapSettings = MapSettings {},
  fixes: [Fix] = origin,
) -> Path {
  calibration = Calibration { offset: vec3(0.0, 0.0, 0.0), matrix: Mat3<F64>.identity() }
  var track = Track.new(Settings { samples_per_second, calibration })
  for from in 0..count by 1 << 16 {
    headings = List.filled_by(min(1 << 16, count - from), i => heading_at((from + i) % period))
    (zeros, ones) = (List.filled(headings.size, F32(0.0)), List.filled(headings.size, F32(1.0)))
    effort = headings.map(heading => F32(if heading is none { 0.0 } else { 0.25 }))
    ahead = headings.map(heading => F32((heading else 0.0).to_radians().cos()))
    left = headings.map(heading => F32((heading else 0.0).to_radians().sin()))
    track.add(Readings {
      gravity: Axes { x: zeros, y: zeros, z: ones },
      movement: Axes { x: effort, y: zeros, z: zeros },
      field: Axes { x: ahead, y: left, z: zeros },
    })
  }

  collar.sketch_path(track, fixes, map)
}

fn thin(name: Str, path: Path, tolerance: collar.NotNegative, limit: Duration) -> List<Point> {
  start = Clock.monotonic()
  points = collar.thin_path(path, tolerance)
  elapsed = Clock.monotonic() - start
  Console.print("{name}: {points.size.with_commas()} points in {elapsed.ms()} ms")
  check(elapsed < limit, "the time for {name}")

  check(points[0].sample == 0 and points[points.size - 1].sample == path.east.size - 1, "the ends")
  for point in points {
    check(point.east == path.east[point.sample], "a point's east")
    check(point.north == path.north[point.sample], "a point's north")
  }

  for n in 1..points.size {
    (from, to) = (points[n - 1], points[n])
    check(from.sample < to.sample, "the order of the points")
    for i in from.sample..to.sample {
      done = F64(i - from.sample) / F64(to.sample - from.sample)
      x = F64(from.east) * (1.0 - done) + F64(to.east) * done - F64(path.east[i])
      y = F64(from.north) * (1.0 - done) + F64(to.north) * done - F64(path.north[i])
      check((x * x + y * y).sqrt() <= tolerance + 0.001, "the distance from the path")
    }
  }

  points
}
