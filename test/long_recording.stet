// Runs a long recording through the package, checks the results and prints the time of each stage.
// The recording is the demo's outing over and over, for a week or for the days that are given.

import collar { Fix }
import ../demo/deer
import ./support/scripts { check, days_given }

fn timed<T: Owned, E>(stage: Str, samples: Int, work: fn() -> T fails E) -> T fails E {
  start = Clock.monotonic()
  answer = work()
  elapsed = Clock.monotonic() - start
  each_sample = elapsed.float_seconds() * 1e9 / F64(samples)
  Console.print("{stage}: {elapsed.ms()} ms, {each_sample.to_fixed(1)} ns a sample")
  answer
}

fn main() {
  days = days_given(7)
  (outing, laps) = (deer.outing(), 12 * days)
  lap = outing.truth.size
  samples = laps * lap
  Console.print("{days} days, {samples.with_commas()} samples")

  // Each lap begins where the last one ended, and has the same wild fix.
  (first, last) = (outing.fixes[0], outing.fixes[outing.fixes.size - 1])
  var fixes = List<Fix>()
  for n in 0..laps {
    for fix in outing.fixes {
      east = i32(fix.east + n * (last.east - first.east))
      north = i32(fix.north + n * (last.north - first.north))
      fixes.push(Fix { sample: fix.sample + n * lap, east, north })
    }
  }

  var track = deer.empty_track()
  _ = timed("posture", samples, () => {
    for _ in 0..laps { track.add(outing.readings()) }
    track.size()
  })

  path = timed("path", samples, () => collar.sketch_path(track, fixes))
  slips = timed("slips", samples, () => collar.find_slips(track))

  check(track.heading.count(heading => heading.is_nan()) == 600 * laps, "headings near the fence")
  check(slips.size == laps, "slips")
  check(path.rejected.size == laps and path.accepted.size == fixes.size - laps, "fixes")
  check(
    path.accepted.all(
      fix => path.east[fix.sample] == fix.east and path.north[fix.sample] == fix.north
    ),
    "pinning",
  )
  for i in 1..samples {
    moved =
      Int(path.east[i] - path.east[i - 1]).abs() + Int(path.north[i] - path.north[i - 1]).abs()
    check(moved <= 2, "the length of a step")
  }

  // The deer is a tenth faster than the default gait supposes.
  report = timed("legs", samples, () => collar.report_legs(track, fixes))
  learned = timed("learning", samples, () => collar.learn_correction(track, fixes))
  check(report.accepted == path.accepted and report.legs.size == path.accepted.size - 1, "legs")
  check(report.legs.count(leg => leg.verdict == :slipped) == 2 * laps, "slipped legs")
  check(learned.correction.factor.is_near(1.1, 0.02), "the factor")
  check(learned.correction.turn.is_near(0.0, 1.0), "the turn")

  _ = timed("correction", samples, () => {
    track.correct(learned.correction)
    track.size()
  })

  left = collar.learn_correction(track, fixes).correction
  check(left.factor.is_near(1.0, 0.001) and left.turn.is_near(0.0, 0.01), "what's left to correct")
  check(collar.find_slips(track) == slips, "slips after a correction")
}
