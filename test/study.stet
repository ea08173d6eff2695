// Takes a study's six collars through the package, one after another, and checks the results. Each
// has 30 days at 25 Hz, unless another number of days is given. It prints a digest of every answer,
// for comparing builds, and logs the time that each stage spent in the package.

import collar { Mounting, Settings, Site, Track }
import random
import ./support/herd
import ./support/scripts { check, days_given }

const collars = 6

type Stage = calibrate | posture | path | slips | free

type Stopwatch { spent: List<Duration> = List.filled(Stage.all.size, 0s) }

fn Stopwatch.time<T: Owned, E>(edit self, stage: Stage, work: fn() -> T fails E) -> T fails E {
  start = Clock.monotonic()
  answer = work()
  @spent[Int(stage)] += Clock.monotonic() - start
  answer
}

fn main() {
  days = days_given(30)
  var rng = random.new(2), watch = Stopwatch {}
  hours = herd.simulate_hours(edit rng)
  for _ in 0..collars {
    (tumble, deployment) = (herd.tumble(edit rng), herd.deploy(edit rng, hours, days))
    var track = Track.new(Settings {
      samples_per_second: F64(herd.samples_per_second),
      calibration: watch.time(:calibrate, () => collar.calibrate(tumble.axes())),
      mounting: Mounting { pitch: -15.0 },
      site: Site { dip: 65.0 },
    })

    watch.time(:posture, () => {
      for number in deployment.hours { track.add(hours[number].readings()) }
    })

    path = watch.time(:path, () => collar.sketch_path(track, deployment.fixes))
    slips = watch.time(:slips, () => collar.find_slips(track))

    check(track.size() == 24 * days * herd.hour, "the number of samples")
    check(slips.size == deployment.slips, "slips")
    check(path.rejected.size == deployment.wild, "wild fixes")
    for fix in path.accepted {
      check(path.east[fix.sample] == fix.east and path.north[fix.sample] == fix.north, "pinning")
    }

    Console.print(summary(track, path, slips))
    start = Clock.monotonic()
    free(track, path)
    watch.spent[Int(Stage.free)] += Clock.monotonic() - start
  }

  var total = 0s
  for stage in Stage.all {
    Log.line("{stage}: {watch.spent[Int(stage)].ms()} ms")
    total += watch.spent[Int(stage)]
  }

  Log.line("in all: {total.ms()} ms")
}

fn free(take _track: Track, take _path: collar.Path) {}

fn summary(track: Track, path: collar.Path, slips: [collar.Slip]) -> Text {
  var digest: u64 = 0, resting = 0, headless = 0
  for i in 0..track.size() {
    tilt = u64(track.pitch[i].bits()) << 32 | u64(track.roll[i].bits())
    motion = u64(track.heading[i].bits()) << 32 | u64(track.speed[i].bits())
    place = u64(u32.wrap(path.east[i])) << 32 | u64(u32.wrap(path.north[i]))
    digest = digest.rotate_left(7) +% (tilt +% 3 *% motion +% 5 *% place)
    resting += Int(track.speed[i] == 0.0)
    headless += Int(track.heading[i].is_nan())
  }

  "{100 * resting / track.size()}% at rest, {headless} with no heading, "
    + "{path.rejected.size} wild fixes, digest {digest.hex(16)}, "
    + "slips {slips.map(slip => (slip.from, slip.to, slip.roll))}"
}
