// Follows a simulated deer for two hours, and compares its sketched path with where it really went.

import collar { Mounting, Settings, Site, Track }
import vectors { vec2 }
import ./deer

fn minute(sample: Int) -> Int { sample / (60 * deer.samples_per_second) }

fn main() {
  tumble = deer.tumble()
  outing = deer.outing()

  var track = Track.new(Settings {
    samples_per_second: F64(deer.samples_per_second),
    calibration: collar.calibrate(tumble.axes()),
    mounting: Mounting { pitch: -15.0 },
    site: Site { dip: 65.0 },
  })

  track.add(outing.readings())
  Console.print("{track.size()} samples, {track.heading.count(h => h.is_nan())} with no heading")

  path = collar.sketch_path(track, outing.fixes)
  Console.print("{path.accepted.size} fixes accepted")
  for rejection in path.rejected {
    Console.print("fix at minute {minute(rejection.fix.sample)} rejected: {rejection.reason}")
  }

  for slip in collar.find_slips(track) {
    (from, to) = (minute(slip.from), minute(slip.to))
    Console.print("collar slipped by {slip.roll.round()}° from minute {from} to {to}")
  }

  var worst = 0.0
  for sample, truth in outing.truth {
    sketched = vec2(F64(path.east[sample]), F64(path.north[sample]))
    worst = max(worst, (sketched - truth).length())
  }

  Console.print("the path is never more than {worst.ceil()} m from the deer")
}
