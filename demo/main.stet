// Follows a simulated deer for two hours, and compares its sketched path with where it really went.

import collar
import vectors { vec2 }
import ./deer

fn minute(sample: Int) -> Int { sample / (60 * deer.samples_per_second) }

fn main() {
  outing = deer.outing()
  var track = deer.empty_track()
  track.add(outing.readings())
  Console.print("{track.size()} samples, {track.heading.count(h => h.is_nan())} with no heading")

  path = collar.sketch_path(track, outing.fixes)
  Console.print("{path.accepted.size} fixes accepted")
  for rejection in path.rejected {
    Console.print("fix at minute {minute(rejection.fix.sample)} rejected: {rejection.reason}")
  }

  for slip in collar.find_slips(track) {
    (from, to) = (minute(slip.from), minute(slip.to))
    Console.print("collar slipped by {slip.roll.round()}° from minute {from} to {to}")
  }

  var worst = 0.0
  for sample, truth in outing.truth {
    sketched = vec2(F64(path.east[sample]), F64(path.north[sample]))
    worst = max(worst, (sketched - truth).length())
  }

  Console.print("the path is never more than {worst.ceil()} m from the deer")
}
