import random
import ./world { fix_at }

// With no speeds, each sample allows 2 units.
const no_speeds = [F32.nan(); 50]

const reach = Reach {
  speed: no_speeds,
  creep_speed: 0.25,
  speed_margin: 4.0,
  scale: 1.0,
  per_sample: 2.0,
  slack: 1.0,
}

test "a wild fix costs only itself, wherever it comes" {
  wild_at = each(0..5)
  var good = List.filled_by(5, i => fix_at(10 * i, i32(5 * i), 0))
  var all = copy good
  all[wild_at].east = each(-40, 60, i32.max_value(), i32.min_value())
  _ = good.remove(wild_at)
  rejected: List<Rejection> = [Rejection { fix: all[wild_at], reason: :too_far }]
  expect accept_most(all, 50, reach) == Screened { accepted: good, rejected }
}

test "the reach is the top speed for the time between, plus the slack" {
  expect accept_most([fix_at(0, 0, 0), fix_at(10, 21, 0)], 11, reach).accepted.size == 2
  expect accept_most([fix_at(0, 0, 0), fix_at(10, 22, 0)], 11, reach).accepted == [fix_at(0, 0, 0)]
}

test "fixes may be unsorted, repeated or outside the recording" {
  (first, last) = (fix_at(0, 0, 0), fix_at(9, 3, 0))
  (early, late) = (fix_at(each(-1, Int.min_value()), 0, 0), fix_at(each(10, Int.max_value()), 3, 0))
  found = accept_most([late, last, fix_at(9, 8, 0), early, first, first], 10, reach)
  expect found.accepted == [first, last]
  expect found.rejected == [
    Rejection { fix: early, reason: :outside_recording },
    Rejection { fix: first, reason: :repeated },
    Rejection { fix: fix_at(9, 8, 0), reason: :repeated },
    Rejection { fix: late, reason: :outside_recording },
  ]
}

type When = Int where -1 <= it <= 8
type Place = i32 where -9 <= it <= 9
type Few = List<(When, Place, Place)> where it.size <= 8

// Returns the length of a trip through the fixes, or none if it can't be made.
fn trip_length(stops: [Fix]) -> F64? {
  if stops.any(fix => fix.sample < 0 or fix.sample >= 8) { return none }
  var length = 0.0
  for i in 1..stops.size {
    (a, b) = (stops[i - 1], stops[i])
    square = Int(a.east - b.east).pow(2) + Int(a.north - b.north).pow(2)
    if b.sample <= a.sample or square > (2 * (b.sample - a.sample) + 1).pow(2) { return none }
    length += F64(square).sqrt()
  }

  length
}

test "no other choice of fixes is better, and none goes missing" (few: Few) {
  fixes = few.map(((sample, east, north)) => Fix { sample, east, north })
  found = accept_most(fixes, 8, reach)
  reported = found.accepted + found.rejected.map(rejection => rejection.fix)
  expect reported.size == fixes.size
  expect fixes.all(fix => reported.count(f => f == fix) == fixes.count(f => f == fix))

  length = trip_length(found.accepted) else panic("the accepted fixes can't all be visited")
  for choice in 0..1 << fixes.size {
    var stops = List<Fix>()
    for i, fix in fixes {
      if ((choice >> i) & 1) == 1 { stops.push(fix) }
    }

    if trip_length(stops.sorted_by(fix => fix.sample)) is some(other) {
      expect stops.size <= found.accepted.size
      expect stops.size < found.accepted.size or other >= length - 1e-9
    }
  }
}

// Along a straight line, there's a choice between two fixes every ten samples. Every route is
// equally long, however its hops round, unless it takes the one fix that's just beside the line.
test "on a route of any length, only a real difference beats the earlier fix" (seed: u64) {
  var rng = random.new(seed)
  (east, north, pace) = (1 + rng.below(40), rng.below(81) - 40, 1 + rng.below(1000))
  count = 1 + rng.below(each(3, 3000))
  var early = List<Fix>(), late = List<Fix>()
  for n in 1..=count {
    early.push(fix_on_line(10 * n, 10 * n * pace + rng.below(pace), east, north))
    late.push(fix_on_line(10 * n + 1, (10 * n + 4) * pace + rng.below(pace), east, north))
  }

  end = 10 * (count + 1)
  (first, last) = (fix_at(0, 0, 0), fix_on_line(end, end * pace, east, north))
  speed = List.filled(end + 1, F32.nan())
  limit = Reach { ..reach, speed, per_sample: 2.0 * F64(pace) * F64(east).hypot(F64(north)) }
  expect accept_most([first, last] + late + early, end + 1, limit).accepted
    == [first] + early + [last]

  aside = rng.below(count)
  early[aside].east += i32(north)
  early[aside].north -= i32(east)
  accepted = accept_most([first, last] + late + early, end + 1, limit).accepted
  early[aside] = late[aside]
  expect accepted == [first] + early + [last]
}

fn fix_on_line(sample: Int, steps: Int, east: Int, north: Int) -> Fix {
  Fix { sample, east: i32(steps * east), north: i32(steps * north) }
}
