// Decides which position fixes to believe.

part proofs/fixes

import ./allowance { Reach }
import ./maps { MapSettings, PathError }
import ./rules/route as rules
import ./track { Track }

// A position in whole map units, and the sample at which it was taken.
pub data Fix { sample: Int, east: i32, north: i32 }

pub type Reason =
  | outside_recording  // The track has no such sample.
  | repeated           // Another fix was accepted for that sample.
  | too_far            // The animal couldn't have been there and at the accepted fixes too.

pub data Rejection { fix: Fix, reason: Reason }

// Each fix is in one of these lists, which are both in order of time.
pub data Screened { accepted: List<Fix>, rejected: List<Rejection> }

// Decides which fixes to accept, and fails unless there's at least one.
pub fn screen(track: Track, given: [Fix], map: MapSettings) -> Screened fails PathError {
  spec count = track.pitch.size
  spec limit = rules.reach(track, map)
  claim (fails :no_fix) == not given.any(fix => 0 <= fix.sample < count)

  screened = accept_most(given, track.size(), Reach.of(track, map))
  prove every fix in given {
    if 0 <= fix.sample < count { rules.is_route([fix], given, count, limit) }
  }

  if screened.accepted.is_empty() { fail :no_fix }
  screened
}

// Accepts as many fixes as the animal could have visited in turn. Testing each one against the last
// would be simpler, but a wild first fix would then cost all the good ones after it.
fn accept_most(fixes: [Fix], sample_count: Size, reach: Reach) -> Screened {
  require sample_count <= reach.speed.size
  claim rules.is_route(result.accepted, fixes, sample_count, reach)
  claim rules.is_longest(result.accepted, fixes, sample_count, reach)
  claim rules.lists_each(fixes, result.accepted, result.rejected)
  claim every rejection in result.rejected {
    rules.has_right_reason(rejection, result.accepted, sample_count)
  }

  in_order = fixes.sorted_by(fix => fix.sample)
  candidates = in_order.filter(fix => 0 <= fix.sample < sample_count)
  accepted = longest_route(candidates, reach)
  Screened { rejected: rejections(in_order, accepted, sample_count), accepted }
}

// The best route that ends at some fix.
data Route { stops: Int, length: Length, previous: Size? }

// A wild fix makes a detour, so of two routes with as many stops, the shorter is the likelier.
fn Route.beats(self, other: Route) -> Bool {
  @stops > other.stops or (@stops == other.stops and @length.is_less_than(other.length))
}

// A sum of hops, and what rounding has left out of it. Without that, the error would grow with the
// number of hops, until a real detour couldn't be told from it.
data Length { sum: F64 = 0.0, rest: F64 = 0.0 }

fn Length.plus(self, hop: F64) -> Length {
  sum = @sum + hop
  Length { sum, rest: @rest + (min(@sum, hop) - (sum - max(@sum, hop))) }
}

// Each hop may still be out by an epsilon of itself, so two equal lengths may differ by two. This
// allows twice that.
fn Length.is_less_than(self, other: Length) -> Bool {
  (other.sum - @sum) + (other.rest - @rest) > 4.0 * F64.epsilon() * @sum
}

fn longest_route(fixes: [Fix], reach: Reach) -> List<Fix> {
  proved require is_in_order(fixes), every fix in fixes { 0 <= fix.sample < reach.speed.size }
  claim rules.can_visit(result, reach) and every fix in result { fixes.has(fix) }
  claim every other: List<Fix> {
    if rules.can_visit(other, reach) and (every fix in other { fixes.has(fix) }) {
      other.size <= result.size
    }
  }

  odometer = reach.odometer(fixes.map(fix => fix.sample))
  var routes = List<Route>(), best_so_far = List<Size>()
  for at, fix in fixes {
    invariant routes.size == at and best_so_far.size == at
    invariant every i in 0..at { is_best_to(routes[i], i, routes, fixes, reach) }
    invariant every i in 0..at { has_most_stops(best_so_far[i], i, routes) }

    var route = Route { stops: 1, length: Length {}, previous: none }
    earlier = fixes.partition_point(other => other.sample < fix.sample)
    prove earlier <= at
    for from in reverse 0..earlier {
      invariant is_linked(route, at, routes, fixes, reach)
      invariant every j in from..at {
        if rules.can_follow(fixes[j], fix, reach) { routes[j].stops < route.stops }
      }

      // Nothing this early can do as well, which usually ends the search after one fix.
      if routes[best_so_far[from]].stops + 1 < route.stops { break }

      hop = distance(fixes[from], fix)

      // The top speed rules out most wild fixes, and is the quicker test.
      if not (hop <= reach.at_top_speed(fix.sample - fixes[from].sample)) { continue }
      if not (hop <= reach.over(odometer[at] - odometer[from])) { continue }

      longer = Route {
        stops: routes[from].stops + 1,
        length: routes[from].length.plus(hop),
        previous: from,
      }

      if not route.beats(longer) { route = longer }
    }

    prove is_best_to(route, at, routes, fixes, reach)
    routes.push(route)
    best = best_so_far.last() else at
    best_so_far.push(if route.beats(routes[best]) { at } else { best })
  }

  last = best_so_far.last() else return []
  prove every other: List<Fix> {
    if rules.can_visit(other, reach) and (every fix in other { fixes.has(fix) }) {
      other.size <= routes[last].stops
    }
  } by {
    no_route_is_longer(other, routes, fixes, reach)
  }

  var stops = List<Fix>(), next: Size? = last
  for at, fix in reverse fixes {
    // `stops` has the end of the best route, backward, and `next` leads through the rest of it.
    invariant every stop in stops { fixes.has(stop) }
    invariant every i in 1..stops.size { rules.can_follow(stops[i], stops[i - 1], reach) }
    invariant match next {
      some(n) => n < at
        and stops.size + routes[n].stops == routes[last].stops
        and (stops.size == 0 or rules.can_follow(fixes[n], stops[stops.size - 1], reach))
      none => stops.size == routes[last].stops
    }

    if next == at {
      stops.push(fix)
      next = routes[at].previous
    }
  }

  stops.reversed()
}

fn distance(a: Fix, b: Fix) -> F64 {
  (east, north) = (F64(a.east) - F64(b.east), F64(a.north) - F64(b.north))
  (east * east + north * north).sqrt()
}

fn rejections(in_order: [Fix], accepted: [Fix], sample_count: Size) -> List<Rejection> {
  proved require is_in_order(in_order)
  proved require every i in 1..accepted.size { accepted[i - 1].sample < accepted[i].sample }
  proved require every fix in accepted { in_order.has(fix) }
  claim rules.lists_each(in_order, accepted, result)
  claim every rejection in result { rules.has_right_reason(rejection, accepted, sample_count) }

  var rejected = List<Rejection>(), matched = 0
  taken = Set.of(accepted.map(fix => fix.sample))
  prove every j in 0..accepted.size {
    every i in 0..j { accepted[i].sample < accepted[j].sample }
  }

  for _at, fix in in_order {
    // The accepted fixes that haven't been matched are still to come.
    invariant every i in matched..accepted.size {
      any j in _at..in_order.size { in_order[j] == accepted[i] }
    }

    invariant rules.lists_each(in_order[.._at], accepted[..matched], rejected)

    if accepted.get(matched) == fix {
      matched += 1
    } else if not (0 <= fix.sample < sample_count) {
      rejected.push(Rejection { fix, reason: :outside_recording })
    } else {
      rejected.push(Rejection {
        fix,
        reason: if taken.has(fix.sample) { :repeated } else { :too_far },
      })
    }
  }

  rejected
}
