// Which fixes should be accepted, and what the caller is told of the rest.

import ../fixes { Fix, Reach, Rejection }
import ../settings { Settings }

// Two fixes may be as far apart as the top speed allows, plus the error of each.
pub spec fn reach(settings: Settings, units_per_meter: F64, fix_error: F64) -> Reach {
  Reach {
    per_sample: settings.gait.top_speed * (units_per_meter / settings.samples_per_second),
    slack: 2.0 * fix_error * units_per_meter,
  }
}

pub spec fn can_follow(earlier: Fix, later: Fix, limit: Reach) -> Bool {
  opaque
  (east, north) = (F64(earlier.east) - F64(later.east), F64(earlier.north) - F64(later.north))
  0 <= earlier.sample < later.sample
    and (east * east + north * north).sqrt()
      <= limit.per_sample * F64(later.sample - earlier.sample) + limit.slack
}

pub spec fn can_visit(stops: [Fix], limit: Reach) -> Bool {
  every i in 1..stops.size { can_follow(stops[i - 1], stops[i], limit) }
}

// These are some of the given fixes, within the recording, that the animal could have visited in
// turn.
pub spec fn is_route(stops: [Fix], given: [Fix], sample_count: Int, limit: Reach) -> Bool {
  can_visit(stops, limit)
    and every fix in stops { given.has(fix) and 0 <= fix.sample < sample_count }
}

pub spec fn is_longest(stops: [Fix], given: [Fix], sample_count: Int, limit: Reach) -> Bool {
  every other: List<Fix> {
    if is_route(other, given, sample_count, limit) { other.size <= stops.size }
  }
}

// Each fix is listed as many times as it was given.
pub spec fn lists_each(given: [Fix], accepted: [Fix], rejected: [Rejection]) -> Bool {
  every fix: Fix {
    accepted.count_of(fix) + rejected.count(rejection => rejection.fix == fix)
      == given.count_of(fix)
  }
}

pub spec fn has_right_reason(rejection: Rejection, accepted: [Fix], sample_count: Int) -> Bool {
  is_inside = 0 <= rejection.fix.sample < sample_count
  is_taken = any fix in accepted { fix.sample == rejection.fix.sample }
  match rejection.reason {
    :outside_recording => not is_inside
    :repeated => is_inside and is_taken
    :too_far => is_inside and not is_taken
  }
}
