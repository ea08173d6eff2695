// Which fixes should be accepted, and what the caller is told of the rest.

import ../allowance { Reach }
import ../fixes { Fix, Rejection }
import ../maps { MapSettings }
import ../track { Track }

// No two fixes are 2^33 map units apart, so a sample needn't allow more than that.
pub spec fn reach(track: Track, map: MapSettings) -> Reach {
  scale = map.units_per_meter / track.settings.samples_per_second
  Reach {
    speed: track.speed,
    creep_speed: map.creep_speed,
    speed_margin: map.speed_margin,
    scale,
    per_sample: min(track.settings.gait.top_speed * scale, F64(1 << 33)),
    slack: 2.0 * map.fix_error * map.units_per_meter,
  }
}

// Two fixes may be as far apart as the samples from the earlier up to the later allow, plus the
// error of each. That's never further than the top speed allows.
pub spec fn can_follow(earlier: Fix, later: Fix, limit: Reach) -> Bool {
  opaque
  if not (0 <= earlier.sample < later.sample <= limit.speed.size) { return false }
  (east, north) = (F64(earlier.east) - F64(later.east), F64(earlier.north) - F64(later.north))
  apart = (east * east + north * north).sqrt()
  ticks = i128(allowed(limit.speed[earlier.sample..later.sample], limit))
  apart <= limit.per_sample * (F64(ticks) / F64(top_ticks)) + limit.slack
    and apart <= limit.per_sample * F64(later.sample - earlier.sample) + limit.slack
}

// What a sample allows is rounded up to whole ticks, of which the top speed is this many.
const top_ticks = 1 << 52

pub spec fn allowed(speeds: [F32], limit: Reach) -> Int {
  claim 0 <= result <= speeds.size * top_ticks

  proof sum_bounds(speeds, speed => allowed_by(speed, limit), 0, top_ticks)

  speeds.sum(speed => allowed_by(speed, limit))
}

// A sample allows the creep plus the margin times its speed, but never more than the top speed.
// With no margin or no speed, it allows the top speed.
pub spec fn allowed_by(speed: F32, limit: Reach) -> Int {
  claim 0 <= result <= top_ticks

  margin = limit.speed_margin else return top_ticks
  ticks_per_speed = limit.scale / limit.per_sample * F64(top_ticks)
  ticks = ((limit.creep_speed + margin * F64(speed)) * ticks_per_speed).ceil()
  if ticks < F64(top_ticks) { whole(ticks) } else { top_ticks }
}

// A whole number under 2^52, as an Int. The prover needs it converted as the vector loop does it.
spec fn whole(number: F64) -> Int { Int((number + F64(1 << 52)).bits() & ((1 << 52) - 1)) }

pub spec fn can_visit(stops: [Fix], limit: Reach) -> Bool {
  every i in 1..stops.size { can_follow(stops[i - 1], stops[i], limit) }
}

// These are some of the given fixes, within the recording, that the animal could have visited in
// turn.
pub spec fn is_route(stops: [Fix], given: [Fix], sample_count: Int, limit: Reach) -> Bool {
  can_visit(stops, limit)
    and every fix in stops { given.has(fix) and 0 <= fix.sample < sample_count }
}

pub spec fn is_longest(stops: [Fix], given: [Fix], sample_count: Int, limit: Reach) -> Bool {
  every other: List<Fix> {
    if is_route(other, given, sample_count, limit) { other.size <= stops.size }
  }
}

// Each fix is listed as many times as it was given.
pub spec fn lists_each(given: [Fix], accepted: [Fix], rejected: [Rejection]) -> Bool {
  every fix: Fix {
    accepted.count_of(fix) + rejected.count(rejection => rejection.fix == fix)
      == given.count_of(fix)
  }
}

pub spec fn has_right_reason(rejection: Rejection, accepted: [Fix], sample_count: Int) -> Bool {
  is_inside = 0 <= rejection.fix.sample < sample_count
  is_taken = any fix in accepted { fix.sample == rejection.fix.sample }
  match rejection.reason {
    :outside_recording => not is_inside
    :repeated => is_inside and is_taken
    :too_far => is_inside and not is_taken
  }
}
