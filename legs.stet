// Compares the steps between each two fixes with the way from the one to the other.

import parallel
import vectors { Vec2, vec2 }
import ./fixes { Fix, Rejection }
import ./maps { MapSettings, PathError }
import ./settings { NotNegative }
import ./slips { Slip, SlipSettings }
import ./steps { Steps }
import ./track { Track }

pub type BlindLimit = F64 where 0.0 <= it <= 1.0
pub type LegCount = Int where it >= 1

pub data LegSettings {
  // The greatest part of a leg's distance that may have no heading, and of its samples that may
  // have no speed.
  max_blind: BlindLimit = 0.1,

  // A leg agrees with a correction if it then misses by no more than this many times the distance
  // between its fixes.
  max_miss: NotNegative = 0.5,

  // The fewest usable legs that a correction is learned from.
  min_legs: LegCount = 10,
}

// A leg gets the first of these that applies.
pub type Verdict =
  | slipped  // One of its samples lies within a slip.
  | blind    // Too much of it has no heading or no speed.
  | short    // Its fixes, or the ends of its steps, are no more than twice `fix_error` apart.
  | usable

// The samples from one accepted fix up to, but not including, the next. Distances are in meters.
pub data Leg {
  from: Fix,
  to: Fix,
  walked: F64,
  walked_without_heading: F64,
  samples_without_speed: Int,

  // The sum of the steps, before any miss is shared out, and how far from the later fix they end.
  east: F64,
  north: F64,
  miss: F64,
  verdict: Verdict,
}

// The legs, and what became of each fix. All are in order of time.
pub data LegReport { legs: List<Leg>, accepted: List<Fix>, rejected: List<Rejection> }

pub fn report(
  track: Track,
  given: [Fix],
  map: MapSettings,
  slip_limits: SlipSettings,
  limits: LegSettings,
) -> LegReport fails PathError {
  screened = fixes.screen(track, given, map)
  (stops, all_slips) = (screened.accepted, slips.find_slips(track, slip_limits))
  found = parallel.filled_by(stops.size - 1, i => {
    measure(track, stops[i], stops[i + 1], all_slips, map, limits)
  })

  LegReport { legs: found, accepted: stops, rejected: screened.rejected }
}

// The meters east and north from one fix to another.
pub fn way(from: Fix, to: Fix, map: MapSettings) -> Vec2<F64> {
  vec2(F64(to.east) - F64(from.east), F64(to.north) - F64(from.north)) / map.units_per_meter
}

// The sines' errors can move the end of some steps by this part of their distance.
const step_rounding = 1e-6

fn measure(
  track: Track,
  from: Fix,
  to: Fix,
  all_slips: [Slip],
  map: MapSettings,
  limits: LegSettings,
) -> Leg {
  // The sums are only made meters afterward, so that rounding can't tip a leg that's exactly at
  // `max_blind` over it.
  all_steps = Steps { heading: track.heading, speed: track.speed, scale: 1.0 }
  taken = all_steps.between(from.sample, to.sample)
  (travel, gaps) = (steps.total(taken), steps.gaps_in(taken))
  is_blind = gaps.distance / travel.distance > limits.max_blind
    or F64(gaps.samples) / F64(taken.speed.size) > limits.max_blind

  rate = track.settings.samples_per_second
  (offset, walked, goal) = (travel.offset / rate, travel.distance / rate, way(from, to, map))
  is_short = goal.length() <= 2.0 * map.fix_error
    or offset.length() <= 2.0 * map.fix_error + step_rounding * walked

  Leg {
    from,
    to,
    walked,
    walked_without_heading: gaps.distance / rate,
    samples_without_speed: gaps.samples,
    east: offset.x,
    north: offset.y,
    miss: (goal - offset).length(),
    verdict: verdict_for(meets_a_slip(from, to, all_slips), is_blind, is_short),
  }
}

table verdict_for(is_slipped: Bool, is_blind: Bool, is_short: Bool) -> Verdict {
  true  | _     | _     => :slipped
  false | true  | _     => :blind
  false | false | true  => :short
  false | false | false => :usable
}

// Slips are in order and don't overlap, so only the first that ends after `from` needs a look.
fn meets_a_slip(from: Fix, to: Fix, all_slips: [Slip]) -> Bool {
  ended = all_slips.partition_point(slip => slip.to <= from.sample)
  all_slips.get(ended) is some(slip) and slip.from < to.sample
}
