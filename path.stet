// Pins the animal's steps to its fixes.

part proofs/path

import parallel
import vectors { Vec2, vec2 }
import ./fixes { Fix, Rejection }
import ./maps { MapSettings, PathError }
import ./rules/pace
import ./rules/route
import ./steps { Drift, OffMap, Steps, Travel, no_drift }
import ./track { Track }

// A position for each sample, and what became of each fix. The fixes are in order of time.
pub type Path {
  pub readonly east: List<i32>,
  pub readonly north: List<i32>,
  pub readonly accepted: List<Fix>,
  pub readonly rejected: List<Rejection>,
}
  claim @north.size == @east.size
  claim @east.size > 0
  claim every fix in @accepted { passes_through(@east, @north, fix) }
  claim every i in 1..@accepted.size { @accepted[i - 1].sample < @accepted[i].sample }

spec fn passes_through(east: [i32], north: [i32], fix: Fix) -> Bool {
  0 <= fix.sample < min(east.size, north.size)
    and east[fix.sample] == fix.east
    and north[fix.sample] == fix.north
}

// Sketches the path of a track through its fixes, which may be in any order.
pub fn sketch(track: Track, given: [Fix], map: MapSettings = MapSettings {}) -> Path
    fails PathError {
  spec count = track.pitch.size
  spec limit = route.reach(track, map)
  claim if succeeds { result.east.size == count }
  claim if succeeds { route.is_route(result.accepted, given, count, limit) }
  claim if succeeds { route.is_longest(result.accepted, given, count, limit) }
  claim if succeeds {
    pace.never_jumps(
      result.east,
      result.north,
      result.accepted,
      track.speed,
      map.units_per_meter / track.settings.samples_per_second,
    )
  }

  claim (fails :no_fix) == not given.any(fix => 0 <= fix.sample < count)
  claim if succeeds { route.lists_each(given, result.accepted, result.rejected) }
  claim if succeeds {
    every rejection in result.rejected { route.has_right_reason(rejection, result.accepted, count) }
  }

  screened = fixes.screen(track, given, map)
  var east = List.filled(track.size(), i32(0)), north = List.filled(track.size(), i32(0))
  all_steps = Steps {
    heading: track.heading,
    speed: track.speed,
    scale: maps.step_scale(track, map),
  }

  sections = Sections { steps: all_steps, stops: screened.accepted }
  sections.walk_all(0, sections.stops.size + 1, edit east, edit north) catch OffMap(_) {
    fail :off_map
  }

  proof sections_join(sections, east, north)
  Path { east, north, accepted: screened.accepted, rejected: screened.rejected }
}

// The fixes cut a track into sections. Section 0 leads to the first fix, the last section follows
// the last fix, and those in between are the legs.
data Sections { steps: Steps, stops: [Fix] } where stops.size > 0

// Returns the sample at which a section begins, which is where the one before it ends.
fn Sections.start(self, section: Size) -> Int {
  claim result == @start_of(section)

  if section == 0 { 0 } else { @stops.get(section - 1)?.sample else @steps.heading.size }
}

// Fewer samples than this are walked sooner on one core than they can be shared out.
const min_share = 1 << 15

// With more shares, cores would often wait on each other for the same page of fresh memory.
const max_shares = 96

// Fills in the positions of the sections from..to. No section depends on another, so they're halved
// among the cores.
fn Sections.walk_all(self, from: Size, to: Size, edit east: [i32], edit north: [i32]) {
  require from <= to
  require to <= @stops.size + 1
  claim if succeeds {
    every section in from..to { @is_walked_in(section, @start_of(from), east, north) }
  }

  decreases to - from

  origin = @start(from)
  if to - from < 2 or east.size <= max(min_share, @steps.heading.size / max_shares) {
    for section in from..to {
      (a, b) = (@start(section) - origin, @start(section + 1) - origin)
      @walk(section, edit east[a..b], edit north[a..b])
    }

    return
  }

  middle = (from + to) / 2
  cut = @start(middle) - origin
  east.edit_split(cut, (edit early_east, edit late_east) => {
    north.edit_split(cut, (edit early_north, edit late_north) => {
      _ = parallel.both_complete(
        () => @walk_all(from, middle, edit early_east, edit early_north),
        () => @walk_all(middle, to, edit late_east, edit late_north),
      )
    })
  })
}

// Before the first fix and after the last, nothing shows how far the steps have drifted, so they're
// left as they are.
fn Sections.walk(self, section: Size, edit east: [i32], edit north: [i32]) {
  require section <= @stops.size
  claim if succeeds { @is_walked(section, east, north) }

  taken = @steps.between(@start(section), @start(section + 1))
  start = if section == 0 {
    position(@stops[0]) - steps.total(taken).offset
  } else {
    position(@stops[section - 1])
  }

  drift = if 0 < section < @stops.size {
    drift_to(position(@stops[section]) - start, steps.total(taken), east.size)
  } else {
    no_drift
  }

  steps.walk(taken, start, drift, edit east, edit north)

  // The section begins at its fix already, by way of floats. Writing the fix as integers makes that
  // certain, and if it hid a fault in the walk, there would now be a jump.
  if section > 0 {
    (east[0], north[0]) = (@stops[section - 1].east, @stops[section - 1].north)
  }

  if @is_smooth(section, taken, east, north) { return }
  if not (steps.total(taken).distance <= max_exact_step * F64(east.size)) { fail OffMap {} }
  panic("the path jumps")
}

// If a section's steps average more map units than this, their rounding alone can make a jump.
const max_exact_step = 1000.0

// Whether all of a section's steps are short, including the last, which has to reach the next fix.
// The prover can't follow the way that the walk rounds, so this is checked while the section is in
// the cache.
fn Sections.is_smooth(self, section: Size, taken: Steps, east: [i32], north: [i32]) -> Bool {
  count = F64(east.size)
  even_pace = if 0 < section < @stops.size {
    (position(@stops[section]) - position(@stops[section - 1])).length() / count
  } else {
    0.0
  }

  // Rounding two positions can add a unit to a step. Each addition in the section's sums may also
  // be out by half a millionth of one, and all of that falls on the last step.
  slack = even_pace + 1.1 + count / 1e6
  if not steps.are_short(taken, slack, east, north) { return false }
  if section == @stops.size or east.is_empty() { return true }
  (goal, last) = (@stops[section], east.size - 1)
  (eastward, northward) = (F64(goal.east) - F64(east[last]), F64(goal.north) - F64(north[last]))
  steps.is_short(eastward, northward, taken.speed[last], taken.scale, slack)
}

fn position(fix: Fix) -> Vec2<F64> { vec2(F64(fix.east), F64(fix.north)) }

// Shares out the amount by which a leg's steps miss their goal. Errors grow as the animal walks, so
// a step's share goes by its distance, and an animal at rest stays put. But no step takes more than
// its own distance, or one twitch in a long rest would leap the whole gap. What's left over is
// spread evenly over time.
fn drift_to(goal: Vec2<F64>, travel: Travel, step_count: Int) -> Drift {
  miss = goal - travel.offset
  divisor = max(travel.distance, miss.length())
  if divisor == 0.0 { return no_drift }
  per_distance = miss / divisor
  Drift { per_distance, per_step: (miss - per_distance * travel.distance) / F64(step_count) }
}
