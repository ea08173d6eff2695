// What's known of each leg, and how that adds up to the whole path.

part of path

// The leg's own positions begin at its fix, and reach the next one by short steps.
spec fn Legs.is_walked(self, leg: Int, east: [i32], north: [i32]) -> Bool {
  opaque
  (from, to) = (@start_of(leg), @start_of(leg + 1))
  if not (0 <= leg <= @stops.size and 0 <= from <= to <= @steps.speed.size) { return false }
  if east.size != to - from or north.size != east.size { return false }
  slack = pace.slack(leg, @stops, @steps.speed.size)
  taken = Steps {
    heading: @steps.heading[from..to],
    speed: @steps.speed[from..to],
    scale: @steps.scale,
  }

  last = east.size - 1
  if leg > 0 and not passes_through(east, north, Fix { ..@stops[leg - 1], sample: 0 }) {
    return false
  }

  if not steps.are_short_up_to(last, taken, slack, east, north) { return false }
  if leg == @stops.size or east.is_empty() { return true }
  (goal, speed) = (@stops[leg], taken.speed[last])
  pace.is_short(east[last], north[last], goal.east, goal.north, speed, taken.scale, slack)
}

spec fn Legs.start_of(self, leg: Int) -> Int { pace.leg_start(leg, @stops, @steps.speed.size) }

// The same, where the columns hold several legs and begin at sample `origin`.
spec fn Legs.is_walked_in(self, leg: Int, origin: Int, east: [i32], north: [i32]) -> Bool {
  (a, b) = (@start_of(leg) - origin, @start_of(leg + 1) - origin)
  0 <= a <= b <= min(east.size, north.size) and @is_walked(leg, east[a..b], north[a..b])
}

proof fn legs_join(legs: Legs, east: [i32], north: [i32]) {
  require east.size == legs.steps.speed.size, north.size == east.size
  require every leg in 0..=legs.stops.size { legs.is_walked_in(leg, 0, east, north) }
  claim every fix in legs.stops { passes_through(east, north, fix) }
  claim pace.never_jumps(east, north, legs.stops, legs.steps.speed, legs.steps.scale)
}
