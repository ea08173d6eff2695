// What's known of each section, and how that adds up to the whole path.

part of path

// The section's own positions begin at its fix, and reach the next one by short steps.
spec fn Sections.is_walked(self, section: Int, east: [i32], north: [i32]) -> Bool {
  opaque
  (from, to) = (@start_of(section), @start_of(section + 1))
  if not (0 <= section <= @stops.size and 0 <= from <= to <= @steps.speed.size) { return false }
  if east.size != to - from or north.size != east.size { return false }
  slack = pace.slack(section, @stops, @steps.speed.size)
  taken = Steps {
    heading: @steps.heading[from..to],
    speed: @steps.speed[from..to],
    scale: @steps.scale,
  }

  last = east.size - 1
  if section > 0 and not passes_through(east, north, Fix { ..@stops[section - 1], sample: 0 }) {
    return false
  }

  if not steps.are_short_up_to(last, taken, slack, east, north) { return false }
  if section == @stops.size or east.is_empty() { return true }
  (goal, speed) = (@stops[section], taken.speed[last])
  pace.is_short(east[last], north[last], goal.east, goal.north, speed, taken.scale, slack)
}

spec fn Sections.start_of(self, section: Int) -> Int {
  pace.section_start(section, @stops, @steps.speed.size)
}

// The same, where the columns hold several sections and begin at sample `origin`.
spec fn Sections.is_walked_in(self, section: Int, origin: Int, east: [i32], north: [i32]) -> Bool {
  (a, b) = (@start_of(section) - origin, @start_of(section + 1) - origin)
  0 <= a <= b <= min(east.size, north.size) and @is_walked(section, east[a..b], north[a..b])
}

proof fn sections_join(sections: Sections, east: [i32], north: [i32]) {
  require east.size == sections.steps.speed.size, north.size == east.size
  require every section in 0..=sections.stops.size {
    sections.is_walked_in(section, 0, east, north)
  }

  claim every fix in sections.stops { passes_through(east, north, fix) }
  claim pace.never_jumps(east, north, sections.stops, sections.steps.speed, sections.steps.scale)
}
