// Learns a correction from the usable legs. Medians keep a few bad ones from pulling it.

import sorted
import vectors { Vec2, vec2 }
import ./correction { Correction, Turn }
import ./fixes { Rejection }
import ./legs { Leg, LegReport, LegSettings }
import ./maps { MapSettings }
import ./settings { Positive }

// A correction, how many legs were usable, and how many of those agree with it. The fixes that
// were rejected had no part in any leg.
pub data Learned { correction: Correction, usable: Int, agreeing: Int, rejected: List<Rejection> }

pub type LearningError = too_few_legs | legs_disagree

pub LearningError is Shown {
  fn text(self) -> Text {
    match self {
      :too_few_legs => "too few legs are usable, and report_legs shows why"
      :legs_disagree => "the legs disagree, so no one correction suits the track"
    }
  }
}

pub fn learn(report: LegReport, map: MapSettings, limits: LegSettings) -> Learned
    fails LearningError {
  usable = report.legs.filter(leg => leg.verdict == :usable)
  if usable.size < limits.min_legs { fail :too_few_legs }

  // Only absurd settings take a ratio or an angle beyond what floats can hold.
  fitted = fit(usable, map) else fail :legs_disagree
  agreeing = usable.count(leg => agrees(leg, fitted, map, limits.max_miss))
  if 2 * agreeing <= usable.size { fail :legs_disagree }
  Learned { correction: fitted, usable: usable.size, agreeing, rejected: report.rejected }
}

fn fit(usable: [Leg], map: MapSettings) -> Correction? {
  pairs = usable.map(leg => (vec2(leg.east, leg.north), legs.way(leg.from, leg.to, map)))
  ratios = pairs.map(((steps, way)) => way.length() / steps.length())
  angles = pairs.map(((steps, way)) => bearing(way) - bearing(steps))
  mean = mean_direction(angles)
  turn = within_half_turn(mean + try median(angles.map(angle => within_half_turn(angle - mean))))
  Correction { factor: try Positive.of(try median(ratios)), turn: try Turn.of(turn) }
}

fn agrees(leg: Leg, fitted: Correction, map: MapSettings, max_miss: F64) -> Bool {
  (sin, cos) = (fitted.turn.to_radians().sin(), fitted.turn.to_radians().cos())
  turned = vec2(leg.east * cos + leg.north * sin, leg.north * cos - leg.east * sin)
  way = legs.way(leg.from, leg.to, map)
  (way - turned * fitted.factor).length() <= max_miss * way.length()
}

// The headings' rounding alone can leave the mean of some unit vectors this long.
const canceled = 1e-5

// Returns 0 if the angles cancel.
fn mean_direction(angles: [F64]) -> F64 {
  var sum = vec2(0.0, 0.0)
  for angle in angles {
    sum += vec2(angle.to_radians().sin(), angle.to_radians().cos())
  }

  if sum.length() < canceled * F64(angles.size) { 0.0 } else { bearing(sum) }
}

// In degrees, clockwise from north.
fn bearing(way: Vec2<F64>) -> F64 { way.x.atan2(way.y).to_degrees() }

fn within_half_turn(degrees: F64) -> F64 { (degrees + 180.0).floor_mod(360.0) - 180.0 }

// Returns none if there are no values, or one is NaN.
fn median(values: [F64]) -> F64? { (try sorted.quantiles(values, [0.5]))[0] }
