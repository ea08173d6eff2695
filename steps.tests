fn walked(steps: Steps, start: Vec2<F64>, drift: Drift = no_drift) -> List<(i32, i32)> {
  var east = List.filled(steps.heading.size, i32(0)), north = List.filled(east.size, i32(0))
  walk(steps, start, drift, edit east, edit north)
  List.filled_by(east.size, i => (east[i], north[i]))
}

test "steps follow the compass, and one with no heading or speed goes nowhere" {
  nan = F32.nan()
  heading: List<F32> = [0.0, 90.0, nan, 180.0, 180.0, 270.0]
  speed: List<F32> = [1.0, 2.0, 3.0, nan, 4.0, 5.0]
  steps = Steps { heading, speed, scale: 10.0 }
  expect walked(steps, vec2(5.0, 0.0)) == [(5, 0), (5, 10), (25, 10), (25, 10), (25, 10), (25, -30)]
  travel = total(steps)
  expect (travel.offset - vec2(-30.0, -30.0)).length() < 1e-4 and travel.distance == 150.0
}

test "drift is added for the distance, even with no heading, and for each step" {
  heading = [F32.nan(); 3]
  speed: List<F32> = [0.0, 8.0, 0.0]
  drift = Drift { per_distance: vec2(0.5, 0.0), per_step: vec2(0.0, -1.0) }
  expect walked(Steps { heading, speed, scale: 1.0 }, vec2(0.0, 0.0), drift)
    == [(0, 0), (0, -1), (4, -2)]
}

test "tiny steps add up, across blocks and far from the origin" {
  count = each(0, 1, 255, 256, 257, 5000)
  (heading, speed) = (List.filled(count, F32(90.0)), List.filled(count, F32(1.0)))
  steps = Steps { heading, speed, scale: 1.0 / 7.0 }
  expect total(steps).offset.x.is_near(F64(count) / 7.0, 0.001)
  for i, (east, north) in walked(steps, vec2(2e9, -2e9)) {
    expect east == 2_000_000_000 + (i + 3) / 7 and north == -2_000_000_000
  }
}

test "a walk may reach the edge of the map, but not cross it" {
  (top, bottom) = (F64(i32.max_value()), F64(i32.min_value()))
  (heading, start) = each(
    (F32(0.0), vec2(0.0, top - 1.0)),
    (F32(90.0), vec2(top - 1.0, 0.0)),
    (F32(180.0), vec2(0.0, bottom + 1.0)),
    (F32(270.0), vec2(bottom + 1.0, 0.0)),
  )

  (headings, speed) = ([heading; 3], [F32(1.0); 3])
  steps = Steps { heading: headings, speed, scale: 1.0 }
  expect walked(steps.between(0, 2), start) succeeds
  expect walked(steps, start) fails OffMap {}
  expect walked(Steps { ..steps, scale: F64.infinity() }, vec2(0.0, 0.0)) fails OffMap {}
}
