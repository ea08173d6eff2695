import vectors { vec3 }
import ./columns { Columns }
import ./world { Truth, track_of }

test "a refusal has a message that says what to do" {
  ring = Columns.of(List.filled_by(50, i => vec3(F64(i).cos(), F64(i).sin(), 0.0)))
  var messages = List<Text>()
  _ = calibrate(ring.axes()) catch e { messages.push("{e}") }
  _ = sketch_path(track_of([]), []) catch e { messages.push("{e}") }
  (walk, origin) = (track_of(List.filled(201, Truth {})), Fix { sample: 0, east: 0, north: 0 })
  _ = learn_correction(walk, []) catch e { messages.push("{e}") }
  _ = learn_correction(walk, [origin]) catch e { messages.push("{e}") }
  messages.push("{LearningError.legs_disagree}")
  expect messages == [
    "the readings cover too few directions, so turn the collar every way",
    "no fix falls within the recording",
    "no fix falls within the recording",
    "too few legs are usable, and report_legs shows why",
    "the legs disagree, so no one correction suits the track",
  ]
}

test "a slipped collar is flagged, and still gives the right path" {
  slipped = track_of(List.filled(101, Truth { heading: 90.0, roll: 120.0 }))
  expect find_slips(slipped) is [Slip { from: 0, to: 101, .. }]
  sketched = sketch_path(slipped, [Fix { sample: 0, east: 0, north: 0 }])
  expect sketched.east[100] == 100 and sketched.north[100] == 0
}
