import random
import ./world { is_near_angle, turn }

test "the neck's angles are within 0.01° of a plain version's" (seed: u64) {
  var rng = random.new(seed)
  rise = each(0.0, 90.0, -90.0, 180.0 * rng.float() - 90.0)
  for _ in 0..100 {
    (pitch, roll) = (180.0 * rng.float() - 90.0, 360.0 * rng.float() - 180.0)

    // This is which way is up, as the animal sees it and then as its neck does.
    (across, forward) = turn(1.0, 0.0, pitch)
    (up, left) = turn(across, 0.0, roll)
    (neck_up, along) = turn(up, forward, rise)
    (neck_pitch, neck_roll) = Neck.new(rise).tilt(F32(pitch), F32(roll))
    expect is_near_angle(neck_pitch, along.atan2(left.hypot(neck_up)).to_degrees())
    expect neck_pitch.abs() > 89.0 or is_near_angle(neck_roll, left.atan2(neck_up).to_degrees())
  }
}

test "there's no roll about a vertical neck, or where the animal has none" {
  neck = Neck.new(60.0)
  expect neck.tilt(each(29.5, 30.0, 30.5), 0.0).1.is_nan()
  expect neck.tilt(each(90.0, -90.0, F32.nan()), F32.nan()).1.is_nan()
}
