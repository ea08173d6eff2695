import random
import ./tumbles { anywhere }

test "every direction is within 4° of a probe" (seed: u32) {
  var rng = random.new(seed)
  near = 4.0.to_radians().cos()
  for direction in anywhere(edit rng, 50) + [vec3(0.0, 0.0, 1.0), vec3(0.0, 0.0, -1.0)] {
    expect targets.any(target => target.dot(direction) >= near)
  }
}
