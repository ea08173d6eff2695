import random { Rng }
import vectors { vec3 }
import ./demo/sensors { noise }

const pose = vec3(0.6, 0.0, -0.8)

fn tumble(edit rng: Rng) -> List<Vec3<F64>> {
  List.filled_by(10 * block_size, _ => noise(edit rng).normalize_or_zero())
}

test "a wait is cut short, but its junk and the tumble are kept" {
  var rng = random.new(1)
  (before, after, level) = (tumble(edit rng), tumble(edit rng), each(0.0, 0.001, 0.03))
  var wait = List.filled_by(100 * block_size, _ => pose + noise(edit rng) * level)
  wait[1000] = -pose
  expect shortened(before + wait + after, 50) == before + wait[..50] + [-pose] + after
}

test "a wait that flips between two whole counts is one wait" {
  var rng = random.new(1)
  (before, step) = (tumble(edit rng), vec3(0.0, 0.0, 0.05))
  wait = List.filled_by(100 * block_size, _ => if rng.chance(0.5) { pose } else { pose + step })
  expect shortened(before + wait) == before + wait[..block_size]
}

test "a settled wait has one direction, and each field keeps its strength" {
  var rng = random.new(1)
  before = tumble(edit rng)
  var wait = List.filled_by(100 * block_size, _ => pose + noise(edit rng) * 0.03)
  wait[1000] = pose * 4.0
  fields = settled(before + wait)
  expect fields[..before.size] == before
  direction = fields[before.size].normalize_or_zero()
  expect (direction - pose).length() < 0.02
  for i, field in wait {
    expect (fields[before.size + i] - direction * field.length()).length() < 1e-12
  }
}

test "neither a slow turn nor a tumble beside a huge spike is a wait" {
  var rng = random.new(1)
  turn = List.filled_by(3000, i => vec3((F64(i) / 500.0).cos(), (F64(i) / 500.0).sin(), 0.0))
  readings = each(turn, tumble(edit rng) + [pose * 1e6], List<Vec3<F64>>())
  expect shortened(readings) == readings and settled(readings) == readings
}
