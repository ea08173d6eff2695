// Tells bouts of movement from the twitches of an animal at rest.

import masks

// The moving samples are kept as bits, with this many in a row. A row's first sample is its lowest.
pub const row_size = 64

// A bout goes on until a pause of over `max_pause` samples. If it has fewer than `min_size` moving
// ones, it's only a twitch.
pub data BoutLimits { max_pause: F64, min_size: F64 }

// Clears the bits of every twitch.
pub fn drop_twitches(edit moving: [u64], limits: BoutLimits) {
  // The latest bout is in the samples from..to, and `size` of them are moving.
  var from = 0, to = 0, size = 0
  for row in 0..moving.size {
    var left = moving[row]
    while left != 0 {
      (first, length) = take_first_run(edit left)
      start = row * row_size + first
      if F64(start - to) > limits.max_pause {
        if F64(size) < limits.min_size { clear(edit moving, from, to) }
        (from, size) = (start, 0)
      }

      (to, size) = (start + length, size + length)
    }
  }

  if F64(size) < limits.min_size { clear(edit moving, from, to) }
}

// Clears the lowest run of set bits, and returns its position and its length.
fn take_first_run(edit bits: u64) -> (Int, Int) {
  require bits != 0

  first = masks.first_set_bit(bits)

  // Adding a run's lowest bit carries through all of it.
  run = bits & ~(bits +% (1 << first))
  bits ^= run
  (first, run.count_ones())
}

fn clear(edit moving: [u64], from: Int, to: Int) {
  for sample in from..to { moving[sample / row_size] &= ~(1 << (sample % row_size)) }
}
