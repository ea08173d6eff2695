// Groups the moving samples into windows, and finds those in which the collar is askew. Nearly all
// are upright, so a quick survey rules those out, and only the rest need any trigonometry.

import masks
import parallel
import cpu/simd512
import ./angles
import ./rules/upright

pub data Samples { roll: [F32], speed: [F32] } where speed.size == roll.size

// The moving samples in from..to. Summing sines and cosines makes 179° and -179° average to 180°.
pub data Stretch { from: Size, to: Size, moving: Int, sines: F64, cosines: F64 }

pub fn Stretch.through(self, later: Stretch) -> Stretch {
  Stretch {
    from: @from,
    to: later.to,
    moving: @moving + later.moving,
    sines: @sines + later.sines,
    cosines: @cosines + later.cosines,
  }
}

// Windows are numbered from 0, whether they're askew or not.
pub data Window { number: Int, sums: Stretch }

// Returns, in order and in runs, the windows whose mean cosine of roll is under `min_cosine`.
// That's low both for a collar that's askew and for one that's spinning freely. Each window but the
// last has the fewest moving samples that's at least `min_size`.
pub fn find_askew(samples: Samples, min_size: F64, min_cosine: F64) -> List<List<Window>> {
  claim if upright.moves_upright(samples.roll, samples.speed, upright_limit(min_cosine)) {
    result.is_empty()
  }

  (count, limit) = (samples.roll.size.ceil_div(block_size), upright_limit(min_cosine))
  is_shared = count >= min_shared_blocks
  blocks = if is_shared {
    parallel.filled_by(count, number => survey(samples.block(number), limit))
  } else {
    List.filled_by(count, number => survey(samples.block(number), limit))
  }

  var moving_before: List<Int> = [0]
  for number, block in blocks { moving_before.push(moving_before[number] + block.moving) }

  // A window that's longer than all of the movement is the same as one that just holds it.
  fitted = min(min_size, F64(moving_before[count])).ceil().to_int() else panic("a NaN window")
  search = Search { samples, moving_before, size: max(1, fitted), min_cosine }
  runs = search.suspects(blocks)
  if is_shared {
    parallel.map(runs, run => search.judge(run))
  } else {
    runs.map(run => search.judge(run))
  }
}

const block_size = 1024

// Fewer blocks than this are done sooner on one core than they can be shared out.
const min_shared_blocks = 32

fn Samples.block(self, number: Size) -> Samples {
  (from, to) = (number * block_size, min((number + 1) * block_size, @roll.size))
  Samples { roll: @roll[from..to], speed: @speed[from..to] }
}

inline fn is_moving(roll: F32, speed: F32) -> Bool { (speed > 0.0) & (not roll.is_nan()) }

// Returns a roll up to which every sample's cosine is over `min_cosine`. The margin is far more
// than the errors of `angles.sin_cos` and of a window's sum.
fn upright_limit(min_cosine: F64) -> F32 {
  cosine = min_cosine + 0.0001
  if cosine < 1.0 { F32(cosine.acos().to_degrees()) } else { -1.0 }
}

// How many of a block's samples are moving, and whether any of those rolls beyond the limit.
data Block { moving: u16, is_suspect: Bool }

simd fn survey(block: Samples, limit: F32) -> Block {
  require block.roll.size <= block_size
  claim if upright.moves_upright(block.roll, block.speed, limit) { not result.is_suspect }

  simd512.enable()

  // The time goes in reading memory, so a rest's rolls are left unread.
  var stirs: u32 = 0
  for speed in block.speed { stirs |= u32(speed > 0.0) }
  if stirs == 0 { return Block { moving: 0, is_suspect: false } }

  var moving: i32 = 0, leans: u32 = 0
  for i, roll in block.roll {
    moving += i32(is_moving(roll, block.speed[i]))
    leans |= u32((block.speed[i] > 0.0) & (roll.abs() > limit))
  }

  Block { moving: u16(moving), is_suspect: leans != 0 }
}

// `moving_before` has the number of moving samples before each block, and then their total. A
// window has `size` of them.
data Search { samples: Samples, moving_before: [Int], size: Int, min_cosine: F64 }

// The windows from..to, which one core judges.
data Run { from: Int, to: Int }

// A run ends once it has this many moving samples, so that a long slip is shared among the cores.
const run_size = 16 * block_size

// Returns the windows that have a sample in some suspect block, each in just one run.
fn Search.suspects(self, blocks: [Block]) -> List<Run> {
  claim if blocks.all(block => not block.is_suspect) { result.is_empty() }

  var runs = List<Run>()
  for number, block in blocks {
    if not block.is_suspect { continue }
    from = max(@moving_before[number] / @size, runs.last()?.to else 0)
    to = @moving_before[number + 1].ceil_div(@size)
    if edit runs.last() is some(last)
        and last.to == from
        and (from - last.from) * @size < run_size {
      last.to = to
    } else if from < to {
      runs.push(Run { from, to })
    }
  }

  runs
}

const row_size = 64

// Returns the run's windows that are askew. Each one's sums are added in order of time.
simd fn Search.judge(self, run: Run) -> List<Window> {
  simd512.enable()
  first_block = @moving_before.partition_point(before => before <= run.from * @size) - 1
  var to_skip = run.from * @size - @moving_before[first_block]
  var found = List<Window>(), number = run.from
  var from: Size = 0, to: Size = 0, moving = 0, sines = 0.0, cosines = 0.0
  var sin = [F32(0); row_size], cos = [F32(0); row_size]
  for block in first_block..@moving_before.size - 1 {
    if @moving_before[block + 1] == @moving_before[block] { continue }
    for at in block * block_size..min((block + 1) * block_size, @samples.roll.size) by row_size {
      end = min(at + row_size, @samples.roll.size)
      (roll, speed) = (@samples.roll[at..end], @samples.speed[at..end])
      var left = moving_mask(roll, speed)
      for i, degrees in roll { (sin[i], cos[i]) = angles.sin_cos(degrees) }
      while left != 0 {
        i = masks.first_set_bit(left)
        left = masks.clear_first_set_bit(left)
        if to_skip > 0 {
          to_skip -= 1
          continue
        }

        if moving == 0 { from = at + i }
        to = at + i + 1
        (moving, sines, cosines) = (moving + 1, sines + F64(sin[i]), cosines + F64(cos[i]))
        if moving < @size { continue }
        @keep_if_askew(edit found, number, Stretch { from, to, moving, sines, cosines })
        (number, moving, sines, cosines) = (number + 1, 0, 0.0, 0.0)
        if number == run.to { return found }
      }
    }
  }

  @keep_if_askew(edit found, number, Stretch { from, to, moving, sines, cosines })
  found
}

inline fn moving_mask(roll: [F32], speed: [F32]) -> u64 {
  require speed.size == roll.size, roll.size <= row_size

  if roll.size == row_size { return masks.bitmask_x64(i => is_moving(roll[i], speed[i])) }
  masks.bitmask_x64(i => i < roll.size and is_moving(roll[i], speed[i]))
}

inline fn Search.keep_if_askew(self, edit found: List<Window>, number: Int, sums: Stretch) {
  if sums.cosines < @min_cosine * F64(sums.moving) { found.push(Window { number, sums }) }
}
