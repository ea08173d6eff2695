// Groups the moving samples into windows, and finds those in which the collar is askew. Nearly all
// are upright, so a quick survey rules those out, and only the rest need any trigonometry.

import masks
import parallel
import cpu/simd512
import ./angles
import ./bouts { BoutLimits, row_size }
import ./neck { Neck }
import ./rules/upright

// The track's own columns, the neck that their rolls are judged about, and how steep it may be.
pub data Samples { pitch: [F32], roll: [F32], speed: [F32], neck: Neck, max_pitch: F32 }
  where pitch.size == roll.size and speed.size == roll.size

pub spec fn Samples.move_upright(self, limit: F32) -> Bool {
  every i in 0..@roll.size {
    not upright.leans(@neck.tilt(@pitch[i], @roll[i]), @speed[i], @max_pitch, limit)
  }
}

// The `count` moving samples in from..to. Summing their rolls' sines and cosines makes 179° and
// -179° average to 180°.
pub data Stretch { from: Size, to: Size, count: Int, sines: F64, cosines: F64 }

const no_samples = Stretch { from: 0, to: 0, count: 0, sines: 0.0, cosines: 0.0 }

pub fn Stretch.through(self, later: Stretch) -> Stretch {
  Stretch {
    from: @from,
    to: later.to,
    count: @count + later.count,
    sines: @sines + later.sines,
    cosines: @cosines + later.cosines,
  }
}

// Windows are numbered from 0, whether they're askew or not.
pub data Window { number: Int, sums: Stretch }

// Returns, in order and in runs, the windows whose mean cosine of roll is under `min_cosine`.
// That's low both for a collar that's askew and for one that's spinning freely. Each window but the
// last has the fewest moving samples that's at least `min_size`. Twitches are left out.
pub fn find_askew(
  samples: Samples,
  bout: BoutLimits,
  min_size: F64,
  min_cosine: F64,
) -> List<List<Window>> {
  claim if samples.move_upright(upright_limit(min_cosine)) { result.is_empty() }

  (blocks, limit) = (samples.roll.size.ceil_div(block_size), upright_limit(min_cosine))
  is_shared = blocks >= min_shared_blocks
  var moving = List.filled(blocks * block_rows, u64(0)), is_suspect = List.filled(blocks, false)
  if is_shared {
    parallel.each_index(blocks, number => {
      is_suspect[number] =
        survey(samples.block(number), limit, edit moving.chunk(number, block_rows))
    })
  } else {
    for number in 0..blocks {
      is_suspect[number] =
        survey(samples.block(number), limit, edit moving.chunk(number, block_rows))
    }
  }

  bouts.drop_twitches(edit moving, bout)
  var count_before: List<Int> = [0]
  for number in 0..blocks {
    in_block = moving.chunk(number, block_rows).sum(row => row.count_ones())
    count_before.push(count_before[number] + in_block)
  }

  // A window that's longer than all of the movement is the same as one that just holds it.
  fitted = min(min_size, F64(count_before[blocks])).ceil().to_int() else panic("a NaN window")
  search = Search { samples, moving, count_before, size: max(1, fitted), min_cosine }
  runs = search.suspects(is_suspect)
  if is_shared {
    parallel.map(runs, run => search.judge(run))
  } else {
    runs.map(run => search.judge(run))
  }
}

const block_rows = 16
const block_size = block_rows * row_size

// Fewer blocks than this are done sooner on one core than they can be shared out.
const min_shared_blocks = 32

fn Samples.block(self, number: Size) -> Samples {
  @between(number * block_size, min((number + 1) * block_size, @roll.size))
}

inline fn Samples.between(self, from: Size, to: Size) -> Samples {
  Samples { ..self, pitch: @pitch[from..to], roll: @roll[from..to], speed: @speed[from..to] }
}

inline fn Samples.tilt(self, i: Size) -> (F32, F32) {
  require i < @roll.size

  @neck.tilt(@pitch[i], @roll[i])
}

inline fn is_moving(roll: F32, speed: F32) -> Bool { (speed > 0.0) & (not roll.is_nan()) }

// Returns a roll up to which every sample's cosine is over `min_cosine`. The margin is far more
// than the errors of `angles.sin_cos` and of a window's sum.
fn upright_limit(min_cosine: F64) -> F32 {
  cosine = min_cosine + 0.0001
  if cosine < 1.0 { F32(cosine.acos().to_degrees()) } else { -1.0 }
}

// Sets the bits of a block's moving samples, and returns whether it's suspect, which is when any of
// those rolls beyond the limit.
simd fn survey(block: Samples, limit: F32, edit moving: [u64]) -> Bool {
  require block.roll.size <= block_size, moving.size == block_rows
  claim if block.move_upright(limit) { not result }

  simd512.enable()

  // The time goes in reading memory, so a rest's rolls are left unread.
  var stirs: u32 = 0
  for speed in block.speed { stirs |= u32(speed > 0.0) }
  if stirs == 0 { return false }

  var leans: u32 = 0, rolls = [F32(0); block_size]
  for i in 0..block.roll.size {
    // A steep sample loses its roll, and so counts as rest.
    (pitch, roll) = block.tilt(i)
    rolls[i] = if pitch.abs() <= block.max_pitch { roll } else { F32.nan() }
    leans |= u32((block.speed[i] > 0.0) & (rolls[i].abs() > limit))
  }

  for at in 0..block.roll.size by row_size {
    end = min(at + row_size, block.roll.size)
    moving[at / row_size] = moving_mask(rolls[at..end], block.speed[at..end])
  }

  leans != 0
}

inline fn moving_mask(roll: [F32], speed: [F32]) -> u64 {
  require speed.size == roll.size, roll.size <= row_size

  if roll.size == row_size { return masks.bitmask_x64(i => is_moving(roll[i], speed[i])) }
  masks.bitmask_x64(i => i < roll.size and is_moving(roll[i], speed[i]))
}

// `moving` has a bit for each sample. `count_before` has the number that are set before each block,
// and then their total. A window has `size` of them.
data Search { samples: Samples, moving: [u64], count_before: [Int], size: Int, min_cosine: F64 }

// The windows from..to, which one core judges.
data Run { from: Int, to: Int }

// A run ends once it has this many moving samples, so that a long slip is shared among the cores.
const run_size = 16 * block_size

// Returns the windows that have a sample in some suspect block, each in just one run.
fn Search.suspects(self, is_suspect: [Bool]) -> List<Run> {
  claim if not is_suspect.has(true) { result.is_empty() }

  var runs = List<Run>()
  for number in 0..is_suspect.size {
    if not is_suspect[number] { continue }
    from = max(@count_before[number] / @size, runs.last()?.to else 0)
    to = @count_before[number + 1].ceil_div(@size)
    if edit runs.last() is some(last)
        and last.to == from
        and (from - last.from) * @size < run_size {
      last.to = to
    } else if from < to {
      runs.push(Run { from, to })
    }
  }

  runs
}

// Returns the run's windows that are askew. Each one's sums are added in order of time.
simd fn Search.judge(self, run: Run) -> List<Window> {
  simd512.enable()
  var found = List<Window>(), window = Window { number: run.from, sums: no_samples }
  @each_row(@start_of(run.from), @start_of(run.to), (edit row) => {
    while window.sums.fill(edit row, @size) {
      if @is_askew(window.sums) { found.push(window) }
      window = Window { number: window.number + 1, sums: no_samples }
    }
  })

  // The recording's last window may not have filled.
  if @is_askew(window.sums) { found.push(window) }
  found
}

// An empty stretch is never askew.
inline fn Search.is_askew(self, sums: Stretch) -> Bool {
  sums.cosines < @min_cosine * F64(sums.count)
}

// Returns the first sample of a window, or the end of the recording if there's no such window.
fn Search.start_of(self, window: Int) -> Size {
  block = @count_before.partition_point(before => before <= window * @size) - 1
  var to_skip = window * @size - @count_before[block]
  for row in block * block_rows..@moving.size {
    var bits = @moving[row]
    if to_skip < bits.count_ones() {
      for _ in 0..to_skip { bits = masks.clear_first_set_bit(bits) }
      return row * row_size + masks.first_set_bit(bits)
    }

    to_skip -= bits.count_ones()
  }

  @samples.roll.size
}

// A row of samples that begins at `start`, with the sine and the cosine of each one's roll. `left`
// has a bit for each moving sample that isn't in a window yet.
data Row {
  start: Size = 0,
  left: u64 = 0,
  sin: [F32; row_size] = [0.0; row_size],
  cos: [F32; row_size] = [0.0; row_size],
}

// Visits each row that has moving samples in from..to, with the bits of just those.
inline fn Search.each_row(self, from: Size, to: Size, visit: fn(edit Row)) {
  var row = Row {}
  for block in from / block_size..to.ceil_div(block_size) {
    if @count_before[block + 1] == @count_before[block] { continue }
    for at in block * block_size..min((block + 1) * block_size, to) by row_size {
      (row.start, row.left) = (at, @moving[at / row_size])
      if at < from { row.left &= ~lowest_bits(from - at) }
      if to - at < row_size { row.left &= lowest_bits(to - at) }
      if row.left == 0 { continue }
      samples = @samples.between(at, min(at + row_size, @samples.roll.size))
      for i in 0..samples.roll.size { (row.sin[i], row.cos[i]) = angles.sin_cos(samples.tilt(i).1) }
      visit(edit row)
    }
  }
}

// Takes the row's samples until the stretch has `size` of them, and returns whether it has.
inline fn Stretch.fill(edit self, edit row: Row, size: Int) -> Bool {
  if row.left == 0 { return false }
  if @count == 0 { @from = row.start + masks.first_set_bit(row.left) }
  while row.left != 0 {
    i = masks.first_set_bit(row.left)
    row.left = masks.clear_first_set_bit(row.left)
    (@to, @count) = (row.start + i + 1, @count + 1)
    (@sines, @cosines) = (@sines + F64(row.sin[i]), @cosines + F64(row.cos[i]))
    if @count == size { return true }
  }

  false
}

inline fn lowest_bits(count: Int) -> u64 {
  if count < row_size { (1 << count) - 1 } else { u64.max_value() }
}
