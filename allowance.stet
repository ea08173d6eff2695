// How far the animal could have gone between two samples, going by its collar's speeds.

import parallel
import cpu/simd512
import ./maps { MapSettings }
import ./rules/route as rules
import ./track { Track }

// The limits on how far apart two fixes may be. Speeds are in meters a second.
pub data Reach {
  speed: [F32],
  creep_speed: F64,
  speed_margin: F64?,

  // In map units: what a sample covers at 1 m/s, the most that it can allow, and what's allowed for
  // the errors of two fixes.
  scale: F64,
  per_sample: F64,
  slack: F64,
}

// No two fixes are this many map units apart, so a sample needn't allow more.
const beyond_map = F64(1 << 33)

pub fn Reach.of(track: Track, map: MapSettings) -> Reach {
  scale = maps.step_scale(track, map)
  Reach {
    speed: track.speed,
    creep_speed: map.creep_speed,
    speed_margin: map.speed_margin,
    scale,
    per_sample: min(track.settings.gait.top_speed * scale, beyond_map),
    slack: 2.0 * map.fix_error * map.units_per_meter,
  }
}

// What a sample allows is counted in whole ticks, of which `per_sample` is this many. In a running
// total of floats, one huge allowance would swallow all of the small ones after it.
const top_ticks = 1 << 52

// These return the map units by which two fixes may be apart, given what lies between them.
pub fn Reach.at_top_speed(self, samples: Int) -> F64 { @per_sample * F64(samples) + @slack }

pub fn Reach.over(self, ticks: i128) -> F64 { @per_sample * (F64(ticks) / F64(top_ticks)) + @slack }

// Returns the ticks from the start of the recording to each of these samples.
pub fn Reach.odometer(self, samples: [Int]) -> List<i128> {
  proved require every i in 0..samples.size { 0 <= samples[i] <= @speed.size }
  proved require every i in 1..samples.size { samples[i - 1] <= samples[i] }
  claim result.size == samples.size
  claim every i in 0..samples.size { result[i] == rules.allowed(@speed[..samples[i]], self) }

  increases = parallel.filled_by(samples.size, i => {
    @total(@speed[(if i == 0 { 0 } else { samples[i - 1] })..samples[i]])
  })

  var readings = List<i128>(), ticks: i128 = 0
  for i, increase in increases {
    invariant readings.size == i
    invariant ticks == rules.allowed(@speed[..if i == 0 { 0 } else { samples[i - 1] }], self)
    invariant every j in 0..i { readings[j] == rules.allowed(@speed[..samples[j]], self) }

    ticks += increase
    readings.push(ticks)
  }

  readings
}

// An Int can hold the ticks of this many samples, and a vector loop can't add i128s.
const block_size = 1024

simd fn Reach.total(self, speeds: [F32]) -> i128 {
  claim result == rules.allowed(speeds, self)

  simd512.enable()
  var total: i128 = 0, at = 0
  while at < speeds.size {
    end = min(at + block_size, speeds.size)
    var ticks = 0
    for i in at..end {
      // This shows that a block's sum fits, so the loop needs no test for overflow.
      invariant 0 <= ticks <= (i - at) * top_ticks
      invariant total + ticks == rules.allowed(speeds[..i], self)

      ticks += @ticks(speeds[i])
    }

    (total, at) = (total + ticks, end)
  }

  total
}

// A sample with no speed gives a NaN here, and so allows the top speed.
inline fn Reach.ticks(self, speed: F32) -> Int {
  claim 0 <= result <= top_ticks
  claim result == rules.allowed_by(speed, self)

  margin = @speed_margin else return top_ticks
  ticks_per_speed = @scale / @per_sample * F64(top_ticks)
  ticks = ((@creep_speed + margin * F64(speed)) * ticks_per_speed).ceil()
  if ticks < F64(top_ticks) { to_int(ticks) } else { top_ticks }
}

// Adding 2^52 to a smaller whole number leaves it in the sum's low bits. AVX2 has no instruction
// for this conversion, and the library's takes longer there than all the rest of the path.
inline fn to_int(whole: F64) -> Int { Int((whole + F64(1 << 52)).bits() & ((1 << 52) - 1)) }
