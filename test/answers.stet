// Prints a digest of the package's answers for inputs that are shared among the cores in various
// ways. test/same_on_any_cores.sh compares what it prints on each number of them.

import collar { Fix, MapSettings, SlipSettings, Track }
import ../demo/deer

fn main() {
  var track = measure()
  last = track.size() - 1
  print_columns(track)
  for spacing in [7, 9000, 1_000_003] {
    fixes = List.filled_by(last / spacing + 1, n => fix_on_line(n * spacing, i32(n % 40)))
    for units_per_meter in [1.0, 1000.0] {
      print_path(track, fixes, MapSettings { units_per_meter })
    }

    print_legs(track, fixes)
  }

  // The collar's speeds rule out some of these.
  print_path(
    track,
    List.filled_by(last / 9000, n => fix_on_line(n * 9000, i32(n * n % 7 * 500))),
    MapSettings {},
  )

  // One leg crosses nearly all of the map, where its sums round the most.
  carried = MapSettings { units_per_meter: 1000.0, speed_margin: none }
  print_path(track, [fix_on_line(0, -2_000_000_000), fix_on_line(last, 2_000_000_000)], carried)

  // Only the first core's share leaves the map, and then only the last one's.
  edge = i32.max_value()
  print_path(track, [fix_on_line(last / 2, edge), fix_on_line(last, 0)], carried)
  print_path(track, [fix_on_line(0, 0), fix_on_line(last / 2, edge)], carried)

  for max_roll in [1.0, 5.6, 30.0] {
    for window_seconds in [0.1, 5.0, 2000.0] {
      print_slips(track, SlipSettings { max_roll, window_seconds, min_seconds: 0.0 })
    }
  }

  print_slips(track, SlipSettings { neck_pitch: 40.0 })

  track.correct(collar.Correction { factor: 1.7, turn: -140.0 })
  track.add(deer.outing().readings())
  print_columns(track)
}

// Forty of the demo's outings, each cut into two batches at a different place.
fn measure() -> Track {
  outing = deer.outing()
  var track = deer.empty_track()
  for lap in 0..40 {
    cut = 1024 * lap + lap % 3
    track.add(outing.readings().between(0, cut))
    track.add(outing.readings().between(cut, outing.truth.size))
  }

  track
}

// The fixes all lie along one slanted line.
fn fix_on_line(sample: Int, east: i32) -> Fix { Fix { sample, east, north: east / 3 } }

fn print_columns(track: Track) {
  for column in [track.pitch[..], track.roll[..], track.heading[..], track.speed[..]] {
    Console.print("column: {digest(column.map(value => value.bits()))}")
  }
}

fn print_legs(track: Track, fixes: [Fix]) {
  legs = collar.report_legs(track, fixes).legs
  text = "{legs}"
  Console.print("{legs.size} legs: {digest(text.bytes.map(byte => u32(byte)))}")
}

fn print_path(track: Track, fixes: [Fix], map: MapSettings) {
  path = collar.sketch_path(track, fixes, map) catch e {
    Console.print("no path: {e}")
    return
  }

  positions = (path.east + path.north).map(position => u32.wrap(position))
  Console.print("path through {path.accepted.size} fixes: {digest(positions)}")
}

fn print_slips(track: Track, settings: SlipSettings) {
  slips = collar.find_slips(track, settings)
  text = "{slips.map(slip => (slip.from, slip.to, slip.roll.bits()))}"
  Console.print("{slips.size} slips: {digest(text.bytes.map(byte => u32(byte)))}")
}

// FNV-1a, a word at a time.
fn digest(words: [u32]) -> Text {
  var hash: u64 = 0xcbf2_9ce4_8422_2325
  for word in words { hash = (hash ^ u64(word)) *% 0x100_0000_01b3 }
  hash.hex(16)
}
