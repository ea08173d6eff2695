// Explains why the compass's readings have no close fit, so that the user knows what to change.

import vectors { Vec3 }
import ./calibration { CalibrationError }
import ./closeness { most_scatter }
import ./directions
import ./ellipsoid
import ./probes
import ./spikes
import ./waits

// If the readings point every way, the fault is in their shape, and more turning wouldn't help.
pub fn reason_for_no_fit(points: [Vec3<F64>]) -> CalibrationError {
  if passes_loosest_limits(points) or surrounds_mean(tumble_in(points)) {
    :poor_fit
  } else {
    :too_few_directions
  }
}

fn passes_loosest_limits(points: [Vec3<F64>]) -> Bool {
  closeness.close_fit(points, most_scatter, F64.infinity()) is some(rough)
    and directions.are_enough(rough.fields, rough.noise, most_scatter)
}

// A recording that's only a wait is nearly always cut to less than this. One block of it is kept,
// and a ragged one at either end may not be taken for part of it.
const min_tumble_size = 3 * waits.block_size

// A wait would drag the mean to its own side, so it's cut short if there's a tumble to judge. A
// collar that only lay still keeps all of its readings, since it takes many for its noise to point
// every way.
fn tumble_in(points: [Vec3<F64>]) -> List<Vec3<F64>> {
  brief = waits.shortened(points)
  if brief.size >= min_tumble_size { brief } else { points }
}

// Without a fit, the readings' mean is the best guess at their center, and a few that are far out
// are the best guess at the spikes, which cover no direction.
fn surrounds_mean(points: [Vec3<F64>]) -> Bool {
  inner = spikes.without_far_ones(points)
  middle = ellipsoid.mean(inner)
  probes.are_all_reached(probes.directions_of(inner.map(point => point - middle)))
}
