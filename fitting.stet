// Chooses the compass readings that the ellipsoid is fitted to. Least squares gives each reading a
// say, so one spike would bend the fit, and so would the noise of a crowd of readings in one pose.

import vectors { Vec3 }
import extra/space { Mat3 }
import ./ellipsoid { Ellipsoid }
import ./spikes
import ./waits

// If a few of the readings are spikes, this is exactly the fit of the others.
pub fn fit(readings: [Vec3<F64>], max_scatter: F64) -> Ellipsoid? {
  of_all = fit_evenly(readings, max_scatter)
  guess = try best_guess(readings, of_all, max_scatter)
  kept = readings.filter(reading => not spikes.is_spike(guess.to_unit(reading)))
  if kept.size == readings.size or not spikes.are_few(readings.size - kept.size, readings.size) {
    return of_all
  }

  fit_evenly(kept, max_scatter)
}

// It takes a fit to tell the spikes, and one large spike ruins a fit. Nor does distance tell them,
// since after a long wait in one pose the whole tumble is a few far readings. So this tries a fit
// after each peel, and returns the one that suits the most directions.
fn best_guess(readings: [Vec3<F64>], of_all: Ellipsoid?, max_scatter: F64) -> Ellipsoid? {
  var best = of_all, most = of_all.map(fitted => cells_on(fitted, readings, max_scatter)) else 0
  var inner = copy readings

  // The last peel takes good readings too, and with them the spikes that were no further out.
  while not inner.is_empty() and spikes.are_few(readings.size - inner.size, readings.size) {
    decreases inner.size

    inner = spikes.peeled(inner)
    guess = fit_evenly(inner, max_scatter) else continue
    cells = cells_on(guess, readings, max_scatter)
    if cells > most { (best, most) = (guess, cells) }
  }

  best
}

// Returns the number of cells in which most readings are close to the ellipsoid.
fn cells_on(fitted: Ellipsoid, readings: [Vec3<F64>], max_scatter: F64) -> Int {
  var leads = [0; cell_count]
  for reading in readings {
    vote = if is_close(fitted.to_unit(reading), max_scatter) { 1 } else { -1 }
    leads[cell_of(fitted.to_unit(reading))] += vote
  }

  leads.count(lead => lead > 0)
}

// Each fit leaves out the readings that the one before it missed. Junk may pull the first fit away
// from some good readings, which a later one takes back.
fn fit_evenly(readings: [Vec3<F64>], max_scatter: F64) -> Ellipsoid? {
  // Left to the cells, a wait would fill its neighbors with the lopsided fringe of its noise.
  brief = waits.shortened(readings, max_per_cell)
  chosen = evened_out(brief, try rough_center(brief))
  var fitted = try ellipsoid.fit(chosen)
  for _ in 0..refits {
    fitted =
      try ellipsoid.fit(chosen.filter(reading => is_close(fitted.to_unit(reading), max_scatter)))
  }

  fitted
}

const refits = 4

// Noise that's within `max_scatter` seldom goes three times as far.
pub fn is_close(field: Vec3<F64>, max_scatter: F64) -> Bool {
  (field.length() - 1.0).abs() <= 3.0 * max_scatter
}

// Returns the center of the sphere that fits best. A crowd moves that far less than it moves the
// mean, or the center of an ellipsoid.
fn rough_center(readings: [Vec3<F64>]) -> Vec3<F64>? {
  middle = ellipsoid.mean(readings)
  var spread = Mat3<F64>.identity() * 0.0, skew = Vec3<F64>.zero()
  for reading in readings {
    offset = reading - middle
    spread += Mat3 { x: offset * offset.x, y: offset * offset.y, z: offset * offset.z }
    skew += offset * offset.length_squared()
  }

  middle + (try spread.inverse()).apply(skew) / 2.0
}

// This many readings average away their noise, and are too few to bend the fit.
const max_per_cell = 128

// Keeps up to `max_per_cell` readings in each cell around the center, spread over their time there.
fn evened_out(readings: [Vec3<F64>], center: Vec3<F64>) -> List<Vec3<F64>> {
  var cells = List.filled(cell_count, List<Vec3<F64>>())
  for reading in readings { cells[cell_of(reading - center)].push(reading) }
  cells.flat_map(cell => {
    kept = min(cell.size, max_per_cell)
    List.filled_by(kept, i => cell[i * cell.size / kept])
  })
}

// A grid of cubes cuts the unit sphere into cells that are about 25° wide.
const grid_size = 5
const cell_count = grid_size * grid_size * grid_size

fn cell_of(offset: Vec3<F64>) -> Size {
  direction = offset.normalize_or_zero()
  (slab_of(direction.x) * grid_size + slab_of(direction.y)) * grid_size + slab_of(direction.z)
}

fn slab_of(coordinate: F64) -> Size {
  ((coordinate + 1.0) / 2.0 * F64(grid_size)).to_int_clamped(0, grid_size - 1)
}
