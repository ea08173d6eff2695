# collar
A Stet package that turns an animal collar's motion and compass readings into posture and heading, and sketches its path between occasional position fixes.

    stet add DIR wildlife/collar    # in your project, where DIR is this folder
    stet run demo/main.stet         # here: follows a simulated deer for two hours

```stet
import wildlife/collar { Axes, Fix, Mounting, Readings, Settings, Site, Track }

// `tumble` is the compass's readings while the collar was turned every way.
fn report(tumble: Axes, readings: Readings, fixes: [Fix]) {
  var track = Track.new(Settings {
    samples_per_second: 10.0,
    calibration: collar.calibrate(tumble),
    mounting: Mounting { pitch: -15.0 },
    site: Site { declination: 3.5, dip: 65.0 },
  })

  track.add(readings)  // All at once, or a batch at a time.
  path = collar.sketch_path(track, fixes)
  for sample in 0..track.size() by 600 {
    heading = track.at(sample).heading.map(degrees => degrees.to_fixed(0)) else "unknown"
    Console.print("{path.east[sample]}, {path.north[sample]}, heading {heading}")
  }

  for rejection in path.rejected {
    Console.print("the fix at sample {rejection.fix.sample} was rejected: {rejection.reason}")
  }

  for slip in collar.find_slips(track) {
    Console.print("slipped by {slip.roll.round()}° in samples {slip.from} to {slip.to}")
  }
}
```

## What goes in
- **`Axes { x, y, z }`** borrows three columns of F32s. All sensors share the collar's right-handed axes: x forward, y left and z up, if it's mounted straight.
- **`Readings { gravity, movement, field }`** has evenly spaced samples. Gravity and movement are in g, and a level collar's gravity is (0, 0, 1). The field is in any unit.
- **`Mounting`** is the yaw, pitch and roll that the collar would show on a level animal that faces north. `Mounting.from_level(gravity)` finds the last two from a reading.
- **`Fix { sample, east, north }`** is a position on a flat map, in whole units that fit an i32. They're meters unless `MapSettings` says otherwise.
- **`Gait`** turns the movement's strength into speed. Its defaults are only a start, so fit them to your species.

A setting outside its range, or columns of unequal sizes, will panic. Test a number from a file first, as in `collar.Positive.of(rate)`.

## What comes out
| Call | Result |
|-|-|
| `calibrate(field)` | Corrections for hard and soft iron. It fails with `:too_few_directions`, `:poor_fit` or `:not_finite`. |
| `track.at(sample)` | Pitch (nose up), roll (right side down) and heading (clockwise from the map's north) in degrees, and speed in m/s. Each is none if the sample can't supply it. `track.heading` and the other columns have NaN there. |
| `sketch_path(track, fixes)` | A position for each sample, the accepted fixes, and the rejected ones with a reason. It fails with `:no_fix` or `:off_map`. |
| `find_slips(track)` | The stretches in which the animal moved with its collar turned around its neck. |

NOTES.md has the exact rules.

## What's proved
- The path has a position for every sample, and passes exactly through every accepted fix.
- Every accepted fix is one that you gave, and every fix that you gave is listed as accepted or rejected.
- A sample has no heading if its calibrated field has the wrong strength or dip. Correcting the field and gravity readings, and turning your settings into those limits, are only tested.
- A calibration is only returned if each of 2,000 directions around the sphere has readings within 38° of it, and most of those are on the sphere. That's checked on every call, and the proof shows that the check can't be skipped.

## What's only tested
- Angles are within 0.01° of a plain F64 version (plain.tests), and match a simulated animal's. Within rounding of a limit, the two may disagree on whether there's an angle.
- The path doesn't jump to reach a fix, isn't steered by an implausible field, and matches a plain version.
- The accepted fixes are the best choice, compared with trying every choice.
- Good readings are calibrated accurately, and one or two circles of them are refused.
- Speeds, and finding slips.
- The fast loops give exactly the angles, positions and slips that going a sample at a time does, however the work is divided.

All of the test data is simulated. Indexes and sums that aren't proved are checked at run time.

## Speed
    stet build test/study.stet -o tmp/study && tmp/study

That takes six collars through the package, each with 30 days at 25 Hz (65 million samples) that are added an hour at a time. On four cores with AVX-512 they take about 1.4 s in all: posture is 2.4 ns a sample, the path 0.9 and slips 0.2. Much of that is the system supplying fresh memory, so it varies from run to run. On one core it's about 4 s, and AVX2 is nearly as fast as AVX-512. test/long_recording.stet runs a year at 10 Hz in 1.5 to 4 s.

`add`, `sketch_path` and `find_slips` share large inputs among the cores, and give the same answers on any number of them. `STET_CORES` sets a limit. A batch of under 8,192 samples stays on one core, and so does each stretch between two fixes.

A track keeps 16 bytes a sample and a path 8, and readings can be dropped once they're added.

Screening 100,000 fixes takes about 0.1 s. If nearly all of them contradict each other, the time is quadratic, and 100,000 take 12 s.
