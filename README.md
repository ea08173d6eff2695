# collar
A Stet package that turns an animal collar's motion and compass readings into posture and heading, and sketches its path between occasional position fixes.

    stet add DIR wildlife/collar    # in your project, where DIR is this folder
    stet run demo/main.stet         # here: follows a simulated deer for two hours

```stet
import wildlife/collar { Axes, Fix, Mounting, Readings, Settings, Site, Track }

// `tumble` is the compass's readings while the collar was turned every way.
fn report(tumble: Axes, readings: Readings, fixes: [Fix]) {
  var track = Track.new(Settings {
    samples_per_second: 10.0,
    calibration: collar.calibrate(tumble),
    mounting: Mounting { pitch: -15.0 },
    site: Site { declination: 3.5, dip: 65.0 },
  })

  track.add(readings)  // All at once, or a batch at a time.
  path = collar.sketch_path(track, fixes)
  for sample in 0..track.size() by 600 {
    heading = track.at(sample).heading.map(degrees => degrees.to_fixed(0)) else "unknown"
    Console.print("{path.east[sample]}, {path.north[sample]}, heading {heading}")
  }

  for rejection in path.rejected {
    Console.print("the fix at sample {rejection.fix.sample} was rejected: {rejection.reason}")
  }

  for slip in collar.find_slips(track) {
    Console.print("slipped by {slip.roll.round()}° in samples {slip.from} to {slip.to}")
  }
}
```

## Thinning a path for a map
A path has a position for every sample, which is too many to draw or send. `thin_path` keeps a few of them, including every accepted fix, and leaves the full path as it is.

```stet
import wildlife/collar { Path }

fn print_for_map(path: Path) {
  Console.print("sample,east,north")
  for point in collar.thin_path(path, tolerance: 5.0) {
    Console.print("{point.sample},{point.east},{point.north}")
  }
}
```

Take the animal to go straight from each point to the next, at a steady speed. At every sample it's then within `tolerance` of the full path, so rests still show. The tolerance is in map units, and is any finite number from 0 up (`collar.NotNegative`).

## Learning the speed and the heading's error
If you can only guess the gait and the collar's yaw, your fixes can show both. A *leg* runs from one accepted fix to the next, and the usable legs give a factor for speeds and a turn for headings. The readings aren't needed again.

```stet
import wildlife/collar { Fix, Path, Track }

fn corrected_path(edit track: Track, fixes: [Fix]) -> Path {
  for leg in collar.report_legs(track, fixes).legs {
    Console.print("from sample {leg.from.sample}: {leg.verdict}, missed by {leg.miss.round()} m")
  }

  // This fails if too few legs are usable, or if they disagree.
  learned = collar.learn_correction(track, fixes)
  (factor, turn) = (learned.correction.factor, learned.correction.turn)
  Console.print("speeds × {factor.to_fixed(2)}, headings turned by {turn.round()}°")
  Console.print("{learned.agreeing} of {learned.usable} usable legs agree")

  track.correct(learned.correction)  // Or your own: collar.Correction { factor: 2.0, turn: -40.0 }
  collar.sketch_path(track, fixes)
}
```

`report_legs` and `learn_correction` take your `MapSettings`, `SlipSettings` and `LegSettings` after the fixes. Corrections add up, so apply each one once. What you learn from a corrected track is what's still left to correct.

## What goes in
- **`Axes { x, y, z }`** borrows three columns of F32s. All sensors share the collar's right-handed axes: x forward, y left and z up, if it's mounted straight.
- **`Readings { gravity, movement, field }`** has evenly spaced samples. Gravity and movement are in g, and a level collar's gravity is (0, 0, 1). The field is in any unit.
- **`Mounting`** is the yaw, pitch and roll that the collar would show on a level animal that faces north. `Mounting.from_level(gravity)` finds the last two from a reading.
- **`Fix { sample, east, north }`** is a position on a flat map, in whole units that fit an i32. They're meters unless `MapSettings` says otherwise.
- **`Gait`** turns the movement's strength into speed. Its defaults are only a start, so fit them to your species.
- **`MapSettings`** says which fixes to believe. Between two of them, each sample allows `creep_speed` (0.25 m/s) plus `speed_margin` (4) times its estimated speed, up to the top speed. Set `speed_margin` to none if the animal is carried or drifts, as in a truck, on ice or in a current. Its collar then shows too little movement, and good fixes would be rejected.
- **`SlipSettings`** says what counts as a slip. Set `neck_pitch` if the neck doesn't lie along the animal's forward axis as it stands, such as 60 for one that rises at 60°, or slips can be missed. The readings can't show it, and `Mounting` doesn't set it, though for a collar that sits square on the neck it's the mounting's pitch. Nothing is judged while the neck is steeper than `max_pitch` (70°), so raise that for a neck that's usually so steep.
- **`LegSettings`** says what to learn from. A leg is blind if over `max_blind` (0.1) of its distance has no heading, or of its samples no speed. Learning needs `min_legs` (10) usable legs, and more than half of them have to agree, by missing no more than `max_miss` (0.5) times the distance between their fixes once they're corrected.
- **`Correction { factor, turn }`** has any positive, finite factor, and a clockwise turn from -180 to 180 degrees.

A setting outside its range, or columns of unequal sizes, will panic. Test a number from a file first, as in `collar.Positive.of(rate)`.

## What comes out
| Call | Result |
|-|-|
| `calibrate(field)` | Corrections for hard and soft iron. It fails with `:too_few_directions`, `:poor_fit` or `:not_finite`. |
| `track.at(sample)` | Pitch (nose up), roll (right side down) and heading (clockwise from the map's north) in degrees, and speed in m/s. Each is none if the sample can't supply it. `track.heading` and the other columns have NaN there. |
| `sketch_path(track, fixes)` | A position for each sample, the accepted fixes, and the rejected ones with a reason. It fails with `:no_fix` or `:off_map`. |
| `thin_path(path, tolerance)` | A list of `Point { sample, east, north }` in order of time, from the path's first sample to its last, with one at each accepted fix. It never fails. |
| `find_slips(track)` | The stretches in which the animal moved with its collar turned around its neck. |
| `report_legs(track, fixes)` | The accepted and rejected fixes, and the `legs`. Each has its fixes `from` and `to`, `walked`, `walked_without_heading`, `samples_without_speed`, its summed steps `east` and `north`, their `miss`, and a `verdict` of `:slipped`, `:blind`, `:short` or `:usable`. Distances are in meters. It fails with `:no_fix`. |
| `learn_correction(track, fixes)` | A `correction`, how many legs were `usable`, how many are `agreeing`, and the rejected fixes. It fails with `:no_fix`, `:too_few_legs` or `:legs_disagree`. |
| `track.correct(correction)` | Multiplies speeds, up to the top speed, and turns headings, for the samples so far and those added later. `track.corrections` lists what's been applied. |

NOTES.md has the exact rules.

## Limits
- One correction serves the whole track, so it can't follow a gait or a collar that changes along the way.
- A correction can't tell a turned collar from a wrong declination.
- Learning screens fixes by the speeds that the track has so far. After a correction, fixes are screened by the corrected speeds. If the animal may be over four times as fast as your gait says, learn with a larger `speed_margin`, or good fixes will be rejected.
- A speed that was cut to the top speed isn't restored by a smaller factor.
- Of two fixes that contradict each other, with nothing else to decide, the earlier wins.
- A wild fix that's within reach is believed, and can take the place of one good fix. Each hop is allowed twice `fix_error` afresh, so a burst of fixes can carry a resting animal a long way.
- Failed fixes that are logged as (0, 0) win if they're the majority, so remove them first.
- If the field's strength differs by over 15% from where you calibrated, you may get no headings. You still get a path, and only the track and `report_legs` show it.
- A gap in headings or speeds also moves the rest of its leg, since the miss is shared over all of it.
- On a coarse map, `fix_error` has to include the rounding to whole units.
- In a thinned path, a point that marks a turn or a stop is often a little past it.
- Positions are rounded to whole map units, so a tolerance of under about 1.5 keeps many points even on a straight walk.
- An animal that only ever darts isn't judged for slips by default. Lower `min_bout_seconds` for one.
- A sleeper's scratches can add up to a slip, sooner at low sample rates. A slip that comes and goes can be missed.
- A `max_scatter` of over 0.1 counts as 0.1, so a compass that scatters by over 10% is refused even after a good tumble.
- Give the compass's readings in order of time, since that's how a wait on the bench is found. With a tumble of only about 100 readings, or noise of over about 7%, a wait can still change the answer.
- A disturbance of under 9% during calibration can turn headings by a few degrees.
- Up to 1 compass reading in 200 may be a spike. But a burst of them that outnumbers the good readings in its direction still gets a calibration refused.

## What's proved
The claims are on the calls that you make, in collar.stet and track.stet, and in proved.stet. Their terms are defined in rules/, separately from the code that they judge. But the claims take some values from the code as they are, so these are only tested: the compass's fit, its waits, each sample's measured angles and speed, the neck's angles, and each leg's sums and verdict.

**The track**
- A sample has no heading if its calibrated field has the wrong strength or dip for your settings. Otherwise it has one from 0 to under 360, unless its gravity is unusable, or the animal or the field is nearly vertical. Those limits are as F32s work them out.
- An implausible field never steers the path. Replace it with any other implausible one, and you get exactly the same track and path.
- `add` keeps all of the earlier samples, and a new sample's values depend only on its own readings, your settings and the track's corrections. `at` shows what the columns hold.

**Corrections**
- Each heading is turned to within 0.0001°, and stays from 0 to under 360. Each speed is multiplied, up to the top speed, wherever the answer is from 1e-38 to 1e38.
- Rests stay rests, a moving sample stays moving, what's missing stays missing, and pitch and roll don't change. That slips then don't change is only tested.
- A batch gives exactly the same track whether it's added before a correction or after.
- All that's proved or checked of headings, paths and slips covers corrected tracks too.

**The path**
- It has a position for every sample, and passes exactly through every accepted fix.
- The accepted fixes are ones that you gave. Each is within reach of the one before it, going by the collar's speeds and your `MapSettings`, and no larger set of your fixes is like that. The reach is added up in tiny whole parts of the top speed, and that it matches a plain sum in meters is only tested.
- That doesn't prove that the accepted fixes are the good ones. See the limits above.
- Each fix is listed as accepted or rejected, as many times as you gave it. A reason rightly says whether the fix is outside the recording, or shares its sample with an accepted one.
- It fails with `:no_fix` exactly when no fix is within the recording. When it fails with `:off_map` is only tested.

**Thinning**
- The points go from the first sample to the last, in order and with none twice. Each is exactly where the full path is at its sample.
- Every accepted fix is one of the points, whatever the tolerance.
- At every sample, the thinned path is within your tolerance of the full one, plus a thousandth of a map unit. That covers the code's rounding, anywhere on the map, with the distance worked out in F64s.
- With a tolerance in its range, thinning always ends and never fails or panics, unless memory runs out. That there are few points is only tested.

**Legs and learning**
- The report accepts and rejects the same fixes as the path, and its legs join the accepted ones in turn. It fails exactly when no fix is within the recording. Learning then fails too. When learning succeeds, it lists the same rejected fixes.
- A leg that the report doesn't call usable has no say. With the same settings, two recordings with the same usable legs give the same correction, or both give none.
- Learning fails with `:too_few_legs` exactly when fewer than `min_legs` are usable. When it succeeds, its counts of usable and agreeing legs are right.

**Slips**
- There are no slips if the roll about the neck stays within `max_roll` whenever the animal moves, with a little to spare: within 29.98° for the usual 30°. It may roll any way at rest, or while its neck is steeper than `max_pitch`. With a `neck_pitch` of 0, the neck's angles are the track's own.
- Ignoring twitches, and finding a real slip, are only tested.

## What's checked on every call
The proofs show that these checks can't be skipped.
- A calibration is only returned if the calibrated readings scatter by no more than `max_scatter` (taken as 0.1 at most), and cover the sphere. That means that each of 2,000 directions has a reading within 38° of it that's on the sphere: within 1.5 times `max_scatter` of it, and not a spike. Most of the readings within 38° are on it too, where those of a wait are all taken to have its direction. Finding the waits, and turning their readings that way, is only tested. Spikes are left out of the scatter only if they're at most 1 reading in 200, and never out of the coverage.
  - Finite readings whose fit passes those checks, `max_stretch` and NOTES.md's checks on a noisy tumble are proved to be accepted, and so is one example of three full turns.
  - The checks see the readings through the fit, so they don't prove that the fit is right, or that the collar was really turned every way. They'd let through a fit that's several degrees out.
- The path doesn't jump, even to reach a fix. Along each axis, no step is longer than 2.001 times the distance walked in it, plus an even share of the way between the fixes on either side, plus rounding. The rounding is 1.1 map units, and one more for each million samples in the stretch. So if two fixes are only a sample apart, the whole way between them is one step. A step beyond the limit would be a bug, and panics, unless the map's units are too small for the steps (NOTES.md).
- A correction is only learned if more than half of the usable legs agree with it. That it's the medians, and isn't refused when they do agree, is only tested.

## What's only tested
- Angles are within 0.01° of a plain F64 version (plain.tests), and match a simulated animal's. Within rounding of a limit, the two may disagree on whether there's an angle.
- The path follows the headings and shares out each miss as a plain version does, and the check for jumps passes. The prover can't follow the way that positions are rounded.
- Of two equally large sets of fixes, the shorter route wins, and the earlier if they differ only by rounding.
- Good readings are calibrated accurately, even with junk or a long wait on the bench among them, and with one noisy axis or coarse whole counts. Forgiven spikes of any size leave exactly the calibration that the other readings give. One or two circles of readings are refused, and so is a level turn with junk or spikes. Holes of 55° are refused with any noise and any limits, and so is a noisy band with no reading within 43° of a pole. A refusal gives the right reason, with a wait or without, and a wait doesn't hide a noisy tumble. Every direction is within 4° of one of the 2,000.
- Speeds, and finding slips on any neck. Twitches change no slip, and a steep posture is the same as a rest.
- Between neighboring fixes or ends, a thinned path has no more points than the fewest that would do for half the tolerance.
- Legs and learned corrections match plain versions. After a learned correction is applied, most of the usable legs do end near their fixes.
- The fast loops give exactly the positions and slips that going a sample at a time does, however the work is divided.
- Real threads give the answers that one core does (test/same_on_any_cores.sh). The proofs assume that.

All of the test data is simulated. Indexes and sums that aren't proved are checked at run time.

## Speed
    stet build test/study.stet -o tmp/study && tmp/study

That takes six collars through the package, each with 30 days at 25 Hz (65 million samples) that are added an hour at a time. On four cores with AVX-512 they take about 1.5 s in all: posture is 2.4 ns a sample, the path 1.1 and slips 0.3, or about twice that with a `neck_pitch`. Much of that is the system supplying fresh memory, so it varies from run to run. On one core it's about 4 s, and AVX2 is nearly as fast as AVX-512. test/long_recording.stet runs a year at 10 Hz through those in 1.5 to 4 s.

`report_legs` and `learn_correction` each take about 1.2 ns a sample there, which is less than a path and slips together. With millions of legs of only ten samples, learning takes about 1.6 times as long as those two. `correct` takes 0.3 ns a sample, and each correction adds a pass like that to later batches.

`thin_path` takes about 0.3 s on one core for a month at 25 Hz, whether the animal roams or paces. One of the study's months keeps about 13,000 points at a tolerance of 5 m. The slowest paths that were tried, with very long lines or millions of points, take under 1 s, also with AVX2. test/long_thinning.sh times some. A point takes 16 bytes.

`add`, `correct`, `sketch_path`, `find_slips`, `report_legs` and `learn_correction` share large inputs among the cores, and give the same answers on any number of them. `STET_CORES` sets a limit. A batch of under 8,192 samples stays on one core, and so does each stretch between two fixes.

The check for jumps is a few percent of the path's time, or about a fifth if steps are longer than a map unit.

A track keeps 16 bytes a sample and a path 8, and readings can be dropped once they're added.

Screening 100,000 fixes takes under 0.1 s. Each wild one is compared with all the fixes that it couldn't have come from, so the time can be quadratic. For 100,000 that are a second apart, it's 2 s if a tenth are at (0, 0), 10 to 20 s if the map's origin shifts halfway or nearly all contradict each other, and 40 s if only the collar's speeds show that they do.

Calibrating from a tumble takes a few milliseconds. A wait before it adds up to 6 µs a reading, or 13 s for a day at 25 Hz. A refusal can take as long, since finding its reason takes a second fit. Spikes of many different sizes take a fit each, which can add about 10 µs a reading.
