# collar
A wildlife collar can only afford a satellite fix now and then, but it records motion and magnetism all the time. This Stet package uses those readings to sketch where the animal went between its fixes. It also gives the animal's posture, heading and speed at every sample, and tells you when the collar seems to have slipped around the neck.

## From readings to a path
The main job has three steps.

1. Calibrate the compass from a *tumble*, which is a recording of the collar being turned every way.
2. Add the animal's readings to a *track*, which holds the angles and the speed of each sample.
3. Sketch a *path*, which joins the steps together and passes through every fix that's believable.

To try it, make a project and add this package, where DIR is this folder.

    stet new walk tool empty
    cd walk
    stet add DIR wildlife/collar

Put this in src/main.stet.

```stet
import wildlife/collar { Axes, Fix, Readings, Settings, Track }

// Makes up one column of readings. Yours would come from the collar's files.
fn column(count: Size, value_at: fn(F64) -> F64) -> List<F32> {
  List.filled_by(count, sample => F32(value_at(F64(sample))))
}

fn main() {
  // Before the collar goes on, it's turned every way. The field's strength is 50, and the collar's
  // own metal adds 30 to x.
  calibration = collar.calibrate(Axes {
    x: column(500, t => 30.0 + 50.0 * (t / 10.0).cos() * t.cos()),
    y: column(500, t => 50.0 * (t / 10.0).cos() * t.sin()),
    z: column(500, t => 50.0 * (t / 10.0).sin()),
  })

  // The animal stays level, and walks north for ten minutes and then east for ten.
  count = 1201
  zeros = column(count, _ => 0.0)
  var track = Track.new(Settings { samples_per_second: 1.0, calibration })
  track.add(Readings {
    gravity: Axes { x: zeros, y: zeros, z: column(count, _ => 1.0) },
    movement: Axes { x: column(count, _ => 0.25), y: zeros, z: zeros },
    field: Axes {
      x: column(count, t => if t < 600.0 { 60.0 } else { 30.0 }),
      y: column(count, t => if t < 600.0 { 0.0 } else { 30.0 }),
      z: column(count, _ => -40.0),
    },
  })

  // The steps alone would end at (600, 600). The second fix is wild.
  path = collar.sketch_path(track, [
    Fix { sample: 0, east: 0, north: 0 },
    Fix { sample: 400, east: 9000, north: 400 },
    Fix { sample: 1200, east: 640, north: 620 },
  ])

  for sample in 0..count by 300 {
    heading = track.at(sample).heading.map(degrees => "{degrees.round() % 360.0}°") else "unknown"
    Console.print("{sample} s: at ({path.east[sample]}, {path.north[sample]}), heading {heading}")
  }

  for rejection in path.rejected {
    Console.print("the fix at {rejection.fix.sample} s was rejected: {rejection.reason}")
  }

  Console.print("the collar slipped {collar.find_slips(track).size} times")
}
```

Then `stet run` prints this. Positions are in meters east and north.

```text
0 s: at (0, 0), heading 0°
300 s: at (10, 305), heading 0°
600 s: at (20, 610), heading 90°
900 s: at (330, 615), heading 90°
1200 s: at (640, 620), heading 90°
the fix at 400 s was rejected: too_far
the collar slipped 0 times
```

The steps missed the last fix by 40 m east and 20 m north, and the path makes that up along the way. With a real collar, give `Settings` the collar's `mounting`, the `site` and the species' `gait` too, and add the readings a batch at a time if there are many. For a longer example, `stet run demo/main.stet` in this folder follows a simulated deer for two hours.

## Thinning a path for a map
A path has a position for every sample, which is too many to draw or send. `thin_path` keeps a few of them, including every accepted fix, and leaves the full path as it is.

```stet
import wildlife/collar { Path }

fn print_for_map(path: Path) {
  Console.print("sample,east,north")
  for point in collar.thin_path(path, tolerance: 5.0) {
    Console.print("{point.sample},{point.east},{point.north}")
  }
}
```

An animal that went straight from each point to the next, at a steady speed, would be within `tolerance` of the full path at every sample. So rests still show. The tolerance is in map units, and is any finite number from 0 up (`collar.NotNegative`).

## Learning the speed and the heading's error
If you had to guess the animal's gait, or which way the collar faces, your fixes can show how far out you were. A *leg* runs from one accepted fix to the next. The package compares each usable leg's steps with its fixes, and learns a factor for speeds and a turn for headings. It doesn't need the readings again.

```stet
import wildlife/collar { Fix, Path, Track }

fn corrected_path(edit track: Track, fixes: [Fix]) -> Path {
  for leg in collar.report_legs(track, fixes).legs {
    Console.print("from sample {leg.from.sample}: {leg.verdict}, missed by {leg.miss.round()} m")
  }

  // This fails if too few legs are usable, or if they disagree.
  learned = collar.learn_correction(track, fixes)
  (factor, turn) = (learned.correction.factor, learned.correction.turn)
  Console.print("speeds × {factor.to_fixed(2)}, headings turned by {turn.round()}°")
  Console.print("{learned.agreeing} of {learned.usable} usable legs agree")

  track.correct(learned.correction)  // Or your own: collar.Correction { factor: 2.0, turn: -40.0 }
  collar.sketch_path(track, fixes)
}
```

`report_legs` and `learn_correction` take your `MapSettings`, `SlipSettings` and `LegSettings` after the fixes. Corrections add up, so apply each one once. Paths, legs and learning all go by the corrected values, so what you learn from a corrected track is what's still left to correct.

## What goes in
- **`Axes { x, y, z }`** borrows three columns of F32s. All sensors share the collar's right-handed axes: x forward, y left and z up, if it's mounted straight.
- **`Readings { gravity, movement, field }`** has evenly spaced samples. Gravity and movement are in g, and a level collar's gravity is (0, 0, 1). The field is in any unit.
- **`FitLimits`** says how well a tumble has to fit. Once they're calibrated, its readings should lie on a sphere. Their *scatter* is the root mean square of their distances from it, as a part of its radius, and may be up to `max_scatter` (0.03). The calibration may stretch one axis by up to `max_stretch` (2) times another.
- **`Mounting`** is the yaw, pitch and roll that the collar would show on a level animal that faces north. `Mounting.from_level(gravity)` finds the last two from a reading.
- **`Site`** gives the `declination` and the `dip` of the Earth's field where the animal lives. A sample whose field has the wrong strength or dip is *implausible*, and gives no heading.
- **`Fix { sample, east, north }`** is a position on a flat map, in whole units that fit an i32. They're meters unless `MapSettings` says otherwise.
- **`Gait`** turns the movement's strength into speed. Its defaults are only a start, so fit them to your species.
- **`MapSettings`** says which fixes to believe. A fix is only believed if the animal could have reached it. In each sample, the animal is allowed to move at `creep_speed` (0.25 m/s) plus `speed_margin` (4) times its estimated speed, up to the gait's top speed. Set `speed_margin` to none if the animal is carried or drifts, as in a truck, on ice or in a current. Its collar then shows too little movement, and good fixes would be rejected.
- **`SlipSettings`** says what counts as a slip. If the standing animal's neck isn't level, set `neck_pitch` to the degrees by which it rises, or slips can be missed. The package can't work that angle out, and doesn't take it from `Mounting`. For a collar that sits square on the neck, it's the same as the mounting's pitch. Nothing is judged while the neck is steeper than `max_pitch` (70°), so raise that for a neck that's usually so steep.
- **`LegSettings`** says what to learn from. A leg is blind if over `max_blind` (0.1) of its distance has no heading, or if over that part of its samples have no speed. Learning needs `min_legs` (10) usable legs, and more than half of them have to agree with the correction. A leg agrees if its corrected steps miss the later fix by no more than `max_miss` (0.5) times the distance between its fixes.
- **`Correction { factor, turn }`** has any positive, finite factor, and a clockwise turn from -180 to 180 degrees.

A setting outside its range, or columns of unequal sizes, will panic. Test a number from a file first, as in `collar.Positive.of(rate)`.

## What comes out
| Call | Result |
|-|-|
| `calibrate(field)` | It returns a `Calibration`, which undoes the effect of the collar's own metal. It fails with `:too_few_directions`, `:poor_fit` or `:not_finite`. |
| `track.at(sample)` | It returns the pitch (nose up), roll (right side down) and heading (clockwise from the map's north) in degrees, and the speed in m/s. Each is none if the sample can't supply it. `track.heading` and the other columns have NaN there. |
| `sketch_path(track, fixes)` | It returns a position for each sample, the accepted fixes, and the rejected ones with a reason. It fails with `:no_fix` or `:off_map`. |
| `thin_path(path, tolerance)` | It returns a list of `Point { sample, east, north }` in order of time, from the path's first sample to its last, with one at each accepted fix. It never fails. |
| `find_slips(track)` | It returns the stretches in which the animal moved with its collar turned around its neck. |
| `report_legs(track, fixes)` | It returns the accepted and rejected fixes, and the `legs`. Each has its fixes `from` and `to`, `walked`, `walked_without_heading`, `samples_without_speed`, its summed steps `east` and `north`, their `miss`, and a `verdict` of `:slipped`, `:blind`, `:short` or `:usable`. Distances are in meters. It fails with `:no_fix`. |
| `learn_correction(track, fixes)` | It returns a `correction`, how many legs were `usable`, how many are `agreeing`, and the rejected fixes. It fails with `:no_fix`, `:too_few_legs` or `:legs_disagree`. |
| `track.correct(correction)` | It multiplies speeds, up to the top speed, and turns headings, for the samples so far and those added later. `track.corrections` lists what's been applied. |

NOTES.md has the rules that must always hold, and the finer points that this page leaves out.

## Limits
**Calibration**
- A compass that scatters by over 10% is refused even after a good tumble, since a `max_scatter` of over 0.1 counts as 0.1.
- A *wait* is a spell in which the collar lies still, such as on the bench. Give the readings in order of time, since that's how waits are found.
- A wait that's no noisier than the tumble usually doesn't change the answer. It can if the tumble has only about 100 readings, or if the noise on some axis is about 7% or more.
- A magnetic disturbance of under 9% stays in the fit, and can turn headings. If a tenth of the readings are 8% too strong, all in one pose, headings can be out by up to 3°.
- A larger disturbance can turn headings too, where the tumble has a hole. In one trial, the only readings in a hole of 53° were a burst that was 20% too strong. The fit bent to them, was accepted at the default limits, and turned headings by 10°. So turn the collar every way, well away from anything magnetic.
- Up to 1 reading in 200 may be a *spike*, whose strength is far off. But the calibration is still refused if a burst of spikes outnumbers the good readings in its direction.

**Headings**
- You may get no headings if the field where the animal lives is over 15% stronger or weaker than where you calibrated. You'd still get a path, with no warning, so check the track or `report_legs` for missing headings.

**Fixes and the path**
- If two fixes contradict each other and nothing else decides between them, the earlier wins.
- A wild fix is believed if the animal could have reached it, and it can then take the place of one good fix.
- Each hop from one fix to the next is allowed twice `fix_error`, however short it is in time. So a burst of fixes can carry a resting animal a long way.
- Failed fixes that are logged as (0, 0) win if they're the majority, so remove them first.
- A gap in the headings or speeds also moves the rest of its leg, since the amount by which the steps miss is shared over the whole leg.
- On a coarse map, `fix_error` has to include the rounding to whole units.

**Thinning**
- A point that marks a turn or a stop is often a little past it.
- Positions are rounded to whole map units, so a tolerance of under about 1.5 keeps many points even on a straight walk.

**Slips**
- By default, no slip is found on an animal that only ever moves in short darts. Lower `min_bout_seconds` for such an animal.
- The scratches of an animal that sleeps on its side can add up to a slip, and do so sooner at low sample rates.
- A slip that comes and goes can be missed.

**Learning and corrections**
- One correction serves the whole track, so it can't follow a gait or a collar that changes along the way.
- A correction can't tell a turned collar from a wrong declination.
- Fixes are screened by the speeds that the track has at the time, which are the corrected ones after a correction. If the animal may be over four times as fast as your gait says, learn with a larger `speed_margin`, or good fixes will be rejected.
- A speed that was cut to the top speed isn't restored by a smaller factor.

## What's proved
Except where it says otherwise, this section is proved by Stet's compiler for every input. Its statements are written as claims in collar.stet, track.stet and proved.stet, and their terms are defined in rules/, apart from the code that they judge.

The proofs take some values on trust. The compass's fit, its waits, each sample's measured angles and speed, the neck's angles, and each leg's sums and verdict are only tested.

**The track**
- A sample has no heading if its calibrated field has the wrong strength or dip for your settings. Otherwise it has one from 0 to under 360, unless its gravity is unusable, or the animal or the field is nearly vertical. Those limits are worked out in F32s, so rounding decides a sample that's right at one.
- An implausible field never steers the path. If you replace it with any other implausible one, you get exactly the same track and path.
- `add` keeps all of the earlier samples, and a new sample's values depend only on its own readings, your settings and the track's corrections. `at` shows what the columns hold.

**Corrections**
- Each heading is turned to within 0.0001°, and stays from 0 to under 360. Each speed is multiplied by the factor, up to the top speed. That's proved for results from 1e-38 to 1e38.
- Rests stay rests, a moving sample stays moving, what's missing stays missing, and pitch and roll don't change. It's only tested that the slips don't change.
- A batch gives exactly the same track whether it's added before a correction or after.
- Everything that's proved or checked about headings, paths and slips holds for corrected tracks too.

**The path**
- It has a position for every sample, and passes exactly through every accepted fix.
- The accepted fixes are ones that you gave. Each is within reach of the one before it, going by the collar's speeds and your `MapSettings`, and no larger set of your fixes is like that. The code and the proof count that reach in tiny fractions of the top speed. It's only tested that this matches a plain sum in meters.
- That doesn't prove that the accepted fixes are the good ones. See the limits above.
- Each fix is listed as accepted or rejected, as many times as you gave it. A reason rightly says whether the fix is outside the recording, or shares its sample with an accepted one.
- It fails with `:no_fix` exactly when no fix is within the recording. The cases in which it fails with `:off_map` are only tested.

**Thinning**
- The points go from the first sample to the last, in order and with none twice. Each is exactly where the full path is at its sample.
- Every accepted fix is one of the points, whatever the tolerance.
- At every sample, the thinned path is within your tolerance of the full one, plus a thousandth of a map unit. The thousandth allows for rounding anywhere on the map, and the distance is worked out in F64s.
- With a tolerance in its range, thinning always ends and never fails or panics, unless memory runs out. It's only tested that there are few points.

**Legs and learning**
- The report accepts and rejects the same fixes as the path, and its legs join the accepted ones in turn. It fails exactly when no fix is within the recording. Learning then fails too. When learning succeeds, it lists the same rejected fixes.
- A leg that the report doesn't call usable has no say. With the same settings, two recordings with the same usable legs give the same correction, or both give none.
- Learning fails with `:too_few_legs` exactly when fewer than `min_legs` are usable. When it succeeds, its counts of usable and agreeing legs are right.

**Slips**
- There are no slips if, whenever the animal moves, the roll about its neck stays a little under `max_roll`. For the usual 30°, that means within 29.98°. The animal may roll any way at rest, or while its neck is steeper than `max_pitch`. With a `neck_pitch` of 0, the neck's angles are the track's own.
- Ignoring twitches, and finding a real slip, are only tested.

## What's checked on every call
For these rules, the code tests its own answer before returning it, and the proofs show that the test can't be skipped.

**Calibration**
- A calibration is only returned if the calibrated readings scatter by no more than `max_scatter`, which counts as 0.1 at most. Spikes are left out of the scatter only if they're at most 1 reading in 200.
- The readings also have to cover the sphere. Each of 2,000 directions needs a reading within 38° of it that's *on the sphere*, which means that its strength is off by no more than 1.5 times `max_scatter`. A spike is never on the sphere.
- Most of the readings within 38° of each direction have to be on the sphere, and spikes count against that. For this count, each reading in a wait keeps its strength but is turned to point in the wait's mean direction. Finding the waits and turning their readings are only tested.
- It's proved that finite readings are accepted if their fit passes these checks, is within `max_stretch`, and passes NOTES.md's two checks on a noisy tumble. One example of three full turns is proved to be accepted too.
- The checks see the readings through the fit, so they don't prove that the fit is right, or that the collar was really turned every way. They'd let through a fit that's 10° out, as the limits above show.

**The path**
- The path doesn't jump, even to reach a fix. Along each axis, no step is longer than 2.001 times the distance walked in it, plus an even share of the way between the fixes on either side, plus rounding. So if two fixes are only a sample apart, the whole way between them is one step.
- The allowance for rounding is 1.1 map units. It grows by one for each million samples in the leg, or in the part before the first fix or after the last.
- A longer step would be a bug, and panics. The exception is a map whose units are too small for the steps, which gives `:off_map` (NOTES.md).

**Learning**
- A correction is only learned if more than half of the usable legs agree with it. It's only tested that the correction is made of the legs' medians, and that it isn't refused when they do agree.

## What's only tested
- Angles are within 0.01° of a plain F64 version (plain.tests), and match a simulated animal's. Within rounding of a limit, the two may disagree on whether there's an angle.
- The path follows the headings and shares out each miss as a plain version does, and the check for jumps passes. The prover can't follow the way that positions are rounded.
- Of two equally large sets of fixes, the one with the shorter route wins. If the routes differ only by rounding, the earlier wins.
- Good readings are calibrated accurately, even with junk or a long wait among them, and with one noisy axis or coarse whole counts. Forgiven spikes of any size leave exactly the calibration that the other readings give.
- One or two circles of readings are refused, and so is a level turn with junk or spikes. Holes of 55° are refused with any noise and any limits, and so is a noisy band with no reading within 43° of a pole. Every direction is within 4° of one of the 2,000 that are checked.
- A refusal gives the right reason, with a wait or without, and a wait doesn't hide a noisy tumble. NOTES.md has one rare exception, in which the reason is wrong.
- Speeds follow the gait, and slips are found on any neck. Twitches change no slip, and a steep posture counts the same as a rest.
- From each fix or end to the next, a thinned path has no more points than the best possible one would need for half the tolerance.
- Legs and learned corrections match plain versions. After a learned correction is applied, most of the usable legs do end near their fixes.
- The fast loops give exactly the same positions and slips as going a sample at a time, however the work is divided.
- Real threads give the same answers as one core (test/same_on_any_cores.sh). The proofs assume that.

All of the test data is simulated. Indexes and sums that aren't proved are checked at run time.

## Speed
To time the package, run this in its folder.

    stet build test/study.stet -o tmp/study && tmp/study

That takes six collars through the package, each with 30 days at 25 Hz (65 million samples) that are added an hour at a time. On four cores with AVX-512 they take about 1.5 s in all: posture is 2.4 ns a sample, the path 1.1 and slips 0.3, or about twice that with a `neck_pitch`. Much of that is the system supplying fresh memory, so it varies from run to run. On one core it's about 4 s, and AVX2 is nearly as fast as AVX-512. test/long_recording.stet runs a year at 10 Hz through those in 1.5 to 4 s.

`report_legs` and `learn_correction` each take about 1.2 ns a sample there, which is less than a path and slips together. With millions of legs of only ten samples, learning takes about 1.6 times as long as those two. `correct` takes 0.3 ns a sample, and each correction adds a pass like that to later batches.

`thin_path` takes about 0.3 s on one core for a month at 25 Hz, whether the animal roams or paces. One of the study's months keeps about 13,000 points at a tolerance of 5 m. Very long lines or millions of points take longer. A month with one turn has been measured at 1.7 s, and a month with a turn at each sample at 1.5 s. Those two times vary a lot between machines, so run test/long_thinning.sh to see yours. A point takes 16 bytes.

`add`, `correct`, `sketch_path`, `find_slips`, `report_legs` and `learn_correction` share large inputs among the cores, and give the same answers on any number of them. `STET_CORES` sets a limit. A batch of under 8,192 samples stays on one core, and so does each leg.

The check for jumps is a few percent of the path's time, or about a fifth if steps are longer than a map unit.

A track keeps 16 bytes a sample and a path 8, and readings can be dropped once they're added.

Screening 100,000 fixes takes under 0.1 s. Each wild one is compared with all the fixes that it couldn't have come from, so the time can be quadratic. With 100,000 fixes a second apart, it takes 2 s if a tenth are at (0, 0). It takes 10 to 20 s if the map's origin shifts halfway, or if nearly all of the fixes contradict each other. If only the collar's speeds show the contradictions, it takes 40 s.

Calibrating from a tumble takes a few milliseconds. A wait before it adds up to 6 µs a reading, or 13 s for a day at 25 Hz. A refusal can take as long, since finding its reason takes a second fit. Spikes of many different sizes take a fit each, which can add about 10 µs a reading.
