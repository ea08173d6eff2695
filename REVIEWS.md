# Reviews

## 2027-01-09: the whole package, at 6d1fe57
One bug was found, and it takes a very noisy compass. Settings are the defaults unless they're given. Fixes are written as (sample, east, north), and a walk is level, at 1 Hz and 1 m/s.

### What was tried
All of it was simulated, and called from a separate project, in which README.md's three samples also compile.
- **Calibration:** 3,000 tumbles in four units, with offsets, stretch, noise and waits. All were accepted and accurate, and six kinds of spike changed none. Holes, bands, rings, a still collar's whole counts and under 12 readings were all refused at the default limits.
- **The whole job:** 600 outings with a known speed factor and turn, at 0.5 to 25 Hz and 0.1 to 1,000 units to the meter, with shuffled, doubled and wild fixes. 546 learned the factor to about 1% and the turn to 0.5°, and their corrected paths were within 1.4 m of the truth (1.4 units on the coarse map). The rest had too few legs. Angles were within 0.0001°.
- **Thinning:** 73 runs on months at 25 Hz that roam, pace, rest or go straight, with tolerances from 0 to 1e9. Every point was on the path, and no sample was beyond the tolerance. The slowest took 1.6 s, for 51 million points, where README.md's slowest is under 1 s.
- **Edges:** an empty track, the corners of the map, 100,000 fixes given twice, ten million batches of one sample, slips of about a minute, and the limits that README.md and NOTES.md name.

### Bug: a noisy compass gets a calibration from too few directions
**Input.** `calibrate` with a `max_scatter` of 0.15, on a band within 30° of the equator, with about 12% noise. For k from 0 to 2,999, in radians, with lat = (π/6) × (k/1499.5 − 1), reading k is

    (cos lat × cos k, cos lat × sin k, sin lat) + 0.17 × (sin k², sin 2k², sin 3k²)

The true calibration has no offset and no stretch.

**The right answer** is `:too_few_directions`, by SPEC.md and rule 4. The collar's field never came within 60° of either pole, and even with the noise no reading is within 47° of one. NOTES.md lets a hole of at most 42° pass. The same band with no noise is refused.

**What it did.** It returned a calibration that scales z by 1.44 and x by 0.91. With that, a level animal at a dip of 60° has no heading in any of 360 directions, even from clean readings. The same noise over the whole sphere (π/2 in place of π/6) gives all 360, to about 2°.

With Gaussian noise of 10% and a `max_scatter` of 0.2, holes of up to 53° passed. No hole over 42° was seen to pass in these bands with noise of 7% or less, or a `max_scatter` of 0.1 or less.

### For the owner to decide
These follow the written rules, but could hurt a user. The first two aren't in README.md's limits.
1. **One wild fix can cost a good one, however many fixes there are.** NOTES.md gives only one exception to rule 6, for two fixes, but "the shorter route wins" makes more. Walk north for 1,800 samples, rest for 1,800, and walk east for 3,601. Give the true fixes at samples 0, 1800, 5400 and 7200, and (3600, 0, 1000), which is 800 m out. The wild one is accepted, and (1800, 0, 1800) is rejected as too far, though the steps end exactly on it. Should a tie go to the fixes that match the steps, or should rule 6 say less?
2. **Each hop between fixes gets twice `fix_error` afresh.** An animal at rest has fixes (i, 99i, 0) for i from 0 to 10. All are accepted, so it goes 990 m in 10 s, though the first and last alone may only be 102.5 m apart. Rule 8 holds only from each fix to the next. Likewise (500, 0, 0) and (501, 99, 0) at 25 Hz make one step of 99 m, despite rule 2. This matters for fixes that come in bursts.
3. **A wild fix within the speed margin is believed.** On a walk north, (1800, 7000, 1800) is accepted between the true fixes at 0 and 3600. If the movement readings are NaN, so is a fix that's 15 km out between two that are 15 minutes from it.
4. **A sleeper can still be reported as slipped,** despite rule 7, and its legs then aren't learned from. On its side, a 5 s scratch every 40 minutes makes one slip of over 7 hours. So does a one-sample twitch every 10 minutes at 0.2 Hz or less. At 10 Hz, one moving sample a second makes a slip too.
5. **Some real slips aren't reported.** A collar that's turned by 90° for 50 s of every minute has none in an hour, nor has one on an animal that only darts. A turn of 31° for 64 s can be missed, and one of 90° for 52 s can be reported.
6. **Good fixes are rejected, though listed, when the settings don't suit.** An animal that walks straight at five times its gait's speed keeps 1 of 21, and learning then blames too few legs. A move of 200 km by truck costs 13,326 of 100,000 fixes a minute apart. On a map in kilometers, a resting animal's fix that rounds to the next unit is rejected.
7. **A good tumble can be refused, with advice to turn the collar every way.** That happened to 7,500 readings with 750 more in one pose that were 8% too strong. It also happened to 1,500 with 90,000 on the bench and a burst of 200 spikes. In two other poses the 8% was accepted, and turned headings by up to 0.6°.

## 2027-01-09: a second look, at feec322
Three bugs were found. Two make `calibrate` refuse or misreport a tumble that has a wait on the bench, and the third is a rare tie. None gives a wrong calibration. The code hasn't changed since the review above, so its bug still stands. Settings and fixes are as they are there.

### What was tried
All of it was simulated, and called from a separate project.
- **Calibration with waits:** nine kinds of glitch, a stretch of up to 1.9, up to six poses, a day's wait, drift, whole counts and one noisy axis. Where it was measured, no accepted calibration was over 3° out. Spikes cost a calibration only where they were many beside the tumble, or it had just 100 noisy readings.
- **Too few directions:** 60,000 pairs of circles with one to five spikes were all refused. Of 60,000 bands and caps, with as few as 14 readings and a `max_stretch` of up to 1,000, none passed with a hole of 43° or more. But the bug above goes further: with a `max_scatter` of 0.4, 3,000 readings of a collar that never moved, with 0.6% noise, get a calibration.
- **Odd settings:** 200,000 tracks with settings from 1e-300 to 1e300, lost readings and fixes all over the map went through corrections, slips, learning, paths and thinning. Nothing panicked, and no correction changed a slip.
- **Angles and time:** close to the vertical, and with offsets of 600 times the field, headings were within 0.001°. A year's path with a fix a minute took 0.25 s, or 10 s with a tenth of them at (0, 0).

### Bug 1: an hour on the bench gets a good tumble refused, if one axis is noisier
**Input.** `calibrate` on 91,500 readings, which is a minute's tumble and an hour's wait at 25 Hz. The true calibration has no offset and no stretch.
- For k from 0 to 1,499, reading k is (r cos 2.4k, r sin 2.4k, z), where z = 1 − (2k + 1)/1500 and r = √(1 − z²).
- The rest are (cos d, 0, −sin d), for a dip d.
- Each then gets Gaussian noise of 0.01 in x and y, and 0.03 in z, drawn in that order by `normal()` from `random.new(1)`.

**The right answer** is a calibration. README.md says that good readings are calibrated accurately even with a long wait on the bench. They point every way and have no junk, and under the true calibration they scatter by 2.2% at a dip of 45° and 2.6% at 60°, where 3% is allowed. The first 1,500 alone are accepted, and right to 0.11°.

**What it did.** It failed with `:too_few_directions` at 45°, and with `:poor_fit` at 60°. At 60°, with the collar facing any way, 24 of 24 seeds were refused. In most of those, NOTES.md's rule for coverage fails even under the true calibration, so that rule is in question too.

It wasn't seen with z up to twice as noisy as x and y. With equal noise of 1%, rounded to whole counts in a field of 20, it took 3 of 40 tumbles after an hour's wait and 6 of 40 after eight hours.

### Bug 2: after a short wait, too much stretch is reported as too few directions
**Input.** `calibrate` on three full turns with z stretched by 2.2, and then a minute's wait. For each whole degree a from 0 to 359, the readings are (cos a, sin a, 0), (cos a, 0, 2.2 sin a) and (0, cos a, 2.2 sin a). Then come 1,500 of (1, 0, 0).

**The right answer** is `:poor_fit`, which NOTES.md gives for readings that point every way but are stretched by over 2 to 1. That's the answer without the wait. With a `max_stretch` of 2.5, the same readings get the true calibration, so their directions are enough.

**What it did.** It failed with `:too_few_directions`: "turn the collar every way". So the user tumbles again in vain, or gives up on a collar that's already on its animal, where raising one limit would do. With turns of 500 readings and the wait in any pose, that happened in 19 of 20 runs with 0.6% noise. With 4% noise and no stretch, which should also be `:poor_fit`, it happened in 9 of 20.

### Bug 3: of two equally long routes, the later can win
**Input.** 1,001 samples that head 45°, with fixes (0, 0, 0), (500, 350, 350), (501, 750, 750) and (1000, 770, 770).

**The right answer** accepts the fix at 500 and rejects the one at 501. They contradict each other, and both routes are exactly 770√2 m long, so NOTES.md and README.md have the earlier win.

**What it did.** It accepted the one at 501, which is about 560 m from where the steps lead, in place of the good one. That happened in 220 of 32,370 such ties. It takes an exact tie, so real fixes will seldom meet it.

### For the owner to decide
These follow the written rules, but could hurt a user.
1. **A track with no headings at all still gives a path, with no warning.** Walk north for 1,800 samples and then back, between two fixes at (0, 0). If the field is 20% weaker than where the collar was calibrated, or gravity is in m/s², the path is at (0, 0) when it should be 1,800 m north. Of the results, only the track and `report_legs` show it. README.md doesn't say to calibrate where the animal lives, and `Site` can't give the field's strength.
2. **Failed fixes that are logged as (0, 0) win once they're the majority.** Of 11 hourly fixes on a walk 5,000 km from the origin, let six be (0, 0). Those are accepted, and the five good ones are rejected. README.md mentions such fixes only for their time, and doesn't say to remove them.
3. **A gap in the readings moves the part of the path that's well known.** Walk east for 1,000 samples, and then north for 1,000 with an implausible field, between true fixes. The corner is put at (1000, 500), and not (1000, 0). Likewise, an animal that rests for 3,000 samples, and then goes 1,000 m with NaN movement readings, covers 750 m of that in its rest.
4. **One of README.md's limits can mislead.** "Fixes are screened by the speeds before they're corrected" is true only while learning. After `correct`, they're screened by the corrected speeds, as NOTES.md says.
