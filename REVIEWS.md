# Reviews

## 2027-01-09: the whole package, at 6d1fe57
One bug was found, and it takes a very noisy compass. Settings are the defaults unless they're given. Fixes are written as (sample, east, north), and a walk is level, at 1 Hz and 1 m/s.

### What was tried
All of it was simulated, and called from a separate project, in which README.md's three samples also compile.
- **Calibration:** 3,000 tumbles in four units, with offsets, stretch, noise and waits. All were accepted and accurate, and six kinds of spike changed none. Holes, bands, rings, a still collar's whole counts and under 12 readings were all refused at the default limits.
- **The whole job:** 600 outings with a known speed factor and turn, at 0.5 to 25 Hz and 0.1 to 1,000 units to the meter, with shuffled, doubled and wild fixes. 546 learned the factor to about 1% and the turn to 0.5°, and their corrected paths were within 1.4 m of the truth (1.4 units on the coarse map). The rest had too few legs. Angles were within 0.0001°.
- **Thinning:** 73 runs on months at 25 Hz that roam, pace, rest or go straight, with tolerances from 0 to 1e9. Every point was on the path, and no sample was beyond the tolerance. The slowest took 1.6 s, for 51 million points, where README.md's slowest is under 1 s.
- **Edges:** an empty track, the corners of the map, 100,000 fixes given twice, ten million batches of one sample, slips of about a minute, and the limits that README.md and NOTES.md name.

### Bug: a noisy compass gets a calibration from too few directions
**Input.** `calibrate` with a `max_scatter` of 0.15, on a band within 30° of the equator, with about 12% noise. For k from 0 to 2,999, in radians, with lat = (π/6) × (k/1499.5 − 1), reading k is

    (cos lat × cos k, cos lat × sin k, sin lat) + 0.17 × (sin k², sin 2k², sin 3k²)

The true calibration has no offset and no stretch.

**The right answer** is `:too_few_directions`, by SPEC.md and rule 4. The collar's field never came within 60° of either pole, and even with the noise no reading is within 47° of one. NOTES.md lets a hole of at most 42° pass. The same band with no noise is refused.

**What it did.** It returned a calibration that scales z by 1.44 and x by 0.91. With that, a level animal at a dip of 60° has no heading in any of 360 directions, even from clean readings. The same noise over the whole sphere (π/2 in place of π/6) gives all 360, to about 2°.

With Gaussian noise of 10% and a `max_scatter` of 0.2, holes of up to 53° passed. No hole over 42° was seen to pass in these bands with noise of 7% or less, or a `max_scatter` of 0.1 or less.

### For the owner to decide
These follow the written rules, but could hurt a user. The first two aren't in README.md's limits.
1. **One wild fix can cost a good one, however many fixes there are.** NOTES.md gives only one exception to rule 6, for two fixes, but "the shorter route wins" makes more. Walk north for 1,800 samples, rest for 1,800, and walk east for 3,601. Give the true fixes at samples 0, 1800, 5400 and 7200, and (3600, 0, 1000), which is 800 m out. The wild one is accepted, and (1800, 0, 1800) is rejected as too far, though the steps end exactly on it. Should a tie go to the fixes that match the steps, or should rule 6 say less?
2. **Each hop between fixes gets twice `fix_error` afresh.** An animal at rest has fixes (i, 99i, 0) for i from 0 to 10. All are accepted, so it goes 990 m in 10 s, though the first and last alone may only be 102.5 m apart. Rule 8 holds only from each fix to the next. Likewise (500, 0, 0) and (501, 99, 0) at 25 Hz make one step of 99 m, despite rule 2. This matters for fixes that come in bursts.
3. **A wild fix within the speed margin is believed.** On a walk north, (1800, 7000, 1800) is accepted between the true fixes at 0 and 3600. If the movement readings are NaN, so is a fix that's 15 km out between two that are 15 minutes from it.
4. **A sleeper can still be reported as slipped,** despite rule 7, and its legs then aren't learned from. On its side, a 5 s scratch every 40 minutes makes one slip of over 7 hours. So does a one-sample twitch every 10 minutes at 0.2 Hz or less. At 10 Hz, one moving sample a second makes a slip too.
5. **Some real slips aren't reported.** A collar that's turned by 90° for 50 s of every minute has none in an hour, nor has one on an animal that only darts. A turn of 31° for 64 s can be missed, and one of 90° for 52 s can be reported.
6. **Good fixes are rejected, though listed, when the settings don't suit.** An animal that walks straight at five times its gait's speed keeps 1 of 21, and learning then blames too few legs. A move of 200 km by truck costs 13,326 of 100,000 fixes a minute apart. On a map in kilometers, a resting animal's fix that rounds to the next unit is rejected.
7. **A good tumble can be refused, with advice to turn the collar every way.** That happened to 7,500 readings with 750 more in one pose that were 8% too strong. It also happened to 1,500 with 90,000 on the bench and a burst of 200 spikes. In two other poses the 8% was accepted, and turned headings by up to 0.6°.
