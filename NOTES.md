# Notes

## Open questions
There are none.

## Rules that must always hold
1. My path passes exactly through every accepted fix, in whole map units.
2. The path doesn't jump to reach a fix, but closes the gap over the whole way there.
3. A sample with an implausible magnetic field never gives me a heading, or steers my path.
4. I don't get a calibration from readings that cover too few directions.
5. The angles that I get are within 0.01° of the plain version's.
6. No fix is dropped without my being told, and one wild fix doesn't cost me the good ones.
7. An animal that lies on its side, twitching or not, isn't mistaken for a slipped collar.
8. The animal could have visited my accepted fixes in turn, going by its collar's speeds, and no larger set of my fixes is like that.
9. Neither rests nor steep postures ever make a slip.
10. Forgiving spikes never gets me a calibration from too few directions.

## Other rules
**Calibration**
- The directions are too few if some direction has no readings within 38° of it, or no more on the sphere than off it. A reading is on the sphere if its calibrated strength is within 1.5 times `max_scatter` (so 4.5%) of the field's.
- The 38° limit is tested at 2,000 directions, so a hole whose radius is up to 42° may pass.
- Calibration fails with `:poor_fit` if the readings point every way but scatter by over 3% or are stretched by over 2 to 1. `FitLimits` changes both. A noisy collar that's held still gets this failure too.
- A spike is a finite reading whose calibrated strength is over 50% off. If no more than 1 reading in 200 is one, they're left out of the scatter, however large they are. Otherwise all count. A spike always counts against coverage, whatever `max_scatter` is, and a reading that isn't finite fails.
- The fit leaves out readings that are over three times `max_scatter` (so 9%) off the sphere, and takes at most 128 from each patch of it that's about 25° wide. Apart from forgiven spikes, all readings still count in the scatter.
- A disturbance of under 9% stays in the fit. If a tenth of the readings are 8% too strong, all in one pose, they're accepted and turn headings by up to 3°.

**The track**
- A field is implausible if its calibrated strength is over 15% off, or its dip is over 10° off if the caller gives the site's dip.
- A sample whose gravity is outside 0.25 to 4 g has no angles.
- There's no roll within 0.57° of vertical, and no heading if cos(pitch) × cos(dip) is under 0.01.
- Speed is over the ground, and isn't scaled by pitch, since a collar's pitch mostly shows how the head is held. It's capped at the gait's top speed. A movement reading that isn't finite gives no speed.

**Fixes and the path**
- Two fixes can both be accepted if they're at different samples, and no further apart than the samples from the earlier up to, but not including, the later allow, plus twice `fix_error` (50 m).
- A sample allows `creep_speed` (0.25 m/s) plus `speed_margin` (4) times its speed, but never more than the top speed. It allows the top speed if it has no speed, or if `speed_margin` is none. Headings play no part.
- The largest set of fixes is accepted. Of two equally large sets, the one with the shorter route wins, and then the earlier. So a wild first fix of only two costs the good one, which is the exception to rule 6.
- Rounding to whole map units isn't allowed for, beyond `fix_error`.
- A sample with no heading adds no step of its own, and doesn't borrow an earlier heading.
- Between two fixes, the amount by which the steps miss is shared out by distance walked, with or without a heading. No step takes more than its own distance, and the rest is spread evenly over time.
- If the map's units are so small that steps average over 1,000 of them, and rounding makes the path jump, it fails with `:off_map`.
- Before the first fix and after the last, the steps aren't corrected.

**Slips**
- A collar has slipped if it's turned around the neck by over 30° through a minute of movement.
- Slips are judged by the roll about the neck, and report that roll. The neck rises by `neck_pitch` (0°) above the animal's forward axis. A sample is no evidence if the track has no roll for it, or the neck is within 0.57° of vertical.
- Slips are judged 5 seconds of movement at a time, by the mean cosine of the roll, so a spinning collar counts too. Rests are ignored, and a slip can span one. `SlipSettings` changes the limits.
- A sample whose neck points more steeply than `max_pitch` (70°), up or down, counts as rest when slips are judged, and when bouts are formed.
- A twitch counts as rest when slips are judged. It's a bout with under 5 seconds of movement, where a pause of over a second ends a bout. So an animal that only ever darts is never judged, and one that scratches on its side for a minute, in longer bouts, has a slip.
- A slip is only reported. It changes no angle or position.
