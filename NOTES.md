# Notes

## Open questions
- Should a `max_scatter` of over 0.05 be allowed at all? Even at 0.1, a band that's noisy in only x and y passed with holes of 55°, against rule 4. So a tumble that scatters by over 5% now needs more than a few readings in each direction (below), which refuses some that used to pass.
- Is a tumble that's too noisy by itself a poor fit, even if a wait in a quiet pose brings the whole scatter within the limit? It's taken to be, since the reason shouldn't depend on a wait. It used to be accepted.

## Rules that must always hold
1. My path, full or thinned, passes exactly through every accepted fix, in whole map units.
2. The path doesn't jump to reach a fix, but closes the gap over the whole way there.
3. A sample with an implausible magnetic field never gives me a heading, or steers my path.
4. I don't get a calibration from too few directions, whatever my limits and however long the wait.
5. The angles that I get are within 0.01° of the plain version's.
6. No fix is dropped without my being told, and one wild fix costs me at most one good one.
7. An animal that lies on its side, twitching or not, isn't mistaken for a slipped collar.
8. The animal could have visited my accepted fixes in turn, going by its collar's speeds, and no larger set of my fixes is like that.
9. Neither rests nor steep postures ever make a slip.
10. Forgiving spikes never gets me a calibration from too few directions.
11. I never learn a correction unless more than half of my usable legs agree with it.
12. A leg that isn't usable has no say in my correction.
13. Every rule about headings and paths holds for a corrected track too.
14. Each point of my thinned path is exactly where the full path is at its sample.
15. My thinned path is never further than my tolerance from the full one.

## Other rules
**Calibration**
- The directions are too few if some direction has no readings within 38° of it, or no more on the sphere than off it. A reading is on the sphere if its calibrated strength is within 1.5 times `max_scatter` (so 4.5%) of the field's.
- A wait is where the readings stay in one pose, to within their own noise, for two or more blocks of 32 in a row. For coverage, all of a wait's readings have its mean direction, and their own strengths. So a wait with the tumble's own noise doesn't cost a calibration while the scatter is within the limit (README.md's limits have the exceptions), but one that's mostly off the sphere counts against its direction in full.
- The 38° limit is tested at 2,000 directions, so a hole whose radius is up to 42° may pass. It's judged through the fit, so with few readings and a scatter near 10%, one of about 45° can.
- Calibration fails with `:poor_fit` if the readings point every way but scatter by over 3% or are stretched by over 2 to 1, with a wait or without. `FitLimits` changes both. A noisy collar that's held still gets this failure too.
- The limit on scatter holds for all of the readings, and also for the tumble: those within three times `max_scatter` of the sphere, with each wait cut to 32. So a wait in a quiet pose doesn't get a noisy tumble accepted.
- If the tumble scatters by over 5%, the directions are also too few if one has far fewer readings on the sphere within 38° than is usual, which is the lower quartile of the 2,000. It needs 3% of that for each 1% over, so 15% at the most. Otherwise the fit can stretch a noisy band until it hides holes of 55°.
- A `max_scatter` of over 0.1 counts as 0.1 in every rule.
- A spike is a finite reading whose calibrated strength is over 50% off. If no more than 1 reading in 200 is one, they're left out of the scatter, however large they are. Otherwise all count. A spike always counts against coverage, whatever `max_scatter` is, and a reading that isn't finite fails.
- The fit leaves out readings that are over three times `max_scatter` (so 9%) off the sphere, and takes at most 128 from each wait, and from each patch of it that's about 25° wide. Apart from forgiven spikes, all readings still count in the scatter.
- A disturbance of under 9% stays in the fit. If a tenth of the readings are 8% too strong, all in one pose, they're accepted and turn headings by up to 3°.

**The track**
- A field is implausible if its calibrated strength is over 15% off, or its dip is over 10° off if the caller gives the site's dip.
- A sample whose gravity is outside 0.25 to 4 g has no angles.
- There's no roll within 0.57° of vertical, and no heading if cos(pitch) × cos(dip) is under 0.01.
- Speed is over the ground, and isn't scaled by pitch, since a collar's pitch mostly shows how the head is held. It's capped at the gait's top speed. A movement reading that isn't finite gives no speed.

**Fixes and the path**
- Two fixes can both be accepted if they're at different samples, and no further apart than the samples from the earlier up to, but not including, the later allow, plus twice `fix_error` (50 m).
- A sample allows `creep_speed` (0.25 m/s) plus `speed_margin` (4) times its speed, but never more than the top speed. It allows the top speed if it has no speed, or if `speed_margin` is none. Headings play no part.
- The largest set of fixes is accepted. Of two equally large sets, the one with the shorter route wins, and then the earlier, going by the last place where they differ. So a wild fix that makes a shorter route can take the place of a good one.
- Routes whose lengths differ only by rounding, which is under one part in 10^15, are equally long.
- Rounding to whole map units isn't allowed for, beyond `fix_error`.
- A sample with no heading adds no step of its own, and doesn't borrow an earlier heading.
- Between two fixes, the amount by which the steps miss is shared out by distance walked, with or without a heading. No step takes more than its own distance, and the rest is spread evenly over time.
- If the map's units are so small that steps average over 1,000 of them, and rounding makes the path jump, it fails with `:off_map`.
- Before the first fix and after the last, the steps aren't corrected.

**Slips**
- A collar has slipped if it's turned around the neck by over 30° through a minute of movement.
- Slips are judged by the roll about the neck, and report that roll. The neck rises by `neck_pitch` (0°) above the animal's forward axis. A sample is no evidence if the track has no roll for it, or the neck is within 0.57° of vertical.
- Slips are judged 5 seconds of movement at a time, by the mean cosine of the roll, so a spinning collar counts too. Rests are ignored, and a slip can span one. `SlipSettings` changes the limits.
- A sample whose neck points more steeply than `max_pitch` (70°), up or down, counts as rest when slips are judged, and when bouts are formed.
- A twitch counts as rest when slips are judged. It's a bout with under 5 seconds of movement, where a pause of over a second ends a bout. So an animal that only ever darts is never judged, and one that scratches on its side for a minute, in longer bouts, has a slip.
- A slip changes no angle or position. It's reported, and its legs aren't learned from.

**Legs**
- A leg runs from one accepted fix up to, but not including, the next, so one accepted fix gives none. The report and learning both screen fixes as a path does, list the rejected ones (rule 6), and fail with `:no_fix` as it does. Neither fails with `:off_map`.
- A leg's verdict is the first of these that applies. It's *slipped* if one of its samples lies within a slip, even in a rest that the slip spans. It's *blind* if over `max_blind` (0.1) of the distance walked has no heading, or over that part of its samples have no speed. It's *short* if its fixes, or the two ends of its steps, are no more than twice `fix_error` apart. Otherwise it's *usable*.
- The ends of a leg's steps are allowed a millionth of the distance walked for rounding, so that steps of exactly twice `fix_error` are short in any direction.

**Learning**
- A usable leg's ratio is the distance between its fixes over the length of its summed steps. Its angle is clockwise from those steps to the line from its earlier fix to its later.
- The factor is the median ratio. The turn is the median angle, from -180 to 180, with each taken within 180° of their mean direction, or of 0 if they cancel. They cancel if their unit vectors average under 0.00001 in length, which allows for the headings' rounding. The median of an even count is halfway between the middle two, and every leg counts equally.
- A usable leg agrees if its summed steps, multiplied and turned, miss by no more than `max_miss` (0.5) times the distance between its fixes. Rounding counts as a miss, so a `max_miss` of 0 is nearly always refused.
- Learning fails with `:too_few_legs` if fewer than `min_legs` (10) are usable. Otherwise it fails with `:legs_disagree` unless more than half of them agree, or if absurd settings make the legs' lengths overflow.

**Corrections**
- A correction multiplies each speed by its factor, up to the top speed, and turns each heading clockwise. Rests stay rests, what's missing stays missing, and pitch, roll, slips and the track's settings don't change.
- However extreme the factor, a moving sample's speed stays above 0 and finite. Rounded to 0 it would be a rest, and slips would change.
- Samples that are added later go through each correction in turn, so they get exactly the values that they'd have got if added first. A speed that was cut to the top speed stays cut: 8 m/s corrected by 3 and then by 0.5 is 10, not 12.
- Paths, screening, legs and learning go by the corrected values. So what's learned from a corrected track is a further correction.

**Thinning**
- Between two points the animal is taken to move in a straight line at a steady speed. Rule 15 compares that with the full path at each sample, by the distance in a straight line, and allows a thousandth of a map unit for rounding.
- The points are in order of time, from the first sample to the last, and no sample comes twice. The same path and tolerance always give the same points, and thinning never fails.
- Every accepted fix is a point, whatever the tolerance. Rejected fixes play no part.
- There needn't be the fewest points possible, but rounding aside, each stretch between neighboring fixes or ends has no more than the fewest that would do for half the tolerance. So with a tolerance of 0, they're the two ends, the accepted fixes and each sample at which the step changes.
