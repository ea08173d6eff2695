# Notes

## Open question
- Should a rare wrong reason be mended, although that changes an answer? Three full turns with about 7% noise on one axis, and a wait in a quiet pose, can fail with `:too_few_directions` where the rule below gives `:poor_fit`. The tumble's scatter leaves out readings that are over 9% off, so it just passes, and coverage then refuses it. refusal.tests has an example, and `stet test refusal.tests --for 2m` can find others.

## Rules that must always hold
These hold for a corrected track too.

1. My path, full or thinned, passes exactly through every accepted fix, in whole map units.
2. The path doesn't jump to reach a fix, but closes the gap over the whole way there.
3. A sample with an implausible magnetic field never gives me a heading, or steers my path.
4. I don't get a calibration from too few directions, whatever my limits, however long the wait and whichever spikes are forgiven.
5. The angles that I get are within 0.01° of the plain version's.
6. No fix is dropped without my being told, and one wild fix costs me at most one good one.
7. Rests, twitches and steep postures never make a slip, even if the animal lies on its side.
8. The animal could have visited my accepted fixes in turn, going by its collar's speeds, and no larger set of my fixes is like that.
9. I never learn a correction unless more than half of my usable legs agree with it, and no other leg has a say.
10. My thinned path is exactly on the full one at each of its points, and never further than my tolerance from it in between.

## Other rules
These are the ones that neither SPEC.md nor README.md gives. A number in brackets is a default.

**Calibration**
- A wait is where the readings stay in one pose, to within their own noise, for two or more blocks of 32 in a row. One that's mostly off the sphere counts against its direction in full.
- Coverage is tested at 2,000 directions, so a hole whose radius is up to 42° may pass. It's judged through the fit, so with few readings and a scatter near 10%, one of about 45° can.
- Calibration fails with `:poor_fit` if the readings point every way, but scatter by over `max_scatter` (3%) or are stretched by over `max_stretch` (2 to 1), with a wait or without. A noisy collar that's held still gets this failure too.
- The limit on scatter also holds for the tumble by itself, which is the readings within three times `max_scatter` of the sphere, with each wait cut to 32. So a tumble that's too noisy is a poor fit, even after a wait in a quiet pose.
- If the tumble scatters by over 5%, the directions are also too few if one has far fewer readings on the sphere within 38° than is usual, which is the lower quartile of the 2,000. It needs 3% of that for each 1% over, so 15% at the most.
- A spike is a finite reading whose calibrated strength is over 50% off. One reading that isn't finite fails the calibration.
- The fit leaves out readings that are over three times `max_scatter` off the sphere, and takes at most 128 from each wait, and from each patch of the sphere that's about 25° wide. Apart from forgiven spikes, all readings still count in the scatter.

**The track**
- A field is implausible if its calibrated strength is over `strength_tolerance` (15%) off, or its dip is over `dip_tolerance` (10°) off if the caller gives the site's dip.
- A sample whose gravity is outside 0.25 to 4 g has no angles.
- There's no roll within 0.57° of vertical, and no heading if cos(pitch) × cos(dip) is under 0.01.
- Speed is over the ground, and isn't scaled by pitch, since a collar's pitch mostly shows how the head is held. It's capped at the gait's top speed. A movement reading that isn't finite gives no speed.

**Fixes and the path**
- Two fixes can both be accepted if they're at different samples, and no further apart than the samples from the earlier up to, but not including, the later allow, plus twice `fix_error` (50 m).
- A sample allows the top speed if it has no speed, or if `speed_margin` is none. Headings play no part.
- Routes through the fixes are equally long if they differ by under one part in 10^15. The earlier of two such routes is the one that's earlier at the last place where they differ.
- A sample with no heading adds no step of its own, and doesn't borrow an earlier heading.
- Between two fixes, the amount by which the steps miss is shared out by distance walked, with or without a heading. No step takes more than its own distance, and the rest is spread evenly over time. Before the first fix and after the last, there's no miss to share out.
- If the map's units are so small that steps average over 1,000 of them, and rounding makes the path jump, it fails with `:off_map`.

**Slips**
- A collar has slipped if it's turned around the neck by over `max_roll` (30°) through `min_seconds` (60) of movement. A slip reports that roll about the neck, and changes no angle or position.
- Slips are judged `window_seconds` (5) of movement at a time, by the mean cosine of the roll, so a spinning collar counts too. A slip can span a rest.
- A sample counts as rest, for slips and for bouts, if the track has no roll for it, or the neck is steeper than `max_pitch` or within 0.57° of vertical.
- A twitch counts as rest too. It's a bout with under `min_bout_seconds` (5) of movement, where a pause of over `max_pause_seconds` (1) ends a bout. So an animal that scratches on its side for a minute, in longer bouts, has a slip.

**Legs and learning**
- A leg doesn't include the sample of its later fix.
- A leg's verdict is the first of these that applies. It's *slipped* if one of its samples lies within a slip, even in a rest that the slip spans. It's *blind* as README.md says. It's *short* if its fixes, or the two ends of its steps, are no more than twice `fix_error` apart. Otherwise it's *usable*.
- The ends of a leg's steps are allowed a millionth of the distance walked for rounding, so that steps of exactly twice `fix_error` are short in any direction.
- The factor is the median of the usable legs' ratios. A leg's ratio is the distance between its fixes over the length of its summed steps.
- The turn is the median of their angles, each of which is clockwise from the summed steps to the line from the earlier fix to the later. Each is taken within 180° of their mean direction, or of 0 if they cancel, which is when their unit vectors average under 0.00001 in length.
- The median of an even count is halfway between the middle two, and every leg counts equally.
- When a leg is tested for agreement, rounding counts as a miss, so a `max_miss` of 0 is nearly always refused.
- With enough usable legs, learning fails with `:legs_disagree` if too few agree, or if absurd settings make the legs' lengths overflow.

**Corrections and thinning**
- However extreme a correction's factor, a moving sample's speed stays above 0 and finite.
- The same path and tolerance always give the same points. With a tolerance of 0, they're the two ends, the accepted fixes and each sample at which the step changes.
