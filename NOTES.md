# Notes

## Open questions
SPEC.md is a short brief, so these were decided without the owner.

- **Which fixes are accepted?** The largest set that the animal could have travelled through at its top speed.
- **What is an implausible field?** One whose calibrated strength is over 15% off, or whose dip is over 10° off if the caller gives the site's dip.
- **How few directions are too few?** Readings that leave some direction over 38° from all of them.
- **What is the tolerance for angles?** 0.01°.
- **What does "slipped around" mean?** Turned around the neck: rolled by over 30° through a minute of movement.

## Rules that must always hold
1. My path passes exactly through every accepted fix, in whole map units.
2. The path doesn't jump to reach a fix.
3. A sample with an implausible magnetic field never gives me a heading, or steers my path.
4. I don't get a calibration from readings that cover too few directions.
5. The angles that I get are within 0.01° of the plain version's.
6. No fix is dropped without my being told, and one wild fix doesn't cost me the good ones.
7. An animal that lies on its side isn't mistaken for a slipped collar.
