# Notes

## Open questions about the spec

- **Which rises add up between landings?** The spec doesn't say whether a gentle path counts. Here
  every rise counts, up or down, unless the county's limits exempt slopes up to some steepness.
- **Is a barrier that's met on the way in and again on the way out one barrier or two?** Here it's
  one, since it takes one fix.
- **Does a remedy make a site pass?** Here it doesn't. Staff put the remedy in place, measure again,
  and check the new survey.
- **What is the exit?** Here it's any way from the booth back to the place where the voter arrived.
  A door can be one-way, so the way out may differ from the way in.
- **Which unit?** Whole millimeters, since whole inches can't express a half-inch threshold.

## Rules that must always hold

1. A site passes only if a voter can go in one unbroken route from an arrival to check-in, then to a
   booth, and back to that same arrival, and everything on that route meets the county's limits.
2. A passing route uses only doors that open on voting day, in the direction that the voter goes.
3. A missing measurement never counts as a pass.
4. Slopes are compared exactly: one that's over the limit by any amount fails, and one that's right
   at the limit passes.
5. A passing route never rises more than the limit between two landings, however it's cut up into
   ramps and paths.
6. A site that has a usable route passes. Any other is shown the route with the fewest barriers, and
   all of that route's barriers.
7. A remedy is offered only for a barrier that it would remove.
