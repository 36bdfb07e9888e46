# Notes

## Open questions

None.

## Rules that must always hold

1. A site passes only if a voter can go in one unbroken route from an arrival to check-in, then to a
   booth, and back to that same arrival, and everything on that route meets the county's limits.
2. A passing route uses only doors that open on voting day, in the direction that the voter goes.
3. A missing measurement never counts as a pass.
4. Slopes are compared exactly: one that's over the limit by any amount fails, and one that's right
   at the limit passes.
5. A passing route never rises more than the limit between two landings, however it's cut up into
   ramps and paths.
6. A site that has a usable route never fails, whether or not the search for the fewest barriers is
   cut short. One that fails is shown the route with the fewest barriers, and all of that route's
   barriers.
7. A remedy is offered only for a barrier that it would remove.
8. Staff are told to measure steps or a steep slope only when a listed ramp might then fit.
9. A route has three parts: from the arrival to check-in, from there to the booth, and back to that
   arrival. Within one part, counting both of its ends, no place comes twice. That holds for every
   route that's shown, passing or failing, and for those that the other rules compare it with.
10. With a plan's items in place, its route meets every limit, including the rise between landings.
11. A site gets "No plan" only if no set of items would open it, even when the search is cut short.
12. The list of what to bring is exactly the total of the plans that are shown.
13. Allowing percents, and a `slope` on a path or a ramp, changes no answer to a file that has
    neither.
14. A reading that's badly written is refused, and never guessed at.
15. No limit on a slope is steeper than 1:1.
16. No site is given PASS, FAIL or "No plan" by a guess. Without `--exhaustive`, one that a bounded
    effort can't settle is refused, and that's the same on every run.
17. No site is refused for effort if README.md calls it quick, or if the search would settle it
    within two seconds with no bound.

## Other rules

- Any one arrival will do, even a junction. The exit is any way from the booth back to that arrival,
  so it may differ from the way in.
- Every rise counts between landings, up or down, unless the county's limits exempt it. A path or a
  ramp with no measured run earns no exemption.
- A path or a ramp may have a `slope` in place of its `rise`, but not both. Its rise is then that
  share of its run, rounded up to a whole millimeter, and counts wherever a measured one does. Its
  slope is held against the limit and the exemption as it was written, and not from that rise. So a
  stretch of such links can fail by under 1 mm for each, and a portable ramp can be turned down by
  under 1 mm.
- With a `slope` and no run, only the run is called unmeasured, and the slope is still judged. Such
  a link adds no rise, and no portable ramp is offered for it.
- A percent is digits, then optionally a point and one or two digits, then `%`. In a survey, it may
  be over 100. A barrier shows each slope and limit in the form that it was written in, with no
  needless zeros.
- A percent whose hundredths don't fit in 63 bits is a mistake in the file, as such a length is. So
  is a `slope` and a run whose rise doesn't.
- A barrier that's met twice is one barrier.
- Each limit that's missed and each missing measurement is one barrier, so a door can have several.
  Steps are one barrier, whatever they measure.
- A landing that misses its limits is a barrier even where the rise is small. The rise still starts
  again there, so that it isn't reported twice. It does so too at a room that misses its limits, if
  meeting them is sure to make it a landing.
- Too much rise over several links is one barrier for each place that needs a new landing. Too much
  in one path or ramp is a barrier of that link. Steps or a link that's too high by itself count as
  just at the limit when new landings are placed.
- A missing landing reports the most that the route rises, through that place, between the landings
  that exist.
- A level path, a door or a parking space doesn't count as a landing. Steps add their rise, and a
  threshold doesn't unless a plan puts a ramp there.
- Different parts of a route may use the same places and links, and the rise carries over from one
  part to the next. A longer way through a landing is a good route, if it repeats no place.
- Any listed check-in room or booth will do, even if the voter passes through another one first. A
  route may pass through the voting room before check-in.
- Between routes with equally many barriers, the one with the fewest that no remedy removes is
  shown. Of the usable routes, one with the fewest links is shown. If the effort runs out before
  that's settled, any usable one is, and the report doesn't say so.
- A search that's cut short may miss the route with the fewest barriers, or the better of two that
  tie. Its report then says so. That's the one exception to rule 6, and it never changes a pass or a
  fail, or names a landing that its route can do without.
- Neither a remedy nor a plan makes a site pass. Staff put it in place, measure again, and check the
  new survey.
- In the advice under a barrier, each remedy is judged alone, against that barrier, and not by its
  effect on the rise between landings. Only a plan combines remedies.
- A portable ramp fits steps or a slope if it's no wider than they are, and it has to be at least as
  long as the slope that it covers. At a threshold, it may be wider than the door.
- Staff are told to measure steps if one listed ramp would remove them for some value of what's
  missing, even a rise of 0. So they are under the slope barrier of a path or a ramp that lacks its
  width or run, even if only a run of 1 mm would do. Otherwise no listed remedy applies. In a tie
  between routes, and in a plan, such steps and slopes have no remedy either way.
- If no remedies are listed at all, the barriers are shown with no advice.
- An item is one listed remedy at one place or link, however often the voter passes it. A plan is a
  set of items with which the site has a usable route, which may be any, from any arrival.
- In a plan, an unlock opens a locked or one-way door both ways. It does nothing for a door whose
  lock wasn't surveyed, and no item makes up for any other missing measurement.
- An enlargement adds all of its gains to one thing of its kind, which may make a room a landing. If
  several are on one thing, each measurement takes the largest gain.
- A link takes one portable ramp at most, and only one that's offered for its steps, threshold or
  slope as surveyed. So widening a path doesn't make a ramp fit it, and a link that has no such
  barrier takes none, even to save rise. The link's other barriers stay.
- A link with a portable ramp adds the height that the ramp climbs to the rise between landings,
  even at a threshold, unless that height over the portable ramp's run is exempt.
- The plan that's shown has the fewest items, then the least total of their positions in the list of
  remedies, then the fewest links in its route. If the search was cut short and may have missed a
  better one by any of the three, its heading says so. It has no item that its route can do without.
- A plan's items are listed where the voter first comes to their place or link, even one that's only
  needed on the way back, and in the list's order there.
- Stock never changes a plan, and a remedy with no stock given is never short. `stock=?` is a
  mistake in the file.
- A site whose survey doesn't connect an arrival, a check-in and a booth fails, with no route shown.
- An unknown keyword, field or place, a repeated name, or a badly written length or slope is a
  mistake in the file, and not a missing measurement. Steps have no `slope` field, so even `slope=?`
  is a mistake there. Only a file's first mistake is reported. That's the first that's found, which
  needn't be on the earliest line.
- Lengths are whole millimeters, and a site's size isn't capped.
- With `--plan`, a site that's known to fail is still refused if it can't be settled whether it has
  a plan. It isn't counted as failed, or among those that can or can't be opened.
- A bad survey doesn't stop the others from being checked. Bad limits or remedies stop the run.
