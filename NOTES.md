# Notes

## Open questions

None.

## Rules that must always hold

### Routes

1. A site passes only if a voter can go in one unbroken route from an arrival to check-in, then to a
   booth, and back to that same arrival. Everything on that route meets the county's limits, its
   doors open on voting day in the direction that the voter goes, and it never rises more than the
   limit between two landings, however it's cut up into ramps and paths.
2. Within one of a route's three parts, counting both of its ends, no place comes twice. That holds
   for every route that's shown, passing or failing, and for those that it's compared with.
3. A site that fails is shown all the barriers on one route. That's the route with the fewest,
   unless the report says that the search was cut short.

### Measurements

4. A missing measurement never counts as a pass, and one that's badly written is refused.
5. Slopes are compared exactly: one that's over the limit by any amount fails, and one that's right
   at the limit passes.
6. No limit on a slope is steeper than 1:1.

### Remedies and plans

7. A remedy is offered only for a barrier that it would remove.
8. Staff are told to measure steps or a steep slope only when a listed ramp might then fit.
9. With a plan's items in place, its route meets every limit, including the rise between landings.
10. The list of what to bring is exactly the total of the plans that are shown.

### Effort

11. No answer is a guess, even when the search is cut short. A site fails only if it has no usable
    route, and gets "No plan" only if no set of items would open it. Without `--exhaustive`, a site
    that a bounded effort can't settle is refused, and that's the same on every run.
12. No site is refused for effort if README.md calls it quick, or if the search would settle it
    within two seconds with no bound.

## Other rules

### Mistakes in a file

- An unknown keyword, field or place, a repeated name, or a badly written length or slope is a
  mistake in the file, and not a missing measurement. So are `stock=?`, and `slope=?` on steps.
- A percent has digits before its point, and one or two after it if it has one.
- A length, a percent's hundredths, and the rise that a slope and a run give each have to fit in 63
  bits.
- Only a file's first mistake is reported. That's the first that's found, which needn't be on the
  earliest line.

### Routes

- The way out is any way from the booth back to the arrival, so it may differ from the way in.
- Different parts of a route may use the same places and links. A longer way through a landing is a
  good route, if it repeats no place within a part.
- A voter may pass through one check-in room or booth to use another, and may pass through the
  voting room before check-in.
- Of the usable routes, one with the fewest links is shown. If the effort runs out before that's
  settled, any usable one is, and the report doesn't say so.
- Between routes with equally many barriers, the one with the fewest that no remedy removes is
  shown. A search that's cut short may miss the better of the two, and its report then says so.
- A site whose survey doesn't connect an arrival, a check-in and a booth fails, with no route shown.

### Rise and landings

- A level path, a door or a parking space doesn't count as a landing. The rise carries over from one
  part of a route to the next.
- Steps add their rise, and a threshold doesn't unless a plan puts a ramp there.
- A path or a ramp with no measured run earns no exemption.
- With a `slope` and no run, only the run is called unmeasured. Such a link adds no rise, and no
  portable ramp is offered for it.
- A landing that misses its limits is a barrier even where the rise is small. The rise still starts
  again there, so that it isn't reported twice. It does so too at a room that misses its limits, if
  meeting them is sure to make it a landing.
- Too much rise over several links is one barrier for each place that needs a new landing. Too much
  in one path or ramp is a barrier of that link. Steps or a link that's too high by itself count as
  just at the limit when new landings are placed.
- A missing landing reports the most that the route rises, through that place, between the landings
  that exist. None is named that the route can do without, even when the search is cut short.

### Barriers and advice

- Each limit that's missed and each missing measurement is one barrier, so a door can have several.
  Steps are one barrier, whatever they measure, and so is a barrier that's met twice.
- A barrier shows a percent with no needless zeros.
- In the advice under a barrier, each remedy is judged alone, against that barrier, and not by its
  effect on the rise between landings. Only a plan combines remedies.
- A portable ramp fits steps or a slope if it's no wider than they are, and it has to be at least as
  long as the slope that it covers. At a threshold, it may be wider than the door.
- Staff are told to measure steps if one listed ramp would remove them for some value of what's
  missing, even a rise of 0. So they are under the slope barrier of a path or a ramp that lacks its
  width or run, even if only a run of 1 mm would do. Otherwise no listed remedy applies. In a tie
  between routes, and in a plan, such steps and slopes have no remedy either way.
- If no remedies are listed at all, the barriers are shown with no advice.

### Plans

- A plan's route may start from any arrival. An item counts once, however often the voter passes it.
- An unlock opens a locked or one-way door both ways. It does nothing for a door whose lock wasn't
  surveyed, and no item makes up for any other missing measurement.
- An enlargement adds all of its gains to one thing of its kind, which may make a room a landing. If
  several are on one thing, each measurement takes the largest gain.
- A link takes one portable ramp at most, and only one that's offered for its steps, threshold or
  slope as surveyed. So widening a path doesn't make a ramp fit it, and a link that has no such
  barrier takes none, even to save rise. The link's other barriers stay.
- A link with a portable ramp adds the height that the ramp climbs to the rise between landings,
  even at a threshold, unless that height over the portable ramp's run is exempt.
- Between plans with equally many items, the one with the least total of their positions in the list
  of remedies wins, and then the one with the fewest links in its route. The heading says that a
  better one may exist if the search may have missed one that has fewer items or wins either tie.
- A plan's items are listed where the voter first comes to their place or link, even one that's only
  needed on the way back, and in the list's order there.
- A remedy with no stock given is never short.
