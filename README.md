# pollcheck

Checks surveyed polling places for a continuous wheelchair route from arrival to check-in, to the
booth and back. For a site that fails, it shows the route with the fewest barriers, and the
temporary remedies that would remove them. With `--plan`, it also says which of those sites the
remedies can open, and what to bring.

    stet release -o out/pollcheck
    out/pollcheck --limits examples/county.limits --remedies examples/county.remedies examples/grange.survey

```
FAIL Grange Hall (examples/grange.survey)
  Route with the fewest barriers:
    Arrive at parking "lot"
      steps "front step" to landing "porch"
      door "front door" to room "hall"
    Check in
    Vote
      door "front door" to landing "porch"
      steps "front step" to parking "lot"
    Leave
  4 barriers:
    1. parking "lot": aisle is 900 mm, under the minimum of 1525 mm
       Remedy: Cone off the next space
    2. steps "front step": a wheelchair can't use steps
       Remedy: 6 ft portable ramp
       Remedy: 12 ft portable ramp
    3. door "front door": width is 790 mm, under the minimum of 815 mm
       Remedy: Offset hinges
    4. door "front door": threshold wasn't measured
       Survey this, and check again.

0 passed, 1 failed
```

Name as many surveys as you like. A name that's repeated exactly is checked, reported and counted
once, where it first comes. Copies and other spellings, such as `a` and `./a`, count separately.

`--remedies` is optional. It exits with 0 if every site passes, 1 if some fail, and 2 if a file
can't be read or has a mistake in it, or a site can't be settled. Any other code means that it
didn't finish, or that its output was lost.

A landing has to be on the way. A route has three parts: to check-in, to the booth, and back. No
place comes twice within a part, so going out to a landing and back, or round a loop, doesn't help.

A site with very many loops and barriers can have too many routes to try. Its report then says so,
and gives the best route found and the fewest barriers that any route could have. `--exhaustive`
tries them all, which can take very long. Pass or fail is the same either way. **This can happen on
just 16 places,** as in a row of 14 ramps with no landings and steps beside each, which is shown 17
barriers where 13 would do. It can also happen in a mesh of paths with landings off to the side.

### The limit on effort

Without `--exhaustive`, the search for a usable route gets **two tries, of 3 billion steps each.**
With `--plan`, the search for whether there's a plan gets two more. Steps are counted and not timed,
so the outcome is the same on every run and every machine. A try takes 1 to 4 s on a small site. On
one with thousands of places or arrivals, it can take 10 s or more, and gigabytes of memory.

The first try looks for the shortest usable route, and the second for any. If neither settles it,
the survey **couldn't be checked.** It gets no report, standard error names it and `--exhaustive`,
later surveys are checked, and the exit code is 2. `--exhaustive` has no limit, and can take hours.

What can be refused is a mesh of paths that the route has to cross, between ramps that need a
landing, where side trips reach one but a way through is hard to find or to rule out. A plaza of 6
by 6 crossings with two patios was settled for each of 600 random layouts, most of them at once. At
7 by 7 and above, some layouts are refused. So is a site that fails and has 3,000 arrivals, though
it's instant with 200.

A garden off to the side is quick, even with 10,000 places. If it's that large and also sloped, with
several arrivals, it can take half a minute and 8 GB.

## Plans

`--plan` needs `--remedies`. After each failing site's report, it prints the fewest items that give
the site a usable route, and that route, which needn't be the one with the fewest barriers. An item
is one remedy at one place or link. In a tie, remedies that come earlier in the list win, and then
the shorter route. PASS, FAIL and the exit code don't change. With Grange Hall's threshold measured
as 20 mm, and `stock=0` on the threshold ramp, the output ends:

```
  Plan, 4 items:
    1. parking "lot": Cone off the next space
    2. steps "front step": 6 ft portable ramp
    3. door "front door": Threshold ramp
    4. door "front door": Offset hinges
  Route with the plan:
    Arrive at parking "lot"
      ...
    Leave

0 passed, 1 failed
With remedies, 1 can be opened and 0 can't
To bring:
  1 x Threshold ramp (1 short)
  1 x 6 ft portable ramp
  1 x Offset hinges
  1 x Cone off the next space
```

Enlargements on one thing don't add up, and a portable ramp adds the height that it climbs to the
rise between landings unless it's gentle enough to be exempt. NOTES.md has all the rules.

If there are too many routes to try, the heading says `(a better one may exist)`. That plan still
works and needs all of its items, but on a very large site it can be far from the best. This can
happen with 17 sets of steps in a row and no landing, or a mesh of some hundreds of places that the
route has to cross and that's full of barriers. `--exhaustive` finds the best, which can take very
long. A garden off to the side is quick, even with 10,000 places.

"No plan" is always exact. It's like pass or fail for the site with every remedy in place, so if the
limit on effort leaves that unsettled, the survey couldn't be checked, even if it's known to fail. A
mesh of 40,000 places, all joined by low steps and ramps, took 15 s and 2 GB to get a plan.

## The files

They're UTF-8 text, and examples/ has each kind. A line has a keyword, names and `field=value`
pairs, and ends with LF or CR LF. The last line needs no line end, so a file that's cut off inside a
number isn't noticed. Put a name in quotes if it has spaces.

A line that begins with `#`, even indented, is a comment. After other words, a `#` that begins a
comment needs a space, a tab or the line's end after it. So `"lobby #2"` and `lobby#2` are names,
and `lobby #2` is a mistake in the file. **`lobby # 2` still has a comment,** and names `lobby`.

**Lengths are whole millimeters.** A slope is `rise:run`, such as `1:12`, or a percent with up to
two decimals, such as `2.5%` or `0.75%`. A barrier shows it in the form that it was written in. A
rise or a slope has no sign, whichever way it goes.

**A survey** describes one site as places, and links that each join two places. Leave out a
measurement that wasn't taken, or write it as `?`. It's then a barrier.

| Line | Fields | |
|-|-|-|
| `site NAME` | | |
| `arrive PLACE...` | | Where a voter may arrive, which can't be a room |
| `check_in ROOM...`, `vote ROOM...` | | Any one of the rooms will do |
| `parking NAME` | `width` `aisle` `slope` | |
| `landing NAME`, `room NAME` | `width` `length` `slope` | Measure the clear floor |
| `junction NAME` | | A point where links meet, with no landing |
| `path NAME FROM TO`, `ramp NAME FROM TO` | `width` `rise` `run` `cross_slope` | Or `slope` in place of `rise`, but not both |
| `door NAME FROM TO` | `width` `threshold` `voting_day` | `unlocked`, `locked`, or `one_way` from FROM to TO |
| `steps NAME FROM TO` | `width` `rise` | Always a barrier. Measure them to see which ramps fit |

With a `slope`, a path or a ramp rises by that share of its run, **rounded up** to a whole
millimeter. So `slope=8% run=5000` rises 400 mm, and `slope=8% run=5001` rises 401 mm. The slope
itself is judged exactly as it's written, even if the run wasn't measured.

Any one arrival will do, even a junction. So a county that requires usable parking lists only
parking spaces as arrivals.

**The limits** need every line and field that [examples/county.limits](examples/county.limits) has,
except `exempt_up_to`. Rises add up, both up and down, until the route reaches a landing, or a room
that meets the limits for one. With `exempt_up_to=1:20`, a path or ramp that's no steeper than that
adds nothing. A slope in the limits that's steeper than 1:1 (100%) is a mistake in the file, since
it was probably written run first. A survey may have any slope.

**The remedies** are of three kinds, and each needs a name of its own. Any may have `stock`, the
whole number that the county owns. That only says what's short, and never changes a plan.

| Line | Fields | Applies to |
|-|-|-|
| `ramp NAME` | `width` `run` | Steps, a high threshold or a short steep slope, if it fits and would meet the limits for ramps |
| `unlock NAME` | | A door that's locked, or that opens only from the other side |
| `enlarge NAME` | `for`, and the gain in `width`, `length` or `aisle` | Something of that kind that's too small by no more than the gain, or a room that needs a landing and would then be one |

## What's proved, and what's tested

The proofs hold for every site, all limits and any remedies, with three gaps:
- They say that an answer is right if there is one. That the program finishes without crashing is
  only tested, and so is which sites it refuses for effort.
- They cover what's decided. Apart from the word PASS or FAIL, how that's printed is only tested.
- Where a slope and a run give a rise, they take that rise **rounded up**. So a site can fail, be
  refused a portable ramp or get "No plan", though its exact rises are just within the limits.

**Proved**
- Once a file is split into lines, names and fields, every limit, measurement, link and remedy is
  just what its line gives, and no line is dropped. A measurement is missing exactly when it's left
  out or written as `?`, except for a rise that a slope and a run give. That rise is never under the
  slope's share of the run, and is less than 1 mm over it.
- A slope is accepted only if it's a ratio or a percent in just the form above. A path or a ramp
  with both a rise and a slope is refused.
- A surveyed slope is compared with its limit, and with `exempt_up_to`, exactly as it's written,
  with no rounding or overflow. A portable ramp's slope is worked out from the rise that it climbs,
  which may have been rounded.
- The faults found in a place or a link are exactly the limits that it misses, the measurements that
  it lacks, and steps or a lock, each with the right numbers.
- The route check accepts exactly the usable routes. Those are unbroken from an arrival through
  check-in and a booth and back to that arrival, come to no place twice within a part, meet every
  limit, have no steps or missing measurements, use only doors that open in that direction, and
  never rise too far between landings.
- A failing route's barriers are all the faults on it, and each one-way door that it goes through
  backward, once each. The only others are missing landings. Those are named only where the route
  rises too far between landings, and by the amount that's given.
- A remedy is judged to remove a barrier exactly when the table above says so. A portable ramp has
  to fit as NOTES.md says, and climb no more than is allowed between landings. That the report lists
  just those remedies under the barrier is only tested.
- The advice for steps is to measure them exactly when they lack a width or a rise, and a listed
  ramp might then fit. The same goes for the slope of a path or a ramp that lacks a width or a run.
- The plan check accepts exactly the plans whose route is usable with their items in place, by the
  rules in NOTES.md.
- When plans are made, each site that's reported as failing gets its own plan or "No plan". The
  count of each remedy to bring is the total over the plans, and the shortfall is how far that's
  over the stock. That `--plan` turns plans on, and that the printed list has those numbers, is only
  tested.
- Once the limits and remedies have loaded, each survey is read once, however often it's named.
  Unless it has a mistake or its search gives up, it's checked against them and its report is
  printed. That begins with PASS if the site passes, and otherwise with FAIL.
- Given a valid command line, the exit code is 0 exactly when every survey was checked and passed, 2
  exactly when one wasn't checked, and otherwise 1.

A limit's type keeps it from being steeper than 1:1. That such a file gets its message is tested.

**Checked on every run.** The search isn't proved, so each of its answers goes through checks that
are. It's proved that they can't be skipped. If one fails, the program crashes with no verdict.
- A site passes only if the route check accepts its route.
- A site fails only if it has no usable route at all, even when the search is cut short.
- A failing site's route is unbroken, comes to no place twice within a part, and needs no landing
  besides those that are named.
- A plan is shown only if the plan check accepts it, so nothing on its route lacks a measurement.
- A site gets "No plan" only if no set of items would open it, even when the search is cut short.

**Only tested**
- That the route shown has the fewest barriers, and wins the ties in NOTES.md. That each new landing
  is needed given the others, and reports the highest rise through it. The order of the barriers.
  That a site is called unconnected only if it is, and that a search that's cut short says so and
  gives a true lower bound. These are compared with a slow model on 3,200 random sites of up to 14
  places, each with its own limits and remedies, and on 1,500 with landings off to the side. So is
  that a passing route has the fewest links. The number of barriers is also compared on 3,000 sites
  under the sample limits. Another 1,000 sites have percents, and slopes in place of rises.
- That the second try agrees with the model or with `--exhaustive`, wherever the steps run out, on
  7,000 random sites and for 2,000 plans. That plazas of up to 20 by 20 crossings get an answer or a
  refusal within 30 s, and pass if they have a walkway.
- That a plan has the fewest items and wins its ties, or says that it may not. That it needs each of
  its items, and their order. These are compared with a slow model on 12,000 random sites of up to
  10 places, both in full and with very little effort. Of those, 1,500 have percents and slopes.
- That a barrier is gone when its remedy is put in place and that spot is measured again, and that
  no enlargement that would remove one is left out. That the landings that are named are just those
  still needed once the rooms are brought up to their limits.
- Loading the files and splitting them into lines, names, fields and comments, that a good file is
  accepted, and which other mistakes are refused. Generated files are written in many styles, and
  read back.
- The rest of the report: the route, barriers, numbers and advice as they're printed, and the
  totals. The output for 800 random counties is read back and compared with the verdicts. So are
  the plans and the list of what to bring, as they're printed, for 300 more.
- Size: 5,000 surveys in one run, and a grid of 10,000 places with one arrival, on the way or off
  to the side, each take a few seconds at most. So does `--plan`, on as many surveys and on four
  such grids. Other sites can take far more, as is said above.
