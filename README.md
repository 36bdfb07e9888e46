# pollcheck

pollcheck tells county staff whether a voter in a wheelchair can use a polling place. Staff measure
the site's parking, paths, ramps, doors and rooms, and write them down in a survey. The program
holds the survey against the county's limits, and looks for one continuous route from arrival to
check-in, on to the booth, and back.

A site passes if it has such a route. If it fails, the program shows the route with the fewest
barriers, and the temporary remedies, such as portable ramps, that would remove them.

## Checking a site

Build the program once, by running `stet release -o out/pollcheck` in this folder.

A survey is a text file that lists a site's places and the links between them. Here's a short one.

```
$ cat examples/firehouse.survey
site "Old Firehouse"

# Where voters arrive, check in and vote.
arrive    lot
check_in  hall
vote      hall

# The places. Lengths are in millimeters.
parking  lot    width=2600  aisle=1600   slope=1:50
landing  porch  width=1600  length=1600  slope=1.5%
room     hall   width=6000  length=9000  slope=0%

# The links. Each has a name, and then the two places that it joins.
steps  curb          lot porch   width=1500  rise=150
door   "front door"  porch hall  width=790   threshold=10  voting_day=unlocked
```

To check it, name the county's limits, its list of remedies if it has one, and the survey.

```
$ out/pollcheck --limits examples/county.limits --remedies examples/county.remedies examples/firehouse.survey
FAIL Old Firehouse (examples/firehouse.survey)
  Route with the fewest barriers:
    Arrive at parking "lot"
      steps "curb" to landing "porch"
      door "front door" to room "hall"
    Check in
    Vote
      door "front door" to landing "porch"
      steps "curb" to parking "lot"
    Leave
  2 barriers:
    1. steps "curb": a wheelchair can't use steps
       Remedy: 6 ft portable ramp
       Remedy: 12 ft portable ramp
    2. door "front door": width is 790 mm, under the minimum of 815 mm
       Remedy: Offset hinges

0 passed, 1 failed
```

A remedy doesn't make a site pass. Staff put it in place, measure again, and check the new survey.
There are two longer surveys to try: examples/library.survey passes, and examples/grange.survey
fails.

You can name as many surveys as you like. A name that's repeated exactly is checked, reported and
counted once, where it first comes. **Copies and other spellings, such as `a` and `./a`, count
separately.**

The program exits with 0 if every site passes, and with 1 if some fail. It exits with 2 if a file
can't be read or has a mistake in it, or if a site has [too many routes](#limits-on-size-and-effort)
to settle. A survey that's refused doesn't stop the others from being checked, but bad limits or
remedies stop the run. Any other code means that the program didn't finish, or that its output was
lost.

## Planning what to bring

Add `--plan` to learn which failing sites the remedies can open. It needs `--remedies`. After each
failing site's report, the program prints the fewest items that give the site a usable route. An
item is one remedy at one place or link. The output ends with what to bring for all the sites
together.

```
$ out/pollcheck --limits examples/county.limits --remedies examples/county.remedies --plan examples/firehouse.survey
FAIL Old Firehouse (examples/firehouse.survey)
  Route with the fewest barriers:
    Arrive at parking "lot"
      steps "curb" to landing "porch"
      door "front door" to room "hall"
    Check in
    Vote
      door "front door" to landing "porch"
      steps "curb" to parking "lot"
    Leave
  2 barriers:
    1. steps "curb": a wheelchair can't use steps
       Remedy: 6 ft portable ramp
       Remedy: 12 ft portable ramp
    2. door "front door": width is 790 mm, under the minimum of 815 mm
       Remedy: Offset hinges
  Plan, 2 items:
    1. steps "curb": 6 ft portable ramp
    2. door "front door": Offset hinges
  Route with the plan:
    Arrive at parking "lot"
      steps "curb" to landing "porch"
      door "front door" to room "hall"
    Check in
    Vote
      door "front door" to landing "porch"
      steps "curb" to parking "lot"
    Leave

0 passed, 1 failed
With remedies, 1 can be opened and 0 can't
To bring:
  1 x 6 ft portable ramp
  1 x Offset hinges
```

A plan doesn't change PASS, FAIL or the exit code, and its route needn't be the one with the fewest
barriers. In a tie, remedies that come earlier in the list win, and then the shorter route. If the
county owns too few of a remedy, its line ends with a note such as `(1 short)`.

A site that no items can open gets "No plan". That can happen even if each barrier has a remedy,
since a portable ramp can add to the rise between landings. [NOTES.md](NOTES.md) has all the rules
for plans.

## Writing the files

All three kinds of file are UTF-8 text. A line has a keyword, names and `field=value` pairs, and
ends with LF or CR LF. Put a name in quotes if it has spaces. The last line needs no line end, so
**a file that's cut off inside a number isn't noticed.**

A line that begins with `#`, even indented, is a comment. After other words, a `#` that begins a
comment needs a space, a tab or the line's end after it. So `"lobby #2"` and `lobby#2` are names,
and `lobby #2` is a mistake in the file. **`lobby # 2` still has a comment,** and names `lobby`.

**Lengths are whole millimeters.** A slope is `rise:run`, such as `1:12`, or a percent with up to
two decimals, such as `2.5%` or `0.75%`. A barrier shows it in the form that it was written in. A
rise or a slope has no sign, whichever way it goes.

### Surveys

A survey describes one site. Leave out a measurement that wasn't taken, or write it as `?`. It's
then a barrier.

| Line | Fields | |
|-|-|-|
| `site NAME` | | |
| `arrive PLACE...` | | Where a voter may arrive, which can't be a room |
| `check_in ROOM...`, `vote ROOM...` | | Any one of the rooms will do |
| `parking NAME` | `width` `aisle` `slope` | |
| `landing NAME`, `room NAME` | `width` `length` `slope` | Measure the clear floor |
| `junction NAME` | | A point where links meet, with no landing |
| `path NAME FROM TO`, `ramp NAME FROM TO` | `width` `rise` `run` `cross_slope` | Or `slope` in place of `rise`, but not both |
| `door NAME FROM TO` | `width` `threshold` `voting_day` | `unlocked`, `locked`, or `one_way` from FROM to TO |
| `steps NAME FROM TO` | `width` `rise` | Always a barrier. Measure them to see which ramps fit |

With a `slope`, a path or a ramp rises by that share of its run, **rounded up** to a whole
millimeter. So `slope=8% run=5000` rises 400 mm, and `slope=8% run=5001` rises 401 mm. The slope
itself is judged exactly as it's written, even if the run wasn't measured. Rounding can fail a
stretch of such links by under 1 mm for each, or turn down a portable ramp by under 1 mm.

Any one arrival will do, even a junction. So a county that requires usable parking lists only
parking spaces as arrivals.

### Limits

The limits need every line and field that [examples/county.limits](examples/county.limits) has,
except `exempt_up_to`. Rises add up, both up and down, until the route reaches a landing, or a room
that meets the limits for one. With `exempt_up_to=1:20`, a path or ramp that's no steeper than that
adds nothing. A slope in the limits that's steeper than 1:1 (100%) is a mistake in the file, since
it was probably written run first. A survey may have any slope.

A landing has to be on the way. A route has three parts: to check-in, to the booth, and back. No
place comes twice within a part, so going out to a landing and back, or round a loop, doesn't help.

### Remedies

There are three kinds of remedy, and [examples/county.remedies](examples/county.remedies) has each.
Every remedy needs a name of its own. Any may have `stock`, the whole number that the county owns.
That only says what's short, and never changes a plan.

| Line | Fields | Applies to |
|-|-|-|
| `ramp NAME` | `width` `run` | Steps, a high threshold or a short steep slope, if it fits and would meet the limits for ramps |
| `unlock NAME` | | A door that's locked, or that opens only from the other side |
| `enlarge NAME` | `for`, and the gain in `width`, `length` or `aisle` | Something of that kind that's too small by no more than the gain, or a room that needs a landing and would then be one |

## Limits on size and effort

There's no cap on a site's size, and ordinary sites are checked at once. But a site with many loops
can have too many routes to try, so the search limits its effort. Work is counted and not timed, so
the outcome is the same on every run and every machine. `--exhaustive` removes the limits, and can
then take hours.

**A failing site may be shown a route that isn't its best.** Its report then says so, and gives the
fewest barriers that any route could have. Pass or fail is the same either way. This can happen on
just 16 places, as in a row of 14 ramps with no landings and steps beside each, which is shown 17
barriers where 13 would do. It can also happen in a mesh of paths with landings off to the side.

**A plan may not be the best.** Its heading then says `(a better one may exist)`. That plan still
works and needs all of its items, but on a very large site it can be far from the best. This can
happen with 17 sets of steps in a row and no landing, or with a mesh of some hundreds of places that
the route has to cross and that's full of barriers. "No plan" is always exact.

**A site may be refused.** The search for a usable route gets two tries, of 3 billion units of work
each. The first looks for the shortest usable route, and the second for any. If neither settles it,
the survey couldn't be checked. It gets no report, standard error names it and `--exhaustive`, and
the exit code is 2. With `--plan`, the search for whether there's a plan gets two more tries. If
those run out, the survey is refused in the same way, even though it's known to fail. It isn't
counted as failed, or among those that can or can't be opened.

What can be refused is a mesh of paths that the route has to cross, between ramps that need a
landing, where side trips reach one but a way through is hard to find or to rule out. A plaza of 6
by 6 crossings with two patios was settled for each of 600 random layouts, most of them at once. At
7 by 7 and above, some layouts are refused. So is a site that fails and has 3,000 arrivals, though
it's instant with 200.

**Huge sites take time and memory.**
- One try takes 1 to 4 s on a small site. On one with thousands of places or arrivals, it can take
  10 s or more, and gigabytes of memory.
- A garden off to the side is quick, even with 10,000 places and with `--plan`. If it's that large
  and also sloped, with several arrivals, it can take half a minute and 8 GB.
- A mesh of 40,000 places, all joined by low steps and ramps, took 15 s and 2 GB to get a plan.

## What's proved, and what's tested

The proofs hold for every site, all limits and any remedies, with three gaps:
- They say that an answer is right if there is one. That the program finishes without crashing is
  only tested, and so is which sites it refuses for effort.
- They cover what's decided. Apart from the word PASS or FAIL, how that's printed is only tested.
- Where a slope and a run give a rise, they take that rise **rounded up**. So a site can fail, be
  refused a portable ramp or get "No plan", though its exact rises are just within the limits.

**Proved**
- Once a file is split into lines, names and fields, every limit, measurement, link and remedy is
  just what its line gives, and no line is dropped. A measurement is missing exactly when it's left
  out or written as `?`, except for a rise that a slope and a run give. That rise is never under the
  slope's share of the run, and is less than 1 mm over it.
- A slope is accepted only if it's a ratio or a percent in just the form above. A path or a ramp
  with both a rise and a slope is refused.
- A surveyed slope is compared with its limit, and with `exempt_up_to`, exactly as it's written,
  with no rounding or overflow. A portable ramp's slope is worked out from the rise that it climbs,
  which may have been rounded.
- The faults found in a place or a link are exactly the limits that it misses, the measurements that
  it lacks, and steps or a lock, each with the right numbers.
- The route check accepts exactly the usable routes. Those are unbroken from an arrival through
  check-in and a booth and back to that arrival, come to no place twice within a part, meet every
  limit, have no steps or missing measurements, use only doors that open in that direction, and
  never rise too far between landings.
- A failing route's barriers are all the faults on it, and each one-way door that it goes through
  backward, once each. The only others are missing landings. Those are named only where the route
  rises too far between landings, and by the amount that's given.
- A remedy is judged to remove a barrier exactly when the table above says so. A portable ramp has
  to fit as NOTES.md says, and climb no more than is allowed between landings. That the report lists
  just those remedies under the barrier is only tested.
- The advice for steps is to measure them exactly when they lack a width or a rise, and a listed
  ramp might then fit. The same goes for the slope of a path or a ramp that lacks a width or a run.
- The plan check accepts exactly the plans whose route is usable with their items in place, by the
  rules in NOTES.md.
- When plans are made, each site that's reported as failing gets its own plan or "No plan". The
  count of each remedy to bring is the total over the plans, and the shortfall is how far that's
  over the stock. That `--plan` turns plans on, and that the printed list has those numbers, is only
  tested.
- Once the limits and remedies have loaded, each survey is read once, however often it's named.
  Unless it has a mistake or its search gives up, it's checked against them and its report is
  printed. That begins with PASS if the site passes, and otherwise with FAIL.
- Given a valid command line, the exit code is 0 exactly when every survey was checked and passed, 2
  exactly when one wasn't checked, and otherwise 1.

A limit's type keeps it from being steeper than 1:1. That such a file gets its message is tested.

**Checked on every run.** The search isn't proved, so each of its answers goes through checks that
are. It's proved that they can't be skipped. If one fails, the program crashes with no verdict.
- A site passes only if the route check accepts its route.
- A site fails only if it has no usable route at all, even when the search is cut short.
- A failing site's route is unbroken, comes to no place twice within a part, and needs no landing
  besides those that are named.
- A plan is shown only if the plan check accepts it, so nothing on its route lacks a measurement.
- A site gets "No plan" only if no set of items would open it, even when the search is cut short.

**Only tested**
- Verdicts are compared with a slow model on 3,200 random sites of up to 14 places, each with its
  own limits and remedies, on 1,500 with landings off to the side, and on 1,000 with percents and
  slopes in place of rises. The number of barriers is also compared on 3,000 sites under the sample
  limits. Only these tests show that:
  - a passing route has the fewest links, and a failing one has the fewest barriers, wins the ties
    in NOTES.md and lists its barriers in order;
  - each new landing is needed given the others, and reports the highest rise through it;
  - a site is called unconnected only if it is;
  - a search that's cut short says so, and gives a true lower bound.
- The second try is compared with the model or with `--exhaustive`, wherever the effort runs out, on
  7,000 random sites and for 2,000 plans. Plazas of up to 20 by 20 crossings get an answer or a
  refusal within 30 s, and pass if they have a walkway.
- Plans are compared with a slow model on 12,000 random sites of up to 10 places, both in full and
  with very little effort. Of those, 1,500 have percents and slopes. Only these tests show that a
  plan has the fewest items and wins its ties, or says that it may not, and that it needs each of
  its items and lists them in order.
- A barrier is gone when its remedy is put in place and that spot is measured again, and no
  enlargement that would remove one is left out. The landings that are named are just those still
  needed once the rooms are brought up to their limits.
- Generated files are written in many styles and read back, to test that good files are accepted and
  are split into the right lines, names, fields and comments. Other tests cover which mistakes are
  refused.
- The output for 800 random counties is read back and compared with the verdicts, to test the
  routes, barriers, numbers, advice and totals as they're printed. So are the plans and the list of
  what to bring, for 300 more.
- A run of 5,000 surveys takes a few seconds at most, and so does a grid of 10,000 places with one
  arrival, on the way or off to the side. The same goes for `--plan`, on as many surveys and on four
  such grids. Other sites can take far more, as is said above.
