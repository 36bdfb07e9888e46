# pollcheck

Checks surveyed polling places for a continuous wheelchair route from arrival to check-in, to the
booth and back. For a site that fails, it shows the route with the fewest barriers, and the
temporary remedies that would remove them.

    stet release -o out/pollcheck
    out/pollcheck --limits examples/county.limits --remedies examples/county.remedies examples/grange.survey

```
FAIL Grange Hall (examples/grange.survey)
  Route with the fewest barriers:
    Arrive at parking "lot"
      steps "front step" to landing "porch"
      door "front door" to room "hall"
    Check in
    Vote
      door "front door" to landing "porch"
      steps "front step" to parking "lot"
    Leave
  4 barriers:
    1. parking "lot": aisle is 900 mm, under the minimum of 1525 mm
       Remedy: Cone off the next space
    2. steps "front step": a wheelchair can't use steps
       Remedy: 6 ft portable ramp
       Remedy: 12 ft portable ramp
    3. door "front door": width is 790 mm, under the minimum of 815 mm
       Remedy: Offset hinges
    4. door "front door": threshold wasn't measured
       Survey this, and check again.

0 passed, 1 failed
```

Name as many surveys as you like. `--remedies` is optional. It exits with 0 if every site passes, 1
if some fail, and 2 if a file can't be read or has a mistake in it.

A site with very many loops and barriers can have too many routes to try. Its report then says so,
and gives the best route found and the fewest barriers that any route could have. `--exhaustive`
tries them all, which can take very long. Pass or fail is the same either way.

## The files

They're plain text, and examples/ has each kind. A line has a keyword, names and `field=value`
pairs. Put a name in quotes if it has spaces, and begin a comment with `#`. **Lengths are whole
millimeters.** A slope is `rise:run`, such as `1:12`. A rise has no sign, whichever way it goes.

**A survey** describes one site as places, and links that each join two places. Leave out a
measurement that wasn't taken, or write it as `?`. It's then a barrier.

| Line | Fields | |
|-|-|-|
| `site NAME` | | |
| `arrive PLACE...` | | Where a voter may arrive, which can't be a room |
| `check_in ROOM...`, `vote ROOM...` | | Any one of the rooms will do |
| `parking NAME` | `width` `aisle` `slope` | |
| `landing NAME`, `room NAME` | `width` `length` `slope` | Measure the clear floor |
| `junction NAME` | | A point where links meet, with no landing |
| `path NAME FROM TO`, `ramp NAME FROM TO` | `width` `rise` `run` `cross_slope` | |
| `door NAME FROM TO` | `width` `threshold` `voting_day` | `unlocked`, `locked`, or `one_way` from FROM to TO |
| `steps NAME FROM TO` | `width` `rise` | Always a barrier. Measure them to see which ramps fit |

**The limits** need every line and field that [examples/county.limits](examples/county.limits) has,
except `exempt_up_to`. Rises add up, both up and down, until the route reaches a landing, or a room
that meets the limits for one. With `exempt_up_to=1:20`, a path or ramp that's no steeper than that
adds nothing.

**The remedies** are of three kinds.

| Line | Fields | Applies to |
|-|-|-|
| `ramp NAME` | `width` `run` | Steps, a high threshold or a short steep slope, if it fits and would meet the limits for ramps |
| `unlock NAME` | | A door that's locked, or that opens only from the other side |
| `enlarge NAME` | `for`, and the gain in `width`, `length` or `aisle` | Something of that kind that's too small by no more than the gain |

## What's proved, and what's tested

Proved, for every site and all limits, once the files have been read:
- Slopes are compared exactly, with no rounding or overflow.
- A place or a link is found faultless exactly when it's fully measured and meets its limits.
- The route check accepts exactly the usable routes. Those are unbroken from an arrival through
  check-in and a booth and back to that arrival, meet every limit, have no steps or missing
  measurements, use only doors that open in that direction, and never rise too far between landings.
- No remedy is offered for a missing measurement. An enlargement that's offered gains enough, and a
  portable ramp that's offered meets the limits on a ramp's width, slope and rise.

Checked on every run: a site passes only if that route check accepts its route, and a route is shown
with barriers only if the check rejects it. It's proved that the check can't be skipped.

Only tested:
- That a usable route is found whenever there is one, that the route shown has the fewest barriers,
  and that all its barriers are named. These are compared with a slow model on 3,000 random sites.
- Whether a portable ramp fits its spot, and that every remedy that applies is offered.
- Reading the files, the report's words and numbers, and the exit codes.
- Size: 5,000 surveys in one run, and a site of 10,000 places, each take a few seconds at most.
