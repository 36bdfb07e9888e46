// What it means to be accessible, in the spec's terms. Nothing here runs, or calls the code that's
// proved against it.
import ./barriers { Barrier }
import ./faults { Fault, Measure }
import ./limits { FloorLimits, Limits, WayLimits }
import ./plan { Item, Plan }
import ./remedies { Enlargement, PortableRamp, Remedy }
import ./route { Route }
import ./site { Feature, Floor, Link, Place, PlaceId, Site, Spot, Steps, Way }
import ./slope { Length, Run, Slope }
import ./written

// Each of these three is false of a missing measurement.
spec fn at_least(measured: Length?, limit: Int) -> Bool { measured is some(n) and n >= limit }

spec fn at_most(measured: Length?, limit: Int) -> Bool { measured is some(n) and n <= limit }

spec fn no_steeper(measured: Slope?, limit: Slope) -> Bool {
  measured is some(slope) and slope.rise * limit.run <= limit.rise * slope.run
}

// How far a way rises, if that's known. A slope gives its share of the run, rounded up.
pub spec fn way_rise(way: Way) -> Length? {
  claim if way.incline is some(:slope(given)) and way.run is some(run) {
    result is some(rise) and written.is_share(rise, given, run)
  }

  match (way.incline, way.run) {
    (some(:rise(measured)), _) => measured
    (some(:slope(given)), some(run)) => (run * given.rise).ceil_div(given.run)
    (some(:slope(_)), none) | (none, _) => none
  }
}

// A slope that was given is judged as it's written, and not by the rise that's rounded from it.
spec fn way_no_steeper(way: Way, limit: Slope) -> Bool {
  way.incline is some(incline) and way.run is some(run) and match incline {
    :rise(rise) => rise * limit.run <= limit.rise * run
    :slope(given) => no_steeper(given, limit)
  }
}

pub spec fn floor_meets(floor: Floor, limits: FloorLimits) -> Bool {
  at_least(floor.width, limits.min_width)
    and at_least(floor.length, limits.min_length)
    and no_steeper(floor.slope, limits.max_slope)
}

pub spec fn place_meets(place: Place, limits: Limits) -> Bool {
  match place.kind {
    :parking(space) => at_least(space.width, limits.parking.min_width)
      and at_least(space.aisle, limits.parking.min_aisle)
      and no_steeper(space.slope, limits.parking.max_slope)
    :landing(floor) => floor_meets(floor, limits.landing)
    :room(floor) => floor_meets(floor, limits.room)
    :junction => true
  }
}

pub spec fn way_meets(way: Way, limits: WayLimits) -> Bool {
  at_least(way.width, limits.min_width)
    and way_no_steeper(way, limits.max_slope)
    and no_steeper(way.cross_slope, limits.max_cross_slope)
}

// What a link adds to the rise between landings, as far as it's known.
pub spec fn rise_of(link: Link, limits: Limits) -> Int {
  claim result >= 0

  match link.kind {
    :path(way) | :ramp(way) => {
      is_exempt = limits.rise.exempt_up_to is some(gentle) and way_no_steeper(way, gentle)
      if is_exempt { 0 } else { way_rise(way) else 0 }
    }
    :steps(steps) => steps.rise else 0
    :door(_) => 0
  }
}

// Whether a link meets every limit that's the same in both directions.
pub spec fn link_meets(link: Link, limits: Limits) -> Bool {
  rise_of(link, limits) <= limits.rise.max_between_landings and match link.kind {
    :path(way) => way_meets(way, limits.path)
    :ramp(way) => way_meets(way, limits.ramp)
    :door(door) => at_least(door.width, limits.door.min_width)
      and at_most(door.threshold, limits.door.max_threshold)
      and (door.voting_day == :unlocked or door.voting_day == :one_way)
    :steps(_) => false
  }
}

// Whether a link takes a voter from one place to the other, without going backward through a
// one-way door.
pub spec fn leads(link: Link, from: PlaceId, to: PlaceId) -> Bool {
  is_one_way = link.kind is :door(door) and door.voting_day == :one_way
  (link.from == from and link.to == to) or (link.from == to and link.to == from and not is_one_way)
}

pub spec fn is_measured_landing(place: Place, limits: Limits) -> Bool {
  (place.kind is :landing(floor) | :room(floor)) and floor_meets(floor, limits.landing)
}

// No part of a route rises more than `limit` without a landing. `rises[i]` is between the stops
// i and i + 1.
pub spec fn has_enough_landings(rises: [Int], is_landing: [Bool], limit: Int) -> Bool {
  is_landing.size == rises.size + 1 and every to in 0..=rises.size {
    every from in 0..to {
      rises[from..to].sum() <= limit or any stop in from + 1..to { is_landing[stop] }
    }
  }
}

// The route's three parts meet at check-in and at the booth. No place comes twice within a part,
// counting both of its ends.
pub spec fn has_no_side_trip(route: Route) -> Bool {
  every later in 0..route.places.size {
    every earlier in 0..later {
      route.places[earlier] != route.places[later]
        or earlier < route.check_in_at < later
        or earlier < route.vote_at < later
    }
  }
}

// The route starts at an arrival, visits check-in and then a booth, and ends where it started.
pub spec fn is_round_trip(route: Route, site: Site) -> Bool {
  route.places.size == route.links.size + 1
    and route.check_in_at <= route.vote_at < route.places.size
    and site.arrivals.has(route.places[0])
    and site.check_ins.has(route.places[route.check_in_at])
    and site.booths.has(route.places[route.vote_at])
    and route.places[route.links.size] == route.places[0]
    and has_no_side_trip(route)
}

pub spec fn is_usable(route: Route, site: Site, limits: Limits) -> Bool {
  is_round_trip(route, site)
    and every id in route.places {
      Int(id) < site.places.size and place_meets(site.places[id], limits)
    }
    and every i, id in route.links {
      Int(id) < site.links.size
        and leads(site.links[id], route.places[i], route.places[i + 1])
        and link_meets(site.links[id], limits)
    }
    and has_enough_landings(
      route.links.map(id => rise_of(site.links[id], limits)),
      route.places.map(id => is_measured_landing(site.places[id], limits)),
      limits.rise.max_between_landings,
    )
}

// Each of these three says whether `fault` is what's wrong with one measurement.
spec fn is_under(fault: Fault, measure: Measure, measured: Length?, limit: Length) -> Bool {
  actual = measured else return fault == :unmeasured(measure)
  actual < limit and fault == :too_small(measure, actual, limit)
}

spec fn is_over(fault: Fault, measure: Measure, measured: Length?, limit: Length) -> Bool {
  actual = measured else return fault == :unmeasured(measure)
  actual > limit and fault == :too_high(measure, actual, limit)
}

spec fn is_steeper(fault: Fault, measure: Measure, measured: Slope?, limit: Slope) -> Bool {
  actual = measured else return fault == :unmeasured(measure)
  not no_steeper(actual, limit) and fault == :too_steep(measure, actual, limit)
}

pub spec fn floor_has(floor: Floor, fault: Fault, limits: FloorLimits) -> Bool {
  is_under(fault, :width, floor.width, limits.min_width)
    or is_under(fault, :length, floor.length, limits.min_length)
    or is_steeper(fault, :slope, floor.slope, limits.max_slope)
}

pub spec fn place_has(place: Place, fault: Fault, limits: Limits) -> Bool {
  match place.kind {
    :parking(space) => is_under(fault, :width, space.width, limits.parking.min_width)
      or is_under(fault, :aisle, space.aisle, limits.parking.min_aisle)
      or is_steeper(fault, :slope, space.slope, limits.parking.max_slope)
    :landing(floor) => floor_has(floor, fault, limits.landing)
    :room(floor) => floor_has(floor, fault, limits.room)
    :junction => false
  }
}

pub spec fn way_has(way: Way, fault: Fault, limits: WayLimits) -> Bool {
  is_under(fault, :width, way.width, limits.min_width)
    or (way.incline is none and fault == :unmeasured(:rise))
    or (way.run is none and fault == :unmeasured(:run))
    or (way.incline is some(:slope(given)) and is_steeper(fault, :slope, given, limits.max_slope))
    or (way.incline is some(:rise(rise))
      and way.run is some(run)
      and is_steeper(fault, :slope, Slope { rise, run }, limits.max_slope))
    or is_steeper(fault, :cross_slope, way.cross_slope, limits.max_cross_slope)
}

// Whether a link has this fault in both directions.
pub spec fn link_has(link: Link, fault: Fault, limits: Limits) -> Bool {
  is_too_high = fault is :too_high(:rise, rise, limit)
    and rise == rise_of(link, limits)
    and limit == limits.rise.max_between_landings
    and rise > limit

  match link.kind {
    :path(way) => way_has(way, fault, limits.path) or is_too_high
    :ramp(way) => way_has(way, fault, limits.ramp) or is_too_high
    :door(door) => is_under(fault, :width, door.width, limits.door.min_width)
      or is_over(fault, :threshold, door.threshold, limits.door.max_threshold)
      or (door.voting_day == :locked and fault == :locked)
      or (door.voting_day is none and fault == :lock_unknown)
    :steps(_) => fault == :steps
  }
}

// Where the rise starts again, when barriers are counted. A landing that misses its limits does.
pub spec fn counts_as_landing(place: Place, limits: Limits) -> Bool {
  place.kind is :landing(_) or (place.kind is :room(floor) and will_be_landing(floor, 0, 0, limits))
}

// Once it's this much wider and longer, the room meets each limit for landings, or has a barrier
// that can't be removed without meeting it.
spec fn will_be_landing(floor: Floor, wider: Int, longer: Int, limits: Limits) -> Bool {
  (room, landing) = (limits.room, limits.landing)
  (at_least(floor.width, landing.min_width - wider) or room.min_width >= landing.min_width)
    and (at_least(floor.length, landing.min_length - longer)
      or room.min_length >= landing.min_length)
    and (no_steeper(floor.slope, landing.max_slope)
      or (not no_steeper(floor.slope, room.max_slope)
        and no_steeper(room.max_slope, landing.max_slope)))
}

// Whether a voter who follows the route meets this barrier, leaving aside missing landings.
pub spec fn is_on_route(barrier: Barrier, route: Route, site: Site, limits: Limits) -> Bool {
  any stop in 0..route.places.size { is_met_at(barrier, stop, route, site, limits) }
}

// The same for one stop, and the link that leaves it.
pub spec fn is_met_at(
  barrier: Barrier,
  stop: Int,
  route: Route,
  site: Site,
  limits: Limits,
) -> Bool {
  match barrier.spot {
    :place(id) => route.places.get(stop) == id
      and site.places.get(Int(id)) is some(place)
      and place_has(place, barrier.fault, limits)
    :link(id) => route.links.get(stop) == id
      and site.links.get(Int(id)) is some(link)
      and (link_has(link, barrier.fault, limits)
        or (barrier.fault is :wrong_way
          and link.kind is :door(door)
          and door.voting_day == :one_way
          and route.places.get(stop) != link.from))
  }
}

// The route is a round trip, and each link joins the stops on either side of it. It may have
// barriers.
pub spec fn is_unbroken(route: Route, site: Site) -> Bool {
  is_round_trip(route, site)
    and every id in route.places { Int(id) < site.places.size }
    and every i, id in route.links {
      Int(id) < site.links.size and joins(site.links[id], route.places[i], route.places[i + 1])
    }
}

spec fn joins(link: Link, a: PlaceId, b: PlaceId) -> Bool {
  (link.from == a and link.to == b) or (link.from == b and link.to == a)
}

// These two stops are landings or ends of the route, and have no landing between them.
pub spec fn is_stretch(from: Int, to: Int, is_landing: [Bool]) -> Bool {
  0 <= from < to < is_landing.size
    and (from == 0 or is_landing[from])
    and (to == is_landing.size - 1 or is_landing[to])
    and every stop in from + 1..to { not is_landing[stop] }
}

// Some stretch passes through the place, and rises by just this much.
pub spec fn rises_through(
  place: PlaceId,
  rise: Int,
  places: [PlaceId],
  rises: [Int],
  is_landing: [Bool],
) -> Bool {
  places.size == is_landing.size and places.size == rises.size + 1 and any to in 0..places.size {
    any from in 0..to {
      is_stretch(from, to, is_landing)
        and places[from + 1..to].has(place)
        and rises[from..to].sum() == rise
    }
  }
}

// If the barrier is a missing landing, the route does rise that far between landings there, and
// that's over the county's limit.
pub spec fn is_true_of_rise(barrier: Barrier, route: Route, site: Site, limits: Limits) -> Bool {
  :no_landing(rise, limit) = barrier.fault else return true
  is_unbroken(route, site)
    and limit == limits.rise.max_between_landings
    and rise > limit
    and barrier.spot is :place(place)
    and rises_through(
      place,
      rise,
      route.places,
      route.links.map(id => rise_of(site.links[id], limits)),
      route.places.map(id => counts_as_landing(site.places[id], limits)),
    )
}

// With the new landings that these barriers call for, the route never rises too far between
// landings, except within a link that's too high by itself.
pub spec fn name_enough_landings(
  named: [Barrier],
  route: Route,
  site: Site,
  limits: Limits,
) -> Bool {
  limit = limits.rise.max_between_landings
  is_unbroken(route, site)
    and has_enough_landings(
      route.links.map(id => min(rise_of(site.links[id], limits), limit)),
      route.places.map(
        id => calls_for_landing(named, id) or counts_as_landing(site.places[id], limits)
      ),
      limit,
    )
}

pub spec fn calls_for_landing(named: [Barrier], place: PlaceId) -> Bool {
  any barrier in named {
    barrier.spot == :place(place) and barrier.fault is :no_landing(_, _)
  }
}

// Each of these is a barrier on the route and is named once, and none is left out.
pub spec fn are_the_barriers(named: [Barrier], route: Route, site: Site, limits: Limits) -> Bool {
  named.all_distinct(barrier => barrier)
    and every barrier: Barrier {
      barrier.fault is :no_landing(_, _)
        or named.has(barrier) == is_on_route(barrier, route, site, limits)
    }
    and every barrier in named { is_true_of_rise(barrier, route, site, limits) }
    and name_enough_landings(named, route, site, limits)
}

// Whether some route could meet this fault there.
pub spec fn can_have(spot: Spot, fault: Fault, site: Site, limits: Limits) -> Bool {
  match spot {
    :place(id) => Int(id) < site.places.size
      and (place_has(site.places[id], fault, limits) or fault is :no_landing(_, _))
    :link(id) => Int(id) < site.links.size
      and (link_has(site.links[id], fault, limits)
        or (fault is :wrong_way and site.links[id].kind is :door(_)))
  }
}

// What a portable ramp has to climb to get over a link.
pub spec fn height_of(link: Link) -> Length? {
  match link.kind {
    :path(way) | :ramp(way) => way_rise(way)
    :steps(steps) => steps.rise
    :door(door) => door.threshold
  }
}

pub spec fn ramp_meets(width: Int, rise: Int, run: Int, limits: Limits) -> Bool {
  width >= limits.ramp.min_width
    and rise <= limits.rise.max_between_landings
    and rise * limits.ramp.max_slope.run <= limits.ramp.max_slope.rise * run
}

// Whether a portable ramp is known to fit a link. At a threshold, it lies in front of the door.
spec fn ramp_fits(width: Int, run: Int, link: Link) -> Bool {
  match link.kind {
    :path(way) | :ramp(way) => at_least(way.width, width) and way.run is some(long) and long <= run
    :steps(steps) => at_least(steps.width, width)
    :door(_) => true
  }
}

// The barrier is steps that lack a measurement, and it could turn out so that a listed ramp does.
pub spec fn are_steps_worth_measuring(
  barrier: Barrier,
  remedies: [Remedy],
  site: Site,
  limits: Limits,
) -> Bool {
  barrier.spot is :link(id)
    and site.links[id].kind is :steps(steps)
    and (steps.width is none or steps.rise is none)
    and any remedy in remedies { could_fit_steps(remedy, steps, limits) }
}

pub spec fn could_fit_steps(remedy: Remedy, steps: Steps, limits: Limits) -> Bool {
  remedy.kind is :ramp(ramp) and any width: Length {
    any rise: Length { would_fit_steps(ramp, steps, width, rise, limits) }
  }
}

// The steps may have this width and rise, and the ramp would then remove them.
pub spec fn would_fit_steps(
  ramp: PortableRamp,
  steps: Steps,
  width: Length,
  rise: Length,
  limits: Limits,
) -> Bool {
  (steps.width is none or steps.width == width)
    and (steps.rise is none or steps.rise == rise)
    and width >= ramp.width
    and ramp_meets(ramp.width, rise, ramp.run, limits)
}

// The barrier is the slope of a way that lacks its width or run, and those could turn out so that a
// listed ramp removes it.
pub spec fn is_slope_worth_measuring(
  barrier: Barrier,
  remedies: [Remedy],
  site: Site,
  limits: Limits,
) -> Bool {
  barrier.fault is :too_steep(:slope, _, _)
    and barrier.spot is :link(id)
    and (site.links[id].kind is :path(way) | :ramp(way))
    and (way.width is none or way.run is none)
    and any remedy in remedies { could_cover_slope(remedy, way, limits) }
}

pub spec fn could_cover_slope(remedy: Remedy, way: Way, limits: Limits) -> Bool {
  remedy.kind is :ramp(ramp) and any width: Length {
    any run: Run {
      any rise: Length { would_cover_slope(ramp, way, width, run, rise, limits) }
    }
  }
}

// The way may have this width and run. It would then have this rise, and the ramp would do.
pub spec fn would_cover_slope(
  ramp: PortableRamp,
  way: Way,
  width: Length,
  run: Run,
  rise: Length,
  limits: Limits,
) -> Bool {
  (way.width is none or way.width == width)
    and (way.run is none or way.run == run)
    and match way.incline {
      some(:rise(measured)) => measured == rise
      some(:slope(given)) => written.is_share(rise, given, run)
      none => false
    }
    and width >= ramp.width
    and run <= ramp.run
    and ramp_meets(ramp.width, rise, ramp.run, limits)
}

pub spec fn is_feature(spot: Spot, feature: Feature, site: Site) -> Bool {
  match feature {
    :parking => spot is :place(id) and site.places[id].kind is :parking(_)
    :landing => spot is :place(id) and site.places[id].kind is :landing(_)
    :room => spot is :place(id) and site.places[id].kind is :room(_)
    :junction => spot is :place(id) and site.places[id].kind is :junction
    :path => spot is :link(id) and site.links[id].kind is :path(_)
    :ramp => spot is :link(id) and site.links[id].kind is :ramp(_)
    :door => spot is :link(id) and site.links[id].kind is :door(_)
    :steps => spot is :link(id) and site.links[id].kind is :steps(_)
  }
}

// Whether a remedy applies to a fault that a place or a link has.
pub spec fn applies(remedy: Remedy, fault: Fault, spot: Spot, site: Site, limits: Limits) -> Bool {
  match fault {
    :locked | :wrong_way => remedy.kind is :unlock
    :too_small(measure, actual, limit) => remedy.kind is :enlarge(enlargement)
      and is_feature(spot, enlargement.feature, site)
      and enlargement.gains.get(measure) is some(gain)
      and actual + gain >= limit
    :steps | :too_high(:threshold, _, _) | :too_steep(:slope, _, _) => remedy.kind is :ramp(ramp)
      and spot is :link(id)
      and ramp_fits(ramp.width, ramp.run, site.links[id])
      and height_of(site.links[id]) is some(rise)
      and ramp_meets(ramp.width, rise, ramp.run, limits)
    :no_landing(_, _) => remedy.kind is :enlarge(Enlargement { feature: :room, gains })
      and spot is :place(id)
      and site.places[id].kind is :room(floor)
      and will_be_landing(floor, gains.get(:width) else 0, gains.get(:length) else 0, limits)
    :too_high(_, _, _) | :too_steep(_, _, _) => false
    :unmeasured(_) | :lock_unknown => false
  }
}

// These are about a site with remedies in place. `used` has those at one place or link.

// The measurement was taken, and meets the limit with the largest gain. Gains don't add up.
spec fn is_big_enough(
  measured: Length?,
  limit: Int,
  feature: Feature,
  measure: Measure,
  used: [Remedy],
) -> Bool {
  measured is some(size)
    and (size >= limit or any remedy in used {
      remedy.kind is :enlarge(enlargement)
        and enlargement.feature == feature
        and enlargement.gains.get(measure) is some(gain)
        and size + gain >= limit
    })
}

spec fn floor_meets_with(
  floor: Floor,
  feature: Feature,
  used: [Remedy],
  limits: FloorLimits,
) -> Bool {
  is_big_enough(floor.width, limits.min_width, feature, :width, used)
    and is_big_enough(floor.length, limits.min_length, feature, :length, used)
    and no_steeper(floor.slope, limits.max_slope)
}

pub spec fn place_meets_with(place: Place, used: [Remedy], limits: Limits) -> Bool {
  match place.kind {
    :parking(space) => is_big_enough(space.width, limits.parking.min_width, :parking, :width, used)
      and is_big_enough(space.aisle, limits.parking.min_aisle, :parking, :aisle, used)
      and no_steeper(space.slope, limits.parking.max_slope)
    :landing(floor) => floor_meets_with(floor, :landing, used, limits.landing)
    :room(floor) => floor_meets_with(floor, :room, used, limits.room)
    :junction => true
  }
}

pub spec fn is_landing_with(place: Place, used: [Remedy], limits: Limits) -> Bool {
  match place.kind {
    :landing(floor) => floor_meets_with(floor, :landing, used, limits.landing)
    :room(floor) => floor_meets_with(floor, :room, used, limits.landing)
    :parking(_) | :junction => false
  }
}

// The remedy is a portable ramp that's offered for the link's steps, threshold or slope, as
// surveyed.
pub spec fn is_ramp_for(remedy: Remedy, link: Link, limits: Limits) -> Bool {
  remedy.kind is :ramp(ramp)
    and ramp_fits(ramp.width, ramp.run, link)
    and height_of(link) is some(height)
    and ramp_meets(ramp.width, height, ramp.run, limits)
    and match link.kind {
      :path(way) => not way_no_steeper(way, limits.path.max_slope)
      :ramp(way) => not way_no_steeper(way, limits.ramp.max_slope)
      :door(_) => height > limits.door.max_threshold
      :steps(_) => true
    }
}

spec fn has_ramp(link: Link, used: [Remedy], limits: Limits) -> Bool {
  any remedy in used { is_ramp_for(remedy, link, limits) }
}

spec fn has_unlock(used: [Remedy]) -> Bool {
  any remedy in used { remedy.kind is :unlock }
}

// What a link adds to the rise between landings. Given several portable ramps, it takes the best.
pub spec fn rise_with(link: Link, used: [Remedy], limits: Limits) -> Int {
  claim result >= 0

  if not has_ramp(link, used, limits) { return rise_of(link, limits) }
  height = height_of(link) else 0
  is_exempt = any remedy in used {
    is_ramp_for(remedy, link, limits)
      and remedy.kind is :ramp(ramp)
      and limits.rise.exempt_up_to is some(gentle)
      and height * gentle.run <= gentle.rise * ramp.run
  }

  if is_exempt { 0 } else { height }
}

// Whether a link takes a voter from one place to the other, and meets every limit.
pub spec fn leads_with(
  link: Link,
  from: PlaceId,
  to: PlaceId,
  used: [Remedy],
  limits: Limits,
) -> Bool {
  (leads(link, from, to) or (joins(link, from, to) and has_unlock(used)))
    and link_meets_with(link, used, limits)
}

pub spec fn link_meets_with(link: Link, used: [Remedy], limits: Limits) -> Bool {
  is_ramped = has_ramp(link, used, limits)
  rise_with(link, used, limits) <= limits.rise.max_between_landings and match link.kind {
    :path(way) => is_big_enough(way.width, limits.path.min_width, :path, :width, used)
      and (way_no_steeper(way, limits.path.max_slope) or is_ramped)
      and no_steeper(way.cross_slope, limits.path.max_cross_slope)
    :ramp(way) => is_big_enough(way.width, limits.ramp.min_width, :ramp, :width, used)
      and (way_no_steeper(way, limits.ramp.max_slope) or is_ramped)
      and no_steeper(way.cross_slope, limits.ramp.max_cross_slope)
    :door(door) => is_big_enough(door.width, limits.door.min_width, :door, :width, used)
      and (at_most(door.threshold, limits.door.max_threshold) or is_ramped)
      and door.voting_day is some(lock)
      and (lock != :locked or has_unlock(used))
    :steps(_) => is_ramped
  }
}

pub spec fn used_at(spot: Spot, plan: Plan, remedies: [Remedy]) -> [Remedy] {
  remedies.filter(remedy => plan.items.has(Item { spot, remedy: remedy.name }))
}

// With the plan's items in place, its route is usable.
pub spec fn opens(plan: Plan, site: Site, limits: Limits, remedies: [Remedy]) -> Bool {
  route = plan.route
  is_round_trip(route, site)
    and every id in route.places {
      Int(id) < site.places.size
        and place_meets_with(site.places[id], used_at(:place(id), plan, remedies), limits)
    }
    and every i, id in route.links {
      used = used_at(:link(id), plan, remedies)
      Int(id) < site.links.size
        and leads_with(site.links[id], route.places[i], route.places[i + 1], used, limits)
        and used.count(remedy => remedy.kind is :ramp(_)) <= 1
        and every remedy in used {
          remedy.kind is not :ramp(_) or is_ramp_for(remedy, site.links[id], limits)
        }
    }
    and has_enough_landings(
      route.links.map(id => rise_with(site.links[id], used_at(:link(id), plan, remedies), limits)),
      route.places.map(
        id => is_landing_with(site.places[id], used_at(:place(id), plan, remedies), limits)
      ),
      limits.rise.max_between_landings,
    )
}

// The rest is about harm to a voter, and holds whatever limits a county sets.

pub spec fn is_fully_measured(place: Place) -> Bool {
  match place.kind {
    :parking(space) =>
      space.width is not none and space.aisle is not none and space.slope is not none
    :landing(floor) | :room(floor) =>
      floor.width is not none and floor.length is not none and floor.slope is not none
    :junction => true
  }
}

// It isn't steps or a locked door, and nobody had to guess at it.
pub spec fn is_known_to_be_open(link: Link) -> Bool {
  match link.kind {
    :path(way) | :ramp(way) => way.width is not none
      and way.incline is not none
      and way.run is not none
      and way.cross_slope is not none
    :door(door) => door.width is not none
      and door.threshold is not none
      and door.voting_day is some(lock)
      and lock != :locked
    :steps(_) => false
  }
}

// Nobody who brings a remedy for it has to guess at it.
pub spec fn is_fully_surveyed(link: Link) -> Bool {
  match link.kind {
    :path(_) | :ramp(_) => is_known_to_be_open(link)
    :door(door) =>
      door.width is not none and door.threshold is not none and door.voting_day is not none
    :steps(steps) => steps.width is not none and steps.rise is not none
  }
}
