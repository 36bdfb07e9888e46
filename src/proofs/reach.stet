// Why a reach that passes the check leaves no usable route, and no plan.
part of reach

spec fn Goals.are_those_of(self, site: Site) -> Bool {
  every id: PlaceId {
    @check_ins.has(id) == site.check_ins.has(id) and @booths.has(id) == site.booths.has(id)
  }
}

spec fn leg_after(leg: Leg, place: PlaceId, site: Site) -> Leg {
  has_checked_in = leg is not :to_check_in or site.check_ins.has(place)
  has_voted = leg is :back or (has_checked_in and site.booths.has(place))
  if has_voted { :back } else if has_checked_in { :to_booth } else { :to_check_in }
}

// Whether the reach has to follow a voter who gets to a place on one leg, and leaves on another.
spec fn is_followed(reach: Reach, before: Leg, after: Leg, place: PlaceId, site: Site) -> Bool {
  furthest = leg_after(before, place, site)
  after == furthest or (not reach.allows_side_trips and Int(before) <= Int(after) < Int(furthest))
}

spec fn visits_at(reach: Reach, place: PlaceId, progress: Progress) -> [Visit] {
  here = reach.visits.get(Int(place)) else return []
  if here.get(progress) is some(visits) { visits } else { [] }
}

// Some visit is no worse than one that has risen this far, and passed these places.
spec fn covers(visits: [Visit], risen: Int, passed: [PlaceId]) -> Bool {
  any visit in visits {
    visit.risen <= risen and every id in visit.passed { passed.has(id) }
  }
}

spec fn has_legs(
  reach: Reach,
  place: PlaceId,
  before: Progress,
  risen: Int,
  passed: [PlaceId],
  site: Site,
) -> Bool {
  every leg: Leg {
    if is_followed(reach, before.leg, leg, place, site) {
      visits = visits_at(reach, place, Progress { ..before, leg })
      covers(visits, risen, if leg == before.leg { passed } else { [] })
    }
  }
}

// A trip starts at this arrival, if it's usable, and none gets back to it.
spec fn is_unfinished(
  reach: Reach,
  arrival: PlaceId,
  site: Site,
  limits: Limits,
  remedies: [Remedy],
) -> Bool {
  if site.places.get(Int(arrival)) is some(place)
      and rules.place_meets_with(place, remedies, limits) {
    has_legs(reach, arrival, Progress { arrival, leg: :to_check_in }, 0, [], site)
      and visits_at(reach, arrival, Progress { arrival, leg: :back }).size == 0
  }
}

spec fn stays_inside(
  reach: Reach,
  link: Link,
  from: PlaceId,
  to: PlaceId,
  site: Site,
  limits: Limits,
  remedies: [Remedy],
) -> Bool {
  here = site.places.get(Int(from)) else return true
  there = site.places.get(Int(to)) else return true
  is_open = rules.leads_with(link, from, to, remedies, limits)
    and rules.place_meets_with(there, remedies, limits)

  not is_open or every progress: Progress {
    every visit in visits_at(reach, from, progress) {
      risen = if rules.is_landing_with(here, remedies, limits) { 0 } else { visit.risen }
      total = risen + rules.rise_with(link, remedies, limits)
      total > limits.rise.max_between_landings
        or (not reach.allows_side_trips and visit.passed.has(to))
        or has_legs(reach, to, progress, total, visit.passed + [from], site)
    }
  }
}

spec fn is_closed(reach: Reach, site: Site, limits: Limits, remedies: [Remedy]) -> Bool {
  every arrival in site.arrivals { is_unfinished(reach, arrival, site, limits, remedies) }
    and every link in site.links {
      stays_inside(reach, link, link.from, link.to, site, limits, remedies)
        and stays_inside(reach, link, link.to, link.from, site, limits, remedies)
    }
}

// The leg that a voter is on at a stop, having checked in and voted at the first chance.
spec fn soonest_leg_at(stop: Int, route: Route, site: Site) -> Leg {
  before = if stop <= 0 { Leg.to_check_in } else { soonest_leg_at(stop - 1, route, site) }
  if route.places.get(stop) is some(place) { leg_after(before, place, site) } else { before }
}

// The leg on which the reach follows a voter from a stop.
spec fn leg_at(stop: Int, reach: Reach, route: Route, site: Site) -> Leg {
  if reach.allows_side_trips { return soonest_leg_at(stop, route, site) }
  if stop >= route.vote_at { return :back }
  if stop >= route.check_in_at { :to_booth } else { :to_check_in }
}

// The places before a stop that a visit there may say it has passed.
spec fn passed_before(stop: Int, reach: Reach, route: Route) -> [PlaceId] {
  if not 0 <= stop < route.places.size { return [] }
  if reach.allows_side_trips or stop < route.check_in_at { return route.places[..stop] }
  route.places[if stop < route.vote_at { route.check_in_at } else { route.vote_at }..stop]
}

// The last landing before a stop, or else the route's start.
spec fn landing_before(stop: Int, is_landing: [Bool]) -> Int {
  claim 0 <= result <= max(stop, 0)
  claim every later in result + 1..stop { is_landing.get(later) != true }

  if stop <= 0 { return 0 }
  if is_landing.get(stop - 1) == true { stop - 1 } else { landing_before(stop - 1, is_landing) }
}

// A route with no side trip goes on to a new place, and remembers its last one until the leg ends.
proof fn passes_on(at: Int, reach: Reach, route: Route, site: Site) {
  require rules.is_round_trip(route, site), 0 <= at < route.links.size

  (before, after) = (leg_at(at, reach, route, site), leg_at(at + 1, reach, route, site))
  passed = passed_before(at, reach, route)
  claim is_followed(reach, before, after, route.places[at + 1], site)
  claim reach.allows_side_trips or not passed.has(route.places[at + 1])
  claim if after == before {
    passed_before(at + 1, reach, route) == passed + [route.places[at]]
  }
}

proof fn covers_worse(
  visits: [Visit],
  risen: Int,
  passed: [PlaceId],
  more_risen: Int,
  more_passed: [PlaceId],
) {
  require covers(visits, risen, passed), risen <= more_risen
  require every id in passed { more_passed.has(id) }
  claim covers(visits, more_risen, more_passed)
}

// A route that's usable at best is inside at every stop, having risen no less than is listed there.
proof fn is_inside_at(
  stop: Int,
  reach: Reach,
  route: Route,
  site: Site,
  limits: Limits,
  remedies: [Remedy],
) {
  require is_closed(reach, site, limits, remedies), is_usable_at_best(route, site, limits, remedies)
  require 0 <= stop <= route.links.size
  decreases stop

  rises = route.links.map(id => rules.rise_with(site.links[id], remedies, limits))
  is_landing = route.places.map(id => rules.is_landing_with(site.places[id], remedies, limits))
  leg = leg_at(stop, reach, route, site)
  since = landing_before(stop, is_landing)
  claim if stop >= route.check_in_at { leg is not :to_check_in }
  claim if stop >= route.vote_at { leg is :back }
  claim covers(
    visits_at(reach, route.places[stop], Progress { arrival: route.places[0], leg }),
    rises[since..stop].sum(),
    passed_before(stop, reach, route),
  )

  prove is_unfinished(reach, route.places[0], site, limits, remedies)
  if stop > 0 {
    at = stop - 1
    is_inside_at(at, reach, route, site, limits, remedies)
    (link, from, to) = (site.links[route.links[at]], route.places[at], route.places[stop])
    prove stays_inside(reach, link, from, to, site, limits, remedies)
    prove rises[since..stop].sum() <= limits.rise.max_between_landings
    passes_on(at, reach, route, site)

    before = Progress { arrival: route.places[0], leg: leg_at(at, reach, route, site) }
    passed = passed_before(at, reach, route)
    risen = rises[landing_before(at, is_landing)..at].sum()
    found = visits_at(reach, from, before).first_where(it => {
      it.risen <= risen and every id in it.passed { passed.has(id) }
    })

    prove found is not none
    if found is some(visit) {
      total = (if is_landing[at] { 0 } else { visit.risen }) + rises[at]
      prove total <= rises[since..stop].sum()
      prove reach.allows_side_trips or not visit.passed.has(to)
      prove has_legs(reach, to, before, total, visit.passed + [from], site)
      covers_worse(
        visits_at(reach, to, Progress { ..before, leg }),
        total,
        if leg == before.leg { visit.passed + [from] } else { [] },
        rises[since..stop].sum(),
        passed_before(stop, reach, route),
      )
    }
  }
}

// So it would finish a trip, and so would any route that's usable with fewer remedies.
proof fn no_route_is_usable(
  reach: Reach,
  route: Route,
  site: Site,
  limits: Limits,
  remedies: [Remedy],
) {
  require is_closed(reach, site, limits, remedies)
  claim not rules.is_usable(route, site, limits)

  if rules.is_usable(route, site, limits) {
    usable_is_usable_at_best(route, site, limits, remedies)
    is_inside_at(route.links.size, reach, route, site, limits, remedies)
  }
}

proof fn no_plan_opens(reach: Reach, plan: Plan, site: Site, limits: Limits, remedies: [Remedy]) {
  require is_closed(reach, site, limits, remedies)
  claim not rules.opens(plan, site, limits, remedies)

  if rules.opens(plan, site, limits, remedies) {
    plan_is_usable_at_best(plan, site, limits, remedies)
    is_inside_at(plan.route.links.size, reach, plan.route, site, limits, remedies)
  }
}
