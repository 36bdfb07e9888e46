// Why a reach that passes the check leaves no usable route.
part of reach

spec fn Goals.are_those_of(self, site: Site) -> Bool {
  every id: PlaceId {
    @check_ins.has(id) == site.check_ins.has(id) and @booths.has(id) == site.booths.has(id)
  }
}

spec fn leg_after(leg: Leg, place: PlaceId, site: Site) -> Leg {
  has_checked_in = leg is not :to_check_in or site.check_ins.has(place)
  has_voted = leg is :back or (has_checked_in and site.booths.has(place))
  if has_voted { :back } else if has_checked_in { :to_booth } else { :to_check_in }
}

spec fn least_at(reach: Reach, place: PlaceId, progress: Progress) -> Length? {
  (try reach.least_rise.get(Int(place))).get(progress)
}

// A trip starts at this arrival, if it's usable, and none gets back to it.
spec fn is_unfinished(reach: Reach, arrival: PlaceId, site: Site, limits: Limits) -> Bool {
  if site.places.get(Int(arrival)) is some(place) and rules.place_meets(place, limits) {
    least_at(reach, arrival, Progress { arrival, leg: leg_after(:to_check_in, arrival, site) }) == 0
      and least_at(reach, arrival, Progress { arrival, leg: :back }) is none
  }
}

spec fn stays_inside(
  reach: Reach,
  link: Link,
  from: PlaceId,
  to: PlaceId,
  site: Site,
  limits: Limits,
) -> Bool {
  here = site.places.get(Int(from)) else return true
  there = site.places.get(Int(to)) else return true
  is_open = rules.leads(link, from, to)
    and rules.link_meets(link, limits)
    and rules.place_meets(there, limits)

  not is_open or every progress: Progress {
    if least_at(reach, from, progress) is some(least) {
      risen = if rules.counts_as_landing(here, limits) { 0 } else { least }
      total = risen + rules.rise_of(link, limits)
      next = Progress { ..progress, leg: leg_after(progress.leg, to, site) }
      total > limits.rise.max_between_landings
        or (least_at(reach, to, next) is some(known) and known <= total)
    }
  }
}

spec fn is_closed(reach: Reach, site: Site, limits: Limits) -> Bool {
  every arrival in site.arrivals { is_unfinished(reach, arrival, site, limits) }
    and every link in site.links {
      stays_inside(reach, link, link.from, link.to, site, limits)
        and stays_inside(reach, link, link.to, link.from, site, limits)
    }
}

// The leg that a voter is on at a stop, having checked in and voted at the first chance.
spec fn leg_at(stop: Int, route: Route, site: Site) -> Leg {
  before = if stop <= 0 { Leg.to_check_in } else { leg_at(stop - 1, route, site) }
  if route.places.get(stop) is some(place) { leg_after(before, place, site) } else { before }
}

// The last landing before a stop, or else the route's start.
spec fn landing_before(stop: Int, is_landing: [Bool]) -> Int {
  claim 0 <= result <= max(stop, 0)
  claim every later in result + 1..stop { is_landing.get(later) != true }

  if stop <= 0 { return 0 }
  if is_landing.get(stop - 1) == true { stop - 1 } else { landing_before(stop - 1, is_landing) }
}

// A usable route is inside at every stop, having risen no less than is listed there.
proof fn is_inside_at(stop: Int, reach: Reach, route: Route, site: Site, limits: Limits) {
  require is_closed(reach, site, limits), rules.is_usable(route, site, limits)
  require 0 <= stop <= route.links.size
  decreases stop

  rises = route.links.map(id => rules.rise_of(site.links[id], limits))
  is_landing = route.places.map(id => rules.is_measured_landing(site.places[id], limits))
  leg = leg_at(stop, route, site)
  since = landing_before(stop, is_landing)
  claim if stop >= route.check_in_at { leg is not :to_check_in }
  claim if stop >= route.vote_at { leg is :back }
  claim least_at(reach, route.places[stop], Progress { arrival: route.places[0], leg })
      is some(least)
    and least <= rises[since..stop].sum()

  prove is_unfinished(reach, route.places[0], site, limits)
  if stop > 0 {
    at = stop - 1
    is_inside_at(at, reach, route, site, limits)
    (link, from, to) = (site.links[route.links[at]], route.places[at], route.places[stop])
    prove stays_inside(reach, link, from, to, site, limits)
    prove rises[since..stop].sum() <= limits.rise.max_between_landings
  }
}

// So it would finish a trip.
proof fn no_route_is_usable(reach: Reach, route: Route, site: Site, limits: Limits) {
  require is_closed(reach, site, limits)
  claim not rules.is_usable(route, site, limits)

  if rules.is_usable(route, site, limits) {
    is_inside_at(route.links.size, reach, route, site, limits)
  }
}
