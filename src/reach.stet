// Checks the search's evidence that a site has no usable route. The search lists everywhere that a
// voter can get to without meeting a barrier. If that has each arrival, no usable link leads out of
// it except by a side trip, and no trip in it is finished, then there's no usable route, however
// the list was made.
//
// The same evidence shows that a site has no plan, if it holds with all the remedies in place
// everywhere.
part proofs/at_best, proofs/reach

import ./fitted
import ./limits { Limits }
import ./plan { Plan }
import ./remedies { Remedy }
import ./route { Leg, Route }
import ./rules
import ./site { Link, LinkId, PlaceId, Site }
import ./slope { Length }

pub data Progress { arrival: PlaceId, leg: Leg }

// How a voter gets to a place: the rise since a landing, and some of the places that came earlier
// in this leg, which it can't come to again.
pub data Visit { risen: Length, passed: List<PlaceId> }

// `visits` has the best visits to each place. Most sites that fail would do so even if side trips
// were allowed. Their evidence is smaller, since a voter may as well check in and vote at the first
// chance.
pub data Reach { visits: List<Map<Progress, List<Visit>>>, allows_side_trips: Bool }

type Goals { check_ins: Set<PlaceId>, booths: Set<PlaceId> }

pub fn Reach.rules_out_a_route(self, site: Site, limits: Limits, remedies: [Remedy] = []) -> Bool {
  require @visits.size == site.places.size
  claim if result {
    every route: Route { not rules.is_usable(route, site, limits) }
      and every plan: Plan { not rules.opens(plan, site, limits, remedies) }
  }

  goals = Goals { check_ins: Set.of(site.check_ins), booths: Set.of(site.booths) }
  for at, arrival in site.arrivals {
    invariant every earlier in site.arrivals[..at] {
      is_unfinished(self, earlier, site, limits, remedies)
    }

    if not fitted.is_open(arrival, remedies, site, limits) { continue }
    if @visits[Int(arrival)].has(Progress { arrival, leg: :back }) { return false }
    start = Progress { arrival, leg: :to_check_in }
    if not @has_each_leg(arrival, start, Visit { risen: 0, passed: [] }, goals) { return false }
  }

  for at, link in site.links {
    invariant every earlier in site.links[..at] {
      stays_inside(self, earlier, earlier.from, earlier.to, site, limits, remedies)
        and stays_inside(self, earlier, earlier.to, earlier.from, site, limits, remedies)
    }

    if not @has_all_beyond(LinkId(at), link.from, goals, site, limits, remedies) { return false }
    if not @has_all_beyond(LinkId(at), link.to, goals, site, limits, remedies) { return false }
  }

  prove every route: Route { not rules.is_usable(route, site, limits) } by {
    no_route_is_usable(self, route, site, limits, remedies)
  }

  prove every plan: Plan { not rules.opens(plan, site, limits, remedies) } by {
    no_plan_opens(self, plan, site, limits, remedies)
  }

  true
}

// Whether this has each trip that goes on through a link, from its end at `from`.
fn Reach.has_all_beyond(
  self,
  id: LinkId,
  from: PlaceId,
  goals: Goals,
  site: Site,
  limits: Limits,
  remedies: [Remedy],
) -> Bool {
  claim if result and goals.are_those_of(site) {
    link = site.links[id]
    if link.from == from or link.to == from {
      stays_inside(self, link, from, link.other_end(from), site, limits, remedies)
    }
  }

  link = site.links[id]
  (trips, to) = (@visits[Int(from)], link.other_end(from))
  if trips.is_empty() or not fitted.can_cross(id, from, remedies, site, limits) { return true }
  if not fitted.is_open(to, remedies, site, limits) { return true }

  rise = fitted.rise(id, remedies, site, limits)
  is_landing = fitted.is_landing(from, remedies, site, limits)
  trips.all((progress, visits) => visits.all(visit => {
    risen = if is_landing { 0 } else { visit.risen }
    rise > limits.rise.max_between_landings - risen
      or (not @allows_side_trips and visit.passed.has(to))
      or @has_each_leg(
        to,
        progress,
        Visit { risen: risen + rise, passed: visit.passed + [from] },
        goals,
      )
  }))
}

// Whether this has the visit, or a better one, on each leg that the voter could go on with.
fn Reach.has_each_leg(self, place: PlaceId, before: Progress, visit: Visit, goals: Goals) -> Bool {
  furthest = goals.leg_after(before.leg, place)
  Leg.all.all(leg => {
    is_open =
      leg == furthest or (not @allows_side_trips and Int(before.leg) <= Int(leg) < Int(furthest))
    not is_open
      or (@visits[Int(place)].get(Progress { ..before, leg }) is some(known) and known.any(it => {
        it.risen <= visit.risen and it.passed.all(id => leg == before.leg and visit.passed.has(id))
      }))
  })
}

fn Goals.leg_after(self, leg: Leg, place: PlaceId) -> Leg {
  match leg {
    :to_check_in if not @check_ins.has(place) => :to_check_in
    :to_check_in | :to_booth if not @booths.has(place) => :to_booth
    else => :back
  }
}
