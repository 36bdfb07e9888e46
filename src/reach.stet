// Checks the search's evidence that a site has no usable route. The search lists everywhere that a
// voter can get to without meeting a barrier. If that has each arrival, no usable link leads out of
// it, and no trip in it is finished, then there's no usable route, however the list was made.
part proofs/reach

import ./faults
import ./limits { Limits }
import ./route { Route }
import ./rules
import ./search { Leg }
import ./site { Link, PlaceId, Site }
import ./slope { Length }

pub data Progress { arrival: PlaceId, leg: Leg }

// For each place, the least rise since a landing with which a voter gets there.
pub data Reach { least_rise: List<Map<Progress, Length>> }

type Goals { check_ins: Set<PlaceId>, booths: Set<PlaceId> }

pub fn Reach.rules_out_a_route(self, site: Site, limits: Limits) -> Bool {
  require @least_rise.size == site.places.size
  claim if result {
    every route: Route { not rules.is_usable(route, site, limits) }
  }

  goals = Goals { check_ins: Set.of(site.check_ins), booths: Set.of(site.booths) }
  for at, arrival in site.arrivals {
    invariant every earlier in site.arrivals[..at] { is_unfinished(self, earlier, site, limits) }

    if not faults.of_place(site.places[arrival], limits).is_empty() { continue }
    start = Progress { arrival, leg: goals.leg_after(:to_check_in, arrival) }
    here = @least_rise[Int(arrival)]
    if here.get(start) != 0 or here.has(Progress { arrival, leg: :back }) { return false }
  }

  for at, link in site.links {
    invariant every earlier in site.links[..at] {
      stays_inside(self, earlier, earlier.from, earlier.to, site, limits)
        and stays_inside(self, earlier, earlier.to, earlier.from, site, limits)
    }

    if not @has_all_beyond(link, link.from, goals, site, limits) { return false }
    if not @has_all_beyond(link, link.to, goals, site, limits) { return false }
  }

  prove every route: Route { not rules.is_usable(route, site, limits) } by {
    no_route_is_usable(self, route, site, limits)
  }

  true
}

// Whether this has each trip that goes on through `link`, from its end at `from`.
fn Reach.has_all_beyond(
  self,
  link: Link,
  from: PlaceId,
  goals: Goals,
  site: Site,
  limits: Limits,
) -> Bool {
  claim if result and goals.are_those_of(site) {
    stays_inside(self, link, from, link.other_end(from), site, limits)
  }

  (trips, to) = (@least_rise[Int(from)], link.other_end(from))
  if trips.is_empty() or link.is_wrong_way_from(from) { return true }
  if not faults.of_link(link, limits).is_empty() { return true }
  if not faults.of_place(site.places[to], limits).is_empty() { return true }

  rise = faults.counted_rise(link, limits)
  is_landing = faults.is_landing(site.places[from], limits)
  trips.all((progress, least) => {
    risen = if is_landing { 0 } else { least }
    next = Progress { ..progress, leg: goals.leg_after(progress.leg, to) }
    rise > limits.rise.max_between_landings - risen
      or (@least_rise[Int(to)].get(next) is some(known) and known <= risen + rise)
  })
}

fn Goals.leg_after(self, leg: Leg, place: PlaceId) -> Leg {
  match leg {
    :to_check_in if not @check_ins.has(place) => :to_check_in
    :to_check_in | :to_booth if not @booths.has(place) => :to_booth
    else => :back
  }
}
