// Decides where a route needs new landings.
import ./barriers { Barrier }
import ./faults
import ./limits { Limits }
import ./route { Route, has_enough_landings }
import ./rules
import ./site { PlaceId, Site }
import ./slope { Length }

// Leaves out each proposed landing that the route can do without, given the rest. A search that's
// cut short may propose one on the way in, and then another on the way out that serves for both.
pub fn needed(proposed: Set<PlaceId>, route: Route, site: Site, limits: Limits) -> Set<PlaceId> {
  if proposed.is_empty() { return proposed }
  needed_among(
    proposed,
    route.places,
    capped_rises(route, site, limits),
    landing_stops(route, proposed, site, limits),
    limits.rise.max_between_landings,
  )
}

// The same for any rises. `is_landing` counts the proposed landings too.
pub fn needed_among(
  proposed: Set<PlaceId>,
  places: [PlaceId],
  rises: [Length],
  take is_landing: List<Bool>,
  limit: Length,
) -> Set<PlaceId> {
  var stops = Map<PlaceId, List<Size>>()
  for at, id in places {
    if proposed.has(id) { stops.get_or_insert(id, []).push(at) }
  }

  var kept = Set<PlaceId>()
  for id, visits in stops {
    for at in visits { is_landing[at] = false }
    if visits.any(at => rise_around(at, rises, is_landing) > limit) {
      for at in visits { is_landing[at] = true }
      kept.add(id)
    }
  }

  kept
}

// Whether the route is unbroken, and these barriers include all the new landings that it needs.
pub fn are_all_named(named: [Barrier], route: Route, site: Site, limits: Limits) -> Bool {
  claim result == rules.name_enough_landings(named, route, site, limits)

  route.is_unbroken(site)
    and has_enough_landings(
      capped_rises(route, site, limits),
      landing_stops(route, called_for(named), site, limits),
      limits.rise.max_between_landings,
    )
}

fn called_for(named: [Barrier]) -> Set<PlaceId> {
  claim every id: PlaceId { result.has(id) == rules.calls_for_landing(named, id) }

  var places = Set<PlaceId>()
  for barrier in named {
    if barrier.spot is :place(id) and barrier.fault is :no_landing(_, _) { places.add(id) }
  }

  places
}

// A link that's too high by itself has a fault for that, so it counts as just at the limit.
fn capped_rises(route: Route, site: Site, limits: Limits) -> List<Length> {
  route.links.map(id => {
    min(faults.counted_rise(site.links[id], limits), limits.rise.max_between_landings)
  })
}

fn landing_stops(route: Route, added: Set<PlaceId>, site: Site, limits: Limits) -> List<Bool> {
  route.places.map(id => added.has(id) or faults.is_landing(site.places[id], limits))
}

// The rise from the landing before a stop to the one after it, or to the route's ends.
fn rise_around(stop: Size, rises: [Length], is_landing: [Bool]) -> i128 {
  from = is_landing[..stop].find_last_where(it => it) else 0
  to = stop + (is_landing[stop..].find(true) else rises.size - stop)
  rises[from..to].sum(rise => i128(rise))
}
