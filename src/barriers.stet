// Names the barriers on a route.
import ./faults { Fault }
import ./landings
import ./limits { Limits }
import ./route { Route }
import ./rules
import ./search { Found }
import ./site { PlaceId, Site, Spot }

pub data Barrier { spot: Spot, fault: Fault }

// Lists each barrier once, in the order that the voter first meets them.
pub fn on_route(found: Found, site: Site, limits: Limits) -> List<Barrier> {
  claim result.all_distinct(barrier => barrier)
  claim every barrier: Barrier {
    barrier.fault is :no_landing(_, _)
      or result.has(barrier) == rules.is_on_route(barrier, found.route, site, limits)
  }

  route = found.route
  new_landings = landings.needed(found.missing_landings, route, site, limits)
  var excess = excess_rises(route, site, limits)
  excess.retain((place, _) => new_landings.has(place))

  var barriers = Set<Barrier>()
  for at in 0..route.places.size {
    invariant every barrier: Barrier {
      barrier.fault is :no_landing(_, _)
        or barriers.has(barrier)
          == any stop in 0..at { rules.is_met_at(barrier, stop, route, site, limits) }
    }

    barriers.extend(at_stop(at, route, excess.get(route.places[at]), site, limits))
  }

  barriers.keys()
}

// The barriers at one stop, and on the link that leaves it. It has an `excess` rise if it needs a
// landing.
fn at_stop(stop: Size, route: Route, excess: i128?, site: Site, limits: Limits) -> List<Barrier> {
  claim every barrier: Barrier {
    result.has(barrier)
      == if barrier.fault is :no_landing(rise, limit) {
        barrier.spot == :place(route.places[stop])
          and rise == excess
          and limit == limits.rise.max_between_landings
      } else {
        rules.is_met_at(barrier, stop, route, site, limits)
      }
  }

  place = route.places[stop]
  var at_place = faults.of_place(site.places[place], limits)
  if excess is some(rise) {
    at_place.push(:no_landing(rise, limits.rise.max_between_landings))
  }

  link = route.links.get(stop) else return at_spot(:place(place), at_place)
  var on_link = faults.of_link(site.links[link], limits)
  if site.links[link].is_wrong_way_from(place) { on_link.push(:wrong_way) }
  at_spot(:place(place), at_place) + at_spot(:link(link), on_link)
}

fn at_spot(spot: Spot, found: [Fault]) -> List<Barrier> {
  claim every barrier: Barrier {
    result.has(barrier) == (barrier.spot == spot and found.has(barrier.fault))
  }

  found.map(fault => Barrier { spot, fault })
}

// For each place where the route rises too far between landings, the most that it rises there.
fn excess_rises(route: Route, site: Site, limits: Limits) -> Map<PlaceId, i128> {
  var excess = Map<PlaceId, i128>(), start = 0, rise = i128(0)
  for at, link in route.links {
    rise += faults.counted_rise(site.links[link], limits)
    end = at + 1
    is_last = end == route.links.size
    if not is_last and not faults.is_landing(site.places[route.places[end]], limits) { continue }
    if rise > limits.rise.max_between_landings {
      for place in route.places[start + 1..end] {
        edit most = excess.get_or_insert(place, rise)
        most = max(most, rise)
      }
    }

    start = end
    rise = 0
  }

  excess
}
