// Names the barriers on a route.
import ./faults { Fault }
import ./landings
import ./limits { Limits }
import ./route { Route }
import ./search { Found }
import ./site { PlaceId, Site, Spot }

pub data Barrier { spot: Spot, fault: Fault }

// Lists each barrier once, in the order that the voter first meets them.
pub fn on_route(found: Found, site: Site, limits: Limits) -> List<Barrier> {
  route = found.route
  new_landings = landings.needed(found.missing_landings, route, site, limits)
  excess = excess_rises(route, site, limits)
  var barriers = Set<Barrier>()
  for at, place in route.places {
    var at_place = faults.of_place(site.places[place], limits)
    if new_landings.has(place) and excess.get(place) is some(rise) {
      at_place.push(:no_landing(rise, limits.rise.max_between_landings))
    }

    for fault in at_place { barriers.add(Barrier { spot: :place(place), fault }) }

    link = route.links.get(at) else break
    var on_link = faults.of_link(site.links[link], limits)
    if site.links[link].is_wrong_way_from(place) { on_link.push(:wrong_way) }
    for fault in on_link { barriers.add(Barrier { spot: :link(link), fault }) }
  }

  barriers.keys()
}

// For each place where the route rises too far between landings, the most that it rises there.
fn excess_rises(route: Route, site: Site, limits: Limits) -> Map<PlaceId, i128> {
  var excess = Map<PlaceId, i128>(), start = 0, rise = i128(0)
  for at, link in route.links {
    rise += faults.counted_rise(site.links[link], limits)
    end = at + 1
    is_last = end == route.links.size
    if not is_last and not faults.is_landing(site.places[route.places[end]], limits) { continue }
    if rise > limits.rise.max_between_landings {
      for place in route.places[start + 1..end] {
        edit most = excess.get_or_insert(place, rise)
        most = max(most, rise)
      }
    }

    start = end
    rise = 0
  }

  excess
}
