// Names the barriers on a route.
import ./faults { Fault }
import ./landings
import ./limits { Limits }
import ./route { Route }
import ./rules
import ./search { Found }
import ./site { PlaceId, Site, Spot }
import ./slope { Length }

pub data Barrier { spot: Spot, fault: Fault }

// Lists each barrier once, in the order that the voter first meets them.
pub fn on_route(found: Found, site: Site, limits: Limits) -> List<Barrier> {
  claim result.all_distinct(barrier => barrier)
  claim every barrier: Barrier {
    barrier.fault is :no_landing(_, _)
      or result.has(barrier) == rules.is_on_route(barrier, found.route, site, limits)
  }

  claim if rules.is_unbroken(found.route, site) {
    every barrier in result { rules.is_true_of_rise(barrier, found.route, site, limits) }
  }

  route = found.route
  new_landings = landings.needed(found.missing_landings, route, site, limits)
  var excess = excess_rises(
    route.places,
    route.links.map(id => faults.counted_rise(site.links[id], limits)),
    route.places.map(id => faults.is_landing(site.places[id], limits)),
    limits.rise.max_between_landings,
  )
  excess.retain((place, _) => new_landings.has(place))

  var barriers = Set<Barrier>()
  for at in 0..route.places.size {
    invariant every barrier: Barrier {
      barrier.fault is :no_landing(_, _)
        or barriers.has(barrier)
          == any stop in 0..at { rules.is_met_at(barrier, stop, route, site, limits) }
    }

    invariant if rules.is_unbroken(route, site) {
      every barrier in barriers { rules.is_true_of_rise(barrier, route, site, limits) }
    }

    barriers.extend(at_stop(at, route, excess.get(route.places[at]), site, limits))
  }

  barriers.keys()
}

// The barriers at one stop, and on the link that leaves it. It has an `excess` rise if it needs a
// landing.
fn at_stop(stop: Size, route: Route, excess: i128?, site: Site, limits: Limits) -> List<Barrier> {
  claim every barrier: Barrier {
    result.has(barrier)
      == if barrier.fault is :no_landing(rise, limit) {
        barrier.spot == :place(route.places[stop])
          and rise == excess
          and limit == limits.rise.max_between_landings
      } else {
        rules.is_met_at(barrier, stop, route, site, limits)
      }
  }

  place = route.places[stop]
  var at_place = faults.of_place(site.places[place], limits)
  if excess is some(rise) {
    at_place.push(:no_landing(rise, limits.rise.max_between_landings))
  }

  link = route.links.get(stop) else return at_spot(:place(place), at_place)
  var on_link = faults.of_link(site.links[link], limits)
  if site.links[link].is_wrong_way_from(place) { on_link.push(:wrong_way) }
  at_spot(:place(place), at_place) + at_spot(:link(link), on_link)
}

fn at_spot(spot: Spot, found: [Fault]) -> List<Barrier> {
  claim every barrier: Barrier {
    result.has(barrier) == (barrier.spot == spot and found.has(barrier.fault))
  }

  found.map(fault => Barrier { spot, fault })
}

// For each place where the route rises too far between landings, the most that it rises there.
fn excess_rises(
  places: [PlaceId],
  rises: [Length],
  is_landing: [Bool],
  limit: Length,
) -> Map<PlaceId, i128> {
  require places.size == rises.size + 1, is_landing.size == places.size
  claim every place, rise in result {
    rise > limit and rules.rises_through(place, rise, places, rises, is_landing)
  }

  var excess = Map<PlaceId, i128>(), start = 0, rise = i128(0)
  for at in 0..rises.size {
    invariant 0 <= start <= at and (start == 0 or at == rises.size or is_landing[start])
    invariant every stop in start + 1..=at { not is_landing[stop] }
    invariant rise == rises[start..at].sum()
    invariant every place, most in excess {
      most > limit and rules.rises_through(place, most, places, rises, is_landing)
    }

    rise += rises[at]
    end = at + 1
    if end < rises.size and not is_landing[end] { continue }
    if rise > limit {
      prove rules.is_stretch(start, end, is_landing)
      for place in places[start + 1..end] {
        invariant every other, most in excess {
          most > limit and rules.rises_through(other, most, places, rises, is_landing)
        }

        prove rules.rises_through(place, rise, places, rises, is_landing)
        edit most = excess.get_or_insert(place, rise)
        most = max(most, rise)
      }
    }

    start = end
    rise = 0
  }

  excess
}
