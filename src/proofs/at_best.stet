// Why a route that's usable with some remedies, or with none, is usable with all of them.
part of reach

// The route would be usable with all the remedies in place everywhere.
spec fn is_usable_at_best(route: Route, site: Site, limits: Limits, remedies: [Remedy]) -> Bool {
  rules.is_round_trip(route, site)
    and every id in route.places {
      Int(id) < site.places.size and rules.place_meets_with(site.places[id], remedies, limits)
    }
    and every i, id in route.links {
      Int(id) < site.links.size
        and rules.leads_with(site.links[id], route.places[i], route.places[i + 1], remedies, limits)
    }
    and rules.has_enough_landings(
      route.links.map(id => rules.rise_with(site.links[id], remedies, limits)),
      route.places.map(id => rules.is_landing_with(site.places[id], remedies, limits)),
      limits.rise.max_between_landings,
    )
}

proof fn still_has_enough_landings(
  rises: [Int],
  is_landing: [Bool],
  lower: [Int],
  more: [Bool],
  limit: Int,
) {
  require rules.has_enough_landings(rises, is_landing, limit)
  require lower.size == rises.size, more.size == is_landing.size
  require every at in 0..rises.size { lower[at] <= rises[at] }
  require every at in 0..is_landing.size { more[at] or not is_landing[at] }
  claim rules.has_enough_landings(lower, more, limit)
}

proof fn usable_is_usable_at_best(route: Route, site: Site, limits: Limits, remedies: [Remedy]) {
  require rules.is_usable(route, site, limits)
  claim is_usable_at_best(route, site, limits, remedies)

  still_has_enough_landings(
    route.links.map(id => rules.rise_of(site.links[id], limits)),
    route.places.map(id => rules.is_measured_landing(site.places[id], limits)),
    route.links.map(id => rules.rise_with(site.links[id], remedies, limits)),
    route.places.map(id => rules.is_landing_with(site.places[id], remedies, limits)),
    limits.rise.max_between_landings,
  )
}

proof fn place_is_no_worse(
  id: PlaceId,
  plan: Plan,
  site: Site,
  limits: Limits,
  remedies: [Remedy],
) {
  require Int(id) < site.places.size

  (place, used) = (site.places[id], rules.used_at(:place(id), plan, remedies))
  claim if rules.place_meets_with(place, used, limits) {
    rules.place_meets_with(place, remedies, limits)
  }

  claim if rules.is_landing_with(place, used, limits) {
    rules.is_landing_with(place, remedies, limits)
  }
}

proof fn link_is_no_worse(at: Int, plan: Plan, site: Site, limits: Limits, remedies: [Remedy]) {
  require rules.opens(plan, site, limits, remedies), 0 <= at < plan.route.links.size

  (id, places) = (plan.route.links[at], plan.route.places)
  (link, used) = (site.links[id], rules.used_at(:link(id), plan, remedies))
  claim rules.rise_with(link, remedies, limits) <= rules.rise_with(link, used, limits)
  claim rules.leads_with(link, places[at], places[at + 1], remedies, limits)

  prove rules.leads_with(link, places[at], places[at + 1], used, limits)
}

proof fn plan_is_usable_at_best(plan: Plan, site: Site, limits: Limits, remedies: [Remedy]) {
  require rules.opens(plan, site, limits, remedies)
  claim is_usable_at_best(plan.route, site, limits, remedies)

  Route { places, links, .. } = plan.route
  prove every id in places {
    rules.place_meets_with(site.places[id], remedies, limits)
      and (rules.is_landing_with(site.places[id], remedies, limits)
        or not rules.is_landing_with(
          site.places[id],
          rules.used_at(:place(id), plan, remedies),
          limits,
        ))
  } by {
    place_is_no_worse(id, plan, site, limits, remedies)
  }

  prove every at, id in links {
    rules.leads_with(site.links[id], places[at], places[at + 1], remedies, limits)
      and rules.rise_with(site.links[id], remedies, limits)
        <= rules.rise_with(site.links[id], rules.used_at(:link(id), plan, remedies), limits)
  } by {
    link_is_no_worse(at, plan, site, limits, remedies)
  }

  still_has_enough_landings(
    links.map(
      id => rules.rise_with(site.links[id], rules.used_at(:link(id), plan, remedies), limits)
    ),
    places.map(
      id => rules.is_landing_with(
        site.places[id],
        rules.used_at(:place(id), plan, remedies),
        limits,
      )
    ),
    links.map(id => rules.rise_with(site.links[id], remedies, limits)),
    places.map(id => rules.is_landing_with(site.places[id], remedies, limits)),
    limits.rise.max_between_landings,
  )
}
