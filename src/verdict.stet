// Decides whether a site passes. The search proposes a route, and the proved check has the last
// word.
import ./barrier_network
import ./barriers { Barrier }
import ./effort { Effort, usual_effort }
import ./landings
import ./limits { Limits }
import ./reach { Reach }
import ./remedies { Remedy }
import ./route { Leg, Route }
import ./rules
import ./search { Unconnected }
import ./site { Site }

pub type Verdict = passes(Route) | blocked(Blocked) | unconnected(Leg)

// If the search was cut short, another route may be better, but none has fewer barriers than
// `lower_bound`.
pub data Blocked { route: Route, barriers: List<Barrier>, lower_bound: Int, is_cut_short: Bool }

// The remedies only decide between routes that have equally many barriers.
pub fn of(
  site: Site,
  limits: Limits,
  remedies: [Remedy] = [],
  effort: Effort = usual_effort,
) -> Verdict {
  claim if succeeds and result is :passes(route) { rules.is_usable(route, site, limits) }
  claim if succeeds and result is :passes(route) {
    every id in route.places { rules.is_fully_measured(site.places[id]) }
      and every id in route.links { rules.is_known_to_be_open(site.links[id]) }
  }

  // Nobody is shown a route that comes to a place twice within one part.
  claim if succeeds and result is :passes(route) | :blocked(Blocked { route, .. }) {
    route.places[..=route.check_in_at].all_distinct(id => id)
      and route.places[route.check_in_at..=route.vote_at].all_distinct(id => id)
      and route.places[route.vote_at..].all_distinct(id => id)
  }

  // A site that has a usable route never fails.
  claim if succeeds {
    result is :passes(_) or every route: Route { not rules.is_usable(route, site, limits) }
  }

  claim if succeeds and result is :blocked(blocked) {
    blocked.barriers.size > 0 and not rules.is_usable(blocked.route, site, limits)
  }

  claim if succeeds and result is :blocked(blocked) {
    rules.is_unbroken(blocked.route, site)
      and rules.are_the_barriers(blocked.barriers, blocked.route, site, limits)
  }

  network = barrier_network.of(site, limits, remedies)
  found = search.fewest_barriers(site, network, effort) catch Unconnected(e) {
    confirm_no_route(e.reach, site, limits)
    return :unconnected(e.leg)
  }

  named = barriers.on_route(found, site, limits)
  if found.route.is_usable(site, limits) != named.is_empty() {
    panic("a route is usable exactly when it has no barriers")
  }

  if not landings.are_all_named(named, found.route, site, limits) {
    panic("a route is unbroken, and each landing that it lacks is named")
  }

  if named.is_empty() {
    :passes(found.route)
  } else {
    reach = found.reach else panic("a route with barriers comes with evidence")
    confirm_no_route(reach, site, limits)
    :blocked(Blocked {
      route: found.route,
      barriers: named,
      lower_bound: found.lower_bound,
      is_cut_short: found.is_cut_short,
    })
  }
}

fn confirm_no_route(reach: Reach, site: Site, limits: Limits) {
  if not reach.rules_out_a_route(site, limits) { panic("the search tries every usable route") }
}
