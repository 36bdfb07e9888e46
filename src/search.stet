// The three questions that are asked of a network: which route has the fewest barriers, whether
// there's any route, and which needs the fewest items. Nothing here is proved, so each answer comes
// with what a proved check needs to confirm it.
//
// Whether there's a route with no obstacles gets two tries. The first looks for the shortest, and
// finds out which places to watch for side trips as it goes. If it runs out, the second takes a
// route of any length, and watches every place if it has to. If that runs out too, it fails with
// `Unsettled`.
import bitset { BitSet }
import ./effort { Budget, Effort, Meter, Unsettled, usual_effort }
import ./network { Cost, Network, Toll, free }
import ./reach { Reach }
import ./rounds { Search, Tactics }
import ./route { Leg, Route }
import ./site { PlaceId, Site }
import ./trip { Trip }

// The route would be usable if it had no faults, and had a landing at each of `missing_landings`.
// If the search was cut short, another route may be better, but none has fewer barriers than
// `lower_bound`.
pub data Found {
  route: Route,
  missing_landings: Set<PlaceId>,
  lower_bound: Int,
  is_cut_short: Bool,
  reach: Reach?,  // This is none if the route is usable.
}

// No arrival is connected to the end of this leg, even through barriers.
pub data Unconnected { leg: Leg, reach: Reach }

// A network has no route at all.
pub data NoRoute { reach: Reach }

// A route, the ids of the obstacles that it meets, and a cost that no route can beat.
pub data Cheapest { route: Route, met: BitSet, lower_bound: Cost }

// What shows that a site has no usable route, and a toll that none of its routes is under.
type Failure { reach: Reach, least: Toll }

// Finds the route with the fewest barriers, and among those, the fewest that have no remedy.
pub fn fewest_barriers(site: Site, network: Network, effort: Effort = usual_effort) -> Found {
  budget = effort.budget()
  var known: Failure? = none
  first_try(site, network, budget, edit known) catch Unsettled(_) {
    match take known {
      some(failure) => failing_route(site, network, failure, budget)
      none => second_try(site, network, budget)
    }
  }
}

// Looks for the best route. If it runs out, `known` says whether it had shown that the site fails.
fn first_try(site: Site, network: Network, budget: Budget, edit known: Failure?) -> Found {
  meter = Meter(choosing: budget.choosing, settling: budget.first_try)
  var search = Search(site, network, Tactics { may_drop: :trips_with_obstacles }, meter)
  loop {
    trip = search.round() else fail Unconnected(search, search.reach())
    route = search.route_of(trip)
    failure: Failure? = if trip.has_obstacles() {
      Failure { reach: search.reach(), least: search.lower_bound(trip).toll }
    } else {
      none
    }

    if route.has_no_side_trip() { return Found(search, trip, failure) }
    if failure is not none { known = failure }
    if search.stand_in_for(trip) is some(direct) { return Found(search, direct, failure) }
    search.watch_side_trips(route)
  }
}

// Makes do with any usable route, if there is one.
fn second_try(site: Site, network: Network, budget: Budget) -> Found {
  route = clear_route_on_second_try(site, network.without_obstacles(), budget) catch NoRoute(e) {
    failure = Failure { reach: e.reach, least: network.least_toll() }
    return failing_route(site, network, failure, budget)
  }

  Found { route, missing_landings: Set(), lower_bound: 0, is_cut_short: false, reach: none }
}

// Finds a good route through a site that's known to fail, so that nothing is left to settle.
fn failing_route(site: Site, network: Network, take failure: Failure, budget: Budget) -> Found {
  (hurried, toll) = direct_route(site, network, failure, budget)
  if not hurried.is_cut_short { return hurried }
  improved(hurried, toll, site, network, budget)
}

fn direct_route(
  site: Site,
  network: Network,
  take failure: Failure,
  budget: Budget,
) -> (Found, Toll) {
  meter = Meter(choosing: budget.choosing)
  var search = Search(site, network, Tactics { may_drop: :any_trip }, meter)
  trip = search.round(is_direct: true) else fail Unconnected(search, failure.reach)
  (Found(search, trip, failure), trip.toll)
}

// A direct route may not be the best, as when another goes through a door that can be unlocked.
// This finds the best one or shows that there's none better, unless its budget runs out.
fn improved(take direct: Found, toll: Toll, site: Site, network: Network, budget: Budget) -> Found {
  tactics = Tactics { may_drop: :no_trip, order: :furthest_first }
  var search = Search(site, network, tactics, Meter(settling: budget.better_route))
  search.watchlist.watch_every_place()
  better = search.round(ceiling: :under(toll)) catch Unsettled(_) { return direct }
  best = better else return Found { ..direct, lower_bound: toll.count, is_cut_short: false }
  reach = direct.reach else panic("a site that fails has evidence")
  Found(search, best, Failure { reach, least: best.toll })
}

// Finds some route through a network that has no obstacles.
pub fn any_route(site: Site, network: Network, effort: Effort) -> Route {
  clear_route_on_first_try(site, network, effort.budget()) catch Unsettled(_) {
    clear_route_on_second_try(site, network, effort.budget())
  }
}

fn clear_route_on_first_try(site: Site, network: Network, budget: Budget) -> Route {
  meter = Meter(settling: budget.first_try)
  var search = Search(site, network, Tactics { may_drop: :no_trip }, meter)
  search.watchlist.watch_dead_ends(site)
  loop {
    route = propose_route(edit search)
    if route.has_no_side_trip() { return route }
    search.watch_side_trips(route)
  }
}

fn clear_route_on_second_try(site: Site, network: Network, budget: Budget) -> Route {
  tactics = Tactics { may_drop: :no_trip, order: :furthest_first }
  var search = Search(site, network, tactics, Meter(settling: budget.second_try))
  search.watchlist.watch_dead_ends(site)
  route = propose_route(edit search)
  if route.has_no_side_trip() { return route }
  search.watchlist.watch_every_place()  // No side trip is possible after this.
  propose_route(edit search)
}

// The route may have any length. It has a side trip only if a direct round finds none.
fn propose_route(edit search: Search) -> Route {
  trip = search.round() else fail NoRoute { reach: search.reach() }
  route = search.route_of(trip)
  if route.has_no_side_trip() { return route }
  direct = search.round(is_direct: true) else return route
  search.route_of(direct)
}

// Finds the best route through a network whose obstacles are a plan's items. Returns none if
// there's no route, or if the effort ran out before one was found.
pub fn fewest_items(site: Site, take network: Network, effort: Effort) -> Cheapest? {
  // The trip that could finish cheapest then goes first, as in A*, which keeps the search out of
  // gardens and from trying upgrades that aren't needed.
  network.close_dead_ends(site)
  network.look_ahead(site)

  // A tie between plans goes to the shorter route. A plan can't have a landing just anywhere, so
  // the trip that has risen least may be the only one that can finish.
  tactics = Tactics { may_drop: :any_trip, keeps_shorter: true, keeps_lowest: true }
  var search = Search(site, network, tactics, Meter(choosing: effort.budget().choosing))
  cheapest_route(edit search) catch Unsettled(_) { panic("all of its trips may be dropped") }
}

fn cheapest_route(edit search: Search) -> Cheapest? {
  loop {
    trip = try search.round()
    (route, lower_bound) = (search.route_of(trip), search.lower_bound(trip))
    if route.has_no_side_trip() { return Cheapest { route, met: trip.met, lower_bound } }
    if search.stand_in_for(trip) is some(direct) {
      return Cheapest { route: search.route_of(direct), met: direct.met, lower_bound }
    }

    if search.meter.is_out_of_rounds() { return none }
    search.watch_side_trips(route)
  }
}

// There's no `failure` if the trip is usable.
fn Found.new(search: Search, trip: Trip, take failure: Failure?) -> Found {
  route = search.route_of(trip)
  missing_landings = route.places.filter(id => {
    search.network.nodes[id].landing is :lacking(obstacle) and trip.met.has(obstacle.id)
  })

  least = failure?.least else free
  Found {
    route,
    missing_landings: Set.of(missing_landings),
    lower_bound: least.count,
    is_cut_short: least < trip.toll,
    reach: match take failure {
      some(Failure { reach, .. }) => reach
      none => none
    },
  }
}

fn Unconnected.new(search: Search, take reach: Reach) -> Unconnected {
  can_check_in = search.last_legs.any((_, leg) => leg is :to_booth)
  Unconnected { leg: if can_check_in { :to_booth } else { :to_check_in }, reach }
}
