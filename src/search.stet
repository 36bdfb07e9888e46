// Finds the round trip with the fewest barriers, and among those, the fewest that have no remedy.
//
// A barrier counts once however often it's met, so what a link costs depends on the trip so far,
// and a plain shortest path won't do. The search extends the cheapest trip first, as Dijkstra's
// does, but each trip carries the set of obstacles that it has met, and a place keeps every trip
// that no earlier one beats.
//
// In a dense mesh of barriers, that can be exponentially many. So once the search has used up its
// effort, a place takes no second trip that has barriers. It still finds a usable route if there is
// one, and some route if there's any.
//
// Trips with no barriers can't be dropped, and there can be exponentially many of those too. So
// they have a limit of their own. When that's reached, a second try asks only whether
// there's any usable route. If a direct search finds none, trips carry every place that they've
// passed, which on a small site is far quicker than finding out which to watch. If that runs out
// too, the site is left unsettled.
//
// The same search finds a plan, in a network whose obstacles are the plan's items. There, a missing
// landing often can't be made up for, so a search that's cut short may find no route at all. And
// the trip that's extended first is the one that could finish cheapest, as in A*, which keeps the
// search out of gardens and from trying upgrades that aren't needed.
import bitset { BitSet }
import graph { UnionFind }
import ./effort { Budget, Comparisons, Effort, Meter, Unsettled, Work, usual_effort }
import ./lookout { Lookout, WayAhead }
import ./network { Cost, Network, Node, Obstacle, Toll, free }
import ./reach { Progress, Reach, Visit }
import ./route { Route }
import ./site { LinkId, PlaceId, Site }
import ./slope { Length }
import ./watchlist { Watchlist }

// The route would be usable if it had no faults, and had a landing at each of `missing_landings`.
// If the search was cut short, another route may be better, but none has fewer barriers than
// `lower_bound`.
pub data Found {
  route: Route,
  missing_landings: Set<PlaceId>,
  lower_bound: Int,
  is_cut_short: Bool,
  reach: Reach?,  // This is none if the route is usable.
}

pub type Leg = to_check_in | to_booth | back

// No arrival is connected to the end of this leg, even through barriers.
pub data Unconnected { leg: Leg, reach: Reach }

// A network has no route at all.
pub data NoRoute { reach: Reach }

// A route, the ids of the obstacles that it meets, and a cost that no route can beat.
pub data Cheapest { route: Route, met: BitSet, lower_bound: Cost }

type Position { arrival: PlaceId, leg: Leg, place: PlaceId }

// Searches slow down by a third if this grows past 128 bytes.
type Trip {
  position: Position,
  risen: Length = 0,  // Since the last landing.
  met: BitSet = BitSet.new(),
  passed: List<PlaceId> = [],  // The watched places that came earlier in this leg.
  passed_bits: u64 = 0,        // A bit for each of those, which settles most comparisons at once.
  toll: Toll = free,
  owed: Toll = free,  // The part of its toll that it's still bound to meet.
  link_count: u32 = 0,
  links_left: u32 = 0,                // No way of finishing has fewer.
  is_shut_in: Bool = false,           // Whether `passed` is known to block its way.
  last_move: (Size, LinkId)? = none,  // The kept trip that this one extends, and by which link.
}

// What shows that a site has no usable route, and a toll that none of its routes is under.
type Failure { reach: Reach, least: Toll }

// How dear a trip may be, and still be of interest.
type Ceiling = any_cost | at_most(Cost) | under(Toll)

fn Ceiling.allows(self, cost: Cost) -> Bool {
  match self {
    :any_cost => true
    :at_most(limit) => cost <= limit
    :under(limit) => cost.toll < limit
  }
}

// Which trips may be dropped, once the effort for choosing has run out. The rest are never guessed
// at, so their work counts as settling.
type Droppable = no_trip | trips_with_obstacles | any_trip

// Which goes first, of two trips that have the same toll.
type Order = shortest_first | furthest_first

data Tactics {
  may_drop: Droppable,
  order: Order = :shortest_first,
  keeps_shorter: Bool = false,  // A trip can't be beaten by one that has more links.
  keeps_lowest: Bool = false,   // The trip that has risen least isn't dropped during overtime.
}

type Search {
  tactics: Tactics,
  network: read Network,
  last_legs: Map<PlaceId, Leg>,
  watchlist: Watchlist,
  waiting: Heap<Trip> = Heap(),
  kept: List<Trip> = [],
  kept_at: Map<Position, List<Size>> = Map(),
  meter: Meter,
  first_dropped: Cost? = none,  // That of the cheapest trip that there was no effort left for.
}

// Finds the route with the fewest barriers, and among those, the fewest that have no remedy.
pub fn fewest_barriers(site: Site, network: Network, effort: Effort = usual_effort) -> Found {
  budget = effort.budget()
  var known: Failure? = none
  first_try(site, network, budget, edit known) catch Unsettled(_) {
    match take known {
      some(failure) => failing_route(site, network, failure, budget)
      none => second_try(site, network, budget)
    }
  }
}

// Looks for the best route. If it runs out, `known` says whether it had shown that the site fails.
fn first_try(site: Site, network: Network, budget: Budget, edit known: Failure?) -> Found {
  meter = Meter(choosing: budget.choosing, settling: budget.first_try)
  var search = Search(site, network, Tactics { may_drop: :trips_with_obstacles }, meter)
  loop {
    trip = search.round() else fail search.unconnected(search.reach())
    route = search.route_of(trip)
    failure: Failure? = if trip.has_obstacles() {
      Failure { reach: search.reach(), least: search.lower_bound(trip).toll }
    } else {
      none
    }

    if route.has_no_side_trip() { return Found(search, trip, failure) }
    if failure is not none { known = failure }
    if search.stand_in_for(trip) is some(direct) { return Found(search, direct, failure) }
    search.watch_side_trips(route)
  }
}

// Makes do with any usable route, if there is one.
fn second_try(site: Site, network: Network, budget: Budget) -> Found {
  route = clear_route_on_second_try(site, network.without_obstacles(), budget) catch NoRoute(e) {
    failure = Failure { reach: e.reach, least: network.least_toll() }
    return failing_route(site, network, failure, budget)
  }

  Found { route, missing_landings: Set(), lower_bound: 0, is_cut_short: false, reach: none }
}

// Finds a good route through a site that's known to fail, so that nothing is left to settle.
fn failing_route(site: Site, network: Network, take failure: Failure, budget: Budget) -> Found {
  (hurried, toll) = direct_route(site, network, failure, budget)
  if not hurried.is_cut_short { return hurried }
  improved(hurried, toll, site, network, budget)
}

fn direct_route(
  site: Site,
  network: Network,
  take failure: Failure,
  budget: Budget,
) -> (Found, Toll) {
  meter = Meter(choosing: budget.choosing)
  var search = Search(site, network, Tactics { may_drop: :any_trip }, meter)
  trip = search.round(is_direct: true) else fail search.unconnected(failure.reach)
  (Found(search, trip, failure), trip.toll)
}

// A direct route may not be the best, as when another goes through a door that can be unlocked.
// This finds the best one or shows that there's none better, unless its budget runs out.
fn improved(take direct: Found, toll: Toll, site: Site, network: Network, budget: Budget) -> Found {
  tactics = Tactics { may_drop: :no_trip, order: :furthest_first }
  var search = Search(site, network, tactics, Meter(settling: budget.better_route))
  search.watchlist.watch_every_place()
  better = search.round(ceiling: :under(toll)) catch Unsettled(_) { return direct }
  best = better else return Found { ..direct, lower_bound: toll.count, is_cut_short: false }
  reach = direct.reach else panic("a site that fails has evidence")
  Found(search, best, Failure { reach, least: best.toll })
}

// Finds some route through a network that has no obstacles.
pub fn any_route(site: Site, network: Network, effort: Effort) -> Route {
  clear_route_on_first_try(site, network, effort.budget()) catch Unsettled(_) {
    clear_route_on_second_try(site, network, effort.budget())
  }
}

fn clear_route_on_first_try(site: Site, network: Network, budget: Budget) -> Route {
  meter = Meter(settling: budget.first_try)
  var search = Search(site, network, Tactics { may_drop: :no_trip }, meter)
  search.watchlist.watch_dead_ends(site)
  loop {
    route = propose_route(edit search)
    if route.has_no_side_trip() { return route }
    search.watch_side_trips(route)
  }
}

fn clear_route_on_second_try(site: Site, network: Network, budget: Budget) -> Route {
  tactics = Tactics { may_drop: :no_trip, order: :furthest_first }
  var search = Search(site, network, tactics, Meter(settling: budget.second_try))
  search.watchlist.watch_dead_ends(site)
  route = propose_route(edit search)
  if route.has_no_side_trip() { return route }
  search.watchlist.watch_every_place()
  propose_route(edit search)
}

// The route may have any length. It has a side trip only if a direct round finds none.
fn propose_route(edit search: Search) -> Route {
  trip = search.round() else fail NoRoute { reach: search.reach() }
  route = search.route_of(trip)
  if route.has_no_side_trip() { return route }
  direct = search.round(is_direct: true) else return route
  search.route_of(direct)
}

// Finds the best route through a network whose obstacles are a plan's items. Returns none if
// there's no route, or if the effort ran out before one was found.
pub fn fewest_items(site: Site, take network: Network, effort: Effort) -> Cheapest? {
  // The trip that could finish cheapest then goes first, as in A*, which keeps the search out of
  // gardens and from trying upgrades that aren't needed.
  network.close_dead_ends(site)
  network.look_ahead(site)

  // A tie between plans goes to the shorter route. A plan can't have a landing just anywhere, so
  // the trip that has risen least may be the only one that can finish.
  tactics = Tactics { may_drop: :any_trip, keeps_shorter: true, keeps_lowest: true }
  var search = Search(site, network, tactics, Meter(choosing: effort.budget().choosing))
  cheapest_route(edit search) catch Unsettled(_) { panic("all of its trips may be dropped") }
}

fn cheapest_route(edit search: Search) -> Cheapest? {
  loop {
    trip = try search.round()
    (route, lower_bound) = (search.route_of(trip), search.lower_bound(trip))
    if route.has_no_side_trip() { return Cheapest { route, met: trip.met, lower_bound } }
    if search.stand_in_for(trip) is some(direct) {
      return Cheapest { route: search.route_of(direct), met: direct.met, lower_bound }
    }

    if search.meter.is_out_of_rounds() { return none }
    search.watch_side_trips(route)
  }
}

// There's no `failure` if the trip is usable.
fn Found.new(search: Search, trip: Trip, take failure: Failure?) -> Found {
  route = search.route_of(trip)
  missing_landings = route.places.filter(id => {
    search.network.nodes[id].landing is :lacking(obstacle) and trip.met.has(obstacle.id)
  })

  least = failure?.least else free
  Found {
    route,
    missing_landings: Set.of(missing_landings),
    lower_bound: least.count,
    is_cut_short: least < trip.toll,
    reach: match take failure {
      some(Failure { reach, .. }) => reach
      none => none
    },
  }
}

// The round's best trip has a side trip, but another often does as well without one. Once too much
// choosing has gone to such rounds, a dearer one has to do.
fn Search.stand_in_for(edit self, best: Trip) -> Trip? {
  if @may_drop(best) {
    @meter.waste_round()
    if @meter.is_out_of_rounds() { return @round(is_direct: true) }
  }

  @round(is_direct: true, ceiling: :at_most(best.cost()))
}

// No route costs less than this, given the best trip of a round that wasn't direct.
fn Search.lower_bound(self, best: Trip) -> Cost { @first_dropped else best.cost() }

fn Search.watch_side_trips(edit self, route: Route) {
  @watchlist.watch_side_trips(route, edit @meter)
}

fn Search.may_drop(self, trip: Trip) -> Bool {
  match @tactics.may_drop {
    :no_trip => false
    :trips_with_obstacles => trip.has_obstacles()
    :any_trip => true
  }
}

fn Search.charge(edit self, trip: Trip, work: Work) {
  @meter.charge(work, is_optional: @may_drop(trip))
}

// Starts afresh, with the places that are watched by now. A direct round takes no side trip at
// all. It finds some route if there's any, but may miss the best, since a trip can be beaten by one
// that has blocked its own way.
fn Search.round(edit self, is_direct: Bool = false, ceiling: Ceiling = :any_cost) -> Trip? {
  (@waiting, @kept, @kept_at, @first_dropped) = (Heap(), [], Map(), none)
  @meter.start_round()
  for arrival in @network.arrivals {
    var trip = Trip { position: Position { arrival, leg: :to_check_in, place: arrival } }
    trip.links_left = @network.nodes[arrival].links_left[0]
    if @network.nodes[arrival].to_booth is some(toll) { trip.owe(toll) }
    for obstacle in @network.nodes[arrival].obstacles { trip.meet(obstacle) }
    @waiting.push(trip, (a, b) => @tactics.order.prefers(a, b))
  }

  while @waiting.pop((a, b) => @tactics.order.prefers(a, b)) is some(trip) {
    if not ceiling.allows(trip.cost()) { break }
    position = trip.position
    if position.leg is :back and position.place == position.arrival { return trip }
    if not @may_drop(trip) and @meter.is_out_of_settling() { fail Unsettled {} }

    // A trip that can't finish matters only to `reach`, which needs those with no barriers.
    if trip.has_obstacles() and @last_legs.get(position.arrival) != :back { continue }
    if @should_keep(trip) and not (is_direct and @has_come_back(trip)) { @extend(trip) }
  }

  none
}

// Whether the trip's last move took it to a place that it had been to in that leg.
fn Search.has_come_back(edit self, trip: Trip) -> Bool {
  (previous, _) = trip.last_move else return false
  again = Position { ..@kept[previous].position, place: trip.position.place }
  earliest = (@kept_at.get(again) else return false)[0]
  var move = trip.last_move
  while move is some((index, _)) and index >= earliest {
    if @kept[index].position == again { return true }
    move = @kept[index].last_move
    @charge(trip, Work.looking_at(1))
  }

  false
}

fn Search.unconnected(self, take reach: Reach) -> Unconnected {
  can_check_in = @last_legs.any((_, leg) => leg is :to_booth)
  Unconnected { leg: if can_check_in { :to_booth } else { :to_check_in }, reach }
}

// How far a voter could get if nothing were a barrier. Every link then leads both ways.
fn last_leg_from_each_arrival(site: Site) -> Map<PlaceId, Leg> {
  var joined = UnionFind.new()
  for link in site.links { _ = joined.union(Int(link.from), Int(link.to)) }
  parts = joined.labels(site.places.size)
  with_check_in = Set.of(site.check_ins.map(id => parts[Int(id)]))
  with_booth = Set.of(site.booths.map(id => parts[Int(id)]))
  Map.of(site.arrivals, id => {
    part = parts[Int(id)]
    if not with_check_in.has(part) { return (id, Leg.to_check_in) }
    (id, if with_booth.has(part) { Leg.back } else { Leg.to_booth })
  })
}

fn Trip.has_obstacles(self) -> Bool { @toll.count > 0 }

fn Trip.cost(self) -> Cost { Cost { toll: @toll, links: Int(@link_count) + @links_left } }

// If length doesn't matter, the trip that has got furthest goes first, and then the one that's
// likely to beat the most others.
fn Trip.promise(self) -> (Toll, Int, Int, Int) { (@toll, -Int(@position.leg), @risen, @link_count) }

// Whether `a` is extended before `b`.
fn Order.prefers(self, a: Trip, b: Trip) -> Bool {
  if self is :furthest_first { return a.promise() < b.promise() }

  // In a tie, the trip that's nearer to its end goes first, so that the others needn't be tried.
  (a.cost(), a.links_left) < (b.cost(), b.links_left)
}

fn Trip.meet(edit self, obstacle: Obstacle) {
  if @met.add(obstacle.id) { @toll = @toll.plus(obstacle.toll) }
}

// A trip may go back to any place that it has been to for free, but from there to a booth, all that
// it meets is new. So it owes the least `to_booth` of those places.
fn Trip.owe(edit self, toll: Toll) {
  @toll = @toll.plus(toll.minus(@owed))
  @owed = toll
}

fn Search.new(site: Site, network: read Network, tactics: Tactics, meter: Meter) -> Search {
  last_legs = last_leg_from_each_arrival(site)
  Search { tactics, network, last_legs, meter, watchlist: Watchlist(network) }
}

fn Search.should_keep(edit self, trip: Trip) -> Bool {
  rivals = @kept_at.get(trip.position) else return true
  var made = Comparisons {}
  if @may_drop(trip) and @meter.is_out_of_choosing() {
    if @tactics.keeps_lowest
        and not @meter.is_out_of_overtime()
        and rivals.all(rival => @kept[rival].risen > trip.risen) {
      return true
    }

    if @first_dropped is none
        and not @kept[rivals[0]].beats(trip, @tactics.keeps_shorter, edit made) {
      @first_dropped = trip.cost()
    }

    return false
  }

  is_beaten = rivals.any(rival => @kept[rival].beats(trip, @tactics.keeps_shorter, edit made))
  made.is_beaten = is_beaten
  @charge(trip, Work.comparing(made, trip.met.key().size, trip.passed.size))
  not is_beaten
}

// Having met fewer barriers isn't enough to beat a trip, which may meet its own again for free.
// The two may then tie, so with `by_length`, a longer trip beats none.
fn Trip.beats(self, other: Trip, by_length: Bool, edit made: Comparisons) -> Bool {
  made.rivals += 1
  if by_length and @link_count > other.link_count { return false }
  if @risen > other.risen { return false }
  made.passed_sets += 1
  (@passed_bits & ~other.passed_bits) == 0 and other.met.has_all(@met) and @passed.all(id => {
    made.passed_places += 1
    other.passed.has(id)
  })
}

fn Search.extend(edit self, trip: Trip) {
  index = @kept.size
  @kept.push(trip)
  @kept_at.get_or_insert(trip.position, []).push(index)

  var ready = trip
  landing = @network.nodes[trip.position.place].landing
  if landing is :lacking(no_landing) and trip.risen > 0 {
    // A landing here is tried even if the next link fits, since the way back may need it here.
    @queue_moves(trip, index)
    ready.meet(no_landing)
  }

  if landing is not :impossible { ready.risen = 0 }
  @queue_moves(ready, index)
}

fn Search.queue_moves(edit self, trip: Trip, index: Size) {
  here = trip.position
  ahead = @watchlist.lookout.map(lookout => trip.way_ahead(lookout))
  if ahead is some(way) { @charge(trip, Work.looking_at(way.looks)) }
  already_waiting = @waiting.size
  for move in @network.nodes[here.place].moves {
    if move.rise > @network.max_rise - trip.risen or trip.passed.has(move.to) { continue }
    there = @network.nodes[move.to]
    furthest = here.leg.after_reaching(there)

    // It can pay to pass a check-in or a booth and use another, but only to avoid a side trip.
    nearest = if @watchlist.is_empty() { furthest } else { here.leg }
    for leg in Leg.all[Int(nearest)..=Int(furthest)] {
      var next = Trip {
        ..trip,
        position: Position { ..here, leg, place: move.to },
        risen: trip.risen + move.rise,
        passed: [],
        passed_bits: 0,
        link_count: trip.link_count + 1,
        links_left: there.links_left[Int(leg)],
        last_move: (index, move.link),
      }

      if leg == here.leg {
        if ahead is some(way) {
          // A trip that can't finish matters only to `reach`. The less it carries, the more it
          // beats.
          next.is_shut_in = not way.open.has(Int(move.to))
          next.remember(if next.is_shut_in { way.fence } else { trip.passed + [here.place] })
        } else {
          next.remember(trip.remembered(@watchlist.at(move.to)))
        }
      }

      for obstacle in move.obstacles { next.meet(obstacle) }
      if there.to_booth is some(toll) and toll < next.owed { next.owe(toll) }
      @waiting.push(next, (a, b) => @tactics.order.prefers(a, b))
    }
  }

  @charge(trip, Work.queuing(@waiting.size - already_waiting, trip.passed.size))
}

fn Trip.remembered(self, watched: Set<PlaceId>) -> List<PlaceId> {
  var passed = @passed.filter(id => watched.has(id))
  if watched.has(@position.place) { passed.push(@position.place) }
  passed
}

fn Trip.way_ahead(self, lookout: Lookout) -> WayAhead {
  if @is_shut_in {
    return WayAhead { open: BitSet.new(), fence: @passed, looks: 0 }
  }

  lookout.way_ahead(@position.arrival, @position.leg, @passed + [@position.place])
}

fn Trip.remember(edit self, take passed: List<PlaceId>) {
  @passed_bits = 0
  for id in passed { @passed_bits |= u64(1) << (Int(id) % 64) }
  @passed = passed
}

fn Leg.after_reaching(self, node: Node) -> Leg {
  if self is :to_check_in and not node.is_check_in { return :to_check_in }
  if self is :back or node.is_booth { :back } else { :to_booth }
}

fn Search.route_of(self, trip: Trip) -> Route {
  var positions: List<Position> = [trip.position], links = List<LinkId>(), move = trip.last_move
  while move is some((index, link)) {
    positions.push(@kept[index].position)
    links.push(link)
    move = @kept[index].last_move
  }

  positions.reverse()
  Route {
    places: positions.map(position => position.place),
    links: links.reversed(),
    check_in_at: positions.count(position => position.leg is :to_check_in),
    vote_at: positions.count(position => position.leg is not :back),
  }
}

// The trips with no barriers are the cheapest, so they're all tried before any other.
fn Search.reach(self) -> Reach {
  var visits = List.filled(@network.nodes.items.size, Map<Progress, List<Visit>>())
  for trip in @kept {
    if trip.has_obstacles() { break }
    Position { arrival, leg, place } = trip.position
    edit best = visits[Int(place)].get_or_insert(Progress { arrival, leg }, [])
    best.retain(it => it.risen < trip.risen or it.passed != trip.passed)
    best.push(Visit { risen: trip.risen, passed: trip.passed })
  }

  Reach { visits, allows_side_trips: @watchlist.is_empty() }
}
