// Searches a network for its cheapest round trip, one round at a time. search.stet says which
// rounds to run.
//
// An obstacle counts once however often it's met, so what a link costs depends on the trip so far,
// and a plain shortest path won't do. A round extends the cheapest trip first, as Dijkstra's
// algorithm does, but each trip carries the set of obstacles that it has met, and a place keeps
// every trip that no earlier one beats.
//
// In a dense mesh, that can be exponentially many. So once the effort for choosing has run out, a
// place takes no second trip that may be dropped.
import graph { UnionFind }
import ./effort { Meter, Unsettled, Work }
import ./network { Cost, Network, Toll }
import ./reach { Progress, Reach, Visit }
import ./route { Leg, Route }
import ./site { LinkId, PlaceId, Site }
import ./trip { Comparisons, Order, Position, Trip }
import ./watchlist { Watchlist }

pub data Tactics {
  may_drop: Droppable,
  order: Order = :shortest_first,
  keeps_shorter: Bool = false,  // A trip can't be beaten by one that has more links.
  keeps_lowest: Bool = false,   // The trip that has risen least isn't dropped during overtime.
}

// Which trips may be dropped, once the effort for choosing has run out. The rest are never guessed
// at, so their work counts as settling.
pub type Droppable = no_trip | trips_with_obstacles | any_trip

// How dear a trip may be, and still be of interest.
pub type Ceiling = any_cost | at_most(Cost) | under(Toll)

fn Ceiling.allows(self, cost: Cost) -> Bool {
  match self {
    :any_cost => true
    :at_most(limit) => cost <= limit
    :under(limit) => cost.toll < limit
  }
}

pub type Search {
  tactics: Tactics,
  pub readonly network: read Network,
  pub readonly last_legs: Map<PlaceId, Leg>,
  pub watchlist: Watchlist,
  waiting: Heap<Trip> = Heap(),
  kept: List<Trip> = [],
  kept_at: Map<Position, List<Size>> = Map(),
  pub readonly meter: Meter,
  first_dropped: Cost? = none,  // That of the cheapest trip that there was no effort left for.
}

pub fn Search.new(site: Site, network: read Network, tactics: Tactics, meter: Meter) -> Search {
  last_legs = last_leg_from_each_arrival(site)
  Search { tactics, network, last_legs, meter, watchlist: Watchlist(network) }
}

// How far a voter could get if nothing were a barrier. Every link then leads both ways.
fn last_leg_from_each_arrival(site: Site) -> Map<PlaceId, Leg> {
  var joined = UnionFind.new()
  for link in site.links { _ = joined.union(Int(link.from), Int(link.to)) }
  parts = joined.labels(site.places.size)
  with_check_in = Set.of(site.check_ins.map(id => parts[Int(id)]))
  with_booth = Set.of(site.booths.map(id => parts[Int(id)]))
  Map.of(site.arrivals, id => {
    part = parts[Int(id)]
    if not with_check_in.has(part) { return (id, Leg.to_check_in) }
    (id, if with_booth.has(part) { Leg.back } else { Leg.to_booth })
  })
}

// Starts afresh, with the places that are watched by now. A direct round takes no side trip at
// all. It finds some route if there's any, but may miss the best, since a trip can be beaten by one
// that has blocked its own way.
pub fn Search.round(edit self, is_direct: Bool = false, ceiling: Ceiling = :any_cost) -> Trip? {
  (@waiting, @kept, @kept_at, @first_dropped) = (Heap(), [], Map(), none)
  @meter.start_round()
  for arrival in @network.arrivals {
    var trip = Trip { position: Position { arrival, leg: :to_check_in, place: arrival } }
    trip.links_left = @network.nodes[arrival].links_left[0]
    if @network.nodes[arrival].to_booth is some(toll) { trip.owe(toll) }
    for obstacle in @network.nodes[arrival].obstacles { trip.meet(obstacle) }
    @waiting.push(trip, (a, b) => @tactics.order.prefers(a, b))
  }

  while @next_trip() is some(trip) {
    if not ceiling.allows(trip.cost()) { break }
    position = trip.position
    if position.leg is :back and position.place == position.arrival { return trip }
    if not @may_drop(trip) and @meter.is_out_of_settling() { fail Unsettled {} }

    // A trip that can't finish matters only to `reach`, which needs those with no barriers.
    if trip.has_obstacles() and @last_legs.get(position.arrival) != :back { continue }
    if @should_keep(trip) and not (is_direct and @has_come_back(trip)) { @extend(trip) }
  }

  none
}

// It's faster to choose the order here than in each of the queue's comparisons.
fn Search.next_trip(edit self) -> Trip? {
  match @tactics.order {
    :shortest_first => @waiting.pop((a, b) => Order.shortest_first.prefers(a, b))
    :furthest_first => @waiting.pop((a, b) => Order.furthest_first.prefers(a, b))
  }
}

// The round's best trip has a side trip, but another often does as well without one. Once too much
// choosing has gone to such rounds, a dearer one has to do.
pub fn Search.stand_in_for(edit self, best: Trip) -> Trip? {
  if @may_drop(best) {
    @meter.waste_round()
    if @meter.is_out_of_rounds() { return @round(is_direct: true) }
  }

  @round(is_direct: true, ceiling: :at_most(best.cost()))
}

pub fn Search.watch_side_trips(edit self, route: Route) {
  @watchlist.watch_side_trips(route, edit @meter)
}

fn Search.may_drop(self, trip: Trip) -> Bool {
  match @tactics.may_drop {
    :no_trip => false
    :trips_with_obstacles => trip.has_obstacles()
    :any_trip => true
  }
}

fn Search.charge(edit self, trip: Trip, work: Work) {
  @meter.charge(work, is_optional: @may_drop(trip))
}

fn Search.should_keep(edit self, trip: Trip) -> Bool {
  rivals = @kept_at.get(trip.position) else return true
  by_length = @tactics.keeps_shorter
  var made = Comparisons {}
  if @may_drop(trip) and @meter.is_out_of_choosing() {
    if @tactics.keeps_lowest
        and not @meter.is_out_of_overtime()
        and rivals.all(rival => @kept[rival].risen > trip.risen) {
      return true
    }

    if @first_dropped is none and not @kept[rivals[0]].beats(trip, by_length, edit made) {
      @first_dropped = trip.cost()
    }

    return false
  }

  winner = rivals.find_where(rival => @kept[rival].beats(trip, by_length, edit made))
  @charge(trip, Work.comparing(trip, rivals.size, winner, made))
  winner is none
}

// Whether the trip's last move took it to a place that it had been to in that leg.
fn Search.has_come_back(edit self, trip: Trip) -> Bool {
  (previous, _) = trip.last_move else return false
  again = Position { ..@kept[previous].position, place: trip.position.place }
  earliest = (@kept_at.get(again) else return false)[0]
  var move = trip.last_move
  while move is some((index, _)) and index >= earliest {
    if @kept[index].position == again { return true }
    move = @kept[index].last_move
    @charge(trip, Work.looking_at(1))
  }

  false
}

fn Search.extend(edit self, take trip: Trip) {
  index = @kept.size
  @kept.push(trip)
  @kept_at.get_or_insert(trip.position, []).push(index)

  landing = @network.nodes[trip.position.place].landing
  if landing is :lacking(no_landing) and trip.risen > 0 {
    // A landing here is tried even if the next link fits, since the way back may need it here.
    @queue_moves(trip, index)
    trip.meet(no_landing)
  }

  if landing is not :impossible { trip.risen = 0 }
  @queue_moves(trip, index)
}

fn Search.queue_moves(edit self, trip: Trip, index: Size) {
  here = trip.position
  ahead = @watchlist.lookout.map(lookout => trip.way_ahead(lookout))
  if ahead is some(way) { @charge(trip, Work.looking_at(way.looks)) }
  already_waiting = @waiting.size
  for move in @network.nodes[here.place].moves {
    if move.rise > @network.max_rise - trip.risen or trip.passed.has(move.to) { continue }
    there = @network.nodes[move.to]
    furthest = there.leg_after(here.leg)

    // It can pay to pass a check-in or a booth and use another, but only to avoid a side trip.
    nearest = if @watchlist.is_empty() { furthest } else { here.leg }
    for leg in Leg.all[Int(nearest)..=Int(furthest)] {
      var next = Trip {
        ..trip,
        position: Position { ..here, leg, place: move.to },
        risen: trip.risen + move.rise,
        passed: [],
        passed_bits: 0,
        link_count: trip.link_count + 1,
        links_left: there.links_left[Int(leg)],
        last_move: (index, move.link),
      }

      if leg == here.leg {
        if ahead is some(way) {
          // A trip that can't finish matters only to `reach`. The less it carries, the more it
          // beats.
          next.is_shut_in = not way.open.has(Int(move.to))
          next.remember(if next.is_shut_in { way.fence } else { trip.passed + [here.place] })
        } else {
          next.remember(trip.remembered(@watchlist.at(move.to)))
        }
      }

      for obstacle in move.obstacles { next.meet(obstacle) }
      if there.to_booth is some(toll) and toll < next.owed { next.owe(toll) }
      @waiting.push(next, (a, b) => @tactics.order.prefers(a, b))
    }
  }

  @charge(trip, Work.queuing(@waiting.size - already_waiting, extending: trip))
}

pub fn Search.route_of(self, trip: Trip) -> Route {
  var positions: List<Position> = [trip.position], links = List<LinkId>(), move = trip.last_move
  while move is some((index, link)) {
    positions.push(@kept[index].position)
    links.push(link)
    move = @kept[index].last_move
  }

  positions.reverse()
  Route {
    places: positions.map(position => position.place),
    links: links.reversed(),
    check_in_at: positions.count(position => position.leg is :to_check_in),
    vote_at: positions.count(position => position.leg is not :back),
  }
}

// No route costs less than this, given the best trip of a round that wasn't direct.
pub fn Search.lower_bound(self, best: Trip) -> Cost { @first_dropped else best.cost() }

// The trips with no barriers are the cheapest, so they're all tried before any other.
pub fn Search.reach(self) -> Reach {
  var visits = List.filled(@network.nodes.items.size, Map<Progress, List<Visit>>())
  for trip in @kept {
    if trip.has_obstacles() { break }
    Position { arrival, leg, place } = trip.position
    edit best = visits[Int(place)].get_or_insert(Progress { arrival, leg }, [])
    best.retain(it => it.risen < trip.risen or it.passed != trip.passed)
    best.push(Visit { risen: trip.risen, passed: trip.passed })
  }

  Reach { visits, allows_side_trips: @watchlist.is_empty() }
}
