// The places that trips have to remember having passed, so that they take no side trip.
//
// A side trip is to come to a place twice within one leg. If trips remembered every place, few
// would beat another, and each way through a garden would be tried. So at first none is watched. If
// the best route then has a side trip, the place where that begins is watched, and the search
// starts again. No true route is ever ruled out, so the first best route that has no side trip is
// the answer.
import graph
import ./effort { Meter, Work }
import ./lookout { Lookout }
import ./network { Network }
import ./route { Route }
import ./site { PlaceId, Site }

pub type Watchlist {
  network: read Network,
  watched_at: List<Set<PlaceId>>,
  watched: Set<PlaceId> = Set(),          // All that are watched anywhere.
  pub readonly lookout: Lookout? = none,  // If it has one, every place is watched everywhere.
}

// A leg leaves `start` and comes back to it. `aside` has the places in between, and all that they
// lead to without meeting the rest of the leg.
type SideTrip { start: PlaceId, aside: Set<PlaceId> }

pub fn Watchlist.new(network: read Network) -> Watchlist {
  Watchlist { network, watched_at: List.filled(network.nodes.items.size, Set()) }
}

pub fn Watchlist.is_empty(self) -> Bool { @watched.is_empty() and @lookout is none }

// The places that a trip still remembers when it gets to this one.
pub fn Watchlist.at(self, place: PlaceId) -> read Set<PlaceId> { @watched_at[Int(place)] }

fn Watchlist.watch(edit self, place: PlaceId, at: PlaceId) {
  @watched_at[Int(at)].add(place)
  @watched.add(place)
}

// On a small site, this is far quicker than finding out which places to watch.
pub fn Watchlist.watch_every_place(edit self) { @lookout = Lookout(@network.nodes.items) }

// Watches each dead end's gate all over it. This stands in for closing it, where the evidence has
// to show that it's of no use.
pub fn Watchlist.watch_dead_ends(edit self, site: Site) {
  is_dead_end = @network.dead_ends(site)
  for gate in 0..is_dead_end.size {
    if is_dead_end[gate] { continue }
    aside = graph.reachable([PlaceId(gate)], id => {
      @network.nodes[id].moves.map(move => move.to).filter(next => is_dead_end[Int(next)])
    })

    for id in aside {
      if is_dead_end[Int(id)] { @watch(PlaceId(gate), at: id) }
    }
  }
}

pub fn Watchlist.watch_side_trips(edit self, route: Route, edit meter: Meter) {
  @watch_leg(route.places[..=route.check_in_at], edit meter)
  @watch_leg(route.places[route.check_in_at..=route.vote_at], edit meter)
  @watch_leg(route.places[route.vote_at..], edit meter)
}

// Rules out at least one of the leg's side trips, if it has any. Its start is watched all over its
// `aside`, so that a whole garden is ruled out at once. Past there it's forgotten, or the choices
// at separate side trips would multiply.
fn Watchlist.watch_leg(edit self, leg: [PlaceId], edit meter: Meter) {
  var chosen = @side_trips(leg, edit meter)

  // Each new place that's watched in the open can double the trips that have to be kept there.
  cheap = chosen.filter(it => @watched.has(it.start) or @is_dead_end(it))
  if not cheap.is_empty() { chosen = cheap }
  for side_trip in chosen {
    for id in side_trip.aside { @watch(side_trip.start, at: id) }
  }
}

// Going out and back makes a nest of side trips. This gives the outermost, the innermost, and those
// that start at a watched place.
fn Watchlist.side_trips(self, leg: [PlaceId], edit meter: Meter) -> List<SideTrip> {
  var last_visit = Map<PlaceId, Size>(), nest_end = 0, found = List<SideTrip>()
  for at, id in leg { last_visit[id] = at }
  for from, start in leg {
    to = last_visit.get(start) else panic("that's in the leg")
    if to == from { continue }
    is_outermost = from >= nest_end
    is_innermost = Set.of(leg[from..to]).size == to - from
    meter.charge(Work.looking_at(to - from))
    if is_outermost { nest_end = to }
    if not (is_outermost or is_innermost or @watched.has(start)) { continue }

    aside = graph.reachable(leg[from + 1..to], id => {
      @network.nodes[id].moves.map(move => move.to).filter(next => not last_visit.has(next))
    })

    meter.charge(Work.collecting(aside.size))
    found.push(SideTrip { start, aside })
  }

  found
}

// Whether the only way out is by its start.
fn Watchlist.is_dead_end(self, side_trip: SideTrip) -> Bool {
  SideTrip { start, aside } = side_trip
  aside.all(
    id => id == start or @network.nodes[id].moves.all(it => it.to == start or aside.has(it.to))
  )
}
