// A site as the search sees it: the moves that a voter can make, and what each one costs.
import graph { Graph }
import ./limits { Limits }
import ./route { Leg }
import ./site { LinkId, PlaceId, Site }
import ./slope { Length }

// `count` is a number of barriers or of a plan's items, and `penalty` breaks a tie in that.
pub data Toll { count: Int, penalty: Int }

Toll is Ordered

pub const free = Toll { count: 0, penalty: 0 }

pub fn Toll.plus(self, other: Toll) -> Toll {
  Toll { count: @count + other.count, penalty: @penalty + other.penalty }
}

pub fn Toll.minus(self, other: Toll) -> Toll {
  Toll { count: @count - other.count, penalty: @penalty - other.penalty }
}

// The best route has the least toll, and then the fewest links.
pub data Cost { toll: Toll, links: Int }

Cost is Ordered

// Something that a route pays for once, however often it's met, such as all the faults of one door.
pub data Obstacle { id: Size, toll: Toll }

// `obstacles` has those of the link, and those of the place where it ends.
pub data Move { link: LinkId, to: PlaceId, rise: Length, obstacles: List<Obstacle> }

fn Move.toll(self) -> Toll {
  var total = free
  for obstacle in @obstacles { total = total.plus(obstacle.toll) }
  total
}

// Whether the rise starts again at a place, or can be made to.
pub type Landing = present | lacking(Obstacle) | impossible

pub data Node {
  obstacles: List<Obstacle>,
  landing: Landing,
  is_check_in: Bool = false,
  is_booth: Bool = false,
  moves: List<Move> = [],
  // The least that it costs to get to a booth from here, whatever the rise.
  to_booth: Toll? = none,
  links_left: [u32; 3] = [0; 3],  // No trip finishes from here with fewer, on each of its legs.
}

// The furthest leg that a voter can leave on, having got here on this one.
pub fn Node.leg_after(self, leg: Leg) -> Leg {
  if leg is :to_check_in and not @is_check_in { return :to_check_in }
  if leg is :back or @is_booth { :back } else { :to_booth }
}

pub data Network { max_rise: Length, nodes: SideTable<PlaceId, Node>, arrivals: List<PlaceId> }

pub fn Network.new(
  site: Site,
  limits: Limits,
  take nodes: SideTable<PlaceId, Node>,
  take arrivals: List<PlaceId>,
) -> Network {
  for id in site.check_ins { nodes[id].is_check_in = true }
  for id in site.booths { nodes[id].is_booth = true }
  Network { max_rise: limits.rise.max_between_landings, nodes, arrivals }
}

// The same network, once every obstacle has been paid for.
pub fn Network.without_costs(take self) -> Network {
  for edit node in @nodes.items {
    node.obstacles.clear()
    if node.landing is :lacking(_) { node.landing = :present }
    for edit move in node.moves { move.obstacles.clear() }
  }

  self
}

// What's left for a route that meets no obstacle.
pub fn Network.without_obstacles(take self) -> Network {
  @arrivals = @arrivals.filter(id => @nodes[id].obstacles.is_empty())
  for edit node in @nodes.items {
    if node.landing is :lacking(_) { node.landing = :impossible }
    node.moves.retain(move => node.obstacles.is_empty() and move.obstacles.is_empty())
  }

  self
}

// No route that meets an obstacle costs less than this.
pub fn Network.least_toll(self) -> Toll {
  var all = List<Obstacle>()
  for node in @nodes.items {
    all += node.obstacles + node.moves.flat_map(move => move.obstacles)
    if node.landing is :lacking(obstacle) { all.push(obstacle) }
  }

  all.map(it => it.toll).min() else free
}

// The places that only a side trip could visit, such as a garden with one gate. A leg runs between
// two different goals, so each place on it has two separate ways to a goal.
pub fn Network.dead_ends(self, site: Site) -> List<Bool> {
  // This graph has every move in both directions, and a last node that leads to each goal.
  root = @nodes.items.size
  var neighbors = List.filled(root, List<Int>())
  for from, node in @nodes.items {
    for move in node.moves {
      neighbors[from].push(Int(move.to))
      neighbors[Int(move.to)].push(from)
    }
  }

  neighbors.push((@arrivals + site.check_ins + site.booths).map(id => Int(id)))
  dominators = Graph.of_lists(neighbors).dominators(root)
  List.filled_by(root, at => dominators.immediate_dominator(at) != root)
}

pub fn Network.close_dead_ends(edit self, site: Site) {
  is_dead_end = @dead_ends(site)
  for edit node in @nodes.items { node.moves.retain(move => not is_dead_end[Int(move.to)]) }
}

// Works out each node's `to_booth` and `links_left`, and drops the arrivals that reach no booth.
pub fn Network.look_ahead(edit self, site: Site) {
  tolls = @least_tolls(site.booths.map(id => (id, free)), move => move.toll())
  for at, edit node in @nodes.items { node.to_booth = tolls[at] }
  @arrivals = @arrivals.filter(id => @nodes[id].to_booth is not none)

  // Each leg ends where the next one starts, so the last comes first. These tolls count links.
  one_link = Toll { count: 1, penalty: 0 }
  var links: List<Toll?> = List.filled(tolls.size, free)
  for leg, ends in reverse [site.check_ins, site.booths, @arrivals] {
    links = @least_tolls(ends.filter_map(id => (id, try links[Int(id)])), _ => one_link)
    for at, edit node in @nodes.items {
      node.links_left[leg] = links[at].map(it => u32(it.count)) else 0
    }
  }
}

// The least toll from each place to any of the ends, each of which has a last toll of its own.
fn Network.least_tolls(self, ends: [(PlaceId, Toll)], toll_of: fn(Move) -> Toll) -> List<Toll?> {
  var ways_in = List.filled(@nodes.items.size, List<(Toll, Size)>())
  for from, node in @nodes.items {
    for move in node.moves { ways_in[Int(move.to)].push((toll_of(move), from)) }
  }

  var least: List<Toll?> = List.filled(ways_in.size, none), waiting = Heap<(Toll, Size)>()
  for (id, toll) in ends { waiting.push((toll, Int(id)), (a, b) => a < b) }
  while waiting.pop((a, b) => a < b) is some((toll, at)) {
    if least[at] is not none { continue }
    least[at] = toll
    for (way_in, from) in ways_in[at] { waiting.push((toll.plus(way_in), from), (a, b) => a < b) }
  }

  least
}
