// The items that a plan could have at each place and link, and what they cost. A toll's count
// is its items, and its penalty is the total of their positions in the list of remedies.
//
// A spot has one cheapest way to be made usable. It may have an upgrade too, which saves rise: a
// room can be made a landing, and a link can take a portable ramp that's long enough to be exempt.
// An upgrade's items replace the others, so its obstacle costs the difference.
import ./faults { Fault }
import ./fitted
import ./landings
import ./limits { FloorLimits, Limits }
import ./network { Landing, Move, Network, Node, Obstacle, Toll }
import ./plan { Item, Plan }
import ./remedies { Remedy }
import ./route { Route }
import ./site { LinkId, PlaceId, Site, Spot }

// Indexes into the list of remedies, in its order.
type Picks = List<Size>

pub type Menu {
  site: read Site,
  limits: read Limits,
  remedies: [Remedy],
  next_id: Size = 0,
  upgrades: Map<Spot, Obstacle> = Map(),
}

pub fn Menu.new(site: read Site, limits: read Limits, remedies: [Remedy]) -> Menu {
  Menu { site, limits, remedies }
}

// Leaves out every move that no items would make usable.
pub fn Menu.network(edit self) -> Network {
  var nodes = SideTable<PlaceId, Node>.new(), open = Set<PlaceId>()
  for at in 0..@site.places.size {
    id = PlaceId(at)
    if @for_place(id) is some(picks) {
      open.add(id)
      nodes.push(Node { obstacles: @extra(picks, []), landing: @landing(id, picks) })
    } else {
      nodes.push(Node { obstacles: [], landing: :impossible })
    }
  }

  for id: LinkId, link in @site.links {
    if not open.has(link.from) or not open.has(link.to) { continue }
    for (from, move) in @moves(id) {
      obstacles = move.obstacles + nodes[move.to].obstacles
      nodes[from].moves.push(Move { ..move, obstacles })
    }
  }

  Network(@site, @limits, nodes, @site.arrivals.filter(id => open.has(id)))
}

fn Menu.landing(edit self, id: PlaceId, picks: Picks) -> Landing {
  if fitted.is_landing(id, @used(picks), @site, @limits) { return :present }
  :lacking(@upgrade(:place(id), @for_landing(id) else return :impossible, picks))
}

// Each way to cross a link, and the end that it starts from.
fn Menu.moves(edit self, id: LinkId) -> List<(PlaceId, Move)> {
  link = @site.links[id]
  picks = @for_link(id) else return []
  rise = fitted.rise(id, @used(picks), @site, @limits)
  var forward: List<Move> = [Move { link: id, to: link.to, rise, obstacles: @extra(picks, []) }]
  if @for_link(id, is_exempt: true) is some(longer) and longer != picks {
    obstacles = forward[0].obstacles + [@upgrade(:link(id), longer, picks)]
    forward.push(Move { ..forward[0], rise: 0, obstacles })
  }

  var moves = forward.map(move => (link.from, move))
  unlock = @extra(@for_link(id, is_backward: true) else return moves, picks)
  for move in forward {
    moves.push((link.to, Move { ..move, to: link.from, obstacles: move.obstacles + unlock }))
  }

  moves
}

fn Menu.upgrade(edit self, spot: Spot, picks: Picks, in_place_of: Picks) -> Obstacle {
  [obstacle] = @extra(picks, in_place_of) else panic("an upgrade has other items")
  @upgrades[spot] = obstacle
  obstacle
}

fn Menu.extra(edit self, picks: Picks, in_place_of: Picks) -> List<Obstacle> {
  if picks == in_place_of { return [] }
  @next_id += 1
  [Obstacle { id: @next_id - 1, toll: toll_of(picks).minus(toll_of(in_place_of)) }]
}

fn toll_of(picks: Picks) -> Toll { Toll { count: picks.size, penalty: picks.sum(at => at + 1) } }

fn Menu.for_place(self, id: PlaceId) -> Picks? {
  @cheapest(faults.of_place(@site.places[id], @limits), :place(id))
}

// The items that make a usable room a landing as well.
fn Menu.for_landing(self, id: PlaceId) -> Picks? {
  :room(floor) = @site.places[id].kind else return none
  both = FloorLimits {
    ..@limits.landing,
    min_width: max(@limits.room.min_width, @limits.landing.min_width),
    min_length: max(@limits.room.min_length, @limits.landing.min_length),
  }

  @cheapest(faults.of_floor(floor, both), :place(id))
}

// With `is_exempt`, a portable ramp has to add no rise.
fn Menu.for_link(self, id: LinkId, is_backward: Bool = false, is_exempt: Bool = false) -> Picks? {
  link = @site.links[id]
  var found = faults.of_link(link, @limits)
  if is_backward and link.is_one_way() { found.push(:wrong_way) }
  @cheapest(found, :link(id), is_exempt)
}

// A place has two sizes at most, and no remedy removes two faults of a link. So the fewest items
// are either one for all of the faults, or one for each.
fn Menu.cheapest(self, found: [Fault], spot: Spot, is_exempt: Bool = false) -> Picks? {
  if found.is_empty() { return [] }
  if @first_for(found, spot, is_exempt) is some(at) { return [at] }
  var picks = Picks()
  for fault in found { picks.push(try @first_for([fault], spot, is_exempt)) }
  picks.sorted()
}

fn Menu.first_for(self, found: [Fault], spot: Spot, is_exempt: Bool) -> Size? {
  @remedies.find_where(remedy => {
    found.all(fault => remedy.removes(fault, spot, @site, @limits))
      and not (is_exempt and @adds_rise(remedy, spot))
  })
}

fn Menu.adds_rise(self, remedy: Remedy, spot: Spot) -> Bool {
  spot is :link(id) and fitted.rise_on_ramp(id, remedy, @site, @limits) is some(rise) and rise > 0
}

fn Menu.used(self, picks: Picks) -> List<Remedy> { picks.map(at => @remedies[at]) }

// The items for a route through the network, in the order that the voter meets them. It has the
// upgrades that `is_met`, except for any landing that it can do without.
pub fn Menu.plan_for(self, route: Route, is_met: fn(Obstacle) -> Bool) -> Plan {
  var upgraded = Set<Spot>(), backward = Set<LinkId>(), proposed = Set<PlaceId>()
  for spot, obstacle in @upgrades {
    if not is_met(obstacle) { continue }
    if spot is :place(id) { proposed.add(id) } else { upgraded.add(spot) }
  }

  for at, id in route.links {
    if @site.links[id].is_wrong_way_from(route.places[at]) { backward.add(id) }
  }

  on_links = route.links.map(id => {
    @for_link(id, backward.has(id), upgraded.has(:link(id))) else panic("the network has that move")
  })

  var at_places = route.places.map(id => @for_place(id) else panic("the network has that place"))
  new_landings = landings.needed_among(
    proposed,
    route.places,
    List.filled_by(route.links.size, at => {
      fitted.rise(route.links[at], @used(on_links[at]), @site, @limits)
    }),
    List.filled_by(route.places.size, at => {
      id = route.places[at]
      proposed.has(id) or fitted.is_landing(id, @used(at_places[at]), @site, @limits)
    }),
    @limits.rise.max_between_landings,
  )

  var items = Set<Item>()
  for at, id in route.places {
    if new_landings.has(id) {
      at_places[at] = @for_landing(id) else panic("that's an upgrade")
    }

    items.extend(@items(:place(id), at_places[at]))
    if route.links.get(at) is some(link) { items.extend(@items(:link(link), on_links[at])) }
  }

  Plan { items, route }
}

fn Menu.items(self, spot: Spot, picks: Picks) -> List<Item> {
  picks.map(at => Item { spot, remedy: @remedies[at].name })
}
