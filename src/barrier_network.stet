// Builds the network whose obstacles are a site's barriers, as menu.stet does for a plan's items. A
// toll's count is its barriers, and its penalty is how many of those have no remedy.
import ./faults { Fault }
import ./limits { Limits }
import ./network { Landing, Move, Network, Node, Obstacle, Toll }
import ./remedies { Remedy }
import ./site { LinkId, Place, PlaceId, Site, Spot }

pub fn of(site: Site, limits: Limits, remedies: [Remedy]) -> Network {
  var maker = ObstacleMaker { site, limits, remedies }, nodes = SideTable<PlaceId, Node>.new()
  for id: PlaceId, place in site.places {
    obstacles = maker.for_faults(faults.of_place(place, limits), :place(id))
    nodes.push(Node { obstacles, landing: maker.for_landing(place) })
  }

  max_rise = limits.rise.max_between_landings
  for id: LinkId, link in site.links {
    both_ways = maker.for_faults(faults.of_link(link, limits), :link(id))

    // A link that's too high by itself has a fault for that, and can't be mended at its ends.
    rise = min(faults.counted_rise(link, limits), max_rise)
    for from in [link.from, link.to] {
      to = link.other_end(from)
      var obstacles = both_ways + nodes[to].obstacles
      if link.is_wrong_way_from(from) { obstacles += maker.for_faults([:wrong_way], :link(id)) }
      nodes[from].moves.push(Move { link: id, to, rise, obstacles })
    }
  }

  Network(site, limits, nodes, site.arrivals)
}

type ObstacleMaker { site: read Site, limits: read Limits, remedies: [Remedy], next_id: Size = 0 }

fn ObstacleMaker.for_faults(edit self, found: [Fault], spot: Spot) -> List<Obstacle> {
  if found.is_empty() { return [] }
  unremedied = found.count(fault => {
    not @remedies.any(remedy => remedy.removes(fault, spot, @site, @limits))
  })

  [@make(found.size, unremedied)]
}

fn ObstacleMaker.for_landing(edit self, place: Place) -> Landing {
  if faults.is_landing(place, @limits) { return :present }
  has_remedy = @remedies.any(remedy => remedy.makes_landing(place, @limits))
  :lacking(@make(1, unremedied: if has_remedy { 0 } else { 1 }))
}

fn ObstacleMaker.make(edit self, barriers: Int, unremedied: Int) -> Obstacle {
  obstacle = Obstacle { id: @next_id, toll: Toll { count: barriers, penalty: unremedied } }
  @next_id += 1
  obstacle
}
