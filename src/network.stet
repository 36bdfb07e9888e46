// A site as the search sees it: the moves that a voter can make, and what each one costs.
import ./site { LinkId, PlaceId }
import ./slope { Length }

// Something that a route pays for once, however often it's met, such as all the faults of one door.
// The best route has the least total `count`, and then the least total `penalty`.
pub data Obstacle { id: Size, count: Int, penalty: Int }

// `obstacles` has those of the link, and those of the place where it ends.
pub data Move { link: LinkId, to: PlaceId, rise: Length, obstacles: List<Obstacle> }

// Whether the rise starts again at a place, or can be made to.
pub type Landing = present | lacking(Obstacle) | impossible

pub data Node {
  obstacles: List<Obstacle>,
  landing: Landing,
  is_check_in: Bool = false,
  is_booth: Bool = false,
  moves: List<Move> = [],
  watched: Set<PlaceId> = Set(),  // The places that a trip still remembers when it gets here.
}

pub data Network { max_rise: Length, nodes: SideTable<PlaceId, Node>, arrivals: List<PlaceId> }

// The same network, once every obstacle has been paid for.
pub fn Network.without_costs(take self) -> Network {
  for edit node in @nodes.items {
    node.obstacles.clear()
    if node.landing is :lacking(_) { node.landing = :present }
    for edit move in node.moves { move.obstacles.clear() }
  }

  self
}
