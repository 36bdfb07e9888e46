// Tells whether a trip has blocked its own way to the end of its leg, and with which places.
import bitset { BitSet }
import ./network { Node }
import ./route { Leg }
import ./site { PlaceId }

pub type Lookout { ways_in: List<List<PlaceId>>, check_ins: List<PlaceId>, booths: List<PlaceId> }

// A voter could end the leg from the `open` places, if rise didn't matter. The `fence` has the
// passed places that border them, which are enough to shut a voter out of them from anywhere else.
pub data WayAhead { open: BitSet, fence: List<PlaceId>, looks: Int }

pub fn Lookout.new(nodes: [Node]) -> Lookout {
  var lookout = Lookout { ways_in: List.filled(nodes.size, []), check_ins: [], booths: [] }
  for at, node in nodes {
    if node.is_check_in { lookout.check_ins.push(PlaceId(at)) }
    if node.is_booth { lookout.booths.push(PlaceId(at)) }
    for move in node.moves { lookout.ways_in[Int(move.to)].push(PlaceId(at)) }
  }

  lookout
}

pub fn Lookout.way_ahead(self, arrival: PlaceId, leg: Leg, passed: [PlaceId]) -> WayAhead {
  var waiting: List<PlaceId> = match leg {
    :to_check_in => @check_ins
    :to_booth => @booths
    :back => [arrival]
  }

  is_passed = BitSet.of(passed.map(id => Int(id)))
  var seen = BitSet.new(), looks = 0
  while waiting.pop() is some(id) {
    looks += 1
    if seen.add(Int(id)) and not is_passed.has(Int(id)) { waiting.extend(@ways_in[Int(id)]) }
  }

  fence = passed.filter(id => seen.has(Int(id)))
  seen.remove_all(is_passed)
  WayAhead { open: seen, fence, looks }
}
