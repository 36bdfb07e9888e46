// A route so far, as a search carries it.
import bitset { BitSet }
import ./lookout { Lookout, WayAhead }
import ./network { Cost, Obstacle, Toll, free }
import ./route { Leg }
import ./site { LinkId, PlaceId }
import ./slope { Length }

pub data Position { arrival: PlaceId, leg: Leg, place: PlaceId }

// Searches slow down by a third if this grows past 128 bytes.
pub data Trip {
  position: Position,
  risen: Length = 0,  // Since the last landing.
  met: BitSet = BitSet.new(),
  passed: List<PlaceId> = [],  // The watched places that came earlier in this leg.
  passed_bits: u64 = 0,        // A bit for each of those, which settles most comparisons at once.
  toll: Toll = free,
  owed: Toll = free,  // The part of its toll that it's still bound to meet.
  link_count: u32 = 0,
  links_left: u32 = 0,                // No way of finishing has fewer.
  is_shut_in: Bool = false,           // Whether `passed` is known to block its way.
  last_move: (Size, LinkId)? = none,  // The kept trip that this one extends, and by which link.
}

pub fn Trip.has_obstacles(self) -> Bool { @toll.count > 0 }

pub fn Trip.cost(self) -> Cost { Cost { toll: @toll, links: Int(@link_count) + @links_left } }

pub fn Trip.meet(edit self, obstacle: Obstacle) {
  if @met.add(obstacle.id) { @toll = @toll.plus(obstacle.toll) }
}

// A trip may go back to any place that it has been to for free, but from there to a booth, all that
// it meets is new. So it owes the least `to_booth` of those places.
pub fn Trip.owe(edit self, toll: Toll) {
  @toll = @toll.plus(toll.minus(@owed))
  @owed = toll
}

// How often `beats` got as far as the trips' sets, and as far as looking up a passed place.
pub data Comparisons { of_sets: Int = 0, of_places: Int = 0 }

// Having met fewer barriers isn't enough to beat a trip, which may meet its own again for free.
// The two may then tie, so with `by_length`, a longer trip beats none.
pub fn Trip.beats(self, other: Trip, by_length: Bool, edit made: Comparisons) -> Bool {
  if by_length and @link_count > other.link_count { return false }
  if @risen > other.risen { return false }
  made.of_sets += 1
  (@passed_bits & ~other.passed_bits) == 0 and other.met.has_all(@met) and @passed.all(id => {
    made.of_places += 1
    other.passed.has(id)
  })
}

pub fn Trip.remember(edit self, take passed: List<PlaceId>) {
  @passed_bits = 0
  for id in passed { @passed_bits |= u64(1) << (Int(id) % 64) }
  @passed = passed
}

pub fn Trip.remembered(self, watched: Set<PlaceId>) -> List<PlaceId> {
  var passed = @passed.filter(id => watched.has(id))
  if watched.has(@position.place) { passed.push(@position.place) }
  passed
}

pub fn Trip.way_ahead(self, lookout: Lookout) -> WayAhead {
  if @is_shut_in {
    return WayAhead { open: BitSet.new(), fence: @passed, looks: 0 }
  }

  lookout.way_ahead(@position.arrival, @position.leg, @passed + [@position.place])
}

// Which goes first, of two trips that have the same toll.
pub type Order = shortest_first | furthest_first

// Whether `a` is extended before `b`.
pub fn Order.prefers(self, a: Trip, b: Trip) -> Bool {
  if a.toll != b.toll { return a.toll < b.toll }
  match self {
    // In a tie, the trip that's nearer to its end goes first, so that the others needn't be tried.
    :shortest_first => (a.cost().links, a.links_left) < (b.cost().links, b.links_left)
    :furthest_first => a.promise() < b.promise()
  }
}

// If length doesn't matter, the trip that has got furthest goes first, and then the one that's
// likely to beat the most others.
fn Trip.promise(self) -> (Int, Int, Int) { (-Int(@position.leg), @risen, @link_count) }
