// Holds one place or one link against the county's limits.
import ./limits { FloorLimits, Limits, WayLimits }
import ./rules
import ./site { Door, Floor, Link, Place, Way }
import ./slope { Length, Slope }

pub type Measure = width | length | aisle | slope | cross_slope | rise | run | threshold

pub type Fault =
  | unmeasured(Measure)
  | too_small(measure: Measure, actual: Length, limit: Length)
  | too_high(measure: Measure, actual: Length, limit: Length)
  | too_steep(measure: Measure, actual: Slope, limit: Slope)
  | steps
  | locked
  | lock_unknown
  // These two depend on the route.
  | wrong_way
  | no_landing(rise: i128, limit: Length)

pub fn of_place(place: Place, limits: Limits) -> List<Fault> {
  claim result.is_empty() == rules.place_meets(place, limits)
  claim every fault: Fault { result.has(fault) == rules.place_has(place, fault, limits) }
  claim result.all_distinct(fault => fault)

  match place.kind {
    :parking(space) => at_least(:width, space.width, limits.parking.min_width)
      + at_least(:aisle, space.aisle, limits.parking.min_aisle)
      + no_steeper(:slope, space.slope, limits.parking.max_slope)
    :landing(floor) => of_floor(floor, limits.landing)
    :room(floor) => of_floor(floor, limits.room)
    :junction => []
  }
}

// The faults that a voter meets in either direction.
pub fn of_link(link: Link, limits: Limits) -> List<Fault> {
  claim result.is_empty() == rules.link_meets(link, limits)
  claim every fault: Fault { result.has(fault) == rules.link_has(link, fault, limits) }
  claim result.all_distinct(fault => fault)

  own_rise = at_most(:rise, counted_rise(link, limits), limits.rise.max_between_landings)
  match link.kind {
    :path(way) => of_way(way, limits.path) + own_rise
    :ramp(way) => of_way(way, limits.ramp) + own_rise
    :door(door) => at_least(:width, door.width, limits.door.min_width)
      + at_most(:threshold, door.threshold, limits.door.max_threshold)
      + of_lock(door)
    :steps(_) => [:steps]
  }
}

// What a link adds to the rise between landings. A rise that wasn't measured adds nothing, since
// the link has a fault for that already.
pub fn counted_rise(link: Link, limits: Limits) -> Length {
  claim result == rules.rise_of(link, limits)

  match link.kind {
    :path(way) | :ramp(way) => if is_exempt(way, limits) { 0 } else { way.rise() else 0 }
    :steps(steps) => steps.rise else 0
    :door(_) => 0
  }
}

// Whether the rise between landings starts again at this place. A landing that misses its limits
// still counts, so that it's one barrier and not two, and so does a room that will be a landing
// once it meets its limits. Their own faults keep the route from passing.
pub fn is_landing(place: Place, limits: Limits) -> Bool {
  claim result == rules.counts_as_landing(place, limits)
  claim if rules.place_meets(place, limits) { result == rules.is_measured_landing(place, limits) }

  match place.kind {
    :landing(_) => true
    :room(floor) => of_floor(brought_up_to(limits.room, floor), limits.landing).is_empty()
    :parking(_) | :junction => false
  }
}

// The worst that a floor can be once it meets these limits.
fn brought_up_to(limits: FloorLimits, floor: Floor) -> Floor {
  is_level = floor.slope is some(slope) and slope.is_within(limits.max_slope)
  Floor {
    width: max(floor.width else 0, limits.min_width),
    length: max(floor.length else 0, limits.min_length),
    slope: if is_level { floor.slope } else { limits.max_slope },
  }
}

fn is_exempt(way: Way, limits: Limits) -> Bool {
  limits.rise.exempt_up_to is some(gentle)
    and way.run is not none
    and way.slope() is some(slope)
    and slope.is_within(gentle)
}

pub fn of_floor(floor: Floor, limits: FloorLimits) -> List<Fault> {
  claim result.is_empty() == rules.floor_meets(floor, limits)
  claim every fault: Fault { result.has(fault) == rules.floor_has(floor, fault, limits) }

  at_least(:width, floor.width, limits.min_width)
    + at_least(:length, floor.length, limits.min_length)
    + no_steeper(:slope, floor.slope, limits.max_slope)
}

fn of_way(way: Way, limits: WayLimits) -> List<Fault> {
  claim result.is_empty() == rules.way_meets(way, limits)
  claim every fault: Fault { result.has(fault) == rules.way_has(way, fault, limits) }

  var running = List<Fault>()
  if way.incline is none { running.push(:unmeasured(:rise)) }
  if way.run is none { running.push(:unmeasured(:run)) }
  if way.slope() is some(slope) { running += no_steeper(:slope, slope, limits.max_slope) }

  at_least(:width, way.width, limits.min_width)
    + running
    + no_steeper(:cross_slope, way.cross_slope, limits.max_cross_slope)
}

fn of_lock(door: Door) -> List<Fault> {
  match door.voting_day {
    some(:unlocked) | some(:one_way) => []
    some(:locked) => [:locked]
    none => [:lock_unknown]
  }
}

fn at_least(measure: Measure, measured: Length?, limit: Length) -> List<Fault> {
  actual = measured else return [:unmeasured(measure)]
  if actual < limit { [:too_small(measure, actual, limit)] } else { [] }
}

fn at_most(measure: Measure, measured: Length?, limit: Length) -> List<Fault> {
  actual = measured else return [:unmeasured(measure)]
  if actual > limit { [:too_high(measure, actual, limit)] } else { [] }
}

fn no_steeper(measure: Measure, measured: Slope?, limit: Slope) -> List<Fault> {
  actual = measured else return [:unmeasured(measure)]
  if actual.is_within(limit) { [] } else { [:too_steep(measure, actual, limit)] }
}
