// Draws a county's limits and remedies, and a site to match. The numbers are small and each
// measurement is close to its limit, so that ties and near misses are common.
import random { Rng }
import /src/faults { Measure }
import /src/limits { DoorLimits, FloorLimits, Limits, ParkingLimits, RiseLimits, WayLimits }
import /src/remedies { Enlargement, PortableRamp, Remedy, RemedyKind }
import /src/site {
  Door, Feature, Floor, Incline, Link, LinkKind, Lock, Parking, Place, PlaceId, PlaceKind, Site,
  Steps, Way,
}
import /src/slope { Slope }
import ./samples { county_limits, county_remedies, level, ramp, site_with }

pub data Case { limits: Limits, remedies: List<Remedy>, site: Site }

// `trouble` is the chance that a measurement misses its limit or wasn't taken. If
// `is_mendable`, every measurement is taken, and no floor or cross slope is too steep.
type Dice { rng: Rng, trouble: F64, is_mendable: Bool = false }

pub fn case(seed: Int, most_places: Int) -> Case {
  var dice = Dice { rng: random.new(seed), trouble: 0.0 }
  dice.trouble = dice.one_of([0.0, 0.03, 0.08, 0.15, 0.3])
  limits = dice.limits()
  remedies = List.filled_by(dice.between(0, 6), at => {
    Remedy { name: "r{at}", kind: dice.remedy(limits) }
  })

  Case { limits, remedies, site: dice.site(dice.between(3, most_places), limits) }
}

// A case where a side trip would often help. Most links are ramps, any two of which need a landing
// between them, and there are landings off to the side.
pub fn hillside(seed: Int, most_places: Int) -> Case {
  Case { limits, remedies, site } = case(seed, most_places)
  var dice = Dice { rng: random.new(seed), trouble: 0.03 }, hill = copy site
  most = limits.rise.max_between_landings
  for edit link in hill.links {
    if dice.rng.chance(0.6) {
      link.kind = dice.ramp(dice.between((most + 1) / 2, most), limits)
    }
  }

  for at in 0..dice.between(1, 3) {
    patio = PlaceId(hill.places.size)
    hill.places.push(Place { name: "patio{at}", kind: :landing(dice.floor(limits.landing)) })
    for way in 0..dice.one_of([1, 1, 2]) {
      from = PlaceId(dice.between(0, Int(patio) - 1))
      kind = if way == 0 { dice.ramp(0, limits) } else { dice.link(limits) }
      hill.links.push(Link { name: "side{at}-{way}", from, to: patio, kind })
    }
  }

  Case { limits, remedies, site: hill }
}

// Two ramps that need a landing between them, and a level plaza of 3 by 4 crossings. Its patios are
// landings, and a route that goes through one can easily block its own way.
pub fn plaza(seed: Int) -> Case {
  var dice = Dice { rng: random.new(seed), trouble: 0.0 }
  var lines: List<Text> = [
    ramp("lower lot p{dice.between(0, 11)}", 700),
    ramp("upper p{dice.between(0, 11)} hall", 700),
  ]

  for at in 0..12 {
    lines.push("junction p{at}")
    if at % 3 > 0 { lines.push(level("east{at} p{at - 1} p{at}")) }
    if at >= 3 { lines.push(level("north{at} p{at - 3} p{at}")) }
  }

  for n in 0..dice.between(1, 3) {
    at = dice.between(0, 8)
    ends = "on{n} {dice.one_of<Text>(["patio{n} p{at + 3}", "p{at + 3} patio{n}"])}"
    lines += [samples.landing("patio{n}"), level("to{n} p{at} patio{n}")]
    lines.push(dice.one_of<Text>([
      ramp(ends, 200),
      samples.door(ends, "one_way"),
      samples.steps(ends, 100),
    ]))
  }

  remedies = county_remedies().filter(_ => dice.rng.chance(0.5))
  Case { limits: county_limits(), remedies, site: site_with(lines.join("\n")) }
}

// A case that often has a plan, and several to choose from. Many links are steps or thresholds that
// are high enough for their ramps' rise to matter.
pub fn run_down(seed: Int, most_places: Int) -> Case {
  var dice = Dice { rng: random.new(seed), trouble: 0.0, is_mendable: true }
  dice.trouble = dice.one_of([0.05, 0.15, 0.3])
  var limits = dice.limits()
  limits.rise.max_between_landings = dice.between(4, 8)
  if dice.rng.chance(0.7) { limits.rise.exempt_up_to = Slope { rise: 1, run: 7 } }
  var site = dice.site(dice.between(3, most_places), limits)
  for edit place in site.places {
    if edit place.kind is :room(floor) and dice.rng.chance(0.3) {
      (floor.width, floor.length) = (dice.gain(), dice.gain())
    }
  }

  for edit link in site.links {
    height = dice.between(1, limits.rise.max_between_landings)
    if edit link.kind is :door(door) and dice.rng.chance(0.4) { door.threshold = height }
    if dice.rng.chance(0.2) { link.kind = :steps(Steps { width: 7, rise: height }) }
  }

  var kinds = List.filled_by(dice.between(2, 8), _ => dice.remedy(limits))
  if dice.rng.chance(0.5) { kinds.push(:unlock) }
  for _ in 0..dice.between(1, 4) {
    kinds.push(:ramp(PortableRamp { width: limits.ramp.min_width, run: dice.between(10, 60) }))
    gains = Map.of_pairs([(Measure.width, dice.gain()), (Measure.length, dice.gain())])
    kinds.push(:enlarge(Enlargement { feature: :room, gains }))
  }

  dice.rng.shuffle(edit kinds)
  remedies = List.filled_by(kinds.size, at => Remedy { name: "r{at}", kind: kinds[at] })
  Case { limits, remedies, site }
}

// Nearly the same case, as surveyors with a digital level would give it. Many slopes are percents,
// and most ways have a slope in place of a rise.
pub fn with_levels(take case: Case, seed: Int) -> Case {
  var dice = Dice { rng: random.new(seed), trouble: 0.0 }
  edit limits = case.limits
  dice.reread(edit limits.parking.max_slope)
  dice.reread(edit limits.landing.max_slope)
  dice.reread(edit limits.room.max_slope)
  dice.reread(edit limits.path.max_slope)
  dice.reread(edit limits.path.max_cross_slope)
  dice.reread(edit limits.ramp.max_slope)
  dice.reread(edit limits.ramp.max_cross_slope)
  if edit limits.rise.exempt_up_to is some(gentle) { dice.reread(edit gentle) }

  for edit place in case.site.places {
    match edit place.kind {
      :parking(space) => if edit space.slope is some(it) { dice.reread(edit it) }
      :landing(floor) | :room(floor) => if edit floor.slope is some(it) { dice.reread(edit it) }
      :junction => {}
    }
  }

  for edit link in case.site.links {
    if edit link.kind is :path(way) | :ramp(way) { dice.reread_way(edit way) }
  }

  case
}

// A percent is cut to two decimals, so it may land on either side of a limit that it tied with.
fn Dice.reread(edit self, edit slope: Slope) {
  if @rng.chance(0.5) { return }
  slope = Slope { rise: slope.rise * 10_000 / slope.run, run: 10_000, is_percent: true }
}

fn Dice.reread_way(edit self, edit way: Way) {
  if edit way.cross_slope is some(it) { @reread(edit it) }
  some(:rise(rise)) = way.incline else return
  if @rng.chance(0.25) { return }
  var given = Slope { rise, run: way.run else @between(1, 30) }
  @reread(edit given)
  way = Way { ..way, incline: :slope(given), run: way.run.map(run => run + @between(0, 1)) }
}

fn Dice.gain(edit self) -> slope.Length { @between(0, 5) }

fn Dice.ramp(edit self, rise: Int, limits: Limits) -> LinkKind {
  steepest = limits.ramp.max_slope
  run = max((rise * steepest.run).ceil_div(steepest.rise), 1)
  :ramp(Way { ..@way(limits.ramp, limits.rise), incline: :rise(rise), run })
}

fn Dice.between(edit self, low: Int, high: Int) -> Int { @rng.between(low, high) }

fn Dice.one_of<T: Copy + Owned>(edit self, choices: [T]) -> T { choices[@rng.below(choices.size)] }

fn Dice.is_unlucky(edit self) -> Bool { @rng.chance(@trouble) }

fn Dice.limits(edit self) -> Limits {
  Limits {
    parking: ParkingLimits { min_width: @size(), min_aisle: @size(), max_slope: @slope() },
    landing: FloorLimits { min_width: @size(), min_length: @size(), max_slope: @slope() },
    room: FloorLimits { min_width: @size(), min_length: @size(), max_slope: @slope() },
    path: WayLimits { min_width: @size(), max_slope: @slope(), max_cross_slope: @slope() },
    ramp: WayLimits { min_width: @size(), max_slope: @slope(), max_cross_slope: @slope() },
    door: DoorLimits { min_width: @size(), max_threshold: @between(0, 3) },
    rise: RiseLimits {
      max_between_landings: @one_of([0, 1, 2, 5, 6, 6, 12, 12]),
      exempt_up_to: if @rng.chance(0.5) { Slope { rise: 1, run: @between(3, 9) } } else { none },
    },
  }
}

fn Dice.size(edit self) -> Int { @between(3, 6) }

fn Dice.slope(edit self) -> limits.SlopeLimit {
  (rise, run) = (@between(1, 3), @between(2, 7))
  Slope { rise: min(rise, run), run }
}

fn Dice.remedy(edit self, limits: Limits) -> RemedyKind {
  feature: Feature = @one_of([Feature.parking, :landing, :room, :path, :ramp, :door])
  match @between(0, 4) {
    0 => :unlock
    1 | 2 =>
      :ramp(PortableRamp { width: limits.ramp.min_width + @between(-1, 1), run: @between(1, 30) })
    else => {
      var enlargement = Enlargement { feature, gains: Map() }
      enlargement.gains[:width] = @between(0, 3)
      if feature is :parking { enlargement.gains[:aisle] = @between(0, 3) }
      if feature is :landing | :room { enlargement.gains[:length] = @between(0, 3) }
      :enlarge(enlargement)
    }
  }
}

// The rooms come first. Most places are linked to an earlier one, and a few more links make loops.
fn Dice.site(edit self, size: Int, limits: Limits) -> Site {
  rooms = @between(1, size / 2)
  places = List.filled_by(size, at => {
    Place { name: "p{at}", kind: if at < rooms { @room(limits) } else { @outside(limits) } }
  })

  var order = List.filled_by(size, at => at), ends = List<(Int, Int)>()
  @rng.shuffle(edit order)
  for at in 1..size {
    if @rng.chance(0.97) {
      ends.push((order[at], order[@between(max(at - 2, 0), at - 1)]))
    }
  }

  for _ in 0..@between(0, 5) {
    from = @between(0, size - 1)
    ends.push((from, (from + @between(1, size - 1)) % size))
  }

  Site {
    name: "Drawn",
    places,
    links: List.filled_by(ends.size, at => {
      Link {
        name: "e{at}",
        from: PlaceId(ends[at].0),
        to: PlaceId(ends[at].1),
        kind: @link(limits),
      }
    }),
    arrivals: @some_places(rooms, size),
    check_ins: @some_places(0, rooms),
    booths: @some_places(0, rooms),
  }
}

fn Dice.some_places(edit self, from: Int, to: Int) -> List<PlaceId> {
  Set.of(List.filled_by(@one_of([1, 1, 2, 3]), _ => PlaceId(@between(from, to - 1)))).keys()
}

// Some rooms are made to be landings too, and the rest are only if the limits happen to allow it.
fn Dice.room(edit self, limits: Limits) -> PlaceKind {
  if @rng.chance(0.4) { return :room(@floor(limits.room)) }
  :room(@floor(FloorLimits {
    min_width: max(limits.room.min_width, limits.landing.min_width),
    min_length: max(limits.room.min_length, limits.landing.min_length),
    max_slope: Slope { rise: 1, run: 7 },
  }))
}

fn Dice.outside(edit self, limits: Limits) -> PlaceKind {
  match @between(0, 4) {
    0 => :parking(Parking {
      width: @at_least(limits.parking.min_width),
      aisle: @at_least(limits.parking.min_aisle),
      slope: @no_steeper(limits.parking.max_slope),
    })
    1 => :landing(@floor(limits.landing))
    else => :junction
  }
}

fn Dice.floor(edit self, limits: FloorLimits) -> Floor {
  Floor {
    width: @at_least(limits.min_width),
    length: @at_least(limits.min_length),
    slope: @no_steeper(limits.max_slope),
  }
}

fn Dice.link(edit self, limits: Limits) -> LinkKind {
  match @between(0, 9) {
    0..=2 => :path(@way(limits.path, limits.rise))
    3..=5 => :ramp(@way(limits.ramp, limits.rise))
    6..=8 => :door(Door {
      width: @at_least(limits.door.min_width),
      threshold: @measured(limits.door.max_threshold + Int(@is_unlucky())),
      voting_day: @measured(
        if @is_unlucky() { Lock.locked } else { @one_of([Lock.unlocked, :one_way]) }
      ),
    })
    else => :steps(Steps {
      width: @at_least(limits.ramp.min_width),
      rise: @measured(@between(0, limits.rise.max_between_landings + 1)),
    })
  }
}

fn Dice.way(edit self, limits: WayLimits, rise_limits: RiseLimits) -> Way {
  most = rise_limits.max_between_landings
  rise = if @is_unlucky() { most + 1 } else { @between(0, most) }
  aim = if @rng.chance(0.3) {
    rise_limits.exempt_up_to else limits.max_slope
  } else {
    limits.max_slope
  }

  run = (rise * aim.run).ceil_div(aim.rise) - Int(@is_unlucky())
  Way {
    width: @at_least(limits.min_width),
    incline: @measured(Incline.rise(rise)),
    run: @measured(max(run, 1)),
    cross_slope: @no_steeper(limits.max_cross_slope),
  }
}

fn Dice.at_least(edit self, limit: Int) -> slope.Length? {
  @measured(if @is_unlucky() { limit - @between(1, 3) } else { limit + @between(0, 1) })
}

fn Dice.no_steeper(edit self, limit: Slope) -> Slope? {
  @measured(Slope {
    rise: limit.rise * 3,
    run: limit.run * 3 - Int(@is_unlucky() and not @is_mendable),
  })
}

fn Dice.measured<T>(edit self, take value: T) -> T? {
  if @rng.chance(@trouble / 3.0) and not @is_mendable { none } else { value }
}
