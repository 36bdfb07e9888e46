// The county's temporary remedies, and which barriers each one removes.
import ./faults { Fault, Measure }
import ./limits { Limits }
import ./lines { Line }
import ./rules
import ./site { Feature, Floor, LinkKind, Place, Site, Spot, Steps, Way }
import ./slope { Length, Run, Slope }
import ./written

// `stock` is how many the county owns, if its list says.
pub data Remedy { name: Text, kind: RemedyKind, stock: Count? = none }
pub type Count = Int where it >= 0
pub type RemedyKind = ramp(PortableRamp) | unlock | enlarge(Enlargement)
pub data PortableRamp { width: Length, run: Run }

// Adds to the measurements of one kind of feature, as offset hinges add to a door's width.
pub data Enlargement { feature: Feature, gains: Map<Measure, Length> }

pub fn parse(text: Str) -> List<Remedy> {
  // The report gives only a remedy's name, so that has to say which one to use.
  claim if succeeds { result.all_distinct(remedy => remedy.name) }
  claim if succeeds {
    all = lines.parse(text)
    result.size == all.size and every at, remedy in result { written.gives_remedy(all[at], remedy) }
  }

  var listed = List<Remedy>(), names = Set<Text>()
  for line in lines.parse(text) {
    remedy = read_remedy(line)
    if not names.add(remedy.name) {
      fail line.error("there's already a remedy named '{remedy.name}'")
    }

    listed.push(remedy)
  }

  listed
}

fn read_remedy(line: Line) -> Remedy {
  claim if succeeds { written.gives_remedy(line, result) }

  kind: RemedyKind = match line.keyword {
    "ramp" => :ramp(portable_ramp(line))
    "enlarge" => :enlarge(enlargement(line))
    "unlock" => {
      line.allow_fields(["stock"])
      :unlock
    }
    else => fail line.error("a remedy is ramp, unlock or enlarge, not '{line.keyword}'")
  }

  Remedy { name: line.only_name(), kind, stock: stock(line) }
}

// This isn't a measurement, so a question mark won't do.
fn stock(line: Line) -> Count? {
  claim if succeeds { written.has_stock(line, result) }

  value = try line.fields.get("stock")
  slope.parse_length(value)
    else fail line.error("stock has to be a whole number with no sign, not '{value}'")
}

fn portable_ramp(line: Line) -> PortableRamp {
  line.allow_fields(["width", "run", "stock"])
  run = line.run("run") else fail line.missing("run")
  PortableRamp { width: line.required_length("width"), run }
}

fn sizes_of(feature: Feature) -> List<Measure> {
  match feature {
    :parking => [:width, :aisle]
    :landing | :room => [:width, :length]
    :path | :ramp | :door => [:width]
    :junction | :steps => []
  }
}

fn enlargement(line: Line) -> Enlargement {
  claim if succeeds { written.gives_enlargement(line, result) }

  word = line.field("for") else fail line.missing("for")
  feature = Feature.from_name(word) else fail line.error("there's no such thing as '{word}'")
  sizes = sizes_of(feature)
  if sizes.is_empty() { fail line.error("'{word}' has no size to enlarge") }
  keys: List<Str> = sizes.map(size => size.name)
  line.allow_fields(["for"] + keys + ["stock"])

  var gains = Map<Measure, Length>()
  prove every measure: Measure { sizes.has(measure) or not line.fields.has(measure.name) }
  for at, size in sizes {
    invariant every measure: Measure {
      if sizes[..at].has(measure) {
        written.has_length(line, measure.name, gains.get(measure))
      } else {
        not gains.has(measure)
      }
    }

    if line.length(size.name) is some(gain) { gains[size] = gain }
  }

  if gains.is_empty() { fail line.missing(keys.join(" or ")) }
  Enlargement { feature, gains }
}

// Whether this remedy, by itself, removes one fault. The spot may have others.
pub fn Remedy.removes(self, fault: Fault, spot: Spot, site: Site, limits: Limits) -> Bool {
  claim if rules.can_have(spot, fault, site, limits) {
    result == rules.applies(self, fault, spot, site, limits)
  }

  // Nobody is sent to unlock anything but a door, or to mend steps with anything but a ramp.
  claim if result and rules.can_have(spot, fault, site, limits) {
    (if @kind is :unlock { rules.is_feature(spot, :door, site) })
      and (if rules.is_feature(spot, :steps, site) { @kind is :ramp(_) })
  }

  // Nothing makes up for not having looked.
  claim if fault is :unmeasured(_) | :lock_unknown { not result }
  claim if result and fault is :too_small(measure, actual, limit) {
    @kind is :enlarge(enlargement)
      and enlargement.gains.get(measure) is some(gain)
      and actual + gain >= limit
  }

  // A portable ramp that's offered is never a barrier itself.
  claim if result and @kind is :ramp(ramp) {
    spot is :link(id)
      and rules.height_of(site.links[id]) is some(rise)
      and rules.ramp_meets(ramp.width, rise, ramp.run, limits)
  }

  if fault is :no_landing(_, _) {
    return spot is :place(id) and @makes_landing(site.places[id], limits)
  }

  match @kind {
    :ramp(ramp) => spot is :link(id) and ramp.bridges(site.links[id].kind, fault, limits)
    :unlock => fault is :locked | :wrong_way
    :enlarge(enlargement) => fault is :too_small(measure, actual, limit)
      and site.feature_at(spot) == enlargement.feature
      and enlargement.gains.get(measure) is some(gain)
      and gain >= limit - actual
  }
}

// Whether this is a ramp that removes the link's fault, if what wasn't measured turns out for the
// best.
pub fn Remedy.could_bridge(self, link: LinkKind, fault: Fault, limits: Limits) -> Bool {
  claim if link is :steps(steps) and fault is :steps {
    result == rules.could_fit_steps(self, steps, limits)
  }

  claim if (link is :path(way) | :ramp(way)) and fault is :too_steep(:slope, _, _) {
    result == rules.could_cover_slope(self, way, limits)
  }

  @kind is :ramp(ramp) and ramp.bridges(ramp.best_case(link), fault, limits)
}

// Whether this is a room that the remedy makes big enough to be a landing.
pub fn Remedy.makes_landing(self, place: Place, limits: Limits) -> Bool {
  (:enlarge(enlargement), :room(floor)) = (@kind, place.kind) else return false
  enlarged = Floor {
    ..floor,
    width: enlargement.added_to(floor.width, :width),
    length: enlargement.added_to(floor.length, :length),
  }

  enlargement.feature is :room
    and faults.is_landing(Place { ..place, kind: :room(enlarged) }, limits)
}

// A sum that saturates meets every limit, as the exact one would.
fn Enlargement.added_to(self, size: Length?, measure: Measure) -> Length? {
  (try size).saturating_add(@gains.get(measure) else 0)
}

// Fills in each measurement that's missing, as would suit the ramp best. The shortest run is the
// best for a slope, since it rises least.
fn PortableRamp.best_case(self, take link: LinkKind) -> LinkKind {
  match edit link {
    :steps(steps) => steps = Steps { width: steps.width else @width, rise: steps.rise else 0 }
    :path(way) | :ramp(way) => way = Way {
      ..way,
      width: way.width else @width,
      run: way.run else 1,
    }
    :door(_) => {}
  }

  link
}

fn PortableRamp.bridges(self, link: LinkKind, fault: Fault, limits: Limits) -> Bool {
  @rise_over(link, fault) is some(rise) and @can_climb(rise, limits)
}

// How far the ramp would have to rise, if it's the answer to this fault and is known to fit there.
pub fn PortableRamp.rise_over(self, link: LinkKind, fault: Fault) -> Length? {
  match (link, fault) {
    (:steps(steps), :steps) => if @fits_in(steps.width) { steps.rise } else { none }
    (:path(way) | :ramp(way), :too_steep(:slope, _, _)) => if @covers(way) {
      way.rise()
    } else {
      none
    }
    // It lies in front of the door, so it can be the wider of the two.
    (:door(door), :too_high(:threshold, _, _)) => door.threshold
    else => none
  }
}

fn PortableRamp.fits_in(self, width: Length?) -> Bool { width is some(room) and @width <= room }

fn PortableRamp.covers(self, way: Way) -> Bool {
  @fits_in(way.width) and way.run is some(run) and @run >= run
}

fn PortableRamp.can_climb(self, rise: Length, limits: Limits) -> Bool {
  @width >= limits.ramp.min_width
    and rise <= limits.rise.max_between_landings
    and Slope { rise, run: @run }.is_within(limits.ramp.max_slope)
}
