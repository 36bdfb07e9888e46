// What the lines of a file say, in README.md's terms. Nothing here runs, or calls the code that's
// proved against it.
import ./faults { Measure }
import ./limits { FloorLimits, Limits, WayLimits }
import ./lines { Line }
import ./remedies { Enlargement, Remedy }
import ./site { Floor, Incline, Link, LinkKind, Lock, Place, PlaceId, PlaceKind, Site, Way }
import ./slope { Length, Slope }

spec fn is_digits(text: [u8]) -> Bool {
  text.size > 0 and every byte in text { '0' <= byte <= '9' }
}

pub spec fn spells(text: [u8], number: Int) -> Bool {
  is_digits(text) and number == value_of_digits(text, 10)
}

// The text is digits, and then optionally a point and one or two digits.
pub spec fn spells_hundredths(text: [u8], number: Int) -> Bool {
  at = text.find('.') else return is_digits(text) and number == 100 * value_of_digits(text, 10)
  (whole, places) = (text[..at], text[at + 1..])
  is_digits(whole)
    and is_digits(places)
    and places.size <= 2
    and number
      == 100 * value_of_digits(whole, 10)
        + (if places.size == 1 { 10 } else { 1 }) * value_of_digits(places, 10)
}

pub spec fn spells_slope(text: [u8], slope: Slope) -> Bool {
  if slope.is_percent {
    return text.last() == '%'
      and spells_hundredths(text[..text.size - 1], slope.rise)
      and slope.run == 100 * 100
  }

  text.find(':') is some(at)
    and spells(text[..at], slope.rise)
    and spells(text[at + 1..], slope.run)
}

pub spec fn is_left_out(line: Line, key: Str) -> Bool {
  not line.fields.has(key) or line.fields.get(key) == "?"
}

// Each of these two is true of none just when the field is left out.
pub spec fn has_length(line: Line, key: Str, value: Int?) -> Bool {
  number = value else return is_left_out(line, key)
  line.fields.get(key) is some(text) and spells(text.bytes, number)
}

pub spec fn has_slope(line: Line, key: Str, value: Slope?) -> Bool {
  slope = value else return is_left_out(line, key)
  line.fields.get(key) is some(text) and spells_slope(text.bytes, slope)
}

pub spec fn gives_floor_limits(line: Line, limits: FloorLimits) -> Bool {
  has_length(line, "min_width", limits.min_width)
    and has_length(line, "min_length", limits.min_length)
    and has_slope(line, "max_slope", limits.max_slope)
}

pub spec fn gives_way_limits(line: Line, limits: WayLimits) -> Bool {
  has_length(line, "min_width", limits.min_width)
    and has_slope(line, "max_slope", limits.max_slope)
    and has_slope(line, "max_cross_slope", limits.max_cross_slope)
}

// The limits agree with what this line says of them.
pub spec fn agrees_with(limits: Limits, line: Line) -> Bool {
  match line.keyword {
    "parking" => has_length(line, "min_width", limits.parking.min_width)
      and has_length(line, "min_aisle", limits.parking.min_aisle)
      and has_slope(line, "max_slope", limits.parking.max_slope)
    "landing" => gives_floor_limits(line, limits.landing)
    "room" => gives_floor_limits(line, limits.room)
    "path" => gives_way_limits(line, limits.path)
    "ramp" => gives_way_limits(line, limits.ramp)
    "door" => has_length(line, "min_width", limits.door.min_width)
      and has_length(line, "max_threshold", limits.door.max_threshold)
    "rise" => has_length(line, "max_between_landings", limits.rise.max_between_landings)
      and has_slope(line, "exempt_up_to", limits.rise.exempt_up_to)
    else => false
  }
}

// Each section has a line, so that no limit comes from anywhere else.
pub spec fn give_limits(lines: [Line], limits: Limits) -> Bool {
  every line in lines { agrees_with(limits, line) }
    and has_line(lines, "parking")
    and has_line(lines, "landing")
    and has_line(lines, "room")
    and has_line(lines, "path")
    and has_line(lines, "ramp")
    and has_line(lines, "door")
    and has_line(lines, "rise")
}

spec fn has_line(lines: [Line], keyword: Str) -> Bool {
  any line in lines { line.keyword == keyword }
}

spec fn gives_floor(line: Line, floor: Floor) -> Bool {
  has_length(line, "width", floor.width)
    and has_length(line, "length", floor.length)
    and has_slope(line, "slope", floor.slope)
}

pub spec fn gives_place_kind(line: Line, kind: PlaceKind) -> Bool {
  match kind {
    :parking(space) => line.keyword == "parking"
      and has_length(line, "width", space.width)
      and has_length(line, "aisle", space.aisle)
      and has_slope(line, "slope", space.slope)
    :landing(floor) => line.keyword == "landing" and gives_floor(line, floor)
    :room(floor) => line.keyword == "room" and gives_floor(line, floor)
    :junction => line.keyword == "junction"
  }
}

pub spec fn gives_place(line: Line, place: Place) -> Bool {
  opaque
  line.names is [name] and name == place.name and gives_place_kind(line, place.kind)
}

// The rise is that share of the run, rounded up to a whole millimeter.
pub spec fn is_share(rise: Int, slope: Slope, run: Int) -> Bool {
  (rise - 1) * slope.run < run * slope.rise <= rise * slope.run
}

spec fn gives_incline(line: Line, incline: Incline?) -> Bool {
  match incline {
    some(:rise(rise)) => has_length(line, "rise", rise) and is_left_out(line, "slope")
    some(:slope(slope)) => has_slope(line, "slope", slope) and is_left_out(line, "rise")
    none => is_left_out(line, "rise") and is_left_out(line, "slope")
  }
}

pub spec fn gives_way(line: Line, way: Way) -> Bool {
  has_length(line, "width", way.width)
    and gives_incline(line, way.incline)
    and has_length(line, "run", way.run)
    and has_slope(line, "cross_slope", way.cross_slope)
}

spec fn gives_lock(line: Line, voting_day: Lock?) -> Bool {
  match voting_day {
    some(:unlocked) => line.fields.get("voting_day") == "unlocked"
    some(:locked) => line.fields.get("voting_day") == "locked"
    some(:one_way) => line.fields.get("voting_day") == "one_way"
    none => is_left_out(line, "voting_day")
  }
}

pub spec fn gives_link_kind(line: Line, kind: LinkKind) -> Bool {
  opaque
  match kind {
    :path(way) => line.keyword == "path" and gives_way(line, way)
    :ramp(way) => line.keyword == "ramp" and gives_way(line, way)
    :door(door) => line.keyword == "door"
      and has_length(line, "width", door.width)
      and has_length(line, "threshold", door.threshold)
      and gives_lock(line, door.voting_day)
    :steps(steps) => line.keyword == "steps"
      and has_length(line, "width", steps.width)
      and has_length(line, "rise", steps.rise)
  }
}

pub spec fn is_named(id: PlaceId, name: Str, places: [Place]) -> Bool {
  places.get(Int(id)) is some(place) and place.name == name
}

pub spec fn gives_ends(line: Line, link: Link, places: [Place]) -> Bool {
  line.names is [name, from, to]
    and name == link.name
    and is_named(link.from, from, places)
    and is_named(link.to, to, places)
}

pub spec fn gives_role(line: Line, keyword: Str, id: PlaceId, places: [Place]) -> Bool {
  line.keyword == keyword and any name in line.names { is_named(id, name, places) }
}

// All that the site has is on some line, just as that line gives it.
pub spec fn give_site(lines: [Line], site: Site) -> Bool {
  site.places.all_distinct(place => place.name)
    and every place in site.places {
      any line in lines { gives_place(line, place) }
    }
    and every link in site.links {
      any line in lines {
        gives_link_kind(line, link.kind) and gives_ends(line, link, site.places)
      }
    }
    and every id in site.arrivals {
      any line in lines { gives_role(line, "arrive", id, site.places) }
    }
    and every id in site.check_ins {
      any line in lines { gives_role(line, "check_in", id, site.places) }
    }
    and every id in site.booths {
      any line in lines { gives_role(line, "vote", id, site.places) }
    }
}

pub spec fn are_among(line: Line, ids: [PlaceId], places: [Place]) -> Bool {
  every name in line.names {
    any id in ids { is_named(id, name, places) }
  }
}

// Nothing that this line gives was dropped.
pub spec fn is_in_site(line: Line, site: Site) -> Bool {
  (line.keyword == "site" and line.names is [name] and name == site.name)
    or (line.keyword == "arrive" and are_among(line, site.arrivals, site.places))
    or (line.keyword == "check_in" and are_among(line, site.check_ins, site.places))
    or (line.keyword == "vote" and are_among(line, site.booths, site.places))
    or any place in site.places { gives_place(line, place) }
    or any link in site.links {
      gives_link_kind(line, link.kind) and gives_ends(line, link, site.places)
    }
}

pub spec fn gives_enlargement(line: Line, enlargement: Enlargement) -> Bool {
  line.fields.get("for") == enlargement.feature.name and every measure: Measure {
    has_length(line, measure.name, enlargement.gains.get(measure))
  }
}

pub spec fn has_stock(line: Line, stock: Int?) -> Bool {
  count = stock else return not line.fields.has("stock")
  line.fields.get("stock") is some(text) and spells(text.bytes, count)
}

pub spec fn gives_remedy(line: Line, remedy: Remedy) -> Bool {
  line.names is [name]
    and name == remedy.name
    and has_stock(line, remedy.stock)
    and match remedy.kind {
      :ramp(ramp) => line.keyword == "ramp"
        and has_length(line, "width", ramp.width)
        and has_length(line, "run", ramp.run)
      :unlock => line.keyword == "unlock"
      :enlarge(enlargement) => line.keyword == "enlarge" and gives_enlargement(line, enlargement)
    }
}
