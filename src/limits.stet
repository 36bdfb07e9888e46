// The county's access limits. None has a default, so a check can't be turned off by an oversight.
import ./lines { InputError, Line }
import ./slope { Length, Slope }
import ./written

pub data Limits {
  parking: ParkingLimits,
  landing: FloorLimits,
  room: FloorLimits,
  path: WayLimits,
  ramp: WayLimits,
  door: DoorLimits,
  rise: RiseLimits,
}

// One that's steeper than 1:1 was probably written run first, and would let any slope pass.
pub type SlopeLimit = Slope where it.rise <= it.run

pub data ParkingLimits { min_width: Length, min_aisle: Length, max_slope: SlopeLimit }
pub data FloorLimits { min_width: Length, min_length: Length, max_slope: SlopeLimit }
pub data WayLimits { min_width: Length, max_slope: SlopeLimit, max_cross_slope: SlopeLimit }
pub data DoorLimits { min_width: Length, max_threshold: Length }

// A path or a ramp that's no steeper than `exempt_up_to` adds nothing to the rise between landings.
pub data RiseLimits { max_between_landings: Length, exempt_up_to: SlopeLimit? }

type Section = parking | landing | room | path | ramp | door | rise

pub fn parse(text: Str) -> Limits {
  claim if succeeds { written.give_limits(lines.parse(text), result) }

  sections = by_section(lines.parse(text))
  Limits {
    parking: parking_limits(line_for(sections, :parking)),
    landing: floor_limits(line_for(sections, :landing)),
    room: floor_limits(line_for(sections, :room)),
    path: way_limits(line_for(sections, :path)),
    ramp: way_limits(line_for(sections, :ramp)),
    door: door_limits(line_for(sections, :door)),
    rise: rise_limits(line_for(sections, :rise)),
  }
}

fn by_section(all: [Line]) -> Map<Section, Line> {
  claim if succeeds {
    every line in all {
      Section.from_name(line.keyword) is some(section) and identical(result.get(section), line)
    }
      and every section, _ in result {
        any line in all { line.keyword == section.name }
      }
  }

  var sections = Map<Section, Line>()
  for line in all {
    section = Section.from_name(line.keyword)
      else fail line.error("there are no limits for '{line.keyword}'")
    if sections.has(section) {
      fail line.error("the limits for {section.name} are given twice")
    }

    if line.names.first() is some(name) { fail line.error("expected name=value, not '{name}'") }
    sections[section] = line
  }

  sections
}

fn line_for(sections: Map<Section, Line>, section: Section) -> read Line {
  sections.get(section)
    else fail InputError { message: "the limits for {section.name} are missing" }
}

fn parking_limits(line: Line) -> ParkingLimits {
  line.allow_fields(["min_width", "min_aisle", "max_slope"])
  ParkingLimits {
    min_width: line.required_length("min_width"),
    min_aisle: line.required_length("min_aisle"),
    max_slope: required_slope(line, "max_slope"),
  }
}

fn floor_limits(line: Line) -> FloorLimits {
  claim if succeeds { written.gives_floor_limits(line, result) }

  line.allow_fields(["min_width", "min_length", "max_slope"])
  FloorLimits {
    min_width: line.required_length("min_width"),
    min_length: line.required_length("min_length"),
    max_slope: required_slope(line, "max_slope"),
  }
}

fn way_limits(line: Line) -> WayLimits {
  claim if succeeds { written.gives_way_limits(line, result) }

  line.allow_fields(["min_width", "max_slope", "max_cross_slope"])
  WayLimits {
    min_width: line.required_length("min_width"),
    max_slope: required_slope(line, "max_slope"),
    max_cross_slope: required_slope(line, "max_cross_slope"),
  }
}

fn door_limits(line: Line) -> DoorLimits {
  line.allow_fields(["min_width", "max_threshold"])
  DoorLimits {
    min_width: line.required_length("min_width"),
    max_threshold: line.required_length("max_threshold"),
  }
}

fn rise_limits(line: Line) -> RiseLimits {
  line.allow_fields(["max_between_landings", "exempt_up_to"])
  RiseLimits {
    max_between_landings: line.required_length("max_between_landings"),
    exempt_up_to: slope_limit(line, "exempt_up_to"),
  }
}

fn slope_limit(line: Line, key: Str) -> SlopeLimit? {
  claim if succeeds { written.has_slope(line, key, result) }

  given = try line.slope(key)
  SlopeLimit.of(given) else fail line.error(
    "{key} can't be steeper than 1:1 (100%), and {given} is. A slope is rise:run, such as 1:12"
  )
}

fn required_slope(line: Line, key: Str) -> SlopeLimit {
  slope_limit(line, key) else fail line.missing(key)
}
