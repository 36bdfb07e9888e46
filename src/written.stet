// What the lines of a file say, in README.md's terms. Nothing here runs, or calls the code that's
// proved against it.
import ./limits { FloorLimits, Limits, WayLimits }
import ./lines { Line }
import ./slope { Length, Slope }

pub spec fn spells(text: [u8], number: Int) -> Bool {
  text.size > 0
    and every byte in text { '0' <= byte <= '9' }
    and number == value_of_digits(text, 10)
}

pub spec fn spells_slope(text: [u8], slope: Slope) -> Bool {
  text.find(':') is some(at)
    and spells(text[..at], slope.rise)
    and spells(text[at + 1..], slope.run)
}

pub spec fn is_left_out(line: Line, key: Str) -> Bool {
  not line.fields.has(key) or line.fields.get(key) == "?"
}

// Each of these two is true of none just when the field is left out.
pub spec fn has_length(line: Line, key: Str, value: Int?) -> Bool {
  number = value else return is_left_out(line, key)
  line.fields.get(key) is some(text) and spells(text.bytes, number)
}

pub spec fn has_slope(line: Line, key: Str, value: Slope?) -> Bool {
  slope = value else return is_left_out(line, key)
  line.fields.get(key) is some(text) and spells_slope(text.bytes, slope)
}

pub spec fn gives_floor_limits(line: Line, limits: FloorLimits) -> Bool {
  has_length(line, "min_width", limits.min_width)
    and has_length(line, "min_length", limits.min_length)
    and has_slope(line, "max_slope", limits.max_slope)
}

pub spec fn gives_way_limits(line: Line, limits: WayLimits) -> Bool {
  has_length(line, "min_width", limits.min_width)
    and has_slope(line, "max_slope", limits.max_slope)
    and has_slope(line, "max_cross_slope", limits.max_cross_slope)
}

// The limits agree with what this line says of them.
pub spec fn agrees_with(limits: Limits, line: Line) -> Bool {
  match line.keyword {
    "parking" => has_length(line, "min_width", limits.parking.min_width)
      and has_length(line, "min_aisle", limits.parking.min_aisle)
      and has_slope(line, "max_slope", limits.parking.max_slope)
    "landing" => gives_floor_limits(line, limits.landing)
    "room" => gives_floor_limits(line, limits.room)
    "path" => gives_way_limits(line, limits.path)
    "ramp" => gives_way_limits(line, limits.ramp)
    "door" => has_length(line, "min_width", limits.door.min_width)
      and has_length(line, "max_threshold", limits.door.max_threshold)
    "rise" => has_length(line, "max_between_landings", limits.rise.max_between_landings)
      and has_slope(line, "exempt_up_to", limits.rise.exempt_up_to)
    else => false
  }
}

// Each section has a line, so that no limit comes from anywhere else.
pub spec fn give_limits(lines: [Line], limits: Limits) -> Bool {
  every line in lines { agrees_with(limits, line) }
    and has_line(lines, "parking")
    and has_line(lines, "landing")
    and has_line(lines, "room")
    and has_line(lines, "path")
    and has_line(lines, "ramp")
    and has_line(lines, "door")
    and has_line(lines, "rise")
}

spec fn has_line(lines: [Line], keyword: Str) -> Bool {
  any line in lines { line.keyword == keyword }
}
