// Lengths, and slopes that are compared without rounding.
import ./written

pub type Length = Int where it >= 0  // In millimeters.
pub type Run = Int where it >= 1

// `rise` is the difference in height, whichever way the surface tilts.
pub data Slope { rise: Length, run: Run }

Slope is Shown {
  fn text(self) -> LogLine { "{@rise}:{@run}" }
}

// Reads a whole number with no sign.
pub fn parse_length(text: Str) -> Length? {
  claim if result is some(number) { written.spells(text.bytes, number) }

  Length.of(try text.parse_digits(10))
}

// Reads a rise and a run, such as "1:12".
pub fn parse_slope(text: Str) -> Slope? {
  claim if result is some(slope) { written.spells_slope(text.bytes, slope) }

  (rise, run) = text.cut(':')
  Slope { rise: try parse_length(rise), run: try Run.of(try parse_length(try run)) }
}

pub fn Slope.is_within(self, limit: Slope) -> Bool {
  claim never panics
  claim result == (@rise * limit.run <= limit.rise * @run)

  i128(@rise) * i128(limit.run) <= i128(limit.rise) * i128(@run)
}

// Nobody can get a slope accepted by making it higher or shorter.
pub proof fn steeper_is_never_better(gentle: Slope, steep: Slope, limit: Slope) {
  require steep.rise >= gentle.rise, steep.run <= gentle.run
  claim if steep.is_within(limit) { gentle.is_within(limit) }
}
