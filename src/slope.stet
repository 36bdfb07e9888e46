// Lengths, and slopes that are compared without rounding.
import ./written

pub type Length = Int where it >= 0  // In millimeters.
pub type Run = Int where it >= 1

// A percent has two places, so 2.5% is a rise of 250 in this run.
const percent_run = 10_000
type Percent = Decimal(2)

// `rise` is the difference in height, whichever way the surface tilts. `is_percent` says how it was
// written, and so how it's shown.
pub data Slope { rise: Length, run: Run, is_percent: Bool = false }
  where not is_percent or run == percent_run

Slope is Shown {
  fn text(self) -> Text {
    if not @is_percent { return "{@rise}:{@run}" }
    "{Percent.units(@rise).text().without_trailing_zeros()}%"
  }
}

// Reads a whole number with no sign.
pub fn parse_length(text: Str) -> Length? {
  claim if result is some(number) { written.spells(text.bytes, number) }

  Length.of(try text.parse_digits(10))
}

// Reads a rise and a run, such as "1:12", or a percent, such as "2.5%".
pub fn parse_slope(text: Str) -> Slope? {
  claim if result is some(slope) { written.spells_slope(text.bytes, slope) }

  if text.strip_suffix("%") is some(number) {
    return Slope { rise: try parse_hundredths(number), run: percent_run, is_percent: true }
  }

  (rise, run) = text.cut(':')
  Slope { rise: try parse_length(rise), run: try Run.of(try parse_length(try run)) }
}

// Reads digits, and then optionally a point and one or two more. "2.5" is 250.
fn parse_hundredths(text: Str) -> Length? {
  claim if result is some(number) { written.spells_hundredths(text.bytes, number) }

  (whole, places) = text.cut('.')
  hundredths = match places {
    none => 0
    some(digits) if digits.size == 1 => 10 * (try parse_length(digits))
    some(digits) if digits.size == 2 => try parse_length(digits)
    some(_) => return none
  }

  Length.of(i128(try parse_length(whole)) * 100 + hundredths)
}

pub fn Slope.is_within(self, limit: Slope) -> Bool {
  claim never panics
  claim result == (@rise * limit.run <= limit.rise * @run)

  i128(@rise) * i128(limit.run) <= i128(limit.rise) * i128(@run)
}

// How far the slope rises over a run, or none if that's too much for a Length. It's rounded up, so
// that the rises of a route's links never come to less than the route really rises.
pub fn Slope.rise_over(self, run: Run) -> Length? {
  claim if result is some(rise) { written.is_share(rise, self, run) }
  claim (result is none) == (run * @rise > Int.max_value() * @run)

  Length.of(try run.mul_div(@rise, @run, :ceiling))
}

// Nobody can get a slope accepted by making it higher or shorter.
pub proof fn steeper_is_never_better(gentle: Slope, steep: Slope, limit: Slope) {
  require steep.rise >= gentle.rise, steep.run <= gentle.run
  claim if steep.is_within(limit) { gentle.is_within(limit) }
}
