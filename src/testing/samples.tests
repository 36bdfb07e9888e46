// The sample files, the lines that tests write surveys from, and short ways to get their answers.
import /src/barrier_network
import /src/effort { Effort, usual_effort }
import /src/limits { Limits }
import /src/remedies { Remedy }
import /src/report
import /src/search { Found }
import /src/site { LinkId, PlaceId, Site, Spot }
import /src/survey
import /src/verdict

pub const limits_text: Str = embed "../../examples/county.limits"

pub fn county_limits() -> Limits { limits.parse(limits_text) }

pub const remedies_text: Str = embed "../../examples/county.remedies"

pub fn county_remedies() -> List<Remedy> { remedies.parse(remedies_text) }

pub const library: Str = embed "../../examples/library.survey"
pub const grange: Str = embed "../../examples/grange.survey"

// Measurements that are right at the county's limits.
pub const good_floor = "width=1525 length=1525 slope=1:48"
pub const good_parking = "width=2440 aisle=1525 slope=1:48"
pub const good_door = "width=815 threshold=13"

// A ramp of 1:12 that meets the county's limits, unless it rises too far.
pub fn ramp(name_and_ends: Str, rise: Int) -> Text {
  "ramp {name_and_ends} width=915 rise={rise} run={rise * 12} cross_slope=0:1"
}

pub fn level(name_and_ends: Str) -> Text {
  "path {name_and_ends} width=915 rise=0 run=9 cross_slope=0:1"
}

// The sample portable ramps are just as wide as these.
pub fn steps(name_and_ends: Str, rise: Int) -> Text {
  "steps {name_and_ends} width=915 rise={rise}"
}

// The defaults meet the county's limits.
pub fn door(
  name_and_ends: Str,
  voting_day: Str = "unlocked",
  width: Int = 815,
  threshold: Int = 13,
) -> Text {
  "door {name_and_ends} width={width} threshold={threshold} voting_day={voting_day}"
}

pub fn landing(name: Str) -> Text { "landing {name} {good_floor}" }

// A square of crossing links, from g0_0 on.
pub fn garden(
  size: Int,
  link: fn(Str) -> Text,
  is_landing: fn(Int, Int) -> Bool = nowhere,
) -> List<Text> {
  var lines = List<Text>()
  for y in 0..size {
    for x in 0..size {
      here = "g{y}_{x}"
      lines.push(if is_landing(y, x) { landing(here) } else { "junction {here}" })
      if y > 0 { lines.push(link("n{y}_{x} g{y - 1}_{x} {here}")) }
      if x > 0 { lines.push(link("w{y}_{x} g{y}_{x - 1} {here}")) }
    }
  }

  lines
}

pub fn nowhere(_y: Int, _x: Int) -> Bool { false }

// Voters arrive at a place named lot, and vote in a room named hall. The further lines begin at
// line
// 7.
pub fn survey_with(
  lines: Str,
  name: Str = "Sample",
  check_ins: Str = "hall",
  lot: Str = "parking lot {good_parking}",
  hall: Str = good_floor,
) -> Text {
  """
    site {name}
    arrive lot
    check_in {check_ins}
    vote hall
    {lot}
    room hall {hall}
    {lines}
    """
}

// The same, for a site whose lot is only a junction.
pub fn from_junction(name: Str, lines: [Text]) -> Text {
  survey_with(lines.join("\n"), name, lot: "junction lot")
}

pub fn site_with(lines: Str) -> Site { survey.parse(survey_with(lines)) }

pub fn spots_of(site: Site) -> List<Spot> {
  List.filled_by(site.places.size, at => Spot.place(PlaceId(at)))
    + List.filled_by(site.links.size, at => Spot.link(LinkId(at)))
}

pub fn search_site(site: Site, limits: Limits, remedies: [Remedy]) -> Found {
  search.fewest_barriers(site, barrier_network.of(site, limits, remedies))
}

pub fn report_on(
  site: Site,
  remedies: [Remedy] = [],
  limits: Limits = county_limits(),
  effort: Effort = usual_effort,
) -> Text {
  report.text(site, "file", verdict.of(site, limits, remedies, effort), limits, remedies)
}
