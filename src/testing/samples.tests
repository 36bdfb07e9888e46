// Inputs that several modules' tests share.
import /src/barrier_network
import /src/limits { Limits }
import /src/remedies { Remedy }
import /src/search { Found }
import /src/site { Site }
import /src/survey

pub const limits_text: Str = embed "../../examples/county.limits"

pub fn county_limits() -> Limits { limits.parse(limits_text) }

pub const remedies_text: Str = embed "../../examples/county.remedies"

pub fn county_remedies() -> List<Remedy> { remedies.parse(remedies_text) }

// Measurements that are right at the county's limits.
pub const good_floor = "width=1525 length=1525 slope=1:48"
pub const good_parking = "width=2440 aisle=1525 slope=1:48"
pub const good_door = "width=815 threshold=13"

// A ramp of 1:12 that meets the county's limits, unless it rises too far.
pub fn ramp(name_and_ends: Str, rise: Int) -> Text {
  "ramp {name_and_ends} width=915 rise={rise} run={rise * 12} cross_slope=0:1"
}

// A site with a parking space named lot, a room named hall for check-in and voting, and these
// further lines.
pub fn site_with(lines: Str) -> Site {
  survey.parse("""
    site Sample
    parking lot {good_parking}
    room hall {good_floor}
    arrive lot
    check_in hall
    vote hall
    {lines}
    """)
}

pub fn search_site(site: Site, limits: Limits, remedies: [Remedy]) -> Found {
  search.fewest_barriers(site, barrier_network.of(site, limits, remedies))
}
