import ./barrier_network
import ./effort { Meter }
import ./rounds { Search, Tactics }
import ./testing/samples { county_limits, good_door, good_floor, ramp, search_site, site_with }

fn site_with_door(voting_day: Str) -> Site {
  site_with("""
    junction porch
    {ramp("up lot porch", 300)}
    door main porch hall {good_door} voting_day={voting_day}
    """)
}

fn reach_of(site: Site) -> Reach {
  search_site(site, county_limits(), []).reach else panic("the site fails")
}

test "the evidence against a site is accepted, until its door is unlocked" {
  site = site_with_door(each("locked", "one_way", "?"))
  expect reach_of(site).rules_out_a_route(site, county_limits())
  expect not reach_of(site).rules_out_a_route(site_with_door("unlocked"), county_limits())
}

test "evidence against a site rules out a plan only if no listed remedy gets a voter further" {
  site = site_with_door(each("locked", "one_way"))
  (hinges, key) = (remedies.parse("enlarge e for=door width=50"), remedies.parse("unlock u"))
  expect reach_of(site).rules_out_a_route(site, county_limits(), hinges)
  expect not reach_of(site).rules_out_a_route(site, county_limits(), hinges + key)
}

test "evidence that leaves out a place, or overstates the rise there, is refused" {
  site = site_with_door("one_way")
  at = each(0..site.places.size)
  var lacking = reach_of(site), overstated = reach_of(site)
  lacking.visits[at].clear()
  for _, edit visits in overstated.visits[at] {
    for edit visit in visits { visit.risen += 1 }
  }

  expect not lacking.rules_out_a_route(site, county_limits())
  expect not overstated.rules_out_a_route(site, county_limits())
}

test "evidence that a landing is only on a side trip is accepted, until it's on the way" {
  hill = """
    junction bend
    landing patio {good_floor}
    {ramp("lower lot bend", 700)}
    {ramp("upper bend hall", 700)}
    door side bend patio {good_door} voting_day=unlocked
    """
  (aside, on_the_way) = (site_with(hill), site_with("{hill}\n{ramp("new patio hall", 700)}"))
  reach = reach_of(aside)
  expect reach.rules_out_a_route(aside, county_limits())
  expect not reach.rules_out_a_route(on_the_way, county_limits())
  expect not Reach { ..reach, allows_side_trips: true }.rules_out_a_route(aside, county_limits())

  // Nor can it shut a voter out of the hall, by saying that they've been there.
  var forged = reach
  for _, edit visits in forged.visits[3] {
    for edit visit in visits { visit.passed.push(PlaceId(1)) }
  }

  expect not forged.rules_out_a_route(on_the_way, county_limits())
}

test "a usable site's own reach doesn't rule out a route" {
  site = site_with_door("unlocked")
  network = barrier_network.of(site, county_limits(), [])
  var search = Search(site, network, Tactics { may_drop: :trips_with_obstacles }, Meter())
  expect search.round() is not none
  expect not search.reach().rules_out_a_route(site, county_limits())
}
