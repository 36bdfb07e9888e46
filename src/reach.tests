import ./samples { county_limits, good_door, ramp, site_with }

fn site_with_door(voting_day: Str) -> Site {
  site_with("""
    junction porch
    {ramp("up lot porch", 300)}
    door main porch hall {good_door} voting_day={voting_day}
    """)
}

fn reach_of(site: Site) -> Reach { search.fewest_barriers(site, county_limits(), []).reach }

test "the evidence against a site is accepted, until its door is unlocked" {
  site = site_with_door(each("locked", "one_way", "?"))
  expect reach_of(site).rules_out_a_route(site, county_limits())
  expect not reach_of(site).rules_out_a_route(site_with_door("unlocked"), county_limits())
}

test "evidence that leaves out a place, or overstates the rise there, is refused" {
  site = site_with_door("one_way")
  at = each(0..site.places.size)
  var lacking = reach_of(site), overstated = reach_of(site)
  lacking.least_rise[at].clear()
  for _, edit rise in overstated.least_rise[at] { rise += 1 }
  expect not lacking.rules_out_a_route(site, county_limits())
  expect not overstated.rules_out_a_route(site, county_limits())
}

test "a usable site's own reach doesn't rule out a route" {
  site = site_with_door("unlocked")
  expect not reach_of(site).rules_out_a_route(site, county_limits())
}
