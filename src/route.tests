import ./testing/samples { county_limits, good_door, good_floor, site_with }

// Follows the named links from the first place, and checks in and votes at the stop `turn`.
fn follow(site: Site, names: [Str], turn: Size) -> Route {
  var route = Route { places: [PlaceId(0)], links: [], check_in_at: turn, vote_at: turn }
  for name in names {
    index = site.links.find_where(link => link.name == name) else panic("that's a link")
    route.places.push(site.links[index].other_end(route.places[route.links.size]))
    route.links.push(LinkId(index))
  }

  route
}

const doors = """
  junction street
  arrive street
  door in lot hall {good_door} voting_day=one_way
  door out hall lot {good_door} voting_day=one_way
  door shut lot hall {good_door} voting_day=locked
  door side street hall {good_door} voting_day=unlocked
  """

test "doors have to open in the direction that the voter goes" {
  site = site_with(doors)
  expect follow(site, ["in", "out"], 1).is_usable(site, county_limits())
  names = each(["in", "in"], ["out", "out"], ["out", "in"], ["in", "shut"])
  expect not follow(site, names, 1).is_usable(site, county_limits())
}

test "a route has to be unbroken, make its stops in order, and end where it began" {
  site = site_with(doors)
  good = follow(site, ["in", "out"], 1)
  route = each(
    Route { ..good, links: [LinkId(0), LinkId(3)] },
    Route { ..good, links: [LinkId(0)] },
    Route { ..good, check_in_at: 0 },
    Route { ..good, vote_at: 2 },
    Route { ..follow(site, ["in", "out", "in", "out"], 1), check_in_at: 3 },
    follow(site, ["in", "side"], 1),
    Route { places: [PlaceId(1)], links: [], check_in_at: 0, vote_at: 0 },
  )
  expect not route.is_usable(site, county_limits())
}

test "a place can't come twice within a part, even at one of its ends" {
  site = site_with(doors)
  twice = follow(site, ["in", "out", "in", "out"], 1)
  (check_in_at, vote_at) = each((1, 1), (1, 3), (3, 3))
  route = Route { ..twice, check_in_at, vote_at }
  expect not route.is_usable(site, county_limits()) and not route.is_unbroken(site)
}

test "rise adds up until a landing that meets its limits" {
  (middle, second_rise, is_usable) = each(
    ("junction mid", 360, true),
    ("junction mid", 361, false),
    ("landing mid {good_floor}", 760, true),
    ("room mid {good_floor}", 760, true),
    ("landing mid width=1525 length=1524 slope=0:1", 361, false),
    ("landing mid width=1525 slope=0:1", 361, false),
  )
  site = site_with("""
    {middle}
    ramp low lot mid width=915 rise=400 run=9999 cross_slope=0:1
    ramp high mid hall width=915 rise={second_rise} run=9999 cross_slope=0:1
    """)
  var limits = county_limits()
  limits.rise.exempt_up_to = none
  expect follow(site, ["low", "high", "high", "low"], 2).is_usable(site, limits) == is_usable
}

test "a room that's too small to be a landing doesn't count as one" {
  var limits = county_limits()
  room = site_with("").places[1]
  expect faults.is_landing(room, limits)
  limits.landing.min_length = 1526
  expect not faults.is_landing(room, limits)
}

test "huge rises don't overflow" {
  most = Int.max_value()
  expect not has_enough_landings([most, most], [false, false, false], most)
  expect has_enough_landings([most, most], [false, true, false], most)
}
