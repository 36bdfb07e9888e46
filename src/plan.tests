import ./testing/samples { county_limits, good_door, ramp, search_site, site_with }

// Whether the route with the fewest barriers is usable with all these remedies at the spot named x.
fn opens(survey: [Text], remedy_lines: [Str], limits: Limits = county_limits()) -> Bool {
  (site, listed) = (site_with(survey.join("\n")), remedies.parse(remedy_lines.join("\n")))
  spot: Spot = if site.links.find_where(link => link.name == "x") is some(at) {
    :link(LinkId(at))
  } else {
    :place(PlaceId(site.places.find_where(place => place.name == "x") else panic("there's an x")))
  }

  items = Set.of(listed.map(remedy => Item { spot, remedy: remedy.name }))
  Plan { items, route: search_site(site, limits, []).route }.opens(site, limits, listed)
}

const short_ramp = "ramp short width=915 run=1820"
const long_ramp = "ramp long width=915 run=3000"

test "an unlock opens a locked or one-way door both ways, but not one that nobody tried" {
  door: Text = "door x {each("lot hall", "hall lot")} {good_door}"
  shut: Text = "{door} voting_day={each("locked", "one_way")}"
  expect opens([shut], ["unlock u"]) and not opens([shut], [])
  expect not opens([door], ["unlock u"])
}

test "each measurement takes the largest gain, and gains don't add up" {
  room: List<Text> = [
    "room x width=1425 length=1425 slope=0:1",
    ramp("a lot x", 10),
    ramp("b x hall", 10),
  ]
  wider = "enlarge a for=room width=100 length=50"
  expect opens(room, [wider, "enlarge b for=room width=1 length=100"])
  expect not opens(room, [wider, "enlarge b for=room length=99"])
  expect not opens(room, [wider, "enlarge b for=landing length=100"])
}

test "an enlargement may make a room a landing" {
  var limits = county_limits()
  limits.room.min_length = 1200
  room: List<Text> = [
    "room x width=1525 length=1425 slope=0:1",
    ramp("a lot x", 500),
    ramp("b x hall", 500),
  ]
  expect opens(room, ["enlarge e for=room length=100"], limits)
  expect not opens(room, ["enlarge e for=room length=99"], limits)
}

test "a link takes one portable ramp at most, and only one that's offered for it" {
  steps: Text = "steps x lot hall width=915 rise=150"
  expect opens([steps], [each(short_ramp, long_ramp)])
  expect not opens([steps], [short_ramp, long_ramp])
  expect not opens([ramp("x lot hall", 150)], [long_ramp])

  // The ramp has to fit the path as it was surveyed.
  remedies: List<Str> = [short_ramp, "enlarge e for=path width=100"]
  expect opens(["path x lot hall width=915 rise=150 run=900 cross_slope=0:1"], remedies)
  expect not opens(["path x lot hall width=914 rise=150 run=900 cross_slope=0:1"], remedies)
}

test "a portable ramp leaves the link's other barriers" {
  link: Text = each(
    "path x lot hall width=915 rise=150 run=900 cross_slope=1:10",
    "path x lot hall width=915 rise=150 run=900",
    "door x lot hall width=814 threshold=150 voting_day=unlocked",
    "door x lot hall width=815 threshold=150 voting_day=one_way",
  )
  expect not opens([link], [short_ramp])
}

test "a portable ramp adds the height that it climbs, even at a threshold, unless it's exempt" {
  link: Text = each(
    "door x top hall width=815 threshold=150 voting_day=unlocked",
    "steps x top hall width=915 rise=150",
    "path x top hall width=915 rise=150 run=900 cross_slope=0:1",
  )
  expect opens(["junction top", ramp("up lot top", 610), link], [short_ramp])

  higher: List<Text> = ["junction top", ramp("up lot top", 611), link]
  expect not opens(higher, [each(short_ramp, "ramp nearly width=915 run=2999")])
  expect opens(higher, [long_ramp])
}
