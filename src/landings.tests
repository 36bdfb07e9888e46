import ./site { LinkId }
import ./testing/samples { county_limits, ramp, site_with }

test "the check refuses a landing that's left out or misplaced, and a broken route" {
  ramps = [ramp("a lot p", 500), ramp("b p q", 300), ramp("c q hall", 100)].join("\n")
  site = site_with("junction p\njunction q\n{ramps}")
  route = Route {
    places: [0, 2, 3, 1, 3, 2, 0].map(at => PlaceId(at)),
    links: [0, 1, 2, 2, 1, 0].map(at => LinkId(at)),
    check_in_at: 3,
    vote_at: 3,
  }

  at_p = Barrier { spot: :place(PlaceId(2)), fault: :no_landing(900, 760) }
  at_q = Barrier { ..at_p, spot: :place(PlaceId(3)) }
  expect are_all_named([at_p], route, site, county_limits())
  expect not are_all_named([], route, site, county_limits())
  expect not are_all_named([at_q], route, site, county_limits())

  broken = Route { ..route, links: route.links.sorted() }
  expect not are_all_named([at_p, at_q], broken, site, county_limits())
}
