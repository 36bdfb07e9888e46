// Remedies to put in place at a site, and the check that they open it.
import ./fitted
import ./limits { Limits }
import ./remedies { Remedy }
import ./route { Route, has_enough_landings }
import ./rules
import ./site { LinkId, PlaceId, Site, Spot }

// One listed remedy, by its name, at one place or link.
pub data Item { spot: Spot, remedy: Text }

pub data Plan { items: Set<Item>, route: Route }

// Whether the plan's route is usable, once its items are in place.
pub fn Plan.opens(self, site: Site, limits: Limits, remedies: [Remedy]) -> Bool {
  claim result == rules.opens(self, site, limits, remedies)

  Route { places, links, .. } = @route
  if not @route.is_unbroken(site) { return false }
  for at, id in links {
    if not can_use_link(id, places[at], @used_at(:link(id), remedies), site, limits) {
      return false
    }
  }

  places.all(id => fitted.is_open(id, @used_at(:place(id), remedies), site, limits))
    and has_enough_landings(
      links.map(id => fitted.rise(id, @used_at(:link(id), remedies), site, limits)),
      places.map(id => fitted.is_landing(id, @used_at(:place(id), remedies), site, limits)),
      limits.rise.max_between_landings,
    )
}

fn Plan.used_at(self, spot: Spot, remedies: [Remedy]) -> List<Remedy> {
  claim identical(result[..], rules.used_at(spot, self, remedies))

  remedies.filter(remedy => @items.has(Item { spot, remedy: remedy.name }))
}

// A link takes one portable ramp at most, and only one that's offered for it.
fn can_use_link(id: LinkId, from: PlaceId, used: [Remedy], site: Site, limits: Limits) -> Bool {
  fitted.can_cross(id, from, used, site, limits)
    and used.count(remedy => remedy.kind is :ramp(_)) <= 1
    and used.all(remedy => {
      remedy.kind is not :ramp(_) or fitted.rise_on_ramp(id, remedy, site, limits) is not none
    })
}
