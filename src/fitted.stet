// Holds one place or one link against the county's limits, once some remedies are in place there.
// Those are `used`. Adding to them never makes a spot worse, so the county's whole list shows the
// best that it could be.
import ./faults { Fault }
import ./limits { Limits }
import ./remedies { Remedy }
import ./rules
import ./site { LinkId, PlaceId, Site, Spot }
import ./slope { Length, Slope }

pub fn is_open(id: PlaceId, used: [Remedy], site: Site, limits: Limits) -> Bool {
  claim result == rules.place_meets_with(site.places[id], used, limits)

  are_removed(faults.of_place(site.places[id], limits), :place(id), used, site, limits)
}

pub fn is_landing(id: PlaceId, used: [Remedy], site: Site, limits: Limits) -> Bool {
  claim result == rules.is_landing_with(site.places[id], used, limits)

  (site.places[id].kind is :landing(floor) | :room(floor))
    and are_removed(faults.of_floor(floor, limits.landing), :place(id), used, site, limits)
}

// Whether a voter can use the link, from its end at `from`.
pub fn can_cross(id: LinkId, from: PlaceId, used: [Remedy], site: Site, limits: Limits) -> Bool {
  claim if site.links[id].from == from or site.links[id].to == from {
    result == rules.leads_with(site.links[id], from, site.links[id].other_end(from), used, limits)
  }

  link = site.links[id]
  are_removed(faults.of_link(link, limits), :link(id), used, site, limits)
    and (not link.is_wrong_way_from(from)
      or are_removed([:wrong_way], :link(id), used, site, limits))
}

// What a link adds to the rise between landings. Given several portable ramps, it takes the best.
pub fn rise(id: LinkId, used: [Remedy], site: Site, limits: Limits) -> Length {
  claim result == rules.rise_with(site.links[id], used, limits)

  used.filter_map(remedy => rise_on_ramp(id, remedy, site, limits)).min()
    else faults.counted_rise(site.links[id], limits)
}

// Returns none unless the remedy is a portable ramp that's offered for the link.
pub fn rise_on_ramp(id: LinkId, remedy: Remedy, site: Site, limits: Limits) -> Length? {
  claim (result is not none) == rules.is_ramp_for(remedy, site.links[id], limits)

  link = site.links[id]
  :ramp(ramp) = remedy.kind else return none
  found = faults.of_link(link, limits)
  fault = try found.first_where(fault => remedy.removes(fault, :link(id), site, limits))
  slope = Slope { rise: try ramp.rise_over(link.kind, fault), run: ramp.run }
  if limits.rise.exempt_up_to is some(gentle) and slope.is_within(gentle) { 0 } else { slope.rise }
}

fn are_removed(found: [Fault], spot: Spot, used: [Remedy], site: Site, limits: Limits) -> Bool {
  found.all(fault => used.any(remedy => remedy.removes(fault, spot, site, limits)))
}
