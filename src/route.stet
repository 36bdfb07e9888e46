// A voter's trip through a site, and the check that it's usable.
import ./faults
import ./limits { Limits }
import ./rules
import ./site { LinkId, PlaceId, Site }
import ./slope { Length }

// `links[i]` joins `places[i]` to `places[i + 1]`. The last two fields are positions in `places`.
pub data Route { places: List<PlaceId>, links: List<LinkId>, check_in_at: Size, vote_at: Size }

// A route's three parts.
pub type Leg = to_check_in | to_booth | back

pub fn Route.is_usable(self, site: Site, limits: Limits) -> Bool {
  claim result == rules.is_usable(self, site, limits)

  @is_round_trip(site)
    and @places.all(id => faults.of_place(site.places[id], limits).is_empty())
    and @can_use_links(site, limits)
    and has_enough_landings(
      @links.map(id => faults.counted_rise(site.links[id], limits)),
      @places.map(id => faults.is_landing(site.places[id], limits)),
      limits.rise.max_between_landings,
    )
}

// Whether a voter could follow the route, if it had no barriers.
pub fn Route.is_unbroken(self, site: Site) -> Bool {
  claim result == rules.is_unbroken(self, site)

  if not @is_round_trip(site) or @places.any(id => Int(id) >= site.places.size) { return false }
  for i, id in @links {
    if not site.links[id].joins(@places[i], @places[i + 1]) { return false }
  }

  true
}

fn Route.is_round_trip(self, site: Site) -> Bool {
  claim result == rules.is_round_trip(self, site)

  @places.size == @links.size + 1
    and @check_in_at <= @vote_at < @places.size
    and site.arrivals.has(@places[0])
    and site.check_ins.has(@places[@check_in_at])
    and site.booths.has(@places[@vote_at])
    and @places.last() == @places[0]
    and @has_no_side_trip()
}

// Whether no place comes twice within one of the route's three parts.
pub fn Route.has_no_side_trip(self) -> Bool {
  claim result == rules.has_no_side_trip(self)

  var last_visit = Map<PlaceId, Size>()
  for at, id in @places {
    invariant every place, stop in last_visit { stop < at and @places[stop] == place }
    invariant every stop in 0..at { last_visit.get(@places[stop]) is some(last) and last >= stop }

    if last_visit.get(id) is some(last) and not (last < @check_in_at < at or last < @vote_at < at) {
      return false
    }

    last_visit[id] = at
  }

  true
}

fn Route.can_use_links(self, site: Site, limits: Limits) -> Bool {
  for i, id in @links {
    link = site.links[id]
    here = @places[i]
    if not link.joins(here, @places[i + 1]) or link.is_wrong_way_from(here) { return false }
    if not faults.of_link(link, limits).is_empty() { return false }
  }

  true
}

pub fn has_enough_landings(rises: [Length], is_landing: [Bool], limit: Length) -> Bool {
  require is_landing.size == rises.size + 1
  claim result == rules.has_enough_landings(rises, is_landing, limit)

  var risen = 0
  spec var since = 0
  for at, rise in rises {
    invariant 0 <= since <= at and (since == 0 or is_landing[since])
    invariant every stop in since + 1..at { not is_landing[stop] }
    invariant 0 <= risen <= limit and risen == rises[since..at].sum()
    invariant every to in 0..=at {
      every from in 0..to {
        rises[from..to].sum() <= limit or any stop in from + 1..to { is_landing[stop] }
      }
    }

    if is_landing[at] {
      risen = 0
      spec since = at
    }

    if rise > limit - risen { return false }
    risen += rise
  }

  true
}
