// Compares verdicts with the slow model in testing/route_model.tests, under random limits and
// remedies. The model is told each place's and link's faults, and their remedies, by code that's
// proved. In verdicts_from_tables.tests, it's told them by hand.
import ./barriers { Barrier }
import ./effort { Budget, Effort, Unsettled }
import ./faults { Fault }
import ./route { Route }
import ./site { Floor, Link, LinkId, LinkKind, Place, PlaceId, Spot, Steps }
import ./testing/drawn { Case }
import ./testing/route_model { Cost, Edge, Stop, World, free, repair_for }
import ./verdict { Blocked, Verdict }

fn Case.verdict(self, effort: Effort = :exhaustive) -> Verdict {
  verdict.of(@site, @limits, @remedies, effort)
}

fn Case.cost(self, named: [Barrier]) -> Cost {
  unremedied = named.count(barrier => {
    not @remedies.any(remedy => remedy.removes(barrier.fault, barrier.spot, @site, @limits))
  })

  (named.size, unremedied)
}

fn at_spot(spot: Spot, found: [Fault]) -> List<Barrier> {
  found.map(fault => Barrier { spot, fault })
}

fn Case.world(self) -> World {
  World {
    max_rise: @limits.rise.max_between_landings,
    places: List.filled_by(@site.places.size, at => Stop {
      cost: @cost(at_spot(:place(PlaceId(at)), faults.of_place(@site.places[at], @limits))),
      is_landing: faults.is_landing(@site.places[at], @limits),
      new_landing: @cost(at_spot(:place(PlaceId(at)), [:no_landing(1, 0)])),
    }),
    edges: List.filled_by(@site.links.size, at => {
      (link, spot) = (@site.links[at], Spot.link(LinkId(at)))
      is_one_way = link.kind is :door(door) and door.voting_day == :one_way
      Edge {
        from: Int(link.from),
        to: Int(link.to),
        rise: faults.counted_rise(link, @limits),
        cost: @cost(at_spot(spot, faults.of_link(link, @limits))),
        wrong_way: if is_one_way { @cost(at_spot(spot, [:wrong_way])) } else { free },
      }
    }),
    arrivals: @site.arrivals.map(id => Int(id)),
    check_ins: @site.check_ins.map(id => Int(id)),
    booths: @site.booths.map(id => Int(id)),
  }
}

// The rise from the last landing before a stop to the next one after it, or to the route's ends.
fn rise_around(stop: Int, route: Route, model: World) -> Int {
  var first = stop, last = stop
  while first > 0 and not model.places[Int(route.places[first])].is_landing { first -= 1 }
  while last < route.links.size and not model.places[Int(route.places[last])].is_landing {
    last += 1
  }

  route.links[first..last].sum(id => model.edges[Int(id)].rise)
}

// Walks the route, and lists what a voter meets, given the places that are said to need a landing.
fn Case.walk(self, route: Route, new_landings: [Spot]) -> List<Barrier> {
  model = @world()
  var met = List<Barrier>()
  for at, id in route.places {
    met += at_spot(:place(id), faults.of_place(@site.places[id], @limits))
    if new_landings.has(:place(id)) {
      var most = 0
      for stop in 1..route.links.size {
        if route.places[stop] == id { most = max(most, rise_around(stop, route, model)) }
      }

      expect most > model.max_rise
      met += at_spot(:place(id), [:no_landing(most, model.max_rise)])
    }

    link = route.links.get(at) else break
    edge = model.edges[Int(link)]
    ends = (Int(id), Int(route.places[at + 1]))
    expect ends == (edge.from, edge.to) or ends == (edge.to, edge.from)
    met += at_spot(:link(link), faults.of_link(@site.links[link], @limits))
    if ends.0 == edge.to and edge.wrong_way != free { met += at_spot(:link(link), [:wrong_way]) }
  }

  Set.of(met).keys()
}

// Whether this very route has enough landings, with the new ones.
fn has_enough_landings(route: Route, new_landings: [Spot], model: World) -> Bool {
  var risen = 0
  for at, link in route.links {
    here = route.places[at]
    if model.places[Int(here)].is_landing or new_landings.has(:place(here)) { risen = 0 }
    risen += min(model.edges[Int(link)].rise, model.max_rise)
    if risen > model.max_rise { return false }
  }

  true
}

fn landings_named(blocked: Blocked) -> List<Spot> {
  blocked.barriers.filter(it => it.fault is :no_landing(_, _)).map(it => it.spot)
}

fn expect_just_enough_landings(blocked: Blocked, model: World) {
  new_landings = landings_named(blocked)
  expect has_enough_landings(blocked.route, new_landings, model)
  for landing in new_landings {
    others = new_landings.filter(it => it != landing)
    expect not has_enough_landings(blocked.route, others, model)
  }
}

fn expect_no_side_trip(route: Route) {
  ends = [0, route.check_in_at, route.vote_at, route.links.size]
  for part in 0..3 {
    places = route.places[ends[part]..=ends[part + 1]]
    expect Set.of(places).size == places.size
  }
}

fn has_no_first_try(effort: Effort) -> Bool { effort is :limited(Budget { first_try: 0, .. }) }

fn expect_verdict_matches_model(case: Case, effort: Effort) {
  model = case.world()
  best = model.least_cost()
  outcome = case.verdict(effort)
  if outcome is :passes(route) | :blocked(Blocked { route, .. }) { expect_no_side_trip(route) }
  match outcome {
    :passes(route) => {
      fewest = model.fewest_links([]) else panic("the model has a usable route too")
      expect route.links.size == fewest or (has_no_first_try(effort) and route.links.size > fewest)
    }
    :unconnected(leg) => {
      expect best is none
      can_check_in = World { ..model, booths: model.check_ins }.least_cost() is not none
      expect leg == if can_check_in { :to_booth } else { :to_check_in }
    }
    :blocked(blocked) => {
      expect best is some((fewest, _)) and 1 <= blocked.lower_bound <= fewest
      if effort is :exhaustive { expect not blocked.is_cut_short }
      if not blocked.is_cut_short {
        expect case.cost(blocked.barriers) == best and blocked.lower_bound == blocked.barriers.size
      }

      expect blocked.barriers == case.walk(blocked.route, landings_named(blocked))
      expect model.can_vote(blocked.barriers.map(repair_for))
      expect_just_enough_landings(blocked, model)
    }
  }
}

test "the route, its barriers and the ties between routes match the model's" {
  set_time_limit(120s)
  for seed in 0..3000 {
    expect_verdict_matches_model(drawn.case(seed, most_places: 8), :exhaustive)
  }
}

test "verdicts match the model's on sites of up to 14 places" {
  set_time_limit(120s)
  for seed in 0..200 {
    expect_verdict_matches_model(drawn.case(seed, most_places: 14), :exhaustive)
  }
}

test "verdicts match the model's on sites that were read with a digital level" {
  set_time_limit(120s)
  for seed in 0..1000 {
    expect_verdict_matches_model(
      drawn.with_levels(drawn.case(seed, most_places: 8), seed),
      :exhaustive,
    )
  }
}

test "a search that runs out of effort names true barriers, and claims no more than it knows" {
  set_time_limit(120s)
  for seed in 0..3000 {
    expect_verdict_matches_model(
      drawn.case(seed, most_places: 8),
      :limited(Budget { choosing: seed % 8 * 2000 }),
    )
  }
}

test "no side trip helps a site, or hides its best route, however little effort there is" {
  set_time_limit(120s)
  var helped_to_pass = 0, helped_otherwise = 0
  for seed in 0..1500 {
    case = drawn.hillside(seed, most_places: 7)
    expect_verdict_matches_model(case, :exhaustive)
    expect_verdict_matches_model(case, :limited(Budget { choosing: seed % 8 * 8000 }))

    model = case.world()
    with_side_trips = World { ..model, allows_side_trips: true }.least_cost()
    if with_side_trips == model.least_cost() { continue }
    if with_side_trips == free { helped_to_pass += 1 } else { helped_otherwise += 1 }
  }

  expect (min(helped_to_pass, 50), min(helped_otherwise, 50)) == (50, 50)
}

test "the second try has the same verdict, and claims no more than it knows" {
  set_time_limit(120s)
  for seed in 0..1500 {
    choosing = [0, 4000, 1_000_000][seed % 3]
    effort = Effort.limited(Budget { choosing, first_try: 0 })
    expect_verdict_matches_model(drawn.case(seed, most_places: 8), effort)
    expect_verdict_matches_model(drawn.hillside(seed, most_places: 7), effort)
  }
}

test "wherever the effort runs out, a site gets the right verdict or none" {
  set_time_limit(120s)
  var unsettled = 0
  for seed in 0..3000 {
    case = if seed % 2 == 0 { drawn.hillside(seed, most_places: 7) } else { drawn.plaza(seed) }
    (first_try, second_try) = (seed % 11 * 4000, seed % 7 * 9000)
    effort = Effort.limited(Budget { first_try, second_try, better_route: second_try })
    outcome = case.verdict(effort) catch Unsettled(_) {
      unsettled += 1
      continue
    }

    in_full = case.verdict()
    expect (outcome is :passes(_)) == (in_full is :passes(_))
    if (outcome, in_full) is (:blocked(found), :blocked(best)) {
      expect 1 <= found.lower_bound <= best.barriers.size
      expect found.is_cut_short or case.cost(found.barriers) == case.cost(best.barriers)
    }
  }

  expect 300 <= unsettled <= 2000
}

test "the second try finds a way through a plaza just when there is one, or else the best route" {
  set_time_limit(120s)
  var passes = 0
  for seed in 0..1000 {
    case = drawn.plaza(seed)
    outcome = case.verdict(:limited(Budget { first_try: 0 }))
    expect (outcome is :passes(_)) == case.world().can_vote([])
    if outcome is :passes(_) { passes += 1 }
    if (outcome, case.verdict()) is (:blocked(found), :blocked(best)) {
      expect not found.is_cut_short and case.cost(found.barriers) == case.cost(best.barriers)
    }
  }

  expect 100 <= passes <= 900
}

test "the drawn cases include each kind of verdict, and each kind of tie" {
  var kinds = Map<Text, Int>()
  for seed in 0..1000 {
    case = drawn.case(seed, most_places: 8)
    if case.limits.rise.exempt_up_to is none { kinds.increment("nothing is exempt") }
    match case.verdict() {
      :passes(route) => if route.links != route.links.reversed() { kinds.increment("a loop") }
      :unconnected(_) => kinds.increment("unconnected")
      :blocked(blocked) => {
        landings = blocked.barriers.count(it => it.fault is :no_landing(_, _))
        if landings >= 2 { kinds.increment("several landings") }
        :blocked(unaided) = verdict.of(case.site, case.limits) else panic("remedies never pass")
        if case.cost(unaided.barriers) != case.cost(blocked.barriers) { kinds.increment("a tie") }
      }
    }
  }

  expect kinds.size == 5 and kinds.all((_, count) => count >= 10)
}

// The least that staff could do about the rooms' barriers.
fn Case.with_rooms_just_at_limits(self) -> Case {
  var mended = copy self
  least = @limits.room
  for edit place in mended.site.places {
    if edit place.kind is :room(floor) {
      floor.width = max(floor.width else 0, least.min_width)
      floor.length = max(floor.length else 0, least.min_length)
      if not (floor.slope is some(slope) and slope.is_within(least.max_slope)) {
        floor.slope = least.max_slope
      }
    }
  }

  mended
}

test "the landings that are named are just those still needed once the rooms meet their limits" {
  set_time_limit(120s)
  for seed in 0..3000 {
    case = drawn.case(seed, most_places: 8)
    :blocked(blocked) = case.verdict() else continue
    expect_just_enough_landings(blocked, case.with_rooms_just_at_limits().world())
  }
}

fn Case.best_cost(self) -> Cost? {
  match @verdict() {
    :passes(_) => free
    :blocked(blocked) => @cost(blocked.barriers)
    :unconnected(_) => none
  }
}

// The model is too slow for a site with hundreds of barriers, but these can't be of any use.
test "a hundred dead ends don't change the best route's cost" (seed: Int) {
  case = drawn.case(seed, most_places: 8)
  var padded = copy case
  padded.site.links = []
  for at in 0..100 {
    end = PlaceId(padded.site.places.size)
    blank = Floor { width: none, length: none, slope: none }
    padded.site.places.push(Place { name: "end{at}", kind: :room(blank) })
    kind = LinkKind.steps(Steps { width: none, rise: none })
    from = PlaceId(at % case.site.places.size)
    padded.site.links.push(Link { name: "to end{at}", from, to: end, kind })
    if at % 8 == 0 and case.site.links.get(at / 8) is some(link) { padded.site.links.push(link) }
  }

  expect padded.best_cost() == case.world().least_cost()
}

test "an arrival in a maze that lacks a check-in or a booth doesn't change the best route's cost" {
  (case, has_check_in) = (drawn.case(each(0..200), most_places: 8), each(true, false))
  var padded = copy case
  first = case.site.places.size
  for at in first..first + 12 {
    blank = Floor { width: none, length: none, slope: none }
    padded.site.places.push(Place { name: "maze{at}", kind: :room(blank) })
    for other in first..at {
      kind = LinkKind.steps(Steps { width: none, rise: none })
      link = Link { name: "maze{other}-{at}", from: PlaceId(other), to: PlaceId(at), kind }
      padded.site.links.push(link)
    }
  }

  padded.site.places[first].kind = :junction
  padded.site.arrivals.push(PlaceId(first))
  edit goals = if has_check_in { padded.site.check_ins } else { padded.site.booths }
  goals.push(PlaceId(first + 1))
  expect padded.best_cost() == case.world().least_cost()
}
