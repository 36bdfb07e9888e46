// Compares plans with the slow model in testing/plan_model.tests, under random limits and remedies.
import ./effort { Budget, Effort, Unsettled, usual_effort }
import ./plan { Item }
import ./route { Route }
import ./site { Spot }
import ./testing/drawn { Case }
import ./testing/plan_model { Score }
import ./testing/samples {
  county_limits, county_remedies, door, garden, landing, level, ramp, site_with, steps,
}

fn used_at(spot: Spot, items: [Item], case: Case) -> List<Remedy> {
  case.remedies.filter(remedy => items.has(Item { spot, remedy: remedy.name }))
}

// Whether a voter gets along this very route, as the model sees each spot with these items.
fn can_follow(route: Route, items: [Item], case: Case) -> Bool {
  var risen = 0
  for at, id in route.places {
    here = plan_model.state_of(:place(id), used_at(:place(id), items, case), case)
    if not here.is_open { return false }
    link = route.links.get(at) else break
    way = plan_model.state_of(:link(link), used_at(:link(link), items, case), case)
    if not way.is_open or (way.is_one_way and case.site.links[link].from != id) { return false }
    risen = way.rise + if here.is_landing { 0 } else { risen }
    if risen > case.limits.rise.max_between_landings { return false }
  }

  route.is_unbroken(case.site)
}

// The plan works, needs each of its items, and lists them as the voter meets them.
fn expect_sound(plan: Plan, case: Case) {
  items = plan.items.keys()
  expect can_follow(plan.route, items, case)
  for item in items {
    expect not can_follow(plan.route, items.filter(it => it != item), case)
  }

  var met = List<Spot>()
  for at, id in plan.route.places {
    met.push_unique(:place(id))
    if plan.route.links.get(at) is some(link) { met.push_unique(:link(link)) }
  }

  expect items
    == met.flat_map(spot => used_at(spot, items, case).map(it => Item { spot, remedy: it.name }))
}

fn score_of(plan: Plan, case: Case) -> Score {
  var positions = 0
  for at, remedy in case.remedies {
    positions += (at + 1) * plan.items.count(item => item.remedy == remedy.name)
  }

  (plan.items.size, positions, plan.route.links.size)
}

// Tries the case in full, and with very little effort. Returns the kinds of answer that it got.
fn expect_plan_matches_model(case: Case, seed: Int) -> List<Text> {
  best = plan_model.best_score(case)
  var kinds = List<Text>()
  for effort in [Effort.exhaustive, :limited(Budget { choosing: seed % 8 * 2000 })] {
    found = best_plan(case.site, case.limits, case.remedies, effort)
    expect (found is :no_plan) == (best is none)
    :opens(Planned { plan, is_cut_short }) = found else return ["no plan"]
    expect_sound(plan, case)
    if effort is :exhaustive { expect not is_cut_short }
    if not is_cut_short { expect score_of(plan, case) == best }
    if score_of(plan, case) != best { kinds.push("a better one exists") }
    if effort is :exhaustive { kinds += kinds_of(plan, case) }
  }

  kinds
}

// The rarer kinds of item that a plan has.
fn kinds_of(plan: Plan, case: Case) -> List<Text> {
  plan.items.filter_map(item => {
    used = used_at(item.spot, plan.items.keys(), case)
    state = plan_model.state_of(item.spot, used, case)
    if item.spot is :place(_) and used.size == 2 { return "two enlargements at a place" }
    if item.spot is :place(_) and plan_model.state_of(item.spot, [], case).is_open {
      return "a new landing"
    }

    earlier = case.remedies[..case.remedies.find(used[0]) else 0]
    is_longer = used.size == 1
      and earlier.any(it => plan_model.state_of(item.spot, [it], case).rise > state.rise)
    if is_longer { "a longer ramp" } else { none }
  })
}

test "a plan is the model's best, or says that it may not be, and needs all of its items" {
  set_time_limit(120s)
  var kinds = Map<Text, Int>()
  for seed in 0..6000 {
    case = drawn.run_down(seed, most_places: 9)
    for kind in expect_plan_matches_model(case, seed) { kinds.increment(kind) }
  }

  expect kinds.size == 5 and kinds.all((_, count) => count >= 20)
}

test "plans match the model's with missing measurements, few remedies or landings off to the side" {
  set_time_limit(120s)
  for seed in 0..1500 {
    _ = expect_plan_matches_model(drawn.case(seed, most_places: 8), seed)
    hill = drawn.hillside(seed, most_places: 7)
    _ = expect_plan_matches_model(hill, seed)
    _ = expect_plan_matches_model(Case { ..hill, remedies: drawn.run_down(seed, 7).remedies }, seed)
  }
}

test "plans match the model's on sites that were read with a digital level" {
  set_time_limit(120s)
  var ramps_on_slopes = 0
  for seed in 0..1500 {
    case = drawn.with_levels(drawn.run_down(seed, most_places: 9), seed)
    _ = expect_plan_matches_model(case, seed)
    :opens(planned) = best_plan(case.site, case.limits, case.remedies, :exhaustive) else continue
    ramps_on_slopes += planned.plan.items.count(item => {
      item.spot is :link(id)
        and (case.site.links[id].kind is :path(way) | :ramp(way))
        and way.incline is some(:slope(_))
        and case.remedies.any(it => it.name == item.remedy and it.kind is :ramp(_))
    })
  }

  expect ramps_on_slopes >= 20
}

test "wherever the effort runs out, a site gets no plan only if it has none" {
  set_time_limit(120s)
  var kinds = Map<Text, Int>()
  for seed in 0..2000 {
    case = if seed % 2 == 0 { drawn.run_down(seed, most_places: 9) } else { drawn.plaza(seed) }
    second_try = [0, 20_000, 1_000_000_000][seed % 3]
    effort = Effort.limited(Budget { choosing: seed % 5 * 2000, first_try: 0, second_try })
    found = best_plan(case.site, case.limits, case.remedies, effort) catch Unsettled(_) {
      kinds.increment("unsettled")
      continue
    }

    in_full = best_plan(case.site, case.limits, case.remedies, :exhaustive)
    expect (found is :no_plan) == (in_full is :no_plan)
    kinds.increment(if found is :no_plan { "no plan" } else { "a plan" })
    if (found, in_full) is (:opens(planned), :opens(best)) {
      expect_sound(planned.plan, case)
      expect planned.is_cut_short or score_of(planned.plan, case) == score_of(best.plan, case)
    }
  }

  expect kinds.size == 3 and kinds.all((_, count) => count >= 100)
}

fn plan_with(lines: [Text]) -> Planned {
  site = site_with(lines.join("\n"))
  :opens(planned) =
    best_plan(site, county_limits(), county_remedies(), usual_effort) else panic("there's a plan")
  planned
}

test "an item that's needed on the way out is used on the way in too, if that's shorter" {
  planned = plan_with([
    "junction yard",
    ramp("round lot yard", 10),
    door("in yard hall", "one_way"),
    curb("front lot hall"),
  ])
  expect (planned.plan.items.size, planned.plan.route.links.size) == (1, 2)
  expect not planned.is_cut_short
}

fn curb(name_and_ends: Str) -> Text { steps(name_and_ends, 100) }

// Links in a row from the lot to the hall, through the junctions j1, j2 and so on.
fn row(size: Int, link: fn(Str) -> Text) -> List<Text> {
  var lines: List<Text> = [link("first lot j1")]
  for at in 1..size {
    lines += [
      "junction j{at}",
      link("e{at} j{at} {if at + 1 < size { "j{at + 1}" } else { "hall" }}"),
    ]
  }

  lines
}

test "a garden of steps off to the side doesn't put the best plan in doubt" {
  gates: List<Text> = [level("gate j1 g0_0"), level("other {each("j1", "j2")} g0_19")]
  planned = plan_with(row(10, curb) + garden(20, curb) + gates)
  expect (planned.plan.items.size, planned.is_cut_short) == (10, false)
}

test "the choices of a longer ramp that isn't needed don't multiply" {
  planned = plan_with(row(36, ends => door(ends, threshold: 20)))
  expect planned.plan.items.all(item => item.remedy == "Threshold ramp")
  expect (planned.plan.items.size, planned.is_cut_short) == (36, false)
}

test "one of very many plans that tie is known to be the best" {
  gates = garden(12, ends => door(ends, "locked"))
  planned = plan_with(gates + [level("in lot g0_0"), level("out g11_11 hall")])
  expect (planned.plan.items.size, planned.is_cut_short) == (22, false)
}

test "a plaza with a landing behind a gate at each crossing has no plan" {
  var lines = garden(30, level) + [ramp("lower lot g0_0", 700), ramp("upper g29_29 hall", 700)]
  for at in 0..900 {
    gate = door("gate{at} g{at / 30}_{at % 30} bench{at}", "locked")
    lines += [landing("bench{at}"), gate]
  }

  site = site_with(lines.join("\n"))
  expect best_plan(site, county_limits(), county_remedies(), usual_effort) is :no_plan
}
