// Compares plans with the slow model in workshop.tests, under random limits and remedies.
import ./drawn { Case }
import ./plan { Item }
import ./route { Route }
import ./site { Spot }
import ./workshop

fn used_at(spot: Spot, items: [Item], case: Case) -> List<Remedy> {
  case.remedies.filter(remedy => items.has(Item { spot, remedy: remedy.name }))
}

// Whether a voter gets along this very route, as the model sees each spot with these items.
fn can_follow(route: Route, items: [Item], case: Case) -> Bool {
  var risen = 0
  for at, id in route.places {
    here = workshop.state_of(:place(id), used_at(:place(id), items, case), case)
    if not here.is_open { return false }
    link = route.links.get(at) else break
    way = workshop.state_of(:link(link), used_at(:link(link), items, case), case)
    if not way.is_open or (way.is_one_way and case.site.links[link].from != id) { return false }
    risen = way.rise + if here.is_landing { 0 } else { risen }
    if risen > case.limits.rise.max_between_landings { return false }
  }

  route.is_unbroken(case.site)
}

// The plan works, needs each of its items, and lists them as the voter meets them.
fn expect_sound(plan: Plan, case: Case) {
  items = plan.items.keys()
  expect can_follow(plan.route, items, case)
  for item in items {
    expect not can_follow(plan.route, items.filter(it => it != item), case)
  }

  var met = List<Spot>()
  for at, id in plan.route.places {
    met.push_unique(:place(id))
    if plan.route.links.get(at) is some(link) { met.push_unique(:link(link)) }
  }

  expect items
    == met.flat_map(spot => used_at(spot, items, case).map(it => Item { spot, remedy: it.name }))
}

fn expect_model_agrees(case: Case) {
  found = best_plan(case.site, case.limits, case.remedies)
  expect (found is none) == (workshop.best_score(case) is none)
  if found is some(plan) { expect_sound(plan, case) }
}

test "a site has a plan just when the model finds one, and the plan needs all of its items" {
  set_time_limit(120s)
  for seed in 0..3000 { expect_model_agrees(drawn.run_down(seed, most_places: 7)) }
}

test "so does one with missing measurements, few remedies or landings off to the side" {
  set_time_limit(120s)
  for seed in 0..1000 {
    expect_model_agrees(drawn.case(seed, most_places: 8))
    expect_model_agrees(drawn.hillside(seed, most_places: 7))
  }
}
