// Finds the plan for a site that fails. As with a verdict, the search proposes, and proved checks
// have the last word.
import ./effort { Effort }
import ./limits { Limits }
import ./menu { Menu }
import ./network { Cost, Toll }
import ./plan { Plan }
import ./remedies { Remedy }
import ./rules
import ./search { NoRoute }
import ./site { Site }

pub type Outlook = opens(Planned) | no_plan

// If the search was cut short, a better plan may exist.
pub data Planned { plan: Plan, is_cut_short: Bool }

pub fn best_plan(site: Site, limits: Limits, remedies: [Remedy], effort: Effort) -> Outlook {
  claim if succeeds and result is :opens(planned) {
    rules.opens(planned.plan, site, limits, remedies)
  }

  claim if succeeds and result is :opens(planned) {
    every id in planned.plan.route.places { rules.is_fully_measured(site.places[id]) }
      and every id in planned.plan.route.links { rules.is_fully_surveyed(site.links[id]) }
  }

  claim if succeeds and result is :no_plan {
    every plan: Plan { not rules.opens(plan, site, limits, remedies) }
  }

  var menu = Menu(site, limits, remedies)
  network = menu.network()

  // Whether there's a plan doesn't depend on what it costs, and is never guessed at.
  route = search.any_route(site, network.without_costs(), effort) catch NoRoute(e) {
    if not e.reach.rules_out_a_route(site, limits, remedies) {
      panic("the search tries every plan")
    }

    return :no_plan
  }

  var plan = menu.plan_for(route, _ => true), is_cut_short = true
  if search.fewest_items(site, network, effort) is some(cheapest) {
    found = menu.plan_for(cheapest.route, obstacle => cheapest.met.has(obstacle.id))
    if cost_of(found, remedies) <= cost_of(plan, remedies) { plan = found }
    is_cut_short = cheapest.lower_bound < cost_of(plan, remedies)
  }

  if not plan.opens(site, limits, remedies) { panic("a plan's route is usable") }
  :opens(Planned { plan, is_cut_short })
}

fn cost_of(plan: Plan, remedies: [Remedy]) -> Cost {
  positions = plan.items.map(item => {
    1 + (remedies.find_where(remedy => remedy.name == item.remedy) else panic("it's listed"))
  })

  toll = Toll { count: plan.items.size, penalty: positions.sum() }
  Cost { toll, links: plan.route.links.size }
}
