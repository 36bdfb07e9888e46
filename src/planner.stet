// Finds the plan for a site that fails. As with a verdict, the search proposes, and proved checks
// have the last word.
import ./limits { Limits }
import ./menu { Menu }
import ./plan { Plan }
import ./remedies { Remedy }
import ./rules
import ./search
import ./site { Site }

pub fn best_plan(site: Site, limits: Limits, remedies: [Remedy]) -> Plan? {
  claim if result is some(plan) { rules.opens(plan, site, limits, remedies) }
  claim if result is none {
    every plan: Plan { not rules.opens(plan, site, limits, remedies) }
  }

  var menu = Menu(site, limits, remedies)
  network = menu.network()

  // Whether there's a plan doesn't depend on what it costs, and is always found out in full.
  route = search.any_route(site, network.without_costs()) catch e {
    if not e.reach.rules_out_a_route(site, limits, remedies) {
      panic("the search tries every plan")
    }

    return none
  }

  plan = menu.plan_for(route, _ => true)
  if not plan.opens(site, limits, remedies) { panic("a plan's route is usable") }
  plan
}
