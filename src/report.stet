// Words a verdict for the people who will act on it.
import ./advice { Advice }
import ./faults { Fault, Measure }
import ./limits { Limits }
import ./planner { Outlook }
import ./remedies { Remedy }
import ./route { Leg, Route }
import ./site { Site, Spot }
import ./supplies
import ./verdict { Blocked, Verdict }

// `source` is where the survey came from, since two sites may share a name. A site has an
// `outlook` if it failed, and plans were asked for.
pub fn text(
  site: Site,
  source: Str,
  verdict: Verdict,
  limits: Limits,
  remedies: [Remedy],
  outlook: Outlook? = none,
) -> Text {
  claim result.starts_with(if verdict is :passes(_) { "PASS " } else { "FAIL " })

  title = "{site.name} ({source})"
  plan = if outlook is some(known) { plan_text(site, known) } else { "" }
  match verdict {
    :passes(route) => "PASS {title}\n  Route:\n{route_text(site, route)}"
    :blocked(blocked) => "FAIL {title}\n{blocked_text(site, blocked, limits, remedies)}{plan}"
    :unconnected(leg) => "FAIL {title}\n  The survey has no way {leg_text(leg)}.\n{plan}"
  }
}

table leg_text(leg: Leg) -> Str {
  :to_check_in => "from an arrival to check-in"
  :to_booth    => "from check-in to a booth"
  :back        => "back from the booth"
}

fn blocked_text(site: Site, blocked: Blocked, limits: Limits, remedies: [Remedy]) -> Text {
  var text = "{route_heading(blocked)}\n{route_text(site, blocked.route)}"
  text.add("  {blocked.barriers.size.with_noun("barrier", "barriers")}:\n")
  for index, barrier in blocked.barriers {
    text.add("    {index + 1}. {spot_text(site, barrier.spot)}: {fault_text(barrier.fault)}\n")
    if remedies.is_empty() { continue }
    given = advice.for_barrier(barrier, site, limits, remedies)
    for line in advice_lines(given) { text.add("       {line}\n") }
  }

  text
}

fn route_heading(blocked: Blocked) -> Text {
  if not blocked.is_cut_short { return "  Route with the fewest barriers:" }
  "  There were too many routes to try them all, which --exhaustive does.\n"
    + "  Every route has at least {blocked.lower_bound.with_noun("barrier", "barriers")}. The best one found:"
}

const measure_steps = "Measure their width and rise, to see whether a portable ramp would do."
const measure_slope = "Measure its width and run, to see whether a portable ramp would do."

fn advice_lines(given: Advice) -> List<Text> {
  claim result.has(measure_steps) == (given is :measure_steps)
  claim result.has(measure_slope) == (given is :measure_slope)

  match given {
    :survey_it => ["Survey this, and check again."]
    :use_one_of(names) => names.map(name => "Remedy: {name}")
    :measure_steps => [measure_steps]
    :measure_slope => [measure_slope]
    :no_remedy => ["No listed remedy applies."]
  }
}

fn plan_text(site: Site, outlook: Outlook) -> Text {
  :opens(planned) = outlook else return "  No plan: the listed remedies can't open this site.\n"
  doubt = if planned.is_cut_short { " (a better one may exist)" } else { "" }
  var text = "  Plan, {planned.plan.items.size.with_noun("item", "items")}{doubt}:\n"
  for index, item in planned.plan.items.keys() {
    text.add("    {index + 1}. {spot_text(site, item.spot)}: {item.remedy}\n")
  }

  text + "  Route with the plan:\n{route_text(site, planned.plan.route)}"
}

// What the plans for all the failing sites come to.
pub fn summary(outlooks: [Outlook], remedies: [Remedy]) -> Text {
  opened = outlooks.count(outlook => outlook is :opens(_))
  var text = "With remedies, {opened} can be opened and {outlooks.size - opened} can't"
  needed = supplies.total(outlooks, remedies).filter(supply => supply.count > 0)
  if not needed.is_empty() { text.add("\nTo bring:") }
  for supply in needed {
    text.add("\n  {supply.count} x {supply.name}")
    if supply.short > 0 { text.add(" ({supply.short} short)") }
  }

  text
}

fn route_text(site: Site, route: Route) -> Text {
  var text = "    Arrive at {spot_text(site, :place(route.places[0]))}\n"
  for index, link in route.links {
    at = index + 1
    text.add(
      "      {spot_text(site, :link(link))} to {spot_text(site, :place(route.places[at]))}\n"
    )
    if at == route.check_in_at { text.add("    Check in\n") }
    if at == route.vote_at { text.add("    Vote\n") }
  }

  text + "    Leave\n"
}

fn spot_text(site: Site, spot: Spot) -> Text {
  "{site.feature_at(spot).name} \"{site.name_at(spot)}\""
}

fn fault_text(fault: Fault) -> Text {
  match fault {
    :unmeasured(measure) => "{measure_text(measure)} wasn't measured"
    :too_small(measure, actual, limit) =>
      "{measure_text(measure)} is {actual} mm, under the minimum of {limit} mm"
    :too_high(measure, actual, limit) =>
      "{measure_text(measure)} is {actual} mm, over the maximum of {limit} mm"
    :too_steep(measure, actual, limit) =>
      "{measure_text(measure)} is {actual}, steeper than the maximum of {limit}"
    :steps => "a wheelchair can't use steps"
    :locked => "locked on voting day"
    :lock_unknown => "the survey doesn't say whether it's unlocked on voting day"
    :wrong_way => "opens only from the other side"
    :no_landing(rise, limit) =>
      "needs a landing, as the rise between landings is {rise} mm, over the maximum of {limit} mm"
  }
}

fn measure_text(measure: Measure) -> Text { measure.name.replace("_", " ") }
