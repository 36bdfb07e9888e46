// Words a verdict for the people who will act on it.
import ./faults { Fault, Measure }
import ./route { Route }
import ./search { Leg }
import ./site { Site, Spot }
import ./verdict { Blocked, Verdict }

// `source` is where the survey came from, since two sites may share a name.
pub fn text(site: Site, source: Str, verdict: Verdict) -> Text {
  title = "{site.name} ({source})"
  match verdict {
    :passes(route) => "PASS {title}\n  Route:\n{route_text(site, route)}"
    :blocked(blocked) => "FAIL {title}\n{blocked_text(site, blocked)}"
    :unconnected(leg) => "FAIL {title}\n  The survey has no way {leg_text(leg)}.\n"
  }
}

table leg_text(leg: Leg) -> Str {
  :to_check_in => "from an arrival to check-in"
  :to_booth    => "from check-in to a booth"
  :back        => "back from the booth"
}

fn blocked_text(site: Site, blocked: Blocked) -> Text {
  var text = "  Route with the fewest barriers:\n{route_text(site, blocked.route)}"
  text.add("  {blocked.barriers.size.with_noun("barrier", "barriers")}:\n")
  for index, barrier in blocked.barriers {
    text.add("    {index + 1}. {spot_text(site, barrier.spot)}: {fault_text(barrier.fault)}\n")
  }

  text
}

fn route_text(site: Site, route: Route) -> Text {
  var text = "    Arrive at {spot_text(site, :place(route.places[0]))}\n"
  for index, link in route.links {
    at = index + 1
    text.add(
      "      {spot_text(site, :link(link))} to {spot_text(site, :place(route.places[at]))}\n"
    )
    if at == route.check_in_at { text.add("    Check in\n") }
    if at == route.vote_at { text.add("    Vote\n") }
  }

  text + "    Leave\n"
}

fn spot_text(site: Site, spot: Spot) -> Text {
  "{site.feature_at(spot).name} \"{site.name_at(spot)}\""
}

fn fault_text(fault: Fault) -> Text {
  match fault {
    :unmeasured(measure) => "{measure_text(measure)} wasn't measured"
    :too_small(measure, actual, limit) =>
      "{measure_text(measure)} is {actual} mm, under the minimum of {limit} mm"
    :too_high(measure, actual, limit) =>
      "{measure_text(measure)} is {actual} mm, over the maximum of {limit} mm"
    :too_steep(measure, actual, limit) =>
      "{measure_text(measure)} is {actual}, steeper than the maximum of {limit}"
    :steps => "a wheelchair can't use steps"
    :locked => "locked on voting day"
    :lock_unknown => "the survey doesn't say whether it's unlocked on voting day"
    :wrong_way => "opens only from the other side"
    :no_landing(rise, limit) =>
      "needs a landing, as the rise between landings is {rise} mm, over the maximum of {limit} mm"
  }
}

fn measure_text(measure: Measure) -> Text { measure.name.replace("_", " ") }
