import ./effort { Budget, Effort }
import ./testing/samples { county_remedies, good_door, good_floor, ramp, report_on, site_with }

test "each kind of barrier says what's wrong, and by how much" {
  site = site_with("""
    junction bend
    junction top
    room lobby {good_floor}
    ramp low lot bend width=915 rise=420 run=5039 cross_slope=1:40
    {ramp("high bend top", 400)}
    door outer top lobby width=900 threshold=25 voting_day=locked
    room foyer {good_floor}
    door middle lobby foyer width=900 threshold=0
    door inner foyer hall width=900 threshold=0 voting_day=one_way
    """)
  expect report_on(site).cut_text("    Leave\n").1 == """
      7 barriers:
        1. ramp "low": slope is 420:5039, steeper than the maximum of 1:12
        2. ramp "low": cross slope is 1:40, steeper than the maximum of 1:48
        3. junction "bend": needs a landing, as the rise between landings is 820 mm, over the maximum of 760 mm
        4. door "outer": threshold is 25 mm, over the maximum of 13 mm
        5. door "outer": locked on voting day
        6. door "middle": the survey doesn't say whether it's unlocked on voting day
        7. door "inner": opens only from the other side

    """
}

test "a slope and its limit are each shown in the form that they were written in" {
  limits = limits.parse(samples.limits_text.replace("max_slope=1:12", "max_slope=8.30%"))
  site = site_with("ramp low lot hall width=915 rise=100 run=1200 cross_slope=3.50%")
  expect report_on(site, limits: limits).cut_text("    Leave\n").1 == """
      2 barriers:
        1. ramp "low": slope is 100:1200, steeper than the maximum of 8.3%
        2. ramp "low": cross slope is 3.5%, steeper than the maximum of 1:48

    """
}

const hurried = Effort.limited(Budget { choosing: 0 })

test "a route that may not have the fewest barriers says so" {
  site = site_with("""
    junction porch
    door a lot porch {good_door} voting_day=one_way
    door b porch hall width=1 threshold=0 voting_day=one_way
    door main lot hall width=1 threshold=99 voting_day=unlocked
    """)
  expect report_on(site, effort: hurried).starts_with("""
    FAIL Sample (file)
      There were too many routes to try them all, which --exhaustive does.
      Every route has at least 2 barriers. The best one found:
    """)
  expect report_on(site).contains("Route with the fewest barriers:")
}

test "a route that has the fewest barriers says so if it may have lost a tie on remedies" {
  site = site_with("""
    junction bend
    {ramp("low lot bend", 500)}
    door gate lot bend width=800 threshold=0 voting_day=unlocked
    {ramp("high bend hall", 500)}
    """)
  report = report_on(site, county_remedies(), effort: hurried)
  expect report.contains("1 barrier:") and report.contains("No listed remedy applies.")
  expect report.contains("too many routes to try them all")
  expect report_on(site, county_remedies()).contains("Remedy: Offset hinges")
}

test "a survey with a gap says where the route breaks" {
  expect report_on(site_with(""))
    == "FAIL Sample (file)\n  The survey has no way from an arrival to check-in.\n"
}
