import server/scenarios { run_command, write_file }
import ./effort { Budget, Effort }
import ./testing/samples {
  county_limits, county_remedies, good_door, good_floor, ramp, report_on, site_with, survey_with,
}
import ./testing/tool { with_tool }

test "each kind of barrier says what's wrong, and by how much" {
  site = site_with("""
    junction bend
    junction top
    room lobby {good_floor}
    ramp low lot bend width=915 rise=420 run=5039 cross_slope=1:40
    {ramp("high bend top", 400)}
    door outer top lobby width=900 threshold=25 voting_day=locked
    room foyer {good_floor}
    door middle lobby foyer width=900 threshold=0
    door inner foyer hall width=900 threshold=0 voting_day=one_way
    """)
  expect report_on(site).cut_text("    Leave\n").1 == """
      7 barriers:
        1. ramp "low": slope is 420:5039, steeper than the maximum of 1:12
        2. ramp "low": cross slope is 1:40, steeper than the maximum of 1:48
        3. junction "bend": needs a landing, as the rise between landings is 820 mm, over the maximum of 760 mm
        4. door "outer": threshold is 25 mm, over the maximum of 13 mm
        5. door "outer": locked on voting day
        6. door "middle": the survey doesn't say whether it's unlocked on voting day
        7. door "inner": opens only from the other side

    """
}

test "a slope and its limit are each shown in the form that they were written in" {
  limits = limits.parse(samples.limits_text.replace("max_slope=1:12", "max_slope=8.30%"))
  site = site_with("ramp low lot hall width=915 rise=100 run=1200 cross_slope=3.50%")
  expect report_on(site, limits: limits).cut_text("    Leave\n").1 == """
      2 barriers:
        1. ramp "low": slope is 100:1200, steeper than the maximum of 8.3%
        2. ramp "low": cross slope is 3.5%, steeper than the maximum of 1:48

    """
}

test "each barrier gets its remedies, or says why it has none" {
  site = site_with("""
    landing porch {good_floor}
    landing stoop {good_floor}
    steps curb lot porch width=1500 rise=150
    steps front porch stoop width=1500
    door main stoop hall width=700 voting_day=locked
    """)
  expect report_on(site, county_remedies()).cut_text("    Leave\n").1 == """
      5 barriers:
        1. steps "curb": a wheelchair can't use steps
           Remedy: 6 ft portable ramp
           Remedy: 12 ft portable ramp
        2. steps "front": a wheelchair can't use steps
           Measure their width and rise, to see whether a portable ramp would do.
        3. door "main": width is 700 mm, under the minimum of 815 mm
           No listed remedy applies.
        4. door "main": threshold wasn't measured
           Survey this, and check again.
        5. door "main": locked on voting day
           Remedy: Unlock it, and post a worker there

    """
}

test "staff are sent to measure steps only if a listed ramp might then fit" {
  ramps = "ramp short width=915 run=1820\nramp long width=915 run=3640\nunlock key"
  (known, listed, is_worth_it) = each(
    ("rise=900", ramps, false),
    ("rise=303", ramps, true),
    ("rise=304", ramps, false),
    ("width=914", ramps, false),
    ("width=915", ramps, true),
    ("", ramps, true),
    ("", "ramp narrow width=760 run=3640\nunlock key", false),
    ("", "unlock key", false),
    // One ramp is long enough and the other is wide enough, but neither would do.
    ("rise=200", "ramp narrow width=760 run=3640\nramp short width=915 run=1820", false),
  )
  expected = if is_worth_it {
    "Measure their width and rise, to see whether a portable ramp would do."
  } else {
    "No listed remedy applies."
  }

  report = report_on(site_with("steps front lot hall {known}"), remedies.parse(listed))
  expect report.ends_with("a wheelchair can't use steps\n       {expected}\n")
}

test "a steep slope that's partly measured is told to be measured, if a listed ramp might fit"
    with scenarios {
  (link, is_worth_it) = each(
    ("path apron lot hall slope=20% run=500", true),
    ("ramp apron lot hall width=915 slope=20%", true),
    ("path apron lot hall slope=20% run=2000", false),
    ("path apron lot hall width=914 slope=20%", false),
    ("path apron lot hall rise=100 run=500", true),
    ("path apron lot hall slope=10% run=3030", true),
    ("path apron lot hall slope=10% run=3031", false),
    ("path apron lot hall slope=6% run=3641", false),
    // However short it is, its run is at least 1 mm, and the longest ramp climbs 303 mm.
    ("path apron lot hall slope=303:1", true),
    ("path apron lot hall slope=304:1", false),
  )
  expected = if is_worth_it {
    "Measure its width and run, to see whether a portable ramp would do."
  } else {
    "No listed remedy applies."
  }

  with_tool(() => {
    write_file("s", survey_with("{link} cross_slope=5%"))
    lines = run_command("--limits limits --remedies remedies --plan s").stdout.lines()
    [.., slope, for_slope, cross_slope, for_cross_slope, plan, _, _, _] =
      lines.map(it => it.trim()) else panic("the report ends with those")
    expect slope.contains(": slope is ") and for_slope == expected
    expect cross_slope.contains(": cross slope is ")
      and for_cross_slope == "No listed remedy applies."
    expect plan.starts_with("No plan")
  })
}

test "a room that's too small to be a landing gets the remedy that makes it one" {
  var limits = county_limits()
  limits.room.min_length = 1220
  site = site_with("""
    room lobby width=1600 length=1400 slope=0:1
    {ramp("low lot lobby", 500)}
    {ramp("high lobby hall", 500)}
    """)
  expect report_on(site, county_remedies(), limits).cut_text("    Leave\n").1 == """
      1 barrier:
        1. room "lobby": needs a landing, as the rise between landings is 1000 mm, over the maximum of 760 mm
           Remedy: Move the tables and chairs

    """
}

const hurried = Effort.limited(Budget { choosing: 0 })

test "a route that may not have the fewest barriers says so" {
  site = site_with("""
    junction porch
    door a lot porch {good_door} voting_day=one_way
    door b porch hall width=1 threshold=0 voting_day=one_way
    door main lot hall width=1 threshold=99 voting_day=unlocked
    """)
  expect report_on(site, effort: hurried).starts_with("""
    FAIL Sample (file)
      There were too many routes to try them all, which --exhaustive does.
      Every route has at least 2 barriers. The best one found:
    """)
  expect report_on(site).contains("Route with the fewest barriers:")
}

test "a route that has the fewest barriers says so if it may have lost a tie on remedies" {
  site = site_with("""
    junction bend
    {ramp("low lot bend", 500)}
    door gate lot bend width=800 threshold=0 voting_day=unlocked
    {ramp("high bend hall", 500)}
    """)
  report = report_on(site, county_remedies(), effort: hurried)
  expect report.contains("1 barrier:") and report.contains("No listed remedy applies.")
  expect report.contains("too many routes to try them all")
  expect report_on(site, county_remedies()).contains("Remedy: Offset hinges")
}

test "a survey with a gap says where the route breaks" {
  expect report_on(site_with(""))
    == "FAIL Sample (file)\n  The survey has no way from an arrival to check-in.\n"
}
