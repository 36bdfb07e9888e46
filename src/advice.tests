import server/scenarios { run_command, write_file }
import ./testing/samples {
  county_limits, county_remedies, good_floor, ramp, report_on, site_with, survey_with,
}
import ./testing/tool { with_tool }

test "each barrier gets its remedies, or says why it has none" {
  site = site_with("""
    landing porch {good_floor}
    landing stoop {good_floor}
    steps curb lot porch width=1500 rise=150
    steps front porch stoop width=1500
    door main stoop hall width=700 voting_day=locked
    """)
  expect report_on(site, county_remedies()).cut_text("    Leave\n").1 == """
      5 barriers:
        1. steps "curb": a wheelchair can't use steps
           Remedy: 6 ft portable ramp
           Remedy: 12 ft portable ramp
        2. steps "front": a wheelchair can't use steps
           Measure their width and rise, to see whether a portable ramp would do.
        3. door "main": width is 700 mm, under the minimum of 815 mm
           No listed remedy applies.
        4. door "main": threshold wasn't measured
           Survey this, and check again.
        5. door "main": locked on voting day
           Remedy: Unlock it, and post a worker there

    """
}

test "staff are sent to measure steps only if a listed ramp might then fit" {
  ramps = "ramp short width=915 run=1820\nramp long width=915 run=3640\nunlock key"
  (known, listed, is_worth_it) = each(
    ("rise=900", ramps, false),
    ("rise=303", ramps, true),
    ("rise=304", ramps, false),
    ("width=914", ramps, false),
    ("width=915", ramps, true),
    ("", ramps, true),
    ("", "ramp narrow width=760 run=3640\nunlock key", false),
    ("", "unlock key", false),
    // One ramp is long enough and the other is wide enough, but neither would do.
    ("rise=200", "ramp narrow width=760 run=3640\nramp short width=915 run=1820", false),
  )
  expected = if is_worth_it {
    "Measure their width and rise, to see whether a portable ramp would do."
  } else {
    "No listed remedy applies."
  }

  report = report_on(site_with("steps front lot hall {known}"), remedies.parse(listed))
  expect report.ends_with("a wheelchair can't use steps\n       {expected}\n")
}

test "a steep slope that's partly measured is told to be measured, if a listed ramp might fit"
    with scenarios {
  (link, is_worth_it) = each(
    ("path apron lot hall slope=20% run=500", true),
    ("ramp apron lot hall width=915 slope=20%", true),
    ("path apron lot hall slope=20% run=2000", false),
    ("path apron lot hall width=914 slope=20%", false),
    ("path apron lot hall rise=100 run=500", true),
    ("path apron lot hall slope=10% run=3030", true),
    ("path apron lot hall slope=10% run=3031", false),
    ("path apron lot hall slope=6% run=3641", false),
    // However short it is, its run is at least 1 mm, and the longest ramp climbs 303 mm.
    ("path apron lot hall slope=303:1", true),
    ("path apron lot hall slope=304:1", false),
  )
  expected = if is_worth_it {
    "Measure its width and run, to see whether a portable ramp would do."
  } else {
    "No listed remedy applies."
  }

  with_tool(() => {
    write_file("s", survey_with("{link} cross_slope=5%"))
    lines = run_command("--limits limits --remedies remedies --plan s").stdout.lines()
    [.., slope, for_slope, cross_slope, for_cross_slope, plan, _, _, _] =
      lines.map(it => it.trim()) else panic("the report ends with those")
    expect slope.contains(": slope is ") and for_slope == expected
    expect cross_slope.contains(": cross slope is ")
      and for_cross_slope == "No listed remedy applies."
    expect plan.starts_with("No plan")
  })
}

test "a room that's too small to be a landing gets the remedy that makes it one" {
  var limits = county_limits()
  limits.room.min_length = 1220
  site = site_with("""
    room lobby width=1600 length=1400 slope=0:1
    {ramp("low lot lobby", 500)}
    {ramp("high lobby hall", 500)}
    """)
  expect report_on(site, county_remedies(), limits).cut_text("    Leave\n").1 == """
      1 barrier:
        1. room "lobby": needs a landing, as the rise between landings is 1000 mm, over the maximum of 760 mm
           Remedy: Move the tables and chairs

    """
}
