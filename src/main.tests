// These tests run the real main on a simulated machine.
import random
import server/scenarios { CommandResult, run_command, write_file }
import ./testing/drawn { Case }
import ./testing/reader
import ./testing/samples { door, grange, limits_text, remedies_text, survey_with }
import ./testing/tool { with_tool }
import ./testing/writer

const library_report = """
  PASS Maple Street Library (library)
    Route:
      Arrive at parking "van space"
        path "sidewalk" to junction "curb"
        ramp "front ramp" to landing "porch"
        door "front door" to room "lobby"
      Check in
        door "inner door" to room "reading room"
      Vote
        door "garden door" to landing "patio"
        path "garden path" to parking "van space"
      Leave

  """

const grange_report = """
  FAIL Grange Hall (grange)
    Route with the fewest barriers:
      Arrive at parking "lot"
        steps "front step" to landing "porch"
        door "front door" to room "hall"
      Check in
      Vote
        door "front door" to landing "porch"
        steps "front step" to parking "lot"
      Leave
    4 barriers:
      1. parking "lot": aisle is 900 mm, under the minimum of 1525 mm
      2. steps "front step": a wheelchair can't use steps
      3. door "front door": width is 790 mm, under the minimum of 815 mm
      4. door "front door": threshold wasn't measured

  """

test "it exits with 0 if every site passes, and with 1 if one fails" with scenarios {
  with_tool(() => {
    expect run_command("--limits limits library")
      == CommandResult { stdout: "{library_report}\n1 passed, 0 failed\n" }
    expect run_command("--limits limits grange library") == CommandResult {
      exit_code: 1,
      stdout: "{grange_report}\n{library_report}\n1 passed, 1 failed\n",
    }
  })
}

test "a bad survey exits with 2, and the others are still checked" with scenarios {
  with_tool(() => {
    write_file("typo", "site Annex\nroom gym widht=9000\n")
    expect run_command("--limits limits typo gone library") == CommandResult {
      exit_code: 2,
      stdout: "{library_report}\n1 passed, 0 failed, 2 couldn't be checked\n",
      stderr: "pollcheck: typo:2: room has no field 'widht' (it has width, length, slope)\n"
        + "pollcheck: gone: no such file or folder\n",
    }
  })
}

test "remedies are shown, but don't make a site pass" with scenarios {
  with_tool(() => {
    write_file("measured", grange.replace("threshold=?", "threshold=25"))
    result = run_command("--limits limits --remedies remedies measured")
    expect result.exit_code == 1 and result.stdout.starts_with("FAIL")
    expect result.stdout.contains("Remedy: Offset hinges")
    expect not result.stdout.contains("No listed remedy")
  })
}

test "nothing is checked if the remedies can't be read" with scenarios {
  with_tool(() => {
    expect run_command("--limits limits --remedies gone library")
      == CommandResult { exit_code: 2, stderr: "pollcheck: gone: no such file or folder\n" }
  })
}

test "remedies whose lines end in a bare CR are refused, and not read as one comment"
    with scenarios {
  with_tool(() => {
    write_file("old", remedies_text.replace("\n", "\r"))
    expect run_command("--limits limits --remedies old grange") == CommandResult {
      exit_code: 2,
      stderr: "pollcheck: old:1: a line has to end with LF or CR LF\n",
    }
  })
}

test "nothing is checked without good limits" with scenarios {
  with_tool(() => {
    write_file("empty", "")
    expect run_command("--limits empty library") == CommandResult {
      exit_code: 2,
      stderr: "pollcheck: empty: the limits for parking are missing\n",
    }

    for arguments in ["library", "--limits limits", "--limits empty --limits limits library"] {
      result = run_command(arguments)
      expect result.exit_code == 2 and result.stdout == ""
    }
  })
}

// Runs the tool on a drawn county, with some surveys that it drew and some that are bad.
fn expect_output_shows_verdicts(seed: Int, draw: fn(Int) -> Case) {
  county = draw(8)
  write_file("limits", writer.limits_file(county.limits, seed))
  write_file("remedies", writer.remedies_file(county.remedies, seed))
  write_file("bad", "site")

  var rng = random.new(seed), names = List<Text>(), cases = List<(Text, Case)>()
  for at in 0..rng.between(1, 3) {
    if rng.chance(0.15) {
      names.push(if rng.chance(0.5) { "bad" } else { "gone" })
      continue
    }

    // The sites differ, but they're all drawn to match these limits.
    case = draw(8 - at * 2)
    write_file("s{at}", writer.survey_file(case.site, seed))
    names.push("s{at}")
    cases.push(("s{at}", Case { ..county, site: case.site }))
  }

  result = run_command("--limits limits --remedies remedies {names.join(" ")}")
  parts = result.stdout.split_text("\n\n").list()
  expect parts.size == cases.size + 1

  var passed = 0
  for at, (name, case) in cases {
    outcome = verdict.of(case.site, case.limits, case.remedies)
    reader.expect_report_shows(parts[at], name, outcome, case)
    if outcome is :passes(_) { passed += 1 }
  }

  (failed, bad) = (cases.size - passed, Set.of(names).size - cases.size)
  unchecked = if bad > 0 { ", {bad} couldn't be checked" } else { "" }
  expect parts.last() == "{passed} passed, {failed} failed{unchecked}\n"
  expect result.stderr.lines().size == bad
  expect result.exit_code == if bad > 0 { 2 } else if failed > 0 { 1 } else { 0 }
}

test "what's printed reads back as the verdicts, on random counties" with scenarios {
  set_time_limit(120s)
  with_tool(
    () => for seed in 0..500 {
      expect_output_shows_verdicts(seed, most_places => drawn.case(seed, most_places))
    }
  )
}

test "what's printed reads back as the verdicts, with slopes from a digital level" with scenarios {
  set_time_limit(120s)
  with_tool(
    () => for seed in 0..300 {
      expect_output_shows_verdicts(seed, most => drawn.with_levels(drawn.case(seed, most), seed))
    }
  )
}

// Runs the tool with and without --plan, and totals the items that it printed.
fn expect_output_shows_plans(seed: Int) {
  var county = drawn.run_down(seed, most_places: 9), rng = random.new(seed)
  for edit remedy in county.remedies {
    if rng.chance(0.6) { remedy.stock = rng.between(0, 3) }
  }

  write_file("limits", writer.limits_file(county.limits, seed))
  write_file("remedies", writer.remedies_file(county.remedies, seed))
  sites = [9, 7, 5, 3].map(most_places => drawn.run_down(seed, most_places).site)
  for at, site in sites { write_file("s{at}", writer.survey_file(site, seed)) }

  command = "--limits limits --remedies remedies s0 s1 s2 s3"
  (plain, planned) = (run_command(command), run_command("{command} --plan"))
  expect planned == CommandResult { ..plain, stdout: planned.stdout }
  (before, after) =
    (plain.stdout.split_text("\n\n").list(), planned.stdout.split_text("\n\n").list())

  var named = List<Text>(), opened = 0, shut = 0
  for at, site in sites {
    if before[at].starts_with("PASS") {
      expect after[at] == before[at]
      continue
    }

    added = after[at].strip_prefix("{before[at]}\n") else panic("the plan follows the report")
    outlook = planner.best_plan(site, county.limits, county.remedies, :exhaustive)
    named += reader.expect_plan_shows(added, outlook, site)
    if outlook is :opens(_) { opened += 1 } else { shut += 1 }
  }

  var summary = "{before[4]}With remedies, {opened} can be opened and {shut} can't\n"
  if not named.is_empty() { summary.add("To bring:\n") }
  for remedy in county.remedies.filter(it => named.has(it.name)) {
    count = named.count(name => name == remedy.name)
    short = count - (remedy.stock else count)
    summary.add("  {count} x {remedy.name}{if short > 0 { " ({short} short)" } else { "" }}\n")
  }

  expect after.size == 5 and after[4] == summary
}

test "what's printed reads back as the plans, and what to bring is their total" with scenarios {
  set_time_limit(120s)
  with_tool(() => for seed in 0..300 { expect_output_shows_plans(seed) })
}

test "a file's name can't forge a line of the report" with scenarios {
  with_tool(() => {
    write_file("x\nPASS Grange Hall", grange)
    result = run_command("--limits limits 'x\nPASS Grange Hall'")
    expect result.exit_code == 1 and not result.stdout.lines().any(line => line.starts_with("PASS"))
  })
}

const steep_ramp = "ramp front lot hall width=1000 rise=450 run=900 cross_slope=0%"

test "a limit that's steeper than 1:1 stops the run, and lets no steep ramp pass" with scenarios {
  (from, key, value, line) = each(
    ("max_slope=1:12", "max_slope", "12:1", 6),
    ("exempt_up_to=1:20", "exempt_up_to", "100.01%", 8),
  )
  with_tool(() => {
    write_file("limits", limits_text.replace(from, "{key}={value}"))
    write_file("steep", survey_with(steep_ramp, name: "Steep"))
    expect run_command("--limits limits steep") == CommandResult {
      exit_code: 2,
      stderr: "pollcheck: limits:{line}: {key} can't be steeper than 1:1 (100%), "
        + "and {value} is. A slope is rise:run, such as 1:12\n",
    }
  })
}

test "a limit may be just 1:1, and a survey may have any slope" with scenarios {
  with_tool(() => {
    steepest = "max_slope=1:1 max_cross_slope=100%"
    write_file("limits", limits_text.replace("max_slope=1:12   max_cross_slope=1:48", steepest))
    write_file("steep", survey_with(steep_ramp, name: "Steep"))
    write_file(
      "wall",
      survey_with(steep_ramp.replace("rise=450 run=900", "slope=12:1 run=50"), name: "Wall"),
    )
    result = run_command("--limits limits steep wall")
    expect result.exit_code == 1 and result.stdout.starts_with("PASS Steep")
    expect result.stdout.ends_with("""
        1 barrier:
          1. ramp "front": slope is 12:1, steeper than the maximum of 1:1

      1 passed, 1 failed

      """)
  })
}

const annex = """
  room "hall #2" width=5000 length=5000 slope=0%
  door door#1 lot hall width=900 threshold=0 voting_day=unlocked
  steps stairs hall "hall #2" width=1200 rise=450
  """

const stray_hash =
  "a comment needs a space after its #. Quote the name if '#2' is part of one, or add a space\n"

test "a name that isn't quoted doesn't lose its #2 to a comment" with scenarios {
  with_tool(() => {
    write_file("bare", survey_with(annex, name: "Annex").replace("vote hall", "vote hall #2"))
    expect run_command("--limits limits bare") == CommandResult {
      exit_code: 2,
      stdout: "0 passed, 0 failed, 1 couldn't be checked\n",
      stderr: "pollcheck: bare:4: {stray_hash}",
    }

    write_file("remedies", "unlock Key #2 stock=0\n")
    expect run_command("--limits limits --remedies remedies --plan grange")
      == CommandResult { exit_code: 2, stderr: "pollcheck: remedies:1: {stray_hash}" }

    write_file("limits", limits_text.replace("exempt_up_to", "#2 exempt_up_to"))
    expect run_command("--limits limits grange")
      == CommandResult { exit_code: 2, stderr: "pollcheck: limits:8: {stray_hash}" }
  })
}

test "a name may have a #, and a line that begins with one is a comment" with scenarios {
  with_tool(() => {
    text = survey_with(annex, name: `"Precinct #12" # was #11`)
      .replace("arrive lot", "arrive lot #")
      .replace("check_in hall", "check_in hall #\tby the desk")
      .replace("vote hall", "  #vote hall\nvote \"hall #2\"")
    write_file("quoted", "#Surveyed in May\n{text}")
    result = run_command("--limits limits quoted")
    expect result.exit_code == 1 and result.stdout.starts_with("FAIL Precinct #12 (quoted)\n")
    expect result.stdout.contains("door \"door#1\" to room \"hall\"\n    Check in\n")
    expect result.stdout.contains("steps \"stairs\" to room \"hall #2\"\n    Vote\n")
  })
}

test "a steep slope that's partly measured is told to be measured, if a listed ramp might fit"
    with scenarios {
  (link, is_worth_it) = each(
    ("path apron lot hall slope=20% run=500", true),
    ("ramp apron lot hall width=915 slope=20%", true),
    ("path apron lot hall slope=20% run=2000", false),
    ("path apron lot hall width=914 slope=20%", false),
    ("path apron lot hall rise=100 run=500", true),
    ("path apron lot hall slope=10% run=3030", true),
    ("path apron lot hall slope=10% run=3031", false),
    ("path apron lot hall slope=6% run=3641", false),
    // However short it is, its run is at least 1 mm, and the longest ramp climbs 303 mm.
    ("path apron lot hall slope=303:1", true),
    ("path apron lot hall slope=304:1", false),
  )
  advice = if is_worth_it {
    "Measure its width and run, to see whether a portable ramp would do."
  } else {
    "No listed remedy applies."
  }

  with_tool(() => {
    write_file("s", survey_with("{link} cross_slope=5%"))
    lines = run_command("--limits limits --remedies remedies --plan s").stdout.lines()
    [.., slope, for_slope, cross_slope, for_cross_slope, plan, _, _, _] =
      lines.map(it => it.trim()) else panic("the report ends with those")
    expect slope.contains(": slope is ") and for_slope == advice
    expect cross_slope.contains(": cross slope is ")
      and for_cross_slope == "No listed remedy applies."
    expect plan.starts_with("No plan")
  })
}

fn lodge() -> Text { survey_with(door("side lot hall", "locked"), name: "Lodge") }

test "a survey that's named twice is counted once, even if it's bad" with scenarios {
  with_tool(() => {
    write_file("key", "unlock Key stock=1")
    write_file("lodge", lodge())
    result = run_command("--limits limits --remedies key --plan lodge gone library lodge gone")
    expect result.exit_code == 2 and result.stderr == "pollcheck: gone: no such file or folder\n"
    expect result.stdout.starts_with("FAIL Lodge (lodge)\n") and result.stdout.ends_with("""
      {library_report}
      1 passed, 1 failed, 1 couldn't be checked
      With remedies, 1 can be opened and 0 can't
      To bring:
        1 x Key

      """)
  })
}

test "copies and other spellings count separately" with scenarios {
  with_tool(() => {
    write_file("Grange", grange)
    result = run_command("--limits limits grange ./grange Grange")
    expect result.stdout.ends_with("\n0 passed, 3 failed\n")
  })
}

test "naming a survey again changes nothing, wherever it comes" with scenarios {
  set_time_limit(120s)
  choices: List<Text> = ["library", "grange", "lodge", "gone"]
  names = [each(choices), each(choices), each(choices), each(choices)]
  var firsts = List<Text>()
  for name in names { firsts.push_unique(name) }
  with_tool(() => {
    write_file("lodge", lodge())
    command = "--limits limits --remedies remedies --plan"
    expect run_command("{command} {names.join(" ")}") == run_command("{command} {firsts.join(" ")}")
  })
}
