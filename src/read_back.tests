// Runs the real main on random counties, and reads what it prints back as verdicts and plans.
import random
import server/scenarios { CommandResult, run_command, write_file }
import ./planner
import ./testing/drawn { Case }
import ./testing/reader
import ./testing/tool { with_tool }
import ./testing/writer
import ./verdict

// Runs the tool on a drawn county, with some surveys that it drew and some that are bad.
fn expect_output_shows_verdicts(seed: Int, draw: fn(Int) -> Case) {
  county = draw(8)
  write_file("limits", writer.limits_file(county.limits, seed))
  write_file("remedies", writer.remedies_file(county.remedies, seed))
  write_file("bad", "site")

  var rng = random.new(seed), names = List<Text>(), cases = List<(Text, Case)>()
  for at in 0..rng.between(1, 3) {
    if rng.chance(0.15) {
      names.push(if rng.chance(0.5) { "bad" } else { "gone" })
      continue
    }

    // The sites differ, but they're all drawn to match these limits.
    case = draw(8 - at * 2)
    write_file("s{at}", writer.survey_file(case.site, seed))
    names.push("s{at}")
    cases.push(("s{at}", Case { ..county, site: case.site }))
  }

  result = run_command("--limits limits --remedies remedies {names.join(" ")}")
  parts = result.stdout.split_text("\n\n").list()
  expect parts.size == cases.size + 1

  var passed = 0
  for at, (name, case) in cases {
    outcome = verdict.of(case.site, case.limits, case.remedies)
    reader.expect_report_shows(parts[at], name, outcome, case)
    if outcome is :passes(_) { passed += 1 }
  }

  (failed, bad) = (cases.size - passed, Set.of(names).size - cases.size)
  unchecked = if bad > 0 { ", {bad} couldn't be checked" } else { "" }
  expect parts.last() == "{passed} passed, {failed} failed{unchecked}\n"
  expect result.stderr.lines().size == bad
  expect result.exit_code == if bad > 0 { 2 } else if failed > 0 { 1 } else { 0 }
}

test "what's printed reads back as the verdicts, on random counties" with scenarios {
  set_time_limit(120s)
  with_tool(
    () => for seed in 0..500 {
      expect_output_shows_verdicts(seed, most_places => drawn.case(seed, most_places))
    }
  )
}

test "what's printed reads back as the verdicts, with slopes from a digital level" with scenarios {
  set_time_limit(120s)
  with_tool(
    () => for seed in 0..300 {
      expect_output_shows_verdicts(seed, most => drawn.with_levels(drawn.case(seed, most), seed))
    }
  )
}

// Runs the tool with and without --plan, and totals the items that it printed.
fn expect_output_shows_plans(seed: Int) {
  var county = drawn.run_down(seed, most_places: 9), rng = random.new(seed)
  for edit remedy in county.remedies {
    if rng.chance(0.6) { remedy.stock = rng.between(0, 3) }
  }

  write_file("limits", writer.limits_file(county.limits, seed))
  write_file("remedies", writer.remedies_file(county.remedies, seed))
  sites = [9, 7, 5, 3].map(most_places => drawn.run_down(seed, most_places).site)
  for at, site in sites { write_file("s{at}", writer.survey_file(site, seed)) }

  command = "--limits limits --remedies remedies s0 s1 s2 s3"
  (plain, planned) = (run_command(command), run_command("{command} --plan"))
  expect planned == CommandResult { ..plain, stdout: planned.stdout }
  (before, after) =
    (plain.stdout.split_text("\n\n").list(), planned.stdout.split_text("\n\n").list())

  var named = List<Text>(), opened = 0, shut = 0
  for at, site in sites {
    if before[at].starts_with("PASS") {
      expect after[at] == before[at]
      continue
    }

    added = after[at].strip_prefix("{before[at]}\n") else panic("the plan follows the report")
    outlook = planner.best_plan(site, county.limits, county.remedies, :exhaustive)
    named += reader.expect_plan_shows(added, outlook, site)
    if outlook is :opens(_) { opened += 1 } else { shut += 1 }
  }

  var summary = "{before[4]}With remedies, {opened} can be opened and {shut} can't\n"
  if not named.is_empty() { summary.add("To bring:\n") }
  for remedy in county.remedies.filter(it => named.has(it.name)) {
    count = named.count(name => name == remedy.name)
    short = count - (remedy.stock else count)
    summary.add("  {count} x {remedy.name}{if short > 0 { " ({short} short)" } else { "" }}\n")
  }

  expect after.size == 5 and after[4] == summary
}

test "what's printed reads back as the plans, and what to bring is their total" with scenarios {
  set_time_limit(120s)
  with_tool(() => for seed in 0..300 { expect_output_shows_plans(seed) })
}
