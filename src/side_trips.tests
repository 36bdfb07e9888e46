// Sites with two ramps that need a landing between them, which may or may not be on the way.
import ./effort { Budget, Effort, usual_effort }
import ./survey
import ./testing/samples {
  county_limits, county_remedies, door, garden, good_floor, landing, level, ramp, report_on,
  survey_with,
}

fn church_report(lines: [Text], check_ins: Str = "hall", effort: Effort = usual_effort) -> Text {
  site = survey.parse(survey_with(lines.join("\n"), "Church", check_ins))
  var limits = county_limits()
  limits.room.min_length = 1200  // So a room can be too small to be a landing.
  report_on(site, county_remedies(), limits, effort)
}

fn hill() -> List<Text> {
  [
    "junction bend",
    landing("porch"),
    ramp("lower lot bend", 700),
    ramp("upper bend porch", 700),
    door("front porch hall"),
  ]
}

// A way out of the hall that needs no landing.
fn back_way() -> List<Text> {
  [
    landing("terrace"),
    door("exit hall terrace", "one_way"),
    "path drive terrace lot width=1200 rise=1400 run=28000 cross_slope=1:60",
  ]
}

const bend_needs_a_landing = """
    1 barrier:
      1. junction "bend": needs a landing, as the rise between landings is 1400 mm, over the maximum of 760 mm
         No listed remedy applies.

  """

const hill_report = """
  FAIL Church (file)
    Route with the fewest barriers:
      Arrive at parking "lot"
        ramp "lower" to junction "bend"
        ramp "upper" to landing "porch"
        door "front" to room "hall"
      Check in
      Vote
        door "front" to landing "porch"
        ramp "upper" to junction "bend"
        ramp "lower" to parking "lot"
      Leave
  {bend_needs_a_landing}
  """

test "going out to a landing and back doesn't help" {
  expect church_report(hill()) == hill_report
  expect church_report(hill() + [landing("patio"), level("side bend patio")]) == hill_report
}

test "going round a loop through a landing doesn't help" {
  paths = [level("out bend patio"), level("across patio gate"), level("back gate bend")]
  expect church_report(hill() + [landing("patio"), "junction gate"] + paths) == hill_report
}

test "a garden of crossing paths off to the side doesn't help" {
  paths = garden(8, level, (y, x) => (y + x) % 3 == 2)
  expect church_report(hill() + [level("side bend g0_0")] + paths) == hill_report
}

test "a longer way through a landing is a good route" {
  expect church_report([
    "junction top",
    "junction foot",
    landing("patio"),
    ramp("lower lot top", 700),
    level("direct top foot"),
    level("out top patio"),
    level("back patio foot"),
    ramp("upper foot hall", 700),
  ]) == """
    PASS Church (file)
      Route:
        Arrive at parking "lot"
          ramp "lower" to junction "top"
          path "out" to landing "patio"
          path "back" to junction "foot"
          ramp "upper" to room "hall"
        Check in
        Vote
          ramp "upper" to junction "foot"
          path "back" to landing "patio"
          path "out" to junction "top"
          ramp "lower" to parking "lot"
        Leave

    """
}

test "different parts may use the same place, so a check-in to the side helps on the way in" {
  one_door = hill() + ["room office {good_floor}", door("side bend office")]
  way_in = """
        Arrive at parking "lot"
          ramp "lower" to junction "bend"
          door "side" to room "office"
        Check in
          door "side" to junction "bend"
          ramp "upper" to landing "porch"
          door "front" to room "hall"
        Vote
    """
  expect church_report(one_door + back_way(), check_ins: "office") == """
    PASS Church (file)
      Route:
    {way_in}
          door "exit" to landing "terrace"
          path "drive" to parking "lot"
        Leave

    """
  expect church_report(one_door, check_ins: "office") == """
    FAIL Church (file)
      Route with the fewest barriers:
    {way_in}
          door "front" to landing "porch"
          ramp "upper" to junction "bend"
          ramp "lower" to parking "lot"
        Leave
    {bend_needs_a_landing}
    """
}

test "a voter may pass through one check-in room to use another" {
  rooms: List<Text> = [
    "room nook width=1525 length=1300 slope=0:1",
    "room office {good_floor}",
    ramp("lower lot nook", 700),
    door("side nook office"),
    ramp("upper nook hall", 700),
  ]
  expect church_report(rooms + back_way(), check_ins: "nook office") == """
    PASS Church (file)
      Route:
        Arrive at parking "lot"
          ramp "lower" to room "nook"
          door "side" to room "office"
        Check in
          door "side" to room "nook"
          ramp "upper" to room "hall"
        Vote
          door "exit" to landing "terrace"
          path "drive" to parking "lot"
        Leave

    """
}

fn two_ramps(top: Str, foot: Str) -> List<Text> {
  [ramp("lower lot {top}", 700), ramp("upper {foot} hall", 700)]
}

fn link_count(report: Str) -> Int { report.lines().count(line => line.contains("\" to ")) }

test "a garden is still off to the side if steps lead out of it" {
  paths = garden(20, level, (y, x) => (y + x) % 3 == 2)
  ways: List<Text> = [
    level("side bend g0_0"),
    "steps far g19_19 lot rise=700",
    "steps near g19_19 porch",
  ]
  report = church_report(hill() + paths + ways)
  expect report.contains("Route with the fewest barriers:") and report.contains("  1 barrier:")
}

test "the shortest way through a garden's far corner is found, of very many that tie" {
  report =
    church_report(two_ramps("g0_0", "g0_1") + garden(30, level, (y, x) => y == 29 and x == 29))
  expect report.starts_with("PASS") and link_count(report) == 2 * (1 + 58 + 57 + 1)
}

test "a plaza with a landing beside every crossing has none on the way" {
  var lines = two_ramps("g0_0", "g7_7") + garden(8, level)
  for at in 0..64 {
    lines += [landing("bench{at}"), level("to{at} g{at / 8}_{at % 8} bench{at}")]
  }

  report = church_report(lines)
  expect report.contains("Route with the fewest barriers:") and report.contains("  1 barrier:")
}

test "landings beside a plaza don't slow the search for a way through one that's of no use" {
  var lines = two_ramps("g11_11", "g10_11") + garden(12, level)
  lines += [landing("corner"), level("in g0_0 corner"), ramp("out corner g0_1", 300)]
  for at in 0..144 by 5 {
    lines += [landing("bench{at}"), level("to{at} g{at / 12}_{at % 12} bench{at}")]
  }

  report = church_report(lines)
  expect report.contains("Route with the fewest barriers:") and report.contains("  1 barrier:")
}

test "the choices at a row of side trips don't multiply" {
  var lines: List<Text> = [landing("rest0"), level("first lot rest0"), level("last rest40 hall")]
  for n in 1..=40 {
    lines += ["junction top{n}", "junction foot{n}", "junction a{n}", "junction b{n}"]
    lines += [landing("near{n}"), landing("far{n}"), landing("rest{n}")]
    lines += [ramp("lower{n} rest{n - 1} top{n}", 700), ramp("upper{n} foot{n} rest{n}", 700)]
    for (from, to) in [
      ("top", "near"),
      ("top", "foot"),
      ("top", "a"),
      ("a", "b"),
      ("b", "far"),
      ("far", "foot"),
    ] {
      lines.push(level("{from}-{to}{n} {from}{n} {to}{n}"))
    }
  }

  report = church_report(lines)
  expect report.starts_with("PASS") and link_count(report) == 2 * (2 + 40 * 6)
}

test "a search that's cut short shows no side trip, and says how good a route could be" {
  lines: List<Text> = [
    "steps curb lot start rise=0",
    "junction start",
    "junction bend",
    landing("patio"),
    ramp("lower start bend", 700),
    level("side bend patio"),
    ramp("upper bend hall", 700),
  ]
  hurried = church_report(lines, effort: :limited(Budget { choosing: 0 }))
  expect hurried.contains("Every route has at least 1 barrier. The best one found:")
  expect hurried.contains("  2 barriers:") and not hurried.contains("patio")
  expect church_report(lines).contains("Route with the fewest barriers:")
}

test "a search that's cut short doesn't pass a check-in room and come back to it" {
  lines: List<Text> = [
    "room nook width=1525 length=1300 slope=0:1",
    "junction bend",
    "junction foot",
    landing("patio"),
    landing("yard"),
    ramp("lower lot bend", 700),
    level("side bend patio"),
    ramp("middle bend foot", 700),
    door("front foot nook"),
    door("back nook yard"),
    ramp("upper nook hall", 700),
  ]
  report = church_report(lines, check_ins: "nook", effort: :limited(Budget {
    choosing: each(0..40) * 2000,
  }))

  expect report.starts_with("FAIL") and not report.contains("patio") and not report.contains("yard")
}
