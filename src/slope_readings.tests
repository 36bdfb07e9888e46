// Surveys and limits that have percents, or a slope in place of a rise, from the file to the
// report.
import server/scenarios { CommandResult, run_command, write_file }
import ./testing/samples { door, from_junction, limits_text, survey_with }
import ./testing/tool { check, with_tool }

const good_walk = "slope=2% run=6000 cross_slope=1%"
const good_front = "slope=7% run=4000 cross_slope=1%"

// `walk` is on line 9 and `front` is on line 10.
fn readings(walk: Str = good_walk, front: Str = good_front) -> Text {
  lines = """
    junction curb
    landing porch width=2000 length=2000 slope=1.2%
    path walk lot curb width=1500 {walk}
    ramp front curb porch width=1000 {front}
    {door("main porch hall")}
    """
  survey_with(
    lines,
    lot: "parking lot width=2500 aisle=1600 slope=1.5%",
    hall: "width=9000 length=12000 slope=0%",
  )
}

const route = """
      Arrive at parking "lot"
        path "walk" to junction "curb"
        ramp "front" to landing "porch"
        door "main" to room "hall"
      Check in
      Vote
        door "main" to landing "porch"
        ramp "front" to junction "curb"
        path "walk" to parking "lot"
      Leave

  """

fn passes() -> CommandResult {
  CommandResult { stdout: "PASS Sample (s)\n  Route:\n{route}\n1 passed, 0 failed\n" }
}

fn fails_with(barriers: [Str], after: Str = "") -> CommandResult {
  var text = "FAIL Sample (s)\n  Route with the fewest barriers:\n{route}"
  text.add("  {barriers.size} barrier{if barriers.size == 1 { "" } else { "s" }}:\n")
  for at, barrier in barriers { text.add("    {at + 1}. {barrier}\n") }
  CommandResult { exit_code: 1, stdout: "{text}{after}\n0 passed, 1 failed\n" }
}

test "a site passes with percents, and with slopes in place of rises" with scenarios {
  with_tool(() => {
    elm = readings("slope=2.3% run=7350 cross_slope=1.4%", "slope=6.85% run=4270 cross_slope=0.75%")
    oak = readings(
      "rise=60 slope=? run=6000 cross_slope=1:60",
      "rise=? slope=1:15 run=4500 cross_slope=1.0%",
    )
    expect check(elm) == passes() and check(oak) == passes()
  })
}

test "a barrier shows a slope as it was written" with scenarios {
  with_tool(() => {
    depot =
      readings("slope=1:10 run=3000 cross_slope=3.50%", "slope=12.25% run=2000 cross_slope=10%")
    expect check(depot.replace("slope=1.5%", "slope=4.0%")) == fails_with([
      `parking "lot": slope is 4%, steeper than the maximum of 1:48`,
      `path "walk": slope is 1:10, steeper than the maximum of 1:20`,
      `path "walk": cross slope is 3.5%, steeper than the maximum of 1:48`,
      `ramp "front": slope is 12.25%, steeper than the maximum of 1:12`,
      `ramp "front": cross slope is 10%, steeper than the maximum of 1:48`,
    ])
  })
}

test "the rise that a slope gives counts between landings, unless it's exempt" with scenarios {
  with_tool(() => {
    eight_percent = "slope=8% run=5000 cross_slope=1%"
    hill = readings(eight_percent, "rise=400 run=5000 cross_slope=1%").replace("path ", "ramp ")
    expected = fails_with([
      `junction "curb": needs a landing, as the rise between landings is 800 mm, over the maximum of 760 mm`,
    ])
    expect check(hill)
      == CommandResult { ..expected, stdout: expected.stdout.replace("path ", "ramp ") }
    expect check(readings(front: "slope=8% run=10000 cross_slope=1%"))
      == fails_with([`ramp "front": rise is 800 mm, over the maximum of 760 mm`])
    expect check(readings("slope=4% run=30000 cross_slope=1%", eight_percent)) == passes()
  })
}

fn eight_percent_ramps(lower_run: Int, upper_run: Int) -> List<Text> {
  [
    "junction bend",
    "ramp lower lot bend width=1000 slope=8% run={lower_run} cross_slope=0%",
    "ramp upper bend hall width=1000 slope=8% run={upper_run} cross_slope=0%",
  ]
}

test "each link's rise is rounded up before they're added" with scenarios {
  with_tool(() => {
    write_file("even", from_junction("Even", eight_percent_ramps(4750, 4750)))
    write_file("uneven", from_junction("Uneven", eight_percent_ramps(4740, 4760)))
    stdout = """
      PASS Even (even)
        Route:
          Arrive at junction "lot"
            ramp "lower" to junction "bend"
            ramp "upper" to room "hall"
          Check in
          Vote
            ramp "upper" to junction "bend"
            ramp "lower" to junction "lot"
          Leave

      FAIL Uneven (uneven)
        Route with the fewest barriers:
          Arrive at junction "lot"
            ramp "lower" to junction "bend"
            ramp "upper" to room "hall"
          Check in
          Vote
            ramp "upper" to junction "bend"
            ramp "lower" to junction "lot"
          Leave
        1 barrier:
          1. junction "bend": needs a landing, as the rise between landings is 761 mm, over the maximum of 760 mm

      1 passed, 1 failed

      """
    expect run_command("--limits limits even uneven") == CommandResult { exit_code: 1, stdout }
  })
}

test "a slope is held against its limit as it's written, and not by its rise" with scenarios {
  front = "ramp front lot hall width=1000 run=1001 cross_slope=0%"
  with_tool(() => {
    write_file("a", from_junction("A", ["{front} slope=8.33%"]))
    write_file("b", from_junction("B", ["{front} slope=8.34%"]))
    write_file("c", from_junction("C", ["{front} rise=84"]))
    stdout = """
      PASS A (a)
        Route:
          Arrive at junction "lot"
            ramp "front" to room "hall"
          Check in
          Vote
            ramp "front" to junction "lot"
          Leave

      FAIL B (b)
        Route with the fewest barriers:
          Arrive at junction "lot"
            ramp "front" to room "hall"
          Check in
          Vote
            ramp "front" to junction "lot"
          Leave
        1 barrier:
          1. ramp "front": slope is 8.34%, steeper than the maximum of 1:12

      FAIL C (c)
        Route with the fewest barriers:
          Arrive at junction "lot"
            ramp "front" to room "hall"
          Check in
          Vote
            ramp "front" to junction "lot"
          Leave
        1 barrier:
          1. ramp "front": slope is 84:1001, steeper than the maximum of 1:12

      1 passed, 2 failed

      """
    expect run_command("--limits limits a b c") == CommandResult { exit_code: 1, stdout }
  })
}

test "the rise that a slope gives counts in a plan" with scenarios {
  with_tool(() => {
    expected = fails_with(
      [`ramp "front": slope is 14%, steeper than the maximum of 1:12`],
      "       Remedy: 12 ft portable ramp\n"
        + "  Plan, 1 item:\n    1. ramp \"front\": 12 ft portable ramp\n"
        + "  Route with the plan:\n{route}",
    )
    summary = "With remedies, 1 can be opened and 0 can't\nTo bring:\n  1 x 12 ft portable ramp\n"
    expect check(readings(front: "slope=14% run=1500 cross_slope=1%"), "--remedies remedies --plan")
      == CommandResult { ..expected, stdout: expected.stdout + summary }
  })
}

test "the limits take percents" with scenarios {
  with_tool(() => {
    limits = limits_text
      .replace("max_cross_slope=1:48", "max_cross_slope=2.0%")
      .replace("max_slope=1:12", "max_slope=8.33%")
      .replace("exempt_up_to=1:20", "exempt_up_to=5%")
    write_file("limits", limits)
    mill = readings("slope=3% run=40000 cross_slope=1:40", "rise=200 run=2000 cross_slope=2.75%")
    expect check(mill) == fails_with([
      `path "walk": cross slope is 1:40, steeper than the maximum of 2%`,
      `ramp "front": slope is 200:2000, steeper than the maximum of 8.33%`,
      `ramp "front": cross slope is 2.75%, steeper than the maximum of 2%`,
    ])
  })
}

test "a missing run or slope is a barrier" with scenarios {
  with_tool(() => {
    expect check(readings("slope=2% cross_slope=1%", "slope=? run=4000 cross_slope=1%"))
      == fails_with([`path "walk": run wasn't measured`, `ramp "front": rise wasn't measured`])
    expect check(readings(front: "slope=11% run=? cross_slope=1%")) == fails_with([
      `ramp "front": run wasn't measured`,
      `ramp "front": slope is 11%, steeper than the maximum of 1:12`,
    ])
  })
}

// Each of the surveys has a mistake on the given line, and a good one that follows is still
// checked.
fn expect_refused(surveys: [(Text, Int)]) {
  var names = ""
  for at, (text, _) in surveys {
    write_file("bad{at}", text)
    names.add(" bad{at}")
  }

  write_file("s", readings())
  result = run_command("--limits limits{names} s")
  expect result.exit_code == 2 and result.stderr.lines().size == surveys.size
  expect result.stdout == "{passes().stdout.trim_end()}, {surveys.size} couldn't be checked\n"
  for at, line in result.stderr.lines() {
    expect line.starts_with("pollcheck: bad{at}:{surveys[at].1}: ")
  }
}

test "a rise with a slope is refused, and so is a slope on steps" with scenarios {
  with_tool(() => {
    expect_refused([
      (readings(front: "rise=280 {good_front}"), 10),
      (readings(front: "{good_front}\nsteps side curb porch width=1000 slope=50%"), 11),
    ])
  })
}

test "a badly written reading is refused" with scenarios {
  with_tool(() => {
    values = [".5%", "5.%", "-2%", "2.083%", "2.5", "%"]
    expect_refused(values.map(it => (readings("slope=2% run=6000 cross_slope={it}"), 9)))
  })
}
