import server/scenarios { CommandResult, run_command, write_file }
import ./testing/samples { limits_text, survey_with }
import ./testing/tool { with_tool }
import ./testing/writer

fn one_in(run: slope.Run) -> Slope { Slope { rise: 1, run } }

test "each limit goes where it belongs" {
  text = """
    rise max_between_landings=1 exempt_up_to=1:2
    door min_width=3 max_threshold=4
    ramp min_width=5 max_slope=1:6 max_cross_slope=1:7
    path min_width=8 max_slope=1:9 max_cross_slope=1:10
    room min_width=11 min_length=12 max_slope=1:13
    landing min_width=14 min_length=15 max_slope=1:16
    parking min_width=17 min_aisle=18 max_slope=1:19
    """
  expect parse(text) == Limits {
    rise: RiseLimits { max_between_landings: 1, exempt_up_to: one_in(2) },
    door: DoorLimits { min_width: 3, max_threshold: 4 },
    ramp: WayLimits { min_width: 5, max_slope: one_in(6), max_cross_slope: one_in(7) },
    path: WayLimits { min_width: 8, max_slope: one_in(9), max_cross_slope: one_in(10) },
    room: FloorLimits { min_width: 11, min_length: 12, max_slope: one_in(13) },
    landing: FloorLimits { min_width: 14, min_length: 15, max_slope: one_in(16) },
    parking: ParkingLimits { min_width: 17, min_aisle: 18, max_slope: one_in(19) },
  }
}

test "no slope is exempt unless the county says so" {
  expect parse(limits_text.replace("exempt_up_to=1:20", "")).rise.exempt_up_to is none
}

test "a limit that's missing, misspelled or repeated is refused" {
  (from, to, message) = each(
    ("door ", "# door ", "the limits for door are missing"),
    ("min_aisle=1525", "", "parking needs min_aisle"),
    ("max_threshold=13", "max_threshold=?", "door needs max_threshold"),
    (
      "exempt_up_to",
      "exempt",
      "rise has no field 'exempt' (it has max_between_landings, exempt_up_to)",
    ),
    ("door ", "gate ", "there are no limits for 'gate'"),
    ("door ", "door front ", "expected name=value, not 'front'"),
    ("room ", "landing ", "the limits for landing are given twice"),
  )
  _ = parse(limits_text.replace(from, to)) catch e {
    expect e.message == message
    return
  }

  panic("the limits were accepted")
}

test "any limits are read as they were written" (limits: Limits, seed: Int) {
  expect parse(writer.limits_file(limits, seed)) == limits
}

test "no limit has a default" {
  is_left_out = each(true, false)
  for index, line in limits_text.lines() {
    for word in line.words() {
      (key, some(_)) = word.cut('=') else continue
      if key == "exempt_up_to" { continue }
      var changed: List<Text> = limits_text.lines().map(it => "{it}")
      changed[index] = line.replace(word, if is_left_out { "" } else { "{key}=?" })
      expect parse(changed.join("\n")) fails InputError {
        line_number: index + 1,
        message: "{line.cut(' ').0} needs {key}",
      }
    }
  }
}

test "each limit that's a slope is accepted just when it's no steeper than 1:1" {
  most = Int.max_value()
  (value, is_accepted): (Text, Bool) = each(
    ("1:1", true),
    ("100%", true),
    ("{most}:{most}", true),
    ("12:1", false),
    ("100.01%", false),
    ("{most}:{most - 1}", false),
  )
  for index, line in limits_text.lines() {
    for word in line.words().filter(it => it.has(':')) {
      key = word.cut('=').0
      var changed: List<Text> = limits_text.lines().map(it => "{it}")
      changed[index] = line.replace(word, "{key}={value}")
      _ = parse(changed.join("\n")) catch e {
        expect not is_accepted and e.line_number == index + 1
        expect e.message.starts_with("{key} ") and e.message.contains("rise:run")
        continue
      }

      expect is_accepted
    }
  }
}

const steep_ramp = "ramp front lot hall width=1000 rise=450 run=900 cross_slope=0%"

test "a limit that's steeper than 1:1 stops the run, and lets no steep ramp pass" with scenarios {
  (from, key, value, line) = each(
    ("max_slope=1:12", "max_slope", "12:1", 6),
    ("exempt_up_to=1:20", "exempt_up_to", "100.01%", 8),
  )
  with_tool(() => {
    write_file("limits", limits_text.replace(from, "{key}={value}"))
    write_file("steep", survey_with(steep_ramp, name: "Steep"))
    expect run_command("--limits limits steep") == CommandResult {
      exit_code: 2,
      stderr: "pollcheck: limits:{line}: {key} can't be steeper than 1:1 (100%), "
        + "and {value} is. A slope is rise:run, such as 1:12\n",
    }
  })
}

test "a limit may be just 1:1, and a survey may have any slope" with scenarios {
  with_tool(() => {
    steepest = "max_slope=1:1 max_cross_slope=100%"
    write_file("limits", limits_text.replace("max_slope=1:12   max_cross_slope=1:48", steepest))
    write_file("steep", survey_with(steep_ramp, name: "Steep"))
    write_file(
      "wall",
      survey_with(steep_ramp.replace("rise=450 run=900", "slope=12:1 run=50"), name: "Wall"),
    )
    result = run_command("--limits limits steep wall")
    expect result.exit_code == 1 and result.stdout.starts_with("PASS Steep")
    expect result.stdout.ends_with("""
        1 barrier:
          1. ramp "front": slope is 12:1, steeper than the maximum of 1:1

      1 passed, 1 failed

      """)
  })
}
