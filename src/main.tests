// The command line, the exit code, and the files that are refused or named twice.
import server/scenarios { CommandResult, run_command, write_file }
import ./testing/samples { door, grange, survey_with }
import ./testing/tool { with_tool }

const library_report = """
  PASS Maple Street Library (library)
    Route:
      Arrive at parking "van space"
        path "sidewalk" to junction "curb"
        ramp "front ramp" to landing "porch"
        door "front door" to room "lobby"
      Check in
        door "inner door" to room "reading room"
      Vote
        door "garden door" to landing "patio"
        path "garden path" to parking "van space"
      Leave

  """

const grange_report = """
  FAIL Grange Hall (grange)
    Route with the fewest barriers:
      Arrive at parking "lot"
        steps "front step" to landing "porch"
        door "front door" to room "hall"
      Check in
      Vote
        door "front door" to landing "porch"
        steps "front step" to parking "lot"
      Leave
    4 barriers:
      1. parking "lot": aisle is 900 mm, under the minimum of 1525 mm
      2. steps "front step": a wheelchair can't use steps
      3. door "front door": width is 790 mm, under the minimum of 815 mm
      4. door "front door": threshold wasn't measured

  """

test "it exits with 0 if every site passes, and with 1 if one fails" with scenarios {
  with_tool(() => {
    expect run_command("--limits limits library")
      == CommandResult { stdout: "{library_report}\n1 passed, 0 failed\n" }
    expect run_command("--limits limits grange library") == CommandResult {
      exit_code: 1,
      stdout: "{grange_report}\n{library_report}\n1 passed, 1 failed\n",
    }
  })
}

test "a bad survey exits with 2, and the others are still checked" with scenarios {
  with_tool(() => {
    write_file("typo", "site Annex\nroom gym widht=9000\n")
    expect run_command("--limits limits typo gone library") == CommandResult {
      exit_code: 2,
      stdout: "{library_report}\n1 passed, 0 failed, 2 couldn't be checked\n",
      stderr: "pollcheck: typo:2: room has no field 'widht' (it has width, length, slope)\n"
        + "pollcheck: gone: no such file or folder\n",
    }
  })
}

test "remedies are shown, but don't make a site pass" with scenarios {
  with_tool(() => {
    write_file("measured", grange.replace("threshold=?", "threshold=25"))
    result = run_command("--limits limits --remedies remedies measured")
    expect result.exit_code == 1 and result.stdout.starts_with("FAIL")
    expect result.stdout.contains("Remedy: Offset hinges")
    expect not result.stdout.contains("No listed remedy")
  })
}

test "nothing is checked if the remedies can't be read" with scenarios {
  with_tool(() => {
    expect run_command("--limits limits --remedies gone library")
      == CommandResult { exit_code: 2, stderr: "pollcheck: gone: no such file or folder\n" }
  })
}

test "nothing is checked if the remedies have a mistake" with scenarios {
  with_tool(() => {
    write_file("remedies", "ramp Short width=915 run=305 stock=2\nunlock Key stock=?\n")
    expect run_command("--limits limits --remedies remedies library") == CommandResult {
      exit_code: 2,
      stderr: "pollcheck: remedies:2: stock has to be a whole number with no sign, not '?'\n",
    }
  })
}

test "nothing is checked without good limits" with scenarios {
  with_tool(() => {
    write_file("empty", "")
    expect run_command("--limits empty library") == CommandResult {
      exit_code: 2,
      stderr: "pollcheck: empty: the limits for parking are missing\n",
    }

    for arguments in ["library", "--limits limits", "--limits empty --limits limits library"] {
      result = run_command(arguments)
      expect result.exit_code == 2 and result.stdout == ""
    }
  })
}

test "a file's name can't forge a line of the report" with scenarios {
  with_tool(() => {
    write_file("x\nPASS Grange Hall", grange)
    result = run_command("--limits limits 'x\nPASS Grange Hall'")
    expect result.exit_code == 1 and not result.stdout.lines().any(line => line.starts_with("PASS"))
  })
}

fn lodge() -> Text { survey_with(door("side lot hall", "locked"), name: "Lodge") }

test "a survey that's named twice is counted once, even if it's bad" with scenarios {
  with_tool(() => {
    write_file("key", "unlock Key stock=1")
    write_file("lodge", lodge())
    result = run_command("--limits limits --remedies key --plan lodge gone library lodge gone")
    expect result.exit_code == 2 and result.stderr == "pollcheck: gone: no such file or folder\n"
    expect result.stdout.starts_with("FAIL Lodge (lodge)\n") and result.stdout.ends_with("""
      {library_report}
      1 passed, 1 failed, 1 couldn't be checked
      With remedies, 1 can be opened and 0 can't
      To bring:
        1 x Key

      """)
  })
}

test "copies and other spellings count separately" with scenarios {
  with_tool(() => {
    write_file("Grange", grange)
    result = run_command("--limits limits grange ./grange Grange")
    expect result.stdout.ends_with("\n0 passed, 3 failed\n")
  })
}

test "naming a survey again changes nothing, wherever it comes" with scenarios {
  set_time_limit(120s)
  choices: List<Text> = ["library", "grange", "lodge", "gone"]
  names = [each(choices), each(choices), each(choices), each(choices)]
  var firsts = List<Text>()
  for name in names { firsts.push_unique(name) }
  with_tool(() => {
    write_file("lodge", lodge())
    command = "--limits limits --remedies remedies --plan"
    expect run_command("{command} {names.join(" ")}") == run_command("{command} {firsts.join(" ")}")
  })
}
