// These tests run the real main on a simulated machine.
import server/scenarios { CommandResult, run_command, write_file }
import ./samples { limits_text, remedies_text }

const library: Str = embed "../examples/library.survey"
const grange: Str = embed "../examples/grange.survey"

fn with_tool(scene: fn()) {
  files: [(Str, [u8])] = [
    ("limits", limits_text),
    ("remedies", remedies_text),
    ("library", library),
    ("grange", grange),
  ]
  scenarios.run(main, autostart: false, files: files, scene)
}

const library_report = """
  PASS Maple Street Library (library)
    Route:
      Arrive at parking "van space"
        path "sidewalk" to junction "curb"
        ramp "front ramp" to landing "porch"
        door "front door" to room "lobby"
      Check in
        door "inner door" to room "reading room"
      Vote
        door "garden door" to landing "patio"
        path "garden path" to parking "van space"
      Leave

  """

const grange_report = """
  FAIL Grange Hall (grange)
    Route with the fewest barriers:
      Arrive at parking "lot"
        steps "front step" to landing "porch"
        door "front door" to room "hall"
      Check in
      Vote
        door "front door" to landing "porch"
        steps "front step" to parking "lot"
      Leave
    4 barriers:
      1. parking "lot": aisle is 900 mm, under the minimum of 1525 mm
      2. steps "front step": a wheelchair can't use steps
      3. door "front door": width is 790 mm, under the minimum of 815 mm
      4. door "front door": threshold wasn't measured

  """

test "it exits with 0 if every site passes, and with 1 if one fails" with scenarios {
  with_tool(() => {
    expect run_command("--limits limits library")
      == CommandResult { stdout: "{library_report}\n1 passed, 0 failed\n" }
    expect run_command("--limits limits grange library") == CommandResult {
      exit_code: 1,
      stdout: "{grange_report}\n{library_report}\n1 passed, 1 failed\n",
    }
  })
}

test "a bad survey exits with 2, and the others are still checked" with scenarios {
  with_tool(() => {
    write_file("typo", "site Annex\nroom gym widht=9000\n")
    expect run_command("--limits limits typo gone library") == CommandResult {
      exit_code: 2,
      stdout: "{library_report}\n1 passed, 0 failed, 2 couldn't be checked\n",
      stderr: "pollcheck: typo:2: room has no field 'widht' (it has width, length, slope)\n"
        + "pollcheck: gone: no such file or folder\n",
    }
  })
}

test "remedies are shown, but don't make a site pass" with scenarios {
  with_tool(() => {
    write_file("measured", grange.replace("threshold=?", "threshold=25"))
    result = run_command("--limits limits --remedies remedies measured")
    expect result.exit_code == 1 and result.stdout.starts_with("FAIL")
    expect result.stdout.contains("Remedy: Offset hinges")
    expect not result.stdout.contains("No listed remedy")
  })
}

test "nothing is checked if the remedies can't be read" with scenarios {
  with_tool(() => {
    expect run_command("--limits limits --remedies gone library")
      == CommandResult { exit_code: 2, stderr: "pollcheck: gone: no such file or folder\n" }
  })
}

test "nothing is checked without good limits" with scenarios {
  with_tool(() => {
    write_file("empty", "")
    expect run_command("--limits empty library") == CommandResult {
      exit_code: 2,
      stderr: "pollcheck: empty: the limits for parking are missing\n",
    }

    for arguments in ["library", "--limits limits", "--limits empty --limits limits library"] {
      result = run_command(arguments)
      expect result.exit_code == 2 and result.stdout == ""
    }
  })
}
