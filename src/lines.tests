import server/scenarios { CommandResult, run_command, write_file }
import ./testing/samples { door, from_junction, limits_text, remedies_text, survey_with }
import ./testing/tool { with_tool }

test "a line has a keyword, names and fields" {
  lines =
    parse("\u{feff}# notes\r\n\r\n  door \"Café #2 = side\"\ta b width=850 threshold=? # ok\r\n")
  expect lines.size == 1
  line = lines[0]
  expect line.number == 3 and line.keyword == "door"
  expect line.names == ["Café #2 = side", "a", "b"]
  expect line.length("width") == 850
  expect line.length("threshold") is none and line.length("rise") is none
}

test "a malformed line is refused, with its number" {
  (source, message) = each(
    (`room "gym`, "a quote isn't closed"),
    (`room " "`, "a name can't be blank"),
    ("room a\u{1b}[2J", "a name can't contain control characters"),
    ("room a width=? width=2", "width is given twice"),
  )
  expect parse("\n{source}") fails InputError { line_number: 2, message }
}

// These are all the characters that Unicode says end a line.
const line_ends: List<Text> = ["\n", "\r", "\u{b}", "\u{c}", "\u{85}", "\u{2028}", "\u{2029}"]

test "however its lines end, a file is read in full or refused" {
  sources: List<Text> = ["# notes", "room a", "room b ", "room c # notes", "room \"d\""]
  file = [each(sources), each(sources), "room e"]
  text = file[0] + each(line_ends) + file[1] + each(line_ends) + file[2]
  read = parse(text) catch _ {
    expect text != file.join("\n")
    return
  }

  expect read.map(line => line.names) == parse(file.join("\n")).map(line => line.names)
}

test "remedies whose lines end in a bare CR are refused, and not read as one comment"
    with scenarios {
  with_tool(() => {
    write_file("old", remedies_text.replace("\n", "\r"))
    expect run_command("--limits limits --remedies old grange") == CommandResult {
      exit_code: 2,
      stderr: "pollcheck: old:1: a line has to end with LF or CR LF\n",
    }
  })
}

test "a value that isn't a whole number is refused, and not taken as missing" {
  value = each("", "-5", "+5", "91.5", "36in", "1,200", "9223372036854775808")
  line = parse("path a width={value} slope={value}")[0]
  expect line.length("width") fails InputError { .. }
  expect line.slope("slope") fails InputError { .. }
}

test "a slope that's refused is told both of its forms" {
  expect parse("room slope=2.083%")[0].slope("slope") fails InputError {
    line_number: 1,
    message: "slope has to be a whole rise and run, such as 1:12, "
      + "or a percent with up to two decimals, such as 2.5%, not '2.083%'",
  }
}

test "a run of 0 is refused" {
  expect parse("path run=0")[0].run("run") fails InputError {
    line_number: 1,
    message: "run can't be 0",
  }
}

test "a misspelled field is refused" {
  expect parse("door widht=900")[0].allow_fields(["width", "threshold"]) fails InputError {
    line_number: 1,
    message: "door has no field 'widht' (it has width, threshold)",
  }
}

test "no word is dropped unless a # that stands alone comes before it" {
  choices: List<Text> = ["a", "a#2", `"a #2"`, `"#"`, "k=#", "#", "#2", "##", "#k=1", `#"a"`]
  words = [each(choices), each(choices), each("b", "#", "#2")]
  gap = each(" ", "\t")
  source = "room{gap}{words.join(gap)}{each("", " ", "\r\n")}"

  meant = words[..words.find("#") else words.size]
  read = parse(source) catch e {
    expect meant.any(word => word.starts_with("#")) or meant.count(word => word == "k=#") == 2
    expect e.line_number == 1
    return
  }

  expect not meant.any(word => word.starts_with("#"))
  expect read[0].names == meant.filter(word => not word.has('=')).map(it => it.replace("\"", ""))
  expect read[0].fields.size == meant.count(word => word.has('='))
}

test "a # right after a closing quote begins a comment only if it stands alone" {
  expect parse(`room "a"# 2`)[0].names == ["a"]
  expect parse(`room "a"#2`) fails InputError { line_number: 1, .. }
}

const annex = """
  room "hall #2" width=5000 length=5000 slope=0%
  door door#1 lot hall width=900 threshold=0 voting_day=unlocked
  steps stairs hall "hall #2" width=1200 rise=450
  """

const stray_hash =
  "a comment needs a space after its #. Quote the name if '#2' is part of one, or add a space\n"

test "a name that isn't quoted doesn't lose its #2 to a comment" with scenarios {
  with_tool(() => {
    write_file("bare", survey_with(annex, name: "Annex").replace("vote hall", "vote hall #2"))
    expect run_command("--limits limits bare") == CommandResult {
      exit_code: 2,
      stdout: "0 passed, 0 failed, 1 couldn't be checked\n",
      stderr: "pollcheck: bare:4: {stray_hash}",
    }

    write_file("remedies", "unlock Key #2 stock=0\n")
    expect run_command("--limits limits --remedies remedies --plan grange")
      == CommandResult { exit_code: 2, stderr: "pollcheck: remedies:1: {stray_hash}" }

    write_file("limits", limits_text.replace("exempt_up_to", "#2 exempt_up_to"))
    expect run_command("--limits limits grange")
      == CommandResult { exit_code: 2, stderr: "pollcheck: limits:8: {stray_hash}" }
  })
}

test "a name may have a #, and a line that begins with one is a comment" with scenarios {
  with_tool(() => {
    text = survey_with(annex, name: `"Precinct #12" # was #11`)
      .replace("arrive lot", "arrive lot #")
      .replace("check_in hall", "check_in hall #\tby the desk")
      .replace("vote hall", "  #vote hall\nvote \"hall #2\"")
    write_file("quoted", "#Surveyed in May\n{text}")
    result = run_command("--limits limits quoted")
    expect result.exit_code == 1 and result.stdout.starts_with("FAIL Precinct #12 (quoted)\n")
    expect result.stdout.contains("door \"door#1\" to room \"hall\"\n    Check in\n")
    expect result.stdout.contains("steps \"stairs\" to room \"hall #2\"\n    Vote\n")
  })
}

test "a survey may have a byte-order mark, CR LF, no last line end, and # 2 as a comment"
    with scenarios {
  inn = from_junction("Inn", [door("main lot hall")]).replace("vote hall", "vote hall # 2")
  with_tool(() => {
    write_file("inn", "\u{feff}" + inn.replace("\n", "\r\n"))
    stdout = """
      PASS Inn (inn)
        Route:
          Arrive at junction "lot"
            door "main" to room "hall"
          Check in
          Vote
            door "main" to junction "lot"
          Leave

      PASS Inn (./inn)
        Route:
          Arrive at junction "lot"
            door "main" to room "hall"
          Check in
          Vote
            door "main" to junction "lot"
          Leave

      2 passed, 0 failed

      """
    expect run_command("--limits limits inn ./inn") == CommandResult { stdout }
  })
}
