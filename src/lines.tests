test "a line has a keyword, names and fields" {
  lines =
    parse("\u{feff}# notes\r\n\r\n  door \"Café #2 = side\"\ta b width=850 threshold=? # ok\r\n")
  expect lines.size == 1
  line = lines[0]
  expect line.number == 3 and line.keyword == "door"
  expect line.names == ["Café #2 = side", "a", "b"]
  expect line.length("width") == 850
  expect line.length("threshold") is none and line.length("rise") is none
}

test "a malformed line is refused, with its number" {
  (source, message) = each(
    (`room "gym`, "a quote isn't closed"),
    (`room " "`, "a name can't be blank"),
    ("room a\u{1b}[2J", "a name can't contain control characters"),
    ("room a width=? width=2", "width is given twice"),
  )
  expect parse("\n{source}") fails InputError { line_number: 2, message }
}

// These are all the characters that Unicode says end a line.
const line_ends: List<Text> = ["\n", "\r", "\u{b}", "\u{c}", "\u{85}", "\u{2028}", "\u{2029}"]

test "however its lines end, a file is read in full or refused" {
  sources: List<Text> = ["# notes", "room a", "room b ", "room c # notes", "room \"d\""]
  file = [each(sources), each(sources), "room e"]
  text = file[0] + each(line_ends) + file[1] + each(line_ends) + file[2]
  read = parse(text) catch _ {
    expect text != file.join("\n")
    return
  }

  expect read.map(line => line.names) == parse(file.join("\n")).map(line => line.names)
}

test "a value that isn't a whole number is refused, and not taken as missing" {
  value = each("", "-5", "+5", "91.5", "36in", "1,200", "9223372036854775808")
  line = parse("path a width={value} slope={value}")[0]
  expect line.length("width") fails InputError { .. }
  expect line.slope("slope") fails InputError { .. }
}

test "a slope that's refused is told both of its forms" {
  expect parse("room slope=2.083%")[0].slope("slope") fails InputError {
    line_number: 1,
    message: "slope has to be a whole rise and run, such as 1:12, "
      + "or a percent with up to two decimals, such as 2.5%, not '2.083%'",
  }
}

test "a run of 0 is refused" {
  expect parse("path run=0")[0].run("run") fails InputError {
    line_number: 1,
    message: "run can't be 0",
  }
}

test "a misspelled field is refused" {
  expect parse("door widht=900")[0].allow_fields(["width", "threshold"]) fails InputError {
    line_number: 1,
    message: "door has no field 'widht' (it has width, threshold)",
  }
}

test "no word is dropped unless a # that stands alone comes before it" {
  choices: List<Text> = ["a", "a#2", `"a #2"`, `"#"`, "k=#", "#", "#2", "##", "#k=1", `#"a"`]
  words = [each(choices), each(choices), each("b", "#", "#2")]
  gap = each(" ", "\t")
  source = "room{gap}{words.join(gap)}{each("", " ", "\r\n")}"

  meant = words[..words.find("#") else words.size]
  read = parse(source) catch e {
    expect meant.any(word => word.starts_with("#")) or meant.count(word => word == "k=#") == 2
    expect e.line_number == 1
    return
  }

  expect not meant.any(word => word.starts_with("#"))
  expect read[0].names == meant.filter(word => not word.has('=')).map(it => it.replace("\"", ""))
  expect read[0].fields.size == meant.count(word => word.has('='))
}

test "a # right after a closing quote begins a comment only if it stands alone" {
  expect parse(`room "a"# 2`)[0].names == ["a"]
  expect parse(`room "a"#2`) fails InputError { line_number: 1, .. }
}
