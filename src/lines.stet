// The syntax that surveys, limits and remedies share. A line has a keyword, some names and some
// fields, and may end with a comment:
//
//     door "Front door" porch lobby width=850 threshold=?  # measure this again
import ./slope { Length, Run, Slope }
import ./written

// A mistake in an input file. It has no line number if it's about the whole file.
pub data InputError { line_number: Int? = none, message: Text }

pub type Line {
  number: Int,
  pub readonly keyword: Text,
  pub readonly names: List<Text>,
  pub readonly fields: Map<Text, Text>,
}

// Leaves out blank lines and comments.
pub fn parse(text: Str) -> List<Line> {
  var lines = List<Line>()
  for index, source in text.trim_prefix("\u{feff}").lines() {
    (rest, number) = (source.trim(), index + 1)
    if rest.char_list().any(ends_a_line) {
      fail InputError { line_number: number, message: "a line has to end with LF or CR LF" }
    }

    if not is_at_end(rest) { lines.push(parse_line(rest, number)) }
  }

  lines
}

// An editor may show what follows one of these as a new line, which a comment here would hide.
fn ends_a_line(char: Char) -> Bool {
  char is '\r' | '\u{b}' | '\u{c}' | '\u{85}' | '\u{2028}' | '\u{2029}'
}

fn is_at_end(rest: Str) -> Bool { rest.is_empty() or rest.starts_with("#") }

fn parse_line(source: Str, number: Int) -> Line {
  (keyword, after_keyword) = cut_word(source)
  var line = Line { number, keyword, names: [], fields: Map() }, rest = after_keyword
  while not is_at_end(rest) {
    if rest.strip_prefix("\"") is some(quoted) {
      (name, some(after)) = quoted.cut('"') else fail line.error("a quote isn't closed")
      line.add_name(name)
      rest = after.trim_start()
    } else {
      (word, after) = cut_word(rest)
      if word.cut('=') is (key, some(value)) {
        line.add_field(key, value)
      } else {
        line.add_name(word)
      }

      rest = after
    }
  }

  // Otherwise `vote lobby #2` would name the wrong room.
  (mark, _) = cut_word(rest)
  if mark.size > 1 {
    fail line.error(
      "a comment needs a space after its #. Quote the name if '{mark}' is part of one, or add a space"
    )
  }

  line
}

const blanks = ascii_set(" \t")

fn cut_word(text: Str) -> (Str, Str) {
  end = text.find_in(blanks) else text.size
  (text[..end], text[end..].trim_start())
}

// Names are printed in the report, so one mustn't be able to redraw the terminal.
fn Line.add_name(edit self, name: Str) {
  if name.is_blank() { fail @error("a name can't be blank") }
  if name.char_list().any(char => char.is_unsafe_to_print()) {
    fail @error("a name can't contain control characters")
  }

  @names.push(name)
}

fn Line.add_field(edit self, key: Str, value: Str) {
  if @fields.has(key) { fail @error("{key} is given twice") }
  @fields[key] = value
}

pub fn Line.error(self, message: Str) -> InputError { InputError { line_number: @number, message } }

// Fails on any other field, so that a misspelled one isn't ignored.
pub fn Line.allow_fields(self, keys: [Str]) {
  claim succeeds == every key, _ in @fields { keys.has(key) }

  for key, _ in @fields {
    if not keys.has(key) {
      allowed = if keys.is_empty() { "none" } else { keys.join(", ") }
      fail @error("{@keyword} has no field '{key}' (it has {allowed})")
    }
  }
}

pub fn Line.only_name(self) -> Str {
  [name] = @names else fail @error("{@keyword} takes one name, in quotes if it has spaces")
  name
}

// Returns none if the field is left out, or is written as a question mark.
pub fn Line.field(self, key: Str) -> Str? {
  value = try @fields.get(key)
  if value == "?" { none } else { value }
}

pub fn Line.length(self, key: Str) -> Length? {
  claim if succeeds { written.has_length(self, key, result) }

  value = try @field(key)
  slope.parse_length(value)
    else fail @error("{key} has to be a whole number of millimeters with no sign, not '{value}'")
}

pub fn Line.run(self, key: Str) -> Run? {
  claim if succeeds { written.has_length(self, key, result) }

  Run.of(try @length(key)) else fail @error("{key} can't be 0")
}

pub fn Line.slope(self, key: Str) -> Slope? {
  claim if succeeds { written.has_slope(self, key, result) }

  value = try @field(key)
  slope.parse_slope(value) else fail @error(
    "{key} has to be a whole rise and run, such as 1:12, "
      + "or a percent with up to two decimals, such as 2.5%, not '{value}'"
  )
}

pub fn Line.missing(self, key: Str) -> InputError { @error("{@keyword} needs {key}") }

pub fn Line.required_length(self, key: Str) -> Length { @length(key) else fail @missing(key) }
