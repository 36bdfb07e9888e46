// pollcheck --limits FILE [--remedies FILE] [--exhaustive] SURVEY...
//
// Only this module reads files and prints.
import cli
import io
import printf
import system
import ./limits { Limits }
import ./lines { InputError }
import ./remedies { Remedy }
import ./report
import ./search { Effort }
import ./survey
import ./verdict

// Checks polling places for a continuous wheelchair route from arrival to the booth and back.
data Options {
  limits: cli.File,     // the county's access limits
  remedies: cli.File?,  // the temporary remedies that the county has
  exhaustive: Bool,     // find the fewest barriers, however long it takes
  surveys: Surveys,     // one survey for each polling place
}

type Surveys = List<cli.File> where it.size > 0

Options is cli.Cli {
  limits as "--limits FILE", remedies as "--remedies FILE", surveys as "SURVEY"
}

// A file that can't be read, or that has a mistake in it.
data BadFile { message: Text }

type County { limits: Limits, remedies: List<Remedy> }
type Tally { passed: Int = 0, failed: Int = 0, unchecked: Int = 0 }

fn load<T: Owned>(file: cli.File, parse: fn(Str) -> T fails InputError) -> T {
  text = io.read_text(file.path()) catch e { fail BadFile { message: "{e.unquoted()}" } }
  parse(text) catch e {
    line = if e.line_number is some(number) { ":{number}" } else { "" }
    fail BadFile { message: "{file.text()}{line}: {e.message}" }
  }
}

fn load_county(options: Options) -> County {
  County {
    limits: load(options.limits, limits.parse),
    remedies: if options.remedies is some(file) { load(file, remedies.parse) } else { [] },
  }
}

fn complain(problem: BadFile) -> u8 {
  io.report(2, "pollcheck: {system.unquoted_line(problem.message)}")
}

// One bad survey doesn't stop the others from being checked.
fn check_all(surveys: [cli.File], county: County, effort: Effort) -> Tally {
  var tally = Tally {}
  for file in surveys {
    site = load(file, survey.parse) catch problem {
      _ = complain(problem)
      tally.unchecked += 1
      continue
    }

    outcome = verdict.of(site, county.limits, county.remedies, effort)
    if outcome is :passes(_) { tally.passed += 1 } else { tally.failed += 1 }
    source = printf.replace_control_chars(file.text())
    Console.print(report.text(site, source, outcome, county.limits, county.remedies))
  }

  tally
}

fn main() -> u8 {
  options = cli.read<Options>("pollcheck", reject_repeats: true) catch e { return cli.report(e) }
  county = load_county(options) catch problem { return complain(problem) }
  effort: Effort = if options.exhaustive { :exhaustive } else { search.usual_effort }
  tally = check_all(options.surveys, county, effort)
  unchecked = if tally.unchecked > 0 { ", {tally.unchecked} couldn't be checked" } else { "" }
  Console.print("{tally.passed} passed, {tally.failed} failed{unchecked}")
  if tally.unchecked > 0 { 2 } else if tally.failed > 0 { 1 } else { 0 }
}
