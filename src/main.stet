// pollcheck --limits FILE [--remedies FILE [--plan]] [--exhaustive] SURVEY...
//
// Only this module reads files and prints.
import cli
import io
import printf
import system
import ./effort { Effort, Unsettled, usual_effort }
import ./limits { Limits }
import ./lines { InputError }
import ./planner { Outlook }
import ./remedies { Remedy }
import ./report
import ./site { Site }
import ./survey
import ./verdict { Verdict }

// Checks polling places for a continuous wheelchair route from arrival to the booth and back.
data Options {
  limits: cli.File,     // the county's access limits
  remedies: cli.File?,  // the temporary remedies that the county has
  plan: Bool,           // say which failing sites the remedies can open, and what to bring
  exhaustive: Bool,     // settle every site, with its best route and plan, however long it takes
  surveys: Surveys,     // one survey for each polling place
} where not plan or remedies is not none, "--plan needs --remedies"

type Surveys = List<cli.File> where it.size > 0

Options is cli.Cli {
  limits as "--limits FILE", remedies as "--remedies FILE", surveys as "SURVEY"
}

// A file that wasn't used, or a survey that gets no report.
data Refusal { file: Text, reason: Reason }

type Reason = unreadable(io.Error) | mistake(InputError) | verdict_unsettled | plan_unsettled

type County { limits: Limits, remedies: List<Remedy> }
type Checked { site: Site, outcome: Verdict, outlook: Outlook? }
type Tally { passed: Int = 0, failed: Int = 0, unchecked: Int = 0, outlooks: List<Outlook> = [] }

fn load<T: Owned>(file: cli.File, parse: fn(Str) -> T fails InputError) -> T {
  text = io.read_text(file.path()) catch e { fail Refusal(file, :unreadable(e)) }
  parse(text) catch e { fail Refusal(file, :mistake(e)) }
}

fn load_county(options: Options) -> County {
  County {
    limits: load(options.limits, limits.parse),
    remedies: if options.remedies is some(file) { load(file, remedies.parse) } else { [] },
  }
}

fn Refusal.new(file: cli.File, take reason: Reason) -> Refusal {
  Refusal { file: file.text(), reason }
}

fn Refusal.message(self) -> Text {
  match @reason {
    :unreadable(e) => "{e.unquoted()}"
    :mistake(e) => {
      line = if e.line_number is some(number) { ":{number}" } else { "" }
      "{@file}{line}: {e.message}"
    }
    :verdict_unsettled => "{@file}: {too_many_routes("it passes")}"
    :plan_unsettled => "{@file}: {too_many_routes("there's a plan")}"
  }
}

fn too_many_routes(question: Str) -> Text {
  "there are too many routes to tell whether {question}. "
    + "--exhaustive tries them all, which can take very long"
}

fn complain(refusal: Refusal) -> u8 {
  io.report(2, "pollcheck: {system.unquoted_line(refusal.message())}")
}

// Leaves out each name that has come before.
fn first_mentions(files: [cli.File]) -> List<cli.File> {
  claim result.all_distinct(file => file.text())
  claim result.is_empty() == files.is_empty()
  claim every file in files {
    any kept in result { kept.text() == file.text() }
  }

  var seen = Set<Text>(), firsts = List<cli.File>()
  for at, file in files {
    invariant every name in seen {
      any kept in firsts { kept.text() == name }
    }

    invariant every done in files[..at] { seen.has(done.text()) }

    if seen.add(file.text()) { firsts.push(file) }
  }

  firsts
}

fn check_one(file: cli.File, county: County, effort: Effort, should_plan: Bool) -> Checked {
  site = load(file, survey.parse)
  outcome = verdict.of(site, county.limits, county.remedies, effort) catch Unsettled(_) {
    fail Refusal(file, :verdict_unsettled)
  }

  if not should_plan or outcome is :passes(_) { return Checked { site, outcome, outlook: none } }
  outlook = planner.best_plan(site, county.limits, county.remedies, effort) catch Unsettled(_) {
    fail Refusal(file, :plan_unsettled)
  }

  Checked { site, outcome, outlook }
}

// A survey that's refused doesn't stop the others from being checked.
fn check_all(surveys: [cli.File], county: County, effort: Effort, should_plan: Bool) -> Tally {
  proved require surveys.all_distinct(file => file.text())

  // Each survey that can be read and settled is checked once, and its verdict is what's reported
  // and printed.
  claim before load<Site>(file, _) { identical(surveys.get(load<Site>.calls.size), file) }
  claim load<Site>.calls.size == surveys.size
  claim report.text.calls.size == surveys.size - result.unchecked
  claim Console.print.calls.size == report.text.calls.size
  claim before verdict.of(site, limits_used, remedies_used, effort_used) {
    last load<Site> returned read
      and identical(site, read)
      and limits_used == county.limits
      and identical(remedies_used, county.remedies)
      and effort_used == effort
  }

  claim before report.text(site, _, outcome, limits_used, remedies_used) {
    last verdict.of(judged) returned given
      and identical(judged, site)
      and identical(given, outcome)
      and limits_used == county.limits
      and identical(remedies_used, county.remedies)
  }

  claim before Console.print(printed) { last report.text returned worded and worded == printed }

  // Each failing site gets a plan if they're asked for, and the tally has just those that are
  // shown.
  claim result.outlooks.size == if should_plan { result.failed } else { 0 }
  claim before planner.best_plan(site, limits_used, remedies_used, effort_used) {
    last verdict.of(judged) returned given
      and identical(judged, site)
      and given is not :passes(_)
      and limits_used == county.limits
      and identical(remedies_used, county.remedies)
      and effort_used == effort
  }

  claim before report.text(site, _, outcome, _, _, outlook) {
    if should_plan and outcome is not :passes(_) {
      last planner.best_plan(planned) returned given
        and identical(planned, site)
        and identical(outlook, given)
    } else {
      outlook is none
    }
  }

  claim identical(result.outlooks, planner.best_plan.calls.filter_map(call => call.result))

  // The tally hides no failure.
  claim result.passed + result.failed + result.unchecked == surveys.size
  claim (result.failed == 0)
    == every report.text(_, _, outcome) returned _ { outcome is :passes(_) }

  // That counts the failures that are reported, but the exit code answers for every verdict. The
  // two differ only when a site fails and is then refused, because its plan can't be settled.
  claim if result.unchecked == 0 {
    (result.failed == 0) == every verdict.of(_) returned outcome { outcome is :passes(_) }
  }

  claim (result.unchecked == 0)
    == (load<Site> never failed and verdict.of never failed and planner.best_plan never failed)

  var tally = Tally {}
  for file in surveys {
    Checked { site, outcome, outlook } = check_one(
      file, county, effort, should_plan,
    ) catch refusal {
      _ = complain(refusal)
      tally.unchecked += 1
      continue
    }

    if outcome is :passes(_) { tally.passed += 1 } else { tally.failed += 1 }
    source = printf.replace_control_chars(file.text())
    Console.print(report.text(site, source, outcome, county.limits, county.remedies, outlook))
    if outlook is some(shown) { tally.outlooks.push(shown) }
  }

  tally
}

fn main() -> u8 {
  // Sites are held to the limits that were read.
  claim before verdict.of(_, limits_used) {
    last load<Limits> returned read and limits_used == read
  }

  // The limits and the remedies come from the files that the command line names for them.
  claim before load<Limits>(file, _) {
    last cli.read<Options> returned options and identical(file, options.limits)
  }

  claim before load<List<Remedy>>(file, _) {
    last cli.read<Options> returned options and identical(options.remedies, file)
  }

  // If remedies are named, the report is given all those that were read.
  claim before report.text(_, _, _, _, remedies_used) {
    last cli.read<Options> returned options
      and (options.remedies is none
        or (last load<List<Remedy>> returned read and identical(remedies_used, read)))
  }

  // What to bring is totaled over the plans that were shown.
  claim before report.summary(outlooks, remedies_used) {
    last check_all(_, county) returned tally
      and identical(outlooks, tally.outlooks)
      and identical(remedies_used, county.remedies)
  }

  // Given a valid command line, it exits with 0 just when every survey is checked and passes, and
  // with 2 just when one isn't checked.
  claim cli.read<Options> called
  claim every cli.read<Options>(_, _, _, _, _) returned options {
    (result == 0)
      == (report.text.calls.size == first_mentions(options.surveys).size
        and every verdict.of(_) returned outcome { outcome is :passes(_) })
  }

  claim every cli.read<Options>(_, _, _, _, _) returned options {
    (result == 2) == (report.text.calls.size < first_mentions(options.surveys).size) and result <= 2
  }

  options = cli.read<Options>("pollcheck", reject_repeats: true) catch e { return cli.report(e) }
  surveys = first_mentions(options.surveys)
  county = load_county(options) catch refusal { return complain(refusal) }
  effort: Effort = if options.exhaustive { :exhaustive } else { usual_effort }
  tally = check_all(surveys, county, effort, options.plan)
  unchecked = if tally.unchecked > 0 { ", {tally.unchecked} couldn't be checked" } else { "" }
  Console.print("{tally.passed} passed, {tally.failed} failed{unchecked}")
  if options.plan {
    Console.print(report.summary(tally.outlooks, county.remedies))
  }

  if tally.unchecked > 0 { 2 } else if tally.failed > 0 { 1 } else { 0 }
}
