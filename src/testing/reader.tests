// Reads a printed report back, as county staff would, and holds it against the verdict.
import /src/barriers { Barrier }
import /src/faults { Fault, Measure }
import /src/plan { Item }
import /src/planner { Outlook }
import /src/route { Route }
import /src/site { LinkId, LinkKind, PlaceId, Site, Spot, Steps, Way }
import /src/slope { Slope }
import /src/verdict { Verdict }
import ./drawn { Case }

pub fn expect_report_shows(report: Str, source: Str, outcome: Verdict, case: Case) {
  [title, heading, ..] = report.lines() else panic("a report has a title and a heading")
  expect title
    == "{if outcome is :passes(_) { "PASS" } else { "FAIL" }} {case.site.name} ({source})"

  body = report.lines()[2..].join("\n")
  match outcome {
    :passes(route) => {
      (stops, rest) = body.cut_text("\n    Leave")
      expect heading == "  Route:" and read_route(stops, case.site) == route and rest == ""
    }
    :unconnected(leg) => {
      gap = if leg is :to_check_in { "an arrival to check-in" } else { "check-in to a booth" }
      expect heading == "  The survey has no way from {gap}." and body == ""
    }
    :blocked(blocked) => {
      (stops, some(rest)) = body.cut_text("\n    Leave\n") else panic("barriers follow the route")
      expect heading == "  Route with the fewest barriers:"
      expect read_route(stops, case.site) == blocked.route

      // An entry's first line is indented by four spaces, and its advice by seven.
      parts = rest.replace("\n       ", "\t").lines().map(part => "{part.trim()}")
      expect numbers_in(parts[0]) == [i128(blocked.barriers.size)]
      expect parts.size == 1 + blocked.barriers.size
      for at, barrier in blocked.barriers {
        entry = parts[at + 1].strip_prefix("{at + 1}. ") else panic("entries are numbered")
        expect_entry_shows(entry, barrier, case)
      }
    }
  }
}

// `text` is what follows a failing site's report. Returns the remedy that each item names.
pub fn expect_plan_shows(text: Str, outlook: Outlook, site: Site) -> List<Text> {
  :opens(planned) = outlook else {
    expect text == "  No plan: the listed remedies can't open this site."
    return []
  }

  (listed, some(rest)) = text.cut_text("\n  Route with the plan:\n") else panic("it has a route")
  (stops, after) = rest.cut_text("\n    Leave")
  expect read_route(stops, site) == planned.plan.route and after == ""

  var items = List<Item>()
  for at, line in listed.lines()[1..] {
    entry = line.strip_prefix("    {at + 1}. ") else panic("items are numbered")
    (spot, some(remedy)) = entry.cut_text(": ") else panic("an item says where and what")
    items.push(Item { spot: read_spot(spot, site) else panic("that's in the site"), remedy })
  }

  expect items == planned.plan.items.keys()
  expect listed.lines()[0] == "  Plan, {items.size} item{if items.size == 1 { "" } else { "s" }}:"
  items.map(item => item.remedy)
}

fn read_route(stops: Str, site: Site) -> Route {
  var places = List<PlaceId>(), links = List<LinkId>()
  var check_ins = List<Size>(), votes = List<Size>()
  for line in stops.lines().map(it => it.trim()) {
    if line == "Check in" {
      check_ins.push(links.size)
    } else if line == "Vote" {
      expect check_ins.size == 1
      votes.push(links.size)
    } else {
      (how, some(to)) = line.cut_text(if places.is_empty() { " at " } else { " to " })
        else panic("a line leads somewhere")
      if read_spot(how, site) is some(:link(id)) { links.push(id) } else { expect how == "Arrive" }
      if read_spot(to, site) is some(:place(id)) { places.push(id) }
    }
  }

  ([check_in_at], [vote_at]) = (check_ins, votes) else panic("a voter checks in and votes once")
  Route { places, links, check_in_at, vote_at }
}

// Reads a kind and a name, such as: door "main"
fn read_spot(words: Str, site: Site) -> Spot? {
  [kind, name, _] = words.split('"').list() else return none
  spot: Spot = if site.places.find_where(place => place.name == name) is some(at) {
    :place(PlaceId(at))
  } else {
    :link(LinkId(try site.links.find_where(link => link.name == name)))
  }

  expect kind.trim() == site.feature_at(spot).name
  spot
}

fn expect_entry_shows(entry: Str, barrier: Barrier, case: Case) {
  lines = entry.split('\t').list()
  (spot, some(problem)) = lines[0].cut_text(": ") else panic("an entry says where and what")
  (words, numbers) = gist(barrier.fault)
  expect read_spot(spot, case.site) == barrier.spot
  expect problem.starts_with(words) and numbers_in(problem) == numbers

  applicable = case.remedies.filter(remedy => {
    remedy.removes(barrier.fault, barrier.spot, case.site, case.limits)
  })

  expect lines[1..].filter_map(line => line.strip_prefix("Remedy: "))
    == applicable.map(remedy => remedy.name[..])
  expect lines.size - 1 == if case.remedies.is_empty() { 0 } else { max(applicable.size, 1) }
  if applicable.is_empty() and lines.get(1) is some(advice) {
    expect advice.starts_with(other_advice(barrier, case))
  }
}

// How the advice has to begin for a barrier that has no remedy yet.
fn other_advice(barrier: Barrier, case: Case) -> Str {
  if barrier.fault is :unmeasured(_) | :lock_unknown { return "Survey this" }
  if not could_get_a_remedy(barrier, case) { return "No listed remedy" }
  if barrier.fault is :steps { "Measure their" } else { "Measure its" }
}

// Tries all that measuring a link could show, to well past the sizes that are drawn.
fn could_get_a_remedy(barrier: Barrier, case: Case) -> Bool {
  :link(id) = barrier.spot else return false
  var site = copy case.site
  for width in 0..16 {
    for size in 0..32 {
      site.links[id].kind = as_measured(case.site.links[id].kind, width, size)
      if case.remedies.any(it => it.removes(barrier.fault, barrier.spot, site, case.limits)) {
        return true
      }
    }
  }

  false
}

// Fills in what's missing. `size` gives the rise of steps, or the run of a way.
fn as_measured(take kind: LinkKind, width: Int, size: Int) -> LinkKind {
  match edit kind {
    :steps(steps) => steps = Steps { width: steps.width else width, rise: steps.rise else size }
    :path(way) | :ramp(way) => way = Way {
      ..way,
      width: way.width else width,
      run: way.run else (size + 1),
    }
    :door(door) => door.width = door.width else width
  }

  kind
}

// How a fault's description has to begin, and the numbers that it has to give.
fn gist(fault: Fault) -> (Text, List<i128>) {
  match fault {
    :unmeasured(measure) => ("{spoken(measure)} wasn't measured", [])
    :too_small(measure, actual, limit) =>
      ("{spoken(measure)} is {actual} mm, under", [actual, limit])
    :too_high(measure, actual, limit) => ("{spoken(measure)} is {actual} mm, over", [actual, limit])
    :too_steep(measure, actual, limit) => {
      words =
        "{spoken(measure)} is {as_shown(actual)}, steeper than the maximum of {as_shown(limit)}"
      (words, numbers_in(words))
    }
    :steps => ("a wheelchair can't", [])
    :locked => ("locked", [])
    :lock_unknown => ("the survey doesn't say", [])
    :wrong_way => ("opens only", [])
    :no_landing(rise, limit) => ("needs a landing", [rise, limit])
  }
}

fn as_shown(slope: Slope) -> Text {
  if not slope.is_percent { return "{slope.rise}:{slope.run}" }
  match (slope.rise / 100, slope.rise / 10 % 10, slope.rise % 10) {
    (whole, 0, 0) => "{whole}%"
    (whole, tenths, 0) => "{whole}.{tenths}%"
    (whole, tenths, hundredths) => "{whole}.{tenths}{hundredths}%"
  }
}

fn spoken(measure: Measure) -> Str {
  if measure is :cross_slope { "cross slope" } else { measure.name }
}

fn numbers_in(text: Str) -> List<i128> {
  text.split_in(ascii_set(" :,")).filter_map(word => word.to_int().map(n => i128(n)))
}
