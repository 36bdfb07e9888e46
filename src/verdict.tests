import ./effort { Budget, Effort }
import ./faults { Fault }
import ./testing/samples { county_limits, door, garden, ramp, site_with }

// Each barrier, with the name of its place or link.
fn barriers_of(lines: [Text]) -> List<(Text, Fault)> {
  site = site_with(lines.join("\n"))
  :blocked(blocked) = of(site, county_limits()) else return []
  blocked.barriers.map(barrier => match barrier.spot {
    :place(id) => (site.places[id].name, barrier.fault)
    :link(id) => (site.links[id].name, barrier.fault)
  })
}

test "a site passes with one good route, whatever else it has" {
  site = site_with("steps front lot hall\nramp unmeasured lot hall\n{ramp("good lot hall", 760)}")
  expect of(site, county_limits()) is :passes(_)
}

test "barriers are named once each, in the order that they're met" {
  expect barriers_of([
    "door main porch hall width=800 voting_day=locked",
    "landing porch width=900 length=1525 slope=0:1",
    "steps front lot porch",
  ])
    == [
      ("front", :steps),
      ("porch", :too_small(:width, 900, 915)),
      ("main", :too_small(:width, 800, 815)),
      ("main", :unmeasured(:threshold)),
      ("main", :locked),
    ]
}

test "a way in with no way out fails, and so does the reverse" {
  ends = each("lot hall", "hall lot")
  expect barriers_of([door("main {ends}", "one_way")]) == [("main", :wrong_way)]
}

test "ramps that are fine alone need a landing between them" {
  expect barriers_of(["junction bend", ramp("low lot bend", 400), ramp("high bend hall", 361)])
    == [("bend", :no_landing(761, 760))]
}

test "neither a level path nor a door stands in for a landing" {
  level = each("path flat p q width=2000 rise=0 run=9000 cross_slope=0:1", door("gate p q"))
  lines = ["junction p", "junction q", ramp("low lot p", 400), level, ramp("high q hall", 400)]
  expect barriers_of(lines).map(((_, fault)) => fault) == [:no_landing(800, 760)]
}

test "a short landing is one barrier, and so is a ramp that's too high" {
  short = "landing mid width=915 length=1200 slope=0:1"
  expect barriers_of([short, ramp("low lot mid", 700), ramp("high mid hall", 700)])
    == [("mid", :too_small(:length, 1200, 1525))]
  expect barriers_of([ramp("long lot hall", 2000)]) == [("long", :too_high(:rise, 2000, 760))]
}

test "a room that's sure to be a landing once it meets its limits doesn't need one as well" {
  (fields, fault): (Str, Fault) = each(
    ("width=1600 length=1400 slope=0:1", Fault.too_small(:length, 1400, 1525)),
    ("width=1600 length=1600", Fault.unmeasured(:slope)),
  )
  expect barriers_of(["room mid {fields}", ramp("low lot mid", 700), ramp("high mid hall", 700)])
    == [("mid", fault)]
}

test "the largest rises add up without overflow" {
  most = Int.max_value()
  lines: List<Text> = ["junction p", "steps a lot p rise={most}", "steps b p hall rise={most}"]
  expect barriers_of(lines).has(("p", :no_landing(i128(most) * 2, 760)))
}

test "a site that isn't connected fails" {
  expect of(site_with(""), county_limits()) == :unconnected(:to_check_in)
}

test "an exhaustive search doesn't try every route through a yard that leads nowhere" {
  lines = garden(6, ends => "steps {ends}") + ["steps curb lot g0_0"]
  expect of(site_with(lines.join("\n")), county_limits(), [], :exhaustive)
    == :unconnected(:to_check_in)
}

test "a search that's cut short names no landing that the route can do without" {
  (low, middle, high) = (each(260, 300, 460), each(260, 300), each(260, 300, 460))
  ramps = [ramp("a lot p", low), ramp("b p q", middle), ramp("c q hall", high)].join("\n")
  site = site_with("junction p\njunction q\n{ramps}")
  effort = Effort.limited(Budget { choosing: each(0, 2000, 4000) })
  expect of(site, county_limits(), [], effort) is :blocked(blocked) and blocked.barriers.size == 1
}

// Ramps of 8% in a row from the parking space to the hall, with no landing between them.
fn ramps_in_a_row(runs: [Int]) -> List<Text> {
  stops = ["lot"] + List.filled_by(runs.size - 1, at => "j{at}") + ["hall"]
  stops[1..runs.size].map(name => "junction {name}") + List.filled_by(runs.size, at => {
    "ramp r{at} {stops[at]} {stops[at + 1]} width=915 slope=8% run={runs[at]} cross_slope=0%"
  })
}

test "a slope that rises too far can't be made to pass by cutting it up" {
  expect barriers_of(ramps_in_a_row([4750, 4750])) == []
  expect barriers_of(ramps_in_a_row([4755, 4755])) == [("j0", :no_landing(762, 760))]

  // These all come to 9,501 mm, and so rise 760.08 mm.
  (pieces, run) = (each(1..12), each(1..40))
  expect barriers_of(ramps_in_a_row(List.filled(pieces, run) + [9501 - pieces * run])) != []
}

test "slopes that give the largest rises are barriers, and overflow nothing" {
  most = Int.max_value()
  fields = "width=915 slope=100% run={most} cross_slope=0%"
  named = barriers_of(["junction bend", "ramp a lot bend {fields}", "ramp b bend hall {fields}"])
  expect named.has(("bend", :no_landing(2 * i128(most), 760)))
}
