import server/scenarios { CommandResult, run_command, write_file }
import ./testing/samples {
  county_limits, county_remedies, door, from_junction, good_door, good_floor, good_parking, ramp,
  search_site, site_with, steps, survey_with,
}
import ./testing/tool { with_tool }

// The names of the links on the best route.
fn best(lines: Str) -> Text {
  site = site_with(lines)
  found = search_site(site, county_limits(), county_remedies())
  found.route.links.map(id => site.links[id].name).join(" ")
}

fn missing_landings(lines: Str) -> List<Text> {
  site = site_with(lines)
  search_site(site, county_limits(), []).missing_landings.map(id => site.places[id].name)
}

const open = "{good_door} voting_day=unlocked"
const one_way = "{good_door} voting_day=one_way"

test "a longer route with no barriers beats a short one with steps" {
  expect best("""
    steps front lot hall
    junction yard
    {ramp("slope lot yard", 300)}
    door side yard hall {open}
    """)
    == "slope side side slope"
}

test "the way out can differ from the way in" {
  expect best("door out hall lot {one_way}\ndoor in lot hall {one_way}") == "in out"
}

test "a barrier that's met in both directions counts once" {
  // Counting each meeting would give 4 for the main door, and 3 for the other two.
  expect best("""
    door in lot hall width=1 threshold=99 voting_day=one_way
    door out hall lot width=1 threshold=0 voting_day=one_way
    door main lot hall width=1 threshold=99 voting_day=unlocked
    """)
    == "out out"
}

test "a dearer way in wins if it's also the only good way out" {
  expect best("""
    junction porch
    door a lot porch {one_way}
    door b porch hall width=1 threshold=0 voting_day=one_way
    door main lot hall width=1 threshold=99 voting_day=unlocked
    """)
    == "main main"
}

test "the voter has to get back to the same arrival" {
  links = best("""
    parking other {good_parking}
    arrive other
    door in lot hall {one_way}
    door out hall other {one_way}
    door gate other lot {open}
    """)

  // The loop is as good from either space.
  expect links == "in out gate" or links == "gate in out"
}

test "one usable arrival is enough, but a way out to another isn't" with scenarios {
  spaces = """
    arrive van
    parking van {good_parking}
    {door("front lot hall")}
    {door("side van hall")}
    """
  depot = survey_with(spaces, "Depot", lot: "parking lot width=2440 aisle=1524 slope=1%")
  mill = from_junction("Mill", [
    "junction street",
    "junction yard",
    door("in lot hall", "one_way"),
    door("out hall yard", "one_way"),
    door("gate yard street", "one_way"),
  ])
  with_tool(() => {
    write_file("depot", depot)
    write_file("mill", mill.replace("arrive lot", "arrive street lot"))
    stdout = """
      PASS Depot (depot)
        Route:
          Arrive at parking "van"
            door "side" to room "hall"
          Check in
          Vote
            door "side" to parking "van"
          Leave

      FAIL Mill (mill)
        Route with the fewest barriers:
          Arrive at junction "lot"
            door "in" to room "hall"
          Check in
          Vote
            door "in" to junction "lot"
          Leave
        1 barrier:
          1. door "in": opens only from the other side

      1 passed, 1 failed

      """
    expect run_command("--limits limits depot mill") == CommandResult { exit_code: 1, stdout }
  })
}

test "remedies break a tie, but don't outweigh a barrier" {
  high_steps = "steps high lot hall width=1000 rise=900"
  yard = "junction yard\nsteps low lot yard width=1000 rise=100"
  expect best("{high_steps}\n{yard}\ndoor side yard hall {open}") == "low side side low"
  expect best("{high_steps}\n{yard}\ndoor side yard hall {good_door} voting_day=locked")
    == "high high"
}

test "steps that a ramp fits are shown in place of nearer ones that none does" with scenarios {
  court = from_junction("Court", [
    steps("front lot hall", 900),
    "junction yard",
    steps("curb lot yard", 200),
    door("side yard hall"),
  ])
  with_tool(() => {
    write_file("court", court)
    stdout = """
      FAIL Court (court)
        Route with the fewest barriers:
          Arrive at junction "lot"
            steps "curb" to junction "yard"
            door "side" to room "hall"
          Check in
          Vote
            door "side" to junction "yard"
            steps "curb" to junction "lot"
          Leave
        1 barrier:
          1. steps "curb": a wheelchair can't use steps
             Remedy: 12 ft portable ramp

      0 passed, 1 failed

      """
    expect run_command("--limits limits --remedies remedies court")
      == CommandResult { exit_code: 1, stdout }
  })
}

test "a side trip to a landing isn't taken, even when the rise calls for one" {
  expect best("""
    junction bend
    landing rest {good_floor}
    {ramp("low lot bend", 500)}
    {ramp("high bend hall", 500)}
    path aside bend rest width=915 rise=0 run=900 cross_slope=0:1
    """)
    == "low high high low"
}

test "any one arrival will do, even a junction" {
  expect best("steps curb lot street\njunction street\narrive street\ndoor main street hall {open}")
    == "main main"
}

test "one new landing serves the way up and the way down" {
  ramps = [ramp("a lot p", 300), ramp("b p q", 300), ramp("c q hall", 300)].join("\n")
  expect missing_landings("junction p\njunction q\n{ramps}").size == 1
}

test "a new landing goes where a remedy can make one" {
  var limits = county_limits()
  limits.room.min_length = 1220
  site = site_with("""
    junction porch
    room lobby width=1600 length=1400 slope=0:1
    junction foot
    {ramp("low lot porch", 500)}
    door outer porch lobby {open}
    door inner lobby foot {open}
    {ramp("high foot hall", 500)}
    """)
  found = search_site(site, limits, county_remedies())
  expect found.missing_landings.map(id => site.places[id].name) == ["lobby"]
}

test "--exhaustive finds the fewest barriers in a row of ramps with steps beside them"
    with scenarios {
  stops = ["lot"] + List.filled_by(11, at => "j{at + 1}") + ["hall"]
  var lines = stops[1..12].map(name => "junction {name}"), way_in = "", way_out = "", barriers = ""
  for n in 1..=12 {
    (from, to) = (stops[n - 1], stops[n])
    lines += [ramp("r{n} {from} {to}", 400), steps("s{n} {from} {to}", 390)]
    way_in.add("\n      ramp \"r{n}\" to {if n < 12 { "junction" } else { "room" }} \"{to}\"")
    way_out = "\n      ramp \"r{n}\" to junction \"{from}\"{way_out}"
  }

  for n in 1..12 {
    barriers.add("\n    {n}. junction \"j{n}\": needs a landing, ")
    barriers.add("as the rise between landings is 4800 mm, over the maximum of 760 mm")
  }

  with_tool(() => {
    write_file("bluff", from_junction("Bluff", lines))
    stdout = """
      FAIL Bluff (bluff)
        Route with the fewest barriers:
          Arrive at junction "lot"{way_in}
          Check in
          Vote{way_out}
          Leave
        11 barriers:{barriers}

      0 passed, 1 failed

      """
    expect run_command("--limits limits --exhaustive bluff")
      == CommandResult { exit_code: 1, stdout }
  })
}

test "a site that isn't connected has no route" {
  expect best("") fails Unconnected { leg: :to_check_in, .. }
  var site = site_with("door main lot hall\nroom annex")
  site.booths = [PlaceId(2)]
  expect search_site(site, county_limits(), []) fails Unconnected { leg: :to_booth, .. }
}
