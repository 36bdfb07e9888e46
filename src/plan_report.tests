// What --plan adds to the reports, and the list of what to bring.
import server/scenarios { CommandResult, run_command, write_file }
import ./testing/samples {
  door, from_junction, good_floor, landing, level, limits_text, ramp, remedies_text, steps,
  survey_with,
}
import ./testing/tool { with_tool }

fn front(width: Int = 900, threshold: Int = 0) -> Text {
  door("front porch hall", width: width, threshold: threshold)
}

// A survey whose voters go from the lot to a porch by `approach`, and then into the hall.
fn with_porch(
  approach: Str = level("walk lot porch"),
  entrance: Str = front(),
  hall: Str = good_floor,
) -> Text {
  survey_with("{landing("porch")}\n{approach}\n{entrance}", hall: hall)
}

const nothing_added = ""
const no_plan = "  No plan: the listed remedies can't open this site.\n"

// `way_in` has each link and the place that it leads to. The way out is the same.
fn plan(items: [Str], way_in: [(Str, Str)], arrival: Str = "lot") -> Text {
  heading = "{items.size} item{if items.size == 1 { "" } else { "s" }}"
  var text = "  Plan, {heading}:\n", way_out = "", here: Text = "parking \"{arrival}\""
  for at, item in items { text.add("    {at + 1}. {item}\n") }
  text.add("  Route with the plan:\n    Arrive at {here}\n")
  for (link, place) in way_in {
    text.add("      {link} to {place}\n")
    way_out = "      {link} to {here}\n{way_out}"
    here = place
  }

  text + "    Check in\n    Vote\n{way_out}    Leave\n"
}

fn porch_plan(items: [Str], approach: Str = `path "walk"`) -> Text {
  plan(items, [(approach, `landing "porch"`), (`door "front"`, `room "hall"`)])
}

// --plan adds each site's text to the end of its report, and the summary after the totals. It
// changes nothing else.
fn expect_plans(sites: [(Text, Text)], summary: [Str]) {
  var command = "--limits limits --remedies remedies"
  for at, (text, _) in sites {
    write_file("s{at}", text)
    command.add(" s{at}")
  }

  before = run_command(command)
  var expected = "", reports = before.stdout.split_text("\n\n").list()
  totals = reports.pop() else panic("the totals come last")
  for at, report in reports { expected.add("{report}\n{sites[at].1}\n") }
  expect run_command("{command} --plan")
    == CommandResult { ..before, stdout: "{expected}{totals}{summary.join("\n")}\n" }
}

const school = """
  site "Lincoln Elementary"
  arrive "accessible space"
  check_in gym
  vote gym
  parking "accessible space" width=2500 aisle=1200 slope=1:60
  junction curbfoot
  junction curbtop
  landing porch width=2000 length=2000 slope=1:60
  room corridor width=1200 length=20000 slope=0:1
  room gym width=15000 length=25000 slope=0:1
  path crossing "accessible space" curbfoot width=1500 rise=20 run=6000 cross_slope=1:60
  steps curb curbfoot curbtop width=3000 rise=150
  path walk curbtop porch width=1500 rise=100 run=12000 cross_slope=1:55
  door main porch corridor width=900 threshold=20 voting_day=locked
  door gymdoor corridor gym width=780 threshold=0 voting_day=unlocked
  """

test "a plan lists its items as the voter meets them" with scenarios {
  items: List<Str> = [
    `parking "accessible space": Cone off the next space`,
    `steps "curb": 6 ft portable ramp`,
    `door "main": Threshold ramp`,
    `door "main": Unlock it, and post a worker there`,
    `room "corridor": Move the tables and chairs`,
    `door "gymdoor": Offset hinges`,
  ]
  way_in: List<(Str, Str)> = [
    (`path "crossing"`, `junction "curbfoot"`),
    (`steps "curb"`, `junction "curbtop"`),
    (`path "walk"`, `landing "porch"`),
    (`door "main"`, `room "corridor"`),
    (`door "gymdoor"`, `room "gym"`),
  ]
  with_tool(() => {
    sites: List<(Text, Text)> = [(school, plan(items, way_in, "accessible space"))]
    expect_plans(sites, [
      "With remedies, 1 can be opened and 0 can't",
      "To bring:",
      "  1 x Threshold ramp",
      "  1 x 6 ft portable ramp",
      "  1 x Unlock it, and post a worker there",
      "  1 x Offset hinges",
      "  1 x Cone off the next space",
      "  1 x Move the tables and chairs",
    ])
  })
}

test "a plan may take another route than the one with the fewest barriers" with scenarios {
  site = """
    {with_porch(steps(`"front steps" lot porch`, 900))}
    {landing("yard")}
    path "side walk" lot yard width=1200 rise=100 run=20000 cross_slope=1:60
    {door("side yard hall", "locked", threshold: 20)}
    """
  by_the_side = plan(
    [`door "side": Threshold ramp`, `door "side": Unlock it, and post a worker there`],
    [(`path "side walk"`, `landing "yard"`), (`door "side"`, `room "hall"`)],
  )
  with_tool(() => {
    sites: List<(Text, Text)> = [(site, by_the_side)]
    expect_plans(sites, [
      "With remedies, 1 can be opened and 0 can't",
      "To bring:",
      "  1 x Threshold ramp",
      "  1 x Unlock it, and post a worker there",
    ])
  })
}

// The ramp uses up all the rise that's allowed.
fn door_above_long_ramp(threshold: Int) -> Text {
  survey_with("""
    junction top
    {ramp(`"long ramp" lot top`, 760)}
    {door("front top hall", threshold: threshold)}
    """)
}

test "a remedy that's offered may add too much rise" with scenarios {
  exempt_ramp = plan(
    [`door "front": 12 ft portable ramp`],
    [(`ramp "long ramp"`, `junction "top"`), (`door "front"`, `room "hall"`)],
  )
  with_tool(() => {
    sites: List<(Text, Text)> = [
      (door_above_long_ramp(threshold: 150), exempt_ramp),
      (door_above_long_ramp(threshold: 200), no_plan),
    ]
    expect_plans(sites, [
      "With remedies, 1 can be opened and 1 can't",
      "To bring:",
      "  1 x 12 ft portable ramp",
    ])
  })
}

test "one enlargement may remove two barriers, but two don't add up" with scenarios {
  with_tool(() => {
    more = `enlarge "Take off the door stop" for=door width=40`
    write_file("remedies", "enlarge \"Fold the screen\" for=room width=600\n{remedies_text}{more}")
    sites: List<(Text, Text)> = [
      (
        with_porch(hall: "width=1000 length=1200 slope=0:1"),
        porch_plan([`room "hall": Move the tables and chairs`]),
      ),
      (with_porch(entrance: front(width: 740)), no_plan),
      (
        with_porch(entrance: door("front hall porch", "one_way")),
        porch_plan([`door "front": Unlock it, and post a worker there`]),
      ),
    ]
    expect_plans(sites, [
      "With remedies, 2 can be opened and 1 can't",
      "To bring:",
      "  1 x Unlock it, and post a worker there",
      "  1 x Move the tables and chairs",
    ])
  })
}

test "a room can be made a landing, and a portable ramp leaves a link's other barriers"
    with scenarios {
  small_lobby = survey_with("""
    junction foot
    room lobby width=1300 length=1300 slope=0:1
    {landing("porch")}
    {ramp("lower lot foot", 500)}
    {door("outer foot lobby")}
    {ramp("upper lobby porch", 500)}
    {door("inner porch hall")}
    """)
  larger_lobby = plan(
    [`room "lobby": Move the tables and chairs`],
    [
      (`ramp "lower"`, `junction "foot"`),
      (`door "outer"`, `room "lobby"`),
      (`ramp "upper"`, `landing "porch"`),
      (`door "inner"`, `room "hall"`),
    ],
  )
  apron = "path apron lot porch width=1500 rise=120 run=1200"
  with_tool(() => {
    write_file("limits", limits_text.replace("1525  min_length=1525", "1200  min_length=1200"))
    sites: List<(Text, Text)> = [
      (small_lobby, larger_lobby),
      (
        with_porch("{apron} cross_slope=1:60"),
        porch_plan([`path "apron": 6 ft portable ramp`], `path "apron"`),
      ),
      (with_porch("{apron} cross_slope=1:30"), no_plan),
    ]
    expect_plans(sites, [
      "With remedies, 2 can be opened and 1 can't",
      "To bring:",
      "  1 x 6 ft portable ramp",
      "  1 x Move the tables and chairs",
    ])
  })
}

fn stocked_remedies() -> Text {
  remedies_text
    .replace("run=305", "run=305 stock=1")
    .replace("run=1820", "run=1820 stock=1")
    .replace("run=3640", "run=3640 stock=0")
}

fn with_curb(rise: Int, entrance: Str = front()) -> Text {
  with_porch(steps("curb lot porch", rise), entrance)
}

fn curb_plan(items: [Str]) -> Text { porch_plan(items, `steps "curb"`) }

test "what to bring is totaled over the plans, and held against the stock" with scenarios {
  with_tool(() => {
    write_file("remedies", stocked_remedies())
    sites: List<(Text, Text)> = [
      (with_porch(), nothing_added),
      (
        with_curb(150, front(threshold: 20)),
        curb_plan([`steps "curb": 6 ft portable ramp`, `door "front": Threshold ramp`]),
      ),
      (
        with_curb(100, front(width: 790)),
        curb_plan([`steps "curb": 6 ft portable ramp`, `door "front": Offset hinges`]),
      ),
      (with_curb(300), curb_plan([`steps "curb": 12 ft portable ramp`])),
      (with_curb(150, front().replace("threshold=0", "threshold=?")), no_plan),
      (with_porch(entrance: ""), no_plan),
    ]
    expect_plans(sites, [
      "With remedies, 3 can be opened and 2 can't",
      "To bring:",
      "  1 x Threshold ramp",
      "  2 x 6 ft portable ramp (1 short)",
      "  1 x 12 ft portable ramp (1 short)",
      "  1 x Offset hinges",
    ])
  })
}

test "a site that passes or can't be checked gets no plan, and isn't counted" with scenarios {
  with_tool(() => {
    write_file("remedies", stocked_remedies())
    sites: List<(Text, Text)> = [
      (with_porch(), nothing_added),
      ("site Bad\nstairs a b c\n", nothing_added),
    ]
    expect_plans(sites, ["With remedies, 0 can be opened and 0 can't"])
  })
}

test "a site has no plan if its booth isn't connected, or its lock wasn't surveyed" with scenarios {
  annex = from_junction("Annex", ["room gym {good_floor}", door("main lot hall")])
  with_tool(() => {
    write_file("annex", annex.replace("vote hall", "vote gym"))
    write_file("lodge", from_junction("Lodge", [door("main lot hall", "?")]))
    stdout = """
      FAIL Annex (annex)
        The survey has no way from check-in to a booth.
        No plan: the listed remedies can't open this site.

      FAIL Lodge (lodge)
        Route with the fewest barriers:
          Arrive at junction "lot"
            door "main" to room "hall"
          Check in
          Vote
            door "main" to junction "lot"
          Leave
        1 barrier:
          1. door "main": the survey doesn't say whether it's unlocked on voting day
             Survey this, and check again.
        No plan: the listed remedies can't open this site.

      0 passed, 2 failed
      With remedies, 0 can be opened and 2 can't

      """
    expect run_command("--limits limits --remedies remedies --plan annex lodge")
      == CommandResult { exit_code: 1, stdout }
  })
}

test "stock changes nothing without --plan, and --plan needs --remedies" with scenarios {
  with_tool(() => {
    write_file("school", school)
    write_file("stocked", stocked_remedies())
    expect run_command("--limits limits --remedies stocked school")
      == run_command("--limits limits --remedies remedies school")

    result = run_command("--limits limits --plan school")
    expect result.exit_code == 2 and result.stdout == ""
    expect result.stderr.contains("--plan needs --remedies")
  })
}
