// Runs the real main with --plan, on the cases that the owner gave.
import server/scenarios { CommandResult, run_command, write_file }
import ./testing/samples { limits_text, remedies_text }
import ./testing/tool { with_tool }

const hall = "room hall width=6000 length=9000 slope=0:1"
const porch = "landing porch width=2000 length=2000 slope=1:60"
const walk = "path walk lot porch width=1500 rise=0 run=9000 cross_slope=1:60"

// Each of these lines is added to a survey that has a good parking space.
fn survey(lines: [Str]) -> Text {
  "site Sample\narrive lot\ncheck_in hall\nvote hall\n"
    + "parking lot width=2500 aisle=1600 slope=1:60\n{lines.join("\n")}"
}

const no_plan = "  No plan: the listed remedies can't open this site.\n"

fn plan(heading: Str, items: [Str], arrival: Str, way_in: [(Str, Str)]) -> Text {
  var text = "  Plan, {heading}:\n", way_out = "", here: Text = "parking \"{arrival}\""
  for at, item in items { text.add("    {at + 1}. {item}\n") }
  text.add("  Route with the plan:\n    Arrive at {here}\n")
  for (link, place) in way_in {
    text.add("      {link} to {place}\n")
    way_out = "      {link} to {here}\n{way_out}"
    here = place
  }

  text + "    Check in\n    Vote\n{way_out}    Leave\n"
}

// --plan adds each site's text to the end of its report, and the summary after the totals. It
// changes nothing else.
fn expect_plans(sites: [(Text, Text)], summary: [Str]) {
  var command = "--limits limits --remedies remedies"
  for at, (text, _) in sites {
    write_file("s{at}", text)
    command.add(" s{at}")
  }

  before = run_command(command)
  var expected = "", reports = before.stdout.split_text("\n\n").list()
  totals = reports.pop() else panic("the totals come last")
  for at, report in reports { expected.add("{report}\n{sites[at].1}\n") }
  expect run_command("{command} --plan")
    == CommandResult { ..before, stdout: "{expected}{totals}{summary.join("\n")}\n" }
}

const school = """
  site "Lincoln Elementary"
  arrive "accessible space"
  check_in gym
  vote gym
  parking "accessible space" width=2500 aisle=1200 slope=1:60
  junction curbfoot
  junction curbtop
  landing porch width=2000 length=2000 slope=1:60
  room corridor width=1200 length=20000 slope=0:1
  room gym width=15000 length=25000 slope=0:1
  path crossing "accessible space" curbfoot width=1500 rise=20 run=6000 cross_slope=1:60
  steps curb curbfoot curbtop width=3000 rise=150
  path walk curbtop porch width=1500 rise=100 run=12000 cross_slope=1:55
  door main porch corridor width=900 threshold=20 voting_day=locked
  door gymdoor corridor gym width=780 threshold=0 voting_day=unlocked
  """

test "a plan lists its items as the voter meets them" with scenarios {
  with_tool(() => {
    sites: List<(Text, Text)> = [
      (
        school,
        plan(
          "6 items",
          [
            `parking "accessible space": Cone off the next space`,
            `steps "curb": 6 ft portable ramp`,
            `door "main": Threshold ramp`,
            `door "main": Unlock it, and post a worker there`,
            `room "corridor": Move the tables and chairs`,
            `door "gymdoor": Offset hinges`,
          ],
          "accessible space",
          [
            (`path "crossing"`, `junction "curbfoot"`),
            (`steps "curb"`, `junction "curbtop"`),
            (`path "walk"`, `landing "porch"`),
            (`door "main"`, `room "corridor"`),
            (`door "gymdoor"`, `room "gym"`),
          ],
        ),
      ),
    ]
    expect_plans(sites, [
      "With remedies, 1 can be opened and 0 can't",
      "To bring:",
      "  1 x Threshold ramp",
      "  1 x 6 ft portable ramp",
      "  1 x Unlock it, and post a worker there",
      "  1 x Offset hinges",
      "  1 x Cone off the next space",
      "  1 x Move the tables and chairs",
    ])
  })
}

test "a plan may take another route than the one with the fewest barriers" with scenarios {
  with_tool(() => {
    sites: List<(Text, Text)> = [
      (
        survey([
          hall,
          porch,
          "landing yard width=2000 length=2000 slope=1:60",
          `steps "front steps" lot porch width=3000 rise=900`,
          "door front porch hall width=900 threshold=0 voting_day=unlocked",
          `path "side walk" lot yard width=1200 rise=100 run=20000 cross_slope=1:60`,
          "door side yard hall width=900 threshold=20 voting_day=locked",
        ]),
        plan(
          "2 items",
          [`door "side": Threshold ramp`, `door "side": Unlock it, and post a worker there`],
          "lot",
          [(`path "side walk"`, `landing "yard"`), (`door "side"`, `room "hall"`)],
        ),
      ),
    ]
    expect_plans(sites, [
      "With remedies, 1 can be opened and 0 can't",
      "To bring:",
      "  1 x Threshold ramp",
      "  1 x Unlock it, and post a worker there",
    ])
  })
}

test "a remedy that's offered may add too much rise" with scenarios {
  with_tool(() => {
    sites: List<(Text, Text)> = [
      (
        survey([
          hall,
          "junction top",
          `ramp "long ramp" lot top width=1000 rise=760 run=9120 cross_slope=1:60`,
          "door front top hall width=900 threshold=150 voting_day=unlocked",
        ]),
        plan("1 item", [`door "front": 12 ft portable ramp`], "lot", [
          (`ramp "long ramp"`, `junction "top"`),
          (`door "front"`, `room "hall"`),
        ]),
      ),
      (
        survey([
          hall,
          "junction top",
          `ramp "long ramp" lot top width=1000 rise=760 run=9120 cross_slope=1:60`,
          "door front top hall width=900 threshold=200 voting_day=unlocked",
        ]),
        no_plan,
      ),
    ]
    expect_plans(sites, [
      "With remedies, 1 can be opened and 1 can't",
      "To bring:",
      "  1 x 12 ft portable ramp",
    ])
  })
}

test "one enlargement may remove two barriers, but two don't add up" with scenarios {
  with_tool(() => {
    more = `enlarge "Take off the door stop" for=door width=40`
    write_file("remedies", "enlarge \"Fold the screen\" for=room width=600\n{remedies_text}{more}")
    sites: List<(Text, Text)> = [
      (
        survey([
          "room hall width=1000 length=1200 slope=0:1",
          porch,
          walk,
          "door front porch hall width=900 threshold=0 voting_day=unlocked",
        ]),
        plan("1 item", [`room "hall": Move the tables and chairs`], "lot", [
          (`path "walk"`, `landing "porch"`),
          (`door "front"`, `room "hall"`),
        ]),
      ),
      (
        survey([
          hall,
          porch,
          walk,
          "door front porch hall width=740 threshold=0 voting_day=unlocked",
        ]),
        no_plan,
      ),
      (
        survey([
          hall,
          porch,
          walk,
          "door front hall porch width=900 threshold=0 voting_day=one_way",
        ]),
        plan("1 item", [`door "front": Unlock it, and post a worker there`], "lot", [
          (`path "walk"`, `landing "porch"`),
          (`door "front"`, `room "hall"`),
        ]),
      ),
    ]
    expect_plans(sites, [
      "With remedies, 2 can be opened and 1 can't",
      "To bring:",
      "  1 x Unlock it, and post a worker there",
      "  1 x Move the tables and chairs",
    ])
  })
}

test "a room can be made a landing, and a portable ramp leaves a link's other barriers"
    with scenarios {
  with_tool(() => {
    write_file("limits", limits_text.replace("1525  min_length=1525", "1200  min_length=1200"))
    sites: List<(Text, Text)> = [
      (
        survey([
          hall,
          "junction foot",
          "room lobby width=1300 length=1300 slope=0:1",
          porch,
          "ramp lower lot foot width=1000 rise=500 run=6000 cross_slope=1:60",
          "door outer foot lobby width=900 threshold=0 voting_day=unlocked",
          "ramp upper lobby porch width=1000 rise=500 run=6000 cross_slope=1:60",
          "door inner porch hall width=900 threshold=0 voting_day=unlocked",
        ]),
        plan("1 item", [`room "lobby": Move the tables and chairs`], "lot", [
          (`ramp "lower"`, `junction "foot"`),
          (`door "outer"`, `room "lobby"`),
          (`ramp "upper"`, `landing "porch"`),
          (`door "inner"`, `room "hall"`),
        ]),
      ),
      (
        survey([
          hall,
          porch,
          "path apron lot porch width=1500 rise=120 run=1200 cross_slope=1:60",
          "door front porch hall width=900 threshold=0 voting_day=unlocked",
        ]),
        plan("1 item", [`path "apron": 6 ft portable ramp`], "lot", [
          (`path "apron"`, `landing "porch"`),
          (`door "front"`, `room "hall"`),
        ]),
      ),
      (
        survey([
          hall,
          porch,
          "path apron lot porch width=1500 rise=120 run=1200 cross_slope=1:30",
          "door front porch hall width=900 threshold=0 voting_day=unlocked",
        ]),
        no_plan,
      ),
    ]
    expect_plans(sites, [
      "With remedies, 2 can be opened and 1 can't",
      "To bring:",
      "  1 x 6 ft portable ramp",
      "  1 x Move the tables and chairs",
    ])
  })
}

fn stocked_remedies() -> Text {
  remedies_text
    .replace("run=305", "run=305 stock=1")
    .replace("run=1820", "run=1820 stock=1")
    .replace("run=3640", "run=3640 stock=0")
}

test "what to bring is totaled over the plans, and held against the stock" with scenarios {
  with_tool(() => {
    write_file("remedies", stocked_remedies())
    sites: List<(Text, Text)> = [
      (
        survey([
          hall,
          porch,
          walk,
          "door front porch hall width=900 threshold=0 voting_day=unlocked",
        ]),
        "",
      ),
      (
        survey([
          hall,
          porch,
          "steps curb lot porch width=2000 rise=150",
          "door front porch hall width=900 threshold=20 voting_day=unlocked",
        ]),
        plan(
          "2 items",
          [`steps "curb": 6 ft portable ramp`, `door "front": Threshold ramp`],
          "lot",
          [(`steps "curb"`, `landing "porch"`), (`door "front"`, `room "hall"`)],
        ),
      ),
      (
        survey([
          hall,
          porch,
          "steps curb lot porch width=2000 rise=100",
          "door front porch hall width=790 threshold=0 voting_day=unlocked",
        ]),
        plan(
          "2 items",
          [`steps "curb": 6 ft portable ramp`, `door "front": Offset hinges`],
          "lot",
          [(`steps "curb"`, `landing "porch"`), (`door "front"`, `room "hall"`)],
        ),
      ),
      (
        survey([
          hall,
          porch,
          "steps curb lot porch width=2000 rise=300",
          "door front porch hall width=900 threshold=0 voting_day=unlocked",
        ]),
        plan("1 item", [`steps "curb": 12 ft portable ramp`], "lot", [
          (`steps "curb"`, `landing "porch"`),
          (`door "front"`, `room "hall"`),
        ]),
      ),
      (
        survey([
          hall,
          porch,
          "steps curb lot porch width=2000 rise=150",
          "door front porch hall width=900 threshold=? voting_day=unlocked",
        ]),
        no_plan,
      ),
      (survey([hall, porch, walk]), no_plan),
    ]
    expect_plans(sites, [
      "With remedies, 3 can be opened and 2 can't",
      "To bring:",
      "  1 x Threshold ramp",
      "  2 x 6 ft portable ramp (1 short)",
      "  1 x 12 ft portable ramp (1 short)",
      "  1 x Offset hinges",
    ])
  })
}

test "a site that passes or can't be checked gets no plan, and isn't counted" with scenarios {
  with_tool(() => {
    write_file("remedies", stocked_remedies())
    sites: List<(Text, Text)> = [
      (
        survey([
          hall,
          porch,
          walk,
          "door front porch hall width=900 threshold=0 voting_day=unlocked",
        ]),
        "",
      ),
      ("site Bad\nstairs a b c\n", ""),
    ]
    expect_plans(sites, ["With remedies, 0 can be opened and 0 can't"])
  })
}

test "stock changes nothing without --plan, and --plan needs --remedies" with scenarios {
  with_tool(() => {
    write_file("school", school)
    write_file("stocked", stocked_remedies())
    expect run_command("--limits limits --remedies stocked school")
      == run_command("--limits limits --remedies remedies school")

    result = run_command("--limits limits --plan school")
    expect result.exit_code == 2 and result.stdout == ""
    expect result.stderr.contains("--plan needs --remedies")
  })
}
