// Compares verdicts on small random sites with the slow model in testing/route_model.tests. How
// many barriers each piece has comes from the handwritten tables below, so this shares nothing with
// the code, but it only covers the sample limits. verdicts_under_random_limits.tests covers the
// others.
import random
import ./effort { Budget, Effort }
import ./survey
import ./testing/route_model { Edge, Stop, World, free, repair_for }
import ./testing/samples { county_limits, county_remedies, good_floor, good_parking }
import ./verdict

table PlacePiece | keyword: Str | fields: Str                         | barriers: Int | is_landing: Bool {
  room           | "room"       | good_floor                          | 0             | true
  small_room     | "room"       | "width=915 length=1525 slope=0:1"   | 1             | true
  tilted_room    | "room"       | "width=1525 length=1525 slope=1:20" | 1             | true
  parking        | "parking"    | good_parking                        | 0             | false
  bad_parking    | "parking"    | "width=2000 slope=0:1"              | 2             | false
  junction       | "junction"   | ""                                  | 0             | false
  landing        | "landing"    | good_floor                          | 0             | true
  bad_landing    | "landing"    | "width=915 slope=0:1"               | 1             | true
}

table LinkPiece | keyword: Str | fields: Str                                    | barriers: Int | rise: Int | is_one_way: Bool {
  gentle        | "path"       | "width=915 rise=900 run=18000 cross_slope=0:1" | 0             | 0         | false
  low_ramp      | "ramp"       | "width=915 rise=260 run=3120 cross_slope=0:1"  | 0             | 260       | false
  high_ramp     | "ramp"       | "width=915 rise=500 run=6000 cross_slope=0:1"  | 0             | 500       | false
  steep_ramp    | "ramp"       | "width=915 rise=300 run=3599 cross_slope=0:1"  | 1             | 300       | false
  long_ramp     | "ramp"       | "width=915 rise=900 run=10800 cross_slope=0:1" | 1             | 900       | false
  steps         | "steps"      | "rise=400"                                     | 1             | 400       | false
  door          | "door"       | "width=815 threshold=0 voting_day=unlocked"    | 0             | 0         | false
  one_way       | "door"       | "width=815 threshold=0 voting_day=one_way"     | 0             | 0         | true
  bad_one_way   | "door"       | "width=814 threshold=0 voting_day=one_way"     | 1             | 0         | true
  locked        | "door"       | "width=815 voting_day=locked"                  | 2             | 0         | false
}

type Join { piece: LinkPiece, from: Int, to: Int }

type Sketch {
  places: List<PlacePiece>,
  edges: List<Join>,
  arrivals: List<Int>,
  check_ins: List<Int>,
  booths: List<Int>,
}

// Places 0 and 1 are rooms, and the others are outside.
fn random_sketch(seed: Int) -> Sketch {
  var rng = random.new(seed)
  rooms: List<PlacePiece> = [:room, :room, :room, :small_room, :tilted_room]
  outside: List<PlacePiece> = [:parking, :bad_parking, :junction, :junction, :landing, :bad_landing]
  size = 3 + rng.below(4)
  places = List.filled_by(size, at => {
    if at < 2 { rooms[rng.below(rooms.size)] } else { outside[rng.below(outside.size)] }
  })

  edges = List.filled_by(size - 1 + rng.below(5), _ => {
    from = rng.below(size)
    to = (from + 1 + rng.below(size - 1)) % size
    Join { piece: LinkPiece.all[rng.below(LinkPiece.all.size)], from, to }
  })

  arrivals = List.filled_by(1 + rng.below(2), _ => 2 + rng.below(size - 2))
  check_ins = List.filled_by(1 + rng.below(2), _ => rng.below(2))
  booths = List.filled_by(1 + rng.below(2), _ => rng.below(2))
  Sketch { places, edges, arrivals, check_ins, booths }
}

fn Sketch.survey_text(self) -> Text {
  var text = "site Random\n"
  for at, piece in @places { text.add("{piece.keyword} p{at} {piece.fields}\n") }
  for at, edge in @edges {
    text.add("{edge.piece.keyword} e{at} p{edge.from} p{edge.to} {edge.piece.fields}\n")
  }

  for at in @arrivals { text.add("arrive p{at}\n") }
  for at in @check_ins { text.add("check_in p{at}\n") }
  for at in @booths { text.add("vote p{at}\n") }
  text
}

// The tables don't say which barriers have remedies, so this counts none as unremedied.
fn Sketch.world(self) -> World {
  World {
    max_rise: 760,
    places: @places.map(piece => Stop { cost: (piece.barriers, 0), is_landing: piece.is_landing }),
    edges: @edges.map(edge => Edge {
      from: edge.from,
      to: edge.to,
      rise: edge.piece.rise,
      cost: (edge.piece.barriers, 0),
      wrong_way: if edge.piece.is_one_way { (1, 0) } else { free },
    }),
    arrivals: @arrivals,
    check_ins: @check_ins,
    booths: @booths,
  }
}

fn Sketch.fewest_barriers(self) -> Int? { @world().least_cost().map(cost => cost.0) }

fn expect_count_matches_model(sketch: Sketch, effort: Effort) {
  expected = sketch.fewest_barriers()
  match verdict.of(survey.parse(sketch.survey_text()), county_limits(), county_remedies(), effort) {
    :passes(_) => expect expected == 0
    :unconnected(_) => expect expected is none
    :blocked(blocked) => {
      expect expected is some(fewest)
        and 1 <= blocked.lower_bound <= fewest <= blocked.barriers.size
      if effort is :exhaustive { expect blocked.lower_bound == blocked.barriers.size }

      // Nothing was left out: removing just the named barriers lets a voter through.
      expect sketch.world().can_vote(blocked.barriers.map(repair_for))
    }
  }
}

test "the verdict and the number of barriers match the model's" {
  set_time_limit(120s)
  for seed in 0..3000 { expect_count_matches_model(random_sketch(seed), :exhaustive) }
}

test "a search that runs out of effort has the same verdict, and a true lower bound" {
  set_time_limit(120s)
  for seed in 0..1500 {
    expect_count_matches_model(random_sketch(seed), :limited(Budget { choosing: seed % 5 * 2000 }))
  }
}

test "the random sites include passes, several barriers and no route" {
  costs = List.filled_by(200, seed => random_sketch(seed).fewest_barriers())
  expect costs.count(cost => cost == 0) >= 20
  expect costs.count(cost => cost is some(n) and n >= 3) >= 20
  expect costs.has(none)
}
