// Compares verdicts on small random sites with a slow model, which tries every set of repairs. The
// model knows how many barriers each piece has from the tables below, and calls none of the code.
import random
import ./samples { county_limits, county_remedies, good_floor, good_parking }
import ./search { Effort }
import ./survey
import ./verdict

const max_rise = 760

table PlacePiece | keyword: Str | fields: Str                         | barriers: Int | is_landing: Bool {
  room           | "room"       | good_floor                          | 0             | true
  small_room     | "room"       | "width=915 length=1525 slope=0:1"   | 1             | true
  tilted_room    | "room"       | "width=1525 length=1525 slope=1:20" | 1             | false
  parking        | "parking"    | good_parking                        | 0             | false
  bad_parking    | "parking"    | "width=2000 slope=0:1"              | 2             | false
  junction       | "junction"   | ""                                  | 0             | false
  landing        | "landing"    | good_floor                          | 0             | true
  bad_landing    | "landing"    | "width=915 slope=0:1"               | 1             | true
}

table LinkPiece | keyword: Str | fields: Str                                    | barriers: Int | rise: Int | is_one_way: Bool {
  gentle        | "path"       | "width=915 rise=900 run=18000 cross_slope=0:1" | 0             | 0         | false
  low_ramp      | "ramp"       | "width=915 rise=260 run=3120 cross_slope=0:1"  | 0             | 260       | false
  high_ramp     | "ramp"       | "width=915 rise=500 run=6000 cross_slope=0:1"  | 0             | 500       | false
  steep_ramp    | "ramp"       | "width=915 rise=300 run=3599 cross_slope=0:1"  | 1             | 300       | false
  long_ramp     | "ramp"       | "width=915 rise=900 run=10800 cross_slope=0:1" | 1             | max_rise  | false
  steps         | "steps"      | "rise=400"                                     | 1             | 400       | false
  door          | "door"       | "width=815 threshold=0 voting_day=unlocked"    | 0             | 0         | false
  one_way       | "door"       | "width=815 threshold=0 voting_day=one_way"     | 0             | 0         | true
  bad_one_way   | "door"       | "width=814 threshold=0 voting_day=one_way"     | 1             | 0         | true
  locked        | "door"       | "width=815 voting_day=locked"                  | 2             | 0         | false
}

type Edge { piece: LinkPiece, from: Int, to: Int }

type World {
  places: List<PlacePiece>,
  edges: List<Edge>,
  arrivals: List<Int>,
  check_ins: List<Int>,
  booths: List<Int>,
}

type Repair = place(Int) | add_landing(Int) | link(Int) | open_both_ways(Int)

// Places 0 and 1 are rooms, and the others are outside.
fn random_world(seed: Int) -> World {
  var rng = random.new(seed)
  rooms: List<PlacePiece> = [:room, :room, :room, :small_room, :tilted_room]
  outside: List<PlacePiece> = [:parking, :bad_parking, :junction, :junction, :landing, :bad_landing]
  size = 3 + rng.below(4)
  places = List.filled_by(size, at => {
    if at < 2 { rooms[rng.below(rooms.size)] } else { outside[rng.below(outside.size)] }
  })

  edges = List.filled_by(size - 1 + rng.below(5), _ => {
    from = rng.below(size)
    to = (from + 1 + rng.below(size - 1)) % size
    Edge { piece: LinkPiece.all[rng.below(LinkPiece.all.size)], from, to }
  })

  arrivals = List.filled_by(1 + rng.below(2), _ => 2 + rng.below(size - 2))
  check_ins = List.filled_by(1 + rng.below(2), _ => rng.below(2))
  booths = List.filled_by(1 + rng.below(2), _ => rng.below(2))
  World { places, edges, arrivals, check_ins, booths }
}

fn World.survey_text(self) -> Text {
  var text = "site Random\n"
  for at, piece in @places { text.add("{piece.keyword} p{at} {piece.fields}\n") }
  for at, edge in @edges {
    text.add("{edge.piece.keyword} e{at} p{edge.from} p{edge.to} {edge.piece.fields}\n")
  }

  for at in @arrivals { text.add("arrive p{at}\n") }
  for at in @check_ins { text.add("check_in p{at}\n") }
  for at in @booths { text.add("vote p{at}\n") }
  text
}

// Each repair that could help, and how many barriers it removes.
fn World.repairs(self) -> List<(Repair, Int)> {
  var repairs = List<(Repair, Int)>()
  for at, piece in @places {
    if piece.barriers > 0 { repairs.push((:place(at), piece.barriers)) }
    if not piece.is_landing { repairs.push((:add_landing(at), 1)) }
  }

  for at, edge in @edges {
    if edge.piece.barriers > 0 { repairs.push((:link(at), edge.piece.barriers)) }
    if edge.piece.is_one_way { repairs.push((:open_both_ways(at), 1)) }
  }

  repairs
}

// A state is a place, the rise since a landing, and how many of check-in and voting are done.
fn World.can_vote_from(self, arrival: Int, made: [Repair]) -> Bool {
  var states: List<(Int, Int, Int)> = [(arrival, 0, 0)], next = 0
  while states.get(next) is some((here, risen, done)) {
    next += 1
    if @places[here].barriers > 0 and not made.has(:place(here)) { continue }
    if done == 2 and here == arrival { return true }
    if done == 0 and @check_ins.has(here) { states.push_unique((here, risen, 1)) }
    if done == 1 and @booths.has(here) { states.push_unique((here, risen, 2)) }
    start = if @places[here].is_landing or made.has(:add_landing(here)) { 0 } else { risen }
    for at, edge in @edges {
      if edge.piece.barriers > 0 and not made.has(:link(at)) { continue }
      total = start + edge.piece.rise
      if total > max_rise { continue }
      if edge.from == here { states.push_unique((edge.to, total, done)) }
      if edge.to == here and (not edge.piece.is_one_way or made.has(:open_both_ways(at))) {
        states.push_unique((edge.from, total, done))
      }
    }
  }

  false
}

fn World.can_vote(self, made: [Repair]) -> Bool {
  @arrivals.any(arrival => @can_vote_from(arrival, made))
}

// The least cost of those `undecided` repairs that, with `made`, let a voter through.
fn World.least_cost(self, made: [Repair], undecided: [(Repair, Int)]) -> Int? {
  if @can_vote(made) { return 0 }
  if not @can_vote(made + undecided.map(((repair, _)) => repair)) { return none }
  (first, cost) = undecided[0]
  without = @least_cost(made, undecided[1..])
  including = cost + try @least_cost(made + [first], undecided[1..])
  min(including, without else including)
}

fn expect_model_agrees(world: World, effort: Effort) {
  expected = world.least_cost([], world.repairs())
  match verdict.of(survey.parse(world.survey_text()), county_limits(), county_remedies(), effort) {
    :passes(_) => expect expected == 0
    :unconnected(_) => expect expected is none
    :blocked(blocked) => {
      expect expected is some(fewest)
        and 1 <= blocked.lower_bound <= fewest <= blocked.barriers.size
      if effort is :exhaustive { expect blocked.lower_bound == blocked.barriers.size }

      // Nothing was left out: removing just the named barriers lets a voter through.
      expect world.can_vote(blocked.barriers.map(barrier => match (barrier.spot, barrier.fault) {
        (:place(id), :no_landing(_, _)) => Repair.add_landing(Int(id))
        (:place(id), _) => Repair.place(Int(id))
        (:link(id), :wrong_way) => Repair.open_both_ways(Int(id))
        (:link(id), _) => Repair.link(Int(id))
      }))
    }
  }
}

test "the verdict and the number of barriers match the model's" {
  set_time_limit(120s)
  for seed in 0..3000 { expect_model_agrees(random_world(seed), :exhaustive) }
}

test "a search that runs out of effort has the same verdict, and a true lower bound" {
  set_time_limit(120s)
  for seed in 0..1500 {
    expect_model_agrees(random_world(seed), :limited(seed % 5 * 2000))
  }
}

test "the random sites include passes, several barriers and no route" {
  costs = List.filled_by(200, seed => {
    world = random_world(seed)
    world.least_cost([], world.repairs())
  })

  expect costs.count(cost => cost == 0) >= 20
  expect costs.count(cost => cost is some(n) and n >= 3) >= 20
  expect costs.has(none)
}
