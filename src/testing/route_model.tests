// A slow model of the search. It tries every set of repairs to a site, and asks of each whether a
// voter could then get through. It calls none of the code.
import /src/barriers { Barrier }

// A number of barriers, and how many of those no remedy removes. The lesser pair is the better.
pub type Cost = (Int, Int)

pub const free: Cost = (0, 0)

// `new_landing` is what it costs to make it a landing, if it isn't one.
pub data Stop { cost: Cost, is_landing: Bool, new_landing: Cost = (1, 1) }

// `wrong_way` is what it costs to go from `to` to `from`, as well as `cost`.
pub data Edge { from: Int, to: Int, rise: Int, cost: Cost, wrong_way: Cost }

pub data World {
  max_rise: Int,
  places: List<Stop>,
  edges: List<Edge>,
  arrivals: List<Int>,
  check_ins: List<Int>,
  booths: List<Int>,
  allows_side_trips: Bool = false,  // To find the sites where the rule against them matters.
}

pub type Repair = place(Int) | add_landing(Int) | link(Int) | open_both_ways(Int)

pub fn repair_for(barrier: Barrier) -> Repair {
  match (barrier.spot, barrier.fault) {
    (:place(id), :no_landing(_, _)) => :add_landing(Int(id))
    (:place(id), _) => :place(Int(id))
    (:link(id), :wrong_way) => :open_both_ways(Int(id))
    (:link(id), _) => :link(Int(id))
  }
}

// Each repair that could help, and its cost.
fn World.repairs(self) -> List<(Repair, Cost)> {
  var repairs = List<(Repair, Cost)>()
  for at, stop in @places {
    if stop.cost != free { repairs.push((:place(at), stop.cost)) }
    if not stop.is_landing { repairs.push((:add_landing(at), stop.new_landing)) }
  }

  for at, edge in @edges {
    if edge.cost != free { repairs.push((:link(at), edge.cost)) }
    if edge.wrong_way != free { repairs.push((:open_both_ways(at), edge.wrong_way)) }
  }

  repairs
}

// A state is a place, the rise since a landing, how many of check-in and voting are done, and a bit
// for each earlier place in this part of the route.
fn World.fewest_links_from(self, arrival: Int, made: [Repair]) -> Int? {
  var states: List<(Int, Int, Int, Int)> = [(arrival, 0, 0, 0)], link_count = 0
  var seen = Set<(Int, Int, Int, Int)>()
  while not states.is_empty() {
    var one_link_on = List<(Int, Int, Int, Int)>()
    while states.pop() is some((here, risen, done, earlier)) {
      if (earlier & (1 << here)) != 0 or not seen.add((here, risen, done, earlier)) { continue }
      if @places[here].cost != free and not made.has(:place(here)) { continue }
      if done == 2 and here == arrival { return link_count }
      if done == 0 and @check_ins.has(here) { states.push((here, risen, 1, 0)) }
      if done == 1 and @booths.has(here) { states.push((here, risen, 2, 0)) }
      passed = if @allows_side_trips { 0 } else { earlier | (1 << here) }
      start = if @places[here].is_landing or made.has(:add_landing(here)) { 0 } else { risen }
      for at, edge in @edges {
        if edge.from != here and edge.to != here { continue }
        if edge.cost != free and not made.has(:link(at)) { continue }

        // A link that's too high by itself is repaired by making it as high as is allowed.
        total = start + min(edge.rise, @max_rise)
        if total > @max_rise { continue }
        if edge.from == here {
          one_link_on.push((edge.to, total, done, passed))
        } else if edge.wrong_way == free or made.has(:open_both_ways(at)) {
          one_link_on.push((edge.from, total, done, passed))
        }
      }
    }

    states = one_link_on
    link_count += 1
  }

  none
}

// The length of the shortest usable route, once these repairs are made.
pub fn World.fewest_links(self, made: [Repair]) -> Int? {
  @arrivals.filter_map(arrival => @fewest_links_from(arrival, made)).min()
}

pub fn World.can_vote(self, made: [Repair]) -> Bool {
  @arrivals.any(arrival => @fewest_links_from(arrival, made) is not none)
}

// The least cost of any repairs that let a voter through.
pub fn World.least_cost(self) -> Cost? {
  var best: Cost? = none
  @try_repairs([], free, @repairs(), edit best)
  best
}

// Lowers `best` if `made`, with some of `undecided`, lets a voter through for less.
fn World.try_repairs(
  self,
  made: [Repair],
  spent: Cost,
  undecided: [(Repair, Cost)],
  edit best: Cost?,
) {
  if best is some(known) and spent >= known { return }
  if @can_vote(made) {
    best = spent
  } else if @can_vote(made + undecided.map(((repair, _)) => repair)) {
    (first, cost) = undecided[0]
    @try_repairs(made, spent, undecided[1..], edit best)
    @try_repairs(made + [first], (spent.0 + cost.0, spent.1 + cost.1), undecided[1..], edit best)
  }
}
