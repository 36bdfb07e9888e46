// A slow model of a plan, from the rules in NOTES.md. It puts items in place, measures each spot
// again, and asks the model in route_model.tests whether a voter gets through. Of the code, it uses
// only what's proved: a spot's faults, and which ramps are offered for them.
import /src/faults { Measure }
import /src/remedies { Remedy }
import /src/site { Feature, LinkId, PlaceId, Spot }
import /src/slope { Length }
import ./drawn { Case }
import ./route_model { Edge, Stop, World, free }
import ./samples { spots_of }

const closed = (1, 1)

// The number of items, the total of their positions in the list, and the number of links.
pub type Score = (Int, Int, Int)

// What a voter finds at a spot.
pub data State { is_open: Bool, is_landing: Bool = false, is_one_way: Bool = false, rise: Int = 0 }

fn grow(edit size: Length?, measure: Measure, feature: Feature, used: [Remedy]) {
  gains = used.filter_map(remedy => {
    if remedy.kind is :enlarge(it) and it.feature == feature { it.gains.get(measure) } else { none }
  })

  if size is some(before) { size = before + (gains.max() else 0) }
}

fn place_state(id: PlaceId, used: [Remedy], case: Case) -> State {
  var place = copy case.site.places[id]
  feature = case.site.feature_at(:place(id))
  match edit place.kind {
    :parking(space) => {
      grow(edit space.width, :width, feature, used)
      grow(edit space.aisle, :aisle, feature, used)
    }
    :landing(floor) | :room(floor) => {
      grow(edit floor.width, :width, feature, used)
      grow(edit floor.length, :length, feature, used)
    }
    :junction => {}
  }

  if not faults.of_place(place, case.limits).is_empty() { return State { is_open: false } }
  State { is_open: true, is_landing: faults.is_landing(place, case.limits) }
}

fn link_state(id: LinkId, used: [Remedy], case: Case) -> State {
  var link = copy case.site.links[id], height: Length? = none
  (feature, surveyed) = (case.site.feature_at(:link(id)), faults.of_link(link, case.limits))
  match edit link.kind {
    :path(way) | :ramp(way) => {
      grow(edit way.width, :width, feature, used)
      height = way.rise()
    }
    :door(door) => {
      grow(edit door.width, :width, feature, used)
      height = door.threshold
      if door.voting_day is not none and used.any(it => it.kind is :unlock) {
        door.voting_day = :unlocked
      }
    }
    :steps(steps) => height = steps.rise
  }

  var left = faults.of_link(link, case.limits), rise = faults.counted_rise(link, case.limits)
  for remedy in used {
    :ramp(ramp) = remedy.kind else continue
    covered = surveyed.first_where(it => remedy.removes(it, :link(id), case.site, case.limits))
    if not (covered is some(fault) and left.has(fault)) { return State { is_open: false } }
    left.retain(it => it != covered)
    rise = height else panic("a ramp is offered only for a measured height")
    if case.limits.rise.exempt_up_to is some(it) and rise * it.run <= it.rise * ramp.run {
      rise = 0
    }
  }

  if not left.is_empty() { return State { is_open: false } }
  State { is_open: true, is_one_way: link.is_one_way(), rise }
}

pub fn state_of(spot: Spot, used: [Remedy], case: Case) -> State {
  match spot {
    :place(id) => place_state(id, used, case)
    :link(id) => link_state(id, used, case)
  }
}

// `states` has the places, and then the links.
fn fewest_links(states: [State], case: Case) -> Int? {
  site = case.site
  World {
    max_rise: case.limits.rise.max_between_landings,
    places: states[..site.places.size].map(state => {
      Stop { cost: if state.is_open { free } else { closed }, is_landing: state.is_landing }
    }),
    edges: List.filled_by(site.links.size, at => {
      state = states[site.places.size + at]
      Edge {
        from: Int(site.links[at].from),
        to: Int(site.links[at].to),
        rise: state.rise,
        cost: if state.is_open { free } else { closed },
        wrong_way: if state.is_one_way { closed } else { free },
      }
    }),
    arrivals: site.arrivals.map(id => Int(id)),
    check_ins: site.check_ins.map(id => Int(id)),
    booths: site.booths.map(id => Int(id)),
  }.fewest_links([])
}

// A state that some items give a spot, and the least that they can cost.
type Choice { state: State, items: Int, positions: Int }

// Tries every set of the remedies that are of a kind to go there.
fn choices_at(spot: Spot, case: Case) -> List<Choice> {
  candidates = List.filled_by(case.remedies.size, at => at).filter(at => {
    match case.remedies[at].kind {
      :enlarge(it) => it.feature == case.site.feature_at(spot)
      :ramp(_) | :unlock => spot is :link(_)
    }
  })

  var sets: List<List<Int>> = [[]], choices = List<Choice>()
  for at in candidates { sets += sets.map(set => set + [at]) }
  for set in sets.sorted_by(it => (it.size, it.sum())) {
    state = state_of(spot, set.map(at => case.remedies[at]), case)
    if choices.any(it => it.state == state) { continue }
    choices.push(Choice { state, items: set.size, positions: set.sum() + set.size })
  }

  choices
}

// No choice there is better than this, in any way.
fn ideal(choices: [Choice]) -> State {
  open = choices.map(it => it.state).filter(it => it.is_open)
  State {
    is_open: not open.is_empty(),
    is_landing: open.any(it => it.is_landing),
    is_one_way: open.all(it => it.is_one_way),
    rise: open.map(it => it.rise).min() else 0,
  }
}

// The best plan's score, or none if no set of items opens the site.
pub fn best_score(case: Case) -> Score? {
  choices = spots_of(case.site).map(spot => choices_at(spot, case))
  var best: Score? = none, states = choices.map(it => ideal(it))
  try_choices(0, (0, 0), choices, edit states, edit best, case)
  best
}

// Lowers `best` if it can. The spots before `at` are decided, and the rest are still ideal.
fn try_choices(
  at: Size,
  spent: (Int, Int),
  choices: [List<Choice>],
  edit states: [State],
  edit best: Score?,
  case: Case,
) {
  links = fewest_links(states, case) else return
  if best is some(known) and (spent.0, spent.1, links) >= known { return }
  next = choices[at..].find_where(it => it.size > 1) else {
    best = (spent.0, spent.1, links)
    return
  }

  spot = at + next
  for choice in choices[spot] {
    states[spot] = choice.state
    total = (spent.0 + choice.items, spent.1 + choice.positions)
    try_choices(spot + 1, total, choices, edit states, edit best, case)
  }

  states[spot] = ideal(choices[spot])
}
