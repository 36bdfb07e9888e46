// How much work a search may do, and what each thing that it does counts for. Work is counted and
// not timed, so that the answer is the same on every machine. Changing any number here changes
// which searches are cut short, or which sites are refused.
//
// Two kinds of work are limited:
// - Settling finds out whether there's a route with no obstacles. That's never guessed at, so a
//   search that runs out fails with `Unsettled`. A unit takes about a nanosecond.
// - Choosing finds the best of the routes that have obstacles. A search that runs out is cut short,
//   and makes do with a worse one. The usual amount takes a few seconds.
import ./trip { Comparisons, Trip }

pub type Effort = limited(Budget) | exhaustive

pub data Budget {
  choosing: Int = 200_000_000,
  // These two are for settling. The second may show another route than the first would have, so the
  // first gets enough for any site that it can settle in two seconds.
  first_try: Int = 3_000_000_000,
  second_try: Int = 3_000_000_000,
  // For settling whether any route beats one that was found in a hurry.
  better_route: Int = 3_000_000_000,
}

pub const usual_effort: Effort = :limited(Budget {})

const no_limit = Int.max_value()

pub fn Effort.budget(self) -> Budget {
  if self is :limited(budget) { return budget }
  Budget { choosing: no_limit, first_try: no_limit, second_try: no_limit, better_route: no_limit }
}

pub data Unsettled {}

// What something counts for, as each kind of work.
pub type Work { choosing: Int = 0, settling: Int }

const settling_per_look = 5
const settling_per_entry = 200  // In a queue or a set.
const choosing_per_entry = 500  // Queued trips are what fills the memory.

pub fn Work.looking_at(places: Int) -> Work { Work { settling: places * settling_per_look } }

pub fn Work.collecting(places: Int) -> Work { Work { settling: places * settling_per_entry } }

pub fn Work.queuing(trips: Int, extending: Trip) -> Work {
  Work {
    choosing: trips * choosing_per_entry,
    settling: trips * (settling_per_entry + extending.passed.size * settling_per_look),
  }
}

// The trip was held against each of its rivals in turn, until the one at `winner` beat it. Larger
// sets take longer to compare.
pub fn Work.comparing(trip: Trip, rivals: Size, winner: Size?, made: Comparisons) -> Work {
  (losers, passed) = (winner else rivals, trip.passed.size)
  Work {
    choosing: losers * (1 + trip.met.key().size / 4 + passed),
    settling: (losers + Int(winner is not none)) * settling_per_look
      + made.of_sets * (passed / 2)
      + made.of_places * (passed / 4),
  }
}

// The work that one search has done. Its rounds share the limit on settling. Each of them gets the
// whole limit on choosing, but no more are started once the wasted ones add up to that.
pub type Meter {
  limit: Work,
  settling: Int = 0,
  choosing_this_round: Int = 0,
  choosing_wasted: Int = 0,
}

pub fn Meter.new(choosing: Int = no_limit, settling: Int = no_limit) -> Meter {
  Meter { limit: Work { choosing, settling } }
}

// All work counts as choosing. That which can't be skipped counts as settling too.
pub fn Meter.charge(edit self, work: Work, is_optional: Bool = false) {
  @choosing_this_round += work.choosing
  if not is_optional { @settling += work.settling }
}

pub fn Meter.start_round(edit self) { @choosing_this_round = 0 }

pub fn Meter.waste_round(edit self) { @choosing_wasted += @choosing_this_round }

pub fn Meter.is_out_of_settling(self) -> Bool { @settling > @limit.settling }

pub fn Meter.is_out_of_choosing(self) -> Bool { @choosing_this_round >= @limit.choosing }

// The overtime for choosing is as much again.
pub fn Meter.is_out_of_overtime(self) -> Bool { @choosing_this_round / 2 >= @limit.choosing }

pub fn Meter.is_out_of_rounds(self) -> Bool { @choosing_wasted >= @limit.choosing }
