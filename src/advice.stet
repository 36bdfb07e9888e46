// Decides what staff are told to do about a barrier. report.stet words it.
import ./barriers { Barrier }
import ./limits { Limits }
import ./remedies { Remedy }
import ./rules
import ./site { Site }

pub type Advice =
  | survey_it
  | use_one_of(names: List<Text>)
  | measure_steps
  | measure_slope
  | no_remedy

pub fn for_barrier(barrier: Barrier, site: Site, limits: Limits, remedies: [Remedy]) -> Advice {
  claim if rules.can_have(barrier.spot, barrier.fault, site, limits) {
    (result is :measure_steps) == rules.are_steps_worth_measuring(barrier, remedies, site, limits)
  }

  claim if rules.can_have(barrier.spot, barrier.fault, site, limits) {
    (result is :measure_slope) == rules.is_slope_worth_measuring(barrier, remedies, site, limits)
  }

  Barrier { spot, fault } = barrier
  if fault is :unmeasured(_) | :lock_unknown { return :survey_it }
  applicable = remedies.filter(remedy => remedy.removes(fault, spot, site, limits))
  if not applicable.is_empty() { return :use_one_of(applicable.map(remedy => remedy.name)) }

  is_worth_measuring = spot is :link(id)
    and remedies.any(remedy => remedy.could_bridge(site.links[id].kind, fault, limits))
  if not is_worth_measuring { return :no_remedy }
  if fault is :steps { :measure_steps } else { :measure_slope }
}
