// What a shutdown costs, for the claims. It shares no code with the plans that it judges, and none
// of it runs.
import ./group { Demand, Group, last_stage }

pub spec fn powered(groups: [Group]) -> [Demand] {
  groups.filter_map(group => if group.power is :off(_) { none } else { group.demand })
}

// A stage lasts as long as its slowest group needs.
pub spec fn stage_seconds(demands: [Demand], stage: Int) -> Int {
  claim every demand in demands { demand.stage != stage or demand.shutdown <= result }
  claim result == 0 or any demand in demands { demand.stage == stage and demand.shutdown == result }

  last = demands.last() else return 0
  others = stage_seconds(demands[..demands.size - 1], stage)
  if last.stage == stage { max(others, last.shutdown) } else { others }
}

pub spec fn seconds_until_cut(demands: [Demand], stage: Int) -> Int {
  claim result >= 0

  if stage <= 0 {
    0
  } else {
    seconds_until_cut(demands, stage - 1) + stage_seconds(demands, stage)
  }
}

// The joules for one more second and then a whole shutdown, with an overload that lasts throughout.
pub spec fn joules_needed(demands: [Demand], extra_watts: Int) -> Int {
  demands.sum(demand => demand.watts * (1 + seconds_until_cut(demands, demand.stage)))
    + extra_watts * (1 + seconds_until_cut(demands, last_stage))
}
