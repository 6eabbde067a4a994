// What a shutdown costs, for the claims. It shares no code with the plans that it judges, and none
// of it runs.
import ./group { Demand, Group, last_stage }

pub spec fn demands_of(groups: [Group]) -> [Demand] { groups.map(group => group.demand) }

pub spec fn powered(groups: [Group]) -> [Demand] {
  groups.filter_map(group => if group.power is :never_on | :off(_) { none } else { group.demand })
}

pub spec fn draw_of(group: Group) -> Int {
  if group.power is :never_on | :off(_) { 0 } else { group.demand.watts }
}

pub spec fn load_of(groups: [Group]) -> Int { groups.sum(group => draw_of(group)) }

// A stage lasts as long as its slowest group needs.
pub spec fn stage_seconds(demands: [Demand], stage: Int) -> Int {
  claim every demand in demands { demand.stage != stage or demand.shutdown <= result }
  claim result == 0 or any demand in demands { demand.stage == stage and demand.shutdown == result }

  last = demands.last() else return 0
  others = stage_seconds(demands[..demands.size - 1], stage)
  if last.stage == stage { max(others, last.shutdown) } else { others }
}

pub spec fn seconds_until_cut(demands: [Demand], stage: Int) -> Int {
  claim result >= 0

  if stage <= 0 {
    0
  } else {
    seconds_until_cut(demands, stage - 1) + stage_seconds(demands, stage)
  }
}

// The joules for one more second and then a whole shutdown, with an overload that lasts throughout.
pub spec fn joules_needed(demands: [Demand], extra_watts: Int) -> Int {
  demands.sum(demand => demand.watts * (1 + seconds_until_cut(demands, demand.stage)))
    + extra_watts * (1 + seconds_until_cut(demands, last_stage))
}

// The soonest that the group could be cut, if it were warned at that time or has been already.
pub spec fn end_of_notice(group: Group, warn_at: Int) -> Int {
  match group.power {
    :on => warn_at + group.demand.shutdown
    :warned(_, cut_at) => cut_at
    :never_on | :off(_) => warn_at
  }
}

// A hurried shutdown cuts a stage as soon as it and all the lower ones have had their notice.
pub spec fn hurried_cut(groups: [Group], stage: Int, warn_at: Int) -> Int {
  claim result >= warn_at
  claim every group in groups {
    group.demand.stage > stage or end_of_notice(group, warn_at) <= result
  }

  claim result == warn_at or any group in groups {
    group.demand.stage <= stage and end_of_notice(group, warn_at) == result
  }

  last = groups.last() else return warn_at
  others = hurried_cut(groups[..groups.size - 1], stage, warn_at)
  if last.demand.stage <= stage { max(others, end_of_notice(last, warn_at)) } else { others }
}

// ## Lemmas

proof fn fewer_are_cut_no_later(few: [Demand], many: [Demand], stage: Int) {
  require every demand in few { demand.shutdown <= stage_seconds(many, demand.stage) }
  claim seconds_until_cut(few, stage) <= seconds_until_cut(many, stage)

  if stage > 0 { fewer_are_cut_no_later(few, many, stage - 1) }
}

// What `few` would draw if they were cut by the timetable for `many`.
pub spec fn joules_among(few: [Demand], many: [Demand]) -> Int {
  few.sum(demand => demand.watts * (1 + seconds_until_cut(many, demand.stage)))
}

proof fn fewer_need_no_more(few: [Demand], many: [Demand], extra_watts: Int) {
  require extra_watts >= 0, every demand in few { many.has(demand) }
  require joules_among(few, many) <= joules_among(many, many)
  claim joules_needed(few, extra_watts) <= joules_needed(many, extra_watts)

  // Leaving groups out can only shorten a stage, so those that remain draw for no longer.
  prove every stage in 1..=last_stage {
    seconds_until_cut(few, stage) <= seconds_until_cut(many, stage)
  } by {
    fewer_are_cut_no_later(few, many, stage)  // By induction on the stage.
  }
}

pub proof fn powered_draw_the_load(groups: [Group]) {
  claim powered(groups).sum(demand => Int(demand.watts)) == load_of(groups)

  if not groups.is_empty() { powered_draw_the_load(groups[..groups.size - 1]) }
}

pub proof fn sum_over_groups(groups: [Group], many: [Demand]) {
  claim joules_among(powered(groups), many)
    == groups.sum(group => draw_of(group) * (1 + seconds_until_cut(many, group.demand.stage)))

  if not groups.is_empty() { sum_over_groups(groups[..groups.size - 1], many) }
}

pub proof fn powered_need_no_more_than_all(groups: [Group], extra_watts: Int) {
  require extra_watts >= 0
  claim joules_needed(powered(groups), extra_watts)
    <= joules_needed(demands_of(groups), extra_watts)

  sum_over_groups(groups, demands_of(groups))
  fewer_need_no_more(powered(groups), demands_of(groups), extra_watts)
}

pub proof fn fewer_powered_need_no_more(few: [Group], many: [Group], extra_watts: Int) {
  require extra_watts >= 0, few.size == many.size
  require every index, group in few {
    many[index].demand == group.demand and (many[index].has_power() or not group.has_power())
  }

  claim joules_needed(powered(few), extra_watts) <= joules_needed(powered(many), extra_watts)

  sum_over_groups(few, powered(many))
  sum_over_groups(many, powered(many))
  fewer_need_no_more(powered(few), powered(many), extra_watts)
}
