// Why the joules that a hurried shutdown would need never grow, unless a load or a shutdown time
// does.
part of sequencer

proof fn needs_no_more(before: Sequencer, after: Sequencer, delay_before: Int, delay_after: Int) {
  require after.groups.size == before.groups.size and delay_before >= 0
  require every index, was in before.groups {
    draw_of(after.groups[index]) <= draw_of(was)
      and after.groups[index].demand.stage == was.demand.stage
  }

  require 0 <= delay_after <= 1
  require every group in after.groups {
    not group.has_power()
      or costs.end_of_notice(group, after.now + delay_after) - after.now
        <= before.seconds_to_cut(group.demand.stage, delay_before)
  }

  require delay_after <= delay_before or after.is_live()
  claim after.group_joules(delay_after) <= before.group_joules(delay_before)
  claim after.seconds_to_finish(delay_after) <= before.seconds_to_finish(delay_before)

  prove every index, was in before.groups {
    after.joules_for(after.groups[index], delay_after) <= before.joules_for(was, delay_before)
  }
}

proof fn a_second_pays_its_load(before: Sequencer, after: Sequencer) {
  require after.now == before.now + 1 and after.groups.size == before.groups.size
  require every index, was in before.groups {
    group = after.groups[index]
    draw_of(group) <= draw_of(was)
      and group.demand.stage == was.demand.stage
      and costs.end_of_notice(group, after.now) <= costs.end_of_notice(was, after.now)
  }

  claim after.group_joules(0) <= before.group_joules(1) - load_of(before.groups)
  claim after.seconds_to_finish(0) < before.seconds_to_finish(1)
}

proof fn a_newcomer_needs_nothing(before: Sequencer, after: Sequencer, index: Int) {
  require 0 <= index < after.groups.size and before.groups == after.groups.without(index)
  require after.now == before.now and after.groups[index].power is :never_on
  claim after.needs_no_more_than(before)

  prove every stage: Stage {
    after.seconds_to_cut(stage, 1) == before.seconds_to_cut(stage, 1)
  }
}

proof fn energy_over_groups(groups: [Group], timetable: Plan, now: Int) {
  claim powered(groups).sum(demand => demand.watts * (timetable.cut_at(demand.stage) - now))
    == groups.sum(group => draw_of(group) * (timetable.cut_at(group.demand.stage) - now))

  if not groups.is_empty() {
    energy_over_groups(groups[..groups.size - 1], timetable, now)
  }
}

// A committed shutdown costs at least as much as one that's hurried a second from now.
proof fn hurrying_costs_no_more(outlets: Sequencer, timetable: Plan, extra_watts: Int) {
  spec now = outlets.now

  require outlets.committed == timetable and extra_watts >= 0

  claim outlets.joules_to_finish(extra_watts, 1)
    <= powered(outlets.groups).sum(demand => demand.watts * (timetable.cut_at(demand.stage) - now))
      + extra_watts * (timetable.end() - now)

  energy_over_groups(outlets.groups, timetable, now)
  prove every group in outlets.groups {
    outlets.joules_for(group, 1) <= draw_of(group) * (timetable.cut_at(group.demand.stage) - now)
  }

  prove outlets.seconds_to_finish(1) <= timetable.end() - now
}

// So does one that's yet to be committed, and takes each stage in turn.
pub proof fn uncommitted_needs(outlets: Sequencer, extra_watts: Int) {
  require outlets.committed is none and extra_watts >= 0
  claim outlets.joules_to_finish(extra_watts, 1)
    <= joules_needed(powered(outlets.groups), extra_watts)
  claim outlets.joules_to_finish(extra_watts, 0)
    <= joules_needed(powered(outlets.groups), extra_watts)

  demands = powered(outlets.groups)
  costs.sum_over_groups(outlets.groups, demands)
  prove every stage: Stage {
    outlets.seconds_to_cut(stage, 1) <= 1 + seconds_until_cut(demands, stage)
  }

  prove every group in outlets.groups {
    outlets.joules_for(group, 1)
      <= draw_of(group) * (1 + seconds_until_cut(demands, group.demand.stage))
  }

  needs_no_more(outlets, outlets, 1, 0)
}
