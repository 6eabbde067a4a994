// Why the joules that a shutdown still needs never grow, unless a load does.
part of sequencer

proof fn needs_no_more(before: Sequencer, after: Sequencer) {
  require after.groups.size == before.groups.size
  require every index, was in before.groups {
    draw_of(after.groups[index]) <= draw_of(was)
      and after.groups[index].demand.stage == was.demand.stage
  }

  require every stage: Stage { after.seconds_to_cut(stage) <= before.seconds_to_cut(stage) }
  claim after.group_joules() <= before.group_joules()
}

proof fn a_second_pays_its_load(before: Sequencer, after: Sequencer) {
  require before.committed is not none and after.now == before.now + 1
  require after.committed == before.committed or not any group in after.groups { group.has_power() }
  require after.groups.size == before.groups.size
  require every index, was in before.groups {
    draw_of(after.groups[index]) <= draw_of(was)
      and after.groups[index].demand.stage == was.demand.stage
  }

  claim after.group_joules() <= before.group_joules() - load_of(before.groups)
  claim after.seconds_to_finish() < before.seconds_to_finish()

  prove every index, was in before.groups {
    after.joules_for(after.groups[index]) <= before.joules_for(was) - draw_of(was)
  }
}

proof fn removal_needs_no_more(before: Sequencer, after: Sequencer, index: Int) {
  require 0 <= index < before.groups.size and after.groups == before.groups.without(index)
  require after.committed == before.committed and after.now == before.now
  claim after.needs_no_more_than(before)

  prove every stage: Stage { after.seconds_to_cut(stage) <= before.seconds_to_cut(stage) }
}

proof fn less_load_needs_no_more(before: Sequencer, after: Sequencer) {
  require after.committed == before.committed and after.now == before.now
  require after.groups.size == before.groups.size
  require every index, was in before.groups {
    group = after.groups[index]
    draw_of(group) <= draw_of(was)
      and group.power == was.power
      and group.demand.stage == was.demand.stage
      and group.demand.shutdown == was.demand.shutdown
  }

  claim after.needs_no_more_than(before)

  prove every stage: Stage { after.seconds_to_cut(stage) <= before.seconds_to_cut(stage) }
}

// Before a commitment, the sequencer's account agrees with the one in costs.
pub proof fn uncommitted_needs(outlets: Sequencer, extra_watts: Int) {
  require outlets.committed is none
  claim joules_needed(powered(outlets.groups), extra_watts)
    == load_of(outlets.groups) + extra_watts + outlets.joules_to_finish(extra_watts)

  demands = powered(outlets.groups)
  costs.sum_over_groups(outlets.groups, demands)
  sum_same(
    outlets.groups,
    group => draw_of(group) * (1 + seconds_until_cut(demands, group.demand.stage)),
    group => draw_of(group) + outlets.joules_for(group),
  )
}
