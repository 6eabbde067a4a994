// Why one pass over the groups finds all that can come on, and newcomers make room for no others.
part of sequencer

proof fn the_uncovered_stay_so(groups: [Group], joining: Int, outlook: Outlook) {
  require 0 <= joining < groups.size
  claim every index in 0..groups.size {
    outlook.covers(powered(with_power(groups, index)))
      or not outlook.covers(powered(with_power(with_power(groups, joining), index)))
  } by {
    costs.fewer_powered_need_no_more(
      with_power(groups, index),
      with_power(with_power(groups, joining), index),
      outlook.extra_watts,
    )
  }
}

proof fn newcomers_bring_nobody_back(before: [Group], after: [Group], room: Int) {
  require after.size == before.size and not is_anyone_due_back(before, room)
  require every index, was in before {
    after[index] == was or (was.power is :never_on and after[index] == Group { ..was, power: :on })
  }

  claim not is_anyone_due_back(after, room)

  prove every index in 0..before.size {
    joules_needed(powered(with_power(before, index)), 0)
      <= joules_needed(powered(with_power(after, index)), 0)
  } by {
    costs.fewer_powered_need_no_more(with_power(before, index), with_power(after, index), 0)
  }
}
