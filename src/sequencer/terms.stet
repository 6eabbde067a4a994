// The terms that the sequencer's claims use. None of this runs.
part of sequencer

// By then any committed shutdown is over, and every group that's off has been so for long enough.
pub spec fn Sequencer.is_rested_by(self, time: Int) -> Bool {
  if @committed is some(timetable) { return timetable.end() + 10 <= time }
  every group in @groups {
    if group.power is :off(ready_at) { ready_at <= time }
  }
}

// A shutdown is committed that starts in one second, and takes each stage in turn.
pub spec fn Sequencer.starts_next_second(self) -> Bool {
  @committed is some(timetable) and every stage: Stage {
    timetable.cut_at(stage) == @now + 1 + seconds_until_cut(powered(@groups), stage)
  }
}

// ## What a shutdown would still need, if it were hurried after a delay of some seconds

pub spec fn Sequencer.seconds_to_cut(self, stage: Stage, delay: Int) -> Int {
  hurried_cut(@groups, stage, @now + delay) - @now
}

pub spec fn Sequencer.seconds_to_finish(self, delay: Int) -> Int {
  @seconds_to_cut(last_stage, delay)
}

pub spec fn Sequencer.joules_for(self, group: Group, delay: Int) -> Int {
  draw_of(group) * @seconds_to_cut(group.demand.stage, delay)
}

pub spec fn Sequencer.group_joules(self, delay: Int) -> Int {
  @groups.sum(group => @joules_for(group, delay))
}

pub spec fn Sequencer.joules_to_finish(self, extra_watts: Int, delay: Int) -> Int {
  @group_joules(delay) + extra_watts * @seconds_to_finish(delay)
}

pub spec fn Sequencer.needs_no_more_than(self, before: Sequencer) -> Bool {
  @group_joules(1) <= before.group_joules(1)
    and @seconds_to_finish(1) <= before.seconds_to_finish(1)
    and load_of(@groups) <= load_of(before.groups)
    and (before.is_live() or not @is_live())
}

pub spec fn Sequencer.can_cut_as_soon_as(self, before: Sequencer) -> Bool {
  every stage: Stage { @seconds_to_cut(stage, 1) <= before.seconds_to_cut(stage, 1) }
}

// ## Restoring power

spec fn Round.gives_turn(self, groups: [Group], group: Group) -> Bool {
  @offers(group.power) and is_next_in_line(groups, group.demand.stage, self is not :returning)
}

// Only a lack of charge, or a trip that's coming, keeps any rested group from its turn.
spec fn Round.is_over(self, groups: [Group], outlook: Outlook, time: Int) -> Bool {
  every index, group in groups {
    if outlook.trip is none and @gives_turn(groups, group) and is_rested(group, time) {
      not outlook.covers(powered(with_power(groups, index)))
    }
  }
}

// Of the groups that it has passed, all that are still waiting are in `waiting_stage`, and the
// charge covers none that could otherwise have come on.
spec fn Walk.is_sound(self, groups: [Group], outlook: Outlook, time: Int) -> Bool {
  if @left > groups.size { return false }
  has_waiter = any index in @left..groups.size {
    @round.waits_for(groups[index].power) and groups[index].demand.stage == @waiting_stage
  }

  (@waiting_stage == 0 or has_waiter) and every index in @left..groups.size {
    group = groups[index]
    (not @round.waits_for(group.power) or group.demand.stage == @waiting_stage)
      and if outlook.trip is none and @round.offers(group.power) and is_rested(group, time) {
        not outlook.covers(powered(with_power(groups, index)))
      }
  }
}
