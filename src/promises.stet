// What the unit promises each group, in the terms that its claims use. None of this runs.
import ./event { Event }
import ./group { Group }
import ./plan { Plan }

// The group has had its whole notice or can still get it, and its cut isn't overdue.
pub spec fn is_on_schedule(group: Group, committed: Plan?, now: Int) -> Bool {
  timetable = committed else return group.power is not :warned(_, _)
  due = timetable.cut_at(group.demand.stage)
  match group.power {
    :on => now + group.demand.shutdown < due
    :warned(at, cut_at) => cut_at == due and at + group.demand.shutdown <= due and now < due
    :off(_) => true
  }
}

// Until a shutdown is hurried, nobody is warned earlier than they need to be.
pub spec fn has_no_spare_notice(group: Group, now: Int) -> Bool {
  if group.power is :warned(_, cut_at) { cut_at <= now + group.demand.shutdown } else { true }
}

// All that can happen to a group as time passes, apart from its power coming back.
pub spec fn is_fair_step(before: Group, after: Group, now: Int, events: [Event]) -> Bool {
  if after.name != before.name or after.demand != before.demand { return false }
  if after.power == before.power { return true }
  match after.power {
    :on => false
    :warned(at, cut_at) =>
      before.power is :on and at == now and events.has(:group(after.name, :warned(cut_at)))
    :off(ready_at) => before.has_power() and ready_at == now + 10
  }
}

// It was warned at least its shutdown time ago, of a cut at this very second.
pub spec fn has_had_notice(group: Group, now: Int) -> Bool {
  group.power is :warned(at, cut_at) and now - at >= group.demand.shutdown and cut_at == now
}

pub spec fn are_fair_steps(before: [Group], after: [Group], now: Int, events: [Event]) -> Bool {
  after.size == before.size
    and every index in 0..before.size { is_fair_step(before[index], after[index], now, events) }
}

pub spec fn keeps_events(before: [Event], after: [Event]) -> Bool {
  every event in before { after.has(event) }
}

// Some groups may have been warned, and nothing else has happened to any.
pub spec fn only_warns(before: [Group], after: [Group], now: Int, events: [Event]) -> Bool {
  are_fair_steps(before, after, now, events)
    and every index in 0..before.size { after[index].has_power() == before[index].has_power() }
}

// Some groups that have been off for long enough may be on, and nothing else has happened to any.
pub spec fn only_restores(before: [Group], after: [Group], now: Int) -> Bool {
  after.size == before.size and every index, was in before {
    after[index] == was
      or (was.power is :off(ready_at)
        and ready_at <= now
        and after[index] == Group { ..was, power: :on })
  }
}

pub spec fn is_in_stage_order(groups: [Group]) -> Bool {
  every later in 0..groups.size {
    every earlier in 0..later { groups[earlier].demand.stage <= groups[later].demand.stage }
  }
}

pub spec fn is_cut_in_order(before: [Group], after: [Group]) -> Bool {
  after.size == before.size and every index, cut in before {
    if cut.has_power() and not after[index].has_power() {
      every other, kept in before {
        if kept.has_power() and after[other].has_power() { kept.demand.stage > cut.demand.stage }
      }
    }
  }
}

// No group has come on while one of a higher stage is still off.
pub spec fn is_restored_in_order(before: [Group], after: [Group]) -> Bool {
  after.size == before.size and every index, was in before {
    after[index] == was
      or every other in after { other.has_power() or other.demand.stage <= was.demand.stage }
  }
}

pub spec fn with_power(groups: [Group], index: Int) -> [Group] {
  group = groups.get(index) else return groups
  groups.with_item_at(index, Group { ..group, power: :on })
}

// The group has been off for long enough, and every higher stage has power.
pub spec fn is_next_in_line(groups: [Group], index: Int, now: Int) -> Bool {
  groups.get(index) is some(group)
    and group.power is :off(ready_at)
    and ready_at <= now
    and every other in groups {
      other.has_power() or other.demand.stage <= group.demand.stage
    }
}
