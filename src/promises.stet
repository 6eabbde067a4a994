// What the unit promises each group, in the terms that its claims use. None of this runs.
import ./costs { demands_of, joules_needed, powered }
import ./event { Event }
import ./group { Demand, Group, ShutdownTime, Stage }
import ./plan { Plan }

// The group has had its whole notice or can still get it, and its cut isn't overdue.
pub spec fn is_on_schedule(group: Group, committed: Plan?, now: Int) -> Bool {
  timetable = committed else return group.power is not :warned(_, _)
  due = timetable.cut_at(group.demand.stage)
  match group.power {
    :on => now + group.demand.shutdown < due
    :warned(at, cut_at) => cut_at == due and at + group.demand.shutdown <= due and now < due
    :never_on | :off(_) => true
  }
}

// That much notice would begin no sooner than the cut of each lower stage that has power.
pub spec fn follows_lower_cuts(
  groups: [Group],
  timetable: Plan,
  stage: Stage,
  shutdown: Int,
) -> Bool {
  every other in groups {
    if other.has_power() and other.demand.stage < stage {
      timetable.cut_at(other.demand.stage) + shutdown <= timetable.cut_at(stage)
    }
  }
}

// No group has just been warned earlier than it needs to be.
pub spec fn gives_no_spare_notice(before: [Group], after: [Group], now: Int) -> Bool {
  after.size == before.size and every index, was in before {
    if was.power is :on and after[index].power is :warned(_, cut_at) {
      cut_at <= now + was.demand.shutdown
    }
  }
}

// All that can happen to a group as time passes, apart from its power coming back.
pub spec fn is_fair_step(before: Group, after: Group, now: Int, events: [Event]) -> Bool {
  if after.name != before.name or after.demand != before.demand { return false }
  if after.power == before.power { return true }
  match after.power {
    :never_on | :on => false
    :warned(at, cut_at) =>
      before.power is :on and at == now and events.has(:group(after.name, :warned(cut_at)))
    :off(ready_at) => before.has_power() and ready_at == now + 10
  }
}

// It was warned at least its shutdown time ago, of a cut at this very second.
pub spec fn has_had_notice(group: Group, now: Int) -> Bool {
  group.power is :warned(at, cut_at) and now - at >= group.demand.shutdown and cut_at == now
}

pub spec fn are_fair_steps(before: [Group], after: [Group], now: Int, events: [Event]) -> Bool {
  after.size == before.size
    and every index in 0..before.size { is_fair_step(before[index], after[index], now, events) }
}

pub spec fn keeps_events(before: [Event], after: [Event]) -> Bool {
  every event in before { after.has(event) }
}

// Some groups may have been warned, and nothing else has happened to any.
pub spec fn only_warns(before: [Group], after: [Group], now: Int, events: [Event]) -> Bool {
  are_fair_steps(before, after, now, events)
    and every index in 0..before.size { after[index].has_power() == before[index].has_power() }
}

// Some groups that have been off for long enough may be on, and nothing else has happened to any.
pub spec fn only_restores(before: [Group], after: [Group], now: Int) -> Bool {
  after.size == before.size and every index, was in before {
    after[index] == was or (is_rested(was, now) and after[index] == Group { ..was, power: :on })
  }
}

// That group has the new time. No other terms or places have changed, and nobody has lost power.
pub spec fn only_sets_shutdown(
  before: [Group],
  after: [Group],
  name: Str,
  shutdown: ShutdownTime,
) -> Bool {
  own = before.find_where(group => group.name == name)
  after.size == before.size and every index, was in before {
    group = after[index]
    group.name == was.name
      and group.demand
        == (if own == index { Demand { ..was.demand, shutdown } } else { was.demand })
      and (group.power == was.power or (not was.has_power() and group.power is :on))
  }
}

// The group has been off for long enough, or has never been on.
pub spec fn is_rested(group: Group, now: Int) -> Bool {
  if group.power is :off(ready_at) { ready_at <= now } else { group.power is :never_on }
}

pub spec fn is_in_stage_order(groups: [Group]) -> Bool {
  every later in 0..groups.size {
    every earlier in 0..later { groups[earlier].demand.stage <= groups[later].demand.stage }
  }
}

pub spec fn is_cut_in_order(before: [Group], after: [Group]) -> Bool {
  after.size == before.size and every index, cut in before {
    if cut.has_power() and not after[index].has_power() {
      every other, kept in before {
        if kept.has_power() and after[other].has_power() { kept.demand.stage > cut.demand.stage }
      }
    }
  }
}

// Unless the shutdown has just been hurried, no group has just been warned while a lower stage
// still has power.
pub spec fn is_warned_in_order(before: [Group], after: [Group], events: [Event]) -> Bool {
  if any event in events { event is :hurried(_) } { return true }
  after.size == before.size and every index, group in after {
    if group.power is :warned(_, _) and before[index].power is not :warned(_, _) {
      every other in after {
        if other.has_power() { other.demand.stage >= group.demand.stage }
      }
    }
  }
}

// ## Announcing a warning or a loss of power

// The notice counts from the second in which the warning is announced.
pub spec fn announces_each_warning(
  before: [Group],
  after: [Group],
  now: Int,
  events: [Event],
) -> Bool {
  after.size == before.size and every index, group in after {
    if group.power is :warned(at, cut_at) and group.power != before[index].power {
      at == now and events.has(:group(group.name, :warned(cut_at)))
    }
  }
}

pub spec fn is_loss(event: Event) -> Bool { event is :group(_, :cut | :dropped(_)) }

pub spec fn adds_no_loss(before: [Event], after: [Event]) -> Bool {
  every event in after { before.has(event) or not is_loss(event) }
}

// The group is cut at the time in its warning, and dropped only before that or with no warning.
pub spec fn is_true_announcement(event: Event, was: Group, now: Int) -> Bool {
  :group(name, change) = event else return false
  name == was.name and match change {
    :cut => was.power is :warned(_, cut_at) and now == cut_at
    :dropped(_) => was.power is :on or (was.power is :warned(_, cut_at) and now < cut_at)
    else => false
  }
}

pub spec fn announces_each_loss(
  before: [Group],
  after: [Group],
  now: Int,
  events: [Event],
) -> Bool {
  after.size == before.size and every index, was in before {
    if was.has_power() and not after[index].has_power() {
      any event in events { is_true_announcement(event, was, now) }
    }
  }
}

pub spec fn is_real_loss(event: Event, before: [Group], after: [Group], now: Int) -> Bool {
  after.size == before.size and any index, was in before {
    not after[index].has_power() and is_true_announcement(event, was, now)
  }
}

// ## Whose turn it is to come on

// A group that's registered afresh has never had power, unless it comes on at once.
pub spec fn adds_only_newcomers(before: [Group], after: [Group]) -> Bool {
  every group in after {
    group.power is :never_on | :on or any was in before { was.name == group.name }
  }
}

// A group is a newcomer until it first gets power, and never again.
pub spec fn are_newcomers_until_powered(before: [Group], after: [Group]) -> Bool {
  after.size == before.size and every index, was in before {
    (after[index].power is :never_on) == (was.power is :never_on and not after[index].has_power())
  }
}

pub spec fn with_power(groups: [Group], index: Int) -> [Group] {
  group = groups.get(index) else return groups
  groups.with_item_at(index, Group { ..group, power: :on })
}

// Every higher stage has power, apart from any groups that don't count because they've never had
// it.
pub spec fn is_next_in_line(groups: [Group], stage: Int, counts_newcomers: Bool) -> Bool {
  every other in groups {
    other.has_power()
      or other.demand.stage <= stage
      or (other.power is :never_on and not counts_newcomers)
  }
}

// A full charge would bring back some group that has had power. Here and below, `room` is the
// joules that a full charge holds above the reserve.
pub spec fn is_anyone_due_back(groups: [Group], room: Int) -> Bool {
  any index, group in groups {
    group.power is :off(_)
      and is_next_in_line(groups, group.demand.stage, false)
      and joules_needed(powered(with_power(groups, index)), 0) <= room
  }
}

// Turns go by stage. But on a weak battery, a newcomer holds back no group that has had power, and
// waits until no more of those could come back.
pub spec fn has_turn(groups: [Group], stage: Int, is_newcomer: Bool, room: Int) -> Bool {
  if joules_needed(demands_of(groups), 0) <= room { return is_next_in_line(groups, stage, true) }
  if not is_newcomer { return is_next_in_line(groups, stage, false) }
  is_next_in_line(groups, stage, true) and not is_anyone_due_back(groups, room)
}

pub spec fn without_newcomers(before: [Group], after: [Group]) -> [Group] {
  range_list(0, min(before.size, after.size))
    .map(index => if before[index].power is :never_on { before[index] } else { after[index] })
}

// No newcomer has taken a place on a weak battery that another group could have come back to.
pub spec fn have_newcomers_waited(before: [Group], after: [Group], room: Int) -> Bool {
  joules_needed(demands_of(after), 0) <= room
    or (every index, was in before { was.power is not :never_on or after.get(index) == was })
    or not is_anyone_due_back(without_newcomers(before, after), room)
}

pub spec fn all_back(groups: [Group]) -> [Group] {
  groups.map(group => if group.power is :never_on { group } else { Group { ..group, power: :on } })
}

// A full charge would cover a shutdown of every group that has ever had power.
pub spec fn has_room_for_returning(groups: [Group], room: Int) -> Bool {
  joules_needed(powered(all_back(groups)), 0) <= room
}
