// Commits to a shutdown, hurries it if need be, and warns and cuts the groups as time passes.
part of sequencer

// Lets one second pass. `failure` is set if the unit couldn't carry its load through that second.
pub fn Sequencer.tick(edit self, failure: Failure?, edit events: List<Event>) {
  claim @now == old @now + 1
  claim are_fair_steps(old @groups, @groups, @now, events)
  claim gives_no_spare_notice(old @groups, @groups, @now)
  claim is_warned_in_order(old @groups, @groups, [])
  claim announces_each_loss(old @groups, @groups, @now, events)
  claim every event in events {
    if is_loss(event) and not (old events).has(event) {
      is_real_loss(event, old @groups, @groups, @now)
    }
  }

  claim load_of(@groups) <= load_of(old @groups)
  claim if @is_live() { (old self).is_live() and failure is none }
  claim demands_of(@groups) == demands_of(old @groups)
  claim every time: Int {
    if failure is none and (old self).is_rested_by(time) { @is_rested_by(time) }
  }

  claim if failure is none and old @committed is none {
    @committed is none and @groups == old @groups
  }

  claim @needs_no_more_than(old self)
  claim @group_joules(0) <= (old self).group_joules(1) - load_of(old @groups)
    and @seconds_to_finish(0) < (old self).seconds_to_finish(1)

  // A planned cut comes after its whole notice, and leaves no lower stage with power.
  claim every index, before in old @groups {
    if failure is none and before.has_power() and not @groups[index].has_power() {
      has_had_notice(before, @now) and every other in @groups {
        if other.has_power() { other.demand.stage > before.demand.stage }
      }
    }
  }

  @now += 1
  if failure is some(cause) {
    give_out(edit @groups, cause, @now, edit events)
  } else if @committed is some(timetable) {
    follow(edit @groups, timetable, @now, edit events)
  }

  if not @groups.any(group => group.has_power()) { @committed = none }
  proof a_second_pays_its_load(old self, self)
  proof needs_no_more(old self, self, 1, 1)
}

// Commits to a shutdown at the last prudent moment, and hurries one that would no longer finish.
pub fn Sequencer.review(edit self, outlook: Outlook, edit events: List<Event>) {
  claim @now == old @now and keeps_events(old events, events)
  claim adds_no_loss(old events, events)
  claim only_warns(old @groups, @groups, @now, events)
  claim is_warned_in_order(old @groups, @groups, events)
  claim load_of(@groups) == load_of(old @groups) and @is_live() == (old self).is_live()
  claim powered(@groups) == powered(old @groups)

  // Either the charge would still do a second from now, or the shutdown is as quick as it can be.
  claim if @is_live() {
    @joules_to_finish(outlook.extra_watts, 1)
      <= max(outlook.charge, (old self).joules_to_finish(outlook.extra_watts, 0))
  }

  // It commits when the charge no longer covers a wait, and otherwise only to beat a trip.
  claim if old @committed is none and @is_live() {
    if outlook.covers(powered(old @groups)) {
      @committed is none or outlook.trip is not none
    } else {
      @committed is not none
    }
  }

  demands = live_demands(@groups)
  if @committed is none and @is_live() and not outlook.can_wait(demands, @now) {
    @commit(edit events)
  }

  proof if @committed is some(timetable) {
    hurrying_costs_no_more(self, timetable, outlook.extra_watts)
  } else {
    uncommitted_needs(self, outlook.extra_watts)
  }

  if @committed is some(timetable) and not outlook.can_finish(timetable, demands, @now) {
    @hurry(edit events)
  }
}

// Commits to a shutdown on request. A request comes partway through a real second, so the timetable
// starts with the next, or the first warning would be short.
pub fn Sequencer.drill(edit self, edit events: List<Event>) {
  claim @now == old @now and @groups == old @groups and adds_no_loss(old events, events)
  claim succeeds == (old @committed is none and @is_live())
  claim if fails { self == old self }
  claim if succeeds { @starts_next_second() }

  if @committed is not none { fail Refusal.under_way }
  if not @is_live() { fail Refusal.no_power }

  timetable = plan.in_turn(live_demands(@groups), @now + 1)
  events.push(:committed(:drill, timetable.end()))
  @committed = timetable
}

fn Sequencer.commit(edit self, edit events: List<Event>) {
  require @committed is none and @is_live()
  claim @now == old @now and keeps_events(old events, events)
  claim adds_no_loss(old events, events)
  claim only_warns(old @groups, @groups, @now, events)
  claim gives_no_spare_notice(old @groups, @groups, @now)
  claim is_warned_in_order(old @groups, @groups, [])
  claim @committed is some(planned) and every stage: Stage {
    planned.cut_at(stage) == @now + seconds_until_cut(powered(old @groups), stage)
  }

  claim @group_joules(0) <= (old self).group_joules(0)
    and @seconds_to_finish(0) <= (old self).seconds_to_finish(0)

  timetable = plan.in_turn(live_demands(@groups), @now)
  events.push(:committed(:fault, timetable.end()))
  follow(edit @groups, timetable, @now, edit events)
  @committed = timetable
  proof needs_no_more(old self, self, 0, 0)
}

// Stages that overlap are better than a group that loses power with no warning.
fn Sequencer.hurry(edit self, edit events: List<Event>) {
  require @committed is not none
  claim @committed is some(after)
    and old @committed is some(before)
    and every stage: Stage { after.cut_at(stage) <= max(before.cut_at(stage), @now) }

  claim @now == old @now and keeps_events(old events, events)
  claim adds_no_loss(old events, events)
  claim only_warns(old @groups, @groups, @now, events)
  claim @groups == old @groups or any event in events { event is :hurried(_) }
  claim @group_joules(1) <= (old self).group_joules(0)
    and @seconds_to_finish(1) <= (old self).seconds_to_finish(0)

  if not @groups.any(group => group.power is :on) {
    proof needs_no_more(old self, self, 0, 1)
    return
  }

  timetable = plan.hurried(@groups, @now)
  events.push(:hurried(timetable.end()))
  warn_all(edit @groups, timetable, @now, edit events)
  @committed = timetable
  proof needs_no_more(old self, self, 0, 1)
}

fn warn_all(edit groups: List<Group>, timetable: Plan, now: Int, edit events: List<Event>) {
  for edit group in groups {
    if group.power is not :on { continue }
    cut_at = timetable.cut_at(group.demand.stage)
    group.power = :warned(now, cut_at)
    events.push(:group(group.name, :warned(cut_at)))
  }
}

fn follow(edit groups: List<Group>, timetable: Plan, now: Int, edit events: List<Event>) {
  // A group is cut exactly when it has been warned and its time has come.
  claim groups.size == old groups.size and every index, was in old groups {
    groups[index].has_power()
      == (was.power is :on or (was.has_power() and now < timetable.cut_at(was.demand.stage)))
  }

  for edit group in groups {
    change = group.approach_cut(timetable.cut_at(group.demand.stage), now) else continue
    events.push(:group(group.name, change))
  }
}

// Every group loses power. One whose cut was due has had its whole notice, so it isn't dropped.
fn give_out(edit groups: List<Group>, failure: Failure, now: Int, edit events: List<Event>) {
  for edit group in groups {
    if not group.has_power() { continue }
    is_due = group.power is :warned(_, cut_at) and cut_at == now
    group.switch_off(now)
    events.push(:group(group.name, if is_due { :cut } else { :dropped(failure) }))
  }
}
