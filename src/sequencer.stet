// Keeps the time, and switches the outlet groups. No other module can change a group.
part proofs/restoring, proofs/sequencer

import ./costs {
  demands_of, draw_of, hurried_cut, joules_needed, load_of, powered, seconds_until_cut,
}
import ./event { Event, Failure }
import ./group {
  Demand, Group, Name, Power, ShutdownTime, Stage, Watts, last_stage, min_off_seconds,
}
import ./outlook { Outlook }
import ./plan { Plan }
import ./promises {
  adds_no_loss, are_fair_steps, could_more_come_back, follows_lower_cuts, gives_no_spare_notice,
  has_had_notice, has_turn, have_newcomers_waited, is_in_stage_order, is_loss, is_next_in_line,
  is_on_schedule, is_real_loss, is_rested, is_warned_in_order, keeps_events, only_restores,
  only_warns, reports_each_loss, with_power, without_newcomers,
}
import ./refusal { Refusal }

const max_groups = 64

pub type Sequencer {
  pub readonly now: Int = 0,
  pub readonly groups: List<Group> = [],
  pub readonly committed: Plan? = none,  // The shutdown that is under way.
}
  claim is_in_stage_order(@groups)
  claim every group in @groups { is_on_schedule(group, @committed, @now) }
  claim every group in @groups {
    if group.power is :on and @committed is some(timetable) {
      follows_lower_cuts(@groups, timetable, group.demand.stage, group.demand.shutdown)
    }
  }

  claim @committed is none or any group in @groups { group.has_power() }
  claim every group in @groups {
    if group.power is :off(ready_at) { ready_at <= @now + 10 }
  }

  // A committed shutdown is never put off, and ends only when every group is off.
  claim every pub method {
    if old @committed is some(before) {
      if @committed is some(after) { after.end() <= before.end() } else { not @is_live() }
    }
  }

pub fn Sequencer.new() -> Sequencer { Sequencer {} }

// ## Readings

fn Sequencer.index_of(self, name: Str) -> Size {
  @groups.find_where(group => group.name == name) else fail Refusal.no_such_group
}

pub fn Sequencer.group(self, name: Str) -> Group { @groups[@index_of(name)] }

pub fn Sequencer.is_live(self) -> Bool { @groups.any(group => group.has_power()) }

pub fn Sequencer.all_demands(self) -> List<Demand> { @groups.map(group => group.demand) }

fn live_demands(groups: [Group]) -> List<Demand> {
  claim result == powered(groups)

  groups.filter_map(group => if group.has_power() { group.demand } else { none })
}

pub fn Sequencer.load(self) -> Int {
  claim result == load_of(@groups)

  proof costs.powered_draw_the_load(@groups)
  live_demands(@groups).sum(demand => Int(demand.watts))
}

// The charge that would be left after one more second and then a hurried shutdown, which is the
// least that the groups can draw if each is to have its notice.
pub fn Sequencer.spare_charge(self, outlook: Outlook) -> Int {
  claim result == outlook.charge - @joules_to_finish(outlook.extra_watts, 1)

  timetable = plan.hurried(@groups, @now + 1)
  proof energy_over_groups(@groups, timetable, @now)
  proof sum_same(
    @groups,
    group => draw_of(group) * (timetable.cut_at(group.demand.stage) - @now),
    group => @joules_for(group, 1),
  )
  prove timetable.end() - @now == @seconds_to_finish(1)
  outlook.charge_after(timetable, live_demands(@groups), @now)
}

// By then any committed shutdown is over, and every group that's off has been so for long enough.
pub spec fn Sequencer.is_rested_by(self, time: Int) -> Bool {
  if @committed is some(timetable) { return timetable.end() + 10 <= time }
  every group in @groups {
    if group.power is :off(ready_at) { ready_at <= time }
  }
}

// A shutdown is committed that starts in one second, and takes each stage in turn.
pub spec fn Sequencer.starts_next_second(self) -> Bool {
  @committed is some(timetable) and every stage: Stage {
    timetable.cut_at(stage) == @now + 1 + seconds_until_cut(powered(@groups), stage)
  }
}

// ## What a shutdown would still need, if it were hurried after a delay of some seconds

pub spec fn Sequencer.seconds_to_cut(self, stage: Stage, delay: Int) -> Int {
  hurried_cut(@groups, stage, @now + delay) - @now
}

pub spec fn Sequencer.seconds_to_finish(self, delay: Int) -> Int {
  @seconds_to_cut(last_stage, delay)
}

pub spec fn Sequencer.joules_for(self, group: Group, delay: Int) -> Int {
  draw_of(group) * @seconds_to_cut(group.demand.stage, delay)
}

pub spec fn Sequencer.group_joules(self, delay: Int) -> Int {
  @groups.sum(group => @joules_for(group, delay))
}

pub spec fn Sequencer.joules_to_finish(self, extra_watts: Int, delay: Int) -> Int {
  @group_joules(delay) + extra_watts * @seconds_to_finish(delay)
}

pub spec fn Sequencer.needs_no_more_than(self, before: Sequencer) -> Bool {
  @group_joules(1) <= before.group_joules(1)
    and @seconds_to_finish(1) <= before.seconds_to_finish(1)
    and load_of(@groups) <= load_of(before.groups)
    and (before.is_live() or not @is_live())
}

pub spec fn Sequencer.can_cut_as_soon_as(self, before: Sequencer) -> Bool {
  every stage: Stage { @seconds_to_cut(stage, 1) <= before.seconds_to_cut(stage, 1) }
}

// ## Registration

// A new group starts off. Registering again on the same terms does nothing.
pub fn Sequencer.register(edit self, name: Name, demand: Demand) {
  claim @needs_no_more_than(old self)

  if @groups.first_where(group => group.name == name) is some(existing) {
    if existing.demand != demand { fail Refusal.name_taken }
    return
  }

  if @groups.size >= max_groups { fail Refusal.too_many_groups }
  position = @groups.find_where(group => group.demand.stage > demand.stage) else @groups.size
  @groups.insert(position, Group { name, demand, power: :never_on })
  proof a_newcomer_needs_nothing(old self, self, position)
}

pub fn Sequencer.set_load(edit self, name: Name, watts: Watts) {
  claim if load_of(@groups) <= load_of(old @groups) { @needs_no_more_than(old self) }

  index = @index_of(name)
  @groups[index].demand.watts = watts
  prove if load_of(@groups) <= load_of(old @groups) { @needs_no_more_than(old self) } by {
    needs_no_more(old self, self, 1, 1)
  }
}

// A committed cut never moves, so the new time has to fit ahead of it, and behind the cuts of the
// lower stages.
pub fn Sequencer.set_shutdown(edit self, name: Name, shutdown: ShutdownTime) {
  spec own = (old @groups).find_where(group => group.name == name)

  claim @now == old @now and @committed == old @committed
  claim if fails { self == old self }
  claim if succeeds {
    own is some(at) and @groups.size == old @groups.size and every index, was in old @groups {
      @groups[index]
        == if index == at {
          Group { ..was, demand: Demand { ..was.demand, shutdown } }
        } else {
          was
        }
    }
  }

  // Only a committed cut that's too near stands in the way.
  claim if own is some(at) {
    was = (old @groups)[at]
    fails
      == (@committed is some(timetable) and match was.power {
        :on => @now + 1 + shutdown > timetable.cut_at(was.demand.stage)
          or not follows_lower_cuts(old @groups, timetable, was.demand.stage, shutdown)
        :warned(warned_at, cut_at) => warned_at + shutdown > cut_at
        :never_on | :off(_) => false
      })
  }

  index = @index_of(name)
  group = @groups[index]
  if @committed is some(timetable) {
    stage = group.demand.stage
    most = group.most_notice(@earliest_warning(timetable, stage), timetable.cut_at(stage))
    if most is some(seconds) and shutdown > seconds { fail Refusal.too_late }
  }

  @groups[index].demand.shutdown = shutdown
}

// No warning comes before the next second, or while a lower stage has power.
fn Sequencer.earliest_warning(self, timetable: Plan, stage: Stage) -> Int {
  lower = @groups.last_where(group => group.has_power() and group.demand.stage < stage)
    else return @now + 1
  timetable.cut_at(lower.demand.stage)
}

pub fn Sequencer.remove(edit self, name: Name, edit events: List<Event>) {
  claim @needs_no_more_than(old self)

  // No group gets out of a committed shutdown.
  claim if @committed is not none {
    every group in old @groups {
      if group.has_power() { @groups.has(group) }
    }
  }

  index = @index_of(name)
  if @committed is not none and @groups[index].has_power() { fail Refusal.committed }
  _ = @groups.remove(index)
  events.push(:group(name, :removed))
}

// ## Shutting down

// Lets one second pass. `failure` is set if the unit couldn't carry its load through that second.
pub fn Sequencer.tick(edit self, failure: Failure?, edit events: List<Event>) {
  claim @now == old @now + 1
  claim are_fair_steps(old @groups, @groups, @now, events)
  claim gives_no_spare_notice(old @groups, @groups, @now)
  claim is_warned_in_order(old @groups, @groups, [])
  claim reports_each_loss(old @groups, @groups, @now, events)
  claim every event in events {
    if is_loss(event) and not (old events).has(event) {
      is_real_loss(event, old @groups, @groups, @now)
    }
  }

  claim load_of(@groups) <= load_of(old @groups)
  claim if @is_live() { (old self).is_live() and failure is none }
  claim demands_of(@groups) == demands_of(old @groups)
  claim every time: Int {
    if failure is none and (old self).is_rested_by(time) { @is_rested_by(time) }
  }

  claim if failure is none and old @committed is none {
    @committed is none and @groups == old @groups
  }

  claim @needs_no_more_than(old self)
  claim @group_joules(0) <= (old self).group_joules(1) - load_of(old @groups)
    and @seconds_to_finish(0) < (old self).seconds_to_finish(1)

  // A planned cut comes after its whole notice, and leaves no lower stage with power.
  claim every index, before in old @groups {
    if failure is none and before.has_power() and not @groups[index].has_power() {
      has_had_notice(before, @now) and every other in @groups {
        if other.has_power() { other.demand.stage > before.demand.stage }
      }
    }
  }

  @now += 1
  if failure is some(cause) {
    give_out(edit @groups, cause, @now, edit events)
  } else if @committed is some(timetable) {
    follow(edit @groups, timetable, @now, edit events)
  }

  if not @groups.any(group => group.has_power()) { @committed = none }
  proof a_second_pays_its_load(old self, self)
  proof needs_no_more(old self, self, 1, 1)
}

// Commits to a shutdown at the last prudent moment, and hurries one that would no longer finish.
pub fn Sequencer.review(edit self, outlook: Outlook, edit events: List<Event>) {
  claim @now == old @now and keeps_events(old events, events)
  claim adds_no_loss(old events, events)
  claim only_warns(old @groups, @groups, @now, events)
  claim is_warned_in_order(old @groups, @groups, events)
  claim load_of(@groups) == load_of(old @groups) and @is_live() == (old self).is_live()
  claim powered(@groups) == powered(old @groups)

  // Either the charge would still do a second from now, or the shutdown is as quick as it can be.
  claim if @is_live() {
    @joules_to_finish(outlook.extra_watts, 1)
      <= max(outlook.charge, (old self).joules_to_finish(outlook.extra_watts, 0))
  }

  // It commits when the charge no longer covers a wait, and otherwise only to beat a trip.
  claim if old @committed is none and @is_live() {
    if outlook.covers(powered(old @groups)) {
      @committed is none or outlook.trip is not none
    } else {
      @committed is not none
    }
  }

  demands = live_demands(@groups)
  if @committed is none and @is_live() and not outlook.can_wait(demands, @now) {
    @commit(edit events)
  }

  proof if @committed is some(timetable) {
    hurrying_costs_no_more(self, timetable, outlook.extra_watts)
  } else {
    uncommitted_needs(self, outlook.extra_watts)
  }

  if @committed is some(timetable) and not outlook.can_finish(timetable, demands, @now) {
    @hurry(edit events)
  }
}

// Commits to a shutdown on request. A request comes partway through a real second, so the timetable
// starts with the next, or the first warning would be short.
pub fn Sequencer.drill(edit self, edit events: List<Event>) {
  claim @now == old @now and @groups == old @groups and adds_no_loss(old events, events)
  claim succeeds == (old @committed is none and @is_live())
  claim if fails { self == old self }
  claim if succeeds { @starts_next_second() }

  if @committed is not none { fail Refusal.under_way }
  if not @is_live() { fail Refusal.no_power }

  timetable = plan.in_turn(live_demands(@groups), @now + 1)
  events.push(:committed(:drill, timetable.end()))
  @committed = timetable
}

fn Sequencer.commit(edit self, edit events: List<Event>) {
  require @committed is none and @is_live()
  claim @now == old @now and keeps_events(old events, events)
  claim adds_no_loss(old events, events)
  claim only_warns(old @groups, @groups, @now, events)
  claim gives_no_spare_notice(old @groups, @groups, @now)
  claim is_warned_in_order(old @groups, @groups, [])
  claim @committed is some(planned) and every stage: Stage {
    planned.cut_at(stage) == @now + seconds_until_cut(powered(old @groups), stage)
  }

  claim @group_joules(0) <= (old self).group_joules(0)
    and @seconds_to_finish(0) <= (old self).seconds_to_finish(0)

  timetable = plan.in_turn(live_demands(@groups), @now)
  events.push(:committed(:fault, timetable.end()))
  follow(edit @groups, timetable, @now, edit events)
  @committed = timetable
  proof needs_no_more(old self, self, 0, 0)
}

// Stages that overlap are better than a group that loses power with no warning.
fn Sequencer.hurry(edit self, edit events: List<Event>) {
  require @committed is not none
  claim @committed is some(after)
    and old @committed is some(before)
    and every stage: Stage { after.cut_at(stage) <= max(before.cut_at(stage), @now) }

  claim @now == old @now and keeps_events(old events, events)
  claim adds_no_loss(old events, events)
  claim only_warns(old @groups, @groups, @now, events)
  claim @groups == old @groups or any event in events { event is :hurried(_) }
  claim @group_joules(1) <= (old self).group_joules(0)
    and @seconds_to_finish(1) <= (old self).seconds_to_finish(0)

  if not @groups.any(group => group.power is :on) {
    proof needs_no_more(old self, self, 0, 1)
    return
  }

  timetable = plan.hurried(@groups, @now)
  events.push(:hurried(timetable.end()))
  warn_all(edit @groups, timetable, @now, edit events)
  @committed = timetable
  proof needs_no_more(old self, self, 0, 1)
}

fn warn_all(edit groups: List<Group>, timetable: Plan, now: Int, edit events: List<Event>) {
  for edit group in groups {
    if group.power is not :on { continue }
    cut_at = timetable.cut_at(group.demand.stage)
    group.power = :warned(now, cut_at)
    events.push(:group(group.name, :warned(cut_at)))
  }
}

fn follow(edit groups: List<Group>, timetable: Plan, now: Int, edit events: List<Event>) {
  // A group is cut exactly when it has been warned and its time has come.
  claim groups.size == old groups.size and every index, was in old groups {
    groups[index].has_power()
      == (was.power is :on or (was.has_power() and now < timetable.cut_at(was.demand.stage)))
  }

  for edit group in groups {
    change = group.approach_cut(timetable.cut_at(group.demand.stage), now) else continue
    events.push(:group(group.name, change))
  }
}

// Every group loses power. One whose cut was due has had its whole notice, so it isn't dropped.
fn give_out(edit groups: List<Group>, failure: Failure, now: Int, edit events: List<Event>) {
  for edit group in groups {
    if not group.has_power() { continue }
    is_due = group.power is :warned(_, cut_at) and cut_at == now
    group.switch_off(now)
    events.push(:group(group.name, if is_due { :cut } else { :dropped(failure) }))
  }
}

// ## Restoring power

// Switches on each group whose turn it is. `full` is the outlook on a full charge, with no fault.
pub fn Sequencer.restore(edit self, outlook: Outlook, full: Outlook, edit events: List<Event>) {
  spec room = full.charge - full.reserve

  require full.extra_watts == 0 and full.trip is none
  require outlook.charge <= full.charge and outlook.reserve == full.reserve
  claim @now == old @now and keeps_events(old events, events)
  claim adds_no_loss(old events, events)
  claim only_restores(old @groups, @groups, @now)

  // If any group came on, the charge covers a shutdown of all that have power.
  claim @groups == old @groups
    or (@committed is none and outlook.can_wait(live_demands(@groups), @now))
  claim @groups == old @groups or outlook.covers(powered(@groups))
  claim every index, was in old @groups {
    @groups[index] == was or has_turn(@groups, was.demand.stage, was.power is :never_on, room)
  }

  claim have_newcomers_waited(old @groups, @groups, room)
  claim demands_of(@groups) == demands_of(old @groups)
  claim every time: Int {
    if (old self).is_rested_by(time) { @is_rested_by(time) }
  }

  // Only a lack of charge keeps a group from its turn.
  claim every index, group in @groups {
    if @committed is none
        and outlook.trip is none
        and is_rested(group, @now)
        and has_turn(@groups, group.demand.stage, group.power is :never_on, room) {
      not outlook.covers(powered(with_power(@groups, index)))
    }
  }

  if @committed is not none { return }
  has_newcomer = @groups.any(group => group.power is :never_on)
  if not has_newcomer or full.can_wait(@all_demands(), @now) {
    return @switch_on(:everyone, outlook, edit events)
  }

  // The battery is weak, so the groups that have had power go first.
  if @could_bring_back(full) {
    @switch_on(:returning, outlook, edit events)
    if @could_bring_back(full) { return }
  }

  spec returned = @groups
  @switch_on(:newcomers, outlook, edit events)
  prove without_newcomers(old @groups, @groups) == returned
  proof newcomers_bring_nobody_back(returned, @groups, room)
  prove demands_of(@groups) == demands_of(old @groups) and not could_more_come_back(@groups, room)
}

// Whether that charge would bring back any of the groups that have had power.
fn Sequencer.could_bring_back(edit self, full: Outlook) -> Bool {
  require full.extra_watts == 0 and full.trip is none
  claim self == old self
  claim result == could_more_come_back(@groups, full.charge - full.reserve)

  // It asks about a time by which every group has been off for long enough.
  var walk = Walk { round: :returning, left: @groups.size }
  walk.next_to_come_on(edit @groups, full, @now + min_off_seconds) is not none
}

// Switches groups on for as long as it's the turn of one that the charge covers.
fn Sequencer.switch_on(edit self, round: Round, outlook: Outlook, edit events: List<Event>) {
  require @committed is none
  claim @now == old @now and @committed is none and keeps_events(old events, events)
  claim adds_no_loss(old events, events)
  claim only_restores(old @groups, @groups, @now)
  claim @groups == old @groups or outlook.can_wait(live_demands(@groups), @now)
  claim @groups == old @groups or outlook.covers(powered(@groups))
  claim every index, was in old @groups { @groups[index] == was or round.gives_turn(@groups, was) }
  claim round.is_over(@groups, outlook, @now)

  var walk = Walk { round, left: @groups.size }
  while walk.next_to_come_on(edit @groups, outlook, @now) is some(index) {
    invariant walk.round == round and walk.is_sound(@groups, outlook, @now)
    invariant @groups == old @groups or outlook.can_wait(live_demands(@groups), @now)

    proof the_uncovered_stay_so(@groups, index, outlook)
    spec joined = with_power(@groups, index)
    @groups[index].power = :on
    prove @groups == joined
    events.push(:group(@groups[index].name, :powered))
  }
}

// One pass over the groups, from the last stage down.
type Walk {
  round: Round,
  left: Size,              // How many groups it has yet to look at.
  waiting_stage: Int = 0,  // The stage of any that it has had to leave off.
}

// Goes on to the next group that could come on at that time, with the charge for a shutdown of all
// that would then have power. One that has to wait holds back only the lower stages.
fn Walk.next_to_come_on(edit self, edit groups: List<Group>, outlook: Outlook, time: Int) -> Size? {
  proved require is_in_stage_order(groups) and @is_sound(groups, outlook, time)
  claim @round == old @round and groups == old groups
  claim if result is some(index) {
    index < groups.size
      and @round.gives_turn(groups, groups[index])
      and is_rested(groups[index], time)
      and outlook.can_wait(live_demands(with_power(groups, index)), time)
      and outlook.covers(powered(with_power(groups, index)))
      and @is_sound(with_power(groups, index), outlook, time)
  } else {
    @round.is_over(groups, outlook, time)
  }

  for index in reverse 0..@left {
    invariant @round == old @round and groups == old groups
    invariant Walk { ..self, left: index }.is_sound(groups, outlook, time)

    power = groups[index].power
    if not @round.waits_for(power) { continue }
    stage = groups[index].demand.stage
    if stage < @waiting_stage { return none }

    is_candidate = @round.offers(power) and power.is_ready(time)
    if is_candidate and would_cover(edit groups, index, outlook, time) {
      proof the_uncovered_stay_so(groups, index, outlook)
      @left = index
      return index
    }

    @waiting_stage = stage
  }

  none
}

// Whether the charge would cover a shutdown if that group had power too. It's switched on and back
// to ask, because this runs every second for each group that's waiting, and a loop that lists the
// demands with its own among them was measured to be slower.
fn would_cover(edit groups: List<Group>, index: Size, outlook: Outlook, time: Int) -> Bool {
  require index < groups.size
  claim groups == old groups

  power = groups[index].power
  groups[index].power = :on
  is_covered = outlook.can_wait(live_demands(groups), time)
  groups[index].power = power
  is_covered
}

// Which of the groups without power are offered it. A newcomer has never had any.
type Round = everyone | returning | newcomers

table Round.offers(self, power: Power) -> Bool {
  :everyone or :returning | :off(_)   => true
  :everyone or :newcomers | :never_on => true
  _                       | _         => false
}

// Whether such a group holds back the lower stages.
fn Round.waits_for(self, power: Power) -> Bool { power is :off(_) or @offers(power) }

spec fn Round.gives_turn(self, groups: [Group], group: Group) -> Bool {
  @offers(group.power) and is_next_in_line(groups, group.demand.stage, self is not :returning)
}

// Only a lack of charge, or a trip that's coming, keeps any rested group from its turn.
spec fn Round.is_over(self, groups: [Group], outlook: Outlook, time: Int) -> Bool {
  every index, group in groups {
    if outlook.trip is none and @gives_turn(groups, group) and is_rested(group, time) {
      not outlook.covers(powered(with_power(groups, index)))
    }
  }
}

// Of the groups that it has passed, all that are still waiting are in `waiting_stage`, and the
// charge covers none that could otherwise have come on.
spec fn Walk.is_sound(self, groups: [Group], outlook: Outlook, time: Int) -> Bool {
  if @left > groups.size { return false }
  has_waiter = any index in @left..groups.size {
    @round.waits_for(groups[index].power) and groups[index].demand.stage == @waiting_stage
  }

  (@waiting_stage == 0 or has_waiter) and every index in @left..groups.size {
    group = groups[index]
    (not @round.waits_for(group.power) or group.demand.stage == @waiting_stage)
      and if outlook.trip is none and @round.offers(group.power) and is_rested(group, time) {
        not outlook.covers(powered(with_power(groups, index)))
      }
  }
}
