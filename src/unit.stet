// The whole unit, as a plain value that uses no port.
part unit_terms, proofs/lasting, proofs/losses, proofs/recovery

import ./battery { Battery, Health, Joules, WattHours }
import ./costs { demands_of, joules_needed, load_of, powered }
import ./event { Event, Failure }
import ./fault { Fault, Span }
import ./gauge { Gauge }
import ./group { Demand, Group, Name, ShutdownTime, Watts }
import ./mains { Volts }
import ./outlook { Outlook, Trip }
import ./promises {
  adds_no_loss, adds_only_newcomers, all_back, announces_each_loss, announces_each_warning,
  are_fair_steps, are_newcomers_until_powered, has_had_notice, has_room_for_returning, has_turn,
  have_newcomers_waited, is_anyone_due_back, is_cut_in_order, is_in_stage_order, is_loss,
  is_real_loss, is_rested, is_warned_in_order, keeps_events, only_restores, only_sets_shutdown,
  only_warns, with_power, without_newcomers,
}
import ./refusal { Refusal }
import ./sequencer { Sequencer }

const max_strained_seconds = 60  // How long the unit can carry an overload without mains.

// What feeds the outlets.
pub type Source = mains | battery | bypass

// What a caller can do to the unit.
pub type Action =
  | set_mains(Volts, Span?)
  | overload(Watts, Span?)
  | enter_bypass
  | leave_bypass
  | set_health(Health)
  | replace_battery
  | register(Name, Demand)
  | set_load(Name, Watts)
  | set_shutdown(Name, ShutdownTime)
  | remove(Name)
  | drill

pub type Unit {
  pub readonly rated_watts: Watts,
  pub readonly outlets: Sequencer = Sequencer(),
  pub readonly gauge: Gauge,
  battery: Battery,
  mains_fault: Fault<Volts>? = none,
  overload: Fault<Watts>? = none,
  strained_seconds: Size = 0,
  is_bypass_requested: Bool = false,
}

pub fn Unit.new(rated_watts: Watts, nameplate: WattHours) -> Unit {
  claim result.will_last()

  Unit { rated_watts, gauge: Gauge(nameplate), battery: Battery(nameplate) }
}

// ## Readings

// The simulated time, in seconds since the unit started.
pub fn Unit.now(self) -> Int { @outlets.now }

pub fn Unit.volts(self) -> Volts { @mains_fault?.level else mains.nominal_volts }

fn Unit.has_good_mains(self) -> Bool { mains.is_in_tolerance(@volts()) }

pub fn Unit.source(self) -> Source {
  // Bad mains never reaches the outlets, by bypass or otherwise.
  claim (result is :battery) == not @is_mains_in_range()

  if not @has_good_mains() { return :battery }
  if @is_bypass_requested or @is_overloaded() { :bypass } else { :mains }
}

pub fn Unit.extra_watts(self) -> Watts { @overload?.level else 0 }

// An injected overload belongs to no group, and draws for as long as any has power.
pub fn Unit.load(self) -> Int {
  claim result == if @outlets.is_live() { load_of(@outlets.groups) + @extra_watts() } else { 0 }

  if @outlets.is_live() { @outlets.load() + @extra_watts() } else { 0 }
}

fn Unit.is_overloaded(self) -> Bool { @load() > @rated_watts }

// It's overloaded, and can't pass the load to bypass.
fn Unit.is_strained(self) -> Bool { not @has_good_mains() and @is_overloaded() }

fn Unit.seconds_to_trip(self) -> Int { max_strained_seconds - @strained_seconds }

pub fn Unit.estimated_charge(self) -> Joules { @gauge.charge_left(@battery.drawn) }

// The seconds for which the unit promises to carry its load without mains, or none with no load.
pub fn Unit.runtime(self) -> Int? {
  if @load() == 0 { return none }
  until_flat = @estimated_charge() / @load()
  if @is_overloaded() { min(until_flat, @seconds_to_trip()) } else { until_flat }
}

fn Unit.outlook(self) -> Outlook {
  var expected = Outlook { ..@gauge.outlook(@battery.drawn), extra_watts: @extra_watts() }
  if @is_strained() {
    expected.trip = Trip { at: @now() + @seconds_to_trip(), rated_watts: @rated_watts }
  }

  expected
}

fn Unit.would_full_charge_cover(self, gauge: Gauge, demands: [Demand]) -> Bool {
  gauge.outlook(0).can_wait(demands, @now())
}

// If so, some groups would stay off after a shutdown, however long it charged.
pub fn Unit.is_battery_weak(self) -> Bool {
  claim result == not @can_hold_enough()

  not @would_full_charge_cover(@gauge, @outlets.all_demands())
}

// The readings whose changes are announced.
data Panel { source: Source, is_strained: Bool, capacity: Joules, is_battery_weak: Bool }

fn Unit.panel(self) -> Panel {
  Panel {
    source: @source(),
    is_strained: @is_strained(),
    capacity: @gauge.capacity,
    is_battery_weak: @is_battery_weak(),
  }
}

// ## Actions

// If this fails, discard the unit, since it may have been changed.
pub fn Unit.apply(edit self, action: Action) -> List<Event> {
  // The request does what it asks, and a bypass or a drill is refused only when it has to be.
  claim if succeeds { @has_taken_in(action) }
  claim if succeeds and action is :set_shutdown(name, shutdown) {
    only_sets_shutdown(old @outlets.groups, @outlets.groups, name, shutdown)
  }

  claim if action is :enter_bypass {
    if (old self).is_mains_in_range() { succeeds and @source() is :bypass } else { fails }
  }

  claim if action is :drill {
    if (old self).may_drill() { succeeds and @has_begun_drill(old self) } else { fails }
  }

  // No request, such as bringing the mains back, changes a committed shutdown or takes power from a
  // group that stays registered. Only a drill commits one.
  claim @outlets.committed == old @outlets.committed
    or (action is :drill and old @outlets.committed is none)
  claim @has_kept_groups(old @outlets.groups, action)
  claim if succeeds { adds_no_loss([], result) }

  // A group comes on when that's safe, and no sooner or later.
  claim @has_restored_safely(old @outlets.groups)
  claim if succeeds { @keeps_nobody_waiting() }
  claim adds_only_newcomers(old @outlets.groups, @outlets.groups)

  // Only a surprise can leave the battery unable to last until the cuts.
  claim if succeeds and (old self).will_last() and not (old self).is_surprised_by(action) {
    @will_last()
  }

  // While a trip is coming, no request puts off the soonest that a stage could be cut. The minute
  // before it starts afresh as soon as the overload ends or the mains returns.
  claim if succeeds and @is_nearing_trip() { @outlets.can_cut_as_soon_as(old @outlets) }
  claim if succeeds {
    @strained_seconds == if @is_nearing_trip() { old @strained_seconds } else { 0 }
  }

  before = @panel()
  var events = List<Event>()
  match action {
    :set_mains(volts, span) => {
      @mains_fault = fault.begin(volts, span, @now())
      if not @has_good_mains() { @is_bypass_requested = false }
    }
    :overload(watts, span) => @overload = fault.begin(watts, span, @now())
    :enter_bypass => {
      if not @has_good_mains() { fail Refusal.out_of_tolerance }
      @is_bypass_requested = true
    }
    :leave_bypass => {
      if @source() is :bypass and @is_overloaded() { fail Refusal.overloaded }
      @is_bypass_requested = false
    }
    :set_health(health) => @battery.set_health(health)
    :replace_battery => {
      @battery = Battery(@battery.nameplate)
      @gauge = Gauge(@battery.nameplate)
    }
    :register(name, demand) => {
      @outlets.register(name, demand)
      @check_fit(@outlets.all_demands())
    }
    :set_load(name, watts) => {
      @outlets.set_load(name, watts)
      @check_fit(@outlets.all_demands())
    }
    :set_shutdown(name, shutdown) => @set_shutdown(name, shutdown)
    :remove(name) => @outlets.remove(name, edit events)
    :drill => @outlets.drill(edit events)
  }

  prove if (old self).will_last() and not (old self).is_surprised_by(action) { @will_last() } by {
    if action is not :set_shutdown(_, _) {
      prove @outlets.needs_no_more_than(old @outlets) and @extra_watts() <= old @extra_watts()
      prove @outlets.joules_to_finish(@extra_watts(), 1)
        <= (old @outlets).joules_to_finish(old @extra_watts(), 1)
    }
  }

  @settle(before, edit events)
  events
}

fn Unit.set_shutdown(edit self, name: Name, shutdown: ShutdownTime) {
  claim if succeeds and (old self).will_last() { @will_last() }
  claim if succeeds and @is_nearing_trip() { @outlets.can_cut_as_soon_as(old @outlets) }

  // A time that could never be accepted is refused for that first.
  @check_fit(@outlets.groups.map(group => if group.name == name {
    Demand { ..group.demand, shutdown }
  } else {
    group.demand
  }))

  // The battery has to last until the cuts, even if the mains fails now. If it already wouldn't, a
  // time that costs no more is still accepted.
  least_spare = min(@outlets.spare_charge(@outlook()), 0)
  was = @outlets.group(name)
  @outlets.set_shutdown(name, shutdown)
  if @outlets.spare_charge(@outlook()) < least_spare { fail Refusal.low_charge }

  // The cuts also have to come before a trip, so none may be put off while one is coming.
  if @is_strained() and was.has_power() and shutdown > was.demand.shutdown {
    fail Refusal.overloaded
  }
}

fn Unit.check_fit(self, demands: [Demand]) {
  total_watts = demands.sum(demand => Int(demand.watts))
  if total_watts > @rated_watts { fail Refusal.over_rating }

  // So replacing the battery is always enough to bring every group back.
  if not @would_full_charge_cover(Gauge(@battery.nameplate), demands) { fail Refusal.over_capacity }
}

// ## Time

// Lets one second pass.
pub fn Unit.tick(edit self) -> List<Event> {
  // A shutdown is committed at the last prudent moment.
  claim @has_not_committed_early(old self)
  claim @is_not_late_to_commit()

  // Warnings go by stage unless the shutdown is hurried, and each is announced as its notice
  // begins.
  claim is_warned_in_order(old @outlets.groups, @outlets.groups, result)
  claim announces_each_warning(old @outlets.groups, @outlets.groups, @now(), result)

  // Groups lose power by stage and after their notice. Each loss is announced as what it was, and
  // no other is.
  claim is_cut_in_order(old @outlets.groups, @outlets.groups)
  claim @has_cut_only_after_notice(old self)
  claim announces_each_loss(old @outlets.groups, @outlets.groups, @now(), result)
  claim every event in result {
    if is_loss(event) {
      is_real_loss(event, old @outlets.groups, @outlets.groups, @now())
    }
  }

  // A group comes on when that's safe, and no sooner or later. Good mains brings that nearer.
  claim @has_restored_safely(old @outlets.groups)
  claim @keeps_nobody_waiting()
  claim are_newcomers_until_powered(old @outlets.groups, @outlets.groups)
  claim if (old self).is_mains_in_range() { @has_recovered_for_a_second(old self) }

  // A battery that will last goes on doing so, and is never asked for more than it has.
  claim if (old self).will_last() {
    @will_last() and old @battery.drawn + old @load() <= @battery.capacity()
  }

  // A discharge never makes the unit's idea of its battery worse, and a deep one makes it right.
  claim @estimate_error() <= (old self).estimate_error()
  claim if @has_gone_deep(old @battery.drawn) { @estimate_error() == 0 }

  // A fault can end by itself, but can't begin. Only an unbroken run of seconds that are overloaded
  // and without mains counts toward a trip.
  claim @volts() == old @volts() or @volts() == 230
  claim @extra_watts() <= old @extra_watts()
  claim @strained_seconds == if @is_nearing_trip() { old @strained_seconds + 1 } else { 0 }

  before = @panel()
  var events = List<Event>()
  proof next_second_is_covered(self)
  failure = @carry_load()
  @outlets.tick(failure, edit events)
  prove if (old self).will_last() {
    if @has_good_mains() { @will_last() } else { @could_finish() }
  }

  proof the_same_are_returning(old @outlets.groups, @outlets.groups, @now(), events)

  spec ticked = self
  spec announced = events
  fault.expire(edit @mains_fault, @now())
  fault.expire(edit @overload, @now())
  prove if @is_nearing_trip() { @strained_seconds == old @strained_seconds + 1 }
  proof less_overload_lasts(ticked, self)
  @settle(before, edit events)

  // An action comes partway through a real second, so a warning from there would be short.
  spec settled = self
  prove is_warned_in_order(old @outlets.groups, settled.outlets.groups, [])
  if before.source is :battery { @review(edit events) }
  proof losses_stand(old self, ticked, settled, self, announced, events)
  events
}

// Follows every second on the battery, even the last of a fault, since the next may come at once.
fn Unit.review(edit self, edit events: List<Event>) {
  claim self == Unit { ..old self, outlets: @outlets }
  claim @now() == (old self).now()
    and only_warns(old @outlets.groups, @outlets.groups, @now(), events)
  claim is_warned_in_order(old @outlets.groups, @outlets.groups, events)
  claim keeps_events(old events, events) and adds_no_loss(old events, events)
  claim @is_nearing_trip() == (old self).is_nearing_trip()
  claim @outlets.committed is not none or self == old self
  claim if (old self).could_finish() { @will_last() }
  claim if old @outlets.committed is none and @outlets.is_live() {
    if @can_afford(powered(@outlets.groups)) {
      @outlets.committed is none or @is_nearing_trip()
    } else {
      @outlets.committed is not none or @has_good_mains()
    }
  }

  var expected = @outlook()

  // If the mains is back, a shutdown may never be needed, so the reserve lends what it can of one
  // more second.
  if @has_good_mains() { expected.reserve = max(expected.reserve - @load(), 0) }
  @outlets.review(expected, edit events)
}

// Supplies one second of the load, or says why it couldn't.
fn Unit.carry_load(edit self) -> Failure? {
  claim self
    == Unit { ..old self, battery: @battery, gauge: @gauge, strained_seconds: @strained_seconds }
  claim @battery.capacity() == (old @battery).capacity()
    and @battery.nameplate == old @battery.nameplate
  claim min(old @gauge.capacity, @battery.capacity())
    <= @gauge.capacity
    <= max(old @gauge.capacity, @battery.capacity())
  claim if @has_good_mains() {
    result is none
      and @gauge == old @gauge
      and @battery.drawn == max(old @battery.drawn - @battery.nameplate, 0)
  } else {
    @battery.drawn <= old @battery.drawn + @load()
  }

  claim if @has_gone_deep(old @battery.drawn) { @estimate_error() == 0 }
  claim if result is not none { (old self).is_giving_out() }
  claim if result is none {
    @strained_seconds == old @strained_seconds + if @is_nearing_trip() { 1 } else { 0 }
  }

  if @has_good_mains() {
    @battery.recharge()
    return none
  }

  if @is_strained() {
    if @seconds_to_trip() == 0 { return :overload }
    @strained_seconds += 1
  }

  discharge = @battery.discharge(@load())
  if discharge.sample is some(sample) { @gauge.learn(sample) }
  if discharge.was_enough { none } else { :flat_battery }
}

// Ends every action and every second.
fn Unit.settle(edit self, before: Panel, edit events: List<Event>) {
  claim self == Unit { ..old self, outlets: @outlets, strained_seconds: @strained_seconds }
  claim @has_good_mains() or @outlets == old @outlets
  claim only_restores(old @outlets.groups, @outlets.groups, @now())
  claim keeps_events(old events, events) and adds_no_loss(old events, events)
  claim @has_restored_safely(old @outlets.groups) and @keeps_nobody_waiting()
  claim have_newcomers_waited(old @outlets.groups, @outlets.groups, @room())
  claim if (old self).has_room_for_returning() { @has_room_for_returning() }
  claim if (old self).could_finish() { @could_finish() }
  claim if (old self).will_last() { @will_last() }
  claim @strained_seconds == if @is_nearing_trip() { old @strained_seconds } else { 0 }

  after = @panel()
  if not after.is_strained { @strained_seconds = 0 }

  if after.source != before.source { events.push(:transferred(after.source)) }
  if after.is_strained and not before.is_strained { events.push(:bypass_refused) }
  if after.capacity != before.capacity { events.push(:revised(after.capacity, @runtime())) }
  if after.is_battery_weak != before.is_battery_weak {
    events.push(if after.is_battery_weak { :battery_weak } else { :battery_ok })
  }

  if @has_good_mains() { @outlets.restore(@outlook(), @gauge.outlook(0), edit events) }
  proof if @outlets.committed is none { sequencer.uncommitted_needs(@outlets, @extra_watts()) }
  proof if (old self).has_room_for_returning() {
    newcomers_leave_room(old @outlets.groups, @outlets.groups, @now(), @room())
  }

  // A group that has just come on may have brought an overload with it.
  if @source() != after.source { events.push(:transferred(@source())) }
}
