// The whole unit, as a plain value that uses no port.
import ./event { Event }
import ./fault { Fault, Span }
import ./group { Demand, Name, Watts }
import ./mains { Volts }
import ./refusal { Refusal }
import ./sequencer { Sequencer }

// What feeds the outlets.
pub type Source = mains | battery | bypass

// What a caller can do to the unit.
pub type Action =
  | set_mains(Volts, Span?)
  | enter_bypass
  | leave_bypass
  | register(Name, Demand)
  | set_load(Name, Watts)
  | remove(Name)

pub type Unit {
  pub readonly rated_watts: Watts,
  pub readonly outlets: Sequencer = Sequencer(),
  mains_fault: Fault<Volts>? = none,
  is_bypass_requested: Bool = false,
}

pub fn Unit.new(rated_watts: Watts) -> Unit { Unit { rated_watts } }

// ## Readings

// The simulated time, in seconds since the unit started.
pub fn Unit.now(self) -> Int { @outlets.now }

pub fn Unit.volts(self) -> Volts { @mains_fault?.level else mains.nominal_volts }

fn Unit.has_good_mains(self) -> Bool { mains.is_in_tolerance(@volts()) }

pub fn Unit.source(self) -> Source {
  // Bad mains never reaches the outlets, by bypass or otherwise.
  claim (result is :battery) == not (207 <= @volts() <= 253)

  if not @has_good_mains() { return :battery }
  if @is_bypass_requested { :bypass } else { :mains }
}

// ## Actions

// If this fails, discard the unit, since it may have been changed.
pub fn Unit.apply(edit self, action: Action) -> List<Event> {
  // A transfer to bypass is refused exactly when the mains is out of tolerance.
  claim if action is :enter_bypass {
    if 207 <= old @volts() <= 253 { succeeds and @source() is :bypass } else { fails }
  }

  source_before = @source()
  var events = List<Event>()
  match action {
    :set_mains(volts, span) => {
      @mains_fault = fault.begin(volts, span, @now())
      if not @has_good_mains() { @is_bypass_requested = false }
    }
    :enter_bypass => {
      if not @has_good_mains() { fail Refusal.out_of_tolerance }
      @is_bypass_requested = true
    }
    :leave_bypass => @is_bypass_requested = false
    :register(name, demand) => {
      @outlets.register(name, demand)
      @check_groups_fit()
    }
    :set_load(name, watts) => {
      @outlets.set_load(name, watts)
      @check_groups_fit()
    }
    :remove(name) => @outlets.remove(name, edit events)
  }

  @settle(source_before, edit events)
  events
}

fn Unit.check_groups_fit(self) {
  demands = @outlets.groups.map(group => group.demand)
  if demands.sum(demand => Int(demand.watts)) > @rated_watts { fail Refusal.over_rating }
}

// Ends every action and every second.
fn Unit.settle(edit self, before: Source, edit events: List<Event>) {
  if @source() != before { events.push(:transferred(@source())) }
  if @has_good_mains() { @outlets.restore(edit events) }
}

// ## Time

// Lets one second pass.
pub fn Unit.tick(edit self) -> List<Event> {
  source_before = @source()
  var events = List<Event>()
  @outlets.tick()
  fault.expire(edit @mains_fault, @now())
  @settle(source_before, edit events)
  events
}
