// The simulation that all connections share. A change runs on a draft, so one that's refused leaves
// no trace.
import shared_state { SharedState, Tx, Visitor }
import tasks
import ./event { Event }
import ./fault { Span }
import ./group { Name }
import ./journal { Entry, Journal }
import ./logbook { Logbook }
import ./unit { Action, Unit }

pub const clock_changed = tasks.Notify.new()
pub const event_recorded = tasks.Notify.new()

// Simulated seconds for each real one. At 0, only callers move the clock.
pub type Speed = Int where 0 <= it <= 100

pub shared port Shared = SharedState<State>

pub type State {
  pub readonly ups: Unit,
  pub readonly speed: Speed,
  pub readonly journal: Journal = Journal(),
  pub readonly logbook: Logbook = Logbook(),
}

fn State.visit_tables(edit self, edit visitor: Visitor) {
  @journal.visit(edit visitor)
  @logbook.visit(edit visitor)
}

pub fn new(take ups: Unit, speed: Speed) -> SharedState<State> {
  shared_state.new(State { ups, speed }, State.visit_tables)
}

pub fn State.apply(edit self, edit tx: Tx, action: Action) {
  events = @ups.apply(action)
  if action is :set_shutdown(name, shutdown) { @logbook.note_notice(name, shutdown) }
  @record(edit tx, events)
}

pub fn State.note_done(edit self, edit tx: Tx, name: Name, named_warning: Int?) {
  // Saying DONE never changes when any group is warned, cut or restored.
  claim @ups == old @ups and @speed == old @speed

  _ = @ups.outlets.group(name)  // This refuses an unknown name.
  change = @logbook.note_done(name, named_warning, @ups.now()) else return
  @record(edit tx, [:group(name, change)])
}

pub fn State.set_speed(edit self, edit tx: Tx, speed: Speed) {
  @speed = speed
  tx.wake_all(clock_changed)
}

// Returns the new time.
pub fn State.advance(edit self, edit tx: Tx, seconds: Span) -> Int {
  for _ in 0..seconds {
    events = @ups.tick()
    @record(edit tx, events)
  }

  tx.wake_all(clock_changed)
  @ups.now()
}

fn State.record(edit self, edit tx: Tx, take events: List<Event>) {
  if not events.is_empty() { tx.wake_all(event_recorded) }
  @logbook.note_events(events, @ups.outlets)
  for event in take events { @journal.record(Entry { time: @ups.now(), event }) }
}
