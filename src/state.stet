// The simulation that all connections share. A change runs on a draft, so one that's refused leaves
// no trace.
import shared_state { SharedState, Tx }
import tasks
import ./fault { Span }
import ./unit { Action, Unit }

pub const clock_changed = tasks.Notify.new()

// Simulated seconds for each real one. At 0, only callers move the clock.
pub type Speed = Int where 0 <= it <= 100

pub shared port Shared = SharedState<State>

pub type State { pub readonly ups: Unit, pub readonly speed: Speed }

pub fn new(take ups: Unit, speed: Speed) -> SharedState<State> {
  shared_state.new(State { ups, speed })
}

pub fn State.apply(edit self, action: Action) { @ups.apply(action) }

pub fn State.set_speed(edit self, edit tx: Tx, speed: Speed) {
  @speed = speed
  tx.wake_all(clock_changed)
}

// Returns the new time.
pub fn State.advance(edit self, edit tx: Tx, seconds: Span) -> Int {
  for _ in 0..seconds { @ups.tick() }

  tx.wake_all(clock_changed)
  @ups.now()
}
