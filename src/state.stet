// The simulation that all connections share. A change runs on a draft, so one that's refused leaves
// no trace.
import shared_state { SharedState }
import ./unit { Action, Unit }

pub shared port Shared = SharedState<State>

pub type State { pub readonly ups: Unit }

pub fn new() -> SharedState<State> { shared_state.new(State { ups: Unit() }) }

pub fn State.apply(edit self, action: Action) { @ups.apply(action) }
