// Moves simulated time along with real time.
import shared_state
import tasks
import ./state { Shared, clock_changed }

// Runs until it's canceled. It never makes up for lost time, and starts its wait again if a caller
// moves the clock, since a short second would take real time away from a group that was warned.
pub fn keep_time() {
  while not tasks.is_canceled() {
    clock = read_clock()
    one_second = if clock.speed == 0 { forever } else { 1s / clock.speed }
    was_moved = clock_changed.wait_until(one_second, () => read_clock() != clock)
    if was_moved or tasks.is_canceled() { continue }

    _ = shared_state.change(Shared, (state, tx) => state.advance(edit tx, 1))
  }
}

data ClockReading { now: Int, speed: state.Speed }

fn read_clock() -> ClockReading {
  shared_state.read(Shared, state => ClockReading { now: state.ups.now(), speed: state.speed })
}
