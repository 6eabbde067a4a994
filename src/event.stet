// What the unit tells those who watch it.
import ./battery { Joules }
import ./group { Name }
import ./report { Verdict }
import ./unit { Source }

pub type Event =
  | transferred(Source)
  | bypass_refused
  | revised(capacity: Joules, runtime: Int?)
  | battery_weak
  | battery_ok
  | committed(cause: Cause, ends_at: Int)
  | hurried(ends_at: Int)
  | group(Name, Change)

// What began a shutdown, or a loss of power.
pub type Cause = drill | fault

// What can happen to a group.
pub type Change =
  | powered
  | warned(cut_at: Int)
  | done(took: Int, verdict: Verdict)
  | cut
  | dropped(Failure)
  | removed

// Why power was lost when no cut was due.
pub type Failure = flat_battery | overload
