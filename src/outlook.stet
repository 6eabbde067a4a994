// What the unit expects that it can supply without mains. It never counts on a fault ending.
import ./battery { Joules }
import ./group { Demand }
import ./plan

pub data Outlook { charge: Joules, reserve: Joules }

// Whether a shutdown that began a second from now would still finish with the reserve intact. The
// last prudent moment is the first at which it wouldn't.
pub fn Outlook.can_wait(self, demands: [Demand], now: Int) -> Bool {
  plan.in_turn(demands, now + 1).energy(demands, now) + @reserve <= @charge
}
