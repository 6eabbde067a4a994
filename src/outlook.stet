// What the unit expects that it can supply without mains. It never counts on a fault ending.
import ./battery { Joules }
import ./costs { joules_needed }
import ./group { Demand, Watts }
import ./plan { Plan }

// The unit trips if its load is still over the rating after that time.
pub data Trip { at: Int, rated_watts: Watts }

pub data Outlook { charge: Joules, reserve: Joules, extra_watts: Watts = 0, trip: Trip? = none }

pub spec fn Outlook.covers(self, demands: [Demand]) -> Bool {
  @charge >= @reserve + joules_needed(demands, @extra_watts)
}

// Whether a shutdown that began a second from now would still finish with the reserve intact. The
// last prudent moment is the first at which it wouldn't.
pub fn Outlook.can_wait(self, demands: [Demand], now: Int) -> Bool {
  // It never waits unless the charge would carry every group for longer than its shutdown time.
  // The next claim implies this only if `joules_needed` is right. This one uses none of `costs`, so
  // it's kept to catch a mistake that's made both there and in the plan.
  claim if result {
    @charge >= @reserve + demands.sum(demand => demand.watts * (demand.shutdown + 1))
  }

  // It waits exactly when the charge covers the shutdown, unless a trip is coming.
  claim if @covers(demands) { result or @trip is not none } else { not result }

  later = plan.in_turn(demands, now + 1)
  @charge_after(later, demands, now) >= @reserve and not @would_trip(later, demands)
}

// Whether a shutdown that's under way can keep its timetable, if need be by using the reserve.
pub fn Outlook.can_finish(self, timetable: Plan, demands: [Demand], now: Int) -> Bool {
  @charge_after(timetable, demands, now) >= 0 and not @would_trip(timetable, demands)
}

pub fn Outlook.charge_after(self, timetable: Plan, demands: [Demand], now: Int) -> Int {
  @charge - timetable.energy(demands, now) - @extra_watts * (timetable.end() - now)
}

fn Outlook.would_trip(self, timetable: Plan, demands: [Demand]) -> Bool {
  trip = @trip else return false
  timetable.end() > trip.at
    and timetable.load_after(demands, trip.at) + @extra_watts > trip.rated_watts
}
