// A plain model of a 1,000 W unit's 20 Wh battery, written from README.md and NOTES.md. It shares
// no code with the unit.
import ./event { Failure }
import ./group { Demand }

pub data Model {
  capacity: Int = 72_000,
  estimate: Int = 72_000,  // This is the last that the unit announced.
  drawn: Int = 0,
  overloaded_seconds: Int = 0,
}

// Supplies the load for a second, or says why every group has to be dropped.
pub fn Model.supply(edit self, load: Int, has_mains: Bool) -> Failure? {
  if has_mains {
    @drawn = max(@drawn - 20, 0)
    return none
  }

  if load > 1000 { @overloaded_seconds += 1 }
  if @overloaded_seconds > 60 { return :overload }

  @drawn += load
  if @drawn <= @capacity { return none }
  @drawn = @capacity
  :flat_battery
}

pub fn Model.reserve(self) -> Int { @estimate / 20 }

// The estimated charge above the reserve, after one more second and then a shutdown.
pub fn Model.margin(self, demands: [Demand], extra_watts: Int) -> Int {
  one_second = demands.sum(demand => Int(demand.watts)) + extra_watts
  max(@estimate - @drawn, 0) - @reserve() - one_second - joules_to_shut_down(demands, extra_watts)
}

// Acts a shutdown out, a second at a time, and adds up what it draws.
pub fn joules_to_shut_down(demands: [Demand], extra_watts: Int = 0) -> Int {
  var joules = 0
  for stage in 1..=9 {
    var elapsed = 0
    while demands.any(demand => demand.stage == stage and demand.shutdown > elapsed) {
      for demand in demands {
        if demand.stage >= stage { joules += demand.watts }
      }

      joules += extra_watts
      elapsed += 1
    }
  }

  joules
}

// A group that has power, and the seconds until it has had its notice.
pub data Running { demand: Demand, seconds_left: Int }

// Acts out a hurried shutdown, in which a group stays on until it and all that go before it or with
// it have had their notice.
pub fn joules_to_hurry(groups: [Running], extra_watts: Int) -> Int {
  var joules = 0, elapsed = 0
  while groups.any(group => group.seconds_left > elapsed) {
    for group in groups {
      if groups.any(
        other => other.demand.stage <= group.demand.stage and other.seconds_left > elapsed
      ) {
        joules += group.demand.watts
      }
    }

    joules += extra_watts
    elapsed += 1
  }

  joules
}
