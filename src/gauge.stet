// What the unit believes about its battery. It starts from the nameplate, and every discharge
// corrects it.
import ./battery { Joules, Quarters, Sample, WattHours }
import ./outlook { Outlook }

// What a shutdown is planned to leave in the battery, in case the estimate is wrong.
const reserve_percent = 5

pub type Gauge { pub readonly capacity: Joules }
  claim @capacity > 0

pub fn Gauge.new(nameplate: WattHours) -> Gauge {
  Gauge { capacity: nameplate * battery.joules_per_watt_hour }
}

// A shallow discharge is weak evidence, so it only moves the estimate part of the way.
table trust_percent(quarters: Quarters) -> Int {
  1    => 25
  2    => 50
  else => 100
}

pub fn Gauge.learn(edit self, sample: Sample) {
  spec shown = sample.drawn * 4 / sample.quarters

  // The estimate never moves away from what was measured, or past it. A deep discharge settles it.
  claim min(old @capacity, shown) <= @capacity <= max(old @capacity, shown)
  claim if sample.quarters >= 3 { @capacity == shown }

  measured = sample.drawn * 4 / sample.quarters
  @capacity += (measured - @capacity) * trust_percent(sample.quarters) / 100
}

// A battery that's better than the gauge believes goes on for a while after this reaches 0.
pub fn Gauge.charge_left(self, drawn: Joules) -> Joules { max(@capacity - drawn, 0) }

pub fn Gauge.outlook(self, drawn: Joules) -> Outlook {
  Outlook { charge: @charge_left(drawn), reserve: @capacity * reserve_percent / 100 }
}
