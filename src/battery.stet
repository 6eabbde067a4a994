// The battery as it really is. Its capacity is private, so the rest of the unit can only learn it
// from the samples that a discharge gives.
import ./refusal { Refusal }

pub type Joules = Int where 0 <= it  // A joule is a watt for a second.
pub type WattHours = Int where 1 <= it <= 1_000_000
pub type Health = Int where 1 <= it <= 100  // The percent of its nameplate that a battery holds.

pub const joules_per_watt_hour = 3600

// The voltage steps down as each quarter of the real capacity is used up.
pub type Quarters = Int where 1 <= it <= 4

// How much had been drawn when the voltage took one of those steps.
pub data Sample { quarters: Quarters, drawn: Joules } where drawn > 0

pub data Discharge { was_enough: Bool, sample: Sample? }

pub type Battery {
  pub readonly nameplate: WattHours,
  pub readonly drawn: Joules = 0,  // How far it is from full.
  quarter: Joules,
}
  claim @quarter > 0 and @drawn <= 4 * @quarter <= 3600 * @nameplate

pub spec fn Battery.capacity(self) -> Int { 4 * @quarter }

pub fn Battery.new(nameplate: WattHours) -> Battery {
  Battery { nameplate, quarter: quarter_of(nameplate, 100) }
}

fn quarter_of(nameplate: WattHours, health: Health) -> Joules {
  nameplate * health * (joules_per_watt_hour / 100 / 4)
}

pub fn Battery.set_health(edit self, health: Health) {
  quarter = quarter_of(@nameplate, health)
  if @drawn > 4 * quarter { fail Refusal.already_drawn }
  @quarter = quarter
}

// If this passes several steps of the voltage, the sample is from the deepest.
pub fn Battery.discharge(edit self, wanted: Joules) -> Discharge {
  claim result.was_enough == (old @drawn + wanted <= @capacity())
  claim @drawn == min(old @drawn + wanted, @capacity())
  claim if result.sample is some(sample) { sample.drawn * 4 == sample.quarters * @capacity() }

  // No step of the voltage goes unnoticed.
  claim every step in 1..=4 {
    if 4 * old @drawn < step * @capacity() <= 4 * @drawn {
      result.sample is some(sample) and sample.quarters >= step
    }
  }

  if wanted > 4 * @quarter - @drawn {
    @drawn = 4 * @quarter
    return Discharge { was_enough: false, sample: Sample { quarters: 4, drawn: @drawn } }
  }

  quarters_before = @drawn / @quarter
  @drawn += wanted
  quarters = @drawn / @quarter
  if quarters == quarters_before { return Discharge { was_enough: true, sample: none } }
  Discharge { was_enough: true, sample: Sample { quarters, drawn: quarters * @quarter } }
}

// Charges for one second, at a rate that fills a new battery in an hour.
pub fn Battery.recharge(edit self) { @drawn = max(@drawn - @nameplate, 0) }
