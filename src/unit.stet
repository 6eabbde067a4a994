// The whole unit, as a plain value that uses no port.
import ./mains { Volts }
import ./refusal { Refusal }

// What feeds the outlets.
pub type Source = mains | battery | bypass

// What a caller can do to the unit.
pub type Action = set_mains(Volts) | enter_bypass | leave_bypass

pub type Unit { pub readonly volts: Volts = mains.nominal_volts, is_bypass_requested: Bool = false }

pub fn Unit.new() -> Unit { Unit {} }

// ## Readings

fn Unit.has_good_mains(self) -> Bool { mains.is_in_tolerance(@volts) }

pub fn Unit.source(self) -> Source {
  // Bad mains never reaches the outlets, by bypass or otherwise.
  claim (result is :battery) == not (207 <= @volts <= 253)

  if not @has_good_mains() { return :battery }
  if @is_bypass_requested { :bypass } else { :mains }
}

// ## Actions

pub fn Unit.apply(edit self, action: Action) {
  // A transfer to bypass is refused exactly when the mains is out of tolerance.
  claim if action is :enter_bypass {
    if 207 <= old @volts <= 253 { succeeds and @source() is :bypass } else { fails }
  }

  match action {
    :set_mains(volts) => {
      @volts = volts
      if not @has_good_mains() { @is_bypass_requested = false }
    }
    :enter_bypass => {
      if not @has_good_mains() { fail Refusal.out_of_tolerance }
      @is_bypass_requested = true
    }
    :leave_bypass => @is_bypass_requested = false
  }
}
